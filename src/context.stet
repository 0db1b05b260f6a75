// Settles the words that mean different things in different places.

import ./either
import ./sentences
import ./tokens { Token }
import ./unreadable { Unreadable }
import ./vocabulary { Filler }

// Turns a description's words into the tokens that its clauses are read from.
pub fn settle(take words: List<Token>) -> List<Token> fails Unreadable {
  sentences.settle(edit words)
  settle_r(edit words)
  settle_above_and_below(edit words)
  without_filler(either.settled(words))
}

// A lone "R" is red or the right leg, and is refused where it could be both.
fn settle_r(edit words: [Token]) {
  has_l_for_left = words.any(word => word.meaning is :side(:left) and word.is_initial())
  for at in 0..words.size {
    if words[at].meaning is not :colors([:red]) or not words[at].is_initial() { continue }

    previous = tokens.last_meaning(words[..at])
    next = tokens.first_meaning(words[at + 1..])
    may_start_clause = previous is :comma | :stop(_) | :colors(_) | :initials(_) | :shape(_)
    is_whole_band = next.is_break() or next is :over | :under | :relative(_)
    if next is :colon or starts_with_view(words[at + 1..]) {
      if may_be_colored_lettering(words[at + 1..]) { fail words[at].refusal(:red_or_right) }
      words[at].meaning = :side(:right)
    } else if has_l_for_left and may_start_clause and not is_whole_band {
      // "L metal, R flag" has a flag on the right, or a red flag on the left.
      fail words[at].refusal(:ambiguous)
    }
  }
}

// Whether something like "blue", "pale" or "hidden" comes first, which can't go on from "red".
fn starts_with_view(words: [Token]) -> Bool {
  first = words.first_where(word => not word.is_skipped()) else return false
  first.meaning is :shade(_) | :bare | :unseen
    or (first.meaning is :colors(_) and not first.is_initial())
}

// Whether the color that comes first may be that of some lettering, as in "white letters" and "with
// white A12". In "white A12", "white with code A12" and "white with black letters", it's a band's.
fn may_be_colored_lettering(words: [Token]) -> Bool {
  var has_color = false
  for at, word in words {
    if word.is_skipped() { continue }

    match word.meaning {
      :colors(_) if not has_color => has_color = true
      :alternative => has_color = false
      :shade(_) | :dash | :question_mark | :hedge => {}
      :lettering => return not tokens.last_skipped(words[..at]).any(is_with)
      :reading(_) | :unread => return tokens.first_skipped(words).any(is_with)
      else => return false
    }
  }

  false
}

fn is_with(word: Token) -> Bool { word.meaning is :filler(:along_with) }

// They're of the joint in "above: red" and "tarsus: red, white above", and otherwise of a band.
fn settle_above_and_below(edit words: [Token]) {
  var has_named_height = false
  for at in 0..words.size {
    if words[at].meaning is :height(_, _) { has_named_height = true }
    :relative(height) = words[at].meaning else continue

    next = words[at + 1..].first_where(word => word.meaning is not :filler(_))?.meaning else :end
    words[at].meaning = if next is :colon or (has_named_height and next.is_break()) {
      :height(height, :aside)
    } else if height is :upper {
      :over
    } else {
      :under
    }
  }
}

fn without_filler(take words: List<Token>) -> List<Token> {
  var skipped = List<Filler>()
  for edit word in words {
    if word.meaning is :filler(filler) {
      skipped.push(filler)
    } else {
      word.skipped = replace(edit skipped, [])
    }
  }

  words.retain(word => word.meaning is not :filler(_))
  words
}

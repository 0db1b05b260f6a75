// What "either" does:
// - In a list, as in "red over either blue or green", it shows that a choice is of one band's
//   color.
// - In "couldn't see either tibia" and "no bands on either leg", it's both legs.
// - Anywhere else, as in "metal on either leg", it's filler.

import ./reader { Reader }
import ./sighting { View }
import ./tokens { Token }
import ./vocabulary { Meaning }

// Returns the words, with each "either" settled as being of colors, of the legs, or mere filler.
pub fn settled(words: [Token]) -> List<Token> {
  var all = List<Token>()
  for at, word in words {
    meaning = meaning_between(words[..at], word.meaning, words[at + 1..])

    // It takes in the filler before it, so "upper on either leg" is one label, like "upper left".
    if meaning is :either_leg { all.truncate(all.size - tokens.last_skipped(all).size) }
    all.push(Token { ..word, meaning })
  }

  all
}

fn meaning_between(before: [Token], word: Meaning, after: [Token]) -> Meaning {
  match word {
    :either | :mistyped_either if is_in_list(before) => :either_color
    :either if is_of_legs(before, after) and is_about_no_bands(before, after) => :either_leg
    :either | :mistyped_either => :filler(:other)
    else => word
  }
}

fn is_in_list(before: [Token]) -> Bool {
  before.last_where(word => word.meaning is not :filler(_))?.meaning is some(:over | :under)
}

// It isn't of the legs in "no bands on the tibia either", or just after another "either".
fn is_of_legs(before: [Token], after: [Token]) -> Bool {
  is_beside_leg = before.last()?.meaning is some(:filler(:on))
    or after.first()?.meaning is some(:filler(:leg) | :height(_, :adjective | :noun))
  is_beside_leg and not tokens.last_skipped(before).any(word => word.meaning is :either)
}

// Whether the clause that these two meet in says that a place was unseen or bare.
fn is_about_no_bands(before: [Token], after: [Token]) -> Bool {
  head = before[(before.find_last_where(is_break) else -1) + 1..]
  tail = after[..(after.find_where(is_break) else after.size)]
  if head.any(may_be_one_leg) or tail.any(may_be_one_leg) { return false }
  if head.any(is_of_view) or tail.any(is_of_view) { return true }

  // A comma or a line break has cut it off, so it may belong on either side.
  before.last_where(is_of_view)?.meaning is some(:bare | :unseen)
    or after.first_where(is_of_view)?.meaning is some(:bare | :unseen)
}

fn is_break(token: Token) -> Bool { token.meaning.is_break() }

fn is_of_view(token: Token) -> Bool {
  not token.is_skipped()
    and not token.meaning.is_place()
    and token.meaning is not :hedge | :colon | :comma | :stop(_)
}

// "Either left or right" may be just one of them, and so may the leg that a band is on.
fn may_be_one_leg(token: Token) -> Bool {
  token.meaning is :side(:one) or (is_of_view(token) and not is_bandless(token))
}

// "Rest hidden" is about what wasn't seen, and "maybe more" is about bands.
fn is_bandless(token: Token) -> Bool {
  token.meaning is :bare | :unseen | :question_mark | :dash | :partial_after(:rest_hidden)
}

// Some bands only show once the clause is read, as in "red, rest hidden on either leg". There it
// isn't both legs after all.
pub fn names_no_leg(clause: [Token], view: View) -> Bool {
  view is :banded(_) and has_either_leg(clause)
}

// In "no bands, on either leg", it's a label with nothing under it.
pub fn refuse_cut_off(at_start: Reader, label: [Token]) {
  if has_either_leg(label) and at_start.is_break(label.size) {
    fail at_start.refusal(:unclear_either)
  }
}

// In "upper right: couldn't see either tibia", it's left over, since the clause has its leg.
pub fn refuse_after_leg(at_end: Reader) {
  if at_end.peek() is :either_leg { fail at_end.refusal(:unclear_either) }
}

fn has_either_leg(words: [Token]) -> Bool { words.any(word => word.meaning is :either_leg) }

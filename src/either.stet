// Finds where "either" means both legs, as in "couldn't see either tibia" and "no bands on either
// leg". In "metal on either leg" it names no leg, and is skipped.

import ./tokens { Token }
import ./vocabulary { Meaning }

// Returns the words, with each "either" settled as being of colors, of the legs, or mere filler.
pub fn settled(words: [Token]) -> List<Token> {
  var all = List<Token>()
  for at, word in words {
    meaning = meaning_between(words[..at], word.meaning, words[at + 1..])

    // It takes in the filler before it, so "upper on either leg" is one label, like "upper left".
    if meaning is :side(:either) { all.truncate(all.size - tokens.last_skipped(all).size) }
    all.push(Token { ..word, meaning })
  }

  all
}

fn meaning_between(before: [Token], word: Meaning, after: [Token]) -> Meaning {
  match word {
    :either | :mistyped_either if is_in_list(before) => :either_color
    :either if is_of_legs(before, after) and is_about_no_bands(before, after) => :side(:either)
    :either | :mistyped_either => :filler(:other)
    else => word
  }
}

fn is_in_list(before: [Token]) -> Bool {
  before.last_where(word => word.meaning is not :filler(_))?.meaning is some(:over | :under)
}

// It isn't of the legs in "no bands on the tibia either", or just after another "either".
fn is_of_legs(before: [Token], after: [Token]) -> Bool {
  is_beside_leg = before.last()?.meaning is some(:filler(:on))
    or after.first()?.meaning is some(:filler(:leg) | :height(_, :adjective | :noun))
  is_beside_leg and not tokens.last_skipped(before).any(word => word.meaning is :either)
}

// Whether the clause that these two meet in says that a place was unseen or bare.
fn is_about_no_bands(before: [Token], after: [Token]) -> Bool {
  start = (before.find_last_where(is_break) else -1) + 1
  end = after.find_where(is_break) else after.size
  clause = before[start..] + after[..end]

  // "Either left or right" may be just one of them.
  if clause.any(token => token.meaning is :side(:one)) { return false }

  view = clause.filter(is_of_view)
  if not view.is_empty() { return view.all(is_bandless) }

  // A comma or a line break has cut it off, so it may belong on either side.
  before.last_where(is_of_view)?.meaning is some(:bare | :unseen)
    or after.first_where(is_of_view)?.meaning is some(:bare | :unseen)
}

fn is_break(token: Token) -> Bool { token.meaning.is_break() }

fn is_of_view(token: Token) -> Bool {
  not token.is_skipped()
    and token.meaning is not :side(_)
      | :height(_, _)
      | :position(_, _)
      | :hedge
      | :colon
      | :comma
      | :stop(_)
}

// "Rest hidden" is about what wasn't seen, and "maybe more" is about bands.
fn is_bandless(token: Token) -> Bool {
  token.meaning is :bare | :unseen | :question_mark | :dash | :partial_after(:rest_hidden)
}

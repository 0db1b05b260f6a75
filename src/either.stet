// Finds where "either" means both legs, as in "couldn't see either tibia" and "no bands on either
// leg". In "metal on either leg" it names no leg, and is skipped.

import ./tokens { Token }

// Returns the tokens, with a side put back for each such "either". `skipped_last` are the filler
// words after the last token.
pub fn with_sides(found: [Token], skipped_last: [Token]) -> List<Token> {
  var all = List<Token>()
  for at in 0..found.size + 1 {
    next = found[at..].first_items(1)
    skipped = if next is [token] { token.skipped[..] } else { skipped_last }
    if find_either_leg(skipped, next) is some(word)
        and is_about_no_bands(found[..at], found[at..]) {
      all.push(Token { ..word, meaning: :side(:either) })
    }

    all.extend(next)
  }

  all
}

// It has to be of the legs, which it isn't in "no bands on the tibia either".
fn find_either_leg(skipped: [Token], next: [Token]) -> Token? {
  at = try skipped.find_where(word => word.meaning is :filler(:either))
  after = skipped.get(at + 1) else next.first()
  is_of_legs = skipped.get(at - 1)?.meaning is some(:filler(:on))
    or after?.meaning is some(:filler(:leg) | :height(_, :adjective | :noun))
  if is_of_legs { skipped[at] } else { none }
}

// Whether the clause that these two meet in says that a place was unseen or bare.
fn is_about_no_bands(before: [Token], after: [Token]) -> Bool {
  start = (before.find_last_where(is_break) else -1) + 1
  end = after.find_where(is_break) else after.size
  clause = before[start..] + after[..end]

  // "Either left or right" may be just one of them.
  if clause.any(token => token.meaning is :side(:one)) { return false }

  view = clause.filter(is_of_view)
  if not view.is_empty() { return view.all(is_bandless) }

  // A comma or a line break has cut it off, so it may belong on either side.
  before.last_where(is_of_view)?.meaning is some(:bare | :unseen)
    or after.first_where(is_of_view)?.meaning is some(:bare | :unseen)
}

fn is_break(token: Token) -> Bool { token.meaning.is_break() }

fn is_of_view(token: Token) -> Bool {
  token.meaning is not :side(_)
    | :height(_, _)
    | :position(_, _)
    | :hedge
    | :colon
    | :comma
    | :stop(_)
}

// "Rest hidden" is about what wasn't seen, and "maybe more" is about bands.
fn is_bandless(token: Token) -> Bool {
  token.meaning is :bare | :unseen | :question_mark | :dash | :partial_after(:rest_hidden)
}

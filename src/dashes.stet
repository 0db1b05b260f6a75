// What a dash after a place means. It leads to what's there in "left - red", and it's a heading in
// "Left leg -" above a line such as "upper: red". Any other is "no bands". But **Unseen isn't
// bare,** so that one is refused if it could be a heading after all, or a line that was left blank.

import ./clauses { Clause }
import ./reader { Reader }
import ./tokens { Token }
import ./unreadable { Unreadable }

// Skips a dash that leads to what's there.
pub fn accept_leading(edit input: Reader) -> Bool {
  not input.is_last_of_view() and input.accept(:dash)
}

// Skips a dash that heads a line for each height, along with the end of its own line.
pub fn accept_heading(edit input: Reader) -> Bool {
  is_heading = input.peek() is :dash
    and input.peek(1) is :stop(_)
    and input.peek(2) is :height(_, _)
    and not input.peek(3).is_leg()
  if is_heading { input.skip(2) }
  is_heading
}

// Skips a dash that stands for "no bands".
pub fn accept_bare(edit input: Reader) -> Bool { input.is_last_of_view() and input.accept(:dash) }

// A later clause is about some of this one's place. So its dash may only lead on to that clause, as
// in "lower legs - left red".
pub fn refuse_possible_heading(clause: Clause) {
  if clause.is_labeled()
      and clause.at_view.peek() is :dash
      and clause.at_view.peek(1) is not :comma {
    fail clause.refusal(:ambiguous)
  }
}

// Beside "Left leg - red", "Right leg -" is a line that was left blank.
pub fn refuse_blanks(all: [Clause]) {
  if not all.any(clause => clause.label.any(token => token.meaning is :dash)) { return }

  for clause in all {
    if lone_dash(clause) is some(dash) {
      fail Unreadable { ..clause.refusal(:left_blank), end: dash.end }
    }
  }
}

// Returns the dash, if that's all there is after the place. With no space in it, ":-" is one too.
fn lone_dash(clause: Clause) -> Token? {
  before = try clause.label.last()
  dash = try clause.at_view.rest.first()
  is_set_off = before.meaning is :dash or (before.meaning is :colon and before.end < dash.start)
  if dash.meaning is :dash and not is_set_off { dash } else { none }
}

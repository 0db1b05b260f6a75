// Reads a description's clauses, which each say what was seen in one place.

import ./bands
import ./dashes
import ./either
import ./reader { Reader }
import ./sighting { View }
import ./tokens { Token }
import ./unreadable { Reason, Unreadable }
import ./vocabulary { Height, Side }

pub data Place { side: Side? = none, height: Height? = none }

pub data Clause {
  place: Place,
  view: View,
  // The place that it begins with, if any, along with its signs, as in "Left leg - upper:".
  label: [Token],
  // Where it begins, and where its view does, for the rules that go by how it was worded.
  at_start: Reader,
  at_view: Reader,
}

pub fn Clause.is_labeled(self) -> Bool { not @label.is_empty() }

// Whether it begins with a label for the whole leg, such as "left:", which later clauses may share.
pub fn Clause.opens_leg(self) -> Bool {
  @at_start.peek().is_leg() and @at_start.peek(1) is :colon | :dash
}

// Whether its label has a height that's only its own, as in "tarsus:", "lower red" and "lower
// right".
pub fn Clause.has_height_label(self) -> Bool {
  at = if @at_start.peek().is_leg() { 1 } else { 0 }
  :height(_, phrasing) = @at_start.peek(at) else return false
  next = @at_start.rest.get(at + 1) else return false
  next.meaning is :colon | :dash or (phrasing is :adjective and next.skipped.is_empty())
}

pub fn Clause.is_before(self, other: Clause) -> Bool {
  @at_start.rest.size > other.at_start.rest.size
}

// Whether their views are in one sentence.
pub fn Clause.shares_sentence(self, other: Clause) -> Bool {
  @at_view.rest.first()?.sentence == other.at_view.rest.first()?.sentence
}

// Blames its first token.
pub fn Clause.refusal(self, reason: Reason) -> Unreadable { @at_start.refusal(reason) }

pub fn read(take input: Reader) -> List<Clause> fails Unreadable {
  claim never fails Unreadable { reason: :too_long, .. }

  var all = List<Clause>()
  while not input.rest.is_empty() {
    if input.is_break() { input.skip() } else { all.push(read_clause(edit input)) }
  }

  all
}

// The place may come first ("upper left: red"), last ("red on the upper left") or both ("left: red
// above the knee").
fn read_clause(edit input: Reader) -> Clause {
  claim if succeeds { input.rest.size < old input.rest.size }

  at_start = copy input
  var place = read_label(edit input)
  label = at_start.up_to(input)
  either.refuse_cut_off(at_start, label)

  at_view = copy input
  var view = bands.read_view(edit input, commas_join: not label.is_empty())

  // In "L red R metal", a new label ends the clause.
  is_before_label = input.peek() is :side(_) | :position(_, _)
  if label.is_empty() or not is_before_label {
    while accept_place_word(edit input, edit place) {}
    if edit view is :banded(stack) and bands.accept_partial_after(edit input) {
      stack.may_have_more = true
    }

    either.refuse_after_leg(input)
    if not input.is_break() { fail input.refusal(:unexpected) }
  }

  if either.names_no_leg(at_start.up_to(input), view) { place.side = none }
  Clause { place, view, label, at_start, at_view }
}

// Reads any place that the clause begins with.
fn read_label(edit input: Reader) -> Place {
  claim input.rest.size <= old input.rest.size

  ambiguous = input.refusal(:ambiguous)
  var place = Place {}
  while accept_place_word(edit input, edit place) {
    // After "upper: left flag", "right none" could be the whole leg or half of it.
    if place.side is none and input.peek() is :colon | :dash and input.peek(1).is_leg() {
      fail ambiguous
    }

    skip_label_sign(edit input, place)
  }

  place
}

// Skips the sign in "left: red" or "left - red". Either may head a line for each height.
fn skip_label_sign(edit input: Reader, place: Place) {
  has_colon = input.accept(:colon)
  if place.height is none and dashes.accept_heading(edit input) { return }

  if not has_colon {
    _ = dashes.accept_leading(edit input)
  } else if input.peek() is :stop(_) and input.peek(1) is :height(_, _) {
    input.skip()
  }
}

// Takes the next token if it gives a part of the place that's still missing.
fn accept_place_word(edit input: Reader, edit place: Place) -> Bool {
  match input.peek() {
    :side(side) if place.side is none => place.side = side
    :either_leg if place.side is none => place.side = :both
    :height(height, _) if place.height is none => place.height = height
    :position(side, height) if place == Place {} => place = Place { side, height }
    else => return false
  }

  input.skip()
  true
}

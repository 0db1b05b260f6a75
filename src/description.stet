// Reads a whole description, as clauses that each say what was seen in one place.

import ./bands
import ./compact
import ./context
import ./reader { Reader }
import ./sighting { Halves, Leg, Legs, Sighting, UnsidedLegs, View }
import ./tokens { Token }
import ./unreadable { Unreadable }
import ./vocabulary { Height, Side }

data Place { side: Side? = none, height: Height? = none }

data Clause {
  place: Place,
  view: View,
  // The clause begins with its place.
  is_labeled: Bool,
  // It begins with a label for the whole leg, such as "left:", which later clauses may share.
  opens_leg: Bool,
  // Its label has a height that's only its own, as in "tarsus:", "lower red" and "lower right".
  has_height_label: Bool,
  // Its view comes after "had" or "has".
  is_after_had: Bool,
  // An earlier clause's height that may cover this one too.
  shared_height: Token? = none,
  // Of the sentence that its view is in.
  sentence_start: Size?,
  // Its view is a dash that could instead lead on to the next clause, as in "upper legs -".
  may_be_heading: Bool,
  // A dash leads from its place to what's there, as in "left - red".
  has_leading_dash: Bool,
  // The dash, if that's all there is after its place.
  lone_dash: Token?,
  // The token to blame if the clause is refused.
  first: Token,
}

// Time and memory grow with a description's bytes times the number of studies.
const max_size = 1000

pub fn read(text: [u8]) -> Sighting fails Unreadable {
  claim (fails Unreadable { reason: :too_long, .. }) == (text.size > 1000)
  claim if text.size > 1000 { compact.read never called and tokens.split never called }

  if text.size > max_size {
    fail Unreadable { reason: :too_long, start: max_size, end: text.size }
  }

  seen = compact.read(text) else return read_clauses(text)
  (head, _) = text.cut(':')
  if head.trim() == "R" {
    // "R: M" is metal on the right, but "R:M" could also have red on the left.
    if text.trim().starts_with("R: ") { return read_clauses(text) }
    fail Unreadable { reason: :ambiguous, start: 0, end: head.size }
  }

  if compact.find_unclear_doubt(text) is some(at) {
    fail Unreadable { reason: :unclear_doubt, start: at, end: at + 1 }
  }

  seen
}

fn read_clauses(text: [u8]) -> Sighting {
  found = context.settle(tokens.split(text))
  var input = Reader { rest: found, text_size: text.size }, clauses = List<Clause>()
  while input.rest.first() is some(first) {
    if input.is_break() { input.skip() } else { clauses.push(read_clause(edit input, first)) }
  }

  if clauses.is_empty() { fail Unreadable { reason: :empty, start: 0, end: text.size } }
  find_shared_heights(edit clauses)
  seen = assemble(clauses)
  refuse_blanks(clauses)
  seen
}

// In "Below the knee the right leg had metal and the left had none", the height may cover the rest
// of the sentence. In "left: red above the knee, below the knee blue", it's just that leg's.
fn find_shared_heights(edit clauses: [Clause]) {
  var shared: Token? = none, sentence_start: Size? = none
  for edit clause in clauses {
    opens_sentence = clause.sentence_start != sentence_start
    sentence_start = clause.sentence_start
    if opens_sentence { shared = none }
    clause.shared_height = shared

    is_loose = clause.first.meaning is :height(_, _) and not clause.has_height_label
    if is_loose and (opens_sentence or clause.place.side is not none) { shared = clause.first }
  }
}

// **Unseen isn't bare.** Beside "Left leg - red", "Right leg -" is a line that was left blank.
fn refuse_blanks(clauses: [Clause]) {
  if not clauses.any(clause => clause.has_leading_dash) { return }

  for clause in clauses {
    if clause.lone_dash is some(dash) {
      fail Unreadable { reason: :left_blank, start: clause.first.start, end: dash.end }
    }
  }
}

// The place may come first ("upper left: red"), last ("red on the upper left") or both ("left: red
// above the knee").
fn read_clause(edit input: Reader, first: Token) -> Clause {
  claim if succeeds { input.rest.size < old input.rest.size }

  opens_leg = input.peek() is :side(_) and input.peek(1) is :colon | :dash
  has_height_label = starts_with_height_label(input)
  var place = Place {}, has_leading_dash = false, lone_dash: Token? = none
  while accept_place_word(edit input, edit place) {
    // After "upper: left flag", "right none" could be the whole leg or half of it.
    if place.side is none and input.peek() is :colon | :dash and input.peek(1) is :side(_) {
      fail first.refusal(:ambiguous)
    }

    dash = peek_dash(input)
    if skip_label_sign(edit input, place) { has_leading_dash = true } else { lone_dash = dash }
  }

  if place.side == :either and input.is_break() { fail first.refusal(:unclear_either) }

  is_labeled = place != Place {}
  may_be_heading = is_labeled and input.peek() is :dash and input.peek(1) is not :comma
  sentence_start = input.rest.first()?.sentence
  is_after_had = input.rest.first()?.skipped.has(:had) == true
  var view = bands.read_view(edit input, commas_join: is_labeled)

  // In "L red R metal", a new label ends the clause.
  is_before_label =
    input.peek() is :side(_) | :position(_, _) and input.peek() is not :side(:either)
  if not is_labeled or not is_before_label {
    while accept_place_word(edit input, edit place) {}
    if edit view is :banded(stack) and bands.accept_partial_after(edit input) {
      stack.may_have_more = true
    }

    if input.peek() is :side(:either) { fail input.refusal(:unclear_either) }
    if not input.is_break() { fail input.refusal(:unexpected) }
  }

  if place.side == :either {
    place.side = if view is :banded(_) { none } else { :both }
  }

  Clause {
    place,
    view,
    is_labeled,
    opens_leg,
    has_height_label,
    is_after_had,
    sentence_start,
    may_be_heading,
    has_leading_dash,
    lone_dash,
    first,
  }
}

fn starts_with_height_label(input: Reader) -> Bool {
  var ahead = copy input
  if ahead.peek() is :side(_) { ahead.skip() }
  [height, next, ..] = ahead.rest else return false
  is_adjective = height.meaning is :height(_, :adjective) and next.skipped.is_empty()
  height.meaning is :height(_, _) and (is_adjective or next.meaning is :colon | :dash)
}

// Takes the next token if it gives a part of the place that's still missing.
fn accept_place_word(edit input: Reader, edit place: Place) -> Bool {
  match input.peek() {
    :side(side) if place.side is none => place.side = side
    :height(height, _) if place.height is none => place.height = height
    :position(side, height) if place == Place {} => place = Place { side, height }
    else => return false
  }

  input.skip()
  true
}

// Returns the dash that's next. With no space in it, ":-" is one too.
fn peek_dash(input: Reader) -> Token? {
  next = try input.rest.first()
  if next.meaning is :dash { return next }

  after = try input.rest.get(1)
  if next.meaning is :colon and after.meaning is :dash and next.end == after.start {
    after
  } else {
    none
  }
}

// Skips the sign in "left: red" or "left - red", and says whether it had a dash. A dash with
// nothing after it is left to be read as the view.
fn skip_label_sign(edit input: Reader, place: Place) -> Bool {
  has_colon = input.accept(:colon)
  if place.height is none and is_heading_dash(input) {
    input.skip(2)
    true
  } else if has_colon {
    // "Left leg:" may head a line for each height.
    if input.peek() is :stop(_) and input.peek(1) is :height(_, _) { input.skip() }
    false
  } else {
    not bands.is_last_of_view(input) and input.accept(:dash)
  }
}

// In "Left leg -", above a line such as "upper: hidden", the dash doesn't say that the leg is bare.
fn is_heading_dash(input: Reader) -> Bool {
  input.peek() is :dash
    and input.peek(1) is :stop(_)
    and input.peek(2) is :height(_, _)
    and input.peek(3) is not :side(_)
}

fn assemble(clauses: [Clause]) -> Sighting {
  are_sides_named = clauses.any(clause => clause.place.side is some(:left | :right))
  var drafts = [LegDraft {}, LegDraft {}], are_sides_known = true, previous: Side? = none
  for at, clause in clauses {
    // In "red on the left, nothing above the knee and metal on the right", it's unclear whose knee.
    next_with_side = clauses[at..].first_where(later => later.place.side is not none)
    if clause.place.side is none and next_with_side?.is_labeled == false {
      fail clause.first.refusal(:no_leg)
    }

    side = leg_of(clause, previous, is_alone: clauses.size == 1)
    if side is :one | :other {
      if are_sides_named { fail clause.first.refusal(:mixed_sides) }
      are_sides_known = false
    }

    last_with_side = clauses[..at].last_where(earlier => earlier.place.side is not none)
    if clause.place.side is none and clause.view is :banded(_) and last_with_side is some(named) {
      if side is :both {
        if not named.gives_both_legs(clause) { fail clause.first.refusal(:one_or_both) }
      } else if not named.opens_leg {
        // In "LL red, LR metal, flag on the tibia", the flag could be on either leg.
        other_leg = drafts[if side is :left | :one { 1 } else { 0 }]
        if other_leg.lacks_only(clause.place.height) { fail clause.first.refusal(:no_leg) }
      }
    }

    if side is :left | :one | :both { drafts[0].add(clause) }
    if side is :right | :other | :both { drafts[1].add(clause) }
    previous = side
  }

  (first, second) = (drafts[0].finish(), drafts[1].finish())
  if are_sides_known { return :sided(Legs { left: first, right: second }) }
  :sides_unknown(UnsidedLegs { one: first, other: second })
}

// **One band, once.** Whether a later clause that names no leg goes on to say what both legs have.
// It does after "both legs: upper none" and "both legs had none above the knee", and doesn't after
// "lower legs in water" or "both legs bare above the knee".
fn Clause.gives_both_legs(self, later: Clause) -> Bool {
  if @first.meaning is not :side(:both) { return false }

  begins_list = @opens_leg or @is_after_had or @view is :banded(_)
  if later.has_height_label { return begins_list or @has_height_label }
  begins_list
    and later.sentence_start == @sentence_start
    and (@opens_leg or not (later.first.skipped.has(:saw) or later.first.skipped.has(:bird)))
}

fn leg_of(clause: Clause, previous: Side?, is_alone: Bool) -> Side {
  match (clause.place.side, previous) {
    (some(:other), some(:left)) => :right
    (some(:other), some(:right)) => :left
    (some(side), _) => side
    (none, some(side)) if clause.place.height is not none => side
    (none, _) if is_alone => :one
    else => fail clause.first.refusal(:no_leg)
  }
}

// The clauses about one leg.
data LegDraft { upper: Clause? = none, lower: Clause? = none, whole: Clause? = none }

fn LegDraft.add(edit self, clause: Clause) {
  // **Unseen isn't bare.** A dash is only "no bands" if no later clause is about the same place.
  overlapping = if clause.place.height is none { @upper else @lower } else { @whole }
  if overlapping is some(heading) and heading.may_be_heading {
    fail heading.first.refusal(:ambiguous)
  }

  edit earlier = match clause.place.height {
    some(:upper) => @upper
    some(:lower) => @lower
    none => @whole
  }

  if earlier is not none { fail clause.first.refusal(:described_twice) }
  earlier = clause
}

// Whether the other half of the leg has been described, and this one hasn't.
fn LegDraft.lacks_only(self, height: Height?) -> Bool {
  (half, other_half) = if height == :upper { (@upper, @lower) } else { (@lower, @upper) }
  @whole is none and half is none and other_half is not none
}

fn LegDraft.finish(self) -> Leg {
  whole = @whole else return :halves(Halves {
    upper: @upper?.view else :unseen,
    lower: @lower?.view else :unseen,
  })

  match (@upper?.view, @lower?.view) {
    // **Unseen isn't bare.** The member may have spoken of only half of this leg.
    (none, none) if whole.shared_height is some(height) and whole.view is not :unseen =>
      fail height.refusal(:unclear_height)
    (none, none) => Leg.without_heights(whole.view)
    // In "left: red, upper not seen", the red band has to be on the lower leg.
    (some(upper), none) if upper is not :banded(_) => :halves(Halves { upper, lower: whole.view })
    (none, some(lower)) if lower is not :banded(_) => :halves(Halves { upper: whole.view, lower })
    else => fail whole.first.refusal(:described_twice)
  }
}

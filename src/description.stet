// Reads a whole description, as clauses that each say what was seen in one place.

import ./clauses { Clause }
import ./compact
import ./context
import ./dashes
import ./reader { Reader }
import ./sighting { Halves, Leg, Legs, Sighting, UnsidedLegs, View }
import ./tokens
import ./unreadable { Unreadable }
import ./vocabulary { Height, Side }

// Time and memory grow with a description's bytes times the number of studies.
const max_size = 1000

pub fn read(text: [u8]) -> Sighting fails Unreadable {
  claim (fails Unreadable { reason: :too_long, .. }) == (text.size > 1000)
  claim if text.size > 1000 { compact.read never called and tokens.split never called }

  if text.size > max_size {
    fail Unreadable { reason: :too_long, start: max_size, end: text.size }
  }

  seen = compact.read(text) else return read_clauses(text)
  (head, _) = text.cut(':')
  if head.trim() == "R" {
    // "R: M" is metal on the right, but "R:M" could also have red on the left.
    if text.trim().starts_with("R: ") { return read_clauses(text) }
    fail Unreadable { reason: :ambiguous, start: 0, end: head.size }
  }

  if compact.find_unclear_doubt(text) is some(at) {
    fail Unreadable { reason: :unclear_doubt, start: at, end: at + 1 }
  }

  seen
}

fn read_clauses(text: [u8]) -> Sighting {
  found = context.settle(tokens.split(text))
  all = clauses.read(Reader { rest: found, text_size: text.size })
  if all.is_empty() { fail Unreadable { reason: :empty, start: 0, end: text.size } }

  seen = assemble(all)
  dashes.refuse_blanks(all)
  seen
}

fn assemble(all: [Clause]) -> Sighting {
  are_sides_named = all.any(clause => clause.place.side is some(:left | :right))
  var drafts = [LegDraft {}, LegDraft {}], are_sides_known = true, previous: Side? = none
  for at, clause in all {
    // In "red on the left, nothing above the knee and metal on the right", it's unclear whose knee.
    next_with_side = all[at..].first_where(later => later.place.side is not none)
    if clause.place.side is none and next_with_side?.is_labeled() == false {
      fail clause.refusal(:no_leg)
    }

    side = leg_of(clause, previous, is_alone: all.size == 1)
    if side is :one | :other {
      if are_sides_named { fail clause.refusal(:mixed_sides) }
      are_sides_known = false
    }

    last_with_side = all[..at].last_where(earlier => earlier.place.side is not none)
    if clause.place.side is none and clause.view is :banded(_) and last_with_side is some(named) {
      if side is :both {
        if not goes_on_both_legs(named, clause) { fail clause.refusal(:one_or_both) }
      } else if not named.opens_leg() {
        // In "LL red, LR metal, flag on the tibia", the flag could be on either leg.
        other_leg = drafts[if side is :left | :one { 1 } else { 0 }]
        if other_leg.lacks_only(clause.place.height) { fail clause.refusal(:no_leg) }
      }
    }

    if side is :left | :one | :both { drafts[0].add(clause) }
    if side is :right | :other | :both { drafts[1].add(clause) }
    previous = side
  }

  (first, second) = (drafts[0].finish(all), drafts[1].finish(all))
  if are_sides_known { return :sided(Legs { left: first, right: second }) }
  :sides_unknown(UnsidedLegs { one: first, other: second })
}

// **One band, once.** Whether a later clause that names no leg goes on to say what both legs have.
// It does after "both legs: upper none" and "both legs had none above the knee", and doesn't after
// "lower legs in water" or "both legs bare above the knee".
fn goes_on_both_legs(named: Clause, later: Clause) -> Bool {
  if named.at_start.peek() is not :side(:both) { return false }

  begins_list = named.opens_leg() or named.at_view.is_after(:had) or named.view is :banded(_)
  if later.has_height_label() { return begins_list or named.has_height_label() }

  has_new_subject = later.at_start.is_after(:saw) or later.at_start.is_after(:bird)
  begins_list and later.shares_sentence(named) and (named.opens_leg() or not has_new_subject)
}

fn leg_of(clause: Clause, previous: Side?, is_alone: Bool) -> Side {
  match (clause.place.side, previous) {
    (some(:other), some(:left)) => :right
    (some(:other), some(:right)) => :left
    (some(side), _) => side
    (none, some(side)) if clause.place.height is not none => side
    (none, _) if is_alone => :one
    else => fail clause.refusal(:no_leg)
  }
}

// The clauses about one leg.
data LegDraft { upper: Clause? = none, lower: Clause? = none, whole: Clause? = none }

fn LegDraft.add(edit self, clause: Clause) {
  from clause

  overlapping = if clause.place.height is none { @upper else @lower } else { @whole }
  if overlapping is some(other) { dashes.refuse_possible_heading(other) }

  edit earlier = match clause.place.height {
    some(:upper) => @upper
    some(:lower) => @lower
    none => @whole
  }

  if earlier is not none { fail clause.refusal(:described_twice) }
  earlier = clause
}

// Whether the other half of the leg has been described, and this one hasn't.
fn LegDraft.lacks_only(self, height: Height?) -> Bool {
  (half, other_half) = if height == :upper { (@upper, @lower) } else { (@lower, @upper) }
  @whole is none and half is none and other_half is not none
}

fn LegDraft.finish(self, all: [Clause]) -> Leg {
  whole = @whole else return :halves(Halves {
    upper: @upper?.view else :unseen,
    lower: @lower?.view else :unseen,
  })

  match (@upper?.view, @lower?.view) {
    (none, none) => {
      refuse_shared_height(whole, all)
      Leg.without_heights(whole.view)
    }
    // In "left: red, upper not seen", the red band has to be on the lower leg.
    (some(upper), none) if upper is not :banded(_) => :halves(Halves { upper, lower: whole.view })
    (none, some(lower)) if lower is not :banded(_) => :halves(Halves { upper: whole.view, lower })
    else => fail whole.refusal(:described_twice)
  }
}

// **Unseen isn't bare.** In "Below the knee the right leg had metal and the left had none", the
// height may cover the rest of the sentence, so that `whole` is about only half of its leg. In
// "left: red above the knee, below the knee blue", it's just the first leg's.
fn refuse_shared_height(whole: Clause, all: [Clause]) {
  if whole.view is :unseen { return }

  earlier = all.filter(clause => clause.shares_sentence(whole) and clause.is_before(whole))
  for at, clause in reverse earlier {
    is_loose = clause.at_start.peek() is :height(_, _) and not clause.has_height_label()
    opens_sentence = at == 0
    if is_loose and (opens_sentence or clause.place.side is not none) {
      fail clause.refusal(:unclear_height)
    }
  }
}

// Puts each clause on its leg, and makes a record of them.

import ./clauses { Clause }
import ./dashes
import ./sighting { Halves, Leg, Legs, Sighting, UnsidedLegs }
import ./unreadable { Unreadable }
import ./vocabulary { Height, Side }

pub fn assemble(all: [Clause]) -> Sighting fails Unreadable {
  claim never fails Unreadable { reason: :too_long, .. }

  var draft = Draft {}
  for at, clause in all {
    side = if clause.place.side is some(named) {
      draft.side_meant_by(named)
    } else {
      draft.implied_side(all[..at], clause, all[at + 1..])
    }

    if side is :one | :other { refuse_mixed_sides(clause, all) }
    draft.add(side, clause)
  }

  draft.finish(all)
}

// The clauses that have been placed so far.
data Draft {
  left_or_one: LegDraft = LegDraft {},
  right_or_other: LegDraft = LegDraft {},
  are_sides_known: Bool = true,
  last_side: Side? = none,
}

fn Draft.add(edit self, side: Side, clause: Clause) {
  from clause

  if side is :left | :one | :both { @left_or_one.add(clause) }
  if side is :right | :other | :both { @right_or_other.add(clause) }
  if side is :one | :other { @are_sides_known = false }
  @last_side = side
}

fn Draft.finish(self, all: [Clause]) -> Sighting {
  (first, second) = (@left_or_one.finish(all), @right_or_other.finish(all))
  if @are_sides_known { return :sided(Legs { left: first, right: second }) }
  :sides_unknown(UnsidedLegs { one: first, other: second })
}

fn Draft.side_meant_by(self, named: Side) -> Side {
  match (named, @last_side) {
    (:other, some(:left)) => :right
    (:other, some(:right)) => :left
    else => named
  }
}

// "One leg" could be either of those that are called left and right.
fn refuse_mixed_sides(unsided: Clause, all: [Clause]) {
  if all.any(clause => clause.place.side is some(:left | :right)) {
    fail unsided.refusal(:mixed_sides)
  }
}

// The leg of a clause that names none. If it isn't the only clause, it needs a height, which is of
// the last leg that was named.
fn Draft.implied_side(self, before: [Clause], clause: Clause, after: [Clause]) -> Side {
  if before.is_empty() and after.is_empty() { return :one }

  no_leg = clause.refusal(:no_leg)
  if clause.place.height is none { fail no_leg }

  // In "red on the left, nothing above the knee and metal on the right", it's unclear whose knee.
  if after.first_where(names_leg) is some(next) and not next.is_labeled() { fail no_leg }

  side = @last_side else fail no_leg
  if clause.view is :banded(_) and before.last_where(names_leg) is some(named) {
    if side is :both {
      if not goes_on_both_legs(named, clause) { fail clause.refusal(:one_or_both) }
    } else if not named.opens_leg() and @opposite(side).lacks_only(clause.place.height) {
      // In "LL red, LR metal, flag on the tibia", the flag could be on either leg.
      fail no_leg
    }
  }

  side
}

fn names_leg(clause: Clause) -> Bool { clause.place.side is not none }

fn Draft.opposite(self, side: Side) -> read LegDraft {
  if side is :left | :one { @right_or_other } else { @left_or_one }
}

// **One band, once.** Whether a later clause that names no leg goes on to say what both legs have.
// It does after "both legs: upper none" and "both legs had none above the knee", and doesn't after
// "lower legs in water" or "both legs bare above the knee".
fn goes_on_both_legs(named: Clause, later: Clause) -> Bool {
  if named.at_start.peek() is not :side(:both) { return false }

  begins_list = named.opens_leg() or named.at_view.is_after(:had) or named.view is :banded(_)
  if later.has_height_label() { return begins_list or named.has_height_label() }

  has_new_subject = later.at_start.is_after(:saw) or later.at_start.is_after(:bird)
  begins_list and later.shares_sentence(named) and (named.opens_leg() or not has_new_subject)
}

// The clauses about one leg.
data LegDraft { upper: read Clause? = none, lower: read Clause? = none, whole: read Clause? = none }

fn LegDraft.add(edit self, clause: Clause) {
  from clause

  overlapping = if clause.place.height is none { @upper else @lower } else { @whole }
  if overlapping is some(other) { dashes.refuse_possible_heading(other) }

  edit earlier = match clause.place.height {
    some(:upper) => @upper
    some(:lower) => @lower
    none => @whole
  }

  if earlier is not none { fail clause.refusal(:described_twice) }
  earlier = clause
}

// Whether the other half of the leg has been described, and this one hasn't.
fn LegDraft.lacks_only(self, height: Height?) -> Bool {
  (half, other_half) = if height == :upper { (@upper, @lower) } else { (@lower, @upper) }
  @whole is none and half is none and other_half is not none
}

fn LegDraft.finish(self, all: [Clause]) -> Leg {
  whole = @whole else return :halves(Halves {
    upper: @upper?.view else :unseen,
    lower: @lower?.view else :unseen,
  })

  match (@upper?.view, @lower?.view) {
    (none, none) => {
      refuse_shared_height(whole, all)
      Leg.without_heights(whole.view)
    }
    // In "left: red, upper not seen", the red band has to be on the lower leg.
    (some(upper), none) if upper is not :banded(_) => :halves(Halves { upper, lower: whole.view })
    (none, some(lower)) if lower is not :banded(_) => :halves(Halves { upper: whole.view, lower })
    else => fail whole.refusal(:described_twice)
  }
}

// **Unseen isn't bare.** In "Below the knee the right leg had metal and the left had none", the
// height may cover the rest of the sentence, so that `whole` is about only half of its leg. In
// "left: red above the knee, below the knee blue", it's just the first leg's.
fn refuse_shared_height(whole: Clause, all: [Clause]) {
  if whole.view is :unseen { return }

  earlier = all.filter(clause => clause.shares_sentence(whole) and clause.is_before(whole))
  for at, clause in reverse earlier {
    is_loose = clause.at_start.peek() is :height(_, _) and not clause.has_height_label()
    opens_sentence = at == 0
    if is_loose and (opens_sentence or clause.place.side is not none) {
      fail clause.refusal(:unclear_height)
    }
  }
}

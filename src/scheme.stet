// Where a study puts its bands, and whether a sighting could be of one of its birds.

import ./alignment { aligns }
import ./fit
import ./marks { Mark }
import ./sighting { Band, Halves, Leg, Legs, Sighting, Stack, View }
import ./truth { Bird, RealBand, RealLeg }

// A place for one band, which is any of `marks`.
pub data Slot { marks: List<Mark>, is_optional: Bool = false }

// Each list runs from top to bottom.
pub data LegLayout { upper: List<Slot> = [], lower: List<Slot> = [] }

pub fn LegLayout.bands_both_halves(self) -> Bool { not @upper.is_empty() and not @lower.is_empty() }

pub data Layout { left: LegLayout = LegLayout {}, right: LegLayout = LegLayout {} }

// Returns each way of naming the legs that fits a layout. If there's none, the study is ruled out.
pub fn fitting_sides(seen: Sighting, layouts: [Layout]) -> List<Legs> {
  claim if truth.could_be_of(seen, layouts) { not result.is_empty() }
  claim result.is_empty() == not fit.record_fits(seen, layouts)
  claim every bird: Bird {
    if truth.is_true_of(seen, bird) and layouts.any(layout => truth.is_banded_by(bird, layout)) {
      result.any(legs => truth.is_true_of(:sided(legs), bird))
    }
  }

  candidates: List<Legs> = match seen {
    :sided(legs) => [legs]
    :sides_unknown(legs) if legs.one == legs.other => [Legs { left: legs.one, right: legs.other }]
    :sides_unknown(legs) => [
      Legs { left: legs.one, right: legs.other },
      Legs { left: legs.other, right: legs.one },
    ]
  }

  candidates.filter(legs => layouts.any(layout => layout.fits(legs)))
}

pub fn Layout.fits(self, legs: Legs) -> Bool { @left.fits(legs.left) and @right.fits(legs.right) }

pub fn LegLayout.fits(self, leg: Leg) -> Bool {
  claim every real: RealLeg {
    if truth.leg_is_true(leg, real) and truth.leg_follows(real, self) { result }
  }

  claim result == fit.leg_fits(leg, self) by {
    if leg is :heights_unknown(stack) {
      if aligns(stack.bands, @upper + @lower, stack.may_have_more) {
        alignment.whole_leg_has_joint(stack.bands, @upper, @lower, stack.may_have_more)
      }

      prove every joint in 0..stack.bands.size + 1 {
        if aligns(stack.bands[..joint], @upper, stack.may_have_more)
            and aligns(stack.bands[joint..], @lower, stack.may_have_more) {
          aligns(stack.bands, @upper + @lower, stack.may_have_more)
        }
      } by {
        alignment.alignments_join(
          stack.bands[..joint],
          @upper,
          stack.bands[joint..],
          @lower,
          stack.may_have_more,
        )
      }
    }
  }

  match leg {
    :halves(halves) => view_fits(halves.upper, @upper) and view_fits(halves.lower, @lower)
    :heights_unknown(stack) => {
      joints = @fitting_joints(stack)
      prove if joints.first() is some(joint) { joints.has(joint) }
      not joints.is_empty()
    }
  }
}

pub fn view_fits(view: View, slots: [Slot]) -> Bool {
  claim result == fit.view_fits(view, slots)
  claim every real: List<RealBand> {
    if truth.view_is_true(view, real) and truth.fills(real, slots) { result }
  } by {
    // A bare half leaves every slot empty.
    alignment.only_optional_slots_are_empty(slots)
    if view is :banded(stack) {
      alignment.true_bands_align(stack.bands, real, slots, stack.may_have_more)
    }
  }

  match view {
    :unseen | :possibly_bare => true
    :bare => slots.all(slot => slot.is_optional)
    :banded(stack) => fitting_prefixes(stack.bands, slots, stack.may_have_more)[stack.bands.size]
  }
}

// Returns each number of the stack's bands that could be above the joint. A half that gets none of
// them may have been out of sight, so it always fits.
fn LegLayout.fitting_joints(self, stack: Stack) -> List<Size> {
  claim every joint in result { joint <= stack.bands.size }
  claim every joint in 0..stack.bands.size + 1 {
    result.has(joint)
      == ((joint == 0 or aligns(stack.bands[..joint], @upper, stack.may_have_more))
        and (joint == stack.bands.size
          or aligns(stack.bands[joint..], @lower, stack.may_have_more)))
  }

  claim every real: RealLeg {
    every joint in 0..stack.bands.size + 1 {
      if truth.split_is_true(stack, joint, real) and truth.leg_follows(real, self) {
        result.has(joint)
      }
    }
  }

  count = stack.bands.size
  from_top = fitting_prefixes(stack.bands, @upper, stack.may_have_more)
  from_bottom = fitting_prefixes(stack.bands.reversed(), @lower.reversed(), stack.may_have_more)

  var joints = List<Size>()
  for joint in 0..count + 1 {
    upper_fits = joint == 0 or from_top[joint]
    lower_fits = joint == count or from_bottom[count - joint]

    // `from_bottom` counts the bands that are below the joint.
    prove from_bottom[count - joint]
        == aligns(stack.bands[joint..], @lower, stack.may_have_more) by {
      alignment.aligns_either_way_up(stack.bands[joint..], @lower, stack.may_have_more)
      prove stack.bands.reversed()[..count - joint] == stack.bands[joint..].reversed()
    }

    prove every real: RealLeg {
      if truth.split_is_true(stack, joint, real) and truth.leg_follows(real, self) {
        upper_fits and lower_fits
      }
    } by {
      // Each half's bands line up with its own slots.
      alignment.true_bands_align(stack.bands[..joint], real.upper, @upper, stack.may_have_more)
      alignment.true_bands_align(stack.bands[joint..], real.lower, @lower, stack.may_have_more)
    }

    if upper_fits and lower_fits { joints.push(joint) }
  }

  joints
}

// Whether the stack could all be on one half of the leg, while the other half has bands too.
pub fn LegLayout.may_hide_bands(self, stack: Stack) -> Bool {
  claim every real: RealLeg {
    if truth.leg_is_true(:heights_unknown(stack), real) and truth.leg_follows(real, self) {
      result or stack.may_have_more or truth.lists_whole_leg(stack, real)
    }
  }

  joints = @fitting_joints(stack)
  (joints.has(0) and not @upper.is_empty())
    or (joints.has(stack.bands.size) and not @lower.is_empty())
}

// Returns each number of the stack's bands that could be above the joint, if the leg has no others.
pub fn LegLayout.joints_of_whole_leg(self, stack: Stack) -> List<Size> {
  @fitting_joints(stack).filter(
    joint => could_be_all_of(joint, @upper) and could_be_all_of(stack.bands.size - joint, @lower)
  )
}

// A guess fits a half that the study leaves bare, by not being there, but isn't put on one.
fn could_be_all_of(band_count: Int, slots: [Slot]) -> Bool {
  if band_count == 0 { view_fits(:bare, slots) } else { not slots.is_empty() }
}

// Item n says whether the first n bands can be matched with the slots, in order. A guess can take
// any slot or none, and a slot can stay empty if it's optional or the view was partial.
fn fitting_prefixes(bands: [Band], slots: [Slot], is_partial: Bool) -> List<Bool> {
  claim alignment.is_table_for(result, bands, slots, is_partial)

  var fits: List<Bool> = [true]
  for at, band in bands { fits.push(fits[at] and band.is_guess) }

  for last in 0..slots.size {
    fits = with_last_slot(fits, bands, slots[..last + 1], is_partial)
  }

  fits
}

// Row n is `fitting_prefixes` for the first n slots.
pub fn fitting_prefixes_by_slot(
  bands: [Band],
  slots: [Slot],
  is_partial: Bool,
) -> List<List<Bool>> {
  claim alignment.are_tables_for(result, bands, slots, is_partial)

  var rows: List<List<Bool>> = [fitting_prefixes(bands, [], is_partial)]
  for last in 0..slots.size {
    rows.push(with_last_slot(rows[last], bands, slots[..last + 1], is_partial))
  }

  rows
}

// Given which prefixes of the bands fit all but the last slot, returns those that fit with it too.
fn with_last_slot(before: [Bool], bands: [Band], slots: [Slot], is_partial: Bool) -> List<Bool> {
  proved require slots.size > 0
    and alignment.is_table_for(before, bands, slots[..slots.size - 1], is_partial)
  claim alignment.is_table_for(result, bands, slots, is_partial)

  slot = slots[slots.size - 1]
  may_stay_empty = is_partial or slot.is_optional
  var fits = List.filled(bands.size + 1, before[0] and may_stay_empty)
  for at, band in bands {
    fits[at + 1] = (fits[at] and band.is_guess)
      or (before[at + 1] and may_stay_empty)
      or (before[at] and slot.could_hold(band))
  }

  fits
}

pub fn Slot.could_hold(self, band: Band) -> Bool {
  band.is_guess or @marks.any(mark => mark.resembles(band))
}

// Gives the bands their heights, if the layouts leave only one way to.
pub fn infer_heights(stack: Stack, layouts: [LegLayout]) -> Halves? {
  var found: Size? = none
  for layout in layouts {
    for joint in layout.fitting_joints(stack) {
      // A guess fits a half that the study leaves bare, by not being there, but isn't put on one.
      if joint > 0 and layout.upper.is_empty() { continue }
      if joint < stack.bands.size and layout.lower.is_empty() { continue }

      if found is some(earlier) and earlier != joint { return none }
      found = joint
    }
  }

  stack.split_at(try found)
}

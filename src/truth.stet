// For proofs only: a real bird, what it means for it to be banded by a study's scheme, and what it
// means for a sighting to be true of it. None of this calls the code that matches sightings.

import ./marks { Mark }
import ./scheme { Layout, LegLayout, Slot }
import ./sighting { Band, Color, Leg, Sighting, Stack, View }

// A band on a real bird. Its lettering is empty if it has none.
pub data RealBand { color: Color, is_flag: Bool, lettering: List<u8>, ink: Color }

pub data RealLeg { upper: List<RealBand>, lower: List<RealBand> }
pub data Bird { left: RealLeg, right: RealLeg }

pub spec fn is_name_for(name: Color, real: Color) -> Bool {
  name == real
    or (name is :green and real is :light_green | :dark_green)
    or (name is :blue and real is :light_blue | :dark_blue)
}

// The sighting is true of a bird that's banded in one of these ways.
pub spec fn could_be_of(seen: Sighting, layouts: [Layout]) -> Bool {
  any bird: Bird {
    is_true_of(seen, bird) and layouts.any(layout => is_banded_by(bird, layout))
  }
}

// The study's side.

pub spec fn is_banded_by(bird: Bird, layout: Layout) -> Bool {
  leg_follows(bird.left, layout.left) and leg_follows(bird.right, layout.right)
}

pub spec fn leg_follows(leg: RealLeg, layout: LegLayout) -> Bool {
  fills(leg.upper, layout.upper) and fills(leg.lower, layout.lower)
}

// Each band has the next slot, and only optional slots are passed over.
pub spec fn fills(real: [RealBand], slots: [Slot]) -> Bool {
  slot = slots.last() else return real.is_empty()
  above = slots[..slots.size - 1]
  (slot.is_optional and fills(real, above))
    or (real.last() is some(band)
      and slot.marks.any(mark => is_made_as(band, mark))
      and fills(real[..real.size - 1], above))
}

pub spec fn is_made_as(real: RealBand, mark: Mark) -> Bool {
  has_engraving = match mark.engraving {
    :either => true
    :plain => real.lettering.is_empty()
    :lettered(patterns) => not real.lettering.is_empty()
      and (patterns.is_empty()
        or patterns.any(pattern => has_pattern(real.lettering, pattern.bytes)))
  }

  is_name_for(mark.color, real.color)
    and mark.is_flag == real.is_flag
    and has_engraving
    and (if mark.ink is some(ink) { is_name_for(ink, real.ink) } else { true })
}

pub spec fn has_pattern(lettering: [u8], pattern: [u8]) -> Bool {
  lettering.size == pattern.size and every at in 0..pattern.size {
    match pattern[at] {
      '?' => true
      '@' => lettering[at] is 'A'..='Z'
      '#' => lettering[at] is '0'..='9'
      else => lettering[at] == pattern[at]
    }
  }
}

// The member's side.

pub spec fn is_true_of(seen: Sighting, bird: Bird) -> Bool {
  match seen {
    :sided(legs) => leg_is_true(legs.left, bird.left) and leg_is_true(legs.right, bird.right)
    :sides_unknown(legs) => (leg_is_true(legs.one, bird.left)
        and leg_is_true(legs.other, bird.right))
      or (leg_is_true(legs.other, bird.left) and leg_is_true(legs.one, bird.right))
  }
}

pub spec fn leg_is_true(leg: Leg, real: RealLeg) -> Bool {
  match leg {
    :halves(halves) =>
      view_is_true(halves.upper, real.upper) and view_is_true(halves.lower, real.lower)
    :heights_unknown(stack) => any joint in 0..stack.bands.size + 1 {
      split_is_true(stack, joint, real)
    }
  }
}

// The first `joint` bands were above the joint. A half that has none of them may have been hidden.
pub spec fn split_is_true(stack: Stack, joint: Int, real: RealLeg) -> Bool {
  0 <= joint <= stack.bands.size
    and (joint == 0 or lists(stack.bands[..joint], real.upper, stack.may_have_more))
    and (joint == stack.bands.size or lists(stack.bands[joint..], real.lower, stack.may_have_more))
}

// The stack accounts for both halves of the leg, so no hidden half has bands.
pub spec fn lists_whole_leg(stack: Stack, real: RealLeg) -> Bool {
  any joint in 0..stack.bands.size + 1 {
    lists(stack.bands[..joint], real.upper, false)
      and lists(stack.bands[joint..], real.lower, false)
  }
}

pub spec fn view_is_true(view: View, real: [RealBand]) -> Bool {
  match view {
    :unseen | :possibly_bare => true
    :bare => real.is_empty()
    :banded(stack) => lists(stack.bands, real, stack.may_have_more)
  }
}

// The member gave the real bands in order. A guess may be wrong or imagined, and a partial view may
// miss any band.
pub spec fn lists(bands: [Band], real: [RealBand], is_partial: Bool) -> Bool {
  (bands.is_empty() and real.is_empty())
    or (bands.last() is some(imagined)
      and imagined.is_guess
      and lists(bands[..bands.size - 1], real, is_partial))
    or (is_partial and not real.is_empty() and lists(bands, real[..real.size - 1], is_partial))
    or (bands.last() is some(band)
      and real.last() is some(worn)
      and (band.is_guess or describes(band, worn))
      and lists(bands[..bands.size - 1], real[..real.size - 1], is_partial))
}

pub spec fn describes(band: Band, real: RealBand) -> Bool {
  has_shape = match band.shape {
    :unstated => true
    :ring => not real.is_flag
    :flag => real.is_flag
  }

  has_lettering = match band.lettering {
    :unstated => true
    :plain => real.lettering.is_empty()
    :unread => not real.lettering.is_empty()
    :reads(readings) => not real.lettering.is_empty()
      and readings.any(reading => is_reading_of(reading.bytes, real.lettering))
  }

  (band.colors.is_empty() or band.colors.any(name => is_name_for(name, real.color)))
    and (band.inks.is_empty() or band.inks.any(name => is_name_for(name, real.ink)))
    and has_shape
    and has_lettering
}

// A reading whose only question mark is at its end, as in "A12?", may be wrong altogether.
pub spec fn is_reading_of(reading: [u8], lettering: [u8]) -> Bool {
  if reading.find('?') == reading.size - 1 { return true }

  star = reading.find('*')
    else return reading.size == lettering.size
      and every at in 0..reading.size { reading[at] == '?' or reading[at] == lettering[at] }

  shift = lettering.size - reading.size
  shift >= -1
    and every at in 0..star { reading[at] == '?' or reading[at] == lettering[at] }
    and every at in star + 1..reading.size {
      reading[at] == '?' or reading[at] == lettering[at + shift]
    }
}

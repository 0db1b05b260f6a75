// For proofs only: what it means for a study to fit once a slip is put right. None of this calls
// the code that finds slips.

import ./alignment { aligns }
import ./fit
import ./notation
import ./scheme { Layout, LegLayout, Slot }
import ./sighting { Band, Color, Leg, Sighting, View }
import ./slips { LegName, Place, Slip, SlipKind }

// What puts one slip right. A `color` change with no color leaves the band's color open.
pub data Change { kind: SlipKind, place: Place?, band_number: Int?, color: Color? }

pub spec fn is_about(slip: Slip, change: Change) -> Bool {
  slip.kind == change.kind and slip.place == change.place and slip.band_number == change.band_number
}

pub spec fn covers(found: [Slip], change: Change) -> Bool {
  any slip in found { is_about(slip, change) }
}

// A slip is about the change, and names its color if it has one.
pub spec fn suggests(found: [Slip], change: Change) -> Bool {
  any slip in found {
    is_about(slip, change) and if change.color is some(color) { slip.colors.has(color) }
  }
}

// A change that's due has a slip, and one that isn't is never suggested.
pub spec fn is_listed_if(found: [Slip], change: Change, is_due: Bool) -> Bool {
  if is_due { covers(found, change) } else { not suggests(found, change) }
}

// Each slip would make the study fit, and each change that would, and is tried, has a slip.
pub spec fn are_just_the_slips(found: [Slip], seen: Sighting, layouts: [Layout]) -> Bool {
  every change: Change {
    is_listed_if(found, change, works(change, seen, layouts) and is_tried(change, seen))
  }
}

pub spec fn is_one_slip_away(seen: Sighting, layouts: [Layout]) -> Bool {
  not fit.record_fits(seen, layouts)
    and any change: Change { works(change, seen, layouts) and is_tried(change, seen) }
}

// Nothing is tried on a record with no bands, nor another color on its only band, unless a
// character of its lettering was read.
pub spec fn is_tried(change: Change, seen: Sighting) -> Bool {
  bands = match seen {
    :sided(legs) => notation.bands_at(legs.left, :whole) + notation.bands_at(legs.right, :whole)
    :sides_unknown(legs) =>
      notation.bands_at(legs.one, :whole) + notation.bands_at(legs.other, :whole)
  }

  if bands.size != 1 or change.kind is not :color { return bands.size > 0 }
  bands[0].lettering is :reads(readings) and any reading in readings {
    any character in reading.bytes { character != '?' and character != '*' }
  }
}

// The record fits a layout after this change, and no other.
pub spec fn works(change: Change, seen: Sighting, layouts: [Layout]) -> Bool {
  match seen {
    :sided(legs) => works_beside(change, :left, legs.left, legs.right, layouts)
      or works_beside(change, :right, legs.right, legs.left, layouts)
      or (change is Change { kind: :sides, place: none, band_number: none, .. }
        and fit.legs_fit(legs.right, legs.left, layouts))
    :sides_unknown(legs) => works_beside(change, :one, legs.one, legs.other, layouts)
      or works_beside(change, :other, legs.other, legs.one, layouts)
  }
}

// The slip is on the named leg, and the opposite one fits as it is.
pub spec fn works_beside(
  change: Change,
  name: LegName,
  leg: Leg,
  opposite: Leg,
  layouts: [Layout],
) -> Bool {
  any layout in layouts {
    (name is not :right
        and works_on_leg(change, name, leg, layout.left)
        and fit.leg_fits(opposite, layout.right))
      or (name is not :left
        and works_on_leg(change, name, leg, layout.right)
        and fit.leg_fits(opposite, layout.left))
  }
}

pub spec fn works_on_leg(change: Change, name: LegName, leg: Leg, layout: LegLayout) -> Bool {
  place = change.place else return false
  place.leg == name and match leg {
    :heights_unknown(stack) => place.extent is :whole
      and (works_in_view(change, :banded(stack), layout.upper)
        or works_in_view(change, :banded(stack), layout.lower)
        or works_in_view(change, :banded(stack), layout.upper + layout.lower))
    :halves(halves) => match place.extent {
      :upper => works_in_view(change, halves.upper, layout.upper)
        and fit.view_fits(halves.lower, layout.lower)
      :lower => works_in_view(change, halves.lower, layout.lower)
        and fit.view_fits(halves.upper, layout.upper)
      :whole => change is Change { kind: :heights, band_number: none, .. }
        and fit.view_fits(halves.lower, layout.upper)
        and fit.view_fits(halves.upper, layout.lower)
    }
  }
}

pub spec fn works_in_view(change: Change, view: View, slots: [Slot]) -> Bool {
  match view {
    :unseen | :possibly_bare => false
    :bare => works_in_list(change, [], slots, false)
    :banded(stack) => works_in_list(change, stack.bands, slots, stack.may_have_more)
  }
}

pub spec fn works_in_list(change: Change, bands: [Band], slots: [Slot], is_partial: Bool) -> Bool {
  number = change.band_number
    else return change.kind is :missing and lacks_one_band(bands, slots, is_partial)
  at = number - 1
  0 <= at < bands.size and match change.kind {
    :color => aligns(replaced(bands, at, recolored(bands[at], change.color)), slots, is_partial)
    :lettering => aligns(replaced(bands, at, relettered(bands[at])), slots, is_partial)
    :order => number < bands.size and aligns(swapped(bands, at), slots, is_partial)
    :missing | :heights | :sides => false
  }
}

pub spec fn lacks_one_band(bands: [Band], slots: [Slot], is_partial: Bool) -> Bool {
  any gap in 0..bands.size + 1 {
    any added: Band {
      not added.is_guess and aligns(inserted(bands, gap, added), slots, is_partial)
    }
  }
}

pub spec fn recolored(band: Band, color: Color?) -> Band {
  if color is some(only) { Band { ..band, colors: [only] } } else { Band { ..band, colors: [] } }
}

pub spec fn relettered(band: Band) -> Band { Band { ..band, lettering: :unread, inks: [] } }

pub spec fn inserted(bands: [Band], gap: Int, band: Band) -> [Band] {
  require 0 <= gap <= bands.size

  bands[..gap] + [band] + bands[gap..]
}

pub spec fn replaced(bands: [Band], at: Int, band: Band) -> [Band] {
  require 0 <= at < bands.size

  bands[..at] + [band] + bands[at + 1..]
}

pub spec fn swapped(bands: [Band], first: Int) -> [Band] {
  require 0 <= first < bands.size - 1

  bands[..first] + [bands[first + 1]] + [bands[first]] + bands[first + 2..]
}

// Why the search may skip what it does.

pub proof fn no_change_saves_a_slot(
  change: Change,
  bands: [Band],
  slots: [Slot],
  is_partial: Bool,
) {
  require works_in_list(change, bands, slots, is_partial)
  claim alignment.sure_count(bands) <= slots.size

  if change.band_number is some(number) {
    at = number - 1
    if change.kind is :order {
      alignment.sure_bands_need_slots(swapped(bands, at), slots, is_partial)
    } else {
      changed = if change.kind is :color {
        recolored(bands[at], change.color)
      } else {
        relettered(bands[at])
      }

      alignment.sure_bands_need_slots(replaced(bands, at, changed), slots, is_partial)
    }
  } else {
    prove every gap in 0..bands.size + 1 {
      every added: Band {
        if aligns(inserted(bands, gap, added), slots, is_partial) {
          alignment.sure_count(bands) <= slots.size
        }
      }
    } by {
      alignment.sure_bands_need_slots(inserted(bands, gap, added), slots, is_partial)
    }
  }
}

pub proof fn changing_a_guess_is_no_help(
  bands: [Band],
  at: Int,
  changed: Band,
  slots: [Slot],
  is_partial: Bool,
) {
  require 0 <= at < bands.size
  claim if bands[at].is_guess and aligns(replaced(bands, at, changed), slots, is_partial) {
    aligns(bands, slots, is_partial)
  }

  // The guess can take whatever slot the changed band did.
  alignment.band_takes_a_slot(bands[..at], changed, bands[at + 1..], slots, is_partial)
}

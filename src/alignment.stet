// For proofs only: what it means for bands to line up with slots, and why true bands always line up
// with the slots that the real ones fill.

import ./scheme { Slot }
import ./sighting { Band }
import ./truth { RealBand }

// What `scheme.fitting_prefixes` works out.
pub spec fn aligns(bands: [Band], slots: [Slot], is_partial: Bool) -> Bool {
  (bands.is_empty() and slots.is_empty())
    or (bands.last() is some(extra)
      and extra.is_guess
      and aligns(bands[..bands.size - 1], slots, is_partial))
    or (slots.last() is some(empty)
      and (is_partial or empty.is_optional)
      and aligns(bands, slots[..slots.size - 1], is_partial))
    or (bands.last() is some(band)
      and slots.last() is some(slot)
      and slot.could_hold(band)
      and aligns(bands[..bands.size - 1], slots[..slots.size - 1], is_partial))
}

// Item n of `fits` says whether the first n bands align with the slots.
pub spec fn is_table_for(fits: [Bool], bands: [Band], slots: [Slot], is_partial: Bool) -> Bool {
  fits.size == bands.size + 1
    and every count in 0..fits.size { fits[count] == aligns(bands[..count], slots, is_partial) }
}

// Row n of `rows` is the table for the first n slots.
pub spec fn are_tables_for(
  rows: [List<Bool>],
  bands: [Band],
  slots: [Slot],
  is_partial: Bool,
) -> Bool {
  rows.size == slots.size + 1
    and every count in 0..rows.size { is_table_for(rows[count], bands, slots[..count], is_partial) }
}

pub proof fn true_bands_align(bands: [Band], real: [RealBand], slots: [Slot], is_partial: Bool) {
  claim if truth.lists(bands, real, is_partial) and truth.fills(real, slots) {
    aligns(bands, slots, is_partial)
  }

  if bands.size > 0 {
    true_bands_align(bands[..bands.size - 1], real, slots, is_partial)
  }

  if slots.last() is some(slot) {
    above = slots[..slots.size - 1]
    true_bands_align(bands, real, above, is_partial)
    if real.last() is some(worn) {
      true_bands_align(bands, real[..real.size - 1], above, is_partial)
      if bands.last() is some(band) {
        true_bands_align(bands[..bands.size - 1], real[..real.size - 1], above, is_partial)
      }
    }
  }
}

pub proof fn only_optional_slots_are_empty(slots: [Slot]) {
  claim if truth.fills([], slots) { slots.all(slot => slot.is_optional) }

  if slots.size > 0 { only_optional_slots_are_empty(slots[..slots.size - 1]) }
}

// The lower half of a leg is matched from the foot up.
proof fn aligns_upside_down(bands: [Band], slots: [Slot], is_partial: Bool) {
  claim if aligns(bands, slots, is_partial) {
    aligns(bands.reversed(), slots.reversed(), is_partial)
  }

  if bands.last() is some(band) {
    above = bands[..bands.size - 1]
    prove bands.reversed() == [band] + above.reversed()
    aligns_upside_down(above, slots, is_partial)
    alignments_join([band], [], above.reversed(), slots.reversed(), is_partial)
  }

  if slots.last() is some(slot) {
    above = slots[..slots.size - 1]
    prove slots.reversed() == [slot] + above.reversed()
    aligns_upside_down(bands, above, is_partial)
    alignments_join([], [slot], bands.reversed(), above.reversed(), is_partial)
    if bands.last() is some(band) {
      aligns_upside_down(bands[..bands.size - 1], above, is_partial)
      alignments_join(
        [band],
        [slot],
        bands[..bands.size - 1].reversed(),
        above.reversed(),
        is_partial,
      )
    }
  }
}

pub proof fn aligns_either_way_up(bands: [Band], slots: [Slot], is_partial: Bool) {
  claim aligns(bands, slots, is_partial) == aligns(bands.reversed(), slots.reversed(), is_partial)

  // Turning them over twice gives them back.
  aligns_upside_down(bands, slots, is_partial)
  aligns_upside_down(bands.reversed(), slots.reversed(), is_partial)
  prove slots.reversed().reversed() == slots
}

pub proof fn alignments_join(
  top_bands: [Band],
  top_slots: [Slot],
  bands: [Band],
  slots: [Slot],
  is_partial: Bool,
) {
  claim if aligns(top_bands, top_slots, is_partial) and aligns(bands, slots, is_partial) {
    aligns(top_bands + bands, top_slots + slots, is_partial)
  }

  if bands.size > 0 {
    alignments_join(top_bands, top_slots, bands[..bands.size - 1], slots, is_partial)
  }

  if slots.size > 0 {
    alignments_join(top_bands, top_slots, bands, slots[..slots.size - 1], is_partial)
  }

  if bands.size > 0 and slots.size > 0 {
    alignments_join(
      top_bands,
      top_slots,
      bands[..bands.size - 1],
      slots[..slots.size - 1],
      is_partial,
    )
  }
}

// The two lists of bands line up on either side of one slot.
pub spec fn aligns_around(
  above: [Band],
  below: [Band],
  slots: [Slot],
  at: Int,
  is_partial: Bool,
) -> Bool {
  0 <= at < slots.size
    and aligns(above, slots[..at], is_partial)
    and aligns(below, slots[at + 1..], is_partial)
}

// A band takes a slot that the others leave for it, unless it's a guess that wasn't there.
pub proof fn band_takes_a_slot(
  above: [Band],
  band: Band,
  below: [Band],
  slots: [Slot],
  is_partial: Bool,
) {
  claim aligns(above + [band] + below, slots, is_partial)
    == ((band.is_guess and aligns(above + below, slots, is_partial)) or any at in 0..slots.size {
      aligns_around(above, below, slots, at, is_partial) and slots[at].could_hold(band)
    })

  if aligns(above + [band] + below, slots, is_partial) {
    aligned_band_has_slot(above, band, below, slots, is_partial)
  }

  if band.is_guess { guess_may_be_imagined(above, band, below, slots, is_partial) }
  prove every at in 0..slots.size {
    if aligns_around(above, below, slots, at, is_partial) and slots[at].could_hold(band) {
      aligns(above + [band] + below, slots, is_partial)
    }
  } by {
    alignments_join(above + [band], slots[..at + 1], below, slots[at + 1..], is_partial)
  }
}

proof fn aligned_band_has_slot(
  above: [Band],
  band: Band,
  below: [Band],
  slots: [Slot],
  is_partial: Bool,
) {
  require aligns(above + [band] + below, slots, is_partial)
  decreases below.size + slots.size
  claim (band.is_guess and aligns(above + below, slots, is_partial)) or any at in 0..slots.size {
    aligns_around(above, below, slots, at, is_partial) and slots[at].could_hold(band)
  }

  higher_slots = slots[..max(slots.size - 1, 0)]
  if slots.last() is some(empty)
      and (is_partial or empty.is_optional)
      and aligns(above + [band] + below, higher_slots, is_partial) {
    aligned_band_has_slot(above, band, below, higher_slots, is_partial)
  } else if below.last() is some(last) {
    higher = below[..below.size - 1]
    is_imagined = last.is_guess and aligns(above + [band] + higher, slots, is_partial)
    rest = if is_imagined { slots } else { higher_slots }
    aligned_band_has_slot(above, band, higher, rest, is_partial)
  }
}

pub proof fn guess_may_be_imagined(
  above: [Band],
  guess: Band,
  below: [Band],
  slots: [Slot],
  is_partial: Bool,
) {
  claim if guess.is_guess and aligns(above + below, slots, is_partial) {
    aligns(above + [guess] + below, slots, is_partial)
  }

  if below.size > 0 {
    guess_may_be_imagined(above, guess, below[..below.size - 1], slots, is_partial)
  }

  if slots.size > 0 {
    guess_may_be_imagined(above, guess, below, slots[..slots.size - 1], is_partial)
  }

  if below.size > 0 and slots.size > 0 {
    guess_may_be_imagined(
      above,
      guess,
      below[..below.size - 1],
      slots[..slots.size - 1],
      is_partial,
    )
  }
}

// The first `joint` bands line up with the upper slots, and the rest with the lower ones.
pub spec fn aligns_at_joint(
  bands: [Band],
  joint: Int,
  upper: [Slot],
  lower: [Slot],
  is_partial: Bool,
) -> Bool {
  0 <= joint <= bands.size
    and aligns(bands[..joint], upper, is_partial)
    and aligns(bands[joint..], lower, is_partial)
}

pub proof fn whole_leg_has_joint(bands: [Band], upper: [Slot], lower: [Slot], is_partial: Bool) {
  require aligns(bands, upper + lower, is_partial)
  decreases bands.size + lower.size
  claim any joint in 0..bands.size + 1 { aligns_at_joint(bands, joint, upper, lower, is_partial) }

  if lower.last() is some(slot) {
    higher_slots = lower[..lower.size - 1]
    is_empty = (is_partial or slot.is_optional) and aligns(bands, upper + higher_slots, is_partial)
    rest = if is_empty { bands } else { bands[..bands.size - 1] }
    is_imagined =
      not is_empty and bands[bands.size - 1].is_guess and aligns(rest, upper + lower, is_partial)
    rest_slots = if is_imagined { lower } else { higher_slots }
    whole_leg_has_joint(rest, upper, rest_slots, is_partial)
  }
}

pub spec fn sure_count(bands: [Band]) -> Int { bands.count(band => not band.is_guess) }

pub proof fn sure_bands_need_slots(bands: [Band], slots: [Slot], is_partial: Bool) {
  claim if aligns(bands, slots, is_partial) { sure_count(bands) <= slots.size }

  if bands.size > 0 {
    sure_bands_need_slots(bands[..bands.size - 1], slots, is_partial)
  }

  if slots.size > 0 {
    sure_bands_need_slots(bands, slots[..slots.size - 1], is_partial)
  }

  if bands.size > 0 and slots.size > 0 {
    sure_bands_need_slots(bands[..bands.size - 1], slots[..slots.size - 1], is_partial)
  }
}

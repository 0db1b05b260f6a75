// For proofs only: why true bands always line up with the slots that the real ones fill.

import ./scheme { Slot }
import ./sighting { Band }
import ./truth { RealBand }

// What `scheme.fitting_prefixes` works out.
pub spec fn aligns(bands: [Band], slots: [Slot], is_partial: Bool) -> Bool {
  (bands.is_empty() and slots.is_empty())
    or (bands.last() is some(extra)
      and extra.is_guess
      and aligns(bands[..bands.size - 1], slots, is_partial))
    or (slots.last() is some(empty)
      and (is_partial or empty.is_optional)
      and aligns(bands, slots[..slots.size - 1], is_partial))
    or (bands.last() is some(band)
      and slots.last() is some(slot)
      and slot.could_hold(band)
      and aligns(bands[..bands.size - 1], slots[..slots.size - 1], is_partial))
}

// Item n of `fits` says whether the first n bands align with the slots.
pub spec fn is_table_for(fits: [Bool], bands: [Band], slots: [Slot], is_partial: Bool) -> Bool {
  fits.size == bands.size + 1
    and every count in 0..fits.size { fits[count] == aligns(bands[..count], slots, is_partial) }
}

pub proof fn true_bands_align(bands: [Band], real: [RealBand], slots: [Slot], is_partial: Bool) {
  claim if truth.lists(bands, real, is_partial) and truth.fills(real, slots) {
    aligns(bands, slots, is_partial)
  }

  if bands.size > 0 {
    true_bands_align(bands[..bands.size - 1], real, slots, is_partial)
  }

  if slots.last() is some(slot) {
    above = slots[..slots.size - 1]
    true_bands_align(bands, real, above, is_partial)
    if real.last() is some(worn) {
      true_bands_align(bands, real[..real.size - 1], above, is_partial)
      if bands.last() is some(band) {
        true_bands_align(bands[..bands.size - 1], real[..real.size - 1], above, is_partial)
      }
    }
  }
}

pub proof fn only_optional_slots_are_empty(slots: [Slot]) {
  claim if truth.fills([], slots) { slots.all(slot => slot.is_optional) }

  if slots.size > 0 { only_optional_slots_are_empty(slots[..slots.size - 1]) }
}

// The lower half of a leg is matched from the foot up.
pub proof fn aligns_upside_down(bands: [Band], slots: [Slot], is_partial: Bool) {
  claim if aligns(bands, slots, is_partial) {
    aligns(bands.reversed(), slots.reversed(), is_partial)
  }

  if bands.last() is some(band) {
    above = bands[..bands.size - 1]
    prove bands.reversed() == [band] + above.reversed()
    aligns_upside_down(above, slots, is_partial)
    alignments_join([band], [], above.reversed(), slots.reversed(), is_partial)
  }

  if slots.last() is some(slot) {
    above = slots[..slots.size - 1]
    prove slots.reversed() == [slot] + above.reversed()
    aligns_upside_down(bands, above, is_partial)
    alignments_join([], [slot], bands.reversed(), above.reversed(), is_partial)
    if bands.last() is some(band) {
      aligns_upside_down(bands[..bands.size - 1], above, is_partial)
      alignments_join(
        [band],
        [slot],
        bands[..bands.size - 1].reversed(),
        above.reversed(),
        is_partial,
      )
    }
  }
}

proof fn alignments_join(
  top_bands: [Band],
  top_slots: [Slot],
  bands: [Band],
  slots: [Slot],
  is_partial: Bool,
) {
  claim if aligns(top_bands, top_slots, is_partial) and aligns(bands, slots, is_partial) {
    aligns(top_bands + bands, top_slots + slots, is_partial)
  }

  if bands.size > 0 {
    alignments_join(top_bands, top_slots, bands[..bands.size - 1], slots, is_partial)
  }

  if slots.size > 0 {
    alignments_join(top_bands, top_slots, bands, slots[..slots.size - 1], is_partial)
  }

  if bands.size > 0 and slots.size > 0 {
    alignments_join(
      top_bands,
      top_slots,
      bands[..bands.size - 1],
      slots[..slots.size - 1],
      is_partial,
    )
  }
}

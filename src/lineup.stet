// Matches a list of bands with a list of slots from both ends. A change to one or two of the bands
// can then be tried without matching the others again, and a list may have nearly 1,000.

import ./marks { Mark }
import ./scheme { Slot }
import ./sighting { Band }

pub type Lineup {
  pub readonly bands: [Band],
  pub readonly slots: [Slot],
  pub readonly is_partial: Bool,
  // `from_top[s][b]` says whether the first b bands fit the first s slots.
  from_top: List<List<Bool>>,
  // The same, for the last bands and the last slots.
  from_bottom: List<List<Bool>>,
}

// Lines the bands up with each list of slots.
pub fn with_each(bands: [Band], choices: [List<Slot>], is_partial: Bool) -> List<Lineup> {
  upside_down = bands.reversed()
  choices.map(slots => Lineup {
    bands,
    slots,
    is_partial,
    from_top: scheme.fitting_prefixes_by_slot(bands, slots, is_partial),
    from_bottom: scheme.fitting_prefixes_by_slot(upside_down, slots.reversed(), is_partial),
  })
}

// Whether `bands[..band_end]` fit `slots[..slot_end]`.
fn Lineup.fits_above(self, band_end: Size, slot_end: Size) -> Bool {
  require band_end <= @bands.size, slot_end <= @slots.size

  @from_top[slot_end][band_end]
}

// Whether `bands[band_start..]` fit `slots[slot_start..]`.
fn Lineup.fits_below(self, band_start: Size, slot_start: Size) -> Bool {
  require band_start <= @bands.size, slot_start <= @slots.size

  @from_bottom[@slots.size - slot_start][@bands.size - band_start]
}

// Whether the list fits with one more band somewhere in it.
pub fn Lineup.fits_one_more(self) -> Bool {
  for at, slot in @slots {
    for gap in 0..@bands.size + 1 {
      if @fits_above(gap, at) and @fits_below(gap, at + 1) and slot.could_hold(Band {}) {
        return true
      }
    }
  }

  false
}

// Returns the marks of each slot that the other bands could leave for this one.
pub fn Lineup.marks_for(self, index: Size) -> List<Mark> {
  require index < @bands.size

  var found = List<Mark>()
  for at, slot in @slots {
    if @fits_above(index, at) and @fits_below(index + 1, at + 1) { found += slot.marks }
  }

  found
}

// Whether the list fits if this band and the next change places, and each takes a slot.
pub fn Lineup.fits_swapped(self, first: Size) -> Bool {
  require first + 2 <= @bands.size

  // Whether the slots so far fit the bands above the two, and then the second.
  var has_second = false
  for at, slot in @slots {
    if has_second and @fits_below(first + 2, at + 1) and slot.could_hold(@bands[first]) {
      return true
    }

    has_second = (has_second and (@is_partial or slot.is_optional))
      or (@fits_above(first, at) and slot.could_hold(@bands[first + 1]))
  }

  false
}

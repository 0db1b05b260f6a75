// Matches a list of bands with a list of slots from both ends. A change to one or two of the bands
// can then be tried without matching the others again, and a list may have nearly 1,000.

import ./alignment { aligns }
import ./correction
import ./marks { Mark }
import ./scheme { Slot }
import ./sighting { Band }

pub type Lineup {
  pub readonly bands: [Band],
  pub readonly slots: [Slot],
  pub readonly is_partial: Bool,
  // `from_top[s][b]` says whether the first b bands fit the first s slots.
  from_top: List<List<Bool>>,
  // The same, for the last bands and the last slots.
  from_bottom: List<List<Bool>>,
}
  claim alignment.are_tables_for(@from_top, @bands, @slots, @is_partial)
  claim alignment.are_tables_for(@from_bottom, @bands.reversed(), @slots.reversed(), @is_partial)

// Lines the bands up with each list of slots.
pub fn with_each(bands: [Band], choices: [List<Slot>], is_partial: Bool) -> List<Lineup> {
  claim result.size == choices.size
  claim every at, lined in result {
    lined.bands == bands and lined.slots == choices[at] and lined.is_partial == is_partial
  }

  upside_down = bands.reversed()
  choices.map(slots => Lineup {
    bands,
    slots,
    is_partial,
    from_top: scheme.fitting_prefixes_by_slot(bands, slots, is_partial),
    from_bottom: scheme.fitting_prefixes_by_slot(upside_down, slots.reversed(), is_partial),
  })
}

// Whether `bands[..band_end]` fit `slots[..slot_end]`.
fn Lineup.fits_above(self, band_end: Size, slot_end: Size) -> Bool {
  require band_end <= @bands.size, slot_end <= @slots.size
  claim result == aligns(@bands[..band_end], @slots[..slot_end], @is_partial)

  @from_top[slot_end][band_end]
}

// Whether `bands[band_start..]` fit `slots[slot_start..]`.
fn Lineup.fits_below(self, band_start: Size, slot_start: Size) -> Bool {
  require band_start <= @bands.size, slot_start <= @slots.size
  claim result == aligns(@bands[band_start..], @slots[slot_start..], @is_partial) by {
    alignment.aligns_either_way_up(@bands[band_start..], @slots[slot_start..], @is_partial)
  }

  @from_bottom[@slots.size - slot_start][@bands.size - band_start]
}

// Whether the list fits with one more band somewhere in it.
pub fn Lineup.fits_one_more(self) -> Bool {
  claim result == correction.lacks_one_band(@bands, @slots, @is_partial)

  prove every gap in 0..@bands.size + 1 {
    every added: Band {
      added.is_guess
        or aligns(correction.inserted(@bands, gap, added), @slots, @is_partial)
          == any at in 0..@slots.size {
            alignment.aligns_around(@bands[..gap], @bands[gap..], @slots, at, @is_partial)
              and @slots[at].could_hold(added)
          }
    }
  } by {
    alignment.band_takes_a_slot(@bands[..gap], added, @bands[gap..], @slots, @is_partial)
  }

  for at, slot in @slots {
    for gap in 0..@bands.size + 1 {
      if @fits_above(gap, at) and @fits_below(gap, at + 1) and slot.could_hold(Band {}) {
        return true
      }
    }
  }

  prove every slot in @slots {
    every added: Band {
      added.is_guess or not slot.could_hold(added) or slot.could_hold(Band {})
    }
  }

  prove every at in 0..@slots.size {
    every gap in 0..@bands.size + 1 {
      not (alignment.aligns_around(@bands[..gap], @bands[gap..], @slots, at, @is_partial)
        and @slots[at].could_hold(Band {}))
    }
  }

  false
}

// Returns the marks of each slot that the other bands could leave for this one.
pub fn Lineup.marks_for(self, index: Size) -> List<Mark> {
  require index < @bands.size
  claim every band: Band {
    if not band.is_guess {
      result.any(mark => mark.resembles(band))
        == aligns(correction.replaced(@bands, index, band), @slots, @is_partial)
    }
  } by {
    alignment.band_takes_a_slot(@bands[..index], band, @bands[index + 1..], @slots, @is_partial)
  }

  var found = List<Mark>()
  for at, slot in @slots {
    invariant every band: Band {
      found.any(mark => mark.resembles(band)) == any done in 0..at {
        alignment.aligns_around(@bands[..index], @bands[index + 1..], @slots, done, @is_partial)
          and @slots[done].marks.any(mark => mark.resembles(band))
      }
    }

    if @fits_above(index, at) and @fits_below(index + 1, at + 1) { found += slot.marks }
  }

  found
}

// Whether the list fits if this band and the next change places, and each takes a slot.
pub fn Lineup.fits_swapped(self, first: Size) -> Bool {
  require first + 2 <= @bands.size
  spec above = @bands[..first]
  spec below = @bands[first + 2..]
  spec second = @bands[first + 1]
  claim if not aligns(@bands, @slots, @is_partial) {
    result == aligns(correction.swapped(@bands, first), @slots, @is_partial)
  } by {
    alignment.band_takes_a_slot(above + [second], @bands[first], below, @slots, @is_partial)

    // If either took no slot, the list would fit as it is.
    prove @bands == above + [@bands[first]] + ([second] + below)
    alignment.guess_may_be_imagined(above, @bands[first], [second] + below, @slots, @is_partial)
    alignment.guess_may_be_imagined(above + [@bands[first]], second, below, @slots, @is_partial)
  }

  // Whether the slots so far fit the bands above the two, and then the second.
  var has_second = false
  for at, slot in @slots {
    invariant aligns(above + [second], @slots[..at], @is_partial)
      == (has_second or (second.is_guess and aligns(above, @slots[..at], @is_partial)))
    invariant every done in 0..at {
      if alignment.aligns_around(above + [second], below, @slots, done, @is_partial)
          and @slots[done].could_hold(@bands[first]) {
        second.is_guess and alignment.aligns_around(above, below, @slots, done, @is_partial)
      }
    }

    if has_second and @fits_below(first + 2, at + 1) and slot.could_hold(@bands[first]) {
      return true
    }

    has_second = (has_second and (@is_partial or slot.is_optional))
      or (@fits_above(first, at) and slot.could_hold(@bands[first + 1]))
  }

  false
}

// Finds the slips within one list of bands: a missing band, a wrong color or lettering, and a swap.

import ./alignment { aligns }
import ./correction { Change, is_listed_if }
import ./fit
import ./lineup { Lineup }
import ./marks { Mark }
import ./scheme { Slot }
import ./sighting { Band, Color, View }
import ./slips { Place, Slip }
import ./wording

// `choices` has each list of slots that the place may have, if the rest of the record is right.
pub fn in_view(place: Place, view: View, choices: [List<Slot>], study_marks: [Mark]) -> List<Slip> {
  proved require every slots in choices { not fit.view_fits(view, slots) }
  claim every change: Change {
    is_listed_if(
      result,
      change,
      change.place == place
        and any slots in choices { correction.works_in_view(change, view, slots) },
    )
  }

  if view is :unseen | :possibly_bare { return [] }

  bands = view.bands()
  is_partial = view is :banded(stack) and stack.may_have_more

  // No slip takes a band away.
  sure_count = bands.count(band => not band.is_guess)
  roomy = choices.filter(slots => slots.size >= sure_count)
  lineups = lineup.with_each(bands, roomy, is_partial)

  prove every change: Change {
    every slots in choices {
      if correction.works_in_list(change, bands, slots, is_partial) { roomy.has(slots) }
    }
  } by {
    correction.no_change_saves_a_slot(change, bands, slots, is_partial)
  }

  of_missing(place, lineups)
    + of_looks(place, bands, lineups, study_marks)
    + of_order(place, bands, lineups)
}

// The bands are those of each lineup, and fit none of them.
spec fn are_misfits(bands: [Band], lineups: [Lineup]) -> Bool {
  every lined in lineups {
    lined.bands == bands and not aligns(bands, lined.slots, lined.is_partial)
  }
}

spec fn works_at(change: Change, place: Place, lineups: [Lineup]) -> Bool {
  change.place == place and any lined in lineups {
    correction.works_in_list(change, lined.bands, lined.slots, lined.is_partial)
  }
}

fn of_missing(place: Place, lineups: [Lineup]) -> List<Slip> {
  claim every change: Change {
    is_listed_if(result, change, change.kind is :missing and works_at(change, place, lineups))
  }

  if not lineups.any(lined => lined.fits_one_more()) { return [] }

  [Slip { kind: :missing, words: "{place.label()} may be missing a band", place }]
}

// The slips of color and of lettering.
fn of_looks(place: Place, bands: [Band], lineups: [Lineup], study_marks: [Mark]) -> List<Slip> {
  proved require are_misfits(bands, lineups)
  claim every change: Change {
    is_listed_if(
      result,
      change,
      change.kind is :color | :lettering and works_at(change, place, lineups),
    )
  }

  var found = List<Slip>()
  for at in 0..bands.size {
    invariant every change: Change {
      is_listed_if(
        found,
        change,
        change.kind is :color | :lettering
          and change.band_number is some(number)
          and number <= at
          and works_at(change, place, lineups),
      )
    }

    found += of_look(place, bands, at, lineups, study_marks)
  }

  found
}

fn of_look(
  place: Place,
  bands: [Band],
  at: Size,
  lineups: [Lineup],
  study_marks: [Mark],
) -> List<Slip> {
  proved require at < bands.size and are_misfits(bands, lineups)
  claim every change: Change {
    is_listed_if(
      result,
      change,
      change.kind is :color | :lettering
        and change.band_number == at + 1
        and works_at(change, place, lineups),
    )
  }

  // A guess can have any look already.
  band = bands[at]
  if band.is_guess {
    prove every lined in lineups {
      every changed: Band {
        not aligns(correction.replaced(bands, at, changed), lined.slots, lined.is_partial)
      }
    } by {
      correction.changing_a_guess_is_no_help(bands, at, changed, lined.slots, lined.is_partial)
    }

    return []
  }

  fitting = lineups.flat_map(lined => lined.marks_for(at))
  prove every changed: Band {
    changed.is_guess
      or fitting.any(mark => mark.resembles(changed)) == any lined in lineups {
        aligns(correction.replaced(bands, at, changed), lined.slots, lined.is_partial)
      }
  }

  if fitting.is_empty() { return [] }
  of_color(place, at + 1, band, fitting, study_marks) + of_lettering(place, at + 1, band, fitting)
}

// `fitting` has the marks that would fit where the band is.
fn of_color(
  place: Place,
  band_number: Int,
  band: Band,
  fitting: [Mark],
  study_marks: [Mark],
) -> List<Slip> {
  claim every change: Change {
    is_listed_if(
      result,
      change,
      change.kind is :color
        and change.place == place
        and change.band_number == band_number
        and fitting.any(mark => mark.resembles(correction.recolored(band, change.color))),
    )
  }

  colorless = Band { ..band, colors: [] }
  possible = fitting.filter(mark => mark.resembles(colorless))
  if possible.is_empty() { return [] }

  var colors = List<Color>()
  for mark in study_marks {
    if possible.has(mark) { colors.push_unique(mark.color) }
  }

  words = "{place.label()} band {band_number} may be {wording.of_colors(colors)}"
  [Slip { kind: :color, words, place, band_number, colors }]
}

fn of_lettering(place: Place, band_number: Int, band: Band, fitting: [Mark]) -> List<Slip> {
  unread = Band { ..band, lettering: :unread, inks: [] }
  if not fitting.any(mark => mark.resembles(unread)) { return [] }

  words = "{place.label()} band {band_number} may have other lettering"
  [Slip { kind: :lettering, words, place, band_number }]
}

fn of_order(place: Place, bands: [Band], lineups: [Lineup]) -> List<Slip> {
  proved require are_misfits(bands, lineups)
  claim every change: Change {
    is_listed_if(result, change, change.kind is :order and works_at(change, place, lineups))
  }

  var found = List<Slip>()
  for band_number in 1..bands.size {
    invariant every change: Change {
      is_listed_if(
        found,
        change,
        change.kind is :order
          and change.band_number is some(number)
          and number < band_number
          and works_at(change, place, lineups),
      )
    }

    if bands[band_number - 1].is_guess and bands[band_number].is_guess {
      prove every lined in lineups {
        not aligns(correction.swapped(bands, band_number - 1), lined.slots, lined.is_partial)
      }

      continue
    }

    if lineups.any(lined => lined.fits_swapped(band_number - 1)) {
      words = "{place.label()} bands {band_number} and {band_number + 1} may be swapped"
      found.push(Slip { kind: :order, words, place, band_number })
    }
  }

  found
}

// Finds the slips that could be all that rules a study out.

import ./alignment { aligns }
import ./correction { Change, is_listed_if }
import ./fit
import ./lineup { Lineup }
import ./marks { Mark }
import ./scheme { Layout, LegLayout, Slot }
import ./sighting { Band, Color, Halves, Leg, Legs, Sighting, Stack, View }
import ./study { Extent, Study }
import ./wording

// Slips are listed in this order.
pub type SlipKind = missing | color | lettering | order | heights | sides

// `one` and `other` are the legs of a record whose sides are unknown.
pub type LegName = left | right | one | other

// A part of the member's record.
pub data Place { leg: LegName, extent: Extent }

fn Place.label(self) -> Text {
  if @extent is :whole { return "{@leg.name} leg" }

  match @leg {
    :left | :right => "{@extent.name} {@leg.name}"
    :one | :other => "{@leg.name} leg {@extent.name}"
  }
}

pub data Slip {
  kind: SlipKind,
  // What to check, as in "left and right may be swapped".
  words: Text,
  // It's the whole leg for `heights`, and none for `sides`.
  place: Place? = none,
  // It counts from 1 at the top of the place's list. For `order`, it's the first of the two bands.
  band_number: Int? = none,
  // For `color`, those that the band may be, in the table's order.
  colors: List<Color> = [],
}

// Returns each slip whose correction would make a ruled-out study fit. They go by kind, then by
// leg, and then from the top down.
pub fn find(seen: Sighting, target: Study) -> List<Slip> {
  proved require not fit.record_fits(seen, target.layouts)
  claim correction.are_just_the_slips(result, seen, target.layouts)

  bands = seen.bands()
  if bands.is_empty() { return [] }

  found = match seen {
    :sided(legs) => on_leg(:left, legs.left, legs.right, target)
      + on_leg(:right, legs.right, legs.left, target)
      + of_sides(legs, target.layouts)
    :sides_unknown(legs) =>
      on_leg(:one, legs.one, legs.other, target) + on_leg(:other, legs.other, legs.one, target)
  }

  // With its color in doubt too, a lone band would say next to nothing.
  tries_colors = bands.size > 1 or bands[0].lettering.is_partly_read()
  found.filter(slip => slip.kind is not :color or tries_colors).sorted_by(slip => Int(slip.kind))
}

fn of_sides(legs: Legs, layouts: [Layout]) -> List<Slip> {
  if not layouts.any(layout => layout.left.fits(legs.right) and layout.right.fits(legs.left)) {
    return []
  }

  [Slip { kind: :sides, words: "left and right may be swapped" }]
}

fn on_leg(name: LegName, leg: Leg, opposite: Leg, target: Study) -> List<Slip> {
  proved require name is :right or not fit.legs_fit(leg, opposite, target.layouts)
  proved require name is :left or not fit.legs_fit(opposite, leg, target.layouts)
  claim every change: Change {
    is_listed_if(
      result,
      change,
      correction.works_beside(change, name, leg, opposite, target.layouts),
    )
  }

  layouts = layouts_beside(name, opposite, target.layouts)
  match leg {
    :heights_unknown(stack) => on_whole_leg(name, stack, layouts, target.marks)
    :halves(halves) => on_halves(name, halves, layouts, target.marks)
  }
}

fn on_whole_leg(
  name: LegName,
  stack: Stack,
  layouts: [LegLayout],
  study_marks: [Mark],
) -> List<Slip> {
  proved require every layout in layouts { not fit.leg_fits(:heights_unknown(stack), layout) }
  claim every change: Change {
    is_due = any layout in layouts {
      correction.works_on_leg(change, name, :heights_unknown(stack), layout)
    }

    is_listed_if(result, change, is_due)
  }

  // Either half may have been out of sight.
  choices = layouts.map(layout => layout.upper)
    + layouts.map(layout => layout.lower)
    + layouts.map(layout => layout.upper + layout.lower)
  in_view(Place { leg: name, extent: :whole }, :banded(stack), choices, study_marks)
}

fn on_halves(
  name: LegName,
  halves: Halves,
  layouts: [LegLayout],
  study_marks: [Mark],
) -> List<Slip> {
  proved require every layout in layouts { not fit.leg_fits(:halves(halves), layout) }
  claim every change: Change {
    is_due = any layout in layouts {
      correction.works_on_leg(change, name, :halves(halves), layout)
    }

    is_listed_if(result, change, is_due)
  }

  uppers = layouts
    .filter(layout => scheme.view_fits(halves.lower, layout.lower))
    .map(layout => layout.upper)
  lowers = layouts
    .filter(layout => scheme.view_fits(halves.upper, layout.upper))
    .map(layout => layout.lower)
  in_view(Place { leg: name, extent: :upper }, halves.upper, uppers, study_marks)
    + in_view(Place { leg: name, extent: :lower }, halves.lower, lowers, study_marks)
    + of_heights(name, halves, layouts)
}

// The ways in which the named leg may be banded, if the opposite one is as the member said.
fn layouts_beside(name: LegName, opposite: Leg, layouts: [Layout]) -> List<LegLayout> {
  claim every own: LegLayout {
    result.has(own) == any layout in layouts {
      (name is not :right and own == layout.left and fit.leg_fits(opposite, layout.right))
        or (name is not :left and own == layout.right and fit.leg_fits(opposite, layout.left))
    }
  }

  var found = List<LegLayout>()
  for layout in layouts {
    if name is not :right and layout.right.fits(opposite) { found.push(layout.left) }
    if name is not :left and layout.left.fits(opposite) { found.push(layout.right) }
  }

  found
}

fn of_heights(name: LegName, halves: Halves, layouts: [LegLayout]) -> List<Slip> {
  swapped = Leg.halves(Halves { upper: halves.lower, lower: halves.upper })
  if not layouts.any(layout => layout.fits(swapped)) { return [] }

  place = Place { leg: name, extent: :whole }
  [Slip { kind: :heights, words: "{place.label()} may have upper and lower swapped", place }]
}

// `choices` has each list of slots that the place may have, if the rest of the record is right.
fn in_view(place: Place, view: View, choices: [List<Slot>], study_marks: [Mark]) -> List<Slip> {
  proved require every slots in choices { not fit.view_fits(view, slots) }
  claim every change: Change {
    is_listed_if(
      result,
      change,
      change.place == place
        and any slots in choices { correction.works_in_view(change, view, slots) },
    )
  }

  if view is :unseen | :possibly_bare { return [] }

  bands = view.bands()
  is_partial = view is :banded(stack) and stack.may_have_more

  // No slip takes a band away.
  sure_count = bands.count(band => not band.is_guess)
  roomy = choices.filter(slots => slots.size >= sure_count)
  lineups = lineup.with_each(bands, roomy, is_partial)

  prove every change: Change {
    every slots in choices {
      if correction.works_in_list(change, bands, slots, is_partial) { roomy.has(slots) }
    }
  } by {
    correction.no_change_saves_a_slot(change, bands, slots, is_partial)
  }

  of_missing(place, lineups)
    + of_looks(place, bands, lineups, study_marks)
    + of_order(place, bands, lineups)
}

// The bands are those of each lineup, and fit none of them.
spec fn are_misfits(bands: [Band], lineups: [Lineup]) -> Bool {
  every lined in lineups {
    lined.bands == bands and not aligns(bands, lined.slots, lined.is_partial)
  }
}

spec fn works_at(change: Change, place: Place, lineups: [Lineup]) -> Bool {
  change.place == place and any lined in lineups {
    correction.works_in_list(change, lined.bands, lined.slots, lined.is_partial)
  }
}

fn of_missing(place: Place, lineups: [Lineup]) -> List<Slip> {
  claim every change: Change {
    is_listed_if(result, change, change.kind is :missing and works_at(change, place, lineups))
  }

  if not lineups.any(lined => lined.fits_one_more()) { return [] }

  [Slip { kind: :missing, words: "{place.label()} may be missing a band", place }]
}

// The slips of color and of lettering.
fn of_looks(place: Place, bands: [Band], lineups: [Lineup], study_marks: [Mark]) -> List<Slip> {
  proved require are_misfits(bands, lineups)
  claim every change: Change {
    is_listed_if(
      result,
      change,
      change.kind is :color | :lettering and works_at(change, place, lineups),
    )
  }

  var found = List<Slip>()
  for at in 0..bands.size {
    invariant every change: Change {
      is_listed_if(
        found,
        change,
        change.kind is :color | :lettering
          and change.band_number is some(number)
          and number <= at
          and works_at(change, place, lineups),
      )
    }

    found += of_look(place, bands, at, lineups, study_marks)
  }

  found
}

fn of_look(
  place: Place,
  bands: [Band],
  at: Size,
  lineups: [Lineup],
  study_marks: [Mark],
) -> List<Slip> {
  proved require at < bands.size and are_misfits(bands, lineups)
  claim every change: Change {
    is_listed_if(
      result,
      change,
      change.kind is :color | :lettering
        and change.band_number == at + 1
        and works_at(change, place, lineups),
    )
  }

  // A guess can have any look already.
  band = bands[at]
  if band.is_guess {
    prove every lined in lineups {
      every changed: Band {
        not aligns(correction.replaced(bands, at, changed), lined.slots, lined.is_partial)
      }
    } by {
      correction.changing_a_guess_is_no_help(bands, at, changed, lined.slots, lined.is_partial)
    }

    return []
  }

  fitting = lineups.flat_map(lined => lined.marks_for(at))
  prove every changed: Band {
    changed.is_guess
      or fitting.any(mark => mark.resembles(changed)) == any lined in lineups {
        aligns(correction.replaced(bands, at, changed), lined.slots, lined.is_partial)
      }
  }

  if fitting.is_empty() { return [] }
  of_color(place, at + 1, band, fitting, study_marks) + of_lettering(place, at + 1, band, fitting)
}

// `fitting` has the marks that would fit where the band is.
fn of_color(
  place: Place,
  band_number: Int,
  band: Band,
  fitting: [Mark],
  study_marks: [Mark],
) -> List<Slip> {
  claim every change: Change {
    is_listed_if(
      result,
      change,
      change.kind is :color
        and change.place == place
        and change.band_number == band_number
        and fitting.any(mark => mark.resembles(correction.recolored(band, change.color))),
    )
  }

  colorless = Band { ..band, colors: [] }
  possible = fitting.filter(mark => mark.resembles(colorless))
  if possible.is_empty() { return [] }

  var colors = List<Color>()
  for mark in study_marks {
    if possible.has(mark) { colors.push_unique(mark.color) }
  }

  words = "{place.label()} band {band_number} may be {wording.of_colors(colors)}"
  [Slip { kind: :color, words, place, band_number, colors }]
}

fn of_lettering(place: Place, band_number: Int, band: Band, fitting: [Mark]) -> List<Slip> {
  unread = Band { ..band, lettering: :unread, inks: [] }
  if not fitting.any(mark => mark.resembles(unread)) { return [] }

  words = "{place.label()} band {band_number} may have other lettering"
  [Slip { kind: :lettering, words, place, band_number }]
}

fn of_order(place: Place, bands: [Band], lineups: [Lineup]) -> List<Slip> {
  proved require are_misfits(bands, lineups)
  claim every change: Change {
    is_listed_if(result, change, change.kind is :order and works_at(change, place, lineups))
  }

  var found = List<Slip>()
  for band_number in 1..bands.size {
    invariant every change: Change {
      is_listed_if(
        found,
        change,
        change.kind is :order
          and change.band_number is some(number)
          and number < band_number
          and works_at(change, place, lineups),
      )
    }

    if bands[band_number - 1].is_guess and bands[band_number].is_guess {
      prove every lined in lineups {
        not aligns(correction.swapped(bands, band_number - 1), lined.slots, lined.is_partial)
      }

      continue
    }

    if lineups.any(lined => lined.fits_swapped(band_number - 1)) {
      words = "{place.label()} bands {band_number} and {band_number + 1} may be swapped"
      found.push(Slip { kind: :order, words, place, band_number })
    }
  }

  found
}

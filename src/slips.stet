// Finds the slips that could be all that rules a study out.

import ./lineup { Lineup }
import ./marks { Mark }
import ./scheme { Layout, LegLayout, Slot }
import ./sighting { Band, Color, Halves, Leg, Legs, Sighting, View }
import ./study { Extent, Study }
import ./wording

// Slips are listed in this order.
pub type SlipKind = missing | color | lettering | order | heights | sides

// `one` and `other` are the legs of a record whose sides are unknown.
pub type LegName = left | right | one | other

// A part of the member's record.
pub data Place { leg: LegName, extent: Extent }

fn Place.label(self) -> Text {
  if @extent is :whole { return "{@leg.name} leg" }

  match @leg {
    :left | :right => "{@extent.name} {@leg.name}"
    :one | :other => "{@leg.name} leg {@extent.name}"
  }
}

pub data Slip {
  kind: SlipKind,
  // What to check, as in "left and right may be swapped".
  words: Text,
  // It's the whole leg for `heights`, and none for `sides`.
  place: Place? = none,
  // It counts from 1 at the top of the place's list. For `order`, it's the first of the two bands.
  band_number: Int? = none,
  // For `color`, those that the band may be, in the table's order.
  colors: List<Color> = [],
}

// Returns each slip whose correction would make a ruled-out study fit. They go by kind, then by
// leg, and then from the top down.
pub fn find(seen: Sighting, target: Study) -> List<Slip> {
  bands = seen.bands()
  if bands.is_empty() { return [] }

  found = match seen {
    :sided(legs) => on_leg(:left, legs.left, legs.right, target)
      + on_leg(:right, legs.right, legs.left, target)
      + of_sides(legs, target.layouts)
    :sides_unknown(legs) =>
      on_leg(:one, legs.one, legs.other, target) + on_leg(:other, legs.other, legs.one, target)
  }

  // With its color in doubt too, a lone band would say next to nothing.
  tries_colors = bands.size > 1 or bands[0].lettering.is_partly_read()
  found.filter(slip => slip.kind is not :color or tries_colors).sorted_by(slip => Int(slip.kind))
}

fn of_sides(legs: Legs, layouts: [Layout]) -> List<Slip> {
  if not layouts.any(layout => layout.left.fits(legs.right) and layout.right.fits(legs.left)) {
    return []
  }

  [Slip { kind: :sides, words: "left and right may be swapped" }]
}

fn on_leg(name: LegName, leg: Leg, opposite: Leg, target: Study) -> List<Slip> {
  layouts = layouts_beside(name, opposite, target.layouts)
  match leg {
    :heights_unknown(stack) => {
      // Either half may have been out of sight.
      choices =
        layouts.flat_map(layout => [layout.upper, layout.lower, layout.upper + layout.lower])
      in_view(Place { leg: name, extent: :whole }, :banded(stack), choices, target.marks)
    }
    :halves(halves) => {
      uppers = layouts
        .filter(layout => scheme.view_fits(halves.lower, layout.lower))
        .map(layout => layout.upper)
      lowers = layouts
        .filter(layout => scheme.view_fits(halves.upper, layout.upper))
        .map(layout => layout.lower)
      in_view(Place { leg: name, extent: :upper }, halves.upper, uppers, target.marks)
        + in_view(Place { leg: name, extent: :lower }, halves.lower, lowers, target.marks)
        + of_heights(name, halves, layouts)
    }
  }
}

// The ways in which the named leg may be banded, if the opposite one is as the member said.
fn layouts_beside(name: LegName, opposite: Leg, layouts: [Layout]) -> List<LegLayout> {
  var found = List<LegLayout>()
  for layout in layouts {
    if name is not :right and layout.right.fits(opposite) { found.push(layout.left) }
    if name is not :left and layout.left.fits(opposite) { found.push(layout.right) }
  }

  found
}

fn of_heights(name: LegName, halves: Halves, layouts: [LegLayout]) -> List<Slip> {
  swapped = Leg.halves(Halves { upper: halves.lower, lower: halves.upper })
  if not layouts.any(layout => layout.fits(swapped)) { return [] }

  place = Place { leg: name, extent: :whole }
  [Slip { kind: :heights, words: "{place.label()} may have upper and lower swapped", place }]
}

// `choices` has each list of slots that the place may have, if the rest of the record is right.
fn in_view(place: Place, view: View, choices: [List<Slot>], study_marks: [Mark]) -> List<Slip> {
  if view is :unseen | :possibly_bare { return [] }

  bands = view.bands()
  is_partial = view is :banded(stack) and stack.may_have_more

  // No slip takes a band away.
  sure_count = bands.count(band => not band.is_guess)
  roomy = choices.filter(slots => slots.size >= sure_count)
  lineups = lineup.with_each(bands, roomy, is_partial)

  var found = of_missing(place, lineups) + of_order(place, bands, lineups)
  for at, band in bands {
    // A guess can have any look already.
    if band.is_guess { continue }

    fitting = lineups.flat_map(lined => lined.marks_for(at))
    if fitting.is_empty() { continue }
    found += of_color(place, at + 1, band, fitting, study_marks)
    found += of_lettering(place, at + 1, band, fitting)
  }

  found
}

fn of_missing(place: Place, lineups: [Lineup]) -> List<Slip> {
  if not lineups.any(lined => lined.fits_one_more()) { return [] }

  [Slip { kind: :missing, words: "{place.label()} may be missing a band", place }]
}

// `fitting` has the marks that would fit where the band is.
fn of_color(
  place: Place,
  band_number: Int,
  band: Band,
  fitting: [Mark],
  study_marks: [Mark],
) -> List<Slip> {
  colorless = Band { ..band, colors: [] }
  possible = fitting.filter(mark => mark.resembles(colorless))
  if possible.is_empty() { return [] }

  var colors = List<Color>()
  for mark in study_marks {
    if possible.has(mark) { colors.push_unique(mark.color) }
  }

  words = "{place.label()} band {band_number} may be {wording.of_colors(colors)}"
  [Slip { kind: :color, words, place, band_number, colors }]
}

fn of_lettering(place: Place, band_number: Int, band: Band, fitting: [Mark]) -> List<Slip> {
  unread = Band { ..band, lettering: :unread, inks: [] }
  if not fitting.any(mark => mark.resembles(unread)) { return [] }

  words = "{place.label()} band {band_number} may have other lettering"
  [Slip { kind: :lettering, words, place, band_number }]
}

fn of_order(place: Place, bands: [Band], lineups: [Lineup]) -> List<Slip> {
  proved require every lined in lineups { lined.bands == bands }

  var found = List<Slip>()
  for band_number in 1..bands.size {
    if bands[band_number - 1].is_guess and bands[band_number].is_guess { continue }
    if lineups.any(lined => lined.fits_swapped(band_number - 1)) {
      words = "{place.label()} bands {band_number} and {band_number + 1} may be swapped"
      found.push(Slip { kind: :order, words, place, band_number })
    }
  }

  found
}

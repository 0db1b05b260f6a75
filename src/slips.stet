// Finds the slips that could be all that rules a study out.

import ./correction { Change, is_listed_if }
import ./fit
import ./list_slips
import ./marks { Mark }
import ./scheme { Layout, LegLayout }
import ./sighting { Color, Halves, Leg, Legs, Sighting, Stack }
import ./study { Extent, Study }

// Slips are listed in this order.
pub type SlipKind = missing | color | lettering | order | heights | sides

// `one` and `other` are the legs of a record whose sides are unknown.
pub type LegName = left | right | one | other

// A part of the member's record.
pub data Place { leg: LegName, extent: Extent }

pub fn Place.label(self) -> Text {
  if @extent is :whole { return "{@leg.name} leg" }

  match @leg {
    :left | :right => "{@extent.name} {@leg.name}"
    :one | :other => "{@leg.name} leg {@extent.name}"
  }
}

pub data Slip {
  kind: SlipKind,
  // What to check, as in "left and right may be swapped".
  words: Text,
  // It's the whole leg for `heights`, and none for `sides`.
  place: Place? = none,
  // It counts from 1 at the top of the place's list. For `order`, it's the first of the two bands.
  band_number: Int? = none,
  // For `color`, those that the band may be, in the table's order.
  colors: List<Color> = [],
}

// Returns each slip whose correction would make a ruled-out study fit. They go by kind, then by
// leg, and then from the top down.
pub fn find(seen: Sighting, target: Study) -> List<Slip> {
  proved require not fit.record_fits(seen, target.layouts)
  claim correction.are_just_the_slips(result, seen, target.layouts)

  bands = seen.bands()
  if bands.is_empty() { return [] }

  found = match seen {
    :sided(legs) => on_leg(:left, legs.left, legs.right, target)
      + on_leg(:right, legs.right, legs.left, target)
      + of_sides(legs, target.layouts)
    :sides_unknown(legs) =>
      on_leg(:one, legs.one, legs.other, target) + on_leg(:other, legs.other, legs.one, target)
  }

  // With its color in doubt too, a lone band would say next to nothing.
  tries_colors = bands.size > 1 or bands[0].lettering.is_partly_read()
  found.filter(slip => slip.kind is not :color or tries_colors).sorted_by(slip => Int(slip.kind))
}

fn of_sides(legs: Legs, layouts: [Layout]) -> List<Slip> {
  if not layouts.any(layout => layout.left.fits(legs.right) and layout.right.fits(legs.left)) {
    return []
  }

  [Slip { kind: :sides, words: "left and right may be swapped" }]
}

fn on_leg(name: LegName, leg: Leg, opposite: Leg, target: Study) -> List<Slip> {
  proved require name is :right or not fit.legs_fit(leg, opposite, target.layouts)
  proved require name is :left or not fit.legs_fit(opposite, leg, target.layouts)
  claim every change: Change {
    is_listed_if(
      result,
      change,
      correction.works_beside(change, name, leg, opposite, target.layouts),
    )
  }

  layouts = layouts_beside(name, opposite, target.layouts)
  match leg {
    :heights_unknown(stack) => on_whole_leg(name, stack, layouts, target.marks)
    :halves(halves) => on_halves(name, halves, layouts, target.marks)
  }
}

fn on_whole_leg(
  name: LegName,
  stack: Stack,
  layouts: [LegLayout],
  study_marks: [Mark],
) -> List<Slip> {
  proved require every layout in layouts { not fit.leg_fits(:heights_unknown(stack), layout) }
  claim every change: Change {
    is_due = any layout in layouts {
      correction.works_on_leg(change, name, :heights_unknown(stack), layout)
    }

    is_listed_if(result, change, is_due)
  }

  // Either half may have been out of sight.
  choices = layouts.map(layout => layout.upper)
    + layouts.map(layout => layout.lower)
    + layouts.map(layout => layout.upper + layout.lower)
  list_slips.in_view(Place { leg: name, extent: :whole }, :banded(stack), choices, study_marks)
}

fn on_halves(
  name: LegName,
  halves: Halves,
  layouts: [LegLayout],
  study_marks: [Mark],
) -> List<Slip> {
  proved require every layout in layouts { not fit.leg_fits(:halves(halves), layout) }
  claim every change: Change {
    is_due = any layout in layouts {
      correction.works_on_leg(change, name, :halves(halves), layout)
    }

    is_listed_if(result, change, is_due)
  }

  uppers = layouts
    .filter(layout => scheme.view_fits(halves.lower, layout.lower))
    .map(layout => layout.upper)
  lowers = layouts
    .filter(layout => scheme.view_fits(halves.upper, layout.upper))
    .map(layout => layout.lower)
  list_slips.in_view(Place { leg: name, extent: :upper }, halves.upper, uppers, study_marks)
    + list_slips.in_view(Place { leg: name, extent: :lower }, halves.lower, lowers, study_marks)
    + of_heights(name, halves, layouts)
}

// The ways in which the named leg may be banded, if the opposite one is as the member said.
fn layouts_beside(name: LegName, opposite: Leg, layouts: [Layout]) -> List<LegLayout> {
  claim every own: LegLayout {
    result.has(own) == any layout in layouts {
      (name is not :right and own == layout.left and fit.leg_fits(opposite, layout.right))
        or (name is not :left and own == layout.right and fit.leg_fits(opposite, layout.left))
    }
  }

  var found = List<LegLayout>()
  for layout in layouts {
    if name is not :right and layout.right.fits(opposite) { found.push(layout.left) }
    if name is not :left and layout.left.fits(opposite) { found.push(layout.right) }
  }

  found
}

fn of_heights(name: LegName, halves: Halves, layouts: [LegLayout]) -> List<Slip> {
  swapped = Leg.halves(Halves { upper: halves.lower, lower: halves.upper })
  if not layouts.any(layout => layout.fits(swapped)) { return [] }

  place = Place { leg: name, extent: :whole }
  [Slip { kind: :heights, words: "{place.label()} may have upper and lower swapped", place }]
}

// Finds the slips that could be all that rules a study out.

import ./scheme { Layout, LegLayout }
import ./sighting { Halves, Leg, Legs, Sighting }
import ./study { Extent, Study }

// Slips are listed in this order.
pub type SlipKind = heights | sides

// `one` and `other` are the legs of a record whose sides are unknown.
pub type LegName = left | right | one | other

// A part of the member's record.
pub data Place { leg: LegName, extent: Extent }

fn Place.label(self) -> Text {
  if @extent is :whole { return "{@leg.name} leg" }

  match @leg {
    :left | :right => "{@extent.name} {@leg.name}"
    :one | :other => "{@leg.name} leg {@extent.name}"
  }
}

pub data Slip {
  kind: SlipKind,
  // What to check, as in "left and right may be swapped".
  words: Text,
  // It's the whole leg for `heights`, and none for `sides`.
  place: Place? = none,
}

// Returns each slip whose correction would make a ruled-out study fit. They go by kind, then by
// leg, and then from the top down.
pub fn find(seen: Sighting, target: Study) -> List<Slip> {
  if seen.band_count() == 0 { return [] }

  found = match seen {
    :sided(legs) => on_leg(:left, legs.left, legs.right, target)
      + on_leg(:right, legs.right, legs.left, target)
      + of_sides(legs, target.layouts)
    :sides_unknown(legs) =>
      on_leg(:one, legs.one, legs.other, target) + on_leg(:other, legs.other, legs.one, target)
  }

  found.sorted_by(slip => Int(slip.kind))
}

fn of_sides(legs: Legs, layouts: [Layout]) -> List<Slip> {
  if not layouts.any(layout => layout.left.fits(legs.right) and layout.right.fits(legs.left)) {
    return []
  }

  [Slip { kind: :sides, words: "left and right may be swapped" }]
}

fn on_leg(name: LegName, leg: Leg, opposite: Leg, target: Study) -> List<Slip> {
  :halves(halves) = leg else return []
  of_heights(name, halves, layouts_beside(name, opposite, target.layouts))
}

// The ways in which the named leg may be banded, if the opposite one is as the member said.
fn layouts_beside(name: LegName, opposite: Leg, layouts: [Layout]) -> List<LegLayout> {
  var found = List<LegLayout>()
  for layout in layouts {
    if name is not :right and layout.right.fits(opposite) { found.push(layout.left) }
    if name is not :left and layout.left.fits(opposite) { found.push(layout.right) }
  }

  found
}

fn of_heights(name: LegName, halves: Halves, layouts: [LegLayout]) -> List<Slip> {
  swapped = Leg.halves(Halves { upper: halves.lower, lower: halves.upper })
  if not layouts.any(layout => layout.fits(swapped)) { return [] }

  place = Place { leg: name, extent: :whole }
  [Slip { kind: :heights, words: "{place.label()} may have upper and lower swapped", place }]
}

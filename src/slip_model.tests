// A slow, plain model of a study's slips. It makes every change to the record, and asks whether the
// study then fits. It can't tell "green" from "dark green", so give it no study that has both.

import ./scenes
import ./scheme
import ./sighting { Band, Color, Halves, Leg, Sighting, Stack, View }
import ./slips { LegName, Place, Slip, SlipKind }
import ./study { Study }

// One list of the record, with all that's needed to try other bands in its place.
data Trial { seen: Sighting, target: Study, place: Place, label: Text, view: View }

fn legs_of(seen: Sighting) -> List<(LegName, Leg)> {
  match seen {
    :sided(legs) => [(:left, legs.left), (:right, legs.right)]
    :sides_unknown(legs) => [(:one, legs.one), (:other, legs.other)]
  }
}

fn fits(seen: Sighting, target: Study) -> Bool {
  not scheme.fitting_sides(seen, target.layouts).is_empty()
}

fn with_leg(seen: Sighting, name: LegName, change: fn(Leg) -> Leg) -> Sighting {
  legs = legs_of(seen).map(((own_name, leg)) => if own_name == name { change(leg) } else { leg })
  scenes.with_legs(seen, legs[0], legs[1])
}

fn Trial.fits_with(self, bands: [Band]) -> Bool {
  stack = Stack { bands, may_have_more: @view is :banded(Stack { may_have_more: true, .. }) }
  changed = with_leg(@seen, @place.leg, leg => match leg {
    :heights_unknown(_) => :heights_unknown(stack)
    :halves(halves) if @place.extent is :upper =>
      :halves(Halves { ..halves, upper: :banded(stack) })
    :halves(halves) => :halves(Halves { ..halves, lower: :banded(stack) })
  })

  fits(changed, @target)
}

fn Trial.slip(self, kind: SlipKind, words: Str, band_number: Int?) -> Slip {
  Slip { kind, words: "{@label} {words}", place: @place, band_number }
}

fn Trial.slips(self) -> List<Slip> {
  if @view is :unseen | :possibly_bare { return [] }

  bands = @view.bands()
  var found = List<Slip>()
  for at in 0..=bands.size {
    if @fits_with(bands[..at] + [Band {}] + bands[at..]) {
      found.push_unique(@slip(:missing, "may be missing a band", none))
    }
  }

  for at, band in bands {
    (above, below, n) = (bands[..at], bands[at + 1..], at + 1)
    var colors = List<Color>()
    for mark in @target.marks {
      recolored = Band { ..copy band, colors: [mark.color] }
      if mark.resembles(recolored) and @fits_with(above + [recolored] + below) {
        colors.push_unique(mark.color)
      }
    }

    if not colors.is_empty() {
      names = colors.map(color => color.label).join(" or ")
      found.push(Slip { ..@slip(:color, "band {n} may be {names}", n), colors })
    }

    if @fits_with(above + [Band { ..band, lettering: :unread, inks: [] }] + below) {
      found.push(@slip(:lettering, "band {n} may have other lettering", n))
    }

    if below.size > 0 and @fits_with(above + [below[0], band] + below[1..]) {
      found.push(@slip(:order, "bands {n} and {n + 1} may be swapped", n))
    }
  }

  found
}

fn half_trial(seen: Sighting, target: Study, place: Place, view: View) -> Trial {
  (leg, half) = (place.leg.name, place.extent.name)
  label = if seen is :sided(_) { "{half} {leg}" } else { "{leg} leg {half}" }
  Trial { seen, target, place, label, view }
}

fn leg_slips(seen: Sighting, target: Study, name: LegName, leg: Leg) -> List<Slip> {
  place = Place { leg: name, extent: :whole }
  label = "{name.name} leg"
  halves = match leg {
    :heights_unknown(stack) =>
      return Trial { seen, target, place, label, view: :banded(stack) }.slips()
    :halves(given) => given
  }

  var found = half_trial(seen, target, Place { ..place, extent: :upper }, halves.upper).slips()
    + half_trial(seen, target, Place { ..place, extent: :lower }, halves.lower).slips()
  swapped = Leg.halves(Halves { upper: halves.lower, lower: halves.upper })
  if fits(with_leg(seen, name, _ => swapped), target) {
    found.push(Slip { kind: :heights, words: "{label} may have upper and lower swapped", place })
  }

  found
}

// The study has to be ruled out.
pub fn expected(seen: Sighting, target: Study) -> List<Slip> {
  legs = legs_of(seen)
  var found = legs.flat_map(((name, leg)) => leg_slips(seen, target, name, leg))
  if fits(scenes.with_legs(seen, legs[1].1, legs[0].1), target) {
    found.push(Slip { kind: :sides, words: "left and right may be swapped" })
  }

  bands = legs.flat_map(((_, leg)) => leg.bands())
  if bands.is_empty() { return [] }
  if bands is [only]
      and not (only.lettering is :reads(readings)
        and readings.join("").replace("?", "").replace("*", "") != "") {
    found.retain(slip => slip.kind is not :color)
  }

  kinds: List<SlipKind> = [:missing, :color, :lettering, :order, :heights, :sides]
  kinds.flat_map(kind => found.filter(slip => slip.kind == kind))
}

// Writes a sighting the way that one study expects it.

import ./marks { Mark }
import ./notation { is_seen_bare }
import ./scheme { LegLayout }
import ./sighting { Band, Halves, Leg, Legs, Sighting, View }
import ./signs
import ./study { Extent, LegSide, Position, Study }
import ./truth
import ./wording

pub data Rewriting {
  study_name: Text,
  // What to show or send: the notation, and then the notes.
  text: Text,
  // The sighting in the study's notation. Without the notes, it may claim more than was seen.
  notation: Text,
  // In words, whatever the notation can't express.
  notes: List<Text>,
}

// Returns none if the study is ruled out.
pub fn rewrite(seen: Sighting, target: Study) -> Rewriting? {
  claim if truth.could_be_of(seen, target.layouts) { result is not none }
  claim if result is some(written) { written.study_name == target.name }
  claim if result is some(written) { notation.shows_sighting(written.notation, seen, target) }

  fitting = scheme.fitting_sides(seen, target.layouts)
  legs = try fitting.first()
  if fitting.size > 1 {
    return finish(target, none, [wording.of_sighting(seen), "left and right not given"])
  }

  layouts = target.layouts.filter(layout => layout.fits(legs))
  placed = Legs {
    left: with_heights(legs.left, target, :left, layouts.map(layout => layout.left)),
    right: with_heights(legs.right, target, :right, layouts.map(layout => layout.right)),
  }

  var notes = leg_notes(placed.left, target, :left) + leg_notes(placed.right, target, :right)
  if seen is :sides_unknown(_) {
    notes.push("left and right inferred from the study's scheme")
  }

  if placed != legs { notes.push("heights inferred from the study's scheme") }
  finish(target, placed, notes)
}

// Gives the bands heights, if the notation needs them and the layouts leave no choice.
fn with_heights(leg: Leg, target: Study, side: LegSide, layouts: [LegLayout]) -> Leg {
  // **Order.**
  claim result.bands() == leg.bands()

  // **Unseen isn't bare.**
  claim every extent: Extent { is_seen_bare(result, extent) == is_seen_bare(leg, extent) }
  claim notation.is_same_leg(result, leg)

  if target.writes(Position { side, extent: :whole }) { return leg }
  :heights_unknown(stack) = leg else return leg
  :halves(scheme.infer_heights(stack, layouts) else return leg)
}

// `legs` is none if it isn't known which is the left.
fn finish(target: Study, legs: Legs?, take notes: List<Text>) -> Rewriting {
  claim notation.fills_template(result.notation, legs, target)

  filled = target.template
    .map(piece => match piece {
      :literal(text) => text
      :field(position) => write_field(legs, target, position)
    })
    .join("")

  text = if notes.is_empty() { filled } else { filled + " (" + notes.join("; ") + ")" }
  Rewriting { study_name: target.name, text, notation: filled, notes }
}

fn write_field(legs: Legs?, target: Study, position: Position) -> Text {
  // **Unseen isn't bare.** A field says "no bands" exactly when that was seen.
  claim (result == target.signs.bare)
    == (legs is some(known) and is_seen_bare(leg_on(known, position.side), position.extent))
  claim notation.is_field(result, legs, position, target)

  sided = legs else return target.signs.unknown
  view = view_of(leg_on(sided, position.side), position.extent) else return target.signs.unknown
  target.signs.write(view, target.palette(position))
}

fn leg_on(legs: Legs, side: LegSide) -> read Leg {
  if side is :left { legs.left } else { legs.right }
}

// Returns none for half of a leg whose bands have no heights.
fn view_of(leg: Leg, extent: Extent) -> View? {
  // **Order.**
  claim if extent is :whole { result is some(view) and view.bands() == leg.bands() }

  match leg {
    :heights_unknown(stack) => if extent is :whole { :banded(stack) } else { none }
    :halves(halves) => match extent {
      :upper => halves.upper
      :lower => halves.lower
      :whole => halves.joined()
    }
  }
}

fn leg_notes(leg: Leg, target: Study, side: LegSide) -> List<Text> {
  whole = Position { side, extent: :whole }
  match leg {
    :heights_unknown(stack) if target.writes(whole) => view_notes(:banded(stack), target, whole)
    :heights_unknown(_) => [wording.of_leg(side.name, leg) + ", heights not given"]
    :halves(halves) if not target.writes(whole) => {
      upper_notes = view_notes(halves.upper, target, Position { side, extent: :upper })
      upper_notes + view_notes(halves.lower, target, Position { side, extent: :lower })
    }
    :halves(halves) if halves.is_fully_seen() or halves == Halves {} =>
      view_notes(halves.joined(), target, whole)
    // One field can't say that only part of the leg was seen.
    :halves(_) => [
      wording.of_leg(side.name, leg) + list_unstated(leg.bands(), target.palette(whole)),
    ]
  }
}

// Returns a note with the whole view, or no notes if the notation has said it all.
fn view_notes(view: View, target: Study, position: Position) -> List<Text> {
  palette = target.palette(position)
  is_covered = if target.writes(position) {
    target.signs.can_express(view, palette)
  } else {
    view is :unseen | :bare
  }

  if is_covered { return [] }

  ["{position.label()}: {wording.of_view(view)}" + list_unstated(view.bands(), palette)]
}

// As in ", shade not given, lettering not given".
fn list_unstated(bands: [Band], palette: [Mark]) -> Text {
  var details = List<Text>()
  for band in bands {
    for detail in signs.unstated_details(band, palette) { details.push_unique(", {detail}") }
  }

  details.join("")
}

// Writes a sighting the way that one study expects it.

import ./correction
import ./doubt
import ./fit
import ./marks { Mark }
import ./notation { is_seen_bare }
import ./scheme { LegLayout }
import ./sighting { Band, Bands, Halves, Leg, Legs, Sighting, Stack, View }
import ./signs
import ./slips { Slip }
import ./splitting
import ./study { Extent, Field, LegSide, Position, Study, layout_on }
import ./truth { Bird }
import ./wording

pub data Rewriting {
  study_name: Text,
  // What to show or send: the notation, and then the notes.
  text: Text,
  // The sighting in the study's notation. Without the notes, it may claim more than was seen.
  notation: Text,
  // In words, whatever the notation can't express.
  notes: List<Text>,
}

// A study that's ruled out, but would fit if any one of these slips was put right.
pub data NearMiss {
  // What the member said, and never the corrected bird. Its last note gives the slips.
  written: Rewriting,
  slips: List<Slip>,
}

// Returns none if the study is ruled out.
pub fn rewrite(seen: Sighting, target: Study) -> Rewriting? {
  claim if truth.could_be_of(seen, target.layouts) { result is not none }
  claim (result is not none) == fit.record_fits(seen, target.layouts)
  claim if result is some(written) { written.study_name == target.name }
  claim if result is some(written) {
    notation.shows_sighting(written.notation, written.notes, seen, target)
      and doubt.has_notes(written.text, written.notation, written.notes)
  }

  fitting = scheme.fitting_sides(seen, target.layouts)
  legs = try fitting.first()
  if fitting.size > 1 {
    return finish(target, fill_template(target, none), unsided_notes(seen))
  }

  layouts = target.layouts.filter(layout => layout.fits(legs))
  placed = Legs {
    left: with_heights(legs.left, target, :left, layouts.map(layout => layout.left)),
    right: with_heights(legs.right, target, :right, layouts.map(layout => layout.right)),
  }

  filled = fill_template(target, placed)
  var notes = sided_notes(placed, target, filled)
  notes += hidden_band_notes(legs, target, :left) + hidden_band_notes(legs, target, :right)
  if seen is :sides_unknown(_) {
    notes.push("left and right inferred from the study's scheme")
  }

  if placed != legs { notes.push("heights inferred from the study's scheme") }
  prove doubt.admits_hidden_bands(notes, placed, seen, target)
  prove notation.fills_template(filled, notes, placed, target)
  finish(target, filled, notes)
}

// Returns none unless one slip could be all that rules the study out.
pub fn near_miss(seen: Sighting, target: Study) -> NearMiss? {
  proved require not fit.record_fits(seen, target.layouts)
  claim if correction.is_one_slip_away(seen, target.layouts) { result is not none }
  claim if result is some(near) {
    near.written.study_name == target.name
      and correction.are_just_the_slips(near.slips, seen, target.layouts)
      and notation.shows_as_given(near.written.notation, near.written.notes, seen, target)
      and doubt.admits_slips(near.written.notes, near.slips)
      and doubt.has_notes(near.written.text, near.written.notation, near.written.notes)
  }

  found = slips.find(seen, target)
  if found.is_empty() { return none }

  last_note = "near miss: " + found.map(slip => slip.words).join(", or ")
  NearMiss { written: write_as_given(seen, target, last_note), slips: found }
}

// Infers no side or height, since the scheme doesn't fit.
fn write_as_given(seen: Sighting, target: Study, last_note: Str) -> Rewriting {
  claim notation.shows_as_given(result.notation, result.notes, seen, target)

  :sided(legs) =
    seen else return finish(target, fill_template(target, none), unsided_notes(seen) + [last_note])

  filled = fill_template(target, legs)
  var notes = sided_notes(legs, target, filled)
  if target.layouts.any(
    layout => layout.left.bands_both_halves() or layout.right.bands_both_halves()
  ) {
    for side in LegSide.all {
      if stack_written_as_whole(legs, target, side) is not none {
        notes.push(hidden_band_note(side))
      }
    }
  }

  notes.push(last_note)
  finish(target, filled, notes)
}

fn unsided_notes(seen: Sighting) -> List<Text> {
  [wording.of_sighting(seen), "left and right not given"]
}

fn sided_notes(legs: Legs, target: Study, filled: Str) -> List<Text> {
  claim is_accounted_for(legs.left, :left, result, target)
    and doubt.covers_gaps(result, legs.left, :left, target)
  claim is_accounted_for(legs.right, :right, result, target)
    and doubt.covers_gaps(result, legs.right, :right, target)

  is_ambiguous = splitting.is_ambiguous(filled, target)
  leg_notes(legs.left, target, :left, is_ambiguous)
    + leg_notes(legs.right, target, :right, is_ambiguous)
}

// Gives the bands heights, if the notation needs them and the layouts leave no choice.
fn with_heights(leg: Leg, target: Study, side: LegSide, layouts: [LegLayout]) -> Leg {
  // **Order.**
  claim result.bands() == leg.bands()

  // **Unseen isn't bare.**
  claim every extent: Extent { is_seen_bare(result, extent) == is_seen_bare(leg, extent) }
  claim notation.is_same_leg(result, leg)

  if target.writes(Position { side, extent: :whole }) { return leg }
  :heights_unknown(stack) = leg else return leg
  :halves(scheme.infer_heights(stack, layouts) else return leg)
}

// `legs` is none if it isn't known which is the left.
fn fill_template(target: Study, legs: Legs?) -> Text {
  claim every notes: List<Text> {
    is_covered = if legs is some(sided) {
      is_accounted_for(sided.left, :left, notes, target)
        and is_accounted_for(sided.right, :right, notes, target)
    } else {
      true
    }

    if is_covered { notation.fills_template(result, notes, legs, target) }
  }

  target.template
    .map(piece => match piece {
      :literal(text) => text
      :field(field) => write_part(legs, target, field)
    })
    .join("")
}

fn finish(target: Study, take filled: Text, take notes: List<Text>) -> Rewriting {
  claim result.notation == old filled and result.notes == old notes
  claim doubt.has_notes(result.text, result.notation, result.notes)

  text = if notes.is_empty() { filled } else { filled + " (" + notes.join("; ") + ")" }
  Rewriting { study_name: target.name, text, notation: filled, notes }
}

// Writes a field, with any text that's left out along with it. Only a position that was seen to be
// bare gets the `bare` sign.
fn write_part(legs: Legs?, target: Study, field: Field) -> Text {
  // Whatever the `omit` rows say, a position that has bands is written.
  claim if legs is some(known)
      and not notation.bands_at(notation.leg_at(known, field.position.side), field.position.extent)
        .is_empty() {
    any inside: Text {
      notation.is_field(inside, legs, field.position, target) and result.contains(inside)
    }
  }

  text = write_field(legs, target, field.position)
  frame = field.omit_with else return text
  if text == target.signs.bare { "" } else { frame.around(text) }
}

fn write_field(legs: Legs?, target: Study, position: Position) -> Text {
  // **Unseen isn't bare.** A field says "no bands" exactly when that was seen.
  claim (result == target.signs.bare)
    == (legs is some(known) and is_seen_bare(leg_on(known, position.side), position.extent))
  claim notation.is_field(result, legs, position, target)
  claim if legs is some(known)
      and is_expressed(notation.leg_at(known, position.side), position, target) {
    doubt.field_says_all(result, notation.leg_at(known, position.side), position, target)
  }

  sided = legs else return target.signs.unknown
  view = view_of(leg_on(sided, position.side), position.extent) else return target.signs.unknown
  target.signs.write(view, target.palette(position))
}

fn leg_on(legs: Legs, side: LegSide) -> read Leg {
  if side is :left { legs.left } else { legs.right }
}

// Returns none for half of a leg whose bands have no heights.
fn view_of(leg: Leg, extent: Extent) -> View? {
  // **Order.**
  claim if extent is :whole { result is some(view) and view.bands() == leg.bands() }

  match leg {
    :heights_unknown(stack) => if extent is :whole { :banded(stack) } else { none }
    :halves(halves) => match extent {
      :upper => halves.upper
      :lower => halves.lower
      :whole => halves.joined()
    }
  }
}

// Each of the leg's fields has words, or needs none.
spec fn is_accounted_for(leg: Leg, side: LegSide, notes: [Text], target: Study) -> Bool {
  every piece in target.template {
    if piece is :field(field) and field.position.side == side {
      doubt.has_words(notes, leg, field.position) or is_expressed(leg, field.position, target)
    }
  }
}

spec fn is_expressed(leg: Leg, position: Position, target: Study) -> Bool {
  view_of(leg, position.extent) returns _
    and view_of(leg, position.extent) is some(view)
    and doubt.is_view_of(view, leg, position.extent)
    and can_write(view, position, target)
}

spec fn can_write(view: View, position: Position, target: Study) -> Bool {
  target.palette(position) returns _
    and target.signs.can_express(view, target.palette(position)) returns _
    and target.signs.can_express(view, target.palette(position))
}

// If the notation is ambiguous, each field gets words.
fn leg_notes(leg: Leg, target: Study, side: LegSide, is_ambiguous: Bool) -> List<Text> {
  claim is_accounted_for(leg, side, result, target)
  claim doubt.covers_gaps(result, leg, side, target)

  whole = Position { side, extent: :whole }
  match leg {
    :heights_unknown(stack) if target.writes(whole) =>
      view_notes(:banded(stack), target, whole, is_ambiguous)
    :heights_unknown(_) => [wording.of_leg(side.name, leg) + ", heights not given"]
    :halves(halves) if not target.writes(whole) => {
      upper_notes =
        view_notes(halves.upper, target, Position { side, extent: :upper }, is_ambiguous)
      upper_notes
        + view_notes(halves.lower, target, Position { side, extent: :lower }, is_ambiguous)
    }
    :halves(halves)
      if halves == Halves {}
        or (halves.is_fully_seen() and not could_be_at_other_heights(leg, target, side)) =>
          view_notes(halves.joined(), target, whole, is_ambiguous)
    // One field can't say that only part of the leg was seen, or where the joint was.
    :halves(_) => [
      wording.of_leg(side.name, leg) + list_unstated(leg.bands(), target.palette(whole)),
    ]
  }
}

// Whether the study has legs with just these bands, and with the joint in a different place.
fn could_be_at_other_heights(leg: Leg, target: Study, side: LegSide) -> Bool {
  stack = Stack { bands: Bands.of(leg.bands()) else return false }
  joints = target.layouts.flat_map(layout => layout_on(layout, side).joints_of_whole_leg(stack))
  first = joints.first() else return false

  // A near miss's own heights may be none of the study's.
  joints.any(joint => joint != first)
    or not target.layouts.any(layout => layout_on(layout, side).fits(leg))
}

// A field for a whole leg reads as all that's on it, but "left: red" may be of just one half.
fn hidden_band_notes(legs: Legs, target: Study, side: LegSide) -> List<Text> {
  claim every bird: Bird {
    if truth.is_true_of(:sided(legs), bird)
        and target.layouts.any(layout => truth.is_banded_by(bird, layout)) {
      real = if side is :left { bird.left } else { bird.right }
      doubt.hides_nothing(result, notation.leg_at(legs, side), real, side, target)
    }
  }

  stack = stack_written_as_whole(legs, target, side) else return []
  may_hide_bands = target.layouts.any(
    layout => layout.fits(legs) and layout_on(layout, side).may_hide_bands(stack)
  )
  if may_hide_bands { [hidden_band_note(side)] } else { [] }
}

// Returns the leg's bands, if they have no heights and would read as all that's on it.
fn stack_written_as_whole(legs: Legs, target: Study, side: LegSide) -> read Stack? {
  :heights_unknown(stack) = leg_on(legs, side) else return none
  if stack.may_have_more or not target.writes(Position { side, extent: :whole }) { return none }
  stack
}

fn hidden_band_note(side: LegSide) -> Text { "{side.name} leg: may have bands that weren't seen" }

// Returns a note with the whole view, or no notes if the notation has said it all.
fn view_notes(view: View, target: Study, position: Position, is_ambiguous: Bool) -> List<Text> {
  claim result.any(note => doubt.is_note_on_view(note, view, position))
    or if notation.has_field(target, position) {
      can_write(view, position, target)
    } else {
      view is :unseen | :bare and doubt.is_never_banded(position, target)
    }

  palette = target.palette(position)
  is_covered = if target.writes(position) {
    target.signs.can_express(view, palette) and not is_ambiguous
  } else {
    // A bird with bands there would get the same notation as one that's unseen or bare.
    view is :unseen | :bare and not target.is_banded_at(position)
  }

  if is_covered { return [] }

  ["{position.label()}: {wording.of_view(view)}" + list_unstated(view.bands(), palette)]
}

// As in ", shade not given, lettering not given".
fn list_unstated(bands: [Band], palette: [Mark]) -> Text {
  var details = List<Text>()
  for band in bands {
    for detail in signs.unstated_details(band, palette) { details.push_unique(", {detail}") }
  }

  details.join("")
}

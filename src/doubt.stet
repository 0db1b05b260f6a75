// For proofs only: what it takes for a notation and its notes to leave no doubt out.
// The words come from `wording` and `Position.label`, which are only tested. Nothing else here
// calls the code that writes a sighting.

import ./marks { Mark }
import ./notation
import ./sighting { Band, Leg, Legs, Sighting, View }
import ./signs { Signs }
import ./slips { Slip }
import ./study { Extent, LegSide, Position, Study }
import ./truth { Bird, RealLeg }
import ./wording

// The text to show is the notation, and then every note.
pub spec fn has_notes(text: [u8], written: [u8], notes: [Text]) -> Bool {
  text == if notes.is_empty() { written } else { written + " (" + notes.join("; ") + ")" }
}

// With the sides unknown, the words have the whole record.
pub spec fn gives_whole_record(notes: [Text], seen: Sighting) -> Bool {
  wording.of_sighting(seen) returns _
    and notes.has(wording.of_sighting(seen))
    and notes.has("left and right not given")
}

// A side or a height that the member didn't give is never filled in silently.
pub spec fn admits_inferences(notes: [Text], legs: Legs, seen: Sighting) -> Bool {
  has_given_heights = match seen {
    :sided(given) => legs == given
    :sides_unknown(given) => (legs.left == given.one and legs.right == given.other)
      or (legs.left == given.other and legs.right == given.one)
  }

  (seen is :sided(_) or notes.has("left and right inferred from the study's scheme"))
    and (has_given_heights or notes.has("heights inferred from the study's scheme"))
}

// A field for a whole leg reads as all that's on it. If one of the study's birds could have been
// described this way and have more bands, the words say so.
pub spec fn admits_hidden_bands(notes: [Text], legs: Legs, seen: Sighting, target: Study) -> Bool {
  every bird: Bird {
    if truth.is_true_of(seen, bird)
        and target.layouts.any(layout => truth.is_banded_by(bird, layout)) {
      hides_nothing(notes, legs.left, bird.left, :left, target)
        and hides_nothing(notes, legs.right, bird.right, :right, target)
    }
  }
}

// `is_kept` covers a leg with heights, and a view that the member called partial.
pub spec fn hides_nothing(
  notes: [Text],
  leg: Leg,
  real: RealLeg,
  side: LegSide,
  target: Study,
) -> Bool {
  :heights_unknown(stack) = leg else return true
  stack.may_have_more
    or not notation.has_field(target, Position { side, extent: :whole })
    or truth.lists_whole_leg(stack, real)
    or notes.has("{side.name} leg: may have bands that weren't seen")
}

// No bird fits a near miss, so its words go by whether any of the study's legs has two banded
// halves.
pub spec fn admits_other_half(notes: [Text], leg: Leg, side: LegSide, target: Study) -> Bool {
  :heights_unknown(stack) = leg else return true
  stack.may_have_more
    or not notation.has_field(target, Position { side, extent: :whole })
    or notes.has("{side.name} leg: may have bands that weren't seen")
    or every layout in target.layouts {
      (layout.left.upper.is_empty() or layout.left.lower.is_empty())
        and (layout.right.upper.is_empty() or layout.right.lower.is_empty())
    }
}

// The last note says that it's a near miss, and gives every slip.
pub spec fn admits_slips(notes: [Text], found: [Slip]) -> Bool {
  not found.is_empty()
    and notes.last() is some(note)
    and note.bytes == "near miss: ".bytes + found.map(slip => slip.words).join(", or ")
}

// A field says all that the member did of its position, or else the notes do.
pub spec fn is_kept(
  text: [u8],
  notes: [Text],
  legs: Legs,
  position: Position,
  target: Study,
) -> Bool {
  leg = notation.leg_at(legs, position.side)
  has_words(notes, leg, position) or field_says_all(text, leg, position, target)
}

pub spec fn field_says_all(text: [u8], leg: Leg, position: Position, target: Study) -> Bool {
  any view: View {
    is_view_of(view, leg, position.extent)
      and says_all(text, view, target.signs, notation.marks_at(position, target))
  }
}

// Where the template has no field, the notes have any bands that were or may have been there. They
// also say that a half was unseen or bare, unless the study never bands it.
pub spec fn covers_gaps(notes: [Text], leg: Leg, side: LegSide, target: Study) -> Bool {
  every extent: Extent {
    position = Position { side, extent }
    extent is :whole
      or notation.has_field(target, position)
      or notation.has_field(target, Position { side, extent: :whole })
      or has_words(notes, leg, position)
      or (is_never_banded(position, target)
        and (is_view_of(:unseen, leg, extent) or is_view_of(:bare, leg, extent)))
  }
}

// No layout has a band there, not even an optional one.
pub spec fn is_never_banded(position: Position, target: Study) -> Bool {
  every layout in target.layouts {
    leg = if position.side is :left { layout.left } else { layout.right }
    (position.extent is :lower or leg.upper.is_empty())
      and (position.extent is :upper or leg.lower.is_empty())
  }
}

// A note begins with the words for the whole leg, or with those for this position.
pub spec fn has_words(notes: [Text], leg: Leg, position: Position) -> Bool {
  any note in notes {
    is_note_on_leg(note, leg, position.side) or is_note_on_position(note, leg, position)
  }
}

pub spec fn is_note_on_leg(note: [u8], leg: Leg, side: LegSide) -> Bool {
  wording.of_leg(side.name, leg) returns _
    and wording.of_leg(side.name, leg).bytes.is_prefix_of(note)
}

pub spec fn is_note_on_position(note: [u8], leg: Leg, position: Position) -> Bool {
  any view: View {
    is_view_of(view, leg, position.extent) and is_note_on_view(note, view, position)
  }
}

pub spec fn is_note_on_view(note: [u8], view: View, position: Position) -> Bool {
  position.label() returns _
    and wording.of_view(view) returns _
    and (position.label().bytes + ": " + wording.of_view(view).bytes).is_prefix_of(note)
}

// The view is all that was seen of this part of the leg. One view can't stand for two halves if
// either has a doubt that the other hasn't.
pub spec fn is_view_of(view: View, leg: Leg, extent: Extent) -> Bool {
  match leg {
    :heights_unknown(stack) => extent is :whole and view is :banded(whole) and whole == stack
    :halves(halves) => match extent {
      :upper => view == halves.upper
      :lower => view == halves.lower
      :whole => (view is :unseen and halves.upper is :unseen and halves.lower is :unseen)
        or (is_complete(view)
          and is_complete(halves.upper)
          and is_complete(halves.lower)
          and notation.bands_in(view) == notation.bands_at(leg, :whole))
    }
  }
}

spec fn is_complete(view: View) -> Bool {
  view is :bare or (view is :banded(stack) and not stack.may_have_more)
}

// The text says all that the member did, so it needs no words.
pub spec fn says_all(text: [u8], view: View, using: Signs, palette: [Mark]) -> Bool {
  match view {
    :unseen => using.unseen is some(sign) and text == sign
    :possibly_bare => false
    :bare => text == using.bare
    :banded(stack) =>
      not stack.may_have_more and says_all_of_bands(text, stack.bands, using, palette)
  }
}

pub spec fn says_all_of_bands(text: [u8], bands: [Band], using: Signs, palette: [Mark]) -> Bool {
  any parts: List<Text> {
    parts.size == bands.size
      and every at in 0..bands.size { says_all_of_band(parts[at], bands[at], using, palette) }
      and text == parts.join(using.between_bands)
  }
}

pub spec fn says_all_of_band(text: [u8], band: Band, using: Signs, palette: [Mark]) -> Bool {
  has_signs_for(band, using) and any codes: List<Text> {
    text == notation.spelling(codes, band, using) and stand_for(codes, band, palette)
  }
}

pub spec fn has_signs_for(band: Band, using: Signs) -> Bool {
  has_lettering_sign = match band.lettering {
    :unstated | :plain => true
    :unread => false
    :reads(readings) => using.lettering is not none
      and readings.size == 1
      and every character in readings[0].bytes { character is not '?' | '*' }
  }

  has_lettering_sign
    and band.colors.size > 0
    and (band.colors.size == 1 or using.either is not none)
    and (not band.is_guess or using.unsure is not none)
}

// Each color that the member named has a code, for a mark of just that color and shade. That mark
// has the shape that they gave, and any color that they gave for its lettering.
pub spec fn stand_for(codes: [Text], band: Band, palette: [Mark]) -> Bool {
  codes.size == band.colors.size and every color in band.colors {
    any mark in palette {
      codes.has(mark.code)
        and mark.color == color
        and mark.is_flag == (band.shape is :flag)
        and every ink in band.inks { mark.ink == ink }
    }
  }
}

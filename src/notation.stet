// For proofs only: what a sighting has to look like in a study's notation. None of this calls the
// code that writes one.

import ./doubt
import ./marks { Mark }
import ./sighting { Band, Leg, Legs, Sighting, Stack, View }
import ./signs { Frame, Signs }
import ./study { Extent, Field, LegSide, Position, Study }
import ./truth

// The text is the sighting in the study's notation, and the notes have what it leaves out.
pub spec fn shows_sighting(text: [u8], notes: [Text], seen: Sighting, target: Study) -> Bool {
  (seen is :sides_unknown(_)
      and fills_template(text, notes, none, target)
      and doubt.gives_whole_record(notes, seen))
    or any legs: Legs {
      is_placing_of(legs, seen)
        and fills_template(text, notes, legs, target)
        and doubt.admits_inferences(notes, legs, seen)
        and doubt.admits_hidden_bands(notes, legs, seen, target)
        and doubt.covers_gaps(notes, legs.left, :left, target)
        and doubt.covers_gaps(notes, legs.right, :right, target)
    }
}

// The same for a near miss, which has no side or height that the member didn't give.
pub spec fn shows_as_given(text: [u8], notes: [Text], seen: Sighting, target: Study) -> Bool {
  :sided(legs) = seen
    else return fills_template(text, notes, none, target) and doubt.gives_whole_record(notes, seen)
  fills_template(text, notes, legs, target) and every side: LegSide {
    doubt.covers_gaps(notes, leg_at(legs, side), side, target)
      and doubt.admits_other_half(notes, leg_at(legs, side), side, target)
  }
}

// The legs are the sighting's, with no change but for sides and heights that it didn't give.
pub spec fn is_placing_of(legs: Legs, seen: Sighting) -> Bool {
  match seen {
    :sided(given) => is_same_leg(legs.left, given.left) and is_same_leg(legs.right, given.right)
    :sides_unknown(given) => (is_same_leg(legs.left, given.one)
        and is_same_leg(legs.right, given.other))
      or (is_same_leg(legs.left, given.other) and is_same_leg(legs.right, given.one))
  }
}

pub spec fn is_same_leg(placed: Leg, given: Leg) -> Bool {
  placed == given
    or (given is :heights_unknown(stack)
      and placed is :halves(halves)
      and bands_in(halves.upper) + bands_in(halves.lower) == stack.bands
      and is_part_of(halves.upper, stack)
      and is_part_of(halves.lower, stack))
}

// A half that gets none of the stack's bands is unseen, and a partial view stays partial.
spec fn is_part_of(half: View, stack: Stack) -> Bool {
  half is :unseen or (half is :banded(part) and part.may_have_more == stack.may_have_more)
}

// The text is the study's template with each field filled in. `legs` is none if it isn't known
// which is the left.
pub spec fn fills_template(text: [u8], notes: [Text], legs: Legs?, target: Study) -> Bool {
  any parts: List<Text> {
    parts.size == target.template.size
      and text == parts.join("")
      and every at, piece in target.template {
        match piece {
          :literal(literal) => parts[at] == literal
          :field(field) => fills_part(parts[at], notes, legs, field, target)
        }
      }
  }
}

// **Only bare parts are left out.** Any other has all of its text.
pub spec fn fills_part(
  text: [u8],
  notes: [Text],
  legs: Legs?,
  field: Field,
  target: Study,
) -> Bool {
  position = field.position
  frame = field.omit_with else return fills_field(text, notes, legs, position, target)
  if legs is some(sided) and is_seen_bare(leg_at(sided, position.side), position.extent) {
    return text.is_empty()
  }

  any inside: Text {
    fills_field(inside, notes, legs, position, target) and text == framed(inside, frame)
  }
}

pub spec fn fills_field(
  text: [u8],
  notes: [Text],
  legs: Legs?,
  position: Position,
  target: Study,
) -> Bool {
  is_field(text, legs, position, target)
    and if legs is some(sided) { doubt.is_kept(text, notes, sided, position, target) }
}

pub spec fn has_field(target: Study, position: Position) -> Bool {
  any piece in target.template { piece is :field(field) and field.position == position }
}

pub spec fn is_field(text: [u8], legs: Legs?, position: Position, target: Study) -> Bool {
  using = target.signs
  sided = legs else return text == using.unknown
  leg = leg_at(sided, position.side)

  // **Unseen isn't bare,** and nor are bands.
  if is_seen_bare(leg, position.extent) { return text == using.bare }
  if text == using.bare { return false }

  if leg is :heights_unknown(_) and position.extent is not :whole { return text == using.unknown }
  bands = bands_at(leg, position.extent)
  if bands.is_empty() { return text == (using.unseen else using.unknown) }
  shows_bands(text, bands, using, marks_at(position, target))
}

pub spec fn leg_at(legs: Legs, side: LegSide) -> Leg {
  if side is :left { legs.left } else { legs.right }
}

pub spec fn is_seen_bare(leg: Leg, extent: Extent) -> Bool {
  leg is :halves(halves)
    and (extent is :lower or halves.upper is :bare)
    and (extent is :upper or halves.lower is :bare)
}

// From top to bottom.
pub spec fn bands_at(leg: Leg, extent: Extent) -> [Band] {
  match leg {
    :heights_unknown(stack) => stack.bands
    :halves(halves) => match extent {
      :upper => bands_in(halves.upper)
      :lower => bands_in(halves.lower)
      :whole => bands_in(halves.upper) + bands_in(halves.lower)
    }
  }
}

pub spec fn bands_in(view: View) -> [Band] {
  if view is :banded(stack) { stack.bands } else { [] }
}

// The marks that one of the study's layouts has in this position.
pub spec fn marks_at(position: Position, target: Study) -> [Mark] {
  target.marks.filter(mark => target.layouts.any(layout => {
    leg = if position.side is :left { layout.left } else { layout.right }
    (position.extent is :upper | :whole and leg.upper.any(slot => slot.marks.has(mark)))
      or (position.extent is :lower | :whole and leg.lower.any(slot => slot.marks.has(mark)))
  }))
}

// **Order.** The text has one part for each band, from top to bottom.
pub spec fn shows_bands(text: [u8], bands: [Band], using: Signs, palette: [Mark]) -> Bool {
  any parts: List<Text> {
    parts.size == bands.size
      and every at in 0..bands.size { shows_band(parts[at], bands[at], using, palette) }
      and text == unless_a_sign(parts.join(using.between_bands), using)
  }
}

// Bands that would spell the sign for a bare or an unseen position are written as unknown.
pub spec fn unless_a_sign(text: [u8], using: Signs) -> [u8] {
  if text == using.bare or (using.unseen is some(unseen) and text == unseen) {
    using.unknown
  } else {
    text
  }
}

// Each code that's written for the band is of a color that the member named.
pub spec fn shows_band(text: [u8], band: Band, using: Signs, palette: [Mark]) -> Bool {
  any codes: List<Text> {
    every code in codes {
      palette.any(mark => mark.code == code and has_color_of(mark, band))
    } and text == spelling(codes, band, using)
  }
}

pub spec fn has_color_of(mark: Mark, band: Band) -> Bool {
  band.colors.any(
    name => truth.is_name_for(name, mark.color) or truth.is_name_for(mark.color, name)
  )
}

pub spec fn spelling(codes: [Text], band: Band, using: Signs) -> [u8] {
  colors: [u8] = if codes.size == 1 {
    codes[0]
  } else if codes.size > 1 and using.either is some(either) {
    framed(codes.join(either.between), either.frame)
  } else {
    using.unknown
  }

  lettering: [u8] = if using.lettering is some(frame) {
    match band.lettering {
      :unstated | :plain => []
      :reads([only]) => framed(only, frame)
      :reads(_) | :unread => framed(using.unknown, frame)
    }
  } else {
    []
  }

  if band.is_guess and using.unsure is some(frame) {
    framed(colors + lettering, frame)
  } else {
    colors + lettering
  }
}

spec fn framed(inside: [u8], frame: Frame) -> [u8] {
  frame.before.bytes + inside + frame.after.bytes
}

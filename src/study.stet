// A study's scheme and its notation.

import ./doubt
import ./marks { Mark }
import ./notation
import ./scheme { Layout, LegLayout, Slot }
import ./signs { Frame, Signs }

pub type LegSide = left | right
pub type Extent = upper | lower | whole

pub fn layout_on(layout: Layout, side: LegSide) -> edit LegLayout {
  if side is :left { layout.left } else { layout.right }
}

// A leg, or half of one.
pub data Position { side: LegSide, extent: Extent }

pub fn Position.overlaps(self, other: Position) -> Bool {
  @side == other.side and (@extent == other.extent or @extent is :whole or other.extent is :whole)
}

pub fn Position.label(self) -> Text {
  if @extent is :whole { "{@side.name} leg" } else { "{@extent.name} {@side.name}" }
}

pub data Field {
  position: Position,
  // If an `omit` row names the field, the rest of that row's part. No literal has that text too.
  omit_with: Frame? = none,
}

// A part of a template such as "UL,LL:UR,LR".
pub type Piece = literal(Text) | field(Field)

pub fn Piece.is_field_for(self, position: Position) -> Bool {
  self is :field(field) and field.position == position
}

// No two fields are for a leg and for half of that leg.
pub type Template = List<Piece>
  where every a in it {
    every b in it {
      if a is :field(one) and b is :field(other) and one.position.overlaps(other.position) {
        one.position == other.position
      }
    }
  }

pub data Study {
  name: Text,
  marks: List<Mark>,
  // Each of the study's birds is banded in one of these ways.
  layouts: List<Layout>,
  template: Template,
  signs: Signs,
}

// Whether the notation has a field for exactly this position.
pub fn Study.writes(self, position: Position) -> Bool {
  claim result == notation.has_field(self, position)

  @template.any(piece => piece.is_field_for(position))
}

// Whether any layout has a band in this position, even an optional one.
pub fn Study.is_banded_at(self, position: Position) -> Bool {
  claim result == not doubt.is_never_banded(position, self)

  @any_slot_at(position, _ => true)
}

// The marks that the study ever puts in this position.
pub fn Study.palette(self, position: Position) -> List<Mark> {
  claim result == notation.marks_at(position, self)

  @marks.filter(mark => @any_slot_at(position, slot => slot.marks.has(mark)))
}

// Whether any layout has such a slot in this position.
fn Study.any_slot_at(self, position: Position, is_wanted: fn(Slot) -> Bool) -> Bool {
  @layouts.any(layout => {
    leg = layout_on(layout, position.side)
    (position.extent is not :lower and leg.upper.any(is_wanted))
      or (position.extent is not :upper and leg.lower.any(is_wanted))
  })
}

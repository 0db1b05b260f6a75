// The record of what a member saw, with every doubt that they had.

// `green` and `blue` say nothing about the shade.
pub table Color | label: Str {
  red           | "red"
  orange        | "orange"
  yellow        | "yellow"
  green         | "green"
  light_green   | "light green"
  dark_green    | "dark green"
  blue          | "blue"
  light_blue    | "light blue"
  dark_blue     | "dark blue"
  purple        | "purple"
  pink          | "pink"
  brown         | "brown"
  white         | "white"
  gray          | "gray"
  black         | "black"
  metal         | "metal"
}

pub fn Color.without_shade(self) -> Color {
  match self {
    :light_green | :dark_green => :green
    :light_blue | :dark_blue => :blue
    else => self
  }
}

// Whether one band could fairly be called by both names.
pub fn Color.overlaps(self, other: Color) -> Bool {
  self == other or @without_shade() == other or self == other.without_shade()
}

pub type Shape = unstated | ring | flag

// The ways in which a band's lettering might read. In each, `?` stands for one character that
// wasn't read, and `*` for any number of them.
pub type Readings = List<Text> where it.size > 0

// `plain` was seen to have no lettering, and `unread` was seen to have some.
pub type Lettering = unstated | plain | unread | reads(Readings)

// Whether at least one character was read.
pub fn Lettering.is_partly_read(self) -> Bool {
  self is :reads(readings) and readings.any(reading => reading.bytes.any(c => c is not '?' | '*'))
}

pub data Band {
  // The band is one of these colors. If there are none, its color wasn't made out.
  colors: List<Color> = [],
  shape: Shape = :unstated,
  lettering: Lettering = :unstated,
  // The lettering is one of these colors. If there are none, its color wasn't given.
  inks: List<Color> = [],
  // The member wasn't sure of this band, so it may look otherwise, or not be there at all.
  is_guess: Bool = false,
}

pub type Bands = List<Band> where it.size > 0

pub data Stack {
  // From top to bottom.
  bands: Bands,
  // The view was partial, so there may be other bands above, between or below these.
  may_have_more: Bool = false,
}

// What was seen of a leg, or of half of one. Only `bare` says that it has no bands.
pub type View = unseen | possibly_bare | bare | banded(Stack)

pub fn View.bands(self) -> List<Band> {
  if self is :banded(stack) { stack.bands } else { [] }
}

fn View.is_fully_seen(self) -> Bool {
  if self is :banded(stack) { not stack.may_have_more } else { self is :bare }
}

// `upper` is above the leg's middle joint (the tibia), and `lower` is below it (the tarsus).
pub data Halves { upper: View = :unseen, lower: View = :unseen }

pub fn Halves.is_fully_seen(self) -> Bool { @upper.is_fully_seen() and @lower.is_fully_seen() }

// The whole leg, which is bare only if both halves are.
pub fn Halves.joined(self) -> View {
  bands = @upper.bands() + @lower.bands()
  if bands.is_empty() {
    return if @is_fully_seen() { :bare } else { :unseen }
  }

  :banded(Stack { bands, may_have_more: not @is_fully_seen() })
}

// Puts the first `joint` bands above the joint. A half that gets none is unseen, since the member
// never said that it was bare.
pub fn Stack.split_at(self, joint: Size) -> Halves {
  require joint <= @bands.size

  Halves { upper: @view_of(@bands[..joint]), lower: @view_of(@bands[joint..]) }
}

fn Stack.view_of(self, part: [Band]) -> View {
  if part.is_empty() {
    :unseen
  } else {
    :banded(Stack { bands: part, may_have_more: @may_have_more })
  }
}

// `heights_unknown` has bands whose order was given, but not their side of the joint.
pub type Leg = halves(Halves) | heights_unknown(Stack)

// A leg that was described as a whole.
pub fn Leg.without_heights(view: View) -> Leg {
  if view is :banded(stack) { return :heights_unknown(stack) }
  :halves(Halves { upper: view, lower: view })
}

// From top to bottom.
pub fn Leg.bands(self) -> List<Band> {
  match self {
    :halves(halves) => halves.upper.bands() + halves.lower.bands()
    :heights_unknown(stack) => stack.bands
  }
}

pub data Legs { left: Leg, right: Leg }
pub data UnsidedLegs { one: Leg, other: Leg }

// In `sides_unknown`, the member didn't say which leg was the left.
pub type Sighting = sided(Legs) | sides_unknown(UnsidedLegs)

pub fn Sighting.bands(self) -> List<Band> {
  match self {
    :sided(legs) => legs.left.bands() + legs.right.bands()
    :sides_unknown(legs) => legs.one.bands() + legs.other.bands()
  }
}

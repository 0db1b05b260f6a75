// A slow, plain model of the text that a scene's study should get. It shares only the wording with
// the library, and description.tests reads that back.

import ./scenes { LayoutPlan, Look, Scene, SlotPlan }
import ./sighting { Band, Bands, Halves, Leg, Legs, Stack, View }
import ./wording

const all_looks = scenes.looks + scenes.wrong_looks

fn look_of(band: Band) -> Look {
  sure = Band { ..band, is_guess: false }
  all_looks.first_where(look => look.band == sure) else panic("a scene uses only the looks")
}

fn can_match(bands: [Band], slots: [SlotPlan], is_partial: Bool) -> Bool {
  slot = slots.first() else return bands.all(band => band.is_guess)
  if (is_partial or slot.is_optional) and can_match(bands, slots[1..], is_partial) { return true }

  band = bands.first() else return false
  if band.is_guess and can_match(bands[1..], slots, is_partial) { return true }
  (band.is_guess or look_of(band).fits.any(code => slot.code == "any" or slot.code == code))
    and can_match(bands[1..], slots[1..], is_partial)
}

fn view_fits(view: View, slots: [SlotPlan]) -> Bool {
  match view {
    :unseen | :possibly_bare => true
    :bare => slots.all(slot => slot.is_optional)
    :banded(stack) => can_match(stack.bands, slots, stack.may_have_more)
  }
}

// Every way in which the leg's bands could be shared between its halves.
fn placings(leg: Leg) -> List<Halves> {
  match leg {
    :halves(halves) => [halves]
    :heights_unknown(stack) => List.filled_by(stack.bands.size + 1, joint => Halves {
      upper: part_of(stack, stack.bands[..joint]),
      lower: part_of(stack, stack.bands[joint..]),
    })
  }
}

fn part_of(stack: Stack, bands: [Band]) -> View {
  :banded(Stack { ..stack, bands: Bands.of(bands) else return :unseen })
}

// `upper` and `lower` are indexes into a layout.
table Side | letter: Str | upper: Size | lower: Size {
  left     | "L"         | 0           | 1
  right    | "R"         | 2           | 3
}

fn halves_fit(halves: Halves, layout: LayoutPlan, side: Side) -> Bool {
  view_fits(halves.upper, layout[side.upper]) and view_fits(halves.lower, layout[side.lower])
}

fn legs_fit(legs: Legs, layout: LayoutPlan) -> Bool {
  placings(legs.left).any(halves => halves_fit(halves, layout, :left))
    and placings(legs.right).any(halves => halves_fit(halves, layout, :right))
}

fn has_field(scene: Scene, name: Str) -> Bool { scene.template.contains("\{{name}}") }

fn with_heights(scene: Scene, leg: Leg, side: Side, layouts: [LayoutPlan]) -> Leg {
  if leg is :halves(_) or has_field(scene, side.letter) { return leg }

  possible = placings(leg).filter(
    halves => layouts.any(
      layout => halves_fit(halves, layout, side)
        and (halves.upper is :unseen or not layout[side.upper].is_empty())
        and (halves.lower is :unseen or not layout[side.lower].is_empty())
    )
  )
  if possible is [only] { :halves(only) } else { leg }
}

// The band's codes that some layout has in one of these places.
fn codes_at(scene: Scene, band: Band, places: [Size]) -> List<Text> {
  if band.colors.is_empty() { return [] }

  slots = scene.layouts.flat_map(layout => places.flat_map(place => layout[place]))
  look_of(band).fits.filter(code => slots.any(slot => slot.code == "any" or slot.code == code))
}

fn band_text(scene: Scene, band: Band, places: [Size]) -> Text {
  codes = codes_at(scene, band, places)
  var text = "#"
  if codes.size == 1 { text = codes[0] }
  if codes.size > 1 and scene.has_either { text = "<" + codes.join("+") + ">" }
  if scene.has_lettering and look_of(band).lettering is some(inside) { text += "[{inside}]" }
  if scene.has_unsure and band.is_guess { text += "!" }
  text
}

fn band_needs_words(scene: Scene, band: Band, places: [Size]) -> Bool {
  look = look_of(band)
  look.needs_words
    or not look.unstated.is_empty()
    or codes_at(scene, band, places).size != band.colors.size
    or (band.colors.size > 1 and not scene.has_either)
    or (band.is_guess and not scene.has_unsure)
    or (look.lettering is not none and not scene.has_lettering)
}

// `views` are the one or two that the field covers, from top to bottom.
fn field_text(scene: Scene, views: [View], places: [Size]) -> Text {
  if views.all(view => view is :bare) { return scene.bare }

  bands = views.flat_map(view => view.bands())
  if bands.is_empty() {
    return if scene.has_unseen { "U" } else { "#" }
  }

  bands.map(band => band_text(scene, band, places)).join(scene.between)
}

fn without_bare_parts(scene: Scene, notation: Str, leg: Leg, side: Side) -> Text {
  :halves(halves) = leg else return notation
  var bare_fields = List<Text>(), text: Text = notation
  if halves.upper is :bare { bare_fields.push("U{side.letter}") }
  if halves.lower is :bare { bare_fields.push("L{side.letter}") }
  if bare_fields.size == 2 { bare_fields.push(side.letter) }

  for part in scene.omits {
    if bare_fields.any(name => part.contains("\{{name}}")) { text = text.replace(part, "") }
  }

  text
}

fn with_leg(scene: Scene, notation: Str, leg: Leg, side: Side) -> Text {
  both = [side.upper, side.lower]
  (whole, upper, lower) = match leg {
    :heights_unknown(stack) => (field_text(scene, [:banded(stack)], both), "#", "#")
    :halves(halves) => (
      field_text(scene, [halves.upper, halves.lower], both),
      field_text(scene, [halves.upper], [side.upper]),
      field_text(scene, [halves.lower], [side.lower]),
    )
  }

  without_bare_parts(scene, notation, leg, side)
    .replace("\{{side.letter}}", whole)
    .replace("\{U{side.letter}}", upper)
    .replace("\{L{side.letter}}", lower)
}

fn unstated(scene: Scene, bands: [Band], places: [Size]) -> Text {
  var details = List<Text>()
  for band in bands {
    if codes_at(scene, band, places).is_empty() { continue }
    for detail in look_of(band).unstated { details.push_unique(", {detail} not given") }
  }

  details.join("")
}

fn view_notes(scene: Scene, view: View, field: Str, label: Str, places: [Size]) -> List<Text> {
  is_ever_banded = scene.layouts.any(layout => places.any(place => not layout[place].is_empty()))
  needs_words = match view {
    :unseen => if has_field(scene, field) { not scene.has_unseen } else { is_ever_banded }
    :possibly_bare => true
    // With no field, a bird that has bands there would get the same notation.
    :bare => not has_field(scene, field) and is_ever_banded
    :banded(stack) => not has_field(scene, field)
      or stack.may_have_more
      or stack.bands.any(band => band_needs_words(scene, band, places))
  }

  if not needs_words { return [] }
  ["{label}: {wording.of_view(view)}" + unstated(scene, view.bands(), places)]
}

fn leg_notes(scene: Scene, leg: Leg, side: Side) -> List<Text> {
  both = [side.upper, side.lower]
  if not has_field(scene, side.letter) {
    :halves(halves) = leg else return [wording.of_leg(side.name, leg) + ", heights not given"]
    return view_notes(scene, halves.upper, "U{side.letter}", "upper {side.name}", [side.upper])
      + view_notes(scene, halves.lower, "L{side.letter}", "lower {side.name}", [side.lower])
  }

  if as_one_view(leg) is some(whole) and not has_twin_at_other_heights(scene, leg, side) {
    return view_notes(scene, whole, side.letter, "{side.name} leg", both)
  }

  [wording.of_leg(side.name, leg) + unstated(scene, leg.bands(), both)]
}

// Whether the heights were given, and the study has legs with just these bands at other heights.
fn has_twin_at_other_heights(scene: Scene, leg: Leg, side: Side) -> Bool {
  :halves(given) = leg else return false

  stack = Stack { bands: Bands.of(leg.bands()) else return false }
  possible = placings(:heights_unknown(stack)).filter(
    halves => scene.layouts.any(
      layout => is_all_of(halves.upper.bands(), layout[side.upper])
        and is_all_of(halves.lower.bands(), layout[side.lower])
    )
  )
  fits_as_given = scene.layouts.any(layout => halves_fit(given, layout, side))
  possible.size > if fits_as_given { 1 } else { 0 }
}

fn is_all_of(bands: [Band], slots: [SlotPlan]) -> Bool {
  can_match(bands, slots, false) and (bands.is_empty() or not slots.is_empty())
}

// Returns none if the leg's halves were seen unequally well.
fn as_one_view(leg: Leg) -> View? {
  match leg {
    :heights_unknown(stack) => :banded(stack)
    :halves(Halves { upper: :unseen, lower: :unseen }) => :unseen
    :halves(halves) if is_certain(halves.upper) and is_certain(halves.lower) => {
      bands = Bands.of(halves.upper.bands() + halves.lower.bands()) else return :bare
      :banded(Stack { bands })
    }
    :halves(_) => none
  }
}

fn is_certain(view: View) -> Bool { view is :bare | :banded(Stack { may_have_more: false, .. }) }

// A warning, if the leg's one field leaves out a half that may be hidden, and may have bands.
fn hidden_notes(scene: Scene, leg: Leg, side: Side, layouts: [LayoutPlan]) -> List<Text> {
  is_given_as_whole = leg is :heights_unknown(Stack { may_have_more: false, .. })
  may_hide_bands = placings(leg).any(
    halves => layouts.any(
      layout => halves_fit(halves, layout, side)
        and ((halves.upper is :unseen and not layout[side.upper].is_empty())
          or (halves.lower is :unseen and not layout[side.lower].is_empty()))
    )
  )

  if not (has_field(scene, side.letter) and is_given_as_whole and may_hide_bands) { return [] }
  ["{side.name} leg: may have bands that weren't seen"]
}

// Returns the notation and the notes, or none if the study is ruled out.
pub fn expected(scene: Scene) -> (Text, List<Text>)? {
  var namings = List<Legs>()
  match scene.seen {
    :sided(legs) => namings.push(legs)
    :sides_unknown(legs) => {
      namings.push(Legs { left: legs.one, right: legs.other })
      namings.push_unique(Legs { left: legs.other, right: legs.one })
    }
  }

  namings.retain(legs => scene.layouts.any(layout => legs_fit(legs, layout)))
  legs = try namings.first()
  if namings.size > 1 { return without_sides(scene) }

  layouts = scene.layouts.filter(layout => legs_fit(legs, layout))
  left = with_heights(scene, legs.left, :left, layouts)
  right = with_heights(scene, legs.right, :right, layouts)

  var notes = leg_notes(scene, left, :left) + leg_notes(scene, right, :right)
  notes += hidden_notes(scene, left, :left, layouts) + hidden_notes(scene, right, :right, layouts)
  if scene.seen is :sides_unknown(_) {
    notes.push("left and right inferred from the study's scheme")
  }

  if left != legs.left or right != legs.right {
    notes.push("heights inferred from the study's scheme")
  }

  (with_leg(scene, with_leg(scene, scene.template, left, :left), right, :right), notes)
}

fn without_sides(scene: Scene) -> (Text, List<Text>) {
  var unknown = copy scene.template
  for name in ["L", "R", "UL", "LL", "UR", "LR"] { unknown = unknown.replace("\{{name}}", "#") }
  (unknown, [wording.of_sighting(scene.seen), "left and right not given"])
}

// Returns a near miss's notation, and all its notes but the last.
pub fn expected_as_given(scene: Scene) -> (Text, List<Text>) {
  :sided(legs) = scene.seen else return without_sides(scene)
  var notes = leg_notes(scene, legs.left, :left) + leg_notes(scene, legs.right, :right)
  has_full_leg = scene.layouts.any(
    layout => Side.all.any(
      side => not layout[side.upper].is_empty() and not layout[side.lower].is_empty()
    )
  )
  for side in Side.all {
    leg = if side is :left { legs.left } else { legs.right }
    if has_full_leg
        and has_field(scene, side.letter)
        and leg is :heights_unknown(Stack { may_have_more: false, .. }) {
      notes.push("{side.name} leg: may have bands that weren't seen")
    }
  }

  (with_leg(scene, with_leg(scene, scene.template, legs.left, :left), legs.right, :right), notes)
}

// Checks the rules on the finished text, for generated sightings and several kinds of notation.

import random
import ./model
import ./samples { Sample, sample_bands }
import ./scenes { Scene }
import ./slip_model
import ./tables

// A study that has no way to write any doubt.
fn study_with(template: Str, uses_upper_legs: Bool) -> Study {
  slots = "[any] [any] [any]"
  upper = if uses_upper_legs { "UL: {slots} UR: {slots}" } else { "" }
  text = """
    study S
    band R red
    band W white
    band M metal
    band b light-blue
    band Gf green flag lettered
    group any R W M b Gf
    layout {upper} LL: {slots} LR: {slots}
    write {template}
    between .
    bare 0
    """
  tables.read(text)[0]
}

// For each of `sample_bands`, its code, and whether that leaves something out.
const expected_codes: List<(Text, Bool)> = [
  ("R", false),
  ("W", false),
  ("M", false),
  ("b", true),
  ("b", false),
  ("?", true),
  ("R", true),
  ("?", true),
  ("?", true),
  ("Gf", true),
  ("Gf", true),
]

fn expected_for(band: Band) -> (Text, Bool) {
  expected_codes[sample_bands.find(band) else panic("it's a sample band")]
}

// `views` are the one or two that the field covers, from top to bottom.
fn expected_field(views: [View]) -> Text {
  if views.all(view => view is :bare) { return "0" }
  codes = views.flat_map(view => view.bands()).map(band => expected_for(band).0)
  if codes.is_empty() { "?" } else { codes.join(".") }
}

fn views_of(leg: Leg) -> List<View> {
  match leg {
    :halves(halves) => [halves.upper, halves.lower]
    :heights_unknown(stack) => [:banded(stack)]
  }
}

fn sided(sample: Sample) -> Legs {
  Legs { left: sample.first.leg(), right: sample.second.leg() }
}

test "a field for a whole leg keeps the order, and is bare only if it all was" (sample: Sample) {
  legs = sided(sample)
  written = rewrite(:sided(legs), study_with(`{R}|{L}`, true))
  expect written?.notation
    == expected_field(views_of(legs.right)) + "|" + expected_field(views_of(legs.left))
}

fn expected_halves(leg: Leg, uses_upper_legs: Bool) -> Text {
  :halves(halves) = leg else {
    return if uses_upper_legs { "?,?" } else { "?," + expected_field(views_of(leg)) }
  }

  // A guess has no code in a position where the study puts no such band.
  upper = if halves.upper is :banded(stack) and not uses_upper_legs {
    stack.bands.map(_ => "?").join(".")
  } else {
    expected_field([halves.upper])
  }

  upper + "," + expected_field([halves.lower])
}

test "a field for half a leg keeps the order, and is bare only if it was" (
  sample: Sample,
  uses_upper_legs: Bool,
) {
  legs = sided(sample)
  written = rewrite(:sided(legs), study_with(`{UL},{LL}|{UR},{LR}`, uses_upper_legs))
  has_upper_band = [legs.left, legs.right].any(
    leg => leg is :halves(halves) and halves.upper.bands().any(band => not band.is_guess)
  )
  if has_upper_band and not uses_upper_legs {
    expect written is none
  } else {
    expect written?.notation
      == expected_halves(legs.left, uses_upper_legs)
        + "|"
        + expected_halves(legs.right, uses_upper_legs)
  }
}

// **Doubt survives.**
test "each doubt that the notation can't express is in the words" (sample: Sample) {
  template = each(`{L}|{R}`, `{UL},{LL}|{UR},{LR}`, `{LL}|{R}`)
  written = rewrite(sample.sighting(), study_with(template, true)) else panic("every sample fits")
  if not sample.is_sided { expect written.text.contains("left and right") }

  for view in views_of(sample.first.leg()) + views_of(sample.second.leg()) {
    needs_words = match view {
      :unseen | :possibly_bare => true
      :bare => false
      :banded(stack) => stack.may_have_more or stack.bands.any(band => expected_for(band).1)
    }

    // A band that ends one half gains an "either" when it's in the middle of the whole leg.
    words = wording.of_view(view).replace("either ", "")
    if needs_words { expect written.text.replace("either ", "").contains(words) }
  }
}

test "any notation, layouts and sighting give the text that the model does" (seed: Int) {
  var rng = random.new(seed)
  for _ in 0..20 {
    scene = scenes.draw(edit rng)
    written = rewrite(scene.seen, tables.read(scene.table())[0])
    expect written.map(found => (found.notation, found.notes)) == model.expected(scene)
  }
}

test "the drawn scenes reach each way of placing the legs, and rule some studies out" {
  var rng = random.new(1)
  outcomes = List.filled_by(400, _ => model.expected(scenes.draw(edit rng)))
  expect 10 <= outcomes.count(outcome => outcome is none) <= 100
  for words in ["right not given", "right inferred", "heights not given", "heights inferred"] {
    expect outcomes.count(
      outcome => outcome is some((_, notes)) and notes.any(note => note.contains(words))
    ) >= 10
  }
}

// Only about one in a hundred does, so this takes more scenes than the test above.
test "some drawn scenes get a text with no words" {
  var rng = random.new(1)
  outcomes = List.filled_by(800, _ => model.expected(scenes.draw(edit rng)))
  expect outcomes.count(outcome => outcome is some((_, []))) >= 5
}

test "a ruled-out study gets the slips and the text that the models do" (seed: Int) {
  var rng = random.new(seed)
  for _ in 0..20 {
    scene = scenes.draw_mistaken(edit rng)
    if model.expected(scene) is not none { continue }

    target = tables.read(scene.table())[0]
    expected = slip_model.expected(scene.seen, target)
    found = near_miss(scene.seen, target)
    expect (found is none) == expected.is_empty()

    near = found else continue
    (filled, notes) = model.expected_as_given(scene)
    expect near.slips == expected
    expect near.written.notation == filled
    expect near.written.notes
      == notes + ["near miss: " + expected.map(slip => slip.words).join(", or ")]
  }
}

test "many drawn scenes leave a part out, and many have no omit row" {
  var rng = random.new(1)
  drawn = List.filled_by(400, _ => scenes.draw(edit rng))
  expect drawn.count(scene => scene.omits.is_empty()) >= 150
  expect drawn.count(scene => model.expected(scene) != model.expected(Scene { ..scene, omits: [] }))
    >= 20
}

test "the mistaken scenes reach each kind of slip, on each leg" {
  var rng = random.new(1), found = List<Slip>()
  for _ in 0..1000 {
    scene = scenes.draw_mistaken(edit rng)
    if model.expected(scene) is none {
      found += slip_model.expected(scene.seen, tables.read(scene.table())[0])
    }
  }

  for kind in slips.SlipKind.all { expect found.count(slip => slip.kind == kind) >= 10 }
  for leg in slips.LegName.all { expect found.count(slip => slip.place?.leg == leg) >= 10 }
}

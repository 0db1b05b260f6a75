import ./description
import ./helpers { reworded, written }
import ./samples { ViewChoice }
import ./sighting { Band, Halves, Legs, Stack, View }
import ./unreadable { Unreadable }
import ./wording

// ---- "I think" ----

test "\"I think\" goes no further than its sentence, or inside one, than its list" {
  expect reworded("I think red over blue on the left. Nothing on the right.")
    == "left leg: red (unsure) over blue (unsure); right leg: no bands"

  text = each(
    "left: I think red over blue; right: metal",
    "maybe red over blue on the left, metal on the right",
  )
  expect reworded(text) == "left leg: red (unsure) over blue (unsure); right leg: metal"
  expect reworded("UL: metal; I think red on the lower left, nothing on the right")
    == "left leg: upper metal, lower red (unsure); right leg: no bands"
}

fn in_doubt(view: View) -> View {
  match view {
    :unseen => :unseen
    :bare | :possibly_bare => :possibly_bare
    :banded(stack) =>
      :banded(Stack { ..stack, bands: stack.bands.map(band => Band { ..band, is_guess: true }) })
  }
}

// A position, which may begin a new sentence, which may begin with "I think".
data Statement { view: ViewChoice, is_place_last: Bool, begins_sentence: Bool, is_doubted: Bool }

// **Doubt survives.**
test "\"I think\" doubts all of the sentence that it begins" (statements: [Statement; 4]) {
  opener = each("I think ", "i  think ", " I THINK ")
  joint = each(", ", "; ", " and ")
  stop = each(". ", "!\n", ".\r\n\r\n")

  var text = "", is_doubted = false, views = List<View>()
  for at, statement in statements {
    if at == 0 or statement.begins_sentence {
      is_doubted = statement.is_doubted
      text += (if at > 0 { stop } else { "" }) + if is_doubted { opener } else { "" }
    } else {
      text += joint
    }

    view = statement.view.view()
    words = wording.of_view(view)
    place = ["upper left", "lower left", "upper right", "lower right"][at]
    text += if statement.is_place_last { "{words} on the {place}" } else { "{place}: {words}" }
    views.push(if is_doubted { in_doubt(view) } else { view })
  }

  expect description.read(text) == :sided(Legs {
    left: :halves(Halves { upper: views[0], lower: views[1] }),
    right: :halves(Halves { upper: views[2], lower: views[3] }),
  })
}

// **Doubt survives.**
test "an \"I think\" with nothing to doubt in its own sentence is never skipped" {
  tail = each("", ".", " it was.", ", right: none", "; metal on the right", "\nright: none")
  expect description.read("left: red. I think{tail}") fails Unreadable { .. }
}

test "a line with a label of its own ends the reach of \"I think\", and a wrapped one doesn't" {
  expect reworded("I think left: red\nright: -") == "left leg: red (unsure); right leg: no bands"
  expect reworded("left: red\nI think right: -") == "left leg: red; right leg: possibly no bands"
  expect reworded("I think ? on the left,\nnothing on the right")
    == "left leg: unknown color (unsure); right leg: possibly no bands"
}

test "a sighting that's all in doubt still fits a study" {
  text = "I think red over blue on the left, nothing on the right"
  expect reworded(text) == "left leg: red (unsure) over blue (unsure); right leg: possibly no bands"
  expect written("Sparrows", text).starts_with("r?/b? - ? (")
}

// ---- "Saw" ----

test "after \"could only see\", as after \"only saw\", \"nothing\" isn't bare" {
  lead = each("only saw", "could only see")
  expect reworded("I {lead} red on the left, nothing on the right")
    == "left leg: at least red; right leg: not seen"
}

// **Unseen isn't bare.**
test "seeing nothing isn't bare, however the sentence is joined and wrapped" {
  lead = each("I saw", "Only saw", "could only see")
  nothing = each("nothing", "none", "no bands", "no ring")
  second = each("{nothing} on the right", "on the right {nothing}", "{nothing} on the other leg")
  joint = each(",", ";", " and", ", but", "\n") + each(" ", "\n", "\r\n") + each("", "and ")

  seen = description.read("{lead} red on the left{joint}{second}")
  expect wording.of_sighting(seen).ends_with("red; right leg: not seen")
}

test "a semicolon or a wrapped line doesn't end the reach of \"saw\"" {
  joint = each("; ", ",\n")
  expect reworded("I saw red on the left{joint}nothing on the right")
    == "left leg: red; right leg: not seen"
}

test "a line with a label of its own is out of the reach of \"saw\"" {
  expect reworded("I saw a bird\nleft: red\nright: none") == "left leg: red; right leg: no bands"
}

test "\"saw\" changes neither \"bare\" nor a later sentence" {
  expect reworded("I saw red on left, right bare") == "left leg: red; right leg: no bands"
  expect reworded("I saw red on left. Right: none") == "left leg: red; right leg: no bands"
}

test "lettering that spells \"saw\" counts as that word" {
  expect reworded("left: white {each("'saw'", "SAW1")}; right: none")
    .ends_with("right leg: not seen")
}

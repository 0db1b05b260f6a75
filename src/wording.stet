// Puts a record into plain words.

import ./sighting { Band, Color, Leg, Sighting, Stack, View }

pub fn of_colors(colors: [Color]) -> Text { colors.map(color => color.label).join(" or ") }

pub fn of_band(band: Band) -> Text {
  var words = List<Text>()
  if band.lettering is :plain { words.push("plain") }
  words.push(if band.colors.is_empty() { "unknown color" } else { of_colors(band.colors) })
  if band.shape is not :unstated { words.push(band.shape.name) }

  lettering = if band.inks.is_empty() {
    "with lettering"
  } else {
    "with {of_colors(band.inks)} lettering"
  }

  match band.lettering {
    :unstated | :plain => {}
    :unread => words.push("{lettering} not read")
    :reads(readings) => {
      words.push(lettering)
      words.push(readings.map(reading => "\"{reading}\"").join(" or "))
    }
  }

  if band.is_guess { words.push("(unsure)") }
  words.join(" ")
}

pub fn of_stack(stack: Stack) -> Text {
  var words = List<Text>()
  for at, band in stack.bands {
    // Without "either", "red over blue or green over red" could be a choice between two lists.
    needs_either = band.colors.size > 1 and 0 < at < stack.bands.size - 1
    words.push(if needs_either { "either {of_band(band)}" } else { of_band(band) })
  }

  bands = words.join(" over ")
  if stack.may_have_more { "at least {bands}" } else { bands }
}

pub fn of_view(view: View) -> Text {
  match view {
    :unseen => "not seen"
    :possibly_bare => "possibly no bands"
    :bare => "no bands"
    :banded(stack) => of_stack(stack)
  }
}

// `side` is the word that goes before "leg".
pub fn of_leg(side: Str, leg: Leg) -> Text {
  match leg {
    :heights_unknown(stack) => "{side} leg: {of_stack(stack)}"
    :halves(halves) if halves.upper == halves.lower and halves.upper is not :banded(_) =>
      "{side} leg: {of_view(halves.upper)}"
    :halves(halves) => "{side} leg: upper {of_view(halves.upper)}, lower {of_view(halves.lower)}"
  }
}

pub fn of_sighting(seen: Sighting) -> Text {
  match seen {
    :sided(legs) => of_leg("left", legs.left) + "; " + of_leg("right", legs.right)
    :sides_unknown(legs) => of_leg("one", legs.one) + "; " + of_leg("other", legs.other)
  }
}

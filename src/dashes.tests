import ./description
import ./helpers { record_of, refusal, reworded }
import ./wording

// ---- No bands ----

test "a dash at the end of any other line means no bands" {
  expect reworded("left -\nupper right: red")
    == "left leg: no bands; right leg: upper red, lower not seen"
  expect reworded("upper left -\nlower: red")
    == "left leg: upper no bands, lower red; right leg: not seen"
  expect reworded("left -\nright: red") == "left leg: no bands; right leg: red"
  expect reworded("left -, upper hidden")
    == "left leg: upper not seen, lower no bands; right leg: not seen"
}

test "a dash just before the next label means no bands" {
  expect reworded("UL - LL red UR ? LR -")
    == "left leg: upper no bands, lower red; right leg: upper not seen, lower no bands"
}

// ---- A heading ----

test "a dash that heads a line for each height doesn't make the leg bare" {
  heading = each("Left leg -", "Left:-", "Left leg:")
  expect reworded("{heading}\n upper: hidden") == "left leg: not seen; right leg: not seen"
  expect reworded("{heading}\n upper: none")
    == "left leg: upper no bands, lower not seen; right leg: not seen"
  expect reworded("{heading}\n upper: none\n lower: red")
    == "left leg: upper no bands, lower red; right leg: not seen"
}

test "a dash that may head the clauses after it is refused" {
  text = each(
    "lower legs - left red/blue, right metal",
    "Upper legs -\nleft: hidden\nright: hidden",
    "Left leg -\n\nupper: hidden",
    "Left leg -\nUL: hidden",
    "both legs -\nupper left: hidden",
  )
  expect description.read(text) fails Unreadable { reason: :ambiguous, .. }
}

// **Unseen isn't bare.**
test "a heading adds nothing to what's under it" {
  (heading, label, place) = each(
    ("Left leg", "upper", "upper left"),
    ("Left leg", "below the knee", "lower left"),
    ("Left leg", "UL", "upper left"),
    ("Right", "lower right", "lower right"),
    ("Both legs", "upper", "upper legs"),
    ("Both legs", "upper left", "upper left"),
    ("Both legs", "right", "right"),
    ("Upper legs", "left", "upper left"),
    ("Below the knees", "right leg", "lower right"),
    ("Lower legs", "LL", "lower left"),
  )
  sign = each("", ":", " -", ":-", " –", "—")
  gap = each(" ", "\n", "\n\n", "\r\n\r\n  ", ". ")
  view = each("hidden", "none", "red over blue")
  line = each("{label}: {view}", "{label} - {view}", "{label} {view}", "{view} on the {label}")

  if record_of(heading + sign + gap + line) is some(seen) {
    expect wording.of_sighting(seen) == reworded("{place}: {view}")
  }
}

// ---- A line that was left blank ----

test "a line that was left blank is refused" {
  text = each(
    "Left leg - red over blue\nRight leg -",
    "Left leg -\nRight leg - red",
    "UL -\nLL - red/blue\nUR -\nLR - metal",
  )
  expect description.read(text) fails Unreadable { reason: :left_blank, .. }
}

test "a blank is refused from its place to its dash" {
  expect refusal("left - red; upper right -") == "left_blank at 'upper right -'"
}

// **Unseen isn't bare.**
test "a heading with nothing under it isn't bare" {
  sign = each(" -", ":-", "—")
  parts: List<Text> = ["Left leg{sign}\nupper: red\nlower: blue", "Right leg{sign}"]
  expect description.read(each(parts, parts.reversed()).join("\n")) fails Unreadable { .. }
}

test "a bare leg and a heading aren't lines that were left blank" {
  text = each(
    "Left leg - red over blue\nRight leg - none",
    "Left leg - red over blue\nRight leg - -",
    "Left leg - red over blue\nRight leg: -",
    "left: red over blue; right: -",
    "left: red over blue; right -",
  )
  expect reworded(text) == "left leg: red over blue; right leg: no bands"
  expect reworded("Left leg -\nlower - red over blue\nRight leg - metal")
    == "left leg: upper not seen, lower red over blue; right leg: metal"
}

type Answer = blank | none_there | hidden | red

// **Unseen isn't bare.**
test "a form that's partly filled in is read as it is, or refused at a blank" (
  answers: [Answer; 4],
) {
  labels: List<Text> = each(
    ["Left leg", "Right leg"],
    ["right", "other leg"],
    ["UL", "LL", "UR", "LR"],
    ["upper legs", "lower left", "right tarsus"],
    ["Left leg:\nupper", "lower", "Right leg -\nupper", "lower"],
  )
  sign = each(" -", "-", " – ", "—")
  gap = each("\n", "\r\n", "; ", ", ")

  var lines = List<Text>(), filled_in = List<Text>()
  for at, label in labels {
    answer = ["", " none", " hidden", " red"][Int(answers[at])]
    lines.push(label + sign + answer)
    filled_in.push(label + ":" + if answer.is_empty() { " not seen" } else { answer })
  }

  // With nothing filled in, the dashes may all mean "no bands".
  used = answers[..labels.size]
  if used.all(answer => answer is :blank) { return }

  text = lines.join(gap)
  seen = description.read(text) catch e {
    at = used.find(:blank) else panic("a form with no blanks was refused")
    expect lines[..at].join(gap).size <= e.start < e.end <= lines[..at + 1].join(gap).size
    return
  }

  expect seen == description.read(filled_in.join(gap))
}

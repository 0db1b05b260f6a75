import ./description
import ./helpers { record_of, refusal, reworded, written }

// ---- A band with no leg ----

test "a band that could be on either leg isn't put on the last one named" {
  text = "red on the lower left, metal on the lower right, and a green flag above the knee"
  expect description.read(text) fails Unreadable { reason: :no_leg, .. }
}

// **Ruled out by evidence.**
test "a band with no leg of its own is only placed where one leg can be meant" {
  (known, open) = each(("lower", "upper"), ("upper", "lower"))
  (first, second) = each(("left", "right"), ("right", "left"))
  form = each("BAND on the HEIGHT SIDE", "HEIGHT SIDE: BAND", "SIDE HEIGHT: BAND")
  clauses = [(first, "red"), (second, "metal")].map(
    ((side, band)) => form.replace("BAND", band).replace("HEIGHT", known).replace("SIDE", side)
  )
  joint = each(", ", "; ", " and ", "\n")
  extra = each("green flag on the {open} leg", "{open}: green flag")
  expect description.read(clauses.join(joint) + joint + extra) fails Unreadable {
    reason: :no_leg,
    ..,
  }

  // The other leg isn't mentioned, or has that height already, or the clause is under a label.
  start = each(
    clauses[1],
    "{open} {first}: none; " + clauses.join(joint),
    "{first}: hidden; " + clauses[1],
    "{clauses[0]}; {second} leg: {known} metal",
  )
  expect description.read(start + joint + extra)
    == description.read("{start}; {open} {second}: green flag")
}

// ---- A band after a clause about both legs ----

test "one band doesn't become two after a remark on both legs" {
  expect refusal("Lower legs in water, green flag A12 on the tibia") == "one_or_both at 'green'"
  expect refusal("No bands above the knees, white A12 on the tarsus") == "one_or_both at 'white'"
}

// **One band, once.**
test "a band that isn't given to both legs is never recorded twice" {
  view = each("in water", "couldn't see", "no bands", "maybe none", "metal")
  (place, height) = each(
    ("lower legs", "tibia"),
    ("both upper legs", "lower"),
    ("above the knees", "below the knee"),
    ("both legs below the knee", "upper"),
    ("upper on each leg", "tarsus"),
    ("either tarsus", "above the knee"),
  )
  remark = each("{place} {view}", "{place}: {view}", "{view} on {place}")
  leg = each("", "left", "one leg", "other", "either")
  band = each("green flag A12 on {leg} {height}", "{leg} {height} I saw a green flag")
  joint = each(", ", "; ", " and ", ". ", "\n")
  text = each(remark + joint + band, band + joint + remark)

  // This goes on to say what else both legs have.
  if text.starts_with("both legs") and view == "metal" and joint != ". " { return }

  seen = record_of(text) else return
  expect seen.bands().count(found => found.shape is :flag) == 1
}

// **One band, once.**
test "neither a remark after a band nor an earlier sentence gives it to both legs" {
  text = each(
    "green flag, rest hidden on both legs",
    "green flag; maybe more on each leg",
    "Both legs: hidden below the knee. A green flag on the tibia.",
    "Both legs: lower metal. On the tibia I saw a green flag.",
    "Both legs had no bands below the knee, but I saw a green flag on the tibia",
    "Either leg:\nlower: hidden\nupper: green flag",
  )
  expect description.read(text) fails Unreadable { reason: :one_or_both, .. }
}

test "a band that's given to one leg, or to both, is still read" {
  expect written("Plovers", "Lower legs in water, green flag A12 on the left tibia")
    == "Gf(A12),?:?,?"
  expect reworded("both legs: upper metal, lower red")
    == "left leg: upper metal, lower red; right leg: upper metal, lower red"
}

test "a band under \"both legs\" is on both" {
  upper = each("metal", "no bands")
  text = each(
    "both legs: upper {upper}, lower red",
    "both legs upper {upper}, lower red",
    "Both legs - {upper} above the knee; red below",
    "Both legs:\n  tibia: {upper}\n  tarsus: red",
    "Both legs:\nupper: {upper}, red on the tarsus",
    "Both legs: upper {upper}. Lower red.",
    "Each leg had {upper} on the tibia and red on the tarsus",
    "upper legs {upper}, red on both lower legs",
  )
  expect reworded(text) == "left leg: upper {upper}, lower red; right leg: upper {upper}, lower red"
}

test "what each leg \"has\" is on both, until the sentence takes a new subject" {
  expect reworded("Each leg has no bands on the tibia and red on the tarsus")
    == "left leg: upper no bands, lower red; right leg: upper no bands, lower red"

  subject = each("the bird", "it")
  text = "Both legs had no bands below the knee, but {subject} had a green flag on the tibia"
  expect refusal(text) == "one_or_both at 'green'"
}

// ---- A height that may cover both legs ----

test "a height that may cover both legs of its sentence isn't lost for the second" {
  expect refusal("Below the knee the right leg had metal and the left had no bands")
    == "unclear_height at 'Below the knee'"
  expect refusal("Above the knee the left leg had metal and the right had no bands")
    == "unclear_height at 'Above the knee'"
  expect reworded("lower right: metal; left: no bands")
    == "left leg: no bands; right leg: upper not seen, lower metal"
}

// **Unseen isn't bare.**
test "a height that may cover a second leg is refused, unless it makes no difference" {
  (height, other_height) = each(
    ("Below the knee", "upper"),
    ("above joint", "lower"),
    ("On the tarsus", "upper"),
    ("tibia", "lower"),
    ("on the lower leg", "upper"),
    ("upper on", "lower"),
  )
  (first, second) =
    each(("the right leg", "the left"), ("L", "R"), ("left", "other"), ("one leg", "the other"))
  before = each("", "I think ", "{first} {other_height} none; ", "{other_height} legs hidden. ")
  verb = each(" had", ":")
  start = "{before}{height} {first}{verb} {each("metal", "none")}"
  end = "{second}{verb} {each("no bands", "red over blue", "hidden")}"
  text = start + each(" and ", "; ", " ") + end

  alone = description.read("{start}. {end}")
  if alone == description.read("{start}; {height} {end}") {
    expect description.read(text) == alone
  } else {
    expect refusal(text).split('\'').get(1) is some(words) and height.contains(words)
  }
}

// **Unseen isn't bare.**
test "a height may cover a second leg from further off, or where the first isn't named again" {
  text = each(
    "Below the knee the right had metal, upper right hidden, and the left had no bands",
    "Below the knee the right had metal,\nand maybe no bands on the left",
    "The right tibia was hidden. Below the knee it had metal and the left had no bands",
  )
  expect refusal(text).ends_with(" at 'Below the knee'")
}

test "a height that's part of one place's name, or is under one leg's, covers no other" {
  first = each(
    "lower right: metal",
    "On the lower right leg it had metal",
    "lower R metal",
    "right tarsus: metal",
    "metal on the right below the knee",
    "right: above the knee hidden, below the knee metal",
    "Right leg:\nupper: hidden\ntarsus: metal",
    "Right: upper hidden. Lower metal",
  )
  expect reworded(first + each("; left: none", " and the left had no bands", "\nleft none"))
    == "left leg: no bands; right leg: upper not seen, lower metal"
}

test "a height covers no leg in a later sentence" {
  expect reworded("Below the knee the right leg had metal! The left had no bands")
    == "left leg: no bands; right leg: upper not seen, lower metal"
}

import ./description
import ./helpers { record_of, refusal, reworded, written }

// ---- A lone R ----

test "R is the right leg before a band that has a color of its own" {
  band = each("white", "pale blue", "white or yellow") + each(
    "",
    " A12",
    " unreadable",
    ", code A12",
    " with code A12",
    " flag code A12",
    " with black letters A12",
    " dark blue letters A12",
    " over yellow code A12",
  )
  before = each("", "L metal, ", "lower ")
  expect description.read("{before}R {band}") == description.read("{before}right {band}")
}

test "R is the right leg before a word for unseen" {
  expect reworded("L red R hidden") == "left leg: red; right leg: not seen"
}

test "R is still red in a list, or where the legs are named in full" {
  expect reworded("L: W, R, right: metal") == "left leg: white over red; right leg: metal"
  expect reworded("L: R flag/R?") == "left leg: red flag over red (unsure); right leg: not seen"
  expect reworded("left: W, R flag") == "left leg: white over red flag; right leg: not seen"
}

test "L and R never mean anything but what left and right would" {
  first = each("metal", "RW", "lower metal", "none")
  start = each("", "blue ", "W ", "maybe ", "plain ", "at least ", "something ", "upper ", "- ")
  end = each("", "?", "flag", "ring", "band", "A12", "code A12", "unreadable", "hidden", "none")
  second = start + end + each("", " over blue", " above the knee")
  joint = each(", ", "; ", " ", "\n")
  if (start + end).is_empty() { return }

  short = record_of("L {first}{joint}R {second}")
  expect short is none or short == record_of("left {first}{joint}right {second}")
}

test "after L for left, an R that could be the right leg isn't taken for red" {
  expect description.read(each("L metal, R flag", "L metal, R ?")) fails Unreadable {
    reason: :ambiguous,
    ..,
  }
}

// **Ruled out by evidence.**
test "a lettered band that's given as R is refused at the R, if that could be the right leg" {
  before = each("", "left: M, ", "left: none; ", "L metal ", "upper ", "LL: blue/", "I think ")
  ink = each("white", "pale blue", "light or dark green", "either black or white", "white?")
  lettering = each(
    "{ink} letters A12",
    "{ink} code",
    "with {ink} lettering not read",
    "with a {ink} code: 'a1'",
    "had {ink} text A12",
    "with {ink} A12",
  )
  after = each("", " over metal", " on the tibia")
  initial = each("R", "r")
  expect refusal("{before}{initial} {lettering}{after}") == "red_or_right at '{initial}'"
}

test "an R that could be a lettered band's color isn't taken for the right leg" {
  expect refusal(each("", "left: M, ") + "R with white letters A12") == "red_or_right at 'R'"
  expect written("Gulls", "L metal, R white A12") == "L M; R W[A12]"
  expect reworded("R: red with white letters A12")
    == `left leg: not seen; right leg: red with white lettering "A12"`
}

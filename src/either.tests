import ./description
import ./helpers { names_for, record_of, refusal, reworded, written }

// The "either" of a band's colors is tested with the other choices, in bands.tests.

// **Unseen isn't bare.**
test "what has no bands and is said of \"either\" place is recorded of both" {
  (place, height) = each(
    ("on either leg", ""),
    ("EITHER\u{a0}Leg", ""),
    ("above the knee on either leg", "upper"),
    ("above the knee on either", "upper"),
    ("on either leg below the joint", "lower"),
    ("either tibia", "upper"),
    ("on either tarsus", "lower"),
    ("either upper leg", "upper"),
    ("either lower leg", "lower"),
  )
  view =
    each("couldn't see", "hidden", "no bands seen", "no bands", "maybe none", "bare?", "?", "-")
  clause = each("{view} {place}", "{place} {view}", "{place}: {view}", "{place} - {view}")

  // Just before a height, these signs don't mean unseen or bare.
  if view is "?" | "-" and clause.starts_with("{view} above") { return }

  spelled_out = "{height} left: {view}; {height} right: {view}"
  expect description.read(clause) == description.read(spelled_out)
  if height.is_empty() { return }

  expect description.read("{height}: {view} on either leg") == description.read(spelled_out)

  legs = each("left: none; right: metal", "red on the right, nothing on the left", "L red R bare")
  joint = each(". ", ", but ", "\n")
  expected = description.read("{legs}. {spelled_out}")
  expect description.read(legs + joint + clause) == expected

  // A dash that may head the clauses after it is refused.
  if not clause.ends_with("-") { expect description.read(clause + joint + legs) == expected }
}

test "\"either\" leg or tibia that wasn't seen is both of them" {
  text = "Left leg: no bands. Right leg: metal. "
    + each("Couldn't see above the knee on either leg.", "Couldn't see either tibia.")
  expect reworded(text)
    == "left leg: upper not seen, lower no bands; right leg: upper not seen, lower metal"
  expect written("Godwits", text) == "R: #//M, L: #// (upper left: not seen; upper right: not seen)"
}

test "\"either tarsus\" that wasn't seen leaves both legs' bands above the joint" {
  text = "Left: red. Right: metal. Couldn't see either tarsus."
  expect reworded(text)
    == "left leg: upper red, lower not seen; right leg: upper metal, lower not seen"
  expect names_for(text) == "Godwits"
  expect written("Godwits", text)
    == "R: M//#, L: R//# (lower left: not seen; lower right: not seen)"
}

test "no bands \"on either leg\" is about both legs, and a band there is on one" {
  expect reworded("No bands on either leg") == "left leg: no bands; right leg: no bands"
  expect reworded("metal on either leg") == "one leg: metal; other leg: not seen"
}

test "\"I think\" and \"saw\" reach both legs through \"either\"" {
  doubted = "I think no bands on either leg"
  expect reworded(doubted) == "left leg: possibly no bands; right leg: possibly no bands"
  expect names_for(doubted) == "Plovers Sparrows Godwits Gulls"

  unseen = "I saw no bands on either tibia. Lower left: red/white; lower right: metal"
  expect reworded(unseen)
    == "left leg: upper not seen, lower red over white; right leg: upper not seen, lower metal"
}

// **Unseen isn't bare.**
test "an \"either leg\" that's cut off from what wasn't seen is never skipped" {
  text = "Left leg: none. " + each(
    "Right leg: metal. Couldn't see above the knee, on either leg",
    "Right leg: metal. Couldn't see above the knee\non either leg",
    "Right leg: metal. On either leg, I couldn't see above the knee",
    "Right leg: metal, rest hidden on either leg",
    "Metal on the right; rest not seen on either leg",
    "Upper right: couldn't see either tibia",
  )
  expect refusal(text).ends_with(" at 'either'")
}

test "\"either\" adds nothing to what's said of a band" {
  band = each("metal", "RW?", "white, code A12", "flag, unreadable", "red, maybe more", "red/?")
  text = each(
    "{band} on EITHER leg",
    "{band}, on EITHER leg",
    "on EITHER leg {band}",
    "EITHER tibia: {band}",
    "lower left: none; {band} on EITHER tibia",
    "left: {band} on EITHER leg; right: hidden",
  )
  expect record_of(text.replace("EITHER", "either")) == record_of(text.replace("EITHER", "the"))
}

// **Unseen isn't bare.**
test "an \"either\" that means \"too\" says nothing of the other leg" {
  text = "LL: none. " + each(
    "No bands on the tibia either.",
    "No bands either on the tibia",
    "Nothing either above the knee",
  )
  expect reworded(text) == "left leg: no bands; right leg: not seen"
}

// This is one of README.md's "Limits".
test "an \"either\" that's just after another names no leg" {
  expect reworded("No bands either on either leg") == "one leg: no bands; other leg: not seen"
}

import ./description
import ./helpers { names_for, reworded, written }

test "a less common word or sign is read as the usual one is" {
  text = "left = yellow inscribed 2AB4; right = aluminium"
  expect names_for(text) == "Gulls"
  expect written("Gulls", text) == "L Y[2AB4]; R M"
  expect reworded("LL: aluminium beneath violet; LR: unbanded")
    == "left leg: upper not seen, lower purple over metal; "
      + "right leg: upper not seen, lower no bands"
}

// **Unseen isn't bare.**
test "no way of saying that a leg was out of sight makes it bare" {
  phrase = each(
    "unseen",
    "not seen",
    "wasn't seen",
    "not visible",
    "unknown",
    "hidden",
    "obscured",
    "tucked",
    "tucked up",
    "in water",
    "underwater",
    "didn't see",
    "did not see",
    "couldn't see",
    "could not see",
    "can't see",
    "none seen",
    "nothing seen",
    "no bands seen",
    "no rings seen",
    "none visible",
    "nothing visible",
    "no bands visible",
    "no rings visible",
    "couldn't see any bands",
    "saw no bands",
  )
  text = each("left: red; right: {phrase}", "red on the left, {phrase} on the right")
  expect reworded(text) == "left leg: red; right leg: not seen"
}

test "a mistyped phrase is still read, though it may be as a plainer one" {
  (text, same) = each(
    ("I think' red on left, none on right", "maybe red on left, none on right"),
    ("could only  see red on left, none on right", "at least red on left, none on right"),
    ("I s'aw none on left", "none on left"),
    ("I saw' none on left", "I saw none on left"),
    ("I saw n'one on left", "I saw bare on left"),
    ("none on eithe'r leg", "none on the leg"),
    ("red/eithe'r blue or green/red", "red/either blue or green/red"),
    ("none either tibia'", "none on the tibia"),
    ("both legs had red tibia, I saw' blue tarsus", "both legs had red tibia, blue tarsus"),
  )
  expect description.read(text) == description.read(same)
}

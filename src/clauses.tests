import ./description
import ./helpers { record_of, reworded }
import ./wording

test "bands aren't given the height where more of them may be" {
  text =
    each("left: red over blue, maybe more above the knee", "left: red; rest hidden on the tibia")
  expect description.read(text) fails Unreadable { reason: :ambiguous, .. }
}

// **Ruled out by evidence.**
test "a remark on the rest of the leg never moves the bands that were seen" {
  seen = each("left: red", "left: at least red", "red on the left", "right: none; red", "LL: red")
  remark = each("maybe more", "possibly more", "partly hidden", "rest hidden", "rest not seen")
  place = each("above the knee", "on the tibia", "(upper)", "on the upper left", "left tibia", "UL")

  text = seen + each(", ", "; ", " and ", " ") + "{remark} {place}"
  words = record_of(text).map(wording.of_sighting) else "refused"
  expect not words.contains("upper at least red")
}

test "a partial view may still have a height, or come before another position" {
  expect reworded(each("left: at least red on the tibia", "left: red on the tibia, maybe more"))
    == "left leg: upper at least red, lower not seen; right leg: not seen"
  expect reworded("UL red maybe more LL blue")
    == "left leg: upper at least red, lower blue; right leg: not seen"
  expect reworded("red, maybe more on the left") == "left leg: at least red; right leg: not seen"
}

import ./samples { Sample }
import ./wording

fn reworded(text: Str) -> Text { wording.of_sighting(read(text)) }

test "the same bird can be described in many ways" {
  text = each(
    "left: red over blue; right: metal",
    "L: red/blue, R: metal",
    "L red/blue R metal",
    "Right leg - metal\nLeft leg - red, blue",
    "left = blue under red, other leg metal",
    "It had red over blue on its left leg and a metal band on the right.",
  )
  expect reworded(text) == "left leg: red over blue; right leg: metal"
}

test "heights can be given in many ways" {
  text = each(
    "UL green flag LL R/W",
    "Left: green flag (upper), red/white (lower)",
    "lower left: red, white, upper left: Gf",
    "left: green flag above the knee, red above white below",
    "L above: Gf, below: RW",
    "Left leg:\n  tibia: green flag\n  tarsus: red over white",
  )
  expect reworded(text) == "left leg: upper green flag, lower red over white; right leg: not seen"
}

test "a leg that isn't said to be bare is unseen" {
  text = each(
    "left: red",
    "left red, right ?",
    "red on left, couldn't see the right leg",
    "left: red; no bands seen on the right",
    "left: red; right: I saw no ring",
    "I saw red on the left, but nothing on the right",
    "left: red, other leg tucked up",
  )
  expect reworded(text) == "left leg: red; right leg: not seen"
}

test "after \"could only see\", as after \"only saw\", \"nothing\" isn't bare" {
  lead = each("only saw", "could only see")
  expect reworded("I {lead} red on the left, nothing on the right")
    == "left leg: at least red; right leg: not seen"
}

test "a dash that heads a line for each height doesn't make the leg bare" {
  heading = each("Left leg -", "Left:-", "Left leg:")
  expect reworded("{heading}\n upper: hidden") == "left leg: not seen; right leg: not seen"
  expect reworded("{heading}\n upper: none")
    == "left leg: upper no bands, lower not seen; right leg: not seen"
  expect reworded("{heading}\n upper: none\n lower: red")
    == "left leg: upper no bands, lower red; right leg: not seen"
}

test "a dash at the end of any other line means no bands" {
  expect reworded("left -\nupper right: red")
    == "left leg: no bands; right leg: upper red, lower not seen"
  expect reworded("upper left -\nlower: red")
    == "left leg: upper no bands, lower red; right leg: not seen"
}

test reworded {
  "I saw red on left, right bare"      => "left leg: red; right leg: no bands"
  "I saw red on left. Right: none"     => "left leg: red; right leg: no bands"
  "LL: none"                           => "left leg: upper not seen, lower no bands; right leg: not seen"
  "UL - LL red UR ? LR -"              => "left leg: upper no bands, lower red; right leg: upper not seen, lower no bands"
  "left: none; right: none?"           => "left leg: no bands; right leg: possibly no bands"
  "left: none, upper hidden"           => "left leg: upper not seen, lower no bands; right leg: not seen"
  "left: red, nothing above the knee"  => "left leg: upper no bands, lower red; right leg: not seen"
  "LL red, LR metal, upper legs bare"  => "left leg: upper no bands, lower red; right leg: upper no bands, lower metal"
  "red on both legs"                   => "left leg: red; right leg: red"
  "red on the left, rest hidden"       => "left leg: at least red; right leg: not seen"
  "blue or green over red"             => "one leg: blue or green over red; other leg: not seen"
  "red on one leg, metal on the other" => "one leg: red; other leg: metal"
  "flag on the tibia"                  => "one leg: upper unknown color flag, lower not seen; other leg: not seen"
}

test "the compact form is left:right, with the upper half first" {
  expect reworded("GY:R?") == "left leg: green over yellow; right leg: red over unknown color"
  expect reworded(each("-:?", " - : ?? ")) == "left leg: no bands; right leg: not seen"
  expect reworded("?,R:Gf(a1)M,-")
    == "left leg: upper not seen, lower red; "
      + `right leg: upper green flag with lettering "A1" over metal, lower no bands`
  expect reworded("R: M") == "left leg: not seen; right leg: metal"
}

fn refusal(text: Str) -> Text {
  _ = read(text) catch e {
    return "{e.reason.name} at '{text.bytes[e.start..e.end].utf8_lossy()}'"
  }

  "accepted"
}

test refusal {
  "R:M"                                  => "ambiguous at 'R'"
  "RW:"                                  => "unexpected at ':'"
  "upper: left flag, right none"         => "ambiguous at 'upper'"
  "R on left, bare tibia and M on right" => "no_leg at 'bare'"
  " . "                                  => "empty at ' . '"
  "left: red; right:"                    => "expected_bands at ''"
  "left: ; right: red"                   => "expected_bands at ';'"
  "left: no flag"                        => "unknown_word at 'no'"
  "left: red and blue"                   => "no_leg at 'blue'"
  "red, blue on the left"                => "no_leg at 'red'"
  "left: red above, blue below"          => "expected_bands at ','"
  "left: red upper right: blue"          => "unexpected at 'right'"
  "left: red; L: blue"                   => "described_twice at 'L'"
  "left: none; LL: blue"                 => "described_twice at 'left'"
  "left: red; one leg: blue"             => "mixed_sides at 'one leg'"
  "red on the left?"                     => "unexpected at '?'"
}

test "a record's words read back as the same record" (sample: Sample) {
  expect read(wording.of_sighting(sample.sighting())) == sample.sighting()
}

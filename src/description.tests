import ./helpers { refusal, reworded }
import ./samples { Sample, ViewChoice }
import ./sighting { Halves, Legs }
import ./wording

// Whole descriptions. The tests of any one rule are beside the module that has it.

test "the same bird can be described in many ways" {
  text = each(
    "left: red over blue; right: metal",
    "L: red/blue, R: metal",
    "L red/blue R metal",
    "Right leg - metal\nLeft leg - red, blue",
    "left = blue under red, other leg metal",
    "It had red over blue on its left leg and a metal band on the right.",
  )
  expect reworded(text) == "left leg: red over blue; right leg: metal"
}

test "heights can be given in many ways" {
  text = each(
    "UL green flag LL R/W",
    "Left: green flag (upper), red/white (lower)",
    "lower left: red, white, upper left: Gf",
    "left: green flag above the knee, red above white below",
    "L above: Gf, below: RW",
    "Left leg:\n  tibia: green flag\n  tarsus: red over white",
  )
  expect reworded(text) == "left leg: upper green flag, lower red over white; right leg: not seen"
}

test "a leg that isn't said to be bare is unseen" {
  text = each(
    "left: red",
    "left red, right ?",
    "red on left, couldn't see the right leg",
    "left: red; no bands seen on the right",
    "left: red; right: I saw no ring",
    "I saw red on the left, but nothing on the right",
    "left: red, other leg tucked up",
  )
  expect reworded(text) == "left leg: red; right leg: not seen"
}

test reworded {
  "right: red, other leg bare"         => "left leg: no bands; right leg: red"
  "left: red, lower hidden"            => "left leg: upper red, lower not seen; right leg: not seen"
  "LL: none"                           => "left leg: upper not seen, lower no bands; right leg: not seen"
  "left: none; right: none?"           => "left leg: no bands; right leg: possibly no bands"
  "left: none, upper hidden"           => "left leg: upper not seen, lower no bands; right leg: not seen"
  "left: red, nothing above the knee"  => "left leg: upper no bands, lower red; right leg: not seen"
  "LL red, LR metal, upper legs bare"  => "left leg: upper no bands, lower red; right leg: upper no bands, lower metal"
  "red on both legs"                   => "left leg: red; right leg: red"
  "red on the left, rest hidden"       => "left leg: at least red; right leg: not seen"
  "blue or green over red"             => "one leg: blue or green over red; other leg: not seen"
  "red on one leg, metal on the other" => "one leg: red; other leg: metal"
  "flag on the tibia"                  => "one leg: upper unknown color flag, lower not seen; other leg: not seen"
}

// What a member says of each position, which may be nothing at all.
data Mentions { views: [ViewChoice?; 4], first: u8, is_reversed: Bool, is_place_last: Bool }

test "positions may come in any order, and one that's left out is unseen" (mentions: Mentions) {
  var clauses = List<Text>()
  for step in 0..4 {
    at = (Int(mentions.first) + step) % 4
    words = wording.of_view((mentions.views[at] else continue).view())
    place = ["upper left", "lower left", "upper right", "lower right"][at]
    clauses.push(if mentions.is_place_last { "{words} on the {place}" } else { "{place}: {words}" })
  }

  if mentions.is_reversed { clauses.reverse() }
  if clauses.is_empty() { return }

  views = mentions.views.map(choice => choice?.view() else :unseen)
  expect read(clauses.join("; ")) == :sided(Legs {
    left: :halves(Halves { upper: views[0], lower: views[1] }),
    right: :halves(Halves { upper: views[2], lower: views[3] }),
  })
}

test "a record's words read back as the same record" (sample: Sample) {
  expect read(wording.of_sighting(sample.sighting())) == sample.sighting()
}

test refusal {
  "upper: left flag, right none"         => "ambiguous at 'upper'"
  "R on left, bare tibia and M on right" => "no_leg at 'bare'"
  " . "                                  => "empty at ' . '"
  "left: red; right:"                    => "expected_bands at ''"
  "left: ; right: red"                   => "expected_bands at ';'"
  "left: no flag"                        => "unknown_word at 'no'"
  "left: red and blue"                   => "no_leg at 'blue'"
  "red, blue on the left"                => "no_leg at 'red'"
  "left: red above, blue below"          => "expected_bands at ','"
  "left: red upper right: blue"          => "unexpected at 'right'"
  "left: red; L: blue"                   => "described_twice at 'L'"
  "left: none; LL: blue"                 => "described_twice at 'left'"
  "left: red; one leg: blue"             => "mixed_sides at 'one leg'"
  "red on the left?"                     => "unexpected at '?'"
}

test "an unknown word is blamed before a leg that's described twice, and that before a blank" {
  expect read("left: red; left: blue; right: faded") fails Unreadable {
    reason: :unknown_word,
    start: 30,
    end: 35,
  }

  expect read("left - red; left - blue; right -") fails Unreadable {
    reason: :described_twice,
    start: 12,
    end: 16,
  }
}

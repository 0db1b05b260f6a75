import ./sighting { Halves, Legs, UnsidedLegs }

test of_band {
  Band {} => "unknown color"
  Band { colors: [:blue, :dark_green], is_guess: true } => "blue or dark green (unsure)"
  Band { colors: [:red], shape: :flag, lettering: :plain } => "plain red flag"
  Band { colors: [:red], lettering: :unread, inks: [:white] } => "red with white lettering not read"
  Band { colors: [:red], lettering: :reads(["A3", "A8"]) } => `red with lettering "A3" or "A8"`
}

test "unseen and bare positions are worded apart" {
  legs = Legs { left: :halves(Halves { lower: :bare }), right: :halves(Halves {}) }
  expect of_sighting(:sided(legs))
    == "left leg: upper not seen, lower no bands; right leg: not seen"
}

test "a side or a height that wasn't given isn't named" {
  stack = Stack { bands: [Band { colors: [:red] }, Band { colors: [:metal] }], may_have_more: true }
  legs = UnsidedLegs { one: :heights_unknown(stack), other: :halves(Halves {}) }
  expect of_sighting(:sides_unknown(legs))
    == "one leg: at least red over metal; other leg: not seen"
}

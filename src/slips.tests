import ./description
import ./tables

const band_rows = "band M metal; band Rf red flag; band W white; band R red; band G green; "
  + "band D dark-green; band Y yellow lettered @# in black; band Y yellow lettered ## in red; "
  + "group c R W; group any Y D G R W Rf M"

// `layouts` has "; " between them.
fn slips_in(layouts: Str, text: Str) -> List<Slip> {
  rows =
    "study S; {band_rows}; write \{L}:\{R}; bare -; layout " + layouts.replace("; ", "; layout ")
  target = tables.read(rows.replace("; ", "\n"))[0]
  seen = description.read(text)
  expect scheme.fitting_sides(seen, target.layouts).is_empty()
  find(seen, target)
}

fn words_for(layouts: Str, text: Str) -> Text {
  slips_in(layouts, text).map(slip => slip.words).join("; ")
}

test "the legs, or the halves of one, may be swapped" {
  expect words_for("LL: R LR: M", "left: metal") == "left and right may be swapped"
  expect words_for("LL: R LR: M", "UR: metal") == "right leg may have upper and lower swapped"
  expect words_for("LL: R LR: M", "one leg: red; other leg: upper metal")
    == "other leg may have upper and lower swapped"
  expect words_for("LL: M UR: M", "UL: metal")
    == "left leg may have upper and lower swapped; left and right may be swapped"
}

test "slips are never combined" {
  expect words_for("LL: R LR: M", each("UL: metal", "UL: red; UR: metal")) == ""
}

test "a record with no bands has no slips" {
  expect words_for("LL: M", each("left: none", "LL: none")) == ""
}

test "swapped halves are placed on their leg, and swapped legs nowhere" {
  expect slips_in("LL: M UR: M", "UL: metal").map(slip => (slip.kind, slip.place))
    == [(:heights, Place { leg: :left, extent: :whole }), (:sides, none)]
}

test "a band may be missing anywhere in a list, which is said once" {
  expect words_for("LL: R M W", each("LL: MW", "LL: RW", "LL: RM"))
    == "lower left may be missing a band"
  expect words_for("LL: c c; LL: c M", "LL: red") == "lower left may be missing a band"
  expect words_for("UL: M LL: R W", "left: MW") == "left leg may be missing a band"
  expect words_for("LL: R W", "one leg: lower red") == "one leg lower may be missing a band"
  expect words_for("LL: R M W", "LL: red") == ""
}

test "a band may be missing from a bare half" {
  expect words_for("LL: R UR: M; LL: R LR: M", "left: red; right: none")
    == "upper right may be missing a band; lower right may be missing a band"
  expect words_for("LL: R UR: M LR: M", "left: red; right: none") == ""
}

test "only neighbors in one list may be swapped" {
  expect words_for("LL: R M W", "LL: RWM") == "lower left bands 2 and 3 may be swapped"
  expect words_for("LL: R [M] W", "LL: WR") == "lower left bands 1 and 2 may be swapped"
  expect words_for("LL: R M", "LL: metal over pink?")
    == "lower left may be missing a band; lower left bands 1 and 2 may be swapped"
  expect words_for("LL: R M W", "LL: WMR") == ""
  expect words_for("UL: R M LL: W", "left: RWM") == "left leg bands 2 and 3 may be swapped"
  expect words_for("UL: R M LL: W", "UL: RW; LL: M") == ""
}

import ./description
import ./helpers { table_of }
import ./tables

const band_rows = "band M metal; band Rf red flag; band W white; band R red; band G green; "
  + "band D dark-green; band Y yellow lettered @# in black; band Y yellow lettered ## in red; "
  + "group c R W; group any Y D G R W Rf M"

// `layouts` has "; " between them.
fn slips_in(layouts: Str, text: Str) -> List<Slip> {
  rows = "{band_rows}; write \{L}:\{R}; bare -; layout " + layouts.replace("; ", "; layout ")
  target = tables.read(table_of(rows))[0]
  seen = description.read(text)
  expect scheme.fitting_sides(seen, target.layouts).is_empty()
  find(seen, target)
}

fn words_for(layouts: Str, text: Str) -> Text {
  slips_in(layouts, text).map(slip => slip.words).join("; ")
}

test "the legs, or the halves of one, may be swapped" {
  expect words_for("LL: R LR: M", "left: metal") == "left and right may be swapped"
  expect words_for("LL: R LR: M", "UR: metal") == "right leg may have upper and lower swapped"
  expect words_for("LL: R LR: M", "one leg: red; other leg: upper metal")
    == "other leg may have upper and lower swapped"
  expect words_for("LL: M UR: M", "UL: metal")
    == "left leg may have upper and lower swapped; left and right may be swapped"
}

test "slips are never combined" {
  expect words_for("LL: R LR: M", each("UL: metal", "UL: red; UR: metal")) == ""
}

test "a record with no bands has no slips" {
  expect words_for("LL: M", each("left: none", "LL: none")) == ""
}

test "swapped halves are placed on their leg, and swapped legs nowhere" {
  expect slips_in("LL: M UR: M", "UL: metal").map(slip => (slip.kind, slip.place))
    == [(:heights, Place { leg: :left, extent: :whole }), (:sides, none)]
}

test "a band may be missing anywhere in a list, which is said once" {
  expect words_for("LL: R M W", each("LL: MW", "LL: RW", "LL: RM"))
    == "lower left may be missing a band"
  expect words_for("LL: c c; LL: c M", "LL: red") == "lower left may be missing a band"
  expect words_for("UL: M LL: R W", "left: MW")
    == "left leg may be missing a band; left leg band 1 may be red"
  expect words_for("LL: R W", "one leg: lower red") == "one leg lower may be missing a band"
  expect words_for("LL: R M W", "LL: red") == ""
}

test "a band may be missing from a bare half" {
  expect words_for("LL: R UR: M; LL: R LR: M", "left: red; right: none")
    == "upper right may be missing a band; lower right may be missing a band"
  expect words_for("LL: R UR: M LR: M", "left: red; right: none") == ""
}

test "only neighbors in one list may be swapped" {
  expect words_for("LL: R M W", "LL: RWM") == "lower left bands 2 and 3 may be swapped"
  expect words_for("LL: R [M] W", "LL: WR") == "lower left bands 1 and 2 may be swapped"
  expect words_for("LL: R M", "LL: metal over pink?")
    == "lower left may be missing a band; lower left band 1 may be red; "
      + "lower left bands 1 and 2 may be swapped"
  expect words_for("LL: R M W", "LL: WMR") == ""
  expect words_for("UL: R M LL: W", "left: RWM") == "left leg bands 2 and 3 may be swapped"
  expect words_for("UL: R M LL: W", "UL: RW; LL: M") == ""
}

test "a color slip names each color once, in the table's order" {
  expect words_for("LL: M any", "LL: metal over pink")
    == "lower left band 2 may be metal or red or white or green or dark green or yellow"
  expect words_for("LL: M R; LL: M W", "LL: metal over pink")
    == "lower left band 2 may be white or red"
  expect words_for("LL: M R LR: M W", "metal over pink") == "one leg band 2 may be white or red"
}

test "a color slip keeps the band's shape and lettering" {
  expect words_for("LL: M any", "LL: metal over pink flag") == "lower left band 2 may be red"
  expect words_for("LL: M any", "LL: metal over pink A1")
    == "lower left band 2 may be metal or yellow"
  expect words_for("LL: M Y", "LL: metal over pink with red letters A1") == ""
}

test "a color slip names only the bands that could be at that spot" {
  expect words_for("LL: M D; LL: R G", "LL: metal over pink")
    == "lower left band 2 may be dark green"
}

test "a record's only band keeps its color, unless some of its lettering was read" {
  expect words_for(
    "LL: Y",
    each("LL: pink", "LL: pink, unreadable", `LL: pink "??"`, `LL: pink "*"`),
  ) == ""
  expect words_for("LL: Y", each("LL: pink ?1", "LL: pink; LR: red?"))
    == "lower left band 1 may be yellow"
}

test "a lettering slip covers the reading, its color and whether there was any" {
  band = each("yellow AA", "yellow with red letters A1", "plain yellow")
  expect words_for("LL: Y", "LL: {band}") == "lower left band 1 may have other lettering"
}

test "a lettering slip neither takes lettering away nor changes the band's color" {
  expect words_for("LL: R", "LL: red A1") == ""
  expect words_for("LL: Y", "LL: red AA") == ""
}

test "slips go by kind, then by leg, and then from the top down" {
  layouts = "LL: R W LR: W; LL: W R LR: R; LL: R R LR: R; LL: W W LR: R; LL: R W LR: R R"
  expect slips_in(layouts, "LL: RW; LR: red")
      .map(slip => (slip.kind, slip.place?.leg, slip.band_number))
    == [
      (:missing, :right, none),
      (:color, :left, 1),
      (:color, :left, 2),
      (:color, :right, 1),
      (:order, :left, 1),
    ]
}

// Reports, as a caller gets them. How descriptions and tables are read is tested in src/.

import ./src/helpers { names_for, sample_tables, table_of, written }

// `rows` are those of one study, with "; " between them.
fn report_in(rows: Str, text: Str) -> Report { Studies.read(table_of(rows)).report(text) }

fn match_in(rows: Str, text: Str) -> Rewriting { report_in(rows, text).matches[0] }

fn near_miss_in(rows: Str, text: Str) -> Text { report_in(rows, text).near_misses[0].written.text }

// ---- Which studies fit ----

test names_for {
  "both legs hidden"                     => "Plovers Sparrows Godwits Gulls"
  "right: at least metal"                => "Plovers Sparrows Godwits Gulls"
  "left: red over blue"                  => "Plovers Sparrows Godwits"
  "LL: red over blue"                    => "Plovers Sparrows"
  "LL: red over blue; UL: none"          => "Sparrows"
  "LL: red over blue; UL: no bands seen" => "Plovers Sparrows"
  "LL: red over white"                   => "Sparrows"
  "LL: red over white or yellow"         => "Plovers Sparrows"
  "white with black letters A12"         => "Gulls"
  "white 123"                            => ""
  "no bands on both legs"                => ""
}

// ---- A sighting in full ----

test "a sighting with no doubts needs no words" {
  expect written("Plovers", "UL metal, LL red/pale blue, UR Gf A12, LR black") == "X,Rb:Gf(A12),L"
  expect written("Sparrows", "-,RW:-,GM") == "r/w - g/m"
  expect written("Godwits", "RW,-:Y,M") == "R: Y//M, L: RW//"
  expect written("Gulls", "left: white A12; right: metal") == "L W[A12]; R M"
}

test "a sample study's bird that was seen in full still has no words" {
  expect written("Plovers", "UL: metal, LL: red/yellow, UR: green flag A12, LR: black")
    == "X,RY:Gf(A12),L"
}

// ---- What wasn't seen ----

test "an unseen leg gets the study's sign for that, or else words" {
  expect written("Plovers", "LL: red over yellow") == "?,RY:?,?"
  expect written("Gulls", "left: metal") == "L M; R NS"
  expect written("Sparrows", "LL: RY") == "r/y - ? (lower right: not seen)"
  expect written("Godwits", "RY,-:?")
    == "R: #//#, L: RY// (upper right: not seen; lower right: not seen)"
}

test "a leg that was half seen isn't bare in a notation that has no heights" {
  expect written("Gulls", "UL: none") == "L NS; R NS (left leg: upper no bands, lower not seen)"
  expect written("Gulls", "LL: white")
    == "L W; R NS (left leg: upper not seen, lower white, lettering not given)"
}

test "a field for a whole leg doesn't pass off half a leg as all of it" {
  rows = `band R red; band Of orange flag; layout UL: [Of] LL: R; write {L}; bare -`
  expect match_in(rows, "left: red").text == "R (left leg: may have bands that weren't seen)"
  expect match_in(rows, "left: orange flag over red").text == "OfR"
}

// ---- Doubts ----

test "a doubt is written in the notation if it can be, and otherwise in words" {
  expect written("Sparrows", "LL: blue or green over red?; LR: M") == "(b|g)/r? - m"
  expect written("Sparrows", "left: red/blue or green; right: metal").starts_with("r/(b|g) - m (")
  expect written("Plovers", "LL: blue or green over red")
    == "?,?R:?,? (lower left: blue or green over red, shade not given)"
  expect written("Gulls", "L white A13 or A18, R metal")
    == `L W[?]; R M (left leg: white with lettering "A13" or "A18")`
}

test "a guess that the study never uses in that position has no code, and is given in words" {
  expect written("Plovers", "UL: red?") == "?,?:?,? (upper left: red (unsure))"
}

test "bands that would spell the sign for no bands, or for unseen, are given in words" {
  rows = `band R red; band W white lettered; layout LL: [R] [W]; write {LL}; `
  expect match_in(rows + "bare ??", "LL: something/something").text
    == "? (lower left: unknown color over unknown color)"
  expect match_in(rows + "bare R!; unsure *!", "LL: red?").text == "? (lower left: red (unsure))"
  expect match_in(rows + "bare W0; lettering *", "LL: white 0").text
    == `? (lower left: white with lettering "0")`
  expect match_in(rows + "bare -; unseen W0; lettering *", "LL: white 0").text
    == `? (lower left: white with lettering "0")`
  expect match_in(rows + "bare W0; lettering *", "LL: white 1").text == "W1"
}

// ---- Sides and heights that are inferred ----

test "a height or a side is only inferred if the scheme leaves no choice, and never silently" {
  expect written("Sparrows", "RW:M") == "r/w - m (heights inferred from the study's scheme)"
  expect written("Sparrows", "one leg: lower M; other leg: lower RW")
    == "r/w - m (left and right inferred from the study's scheme)"
  expect written("Godwits", "left: RW")
    == "R: #//#, L: #//# (left leg: red over white, heights not given; "
      + "upper right: not seen; lower right: not seen)"
  expect written("Godwits", "RW:M,-")
    == "R: M//, L: R//W (heights inferred from the study's scheme)"
  expect written("Gulls", "metal")
    == "L ?; R ? (one leg: metal; other leg: not seen; left and right not given)"
}

test "a height that's inferred on one leg doesn't silence a doubt about the other" {
  // The first layout fits only if the red band wasn't there, so it has no say in that band's
  // height.
  rows = `band R red; band W white; write {L}:{LR}; bare -; layout UL: W LL: R LR: R R; layout UL: W LR: R`
  expect match_in(rows, "left: white; right: red?").notes
    .has("left leg: may have bands that weren't seen")
}

// ---- A half that has no field ----

test "a band in a position that the notation leaves out is given in words" {
  expect written("Sparrows", "UL: flag?; LL: RW; LR: M")
    == "r/w - m (upper left: unknown color flag (unsure))"
}

const knots = """
  study Knots
    band L light-green lettered @## in black
    band R red
    band M metal
    layout LL: L  UR: [M]  LR: R
    write \{LL}:\{LR}
    bare -
    lettering (*)
  """

fn knot_match(text: Str) -> Text { Studies.read(knots).report(text).matches[0].text }

test knot_match {
  "LL: lime A12; LR: red"           => "L(A12):R (upper right: not seen)"
  "LL: lime A12; UR: none; LR: red" => "L(A12):R (upper right: no bands)"
  "left: lime A12; right: red"      => "L(A12):R (upper right: not seen; heights inferred from the study's scheme)"
}

test "a match says what wasn't seen before it says what was inferred" {
  expect knot_match("one leg: lime A12; other leg: red")
    == "L(A12):R (upper right: not seen; left and right inferred from the study's scheme; "
      + "heights inferred from the study's scheme)"
}

test "a near miss has words for an unseen half that the study bands but doesn't write" {
  expect Studies.read(knots).report("LL: lime A12; LR: none").near_misses[0].written.text
    == "L(A12):- (upper right: not seen; near miss: lower right may be missing a band, "
      + "or right leg may have upper and lower swapped)"
}

test "a half with no field keeps its words beside an unseen sign or an omitted part" {
  studies = Studies.read(knots + "\nunseen NS\nomit :\{LR}")
  expect studies.report("LL: lime A12").matches[0].text == "L(A12):NS (upper right: not seen)"
  expect studies.report("LL: lime A12; LR: none").near_misses[0].written.text
    == "L(A12) (upper right: not seen; near miss: lower right may be missing a band, "
      + "or right leg may have upper and lower swapped)"
}

// ---- Two birds with one notation ----

const gray_rows = "band G green; band Y yellow; band GY gray; band M metal; group c G Y GY; "
  + `layout LL: c [c] LR: M; write {LL}:{LR}; bare -`

test "a code that spells two others gets words, and so do they" {
  bands = each("gray", "green over yellow")
  found = match_in(gray_rows, "lower left: {bands}; lower right: metal")
  expect found.notation == "GY:M"
  expect found.notes.has("lower left: {bands}")
}

test "fields that touch get words if a band could be in either" {
  rows = "band R red; band W white; band M metal; group c R W; "
    + `layout LL: c [c] LR: [c] M; write {LL}{LR}; bare -`
  (left, right) = each(("red", "white over metal"), ("red over white", "metal"))
  expect match_in(rows, "lower left: {left}; lower right: {right}").text
    == "RWM (lower left: {left}; lower right: {right})"
}

test "a bird that was partly seen, or is in doubt, also gets words if its notation is another's" {
  expect match_in(gray_rows + "; unseen U", "LL: gray").text
    == "GY:U (lower left: gray; lower right: not seen)"

  rows = `band M metal; band R red; layout LL: M [R]; write {LL}; bare -; unsure (*); lettering (*)`
  expect match_in(rows, "LL: metal 'R'").text == `M(R) (lower left: metal with lettering "R")`
  expect match_in(rows, "LL: metal over red?").text == "M(R) (lower left: metal over red (unsure))"
}

test "a notation that splits in one way needs no words, whatever the study's other codes" {
  expect match_in(gray_rows, "LL: yellow over green; LR: metal").text == "YG:M"
}

test "what a notation leaves out is given in words if it tells two birds apart" {
  rows = "band R red; band W white lettered in black; band W white lettered in red; "
    + "layout UL: [R] LL: [R] [W]; bare -; lettering (*)"
  whole = rows + `; write {L}`
  expect match_in(whole, "UL: red; LL: none").text == "R (left leg: upper red, lower no bands)"
  expect match_in(whole, "UL: red; LL: red").text == "RR"

  lower = rows + `; write {LL}`
  expect match_in(lower, "UL: none; LL: red").text == "R (upper left: no bands)"
  expect match_in(lower, "LL: white with red letters A1").text
    == `W(A1) (upper left: not seen; lower left: white with red lettering "A1")`
}

// ---- Near misses ----

// The name and the text of each near miss among the sample studies.
fn near_misses(text: Str) -> List<Text> {
  Studies.read(sample_tables)
    .report(text).near_misses
    .map(near => "{near.written.study_name}: {near.written.text}")
}

// The same, for a description that has no match.
fn only_near_misses(text: Str) -> List<Text> {
  expect names_for(text) == ""
  near_misses(text)
}

test "near misses are listed beside matches" {
  text = "upper left: red over white; lower right: metal"
  expect names_for(text) == "Godwits"
  expect written("Godwits", text)
    == "R: #//M, L: RW//# (lower left: not seen; upper right: not seen)"
  expect near_misses(text) == [
    "Valley Sparrows: ? - m (upper left: red over white; lower left: not seen; "
      + "near miss: left leg may have upper and lower swapped)",
  ]
}

test "a bird that has lost one band is a near miss, and one that has lost two isn't" {
  expect only_near_misses("UL: metal, LL: red, UR: green flag A12, LR: black")
    == ["Lakeshore Plovers: X,R:Gf(A12),L (near miss: lower left may be missing a band)"]
  expect only_near_misses("UL: metal, LL: red/yellow, UR: green flag A12, LR: none")
    == ["Lakeshore Plovers: X,RY:Gf(A12),- (near miss: lower right may be missing a band)"]
  expect only_near_misses("UL: metal, LL: red, UR: green flag A12, LR: none").is_empty()
}

test "a lone color, or no band at all, has no near misses" {
  expect only_near_misses(each("left: purple", "left: none; right: not seen")).is_empty()
  expect only_near_misses("lower left: purple A12") == [
    `Harbor Gulls: L ?[A12]; R NS (left leg: upper not seen, lower purple with lettering "A12"; `
      + "near miss: lower left band 1 may be metal or white)",
  ]
}

test "a near miss names every slip that works" {
  expect only_near_misses("left: white 2AB4; right: metal") == [
    `Harbor Gulls: L ?[2AB4]; R M (left leg: white with lettering "2AB4"; `
      + "near miss: left leg band 1 may be yellow, or left leg band 1 may have other lettering)",
  ]
}

test "a faded band's near misses are in the order of the tables, and keep the member's doubts" {
  text = "lower left: blue or green over pink"
  expect only_near_misses(text)[1]
    == "Valley Sparrows: (b|g)/? - ? (lower left: blue or green over pink; lower right: not seen; "
      + "near miss: lower left band 2 may be red or yellow or green or blue or white)"

  found = Studies.read(sample_tables).report(text).near_misses
  expect found.map(near => (near.written.study_name, near.written.notation))
    == [("Lakeshore Plovers", "?,??:?,?"), ("Valley Sparrows", "(b|g)/? - ?")]
  expect found[0].slips[0].words
    == "lower left band 2 may be red or yellow or dark green or dark blue or light blue or black"
  for near in found {
    expect near.slips.map(
      slip => (slip.kind, slip.place?.leg, slip.place?.extent, slip.band_number)
    ) == [(:color, :left, :lower, 2)]
  }
}

test "a slip's place has only the side and the height that the member gave" {
  expect only_near_misses("left: white over pink; right: green over metal") == [
    "Valley Sparrows: ? - ? (left leg: white over pink, heights not given; "
      + "right leg: green over metal, heights not given; "
      + "near miss: left leg band 2 may be red or yellow or green or blue or white)",
  ]
  expect only_near_misses("white over pink on one leg, green over metal on the other") == [
    "Valley Sparrows: ? - ? (one leg: white over pink; other leg: green over metal; "
      + "left and right not given; "
      + "near miss: one leg band 2 may be red or yellow or green or blue or white)",
  ]
}

// ---- A near miss says what I saw ----

test "a near miss gives the legs as the member did" {
  expect only_near_misses("lower left: green over metal; lower right: red over white") == [
    "Valley Sparrows: g/? - r/w (lower left: green over metal; "
      + "near miss: left and right may be swapped)",
  ]
}

test "a near miss keeps the member's order" {
  expect only_near_misses("lower left: red over white; lower right: metal over green")
    == ["Valley Sparrows: r/w - m/g (near miss: lower right bands 1 and 2 may be swapped)"]
}

const three_bands = "band R red; band W white; band M metal; bare -; unseen U; "

test "a near miss has no side or height inferred" {
  rows = three_bands + `layout LL: R LR: M; write {LL}:{LR}`
  expect near_miss_in(rows, "left: metal")
    == "?:U (left leg: metal, heights not given; near miss: left and right may be swapped)"
  expect near_miss_in(rows, "one leg: upper metal")
    == "?:? (one leg: upper metal, lower not seen; other leg: not seen; left and right not given; "
      + "near miss: one leg may have upper and lower swapped)"
}

test "a near miss's two legs get no sides even if they're alike" {
  expect near_miss_in(
    three_bands + `layout LL: R LR: M; write {L}:{R}`,
    "red on one leg, red on the other",
  )
    == "?:? (one leg: red; other leg: red; left and right not given; "
      + "near miss: one leg band 1 may be metal, or other leg band 1 may be metal)"
}

test "a near miss's whole leg may hide bands, if any layout bands both halves of either leg" {
  rows = three_bands + `write {L}:{R}; layout LL: R LR: M`
  expect near_miss_in(rows, "left: metal")
    == "?:U (left leg: metal; near miss: left and right may be swapped)"

  more_rows = rows + each("; layout UL: W LL: W", "; layout UR: W LR: [W]")
  expect near_miss_in(more_rows, "left: metal")
    == "?:U (left leg: metal; left leg: may have bands that weren't seen; "
      + "near miss: left and right may be swapped)"
  expect near_miss_in(more_rows, "left: at least metal")
    == "?:U (left leg: at least metal; near miss: left and right may be swapped)"
}

test "a field for a whole leg doesn't pass off swapped heights as the study's own" {
  expect near_miss_in(three_bands + `layout LL: R; write {L}`, "UL: red; LL: none")
    == "R (left leg: upper red, lower no bands; "
      + "near miss: left leg may have upper and lower swapped)"
}

test "a near miss gets words if its notation splits in two ways" {
  expect near_miss_in(three_bands + `layout LL: R R LR: R; write {LL}{LR}`, "LL: red; LR: red/red")
    == "RRR (lower left: red; lower right: red over red; near miss: left and right may be swapped)"
}

// ---- Parts that are left out ----

const tern_scheme = """
  study Terns
    band R red
    band W white
    band M metal
    band Gf green flag
    group color R W
    layout UL: [Gf]  LL: color color  UR: [M]  LR: [color]
  """

const tern_template = `write {UL},{LL}:{UR},{LR}`
const tern_rows: List<Text> = [tern_template, "bare -", `omit {UL},`, `omit {UR},`]

// `rows` begin at line 8.
fn terns(rows: [Text]) -> Studies { Studies.read(tern_scheme + "\n" + rows.join("\n")) }

fn tern_match(text: Str) -> Text { terns(tern_rows).report(text).matches[0].text }

test tern_match {
  "UL: none, LL: red/white, UR: none, LR: white"        => "RW:W"
  "UL: green flag, LL: red/white, UR: metal, LR: white" => "Gf,RW:M,W"
  "UL: green flag, LL: red/white, UR: none, LR: white"  => "Gf,RW:W"
  "UL: none, LL: white/red, UR: metal, LR: none"        => "WR:M,-"
}

test "omit rows may come before the template, and without them nothing is left out" {
  text = "UL: none, LL: red/white, UR: none, LR: white"
  expect terns(tern_rows[2..] + tern_rows[..2]).report(text).matches[0].text == "RW:W"
  expect terns(tern_rows[..2]).report(text).matches[0].text == "-,RW:-,W"
}

test "a doubt survives beside a part that's left out" {
  expect tern_match("UL: none, LL: red or white over white, UR: none, LR: red")
    == "?W:R (lower left: red or white over white)"
}

test "a part stays unless its position was seen to be bare" {
  expect tern_match("LL: red/white, UR: maybe none, LR: white")
    == "?,RW:?,W (upper left: not seen; upper right: possibly no bands)"
  expect tern_match("left: red/white; right: none")
    == "?,RW:- (upper left: not seen; heights inferred from the study's scheme)"
  expect tern_match("UL: red?; LL: red/white; right: none") == "?,RW:- (upper left: red (unsure))"
}

test "a whole leg's part is left out only if both halves are bare" {
  studies = terns([`write L {L}; R {R}`, "bare -", `omit "; R {R}"`])
  (upper, expected) = each(
    ("none", "L GfRW"),
    ("metal", "L GfRW; R M"),
    ("not seen", "L GfRW; R ? (right leg: upper not seen, lower no bands)"),
  )
  expect studies.report("UL: green flag, LL: red/white, UR: {upper}, LR: none").matches[0].text
    == expected
}

test "a near miss leaves out the same parts" {
  report = terns(tern_rows).report("UL: none, LL: red, UR: metal, LR: white")
  expect report.matches.is_empty()
  expect report.near_misses[0].written.text == "R:M,W (near miss: lower left may be missing a band)"
}

test "an omit row is refused unless it's a stretch of the template with one field" {
  part = each(",", `{UL},{LL}`, `{UL};`, `{L}`)
  expect terns([tern_template, "bare -", "omit {part}", `omit {UR},`]) fails BadTable {
    mistake: :bad_omit,
    line: 10,
  }
}

test "an omit row is refused if it overlaps an earlier one" {
  part = each(`,{LL}`, `{UL}`)
  expect terns(tern_rows + ["omit {part}"]) fails BadTable { mistake: :bad_omit, line: 12 }
}

const red_anywhere = "band R red; layout UL: [R] LL: [R] UR: [R] LR: [R]; bare -; unseen U; "

test "a notation gets words just when it doesn't show which part was left out" {
  rows = red_anywhere + `write {UL},{LL},{UR},{LR}; omit {UL},; omit {UR},`
  expect match_in(rows, "R,R:-,R").text
    == "R,R,R (upper left: red; lower left: red; upper right: no bands; lower right: red)"
  expect match_in(rows, "?,R:-,R").text
    == "U,R,R (upper left: not seen; lower left: red; upper right: no bands; lower right: red)"
  expect match_in(rows, "R,R:R,R").text == "R,R,R,R"
  expect match_in(rows, "-,R:-,R").text == "R,R"
  expect match_in(rows, "-,-:R,R").text == "-,R,R"
}

test "a stray space isn't enough to show which leg was left out" {
  rows = red_anywhere + `write {L} {R}; omit "{L} "; omit {R}`
  expect match_in(rows, "left: none").text == "U (left leg: no bands; right leg: not seen)"
  expect match_in(rows, "right: none").text == "U  (left leg: not seen; right leg: no bands)"
  expect match_in(rows, "R,R:R,R").text == "RR RR"
  expect match_in(rows, "-:-").text == ""
}

test "fields with spaces between them need no words if it's plain which were left out" {
  rows = red_anywhere + `write {UL} {LL} {UR} {LR}; omit "{UL} "; omit "{UR} "`
  expect match_in(rows, "-,R:-,R").text == "R R"
  expect match_in(rows, "R,R:R,R").text == "R R R R"
}

// ---- Long posts ----

test "a description may have 1,000 bytes, and no more" {
  studies = Studies.read(sample_tables)
  text = "left: red over blue; right: metal"
  expect studies.report(text + " ".repeat(967)) == studies.report(text)

  too_long = text + " ".repeat(968)
  expect studies.report(too_long) fails Unreadable { start: 1000, end: 1001, .. }
  expect read_sighting(too_long) fails Unreadable { start: 1000, end: 1001, .. }
}

test "a long post is refused for its length, whatever is in it" {
  expect read_sighting("x".repeat(1_000_000)) fails Unreadable { start: 1000, end: 1_000_000, .. }
}

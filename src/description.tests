import ./helpers { record_of, refusal, reworded }
import ./samples { Sample, ViewChoice }
import ./sighting { Band, Halves, Legs, Stack, View }
import ./wording

test "the same bird can be described in many ways" {
  text = each(
    "left: red over blue; right: metal",
    "L: red/blue, R: metal",
    "L red/blue R metal",
    "Right leg - metal\nLeft leg - red, blue",
    "left = blue under red, other leg metal",
    "It had red over blue on its left leg and a metal band on the right.",
  )
  expect reworded(text) == "left leg: red over blue; right leg: metal"
}

test "heights can be given in many ways" {
  text = each(
    "UL green flag LL R/W",
    "Left: green flag (upper), red/white (lower)",
    "lower left: red, white, upper left: Gf",
    "left: green flag above the knee, red above white below",
    "L above: Gf, below: RW",
    "Left leg:\n  tibia: green flag\n  tarsus: red over white",
  )
  expect reworded(text) == "left leg: upper green flag, lower red over white; right leg: not seen"
}

test "a leg that isn't said to be bare is unseen" {
  text = each(
    "left: red",
    "left red, right ?",
    "red on left, couldn't see the right leg",
    "left: red; no bands seen on the right",
    "left: red; right: I saw no ring",
    "I saw red on the left, but nothing on the right",
    "left: red, other leg tucked up",
  )
  expect reworded(text) == "left leg: red; right leg: not seen"
}

test "after \"could only see\", as after \"only saw\", \"nothing\" isn't bare" {
  lead = each("only saw", "could only see")
  expect reworded("I {lead} red on the left, nothing on the right")
    == "left leg: at least red; right leg: not seen"
}

test "a semicolon or a wrapped line doesn't end the reach of \"saw\"" {
  joint = each("; ", ",\n")
  expect reworded("I saw red on the left{joint}nothing on the right")
    == "left leg: red; right leg: not seen"
}

test "a line with a label of its own is out of the reach of \"saw\"" {
  expect reworded("I saw a bird\nleft: red\nright: none") == "left leg: red; right leg: no bands"
}

test "a dash that heads a line for each height doesn't make the leg bare" {
  heading = each("Left leg -", "Left:-", "Left leg:")
  expect reworded("{heading}\n upper: hidden") == "left leg: not seen; right leg: not seen"
  expect reworded("{heading}\n upper: none")
    == "left leg: upper no bands, lower not seen; right leg: not seen"
  expect reworded("{heading}\n upper: none\n lower: red")
    == "left leg: upper no bands, lower red; right leg: not seen"
}

test "a dash that may head the clauses after it is refused" {
  text = each(
    "lower legs - left red/blue, right metal",
    "Upper legs -\nleft: hidden\nright: hidden",
    "Left leg -\n\nupper: hidden",
    "Left leg -\nUL: hidden",
    "both legs -\nupper left: hidden",
  )
  expect read(text) fails Unreadable { reason: :ambiguous, .. }
}

test "a dash at the end of any other line means no bands" {
  expect reworded("left -\nupper right: red")
    == "left leg: no bands; right leg: upper red, lower not seen"
  expect reworded("upper left -\nlower: red")
    == "left leg: upper no bands, lower red; right leg: not seen"
  expect reworded("left -\nright: red") == "left leg: no bands; right leg: red"
  expect reworded("left -, upper hidden")
    == "left leg: upper not seen, lower no bands; right leg: not seen"
}

test "a line that was left blank is refused" {
  text = each(
    "Left leg - red over blue\nRight leg -",
    "Left leg -\nRight leg - red",
    "UL -\nLL - red/blue\nUR -\nLR - metal",
  )
  expect read(text) fails Unreadable { reason: :left_blank, .. }
}

test "a bare leg and a heading aren't lines that were left blank" {
  text = each(
    "Left leg - red over blue\nRight leg - none",
    "Left leg - red over blue\nRight leg - -",
    "Left leg - red over blue\nRight leg: -",
    "left: red over blue; right: -",
    "left: red over blue; right -",
  )
  expect reworded(text) == "left leg: red over blue; right leg: no bands"
  expect reworded("Left leg -\nlower - red over blue\nRight leg - metal")
    == "left leg: upper not seen, lower red over blue; right leg: metal"
}

test reworded {
  "L red R hidden"                     => "left leg: red; right leg: not seen"
  "right: red, other leg bare"         => "left leg: no bands; right leg: red"
  "left: red, lower hidden"            => "left leg: upper red, lower not seen; right leg: not seen"
  "I saw red on left, right bare"      => "left leg: red; right leg: no bands"
  "I saw red on left. Right: none"     => "left leg: red; right leg: no bands"
  "LL: none"                           => "left leg: upper not seen, lower no bands; right leg: not seen"
  "UL - LL red UR ? LR -"              => "left leg: upper no bands, lower red; right leg: upper not seen, lower no bands"
  "left: none; right: none?"           => "left leg: no bands; right leg: possibly no bands"
  "left: none, upper hidden"           => "left leg: upper not seen, lower no bands; right leg: not seen"
  "left: red, nothing above the knee"  => "left leg: upper no bands, lower red; right leg: not seen"
  "LL red, LR metal, upper legs bare"  => "left leg: upper no bands, lower red; right leg: upper no bands, lower metal"
  "red on both legs"                   => "left leg: red; right leg: red"
  "red on the left, rest hidden"       => "left leg: at least red; right leg: not seen"
  "blue or green over red"             => "one leg: blue or green over red; other leg: not seen"
  "red on one leg, metal on the other" => "one leg: red; other leg: metal"
  "flag on the tibia"                  => "one leg: upper unknown color flag, lower not seen; other leg: not seen"
}

test "the compact form is left:right, with the upper half first" {
  expect reworded("GY:?R") == "left leg: green over yellow; right leg: unknown color over red"
  expect reworded(each("-:?", " - : ?? ")) == "left leg: no bands; right leg: not seen"
  expect reworded("?,R:Gf(a1)M,-")
    == "left leg: upper not seen, lower red; "
      + `right leg: upper green flag with lettering "A1" over metal, lower no bands`
  expect reworded("W(?):-") == "left leg: white with lettering not read; right leg: no bands"
  expect reworded("R: M") == "left leg: not seen; right leg: metal"
}

test "a question mark after initials is refused in the compact form" {
  text = each("RW?:M", "R?W:M", "M,RW:Gf?,-", "GY:R?", "M:Gf(A1)?")
  expect refusal(text) == "unclear_doubt at '?'"
}

test "each way of writing it that the advice gives is read" {
  expect reworded("left: maybe RW").starts_with("left leg: red (unsure) over white (unsure);")
  expect reworded("left: RW over something")
    .starts_with("left leg: red over white over unknown color;")
}

test "any other question mark is read" {
  expect reworded("?W:M") == "left leg: unknown color over white; right leg: metal"
  expect reworded("RW:?") == "left leg: red over white; right leg: not seen"
  expect reworded("M,RW:Gf(A12?),R")
    == "left leg: upper metal, lower red over white; "
      + `right leg: upper green flag with lettering "A12?", lower red`
  expect reworded("left: RW?") == "left leg: red (unsure) over white (unsure); right leg: not seen"
  expect reworded("R: W?") == "left leg: not seen; right leg: white (unsure)"
}

test "a remark in brackets isn't lettering in the compact form" {
  text = each("RW(faded):M", "RW(unsure):M", "RW(R):M(L)", "M(upper):RW")
  expect read(text) fails Unreadable { .. }
}

test "after L for left, an R that could be the right leg isn't taken for red" {
  expect read(each("L metal, R flag", "L metal, R ?")) fails Unreadable { reason: :ambiguous, .. }
}

test "a band that could be on either leg isn't put on the last one named" {
  text = "red on the lower left, metal on the lower right, and a green flag above the knee"
  expect read(text) fails Unreadable { reason: :no_leg, .. }
}

test refusal {
  "R:M"                                  => "ambiguous at 'R'"
  "RW:"                                  => "unexpected at ':'"
  "upper: left flag, right none"         => "ambiguous at 'upper'"
  "R on left, bare tibia and M on right" => "no_leg at 'bare'"
  " . "                                  => "empty at ' . '"
  "left: red; right:"                    => "expected_bands at ''"
  "left: ; right: red"                   => "expected_bands at ';'"
  "left: no flag"                        => "unknown_word at 'no'"
  "left: red and blue"                   => "no_leg at 'blue'"
  "red, blue on the left"                => "no_leg at 'red'"
  "left: red above, blue below"          => "expected_bands at ','"
  "left: red upper right: blue"          => "unexpected at 'right'"
  "left: red; L: blue"                   => "described_twice at 'L'"
  "left: none; LL: blue"                 => "described_twice at 'left'"
  "left: red; one leg: blue"             => "mixed_sides at 'one leg'"
  "left - red; upper right -"            => "left_blank at 'upper right -'"
  "red on the left?"                     => "unexpected at '?'"
}

test "bands aren't given the height where more of them may be" {
  text =
    each("left: red over blue, maybe more above the knee", "left: red; rest hidden on the tibia")
  expect read(text) fails Unreadable { reason: :ambiguous, .. }
}

test "a record's words read back as the same record" (sample: Sample) {
  expect read(wording.of_sighting(sample.sighting())) == sample.sighting()
}

// **Unseen isn't bare.**
test "no way of saying that a leg was out of sight makes it bare" {
  phrase = each(
    "unseen",
    "not seen",
    "wasn't seen",
    "not visible",
    "unknown",
    "hidden",
    "obscured",
    "tucked",
    "tucked up",
    "in water",
    "underwater",
    "didn't see",
    "did not see",
    "couldn't see",
    "could not see",
    "can't see",
    "none seen",
    "nothing seen",
    "no bands seen",
    "no rings seen",
    "none visible",
    "nothing visible",
    "no bands visible",
    "no rings visible",
    "couldn't see any bands",
    "saw no bands",
  )
  text = each("left: red; right: {phrase}", "red on the left, {phrase} on the right")
  expect reworded(text) == "left leg: red; right leg: not seen"
}

// What a member says of each position, which may be nothing at all.
data Mentions { views: [ViewChoice?; 4], first: u8, is_reversed: Bool, is_place_last: Bool }

test "positions may come in any order, and one that's left out is unseen" (mentions: Mentions) {
  var clauses = List<Text>()
  for step in 0..4 {
    at = (Int(mentions.first) + step) % 4
    words = wording.of_view((mentions.views[at] else continue).view())
    place = ["upper left", "lower left", "upper right", "lower right"][at]
    clauses.push(if mentions.is_place_last { "{words} on the {place}" } else { "{place}: {words}" })
  }

  if mentions.is_reversed { clauses.reverse() }
  if clauses.is_empty() { return }

  views = mentions.views.map(choice => choice?.view() else :unseen)
  expect read(clauses.join("; ")) == :sided(Legs {
    left: :halves(Halves { upper: views[0], lower: views[1] }),
    right: :halves(Halves { upper: views[2], lower: views[3] }),
  })
}

// **Unseen isn't bare.**
test "a heading adds nothing to what's under it" {
  (heading, label, place) = each(
    ("Left leg", "upper", "upper left"),
    ("Left leg", "below the knee", "lower left"),
    ("Left leg", "UL", "upper left"),
    ("Right", "lower right", "lower right"),
    ("Both legs", "upper", "upper legs"),
    ("Both legs", "upper left", "upper left"),
    ("Both legs", "right", "right"),
    ("Upper legs", "left", "upper left"),
    ("Below the knees", "right leg", "lower right"),
    ("Lower legs", "LL", "lower left"),
  )
  sign = each("", ":", " -", ":-", " –", "—")
  gap = each(" ", "\n", "\n\n", "\r\n\r\n  ", ". ")
  view = each("hidden", "none", "red over blue")
  line = each("{label}: {view}", "{label} - {view}", "{label} {view}", "{view} on the {label}")

  if record_of(heading + sign + gap + line) is some(seen) {
    expect wording.of_sighting(seen) == reworded("{place}: {view}")
  }
}

type Answer = blank | none_there | hidden | red

// **Unseen isn't bare.**
test "a form that's partly filled in is read as it is, or refused at a blank" (
  answers: [Answer; 4],
) {
  labels: List<Text> = each(
    ["Left leg", "Right leg"],
    ["right", "other leg"],
    ["UL", "LL", "UR", "LR"],
    ["upper legs", "lower left", "right tarsus"],
    ["Left leg:\nupper", "lower", "Right leg -\nupper", "lower"],
  )
  sign = each(" -", "-", " – ", "—")
  gap = each("\n", "\r\n", "; ", ", ")

  var lines = List<Text>(), filled_in = List<Text>()
  for at, label in labels {
    answer = ["", " none", " hidden", " red"][Int(answers[at])]
    lines.push(label + sign + answer)
    filled_in.push(label + ":" + if answer.is_empty() { " not seen" } else { answer })
  }

  // With nothing filled in, the dashes may all mean "no bands".
  used = answers[..labels.size]
  if used.all(answer => answer is :blank) { return }

  text = lines.join(gap)
  seen = read(text) catch e {
    at = used.find(:blank) else panic("a form with no blanks was refused")
    expect lines[..at].join(gap).size <= e.start < e.end <= lines[..at + 1].join(gap).size
    return
  }

  expect seen == read(filled_in.join(gap))
}

// **Unseen isn't bare.**
test "a heading with nothing under it isn't bare" {
  sign = each(" -", ":-", "—")
  parts: List<Text> = ["Left leg{sign}\nupper: red\nlower: blue", "Right leg{sign}"]
  expect read(each(parts, parts.reversed()).join("\n")) fails Unreadable { .. }
}

// **Unseen isn't bare.**
test "seeing nothing isn't bare, however the sentence is joined and wrapped" {
  lead = each("I saw", "Only saw", "could only see")
  nothing = each("nothing", "none", "no bands", "no ring")
  second = each("{nothing} on the right", "on the right {nothing}", "{nothing} on the other leg")
  joint = each(",", ";", " and", ", but", "\n") + each(" ", "\n", "\r\n") + each("", "and ")

  seen = read("{lead} red on the left{joint}{second}")
  expect wording.of_sighting(seen).ends_with("red; right leg: not seen")
}

// **Ruled out by evidence.**
test "a remark on the rest of the leg never moves the bands that were seen" {
  seen = each("left: red", "left: at least red", "red on the left", "right: none; red", "LL: red")
  remark = each("maybe more", "possibly more", "partly hidden", "rest hidden", "rest not seen")
  place = each("above the knee", "on the tibia", "(upper)", "on the upper left", "left tibia", "UL")

  text = seen + each(", ", "; ", " and ", " ") + "{remark} {place}"
  words = record_of(text).map(wording.of_sighting) else "refused"
  expect not words.contains("upper at least red")
}

test "a partial view may still have a height, or come before another position" {
  expect reworded(each("left: at least red on the tibia", "left: red on the tibia, maybe more"))
    == "left leg: upper at least red, lower not seen; right leg: not seen"
  expect reworded("UL red maybe more LL blue")
    == "left leg: upper at least red, lower blue; right leg: not seen"
  expect reworded("red, maybe more on the left") == "left leg: at least red; right leg: not seen"
}

type Letter = u8 where 'a' <= it <= 'z'
type Word = List<Letter> where 1 <= it.size <= 8

test "the compact form finds lettering only where a description in words does" (word: Word) {
  drawn = word.map(letter => "{Char(letter)}").join("")
  spelling = each(drawn, drawn.first_bytes(1), "l", "r", "ul", "lr", "upper", "left", "unsure")
  inside = each("{spelling}", spelling.upper_ascii(), spelling.upper_ascii() + "12")

  in_words = record_of("left: red over white ({inside}); right: metal")
  has_lettering = in_words is some(seen) and wording.of_sighting(seen).contains("lettering")
  expect record_of("RW({inside}):M") == if has_lettering { in_words } else { none }
}

type CompactPart = Int where 0 <= it < 5
type CompactParts = List<CompactPart> where 1 <= it.size <= 4

// **Ruled out by evidence,** and **Doubt survives.**
test "the compact form never has a band where the words have a doubt" (parts: CompactParts) {
  pieces = parts.map(part => ["W", "Gf", "Gf(A?1)", "M(12?)", "?"][part])
  (before, after) = each(("", ":M"), ("M: ", ""), ("-,", ":?"), ("?W:", " ,-"))
  list = pieces.join("")

  // In words, a question mark after a band doubts it.
  first_band = pieces.find_where(piece => piece != "?") else return
  in_words = read("left: " + pieces.join("/"))
  doubt_at = pieces[first_band..].find("?")

  seen = read(before + list + after) catch e {
    at = before.size + pieces[..first_band + (doubt_at else panic("it has no doubt"))].join("").size
    expect e.start == at and e.end == at + 1
    return
  }

  expect doubt_at is none
  :sided(legs) = in_words else panic("it names a leg")
  expect wording.of_sighting(seen).contains(wording.of_stack(Stack { bands: legs.left.bands() }))
}

test "no capitals that could be a band's lettering are ever skipped" {
  (before, after) = each(
    ("left: white ", ""),
    ("left: Gf ", " over metal"),
    ("left: green flag, ", "; right: metal"),
    ("left: white code: ", "."),
    ("left: white? ", "/red"),
    ("LEFT: GREEN FLAG WITH ", ", RIGHT: METAL"),
    ("LL: W ", "\r\n"),
  )
  without = read(before + after)

  letters = "ABCDEFGHIJKLMNOPQRSTUVWXYZ".char_list().map(letter => "{letter}")
  var codes: List<Text> = [""]
  for _ in 0..3 {
    codes = codes.flat_map(code => letters.map(letter => code + letter))
    expect codes.filter(code => record_of(before + code + after) == without) == []
  }
}

test "a description in capitals may still have small words" {
  text = each(
    "IT HAD A RED LEG BAND ON THE LEFT LEG AND METAL ON THE RIGHT",
    "LEFT: RED ONLY, THE RIGHT HAS METAL",
    "A RED BAND WAS ON ITS LEFT, I SAW METAL ON THE RIGHT",
  )
  expect reworded(text) == "left leg: red; right leg: metal"
}

test "L and R never mean anything but what left and right would" {
  first = each("metal", "RW", "lower metal", "none")
  start = each("", "blue ", "W ", "maybe ", "plain ", "at least ", "something ", "upper ", "- ")
  end = each("", "?", "flag", "ring", "band", "A12", "code A12", "unreadable", "hidden", "none")
  second = start + end + each("", " over blue", " above the knee")
  joint = each(", ", "; ", " ", "\n")
  if (start + end).is_empty() { return }

  short = record_of("L {first}{joint}R {second}")
  expect short is none or short == record_of("left {first}{joint}right {second}")
}

// **Ruled out by evidence.**
test "a lettered band that's given as R is refused at the R, if that could be the right leg" {
  before = each("", "left: M, ", "left: none; ", "L metal ", "upper ", "LL: blue/", "I think ")
  ink = each("white", "pale blue", "light or dark green", "either black or white", "white?")
  lettering = each(
    "{ink} letters A12",
    "{ink} code",
    "with {ink} lettering not read",
    "with a {ink} code: 'a1'",
    "had {ink} text A12",
    "with {ink} A12",
  )
  after = each("", " over metal", " on the tibia")
  initial = each("R", "r")
  expect refusal("{before}{initial} {lettering}{after}") == "red_or_right at '{initial}'"
}

test "R is the right leg before a band that has a color of its own" {
  band = each("white", "pale blue", "white or yellow") + each(
    "",
    " A12",
    " unreadable",
    ", code A12",
    " with code A12",
    " flag code A12",
    " with black letters A12",
    " dark blue letters A12",
    " over yellow code A12",
  )
  before = each("", "L metal, ", "lower ")
  expect read("{before}R {band}") == read("{before}right {band}")
}

test "R is still red in a list, or where the legs are named in full" {
  expect reworded("L: W, R, right: metal") == "left leg: white over red; right leg: metal"
  expect reworded("L: R flag/R?") == "left leg: red flag over red (unsure); right leg: not seen"
  expect reworded("left: W, R flag") == "left leg: white over red flag; right leg: not seen"
}

// **Ruled out by evidence.**
test "a band with no leg of its own is only placed where one leg can be meant" {
  (known, open) = each(("lower", "upper"), ("upper", "lower"))
  (first, second) = each(("left", "right"), ("right", "left"))
  form = each("BAND on the HEIGHT SIDE", "HEIGHT SIDE: BAND", "SIDE HEIGHT: BAND")
  clauses = [(first, "red"), (second, "metal")].map(
    ((side, band)) => form.replace("BAND", band).replace("HEIGHT", known).replace("SIDE", side)
  )
  joint = each(", ", "; ", " and ", "\n")
  extra = each("green flag on the {open} leg", "{open}: green flag")
  expect read(clauses.join(joint) + joint + extra) fails Unreadable { reason: :no_leg, .. }

  // The other leg isn't mentioned, or has that height already, or the clause is under a label.
  start = each(
    clauses[1],
    "{open} {first}: none; " + clauses.join(joint),
    "{first}: hidden; " + clauses[1],
    "{clauses[0]}; {second} leg: {known} metal",
  )
  expect read(start + joint + extra) == read("{start}; {open} {second}: green flag")
}

test "\"I think\" goes no further than its sentence, or inside one, than its list" {
  expect reworded("I think red over blue on the left. Nothing on the right.")
    == "left leg: red (unsure) over blue (unsure); right leg: no bands"

  text = each(
    "left: I think red over blue; right: metal",
    "maybe red over blue on the left, metal on the right",
  )
  expect reworded(text) == "left leg: red (unsure) over blue (unsure); right leg: metal"
  expect reworded("UL: metal; I think red on the lower left, nothing on the right")
    == "left leg: upper metal, lower red (unsure); right leg: no bands"
}

fn in_doubt(view: View) -> View {
  match view {
    :unseen => :unseen
    :bare | :possibly_bare => :possibly_bare
    :banded(stack) =>
      :banded(Stack { ..stack, bands: stack.bands.map(band => Band { ..band, is_guess: true }) })
  }
}

// A position, which may begin a new sentence, which may begin with "I think".
data Statement { view: ViewChoice, is_place_last: Bool, begins_sentence: Bool, is_doubted: Bool }

// **Doubt survives.**
test "\"I think\" doubts all of the sentence that it begins" (statements: [Statement; 4]) {
  opener = each("I think ", "i  think ", " I THINK ")
  joint = each(", ", "; ", " and ")
  stop = each(". ", "!\n", ".\r\n\r\n")

  var text = "", is_doubted = false, views = List<View>()
  for at, statement in statements {
    if at == 0 or statement.begins_sentence {
      is_doubted = statement.is_doubted
      text += (if at > 0 { stop } else { "" }) + if is_doubted { opener } else { "" }
    } else {
      text += joint
    }

    view = statement.view.view()
    words = wording.of_view(view)
    place = ["upper left", "lower left", "upper right", "lower right"][at]
    text += if statement.is_place_last { "{words} on the {place}" } else { "{place}: {words}" }
    views.push(if is_doubted { in_doubt(view) } else { view })
  }

  expect read(text) == :sided(Legs {
    left: :halves(Halves { upper: views[0], lower: views[1] }),
    right: :halves(Halves { upper: views[2], lower: views[3] }),
  })
}

// **Doubt survives.**
test "an \"I think\" with nothing to doubt in its own sentence is never skipped" {
  tail = each("", ".", " it was.", ", right: none", "; metal on the right", "\nright: none")
  expect read("left: red. I think{tail}") fails Unreadable { .. }
}

test "a line with a label of its own ends the reach of \"I think\", and a wrapped one doesn't" {
  expect reworded("I think left: red\nright: -") == "left leg: red (unsure); right leg: no bands"
  expect reworded("left: red\nI think right: -") == "left leg: red; right leg: possibly no bands"
  expect reworded("I think ? on the left,\nnothing on the right")
    == "left leg: unknown color (unsure); right leg: possibly no bands"
}

// **Unseen isn't bare.**
test "what has no bands and is said of \"either\" place is recorded of both" {
  (place, height) = each(
    ("on either leg", ""),
    ("EITHER\u{a0}Leg", ""),
    ("above the knee on either leg", "upper"),
    ("above the knee on either", "upper"),
    ("on either leg below the joint", "lower"),
    ("either tibia", "upper"),
    ("on either tarsus", "lower"),
    ("either upper leg", "upper"),
    ("either lower leg", "lower"),
  )
  view =
    each("couldn't see", "hidden", "no bands seen", "no bands", "maybe none", "bare?", "?", "-")
  clause = each("{view} {place}", "{place} {view}", "{place}: {view}", "{place} - {view}")

  // Just before a height, these signs don't mean unseen or bare.
  if view is "?" | "-" and clause.starts_with("{view} above") { return }

  spelled_out = "{height} left: {view}; {height} right: {view}"
  expect read(clause) == read(spelled_out)
  if height.is_empty() { return }

  expect read("{height}: {view} on either leg") == read(spelled_out)

  legs = each("left: none; right: metal", "red on the right, nothing on the left", "L red R bare")
  joint = each(". ", ", but ", "\n")
  expected = read("{legs}. {spelled_out}")
  expect read(legs + joint + clause) == expected

  // A dash that may head the clauses after it is refused.
  if not clause.ends_with("-") { expect read(clause + joint + legs) == expected }
}

// **Unseen isn't bare.**
test "an \"either leg\" that's cut off from what wasn't seen is never skipped" {
  text = "Left leg: none. " + each(
    "Right leg: metal. Couldn't see above the knee, on either leg",
    "Right leg: metal. Couldn't see above the knee\non either leg",
    "Right leg: metal. On either leg, I couldn't see above the knee",
    "Right leg: metal, rest hidden on either leg",
    "Metal on the right; rest not seen on either leg",
    "Upper right: couldn't see either tibia",
  )
  expect refusal(text).ends_with(" at 'either'")
}

test "\"either\" adds nothing to what's said of a band" {
  band = each("metal", "RW?", "white, code A12", "flag, unreadable", "red, maybe more", "red/?")
  text = each(
    "{band} on EITHER leg",
    "{band}, on EITHER leg",
    "on EITHER leg {band}",
    "EITHER tibia: {band}",
    "lower left: none; {band} on EITHER tibia",
    "left: {band} on EITHER leg; right: hidden",
  )
  expect record_of(text.replace("EITHER", "either")) == record_of(text.replace("EITHER", "the"))
}

// **Unseen isn't bare.**
test "an \"either\" that means \"too\" says nothing of the other leg" {
  text = "LL: none. " + each(
    "No bands on the tibia either.",
    "No bands either on the tibia",
    "Nothing either above the knee",
  )
  expect reworded(text) == "left leg: no bands; right leg: not seen"
}

// **Unseen isn't bare.**
test "a height that may cover a second leg is refused, unless it makes no difference" {
  (height, other_height) = each(
    ("Below the knee", "upper"),
    ("above joint", "lower"),
    ("On the tarsus", "upper"),
    ("tibia", "lower"),
    ("on the lower leg", "upper"),
    ("upper on", "lower"),
  )
  (first, second) =
    each(("the right leg", "the left"), ("L", "R"), ("left", "other"), ("one leg", "the other"))
  before = each("", "I think ", "{first} {other_height} none; ", "{other_height} legs hidden. ")
  verb = each(" had", ":")
  start = "{before}{height} {first}{verb} {each("metal", "none")}"
  end = "{second}{verb} {each("no bands", "red over blue", "hidden")}"
  text = start + each(" and ", "; ", " ") + end

  alone = read("{start}. {end}")
  if alone == read("{start}; {height} {end}") {
    expect read(text) == alone
  } else {
    expect refusal(text).split('\'').get(1) is some(words) and height.contains(words)
  }
}

// **Unseen isn't bare.**
test "a height may cover a second leg from further off, or where the first isn't named again" {
  text = each(
    "Below the knee the right had metal, upper right hidden, and the left had no bands",
    "Below the knee the right had metal,\nand maybe no bands on the left",
    "The right tibia was hidden. Below the knee it had metal and the left had no bands",
  )
  expect refusal(text).ends_with(" at 'Below the knee'")
}

test "a height that's part of one place's name, or is under one leg's, covers no other" {
  first = each(
    "lower right: metal",
    "On the lower right leg it had metal",
    "lower R metal",
    "right tarsus: metal",
    "metal on the right below the knee",
    "right: above the knee hidden, below the knee metal",
    "Right leg:\nupper: hidden\ntarsus: metal",
    "Right: upper hidden. Lower metal",
  )
  expect reworded(first + each("; left: none", " and the left had no bands", "\nleft none"))
    == "left leg: no bands; right leg: upper not seen, lower metal"
}

// **One band, once.**
test "a band that isn't given to both legs is never recorded twice" {
  view = each("in water", "couldn't see", "no bands", "maybe none", "metal")
  (place, height) = each(
    ("lower legs", "tibia"),
    ("both upper legs", "lower"),
    ("above the knees", "below the knee"),
    ("both legs below the knee", "upper"),
    ("upper on each leg", "tarsus"),
    ("either tarsus", "above the knee"),
  )
  remark = each("{place} {view}", "{place}: {view}", "{view} on {place}")
  leg = each("", "left", "one leg", "other", "either")
  band = each("green flag A12 on {leg} {height}", "{leg} {height} I saw a green flag")
  joint = each(", ", "; ", " and ", ". ", "\n")
  text = each(remark + joint + band, band + joint + remark)

  // This goes on to say what else both legs have.
  if text.starts_with("both legs") and view == "metal" and joint != ". " { return }

  seen = record_of(text) else return
  expect seen.bands().count(found => found.shape is :flag) == 1
}

// **One band, once.**
test "neither a remark after a band nor an earlier sentence gives it to both legs" {
  text = each(
    "green flag, rest hidden on both legs",
    "green flag; maybe more on each leg",
    "Both legs: hidden below the knee. A green flag on the tibia.",
    "Both legs: lower metal. On the tibia I saw a green flag.",
    "Both legs had no bands below the knee, but I saw a green flag on the tibia",
    "Either leg:\nlower: hidden\nupper: green flag",
  )
  expect read(text) fails Unreadable { reason: :one_or_both, .. }
}

test "a band under \"both legs\" is on both" {
  upper = each("metal", "no bands")
  text = each(
    "both legs: upper {upper}, lower red",
    "both legs upper {upper}, lower red",
    "Both legs - {upper} above the knee; red below",
    "Both legs:\n  tibia: {upper}\n  tarsus: red",
    "Both legs:\nupper: {upper}, red on the tarsus",
    "Both legs: upper {upper}. Lower red.",
    "Each leg had {upper} on the tibia and red on the tarsus",
    "upper legs {upper}, red on both lower legs",
  )
  expect reworded(text) == "left leg: upper {upper}, lower red; right leg: upper {upper}, lower red"
}

test "what each leg \"has\" is on both, until the sentence takes a new subject" {
  expect reworded("Each leg has no bands on the tibia and red on the tarsus")
    == "left leg: upper no bands, lower red; right leg: upper no bands, lower red"

  subject = each("the bird", "it")
  text = "Both legs had no bands below the knee, but {subject} had a green flag on the tibia"
  expect refusal(text) == "one_or_both at 'green'"
}

test "a height covers no leg in a later sentence" {
  expect reworded("Below the knee the right leg had metal! The left had no bands")
    == "left leg: no bands; right leg: upper not seen, lower metal"
}

test "an unknown word is blamed before a leg that's described twice, and that before a blank" {
  expect read("left: red; left: blue; right: faded") fails Unreadable {
    reason: :unknown_word,
    start: 30,
    end: 35,
  }

  expect read("left - red; left - blue; right -") fails Unreadable {
    reason: :described_twice,
    start: 12,
    end: 16,
  }
}

test "a mistyped phrase is still read, but has no effect on the words around it" {
  (text, same) = each(
    ("I think' red on left, none on right", "maybe red on left, none on right"),
    ("could only  see red on left, none on right", "at least red on left, none on right"),
    ("I s'aw none on left", "none on left"),
    ("I saw' none on left", "I saw none on left"),
    ("I saw n'one on left", "I saw bare on left"),
    ("none on eithe'r leg", "none on the leg"),
    ("red/eithe'r blue or green/red", "red/either blue or green/red"),
    ("none either tibia'", "none on the tibia"),
    ("both legs had red tibia, I saw' blue tarsus", "both legs had red tibia, blue tarsus"),
  )
  expect read(text) == read(same)
}

test "lettering that spells \"saw\" counts as that word" {
  expect reworded("left: white {each("'saw'", "SAW1")}; right: none")
    .ends_with("right leg: not seen")
}

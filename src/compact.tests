import ./description
import ./helpers { record_of, refusal, reworded }
import ./unreadable { Unreadable }
import ./wording

test "the compact form is left:right, with the upper half first" {
  expect reworded("GY:?R") == "left leg: green over yellow; right leg: unknown color over red"
  expect reworded(each("-:?", " - : ?? ")) == "left leg: no bands; right leg: not seen"
  expect reworded("?,R:Gf(a1)M,-")
    == "left leg: upper not seen, lower red; "
      + `right leg: upper green flag with lettering "A1" over metal, lower no bands`
  expect reworded("W(?):-") == "left leg: white with lettering not read; right leg: no bands"
  expect reworded("R: M") == "left leg: not seen; right leg: metal"
}

test "the compact form needs both legs, and more than a lone R on the left" {
  expect refusal("R:M") == "ambiguous at 'R'"
  expect refusal("RW:") == "unexpected at ':'"
}

// ---- Question marks ----

test "a question mark after initials is refused in the compact form" {
  text = each("RW?:M", "R?W:M", "M,RW:Gf?,-", "GY:R?", "M:Gf(A1)?")
  expect refusal(text) == "unclear_doubt at '?'"
}

test "each way of writing it that the advice gives is read" {
  expect reworded("left: maybe RW").starts_with("left leg: red (unsure) over white (unsure);")
  expect reworded("left: RW over something")
    .starts_with("left leg: red over white over unknown color;")
}

test "any other question mark is read" {
  expect reworded("?W:M") == "left leg: unknown color over white; right leg: metal"
  expect reworded("RW:?") == "left leg: red over white; right leg: not seen"
  expect reworded("M,RW:Gf(A12?),R")
    == "left leg: upper metal, lower red over white; "
      + `right leg: upper green flag with lettering "A12?", lower red`
  expect reworded("left: RW?") == "left leg: red (unsure) over white (unsure); right leg: not seen"
  expect reworded("R: W?") == "left leg: not seen; right leg: white (unsure)"
}

type CompactPart = Int where 0 <= it < 5
type CompactParts = List<CompactPart> where 1 <= it.size <= 4

// **Ruled out by evidence,** and **Doubt survives.**
test "the compact form never has a band where the words have a doubt" (parts: CompactParts) {
  pieces = parts.map(part => ["W", "Gf", "Gf(A?1)", "M(12?)", "?"][part])
  (before, after) = each(("", ":M"), ("M: ", ""), ("-,", ":?"), ("?W:", " ,-"))
  list = pieces.join("")

  // In words, a question mark after a band doubts it.
  first_band = pieces.find_where(piece => piece != "?") else return
  in_words = description.read("left: " + pieces.join("/"))
  doubt_at = pieces[first_band..].find("?")

  seen = description.read(before + list + after) catch e {
    at = before.size + pieces[..first_band + (doubt_at else panic("it has no doubt"))].join("").size
    expect e.start == at and e.end == at + 1
    return
  }

  expect doubt_at is none
  :sided(legs) = in_words else panic("it names a leg")
  expect wording.of_sighting(seen).contains(wording.of_stack(Stack { bands: legs.left.bands() }))
}

// ---- Brackets ----

test "a remark in brackets isn't lettering in the compact form" {
  text = each("RW(faded):M", "RW(unsure):M", "RW(R):M(L)", "M(upper):RW")
  expect description.read(text) fails Unreadable { .. }
}

type Letter = u8 where 'a' <= it <= 'z'
type Word = List<Letter> where 1 <= it.size <= 8

test "the compact form finds lettering only where a description in words does" (word: Word) {
  drawn = word.map(letter => "{Char(letter)}").join("")
  spelling = each(drawn, drawn.first_bytes(1), "l", "r", "ul", "lr", "upper", "left", "unsure")
  inside = each("{spelling}", spelling.upper_ascii(), spelling.upper_ascii() + "12")

  in_words = record_of("left: red over white ({inside}); right: metal")
  has_lettering = in_words is some(seen) and wording.of_sighting(seen).contains("lettering")
  expect record_of("RW({inside}):M") == if has_lettering { in_words } else { none }
}

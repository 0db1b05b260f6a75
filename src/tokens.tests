import ./context
import ./description
import ./helpers { record_of, reworded }
import ./sighting { Band }

fn meanings(text: [u8]) -> List<Meaning> { context.settle(split(text)).map(token => token.meaning) }

test meanings {
  "a Red ring on the left"     => [:colors([:red]), :shape(:ring), :side(:left)]
  "above, above the knee"      => [:over, :comma, :height(:upper, :aside)]
  "above the knee, below"      => [:height(:upper, :aside), :comma, :height(:lower, :aside)]
  "no bands; no bands seen"    => [:bare, :stop(:pause), :unseen]
  "couldn't see, couldn’t see" => [:unseen, :comma, :unseen]
  "B??"                        => [:colors([:blue, :black]), :question_mark]
  "BLUE OR GREEN"              => [:colors([:blue]), :alternative, :colors([:green])]
  "flag RW"                    => [:shape(:flag), :reading("RW")]
  "red A?3 ?7 E1? J*"          => [:colors([:red]), :reading("A?3"), :reading("?7"), :reading("E1?"), :reading("J*")]
  "'ll' “a1” (XY) (?)"         => [:reading("LL"), :reading("A1"), :reading("XY"), :question_mark]
}

test "an unknown word is refused with its position" {
  expect split("left: not red") fails Unreadable { reason: :unknown_word, start: 6, end: 9 }
  expect split(each("RED FADED", "red x2", "grün")) fails Unreadable { reason: :unknown_word, .. }
  expect split([0xff]) fails Unreadable { reason: :unknown_word, start: 0, end: 1 }
}

test "what could be read two ways is refused" {
  text =
    each("BK", "GY", "red (faded)", "red (L)", "metal (R)", "red (UL)", "white IT", "white code LR")
  expect split(text) fails Unreadable { reason: :ambiguous, .. }
}

test "capitals that spell a small word aren't dropped after a band" {
  text = each("Gf AN", "GREEN FLAG IT ON THE LEFT", "white code: IT", "WHITE CODE A", "white, A")
  expect split(text) fails Unreadable { reason: :ambiguous, .. }
}

test "no capitals that could be a band's lettering are ever skipped" {
  (before, after) = each(
    ("left: white ", ""),
    ("left: Gf ", " over metal"),
    ("left: green flag, ", "; right: metal"),
    ("left: white code: ", "."),
    ("left: white? ", "/red"),
    ("LEFT: GREEN FLAG WITH ", ", RIGHT: METAL"),
    ("LL: W ", "\r\n"),
  )
  without = description.read(before + after)

  letters = "ABCDEFGHIJKLMNOPQRSTUVWXYZ".char_list().map(letter => "{letter}")
  var codes: List<Text> = [""]
  for _ in 0..3 {
    codes = codes.flat_map(code => letters.map(letter => code + letter))
    expect codes.filter(code => record_of(before + code + after) == without) == []
  }
}

test "a description in capitals may still have small words" {
  text = each(
    "IT HAD A RED LEG BAND ON THE LEFT LEG AND METAL ON THE RIGHT",
    "LEFT: RED ONLY, THE RIGHT HAS METAL",
    "A RED BAND WAS ON ITS LEFT, I SAW METAL ON THE RIGHT",
  )
  expect reworded(text) == "left leg: red; right leg: metal"
}

test "malformed lettering is refused" {
  expect split(each("'A1", "''", "'A*1*'", "(A 1)")) fails Unreadable { reason: :bad_lettering, .. }
}

test "a run of initials is a list of bands" {
  expect meanings("OR") == [:initials([Band { colors: [:orange] }, Band { colors: [:red] }])]
  expect meanings("Gf") == [:initials([Band { colors: [:green], shape: :flag }])]
}

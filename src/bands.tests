import ./context
import ./tokens
import ./unreadable { Unreadable }
import ./wording

fn reworded(text: Str) -> Text {
  found = context.settle(tokens.split(text))
  var input = Reader { rest: found, text_size: text.size }
  view = read_view(edit input, commas_join: true)
  if input.peek() is not :end { fail input.refusal(:unexpected) }
  wording.of_view(view)
}

test "bands are kept from top to bottom" {
  text = each(
    "red over white over metal",
    "R/W/M",
    "RWM",
    "RW over metal",
    "red, white, silver",
    "a red band on top of white above metal",
    "metal under white below red",
    "R/W/M rings",
  )
  expect reworded(text) == "red over white over metal"
}

test "a list that goes both up and down is refused" {
  text = each("red over white under metal", "red under white, metal", "RW under M", "M under RW")
  expect reworded(text) fails Unreadable { reason: :unclear_order, .. }
}

test "only a plain statement makes a position bare" {
  expect reworded(each("none", "no bands", "unringed", "-")) == "no bands"
  expect reworded(each("?", "hidden", "no bands seen", "I saw nothing")) == "not seen"
  expect reworded(each("none?", "maybe nothing", "bare, I think")) == "possibly no bands"
}

test reworded {
  "blue or green"                       => "blue or green"
  "blue or maybe green over red"        => "blue or green over red"
  "B/P"                                 => "blue or black over pink or purple"
  "light or dark blue"                  => "light blue or dark blue"
  "pale-green over dark red"            => "light green over red"
  "red or something"                    => "unknown color"
  "red/?"                               => "red over unknown color"
  "a flag"                              => "unknown color flag"
  "green flag or ring"                  => "green"
  "red? over white"                     => "red (unsure) over white"
  "RW?"                                 => "red (unsure) over white (unsure)"
  "metal over maybe red over white"     => "metal over red (unsure) over white (unsure)"
  "red over white, I think"             => "red (unsure) over white (unsure)"
  "only saw red"                        => "at least red"
  "red, maybe more"                     => "at least red"
  "Gf(A12)"                             => `green flag with lettering "A12"`
  "white A3 or A8 over red"             => `white with lettering "A3" or "A8" over red`
  "yellow flag, code: 'e?7'"            => `yellow flag with lettering "E?7"`
  "red with white or yellow letters JC" => `red with white or yellow lettering "JC"`
  "white maybe A12"                     => `white with lettering "A12" (unsure)`
  "white ring, unreadable"              => "white ring with lettering not read"
  "uncoded green flag"                  => "plain green flag"
  "green flag plain"                    => "plain green flag"
  "dark green over DG over LB"          => "dark green over dark green over light blue"
  "brown ‘A1’ over brn [2]"             => `brown with lettering "A1" over brown with lettering "2"`
}

test "two colors with nothing to relate them are refused" {
  text = each("blue green", "blue-green", "black on white", "red bands", "white A1 B2")
  expect reworded(text) fails Unreadable { reason: :unexpected, .. }
}

test "a band that's described in two ways at once is refused, so that neither is lost" {
  text = each("plain white A1", "green flag or red", "green flag over ring flag")
  expect reworded(text) fails Unreadable { reason: :unexpected, .. }
}

test "a comma that could be inside one band is refused" {
  text = each("white, black letters A1", "red, orange or pink")
  expect reworded(text) fails Unreadable { reason: :ambiguous, .. }
}

test "a second thought or a detail after a comma isn't another band" {
  text = each("blue, maybe green", "a flag, green", "green, flag")
  expect reworded(text) fails Unreadable { reason: :ambiguous, .. }
}

test "a choice between two lists isn't read as one list" {
  text = each(
    "red/blue or blue/red",
    "either red/white or red/yellow",
    "red under blue or blue under red",
    "red or red/blue",
  )
  expect reworded(text) fails Unreadable { reason: :unclear_choice, .. }
}

test "a choice between two pairs isn't read as three bands" {
  text = each(
    "red/blue or green/yellow",
    "red/blue or green/metal",
    "red over blue or green over yellow",
  )
  expect reworded(text) fails Unreadable { reason: :unclear_choice, .. }
}

test "a choice at either end of a list needs no \"either\"" {
  expect reworded("red or blue over green or yellow") == "red or blue over green or yellow"
  expect reworded("red/blue or green") == "red over blue or green"
}

test "a band in a list may still have a choice of colors" {
  expect reworded("red/either blue or green/metal") == "red over either blue or green over metal"
  expect reworded("red over either blue or red over blue")
    == "red over either blue or red over blue"
  expect reworded("red over red or orange") == "red over red or orange"
  expect reworded("either blue or green over blue") == "blue or green over blue"
  expect reworded("blue/light or dark blue/blue")
    == "blue over either light blue or dark blue over blue"
}

const band_names: List<Text> = ["red", "W", "B", "light blue", "metal", "something", "green flag"]

type BandName = Int where 0 <= it < 7
type BandNames = List<BandName> where 2 <= it.size <= 4

// **Order,** and **Doubt survives.** The record has no way to hold such a doubt.
test "a second try at a list never becomes part of the first" (names: BandNames, other: BandName) {
  var second = copy names
  at = each(0..names.size)
  if each(true, false) { second[at] = other } else { second.swap(0, at) }

  link = each("/", " over ", " under ", ", ")
  lists = [names, second].map(list => list.map(name => band_names[name]).join(link))
  expect reworded(lists.join(each(" or ", " or maybe "))) fails Unreadable { .. }
}

// **Ruled out by evidence.** However little the lists have in common, they'd make a longer one.
test "a choice between any two lists is refused, or is one band's with \"either\"" (
  first: BandNames,
  second: BandNames,
) {
  link = each("/", " over ", " under ", " above ", ", ")
  alternative = each(" or ", " or maybe ")
  (start, end) = (first.map(name => band_names[name]), second.map(name => band_names[name]))
  expect reworded(start.join(link) + alternative + end.join(link)) fails Unreadable { .. }

  choice = "either red{alternative}blue"
  words = reworded((start + [choice] + end).join("/"))
  expect words.split_text(" over ").size == start.size + 1 + end.size
}

// **Ruled out by evidence.** A band that was never there would rule out the bird's own study.
test "commas among the words for one band never make it two" {
  color = each("green", "dark green")
  shape = each("flag", "ring", "a band", "plain flag")
  doubt = each("maybe blue", "or blue", "possibly light blue", "I think", "perhaps a flag")
  code = each("A12", "code A12", "white letters A12", "unreadable")
  var parts: List<Text> = [color, shape, doubt, code]
  parts.swap(0, each(0, 1))
  parts.swap(each(1, 2), each(2, 3))

  text = parts[..each(2, 3, 4)].join(", ")
  words = reworded(text) catch _ { return }
  expect not words.contains(" over ")
}

test "a comma between two bands still joins them" {
  expect reworded("flag, green flag") == "unknown color flag over green flag"
  expect reworded("green ring, flag") == "green ring over unknown color flag"
  expect reworded("red, ?, blue?") == "red over unknown color over blue (unsure)"
}

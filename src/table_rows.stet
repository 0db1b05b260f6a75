// Reads the value of each kind of row in a study's table.

import ./marks { Engraving, Mark }
import ./scheme { Layout, Slot }
import ./sighting { Color }
import ./signs { Alternatives, Frame }
import ./study { Field, Piece, Position, Template }

pub table Mistake  | advice: Str {
  not_utf8         | "a table has to be UTF-8"
  no_study         | "a table begins with \"study NAME\""
  unknown_row      | "a row is study, band, group, layout, write, omit, bare, unseen, unknown, between, lettering, unsure or either"
  repeated         | "this study, row, code or group was already given"
  bad_band         | "expected \"band CODE COLOR [flag] [lettered [PATTERN...] [in COLOR]]\""
  bad_group        | "expected \"group NAME CODE...\""
  unknown_code     | "no band has that code, and no earlier group has that name"
  bad_layout       | "expected UL:, LL:, UR: or LR:, each at most once and followed by its codes"
  bad_template     | "\"write\" needs some of L, R, UL, LL, UR and LR in braces, and no place twice"
  bad_frame        | "put one * where the text goes, or two in \"either\", as in (*/*)"
  incomplete       | "a study needs a \"layout\", a \"write\" and a \"bare\" row"
  confusable_signs | "\"unseen\" and \"unknown\" can't be blank or the same as \"bare\", and no sign can look like the codes of some bands"
  hidden_doubt     | "\"unsure\" and \"either\" have to look different from bands that are certain"
  touching_fields  | "if \"bare\" is blank, \"write\" needs something besides spaces between its fields"
  bad_omit         | "\"omit\" needs a stretch of the \"write\" template, copied exactly, that has just one field and doesn't overlap an earlier \"omit\""
}

// As in "Gf light-green flag lettered @# @## in black".
pub fn read_mark(value: Str) -> Mark fails Mistake {
  words = value.words().list()
  [code, color_name, ..] = words else fail :bad_band
  color = color_named(color_name) else fail :bad_band
  is_flag = words.get(2) == "flag"

  var rest = words[if is_flag { 3 } else { 2 }..], ink: Color? = none
  if rest.is_empty() {
    // A metal ring has a number, though it's seldom seen.
    return Mark { code, color, is_flag, engraving: if color is :metal { :either } else { :plain } }
  }

  if rest[0] != "lettered" { fail :bad_band }
  rest = rest[1..]
  if rest.last_items(2) is ["in", ink_name] {
    ink = color_named(ink_name) else fail :bad_band
    rest = rest[..rest.size - 2]
  }

  if not rest.all(is_pattern) { fail :bad_band }
  Mark {
    code,
    color,
    is_flag,
    engraving: Engraving.lettered(rest.map(pattern => "{pattern}")),
    ink,
  }
}

fn color_named(name: Str) -> Color? {
  Color.from_name(name.replace("-", "_").replace("grey", "gray"))
}

fn is_pattern(word: Str) -> Bool {
  word.bytes.all(c => c is 'A'..='Z' | '0'..='9' | '@' | '#' | '?')
}

// The marks that each band's code, and each group's name, stands for.
pub type Names = Map<Text, List<Mark>>

// As in "color R G B".
pub fn read_group(value: Str, names: Names) -> (Text, List<Mark>) fails Mistake {
  words = value.words().list()
  [name, _, ..] = words else fail :bad_group

  var members = List<Mark>()
  for code in words[1..] {
    named = names.get(code) else fail :unknown_code
    for mark in named { members.push_unique(mark) }
  }

  (name, members)
}

// As in "UL: X  LL: color [color]", where the brackets make a band optional.
pub fn read_layout(value: Str, names: Names) -> Layout fails Mistake {
  var layout = Layout {}, positions = List<Position>()
  for word in value.words() {
    if word.strip_suffix(":") is some(label) and position_named(label) is some(position) {
      if position.extent is :whole or positions.has(position) { fail :bad_layout }
      positions.push(position)
      continue
    }

    position = positions.last() else fail :bad_layout
    slot = read_slot(word, names)
    edit leg = study.layout_on(edit layout, position.side)
    if position.extent is :upper { leg.upper.push(slot) } else { leg.lower.push(slot) }
  }

  if layout == Layout {} { fail :bad_layout }
  layout
}

fn read_slot(word: Str, names: Names) -> Slot fails Mistake {
  optional = word.strip_prefix("[")?.strip_suffix("]")
  named = names.get(optional else word) else fail :unknown_code
  Slot { marks: named, is_optional: optional is not none }
}

table position_named(name: Str) -> Position? {
  "UL" => Position { side: :left, extent: :upper }
  "LL" => Position { side: :left, extent: :lower }
  "L"  => Position { side: :left, extent: :whole }
  "UR" => Position { side: :right, extent: :upper }
  "LR" => Position { side: :right, extent: :lower }
  "R"  => Position { side: :right, extent: :whole }
  else => none
}

// As in "{UL},{LL}:{UR},{LR}". Each field gets a literal on both sides, which may be empty.
pub fn read_template(value: Str) -> Template fails Mistake {
  var pieces = List<Piece>(), rest = value
  loop {
    (literal, opened) = rest.cut('{')
    pieces.push(:literal(literal))
    (name, after) = (opened else break).cut('}')

    position = position_named(name) else fail :bad_template
    if pieces.any(piece => piece is :field(earlier) and earlier.position.overlaps(position)) {
      fail :bad_template
    }

    pieces.push(:field(Field { position }))
    rest = after else fail :bad_template
  }

  if pieces.size == 1 { fail :bad_template }
  pieces
}

// As in "{UL},". Returns the template, with the part's text moved from the literals into its field.
// So a later part that overlaps this one doesn't find its own text there.
pub fn read_omit(value: Str, template: Template) -> Template fails Mistake {
  part = read_template(value) catch _ { fail :bad_omit }
  [:literal(before), :field(named), :literal(after)] = part else fail :bad_omit
  at = template.find_where(piece => piece.is_field_for(named.position)) else fail :bad_omit
  some([:literal(previous), :field(field), :literal(next)]) =
    template.slice(at - 1, at + 2) else fail :bad_omit
  if field.omit_with is not none { fail :bad_omit }

  var pieces: List<Piece> = copy template
  pieces[at - 1] = :literal(previous.strip_suffix(before) else fail :bad_omit)
  pieces[at] = :field(Field { ..field, omit_with: Frame { before, after } })
  pieces[at + 1] = :literal(next.strip_prefix(after) else fail :bad_omit)
  pieces
}

// As in "(*)".
pub fn read_frame(value: Str) -> Frame fails Mistake {
  [before, after] = value.split('*').list() else fail :bad_frame
  Frame { before, after }
}

// As in "(*/*)".
pub fn read_alternatives(value: Str) -> Alternatives fails Mistake {
  [before, between, after] = value.split('*').list() else fail :bad_frame
  Alternatives { frame: Frame { before, after }, between }
}

// Reads the text that describes the studies. README.md gives its format.

import ./marks { Mark }
import ./scheme { Layout }
import ./signs { Signs }
import ./study { Piece, Study }
import ./table_rows { Mistake, Names }

// Lines are counted from 1.
pub data BadTable { mistake: Mistake, line: Int }

data Row { line: Int, key: Str, value: Str }

fn Row.refusal(self, mistake: Mistake) -> BadTable { BadTable { mistake, line: @line } }

pub spec fn have_own_names(studies: [Study]) -> Bool {
  every at, later in studies {
    every earlier in studies[..at] { earlier.name != later.name }
  }
}

pub fn read(bytes: [u8]) -> List<Study> fails BadTable {
  claim if succeeds { have_own_names(result) }

  rows = split_rows(bytes)
  var studies = List<Study>(), names = Set<Text>(), rest = rows[..]
  while rest.first() is some(heading) {
    invariant have_own_names(studies) and every earlier in studies { names.has(earlier.name) }

    if heading.key != "study" or heading.value.is_empty() { fail heading.refusal(:no_study) }
    if names.has(heading.value) { fail heading.refusal(:repeated) }
    names.add(heading.value)

    body = rest[1..]
    size = body.find_where(row => row.key == "study") else body.size
    studies.push(read_study(heading, body[..size]))
    rest = body[size..]
  }

  studies
}

fn split_rows(bytes: [u8]) -> List<Row> {
  var rows = List<Row>()
  for index, raw in bytes.split('\n').list() {
    line = index + 1
    text = raw.trim().utf8() else fail BadTable { mistake: :not_utf8, line }
    if text.is_empty() or text.starts_with("#") { continue }

    (key, rest) = text.cut_in(blanks)
    value = (rest else "").trim()
    rows.push(Row { line, key, value: value.strip_prefix("\"")?.strip_suffix("\"") else value })
  }

  rows
}

const blanks = ascii_set(" \t")

fn is_known_key(key: Str) -> Bool {
  key is "band" | "group" | "layout" | "write" | "omit" | "bare" | "unseen" | "unknown" | "between"
    | "lettering" | "unsure" | "either"
}

fn read_study(heading: Row, rows: [Row]) -> Study {
  if rows.first_where(row => not is_known_key(row.key)) is some(row) {
    fail row.refusal(:unknown_row)
  }

  study_marks = read_marks(rows)
  layouts = read_layouts(rows, read_names(rows, study_marks))
  if layouts.is_empty() { fail heading.refusal(:incomplete) }

  var template =
    read_single(rows, "write", table_rows.read_template) else fail heading.refusal(:incomplete)
  study_signs = read_signs(heading, rows, study_marks)
  if study_signs.bare.is_blank() and has_touching_fields(template) {
    fail heading.refusal(:touching_fields)
  }

  for row in rows {
    if row.key != "omit" { continue }
    template = table_rows.read_omit(row.value, template) catch mistake { fail row.refusal(mistake) }
  }

  Study { name: heading.value, marks: study_marks, layouts, template, signs: study_signs }
}

// If "no bands" is written as nothing, "{L}{R}" can't show which leg was bare and which was unseen.
fn has_touching_fields(template: [Piece]) -> Bool {
  visible = template.filter(piece => not (piece is :literal(text) and text.is_blank()))
  for at, piece in visible {
    if piece is :field(_) and visible.get(at + 1) is some(:field(_)) { return true }
  }

  false
}

fn read_marks(rows: [Row]) -> List<Mark> {
  var found = List<Mark>()
  for row in rows {
    if row.key != "band" { continue }
    mark = table_rows.read_mark(row.value) catch mistake { fail row.refusal(mistake) }
    if found.any(earlier => do_clash(earlier, mark)) { fail row.refusal(:repeated) }
    found.push(mark)
  }

  found
}

// Two marks may share a code only if they differ in nothing but their lettering.
fn do_clash(a: Mark, b: Mark) -> Bool {
  a.code == b.code and (a.color != b.color or a.is_flag != b.is_flag)
}

fn read_names(rows: [Row], study_marks: [Mark]) -> Names {
  var names: Names = Map()
  for mark in study_marks { names.get_or_insert(mark.code, []).push(mark) }

  for row in rows {
    if row.key != "group" { continue }
    (name, members) = table_rows.read_group(row.value, names) catch mistake {
      fail row.refusal(mistake)
    }

    if names.has(name) { fail row.refusal(:repeated) }
    names[name] = members
  }

  names
}

fn read_layouts(rows: [Row], names: Names) -> List<Layout> {
  rows
    .filter(row => row.key == "layout")
    .map(row => table_rows.read_layout(row.value, names) catch mistake {
      fail row.refusal(mistake)
    })
}

fn read_signs(heading: Row, rows: [Row], study_marks: [Mark]) -> Signs {
  bare = single_row(rows, "bare")?.value else fail heading.refusal(:incomplete)
  unseen = single_row(rows, "unseen")?.value
  unknown = single_row(rows, "unknown")?.value else "?"
  between_bands = single_row(rows, "between")?.value else ""

  // A blank would be read as "no bands".
  stand_ins = [unseen else unknown, unknown]
  looks_bare = stand_ins.any(sign => sign == bare or sign.trim() == bare.trim() or sign.is_blank())
  looks_banded = [bare, stand_ins[0], stand_ins[1]].any(
    sign => spells_bands(sign.trim(), study_marks, between_bands)
  )
  if looks_bare or looks_banded { fail heading.refusal(:confusable_signs) }

  found = Signs {
    bare,
    unseen,
    unknown,
    between_bands,
    lettering: read_single(rows, "lettering", table_rows.read_frame),
    unsure: read_single(rows, "unsure", table_rows.read_frame),
    either: read_single(rows, "either", table_rows.read_alternatives),
  }

  if hides_doubt(found, study_marks) { fail heading.refusal(:hidden_doubt) }
  found
}

// Whether a guess would look like a sure band, or "blue or green" like blue over green.
fn hides_doubt(found: Signs, study_marks: [Mark]) -> Bool {
  var examples = List<Text>()
  if found.unsure is some(frame) {
    if frame.is_blank() { return true }
    examples += study_marks.map(mark => frame.around(mark.code))
  }

  if found.either is some(either) {
    if either.frame.is_blank() and either.between.trim() == found.between_bands.trim() {
      return true
    }

    examples += study_marks.map(mark => either.frame.around(mark.code + either.between + mark.code))
  }

  examples.any(example => spells_bands(example, study_marks, found.between_bands))
}

// Whether the text is one or more codes, with `between` between them.
fn spells_bands(text: [u8], study_marks: [Mark], between: [u8]) -> Bool {
  var code_starts = Set<Int>()
  code_starts.add(0)
  for at in 0..text.size {
    if not code_starts.has(at) { continue }
    for mark in study_marks {
      rest = text[at..].strip_prefix(mark.code) else continue
      if rest.is_empty() { return true }
      if rest.strip_prefix(between) is some(next) { code_starts.add(text.size - next.size) }
    }
  }

  false
}

// Finds a row that a study may have only one of.
fn single_row(rows: [Row], key: Str) -> Row? {
  found = rows.filter(row => row.key == key)
  if found.get(1) is some(second) { fail second.refusal(:repeated) }
  found.first()
}

fn read_single<T: Owned>(rows: [Row], key: Str, read_value: fn(Str) -> T fails Mistake) -> T? {
  row = try single_row(rows, key)
  read_value(row.value) catch mistake { fail row.refusal(mistake) }
}

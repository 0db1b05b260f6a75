import ./helpers { sample_tables, table_of }

const smallest = "study S\nband R red\nlayout LL: R\nwrite \{L}\nbare -\n"

test "the sample tables are read" {
  studies = read(sample_tables)
  expect studies.map(found => found.layouts.size) == [2, 1, 2, 2]
  expect studies[2].name == "Estuary Godwits"
  expect studies[2].signs == Signs { bare: "", unknown: "#" }
}

test "there may be no studies, and lines may end in CR LF" {
  expect read("").is_empty()
  expect read(smallest.replace("\n", "\r\n")) == read(smallest)
}

test "a code stands for each band that has it, wherever that's listed" {
  expect read(smallest + "band R red lettered")[0].layouts[0].left.lower[0].marks.size == 2
}

fn mistake_with(extra_rows: Str) -> (Mistake, Int)? {
  _ = read(smallest + extra_rows) catch e { return (e.mistake, e.line) }
  none
}

test mistake_with {
  "# comment"     => none
  "colour R"      => some((:unknown_row, 6))
  "\nband R blue" => some((:repeated, 7))
  "bare 0"        => some((:repeated, 6))
  "group R R"     => some((:repeated, 6))
  "study S"       => some((:repeated, 6))
  "study"         => some((:no_study, 6))
  "study T"       => some((:incomplete, 6))
  "layout LL: Z"  => some((:unknown_code, 6))
  "lettering ()"  => some((:bad_frame, 6))
  "unsure *"      => some((:hidden_doubt, 1))
  "either **"     => some((:hidden_doubt, 1))
}

test "a table can't make an unseen leg look bare, or look like a band" {
  row = each("unseen -", "unknown -", `unseen " "`, `unknown ""`, "unseen R", "band - blue")
  expect mistake_with(row) == (Mistake.confusable_signs, 1)
}

// The mistake in a study that has the codes R, W, Wf and RR, and the rows that are given.
fn mistake_in(rows: Str) -> Mistake? {
  bands = "band R red; band W white; band Wf white flag; band RR pink"
  _ = read(table_of("{bands}; layout LL: R W; {rows}")) catch e { return e.mistake }
  none
}

test mistake_in {
  `write {L}; bare RW`                         => some(:confusable_signs)
  `write {L}; bare WfRRR`                      => some(:confusable_signs)
  `write {L}; bare R/W; between /`             => some(:confusable_signs)
  `write {L}; bare -; unseen WR`               => some(:confusable_signs)
  `write {L}; bare -; unseen U; unknown WW`    => some(:confusable_signs)
  `write {L}; bare -; unseen " -"`             => some(:confusable_signs)
  `write {L}; bare " R"`                       => some(:confusable_signs)
  `write {L}; bare RW; between /`              => none
  `write {L}; bare R/; between /`              => none
  `write {L}; bare Rf; unseen xR; unknown Wx`  => none
  `write {L}; bare -; unsure *f`               => some(:hidden_doubt)
  `write {L}; bare -; unsure "* "`             => some(:hidden_doubt)
  `write {L}; bare -; either *f*`              => some(:hidden_doubt)
  `write {L}; bare -; either * / *; between /` => some(:hidden_doubt)
  `write {L}; bare -; unsure *?; either */*`   => none
  `write {L}; bare -; either (*/*); between /` => none
  `write {L}{R}; bare ""`                      => some(:touching_fields)
  `write {UL},{LL} {R}; bare " "`              => some(:touching_fields)
  `write {L} {R}; bare ""; omit " {R}"`        => some(:touching_fields)
  `write {L}:{R}; bare ""; omit :{R}`          => none
  `write {L}{R}; bare -; omit {L}; omit {R}`   => none
  `write {L}; omit {L}`                        => some(:incomplete)
  `bare -; omit {L}`                           => some(:incomplete)
  `write {L}{R}; bare -`                       => none
  `write {L}:{R}; bare ""`                     => none
}

test "text that isn't a table is refused" {
  expect read("band R red") fails BadTable { mistake: :no_study, line: 1 }
  expect read(smallest.replace("layout LL: R", "")) fails BadTable { mistake: :incomplete, line: 1 }
  expect read(['\n', 0xff]) fails BadTable { mistake: :not_utf8, line: 2 }
}

const long_template = `a{UL},,{LL}{R}},`

// Where each of its fields starts and ends.
const field_spans = [(1, 5), (7, 11), (11, 14)]

fn has_just_one_field(start: Int, end: Int) -> Bool {
  field_spans.filter(((open, close)) => open < end and start < close) is [(open, close)]
    and start <= open
    and close <= end
}

test "any two stretches of a template may be omitted, if each has one field and they don't overlap" {
  var stretches = List<(Int, Int)>()
  for start in 0..long_template.size {
    for end in start..=long_template.size { stretches.push((start, end)) }
  }

  text = smallest.replace(`{L}`, long_template)
  for (start, end) in stretches {
    first = text + "omit {long_template[start..end]}\n"
    if not has_just_one_field(start, end) {
      expect read(first) fails BadTable { mistake: :bad_omit, line: 6 }
      continue
    }

    for (next_start, next_end) in stretches {
      both = first + "omit {long_template[next_start..next_end]}"
      if has_just_one_field(next_start, next_end) and (end <= next_start or next_end <= start) {
        expect read(both).size == 1
      } else {
        expect read(both) fails BadTable { mistake: :bad_omit, line: 7 }
      }
    }
  }
}

// Finds out whether a notation can be split into fields and bands in two ways, as "GY" can with the
// codes G, Y and GY. It follows every way at once, as a list of the offsets that they have reached.
// It has to allow all that `Signs.write` can write, and ignores the layouts' numbers of bands.

import ./marks { Mark }
import ./signs { Alternatives, Frame, Signs }
import ./study { Field, Study }

// Two ways have met. Stopping there, before the end of the text, keeps the work linear.
type TwoWays {}

// What a way has just read. The Bool says whether it's inside the `unsure` sign.
type Stage = field | band | choice(Bool) | lettering(Bool)

// If it `hides_spaces`, its reader can't see those at its ends, or tell several from one.
type Line { bytes: [u8], hides_spaces: Bool }

// Follows the ways through one field.
type Splitter {
  text: Line,
  signs: read Signs,
  palette: [Mark],
  reached: Set<(Stage, Size)> = Set(),
}

// It may also be true if only the start of the text splits in two ways.
pub fn is_ambiguous(notation: [u8], target: Study) -> Bool {
  // In "{L} {R}", a stray space may be all that shows which leg was left out.
  hides_spaces =
    target.template.any(piece => piece is :field(field) and field.omit_with is not none)
  text = Line { bytes: if hides_spaces { notation.trim() } else { notation }, hides_spaces }

  // The offsets for each choice of parts to leave out. Four fields give at most 16 choices.
  var choices: List<List<Size>> = [[0]]
  for piece in target.template {
    match piece {
      :literal(literal) => for edit offsets in choices { offsets = after(text, offsets, literal) }
      :field(field) => {
        palette = target.palette(field.position)
        written = choices.map(offsets => {
          var splitter = Splitter { text, signs: target.signs, palette }
          splitter.after_part(offsets, field)
        }) catch _ {
          return true
        }

        choices = if field.omit_with is none { written } else { choices + written }
      }
    }
  }

  choices.count(offsets => offsets.has(text.bytes.size)) > 1
}

fn Splitter.reach(edit self, stage: Stage, offsets: [Size]) {
  for at in offsets {
    if @reached.has((stage, at)) { fail TwoWays {} }
    @reached.add((stage, at))
  }
}

// Follows the ways in which the field isn't left out.
fn Splitter.after_part(edit self, starts: [Size], field: Field) -> List<Size> {
  frame = field.omit_with else return @after_field(starts, may_be_bare: true)
  after(@text, @after_field(after(@text, starts, frame.before), may_be_bare: false), frame.after)
}

fn Splitter.after_field(edit self, starts: [Size], may_be_bare: Bool) -> List<Size> {
  var ends: List<Size> = if may_be_bare { after(@text, starts, @signs.bare) } else { [] }

  // The `unknown` sign for a whole field is found below, as one band.
  if @signs.unseen is some(sign) and sign != @signs.unknown { ends += after(@text, starts, sign) }

  // Each band has at least one byte.
  var band_starts = copy starts
  for _ in 0..@text.bytes.size {
    if band_starts.is_empty() { break }
    var band_ends = @after_band(band_starts, is_unsure: false)
    if @signs.unsure is some(frame) {
      inside = @after_band(after(@text, band_starts, frame.before), is_unsure: true)
      band_ends += after(@text, inside, frame.after)
    }

    @reach(:band, band_ends)
    band_starts = after(@text, band_ends, @signs.between_bands)
    ends += band_ends
  }

  @reach(:field, ends)
  ends
}

fn Splitter.after_band(edit self, starts: [Size], is_unsure: Bool) -> List<Size> {
  var ends = @after_code(starts) + after(@text, starts, @signs.unknown)
  if @signs.either is some(either) { ends += @after_choice(starts, either, is_unsure) }
  if @signs.lettering is some(frame) { ends += @after_lettering(ends, frame, is_unsure) }
  ends
}

fn Splitter.after_code(self, starts: [Size]) -> List<Size> {
  var ends = List<Size>()
  for start in starts {
    // Several marks may share a code.
    var found = List<Size>()
    for mark in @palette {
      if end_of(@text, start, mark.code) is some(end) { found.push_unique(end) }
    }

    ends += found
  }

  ends
}

fn Splitter.after_choice(
  edit self,
  starts: [Size],
  either: Alternatives,
  is_unsure: Bool,
) -> List<Size> {
  var ends = List<Size>(), code_ends = @after_code(after(@text, starts, either.frame.before))
  for _ in 0..@text.bytes.size {
    if code_ends.is_empty() { break }
    code_ends = @after_code(after(@text, code_ends, either.between))
    @reach(:choice(is_unsure), code_ends)
    ends += after(@text, code_ends, either.frame.after)
  }

  ends
}

const reading_bytes = ascii_set_where(c => c is 'A'..='Z' | '0'..='9' | '?' | '*')

fn Splitter.after_lettering(
  edit self,
  starts: [Size],
  frame: Frame,
  is_unsure: Bool,
) -> List<Size> {
  var ends = List<Size>()
  for start in after(@text, starts, frame.before) {
    var inside = List<Size>()
    for at in start..@text.bytes.size {
      if not reading_bytes.has(@text.bytes[at]) { break }
      inside.push(at + 1)
    }

    if end_of(@text, start, @signs.unknown) is some(end) { inside.push_unique(end) }
    @reach(:lettering(is_unsure), inside)
    ends += after(@text, inside, frame.after)
  }

  ends
}

fn after(text: Line, starts: [Size], sign: [u8]) -> List<Size> {
  starts.filter_map(start => end_of(text, start, sign))
}

// Returns none unless the text has the sign at `start`.
fn end_of(text: Line, start: Size, sign: [u8]) -> Size? {
  if text.hides_spaces { return end_with_any_spacing(text.bytes, start, sign) }
  rest = try text.bytes.slice(start, text.bytes.size)?.strip_prefix(sign)
  text.bytes.size - rest.size
}

// A space in the sign can be at any gap between the text's words, or at either end.
fn end_with_any_spacing(text: [u8], start: Size, sign: [u8]) -> Size? {
  var at = start
  for byte in sign {
    if byte.is_space() {
      while at < text.size and text[at].is_space() { at += 1 }
      if 0 < at < text.size and not text[at - 1].is_space() { return none }
    } else {
      if text.get(at) != byte { return none }
      at += 1
    }
  }

  at
}

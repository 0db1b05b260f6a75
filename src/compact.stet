// Reads the compact form that names no legs: "RW:MG" is left:right, and "M,RW:Gf(A1),-" has the
// upper and the lower half of each. As in "-:?", a dash is bare and a question mark is unseen.

import ./sighting { Band, Bands, Halves, Leg, Legs, Sighting, Stack, View }
import ./tokens
import ./vocabulary

// Returns none if the text isn't in this form.
pub fn read(text: [u8]) -> Sighting? {
  (left, right) = text.cut(':')
  :sided(Legs { left: try read_leg(left), right: try read_leg(try right) })
}

// In "RW?:M", the question mark may doubt the bands before it, or be one more band. Returns the
// offset of the first such mark in a text that's in this form.
pub fn find_unclear_doubt(text: [u8]) -> Size? {
  var is_in_lettering = false, is_after_band = false
  for at, byte in text {
    if byte == '?' and is_after_band { return at }
    if byte is '(' | ')' { is_in_lettering = byte == '(' }
    is_after_band = not is_in_lettering and (letters.has(byte) or byte == ')')
  }

  none
}

fn read_leg(text: [u8]) -> Leg? {
  (upper, rest) = text.cut(',')
  lower = rest else return Leg.without_heights(try read_view(text.trim()))
  :halves(Halves { upper: try read_view(upper.trim()), lower: try read_view(lower.trim()) })
}

const letters = ascii_set_where(c => c is 'a'..='z' | 'A'..='Z')

fn read_view(text: [u8]) -> View? {
  if text == "-" { return :bare }
  if not text.is_empty() and text.all(byte => byte == '?') { return :unseen }

  var bands = List<Band>(), rest = text
  while not rest.is_empty() {
    if rest.strip_prefix("?") is some(after) {
      bands.push(Band {})
      rest = after
      continue
    }

    end = rest.skip(0, letters)
    bands += try vocabulary.read_initials(rest[..end])
    rest = rest[end..]
    if rest.strip_prefix("(") is some(inside) and edit bands.last() is some(band) {
      (lettering, after) = inside.cut(')')
      if tokens.may_be_remark(lettering) and not lettering.any(byte => byte.is_digit()) {
        return none
      }

      band.lettering = if lettering == "?" {
        :unread
      } else {
        :reads([try tokens.as_reading(lettering)])
      }

      rest = try after
    }
  }

  :banded(Stack { bands: try Bands.of(bands) })
}

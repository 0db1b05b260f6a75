// The kinds of band that a study uses, and whether a band that was seen could be one of them.

import ./sighting { Band, Color, Lettering }
import ./truth { RealBand }

// In a pattern, `@` is any letter, `#` any digit and `?` either. With no patterns, `lettered`
// allows any lettering. `either` may have lettering or not.
pub type Engraving = plain | either | lettered(List<Text>)

pub data Mark {
  // How the study writes it.
  code: Text,
  color: Color,
  is_flag: Bool = false,
  engraving: Engraving = :plain,
  // The color of the lettering, if the study says.
  ink: Color? = none,
}

// Whether nothing that was said of the band contradicts this mark.
pub fn Mark.resembles(self, band: Band) -> Bool {
  claim every real: RealBand {
    if truth.describes(band, real) and truth.is_made_as(real, self) { result }
  }

  could_be(band.colors, @color)
    and (band.shape is :unstated or (band.shape is :flag) == @is_flag)
    and @engraving.could_show(band.lettering)
    and (if @ink is some(ink) { could_be(band.inks, ink) } else { true })
}

fn could_be(seen: [Color], color: Color) -> Bool {
  seen.is_empty() or seen.any(choice => choice.overlaps(color))
}

pub fn Engraving.could_show(self, lettering: Lettering) -> Bool {
  match self {
    :either => true
    :plain => lettering is :unstated | :plain
    :lettered(patterns) => match lettering {
      :unstated | :unread => true
      :plain => false
      :reads(readings) => patterns.is_empty()
        or readings.any(reading => patterns.any(pattern => could_read(reading, pattern)))
    }
  }
}

fn could_read(reading: [u8], pattern: [u8]) -> Bool {
  claim every real: List<u8> {
    if truth.is_reading_of(reading, real) and truth.has_pattern(real, pattern) { result }
  }

  // "A12?" may be a doubt about the whole reading, and not just a missing character.
  if reading.find('?') == reading.size - 1 { return true }

  star = reading.find('*') else return agrees(reading, pattern)
  tail = reading[star + 1..]
  star + tail.size <= pattern.size
    and agrees(reading[..star], pattern[..star])
    and agrees(tail, pattern[pattern.size - tail.size..])
}

fn agrees(reading: [u8], pattern: [u8]) -> Bool {
  claim result
    == (reading.size == pattern.size
      and every at in 0..reading.size { reading[at] == '?' or allows(pattern[at], reading[at]) })

  if reading.size != pattern.size { return false }
  for at, character in reading {
    if character != '?' and not allows(pattern[at], character) { return false }
  }

  true
}

fn allows(symbol: u8, character: u8) -> Bool {
  match symbol {
    '?' => true
    '@' => character.is_letter()
    '#' => character.is_digit()
    else => character == symbol
  }
}

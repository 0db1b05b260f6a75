// For proofs only: what a sighting has to look like in a study's notation. None of this calls the
// code that writes one.

import ./marks { Mark }
import ./sighting { Band }
import ./signs { Frame, Signs }
import ./truth

// **Order.** The text has one part for each band, from top to bottom. `palette` has the marks that
// the study uses in this position.
pub spec fn shows_bands(text: [u8], bands: [Band], using: Signs, palette: [Mark]) -> Bool {
  any parts: List<Text> {
    parts.size == bands.size
      and every at in 0..bands.size { shows_band(parts[at], bands[at], using, palette) }
      and text == unless_a_sign(parts.join(using.between_bands), using)
  }
}

// Bands that would spell the sign for a bare or an unseen position are written as unknown.
pub spec fn unless_a_sign(text: [u8], using: Signs) -> [u8] {
  if text == using.bare or (using.unseen is some(unseen) and text == unseen) {
    using.unknown
  } else {
    text
  }
}

// Each code that's written for the band is of a color that the member named.
pub spec fn shows_band(text: [u8], band: Band, using: Signs, palette: [Mark]) -> Bool {
  any codes: List<Text> {
    every code in codes {
      palette.any(mark => mark.code == code and has_color_of(mark, band))
    } and text == spelling(codes, band, using)
  }
}

pub spec fn has_color_of(mark: Mark, band: Band) -> Bool {
  band.colors.any(
    name => truth.is_name_for(name, mark.color) or truth.is_name_for(mark.color, name)
  )
}

pub spec fn spelling(codes: [Text], band: Band, using: Signs) -> [u8] {
  colors: [u8] = if codes.size == 1 {
    codes[0]
  } else if codes.size > 1 and using.either is some(either) {
    framed(codes.join(either.between), either.frame)
  } else {
    using.unknown
  }

  lettering: [u8] = if using.lettering is some(frame) {
    match band.lettering {
      :unstated | :plain => []
      :reads([only]) => framed(only, frame)
      :reads(_) | :unread => framed(using.unknown, frame)
    }
  } else {
    []
  }

  if band.is_guess and using.unsure is some(frame) {
    framed(colors + lettering, frame)
  } else {
    colors + lettering
  }
}

spec fn framed(inside: [u8], frame: Frame) -> [u8] {
  frame.before.bytes + inside + frame.after.bytes
}

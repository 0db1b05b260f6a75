// For proofs only: what it takes for a notation to leave no doubt out.

import ./marks { Mark }
import ./notation
import ./sighting { Band, View }
import ./signs { Signs }

// The text says all that the member did, so it needs no words.
pub spec fn says_all(text: [u8], view: View, using: Signs, palette: [Mark]) -> Bool {
  match view {
    :unseen => using.unseen is some(sign) and text == sign
    :possibly_bare => false
    :bare => text == using.bare
    :banded(stack) =>
      not stack.may_have_more and says_all_of_bands(text, stack.bands, using, palette)
  }
}

pub spec fn says_all_of_bands(text: [u8], bands: [Band], using: Signs, palette: [Mark]) -> Bool {
  any parts: List<Text> {
    parts.size == bands.size
      and every at in 0..bands.size { says_all_of_band(parts[at], bands[at], using, palette) }
      and text == parts.join(using.between_bands)
  }
}

pub spec fn says_all_of_band(text: [u8], band: Band, using: Signs, palette: [Mark]) -> Bool {
  has_signs_for(band, using) and any codes: List<Text> {
    text == notation.spelling(codes, band, using) and stand_for(codes, band, palette)
  }
}

pub spec fn has_signs_for(band: Band, using: Signs) -> Bool {
  has_lettering_sign = match band.lettering {
    :unstated | :plain => true
    :unread => false
    :reads(readings) => using.lettering is not none
      and readings.size == 1
      and every character in readings[0].bytes { character is not '?' | '*' }
  }

  has_lettering_sign
    and band.colors.size > 0
    and (band.colors.size == 1 or using.either is not none)
    and (not band.is_guess or using.unsure is not none)
}

// Each color that the member named has a code, for a mark of just that color and shade. That mark
// has the shape that they gave, and any color that they gave for its lettering.
pub spec fn stand_for(codes: [Text], band: Band, palette: [Mark]) -> Bool {
  codes.size == band.colors.size and every color in band.colors {
    any mark in palette {
      codes.has(mark.code)
        and mark.color == color
        and mark.is_flag == (band.shape is :flag)
        and every ink in band.inks { mark.ink == ink }
    }
  }
}

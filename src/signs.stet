// Writes one position in a study's codes and signs, and knows what they can't express.

import ./doubt
import ./marks { Mark }
import ./notation
import ./sighting { Band, View }

// Text that goes around something, such as "(" and ")".
pub data Frame { before: Text, after: Text }

pub fn Frame.around(self, inside: Str) -> Text { "{@before}{inside}{@after}" }

pub fn Frame.is_blank(self) -> Bool { @before.is_blank() and @after.is_blank() }

pub data Alternatives { frame: Frame, between: Text }

// A sign that's none is something that the notation can't express.
pub data Signs {
  bare: Text,
  unseen: Text? = none,
  // Stands for a band, or for lettering, that can't be given. Words always go with it.
  unknown: Text = "?",
  between_bands: Text = "",
  lettering: Frame? = none,
  unsure: Frame? = none,
  either: Alternatives? = none,
} where unknown != bare and unseen != bare

// `palette` has the marks that the study uses in this position.
pub fn Signs.write(self, view: View, palette: [Mark]) -> Text {
  // **Unseen isn't bare,** and nor are bands.
  claim (result == @bare) == (view is :bare)
  claim if view is :unseen | :possibly_bare { result == (@unseen else @unknown) }

  // **Order.**
  claim if view is :banded(stack) { notation.shows_bands(result, stack.bands, self, palette) }

  // **Doubt survives.**
  claim if @can_express(view, palette) returns true { doubt.says_all(result, view, self, palette) }

  match view {
    :unseen | :possibly_bare => @unseen else @unknown
    :bare => @bare
    :banded(stack) => @write_bands(stack.bands, palette) else @unknown
  }
}

// Returns none if the bands would be mistaken for a bare or an unseen position. A table is refused
// if its codes alone can spell those signs, but doubts and lettering can spell them too.
fn Signs.write_bands(self, bands: [Band], palette: [Mark]) -> Text? {
  claim notation.shows_bands(result else @unknown, bands, self, palette)
  claim if result is some(text)
      and every band in bands { @can_express_band(band, palette) returns true } {
    doubt.says_all_of_bands(text, bands, self, palette)
  }

  text = bands.map(band => @write_band(band, palette)).join(@between_bands)
  if text == @bare or text == @unseen { none } else { text }
}

fn Signs.write_band(self, band: Band, palette: [Mark]) -> Text {
  claim notation.shows_band(result, band, self, palette)
  claim if @can_express_band(band, palette) returns true {
    doubt.says_all_of_band(result, band, self, palette)
  }

  codes = codes_of(closest_marks(band, palette))
  var text = if codes is [only] {
    only
  } else if codes.size > 1 and @either is some(either) {
    either.frame.around(codes.join(either.between))
  } else {
    @unknown
  }

  if @lettering is some(frame) {
    match band.lettering {
      :unstated | :plain => {}
      :reads([only]) => text += frame.around(only)
      :reads(_) | :unread => text += frame.around(@unknown)
    }
  }

  if band.is_guess and @unsure is some(frame) { frame.around(text) } else { text }
}

// Whether `write` says all that the member did, and no more.
pub fn Signs.can_express(self, view: View, palette: [Mark]) -> Bool {
  match view {
    :unseen => @unseen is not none
    :possibly_bare => false
    :bare => true
    :banded(stack) => not stack.may_have_more
      and stack.bands.all(band => @can_express_band(band, palette))
      and @write_bands(stack.bands, palette) is not none
  }
}

fn Signs.can_express_band(self, band: Band, palette: [Mark]) -> Bool {
  if band.colors.is_empty() or (band.colors.size > 1 and @either is none) { return false }
  if band.is_guess and @unsure is none { return false }

  is_lettering_written = match band.lettering {
    :unstated | :plain => true
    :reads([only]) => @lettering is not none and not only.has('?') and not only.has('*')
    :reads(_) | :unread => false
  }

  written = closest_marks(band, palette)
  is_lettering_written
    and codes_of(written).size == band.colors.size
    and band.colors.all(color => written.any(mark => mark.color == color))
    and band.inks.all(ink => written.all(mark => mark.ink == ink))
    and unstated_details(band, palette).is_empty()
    and not written.any(mark => @hides_which_mark(mark.code, band, palette))
}

// Whether the code is also that of a mark which the band can't be, going by something that isn't
// written. That's the lettering's color, and in some notations the lettering itself.
fn Signs.hides_which_mark(self, code: Str, band: Band, palette: [Mark]) -> Bool {
  palette.any(
    mark => mark.code == code
      and not mark.resembles(band)
      and (@lettering is none or mark.engraving.could_show(band.lettering))
  )
}

// Returns what matters to the study about this band, and that the member didn't say.
pub fn unstated_details(band: Band, palette: [Mark]) -> List<Text> {
  if band.colors.is_empty() { return [] }

  possible = palette.filter(mark => mark.resembles(band))
  var details = List<Text>()
  if possible.any(
    mark => mark.color != mark.color.without_shade() and not band.colors.has(mark.color)
  ) {
    details.push("shade not given")
  }

  if band.shape is :unstated and possible.any(mark => mark.is_flag) {
    details.push("ring or flag not given")
  }

  if band.lettering is :unstated and possible.any(mark => mark.engraving is :lettered(_)) {
    details.push("lettering not given")
  }

  details
}

// The marks to write for a band, in the order that the member named them. A color that wasn't made
// out is never filled in from the scheme.
fn closest_marks(band: Band, palette: [Mark]) -> List<Mark> {
  claim every mark in result {
    palette.has(mark) and mark.resembles(band) and notation.has_color_of(mark, band)
  }

  if band.colors.is_empty() { return [] }

  possible = palette.filter(mark => mark.resembles(band))
  closest = possible.filter(mark => not possible.any(other => is_closer(other, mark, band)))
  band.colors.flat_map(color => closest.filter(mark => mark.color.overlaps(color)))
}

// "Green" is closer to a green ring than to a green flag, and "light blue" is closer to light blue
// than to blue.
fn is_closer(mark: Mark, than: Mark, band: Band) -> Bool {
  if mark.color == than.color { return than.is_flag and not mark.is_flag }
  mark.color.without_shade() == than.color and not band.colors.has(than.color)
}

fn codes_of(written: [Mark]) -> List<Text> {
  claim every code in result { written.any(mark => mark.code == code) }
  claim every mark in written { result.has(mark.code) }

  var codes = List<Text>()
  for mark in written { codes.push_unique(mark.code) }
  codes
}

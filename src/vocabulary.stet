// The words and signs that a description may use.

import ./sighting { Band, Bands, Color, Shape }

// `either` is both legs, except beside a band.
pub type Side = left | right | both | one | other | either
pub type Height = upper | lower
pub type Shade = light | dark

pub type Meaning =
  | colors(List<Color>)
  | shade(Shade)
  | shape(Shape)
  | initials(Bands)  // "RW" or "Gf".
  | plural_noun
  | plain
  | lettering
  | unread
  | reading(Text)
  | side(Side)
  | height(Height)
  | position(Side, Height)
  | relative(Height)  // "above" or "below", which may be of a band or of the joint.
  | over
  | under
  | alternative
  | either
  | hedge
  | partial_before
  | partial_after
  | bare
  | unseen
  | question_mark
  | dash
  | colon
  | comma
  | stop
  | filler
  | end

pub const max_phrase_words = 4

// `phrase` is in lower case, with no apostrophes, and one space between its words.
pub fn meaning_of(phrase: Str) -> Meaning? {
  if colors_named(phrase) is some(colors) { return :colors(colors) }
  band_phrase(phrase) else place_phrase(phrase) else view_phrase(phrase) else linking_phrase(phrase)
}

// An initial that's commonly used for two colors stands for either.
pub table colors_named(word: Str) -> List<Color>? {
  "red" or "r"                    => [:red]
  "orange" or "o"                 => [:orange]
  "yellow" or "y"                 => [:yellow]
  "green" or "grn" or "g"         => [:green]
  "lime" or "lg"                  => [:light_green]
  "dg"                            => [:dark_green]
  "blue" or "blu"                 => [:blue]
  "lb"                            => [:light_blue]
  "navy" or "db"                  => [:dark_blue]
  "purple" or "violet" or "mauve" => [:purple]
  "pink" or "pk"                  => [:pink]
  "brown" or "brn"                => [:brown]
  "white" or "wht" or "w"         => [:white]
  "gray" or "grey" or "gy"        => [:gray]
  "black" or "blk" or "bk" or "k" => [:black]
  "metal" or "silver" or "aluminum" or "aluminium" or "m" => [:metal]
  "b" or "bl"                     => [:blue, :black]
  "p"                             => [:pink, :purple]
  "unknown color" or "unknown colour" or "something" => some([])
  else                            => none
}

table band_phrase(phrase: Str) -> Meaning? {
  "light" or "pale" or "lt"       => :shade(:light)
  "dark" or "dk"                  => :shade(:dark)
  "band"                          => :shape(:unstated)  // People call flags bands too.
  "ring"                          => :shape(:ring)
  "flag"                          => :shape(:flag)
  "bands" or "rings"              => :plural_noun
  "plain" or "blank" or "uncoded" => :plain
  "lettering" or "letters" or "lettered" or "text" or "number" => :lettering
  "code" or "coded" or "engraved" or "inscribed" or "reading" => :lettering
  "unread" or "not read" or "unreadable" or "illegible" => :unread
  else                            => none
}

pub table place_phrase(phrase: Str) -> Meaning? {
  "left" or "l"                => :side(:left)
  "right" or "r leg" or "on r" => :side(:right)
  "both legs" or "each leg"    => :side(:both)
  "one leg" or "left or right" or "right or left" => :side(:one)
  "other"                      => :side(:other)
  "upper" or "tibia"           => :height(:upper)
  "above the knee" or "above knee" or "above the joint" or "above joint" => :height(:upper)
  "lower" or "tarsus"          => :height(:lower)
  "below the knee" or "below knee" or "below the joint" or "below joint" => :height(:lower)
  "ul"                         => :position(:left, :upper)
  "ll"                         => :position(:left, :lower)
  "ur"                         => :position(:right, :upper)
  "lr"                         => :position(:right, :lower)
  "upper legs" or "both upper legs" or "above the knees" => :position(:both, :upper)
  "lower legs" or "both lower legs" or "below the knees" => :position(:both, :lower)
  else                         => none
}

table view_phrase(phrase: Str) -> Meaning? {
  "none" or "nothing" or "bare" or "empty" or "unbanded" or "unringed" => :bare
  "no bands" or "no band" or "no rings" or "no ring" => :bare
  "unseen" or "not seen" or "wasnt seen" or "not visible" or "unknown" => :unseen
  "hidden" or "obscured" or "tucked" or "tucked up" or "in water" or "underwater" => :unseen
  "didnt see" or "did not see" or "couldnt see" or "could not see" or "cant see" => :unseen
  // These could as well be said of a hidden leg as of a bare one.
  "none seen" or "nothing seen" or "no bands seen" or "no rings seen" => :unseen
  "none visible" or "nothing visible" or "no bands visible" or "no rings visible" => :unseen
  "at least" or "only saw" or "saw only" or "could only see" => :partial_before
  "maybe more" or "possibly more" or "partly hidden" or "partly seen" => :partial_after
  "rest hidden" or "rest not seen" => :partial_after
  else                             => none
}

table linking_phrase(phrase: Str) -> Meaning? {
  "over" or "on top of" => :over
  "above"               => :relative(:upper)
  "under" or "beneath"  => :under
  "below"               => :relative(:lower)
  "or" or "or maybe" or "or possibly" or "or perhaps" => :alternative
  "either"              => :either
  "maybe" or "possibly" or "probably" or "perhaps" or "poss" or "prob" or "i think" => :hedge
  "and" or "but"        => :stop
  "a" or "an" or "the" or "i" or "it" or "its" or "bird" or "birds" or "leg" => :filler
  "is" or "was" or "has" or "had" or "saw" or "wearing" or "with" or "on" or "only" => :filler
  "color" or "colour" or "any bands" or "any rings" => :filler
  else                  => none
}

pub table meaning_of_sign(sign: Char) -> Meaning? {
  '/'                             => :over
  '?'                             => :question_mark
  '-' or '–' or '—'               => :dash
  ':' or '='                      => :colon
  ','                             => :comma
  ';' or '.' or '!' or '\n'       => :stop
  ' ' or '\t' or '\r' or '\u{a0}' => :filler
  else                            => none
}

// Reads a word such as "RW" or "GfM", in which each capital is a band, and "f" makes it a flag.
pub fn read_initials(word: [u8]) -> Bands? {
  var bands = List<Band>()
  for at, letter in word {
    if letter is 'A'..='Z' {
      colors = try colors_named("{Char(letter.lower_ascii())}")
      bands.push(Band { colors, shape: if word.get(at + 1) == 'f' { :flag } else { :unstated } })
    } else if letter != 'f' or word.get(at - 1) is not some('A'..='Z') {
      return none
    }
  }

  Bands.of(bands)
}

// Studies only tell apart the shades of green and of blue.
pub fn with_shade(color: Color, shade: Shade) -> Color {
  match (color, shade) {
    (:green, :light) => :light_green
    (:green, :dark) => :dark_green
    (:blue, :light) => :light_blue
    (:blue, :dark) => :dark_blue
    else => color
  }
}

// The words and signs that a description may use. Every rule goes by a word's `Meaning`, so a
// synonym only has to be added to the right row here.

import ./sighting { Band, Bands, Color, Shape }

pub type Side = left | right | both | one | other
pub type Height = upper | lower
pub type Shade = light | dark

// How a height was named: "upper", "tibia", or in passing, as in "above the knee" and "(upper)".
// The first two can follow "either" to mean both legs, and the first is a label in "upper red".
pub type Phrasing = adjective | noun | aside

// Why a list may not be all that's there.
pub type Remark = maybe_more | rest_hidden

// What ends a clause. Only a `full_stop` also ends its sentence.
pub type Stop = conjunction | pause | full_stop

// A word that says nothing by itself, though it may change how the words beside it are read.
pub type Filler =
  | had  // "Both legs had" begins a list of what's on both.
  | saw  // It makes a later "nothing" unseen, and ends the list that "both legs had" began.
  | mistyped_saw  // It only makes a later "nothing" unseen.
  | bird  // It ends the list that "both legs had" began.
  | along_with  // It tells "white with letters" from "white letters", after a lone R.
  | on  // "On either" is of the legs.
  | leg  // So is "either leg".
  | other

pub type Meaning =
  | colors(List<Color>)
  | shade(Shade)
  | shape(Shape)
  | initials(Bands)  // "RW" or "Gf".
  | plural_noun
  | plain
  | lettering
  | unread
  | reading(Text)
  | side(Side)
  | either_leg  // The "either" of "no bands on either leg".
  | height(Height, Phrasing)
  | position(Side, Height)
  | over
  | under
  | alternative
  | either_color  // The "either" of "red over either blue or green".
  | hedge
  | partial_before
  | partial_after(Remark)
  | bare
  | unseen
  | question_mark
  | dash
  | colon
  | comma
  | stop(Stop)
  | end
  // The rest are settled by the words around them, or left out, before any clause is read.
  | i_think           // A hedge, which may cover its whole sentence.
  | only_saw          // A partial view, which is also a "saw".
  | nothing           // It may be bare or unseen.
  | relative(Height)  // "Above" or "below", which may be of a band or of the joint.
  | either            // It may be of a band's colors, of the legs, or of neither.
  | mistyped_either
  | filler(Filler)
  | space

// Whether it comes between two clauses.
pub fn Meaning.is_break(self) -> Bool { self is :comma | :stop(_) | :end }

pub fn Meaning.is_leg(self) -> Bool { self is :side(_) | :either_leg }

pub fn Meaning.is_place(self) -> Bool { @is_leg() or self is :height(_, _) | :position(_, _) }

pub const max_phrase_words = 4

// `phrase` is what was `typed`, in lower case, with no apostrophes, and one space between its
// words.
pub fn meaning_of(phrase: Str, typed: [u8]) -> Meaning? {
  if colors_named(phrase) is some(colors) { return :colors(colors) }

  meaning = try (band_phrase(phrase)
    else place_phrase(phrase)
    else view_phrase(phrase)
    else linking_phrase(phrase))
  if typed.size == phrase.size { return meaning }
  as_mistyped(meaning, typed.utf8_lossy().lower_ascii())
}

// A phrase that was `typed` with a stray apostrophe or space, as in "I think'", is still read. But
// if that breaks the part that's named here, it's read as a plainer phrase.
fn as_mistyped(meaning: Meaning, typed: Str) -> Meaning {
  match meaning {
    :i_think if not typed.ends_with("think") => :hedge
    :only_saw if not typed.contains("saw") and not typed.ends_with("only see") => :partial_before
    :nothing if not typed.starts_with("no") => :bare
    :partial_after(_) if not typed.ends_with("more") => :partial_after(:rest_hidden)
    :height(height, _) => :height(height, :aside)
    :either => :mistyped_either
    :filler(:saw) if typed.contains("saw") => :filler(:mistyped_saw)
    :filler(_) => :filler(:other)
    else => meaning
  }
}

// An initial that's commonly used for two colors stands for either.
table colors_named(word: Str) -> List<Color>? {
  "red" or "r"                    => [:red]
  "orange" or "o"                 => [:orange]
  "yellow" or "y"                 => [:yellow]
  "green" or "grn" or "g"         => [:green]
  "lime" or "lg"                  => [:light_green]
  "dg"                            => [:dark_green]
  "blue" or "blu"                 => [:blue]
  "lb"                            => [:light_blue]
  "navy" or "db"                  => [:dark_blue]
  "purple" or "violet" or "mauve" => [:purple]
  "pink" or "pk"                  => [:pink]
  "brown" or "brn"                => [:brown]
  "white" or "wht" or "w"         => [:white]
  "gray" or "grey" or "gy"        => [:gray]
  "black" or "blk" or "bk" or "k" => [:black]
  "metal" or "silver" or "aluminum" or "aluminium" or "m" => [:metal]
  "b" or "bl"                     => [:blue, :black]
  "p"                             => [:pink, :purple]
  "unknown color" or "unknown colour" or "something" => some([])
  else                            => none
}

table band_phrase(phrase: Str) -> Meaning? {
  "light" or "pale" or "lt"       => :shade(:light)
  "dark" or "dk"                  => :shade(:dark)
  "band"                          => :shape(:unstated)  // People call flags bands too.
  "ring"                          => :shape(:ring)
  "flag"                          => :shape(:flag)
  "bands" or "rings"              => :plural_noun
  "plain" or "blank" or "uncoded" => :plain
  "lettering" or "letters" or "lettered" or "text" or "number" => :lettering
  "code" or "coded" or "engraved" or "inscribed" or "reading" => :lettering
  "unread" or "not read" or "unreadable" or "illegible" => :unread
  else                            => none
}

table place_phrase(phrase: Str) -> Meaning? {
  "left" or "l"                => :side(:left)
  "right" or "r leg" or "on r" => :side(:right)
  "both legs" or "each leg"    => :side(:both)
  "one leg" or "left or right" or "right or left" => :side(:one)
  "other"                      => :side(:other)
  "upper"                      => :height(:upper, :adjective)
  "tibia"                      => :height(:upper, :noun)
  "above the knee" or "above knee" or "above the joint" or "above joint" => :height(:upper, :aside)
  "lower"                      => :height(:lower, :adjective)
  "tarsus"                     => :height(:lower, :noun)
  "below the knee" or "below knee" or "below the joint" or "below joint" => :height(:lower, :aside)
  "ul"                         => :position(:left, :upper)
  "ll"                         => :position(:left, :lower)
  "ur"                         => :position(:right, :upper)
  "lr"                         => :position(:right, :lower)
  "upper legs" or "both upper legs" or "above the knees" => :position(:both, :upper)
  "lower legs" or "both lower legs" or "below the knees" => :position(:both, :lower)
  else                         => none
}

table view_phrase(phrase: Str) -> Meaning? {
  "bare" or "empty" or "unbanded" or "unringed" => :bare
  "none" or "nothing" or "no bands" or "no band" or "no rings" or "no ring" => :nothing
  "unseen" or "not seen" or "wasnt seen" or "not visible" or "unknown" => :unseen
  "hidden" or "obscured" or "tucked" or "tucked up" or "in water" or "underwater" => :unseen
  "didnt see" or "did not see" or "couldnt see" or "could not see" or "cant see" => :unseen
  // These could as well be said of a hidden leg as of a bare one.
  "none seen" or "nothing seen" or "no bands seen" or "no rings seen" => :unseen
  "none visible" or "nothing visible" or "no bands visible" or "no rings visible" => :unseen
  "at least"                                   => :partial_before
  "only saw" or "saw only" or "could only see" => :only_saw
  "maybe more" or "possibly more"              => :partial_after(:maybe_more)
  "partly hidden" or "partly seen"             => :partial_after(:rest_hidden)
  "rest hidden" or "rest not seen"             => :partial_after(:rest_hidden)
  else                                         => none
}

table linking_phrase(phrase: Str) -> Meaning? {
  "over" or "on top of" => :over
  "above"               => :relative(:upper)
  "under" or "beneath"  => :under
  "below"               => :relative(:lower)
  "or" or "or maybe" or "or possibly" or "or perhaps" => :alternative
  "either"              => :either
  "maybe" or "possibly" or "probably" or "perhaps" or "poss" or "prob" => :hedge
  "i think"             => :i_think
  "and" or "but"        => :stop(:conjunction)
  "has" or "had"        => :filler(:had)
  "saw"                 => :filler(:saw)
  "it" or "bird"        => :filler(:bird)
  "with"                => :filler(:along_with)
  "on"                  => :filler(:on)
  "leg"                 => :filler(:leg)
  "a" or "an" or "the" or "i" or "its" or "birds" or "is" or "was" or "wearing" => :filler(:other)
  "only" or "color" or "colour" or "any bands" or "any rings" => :filler(:other)
  else                  => none
}

pub table meaning_of_sign(sign: Char) -> Meaning? {
  '/'                             => :over
  '?'                             => :question_mark
  '-' or '–' or '—'               => :dash
  ':' or '='                      => :colon
  ','                             => :comma
  ';' or '\n'                     => :stop(:pause)
  '.' or '!'                      => :stop(:full_stop)
  ' ' or '\t' or '\r' or '\u{a0}' => :space
  else                            => none
}

// A `remark` is what's in a pair of brackets, in lower case.
pub fn is_doubt_in_brackets(remark: Str) -> Bool { remark is "?" | "unsure" }

pub fn place_in_brackets(remark: Str) -> Meaning? {
  meaning = try place_phrase(remark)
  if meaning is :height(height, _) { :height(height, :aside) } else { meaning }
}

// Whether it may be a word or a place even in capitals, and so not lettering.
pub fn is_word_in_brackets(remark: Str) -> Bool {
  remark is "r" | "unsure" or place_phrase(remark) is not none
}

// Straight after a band, one of these is as likely to be its lettering.
pub fn is_article_or_pronoun(capitals: Str) -> Bool {
  capitals is "A" | "AN" | "THE" | "I" | "IT" | "ITS"
}

// Reads a word such as "RW" or "GfM", in which each capital is a band, and "f" makes it a flag.
pub fn read_initials(word: [u8]) -> Bands? {
  var bands = List<Band>()
  for at, letter in word {
    if letter is 'A'..='Z' {
      colors = try colors_named("{Char(letter.lower_ascii())}")
      bands.push(Band { colors, shape: if word.get(at + 1) == 'f' { :flag } else { :unstated } })
    } else if letter != 'f' or word.get(at - 1) is not some('A'..='Z') {
      return none
    }
  }

  Bands.of(bands)
}

// Studies only tell apart the shades of green and of blue.
pub fn with_shade(color: Color, shade: Shade) -> Color {
  match (color, shade) {
    (:green, :light) => :light_green
    (:green, :dark) => :dark_green
    (:blue, :light) => :light_blue
    (:blue, :dark) => :dark_blue
    else => color
  }
}

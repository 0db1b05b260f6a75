// Why a description is refused. Each reason is a case where a guess could change the sighting.

pub table Reason  | advice: Str {
  empty           | "describe the bands, as in \"left: red over blue; right: not seen\""
  unknown_word    | "this isn't a known word; if it's a band's lettering, put it in quotes"
  ambiguous       | "this could mean more than one thing, so spell it out, or put lettering in quotes"
  bad_lettering   | "lettering is letters and digits in quotes, with ? or one * for what wasn't read"
  expected_bands  | "expected a band, \"none\" or \"not seen\" here"
  unexpected      | "expected \"over\" between bands, or a semicolon between positions"
  unclear_order   | "list these bands from top to bottom, with \"over\" between them"
  no_leg          | "say which leg this was on, or join it to the other bands with \"over\""
  mixed_sides     | "use either \"left\" and \"right\", or \"one leg\" and \"other leg\""
  described_twice | "this leg was already described; give it once, or each half of it once"
  unclear_choice  | "give one list, with \"either\" before a choice of colors, or \"maybe\" before a list that's in doubt"
  left_blank      | "write \"not seen\" after this place, or \"none\" if it had no bands"
  too_long        | "describe just the bands, in at most 1,000 bytes"
  unclear_doubt   | "name the legs, and write \"left: maybe RW\" for bands in doubt, or \"left: RW over something\" for one more band"
  red_or_right    | "write \"red\" for a red band, or \"right:\" for the right leg"
  unclear_either  | "name each leg, or give this a sentence of its own, as in \"Couldn't see either tibia\""
  unclear_height  | "give each leg its own height, as in \"lower right: metal; lower left: none\", or its own sentence"
  one_or_both     | "say which leg had the band, as in \"upper left: red\", \"one leg: upper red\" or \"both legs: upper red\""
}

// `start..end` are the bytes of the description that are at fault.
pub data Unreadable { reason: Reason, start: Size, end: Size }

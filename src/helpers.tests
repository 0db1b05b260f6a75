// What the tests of several modules share.

import random
import ../birdband { Studies, in_words, read_sighting }
import ./sighting { Sighting }

pub fn reworded(text: Str) -> Text { in_words(read_sighting(text)) }

// Returns none if the description is refused.
pub fn record_of(text: Str) -> Sighting? {
  read_sighting(text) catch _ { none }
}

// The reason that a description is refused for, and the bytes at fault.
pub fn refusal(text: Str) -> Text {
  _ = read_sighting(text) catch e {
    return "{e.reason.name} at '{text.bytes[e.start..e.end].utf8_lossy()}'"
  }

  "accepted"
}

pub const sample_tables: [u8] = embed "../examples/studies.txt"

// The second word of the name of each sample study that matches.
pub fn names_for(text: Str) -> Text {
  Studies.read(sample_tables)
    .report(text).matches
    .map(found => found.study_name.cut(' ').1 else "")
    .join(" ")
}

// The text of one sample study's match.
pub fn written(study_name: Str, text: Str) -> Text {
  matches = Studies.read(sample_tables).report(text).matches
  matches.first_where(found => found.study_name.ends_with(study_name))?.text else "ruled out"
}

// The table of one study, from its rows with "; " between them.
pub fn table_of(rows: Str) -> Text { "study S\n" + rows.replace("; ", "\n") }

pub fn pick<T: Copy + Owned>(edit rng: random.Rng, choices: [T]) -> T {
  choices[rng.below(choices.size)]
}

// Reads a birdwatcher's description of colored leg bands, and rewrites it for each study that the
// bird could belong to.

// **No crash.** A panic would end the forum's server, and an endless loop would hang it.
must not panic

// Only a release checks this line, so each export with a loop also has a claim for `stet prove`.
must terminate

import ./src/correction
import ./src/description
import ./src/doubt
import ./src/notation
import ./src/rewriting { NearMiss, Rewriting }
import ./src/sighting { Sighting }
import ./src/study { Study }
import ./src/tables { BadTable }
import ./src/truth
import ./src/unreadable { Unreadable }
import ./src/wording

// The studies' tables. They never change once they're read, so any number of threads may share
// them.
pub type Studies { all: List<Study> }
  claim tables.have_own_names(@all)

pub data Report {
  sighting: Sighting,
  // One for each study whose scheme could fit, in the order of the tables.
  matches: List<Rewriting>,
  // One for each other study that would fit but for one slip, in the same order.
  near_misses: List<NearMiss>,
}

// Reads the tables of any number of studies. The text may be freed afterward.
export fn Studies.read(text: [u8]) -> Studies fails BadTable {
  claim terminates

  Studies { all: tables.read(text) }
}

// Reads a member's description, which may be any bytes, and compares it with each study.
export fn Studies.report(self, text: [u8]) -> Report fails Unreadable {
  claim terminates

  // **No long post is read,** and no other is refused for its length.
  claim (fails Unreadable { reason: :too_long, .. }) == (text.size > 1000)

  // Any description that can be read gets a report, of just the record that was read.
  claim if read_sighting(text) returns record { succeeds and result.sighting == record }

  // **Ruled out by evidence.**
  claim if succeeds {
    every target in @all {
      if truth.could_be_of(result.sighting, target.layouts) {
        result.matches.any(found => found.study_name == target.name)
      }
    }
  }

  // **Unseen isn't bare,** **Order** and **Doubt survives.**
  claim if succeeds {
    every found in result.matches {
      any target in @all {
        found.study_name == target.name
          and notation.shows_sighting(found.notation, found.notes, result.sighting, target)
          and doubt.has_notes(found.text, found.notation, found.notes)
      }
    }
  }

  // **One slip away.**
  claim if succeeds {
    every target in @all {
      if correction.is_one_slip_away(result.sighting, target.layouts) {
        result.near_misses.any(near => near.written.study_name == target.name)
      }
    }
  }

  // No study is both a match and a near miss.
  claim if succeeds {
    every near in result.near_misses {
      every found in result.matches { found.study_name != near.written.study_name }
    }
  }

  // **A near miss says what I saw,** and **A near miss is honest.**
  claim if succeeds {
    every near in result.near_misses {
      any target in @all {
        near.written.study_name == target.name
          and notation.shows_as_given(
            near.written.notation, near.written.notes, result.sighting, target,
          )
          and correction.are_just_the_slips(near.slips, result.sighting, target.layouts)
          and doubt.admits_slips(near.written.notes, near.slips)
          and doubt.has_notes(near.written.text, near.written.notation, near.written.notes)
      }
    }
  }

  seen = read_sighting(text)
  var matches = List<Rewriting>(), near_misses = List<NearMiss>()
  for target in @all {
    if rewriting.rewrite(seen, target) is some(found) {
      matches.push(found)
    } else if rewriting.near_miss(seen, target) is some(near) {
      near_misses.push(near)
    }
  }

  Report { sighting: seen, matches, near_misses }
}

// Reads a member's description, without comparing it with any study.
export fn read_sighting(text: [u8]) -> Sighting fails Unreadable {
  claim terminates

  // **No long post is read,** and no other is refused for its length.
  claim (fails Unreadable { reason: :too_long, .. }) == (text.size > 1000)

  description.read(text)
}

// Returns the record in plain words, for the member to confirm.
export fn in_words(seen: Sighting) -> Text {
  claim terminates

  wording.of_sighting(seen)
}

// Returns what to tell the member whose description was refused.
export fn description_advice(problem: Unreadable) -> Str { problem.reason.advice }

// Returns what to tell the author of a table that was refused.
export fn table_advice(problem: BadTable) -> Str { problem.mistake.advice }

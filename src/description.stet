// Reads a whole description, in the compact form or in words.

import ./clauses
import ./compact
import ./context
import ./dashes
import ./placing
import ./reader { Reader }
import ./sighting { Sighting }
import ./tokens
import ./unreadable { Unreadable }

// Time and memory grow with a description's bytes times the number of studies.
const max_size = 1000

pub fn read(text: [u8]) -> Sighting fails Unreadable {
  claim (fails Unreadable { reason: :too_long, .. }) == (text.size > 1000)
  claim if text.size > 1000 { compact.read never called and tokens.split never called }

  if text.size > max_size {
    fail Unreadable { reason: :too_long, start: max_size, end: text.size }
  }

  seen = compact.read(text) else return read_words(text)
  (head, _) = text.cut(':')
  if head.trim() == "R" {
    // "R: M" is metal on the right, but "R:M" could also have red on the left.
    if text.trim().starts_with("R: ") { return read_words(text) }
    fail Unreadable { reason: :ambiguous, start: 0, end: head.size }
  }

  if compact.find_unclear_doubt(text) is some(at) {
    fail Unreadable { reason: :unclear_doubt, start: at, end: at + 1 }
  }

  seen
}

fn read_words(text: [u8]) -> Sighting {
  found = context.settle(tokens.split(text))
  all = clauses.read(Reader { rest: found, text_size: text.size })
  if all.is_empty() { fail Unreadable { reason: :empty, start: 0, end: text.size } }

  seen = placing.assemble(all)
  dashes.refuse_blanks(all)
  seen
}

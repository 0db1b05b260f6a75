// Reads a birdwatcher's description of colored leg bands, and rewrites it for each study that the
// bird could belong to.

import ./src/sighting { Sighting }
import ./src/description
import ./src/unreadable { Unreadable }
import ./src/wording

// Reads a member's description, which may be any bytes.
export fn read_sighting(text: [u8]) -> Sighting fails Unreadable { description.read(text) }

// Returns what to tell the member whose description was refused.
export fn description_advice(problem: Unreadable) -> Str { problem.reason.advice }

// Returns the record in plain words, for the member to confirm.
export fn in_words(seen: Sighting) -> Text { wording.of_sighting(seen) }

// Reads a birdwatcher's description of colored leg bands, and rewrites it for each study that the
// bird could belong to.

import ./src/sighting { Sighting }
import ./src/wording

// Returns the record in plain words, for the member to confirm.
export fn in_words(seen: Sighting) -> Text { wording.of_sighting(seen) }

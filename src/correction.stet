// For proofs only: what it means for a study to fit once a slip is put right. None of this calls
// the code that finds slips.

import ./sighting { Band }

pub spec fn replaced(bands: [Band], at: Int, band: Band) -> [Band] {
  require 0 <= at < bands.size

  bands[..at] + [band] + bands[at + 1..]
}

pub spec fn swapped(bands: [Band], first: Int) -> [Band] {
  require 0 <= first < bands.size - 1

  bands[..first] + [bands[first + 1]] + [bands[first]] + bands[first + 2..]
}

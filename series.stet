// The readings that a curve is fitted to, and which way each of them faces.
import ./jumps { Jumps }
import ./readings { Reading }

pub type MaxGap = Int where it >= 0

// A reading can be used on both sides of its tick, unless a jump is there too. Then the first of a
// pair faces only backward, and any other reading only forward.
pub data Series {
  readings: [Reading],  // These are just the ones that are kept.

  // For each reading, whether it was the first of a pair in the caller's list. Its neighbors here
  // can't show that, since the second may have been left out.
  was_first: List<Bool>,
  jumps: Jumps,
  max_gap: MaxGap,
} where was_first.size == readings.size

pub fn Series.faces_forward(self, at: Int) -> Bool {
  require 0 <= at < @readings.size

  not @was_first[at]
}

pub fn Series.faces_backward(self, at: Int) -> Bool {
  require 0 <= at < @readings.size

  @was_first[at] or not @jumps.has(@readings[at].tick)
}

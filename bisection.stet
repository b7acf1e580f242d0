// A binary search over ticks.
import ./readings { Tick }

// Returns the tick at which a test becomes true, given that it's false at `from` and true at `to`.
pub inline fn bisect(from: Tick, to: Tick, is_past: fn(Tick) -> Bool) -> Tick {
  require from < to

  var low = from, high = to
  while high - low > 1 {
    // The test stays true at `high` and false at `low`.
    invariant from <= low < high <= to and (high == to or is_past(high))
    invariant low == from or not is_past(low)  // The test is never tried at `from`.
    decreases high - low

    middle = low + (high - low) / 2
    if is_past(middle) { high = middle } else { low = middle }
  }

  high
}

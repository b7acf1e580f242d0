// Decides which neighboring readings may be joined.
import ./readings { Reading, Tick }
import ./series { Series }

// Why some time is uncovered. If a gap is too long and also has a jump, the reason is the jump.
pub type Reason = outside_readings | jump | too_long

pub data Gap { from: Tick, to: Tick, reason: Reason } where from <= to

// Returns why the reading at an index can't be joined to the one before it, or none if it can.
pub fn break_before(series: Series, at: Int) -> Reason? {
  require 0 < at < series.readings.size, series.readings[at - 1].tick <= series.readings[at].tick

  claim (result is none) == may_join(series, at)
  claim if result is some(reason) { reason == reason_at(series, at) }

  (from, to) = (series.readings[at - 1].tick, series.readings[at].tick)
  if from == to or not series.faces_forward(at - 1) { return :jump }
  if series.jumps.first_from(from + 1) is some(jump)
      and (jump < to or (jump == to and not series.faces_backward(at))) {
    return :jump
  }

  if to - from > series.max_gap { :too_long } else { none }
}

// Says whether the time from the reading before an index to the one at it should be covered.
pub spec fn may_join(series: Series, at: Int) -> Bool {
  require 0 < at < series.readings.size

  has_no_jump(series, at)
    and series.readings[at].tick - series.readings[at - 1].tick <= series.max_gap
}

// No jump separates the reading at an index from the one before it.
spec fn has_no_jump(series: Series, at: Int) -> Bool {
  require 0 < at < series.readings.size

  (from, to) = (series.readings[at - 1].tick, series.readings[at].tick)
  from < to and not series.was_first[at - 1] and every jump in series.jumps.ticks {
    jump <= from or jump > to or (jump == to and series.was_first[at])
  }
}

// The readings from `start` up to `end` are all joined, and no others are joined to them.
pub spec fn is_run(series: Series, start: Int, end: Int) -> Bool {
  0 <= start < end <= series.readings.size
    and (start == 0 or not may_join(series, start))
    and (every at in start + 1..end { may_join(series, at) })
    and (end == series.readings.size or not may_join(series, end))
}

// Says why the time that ends at the reading at an index is uncovered, given that it is. The index
// after the last stands for the time that follows the readings.
pub spec fn reason_at(series: Series, at: Int) -> Reason {
  if at <= 0 or at >= series.readings.size { return :outside_readings }

  // A gap is only too long if a higher limit would have bridged it.
  if has_no_jump(series, at) { :too_long } else { :jump }
}

// No marked jump and no overlong gap lies anywhere between the first reading and the last.
pub spec fn is_unbroken(run: [Reading], jumps: [Tick], max_gap: Int) -> Bool {
  run.size > 0
    and (every at in 1..run.size { 0 < run[at].tick - run[at - 1].tick <= max_gap })
    and every jump in jumps { not (run[0].tick < jump < run[run.size - 1].tick) }
}

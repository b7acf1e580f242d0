// Decides which neighboring readings may be joined.
import ./jumps { Jumps }
import ./readings { Reading, Tick, is_blank }

// Why some time is uncovered. If a gap is too long and also has a jump, the reason is the jump.
pub type Reason = outside_readings | jump | too_long

pub data Gap { from: Tick, to: Tick, reason: Reason } where from <= to

// Says whether the time from the reading before an index to the one at it should be covered.
pub spec fn may_join(readings: [Reading], at: Int, jumps: [Tick], max_gap: Int) -> Bool {
  require 0 < at < readings.size

  (from, to) = (readings[at - 1].tick, readings[at].tick)
  ends_at_pair = at + 1 < readings.size and readings[at + 1].tick == to
  0 < to - from <= max_gap
    and not is_blank(readings[at - 1])
    and every jump in jumps { jump <= from or jump > to or (jump == to and ends_at_pair) }
}

// The readings from `start` up to `end` are all joined, and no others are joined to them.
pub spec fn is_run(readings: [Reading], start: Int, end: Int, jumps: [Tick], max_gap: Int) -> Bool {
  0 <= start < end <= readings.size
    and (start == 0 or not may_join(readings, start, jumps, max_gap))
    and (every at in start + 1..end { may_join(readings, at, jumps, max_gap) })
    and (end == readings.size or not may_join(readings, end, jumps, max_gap))
}

// Says why the time that ends at the reading at an index is uncovered, given that it is. The index
// after the last stands for the time that follows the readings.
pub spec fn reason_at(readings: [Reading], at: Int, jumps: [Tick]) -> Reason {
  if at <= 0 or at >= readings.size { return :outside_readings }

  // A gap is only too long if a higher limit would have bridged it.
  length = readings[at].tick - readings[at - 1].tick
  if may_join(readings, at, jumps, length) { :too_long } else { :jump }
}

// No marked jump and no overlong gap lies anywhere between the first reading and the last.
pub spec fn is_unbroken(run: [Reading], jumps: [Tick], max_gap: Int) -> Bool {
  run.size > 0
    and (every at in 1..run.size { 0 < run[at].tick - run[at - 1].tick <= max_gap })
    and every jump in jumps { not (run[0].tick < jump < run[run.size - 1].tick) }
}

// Returns why the reading at an index can't be joined to the one before it, or none if it can.
pub fn break_before(readings: [Reading], at: Int, jumps: Jumps, max_gap: Int) -> Reason? {
  require 0 < at < readings.size, readings[at - 1].tick <= readings[at].tick

  claim (result is none) == may_join(readings, at, jumps.ticks, max_gap)
  claim if result is some(reason) { reason == reason_at(readings, at, jumps.ticks) }

  if is_blank(readings[at - 1]) { return :jump }

  (from, to) = (readings[at - 1].tick, readings[at].tick)
  if from == to or jumps.has_between(from, to) or is_just_after_jump(readings, at, jumps) {
    return :jump
  }

  if to - from > max_gap { :too_long } else { none }
}

// A reading at a jump's tick gives the rate after the jump, unless it's the first of a pair.
pub fn is_just_after_jump(readings: [Reading], at: Int, jumps: Jumps) -> Bool {
  require 0 <= at < readings.size

  is_first_of_pair = at + 1 < readings.size and readings[at + 1].tick == readings[at].tick
  jumps.has(readings[at].tick) and not is_first_of_pair
}

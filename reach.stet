// Decides how far each reading reaches into the uncovered time beside it.
import ./breaks { Jumps, is_just_after_jump }
import ./hole { Hole }
import ./readings { Reading }
import ./timeline { Gap, Span }

// Adds estimates to the uncovered spans, given the span that ends at each reading and then the one
// that follows the last.
pub fn fill_holes(edit spans: List<Span>, readings: [Reading], jumps: Jumps, reach: Int) {
  require spans.size == readings.size + 1, reach >= 0

  if reach == 0 { return }
  for at in 0..spans.size {
    :uncovered(hole) = spans[at] else continue
    spans[at] = :uncovered(fill(hole.gap, readings, at, jumps, reach))
  }
}

// Fills the gap that ends at the reading at an index, or that follows the last.
fn fill(gap: Gap, readings: [Reading], at: Int, jumps: Jumps, reach: Int) -> Hole {
  require 0 <= at <= readings.size, reach >= 0

  var hole = Hole(gap)
  if at > 0 {
    hole.forward_to = gap.from + min(reach, room_forward(gap, jumps))
    hole.forward_rate = readings[at - 1].rate
  }

  if at < readings.size and not is_just_after_jump(readings, at, jumps) {
    hole.backward_from = gap.to - min(reach, room_backward(gap, jumps))
    hole.backward_rate = readings[at].rate
  }

  hole
}

// Returns how many of a gap's ticks the reading at its start may have.
fn room_forward(gap: Gap, jumps: Jumps) -> Int {
  if gap.reason is :too_long { return (gap.to - gap.from).ceil_div(2) }
  min(gap.to, jumps.first_from(gap.from + 1) else gap.to) - gap.from
}

// Returns how many of a gap's ticks the reading at its end may have.
fn room_backward(gap: Gap, jumps: Jumps) -> Int {
  if gap.reason is :too_long { return (gap.to - gap.from) / 2 }
  gap.to - max(gap.from, jumps.last_before(gap.to) else gap.from)
}

// Decides how far each reading reaches into the uncovered time beside it.
import ./breaks { Jumps, is_just_after_jump }
import ./decay { fit_tail }
import ./hole { Hole }
import ./readings { Reading }
import ./timeline { Gap, Span }

// Adds estimates to the uncovered spans, given the span that ends at each reading and then the one
// that follows the last.
pub fn fill_holes(
  edit spans: List<Span>,
  readings: [Reading],
  jumps: Jumps,
  reach: Int,
  decaying_tails: Bool,
) {
  require spans.size == readings.size + 1, reach >= 0

  if reach == 0 { return }
  for at in 0..spans.size {
    :uncovered(hole) = spans[at] else continue
    var filled = hold_readings(hole.gap, readings, at, jumps, reach)
    if decaying_tails { filled = with_tail(filled, spans[..at]) }
    spans[at] = :uncovered(filled)
  }
}

// Fills the gap that ends at the reading at an index, or that follows the last.
fn hold_readings(gap: Gap, readings: [Reading], at: Int, jumps: Jumps, reach: Int) -> Hole {
  require 0 <= at <= readings.size, reach >= 0

  var hole = Hole(gap)
  if at > 0 {
    hole.forward_to = gap.from + min(reach, room_forward(gap, jumps))
    hole.forward_rate = readings[at - 1].rate
  }

  if at < readings.size and not is_just_after_jump(readings, at, jumps) {
    hole.backward_from = gap.to - min(reach, room_backward(gap, jumps))
    hole.backward_rate = readings[at].rate
  }

  hole
}

// Puts the tail of the run before a hole in place of its held reading, or nothing if it has no
// tail.
fn with_tail(hole: Hole, before: [Span]) -> Hole {
  if before.last_items(2) is [:covered(first, _), :covered(second, _)]
      and fit_tail(first.start, second.start, second.end, hole.forward_to - hole.gap.from)
        is some(fall) {
    Hole { ..hole, tail_fall: fall }
  } else {
    Hole { ..hole, forward_to: hole.gap.from }
  }
}

// Returns how many of a gap's ticks the reading at its start may have.
fn room_forward(gap: Gap, jumps: Jumps) -> Int {
  if gap.reason is :too_long { return (gap.to - gap.from).ceil_div(2) }
  min(gap.to, jumps.first_from(gap.from + 1) else gap.to) - gap.from
}

// Returns how many of a gap's ticks the reading at its end may have.
fn room_backward(gap: Gap, jumps: Jumps) -> Int {
  if gap.reason is :too_long { return (gap.to - gap.from) / 2 }
  gap.to - max(gap.from, jumps.last_before(gap.to) else gap.from)
}

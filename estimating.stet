// Decides how far each reading reaches into the uncovered time beside it.
import ./breaks { Gap, may_join }
import ./decay { fit_tail }
import ./hole { Hole }
import ./jumps { Jumps }
import ./readings { Reading, Tick, is_in_order }
import ./series { Series }
import ./span { Span, are_measured_alike, has_no_estimates }
import ./timeline { is_span_at, lay_out }

// Returns all of a curve's spans, with their estimates.
pub fn spans_of(series: Series, reach: Int, decaying_tails: Bool) -> List<Span> {
  require reach >= 0
  proved require is_in_order(series.readings)

  var spans = lay_out(series)
  fill_holes(edit spans, series, reach, decaying_tails)
  spans
}

// Adds estimates to the uncovered spans, given the span that ends at each reading and then the one
// that follows the last.
fn fill_holes(edit spans: List<Span>, series: Series, reach: Int, decaying_tails: Bool) {
  require spans.size == series.readings.size + 1, reach >= 0
  proved require every at, span in spans { is_span_at(span, series, at) }
  proved require has_no_estimates(spans)

  claim are_measured_alike(spans, old spans)
  claim if reach == 0 { has_no_estimates(spans) }
  claim every at, span in spans { is_span_at(span, series, at) }
  claim every at, span in spans { is_filled_at(span, series, at, reach, decaying_tails) }

  if reach == 0 { return }
  for at in 0..spans.size {
    invariant are_measured_alike(spans, old spans)

    // The holes before `at` are finished.
    invariant every done in 0..at {
      is_filled_at(spans[done], series, done, reach, decaying_tails)
    }

    :uncovered(hole) = spans[at] else continue
    var filled = hold_readings(hole.gap, series, at, reach)
    if decaying_tails { filled = with_tail(filled, spans[..at]) }
    spans[at] = :uncovered(filled)
  }
}

// Fills the gap that ends at the reading at an index, or that follows the last.
fn hold_readings(gap: Gap, series: Series, at: Int, reach: Int) -> Hole {
  require 0 <= at <= series.readings.size, reach >= 0
  proved require is_span_at(:uncovered(Hole(gap)), series, at)

  claim result.gap == gap
  claim is_filled_at(:uncovered(result), series, at, reach, false)

  var hole = Hole(gap)
  if at > 0 and series.faces_forward(at - 1) {
    hole.forward_to = gap.from + min(reach, room_forward(gap, series.jumps))
    hole.forward_rate = series.readings[at - 1].rate
  }

  if at < series.readings.size and series.faces_backward(at) {
    hole.backward_from = gap.to - min(reach, room_backward(gap, series.jumps))
    hole.backward_rate = series.readings[at].rate
  }

  hole
}

// Puts the tail of the run before a hole in place of its held reading, or nothing if it has no
// tail.
fn with_tail(hole: Hole, before: [Span]) -> Hole {
  if before.last_items(2) is [:covered(first, _), :covered(second, _)]
      and fit_tail(first.start, second.start, second.end, hole.forward_to - hole.gap.from)
        is some(fall) {
    Hole { ..hole, tail_fall: fall }
  } else {
    Hole { ..hole, forward_to: hole.gap.from }
  }
}

// Returns how many of a gap's ticks the reading at its start may have.
fn room_forward(gap: Gap, jumps: Jumps) -> Int {
  if gap.reason is :too_long { return (gap.to - gap.from).ceil_div(2) }
  min(gap.to, jumps.first_from(gap.from + 1) else gap.to) - gap.from
}

// Returns how many of a gap's ticks the reading at its end may have.
fn room_backward(gap: Gap, jumps: Jumps) -> Int {
  if gap.reason is :too_long { return (gap.to - gap.from) / 2 }
  gap.to - max(gap.from, jumps.last_before(gap.to) else gap.from)
}

// If the span that ends at the reading at an index is uncovered, it has just the estimates that the
// readings at its ends should give it.
pub spec fn is_filled_at(
  span: Span,
  series: Series,
  at: Int,
  reach: Int,
  decaying_tails: Bool,
) -> Bool {
  require 0 <= at <= series.readings.size

  :uncovered(hole) = span else return true
  (readings, jumps) = (series.readings, series.jumps.ticks[..])
  goes_forward =
    at > 0 and not series.was_first[at - 1] and (not decaying_tails or has_tail(series, at))
  goes_backward = at < readings.size and (series.was_first[at] or not jumps.has(readings[at].tick))
  is_forward_end(hole.forward_to, hole.gap, jumps, if goes_forward { reach } else { 0 })
    and is_backward_end(hole.backward_from, hole.gap, jumps, if goes_backward { reach } else { 0 })
    and (hole.forward_to == hole.gap.from or carries_on(hole, readings, at, decaying_tails))
    and (hole.backward_from == hole.gap.to or identical(hole.backward_rate, readings[at].rate))
}

// A hole's forward estimate holds the reading before an index, or is the tail of the three there.
spec fn carries_on(hole: Hole, readings: [Reading], at: Int, decaying_tails: Bool) -> Bool {
  require (if decaying_tails { 3 } else { 1 }) <= at <= readings.size

  if not identical(hole.forward_rate, readings[at - 1].rate) { return false }
  if not decaying_tails { return hole.tail_fall is none }

  ticks = hole.forward_to - hole.gap.from
  hole.tail_fall is not none
    and identical(
      hole.tail_fall,
      fit_tail(readings[at - 3], readings[at - 2], readings[at - 1], ticks),
    )
}

// The three readings before an index are in one run, and are dying away.
spec fn has_tail(series: Series, at: Int) -> Bool {
  require at <= series.readings.size

  if at < 3 { return false }
  readings = series.readings
  (a, b, c) = (readings[at - 3].rate, readings[at - 2].rate, readings[at - 1].rate)
  may_join(series, at - 2) and may_join(series, at - 1) and (a > b > c > 0.0 or a < b < c < 0.0)
}

// An estimate from a gap's start passes neither the reach, a jump nor the middle of an overlong
// gap, and stops only at one of those or at the gap's end.
spec fn is_forward_end(end: Tick, gap: Gap, jumps: [Tick], reach: Int) -> Bool {
  limit = if gap.reason is :too_long { gap.to - (gap.to - gap.from) / 2 } else { gap.to }
  end <= min(gap.from + reach, limit)
    and (every jump in jumps { not (gap.from < jump < end) })
    and (end == min(gap.from + reach, limit) or (end > gap.from and jumps.has(end)))
}

spec fn is_backward_end(end: Tick, gap: Gap, jumps: [Tick], reach: Int) -> Bool {
  limit = if gap.reason is :too_long { gap.to - (gap.to - gap.from) / 2 } else { gap.from }
  end >= max(gap.to - reach, limit)
    and (every jump in jumps { not (end < jump < gap.to) })
    and (end == max(gap.to - reach, limit) or (end < gap.to and jumps.has(end)))
}

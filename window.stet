// Finds the spans in a window of time, and says what the window holds, for the claims about totals,
// estimates and gaps.
import ./breaks { Gap }
import ./hole { Estimate, Hole }
import ./readings { Tick, last_tick }
import ./span { Span, are_measured_alike, has_no_estimates, is_tiled, overlap, tiles_are_in_order }

part proofs/window

// Returns the spans that overlap or touch a window.
pub fn spans_in(spans: [Span], from: Tick, to: Tick) -> [Span] {
  require from <= to
  proved require is_tiled(spans)

  claim result.size > 0 and result[0].from() <= from and to <= result[result.size - 1].to()
  claim every at in 1..result.size { result[at - 1].to() == result[at].from() }
  claim every span in result {
    any other in spans { identical(span, other) }
  }

  claim every span in result { from <= span.to() and span.from() <= to }
  claim every stop in from..=to {
    identical(contents(result, from, stop), contents(spans, from, stop))
  }

  claim gaps_within(result, from, to) == gaps_within(spans, from, to)

  proof tiles_are_in_order(spans)
  first = spans.partition_point(span => span.to() < from)
  end = spans.partition_point(span => span.from() <= to)
  proof other_spans_add_nothing(spans, first, end, from, to)
  prove every stop in from..=to {
    identical(contents(spans[first..end], from, stop), contents(spans, from, stop))
  } by {
    other_spans_add_nothing(spans, first, end, from, stop)
  }

  spans[first..end]
}

// All that a total says about a window.
pub spec data Contents {
  amount: F64,
  error: F64,
  covered: Int,
  uncovered: Int,
  estimated_ticks: Int,
  estimated_amount: F64,
}

pub spec fn contents(spans: [Span], from: Tick, to: Tick) -> Contents {
  Contents {
    amount: amount_within(spans, from, to),
    error: error_within(spans, from, to),
    covered: covered_ticks(spans, from, to),
    uncovered: uncovered_ticks(spans, from, to),
    estimated_ticks: estimated_ticks(spans, from, to),
    estimated_amount: estimated_within(spans, from, to),
  }
}

pub spec fn covered_ticks(spans: [Span], from: Int, to: Int) -> Int {
  spans.sum(span => if span is :covered(_, _) { overlap(span, from, to) } else { 0 })
}

pub spec fn uncovered_ticks(spans: [Span], from: Int, to: Int) -> Int {
  spans.sum(span => if span is :uncovered(_) { overlap(span, from, to) } else { 0 })
}

pub spec fn estimated_ticks(spans: [Span], from: Tick, to: Tick) -> Int {
  spans.sum(span => if span is :uncovered(hole) { ticks_in_hole(hole, from, to) } else { 0 })
}

spec fn ticks_in_hole(hole: Hole, from: Tick, to: Tick) -> Int {
  max(0, min(to, hole.forward_to) - max(from, hole.gap.from))
    + max(0, min(to, hole.gap.to) - max(from, hole.backward_from))
}

// Adds up the areas of the stretches' parts that are inside a window, from the earliest on. The
// order matters, since each sum rounds.
pub spec fn amount_within(spans: [Span], from: Tick, to: Tick) -> F64 {
  last = spans.last() else return 0.0
  before = amount_within(spans[..spans.size - 1], from, to)
  if last is :covered(stretch, _) and overlap(last, from, to) > 0 {
    before + stretch.area(max(from, last.from()), min(to, last.to()))
  } else {
    before
  }
}

// Adds up the window's share of each stretch's error, in the same order.
pub spec fn error_within(spans: [Span], from: Tick, to: Tick) -> F64 {
  last = spans.last() else return 0.0
  before = error_within(spans[..spans.size - 1], from, to)
  if last is :covered(stretch, error) and overlap(last, from, to) > 0 {
    before + error * (F64(overlap(last, from, to)) / stretch.width())
  } else {
    before
  }
}

// Adds up the parts of the estimates that are inside a window, in the same order.
pub spec fn estimated_within(spans: [Span], from: Tick, to: Tick) -> F64 {
  last = spans.last() else return 0.0
  before = estimated_within(spans[..spans.size - 1], from, to)
  if last is :uncovered(hole) { plus_hole(before, hole, from, to) } else { before }
}

pub spec fn plus_hole(before: F64, hole: Hole, from: Tick, to: Tick) -> F64 {
  plus(plus(before, hole.estimate(:forward, from, to)), hole.estimate(:backward, from, to))
}

pub spec fn plus(before: F64, part: Estimate?) -> F64 {
  if part is some(estimate) { before + estimate.amount } else { before }
}

// Returns the contents of a window that stops in a span, given those of the spans before it.
pub spec fn with_part(before: Contents, span: Span, from: Tick, to: Tick) -> Contents {
  require span.from() <= from <= to <= span.to()

  if from == to { return before }
  match span {
    :covered(stretch, error) => Contents {
      ..before,
      amount: before.amount + stretch.area(from, to),
      error: before.error + error * (F64(to - from) / stretch.width()),
      covered: before.covered + to - from,
    }
    :uncovered(hole) => Contents {
      ..before,
      uncovered: before.uncovered + to - from,
      estimated_ticks: before.estimated_ticks + ticks_in_hole(hole, from, to),
      estimated_amount: plus_hole(before.estimated_amount, hole, from, to),
    }
  }
}

// No stretch that overlaps the window starts or ends at a negative reading.
pub spec fn is_nonnegative(spans: [Span], from: Int, to: Int) -> Bool {
  every span in spans {
    if span is :covered(stretch, _) and overlap(span, from, to) > 0 {
      stretch.start.rate >= 0.0 and stretch.end.rate >= 0.0
    }
  }
}

// The estimates are in order and inside the window, and none is empty or overlaps another.
pub spec fn are_apart(estimates: [Estimate], from: Int, to: Int) -> Bool {
  (every estimate in estimates { from <= estimate.from < estimate.to <= to })
    and every at in 1..estimates.size { estimates[at - 1].to <= estimates[at].from }
}

pub spec fn adds_up_to(estimates: [Estimate], inside: Contents) -> Bool {
  estimates.sum(estimate => estimate.to - estimate.from) == inside.estimated_ticks
    and identical(amount_of(estimates), inside.estimated_amount)
}

// Adds up a list of estimates, from the first on.
pub spec fn amount_of(estimates: [Estimate]) -> F64 {
  last = estimates.last() else return 0.0
  amount_of(estimates[..estimates.size - 1]) + last.amount
}

// The estimate is the part of one of a span's two that's inside a window.
pub spec fn is_estimate_in(estimate: Estimate, span: Span, from: Tick, to: Tick) -> Bool {
  span is :uncovered(hole)
    and (identical(hole.estimate(:forward, from, to), estimate)
      or identical(hole.estimate(:backward, from, to), estimate))
}

// Returns the parts of the uncovered spans that are inside a window, in order.
pub spec fn gaps_within(spans: [Span], from: Tick, to: Tick) -> [Gap] {
  spans.flat_map(span => gap_within(span, from, to))
}

spec fn gap_within(span: Span, from: Tick, to: Tick) -> [Gap] {
  if span is :uncovered(hole) and overlap(span, from, to) > 0 {
    [Gap { from: max(from, span.from()), to: min(to, span.to()), reason: hole.gap.reason }]
  } else {
    []
  }
}

// Divides all of time into spans, each of which is either covered by a stretch or uncovered.
import ./breaks { Gap, Reason, break_before, is_run, is_unbroken, may_join, reason_at }
import ./fit { fit_stretch }
import ./hole { Estimate, Hole }
import ./jumps { Jumps }
import ./readings { Reading, Tick, first_tick, last_tick }
import ./stretch { Stretch }
import ./thinning { estimate_error }

part proofs/timeline

// A covered span holds the estimated error of its whole stretch.
pub type Span = covered(Stretch, F64) | uncovered(Hole)

pub fn Span.from(self) -> Tick {
  match self {
    :covered(stretch, _) => stretch.start.tick
    :uncovered(hole) => hole.gap.from
  }
}

pub fn Span.to(self) -> Tick {
  match self {
    :covered(stretch, _) => stretch.end.tick
    :uncovered(hole) => hole.gap.to
  }
}

pub spec fn covered_ticks(spans: [Span], from: Int, to: Int) -> Int {
  spans.sum(span => if span is :covered(_, _) { overlap(span, from, to) } else { 0 })
}

pub spec fn uncovered_ticks(spans: [Span], from: Int, to: Int) -> Int {
  spans.sum(span => if span is :uncovered(_) { overlap(span, from, to) } else { 0 })
}

pub spec fn estimated_ticks(spans: [Span], from: Tick, to: Tick) -> Int {
  spans.sum(span => if span is :uncovered(hole) { ticks_in_hole(hole, from, to) } else { 0 })
}

spec fn ticks_in_hole(hole: Hole, from: Tick, to: Tick) -> Int {
  max(0, min(to, hole.forward_to) - max(from, hole.gap.from))
    + max(0, min(to, hole.gap.to) - max(from, hole.backward_from))
}

// All that a total says about a window.
pub spec data Contents {
  amount: F64,
  error: F64,
  covered: Int,
  uncovered: Int,
  estimated_ticks: Int,
  estimated_amount: F64,
}

pub spec fn contents(spans: [Span], from: Tick, to: Tick) -> Contents {
  Contents {
    amount: amount_within(spans, from, to),
    error: error_within(spans, from, to),
    covered: covered_ticks(spans, from, to),
    uncovered: uncovered_ticks(spans, from, to),
    estimated_ticks: estimated_ticks(spans, from, to),
    estimated_amount: estimated_within(spans, from, to),
  }
}

// Adds up the areas of the stretches' parts that are inside a window, from the earliest on. The
// order matters, since each sum rounds.
pub spec fn amount_within(spans: [Span], from: Tick, to: Tick) -> F64 {
  last = spans.last() else return 0.0
  before = amount_within(spans[..spans.size - 1], from, to)
  if last is :covered(stretch, _) and overlap(last, from, to) > 0 {
    before + stretch.area(max(from, last.from()), min(to, last.to()))
  } else {
    before
  }
}

// Adds up the window's share of each stretch's error, in the same order.
pub spec fn error_within(spans: [Span], from: Tick, to: Tick) -> F64 {
  last = spans.last() else return 0.0
  before = error_within(spans[..spans.size - 1], from, to)
  if last is :covered(stretch, error) and overlap(last, from, to) > 0 {
    before + error * (F64(overlap(last, from, to)) / stretch.width())
  } else {
    before
  }
}

// Adds up the parts of the estimates that are inside a window, in the same order.
pub spec fn estimated_within(spans: [Span], from: Tick, to: Tick) -> F64 {
  last = spans.last() else return 0.0
  before = estimated_within(spans[..spans.size - 1], from, to)
  if last is :uncovered(hole) { plus_hole(before, hole, from, to) } else { before }
}

pub spec fn plus_hole(before: F64, hole: Hole, from: Tick, to: Tick) -> F64 {
  plus(plus(before, hole.estimate(:forward, from, to)), hole.estimate(:backward, from, to))
}

pub spec fn plus(before: F64, part: Estimate?) -> F64 {
  if part is some(estimate) { before + estimate.amount } else { before }
}

// Adds up a list of estimates, from the first on.
pub spec fn amount_of(estimates: [Estimate]) -> F64 {
  last = estimates.last() else return 0.0
  amount_of(estimates[..estimates.size - 1]) + last.amount
}

// The estimate is the part of one of a span's two that's inside a window.
pub spec fn is_estimate_in(estimate: Estimate, span: Span, from: Tick, to: Tick) -> Bool {
  span is :uncovered(hole)
    and (identical(hole.estimate(:forward, from, to), estimate)
      or identical(hole.estimate(:backward, from, to), estimate))
}

// Returns the parts of the uncovered spans that are inside a window, in order.
pub spec fn gaps_within(spans: [Span], from: Tick, to: Tick) -> [Gap] {
  spans.flat_map(span => gap_within(span, from, to))
}

spec fn gap_within(span: Span, from: Tick, to: Tick) -> [Gap] {
  if span is :uncovered(hole) and overlap(span, from, to) > 0 {
    [Gap { from: max(from, span.from()), to: min(to, span.to()), reason: hole.gap.reason }]
  } else {
    []
  }
}

// No stretch that overlaps the window starts or ends at a negative reading.
pub spec fn is_nonnegative(spans: [Span], from: Int, to: Int) -> Bool {
  every span in spans {
    if span is :covered(stretch, _) and overlap(span, from, to) > 0 {
      stretch.start.rate >= 0.0 and stretch.end.rate >= 0.0
    }
  }
}

pub spec fn has_nonnegative_holes(spans: [Span]) -> Bool {
  every span in spans {
    if span is :uncovered(hole) { hole.is_nonnegative() }
  }
}

// No reading, and no end of an estimate, lies from one tick up to just before a later one.
pub spec fn is_one_span(spans: [Span], from: Int, to: Int) -> Bool {
  any span in spans { is_one_part(span, from, to) }
}

pub spec fn is_one_part(span: Span, from: Int, to: Int) -> Bool {
  match span {
    :covered(_, _) => span.from() < from and to <= span.to()
    :uncovered(hole) => {
      (span.from() < from and to <= hole.forward_to)
        or (hole.backward_from < from and to <= span.to())
    }
  }
}

// The spans differ in nothing but their estimates.
pub spec fn are_measured_alike(spans: [Span], others: [Span]) -> Bool {
  spans.size == others.size and every at, span in spans { is_measured_alike(span, others[at]) }
}

spec fn is_measured_alike(span: Span, other: Span) -> Bool {
  match span {
    :covered(_, _) => identical(span, other)
    :uncovered(hole) => other is :uncovered(other_hole) and hole.gap == other_hole.gap
  }
}

spec fn overlap(span: Span, from: Int, to: Int) -> Int {
  max(0, min(to, span.to()) - max(from, span.from()))
}

// The spans follow one another from the first tick to the last, with no hole and no overlap.
pub spec fn is_tiled(spans: [Span]) -> Bool {
  spans.size > 0
    and spans[0].from() == first_tick
    and spans[spans.size - 1].to() == last_tick
    and every at in 1..spans.size { spans[at - 1].to() == spans[at].from() }
}

pub spec fn has_no_estimates(spans: [Span]) -> Bool {
  every span in spans {
    if span is :uncovered(hole) { identical(hole, Hole(hole.gap)) }
  }
}

pub spec fn has_no_dip(spans: [Span]) -> Bool {
  every span in spans {
    if span is :covered(stretch, _) { not stretch.has_dip() }
  }
}

// The span at an index lies between the reading at that index and the one before. It's covered, by
// a stretch between those very readings, exactly if they may be joined. Otherwise it says why not.
pub spec fn is_span_at(
  span: Span,
  readings: [Reading],
  at: Int,
  jumps: [Tick],
  max_gap: Int,
) -> Bool {
  require 0 <= at <= readings.size

  span.from() == (if at == 0 { first_tick } else { readings[at - 1].tick })
    and span.to() == (if at == readings.size { last_tick } else { readings[at].tick })
    and (span is :covered(_, _))
      == (0 < at < readings.size and may_join(readings, at, jumps, max_gap))
    and match span {
      :covered(_, _) => joins(span, readings[at - 1], readings[at])
      :uncovered(hole) => hole.gap.reason == reason_at(readings, at, jumps)
    }
}

// The spans of each run that ends by the index `done` were fitted to that run's readings alone.
pub spec fn has_runs_apart(
  spans: [Span],
  readings: [Reading],
  done: Int,
  jumps: [Tick],
  max_gap: Int,
) -> Bool {
  done <= spans.size and every start in 0..done {
    every end in start + 1..=done {
      if is_run(readings, start, end, jumps, max_gap) {
        is_fitted(spans[start + 1..end], readings[start..end])
      }
    }
  }
}

spec fn is_fitted(spans: [Span], run: [Reading]) -> Bool {
  spans.size == run.size - 1 and every at, span in spans {
    run[0].tick <= run[at].tick < run[at + 1].tick <= run[run.size - 1].tick
      and identical(span, fit_span(run, at))
  }
}

// Returns the span that ends at each reading, and then the one that follows the last.
pub fn lay_out(readings: [Reading], jumps: Jumps, max_gap: Int) -> List<Span> {
  proved require every at in 1..readings.size { readings[at - 1].tick <= readings[at].tick }

  claim before add_run(_, run) { is_unbroken(run, jumps.ticks, max_gap) }
  claim result.size == readings.size + 1 and is_tiled(result) and has_no_dip(result)
  claim has_no_estimates(result)
  claim every at, span in result { is_span_at(span, readings, at, jumps.ticks, max_gap) }
  claim has_runs_apart(result, readings, readings.size, jumps.ticks, max_gap)

  first = readings.first() else return [uncovered(first_tick, last_tick, :outside_readings)]
  var spans: List<Span> = [uncovered(first_tick, first.tick, :outside_readings)]
  var run_start = 0
  for at in 1..readings.size {
    // The spans are finished up to the start of the current run, which has had no break so far.
    invariant 0 <= run_start < at and spans.size == run_start + 1 and has_no_dip(spans)
    invariant every done, span in spans { is_span_at(span, readings, done, jumps.ticks, max_gap) }
    invariant every joined in run_start + 1..at { may_join(readings, joined, jumps.ticks, max_gap) }
    invariant has_no_estimates(spans)
    invariant run_start == 0 or not may_join(readings, run_start, jumps.ticks, max_gap)
    invariant has_runs_apart(spans, readings, run_start, jumps.ticks, max_gap)

    reason = break_before(readings, at, jumps, max_gap) else continue
    add_run(edit spans, readings[run_start..at])
    spans.push(uncovered(readings[at - 1].tick, readings[at].tick, reason))
    run_start = at
  }

  add_run(edit spans, readings[run_start..])
  spans.push(uncovered(readings[readings.size - 1].tick, last_tick, :outside_readings))
  spans
}

// The fitting is given one run at a time, so it can't reach across a break.
fn add_run(edit spans: List<Span>, run: [Reading]) {
  require run.size > 0
  proved require every at in 1..run.size { run[at - 1].tick < run[at].tick }

  spec before = old spans.size
  claim spans.size == before + run.size - 1 and identical(spans[..before], (old spans)[..])
  claim every at in before..spans.size { joins(spans[at], run[at - before], run[at - before + 1]) }
  claim is_fitted(spans[before..], run)
  claim if has_no_dip(old spans) { has_no_dip(spans) }

  for at in 0..run.size - 1 { spans.push(fit_span(run, at)) }
}

fn fit_span(run: [Reading], at: Int) -> Span {
  require 0 <= at < run.size - 1,
    run[0].tick <= run[at].tick < run[at + 1].tick <= run[run.size - 1].tick

  stretch = fit_stretch(run, at)
  :covered(stretch, estimate_error(run, at, stretch))
}

spec fn joins(span: Span, start: Reading, end: Reading) -> Bool {
  span is :covered(stretch, _) and identical(stretch.start, start) and identical(stretch.end, end)
}

fn uncovered(from: Tick, to: Tick, reason: Reason) -> Span {
  require from <= to

  :uncovered(Hole(Gap { from, to, reason }))
}

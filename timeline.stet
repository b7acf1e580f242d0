// Divides all of time into spans, each of which is either covered by a stretch or uncovered.
import ./breaks { Gap, Reason, break_before, is_run, is_unbroken, may_join, reason_at }
import ./fit { fit_stretch }
import ./hole { Hole }
import ./jumps { Jumps }
import ./readings { Reading, Tick, first_tick, last_tick }
import ./span { Span, has_no_dip, has_no_estimates, is_tiled }
import ./thinning { estimate_error }

// Returns the span that ends at each reading, and then the one that follows the last.
pub fn lay_out(readings: [Reading], jumps: Jumps, max_gap: Int) -> List<Span> {
  proved require every at in 1..readings.size { readings[at - 1].tick <= readings[at].tick }

  claim before add_run(_, run) { is_unbroken(run, jumps.ticks, max_gap) }
  claim result.size == readings.size + 1 and is_tiled(result) and has_no_dip(result)
  claim has_no_estimates(result)
  claim every at, span in result { is_span_at(span, readings, at, jumps.ticks, max_gap) }
  claim has_runs_apart(result, readings, readings.size, jumps.ticks, max_gap)

  first = readings.first() else return [uncovered(first_tick, last_tick, :outside_readings)]
  var spans: List<Span> = [uncovered(first_tick, first.tick, :outside_readings)]
  var run_start = 0
  for at in 1..readings.size {
    // The spans are finished up to the start of the current run, which has had no break so far.
    invariant 0 <= run_start < at and spans.size == run_start + 1 and has_no_dip(spans)
    invariant every done, span in spans { is_span_at(span, readings, done, jumps.ticks, max_gap) }
    invariant every joined in run_start + 1..at { may_join(readings, joined, jumps.ticks, max_gap) }
    invariant has_no_estimates(spans)
    invariant run_start == 0 or not may_join(readings, run_start, jumps.ticks, max_gap)
    invariant has_runs_apart(spans, readings, run_start, jumps.ticks, max_gap)

    reason = break_before(readings, at, jumps, max_gap) else continue
    add_run(edit spans, readings[run_start..at])
    spans.push(uncovered(readings[at - 1].tick, readings[at].tick, reason))
    run_start = at
  }

  add_run(edit spans, readings[run_start..])
  spans.push(uncovered(readings[readings.size - 1].tick, last_tick, :outside_readings))
  spans
}

// The fitting is given one run at a time, so it can't cross a break.
fn add_run(edit spans: List<Span>, run: [Reading]) {
  require run.size > 0
  proved require every at in 1..run.size { run[at - 1].tick < run[at].tick }

  spec before = old spans.size
  claim spans.size == before + run.size - 1 and identical(spans[..before], (old spans)[..])
  claim every at in before..spans.size { joins(spans[at], run[at - before], run[at - before + 1]) }
  claim is_fitted(spans[before..], run)
  claim if has_no_dip(old spans) { has_no_dip(spans) }

  for at in 0..run.size - 1 { spans.push(fit_span(run, at)) }
}

fn fit_span(run: [Reading], at: Int) -> Span {
  require 0 <= at < run.size - 1,
    run[0].tick <= run[at].tick < run[at + 1].tick <= run[run.size - 1].tick

  stretch = fit_stretch(run, at)
  :covered(stretch, estimate_error(run, at, stretch))
}

fn uncovered(from: Tick, to: Tick, reason: Reason) -> Span {
  require from <= to

  :uncovered(Hole(Gap { from, to, reason }))
}

// The span at an index lies between the reading at that index and the one before. It's covered, by
// a stretch between those very readings, exactly if they may be joined. Otherwise it says why not.
pub spec fn is_span_at(
  span: Span,
  readings: [Reading],
  at: Int,
  jumps: [Tick],
  max_gap: Int,
) -> Bool {
  require 0 <= at <= readings.size

  span.from() == (if at == 0 { first_tick } else { readings[at - 1].tick })
    and span.to() == (if at == readings.size { last_tick } else { readings[at].tick })
    and (span is :covered(_, _))
      == (0 < at < readings.size and may_join(readings, at, jumps, max_gap))
    and match span {
      :covered(_, _) => joins(span, readings[at - 1], readings[at])
      :uncovered(hole) => hole.gap.reason == reason_at(readings, at, jumps)
    }
}

spec fn joins(span: Span, start: Reading, end: Reading) -> Bool {
  span is :covered(stretch, _) and identical(stretch.start, start) and identical(stretch.end, end)
}

// The spans of each run that ends by the index `done` were fitted to that run's readings alone.
pub spec fn has_runs_apart(
  spans: [Span],
  readings: [Reading],
  done: Int,
  jumps: [Tick],
  max_gap: Int,
) -> Bool {
  done <= spans.size and every start in 0..done {
    every end in start + 1..=done {
      if is_run(readings, start, end, jumps, max_gap) {
        is_fitted(spans[start + 1..end], readings[start..end])
      }
    }
  }
}

spec fn is_fitted(spans: [Span], run: [Reading]) -> Bool {
  spans.size == run.size - 1 and every at, span in spans {
    run[0].tick <= run[at].tick < run[at + 1].tick <= run[run.size - 1].tick
      and identical(span, fit_span(run, at))
  }
}

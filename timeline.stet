// Divides all of time into spans, each of which is either covered by a stretch or uncovered.
import ./breaks { Gap, Reason, break_before, is_run, is_unbroken, may_join, reason_at }
import ./fit { fit_stretch }
import ./hole { Hole }
import ./readings { Reading, Tick, first_tick, is_in_order, last_tick }
import ./series { Series }
import ./span { Span, has_no_dip, has_no_estimates, is_tiled }
import ./thinning { estimate_error }

// Returns the span that ends at each reading, and then the one that follows the last.
pub fn lay_out(series: Series) -> List<Span> {
  proved require is_in_order(series.readings)

  // The claims below go by `may_join`, and would share a slip in it. This one doesn't use it.
  claim before add_run(_, run) { is_unbroken(run, series.jumps.ticks, series.max_gap) }

  claim result.size == series.readings.size + 1 and is_tiled(result) and has_no_dip(result)
  claim has_no_estimates(result)
  claim every at, span in result { is_span_at(span, series, at) }
  claim has_runs_apart(result, series, series.readings.size)

  readings = series.readings
  first = readings.first() else return [uncovered(first_tick, last_tick, :outside_readings)]
  var spans: List<Span> = [uncovered(first_tick, first.tick, :outside_readings)]
  var run_start = 0
  for at in 1..readings.size {
    // The spans are finished up to the start of the current run, which has had no break so far.
    invariant 0 <= run_start < at and spans.size == run_start + 1 and has_no_dip(spans)
    invariant every done, span in spans { is_span_at(span, series, done) }
    invariant every joined in run_start + 1..at { may_join(series, joined) }
    invariant run_start == 0 or not may_join(series, run_start)
    invariant has_runs_apart(spans, series, run_start)

    reason = break_before(series, at) else continue
    add_run(edit spans, readings[run_start..at])
    spans.push(uncovered(readings[at - 1].tick, readings[at].tick, reason))
    run_start = at
  }

  add_run(edit spans, readings[run_start..])
  spans.push(uncovered(readings[readings.size - 1].tick, last_tick, :outside_readings))
  spans
}

// The fitting is given one run at a time, so it can't cross a break.
fn add_run(edit spans: List<Span>, run: [Reading]) {
  require run.size > 0
  proved require every at in 1..run.size { run[at - 1].tick < run[at].tick }

  spec before = old spans.size
  claim spans.size == before + run.size - 1 and identical(spans[..before], (old spans)[..])
  claim every at in before..spans.size { joins(spans[at], run[at - before], run[at - before + 1]) }
  claim is_fitted(spans[before..], run)
  claim if has_no_dip(old spans) { has_no_dip(spans) }

  for at in 0..run.size - 1 { spans.push(fit_span(run, at)) }
}

fn fit_span(run: [Reading], at: Int) -> Span {
  require 0 <= at < run.size - 1,
    run[0].tick <= run[at].tick < run[at + 1].tick <= run[run.size - 1].tick

  stretch = fit_stretch(run, at)
  :covered(stretch, estimate_error(run, at, stretch))
}

fn uncovered(from: Tick, to: Tick, reason: Reason) -> Span {
  require from <= to

  :uncovered(Hole(Gap { from, to, reason }))
}

// The span at an index lies between the reading at that index and the one before. It's covered, by
// a stretch between those very readings, exactly if they may be joined. Otherwise it says why not.
pub spec fn is_span_at(span: Span, series: Series, at: Int) -> Bool {
  require 0 <= at <= series.readings.size

  readings = series.readings
  span.from() == (if at == 0 { first_tick } else { readings[at - 1].tick })
    and span.to() == (if at == readings.size { last_tick } else { readings[at].tick })
    and (span is :covered(_, _)) == (0 < at < readings.size and may_join(series, at))
    and match span {
      :covered(_, _) => joins(span, readings[at - 1], readings[at])
      :uncovered(hole) => hole.gap.reason == reason_at(series, at)
    }
}

spec fn joins(span: Span, start: Reading, end: Reading) -> Bool {
  span is :covered(stretch, _) and identical(stretch.start, start) and identical(stretch.end, end)
}

// The spans of each run that ends by the index `done` were fitted to that run's readings alone.
pub spec fn has_runs_apart(spans: [Span], series: Series, done: Int) -> Bool {
  done <= spans.size and every start in 0..done {
    every end in start + 1..=done {
      if is_run(series, start, end) {
        is_fitted(spans[start + 1..end], series.readings[start..end])
      }
    }
  }
}

pub spec fn is_fitted(spans: [Span], run: [Reading]) -> Bool {
  spans.size == run.size - 1 and every at, span in spans {
    run[0].tick <= run[at].tick < run[at + 1].tick <= run[run.size - 1].tick
      and identical(span, fit_span(run, at))
  }
}

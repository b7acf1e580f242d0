// Divides all of time into spans, each of which is either covered by a stretch or uncovered.
import ./breaks { Jumps, Reason, break_before }
import ./fit { fit_stretch }
import ./readings { Reading, Tick, first_tick, last_tick }
import ./stretch { Stretch }
import ./thinning { estimate_error }

// A covered span holds the estimated error of its whole stretch.
pub type Span = covered(Stretch, F64) | uncovered(Gap)

pub data Gap { from: Tick, to: Tick, reason: Reason } where from <= to

pub fn Span.from(self) -> Tick {
  match self {
    :covered(stretch, _) => stretch.start.tick
    :uncovered(gap) => gap.from
  }
}

pub fn Span.to(self) -> Tick {
  match self {
    :covered(stretch, _) => stretch.end.tick
    :uncovered(gap) => gap.to
  }
}

// Returns the span that ends at each reading, and then the one that follows the last.
pub fn lay_out(readings: [Reading], jumps: Jumps, max_gap: Int) -> List<Span> {
  first = readings.first() else return [uncovered(first_tick, last_tick, :outside_readings)]
  var spans: List<Span> = [uncovered(first_tick, first.tick, :outside_readings)]
  var run_start = 0
  for at in 1..readings.size {
    reason = break_before(readings, at, jumps, max_gap) else continue
    add_run(edit spans, readings[run_start..at])
    spans.push(uncovered(readings[at - 1].tick, readings[at].tick, reason))
    run_start = at
  }

  add_run(edit spans, readings[run_start..])
  spans.push(uncovered(readings[readings.size - 1].tick, last_tick, :outside_readings))
  spans
}

// The fitting is given one run at a time, so it can't reach across a break.
fn add_run(edit spans: List<Span>, run: [Reading]) {
  for at in 0..run.size - 1 {
    stretch = fit_stretch(run, at)
    spans.push(:covered(stretch, estimate_error(run, at, stretch)))
  }
}

fn uncovered(from: Tick, to: Tick, reason: Reason) -> Span { :uncovered(Gap { from, to, reason }) }

// Picks a rule for each stretch of a run, which is a series of readings with no break in it.
import ./decay { fit_decay }
import ./parabola { fit_sag }
import ./readings { Reading }
import ./stretch { Shape, Stretch }

// Returns the stretch that starts at `run[at]`.
pub fn fit_stretch(run: [Reading], at: Int) -> Stretch {
  require 0 <= at < run.size - 1, run[at].tick < run[at + 1].tick

  claim identical(result.start, run[at]) and identical(result.end, run[at + 1])
  claim not result.has_dip()

  Stretch { start: run[at], end: run[at + 1], shape: pick_shape(run, at) }
}

fn pick_shape(run: [Reading], at: Int) -> Shape {
  require 0 <= at < run.size - 1

  if fit_decay(run, at) is some(fall) { return :decay(fall) }
  if fit_sag(run, at) is some(sag) { :parabola(sag) } else { :line }
}

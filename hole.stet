// A gap, and the parts of it that are estimated from the readings at its ends.
import ./breaks { Gap }
import ./readings { Reading, Tick }
import ./stretch { Stretch }

// The reading at the gap's start reaches forward up to one tick, and the one at its end reaches
// back to another. Either part may be empty. A hole is kept this small, and makes its stretches
// when they're needed, because every span of a curve takes as much room as the largest kind.
pub data Hole {
  gap: Gap,
  forward_to: Tick,
  forward_rate: F64 = 0.0,
  tail_fall: F64? = none,  // If the forward part decays, it shrinks by exp(tail_fall) in all.
  backward_from: Tick,
  backward_rate: F64 = 0.0,
} where gap.from <= forward_to <= backward_from <= gap.to

// Returns a hole in which nothing is estimated.
pub fn Hole.new(gap: Gap) -> Hole { Hole { gap, forward_to: gap.from, backward_from: gap.to } }

// Nothing is estimated from a negative reading.
pub spec fn Hole.is_nonnegative(self) -> Bool {
  (@forward_to == @gap.from or @forward_rate >= 0.0)
    and (@backward_from == @gap.to or @backward_rate >= 0.0)
}

pub type Direction = forward | backward

pub type EstimateKind = held | decay

// What some uncovered time is taken to add up to, going by the reading at `reading_tick`.
pub data Estimate { from: Tick, to: Tick, reading_tick: Tick, kind: EstimateKind, amount: F64 }

// Returns the part of one of the hole's two estimates that's inside a window, unless it's empty.
pub fn Hole.estimate(self, direction: Direction, from: Tick, to: Tick) -> Estimate? {
  claim if @is_nonnegative() and result is some(estimate) { not (estimate.amount < 0.0) }

  stretch = try @stretch(direction)
  (start, end) = (max(from, stretch.start.tick), min(to, stretch.end.tick))
  if start >= end { return none }

  Estimate {
    from: start,
    to: end,
    reading_tick: if direction is :forward { @gap.from } else { @gap.to },
    kind: if stretch.shape is :decay(_) { :decay } else { :held },
    amount: stretch.area(start, end),
  }
}

// Returns the rate over the whole of one of the hole's two estimates, unless it's empty.
pub fn Hole.stretch(self, direction: Direction) -> Stretch? {
  match direction {
    :forward => stretch_of(@forward_rate, @tail_fall, @gap.from, @forward_to)
    :backward => stretch_of(@backward_rate, none, @backward_from, @gap.to)
  }
}

fn stretch_of(rate: F64, tail_fall: F64?, from: Tick, to: Tick) -> Stretch? {
  if from >= to { return none }

  start = Reading { tick: from, rate }
  fall = tail_fall else return Stretch { start, end: Reading { tick: to, rate }, shape: :line }

  // A decay's areas come from its first rate and its fall. Its last rate only has to show that it
  // doesn't cross zero.
  Stretch { start, end: Reading { tick: to, rate: 0.0 }, shape: :decay(fall) }
}

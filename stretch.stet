// The rate between two neighboring readings, and the area under it.
import ./bisection { bisect }
import ./readings { Reading, Tick, ticks_between }

part proofs/stretch

// How the rate gets from one reading to the next.
pub type Shape =
  | line
  // This holds the sag. At the fraction u of the way, the rate is sag * u * (1 - u) below the line.
  | parabola(F64)
  // This holds the fall. At the fraction u of the way, the rate has shrunk by exp(fall * u).
  | decay(F64)

pub type Rule = trapezoid | parabola | decay

pub fn Shape.rule(self) -> Rule {
  match self {
    :line => :trapezoid
    :parabola(_) => :parabola
    :decay(_) => :decay
  }
}

pub data Stretch { start: Reading, end: Reading, shape: Shape } where start.tick < end.tick

// It's a parabola that goes across zero between two readings on one side of it.
pub spec fn Stretch.has_dip(self) -> Bool {
  @shape is :parabola(sag)
    and (dips(@start.rate, @end.rate, sag) or dips(-@start.rate, -@end.rate, -sag))
}

// Says whether a parabola goes below zero between two rates that aren't negative. It just touches
// zero when the sag is (√start + √end)².
pub fn dips(start: F64, end: F64, sag: F64) -> Bool {
  start >= 0.0 and end >= 0.0 and sag > start + end + 2.0 * start.sqrt() * end.sqrt()
}

// Returns the area between two ticks of the stretch.
pub fn Stretch.area(self, from: Tick, to: Tick) -> F64 {
  require @start.tick <= from <= to <= @end.tick

  claim if @start.rate >= 0.0 and @end.rate >= 0.0 { not (result < 0.0) }

  area = @area_by_formula(from, to)
  rest = if to == @end.tick { area } else { @area_by_formula(from, @end.tick) }

  // Between readings of one sign, the true area lies between zero and that of the rest of the
  // stretch. Where the rate is next to nothing, rounding can put it a speck outside. That would
  // show as a negative amount, or as one that a search of the stretch can't find.
  if @start.rate >= 0.0 and @end.rate >= 0.0 { return max(0.0, min(area, rest)) }
  if @start.rate <= 0.0 and @end.rate <= 0.0 { return min(0.0, max(area, rest)) }
  if to == @end.tick { return area }

  // Between opposite signs the area goes farthest at the turn, and rounding mustn't take it past
  // that.
  (before_turn, after_turn) = @ticks_around_turn(from)
  (before, after) = (@area_by_formula(from, before_turn), @area_by_formula(from, after_turn))
  (least, most) = (min(min(0.0, rest), min(before, after)), max(max(0.0, rest), max(before, after)))
  max(least, min(area, most))
}

// Returns the ticks on either side of the rate's change of sign, but none before the first tick
// after `from`. Both are the stretch's end if there's no change. The rate changes sign only between
// readings of opposite signs, and then just once.
pub fn Stretch.ticks_around_turn(self, from: Tick) -> (Tick, Tick) {
  require @start.tick <= from < @end.tick

  claim from < result.0 <= result.1 <= @end.tick

  if not (@start.rate < 0.0 < @end.rate or @end.rate < 0.0 < @start.rate) {
    return (@end.tick, @end.tick)
  }

  after = bisect(@start.tick, @end.tick, tick => (@rate_at(tick) < 0.0) == (@end.rate < 0.0))
  (max(from + 1, after - 1), max(from + 1, after))
}

pub spec fn is_part_of(part: F64, whole: F64) -> Bool {
  part.is_nan() or 0.0 <= part <= whole or whole <= part <= 0.0
}

// A search only has to look at three ticks to see how far a stretch takes the total.
pub proof fn Stretch.part_is_within_a_stop(self, from: Tick, to: Tick) {
  require @start.tick <= from < to <= @end.tick

  spec turn = @ticks_around_turn(from)
  claim is_part_of(@area(from, to), @area(from, turn.0))
    or is_part_of(@area(from, to), @area(from, turn.1))
    or is_part_of(@area(from, to), @area(from, @end.tick))
}

// This is quicker than `area`, and differs from it only by rounding.
pub fn Stretch.area_by_formula(self, from: Tick, to: Tick) -> F64 {
  ticks = F64(to - from)
  match @shape {
    :line => ticks * (@line_at(from) + @line_at(to)) / 2.0
    :parabola(sag) => {
      share = ticks / @width()
      ticks * ((@rate_at(from) + @rate_at(to)) / 2.0 - sag * share * share / 6.0)
    }
    // Unlike the difference of two rates, expm1 stays accurate over a short or a gentle fall.
    :decay(fall) => @rate_at(from) * @width() * (-(-fall * ticks / @width()).expm1() / fall)
  }
}

fn Stretch.rate_at(self, tick: Tick) -> F64 {
  match @shape {
    :line => @line_at(tick)
    :decay(fall) => @start.rate * (-fall * F64(tick - @start.tick) / @width()).exp()
    :parabola(sag) => {
      @line_at(tick)
        - sag * (F64(tick - @start.tick) / @width()) * (F64(@end.tick - tick) / @width())
    }
  }
}

// Working from the nearer reading gives each reading, and a steady rate, with no rounding.
fn Stretch.line_at(self, tick: Tick) -> F64 {
  (near, far) = if tick - @start.tick <= @end.tick - tick { (@start, @end) } else { (@end, @start) }
  near.rate + (far.rate - near.rate) * F64((tick - near.tick).abs()) / @width()
}

pub fn Stretch.width(self) -> F64 { ticks_between(@start, @end) }

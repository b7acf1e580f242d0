// Shows that the areas between nonnegative readings don't owe their sign to the floor in `area`.
part of stretch

// A parabola that passes the dip check has no negative area anywhere, apart from rounding. This is
// about the formula that `area` uses, before its floor at zero.
pub proof fn Stretch.formula_stays_above_zero(self, from: Tick, to: Tick) {
  require @start.tick <= from <= to <= @end.tick, are_modest(@start.rate, @end.rate)
  require @shape is :parabola(_), not @has_dip()

  spec (start, end) = (@start.rate, @end.rate)
  claim not (@area_by_formula(from, to) < F64(to - from) * -slack(1e-11, start, end))

  if @shape is :parabola(sag) {
    spec share = F64(to - from) / @width()
    spec (first, last) = (@parabola_at(from, sag), @parabola_at(to, sag))
    spec mean = (first + last) / 2.0 - sag * share * share / 6.0
    prove identical(@area_by_formula(from, to), F64(to - from) * mean)
    shares_add_up(from - @start.tick, to - from, @end.tick - @start.tick)
    @follows_height(from, sag)
    @follows_height(to, sag)
    if sag >= 0.0 {
      sagging_mean(start, end, sag, @share_at(from), @share_at(to), share, first, last)
    } else {
      bulging_mean(start, end, sag, share, first, last)
    }

    scaled(F64(to - from), mean, -slack(1e-11, start, end))
  }
}

// The prover follows rounding only while numbers are of a moderate size.
spec fn are_modest(start: F64, end: F64) -> Bool { 0.0 <= start <= 1e20 and 0.0 <= end <= 1e20 }

// An allowance for rounding, as a part of the two rates.
spec fn slack(part: F64, start: F64, end: F64) -> F64 { part * (start + end + 1e-18) }

spec fn is_share(share: F64) -> Bool { 0.0 <= share <= 1.0 }

spec fn Stretch.share_at(self, tick: Tick) -> F64 { F64(tick - @start.tick) / @width() }

spec fn Stretch.parabola_at(self, tick: Tick, sag: F64) -> F64 {
  @line_at(tick) - sag * @share_at(tick) * (F64(@end.tick - tick) / @width())
}

spec fn height(start: F64, end: F64, sag: F64, share: F64) -> F64 {
  start * (1.0 - share) + end * share - sag * share * (1.0 - share)
}

spec fn is_limited(start: F64, end: F64, sag: F64) -> Bool {
  0.0 <= sag <= 1e21 and sag <= 4.0 * (start + end) + 1e-39
}

spec fn adds_up(first: F64, second: F64, both: F64) -> Bool {
  is_share(first)
    and is_share(second)
    and is_share(both)
    and -2e-15 <= first + second - both <= 2e-15
}

spec fn is_height(rate: F64, start: F64, end: F64, sag: F64, share: F64) -> Bool {
  (rate - height(start, end, sag, share)).abs() <= slack(2e-13, start, end)
}

// A parabola that sags has the rates that `stays_above_zero` is about. One that bulges is above the
// straight line.
proof fn Stretch.follows_height(self, tick: Tick, sag: F64) {
  require @start.tick <= tick <= @end.tick, are_modest(@start.rate, @end.rate)
  require not dips(@start.rate, @end.rate, sag)

  spec (start, end, share) = (@start.rate, @end.rate, @share_at(tick))
  claim if sag >= 0.0 {
    is_height(@parabola_at(tick, sag), start, end, sag, share)
  } else {
    not (@parabola_at(tick, sag) < -slack(1e-13, start, end))
  }

  spec (done, left) = (F64(tick - @start.tick), F64(@end.tick - tick))
  shares_add_up(tick - @start.tick, @end.tick - tick, @end.tick - @start.tick)
  if sag >= 0.0 {
    from_start(start, end, sag, done, @width(), left / @width())
    from_end(start, end, sag, left, @width(), share)
  } else {
    line_stays_above_zero(start, end, done, @width())
    line_stays_above_zero(end, start, left, @width())
    above_line(sag, share, left / @width(), @line_at(tick))
  }
}

proof fn shares_add_up(first: Int, second: Int, width: Int) {
  require 0 <= first, 0 <= second, first + second <= width, 1 <= width <= Int.max_value()

  spec (a, b, both, whole) = (F64(first), F64(second), F64(first + second), F64(width))
  claim 0.0 <= a <= whole and 0.0 <= b <= whole and 1.0 <= whole <= 1e19
  claim adds_up(a / whole, b / whole, both / whole)
  claim if first + second == width { adds_up(a / whole, b / whole, 1.0) }
}

// `line_at` works from the nearer reading, so there's a lemma for each.
proof fn from_start(start: F64, end: F64, sag: F64, ticks: F64, width: F64, rest: F64) {
  require are_modest(start, end), is_limited(start, end, sag)
  require 0.0 <= ticks <= width, 1.0 <= width <= 1e19, adds_up(ticks / width, rest, 1.0)

  spec (step, share) = ((end - start) * ticks / width, ticks / width)
  claim is_height(start + step - sag * share * rest, start, end, sag, share)

  prove step.abs() <= slack(3.0, start, end)
}

proof fn from_end(start: F64, end: F64, sag: F64, ticks: F64, width: F64, share: F64) {
  require are_modest(start, end), is_limited(start, end, sag)
  require 0.0 <= ticks <= width, 1.0 <= width <= 1e19, adds_up(share, ticks / width, 1.0)

  spec (step, rest) = ((start - end) * ticks / width, ticks / width)
  claim is_height(end + step - sag * share * rest, start, end, sag, share)
}

proof fn line_stays_above_zero(near: F64, far: F64, ticks: F64, width: F64) {
  require are_modest(near, far), 0.0 <= ticks <= width, 1.0 <= width <= 1e19

  claim near + (far - near) * ticks / width >= -slack(1e-13, near, far)
}

proof fn above_line(sag: F64, share: F64, rest: F64, rate: F64) {
  require not (sag >= 0.0), is_share(share), is_share(rest)

  claim not (rate - sag * share * rest < rate)
}

// By Simpson's rule, the mean rate is a weighted mean of three heights, and none is below zero.
proof fn sagging_mean(
  start: F64,
  end: F64,
  sag: F64,
  low: F64,
  high: F64,
  share: F64,
  first: F64,
  last: F64,
) {
  require are_modest(start, end), sag >= 0.0, not dips(start, end, sag), adds_up(low, share, high)
  require is_height(first, start, end, sag, low), is_height(last, start, end, sag, high)

  claim (first + last) / 2.0 - sag * share * share / 6.0 >= -slack(1e-11, start, end)

  spec middle = (low + high) / 2.0
  spec (a, c) = (height(start, end, sag, low), height(start, end, sag, high))
  spec b = height(start, end, sag, middle)

  // None of the three heights is below zero.
  height_is_bounded(start, end, sag, low)
  height_is_bounded(start, end, sag, middle)
  height_is_bounded(start, end, sag, high)  // The prover can do without this one.

  // The formula's term for the sag is the one that Simpson's rule gives.
  simpson(start, end, sag, low, high, share)
  weighted_mean(start + end + 1e-18, first, last, sag * share * share / 6.0, a, b, c)
}

spec fn is_bounded(height: F64, scale: F64) -> Bool { -2e-12 * scale <= height <= 2.0 * scale }

proof fn height_is_bounded(start: F64, end: F64, sag: F64, share: F64) {
  require are_modest(start, end), 0.0 <= sag <= 1e21, not dips(start, end, sag), is_share(share)

  claim is_bounded(height(start, end, sag, share), start + end + 1e-18)

  stays_above_zero(start, end, sag, share)
}

proof fn simpson(start: F64, end: F64, sag: F64, low: F64, high: F64, share: F64) {
  require are_modest(start, end), is_limited(start, end, sag), adds_up(low, share, high)

  spec (a, c) = (height(start, end, sag, low), height(start, end, sag, high))
  spec b = height(start, end, sag, (low + high) / 2.0)
  claim 0.0 <= sag * share * share / 6.0 <= (a + c - 2.0 * b) / 3.0 + slack(2e-13, start, end)
}

proof fn weighted_mean(scale: F64, first: F64, last: F64, drop: F64, a: F64, b: F64, c: F64) {
  require 1e-18 <= scale <= 1e21, is_bounded(a, scale), is_bounded(b, scale), is_bounded(c, scale)
  require (first - a).abs() <= 2e-13 * scale, (last - c).abs() <= 2e-13 * scale

  spec most = (a + c - 2.0 * b) / 3.0 + 2e-13 * scale

  require 0.0 <= drop <= most

  claim (first + last) / 2.0 - drop >= -(1e-11 * scale)

  spec (least_first, least_last) = (a - 3e-13 * scale, c - 3e-13 * scale)
  prove least_first <= first <= 3.0 * scale
  prove least_last <= last <= 3.0 * scale
  prove (least_first + least_last) / 2.0 - most >= -(1e-11 * scale) by {
    cases a >= 0.0
    cases b >= 0.0
    cases c >= 0.0
  }

  mean_keeps_order(first, last, drop, least_first, least_last, most)
}

proof fn mean_keeps_order(a: F64, b: F64, c: F64, x: F64, y: F64, z: F64) {
  require -1e30 <= x <= a <= 1e30, -1e30 <= y <= b <= 1e30, -1e30 <= c <= z <= 1e30

  claim (a + b) / 2.0 - c >= (x + y) / 2.0 - z
}

proof fn bulging_mean(start: F64, end: F64, sag: F64, share: F64, first: F64, last: F64) {
  require are_modest(start, end), not (sag >= 0.0), is_share(share)

  spec least = -slack(1e-13, start, end)

  require not (first < least), not (last < least)

  claim not ((first + last) / 2.0 - sag * share * share / 6.0 < -slack(1e-11, start, end))

  prove (least + least) / 2.0 >= -slack(1e-11, start, end)
  prove not (sag * share * share / 6.0 > 0.0)
  prove not (first + last < least + least)
  prove not ((first + last) / 2.0 < (least + least) / 2.0)
}

proof fn scaled(ticks: F64, mean: F64, least: F64) {
  require 0.0 <= ticks <= 1e19, not (mean < least), -1e20 <= least <= 0.0

  claim not (ticks * mean < ticks * least)
}

// Checks the formula in `dips` against what it's for: a parabola that it lets by is nowhere below
// zero, apart from rounding.
proof fn stays_above_zero(start: F64, end: F64, sag: F64, share: F64) {
  require are_modest(start, end), sag.abs() <= 1e21, is_share(share)
  require not dips(start, end, sag)

  claim height(start, end, sag, share) >= -1e-12 * (start + end) - 1e-30

  // With the greatest sag that's allowed, the parabola is the square of a straight line.
  spec rest = 1.0 - share
  spec start_root = start.sqrt()
  spec end_root = end.sqrt()
  spec limit = start + end + 2.0 * start_root * end_root
  spec root = start_root * rest - end_root * share
  spec lowest = height(start, end, limit, share)
  prove root * root >= 0.0
  prove 0.0 <= start_root <= 1.1e10 and 0.0 <= end_root <= 1.1e10
  prove (start_root * start_root - start).abs() <= 1e-15 * start + 1e-40
  prove (end_root * end_root - end).abs() <= 1e-15 * end + 1e-40
  prove start_root * end_root <= start + end + 1e-40
  prove sag * share * rest <= limit * share * rest
  prove (lowest - root * root).abs() <= 1e-13 * (start + end) + 1e-31
  prove height(start, end, sag, share) >= lowest
  near_a_square(lowest, root * root, start + end)
}

proof fn near_a_square(value: F64, square: F64, scale: F64) {
  require 0.0 <= square <= 1e30, 0.0 <= scale <= 1e30, value.abs() <= 1e30
  require (value - square).abs() <= 1e-13 * scale + 1e-31

  claim value >= -1e-12 * scale - 1e-30
}

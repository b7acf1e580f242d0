// A slow model of how README.md and NOTES.md say that a stretch is fitted and its error is
// estimated. It shares no code with the package: it draws each curve through its points, and finds
// a dip by looking at the parabola's vertex.
import areas { Curve, Reading, Rule }
import random
import ./helpers { first_tick }

// A parabola is given by three of its points.
data Point { t: F64, rate: F64 }

type Fit = line(Point, Point) | parabola(Point, Point, Point) | decay(Point, Point)

// Evaluates the polynomial that goes through some points.
fn through(points: [Point], t: F64) -> F64 {
  var value = 0.0
  for point in points {
    var term = point.rate
    for other in points {
      if other.t != point.t { term *= (t - other.t) / (point.t - other.t) }
    }

    value += term
  }

  value
}

fn exponential(a: Point, b: Point, t: F64) -> F64 {
  a.rate * (b.rate / a.rate).pow((t - a.t) / (b.t - a.t))
}

// Simpson's rule is exact up to a cubic.
fn area_under(points: [Point], from: F64, to: F64) -> F64 {
  middle = through(points, (from + to) / 2.0)
  (to - from) * (through(points, from) + 4.0 * middle + through(points, to)) / 6.0
}

fn Fit.area(self, from: F64, to: F64) -> F64 {
  match self {
    :line(a, b) => area_under([a, b], from, to)
    :parabola(a, b, c) => area_under([a, b, c], from, to)
    :decay(a, b) => {
      (exponential(a, b, to) - exponential(a, b, from)) * (b.t - a.t) / (b.rate / a.rate).ln()
    }
  }
}

fn Fit.rule(self) -> Rule {
  match self {
    :line(_, _) => :trapezoid
    :parabola(_, _, _) => :parabola
    :decay(_, _) => :decay
  }
}

fn shows_decay(points: [Point]) -> Bool {
  if points.size < 3 { return false }
  for at in 1..points.size {
    if not (0.0 < points[at].rate / points[at - 1].rate < 1.0) { return false }
  }

  (first, last) = (points[0], points[points.size - 1])
  inner = points[1..points.size - 1]
  miss = inner.sum(point => (point.rate - exponential(first, last, point.t)).abs())
  line_miss = inner.sum(point => (point.rate - through([first, last], point.t)).abs())
  if 10.0 * miss >= line_miss { return false }
  [b, c] = inner else return true
  b_miss = (b.rate - through([first, c, last], b.t)).abs()
  c_miss = (c.rate - through([first, b, last], c.t)).abs()
  miss <= b_miss + c_miss
}

// This is positive if the middle point is below the line through the others.
fn bend(three: [Point]) -> F64 {
  (a, b, c) = (three[0], three[1], three[2])
  (a.rate - b.rate) * (c.t - b.t) + (c.rate - b.rate) * (b.t - a.t)
}

// Says whether a parabola's vertex is across zero from the two readings that it lies between.
fn dips(three: [Point]) -> Bool {
  t = three[1].t
  (before, here, after) = (through(three, t - 1.0), through(three, t), through(three, t + 1.0))
  vertex = t - (after - before) / (2.0 * (after - 2.0 * here + before))
  sign = if through(three, vertex) < 0.0 { 1.0 } else { -1.0 }
  [0, 1].any(at => {
    (a, b) = (three[at], three[at + 1])
    a.t < vertex < b.t and sign * a.rate >= 0.0 and sign * b.rate >= 0.0
  })
}

fn with_specks_at_zero(three: [Point]) -> List<Point> {
  three.map(point => {
    is_speck = point.rate != 0.0 and three.any(other => other.rate / point.rate <= -100.0)
    if is_speck { Point { ..point, rate: 0.0 } } else { point }
  })
}

fn is_given_up(three: [Point]) -> Bool { dips(three) or dips(with_specks_at_zero(three)) }

fn fit(points: [Point], at: Int) -> Fit {
  (start, end) = (points[at], points[at + 1])
  middle = (start.t + end.t) / 2.0
  nearby = if at == 0 {
    points.first_items(4)
  } else if at + 2 == points.size {
    points.last_items(4)
  } else {
    points[at - 1..at + 3]
  }

  if shows_decay(nearby) { return :decay(start, end) }

  quarter = (end.t - start.t) / 4.0
  first = if at > 0 and start.t - points[at - 1].t >= quarter { at - 1 } else { at }
  last = if at + 2 < points.size and points[at + 2].t - end.t >= quarter { at + 2 } else { at + 1 }
  used = points[first..last + 1]
  if used.size == 2 { return :line(start, end) }
  (left, right) = (used.first_items(3), used.last_items(3))
  if bend(left) * bend(right) <= 0.0 or is_given_up(left) or is_given_up(right) {
    return :line(start, end)
  }

  // By Simpson's rule, this parabola has the area of the polynomial through all that were used.
  :parabola(start, Point { t: middle, rate: through(used, middle) }, end)
}

// Thins the whole run outward from one reading, and returns the indexes that are left.
fn thinned(points: [Point], kept: Int, spacing: F64) -> List<Int> {
  var indexes: List<Int> = [kept]
  for at in kept..points.size {
    last = indexes[indexes.size - 1]
    if at >= last + 2 and points[at].t >= points[last].t + spacing { indexes.push(at) }
  }

  for at in reverse 0..kept {
    first = indexes[0]
    if at <= first - 2 and points[at].t <= points[first].t - spacing { indexes.insert(0, at) }
  }

  // The thinner set has up to two readings on each side of the one that's kept.
  middle = indexes.count(at => at < kept)
  copy indexes[max(0, middle - 2)..min(indexes.size, middle + 3)]
}

fn error(points: [Point], at: Int) -> F64 {
  (start, end) = (points[at], points[at + 1])
  width = end.t - start.t
  var areas = List<F64>()
  for kept in [at, at + 1] {
    thinner = thinned(points, kept, 1.5 * width).map(index => points[index])
    for next in 1..thinner.size {
      if thinner[next - 1].t <= start.t and end.t <= thinner[next].t {
        areas.push(fit(thinner, next - 1).area(start.t, end.t))
      }
    }
  }

  (first, last) = (points[0], points[points.size - 1])
  if start.t - first.t < width / 2.0 and last.t - end.t < width / 2.0 {
    areas = [
      start.rate * width,
      end.rate * width,
      area_under([start, last], start.t, end.t),
      area_under([first, end], start.t, end.t),
    ]
  }

  area = fit(points, at).area(start.t, end.t)
  areas.map(other => (other - area).abs()).max() else panic("there's always an area to compare")
}

// Returns a run that wanders among decays, waves, steady rates, zeros and noise. Its rates are
// random floats, so rounding all but never decides a rule.
fn random_run(edit rng: random.Rng) -> List<Reading> {
  var run = List<Reading>(), tick = 0
  for _ in 0..=rng.below(3) {
    (kind, start) = (rng.below(6), tick)
    level = (0.1 + 10.0 * rng.float()) * if rng.below(4) == 0 { -1.0 } else { 1.0 }
    (pace, noise) = (0.01 + 0.1 * rng.float(), 0.1.pow(1.0 + 3.0 * rng.float()))
    for _ in 0..=rng.below(8) {
      t = F64(tick - start)
      rate = match kind {
        0 | 1 => (-pace * t).exp() * (1.0 + noise * rng.float())
        2 => 0.8 + (pace * t).sin()
        3 => if rng.below(3) == 0 { 0.0 } else { rng.float().powi(3) }
        4 => 1.0
        else => rng.float() - 0.5
      }

      run.push(Reading { tick, rate: level * rate })
      tick += 1 + rng.below(if rng.below(4) == 0 { 30 } else { 8 })
    }
  }

  run
}

fn expect_fit_as_in_model(run: [Reading], edit rng: random.Rng) {
  curve = Curve(run, max_gap: 30)
  points = run.map(reading => Point { t: F64(reading.tick), rate: reading.rate })
  for at in 0..run.size - 1 {
    (start, end) = (run[at].tick, run[at + 1].tick)
    expected = fit(points, at)
    expect curve.rule_at(start) == expected.rule()
    expect curve.total(start, end).amount.is_near(expected.area(F64(start), F64(end)), 1e-9)
    expect curve.total(start, end).error.is_near(error(points, at), 1e-9)

    from = start + rng.below(end - start)
    to = from + rng.below(end - from + 1)
    share = F64(to - from) / F64(end - start)
    expect curve.total(from, to).amount.is_near(expected.area(F64(from), F64(to)), 1e-9)
    expect curve.total(from, to).error.is_near(error(points, at) * share, 1e-9)
  }
}

test "each stretch has the model's rule, areas and error" (seed: u64) {
  var rng = random.new(seed)
  for _ in 0..20 { expect_fit_as_in_model(random_run(edit rng), edit rng) }
}

// The readings on each side go on for less than half the long stretch's length, just half, or more.
test "a run that's mostly one stretch has the model's rules, areas and errors" (seed: u64) {
  var rng = random.new(seed)
  for _ in 0..20 {
    var run = random_run(edit rng), tick = 0
    run.truncate(2 + rng.below(6))
    long = rng.below(max(1, run.size - 1))
    for at in 0..run.size {
      run[at].tick = tick
      tick += if at == long { 10 + rng.below(21) } else { 1 + rng.below(6) }
    }

    expect_fit_as_in_model(run, edit rng)
  }
}

test "a run with specks on both sides of zero has the model's rules, areas and errors" (seed: u64) {
  var rng = random.new(seed)
  for _ in 0..20 {
    var run = random_run(edit rng)
    for edit reading in run {
      if rng.below(2) == 0 {
        reading.rate = (rng.float() - 0.5) * 0.1.pow(5.0 * rng.float())
      }
    }

    expect_fit_as_in_model(run, edit rng)
  }
}

// This carries the model's verdict over to the largest and smallest rates, and to the farthest
// ticks. Multiplying by these powers of two doesn't round, even under a square root.
test "a change of units or of the clock's zero changes no rule and no total" (seed: u64) {
  var rng = random.new(seed)
  run = random_run(edit rng)
  (scale, stretch_by) = each((2.0.powi(800), 1 << 50), (2.0.powi(-600), 1), (1.0, 1 << 30))
  origin = each(first_tick, 1_800_000_000_000_000_001)
  moved = run.map(reading => Reading {
    tick: origin + reading.tick * stretch_by,
    rate: reading.rate * scale,
  })

  (curve, other) = (Curve(run, max_gap: 20), Curve(moved, max_gap: 20 * stretch_by))
  for at in 1..run.size {
    expect other.rule_at(moved[at - 1].tick) == curve.rule_at(run[at - 1].tick)
    (total, scaled) = (curve.total(0, run[at].tick), other.total(origin, moved[at].tick))
    expect scaled.amount == total.amount * scale * F64(stretch_by)
    expect scaled.error == total.error * scale * F64(stretch_by)
  }
}

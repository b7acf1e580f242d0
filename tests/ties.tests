// A meter's readings are round numbers, so they often land exactly on the edge between two rules.
import areas { Curve }
import random
import ./helpers { joined }

test "decimal readings in a straight line get trapezoids" {
  curve = joined([(0, 0.2), (10, 0.3), (20, 0.4), (30, 3.0)])
  expect curve.total(10, 20).amount.is_near(3.5, 1e-12)
  expect curve.rule_at(each(0, 10)) == :trapezoid
}

test "a straight decline that's small beside its rates isn't a decay" {
  curve = joined([(0, 100_000_000.3), (1, 100_000_000.2), (2, 100_000_000.1)])
  expect curve.rule_at(each(0, 1)) == :trapezoid
}

test "a parabola that starts from rest is kept" {
  curve = joined([(0, 0.0), (10, 1.0), (30, 9.0)])
  expect curve.total(0, 30).amount.is_near(90.0, 1e-10)
  expect curve.rule_at(each(0, 10)) == :parabola
}

test "a decay that fits exactly ten times better than a line isn't picked" {
  expect joined([(0, 50.0), (10, 19.0), (20, 8.0)]).rule_at(0) == :parabola
  expect joined([(0, 5.0), (10, 1.9), (20, 0.8)]).rule_at(0) == :parabola
}

test "a decay that fits exactly as well as a parabola is picked" {
  unit = each(1.0, 10.0, 100.0, 1000.0)
  curve = joined([(0, 72.0 / unit), (1, 37.0 / unit), (2, 17.0 / unit), (3, 9.0 / unit)])
  expect curve.rule_at(1) == :decay
}

// Returns the curve of some whole-number readings, after a change of both units.
fn converted(points: [(Int, Int)], scale: F64, stretch_by: Int) -> Curve {
  joined(points.map(((tick, level)) => (tick * stretch_by, F64(level) * scale)))
}

// Returns a factor for rates and one for ticks. Unlike powers of two, these round.
fn random_units(edit rng: random.Rng) -> (F64, Int) {
  scale = 10.0.pow(24.0 * rng.float() - 12.0) * if rng.below(2) == 0 { 1.0 } else { -1.0 }
  (scale, [1, 60, 1000, 1_000_000_000][rng.below(4)])
}

// Returns from three to six ticks, none of which is too close to be used as a neighbor.
fn random_ticks(edit rng: random.Rng) -> List<Int> {
  var ticks: List<Int> = [0]
  for at in 0..2 + rng.below(4) { ticks.push(ticks[at] + 1 + rng.below(4)) }
  ticks
}

fn expect_same_in_other_units(points: [(Int, Int)], edit rng: random.Rng) {
  (scale, stretch_by) = random_units(edit rng)
  (curve, other) = (converted(points, 1.0, 1), converted(points, scale, stretch_by))
  factor = scale * F64(stretch_by)
  for at in 1..points.size {
    (from, to) = (points[at - 1].0, points[at].0)
    expect other.rule_at(from * stretch_by) == curve.rule_at(from)
    (total, scaled) = (curve.total(from, to), other.total(from * stretch_by, to * stretch_by))
    expect (scaled.amount / factor).is_near(total.amount, 1e-9)
    expect (scaled.error / factor.abs()).is_near(total.error, 1e-9)
  }
}

test "round readings get the same rules and totals in any units" (seed: u64) {
  var rng = random.new(seed)
  for _ in 0..20 {
    points = random_ticks(edit rng).map(tick => (tick, rng.below(12) - 2))
    expect_same_in_other_units(points, edit rng)
  }
}

// Among these are ties with a line, such as 50, 19, 8, and with a parabola, such as 72, 37, 17, 9.
test "round readings near a decay get the same rules and totals in any units" (seed: u64) {
  var rng = random.new(seed)
  for _ in 0..20 {
    (last, miss, other_miss) = (1 + rng.below(9), rng.below(5) - 2, rng.below(5) - 2)
    expect_same_in_other_units([(0, 25 * last), (1, 10 * last + miss), (2, 4 * last)], edit rng)
    halving = [(0, 8 * last), (1, 4 * last + miss), (2, 2 * last + other_miss), (3, last)]
    expect_same_in_other_units(halving, edit rng)
  }
}

test "round readings near a speck's limit get the same rules and totals in any units" (seed: u64) {
  var rng = random.new(seed)
  levels = [0, 1, 7, 99, 100, 101, 700, 10_000]
  for _ in 0..20 {
    points =
      random_ticks(edit rng).map(tick => (tick, levels[rng.below(8)] * (2 * rng.below(2) - 1)))
    expect_same_in_other_units(points, edit rng)
  }
}

test "any straight line gets trapezoids, in any units" (seed: u64) {
  var rng = random.new(seed)
  (level, slope) = (rng.below(10.pow(1 + rng.below(12))), rng.below(19) - 9)
  ticks = random_ticks(edit rng)
  (scale, stretch_by) = random_units(edit rng)
  curve = converted(ticks.map(tick => (tick, level + slope * tick)), scale, stretch_by)
  for tick in ticks[..ticks.size - 1] { expect curve.rule_at(tick * stretch_by) == :trapezoid }
}

test "any parabola that just touches zero is exact, in any units" (seed: u64) {
  var rng = random.new(seed)
  ticks = random_ticks(edit rng)
  vertex = rng.below(ticks[ticks.size - 1] + 1)
  (scale, stretch_by) = random_units(edit rng)
  curve = converted(ticks.map(tick => (tick, 3 * (tick - vertex).pow(2))), scale, stretch_by)
  for at in 1..ticks.size {
    (from, to) = (ticks[at - 1], ticks[at])

    // It takes a fourth reading to tell a parabola from a decay.
    if ticks.size == 3 and curve.rule_at(from * stretch_by) == :decay { continue }
    amount = curve.total(from * stretch_by, to * stretch_by).amount / scale / F64(stretch_by)
    expect amount.is_near(F64((to - vertex).pow(3) - (from - vertex).pow(3)), 1e-8)
  }
}

test "a bend or a dip in the eleventh digit isn't put down to rounding" {
  scale = each(1e-9, 1.0, -1e9)
  big = 100_000_000_000
  expect converted([(0, big), (1, big), (2, big + 1)], scale, 60).rule_at(0) == :parabola
  expect converted([(0, big), (2, big), (4, 9 * big + 9)], scale, 60).rule_at(0) == :trapezoid
}

test "a reading that's too large for a speck in the eleventh digit isn't one" {
  scale = each(1e-9, 1.0, -1e9)
  big = 100_000_000_000
  expect converted([(0, 100 * big), (1, -big), (2, -big)], scale, 60).rule_at(0) == :trapezoid
  expect converted([(0, 100 * big), (1, -big - 1), (2, -big - 1)], scale, 60).rule_at(0)
    == :parabola
}

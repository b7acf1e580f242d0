// An idle meter doesn't read exactly 0, and a speck past zero mustn't let a deep dip through.
import areas { Curve, MeterRange, Reading, Rule }
import random
import ./helpers { expect_estimates, held, series, two_places, with_fault }

// Returns the curve of some readings that are 60 ticks apart, from tick 0.
fn each_minute(rates: [F64]) -> Curve {
  Curve(series(List.filled_by(rates.size, at => (60 * at, rates[at]))), max_gap: 100)
}

fn rules(curve: Curve, stretches: Int) -> List<Rule> {
  List.filled_by(stretches, at => curve.rule_at(60 * at) else panic("the stretch is covered"))
}

test "an idle meter that reads a speck past zero gets straight lines" {
  sign = each(1.0, -1.0)
  curve = each_minute([100.0, -0.001, 0.001, 100.0].map(rate => sign * rate))
  expect rules(curve, 3) == [:trapezoid, :trapezoid, :trapezoid]
  expect curve.total(60, 120).amount == 0.0 and curve.total(60, 120).error.is_near(1500.045, 1e-9)
  expect curve.total(0, 180).amount.is_near(sign * 6000.0, 1e-9)
  expect curve.when_reached(0, sign * 2900.0)?.tick == 50
}

test "specks rule a parabola out for both of its stretches, and for no others" {
  curve = each_minute([100.0, 100.0, -0.02, -0.03, -0.01])
  expect rules(curve, 4) == [:parabola, :trapezoid, :trapezoid, :parabola]
  expect curve.total(120, 180).amount.is_near(-1.5, 1e-9)
  expect curve.total(180, 240).amount.is_near(-1.35, 1e-9)
  expect curve.total(180, 240).error.is_near(0.60, two_places)
}

test "a reading of exactly a hundredth of one across zero is a speck" {
  (running, idle, amount) = each((100.0, -1.0, 2910.0), (0.7, -0.007, 20.37))
  curve = each_minute([running, idle, idle])
  expect rules(curve, 2) == [:trapezoid, :trapezoid]
  expect curve.total(0, 120).amount.is_near(amount, 1e-9)
}

test "a reading further past zero is a real flow the other way" {
  curve = each_minute([100.0, -1.1, -1.1])
  expect rules(curve, 2) == [:parabola, :parabola]
  expect curve.total(0, 120).amount.is_near(1890.0, 1e-9)
}

test "a parabola with a speck but no dip is kept, and goes through the rates as they were read" {
  (middle, last, amount) = each((40.0, -0.5, 5190.0), (-0.5, -60.0, 760.0))
  curve = each_minute([100.0, middle, last])
  expect rules(curve, 2) == [:parabola, :parabola]
  expect curve.total(0, 120).amount.is_near(amount, 1e-9)
}

test "a parabola is kept if its specks at zero would leave it straight, or just touching zero" {
  expect rules(each_minute([100.0, 50.0, -0.5]), 2) == [:parabola, :parabola]
  expect rules(each_minute([100.0, -0.5, 100.0]), 2) == [:parabola, :parabola]
}

test "specks are judged among the readings that are kept" {
  (idle, range) = ([(60, -0.5), (120, 0.2)], MeterRange(-5.0, 200.0))
  fast = Curve(with_fault([(0, 100.0)] + idle, 30, -9999.0), max_gap: 100, range: range)
  expect rules(fast, 2) == [:trapezoid, :trapezoid]
  expect fast.total(60, 120).amount.is_near(-9.0, 1e-9)

  slow = Curve(with_fault([(0, 10.0)] + idle, 30, 65535.0), max_gap: 100, range: range)
  expect slow.total(60, 120).amount.is_near(-65.0, 1e-9)
}

test "a speck is held as it was read, and gives no tail" {
  readings = series([(0, 100.0), (60, 10.0), (120, -0.05)])
  curve = Curve(readings, max_gap: 100, reach: 60)
  expect curve.total(0, 180).amount.is_near(3598.5, 1e-9)
  expect_estimates(curve.estimates(0, 180), [held(120, 180, 120, -3.0)], 1e-9)
  expect Curve(readings, max_gap: 100, reach: 60, decaying_tails: true).estimates(0, 180) == []
}

test "a neighbor that's too close to be used makes no specks" {
  curve = Curve(series([(0, 100.0), (10, -0.5), (70, 0.2), (130, 10.0)]), max_gap: 100)
  (from, to, rule, amount) = each(
    (0, 10, Rule.trapezoid, 497.5),
    (10, 70, Rule.parabola, -54.5),
    (70, 130, Rule.parabola, 260.5),
  )
  expect curve.rule_at(from) == rule and curve.total(from, to).amount.is_near(amount, 1e-9)
}

// Returns the readings of a pump that starts and stops at uneven ticks. It idles within the noise
// of zero, and runs at 100 to 100,000 times the noise.
fn pump_readings(noise: F64, edit rng: random.Rng) -> List<Reading> {
  var readings = List<Reading>(), tick = 0
  for _ in 0..30 {
    idle = 2.0 * rng.float() - 1.0
    rate = if rng.below(3) == 0 { 10.0.pow(2.0 + 3.0 * rng.float()) } else { idle }
    readings.push(Reading { tick, rate: noise * rate })
    tick += 1 + rng.below(12)
  }

  readings
}

// This is the harm, whatever the rule. A parabola may magnify its readings' noise, by up to 2.6
// times beside the closest neighbor that it uses, but the running rate must have no part in a dip.
test "a pump that only runs one way never flows back by much more than its noise" (seed: u64) {
  var rng = random.new(seed)
  noise = each(0.01, -0.01, 1e-200, -1e240)
  readings = pump_readings(noise, edit rng)
  curve = Curve(readings, max_gap: 12)
  for tick in 0..readings[readings.size - 1].tick {
    expect curve.total(tick, tick + 1).amount / noise >= -3.0
  }
}

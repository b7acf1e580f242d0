import areas { Curve }
import random
import ./helpers { joined, sampled, series }

fn wave(t: F64) -> F64 { 2.0 + (t / 1000.0).sin() }

fn true_error(curve: Curve, to: Int) -> F64 {
  exact = 2.0 * F64(to) + 1000.0 * (1.0 - (F64(to) / 1000.0).cos())
  (curve.total(0, to).amount - exact).abs()
}

fn every_nth_tick(step: Int) -> List<Int> { List.filled_by(8000 / step + 1, at => at * step) }

test "three readings are compared with the line through the outer two" {
  // The parabola's area is 40 / 3 over each stretch, and the line's is 0.
  expect joined([(0, 0.0), (10, 2.0), (20, 0.0)]).total(0, 20).error.is_near(80.0 / 3.0, 1e-12)
}

test "two readings are compared with one" {
  expect joined([(0, 1.0), (10, 3.0)]).total(0, 10).error == 10.0
}

test "the thinner readings are at least one and a half stretches apart" {
  // A reading at 150 is kept, and agrees with the stretch. One at 149 gives way to the one at 400.
  (third, error) = each((150, 0.0), (149, 500.0))
  expect joined([(0, 10.0), (100, 10.0), (third, 10.0), (400, 50.0)]).total(0, 100).error == error
  mirrored = joined([(-400, 50.0), (-third, 10.0), (-100, 10.0), (0, 10.0)])
  expect mirrored.total(-100, 0).error == error
}

test "readings that a rule fits exactly have no error" {
  ticks = [0, 2, 5, 7, 10, 12, 15, 17, 20]
  expect sampled(ticks, t => 5.0 + t).total(0, 20).error < 1e-12
  expect sampled(ticks, t => 5.0 + t * t).total(0, 20).error < 1e-10
  expect sampled(ticks, t => (-t / 3.0).exp()).total(0, 20).error < 1e-12
}

test "halving the spacing cuts the estimate about sixteenfold" {
  (coarse, fine) = (sampled(every_nth_tick(200), wave), sampled(every_nth_tick(100), wave))
  expect true_error(fine, 8000) < 0.01
  expect 8.0 < coarse.total(0, 8000).error / fine.total(0, 8000).error < 32.0
}

test "the estimate covers the true error of a randomly sampled wave" (seed: u64) {
  var rng = random.new(seed), ticks: List<Int> = [0], tick = 0
  while tick < 8000 {
    tick += 1 + rng.below(400)
    ticks.push(tick)
  }

  curve = sampled(ticks, wave)
  total = curve.total(0, 8000)
  expect true_error(curve, 8000) <= total.error <= total.amount / 100.0
}

test "the estimate sees past a burst of readings" {
  ticks = [0, 1000, 2000, 3000].flat_map(start => List.filled_by(10, at => start + at))
  curve = sampled(ticks, wave)
  expect 100.0 < true_error(curve, 3000) <= curve.total(0, 3000).error
}

// Checks a window's amount and error to two places.
fn expect_total(curve: Curve, from: Int, to: Int, amount: F64, error: F64) {
  total = curve.total(from, to)
  expect total.amount.to_fixed(2) == amount.to_fixed(2)
  expect total.error.to_fixed(2) == error.to_fixed(2)
}

test "a long stretch between equal readings has an error if its run's ends differ" {
  sign = each(1.0, -1.0)
  curve = joined([(0, 0.0), (20, sign * 64.0), (120, sign * 64.0), (140, 0.0)])
  expect_total(curve, 20, 120, amount: sign * 6400.0, error: 2666.67)
  expect_total(curve, 20, 70, amount: sign * 3200.0, error: 1333.33)
  expect_total(curve, 0, 140, amount: sign * 7751.11, error: 3804.44)
}

test "a long stretch's error comes from whichever end of its run differs more" {
  (first, last) = each((40.0, 16.0), (16.0, 40.0))
  curve = joined([(0, first), (20, 64.0), (120, 64.0), (140, last)])
  expect_total(curve, 20, 120, amount: 6400.0, error: 2000.0)
}

test "a long stretch is compared with the end of its run, and not with its neighbor" {
  curve = joined([(0, 10.0), (100, 10.0), (110, 4.0), (125, 0.0)])
  expect_total(curve, 0, 100, amount: 1000.0, error: 400.0)
}

test "a long stretch's error is measured from its own rule's amount" {
  curve = joined([(0, 10.0), (100, 10.0), (140, 3.0)])
  expect_total(curve, 0, 100, amount: 1208.33, error: 458.33)
}

test "a long stretch is still compared with each reading held steady" {
  curve = joined([(0, 10.0), (100, 20.0), (120, 22.0)])
  expect_total(curve, 0, 100, amount: 1500.0, error: 500.0)
}

test "a long stretch isn't compared with a reading beyond a jump" {
  readings = series([(0, 0.0), (20, 64.0), (120, 64.0), (140, 0.0)])
  expect_total(Curve(readings, 1000, jumps: [130]), 20, 120, amount: 6400.0, error: 2666.67)
  expect_total(Curve(readings, 1000, jumps: [10, 130]), 20, 120, amount: 6400.0, error: 0.0)
}

test "a stretch that can be thinned isn't compared with the end of its run" {
  curve = joined([(0, 10.0), (100, 10.0), (110, 10.0), (160, 2.0), (170, 0.0)])
  expect_total(curve, 0, 100, amount: 1000.0, error: 250.0)
}

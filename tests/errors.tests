import areas { Curve }
import random
import ./helpers { joined, sampled }

fn wave(t: F64) -> F64 { 2.0 + (t / 1000.0).sin() }

fn true_error(curve: Curve, to: Int) -> F64 {
  exact = 2.0 * F64(to) + 1000.0 * (1.0 - (F64(to) / 1000.0).cos())
  (curve.total(0, to).amount - exact).abs()
}

fn every_nth_tick(step: Int) -> List<Int> { List.filled_by(8000 / step + 1, at => at * step) }

test "three readings are compared with the line through the outer two" {
  // The parabola's area is 40 / 3 over each stretch, and the line's is 0.
  expect joined([(0, 0.0), (10, 2.0), (20, 0.0)]).total(0, 20).error.is_near(80.0 / 3.0, 1e-12)
}

test "two readings are compared with one" {
  expect joined([(0, 1.0), (10, 3.0)]).total(0, 10).error == 10.0
}

test "the thinner readings are at least one and a half stretches apart" {
  // A reading at 150 is kept, and agrees with the stretch. One at 149 gives way to the one at 400.
  (third, error) = each((150, 0.0), (149, 500.0))
  expect joined([(0, 10.0), (100, 10.0), (third, 10.0), (400, 50.0)]).total(0, 100).error == error
  mirrored = joined([(-400, 50.0), (-third, 10.0), (-100, 10.0), (0, 10.0)])
  expect mirrored.total(-100, 0).error == error
}

test "readings that a rule fits exactly have no error" {
  ticks = [0, 2, 5, 7, 10, 12, 15, 17, 20]
  expect sampled(ticks, t => 5.0 + t).total(0, 20).error < 1e-12
  expect sampled(ticks, t => 5.0 + t * t).total(0, 20).error < 1e-10
  expect sampled(ticks, t => (-t / 3.0).exp()).total(0, 20).error < 1e-12
}

test "halving the spacing cuts the estimate about sixteenfold" {
  (coarse, fine) = (sampled(every_nth_tick(200), wave), sampled(every_nth_tick(100), wave))
  expect true_error(fine, 8000) < 0.01
  expect 8.0 < coarse.total(0, 8000).error / fine.total(0, 8000).error < 32.0
}

test "the estimate covers the true error of a randomly sampled wave" (seed: u64) {
  var rng = random.new(seed), ticks: List<Int> = [0], tick = 0
  while tick < 8000 {
    tick += 1 + rng.below(400)
    ticks.push(tick)
  }

  curve = sampled(ticks, wave)
  total = curve.total(0, 8000)
  expect true_error(curve, 8000) <= total.error <= total.amount / 100.0
}

test "the estimate sees past a burst of readings" {
  ticks = [0, 1000, 2000, 3000].flat_map(start => List.filled_by(10, at => start + at))
  curve = sampled(ticks, wave)
  expect 100.0 < true_error(curve, 3000) <= curve.total(0, 3000).error
}

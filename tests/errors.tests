import areas { Curve, Reading }
import random
import ./helpers { joined, sampled, series, two_places }

fn wave(t: F64) -> F64 { 2.0 + (t / 1000.0).sin() }

fn true_error(curve: Curve, to: Int) -> F64 {
  exact = 2.0 * F64(to) + 1000.0 * (1.0 - (F64(to) / 1000.0).cos())
  (curve.total(0, to).amount - exact).abs()
}

fn every_nth_tick(step: Int) -> List<Int> { List.filled_by(8000 / step + 1, at => at * step) }

test "three readings are compared with the line through the outer two" {
  // The parabola's area is 40 / 3 over each stretch, and the line's is 0.
  expect joined([(0, 0.0), (10, 2.0), (20, 0.0)]).total(0, 20).error.is_near(80.0 / 3.0, 1e-12)
}

test "two readings are compared with one" {
  expect joined([(0, 1.0), (10, 3.0)]).total(0, 10).error == 10.0
}

test "the thinner readings are at least one and a half stretches apart" {
  // A reading at 150 is kept, and agrees with the stretch. One at 149 gives way to the one at 400.
  (third, error) = each((150, 0.0), (149, 500.0))
  expect joined([(0, 10.0), (100, 10.0), (third, 10.0), (400, 50.0)]).total(0, 100).error == error
  mirrored = joined([(-400, 50.0), (-third, 10.0), (-100, 10.0), (0, 10.0)])
  expect mirrored.total(-100, 0).error == error
}

test "readings that a rule fits exactly have no error" {
  ticks = [0, 2, 5, 7, 10, 12, 15, 17, 20]
  expect sampled(ticks, t => 5.0 + t).total(0, 20).error < 1e-12
  expect sampled(ticks, t => 5.0 + t * t).total(0, 20).error < 1e-10
  expect sampled(ticks, t => (-t / 3.0).exp()).total(0, 20).error < 1e-12
}

test "halving the spacing cuts the estimate about sixteenfold" {
  (coarse, fine) = (sampled(every_nth_tick(200), wave), sampled(every_nth_tick(100), wave))
  expect true_error(fine, 8000) < 0.01
  expect 8.0 < coarse.total(0, 8000).error / fine.total(0, 8000).error < 32.0
}

test "the estimate covers the true error of a randomly sampled wave" (seed: u64) {
  var rng = random.new(seed), ticks: List<Int> = [0], tick = 0
  while tick < 8000 {
    tick += 1 + rng.below(400)
    ticks.push(tick)
  }

  curve = sampled(ticks, wave)
  total = curve.total(0, 8000)
  expect true_error(curve, 8000) <= total.error <= total.amount / 100.0
}

test "the estimate sees past a burst of readings" {
  ticks = [0, 1000, 2000, 3000].flat_map(start => List.filled_by(10, at => start + at))
  curve = sampled(ticks, wave)
  expect 100.0 < true_error(curve, 3000) <= curve.total(0, 3000).error
}

test "a long stretch between equal readings has an error if its run's ends differ" {
  sign = each(1.0, -1.0)
  curve = joined([(0, 0.0), (20, sign * 64.0), (120, sign * 64.0), (140, 0.0)])
  (from, to, amount, error) =
    each((20, 120, 6400.0, 2666.67), (20, 70, 3200.0, 1333.33), (0, 140, 7751.11, 3804.44))
  total = curve.total(from, to)
  expect total.amount.is_near(sign * amount, two_places) and total.error.is_near(error, two_places)
}

test "a long stretch's error comes from whichever end of its run differs more" {
  (first, last) = each((40.0, 16.0), (16.0, 40.0))
  total = joined([(0, first), (20, 64.0), (120, 64.0), (140, last)]).total(20, 120)
  expect total.amount.is_near(6400.0, two_places) and total.error.is_near(2000.0, two_places)
}

test "a long stretch is compared with the end of its run, and not with its neighbor" {
  total = joined([(0, 10.0), (100, 10.0), (110, 4.0), (125, 0.0)]).total(0, 100)
  expect total.amount.is_near(1000.0, two_places) and total.error.is_near(400.0, two_places)
}

test "a long stretch's error is measured from its own rule's amount" {
  total = joined([(0, 10.0), (100, 10.0), (140, 3.0)]).total(0, 100)
  expect total.amount.is_near(1208.33, two_places) and total.error.is_near(458.33, two_places)
}

test "a long stretch is still compared with each reading held steady" {
  total = joined([(0, 10.0), (100, 20.0), (120, 22.0)]).total(0, 100)
  expect total.amount.is_near(1500.0, two_places) and total.error.is_near(500.0, two_places)
}

test "a long stretch isn't compared with a reading beyond a jump" {
  readings = series([(0, 0.0), (20, 64.0), (120, 64.0), (140, 0.0)])
  one_jump = Curve(readings, 1000, jumps: [130]).total(20, 120)
  expect one_jump.amount.is_near(6400.0, two_places) and one_jump.error.is_near(2666.67, two_places)

  two_jumps = Curve(readings, 1000, jumps: [10, 130]).total(20, 120)
  expect two_jumps.amount == 6400.0 and two_jumps.error == 0.0
}

test "a stretch that can be thinned isn't compared with the end of its run" {
  total = joined([(0, 10.0), (100, 10.0), (110, 10.0), (160, 2.0), (170, 0.0)]).total(0, 100)
  expect total.amount.is_near(1000.0, two_places) and total.error.is_near(250.0, two_places)
}

// One and a half times each of these lengths is too fine for a float.
test "a run that's a tick short of being thinned isn't, however long its stretch" {
  length = each((1 << 52) - 1, 1 << 60)
  curve = joined([(0, 10.0), (length, 20.0), (length + (length - 1) / 2, 25.0)])
  expect (curve.total(0, length).error / F64(length)).is_near(5.0, 1e-9)
}

test "a very long stretch is compared with a reading just half its length beyond it" {
  length = (1 << 54) + 6
  curve = joined([(0, 10.0), (length, 10.0), (length + length / 2, 0.0)])
  expect (curve.total(0, length).error / F64(length)).is_near(50.0 / 9.0, 1e-9)
}

// Returns from one to four ticks, which start at 0 and end before `limit`.
fn random_burst(edit rng: random.Rng, limit: Int) -> List<Int> {
  var ticks: List<Int> = [0]
  for _ in 0..rng.below(4) { ticks.push_unique(rng.below(limit)) }
  ticks.sorted()
}

// Returns a run that's read in a burst just up to tick 0, and in another from `length` on. Each
// takes less than half of `length`. The rates are few, so that they're often equal.
fn random_shift(edit rng: random.Rng, length: Int) -> List<Reading> {
  limit = length.ceil_div(2)
  before = random_burst(edit rng, limit).reversed().map(tick => -tick)
  after = random_burst(edit rng, limit).map(tick => length + tick)
  (before + after).map(tick => Reading { tick, rate: F64(rng.below(5) - 1) })
}

// The line to an end of the run goes, on average, over a third of the way to that end's rate. No
// amount can be nearer than half of that to both the line and the reading that it starts from.
test "a long stretch's error grows with the swing between it and its run's ends" (seed: u64) {
  var rng = random.new(seed)
  for _ in 0..20 {
    length = 1 + rng.below(10.pow(1 + rng.below(18)))
    run = random_shift(edit rng, length)
    at = run.count(reading => reading.tick < 0)
    (first, start, end, last) = (run[0], run[at], run[at + 1], run[run.size - 1])
    swing = max((last.rate - start.rate).abs(), (first.rate - end.rate).abs())
    expect Curve(run, max_gap: length).total(0, length).error >= swing * F64(length) / 6.0
  }
}

// Times the package at a large size, and checks its answers. A million readings of a wave go
// through every call, with and without jumps, estimates and faults, and are compared with calculus.
// It also checks a tail that lasts for ever, and a million readings of a pump that often idles.
import areas { Curve, MeterRange, Reading, Tick }
import random

const count = 1_000_000
const last_tick = (1 << 62) - 1
const period = 50_000.0

fn rate(tick: Int) -> F64 { 2.0 + (F64(tick) / period).sin() }

fn exact_total(tick: Int) -> F64 {
  2.0 * F64(tick) + period * (1.0 - (F64(tick) / period).cos())
}

fn check(holds: Bool, what: Str) {
  if not holds { panic("wrong: {what}") }
}

fn main() {
  var rng = random.new(1), readings = List<Reading>(), end = 0
  for _ in 0..count {
    readings.push(Reading { tick: end, rate: rate(end) })
    end += 1 + rng.below(1000)
  }

  ticks = readings.map(reading => reading.tick)
  last = ticks[count - 1]
  var started = Clock.monotonic()
  curve = Curve(readings, max_gap: 1000)
  Console.print("fit: {Clock.monotonic() - started}")

  started = Clock.monotonic()
  total = curve.total(0, last)
  miss = (total.amount - exact_total(last)).abs()
  Console.print("total: {Clock.monotonic() - started}, off by {miss}, estimated {total.error}")
  check(miss <= total.error <= total.amount * 1e-5 and total.uncovered == 0, "the total")

  started = Clock.monotonic()
  running = curve.running_totals(0, ticks)
  Console.print("running totals: {Clock.monotonic() - started}")
  check(running.last() == total, "the last running total")

  started = Clock.monotonic()
  check(curve.when_reached(0, total.amount)?.tick == last, "the moment")
  Console.print("moment: {Clock.monotonic() - started}")

  started = Clock.monotonic()
  for tick in ticks {
    check(curve.total(tick, tick + 2000).amount >= 0.0, "a short window")
  }

  Console.print("short windows: {Clock.monotonic() - started}")

  jumps = List.filled_by(count / 10, at => Tick(ticks[at * 10 + 5]))
  broken = Curve(readings, max_gap: 900, jumps: jumps)
  gaps = broken.gaps(0, last)
  check(gaps.count(gap => gap.reason is :jump) == jumps.size, "the jumps")
  check(gaps.sum(gap => gap.to - gap.from) == broken.total(0, last).uncovered, "the gaps")

  check_estimates(readings, jumps)
  check_tails()
  check_specks(ticks)
  check_range(readings)
}

// With no gap bridged, all of the wave is estimated, by two million held parts.
fn check_estimates(readings: [Reading], jumps: [Tick]) {
  last = readings[count - 1].tick
  var started = Clock.monotonic()
  curve = Curve(readings, max_gap: 0, jumps: jumps, reach: Int.max_value())
  Console.print("fit with estimates: {Clock.monotonic() - started}")

  started = Clock.monotonic()
  total = curve.total(0, last)
  listed = curve.estimates(0, last)
  running = curve.running_totals(0, readings.map(reading => reading.tick))
  arrival = curve.when_reached(0, total.overall(), :overall)
  Console.print("each query with estimates: {Clock.monotonic() - started}")

  check(total.amount == 0.0 and total.estimated_ticks == last, "the estimated ticks")
  check(total.overall().is_near(exact_total(last), exact_total(last) * 1e-5), "the estimate")
  check(listed.sum(estimate => estimate.to - estimate.from) == last, "the estimates")
  check(running.last() == total and arrival?.tick == last, "the overall amount")
}

// A tail that lasts for ever takes no longer than a short one.
fn check_tails() {
  dose = [0, 1, 2].map(tick => Reading { tick, rate: 0.5.powi(tick) })
  for reach in [100, Int.max_value()] {
    curve = Curve(dose, max_gap: 1, jumps: [0], reach: reach, decaying_tails: true)
    started = Clock.monotonic()
    for at in 0..count / 10 {
      check(curve.total(-at, last_tick).overall().is_near(1.0 / 2.0.ln(), 1e-12), "the tail")
      check(curve.when_reached(-at, 1.44, :overall)?.tick == 10, "the moment in the tail")
    }

    Console.print("tails with a reach of {reach}: {Clock.monotonic() - started}")
  }
}

// A pump runs at 100 for five readings, and then idles for five with noise of up to 0.01.
fn check_specks(ticks: [Tick]) {
  var rng = random.new(2), readings = List<Reading>()
  for at, tick in ticks {
    level = if at % 10 < 5 { 100.0 } else { 0.0 }
    readings.push(Reading { tick, rate: level + 0.02 * (rng.float() - 0.5) })
  }

  started = Clock.monotonic()
  curve = Curve(readings, max_gap: 1000)
  Console.print("fit with specks: {Clock.monotonic() - started}")

  for at in 1..count {
    total = curve.total(ticks[at - 1], ticks[at])
    check(total.amount >= -0.03 * F64(total.covered), "an idle stretch")
  }
}

// One reading in ten is a fault's code, and then all of them are out of range.
fn check_range(take readings: List<Reading>) {
  faults = List.filled_by(count / 10, at => at * 10 + 5)
  for at in faults {
    readings[at].rate = if at % 20 == 5 { -9999.0 } else { 65535.0 }
  }

  last = readings[count - 1].tick
  started = Clock.monotonic()
  curve = Curve(readings, max_gap: 2000, range: MeterRange(1.0, 3.0))
  Console.print("fit with a range: {Clock.monotonic() - started}")

  total = curve.total(0, last)
  miss = (total.amount - exact_total(last)).abs()
  check(curve.left_out() == faults, "the readings left out")
  check(miss <= total.error <= total.amount * 1e-5 and total.uncovered == 0, "the total in range")

  empty = Curve(readings, max_gap: 2000, range: MeterRange(60.0, 70.0))
  check(empty.left_out().size == count and empty.total(0, last).covered == 0, "all left out")
}

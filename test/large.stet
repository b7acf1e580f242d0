// Puts a million readings of a wave through every call, and checks the answers against calculus.
import areas { Curve, Reading, Tick }
import random

const count = 1_000_000
const period = 50_000.0

fn rate(tick: Int) -> F64 { 2.0 + (F64(tick) / period).sin() }

fn exact_total(tick: Int) -> F64 {
  2.0 * F64(tick) + period * (1.0 - (F64(tick) / period).cos())
}

fn check(holds: Bool, what: Str) {
  if not holds { panic("wrong: {what}") }
}

fn main() {
  var rng = random.new(1), readings = List<Reading>(), end = 0
  for _ in 0..count {
    readings.push(Reading { tick: end, rate: rate(end) })
    end += 1 + rng.below(1000)
  }

  ticks = readings.map(reading => reading.tick)
  last = ticks[count - 1]
  var started = Clock.monotonic()
  curve = Curve(readings, max_gap: 1000)
  Console.print("fit: {Clock.monotonic() - started}")

  started = Clock.monotonic()
  total = curve.total(0, last)
  miss = (total.amount - exact_total(last)).abs()
  Console.print("total: {Clock.monotonic() - started}, off by {miss}, estimated {total.error}")
  check(miss <= total.error <= total.amount * 1e-5 and total.uncovered == 0, "the total")

  started = Clock.monotonic()
  running = curve.running_totals(0, ticks)
  Console.print("running totals: {Clock.monotonic() - started}")
  check(running.last() == total, "the last running total")

  started = Clock.monotonic()
  check(curve.when_reached(0, total.amount)?.tick == last, "the moment")
  Console.print("moment: {Clock.monotonic() - started}")

  started = Clock.monotonic()
  for tick in ticks {
    check(curve.total(tick, tick + 2000).amount >= 0.0, "a short window")
  }

  Console.print("short windows: {Clock.monotonic() - started}")

  jumps = List.filled_by(count / 10, at => Tick(ticks[at * 10 + 5]))
  broken = Curve(readings, max_gap: 900, jumps: jumps)
  gaps = broken.gaps(0, last)
  check(gaps.count(gap => gap.reason is :jump) == jumps.size, "the jumps")
  check(gaps.sum(gap => gap.to - gap.from) == broken.total(0, last).uncovered, "the gaps")
}

// A slow model of how README.md says that uncovered time is estimated. It looks at one tick at a
// time.
import areas { Estimate, Tick }
import ./helpers { Sample, SampleReach, SampleTick, expect_estimates, held }

// Returns the index of the reading that a tick is estimated from, and looks at all of the readings
// and jumps to find it.
fn source_of(sample: Sample, reach: Int, tick: Tick) -> Int? {
  if sample.curve().rule_at(tick) is not none { return none }

  (readings, jumps) = (sample.readings(), sample.jumps())
  before = readings.find_last_where(reading => reading.tick <= tick)
  after = readings.find_where(reading => reading.tick > tick)
  var forward: Int? = none, backward: Int? = none
  if before is some(at) and not jumps.any(jump => readings[at].tick < jump <= tick) {
    forward = tick - readings[at].tick
  }

  if after is some(at) {
    end = readings[at].tick
    is_pair = readings.count(reading => reading.tick == end) == 2
    if not jumps.any(jump => tick < jump < end or (jump == end and not is_pair)) {
      backward = end - 1 - tick
    }
  }

  // Of the readings that no jump keeps away, the nearer has the tick, and the earlier wins a tie.
  if forward is some(distance) and distance <= (backward else distance) {
    return if distance < reach { before } else { none }
  }

  if backward is some(distance) and distance < reach { after } else { none }
}

// Returns the factor by which the tail that follows a reading shrinks each tick, if it has one.
fn tail_factor(sample: Sample, at: Int) -> F64? {
  if at < 2 { return none }

  readings = sample.readings()
  (a, b, c) = (readings[at - 2], readings[at - 1], readings[at])
  is_one_run = a.tick < b.tick < c.tick and sample.curve().gaps(a.tick, c.tick) == []
  if not is_one_run or not (a.rate > b.rate > c.rate > 0.0 or a.rate < b.rate < c.rate < 0.0) {
    return none
  }

  (c.rate / a.rate).pow(1.0 / F64(c.tick - a.tick))
}

// Returns the estimate for one tick.
fn estimate_at(sample: Sample, reach: Int, decaying_tails: Bool, tick: Tick) -> Estimate? {
  at = try source_of(sample, reach, tick)
  reading = sample.readings()[at]
  whole = held(tick, tick + 1, reading.tick, reading.rate)
  if not decaying_tails or tick < reading.tick { return whole }

  factor = try tail_factor(sample, at)
  rate = reading.rate * factor.powi(tick - reading.tick)
  Estimate { ..whole, kind: :decay, amount: rate * (factor - 1.0) / factor.ln() }
}

fn expect_estimates_as_in_model(
  sample: Sample,
  reach: SampleReach,
  decaying_tails: Bool,
  from: Tick,
  to: Tick,
) {
  var expected = List<Estimate>()
  for tick in from..to {
    next = estimate_at(sample, reach, decaying_tails, tick) else continue

    // An estimate goes on for as long as it's from one reading, and on one side of it.
    if edit expected.last() is some(last)
        and last.reading_tick == next.reading_tick
        and tick != next.reading_tick {
      last.to += 1
      last.amount += next.amount
    } else {
      expected.push(next)
    }
  }

  expect_estimates(sample.curve(reach, decaying_tails).estimates(from, to), expected, 1e-10)
}

test "estimates agree with a look at single ticks" (
  sample: Sample,
  reach: SampleReach,
  a: SampleTick,
  b: SampleTick,
) {
  (from, to) = each((min(a, b), max(a, b)), (-15, 145))
  expect_estimates_as_in_model(sample, reach, each(false, true), from, to)
}

// Few samples have a run that ends by dying away, so this one sorts its levels.
test "tails agree with a look at single ticks" (
  sample: Sample,
  reach: SampleReach,
  from: SampleTick,
) {
  levels = sample.steps.map(((_, level)) => level).sorted_by(level => (level < 0, -level.abs()))
  var falling = sample
  for at, level in levels { falling.steps[at].1 = level }
  expect_estimates_as_in_model(falling, reach, true, each(-15, from), 145)
}

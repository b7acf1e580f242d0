import areas { Curve, Estimate, Reach, Reading, Tick }

// The ends of time.
pub const first_tick = -(1 << 62)
pub const last_tick = (1 << 62) - 1

// A figure that isn't exact is compared by `is_near`. This is the tolerance for one that's written
// to two decimal places.
pub const two_places = 0.005

// The amounts have to be near the expected ones, and all else has to be equal.
pub fn expect_estimates(listed: [Estimate], expected: [Estimate], tolerance: F64 = two_places) {
  expect listed.size == expected.size
  for at, estimate in listed {
    expect estimate == Estimate { ..expected[at], amount: estimate.amount }
    expect estimate.amount.is_near(expected[at].amount, tolerance)
  }
}

pub fn held(from: Tick, to: Tick, reading_tick: Tick, amount: F64) -> Estimate {
  Estimate { from, to, reading_tick, kind: :held, amount }
}

// A tail always starts at its reading.
pub fn tail(from: Tick, to: Tick, amount: F64) -> Estimate {
  Estimate { from, to, reading_tick: from, kind: :decay, amount }
}

pub fn series(points: [(Int, F64)]) -> List<Reading> {
  points.map(((tick, rate)) => Reading { tick, rate })
}

// Returns a curve with no jumps, on which every gap is bridged.
pub fn joined(points: [(Int, F64)]) -> Curve { Curve(series(points), max_gap: Int.max_value()) }

// Returns a curve through a function's values at some ticks.
pub fn sampled(ticks: [Int], rate: fn(F64) -> F64) -> Curve {
  joined(ticks.map(tick => (tick, rate(F64(tick)))))
}

// A pump that's turned down somewhere between ticks 10 and 20.
pub fn pump(jumps: [Tick], reach: Reach) -> Curve {
  Curve(
    series([(0, 8.0), (10, 8.0), (20, 1.0), (30, 1.0)]),
    max_gap: 100,
    jumps: jumps,
    reach: reach,
  )
}

pub fn rising() -> List<Reading> { series([(0, 0.0), (10, 25.0), (20, 50.0)]) }

// Returns some readings with one more among them, which has a fault's code in place of a rate.
pub fn with_fault(points: [(Int, F64)], tick: Int, code: F64) -> List<Reading> {
  series(points + [(tick, code)]).sorted_by(reading => reading.tick)
}

type Step = Int where 0 <= it <= 9
type Level = Int where -9 <= it <= 40
type Mark = Int where -2 <= it <= 60
type Steps = List<(Step, Level)> where it.size <= 14

// What a test generates to get a meter's record. The ticks are few, so that jumps land on readings.
pub data Sample { steps: Steps, marks: List<Mark>, max_gap: Step }

// A step of 0 makes a pair of readings at one tick, unless there's a pair there already.
pub fn Sample.readings(self) -> List<Reading> {
  var readings = List<Reading>(), tick = 0
  for (step, level) in @steps {
    tick += step
    if readings.count(other => other.tick == tick) == 2 { tick += 1 }
    readings.push(Reading { tick, rate: F64(level) / 10.0 })
  }

  readings
}

pub fn Sample.jumps(self) -> List<Tick> {
  ticks = @readings().map(reading => reading.tick)
  pairs = ticks.filter(tick => ticks.count(other => other == tick) == 2)
  pairs + @marks.first_items(3).map(mark => Tick(mark))
}

pub type SampleReach = Int where 0 <= it <= 12

pub fn Sample.curve(self, reach: SampleReach = 0, decaying_tails: Bool = false) -> Curve {
  Curve(@readings(), @max_gap, @jumps(), reach, decaying_tails)
}

// A tick before, among or after a sample's readings.
pub type SampleTick = Int where -3 <= it <= 130

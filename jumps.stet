// Finds the marked jumps at a tick or near it.
import ./readings { Tick }

// The ticks at which the rate is known to jump.
pub type Jumps { pub readonly ticks: List<Tick> }
  claim @ticks.is_sorted()

pub fn Jumps.new(ticks: [Tick]) -> Jumps {
  claim every tick: Tick { result.ticks.has(tick) == ticks.has(tick) }

  Jumps { ticks: ticks.sorted() }
}

pub fn Jumps.has(self, tick: Tick) -> Bool {
  claim result == @ticks.has(tick)

  @first_from(tick) == tick
}

pub fn Jumps.first_from(self, tick: Int) -> Tick? {
  claim if result is some(first) { first >= tick and @ticks.has(first) }
  claim every jump in @ticks { jump < tick or (result is some(first) and first <= jump) }

  @ticks.get(@ticks.partition_point(jump => jump < tick))
}

pub fn Jumps.last_before(self, tick: Tick) -> Tick? {
  claim if result is some(last) { last < tick and @ticks.has(last) }
  claim every jump in @ticks { jump >= tick or (result is some(last) and jump <= last) }

  @ticks.get(@ticks.partition_point(jump => jump < tick) - 1)
}

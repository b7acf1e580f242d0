// Finds the tick within a stretch at which a running total gets to a target.
import ./readings { Tick }
import ./stretch { Stretch, is_part_of }

// A total starts at zero, so it rises to a positive target and falls to a negative one.
pub spec fn reaches(total: F64, target: F64) -> Bool {
  0.0 <= target <= total or (total <= target and target < 0.0)
}

pub fn has_reached(total: F64, target: F64) -> Bool {
  claim result == reaches(total, target)

  if target < 0.0 { total <= target } else { total >= target }
}

// Returns the first tick of a stretch at which the target is reached, given that the total stands
// at `carried` at the tick `from`, and that this falls short.
pub fn first_reaching(stretch: Stretch, from: Tick, carried: F64, target: F64) -> Tick? {
  require stretch.start.tick <= from <= stretch.end.tick
  proved require not reaches(carried, target)

  claim if result is some(tick) {
    from < tick <= stretch.end.tick
      and reaches(carried + stretch.area(from, tick), target)
      and (tick - 1 == from or not reaches(carried + stretch.area(from, tick - 1), target))
  }

  claim if result is none {
    every tick in from + 1..=stretch.end.tick {
      not reaches(carried + stretch.area(from, tick), target)
    }
  }

  // The total may pass the target and come back, but only by turning where the rate changes sign.
  // So it moves one way between these stops.
  (before_turn, after_turn) = ticks_around_turn(stretch)
  var low = from
  for stop in [before_turn, after_turn, stretch.end.tick] {
    invariant from <= low <= stretch.end.tick
    invariant low == from or not reaches(carried + stretch.area(from, low), target)

    if stop <= low { continue }
    if has_reached(carried + stretch.area(from, stop), target) {
      return bisect(low, stop, tick => has_reached(carried + stretch.area(from, tick), target))
    }

    low = stop
  }

  prove every tick in from + 1..=stretch.end.tick {
    stretch.changes_sign() or not reaches(carried + stretch.area(from, tick), target)
  } by {
    stretch.part_is_within_rest(from, tick)
    part_falls_short(
      carried,
      stretch.area(from, tick),
      stretch.area(from, stretch.end.tick),
      target,
    )
  }

  none
}

proof fn part_falls_short(carried: F64, part: F64, whole: F64, target: F64) {
  claim if is_part_of(part, whole)
      and not reaches(carried, target)
      and not reaches(carried + whole, target) {
    not reaches(carried + part, target)
  }
}

// Returns the ticks on either side of the rate's change of sign, or the stretch's start if there's
// none. The rate changes sign only between readings of opposite signs, and then just once.
fn ticks_around_turn(stretch: Stretch) -> (Tick, Tick) {
  (start, end) = (stretch.start, stretch.end)
  if not (start.rate < 0.0 < end.rate or end.rate < 0.0 < start.rate) {
    return (start.tick, start.tick)
  }

  after = bisect(start.tick, end.tick, tick => (stretch.rate_at(tick) < 0.0) == (end.rate < 0.0))
  (after - 1, after)
}

// Returns the tick at which a test becomes true, given that it's false at `from` and true at `to`.
inline fn bisect(from: Tick, to: Tick, is_past: fn(Tick) -> Bool) -> Tick {
  require from < to

  var low = from, high = to
  while high - low > 1 {
    invariant from <= low < high <= to and (high == to or is_past(high))
    invariant low == from or not is_past(low)
    decreases high - low

    middle = low + (high - low) / 2
    if is_past(middle) { high = middle } else { low = middle }
  }

  high
}

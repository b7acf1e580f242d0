// Finds the tick within a stretch at which a running total gets to a target.
import ./bisection { bisect }
import ./readings { Tick }
import ./stretch { Stretch, is_part_of }

// A total starts at zero, so it rises to a positive target and falls to a negative one.
pub spec fn reaches(total: F64, target: F64) -> Bool {
  0.0 <= target <= total or (total <= target and target < 0.0)
}

pub fn has_reached(total: F64, target: F64) -> Bool {
  claim result == reaches(total, target)

  if target < 0.0 { total <= target } else { total >= target }
}

// A total in two parts. A stretch adds to just one of them, and they're joined afterward, so that a
// search rounds just as an overall amount does.
pub data Carried { growing: F64, fixed: F64 = 0.0 }

pub fn Carried.sum(self) -> F64 { @growing + @fixed }

pub fn Carried.plus(self, area: F64) -> F64 { (@growing + area) + @fixed }

// Returns the first tick of a stretch at which the target is reached, given that the total stands
// at `carried` at the tick `from`, and that this falls short.
pub fn first_reaching(stretch: Stretch, from: Tick, carried: Carried, target: F64) -> Tick? {
  require stretch.start.tick <= from <= stretch.end.tick
  proved require not reaches(carried.sum(), target)

  claim if result is some(tick) {
    from < tick <= stretch.end.tick
      and reaches(carried.plus(stretch.area(from, tick)), target)
      and (tick - 1 == from or not reaches(carried.plus(stretch.area(from, tick - 1)), target))
  }

  claim if result is none {
    every tick in from + 1..=stretch.end.tick {
      not reaches(carried.plus(stretch.area(from, tick)), target)
    }
  }

  if from == stretch.end.tick { return none }

  // The total may pass the target and come back, but only by turning where the rate changes sign.
  // So it moves one way between these stops.
  (before_turn, after_turn) = stretch.ticks_around_turn(from)
  var low = from
  for stop in [before_turn, after_turn, stretch.end.tick] {
    if stop <= low { continue }
    if has_reached(carried.plus(stretch.area(from, stop)), target) {
      return bisect(low, stop, tick => has_reached(carried.plus(stretch.area(from, tick)), target))
    }

    low = stop
  }

  prove every tick in from + 1..=stretch.end.tick {
    not reaches(carried.plus(stretch.area(from, tick)), target)
  } by {
    stretch.part_is_within_a_stop(from, tick)
    spec part = stretch.area(from, tick)
    part_falls_short(carried, part, stretch.area(from, before_turn), target)
    part_falls_short(carried, part, stretch.area(from, after_turn), target)
    part_falls_short(carried, part, stretch.area(from, stretch.end.tick), target)
  }

  none
}

proof fn part_falls_short(carried: Carried, part: F64, whole: F64, target: F64) {
  claim if is_part_of(part, whole)
      and not reaches(carried.sum(), target)
      and not reaches(carried.plus(whole), target) {
    not reaches(carried.plus(part), target)
  }
}

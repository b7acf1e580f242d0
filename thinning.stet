// Estimates a stretch's error, by fitting it again to a thinner set of readings.
import ./fit { fit_stretch }
import ./readings { Reading, ticks_between }
import ./stretch { Stretch }

// Thinned readings are at least this many stretch widths apart. Dropping every other reading isn't
// enough, since in a burst the next one says just what the dropped one did.
const min_spacing = 1.5

// Returns how far the area of the stretch that starts at `run[at]` moves when either of its
// readings is dropped, along with about half of those nearby.
pub fn estimate_error(run: [Reading], at: Int, stretch: Stretch) -> F64 {
  require 0 <= at < run.size - 1
  require run[0].tick <= stretch.start.tick, stretch.end.tick <= run[run.size - 1].tick

  claim if is_most_of(stretch, run[0], run[run.size - 1]) {
    allows_for(result, stretch, stretch.start.rate * stretch.width())
      and allows_for(result, stretch, stretch.end.rate * stretch.width())
      and allows_for(result, stretch, area_under_line(stretch.start, run[run.size - 1], stretch))
      and allows_for(result, stretch, area_under_line(run[0], stretch.end, stretch))
  }

  (first, last) = (run[0], run[run.size - 1])
  (from, to) = (stretch.start.tick, stretch.end.tick)

  // This is decided in whole ticks, since the spacing below rounds for a very long stretch.
  overhang = max(from - first.tick, last.tick - to)
  if overhang < (to - from).ceil_div(2) { return compare_with_lines(stretch, first, last) }

  area = stretch.area(from, to)
  width = ticks_between(stretch.start, stretch.end)
  var worst: F64? = none
  for kept in at..=at + 1 {
    thinned = thin_around(run, kept, min_spacing * width)
    next = thinned.find_where(reading => reading.tick > from) else continue
    if next == 0 { continue }
    change = (fit_stretch(thinned, next - 1).area_by_formula(from, to) - area).abs()
    worst = max(worst else 0.0, change)
  }

  // That rounding can also leave no thinner set for a run that only just overhangs far enough.
  worst else compare_with_lines(stretch, first, last)
}

// The run from `first` to `last` overhangs the stretch by less than half its length on both sides.
spec fn is_most_of(stretch: Stretch, first: Reading, last: Reading) -> Bool {
  (from, to) = (stretch.start.tick, stretch.end.tick)
  2 * (from - first.tick) < to - from and 2 * (last.tick - to) < to - from
}

// The error is no less than the difference between the stretch's area and another.
spec fn allows_for(error: F64, stretch: Stretch, other: F64) -> Bool {
  not (error < (other - stretch.area(stretch.start.tick, stretch.end.tick)).abs())
}

// Returns the error of a stretch that can't be thinned, given the first and last readings of its
// run. Each of its own readings is held steady, and is also joined to the run's end on the other
// side.
fn compare_with_lines(stretch: Stretch, first: Reading, last: Reading) -> F64 {
  require first.tick <= stretch.start.tick, stretch.end.tick <= last.tick

  area = stretch.area(stretch.start.tick, stretch.end.tick)
  others = [
    stretch.start.rate * stretch.width(),
    stretch.end.rate * stretch.width(),
    area_under_line(stretch.start, last, stretch),
    area_under_line(first, stretch.end, stretch),
  ]

  var worst = 0.0
  for other in others { worst = max(worst, (other - area).abs()) }
  worst
}

// Returns the area under the straight line between two readings, over just the stretch's ticks.
fn area_under_line(start: Reading, end: Reading, stretch: Stretch) -> F64 {
  require start.tick <= stretch.start.tick, stretch.end.tick <= end.tick

  Stretch { start, end, shape: :line }.area_by_formula(stretch.start.tick, stretch.end.tick)
}

// Returns `run[kept]` and up to two readings on each side of it, which is enough for any rule.
fn thin_around(run: [Reading], kept: Int, spacing: F64) -> List<Reading> {
  require 0 <= kept < run.size

  var thinned: List<Reading> = [run[kept]]
  add_thinned(edit thinned, run, kept, -1, spacing)
  thinned.reverse()
  add_thinned(edit thinned, run, kept, 1, spacing)
  thinned
}

// Walks away from `run[start]`, and adds two readings unless the run ends first.
fn add_thinned(
  edit thinned: List<Reading>,
  run: [Reading],
  start: Int,
  direction: Int,
  spacing: F64,
) {
  require 0 <= start < run.size, direction == 1 or direction == -1

  var latest = start, added = 0
  for distance in 2..run.size {
    at = start + direction * distance
    if added == 2 or not (0 <= at < run.size) { return }
    if (at - latest).abs() >= 2 and ticks_between(run[latest], run[at]).abs() >= spacing {
      thinned.push(run[at])
      latest = at
      added += 1
    }
  }
}

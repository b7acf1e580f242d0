# areas

A meter records a rate at uneven moments, such as liters a minute or kilowatts, and you need the total. This Stet package fits a curve to the readings, and gives you the total for any window of time, with an estimate of its error. It also tells you which time the readings don't cover, and when a given amount was reached.

## Getting a total
Add the package to your project with `stet add PATH_TO_THIS_FOLDER meters/areas`. Then save this program as src/main.stet, and run it with `stet run src/main.stet`.

```stet
import meters/areas { Curve, Reading }

fn main() {
  // Ticks are minutes here, and rates are liters a minute.
  readings = [
    Reading { tick: 0, rate: 2.0 },
    Reading { tick: 10, rate: 3.0 },
    Reading { tick: 25, rate: 4.5 },
    Reading { tick: 90, rate: 1.0 },
  ]
  curve = Curve(readings, max_gap: 30)

  total = curve.total(0, 60)
  Console.print("{total.amount} liters, with {total.uncovered} minutes uncovered")

  if curve.when_reached(0, 25.0) is some(arrival) {
    Console.print("25 liters by minute {arrival.tick}")
  }
}
```

It prints:

```text
81.25 liters, with 35 minutes uncovered
25 liters by minute 10
```

The curve joins readings that are at most `max_gap` ticks apart. The time between two joined readings is a *stretch,* and it gets a straight line, a parabola or an exponential decay, whichever suits the readings around it. Here the last two readings are too far apart to join, so the time after minute 25 is uncovered. **Uncovered time adds nothing to the amount or to its error, so look at `uncovered` before you trust a total or a moment.**

If you know that the rate jumped, as when a pump was switched off, list those ticks in `jumps`, and the curve won't join readings across them. demo/main.stet is a longer program, with a jump, a decay and a running total.

## The calls
| Call | What it does |
|-|-|
| `Curve(readings, max_gap, jumps = [], reach = 0, decaying_tails = false, range = MeterRange())` | It fits a curve. The last three arguments are for [estimates](#estimating-uncovered-time) and [faults](#leaving-out-a-meters-faults). |
| `total(from, to)` | It gives the window's `amount`, its estimated `error`, and its `covered` and `uncovered` ticks. |
| `running_totals(from, ticks)` | It gives the total from `from` to each of the ticks, which have to be in order. |
| `when_reached(from, amount, basis = :measured)` | It gives the first whole `tick` at which the total has risen to the amount, or fallen to a negative one, and the `total` then. It gives none if that never happens. |
| `gaps(from, to)` | It lists the window's uncovered parts. Each one's reason is `:outside_readings`, `:jump` or `:too_long`. |
| `estimates(from, to)` | It lists the window's estimates in order, cut to the window. Each has a `from`, a `to`, a `reading_tick`, an `amount` and a `kind`, which is `:held` or `:decay`. |
| `rule_at(tick)` | It gives `:trapezoid`, `:parabola` or `:decay`, or none if the tick is uncovered. |
| `left_out()` | It lists the readings that were left out, in order, by their indexes in your list. |

## Estimating uncovered time
If you give a curve a `reach`, it holds the readings beside a gap steady for up to that many ticks. Without one, nothing is estimated.

```stet
import meters/areas { Curve, Reading }

fn main() {
  // A pump was turned down at minute 14, between two readings.
  readings = [
    Reading { tick: 0, rate: 8.0 },
    Reading { tick: 10, rate: 8.0 },
    Reading { tick: 20, rate: 1.0 },
    Reading { tick: 30, rate: 1.0 },
  ]
  curve = Curve(readings, max_gap: 100, jumps: [14], reach: 10)

  total = curve.total(0, 30)
  Console.print("{total.amount} measured + {total.estimated_amount} estimated = {total.overall()}")
  for part in curve.estimates(0, 30) { Console.print("{part.from} to {part.to}: {part.amount}") }

  if curve.when_reached(0, 100.0, :overall) is some(arrival) {
    Console.print("100 liters by minute {arrival.tick}")
  }
}
```

It prints:

```text
90 measured + 38 estimated = 128
10 to 14: 32
14 to 20: 6
100 liters by minute 13
```

A total keeps its `estimated_amount` and `estimated_ticks` apart from what was measured, and estimated ticks are still uncovered. `when_reached` counts estimates only with `:overall`, and then the moment may fall in estimated time, even after the last reading. **The error doesn't allow for estimates,** so the overall amount may be off by far more.

## Leaving out a meter's faults
A meter that faults may write a code, such as -9999, in place of a rate. If you give a curve the meter's `range`, it leaves out each reading that's outside it. Without one, all are kept.

```stet
import meters/areas { Curve, MeterRange, Reading }

fn main() {
  readings = [
    Reading { tick: 0, rate: 2.0 },
    Reading { tick: 10, rate: -9999.0 },
    Reading { tick: 20, rate: 2.0 },
  ]
  curve = Curve(readings, max_gap: 100, range: MeterRange(-5.0, 200.0))

  Console.print("{curve.total(0, 20).amount} liters, without the readings at {curve.left_out()}")
}
```

It prints:

```text
40 liters, without the readings at [1]
```

**Put the limits well clear of any honest reading, noise included.** This range suits a meter that reads from 0 to about 100. An idle one may read -0.001, and a limit right at zero would leave those readings out and join the running ones across them. That can turn a total of 3,167 into 10,000, all covered and with an error of 0.

**Look at `left_out()` before you trust a total,** since neither the error nor the uncovered ticks need show that readings were left out.

## What's proved
The proofs say which ticks count, which readings are used, and that the calls agree with each other. They hold with or without a range, for the readings that are kept. [The fine print](#the-fine-print) explains their terms.

- Covered and uncovered ticks add up exactly to the window's length. The time between two readings is covered exactly if no jump separates them and they're at most `max_gap` apart. `gaps` lists all the rest with the right reasons, and `rule_at` is none exactly there.
- No reading beyond a jump or an overlong gap changes a stretch's amount or error. A window that crosses one just adds up its parts on each side.
- A running total, or the total in an arrival, is exactly what `total` gives. A window's listed estimates add up exactly to its estimated ticks and amount.
- At the moment that you're given, the amount has been reached, and a tick earlier it hadn't. If it's reached at some tick, you get a moment by the end of that tick's stretch or estimate. That rests on a check in every call, which stops rounding from pushing an area past its peak.
- Each side of a gap is estimated exactly as far as the rules say. No estimate is empty, overlaps another, passes its reach or a jump, or has a covered tick. A reach changes no measured amount, error, coverage, gap or rule.
- Each parabola is checked for a dip as it's fitted, and again with the specks that were found at zero, and one that fails isn't used. Specks have no say among three readings of one sign. For rates from 0 to 1e20, no part of a parabola that passed has a negative area, apart from rounding of about 1e-11 of its rates for each tick.
- Nonnegative readings never give a negative amount or estimate, because each area is checked on every call, and raised to zero if it's below.
- The error that's worked out for a stretch that can't be thinned is no smaller than any of its four differences.
- A curve uses just the readings in its range, and `left_out` lists just the others, whose rates have no say. A range that has every reading changes nothing. Whatever is left out, no reading is used on the wrong side of a jump at its tick.
- Readings, ranges and windows are refused exactly when the rules say. No index, sum of ticks or precondition in the package can panic, unless you pass a tick, `max_gap` or `reach` that's out of bounds.

## What's only tested
**That an amount, an error or an estimate has the right size is only tested,** against calculus and the slow models in tests/. So is the rule that each stretch gets, and the `kind` of each estimate. Tests alone also check these things:

- The right readings are taken for specks, and a parabola is given up only when the rules say, and then for both of its stretches.
- No parabola dips at rates above 1e20, or rises above zero between readings that aren't positive.
- A pump never flows back by more than three times its noise, if each reading is either within that noise of zero or at least 100 times it.
- A curve uses the error that's worked out for a stretch that can't be thinned.
- The moment is the first one within its own stretch or estimate, as far as rounding allows, and a reach doesn't change it for the measured amount.
- The tick where a rate changes sign is found, and the checks on areas take away only rounding.
- A change of units changes no rule, and every answer is finite.
- A range gives the same answers as leaving the readings out by hand, and a limit that's left off leaves nothing out.
- The limit on rates is 1e250, and each refusal has the right reason, index and wording.

## The fine print
A *run* is a series of joined readings, or one reading that's joined to no other. NOTES.md has the rules for cases that are rarer than these.

### Ticks, windows and readings
A tick is a whole number from -2^62 to 2^62 - 1, in any unit, so nanoseconds since 1970 fit. A tick beyond those bounds panics, and so does a negative `max_gap` or `reach`, so check outside input with `Tick.of`, `MaxGap.of` and `Reach.of`. An amount is a rate times ticks, so with kilowatts and seconds, divide by 3600 for kilowatt-hours.

A window includes `from` and stops just before `to`, and is refused if it ends before it starts. Amounts are compared exactly, and ten stretches of 0.1 add up to a little less than 1. If a total that lands right on your amount has to count, ask `when_reached` for a little less.

The time between the readings on either side of a jump is uncovered. One reading at the jump's own tick is the rate after it. To lose no time, give a *pair* there: the rate before, and then the rate after.

Readings are refused, with the index of the bad one, if they're out of order, if a tick repeats other than as a pair, or if a rate isn't a number between -1e250 and 1e250.

### How a rule is picked
A stretch gets the first of these rules that applies, and none of them looks beyond its run.

1. It's a **decay** if the three or four readings around it shrink toward zero, and an exponential fits them more than ten times better than a line and, given four, at least as well as a parabola.
2. It's a **parabola** blended from the two that go through it and a neighboring reading. A neighbor that's closer than a quarter of the stretch's length is ignored. There's no parabola if the two bend different ways, or if either is straight or would dip below zero between nonnegative readings. Touching zero isn't a dip.
3. Otherwise it's a **trapezoid.**

An idle meter doesn't read exactly 0. So one of a parabola's three readings is a *speck* if another is across zero from it, and at least 100 times as large. If the parabola would be given up for crossing zero with its specks at zero, the real one is given up too. That goes for either sign, and for the thinner sets that give the error. Everything else uses the rates as they were read.

**A reading further past zero is taken as a real flow the other way, and a parabola may dip beside it.** With readings 60 ticks apart, 100, -1 and -1 get trapezoids and a total of 2,910, but 100, -1.1 and -1.1 get parabolas and 1,890.

### How the error is estimated
Each stretch is fitted again to a thinner set, without one of its readings and about half of those nearby, and the changes in area are added up.

A stretch can't be thinned if its run goes on for less than half the stretch's length on both sides. Its error is then the largest difference between its amount and four other areas over its own ticks. Two hold one of its readings steady. The other two follow a straight line from one of its readings, across it, to the end of the run.

For a smooth rate the error is usually many times the true one, but it isn't a bound, since readings can't show what happened between them. **An error of 0 doesn't mean that the amount is exact.** A run of two equal readings gives 0, and a stretch that can't be thinned may give 0 even if other readings in its run differ.

### Where estimates lie
Each run's last reading is held forward, and its first reading backward, even outside all the readings. A window that takes part of an estimate gets the area over just that part.

- An estimate stops at the first jump that it meets, so the time between two jumps has none unless it has a reading.
- A single reading at a jump's tick reaches only forward. Of a pair, the first reaches only backward and the second only forward.
- In an overlong gap with no jump, each side stops at the middle. If its length is odd, the earlier reading may have the extra tick. In a gap with a jump, the middle doesn't matter.

With `decaying_tails: true`, no reading is held forward, though readings are still held backward. If a run's last three readings are all positive and strictly falling, or all negative and strictly rising, it gets a *tail.* That follows the exponential through the first and last of the three, whatever rules their stretches got, and stops where a held reading would. Any other run has no forward estimate.

**Readings that barely fall, even by noise, give a huge tail, and only the reach limits it.** Rates of 10.02, 10.01 and 10.0, 60 ticks apart, measure 1,201, and their whole tail is 600,600. So give a reach no longer than you'd trust the flow to go on unmeasured. It holds the first reading backward just as far, so start the window at that reading, or mark a jump there.

### What a range does
A reading that's exactly at a limit is kept, and `range.has(rate)` says whether a rate would be. For just one limit, write `MeterRange(lowest: -5.0)` or `MeterRange(highest: 200.0)`. Limits may be equal or infinite. Making a range fails with a `BadRange` if a limit is NaN (`:limit_not_a_number`) or they're the wrong way around (`:lowest_above_highest`).

**A range limits readings, and not the curve,** so a parabola may go beyond it.

The readings that are kept are joined and estimated from as if the others had never been taken, and if none is kept, nothing is covered. The one exception is a pair that loses just its second reading. Its first is still the rate before the jump, and is never used after it. The time from there to the next reading, however short or long, is a gap for the jump.

A range has no say in which readings are refused, or in the index. So a rate that's NaN, infinite or beyond 1e250 is refused, and not left out. `:rate_out_of_range` is about those rates, and never about the meter's range.

### Speed
A query takes time in proportion to the readings in its window, plus a binary search. A million readings took 0.3 s to fit and 17 ms to total. An estimate's area takes the same time whatever the reach, and a moment within one takes a binary search of at most 63 steps.

## Working on the package
`stet prove` checks the proofs, and `stet test --scripts` runs the tests. AGENTS.md says where to start reading the code.

# areas

A Stet package that turns readings of a rate, taken at uneven moments, into totals. It gives the total of any window with an estimate of its error, running totals, the time that the readings don't cover, estimates of what that time held, and the moment that an amount is reached.

Add it with `stet add PATH_TO_THIS_FOLDER meters/areas`.

```stet
import meters/areas { Curve, Reading }

fn main() {
  // Ticks are minutes here, and rates are liters a minute.
  readings = [
    Reading { tick: 0, rate: 2.0 },
    Reading { tick: 10, rate: 3.0 },
    Reading { tick: 25, rate: 4.5 },
    Reading { tick: 90, rate: 1.0 },
  ]
  curve = Curve(readings, max_gap: 30)

  total = curve.total(0, 60)
  Console.print("{total.amount} liters, {total.uncovered} minutes uncovered")  // 81.25 and 35

  if curve.when_reached(0, 25.0) is some(arrival) { Console.print("minute {arrival.tick}") }  // 10
}
```

demo/main.stet is a longer program, with a jump, a decay and a running total.

## Calls
| Call | What it gives |
|-|-|
| `Curve(readings, max_gap, jumps = [], reach = 0, decaying_tails = false, range = MeterRange())` | A curve that joins neighboring readings if they're at most `max_gap` ticks apart and no jump separates them. `reach` and `decaying_tails` are for [estimates](#estimating-uncovered-time), and `range` [leaves readings out](#leaving-out-readings-beyond-the-meters-range). |
| `MeterRange(lowest, highest)` | The rates that a meter can measure. Either limit can be left off, and `has(rate)` says whether a rate is inside. |
| `left_out()` | The indexes of the readings that the curve left out, in order. They're indexes in the list that you gave. |
| `total(from, to)` | The window's `amount`, its estimated `error`, and its `covered` and `uncovered` ticks. It also has `estimated_ticks`, `estimated_amount` and `overall()`, which is the two amounts added together. |
| `running_totals(from, ticks)` | The total from `from` to each of the ticks, which have to be in order. |
| `gaps(from, to)` | The window's uncovered parts, each with a reason: `:outside_readings`, `:jump` or `:too_long`. |
| `estimates(from, to)` | The window's estimates in order, each cut to the window and none empty. Each has a `from`, a `to`, a `reading_tick`, a `kind`, which is `:held` or `:decay`, and an `amount`. |
| `when_reached(from, amount, basis = :measured)` | The first whole tick at which the total has risen to the amount, or fallen to a negative one, and the total then. It's none if that never happens. With `:overall`, estimates count too. |
| `rule_at(tick)` | `:trapezoid`, `:parabola` or `:decay`, or none if the tick is uncovered. |

- **Units.** A tick is a whole number from -2^62 to 2^62 - 1, in any unit, so nanoseconds since 1970 fit. Passing one outside that range, or a negative `max_gap` or `reach`, panics, so check outside input with `Tick.of`, `MaxGap.of` and `Reach.of`. An amount is a rate times ticks: with kilowatts and seconds, divide by 3600 for kilowatt-hours.
- **Windows** include `from` and stop just before `to`. One that ends before it starts is refused. Uncovered time adds nothing to `amount` or to its error, so look at `uncovered` before you trust a total or a moment.
- **Rounding.** Amounts are compared exactly, and ten stretches of 0.1 add up to a speck less than 1. If a total that lands right on your amount has to count, ask `when_reached` for a speck less.
- **Jumps.** The time between the readings on either side of a jump is uncovered. One reading at the jump's own tick is the rate after it. To lose no time, give two there: the rate before, and then the rate after.
- **Readings** are refused, with the index of the bad one, if they're out of order, if a tick repeats other than as such a pair, or if a rate isn't a number between -1e250 and 1e250.

## How a rule is picked
A stretch is the time between two joined readings. It gets the first of these that applies, and no rule looks beyond a jump or an overlong gap.

1. **Decay,** if the three or four readings around it shrink toward zero, and an exponential fits them more than ten times better than a line and, given four, at least as well as a parabola.
2. **A parabola,** blended from the two that go through the stretch and a neighboring reading. A neighbor that's closer than a quarter of the stretch's length is ignored. There's no parabola if the two bend different ways, or if either is straight or would dip below zero between nonnegative readings. Touching zero isn't a dip.
3. **A trapezoid.**

**Specks.** An idle meter doesn't read exactly 0. Of the three readings that a parabola goes through, one is a speck if another is on the other side of zero, and at least 100 times as large. Exactly 100 times counts, in any unit. If the parabola through them with their specks put at zero would be given up for crossing zero, the real one is given up too, for both of its stretches. That goes for either sign, and for the thinner sets that give the error. Specks are put at zero only for this check, so lines, parabolas, decays and estimates use the rates as they were read.

**A reading further past zero than that is taken as a real flow the other way, and a parabola may dip beside it.** With readings 60 ticks apart, 100, -1 and -1 get trapezoids and a total of 2,910, but 100, -1.1 and -1.1 get parabolas and 1,890.

## How the error is estimated
Each stretch is fitted again with one of its readings and about half of those nearby left out, and the changes in area are added up.

A run is a series of joined readings. If a stretch's run reaches less than half the stretch's length beyond it on both sides, it can't be thinned like that. Its error is then the largest difference between its amount and four other areas over its own ticks:
- each of its two readings, held steady;
- the straight line from its first reading to the last reading of its run;
- the straight line from the first reading of its run to its second reading.

For a smooth rate the estimate is usually many times the true error, but it isn't a bound, since readings can't show what happened between them. **An error of 0 doesn't mean that the amount is exact.** A run of just two equal readings gives 0, whatever the rate did in between.

## Estimating uncovered time
Give a curve a `reach`, in ticks, and it estimates what the uncovered time near its readings held. With none, nothing is estimated.

```stet
// A pump was turned down at minute 14, between two readings.
readings = [
  Reading { tick: 0, rate: 8.0 },
  Reading { tick: 10, rate: 8.0 },
  Reading { tick: 20, rate: 1.0 },
  Reading { tick: 30, rate: 1.0 },
]
curve = Curve(readings, max_gap: 100, jumps: [14], reach: 10)

total = curve.total(0, 30)
Console.print("{total.amount} + {total.estimated_amount} = {total.overall()}")  // 90 + 38 = 128

for part in curve.estimates(0, 30) {
  Console.print("{part.from} to {part.to}: {part.amount}")  // 10 to 14: 32, and then 14 to 20: 6
}

if curve.when_reached(0, 100.0, :overall) is some(arrival) { Console.print("{arrival.tick}") }  // 13
```

Each run's last reading is held steady forward, and its first reading backward, for at most the reach. A reading that's joined to no other is a run of its own. This goes for all uncovered time, including before the first reading and after the last.
- An estimate stops at the first marked jump that it meets. So time between two jumps, with no reading in it, has none.
- A single reading at a jump's tick is the rate after it, so it reaches only forward. Of a pair, the first reaches only backward and the second only forward.
- In an overlong gap with no jump, each side stops at the middle. If the gap's length is odd, the earlier reading may have the extra tick. In a gap with a jump, the middle doesn't matter.

**Tails.** With `decaying_tails: true`, no reading is held forward. If a run's last three readings are all positive and strictly falling, or all negative and strictly rising, its forward estimate follows the exponential through the first and last of those three, whatever rules its stretches got. Any other run, or one of under three readings, has no forward estimate. Tails stop where a held reading would, and backward estimates are as above.

**Readings that barely fall, even by noise, give a huge tail, and only the reach limits it.** Rates of 10.02, 10.01 and 10.0, 60 ticks apart, measure 1,201, and their whole tail is 600,600. So give a reach no longer than you'd trust the flow to go on unmeasured. It also holds the first reading backward just as far, so start the window at that reading, or mark a jump there.

A window that takes part of an estimate gets the area over just that part. The moment for the overall amount may fall in estimated time, even after the last reading.

Estimated ticks are still uncovered. A reach changes neither `amount`, `error`, `covered` nor `uncovered`, and nor the gaps, the rule at a tick or the moment for the measured amount. **The error doesn't allow for estimates.** It's about the measured amount alone, so the overall amount may be off by far more.

## Leaving out readings beyond the meter's range
A meter that faults may write a code, such as -9999, in place of a rate. Give a curve the meter's `range`, and it leaves out each reading that's outside it. One that's exactly at a limit is kept. With no range, all are kept.

```stet
import meters/areas { Curve, MeterRange, Reading }

fn main() {
  readings = [
    Reading { tick: 0, rate: 2.0 },
    Reading { tick: 10, rate: -9999.0 },
    Reading { tick: 20, rate: 2.0 },
  ]
  curve = Curve(readings, max_gap: 100, range: MeterRange(-5.0, 200.0))

  Console.print("{curve.total(0, 20).amount} liters, without {curve.left_out()}")  // 40 and [1]
}
```

**Put the limits well clear of any honest reading, noise included.** The range above suits a meter that reads from 0 to about 100. An idle one may read -0.001, and a limit right at zero would leave those readings out and join the running ones across them. That can turn a total of 3,167 into 10,000, all covered and with an error of 0.

**Look at `left_out()` before you trust a total.** Neither the error nor the uncovered ticks need show that readings were left out.

For just one limit, write `MeterRange(lowest: -5.0)` or `MeterRange(highest: 200.0)`.
- **A range limits readings,** and not the curve. A parabola between readings that are kept may go beyond it.
- **The other readings** are treated as if one that's left out had never been taken. So its neighbors are joined across it, unless they're more than `max_gap` apart or a jump separates them, and estimates come from the readings that are kept. If all are left out, the curve covers nothing.
- **A pair at a jump** is the one exception. If just its second reading is left out, the first is still the rate before the jump, and is never used after it. The time from there to the next reading that's kept is a gap for the jump.
- **Readings are refused** in the same cases, and with the same index, whether or not they're in range. So a rate that's NaN, infinite or beyond 1e250 is refused, and not left out. `:rate_out_of_range` is about those, and never about the meter's range.
- **A range is refused** as it's made, and so before the readings are looked at. `MeterRange` fails with a `BadRange`, which is `:limit_not_a_number` or `:lowest_above_highest`. Equal limits are fine, and so are infinite ones.

## Speed
A query takes time in proportion to the readings in its window, plus a binary search. A million readings took 0.3 s to fit and 17 ms to total. An estimate's area takes the same time whatever the reach, and a moment within one takes a binary search of at most 63 steps.

## What's proved
The proofs say which ticks count, which readings are used, and that the calls agree with each other. **That an amount, an error or an estimate has the right size is only tested.**

These hold with or without a range, and are about the readings that are kept. A break is a marked jump or an overlong gap.
- **Ticks.** Covered and uncovered ticks add up exactly to the window's length, in every total, running total and arrival. The lengths of a window's gaps add up to its uncovered ticks.
- **Coverage.** The time between two readings is covered exactly if no jump separates them and they're at most `max_gap` apart. Totals count just those ticks as covered, `gaps` lists the rest in order with the right reasons, and `rule_at` is none exactly there.
- **No rule crosses a break.** Between two breaks, a window's amount and error are exactly what they'd be if there were no readings beyond those breaks. A window that crosses a break just adds up its parts of the stretches on each side.
- **A stretch that can't be thinned** has an error no smaller than any of its four differences. That's proved of the step that works the error out. That the curve then uses that error is only tested.
- **Where estimates lie.** Each side of a gap is estimated exactly as far as the rules above say. A listed estimate is within the reach of its reading, with no jump in between, and has no covered tick. A window's estimates are in order, and none is empty or overlaps another.
- **Estimates add up.** A window's listed estimates, added in order, give exactly its estimated ticks and its estimated amount.
- **A reach changes nothing that's measured:** not the amount, the error, the covered and uncovered ticks, the gaps or the rule at a tick.
- **Running totals.** A running total, or the total in an arrival, is exactly what `total` gives for that window, estimates included.
- **The moment,** for the measured amount and for the overall one. At the moment that you're given, the amount has been reached, and a tick earlier it hadn't. If the total reaches the amount at some tick, you're given a moment no later than the end of that tick's stretch or estimate. That last part rests on a check made on every call, which stops rounding from pushing an area past its peak.
- **Dips.** Each parabola is checked for a dip as it's fitted, and no curve holds one that failed. For rates from 0 to 1e20, no part of one that passed has a negative area, apart from rounding of about 1e-11 of its rates for each tick.
- **Specks.** Each parabola is checked again as it's fitted, with the specks that were found put at zero. One that fails is used for neither of its stretches, alone or in a blend. Among three readings with none negative, or none positive, that check changes nothing. Finding the specks is only tested.
- **No negative amounts.** Nonnegative readings never give you a negative amount or estimate. This holds because each area is checked on every call, and held at zero if it's below.
- **What's left out.** A curve is fitted to just the readings that are within its range, and `left_out` lists just the others, in order. Changing a rate that's left out to another that's left out changes nothing. A range that has every reading gives the same curve as no range, which leaves none out.
- **No reading changes sides.** Whatever is left out, the first of a pair is never used after its jump, and a reading that's the rate after a jump is never used before it.
- **Refusals.** Readings and ranges are refused exactly in the cases above, and a window exactly if it's backward.
- **No panics.** No index, sum of ticks or precondition in the package's own code can panic. Passing a tick, `max_gap` or `reach` that's out of bounds still does, as [Calls](#calls) says.

The claims that compare two calls are in laws.stet, and the one on a parabola's areas is in proofs/stretch.stet.

## What's only tested
- Which rule each stretch gets, its areas, and the size of its error. They're compared with calculus, and with a slow model in tests/fit_model.tests. That includes that a parabola is given up only for the reasons above, and that a dip in one of its stretches rules it out for the other.
- Which readings are specks, and that the check with them at zero finds just the real dips. Also that a pump never flows back by more than three times its noise, if each reading is either within that noise of zero or at least 100 times it.
- An estimate's amount and its `kind`: that it holds its own reading's rate, or follows the exponential from the run's last three readings. They're compared with a slow model in tests/estimates_model.tests, which looks at one tick at a time.
- That a reach doesn't change the moment for the measured amount.
- That a change of units changes no rule, even for readings that are on the edge between two.
- That no parabola dips at rates above 1e20, and that none rises above zero between readings that aren't positive.
- That the moment is the first one within its own stretch or estimate. NOTES.md says where rounding limits that.
- Finding where a rate changes sign, and that the checks on areas only take away rounding.
- That every answer is finite.
- That totals, estimates and moments with a range equal those of a curve whose readings were weeded by hand. tests/left_out.tests compares them from one jump to the next.
- That a range with just one limit has none on its other side.
- The limit of 1e250 on rates, and the reason, index and wording of a refusal.

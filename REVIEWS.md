# Reviews

## 2027-01-08, at 3c28d63
**No bug found.**

### What I tried
All of it went through a separate program that imports the package.
- 15,000 random curves, against a model in exact arithmetic of the rules in README.md and NOTES.md. They mixed pairs, jumps, ranges, reaches and tails, tied and signed rates scaled by 1e-200 to 1e200, and ticks at both limits. Amounts, errors, rules, gaps, estimates, running totals, moments and `left_out` all agreed.
- Six smooth rates with known areas, read at random ticks. See the first question below.
- A million readings in seven awkward layouts, such as a tail after every third reading, pairs that each lose their second, bursts, and gaps that keep growing. No call took more than 1.7 s.
- README.md's three examples, which print what it says, and the gaps that it and NOTES.md name.

### For the owner to decide
These all follow the rules as they're written, but could hurt a user. Readings are (tick, rate).
1. **The error can be well below the real one, even for a smooth rate.** Read 2 + sin(tick / 300) at 760, 890, 1110, 1230, 1240, 1470, 1490, 1600, 1870, 2040 and 2220. From 1240 to 1470 the amount is 250.77 with an error of 3.40, and the truth is 239.88. With 100 random readings from 0 to 3000, 90 of 1,000 windows were off by more than their error. Should it be more cautious?
2. **The error can be 0 beside readings that differ wildly.** (0, 10), (100, 10), (110, 500), (120, 500), (140, 10) give 1000 from 0 to 100, with an error of 0. So do just the first two. Should a total say when its error had nothing to go on?
3. **Noise can make a huge tail.** Take (0, 10.02), (60, 10.01), (120, 10.0), with tails and the reach of `1 << 62` that README.md suggests. 1,201 is measured, and 600,600 is estimated after it. Rates that differ only by rounding (0.1 + 0.2, 0.3, 0.7 - 0.4, ten ticks apart) give 1.6e16. The other way around, 8, 4, 2, 1, 1 get no tail at all. Should a tail need a clear fall, and allow a tie?
4. **A speck of rounding can put a moment far off.** A rate of 0.1 at each tick from 0 to 10 never reaches 1. Add readings of 0.1 at 1000 and 1001, with a longest gap of 5, and it's reached at 1001 and not at 10. Should `when_reached` allow for rounding?
5. **One infinite fault code refuses the whole series, even with a range.** (0, 2), (10, infinity), (20, 2) with a range of 0 to 50 are refused. So is a code of NaN, or of the most negative F64. The ticket asks for this, but a user whose meter writes such codes still has to weed by hand.
6. **A pair that loses its second reading isn't treated "as if it had never been taken".** This is the open question in NOTES.md, and both of its answers are as given there. Today's is the safer one, since the other carries the old rate across the jump.

## 2027-01-08, at 55b1de3
**No bug found.** This is a second look at the same code, where the review above didn't look.

### What I tried
- Using it as an installed package. After `stet add`, `stet prove deps` proves all 139 claims, and a program that imports it passes `stet release`. A caller can keep a curve in a record, query it from 64 tasks, and save totals, gaps and estimates as JSON and read them back.
- Other builds. 84,000 answers were the same to the bit in a native, a development, a JavaScript and a Wasm build.
- Changing one thing about 4,000 random curves, with pairs, jumps, faults, reaches and tails. Moving them to today's nanoseconds or to either limit, or negating the rates, changed no amount, error, rule, estimate or moment but as it should. Stretching the ticks by 6e10 or 2^50 scaled the amounts and errors, and changed no rule.
- 6,000 parabolas and exponentials with known areas, at nanosecond timestamps, with windows as short as one tick and tails included. Every amount was within 4e-15 of its true size. Every moment was right apart from rounding. Eight weren't found, each for an amount within about 1e-16 of all that the curve had left, which is question 4 above.
- Ten million readings of noise around zero, a minute apart in nanoseconds, so that the rate changes sign in half of the stretches. The slowest call was a `when_reached` that never gets there, at 7.4 s, and the program took 1.2 GB.

### For the owner to decide
These follow the rules as they're written too. The numbers go on from the list above.

7. **One reading a speck below zero turns off the guard against dips.** (0, 100), (60, 0), (120, 0.001), (180, 100) give 0.03 from 60 to 120. With -0.001 in place of the 0, as an idle meter may read, they give **-500**, and the whole total drops from 6,000 to 4,500. The error there is 2,000, so it does warn. Should a parabola also be given up when it dips far below both of its readings?
8. **A lowest rate of 0 can turn idle time into full flow, with an error of 0.** It's the obvious cure for 7, and README.md shows it. Take 100 at ticks 0, 10, 90 and 100, and -0.001 at every tenth tick from 20 to 80, with a longest gap of 100. With no range the total is 3,167. With `MeterRange(lowest: 0.0)` it's **10,000**, all covered, with an error of 0, and only `left_out` shows why. Should README.md advise a lowest rate a little below zero, or a total say that readings were left out of its window?
9. **An amount can be more than the meter's range allows.** (0, 0), (25, 100), (125, 100), (150, 0), with a range of 0 to 100, give 15,333 from 25 to 125. That's a mean rate of 153 between two readings of 100, with an error of 9,333. Should a parabola that leaves the range fall back to straight lines? That would go against rule 15 in NOTES.md.
10. **A speck in one reading can switch a decay on or off, and more than double a total.** (0, 100), (60, 1), (120, 0.001) give 1,299, but with a last reading of 0 they give 3,060. And unlike a parabola, a decay trusts a neighbor however close it is: (0, 100), (1, 99.5), (1000, 0.6) give 19,431, and with 99.6 they give 50,150. The error is large in all four. Should a decay be allowed to end at 0, and ignore a neighbor that's too close?

## 2027-01-08, the owner's answers
All ten questions above are settled. Question 7 led to the rule for specks. The others change no answer, and README.md now warns of 3, 8 and 9. For 6, the first of a pair stays the rate before its jump.

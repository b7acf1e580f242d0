# Reviews

## 2027-01-08, at 3c28d63
**No bug found.**

### What I tried
All of it went through a separate program that imports the package.
- 15,000 random curves, against a model in exact arithmetic of the rules in README.md and NOTES.md. They mixed pairs, jumps, ranges, reaches and tails, tied and signed rates scaled by 1e-200 to 1e200, and ticks at both limits. Amounts, errors, rules, gaps, estimates, running totals, moments and `left_out` all agreed.
- Six smooth rates with known areas, read at random ticks. See the first question below.
- A million readings in seven awkward layouts, such as a tail after every third reading, pairs that each lose their second, bursts, and gaps that keep growing. No call took more than 1.7 s.
- README.md's three examples, which print what it says, and the gaps that it and NOTES.md name.

### For the owner to decide
These all follow the rules as they're written, but could hurt a user. Readings are (tick, rate).
1. **The error can be well below the real one, even for a smooth rate.** Read 2 + sin(tick / 300) at 760, 890, 1110, 1230, 1240, 1470, 1490, 1600, 1870, 2040 and 2220. From 1240 to 1470 the amount is 250.77 with an error of 3.40, and the truth is 239.88. With 100 random readings from 0 to 3000, 90 of 1,000 windows were off by more than their error. Should it be more cautious?
2. **The error can be 0 beside readings that differ wildly.** (0, 10), (100, 10), (110, 500), (120, 500), (140, 10) give 1000 from 0 to 100, with an error of 0. So do just the first two. Should a total say when its error had nothing to go on?
3. **Noise can make a huge tail.** Take (0, 10.02), (60, 10.01), (120, 10.0), with tails and the reach of `1 << 62` that README.md suggests. 1,201 is measured, and 600,600 is estimated after it. Rates that differ only by rounding (0.1 + 0.2, 0.3, 0.7 - 0.4, ten ticks apart) give 1.6e16. The other way around, 8, 4, 2, 1, 1 get no tail at all. Should a tail need a clear fall, and allow a tie?
4. **A speck of rounding can put a moment far off.** A rate of 0.1 at each tick from 0 to 10 never reaches 1. Add readings of 0.1 at 1000 and 1001, with a longest gap of 5, and it's reached at 1001 and not at 10. Should `when_reached` allow for rounding?
5. **One infinite fault code refuses the whole series, even with a range.** (0, 2), (10, infinity), (20, 2) with a range of 0 to 50 are refused. So is a code of NaN, or of the most negative F64. The ticket asks for this, but a user whose meter writes such codes still has to weed by hand.
6. **A pair that loses its second reading isn't treated "as if it had never been taken".** This is the open question in NOTES.md, and both of its answers are as given there. Today's is the safer one, since the other carries the old rate across the jump.

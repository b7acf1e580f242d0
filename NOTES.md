# Notes

## Open questions about the spec
None.

## Rules that must always hold
These are in a user's words. Apart from the first two, they're about the readings that are kept.

1. Readings that make no sense are refused, and never turned into a total. My meter's range changes neither which are refused nor the index that I'm given. The range itself is refused, before my readings are looked at, exactly if a limit isn't a number or the lowest is above the highest.
2. A reading is left out exactly if it's outside my meter's range, and I can get those readings' indexes in my own list, in order. Its rate has no say in any answer. The others are treated as if it had never been taken, except that the first of a pair is still the rate before its jump.
3. Covered and uncovered ticks add up exactly to my window's length.
4. No rule crosses a jump that I marked or a gap longer than I allowed, so nothing beyond one changes a stretch's amount or its error. All the other time between my readings is covered.
5. Nonnegative readings never give me a negative amount or estimate. Where a parabola would dip below zero between them, I get straight lines.
6. I never get a parabola that would have been given up for crossing zero, had its specks read zero. That goes for the thinner sets too.
7. A stretch that can't be thinned has an error at least as large as its difference from each of its readings held steady, and from the line from each across it to the end of its run, apart from rounding.
8. An estimate comes from one run alone, lies within the reach of it, and never passes a marked jump. No tick is estimated twice, and no covered tick at all.
9. Estimated ticks are still uncovered. Whatever the reach, and with or without tails, I get the same amount, error, covered and uncovered ticks, gaps, rule at a tick and moment for the measured amount.
10. The calls agree with a window's total. The running total at a tick is the total of the window that ends there, estimates included. A window's listed estimates add up exactly to its estimated ticks, and to its estimated amount apart from rounding.
11. At the moment that I'm given, my amount has been reached, and it hadn't been before, apart from rounding within that stretch or estimate. That goes for the overall amount too.

## Other rules
### Readings and gaps
- If several readings are bad, the refusal names the first.
- A jump outside the readings, or one that's marked twice, is accepted.
- If the time between two readings is too long and also has a jump, its gap's reason is `:jump`.
- Gaps that touch are listed apart, even if they have the same reason.

### Picking a rule
- A parabola is ruled out for both of its stretches by a dip anywhere between its three readings. Rising above zero between readings that aren't positive counts as a dip too.
- A decay never crosses zero, so it needs no fallback: 100, 10 and 1 are a decay, though their parabola dips.
- Negative readings that shrink toward zero can be a decay. Growth never is, and nor is a fall toward some other level.
- A decay is judged by the stretch and one reading on each side, or by the nearest four readings at either end of a run.
- A difference of less than about 1e-13 of the rates counts as a tie. So 0.2, 0.3 and 0.4 are in line, just as 2, 3 and 4 are.
- Rates nearer zero than 1e-250 are accepted, but fitting may underflow and lose their bend. A total of rates near 1e-290 was seen 4% off.

### Errors
- The thinner set has one of the stretch's readings and up to two on each side of it. They're at least one and a half times the stretch's length apart, and were never neighbors. The error is the larger change, from keeping the stretch's first reading or its second.
- For a stretch of more than about 3e15 ticks, that spacing rounds. If this leaves no thinner set, the stretch gets the error of one that can't be thinned.
- A window that takes part of a stretch gets that share of the stretch's estimated error.

### Moments
- An amount is reached only at a whole tick, so a total that passes it and comes back between two ticks hasn't reached it. An amount of zero is reached at once.
- Within one stretch or estimate, rounding in a total's last digits may decide which tick is the first to reach an amount. That happens where a tick adds next to nothing: in an hour's stretch of nanoseconds, a moment was seen 30 microseconds late.

### Estimates
- An overlong gap is split at the middle whenever its reason is `:too_long`, even if it has a jump at its start or a pair at its end. A backward estimate stops there even if the run before it has no tail to fill the other half.
- A reading of zero is held like any other, so its ticks are estimated and listed, with an amount of 0.
- A tail's "strictly falling" is exact, with no allowance for rounding.
- A tail is estimated for its whole reach, even after its rate has shrunk to nothing.

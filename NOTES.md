# Notes

## Open questions about the spec
None.

## Rules that must always hold
1. Covered and uncovered ticks add up exactly to my window's length.
2. No rule reaches across a jump that I marked or a gap longer than I allowed, and all the other time between my readings is covered.
3. Between nonnegative readings I never get a negative amount: where a parabola would dip below zero, I get straight lines.
4. The running total at a tick is the total of the window that ends there, estimates included.
5. At the moment that I'm given, my amount has been reached, and it hadn't been before, apart from rounding within that stretch or estimate. That goes for the overall amount too.
6. Readings that make no sense are refused, and never turned into a total. My meter's range changes neither which are refused nor the index that I'm given.
7. A stretch that can't be thinned has an error at least as large as its difference from each of its readings held steady, and from the line from each across it to the end of its run, apart from rounding.
8. Nothing beyond a marked jump or an overlong gap changes a stretch's amount or its error.
9. An estimate comes from one run alone, lies within the reach of it, and never passes a marked jump. No tick is estimated twice, and no covered tick at all.
10. A window's listed estimates add up exactly to its estimated ticks, and to its estimated amount apart from rounding.
11. Nonnegative readings never give me a negative estimate.
12. Estimated ticks are still uncovered. Whatever the reach, and with or without tails, I get the same amount, error, covered and uncovered ticks, gaps, rule at a tick and moment for the measured amount.
13. A reading is left out exactly if it's outside my meter's range, and I can get those readings' indexes in my own list, in order. The others are treated as if it had never been taken, except that the first of a pair is still the rate before its jump. Apart from rule 6, the rules above are about the readings that are kept.
14. The rate of a reading that's left out has no say in any answer. Changing it to another that's left out changes nothing.
15. With no range, or with every reading inside it, none is left out, and the range changes no answer.
16. A range is refused, before my readings are looked at, exactly if a limit isn't a number or the lowest is above the highest.
17. I never get a parabola that would have been given up for crossing zero, had its specks read zero. That goes for the thinner sets too.
18. If none of my kept readings is negative, or none is positive, there are no specks, and the rule for them changes no answer.

## Other rules
- The time around a marked jump is uncovered, unless a pair of readings at its tick gives both rates.
- If the time between two readings is too long and also has a jump, its gap's reason is `:jump`.
- If several readings are bad, the refusal names the first.
- A jump outside the readings, or one that's marked twice, is accepted.
- Between readings that aren't positive, a parabola that would rise above zero falls back to straight lines too.
- A dip anywhere between a parabola's three readings rules it out for both of its stretches.
- In picking a rule, a difference of less than about 1e-13 of the rates counts as a tie. So 0.2, 0.3 and 0.4 are in line, just as 2, 3 and 4 are.
- Rates nearer zero than 1e-250 are accepted, but fitting may underflow and lose their bend. A total of rates near 1e-290 was seen 4% off.
- Decay is tried before the parabola, and wins a tie with it. A decay never crosses zero, so it needs no fallback: 100, 10 and 1 are a decay, though their parabola dips.
- Negative readings that shrink toward zero can be a decay. Growth never is, and nor is a fall toward some other level.
- A decay is judged by the stretch and one reading on each side, or by the nearest four readings at either end of a run.
- The thinner set has one of the stretch's readings and up to two on each side of it. They're at least one and a half times the stretch's length apart, and were never neighbors. The error is the larger change, from keeping the stretch's first reading or its second.
- For a stretch of more than about 3e15 ticks, that spacing rounds. If this leaves no thinner set, the stretch gets the error of one that can't be thinned.
- A stretch that can't be thinned is compared with no readings but its own and its run's first and last. So its error can be 0 though others in the run differ.
- A window that takes part of a stretch gets that share of the stretch's estimated error.
- Amounts are compared exactly, with no tolerance, so ten stretches of 0.1 don't reach 1.
- An amount is reached only at a whole tick, so a total that passes it and comes back between two ticks hasn't reached it. An amount of zero is reached at once.
- Within one stretch or estimate, rounding in a total's last digits may decide which tick is the first to reach an amount. That happens where a tick adds next to nothing: in an hour's stretch of nanoseconds, a moment was seen 30 microseconds late.
- An overlong gap is split at the middle whenever its reason is `:too_long`. That includes one with a jump at its start, or with a pair at its end, since both of its readings reach into it.
- A backward estimate stops at the middle of an overlong gap even if the run before it has no tail to fill the other half.
- A reading of zero is held like any other, so its ticks are estimated and listed, with an amount of 0.
- A tail's "strictly falling" is exact, with no allowance for rounding.
- A tail is estimated for its whole reach, even after its rate has shrunk to nothing.
- If only the first of a pair is kept, the time from it to the next reading that's kept is a gap for the jump, however short or long. Only that next reading reaches into it.
- A pattern that takes a `Total` apart has to name its two estimated fields too, or end with `..`. Printing a whole `Total` shows them.

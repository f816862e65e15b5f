# Notes

## Open questions
None.

## Rules that must always hold
These are about the draws that are kept, after any discard.
1. I'm told to stop exactly when every parameter that I watch meets both the agreement and the sample size targets in its own way, by moments or by ranks. By ranks, the tail size has to meet the size target too.
2. A frozen chain is never called healthy. A finite chain of four or more draws is frozen exactly when some stay, wherever it lies, is as long as a half (rounded down), or is at least a tenth of the draws and at least 30 times the average stay (neither is rounded).
3. A chain with a NaN or an infinity in it is never called healthy.
4. My counts of draws and of repeated values are exactly what a plain loop would count.
5. The means, variances, scores and sample sizes are the textbook's, up to rounding, whatever units my draws are in, even when a pair of correlations adds up to exactly 0. Scores by ranks are right to eight digits.
6. I'm told to discard draws only if the chains agree without them, and never more than half of those that I'm keeping.
7. I'm never told to stop while a watched parameter has a frozen chain, or two that are copies, which is when their second halves are equal, draw for draw.
8. If I take an advised discard, every watched parameter still has healthy chains, no copies, and scores that meet both agreement targets in its own way.
9. By ranks, only order matters. If I replace a parameter's finite draws with other finite ones that have the same order and ties, its scores, tail size and verdict, and the advice, are exactly the same.
10. Every discard that I'm advised is a whole number of blocks, counted from each chain's very first draw.
11. The block size changes nothing in a report but the advice, and never changes whether I'm told to stop.
12. With a block size of 1, the report is the same as when I give none.
13. Suppose that I give no block size, and am advised a discard. If I also watch a parameter that's ready both with and without that discard, I'm still advised it, or a smaller one.

## Other rules
- Unless a parameter is marked to be scored by ranks, its scores compare moments. One with no finite variance may then never be told to stop, or be told to by luck.
- Only a parameter that's scored by ranks, and is neither unhealthy nor copied, has an interval, a median and a tail size.
- A point of the interval is one of the draws, so one that's zero may be -0.0.
- A repeat is a draw that equals the one just before it. A value that comes back later isn't counted.
- A discard may cut off a nonfinite draw or a frozen stretch, and the chain is then judged without it. SPEC.md's "never" is about kept draws.
- Each advised discard is at most half of the kept draws, and their total has no limit.
- The proof that nothing panics stays in this project, so a user's own `must not panic` won't accept a call of `diagnose`.
- Chains of different parameters aren't compared for copies. An unwatched parameter can be copied too, which doesn't affect the advice.
- A parameter with an unhealthy chain names no copies, even if two of its other chains are equal.
- The middle draw of a chain of odd length is counted, and checked for being finite, but is in neither half, and isn't ranked.
- 0.0 repeats -0.0, an infinity repeats itself, and a NaN repeats nothing.
- One chain is enough to get advice, from its two halves. Parameters may have different numbers of chains.
- Discarding more draws than there are leaves chains that are too short, and the advice is to keep sampling.
- The discards that are tried are one to five tenths of the kept draws, and the smallest that helps is chosen, whatever the block size. Its total is then rounded up to whole blocks. Each ranks afresh the draws that it would keep.
- If rounding a discard up to whole blocks would break rule 6 or 8, the advice is to keep sampling, and no other multiple is tried.
- A discard has to leave every watched parameter worth a quarter more than the smallest watched size was before it, unless a watched chain is unhealthy or the spreads differ. A parameter that's ready both with and without the discard is excused, though its size before still counts for that bar. A ranked parameter's size, before and after, is the smaller of its effective size and its tail size. The gain is judged before the total is rounded up, and not again.
- By moments or by ranks, a pair of correlations that adds up to 1e-9 or less counts as 0, and ends a size's sum.
- The effective size of n draws can exceed n, but not n * log10(n), as in Stan.
- A half's variance is reported as infinite or 0 if it doesn't fit in an F64. The scores aren't affected, and the spread ratio is infinite only if it doesn't fit itself.
- `==` on a half, or on a summary or a report that holds one, also compares its private working values. So different draws can show the same mean and variance, and still be unequal.

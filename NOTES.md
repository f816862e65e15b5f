# Notes

## Rules that must always hold
These are about the draws that are kept, after any discard.
- **Stopping.** I'm told to stop exactly when every parameter that I watch meets both the agreement and the sample size targets in its own way, by moments or by ranks. By ranks, the tail size has to meet the size target too. I'm never told to stop while a watched parameter has a frozen chain, or two that are copies, which is when their second halves are equal, draw for draw.
- **Health.** A chain that's frozen, or has a NaN or an infinity in it, is never called healthy. A finite chain of four or more draws is frozen exactly when some stay, wherever it lies, is as long as a half (rounded down), or is at least a tenth of the draws and at least 30 times the average stay (neither is rounded).
- **Counts.** My counts of draws and of repeated values are exactly what a plain loop would count.
- **Accuracy.** The means, variances, scores and sample sizes are the textbook's, up to rounding, whatever units my draws are in, even when a pair of correlations adds up to exactly 0. Scores by ranks are right to eight digits.
- **Safe discards.** I'm never told to discard more than half of the draws that I'm keeping. If I take an advised discard, every watched parameter has healthy chains, no copies, and scores that meet both agreement targets in its own way.
- **Ready parameters.** Suppose that I give no block size, and am advised a discard. If I also watch a parameter that's ready both with and without that discard, I'm still advised it, or a smaller one.
- **Blocks.** Every discard that I'm advised is a whole number of blocks, counted from each chain's very first draw. The block size, which is 1 if I give none, changes nothing in a report but the advice, and never whether I'm told to stop.
- **Order.** By ranks, only order matters. If I replace a parameter's finite draws with other finite ones that have the same order and ties, its scores, tail size and verdict, and the advice, are exactly the same.

## Other rules
- One chain is enough to get advice, from its two halves. Parameters may have different numbers of chains.
- The middle draw of a chain of odd length is counted, and checked for being finite, but is in neither half, and isn't ranked.
- 0.0 repeats -0.0, an infinity repeats itself, and a NaN repeats nothing.
- A discard may cut off a nonfinite draw or a frozen stretch, and the chain is then judged without it. SPEC.md's "never" is about kept draws.
- The discards that are tried are one to five tenths of the kept draws, and the smallest that helps is chosen. If rounding it up to whole blocks isn't safe, no other multiple is tried.
- Advised discards may add up to more than half of a chain. Discarding more draws than there are leaves chains that are too short, and the advice is to keep sampling.
- The effective size of n draws can exceed n, but not n * log10(n), as in Stan.
- A point of the interval is one of the draws, so one that's zero may be -0.0.
- A half's variance is reported as infinite or 0 if it doesn't fit in an F64. The scores aren't affected, and the spread ratio is infinite only if it doesn't fit itself.
- `==` on a half, or on a summary or a report that holds one, also compares its private working values. So different draws can show the same mean and variance, and still be unequal.

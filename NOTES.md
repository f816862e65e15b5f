# Notes

## Open questions
- **Which agreement scores?** SPEC.md speaks of moments, so these are the classic split R-hat and a ratio of standard deviations, and not the rank-normalized R-hat. A parameter with no finite variance may never be told to stop.
- **What is a repeated value?** A draw that equals the one just before it, which is what a rejected proposal leaves. A value that comes back later isn't counted.
- **When is a chain frozen?** When it holds one value for half its length (rounded down), wherever that stretch lies. A high share of repeats isn't enough, since a sound Metropolis sampler rejects most proposals.

## Rules that must always hold
1. I'm told to stop only when every parameter that I watch meets both the agreement and the sample size targets.
2. A frozen chain is never called healthy.
3. A chain with a NaN or an infinity in it is never called healthy.
4. My counts of draws and of repeated values are exactly what a plain loop would count.
5. The means, variances, scores and sample sizes are the textbook's, up to rounding, whatever units my draws are in.
6. I'm told to discard draws only if the chains agree without them, and never more than half of what I have.

## Other rules
- The middle draw of a chain of odd length is counted, and checked for being finite, but is in neither half.
- 0.0 repeats -0.0, an infinity repeats itself, and a NaN repeats nothing.
- One chain is enough to get advice, from its two halves. Parameters may have different numbers of chains.
- Discarding more draws than there are leaves chains that are too short, and the advice is to keep sampling.
- The discards that are tried are one to five tenths of the kept draws, and the smallest that helps is advised.
- A discard has to raise the smallest watched effective size by a quarter, unless a watched chain is unhealthy or the spreads differ.
- A discard may cut off a nonfinite draw or a frozen stretch, after which the chain is judged without it.
- The effective size of n draws can exceed n, but not n * log10(n), as in Stan.
- A half's variance is reported as infinite or 0 if it doesn't fit in an F64. The scores aren't affected.

# Notes

## Open questions
- **Which agreement scores?** SPEC.md speaks of moments, so these are the classic split R-hat and a ratio of standard deviations, and not the rank-normalized R-hat. A parameter with no finite variance may never be told to stop.
- **What is a repeated value?** A draw that equals the one just before it, which is what a rejected proposal leaves. A value that comes back later isn't counted.
- **When is a chain frozen?** When either of its halves holds one value throughout. A high share of repeats isn't enough, since a sound Metropolis sampler rejects most proposals.

## Rules that must always hold
1. I'm told to stop only when every parameter that I watch meets both the agreement and the sample size targets.
2. A frozen chain is never called healthy.
3. A chain with a NaN or an infinity in it is never called healthy.
4. My counts of draws and of repeated values are exactly what a plain loop would count.
5. The means, variances, scores and sample sizes are the textbook's, up to rounding, whatever units my draws are in.
6. I'm told to discard draws only if the chains agree without them, and never more than half of what I have.

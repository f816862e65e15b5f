# Reviews

## 2027-01-08, at 79c4a6a
**No bug found.**

### What I tried
- **Whole reports against a separate program,** written from README.md and NOTES.md with 80-bit floats. That was about 570,000 generated runs, most of them short, and 231 with up to 300,000 draws a chain. They mixed both scorings, discards and block sizes up to the largest Int with drifts, ties, stays, copies, NaNs, infinities, and units from 1e-320 to 3e307. Counts and advice were equal, and scores matched to nine digits. Six verdicts differed, each where a score lay on its target and rounding decided, as with a spread ratio of 2.0000000000000004.
- **Known answers.** On 4 x 1,000,000 autoregressive draws, sizes were within 5% of theory. The ticket's case 8 gives 10.4516 in five different units.
- **Times,** on four million draws that were sorted, tied, subnormal, never meeting, nearly copies or in up to 100,000 chains, and on 20,000 parameters. The slowest call took 2.3 s. One core gave the same scores as four.
- **As a user,** after `stet add`: README.md's examples of a discard and of blocks, a flat buffer, unequal lengths, no parameters, and bad targets, discards and block sizes. I ran the demo too.

### For the owner to decide
Each of these follows the written rules, but could hurt a user. Cases use the default targets, and score by moments unless they say otherwise. In the *base run*, draw i of chain c is (1000 × (c + 1) + i)³ mod 10007, for four chains of 1,000 draws. All are numbered from 0.

1. **Taking the advice can hide a frozen stretch that's still there.** Make the base run 20,000 draws long. In chain 0, from draw 200 on, hold every hundredth draw for 100 draws, and then set draws 12,000 to 14,399 to 5000. The chain is frozen, and the advice is to discard 2,000. With that discard it's healthy and the advice is to stop, although the stay is untouched, and is now 13% of the chain. SPEC.md says that a frozen chain is never declared healthy. Should a discard have to remove the stay?
2. **Copies that aren't exact are counted as independent.** Chain 0's first 200 draws are worth 171, and can't stop. Give it four times, starting at draws 0, 1, 2 and 3, and the run is worth 664, and is told to stop. So are four copies that differ only in their last bits (687), and the base run with all its chains equal from draw 501 on (4,331). Ranks stop too. Should a shared seed with a small offset be caught?
3. **A chain that's stuck can escape the frozen rule.** In the base run, make draws 600 to 899 of chain 0 alternate between 5000 and 5000.000000001. It's healthy, and the run is told to stop, with a size of 4,170. So is one with 99 draws in a row set to 5000. Ranks say to keep sampling in both cases. But four chains that only cycle through ten values, with draw i as 3 × (i + c) mod 10, stop either way, and by moments are worth 8,878 draws.
4. **Each scoring passes something that the other catches.** Moments, the default, stop on the ticket's case 6, where one chain is a fifth narrower. They also stopped on 266 of 300 lognormal runs with one chain shifted by 0.5, and ranks on none. Ranks stop on the base run with chain 0's first three draws set to 1e12, which ruins its mean.
5. **A discard can drop the only sign of a second mode.** Add 20000 to draws 100 to 479 of the base run's chain 0, so that it leaves the others and comes back. The advice is to discard 500, and then to stop, by either scoring. Should a stretch that isn't at the very start count as warm-up?
6. **A block size can turn a discard into more sampling,** which is NOTES.md's open question. Add 20000 to draws 0 to 449 of every chain of the base run. The advice is to discard 500, but with blocks of 64 or 120 it's to keep sampling, and the report doesn't say why. The ticket's words would give 512 for blocks of 64, and the run can stop with that. With blocks of 120 it can stop after discarding 480, which breaks no rule.
7. **The middle draw of an odd chain is never scored.** Make the base run 1,001 draws long, and set draw 500 of chain 0 to 1e300. The run is told to stop, and nothing in the report shows that draw.

# Reviews

## 2027-01-08, at 79c4a6a
**No bug found.**

### What I tried
- **Whole reports against a separate program,** written from README.md and NOTES.md with 80-bit floats. That was about 570,000 generated runs, most of them short, and 231 with up to 300,000 draws a chain. They mixed both scorings, discards and block sizes up to the largest Int with drifts, ties, stays, copies, NaNs, infinities, and units from 1e-320 to 3e307. Counts and advice were equal, and scores matched to nine digits. Six verdicts differed, each where a score lay on its target and rounding decided, as with a spread ratio of 2.0000000000000004.
- **Known answers.** On 4 x 1,000,000 autoregressive draws, sizes were within 5% of theory. The ticket's case 8 gives 10.4516 in five different units.
- **Times,** on four million draws that were sorted, tied, subnormal, never meeting, nearly copies or in up to 100,000 chains, and on 20,000 parameters. The slowest call took 2.3 s. One core gave the same scores as four.
- **As a user,** after `stet add`: README.md's examples of a discard and of blocks, a flat buffer, unequal lengths, no parameters, and bad targets, discards and block sizes. I ran the demo too.

### For the owner to decide
Each of these follows the written rules, but could hurt a user. Cases use the default targets, and score by moments unless they say otherwise. In the *base run*, draw i of chain c is (1000 × (c + 1) + i)³ mod 10007, for four chains of 1,000 draws. All are numbered from 0.

1. **Taking the advice can hide a frozen stretch that's still there.** Make the base run 20,000 draws long. In chain 0, from draw 200 on, hold every hundredth draw for 100 draws, and then set draws 12,000 to 14,399 to 5000. The chain is frozen, and the advice is to discard 2,000. With that discard it's healthy and the advice is to stop, although the stay is untouched, and is now 13% of the chain. SPEC.md says that a frozen chain is never declared healthy. Should a discard have to remove the stay?
2. **Copies that aren't exact are counted as independent.** Chain 0's first 200 draws are worth 171, and can't stop. Give it four times, starting at draws 0, 1, 2 and 3, and the run is worth 664, and is told to stop. So are four copies that differ only in their last bits (687), and the base run with all its chains equal from draw 501 on (4,331). Ranks stop too. Should a shared seed with a small offset be caught?
3. **A chain that's stuck can escape the frozen rule.** In the base run, make draws 600 to 899 of chain 0 alternate between 5000 and 5000.000000001. It's healthy, and the run is told to stop, with a size of 4,170. So is one with 99 draws in a row set to 5000. Ranks say to keep sampling in both cases. But four chains that only cycle through ten values, with draw i as 3 × (i + c) mod 10, stop either way, and by moments are worth 8,878 draws.
4. **Each scoring passes something that the other catches.** Moments, the default, stop on the ticket's case 6, where one chain is a fifth narrower. They also stopped on 266 of 300 lognormal runs with one chain shifted by 0.5, and ranks on none. Ranks stop on the base run with chain 0's first three draws set to 1e12, which ruins its mean.
5. **A discard can drop the only sign of a second mode.** Add 20000 to draws 100 to 479 of the base run's chain 0, so that it leaves the others and comes back. The advice is to discard 500, and then to stop, by either scoring. Should a stretch that isn't at the very start count as warm-up?
6. **A block size can turn a discard into more sampling,** which is NOTES.md's open question. Add 20000 to draws 0 to 449 of every chain of the base run. The advice is to discard 500, but with blocks of 64 or 120 it's to keep sampling, and the report doesn't say why. The ticket's words would give 512 for blocks of 64, and the run can stop with that. With blocks of 120 it can stop after discarding 480, which breaks no rule.
7. **The middle draw of an odd chain is never scored.** Make the base run 1,001 draws long, and set draw 500 of chain 0 to 1e300. The run is told to stop, and nothing in the report shows that draw.

## 2027-01-08, at dc04106
**One bug found,** which is rare. This review looked where the one above didn't.

### The bug
**The effective size, and whether I'm told to stop, can depend on my draws' units.** A pair of correlations that's exactly 0 doesn't always end the sum.

*Input.* This is one parameter, scored by moments, with four chains of 1,260 draws that are each 0 or `unit`.

```stet
fn marked(unit: F64) -> List<F64> {
  var draws = List.filled(8 * 630, 0.0)
  for half, marks in [20, 32, 22, 33, 23, 32, 31, 36] {
    start = 630 * half
    draws[start + 629] = unit
    for i in 0..marks { draws[start + 10 + half + 17 * i] = unit }
    for i in 0..(if half < 4 { 4 } else { 3 }) { draws[start + 12 + half + 17 * i] = unit }
  }

  draws[2 * 630 + 2] = unit
  draws
}

fn main() {
  for unit in [1.0, 0.1] {
    draws = marked(unit)
    parameter = Parameter { name: "x", chains: draws.chunks(1260).list() }
    report = diagnose([parameter], Targets { min_effective_size: 5500.0 })
    Console.print("{unit}: {report.advice}, {report.parameters[0].scores?.effective_size else 0.0}")
  }
}
```

*The right answer* is a size of 5336.1558 in any units, and so to keep sampling. In exact fractions, the correlations at lags 0 and 1 add up to 0.9444951, and those at lags 2 and 3 to exactly 0. The ticket and NOTES.md say that such a pair ends the sum, and NOTES.md's rule 5 says that sizes are the textbook's whatever the units.

*The program* gives that answer with a unit of 1 or 10. With 0.1, 0.2 or 9.81 it gives **5669.3537, which is 6% too high, and says to stop.** A release does the same.

*How far it reaches.* I had to search for draws with such a pair, and no random run met one, so few users will. But it isn't only this pattern. I adjusted eleven runs of biased coin flips, with four chains of about 40,000 or 120,000 draws, to have that pair. Six got a wrong size in units of 0.1 or 0.3, by up to 0.12% either way. By ranks, all of them were right.

### What else I tried
- **Long chains at the kernels' edges,** against a separate 80-bit program. That was 2,762 scored runs of up to a million draws a chain, with halves on and beside the sizes of the transforms and their blocks, and sums that ended anywhere from lag 2 to past lag 500,000. They had waves as long as a block, odd first and last draws, and units at which the scaling changes. Scores matched to nine digits.
- **Other builds.** On 600 mixed runs, the advice, scores, means and variances were the same to the last bit in a plain build, a release, a development build, one without AVX-512, JavaScript and Wasm. Node 22 crashed on the Wasm build until I passed `--no-turbo-fast-api-calls`, which I take to be Node's fault. Valgrind reported no memory error.
- **Callers at once.** 24 calls on shared draws, from tasks or from a parallel loop, gave the reports that they give alone. So did a call after one that a CPU limit had stopped.
- **Memory and time,** on up to 4 x 20,000,000 draws, 500,000 chains and 200,000 parameters. Memory was close to README.md's figures. Orders that are hard to sort, and chains in very different units, took at most 0.7 s for four million draws.
- **Following the advice to its end,** in 2,000 samplers by each scoring.

### For the owner to decide
These follow the written rules too. The numbers go on from the list above, whose base run they use.

8. **Taking the advice can bias a skewed parameter's mean.** I gave four chains independent lognormal draws, with a mean of 1 and a log scale of 1.5, so there was no warm-up. Asking by moments after each 1,000, 881 of 2,000 samplers were told to discard, and for 689 of them that lowered the mean. Their means averaged 0.982, against 1.001 with nothing discarded. Ranks advised no discard. Should a discard be advised when only the spreads differ, and a large draw may be the reason?
9. **A run can be told to stop with its warm-up still in it.** Make the base run 100,000 draws long, and add 30000, which is ten standard deviations, to draws 0 to 999 of every chain. Either scoring says to stop. By moments it's worth 775 draws, and its mean is 5303. Without those draws it's worth 398,946, and its mean is 5003. README.md warns of wild early draws only for ranks. Should a report mention a discard that would gain so much?
10. **With many chains, one that's somewhere else passes.** Take 1,000 chains of 1,000 uniform draws between 0 and 1, and add 1 to all of chain 0's, so that it never meets the others. Moments say to stop, with an R-hat of 1.006, and ranks say to keep sampling. With 64 chains of normal draws, and one shifted by a standard deviation, both say to stop. The default targets are meant for four chains, which README.md doesn't say. Should they tighten as chains are added?
11. **A parameter that's ready can block a discard that would let the run stop.** Add 3400 to draws 0 to 99 of every chain of the base run. It's worth 366, and the advice is to discard 100. Now also watch a second parameter, which is the base run with every seventh draw held for seven, from draw 0. That one is ready, and is worth 440. The advice becomes to keep sampling, although with a discard of 100 it's to stop. Should a discard that reaches every target have to gain a quarter too?

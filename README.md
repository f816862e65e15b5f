# chaincheck
A Stet package that compares several sampling (MCMC) chains, and says whether they agree, how many independent draws they're worth, and whether to stop, discard more of the beginning or keep sampling.

Add it to a program with `stet add PATH/TO/chaincheck stats/chaincheck`.

```stet
import random
import stats/chaincheck { Parameter, diagnose }

fn main() {
  // Four chains of 1,000 draws, which spend their first 150 in the wrong place.
  var rng = random.new(1)
  chains = List.filled_by(4, _ => List.filled_by(1000, i => rng.normal() + if i < 150 { 5.0 } else { 0.0 }))

  report = diagnose([Parameter("mu", chains)])
  Console.print("{report.advice}")  // discard(200)

  if report.advice is :discard(total) {
    again = diagnose([Parameter("mu", chains)], discard: total)
    Console.print("{again.advice}")  // stop
  }
}
```

demo/main.stet is a whole sampler that follows the advice. Build it with `stet build demo/main.stet -o tmp/demo`, and run `tmp/demo`.

## Calls
`diagnose(parameters, targets, discard, block_size)` leaves out the first `discard` draws of every chain, and returns a `Report`. It fails if no parameter is watched, if one has no chains, or if the chains aren't all of one length. `summarize(chain)` describes one chain by itself.

A `Parameter` borrows its draws. `Parameter(name, chains)` takes a list for each chain, and `Parameter { name, chains: draws.chunks(length).list() }` takes one flat buffer. With `is_watched: false`, it's reported but doesn't affect the advice, which suits one that's constant by design. With `scoring: :ranks`, it's [scored by its ranks](#scoring-by-ranks), and not by its moments.

| Advice | When |
|-|-|
| `:stop` | Every watched parameter meets all three targets below, in its own way. That has [limits](#when-the-advice-can-mislead). |
| `:discard(total)` | The watched chains agree without their first `total` draws, and are better for losing them, before any [rounding to blocks](#discarding-whole-blocks). Pass `total` as `discard` from now on. |
| `:keep_sampling` | Otherwise. Look at the verdicts, since more draws won't mend a broken sampler. |

"Better" means that every watched parameter is worth a quarter more than the smallest watched size was before. One that's ready both with and without the discard is excused from that. No gain is needed if a watched parameter had no scores, or missed the spread target.

Each parameter gets a verdict (`:unhealthy`, `:copied`, `:disagrees`, `:needs_draws` or `:ready`), and these scores if all its chains are healthy and no two are copies.

| Score | Meaning | Field of `Targets`, and its default |
|-|-|-|
| `rhat` | Split R-hat, which is near 1 if the means of all the chains' halves agree | `max_rhat`, 1.01 |
| `spread_ratio` | The widest half's standard deviation over the narrowest's | `max_spread_ratio`, 2 |
| `effective_size` | How many independent draws would estimate the mean as well, by Geyer's initial monotone sequence | `min_effective_size`, 400 |

Each chain gets its counts of `draws`, `repeats` (draws that equal the one before) and `nonfinite` values, each half's `mean` and `variance`, and its `health`. That's `:nonfinite`, `:too_short` (under four draws), `:frozen` or `:healthy`.

By default the scores compare moments, so they need a parameter whose variance is finite. By moments or by ranks, they assume that the chains are independent, and can't see a region that no chain has visited.

## When the advice can mislead
The draws can't settle these three, so the rules are kept simple, and the checks are up to you.

**Being told to stop doesn't mean that the warm-up is gone,** by either scoring. No discard is tried once the targets are met. Four chains of 100,000 draws, whose first 1,000 are ten standard deviations too high, are told to stop with a mean of 5303. Without those draws it's 5003, and they're worth 398,946 draws in place of 775.
- Pass your sampler's own warm-up as `discard`, from the first call.
- Before you stop, ask again with a tenth or more discarded. If the size rises a lot, or the halves' means move, keep that discard. Or raise `min_effective_size`, since discards are tried while a target is missed.

**With many chains, one that's somewhere else can pass.** The default targets are meant for about four chains. They don't tighten as chains are added, although each then counts for less in R-hat. Among 1,000 chains of 1,000 uniform draws between 0 and 1, one with 1 added passes by moments. Among 64 normal chains, one that's shifted by a standard deviation passes by either scoring.
- Give the chains in groups of about four too, each as a parameter of its own, or compare the halves' means in the report.
- Or lower `max_rhat`. For m chains, 1 + 0.04 / m is about as strict with one stray chain as the default is for four. Good chains have to be longer to meet it.

**By moments, taking the advice can bias a skewed parameter's mean.** A rare large draw makes its half look too wide, so the discards that are advised tend to drop such draws. Of 600 samplers that drew independent lognormal values, with a mean of 1 and a log scale of 1.5, and asked after each 1,000, 284 were told to discard, although they had no warm-up. That lowered those runs' average mean from 1.002 to 0.985.
- [Score a skewed parameter by ranks](#scoring-by-ranks), or give its logarithm, and take its mean from the draws themselves.
- Or fix the discard before you see the draws, and treat `:discard` as `:keep_sampling`.

## Discarding whole blocks
If your sampler saves its draws in blocks, give their size, and every discard that's advised is a whole number of them. For the chains above:

```stet
report = diagnose([Parameter("mu", chains)], block_size: 64)
Console.print("{report.advice}")  // discard(256)
```

The discard is chosen as it is without blocks, and its total is then rounded up to a multiple of `block_size`, counting from each chain's very first draw. The size is 1 if you give none, and one below 1 panics, as a bad target does. It changes nothing but the advice, and never whether that's to stop. The `discard` that you pass in is used as given, and neither it nor the chains' length has to be a whole number of blocks.

**If the rounded total isn't safe, the advice is to keep sampling.** That's when it would drop more than half of the kept draws, or leave a watched parameter unhealthy, copied or over an agreement target. So 500 of 1,000 draws isn't rounded up to 512. Checking a total that rounding has changed costs about one more diagnosis.

## Scoring by ranks
Choose ranks for a parameter that's skewed or has heavy tails, such as a scale or a rate, or whose interval you'll publish. By moments, good draws of such a parameter may never be told to stop, and a shifted chain may pass. Any parameter can be ranked, watched or not, and one run may mix both ways.

```stet
report = diagnose([Parameter("mu", mu), Parameter("sigma", sigma, scoring: :ranks)])
if report.parameters[1].interval is some(found) {
  Console.print("sigma is {found.median}, from {found.low} to {found.high}")
}
```

The kept draws in all the halves, S in all, are pooled and ranked from 1. Equal draws share the average of their ranks, and 0.0 equals -0.0. A rank r's *normal score* is the standard normal quantile of (r − 3/8) / (S + 1/4).

| Field of the diagnosis | By ranks |
|-|-|
| `scores.spread_ratio`, `scores.effective_size` | Those of the normal scores. |
| `scores.rhat` | The larger of the normal scores' R-hat and the *folded* one, which catches a chain that's too narrow or wide. That ranks each rank's distance from (S + 1) / 2, and uses those normal scores. It's left out if the distances are all equal, and is infinite if they differ, but not within any half. |
| `interval` | With k as S / 20 rounded up, `low` is the kth smallest pooled draw, `high` is the kth largest, and `median` is the (S / 2)th smallest. |
| `scores.tail_size` | How well the interval's ends are known. It's the smaller effective size of two indicators, for being at or below `low`, and at or above `high`. One that's all 1s is left out. |

Both sizes have to meet `min_effective_size`. Each discard that's tried ranks afresh the draws that it would keep, and its gain is judged by the smaller size. Counts, health, copies and the halves' means and variances still describe the draws themselves. A parameter that's scored by moments, is unhealthy or is copied has no interval or tail size.

**Ranks take roughly 100 times as long as moments,** and about 50 bytes for each draw of each parameter that's being worked on. A run that can't stop pays that time again for each of up to five discards. These times are from bench/ranks.stet, on a machine that's about half as fast as the one under Speed. With one core, the slowest is 3.6 s. Very many short chains cost more: 500,000 chains of 8 draws take up to 9 s, against 1.2 s by moments.

| Chains and draws | If the run can stop | Trying all five discards |
|-|-|-|
| 4 x 1,000 | 0.4 ms | 2.3 ms |
| 4 x 1,000,000 | 0.5 s | 2.2 s, sorted or not |
| 4 x 1,000,000, mostly tied | 0.2 s | 1 s |

Ranks have limits too:
- They don't vouch for the mean. A parameter can be ready although its mean is poorly known, or doesn't exist.
- A few wild early draws may pass, since a draw that's far out ranks like one that's only just the largest.
- This folds the ranks, and Stan folds the draws around their median, so R-hat can differ from Stan's.

## Frozen chains
A *stay* is a whole run of equal draws in a row, perhaps of just one, so a chain has as many stays as its draws less its repeats. A chain is frozen if some stay, wherever it lies, is either:
- as long as a half, or
- at least a tenth of the chain's draws, and also at least 30 times as long as its average stay (its draws over its number of stays). That spares an indicator that seldom changes.

The draws can't settle this for certain. Shorter stays are missed, and a parameter that by design alternates between zero and continuous values may be called frozen. A discard changes the average stay, so it may clear a borderline frozen chain without removing its stay, and may be advised although the stay remains.

## Copied chains
Chains that share a seed are often equal, or soon merge, and then seem to be worth more than they are. Two chains of one parameter are *copies* if the second halves of their kept draws are equal, draw for draw. As with repeats, 0.0 equals -0.0.

A parameter whose chains are all healthy, and two of which are copies, is `:copied`. Its diagnosis's `copies` numbers them from 0: `later` is the first chain that copies an earlier one, and `earlier` is that one. While a watched parameter is copied, the advice is to keep sampling, and no discard is advised that would leave one copied.

The draws can't settle this for certain either. Inexact copies are missed, and very short discrete chains may match by chance.

## Speed
This is for scoring by moments. A parameter's draws are usually read from memory once, by vector code that gets their counts, moments and first lagged products together. More lags are worked out only as far as they're needed, and long ones come from a Fourier transform in blocks that fit in a cache. Parameters are spread over the cores, and so are the blocks of long chains.

That takes a few MB for each core, and about 500 bytes for each chain. The worst case, where the chains never meet and every lag is needed, takes n log n time, and allocates about four to seven times the size of one chain for each parameter that's being worked on. A parameter is read again if it has a nonfinite draw, or if a half ends about six standard deviations or more from its mean. So is one with very many chains whose halves end far from their means, which takes over 30,000, or about a million if the draws are normal. If the run can't stop, up to five discards are tried, and each that looks promising costs about another diagnosis.

The check for a frozen chain looks in at most ten places. The one for copies hashes only as much of each second half as it takes to tell the chains apart, so thousands of chains aren't compared in pairs. Together they add up to about a tenth to the time, or a fifth to a half for an indicator.

These times are from bench/main.stet, on four x86-64 cores with AVX-512. With only AVX2, they're about twice as long.

| Chains and draws | Mixing well | Never meeting |
|-|-|-|
| 4 x 1,000 | 3.4 µs | 15 µs |
| 4 x 1,000, for 1,000 parameters | 1.2 ms | 1.2 ms, if just one is apart |
| 4 x 1,000,000 | 1.6 ms (and 1.7 ms when mixing slowly) | 32 ms |

bench/load.stet has two samplers that ask after each of 20 batches. All the asking takes 0.4 s for 2,000 parameters that grow to 4 x 10,000 draws, and 0.55 s for 10 slow ones that grow to 4 x 2,000,000.

## What's proved
These hold for every call of `diagnose` and `summarize`, on any draws, and with any block size. Counts, health, copies and intervals are those of the kept draws.
- **Counts.** The counts of draws, repeats and nonfinite values are exactly those of a plain count.
- **Health.** A chain gets the first of `:nonfinite`, `:too_short` and `:frozen` that's true of its draws, and is `:healthy` only if none is. So a finite chain of four or more draws is frozen exactly when [the rule above](#frozen-chains) says so, and one with a NaN or an infinity is never called healthy.
- **Verdicts.** Each parameter gets a diagnosis with its name, in the order given. It has scores exactly when all its chains are healthy and no two are copies. Its verdict is the first of these that applies:
  - `:unhealthy`, if a chain isn't healthy.
  - `:copied`, if two are copies. Only then does it name copies: the first chain that copies an earlier one, and that one.
  - `:disagrees`, if R-hat or the spread ratio misses its target.
  - `:needs_draws`, if the effective size or the tail size does.
  - `:ready`.
- **Stopping.** The advice is to stop exactly when every watched parameter has scores that meet all three targets, tail size included. So you're never told to stop while a watched chain is frozen, is too short, has a nonfinite draw or is a copy of another.
- **Discarding.** An advised discard drops at least one more draw, and at most half of those kept. If you ask again with that discard, and the same draws and targets, every watched parameter has healthy chains, no copies, and scores that meet both agreement targets. That holds because those scores are worked out and checked before each discard is advised.
- **Ready parameters.** If you give no block size and are advised a discard, and then also watch parameters that are ready both with and without it, you're still advised it, or a smaller one.
- **Blocks.** Every advised discard is a multiple of the block size. The block size changes nothing in a report but the advice, and never whether that's to stop.
- **Rounding up.** If you give a block size and are advised a discard, it's the one that you'd get without blocks, rounded up. One that needs no rounding is always still advised, but one that does may be [withheld](#discarding-whole-blocks).
- **Ranks and intervals.** A diagnosis has a tail size and an interval exactly when it has scores and its parameter is ranked. The interval's `low`, `median` and `high` are the draws [defined above](#scoring-by-ranks). Each draw's rank starts from exact counts of the smaller and the larger draws.
- **Only order matters.** If you replace ranked parameters' finite draws, discarded ones included, with other finite ones that have the same order and ties, every score, tail size and verdict is the same to the last bit, and so is the advice.
- **Failures.** `diagnose` fails exactly when no parameter is watched, one has no chains, or the chains aren't all of one length. The name, the chain and the lengths in its `Problem` are the right ones.
- **No crash or hang.** No call panics, and every loop and recursion ends.

The rules that compare two calls are in proved.stet.

Some steps on the way to the scores are proved too. The vector code's sums below are, to the last bit, those in plain_sums.stet, which add one term at a time.
- The sums behind a half's mean and variance take each of its draws exactly once.
- Lagged products that are summed directly take each pair of draws at that lag exactly once. The correction that centers them on the half's mean takes each of the first and last `lag` draws once.

The other lagged products come from a Fourier transform, in pieces. That's all of them if a chain keeps more than about 131,000 draws, and otherwise just the long lags. There it's only proved that each piece is loaded with the right draws, and that sharing the pieces among the cores loses or doubles none.

## Where the proofs stop
- The verdicts and the advice are proved for the scores that are reported. That those are the right numbers, and that discarded draws don't affect them, is only tested.
- Running out of memory isn't covered. What "Ready parameters", "Rounding up" and "Only order matters" say of the advice supposes that there's enough to try any discard.
- Nothing is proved about time, and Stet's own libraries and compiler are taken on trust.
- A bad argument panics in your own code, before the call. That's a target that's NaN, a `max_rhat`, `max_spread_ratio` or `block_size` below 1, or a negative `min_effective_size` or `discard`.
- The proof that nothing panics stays in this project, so that your release doesn't spend minutes repeating it. `stet add` therefore still counts some guards and loops as unproved, and your own `must not panic` won't accept a call of `diagnose`.

## What's only tested
- The means, variances and scores that are made from those sums, and how accurate they are. They're compared with the plain versions in plain.tests and test/long_lags.stet to ten digits, from the smallest floats to the largest, and with theory on up to a million draws a chain.
- That a pair of correlations that adds up to exactly 0 ends a size's sum, in any units. A pair of up to 1e-9 counts as 0, to allow for rounding. test/zero_pairs.stet tries such pairs on 400,000 draws a chain by ranks, and on up to 800,000 draws a chain or 50,000 chains by moments. slow/zero_pairs.sh, which the gate doesn't run, makes those last two ten times as large.
- The step from the counts of smaller and larger draws to scores by ranks: the average rank of ties, the normal quantile, the folding and the tails. Those scores are compared with the plain versions to ten digits, and with a separate program's answers to nine on four million draws (test/large_ranks.stet).
- That the Fourier transform is right, and that its pieces add up to each lag's products.
- The choice of the center and the units that a half's sums are taken in, which only affects the rounding.
- That a discard is advised when it would help, and seldom otherwise, and which one is chosen, including that no other parameter is excused from the gain. The advice is compared with a plain version that makes a whole report for each cut.
- That a rounded discard is only withheld if it isn't safe, and that giving no block size is the same as giving 1.
- The words of a `Problem`'s message.

# chaincheck
This Stet package tells you when a random sampler (MCMC) has run for long enough. You give it the values that your sampler has produced so far, and it advises you to stop, to discard more of the beginning, or to keep sampling.

A sampler estimates each unknown number in a model, called a *parameter*, by taking a random walk through its possible values. One walk is a *chain*, and each value that it visits is a *draw*. A chain's first draws, its *warm-up*, depend on where it started, and should be discarded. A chain can also get stuck, so it's usual to run about four and see whether they agree.

The package cuts each chain into two *halves*, so that one that's still drifting disagrees with itself. It then gives each parameter three *scores*, and each score has a *target*.
- **R-hat** compares the halves' means. It's near 1 if they agree, and by default it may be at most 1.01.
- The **spread ratio** is the widest half's standard deviation over the narrowest's. By default it may be at most 2. These first two are the *agreement targets*.
- The **effective size** is how many independent draws would estimate the mean as well as yours do, since neighboring draws resemble each other. By default it has to be at least 400.

## Running it
Make a program and add the package to it, with the path of this folder in place of `PATH/TO/chaincheck`.

```sh
stet new example tool empty
cd example
stet add PATH/TO/chaincheck stats/chaincheck
```

Put this in src/main.stet, and run it with `stet run`.

```stet
import random
import stats/chaincheck { Parameter, diagnose }

fn main() {
  // Four chains of 1,000 draws, which spend their first 150 in the wrong place.
  var rng = random.new(1)
  chains = List.filled_by(4, _ => {
    List.filled_by(1000, i => rng.normal() + if i < 150 { 5.0 } else { 0.0 })
  })

  report = diagnose([Parameter("mu", chains)])
  Console.print("{report.advice}")  // discard(200)

  if report.advice is :discard(total) {
    again = diagnose([Parameter("mu", chains)], discard: total)
    Console.print("{again.advice}")  // stop
  }
}
```

demo/main.stet is a whole sampler that follows the advice. You can run it from this folder with `stet run demo/main.stet`.

## Acting on the advice
Call `diagnose` after each batch of draws, and give it all the draws so far. The advice depends on the parameters that you *watch*, which by default is all of them.

| Advice | What it means | What to do |
|-|-|-|
| `:stop` | Every watched parameter meets all three targets. | Use the draws that you've kept, once you've read [the warnings](#when-the-advice-can-mislead). |
| `:discard(total)` | The chains agree without their first `total` draws, and [are better for losing them](#how-a-discard-is-chosen). | Ask again, and pass `total` as `discard` from now on. It includes what you've already discarded. |
| `:keep_sampling` | Neither of those is true. | Look at the verdicts, since more draws won't mend a broken sampler. Then draw another batch. |

`report.parameters` has a diagnosis for each parameter, in the order given. Its `verdict` is the first of these that applies.

| Verdict | What it means | What to do |
|-|-|-|
| `:unhealthy` | A chain has a NaN or an infinity, has under four draws, or is [frozen](#frozen-chains) at one value. | See that chain's `health`. Unless it's only short, or a discard is advised, check your sampler. |
| `:copied` | Two chains are [copies](#copied-chains) of each other. | Give each chain its own seed. |
| `:disagrees` | R-hat or the spread ratio misses its target. | Follow the advice. If this lasts, the chains may be stuck apart, or the draws may be skewed. |
| `:needs_draws` | The chains agree, but a size misses its target. | Follow the advice. |
| `:ready` | It meets every target. | Nothing more is needed. |

By default a parameter is scored *by moments*, which are its halves' means and variances. That needs a finite variance. With skewed or heavy-tailed draws, a good run may never be told to stop, and a bad one may pass by luck. Score those [*by ranks*](#scoring-by-ranks), which only looks at the draws' order.

## When the advice can mislead
Both ways of scoring assume that the chains are independent, and can't see a region that no chain has visited. The draws can't settle the next three problems either, so those checks are up to you.

**Being told to stop doesn't mean that the warm-up is gone,** by either scoring, since no discard is tried once the targets are met. Four chains of 100,000 draws, whose first 1,000 are ten standard deviations too high, are told to stop with a mean of 5303. Without those draws it's 5003, and they're worth 398,946 draws in place of 775.
- Pass your sampler's own warm-up as `discard`, from the first call.
- Before you stop, ask again with a tenth or more discarded. If the size rises a lot, or the halves' means move, keep that discard. Or raise the size target, since discards are tried while a target is missed.

**With many chains, one that's somewhere else can pass.** The default targets are meant for about four chains, and don't tighten as you add more. Among 1,000 chains of 1,000 uniform draws between 0 and 1, one with 1 added passes by moments. Among 64 normal chains, one that's shifted by a standard deviation passes by either scoring.
- Give the chains in groups of about four too, each as a parameter of its own, or compare the halves' means in the report.
- Or lower R-hat's target. For m chains, 1 + 0.04 / m is about as strict with one stray chain as the default is for four. Good chains have to be longer to meet it.

**By moments, taking the advice can bias a skewed parameter's mean.** A rare large draw makes its half look too wide, so advised discards tend to drop such draws. Of 600 samplers of independent lognormal values (mean 1, log scale 1.5) that asked after each 1,000, 284 were told to discard, although they had no warm-up. That lowered those runs' average mean from 1.002 to 0.985.
- Score a skewed parameter by ranks, or give its logarithm, and take its mean from the draws themselves.
- Or fix the discard before you see the draws, and treat `:discard` as `:keep_sampling`.

## What's proved
These hold for any draws, and are about those that are kept. [The rules in detail](#the-rules-in-detail) define their terms.
- **Stopping.** You're told to stop exactly when every watched parameter's reported scores meet all the targets. So that never happens while a watched chain is unhealthy or is a copy.
- **The report.** Each chain's counts are those of a plain loop. Its health, each parameter's verdict, the copies that are named and a ranked parameter's interval all follow their rules, and so does which parameters have scores.
- **Discards.** An advised discard drops at least one more draw, and at most half of those kept. If you ask again with it, and the same draws and targets, every watched parameter has healthy chains, no copies, and scores that meet both agreement targets. That's checked on every call, before the discard is advised.
- **Ready parameters.** If you give no block size and are advised a discard, and then also watch parameters that are ready both with and without it, you're still advised it, or a smaller one.
- **Blocks.** An advised discard is the one that you'd get without a block size, rounded up to a multiple of it. One that needs no rounding is always still advised. The block size changes nothing else in a report, and never whether you're told to stop.
- **Ranks.** Each rank starts from exact counts of the smaller and the larger draws. If you replace ranked parameters' finite draws, discarded ones included, with other finite ones that have the same order and ties, every score and verdict is the same to the last bit, and so is the advice.
- **Failures.** `diagnose` fails exactly when its rule says, and its `Problem` has the right name, chain and lengths. No call panics, and every loop ends.
- **Sums.** The sums behind the means, the variances and the *lagged products* (of draws that are a given distance, or *lag*, apart) take each term exactly once, as plain_sums.stet spells out. That leaves out the products that come from a Fourier transform, which are those for long lags, or all of them past about 131,000 kept draws a chain. There it's only proved that each piece is loaded with the right draws, and that none is lost or doubled.

The proofs say nothing of time or of running out of memory, and they trust Stet's compiler and libraries. The rules that compare two calls are in proved.stet, and those that compare which discard is advised suppose that there's enough memory to try any.

## What's only tested
- That the means, variances and scores are the right numbers, and that discarded draws don't affect them. That covers the Fourier transform, the centers and units of the sums, and the steps from ranks to scores. They're compared with plain versions to ten digits, from the smallest floats to the largest, and with theory on up to a million draws a chain. Scores by ranks also match a separate program's to nine digits on four million draws.
- That a pair of correlations that's exactly 0 ends a size's sum, in any units. That's tried on 400,000 draws a chain by ranks, and on 800,000 draws a chain or 50,000 chains by moments. slow/zero_pairs.sh, which is run by hand, makes those last two ten times as large.
- That a discard is advised when it would help, and seldom otherwise, which one is chosen, and that only ready parameters are excused from the gain. The advice is compared with a plain version's.
- That a rounded discard is only withheld if it isn't safe, and that giving no block size is the same as giving 1.
- The words of a `Problem`'s message.

## The rules in detail
NOTES.md has a few more, for odd cases.

### Calls
`diagnose(parameters, targets, discard, block_size)` leaves out the first `discard` draws of every chain, and returns a `Report`. Only the first argument is needed. It fails with a `Problem` if no parameter is watched, if one has no chains, or if the chains aren't all of one length. `summarize(chain)` describes one chain by itself.

A `Parameter` borrows its draws. `Parameter(name, chains)` takes a list for each chain, and `Parameter { name, chains: draws.chunks(length).list() }` takes one flat buffer. With `is_watched: false`, it's reported but doesn't affect the advice, which suits one that's constant by design.

`Targets` has the fields `max_rhat`, `max_spread_ratio` and `min_effective_size`. A bad argument panics in your own code, before the call. That's a target that's NaN, a `max_rhat`, `max_spread_ratio` or `block_size` below 1, or a negative `min_effective_size` or `discard`.

The proof that nothing panics stays in this project, so that your release needn't repeat it. `stet add` therefore counts some guards and loops as unproved, and your own `must not panic` won't accept a call of `diagnose`.

### The report
A diagnosis has `scores` exactly when all its chains are healthy and no two are copies. Their `rhat` is the split R-hat. Their `effective_size` comes from Geyer's initial monotone sequence, which adds up the draws' correlations in pairs of lags. A pair of 1e-9 or less counts as 0, to allow for rounding, and ends the sum.

Each of its `chains` has counts of `draws`, `repeats` (draws that equal the one just before) and `nonfinite` values, and each half's `mean` and `variance`. Its `health` is the first that applies of `:nonfinite`, `:too_short`, `:frozen` and `:healthy`.

### How a discard is chosen
Up to half of the kept draws may be discarded at a time. Without them, every watched parameter has to be healthy, have no copies and meet both agreement targets. It also has to gain, by being worth a quarter more than the smallest watched size was before. One that's ready both with and without the discard is excused from that, though its size before still counts. No gain is needed if a watched parameter had no scores, or missed the spread target.

If your sampler saves its draws in blocks, give their size as `block_size`. The discard is chosen in the same way, and is then rounded up to whole blocks, counting from each chain's very first draw. So with `block_size: 64`, the example's advice is `discard(256)`. The `discard` that you pass in is used as given, and neither it nor the chains' length has to be whole blocks.

**If the rounded total isn't safe, the advice is to keep sampling.** That's when it would drop more than half of the kept draws, or leave a watched parameter unhealthy, copied or over an agreement target. So 500 of 1,000 draws isn't rounded up to 512. The gain isn't judged again.

### Scoring by ranks
Write `Parameter("sigma", chains, scoring: :ranks)` for a parameter that's skewed or has heavy tails, such as a scale or a rate, or whose interval you'll publish. Any parameter can be ranked, watched or not, and one run may mix both ways.

The kept draws in all the halves, S in all, are pooled and ranked from 1. Equal draws share the average of their ranks, and 0.0 equals -0.0. A rank r's *normal score* is the standard normal quantile of (r − 3/8) / (S + 1/4).

| Field of the diagnosis | By ranks |
|-|-|
| `scores.spread_ratio`, `scores.effective_size` | These are those of the normal scores. |
| `scores.rhat` | This is the larger of the normal scores' R-hat and the *folded* one, which catches a chain that's too narrow or wide. That ranks each rank's distance from (S + 1) / 2, and uses those normal scores. It's left out if the distances are all equal, and is infinite if they differ, but not within any half. |
| `interval` | With k as S / 20 rounded up, `low` is the kth smallest pooled draw, `high` is the kth largest, and `median` is the (S / 2)th smallest. |
| `scores.tail_size` | This says how well the interval's ends are known. It's the smaller effective size of two indicators, for being at or below `low`, and at or above `high`. One that's all 1s is left out. |

A diagnosis has an interval and a tail size exactly when it has scores by ranks. Both sizes have to meet the size target, and a discard's gain is judged by the smaller. Each discard that's tried ranks afresh the draws that it would keep. Counts, health, copies and the halves' means and variances still describe the draws themselves.

Ranks have limits too:
- They don't vouch for the mean. A parameter can be ready although its mean is poorly known, or doesn't exist.
- A few wild early draws may pass, since a draw that's far out ranks like one that's only just the largest.
- This folds the ranks, and Stan folds the draws around their median, so R-hat can differ from Stan's.

### Frozen chains
A *stay* is a whole run of equal draws in a row, perhaps of just one. A finite chain of four or more draws is frozen if some stay, wherever it lies, is either:
- as long as a half, or
- at least a tenth of the chain's draws, and also at least 30 times as long as its average stay. That spares an indicator that seldom changes.

Shorter stays are missed, and a parameter that by design alternates between zero and continuous values may be called frozen. A discard changes the average stay, so it may clear a borderline frozen chain, and be advised, although the stay remains.

### Copied chains
Chains that share a seed are often equal, or soon merge, and then seem to be worth more than they are. Two chains of one parameter are *copies* if the second halves of their kept draws are equal, draw for draw, where 0.0 equals -0.0. Inexact copies are missed, and very short discrete chains may match by chance.

Only a parameter whose chains are all healthy is called `:copied`, watched or not. Its diagnosis's `copies` then numbers two chains from 0: `later` is the first that copies an earlier one, and `earlier` is that one. While a watched parameter is copied, the advice is to keep sampling.

### Speed
By moments, vector code usually reads the draws from memory once, and the work is spread over the cores. It takes a few MB for each core, and about 500 bytes for each chain. Chains that never meet take n log n time, and about four to seven times one chain's memory for each parameter that's being worked on. A parameter is read again if it has a nonfinite draw, if a half ends about six standard deviations or more from its mean, or sometimes if it has over 30,000 chains.

**Ranks take roughly 100 times as long as moments,** and about 50 bytes for each draw of each parameter that's being worked on. Very many short chains cost more: 500,000 chains of 8 draws take up to 9 s, against 1.2 s by moments.

A run that can't stop tries up to five discards, and then any rounded one. Each costs about another diagnosis, though by moments most are rejected for less.

| Chains and draws | By moments, mixing well | By moments, never meeting | By ranks, able to stop | By ranks, trying five discards |
|-|-|-|-|-|
| 4 x 1,000 | 3.4 µs | 15 µs | 0.4 ms | 2.3 ms |
| 4 x 1,000, for 1,000 parameters | 1.2 ms | 1.2 ms, if just one is apart | | |
| 4 x 1,000,000 | 1.6 ms | 32 ms | 0.5 s | 2.2 s, or 3.6 s on one core |

The times by moments are from bench/main.stet, on four x86-64 cores with AVX-512, and are about twice as long with only AVX2. Those by ranks are from bench/ranks.stet, on a machine that's about half as fast. bench/load.stet times two whole samplers.

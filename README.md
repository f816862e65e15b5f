# chaincheck
A Stet package that compares several sampling (MCMC) chains, and says whether they agree, how many independent draws they're worth, and whether to stop, discard more of the beginning or keep sampling.

Add it to a program with `stet add PATH/TO/chaincheck stats/chaincheck`.

```stet
import random
import stats/chaincheck { Parameter, diagnose }

fn main() {
  // Four chains of 1,000 draws, which spend their first 150 in the wrong place.
  var rng = random.new(1)
  chains = List.filled_by(4, _ => List.filled_by(1000, i => rng.normal() + if i < 150 { 5.0 } else { 0.0 }))

  report = diagnose([Parameter("mu", chains)])
  Console.print("{report.advice}")  // discard(200)

  if report.advice is :discard(total) {
    again = diagnose([Parameter("mu", chains)], discard: total)
    Console.print("{again.advice}")  // stop
  }
}
```

demo/main.stet is a whole sampler that follows the advice. Build it with `stet build demo/main.stet -o tmp/demo`, and run `tmp/demo`.

## Calls
`diagnose(parameters, targets, discard)` leaves out the first `discard` draws of every chain, and returns a `Report`. It fails if no parameter is watched, if one has no chains, or if the chains aren't all of one length. `summarize(chain)` describes one chain by itself.

A `Parameter` borrows its draws. `Parameter(name, chains)` takes a list for each chain, and `Parameter { name, chains: draws.chunks(length).list() }` takes one flat buffer. With `is_watched: false`, it's reported but doesn't affect the advice, which suits one that's constant by design.

| Advice | When |
|-|-|
| `:stop` | Every watched parameter meets all three targets below. |
| `:discard(total)` | The watched chains agree without their first `total` draws, and are better for losing them. Pass `total` as `discard` from now on. |
| `:keep_sampling` | Otherwise. Look at the verdicts, since more draws won't mend a broken sampler. |

Each parameter gets a verdict (`:unhealthy`, `:disagrees`, `:needs_draws` or `:ready`), and these scores if all its chains are healthy.

| Score | Meaning | Field of `Targets`, and its default |
|-|-|-|
| `rhat` | Split R-hat, which is near 1 if the means of all the chains' halves agree | `max_rhat`, 1.01 |
| `spread_ratio` | The widest half's standard deviation over the narrowest's | `max_spread_ratio`, 2 |
| `effective_size` | How many independent draws would estimate the mean as well, by Geyer's initial monotone sequence | `min_effective_size`, 400 |

Each chain gets its counts of `draws`, `repeats` (draws that equal the one before) and `nonfinite` values, each half's `mean` and `variance`, and its `health`. That's `:nonfinite`, `:too_short` (under four draws), `:frozen` (either half never moves) or `:healthy`.

The scores compare moments and not ranks, so they need a parameter whose variance is finite. They assume that each chain has its own seed, and can't see a region that no chain has visited.

## Speed
A parameter's draws are usually read from memory once, by vector code that gets their counts, moments and first lagged products together. More lags are worked out only as far as they're needed, and long ones come from a Fourier transform in blocks that fit in a cache. Parameters are spread over the cores, and so are the blocks of long chains.

That takes a few MB for each core. The worst case, where the chains never meet and every lag is needed, takes n log n time, and allocates about four to seven times the size of one chain for each parameter that's being worked on. A parameter is read again if it has a nonfinite draw, or if a half ends about six standard deviations or more from its mean.

These times are from bench/main.stet, on four x86-64 cores with AVX-512. With only AVX2, they're about twice as long.

| Chains and draws | Mixing well | Never meeting |
|-|-|-|
| 4 x 1,000 | 3.4 µs | 15 µs |
| 4 x 1,000, for 1,000 parameters | 1.2 ms | 1.2 ms, if just one is apart |
| 4 x 1,000,000 | 1.6 ms (and 1.7 ms when mixing slowly) | 32 ms |

bench/load.stet has two samplers that ask after each of 20 batches. All the asking takes 0.4 s for 2,000 parameters that grow to 4 x 10,000 draws, and 0.55 s for 10 slow ones that grow to 4 x 2,000,000.

## What's proved
These hold for every call that returns.
- The count of draws is exact.
- A chain is called healthy exactly when it has at least four draws, moves in both halves, and is reported to have no nonfinite draws. Discarded draws don't count. Finding the nonfinite ones is only tested.
- The advice is to stop exactly when every watched parameter has scores, and those that are reported meet all three targets. It's never given while a watched chain is frozen, or is reported to have a nonfinite draw.
- An advised discard drops at least one more draw and at most half of those kept, and leaves no watched chain frozen or too short.
- `diagnose` fails only in the three cases above.

Before a discard is advised, the watched chains' health and agreement without those draws are checked, on every call.

## What's only tested
- That the counts of repeats and nonfinite values are exactly those of a plain count. So it's also only tested that a chain with a NaN or an infinity is never called healthy, and that no stop or discard leaves one in a watched chain.
- The means, variances, lagged products and scores themselves. They're compared with the plain versions in plain.tests and test/long_lags.stet to ten digits, from the smallest floats to the largest, and with theory on up to a million draws a chain.
- That a discard is advised when it would help, and seldom otherwise.
- That every call ends, and no draws cause a panic. Indexes are checked at run time. So are the targets: a NaN, a negative size or another target below 1 panics where it's written.

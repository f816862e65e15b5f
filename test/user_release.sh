#!/bin/sh
# Releases a program that uses the package, as a user would. That has proofs of its own to do if a
# `pub` function has a `proved require`, and they can fail although the package's gate passes.
set -eu

package=$PWD
folder=$(mktemp -d)
trap 'rm -rf "$folder"' EXIT

stet new "$folder/user" tool empty
cd "$folder/user"
rm -f src/main.tests
cat > src/main.stet <<'END'
import stats/chaincheck { Parameter, diagnose, summarize }

fn main() {
  chain = List.filled(100, 1.0)
  chains: List<List<F64>> = [chain]
  Console.print("{diagnose([Parameter("x", chains)]).advice} {summarize(chain).health}")
  for arg in Env.args() {
    block_size = arg.to_int() else panic("a block size is a number")
    Console.print("{diagnose([Parameter("x", chains)], block_size: block_size).advice}")
  }
}
END

stet add "$package" stats/chaincheck
stet release
test "$(out/main)" = "keep_sampling frozen"

# A block size below 1 panics in the user's code, as a bad target does.
test "$(out/main 1 | tail -n 1)" = keep_sampling
if out/main 0 2> refusal; then exit 1; fi
grep -q 'Where at src/main.stet' refusal

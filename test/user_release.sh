#!/bin/sh
# Releases a program that uses the package, as a user would. That has proofs of its own to do if a
# `pub` function has a `proved require`, and they can fail although the package's gate passes.
set -eu

package=$PWD
folder=$(mktemp -d)
trap 'rm -rf "$folder"' EXIT

stet new "$folder/user" tool empty
cd "$folder/user"
rm -f src/main.tests
cat > src/main.stet <<'END'
import stats/chaincheck { Parameter, diagnose, summarize }

fn main() {
  chain = List.filled(100, 1.0)
  Console.print("{diagnose([Parameter("x", [chain])]).advice} {summarize(chain).health}")
}
END

stet add "$package" stats/chaincheck
stet release
test "$(out/main)" = "keep_sampling frozen"

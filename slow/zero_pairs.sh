#!/bin/sh
# Runs test/zero_pairs.stet with ten times the runs, and its longest sums ten times as long. Run it
# from the project's top after changing how a sum is added up.
set -eu

stet build test/zero_pairs.stet -o tmp/zero_pairs
tmp/zero_pairs large

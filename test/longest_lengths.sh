#!/bin/sh
# Lengths at the caps, and beyond them, hold nothing up.
set -eu
. "$(dirname "$0")/helpers.sh"

# The longest chain holds up neither the time limit nor a short chain's rejection.
expect_exit 3 --states 16 --lengths 10000 --time-limit 200ms
expect_exit 3 --states 5 --lengths 2,10000 --time-limit 200ms
expect_exit 0 --states 4 --lengths 2-8 --exact --out found
expect_exit 1 --states 4 --lengths 9,100000 --entries found --check

# Nor does the widest range of lengths, and anything longer is refused at once. Each takes
# milliseconds, and gets a second of CPU time.
ulimit -t 1
for deadline in 2n-2 3n 2147483647; do
  expect_exit 3 --states 5 --lengths 2-10000 --deadline $deadline --time-limit 0s
done

expect_exit 1 --states 5 --lengths 2-10000 --deadline 9998 --time-limit 0s
grep -q '^Impossible: for n = 5001,' out

for lengths in 100000000 2-2147483647; do
  expect_exit 2 --states 5 --lengths $lengths
  grep -qw 10000 err
  expect_exit 2 --states 5 --lengths $lengths --check
  grep -qw 100000 err
done

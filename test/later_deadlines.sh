#!/bin/sh
# A request that's accepted at once by tick 2n-2 is soon accepted by a later deadline too.
set -u
. "$(dirname "$0")/helpers.sh"

# Each takes a fraction of a second, but up to minutes if only its own deadline is searched.
expect_accepted() {
  states=$1 lengths=$2 deadline=$3
  rm -f saved
  run -s $states -n $lengths -d $deadline -t 5s -o saved --pictures off
  grep -qx "Accepted: with $states states, all cells flash together by tick $deadline\." out &&
    grep -qx "# Checked with $states states, by tick $deadline, for n = $lengths\." saved ||
    fail "$*: $(head -n 1 out)"
}

expect_accepted 6 12 1000
expect_accepted 6 8-12 1000
expect_accepted 5 2-14 10n

for deadline in 2n-1 3n n+100 100 2147483647n; do
  expect_accepted 5 2-14 $deadline
  expect_accepted 6 2-17 $deadline
  expect_accepted 8 12 $deadline
  expect_accepted 16 10-12 $deadline
done

# One cell can't flash by tick 2n-2, but that needn't hold up the others.
expect_accepted 6 1,12 1000

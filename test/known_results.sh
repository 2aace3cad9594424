#!/bin/sh
# Runs the built program on results from the literature, at their full size.
set -eu
. "$(dirname "$0")/helpers.sh"

# Sanders (1994): four states can flash at tick 2n-2 for up to 8 cells, but not for up to 9.
expect_exit 0 --states 4 --lengths 2-8 --exact --out found
expect_exit 0 --states 4 --lengths 2-8 --exact --entries found --check
expect_exit 1 --states 4 --lengths 2-9 --exact --entries found --check
expect_exit 1 --states 4 --lengths 2-9 --exact
grep -q '^Impossible' out

# An earlier flash is allowed without --exact, which gains one length.
expect_exit 0 --states 4 --lengths 2-9
expect_exit 1 --states 4 --lengths 2-10

# Nobody knows whether five states are enough, so this has to run out of time.
expect_exit 3 --states 5 --lengths 2-100 --time-limit 200ms

#!/bin/sh
# Runs the built program on results from the literature, at their full size.
set -eu

expect_exit() {
  expected=$1
  shift
  code=0
  "$PROGRAM" "$@" > out 2> err || code=$?
  if [ "$code" != "$expected" ]; then
    echo "$*: expected exit code $expected, but got $code: $(cat out err)"
    exit 1
  fi
}

# Sanders (1994): four states can flash at tick 2n-2 for up to 8 cells, but not for up to 9.
expect_exit 0 --states 4 --lengths 2-8 --exact --out found
expect_exit 0 --states 4 --lengths 2-8 --exact --entries found --check
expect_exit 1 --states 4 --lengths 2-9 --exact --entries found --check
expect_exit 1 --states 4 --lengths 2-9 --exact
grep -q '^Impossible' out

# An earlier flash is allowed without --exact, which gains one length.
expect_exit 0 --states 4 --lengths 2-9
expect_exit 1 --states 4 --lengths 2-10

# The table doesn't depend on how many cores look for it.
for request in '-s 5 -n 2-14' '-s 6 -n 2-17' '-s 4 -n 2-10 -d 3n' '-s 6 -n 3,5,6,7 -d 3n'; do
  expect_exit 0 $request
  STET_CORES=1 "$PROGRAM" $request | cmp - out
done

# Nobody knows whether five states are enough, so this has to run out of time.
expect_exit 3 --states 5 --lengths 2-100 --time-limit 200ms

# The longest chain holds up neither the time limit nor a short chain's rejection.
expect_exit 3 --states 16 --lengths 10000 --time-limit 200ms
expect_exit 3 --states 5 --lengths 2,10000 --time-limit 200ms
expect_exit 1 --states 4 --lengths 9,100000 --entries found --check

# Nor does the widest range of lengths, and anything longer is refused at once. Each takes
# milliseconds, and gets a second of CPU time.
(
  ulimit -t 1
  for deadline in 2n-2 3n 2147483647; do
    expect_exit 3 --states 5 --lengths 2-10000 --deadline $deadline --time-limit 0s
  done

  expect_exit 1 --states 5 --lengths 2-10000 --deadline 9998 --time-limit 0s
  grep -q '^Impossible: for n = 5001,' out

  for lengths in 100000000 2-2147483647; do
    expect_exit 2 --states 5 --lengths $lengths
    grep -qw 10000 err
    expect_exit 2 --states 5 --lengths $lengths --check
    grep -qw 100000 err
  done
)

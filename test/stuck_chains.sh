#!/bin/sh
# The wait for a stuck chain depends on how soon its row repeats, and not on the deadline.
set -eu

# Each run gets this many seconds of CPU time.
ulimit -t 10

expect_repeat() {
  length=$1 tick=$2 first=$3 entries=$4
  shift 4
  echo "$entries" | "$PROGRAM" "$@" -e - --check --pictures off > out || test $? = 1
  reason="the row at tick $tick repeats tick $first, so no cell will ever flash"
  echo "Rejected: for n = $length, $reason." | diff - out
}

still='|G. -> G, G.. -> ., G.| -> .'
for states in 4 16; do
  expect_repeat 2 1 0 "$still" -s $states -n 2,100000 -d 2000000000
  expect_repeat 100000 1 0 "$still" -s $states -n 100000 -d 2147483647n
  expect_repeat 25000 1 0 "$still" -s $states -n 25000-100000 -d 2147483647n
done

# The touch spreads to the far end, and stays.
spreading='|G. -> G, G.. -> G, G.| -> G, |GG -> G, GG. -> G, GGG -> G, GG| -> G'
expect_repeat 30000 30000 29999 "$spreading" -s 4 -n 30000 -d 2147483647n

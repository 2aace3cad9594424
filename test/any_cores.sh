#!/bin/sh
# Neither a table nor a repair depends on how many cores look for it.
set -eu
. "$(dirname "$0")/helpers.sh"

for request in '-s 5 -n 2-14' '-s 6 -n 2-17' '-s 4 -n 2-10 -d 3n' '-s 6 -n 3,5,6,7 -d 3n'; do
  expect_exit 0 $request
  STET_CORES=1 "$PROGRAM" $request | cmp - out
done

expect_exit 0 -s 6 -n 2-14 -o saved
slipped '|G. -> *' saved > typed
expect_exit 1 -s 6 -n 2-14 -e typed --repair 2
STET_CORES=1 "$PROGRAM" -s 6 -n 2-14 -e typed --repair 2 | cmp - out

#!/bin/sh
# One length that's ruled out at once settles its list, even if the shorter ones are hard.
set -u
mazoyer=$(dirname "$0")/../examples/mazoyer.txt

failed=0
expect_line() {
  line=$1
  shift
  "$PROGRAM" "$@" > out 2> err
  grep -q "^$line" out || {
    echo "$*: $(head -n 4 out)"
    failed=1
  }
}

# The far end's entries are left for the search.
sed -E 's/, ..\| -> .//' "$mazoyer" > far
sed 's/CC\. -> C/CC. -> */' far > open
sed 's/AAC -> C/AAC -> A/' "$mazoyer" > slip

expect_line 'flash together by tick 2n-2 for n = 2-40\.' -s 7 -n 2-40 -e open -t 10s
expect_line 'flash together by tick 3n for n = 2-36\.' -s 6 -n 2-36 -d 3n -e slip -t 10s
expect_line 'Repair: changing 1 of' -s 7 -n 2-40 -e open --repair 1 -t 30s
expect_line 'Repair: changing 1 of' -s 6 -n 2-36 -d 3n -e slip --repair 1 -t 30s

exit $failed

#!/bin/sh
# The lengths in a saved table's first line are run again, up to the cap and within the time limit.
set -eu
. "$(dirname "$0")/helpers.sh"

expect_list() {
  states=$1 table=$2 earlier=$3 list=$4
  shift 4
  { echo "# Checked with $states states, by tick 2n-2, for n = $earlier."; cat "$table"; } > mine
  timeout 60 "$PROGRAM" -s "$states" -n 3 -e mine -o saved "$@" > out 2> err
  grep -qx "Checked for n = $list, and for no other length\." out
  head -n 1 saved | grep -qx "# Checked with $states states, by tick 2n-2, for n = $list\."
}

# Even a search keeps a length that only --check could take.
expect_list 6 "$mazoyer" 2-1000,100000 2-1000,100000
test ! -s err

# The longest list that counts, over a table that fails nearly everywhere.
"$PROGRAM" -s 4 -n 2-6 -o small > out
expect_list 4 small 1-100000 2-6
grep -q 'left out n = 1,7-100000 .* this table fails there' err

# Running all of these would take far longer than the limit.
for mode in '' --check; do
  expect_list 6 "$mazoyer" 2-8,50000-100000 '2-8\(,5[0-9,-]*\)\?' -t 1s $mode
  grep -q -- '-100000 .* time ran out' err
done

# The lengths that fail are named first, though time runs out on longer ones.
slipped 'GC. -> G' > typed
for earlier in 2-40000 2-20,99000-100000; do
  expect_list 6 typed $earlier 2-6 -t 1s
  test "$(wc -l < err)" = 2
  head -n 1 err | grep -q 'left out n = 7-[0-9,-]* from .* this table fails there'
  tail -n 1 err | grep -q -- "-${earlier##*-} from .* time ran out"
done

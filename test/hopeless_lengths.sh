#!/bin/sh
# One length that's ruled out at once settles its list, even if the shorter ones are hard.
set -u
. "$(dirname "$0")/helpers.sh"

# The far end's entries are left for the search.
sed -E 's/, ..\| -> .//' "$mazoyer" > far
slipped 'CC. -> *' far > open
slipped 'AAC -> A' > slip

expect_line 'flash together by tick 2n-2 for n = 2-40\.' -s 7 -n 2-40 -e open -t 10s
expect_line 'flash together by tick 3n for n = 2-36\.' -s 6 -n 2-36 -d 3n -e slip -t 10s
expect_line 'Repair: changing 1 of' -s 7 -n 2-40 -e open --repair 1 -t 100s
expect_line 'Repair: changing 1 of' -s 6 -n 2-36 -d 3n -e slip --repair 1 -t 100s

# The longest lists, and a hopeless length that's neither first nor last.
expect_line Impossible -s 7 -n 2-10000 -e open -t 10s
expect_line Impossible -s 16 -n 2-18,10000 -e open -t 10s
expect_line Impossible -s 6 -n 2-12 -d 3n -e slip -t 10s

# Each entry in turn flashes by mistake.
list_entries far > listed
tried=0
for at in $(seq "$(wc -l < listed)"); do
  sed "${at}s/.\$/*/" listed > typed
  case $((at % 4)) in
    0) request='-s 7' ;;
    1) request='-s 6 -d 3n' ;;
    2) request='-s 8 --exact' ;;
    3) request='-s 6 -d 1000' ;;
  esac

  "$PROGRAM" $request -n 31 -e typed -t 0s 2> err | grep -q '^Impossible' || continue
  tried=$((tried + 1))
  expect_line Impossible $request -n 2-40 -e typed -t 10s
done

[ $tried -ge 40 ] || fail "only $tried slips were tried"

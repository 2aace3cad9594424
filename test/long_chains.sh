#!/bin/sh
# Runs the built program on long chains, and on a table with holes in it.
set -eu
. "$(dirname "$0")/helpers.sh"

"$PROGRAM" -s 6 -n 2-300,5000 --exact -e "$mazoyer" --pictures off > out
grep -q '^Checked for n = 2-300,5000, ' out

"$PROGRAM" -s 6 -n 2-2000 --exact -e "$mazoyer" --check --pictures off > out
grep -q '^Checked for n = 2-2000, ' out

# Pictures are written in pieces, and none is lost: each has one row of flashes.
"$PROGRAM" -s 6 -n 2-200 -e "$mazoyer" --check > out
test "$(sed -n '/^tick/,$p' out | tr -cd '*' | wc -c)" -eq $((200 * 201 / 2 - 1))

# The search fills the holes, keeps the rest, and gives the same answer every time.
grep -v '^[A-C]C' "$mazoyer" > holes
"$PROGRAM" -s 6 -n 2-100 -e holes -o mended --pictures longest > first
"$PROGRAM" -s 6 -n 2-100 -e holes --pictures longest > second
cmp first second
grep -o '... -> .' holes > given
test "$(grep -cFxf given mended)" -eq "$(wc -l < given)"

# All 100 cells flash in the picture's last row, and none flashes above it.
sed -n '/^tick/,$p' first | grep -F '*' > flashes
test "$(wc -l < flashes)" -eq 1
grep -Eq '^ 198   ( \*){100}$' flashes

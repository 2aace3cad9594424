#!/bin/sh
# The time limit stops a check wherever its time goes: in many chains or a long one, in the survey
# or after it, and with either way of stepping. It doesn't stop the pictures.
set -u
. "$(dirname "$0")/helpers.sh"

# Each cell takes the sum of the three that it sees, modulo 5. That never flashes, and 100 cells
# don't repeat a row for far longer than any test could wait.
awk 'BEGIN {
  split(". G A B C |", letter, " ")
  for (l = 0; l < 6; l++) for (o = 0; o < 5; o++) for (r = 0; r < 6; r++)
    print letter[l + 1] letter[o + 1] letter[r + 1], "->", letter[(l + o + r) % 5 + 1]
}' > endless

expect_cut_short() {
  timeout 3 "$PROGRAM" "$@" --check -t 50ms -o saved > out 2>&1
  code=$?
  if [ $code != 3 ] || [ -e saved ] ||
    [ "$(cat out)" != 'Undecided: time ran out before the check was finished.' ]; then
    fail "$*: exit code $code $(head -c 100 out)"
  fi
}

for states in 6 16; do
  for lengths in 2-100000 99000-100000; do
    expect_cut_short -s $states -n $lengths -e "$mazoyer"
  done

  for lengths in 100 100-200 3000 100000 99990-100000; do
    expect_cut_short -s $states -n $lengths -d 2147483647n -e endless
  done
done

expect_cut_short -s 16 -n 100000 -e "$mazoyer"

# The pictures are held up by a reader that starts after the limit.
"$PROGRAM" -s 6 -n 2-100 -e "$mazoyer" --check > whole
"$PROGRAM" -s 6 -n 2-100 -e "$mazoyer" --check -t 2s | (sleep 2.5; cmp - whole) ||
  fail 'the pictures were cut short'

#!/bin/sh
# --out never replaces the file that the student's entries came from, however each is named.
set -eu
pair=$(dirname "$0")/../examples/pair.txt

failed=0
for mode in '' --check; do
  for entries in mine ./mine soft hard '- < mine' '- < soft' '- < hard' '/dev/stdin < mine'; do
    for out in mine "$PWD/mine" soft hard twin new; do
      rm -f mine soft hard twin new
      cp "$pair" mine
      cp "$pair" twin
      ln -s mine soft
      ln mine hard

      code=0
      eval '"$PROGRAM" -s 4 -n 2 $mode -o "$out"' "-e $entries" > out 2> err || code=$?
      case $out in
        twin | new) test "$code" = 0 && grep -q '^# Checked with 4 states' "$out" ;;
        *) test "$code" = 2 && grep -q 'would overwrite your entries' err ;;
      esac && cmp -s "$pair" mine || {
        echo "$mode -o $out -e $entries: exit code $code $(cat err)"
        failed=1
      }
    done
  done
done

exit $failed

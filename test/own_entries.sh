#!/bin/sh
# --out never replaces the file that the student's entries came from.
set -eu
pair=$(dirname "$0")/../examples/pair.txt

cp "$pair" mine
code=0
"$PROGRAM" -s 4 -n 2 -e - -o mine < mine > out 2> err || code=$?
cmp "$pair" mine
test "$code" = 2

#!/bin/sh
# --out never replaces the file that the student's entries came from, or any that the student typed,
# however each is named.
set -eu
. "$(dirname "$0")/helpers.sh"
pair=$examples/pair.txt

# Runs this line of shell, in which `lights` is a request that the pair's entries satisfy.
lights() { "$PROGRAM" -s 4 -n 2 $mode "$@"; }
try() {
  rm -f mine soft hard twin saved new
  cp "$pair" mine
  cp "$pair" twin
  { echo '# Checked with 6 states, at tick 3n, for n = 5-9.'; cat "$pair"; } > saved
  ln -s mine soft
  ln mine hard

  code=0
  eval "$1" > out 2> err || code=$?
}

is_refused() { test "$code" = 2 && test ! -s out && grep -q "would overwrite $1" err; }
foreign="a file that it didn't write"

for mode in '' --check; do
  for entries in mine ./mine soft hard '- < mine' '- < soft' '- < hard' '/dev/stdin < mine'; do
    for out in mine "$PWD/mine" soft hard twin saved new; do
      try "lights -o \"\$out\" -e $entries"
      case $out in
        saved | new) test "$code" = 0 && grep -q '^# Checked with 4 states' "$out" ;;
        twin) is_refused "$foreign" && cmp -s "$pair" twin ;;
        *) is_refused 'your entries' ;;
      esac && cmp -s "$pair" mine || fail "$mode -o $out -e $entries: exit code $code $(cat err)"
    done
  done

  # In these, it can't tell where the entries came from.
  for out in mine soft hard; do
    for line in 'lights -o $out' 'cat mine | lights -e - -o $out' 'lights -e - -o $out <> mine' \
      '{ read -r _; lights -e - -o $out; } < mine'; do
      try "$line"
      is_refused "$foreign" && cmp -s "$pair" mine ||
        fail "$mode $line, for $out: exit code $code $(cat err)"
    done
  done

  for out in mine hard; do
    try 'lights -e twin -o $out >> mine'
    is_refused "$foreign" && cmp -s "$pair" mine ||
      fail "$mode -o $out >> mine: exit code $code $(cat err)"
  done
done

# A stream is written to, even if the shell adds it to a file. A link to that file names the stream.
mode='-e twin'
ln -s /dev/stderr errors
mkfifo pipe
for line in 'lights -o /dev/stdout >> mine' 'lights -o /dev/fd/1 >> mine' \
  'lights -o /dev/stderr 2>> mine' 'lights -o errors 2>> mine' 'lights -o soft >> mine' \
  'timeout 10 cat pipe >> mine & lights -o pipe && wait' \
  'lights -o /dev/fd/3 3> new && cat new >> mine'; do
  try "$line"
  test "$code" = 0 && head -n 3 mine | cmp -s "$pair" - && grep -q '^# Checked with 4 states' mine ||
    fail "$line: exit code $code $(cat err)"
done

try 'lights -o /dev/null'
test "$code" = 0 || fail "/dev/null: exit code $code $(cat err)"

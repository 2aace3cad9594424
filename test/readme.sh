#!/bin/sh
# Each of the README's examples prints what's shown below it.
set -eu
. "$(dirname "$0")/helpers.sh"

mkdir tmp
ln -s "$PROGRAM" tmp/lights
ln -s "$examples" examples

# An example is the indented lines from a command onward. Empty lines aren't compared.
awk '/^    \$ / { is_example = 1 } /^[^ ]/ { is_example = 0 } is_example && /./' \
  "$examples/../README.md" | cut -c 5- > shown
grep -q '^\$ ' shown || fail 'no example was found'

sed -n 's/^\$ //p' shown | while read -r line; do
  printf '$ %s\n' "$line"
  sh -c "$line" 2>&1 < /dev/null | sed '/^$/d'
done | diff shown -

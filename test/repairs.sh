#!/bin/sh
# Asks the built program for repairs at their full size, and follows its advice.
set -u
. "$(dirname "$0")/helpers.sh"

# Keeps what's printed after "Impossible", within this many seconds of it.
ask() {
  seconds=$1
  shift
  "$PROGRAM" "$@" -t 60s 2> /dev/null | {
    read -r verdict
    case $verdict in Impossible*) timeout "$seconds" cat ;; *) echo "$verdict" && cat > /dev/null ;; esac
  } > advice
}

# Makes just the listed changes to this file, and searches with the result.
follow() {
  file=$1
  shift
  awk 'NR == FNR { if ($1 == "line") edits[$2 + 0] = edits[$2 + 0] " " $4 " " $8; next }
    {
      count = split(edits[FNR], words, " ")
      for (i = 1; i < count; i += 2) {
        at = index($0, words[i] " -> ")
        $0 = substr($0, 1, at + 6) words[i + 1] substr($0, at + 8)
      }
      print
    }' advice "$file" | "$PROGRAM" "$@" -e - --pictures off > /dev/null
}

# Every slip in one of Mazoyer's results. Advice takes a few hundredths of a second, though some
# changes would take seconds to rule out, and so would the entries as they stand with AAB -> G.
list_entries "$mazoyer" > whole
line=0
while read -r view _ right; do
  line=$((line + 1))
  case $view in ... | '|..' | '..|') continue ;; esac
  for wrong in . G A B C '*'; do
    [ "$wrong" != "$right" ] || continue
    sed "${line}s/.\$/$wrong/" whole > typed
    ask 2 -s 6 -n 2-20 -e typed --repair 1
    grep -q '^Accepted' advice && continue
    grep -q '^Repair: changing 1 of' advice && follow typed -s 6 -n 2-20 ||
      fail "$view -> $wrong: $(cat advice)"
  done
done < whole

# A saved table is stretched to another length, while the student's own entries stay put.
echo '|G. -> A!, G.| -> A!' | "$PROGRAM" -s 5 -n 2-7 -e - -o saved > /dev/null
ask 20 -s 5 -n 2-8 -e saved --repair 9
grep -q '^Repair' advice && ! grep -qF -e ' |G. ' -e ' G.| ' advice && follow saved -s 5 -n 2-8 ||
  fail "a saved table: $(cat advice)"

# No table has four states for 2-10, which is far quicker to show than trying nine changes.
"$PROGRAM" -s 4 -n 2-9 -o saved > /dev/null
ask 40 -s 4 -n 2-10 -e saved --repair 9
grep -q '^No repair: changing up to 9 ' advice || fail "four states: $(cat advice)"

# The verdict doesn't wait for the advice, and the time limit stops a repair of any size.
echo '|G. -> *' > typed
"$PROGRAM" -s 5 -n 2-100 -e typed --repair 1 -t 3s | timeout 2 head -n 2 > advice
grep -q '^flash together' advice || fail "the verdict: $(cat advice)"

for request in '-s 5 -n 2-100' '-s 5 -n 2-10000' '-s 16 -n 2-10000' '-s 16 -n 10000'; do
  timeout 5 "$PROGRAM" $request -e typed --repair 9 -t 1s > advice
  [ $? = 1 ] && grep -q '^Undecided: time ran out before a repair' advice ||
    fail "$request: $(cat advice)"
done

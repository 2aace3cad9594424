#!/bin/sh
# Entries that need nothing filled in get a search's verdict about as soon as a check's.
set -u
. "$(dirname "$0")/helpers.sh"

# Each takes a second or so, but minutes if the search steps every chain itself.
quickly='--pictures off -t 30s'
expect_line 'Checked for n = 2-5000,' -s 6 -n 2-5000 -e "$mazoyer" $quickly
expect_line 'Checked for n = 2-2000,' -s 16 -n 2-2000 -e "$mazoyer" $quickly
expect_line 'Checked for n = 9990-10000,' -s 16 -n 9990-10000 -e "$mazoyer" --exact $quickly

# These chains are too late from n = 4003 on.
expect_line 'Impossible: with 6 states' -s 6 -n 2-4100 -d n+4000 -e "$mazoyer" $quickly

slipped 'GC. -> G' > typed
expect_line 'line 31: change GC. -> G to B' -s 6 -n 2-5000 -e typed --repair 1 $quickly

# Reviews

## 2027-01-09, of cae57bc
I found no wrong verdict, table, picture or repair, and no panic. There are three lesser bugs.

### What I tried
- About 9,500 random requests against a model written apart from the program, with 3 to 16 states,
  up to 140 cells, odd deadlines, `--exact`, marks, repeated entries, all three line endings and a
  first line of lengths. It compared verdicts, rejections, grids, pictures, saved files and lists,
  and where a plain search could finish, "Impossible" and the size of a repair. All agreed.
- All 585 single slips in Mazoyer's table, with `-n 2-20 --repair 1`.
- Both caps, the largest deadlines, time limits from 0s up, and malformed options and first lines.
- Entries that were cut short, doubled, in UTF-16, behind a byte order mark or piped from the program
  itself. `--out` through links, to devices, to a full disk and to the entries' own file.

### Bugs, worst first
Times are on four cores. The examples use these:

    stet build -o tmp/lights
    sed 's/GC\. -> B/GC. -> G/' examples/mazoyer.txt > tmp/typed.txt

**1. A search takes minutes to accept entries that already work, and a repair is as slow.**

    tmp/lights -s 6 -n 2-5000 -e examples/mazoyer.txt --pictures off

- Right: "Accepted" within seconds. The lengths are within a search's cap, there's no entry to
  choose, and the same request with `--check` takes 0.4 s, or 2.9 s for 2-10000.
- Seen: "Accepted" after 154 s. For 2-10000 with `-t 5m`, it's "Undecided" at n = 5897. With `-s 16`,
  2-2000 is "Undecided" after 60 s.
- Likewise `-s 6 -n 2-5000 -e tmp/typed.txt --repair 1 -t 4m` ends "Undecided: time ran out before a
  repair was found or ruled out", and 2-2000 takes 13 s. The repair is the one that 2-100 gives in
  0.03 s, and README.md gives 0.03 s for one slip with no mention of lengths.

**2. `--out` can replace the file that standard input is redirected from.**

    cp examples/pair.txt tmp/mine
    tmp/lights -s 4 -n 2 -e - -o tmp/mine <> tmp/mine

- Right: exit code 2 and "--out would overwrite your entries", as with `< tmp/mine`. NOTES.md says
  that `--out` is refused if it names, "with `-e -`, the file that standard input is redirected from".
- Seen: exit code 0 with no warning. The file is replaced, and its comments are lost.
- A plain `<` does it too, once the shell has read a line, and then that line's entries are lost.
  Here the file's `|G. -> A` and `G.| -> A` become `|G. -> .` and `G.| -> G`:

      printf '|G. -> A, G.| -> A\n|AA -> *, AA| -> *\n' > tmp/mine
      { read -r first; tmp/lights -s 4 -n 2 -e - -o tmp/mine; } < tmp/mine

**3. Lengths that were run and failed are blamed on the time limit.**

    { echo '# Checked with 6 states, by tick 2n-2, for n = 2-40000.'; cat tmp/typed.txt; } |
      tmp/lights -s 6 -n 3 -e - --pictures off -t 1s

- Right: a note that the table fails from n = 7, with time blamed only for the lengths that weren't
  finished. With 2-5000 in the line, it finds within that second that all of 7-5000 fail.
- Seen: "left out n = 7-40000 from your first line, since time ran out". The list itself is right,
  but the student is led to think that the edit did no harm.

### For the owner to decide
README.md or NOTES.md names each of these gaps. I tried them, and each could hurt a user.
- **Should the table be printed and saved before its first line's lengths are run again?** Nothing
  appears until they're done, so stopping the wait loses the table that was found. Bug 3's request
  with 2-20000 and no `-t` is silent for 46 s, though `-n 3` alone takes milliseconds. A file with
  only a line for 2-100000, and `-s 6 -n 2-9`, was still silent when I stopped it at 30 s. So was
  a chaotic table with a line for 1-100 and `-d 2000000000`, at 8 s.
- **Should `--out` replace a file that it didn't write?** It can't see behind a pipe, and a filter
  there loses entries as well as the comments that README.md mentions. With Mazoyer's table in mine,
  `grep -v '^[A-C]C' mine | lights -s 6 -n 2-4 -e - -o mine` drops some for good. So does forgetting
  `-e`, which replaces the whole table. Neither gives a warning.
- **Should a search see that an exact deadline is too late?** That it ends is only tested.
  `-s 5 -n 2-8 -d 20 --exact` was still at n = 2 after 5 minutes. Yet two cells have just 16 rows
  without a flash, so they can't first flash after tick 16.
- **Should a repair be offered when the search is undecided?** With tmp/typed.txt and
  `-s 6 -n 100 --repair 1`, there was no verdict after 60 s, so no advice, while `-n 2-100` names the
  slip at once. README.md warns that a long chain with no short ones is the hardest kind.

## 2027-01-09, of c03e885
A second look at the same code, where the review above didn't go. I found no wrong answer, lost data
or panic. There are two more cases of minutes where seconds would do. I didn't retry the bugs above.

### What I tried
- Changing one of `--states`, `--deadline` and `--lengths` at a time, and comparing answers and times.
  That included Mazoyer's table with each single slip, each entry removed, and its far end left open.
- About 1,900 runs in sessions of five, with 4 to 16 states. Each took the file that its session had
  last saved, often with entries removed or marked. A separate model agreed with all 843 saved tables,
  their lists and their marks. Another 411 runs reached their limit of 200 ms or 2 s.
- Eleven requests on four cores, on one, and without AVX-512 (under valgrind). The output was the same.
- The released program's access to files, by each spelling of `-e` and `-o`, and through links.
- `--out` over entries named as /dev/stdin or /dev/fd/3, twenty runs saving one file at once, closed
  and full streams, a name that isn't UTF-8, 25 MB of entries and a first line with 50,000 spans.
- Memory on long chains. The most was 580 MB, after a minute of `-s 16 -n 2000`.

### Bugs, worst first
Times are on four cores, after `stet build -o tmp/lights`.

**1. A search gives no verdict in minutes, though the entries alone make a requested chain flash
early.** This is Mazoyer's table with one slip, and with the far end's entries left for the search:

    sed -E 's/, ..\| -> .//; s/CC\. -> C/CC. -> */' examples/mazoyer.txt > tmp/open.txt
    tmp/lights -s 7 -n 2-40 -e tmp/open.txt --repair 1 -t 4m

- Right: "Impossible" within seconds, and then a repair, since undoing the slip gives a table. No
  open entry plays a part: `-n 40 --check` says "cell 11 flashes at tick 24, before some others",
  and a search for `-n 40` says "Impossible" in 0.01 s. No table for 40 means none for 2-40.
- Seen: "Undecided: time ran out, and a table may or may not exist" after 4 minutes, at n = 19, with
  no repair. `-n 2-40 --check` doesn't show the slip either, since it stops at n = 2, which lacks an
  entry.
- A whole table with one slip does it too. With `sed 's/AAC -> C/AAC -> A/'` on Mazoyer's,
  `-s 6 -d 3n -n 2-36` is "Undecided" after 3 minutes, at n = 11. Yet `-n 11` and `-n 36` are each
  "Impossible" in 0.01 s.

**2. A generous deadline turns a search of milliseconds into one of minutes.**

    tmp/lights -s 6 -n 12 -d 1000 --pictures off

- Right: "Accepted" within seconds. With no `-d`, or with `-d 3n`, it takes 0.01 s, and a table that
  flashes by then flashes by tick 1000. A student who doesn't care about speed would ask for just this.
- Seen: "Accepted" after 139 s, and after 175 s on a second run.
- Likewise `-s 6 -n 8-12 -d 1000` takes 36 s, and `-s 5 -n 2-14 -d 10n` takes 21 s. Each takes 0.01 s
  with no `-d`. README.md warns of luck and of lone long chains, but not of this, and what it says
  of a generous deadline, for `--check`, is that it's "safe to try".

### For the owner to decide
- **Should a repair be offered when the search is undecided?** The review above asks that of a lone
  long chain, but it also happens at README.md's own 2-20, given a spare state or a later deadline.
  With `sed 's/AAA -> A/AAA -> G/'` on Mazoyer's table, `-s 7 -n 2-20 --repair 1` had no verdict after
  3 minutes. Nor had `-s 6 -n 2-20 -d 3n --repair 1`, with `sed 's/GG\. -> B/GG. -> C/'`. With six
  states and 2n-2, each slip is named within half a second. Unlike in bug 1, I don't know whether
  these have a table.

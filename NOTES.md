# Notes

## Open questions
- **Does "none early" mean before the other cells, or before the deadline?** It's taken to mean
  before the others, since the spec says "by the deadline". So a chain may flash together sooner.
  `--exact` gives the other reading. It matters: four states can do lengths 2-9 by tick 2n-2, but
  only 2-8 at tick 2n-2.
- **Does an end cell with one resting neighbor have "resting neighbors"?** It's taken to, at both
  ends, so `|..`, `..|` and `|.|` stay at rest as `...` does.
- **How many states is "tiny"?** At most 16, which is what four bits a cell can hold.
- **May the "words" that rows are packed into be vectors?** They're taken to. The search packs 16
  cells into 128 bits, and steps them all at once.
- **Should a chain that's too long for memory be refused?** It isn't, since the spec gives no limit.
  A search for 1,000,000 cells takes 400 MB with 5 states, and 2 GB with 16. One for 100,000,000
  passed 7 GB while it was still setting up, long after its time limit. A cap would end that.
- **Should `--check` stop at a row that repeats, or obey `--time-limit`?** It does neither, and draws
  a stuck chain right up to the deadline. With `-d 2000000000`, two cells take 14 s, and then their
  picture has two billion rows. The search does stop at a repeat.
- **Should `--out` refuse to replace any file that it didn't write?** It spares only the file that it
  can tell the entries came from. So `cat mine | lights -e - -o mine` replaces mine, as does
  `<> mine`. The entries are kept, but their comments are lost.

## Rules that must always hold
1. With an accepted table, every cell flashes on the same tick, by the deadline, and none flashes
   sooner, at every length that I asked for.
2. A resting cell with resting neighbors stays at rest.
3. The entries that I gave are never changed.
4. Success is claimed only for lengths that were checked.
5. I'm told that no table exists only if none does.
6. The table and the pictures that I see are the ones that were checked.

## Other rules
- The same request gives the same table on every machine, unless a time limit stops it first.
  Where many tables work, another version of the program may print another one.
- A table may use fewer states than `--states` allows.
- An option that is given twice is refused.
- A line of entries, and any comment on it, ends with LF, CR LF or a lone CR.
- An entry is refused, with its line, if it wakes a resting cell, contradicts an earlier entry, uses
  a state beyond `--states`, or has a flashing cell before its arrow. Repeating one is fine.
- `--check` doesn't guess: a table that lacks an entry that a chain needs is rejected, and `?` marks
  that cell in the picture.
- `--out` is refused if it names the `--entries` file, or with `-e -`, the file that standard input
  is redirected from. A table that can't be saved is still printed.
- Nothing flashes at tick 0, so a chain of one cell needs a later deadline than 2n-2.
- A length, and each number in a deadline, has to fit in a signed 32-bit integer. There's no
  other limit, so memory grows with the longest chain, and millions of cells can take gigabytes.
- The time limit covers the search, and not `--check`, the final check or the pictures.
- A long search reports the longest chain it has reached every 10 seconds, on standard error.

# Notes

## Open questions
None.

## Rules that must always hold
1. An accepted table's list has every length that I asked for, and is the same on the screen and in
   the saved file. That very table was checked at each length in the list: every cell flashes on the
   same tick, by the deadline, and none flashes sooner. The table and the pictures that I see are
   the ones that were checked.
2. A resting cell with resting neighbors stays at rest.
3. The entries that I gave are never changed, so a repair is only advice. It lists no firm entry,
   and if I make exactly its changes, a table with my entries works at every length that I asked
   for.
4. I'm told that no table exists, or that fewer changes or up to K aren't enough, only if that's
   true.
5. When `--check` gives a verdict, it accepts my table exactly when the table works, and says that a
   row repeats only if it does, at the two ticks that it names. A check that was cut short claims
   nothing.
6. A request gets the same verdict, exit code, table and pictures with a `# Checked with …` line as
   without it. Each length that's left out of that line is in exactly one note, and is said to fail
   only if it does.
7. `--out` never changes a non-empty ordinary file that doesn't begin with `# Checked with `.

## Other rules
Options:
- An option that is given twice is refused.
- A table may use fewer states than `--states` allows.
- Each number in a deadline has to fit in a signed 32-bit integer.
- Nothing flashes at tick 0, so a chain of one cell needs a later deadline than 2n-2.
- The time limit starts once the entries are read. It doesn't cover the pictures, or the final check
  of a table that a search or a repair finds. It does cover a search's run of entries that need
  nothing filled in.

Entries:
- An end cell with a resting neighbor stays at rest, so `|..`, `..|` and `|.|` do as `...` does.
- A line of entries, and any comment on it, ends with LF, CR LF or a lone CR.
- An entry is refused, with its line, if it wakes a resting cell, contradicts an earlier entry, uses
  a state beyond `--states`, or has a flashing cell before its arrow. So is a `!` with no entry
  before it, or a second one. Repeating an entry is fine.
- `--check` doesn't guess: a table that lacks an entry that a chain needs is rejected, and `?` marks
  that cell in the picture.

Searches and repairs:
- The same request gives the same table or repair on every machine, unless a time limit stops it
  first. Where many tables work, another version of the program may print another one.
- A long search reports the longest chain it has reached every 10 seconds, on standard error. A
  repair reports nothing until it ends.
- No repair is looked for if the search is undecided, or if it blames the deadline.
- A repair lists an entry that's typed twice on one line once for that line, at its first place.

Saved tables:
- `--out` writes `!` after an entry that keeps cells at rest only if I marked it.
- If `--out` names the file that my entries are read from, that's the reason that it's refused for,
  whatever the file begins with.
- A name in a folder that I may not look into counts as a file that can't be read.
- A symbolic link to the file that standard output or error is redirected to counts as that stream,
  as /dev/stdout does.
- The list in a `# Checked with …` line may be any that `--lengths` reads, even one that's out of
  order, and a byte order mark before the line is ignored. But `3n+0` there doesn't count for `3n`.
- Each of that line's lengths is kept or left out by itself, and the short ones are run first.

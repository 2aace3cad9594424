# Notes

## Open questions
None.

## Rules that must always hold
1. With an accepted table, every cell flashes on the same tick, by the deadline, and none flashes
   sooner, at every length that I asked for.
2. A resting cell with resting neighbors stays at rest.
3. The entries that I gave are never changed. A repair is only advice.
4. Success is claimed only for lengths that were checked, with the very table that's accepted.
5. I'm told that no table exists only if none does.
6. The table and the pictures that I see are the ones that were checked.
7. I'm told that a row repeats only if it does, at the two ticks that are named.
8. When `--check` gives a verdict, it accepts my table exactly when the table works, and a check that
   was cut short claims nothing.
9. If I make exactly the changes that a repair lists, a table with my entries works at every length
   that I asked for. None of those changes is to a firm entry.
10. I'm told that fewer changes, or up to K, aren't enough only if that's true.
11. A request gets the same verdict, exit code, table and pictures with a `# Checked with …` line as
    without it.
12. An accepted table's list has every length that I asked for, and is the same on the screen and in
    the saved file.
13. `--out` never changes a non-empty ordinary file that doesn't begin with `# Checked with `.
14. Each length that's left out of a `# Checked with …` line is in exactly one note, and is said to
    fail only if it does.

## Other rules
- "None early" means before the other cells, so a chain may flash together ahead of its deadline.
  `--exact` gives the other reading.
- An end cell with a resting neighbor stays at rest, so `|..`, `..|` and `|.|` do as `...` does.
- Sixteen states is the most, and vectors count as the "words" that rows are packed into.
- The same request gives the same table on every machine, unless a time limit stops it first.
  Where many tables work, another version of the program may print another one.
- An undecided search gets no repair.
- A table may use fewer states than `--states` allows.
- An option that is given twice is refused.
- A line of entries, and any comment on it, ends with LF, CR LF or a lone CR.
- An entry is refused, with its line, if it wakes a resting cell, contradicts an earlier entry, uses
  a state beyond `--states`, or has a flashing cell before its arrow. Repeating one is fine.
- `--check` doesn't guess: a table that lacks an entry that a chain needs is rejected, and `?` marks
  that cell in the picture.
- A saved file that I've edited can still be replaced while it begins with `# Checked with `, after
  any UTF-8 byte order mark. It's spared only if it's the `--entries` file, or with `-e -`, if a plain
  `<` gives it unread. That refusal comes first. A pipe, `<>` or a file that's partly read hides it.
- A name in a folder that I may not look into counts as a file that can't be read.
- A symbolic link to the file that standard output or error is redirected to counts as that stream,
  as /dev/stdout does.
- A table that can't be saved is still printed.
- Nothing flashes at tick 0, so a chain of one cell needs a later deadline than 2n-2.
- Each number in a deadline has to fit in a signed 32-bit integer.
- A length that's over the cap is refused before any entries are read.
- The time limit starts once the entries are read. It covers `--check`, or the search and the repair
  together, and not the final check of a table that either finds, or the pictures. It does cover a
  search's run of entries that need nothing filled in. The lengths in a `# Checked with …` line get
  the time that's left.
- A long search reports the longest chain it has reached every 10 seconds, on standard error. A
  repair reports nothing until it ends.
- A `!` with no entry before it, or a second one, is refused with its line.
- `--out` writes `!` after an entry that keeps cells at rest only if I marked it.
- The same request gives the same repair on every machine, unless a time limit stops it first.
- A repair is given only once every smaller one is ruled out. If time runs out before then, it's
  "Undecided".
- An entry that's typed twice on one line is listed once for that line, at its first place.
- If the search blames the deadline, no repair is looked for, since no entries could meet it.
- The list in a `# Checked with …` line may be any that `--lengths` reads, even one that's out of
  order. The rest has to be just as `--out` writes it, so `3n+0` doesn't count for `3n`.
- A byte order mark before that line is ignored.
- Each of that line's lengths is kept or left out by itself, and the short ones are run first.

# How the program fits together
This page is for its programmers. Every file that it names is in src/.

## From a request to a verdict
main.stet reads the options (options.stet), has a bad `--out` refused (out_file.stet) and reads the
entries (entries.stet). It then starts one of the two jobs in jobs.stet.

    check    checker    wave      survey, and then each doubt alone

    search   solver     hunt      sweep, scouts
                        trial     a check's waves
                        hurried   another hunt
                        probes    a sweep for each length, and at last a trial

             repair     pass      glances, and then the solver

verdicts.stet words a job's verdict, and drawing.stet draws it. advice.stet words a repair, and
progress_notes.stet says that a long search is still going. An accepted table gains the lengths in
its file's first line (heading.stet, earlier_lengths.stet), and out_file.stet saves it. One
`TimeLimit` (time_limit.stet) covers the whole job.

## What the words mean
A `Rule` (rules.stet) is a table of entries, and a `Puzzle` (puzzle.stet) is the lengths and the
deadline. chain.stet defines what a chain does, and solution.stet what it is for a table to work. A
`Solution` is a table with a puzzle that it's proved to work for, and nothing else can be accepted.

### Running a table
| Word | File | What it is |
|-|-|-|
| check | checker.stet | It runs a table at every length, a wave at a time, and stops at the first flaw. |
| widening | widening.stet | It runs an accepted table at more lengths, a wave at a time, and keeps those that work. |
| wave | waves.stet | It's some lengths of a similar size. They're surveyed, and each doubt is then run alone. |
| survey | survey.stet | It runs many chains at once, sharing the cells that they have in common. A length that it doesn't see work is a *doubt*. |
| ending | endings.stet | It's how one chain's run ends: in a flash, a missing entry, a repeated row or the deadline. |

These and the pictures step their rows with a `WideTable` (wide.stet), 64 cells at a time.

### Looking for a table
A `Search` (search.stet) steps the chains shortest first, and chooses an entry when a cell first
needs it. Each cell carries the choices in its past (choice_set.stet). So a failure jumps straight
back to the latest choice behind it, and resumes from that choice's row. It packs 16 cells to a word
(packed.stet), looks them up in a `CodeTable` (codes.stet) and tries states in an `Order`
(order.stet). The sweep, the scouts and a glance are three ways to use it.

| Word | File | What it is |
|-|-|-|
| solver | solver.stet | It runs the others until one has an `Answer` (answer.stet), and checks any table that they find. |
| round | turns.stet | It's one time through the solver's loop. That file says who runs in which round. |
| hunt | hunt.stet | It's a sweep and scouts that take turns at one puzzle. |
| sweep | sweep.stet | It's four searches that cover every table between them, so it can say that none exists. |
| scout | scouts.stet | It makes short *trips* from promising partial tables, or *leads* (leads.stet, lookahead.stet). Scouts usually find a table first, but can't rule any out. |
| hurried hunt | solver.stet | It hunts the same request by tick 2n-2, if the deadline is later and needn't be exact. |
| trial | trial.stet | It checks the given entries by themselves, which settles a request if they need nothing filled in. |
| probe | probes.stet | It's a short sweep of one length alone, since one hopeless length settles its list. The longest goes first, and then the rest from the shortest up. |
| repair | repair.stet | It tries one change, then two, and so on, each to one of a few *suspects* that can't all stay. |
| glance | repair.stet | It's one very short search. A repair uses glances to find its suspects, and to drop most changes without the solver. |

All work is shared out by counting steps and rounds, and never by the clock. So a request gets the
same table on every machine, and a change to any of those counts may change which one it gets.

## Proofs and tests
proofs/ has the files that only proofs use. signals.stet there says how fast news can travel, and
reasons.stet what blame means. Each of the others is named for the file whose lemmas it holds.

Some code says the same thing twice on purpose. The spec functions, such as `state_at` and
`view_at`, and the slow models (`chain.run`, `plain_check`, model.tests and the plain pictures in
drawing.tests) have to stay apart from the code that they check. The caps' numbers are spelled out
in their claims for the same reason.

A file's tests are beside it. They share tables, slips and clocks from helpers.tests, and run the
whole command by `with_tool` in main.tests. The scripts in the project's test/ folder run the built
program at full size, and share helpers.sh.

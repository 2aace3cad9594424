# Notes

## Open questions
- **Does "none early" mean before the other cells, or before the deadline?** It's taken to mean
  before the others, since the spec says "by the deadline". So a chain may flash together sooner.
- **Does an end cell with one resting neighbor have "resting neighbors"?** It's taken to, at both
  ends, so `|..`, `..|` and `|.|` stay at rest as `...` does.

## Rules that must always hold
1. With an accepted table, every cell flashes on the same tick, by the deadline, and none flashes
   sooner, at every length that I asked for.
2. A resting cell with resting neighbors stays at rest.
3. The entries that I gave are never changed.
4. Success is claimed only for lengths that were checked.
5. I'm told that no table exists only if none does.
6. The table and the pictures that I see are the ones that were checked.

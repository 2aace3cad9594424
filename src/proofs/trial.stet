// Why open entries can't mend a chain that never needed them.
part of trial

// A chain that goes wrong with no entry missing does so whatever the other entries are.
proof fn flaw_rules_out_all(given: Rule, puzzle: Puzzle, flaw: Flaw) {
  require flaw.is_in(given, puzzle), flaw.run.ending is not :missing(_)
  claim is_impossible(given, puzzle)

  prove every rule: Rule {
    if rule.keeps(given) { not works_at(rule, puzzle, flaw.length) }
  } by {
    prove every tick in 1..=puzzle.deadline.tick(flaw.length) {
      if flashes_together(rule, flaw.length, tick) { flashes_together(given, flaw.length, tick) }
    } by {
      flashes_without_help(rule, given, flaw, puzzle.deadline.tick(flaw.length), tick)
    }
  }
}

proof fn flashes_without_help(rule: Rule, given: Rule, flaw: Flaw, deadline: Int, flash_tick: Int) {
  require rule.keeps(given), flaw.run.is_of(given, flaw.length, deadline)
  require flaw.run.ending is not :missing(_)
  require 1 <= flash_tick <= deadline, flashes_together(rule, flaw.length, flash_tick)
  claim flashes_together(given, flaw.length, flash_tick)

  Flaw { length, run } = flaw
  prove every tick in 0..=flash_tick {
    every cell in 1..=length {
      if tick <= run.tick or run.ending is :repeats(_) {
        state_at(rule, length, tick, cell) == state_at(given, length, tick, cell)
      }
    }
  } by {
    if run.ending is :repeats(first) { signals.waits_forever(given, length, first, run.tick, tick) }
    keeps_cell(rule, given, length, tick, cell)  // So the added entries play no part.
  }
}

// A cell that needed no missing entry is the same with more entries.
proof fn keeps_cell(rule: Rule, given: Rule, length: Int, tick: Int, cell: Int) {
  require rule.keeps(given), 0 <= tick, state_at(given, length, tick, cell) != blank
  decreases tick
  claim state_at(rule, length, tick, cell) == state_at(given, length, tick, cell)

  if tick > 0 and 1 <= cell <= length {
    keeps_cell(rule, given, length, tick - 1, cell - 1)
    keeps_cell(rule, given, length, tick - 1, cell)
    keeps_cell(rule, given, length, tick - 1, cell + 1)
  }
}

// Runs a table at many lengths quickly, to find the few that need a run of their own.
//
// A cell can't tell how long its chain is until word comes back from the far end. So chains run in
// batches, and each steps only the cells that may differ from those of the batch's longest.
import cores
import ./chain { flashes_together, has_waited, is_waiting_at, state_at }
import ./proofs/signals
import ./puzzle { Length, Puzzle }
import ./rules { Rule, flash, wall }
import ./solution { works_at }
import ./time_limit { TimeLimit }
import ./wide { Chain, WideTable, block_size }

const batch_size = 12

// A chain that takes longer is left in doubt, so that it can't hold up a shorter one's failure.
pub const max_ticks_per_cell = 8

// A batch looks for a repeated row this often, which costs next to nothing.
const ticks_per_look = 64

// Returns those of these lengths that it didn't see work, as when time runs out. Both lists are in
// rising order.
pub fn doubtful(
  table: WideTable,
  puzzle: Puzzle,
  lengths: [Length],
  limit: TimeLimit,
) -> List<Length> {
  claim sorts_out(table.rule, puzzle, lengths, result)

  cores
    .map(lengths.chunks(batch_size).list(), batch => run_batch(table, puzzle, batch, limit))
    .flatten()
}

spec fn sorts_out(rule: Rule, puzzle: Puzzle, lengths: [Length], doubts: [Length]) -> Bool {
  (every length in lengths { doubts.has(length) or works_at(rule, puzzle, length) })
    and every length in doubts { lengths.has(length) }
}

type Runner {
  chain: Chain,
  deadline: Int,
  shared: Size,  // it doesn't step this many of its first cells, which are the longest chain's
  outcome: Outcome = :running,
}

type Outcome = running | works | doubtful

// Its outcome is right, and while it runs, so are the cells that it steps.
spec fn Runner.is_right(self, rule: Rule, puzzle: Puzzle, tick: Int) -> Bool {
  @deadline == puzzle.deadline.tick(@chain.length) and match @outcome {
    :works => works_at(rule, puzzle, @chain.length)
    :doubtful => true
    :running => @chain.shows(rule, tick, @shared + 1) and has_waited(rule, @chain.length, tick)
  }
}

// It shares only cells that word of its far end hasn't reached, with a chain that's still running.
spec fn Runner.may_share(self, longest: Runner, tick: Int) -> Bool {
  @outcome is not :running
    or @shared == 0
    or (longest.outcome is :running
      and @chain.length < longest.chain.length
      and @shared == shared_at(@chain.length, tick))
}

spec fn shared_at(length: Int, tick: Int) -> Int {
  unaware = 2 * length - 2 - tick
  if tick == 0 or unaware >= length { length } else { max(unaware, 0) / block_size * block_size }
}

proof fn shared_cells_match(rule: Rule, length: Int, longest: Int, tick: Int) {
  require 1 <= length <= longest, 0 <= tick
  claim every cell in 1..=shared_at(length, tick) {
    state_at(rule, length, tick, cell) == state_at(rule, longest, tick, cell)
  } by {
    signals.same_until_echo(rule, length, longest, tick, cell)
  }
}

simd fn run_batch(
  table: WideTable,
  puzzle: Puzzle,
  lengths: [Length],
  limit: TimeLimit,
) -> List<Length> {
  claim sorts_out(table.rule, puzzle, lengths, result)

  last = lengths.size - 1
  var runners = lengths.map(length => Runner {
    chain: Chain.new(length),
    deadline: puzzle.deadline.tick(length),
    shared: if length < lengths[last] { length } else { 0 },
  })

  var landmark: Chain? = none
  for tick in 1..max_ticks_per_cell * lengths[last] + 1 {
    invariant every at, runner in runners {
      runner.chain.length == lengths[at]
        and runner.is_right(table.rule, puzzle, tick - 1)
        and runner.may_share(runners[last], tick - 1)
    }

    if limit.stops(tick) { break }
    if not step_all(edit runners[..last], edit runners[last], table, tick, puzzle) { break }
    if tick % ticks_per_look == 0 and is_stuck(runners, tick / ticks_per_look, edit landmark) {
      break
    }
  }

  runners.filter_map(runner => if runner.outcome is :works { none } else { runner.chain.length })
}

// Watches the shortest running chain that has all its own cells. The landmark moves up whenever the
// number of looks has doubled, so a loop of any length is noticed.
fn is_stuck(runners: [Runner], look: Int, edit landmark: Chain?) -> Bool {
  watched = runners.first_where(runner => runner.outcome is :running and runner.shared == 0)
    else return false
  if landmark == watched.chain { return true }
  if look.is_power_of_two() { landmark = watched.chain }
  false
}

// Returns whether any is still running.
inline fn step_all(
  edit shorter: [Runner],
  edit longest: Runner,
  table: WideTable,
  tick: Int,
  puzzle: Puzzle,
) -> Bool {
  proved require tick >= 1,
    longest.is_right(table.rule, puzzle, tick - 1),
    longest.may_share(longest, tick - 1)
  proved require every runner in shorter {
    runner.is_right(table.rule, puzzle, tick - 1) and runner.may_share(longest, tick - 1)
  }

  claim longest.chain.length == old longest.chain.length
  claim longest.is_right(table.rule, puzzle, tick) and longest.may_share(longest, tick)
  claim every at, runner in shorter {
    runner.chain.length == (old shorter)[at].chain.length
      and runner.is_right(table.rule, puzzle, tick)
      and runner.may_share(longest, tick)
  }

  for at, edit runner in shorter {
    invariant every i in 0..at {
      shorter[i].chain.length == (old shorter)[i].chain.length
        and shorter[i].is_ready(table.rule, puzzle, tick)
        and shorter[i].may_share(longest, tick)
    }

    runner.catch_up(longest, table.rule, puzzle, tick)
  }

  spec (ready, leader) = (shorter, longest)

  var has_longest_ended = false
  if longest.outcome is :running {
    has_longest_ended = longest.chain.step(table, 0, tick) or tick >= longest.deadline
    if has_longest_ended { longest.judge(table.rule, puzzle, tick) }
  }

  var is_any_running = longest.outcome is :running
  for at, edit runner in shorter {
    invariant every i in at..shorter.size { shorter[i] == ready[i] }

    // Those before this one have reached the tick.
    invariant every i in 0..at {
      shorter[i].chain.length == ready[i].chain.length
        and shorter[i].is_right(table.rule, puzzle, tick)
        and shorter[i].may_share(longest, tick)
    }

    if runner.outcome is not :running { continue }
    runner.follow(longest.chain, has_longest_ended, table, puzzle, tick)
    is_any_running |= runner.outcome is :running
  }

  is_any_running
}

// It has all the cells that its step to this tick reads.
spec fn Runner.is_ready(self, rule: Rule, puzzle: Puzzle, tick: Int) -> Bool {
  @is_right(rule, puzzle, tick - 1)
    and (@outcome is not :running
      or @shared == @chain.length
      or @chain.shows(rule, tick - 1, @shared))
}

// Stops sharing the cells that word of its far end reaches at this tick.
inline fn Runner.catch_up(
  edit self,
  longest: Runner,
  rule: ProofOnly<Rule>,
  puzzle: Puzzle,
  tick: Int,
) {
  proved require tick >= 1,
    longest.is_right(rule, puzzle, tick - 1),
    longest.may_share(longest, tick - 1)
  proved require @is_right(rule, puzzle, tick - 1), @may_share(longest, tick - 1)
  claim @chain.length == old @chain.length
  claim @is_ready(rule, puzzle, tick) and @may_share(longest, tick)

  // That word sets out at tick n - 1, and moves a cell a tick.
  unaware = 2 * @chain.length - 2 - tick
  if @shared > 0 and unaware < @chain.length {
    proof if @outcome is :running {
      shared_cells_match(rule, @chain.length, longest.chain.length, tick - 1)
    }

    @share_only(max(unaware, 0) / block_size * block_size, longest.chain)
  }
}

// Steps to the tick that the longest chain has just reached.
inline fn Runner.follow(
  edit self,
  longest: Chain,
  has_longest_ended: Bool,
  table: WideTable,
  puzzle: Puzzle,
  tick: Int,
) {
  proved require tick >= 1, @outcome is :running, @is_ready(table.rule, puzzle, tick)
  proved require if @shared > 0 {
    @chain.length < longest.length
      and @shared == shared_at(@chain.length, tick)
      and longest.shows(table.rule, tick, 1)
      and (has_longest_ended or is_waiting_at(table.rule, longest.length, tick))
  }

  claim @chain.length == old @chain.length and @is_right(table.rule, puzzle, tick)
  claim @shared == 0 or (@shared == old @shared and not has_longest_ended)

  proof if @shared > 0 {
    shared_cells_match(table.rule, @chain.length, longest.length, tick)
  }

  has_stopped = @shared < @chain.length and @chain.step(table, @shared, tick)
  if has_stopped or has_longest_ended or tick >= @deadline {
    if @shared > 0 { @share_only(0, longest) }
    @judge(table.rule, puzzle, tick)
  }
}

// Copies the cells that it stops sharing, and their neighbor on the left.
inline fn Runner.share_only(edit self, shared: Size, longest: Chain) {
  claim @shared == shared and @chain.length == old @chain.length
  claim every cell in 1..=@chain.length {
    @chain.state(cell)
      == if shared <= cell <= old @shared { longest.state(cell) } else { (old @chain).state(cell) }
  }

  for cell in max(shared - 1, 0)..@shared { @chain.cells()[cell] = longest.cells()[cell] }
  @shared = shared
}

fn Runner.judge(edit self, rule: ProofOnly<Rule>, puzzle: Puzzle, tick: Int) {
  proved require tick >= 1, @outcome is :running, @deadline == puzzle.deadline.tick(@chain.length)
  proved require @chain.shows(rule, tick, 1), has_waited(rule, @chain.length, tick - 1)
  claim @is_right(rule, puzzle, tick)

  cells = @chain.cells()
  is_on_time = if puzzle.is_exact { tick == @deadline } else { tick <= @deadline }
  if is_on_time and cells.all(state => state == flash) {
    @outcome = :works
  } else if tick >= @deadline or cells.any(state => state > wall) {
    @outcome = :doubtful
  }
}

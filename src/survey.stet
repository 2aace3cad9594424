// Runs a table at many lengths quickly, to find the few that need the plain check.
//
// A cell can't tell how long its chain is until word comes back from the far end. So chains run in
// batches, and each steps only the cells that may differ from those of the batch's longest.
import parallel
import ./puzzle { Length, Puzzle }
import ./rules { flash, wall }
import ./wide { Chain, Table, block_size }

const batch_size = 12

// A chain that takes longer is left in doubt, so that it can't hold up a shorter one's failure.
const max_ticks_per_cell = 8

// Returns those of these lengths that it didn't see work. Both lists are in rising order.
pub fn doubtful(table: Table, puzzle: Puzzle, lengths: [Length]) -> List<Length> {
  parallel
    .map(lengths.chunks(batch_size).list(), batch => run_batch(table, puzzle, batch))
    .flatten()
}

type Runner {
  chain: Chain,
  deadline: Int,
  shared: Size,  // it doesn't step this many of its first cells, which are the longest chain's
  outcome: Outcome = :running,
}

type Outcome = running | works | doubtful

simd fn run_batch(table: Table, puzzle: Puzzle, lengths: [Length]) -> List<Length> {
  last = lengths.size - 1
  var runners = lengths.map(length => Runner {
    chain: Chain.new(length),
    deadline: puzzle.deadline.tick(length),
    shared: if length < lengths[last] { length } else { 0 },
  })

  for tick in 1..=max_ticks_per_cell * lengths[last] {
    if not step_all(edit runners[..last], edit runners[last], table, tick, puzzle.is_exact) {
      break
    }
  }

  runners.filter_map(runner => if runner.outcome is :works { none } else { runner.chain.length })
}

// Returns whether any is still running.
inline fn step_all(
  edit shorter: [Runner],
  edit longest: Runner,
  table: Table,
  tick: Int,
  is_exact: Bool,
) -> Bool {
  for edit runner in shorter {
    // Word of the far end sets out at tick n - 1, and moves a cell a tick.
    unaware = 2 * runner.chain.length - 2 - tick
    if runner.shared > 0 and unaware < runner.chain.length {
      runner.share_only(max(unaware, 0) / block_size * block_size, longest.chain)
    }
  }

  var has_longest_ended = false
  if longest.outcome is :running {
    has_longest_ended = longest.chain.step(table, 0, tick) or tick >= longest.deadline
    if has_longest_ended { longest.judge(tick, is_exact) }
  }

  var is_any_running = longest.outcome is :running
  for edit runner in shorter {
    if runner.outcome is not :running { continue }
    has_stopped =
      runner.shared < runner.chain.length and runner.chain.step(table, runner.shared, tick)
    if has_stopped or has_longest_ended or tick >= runner.deadline {
      if runner.shared > 0 { runner.share_only(0, longest.chain) }
      runner.judge(tick, is_exact)
    }

    is_any_running |= runner.outcome is :running
  }

  is_any_running
}

// Copies the cells that it stops sharing, and their neighbor on the left.
inline fn Runner.share_only(edit self, shared: Size, longest: Chain) {
  for cell in max(shared - 1, 0)..@shared { @chain.cells()[cell] = longest.cells()[cell] }
  @shared = shared
}

fn Runner.judge(edit self, tick: Int, is_exact: Bool) {
  cells = @chain.cells()
  is_on_time = if is_exact { tick == @deadline } else { tick <= @deadline }
  if is_on_time and cells.all(state => state == flash) {
    @outcome = :works
  } else if tick >= @deadline or cells.any(state => state > wall) {
    @outcome = :doubtful
  }
}

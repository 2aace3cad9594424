// Takes a list of lengths a wave at a time, for a check or a widening.
//
// A wave's lengths are of a similar size, so a long chain can't hold up a short one's verdict. They
// are surveyed together, and only those that are left in doubt need to be run alone.
import ./endings
import ./puzzle { Length, Lengths, Puzzle }
import ./solution { Flaw, check_run, works_at }
import ./survey
import ./time_limit { OutOfTime, TimeLimit }
import ./wide { WideTable }

// No length in a wave is more than this many times its first.
const max_ratio = 4

// A wave is full once it has this many lengths, or this many cells in all.
pub data WaveSize { lengths: Int = Int.max_value(), cells: Int = Int.max_value() }

pub data Wave {
  lengths: List<Length>,
  doubts: List<Length>,  // those that the survey didn't see work
  next: Length?,         // where the next wave starts
}

pub spec fn is_before(length: Int, next: Length?) -> Bool {
  if next is some(first) { length < first } else { true }
}

// These are the list's lengths from `first` until `next`, in rising order.
spec fn covers(lengths: [Length], list: Lengths, first: Length, next: Length?) -> Bool {
  is_before(first - 1, next)
    and (every length: Length {
      lengths.has(length) == (list.has(length) and first <= length and is_before(length, next))
    })
    and every j in 0..lengths.size {
      every i in 0..j { lengths[i] < lengths[j] }
    }
}

// Gathers the wave that starts at this length of the list, and surveys it.
pub fn survey_from(
  first: Length,
  list: Lengths,
  size: WaveSize,
  table: WideTable,
  puzzle: Puzzle,
  limit: TimeLimit,
) -> Wave {
  proved require list.has(first)
  claim if result.next is some(next) { list.has(next) }
  claim every length in result.doubts { list.has(length) }
  claim every length in result.lengths {
    result.doubts.has(length) or works_at(table.rule, puzzle, length)
  }

  // It skips none, and repeats none.
  claim covers(result.lengths, list, first, result.next)

  var next: Length? = first, lengths = List<Length>(), cells = 0
  while next is some(length) and length <= max_ratio * first {
    if lengths.size >= size.lengths or cells >= size.cells { break }
    lengths.push(length)
    cells += length
    next = list.after(length)
  }

  Wave { doubts: survey.doubtful(table, puzzle, lengths, limit), lengths, next }
}

// Fails with the chain's flaw, if it has one. Returns false if it needs more ticks than these.
pub fn run_alone(
  table: WideTable,
  puzzle: Puzzle,
  length: Length,
  limit: TimeLimit,
  max_ticks: Int = Int.max_value(),
) -> Bool {
  claim if succeeds and result { works_at(table.rule, puzzle, length) }
  claim if succeeds and not result { max_ticks < puzzle.deadline.tick(length) }
  claim if fails OutOfTime(_) { limit.has_run_out() }
  claim if fails Flaw(flaw) {
    not works_at(table.rule, puzzle, length)
      and if puzzle.lengths.has(length) { flaw.is_in(table.rule, puzzle) }
  }

  deadline = puzzle.deadline.tick(length)
  run = endings.find(table, length, min(deadline, max_ticks), limit)
  if run.ending is :late and max_ticks < deadline { return false }
  check_run(table.rule, puzzle, length, run)
  true
}

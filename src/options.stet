// The command line's options, and the caps on its lengths.
import cli
import ./puzzle { Deadline, Lengths }
import ./rules { StateCount }

// The longest chain that each job takes.
const search_cap = 10_000
pub const check_cap = 100_000

// Searches for a rule that makes a chain of cells flash together after one end is touched.
pub data Options {
  states: StateCount,  // how many states a cell has, counting rest, touched and flash
  lengths: Text,  // the chain lengths, such as 2-8,12
  deadline: Deadline = puzzle.minimal_time,  // the last tick for a chain of n cells to flash
  exact: Bool,  // flash on the deadline, and not sooner
  entries: cli.FileOrDash?,  // your own entries, such as |G. -> A
  check: Bool,  // run your entries as they are, with no search
  repair: ChangeCount?,  // if your entries rule out every table, say how to change up to K of them
  // give up the search, the repair or the check after this long, such as 30s
  time_limit: Duration?,
  out: cli.File?,               // save an accepted table, as entries
  pictures: Pictures = :every,  // which lengths to draw
}
  where repair is none or entries is not none, "--repair needs --entries",
    repair is none or not check, "--repair can't be used with --check"

pub type ChangeCount = Int where 1 <= it <= 9

pub type Pictures = every | longest | off

Options is cli.Cli {
  states as "-s --states N",
  lengths as "-n --lengths LIST",
  deadline as "-d --deadline TICK",
  entries as "-e --entries FILE",
  repair as "--repair K",
  time_limit as "-t --time-limit TIME",
  out as "-o --out FILE",
  pictures as "--pictures"
}

pub fn read_lengths(options: Options) -> Lengths {
  claim succeeds
    == (Lengths.read(options.lengths) is some(typed)
      and has_none_over(typed, if options.check { 100_000 } else { 10_000 }))
  claim if succeeds { Lengths.read(options.lengths) == result }

  (job, cap): (LogLine, Int) = if options.check {
    ("--check", check_cap)
  } else {
    ("a search", search_cap)
  }

  if Lengths.read(options.lengths) is some(lengths) and lengths.longest() <= cap { return lengths }

  // This looks at the text, since a number may be too large even to read as a length.
  numbers = options.lengths.split_in(ascii_set(",-"))
  if numbers.any(digits => digits.parse_size_clamped() is some(number) and number > cap) {
    fail cli.invalid("lights", "{job} takes chains of at most {cap} cells")
  }

  fail cli.invalid("lights", "--lengths must be lengths such as 2-8,12")
}

pub spec fn has_none_over(lengths: Lengths, cap: Int) -> Bool {
  every span in lengths.spans { span.last <= cap }
}

// The tables, puzzles and clocks that several files' tests share.
import random
import tasks
import ./entries
import ./puzzle { Deadline, Lengths, Puzzle }
import ./rules { Rule, Symbol }
import ./time_limit { TimeLimit }

pub const mazoyer: Str = embed "../examples/mazoyer.txt"

// Each makes a chain of two cells flash at tick 2, the first with three states and the second with
// four.
pub const pair_only = "|G. -> G, G.| -> G, |GG -> *, GG| -> *"
pub const pair_through_a = "|G. -> A, G.| -> A\n|AA -> *, AA| -> *\n"

// A lone cell counts through 11 states, and flashes at tick 9.
pub const counter =
  "|G| -> A, |A| -> B, |B| -> C, |C| -> D, |D| -> E, |E| -> H, |H| -> I, |I| -> J, |J| -> *"

pub const two_slips = """
  # Four states, for up to six cells.
  ..G -> A, ..A -> G, G.. -> A, G.| -> G, A.. -> G, A.| -> A, |.G -> *, |.A -> .
  .G. -> ., .GG -> *, .G| -> *, GG. -> G, GGG -> *, GG| -> *
  AGG -> G, AGA -> G, AG| -> G, |G. -> .

  .A. -> ., .AG -> G, .AA -> ., .A| -> G, GA| -> *, AA. -> G, AAG -> A, AAA -> A

  """

pub fn one_slip() -> Text { slipped(".G. -> A", two_slips) }

pub fn mazoyer_rule(states: Int = 6) -> Rule { entries.parse(mazoyer, states).rule }

// Returns the table with this entry, such as `GC. -> G`, typed in place of its own for that view.
pub fn slipped(entry: Str, table: Str = mazoyer) -> Text {
  table.replace(entry_for(entry[..3], table), entry)
}

// Returns Mazoyer's table with no entry for this view.
pub fn lacking(view: Str) -> Text { mazoyer.replace(entry_for(view, mazoyer), "") }

fn entry_for(view: Str, table: Str) -> Text {
  at = table.find_bytes("{view} -> ") else panic("the table has that entry")
  table[at..][.."|G. -> A".size]
}

pub fn puzzle_of(lengths: Str, deadline: Str = "2n-2") -> Puzzle {
  Puzzle {
    lengths: Lengths.read(lengths) else panic("bad lengths"),
    deadline: Deadline.read(deadline) else panic("bad deadline"),
  }
}

// Fills in about this percentage of the entries. Few of them flash, or most runs would be short.
pub fn random_rule(edit rng: random.Rng, states: Int, percent: Int) -> Rule {
  var rule = Rule.new(states)
  for view in rule.views() {
    if view.is_quiet() or rng.below(100) >= percent { continue }
    rule.choose(view, if rng.below(6) == 0 { rules.flash } else { Symbol(rng.below(states - 1)) })
  }

  rule
}

// Has the clock's next readings be this long after now.
pub fn stub_clock(readings: [Duration]) {
  now = Clock.monotonic()
  for elapsed in readings { Clock.monotonic.answer_next(now + elapsed) }
}

// Has a limit of 1s run out after this many readings of the clock, and the one that starts it.
pub fn run_out_after(readings: Int) {
  stub_clock(List.filled(1 + readings, 0s))
  _ = tasks.sleep(1s)
}

pub fn limit_of_readings(readings: Int) -> TimeLimit {
  run_out_after(readings)
  TimeLimit { end: Clock.monotonic() + 1s }
}

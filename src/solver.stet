// Runs the search, and accepts what it finds only after checking it at every length.
import ./codes
import ./puzzle { Length, Puzzle }
import ./reasons { is_impossible }
import ./rules { Rule }
import ./scouts { Scouts }
import ./search { Pick, Sweep }
import ./signals
import ./solution { Solution, solves }
import ./time_limit { TimeLimit }
import ./trial { Trial }

// Rounds are counted in steps and not in time, so every machine finds the same table.
const first_round_steps = 1 << 9
const max_round_steps = 1 << 14

// With few open entries the sweep usually answers first, and otherwise the scouts do. The other one
// runs in one round of every few, until the favorite has had a fair chance, and then in all.
const underdog_interval = 16
const favored_rounds = 4000

pub type Answer =
  | solved(Solution)
  | impossible
  | rushed(Length)  // it's impossible, because this length's deadline is too soon for any table

// It's a table that works and keeps the given entries, or says truly that there's none.
pub spec fn Answer.is_right(self, given: Rule, puzzle: Puzzle) -> Bool {
  match self {
    :solved(found) => found.puzzle == puzzle and found.rule.keeps(given)
    :impossible => is_impossible(given, puzzle)
    :rushed(_) => every rule: Rule { not solves(rule, puzzle) }
  }
}

// The search was stopped with no answer. This is the longest chain that it had started.
pub data Stopped { furthest: Length }

// Between rounds, it calls `keeps_going` with the longest chain that it has started. Only that can
// stop it, and the limit just cuts a long round short.
pub fn solve(
  given: Rule,
  puzzle: Puzzle,
  keeps_going: fn(Length) -> Bool,
  limit: TimeLimit = time_limit.unlimited,
) -> Answer {
  claim before solution.check_within(_, asked, _) { asked == puzzle }
  claim if succeeds and result is :solved(found) {
    found.puzzle == puzzle and found.rule.keeps(given)
  }

  // It says that no table exists only if none does, with these states and entries.
  claim if succeeds and result is :impossible {
    every rule: Rule { not (rule.keeps(given) and solves(rule, puzzle)) }
  }

  // A deadline is called too soon only if no table meets it, with any number of states.
  claim if succeeds and result is :rushed(_) {
    every rule: Rule { not solves(rule, puzzle) }
  }

  if puzzle.rushed_length() is some(length) {
    prove every rule: Rule { not solves(rule, puzzle) } by {
      signals.rushed_is_impossible(rule, puzzle, length)
    }

    return :rushed(length)
  }

  // Every cell carries a bit for each open entry, so the narrowest set that holds them is fastest.
  // A scout makes only a few choices on each trip, so its sets are narrower.
  open_count = given.views().count(view => given.next(view) == rules.blank)
  match open_count.ceil_div(64) {
    0..=1 => solve_with<1, 1>(given, puzzle, keeps_going, limit)
    2 => solve_with<2, 1>(given, puzzle, keeps_going, limit)
    3 => solve_with<3, 2>(given, puzzle, keeps_going, limit)
    4 => solve_with<4, 2>(given, puzzle, keeps_going, limit)
    5..=8 => solve_with<8, 4>(given, puzzle, keeps_going, limit)
    9..=16 => solve_with<16, 4>(given, puzzle, keeps_going, limit)
    else => solve_with<64, 16>(given, puzzle, keeps_going, limit)
  }
}

// The scouts are likelier to find a table, but only the sweep can rule them all out.
fn solve_with<w, scout_w>(
  given: Rule,
  puzzle: Puzzle,
  keeps_going: fn(Length) -> Bool,
  limit: TimeLimit,
) -> Answer {
  claim if succeeds { result.is_right(given, puzzle) }
  claim before solution.check_within(_, asked, _) { asked == puzzle }

  var sweep = Sweep.new<w>(given, puzzle), team = Scouts.new<scout_w>(given, puzzle)
  var trial = Trial.new(given, puzzle), steps = first_round_steps, round = 0
  loop {
    invariant sweep.is_searching() and sweep.given == given and sweep.puzzle == puzzle
    invariant trial.check.rule == given and trial.check.puzzle == puzzle

    is_shared = round % underdog_interval == 0 or round >= favored_rounds
    favors_sweep = w == 1 or team.is_idle()
    if favors_sweep or is_shared {
      match sweep.run(steps) {
        :searching => {}
        :found(picks) => return :solved(completed(given, picks, puzzle))
        :exhausted => return :impossible
      }
    }

    if (is_shared or not favors_sweep) and team.run(steps) is some(picks) {
      return :solved(completed(given, picks, puzzle))
    }

    if not sweep.has_chosen() and trial.run(round, limit) is some(answer) { return answer }
    furthest = max(max(sweep.furthest(), team.furthest()), trial.check.next else 1)
    if not keeps_going(furthest) { fail Stopped { furthest } }
    steps = min(2 * steps, max_round_steps)
    round += 1
  }
}

// Adds the entries that a search picked, and checks the table at every length.
fn completed(given: Rule, picks: [Pick], puzzle: Puzzle) -> Solution {
  claim result.puzzle == puzzle and result.rule.keeps(given)

  var rule = copy given
  for pick in picks {
    invariant rule.keeps(given)

    rule.choose(codes.view_of(pick.entry, given.states), pick.state) catch refusal {
      panic("the search broke a rule: {refusal.message}")
    }
  }

  solution.check(rule, puzzle) catch flaw {
    panic("the search's table fails for n = {flaw.length}")
  }
}

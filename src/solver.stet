// Runs the search, and accepts what it finds only after checking it at every length.
import ./answer { Answer }
import ./checker
import ./codes
import ./hunt { Hunt }
import ./probes { Probes }
import ./proofs/signals
import ./puzzle { Length, Puzzle }
import ./rules { Rule }
import ./search { Pick }
import ./solution { Solution, solves }
import ./time_limit { TimeLimit }
import ./trial { Trial }
import ./turns { Turn }

// The search was stopped with no answer. This is the longest chain that it had started.
pub data Stopped { furthest: Length }

// It always runs one round. After each that gives no answer, it calls `after_round` with the
// longest chain that it has started, and stops if its time or its rounds have run out.
pub fn solve(
  given: Rule,
  puzzle: Puzzle,
  limit: TimeLimit = time_limit.unlimited,
  max_rounds: Int? = none,
  after_round: fn(Length) = do_nothing,
) -> Answer {
  claim if fails { max_rounds is not none or limit.has_run_out() }
  claim before checker.check_within(_, asked, _) { asked == puzzle }
  claim if succeeds and result is :solved(found) {
    found.puzzle == puzzle and found.rule.keeps(given)
  }

  // It says that no table exists only if none does, with these states and entries.
  claim if succeeds and result is :impossible {
    every rule: Rule { not (rule.keeps(given) and solves(rule, puzzle)) }
  }

  // A deadline is called too soon only if no table meets it, with any number of states.
  claim if succeeds and result is :rushed(_) {
    every rule: Rule { not solves(rule, puzzle) }
  }

  if puzzle.rushed_length() is some(length) {
    prove every rule: Rule { not solves(rule, puzzle) } by {
      signals.rushed_is_impossible(rule, puzzle, length)
    }

    return :rushed(length)
  }

  // Every cell carries a bit for each open entry, so the narrowest set that holds them is fastest.
  // A scout makes only a few choices on each trip, so its sets are narrower.
  open_count = given.views().count(view => given.next(view) == rules.blank)
  match open_count.ceil_div(64) {
    0..=1 => solve_with<1, 1>(given, puzzle, limit, max_rounds, after_round)
    2 => solve_with<2, 1>(given, puzzle, limit, max_rounds, after_round)
    3 => solve_with<3, 2>(given, puzzle, limit, max_rounds, after_round)
    4 => solve_with<4, 2>(given, puzzle, limit, max_rounds, after_round)
    5..=8 => solve_with<8, 4>(given, puzzle, limit, max_rounds, after_round)
    9..=16 => solve_with<16, 4>(given, puzzle, limit, max_rounds, after_round)
    else => solve_with<64, 16>(given, puzzle, limit, max_rounds, after_round)
  }
}

pub fn do_nothing(_furthest: Length) {}

fn solve_with<w, scout_w>(
  given: Rule,
  puzzle: Puzzle,
  limit: TimeLimit,
  max_rounds: Int?,
  after_round: fn(Length),
) -> Answer {
  claim if fails { max_rounds is not none or limit.has_run_out() }
  claim if succeeds { result.is_right(given, puzzle) }
  claim before checker.check_within(_, asked, _) { asked == puzzle }

  var own = Hunt.new<w, scout_w>(given, puzzle), trial = Trial.new(given, puzzle)
  var probes = Probes.new<w>(given, puzzle)

  // A late deadline lets a search wander, so the same request by the minimal time is hunted too.
  var hurried = puzzle.hurried().map(sooner => Hunt.new<w, scout_w>(given, sooner))
  loop {
    invariant own.is_after(given, puzzle)
    invariant if hurried is some(hunt) { hunt.sweep.is_searching() }

    round = own.round
    match own.run() {
      :searching => {}
      :found(picks) => return :solved(completed(given, picks, puzzle))
      :exhausted => return :impossible
    }

    if not own.sweep.has_chosen() and trial.run(round, limit) is some(answer) { return answer }

    if edit hurried is some(hunt) and Turn.hurried.comes_in(round) {
      match hunt.run() {
        :searching => {}
        :found(picks) => return :solved(completed(given, picks, puzzle))
        :exhausted => hurried = none  // A slower table may still exist.
      }
    }

    if Turn.probes.comes_in(round) and probes.run(limit) { return :impossible }

    furthest = max(own.furthest(), trial.check.next else 1)
    is_last = (max_rounds is some(most) and own.round >= most) or limit.is_reached()
    after_round(furthest)
    if is_last { fail Stopped { furthest } }
  }
}

// Adds the entries that a search picked, and checks the table at every length.
fn completed(given: Rule, picks: [Pick], puzzle: Puzzle) -> Solution {
  claim result.puzzle == puzzle and result.rule.keeps(given)

  var rule = copy given
  for pick in picks {
    rule.choose(codes.view_of(pick.entry, given.states), pick.state) catch refusal {
      panic("the search broke a rule: {refusal.message}")
    }
  }

  checker.check(rule, puzzle) catch flaw { panic("the search's table fails for n = {flaw.length}") }
}

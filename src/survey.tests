import random
import ./chain
import ./entries
import ./helpers { lacking, mazoyer_rule, puzzle_of, slipped }
import ./rules { Rule, Symbol }

// None of these deadlines is so late that a chain is left in doubt for being slow.
fn expect_plain_verdicts(rule: Rule, puzzle: Puzzle, lengths: [Length]) {
  failing = lengths.filter(length => {
    deadline = puzzle.deadline.tick(length)
    run = chain.run(rule, length, deadline)
    run.ending is not :together or (puzzle.is_exact and run.tick < deadline)
  })

  expect doubtful(WideTable.new(rule), puzzle, lengths, time_limit.unlimited) == failing
}

test "Mazoyer's table gets the plain verdicts, across the edges of blocks" {
  puzzle = Puzzle {
    ..puzzle_of("1-130", each("2n-2", "2n-3", "126", "0")),
    is_exact: each(false, true),
  }

  lengths: List<Length> = [1, 2, 3, 4, 5, 33, 63, 64, 65, 66, 128, 129, 130]
  expect_plain_verdicts(mazoyer_rule(each(6, 7)), puzzle, lengths)
}

test "a table with a changed entry gets the plain verdicts" (seed: u64) {
  var rng = random.new(seed)
  (states, whole) = (rng.between(6, 7), mazoyer_rule())
  views = whole.views().filter(view => whole.next(view) != rules.blank and not view.is_quiet())
  changed = views[rng.below(views.size)].letters()
  table = if rng.chance(0.8) {
    slipped(
      "{changed} -> {rules.letter(if rng.chance(0.3) { flash } else { Symbol(rng.below(5)) })}"
    )
  } else {
    lacking(changed)
  }

  lengths = rng.sample(List.filled_by(80, at => Length(at + 1)), 5).sorted()
  expect_plain_verdicts(entries.parse(table, states).rule, puzzle_of("1-80", "2n"), lengths)
}

test "short chains get the plain verdicts when a longer one ends first" {
  for seed in 0..1000 {
    var rng = random.new(seed), rule = Rule.new(3)
    for view in rule.views() {
      if not view.is_quiet() {
        rule.choose(view, [rules.rest, rules.touched, flash][rng.below(3)])
      }
    }

    expect_plain_verdicts(rule, puzzle_of("1-6", ["2n-2", "3n", "4"][seed % 3]), [1, 2, 3, 4, 5, 6])
  }
}

test "a loop is noticed in the shortest chain that's running, and not before it has gone round" {
  period = each(1, 2, 3, 7)
  var runners = [1, 2, 3].map(length => Runner { chain: Chain.new(length), deadline: 9, shared: 0 })
  runners[0].outcome = :works
  var landmark: Chain? = none, look = 0
  loop {
    look += 1
    runners[1].chain.cells()[0] = u8(look % period)
    if is_stuck(runners, look, edit landmark) { break }
    expect look < 3 * period
  }

  expect look > period
}

import random
import ./checker { check, flaw_in }
import ./entries
import ./helpers { counter, limit_of_readings, mazoyer_rule, pair_only, puzzle_of, slipped }
import ./solution { plain_check }

fn widened_list(
  rule: Rule,
  puzzle: Puzzle,
  more: Str,
  limit: TimeLimit = time_limit.unlimited,
) -> Text {
  "{widen(check(rule, puzzle), puzzle_of(more).lengths, limit).solution.puzzle.lengths}"
}

test "a solution gains just the lengths that its table works at" {
  rule = mazoyer_rule()
  expect widened_list(rule, puzzle_of("9-12,20"), "2-8") == "2-12,20"
  expect widened_list(rule, puzzle_of("9-12"), "10-11") == "9-12"
  expect widened_list(rule, puzzle_of("300"), "1-250") == "2-250,300"
  expect widened_list(rule, puzzle_of("5", "20"), "1-30") == "2-11"
  expect widened_list(rule, Puzzle { ..puzzle_of("11", "20"), is_exact: true }, "1-30") == "11"
}

test "a chain that's too slow for the survey is still gained" {
  rule = entries.parse("{counter}, {pair_only}", 11).rule
  expect widened_list(rule, puzzle_of("2", "9"), "1") == "1-2"
  expect widened_list(rule, puzzle_of("2", "8"), "1") == "2"
}

// Mazoyer's table with one entry changed often fails at some lengths and works at longer ones.
test "it gains the lengths that the plain check accepts" (seed: u64, is_exact: Bool) {
  var rng = random.new(seed)
  table = entries.format(mazoyer_rule())
  lines = table.lines()
  slip = "{lines[rng.below(lines.size)][..7]}{rules.letters[rng.below(5)..][..1]}"
  rule = entries.parse(slipped(slip, table), 6).rule catch _ { return }
  deadline = ["2n-2", "3n", "n+9"][rng.below(3)]
  working = List.filled_by(16, n => "{n + 1}").filter(length => {
    flaw_in(rule, Puzzle { ..puzzle_of(length, deadline), is_exact }, plain_check) is none
  })

  asked = rng.choice(working) else return
  expect widened_list(rule, Puzzle { ..puzzle_of(asked, deadline), is_exact }, "1-16")
    == "{puzzle_of(working.join(",")).lengths}"
}

test "when time runs out, it keeps the lengths that were seen to work, and no others" {
  (rule, puzzle) = (mazoyer_rule(), puzzle_of("2"))
  checked = check(rule, puzzle)

  // The clock is read before each wave, and then at ticks 1 and 65. The waves are 1-4, 5 and 40.
  (in_time, list) =
    each((0, "2"), (1, "2"), (2, "2-4"), (3, "2-4"), (4, "2-5"), (6, "2-5"), (7, "2-5,40"))
  limit = limit_of_readings(in_time)
  expect "{widen(checked, puzzle_of("1-5,40").lengths, limit).solution.puzzle.lengths}" == list
}

import server/scenarios { CommandResult, read_file, run_command }
import ./helpers { puzzle_of, stub_clock }
import ./main { rejection, with_tool }
import ./rules { Rule }

test "a search completes the entries, or says that nothing can" with scenarios {
  with_tool(() => {
    found = run_command("-s 4 -n 2-4 -e pair")
    expect found.exit_code == 0 and found.stdout.contains("Checked for n = 2-4, and for no other")
    expect run_command("-s 3 -n 2-6") == CommandResult {
      exit_code: 1,
      stdout: "Impossible: with 3 states, no table makes all cells\nflash together by tick 2n-2 for n = 2-6.\n",
    }

    expect run_command("-s 4 -n 2-3 -e -", input: "|G. -> *").stdout.contains("keeps your entries")
  })
}

test "a deadline that no signal could meet is refused at once" with scenarios {
  with_tool(() => {
    expect run_command("-s 6 -n 2-30 -d 25") == CommandResult {
      exit_code: 1,
      stdout: "Impossible: for n = 14, the deadline is tick 25, but with these\nlengths no table can flash there before tick 26.\n",
    }
  })
}

test "with --exact, a flash ahead of the deadline doesn't count" with scenarios {
  with_tool(() => {
    expect run_command("-s 3 -n 2 -d 3 -e pair --check").exit_code == 0
    expect run_command("-s 3 -n 2 -d 3 -e pair --check --exact --pictures off")
      == rejection("for n = 2, all cells flash at tick 2, ahead of the deadline.")

    found = run_command("-s 4 -n 3 -d 5 --exact").stdout
    expect found.contains("together at tick 5.") and found.ends_with("   5    * * *\n")
  })
}

test "running out of time is neither success nor proof that there's no table" with scenarios {
  with_tool(() => {
    stopped = run_command("-s 5 -n 2-100 -t 0s")
    expect stopped.exit_code == 3 and stopped.stdout.starts_with("Undecided: time ran out")
  })
}

const cut_short = "Undecided: time ran out before the check was finished.\n"

test "a check that runs out of time claims nothing, and saves nothing" with scenarios {
  request = each("-s 6 -n 2-40 -e mazoyer", "-s 3 -n 2-3 -e pair")
  with_tool(() => {
    expect run_command("{request} --check -t 0s -o found")
      == CommandResult { exit_code: 3, stdout: cut_short }
    expect read_file("found") is none
  })
}

test "a verdict that's reached in time is as it would be with no limit" with scenarios {
  request = each("-s 6 -n 2-40 -e mazoyer", "-s 3 -n 2-3 -e pair")
  with_tool(() => {
    expect run_command("{request} --check -t 1s") == run_command("{request} --check")
  })
}

// Returns how many notes a search makes if its rounds end at these seconds, and it then stops.
fn note_count(seconds: [Int]) -> Int {
  // After each round, the clock is read for the limit and for the notes.
  stub_clock([0s] + seconds.flat_map(second => List.filled(2, Duration.from_seconds(second))))
  puzzle = puzzle_of("2-100")
  options = Options {
    states: 5,
    lengths: "{puzzle.lengths}",
    exact: false,
    entries: none,
    check: false,
    repair: none,
    time_limit: Duration.from_seconds(seconds[seconds.size - 1]),
    out: none,
  }

  expect search(Entries { rule: Rule.new(5) }, puzzle, options) == undecided
  Log.line.calls.size
}

test "a search that was suspended makes one note, and not all that it missed" {
  expect note_count([3600, 3601, 3602]) == 1
}

test "notes come ten seconds apart, however long the first round took" {
  (first, later) = (each(10, 11, 19, 20, 45, 3600), each(0, 9, 10, 20))
  expect note_count(List.filled_by(later + 1, second => first + second)) == 1 + later / 10
}

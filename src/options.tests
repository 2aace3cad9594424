import server/scenarios { CommandResult, read_file, run_command }
import ./main { refusal, rejection, with_tool }

const too_long_to_search = "a search takes chains of at most 10000 cells"
const too_long_to_check = "--check takes chains of at most 100000 cells"

test "a length over the cap is bad input, whatever its verdict would have been" with scenarios {
  with_tool(() => {
    expect run_command("-s 5 -n 2-8,10001 -t 0s") == refusal(too_long_to_search)
    expect run_command("-s 5 -n 2-10001 -d 1") == refusal(too_long_to_search)
    expect run_command("-s 4 -n 2,100001 -d 1 -e pair --check -o found")
      == refusal(too_long_to_check)
    expect read_file("found") is none
  })
}

test "a length that's too large to store is told the cap too" with scenarios {
  lengths = each("2147483648", "2-99999999999", "99999999999999999999999,2")
  with_tool(() => {
    expect run_command("-s 5 -n {lengths}") == refusal(too_long_to_search)
    expect run_command("-s 5 -n {lengths} --check") == refusal(too_long_to_check)
  })
}

test "a list that's malformed isn't blamed on the cap" with scenarios {
  with_tool(() => {
    expect run_command("-s 5 -n 9-2") == refusal("--lengths must be lengths such as 2-8,12")
  })
}

test "a length at the cap gets its verdict" with scenarios {
  with_tool(() => {
    expect run_command("-s 3 -n 2-10000") == CommandResult {
      exit_code: 1,
      stdout: "Impossible: with 3 states, no table makes all cells\nflash together by tick 2n-2 for n = 2-10000.\n",
    }

    expect run_command("-s 3 -n 2,100000 -e pair --check --pictures off")
      == rejection("for n = 100000, the entry G.. is missing at tick 1.")
  })
}

test "an option that's given twice is refused, and not cut down to its last value" with scenarios {
  (arguments, name) = each(
    ("-s 6 -n 2 -e pair -e mazoyer", "--entries"),
    ("-s 3 -n 3-9 --lengths 2", "--lengths"),
    ("-s 3 -n 2 -d 0 -d 9", "--deadline"),
  )

  with_tool(() => {
    expect run_command(arguments)
      == CommandResult { exit_code: 2, stderr: "lights: {name} was given twice (see --help)\n" }
  })
}

test "--repair needs entries, a search and a number from 1 to 9" with scenarios {
  with_tool(() => {
    expect run_command("-s 4 -n 2 --repair 1") == refusal("--repair needs --entries")
    expect run_command("-s 4 -n 2 -e pair --check --repair 1")
      == refusal("--repair can't be used with --check")
    for count in ["0", "10", "-1", "two", ""] {
      refused = run_command("-s 4 -n 2 -e pair --repair {count}")
      expect refused.exit_code == 2 and refused.stdout == ""
    }
  })
}

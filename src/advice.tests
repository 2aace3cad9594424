import server/scenarios { CommandResult, read_file, run_command }
import ./helpers { one_slip, pair_through_a, slipped, stub_clock, two_slips }
import ./main { with_tool }

fn advice(states: Int, timing: Str, lengths: Str, lines: [Str]) -> CommandResult {
  verdict = "Impossible: with {states} states, no table that keeps your entries makes all cells"
  CommandResult {
    exit_code: 1,
    stdout: "{verdict}\nflash together {timing} tick 2n-2 for n = {lengths}.\n\n{lines.join("\n")}\n",
  }
}

test "a slip in Mazoyer's table is named, and nothing is saved" with scenarios {
  with_tool(() => {
    expect run_command("-s 6 -n 2-20 -e - --repair 2 -o found", input: slipped("GC. -> G"))
      == advice(6, "by", "2-20", [
        "Repair: changing 1 of your entries is enough, and fewer isn't.",
        "line 31: change GC. -> G to B",
      ])
    expect read_file("found") is none
  })
}

test "an entry that's typed again is one change, listed for each of its lines" with scenarios {
  with_tool(() => {
    typed = two_slips + ".G.->.  # typed again\n"
    expect run_command("-s 4 -n 2-6 -e - --repair 3", input: typed) == advice(4, "by", "2-6", [
      "Repair: changing 2 of your entries is enough, and fewer isn't.",
      "line 3: change .G. -> . to A",
      "line 6: change GA| -> * to G",
      "line 7: change .G. -> . to A",
    ])
    expect run_command("-s 4 -n 2-6 -e - --repair 1", input: typed)
      == advice(4, "by", "2-6", ["No repair: changing up to 1 of your entries isn't enough."])
  })
}

test "changes are in the file's order, and once for each line" with scenarios {
  with_tool(() => {
    typed = "GA| -> *, .G. -> ., GA|->*\r\r\n.G. -> ., GA| -> *\n" + two_slips
    expect run_command("-s 4 -n 2-6 -e - --repair 2", input: typed) == advice(4, "by", "2-6", [
      "Repair: changing 2 of your entries is enough, and fewer isn't.",
      "line 1: change GA| -> * to G",
      "line 1: change .G. -> . to A",
      "line 3: change .G. -> . to A",
      "line 3: change GA| -> * to G",
      "line 6: change .G. -> . to A",
      "line 9: change GA| -> * to G",
    ])
  })
}

test "marking the entry that was suggested gets different advice" with scenarios {
  with_tool(() => {
    typed = one_slip() + "GA| -> * !  # set by the course\n"
    expect run_command("-s 4 -n 2-6 -e - --repair 2", input: typed) == advice(4, "by", "2-6", [
      "Repair: changing 2 of your entries is enough, and fewer isn't.",
      "line 6: change AA. -> G to A",
      "line 6: change AAA -> A to G",
    ])
  })
}

test "a repair has to meet --exact too" with scenarios {
  with_tool(() => {
    expect run_command("-s 4 -n 2-6 --exact -e - --repair 3", input: one_slip())
      == advice(4, "at", "2-6", ["No repair: changing up to 3 of your entries isn't enough."])
  })
}

test "a repair that runs out of time leaves the verdict as it was" with scenarios {
  with_tool(() => {
    expect run_command("-s 5 -n 2-100 -e - --repair 1 -t 0s", input: "|G. -> *\n")
      == advice(5, "by", "2-100", [
        "Undecided: time ran out before a repair was found or ruled out.",
      ])
  })
}

test "the repair gets only the time that the search has left" with scenarios {
  (elapsed, outcome) = each((9s, "\nRepair:"), (10s, "\nUndecided:"))
  with_tool(() => {
    stub_clock([0s, elapsed])
    advised = run_command("-s 4 -n 2-3 -e - --repair 1 -t 10s", input: "|G. -> *")
    expect advised.exit_code == 1 and advised.stdout.contains(outcome)
  })
}

test "--repair makes no difference unless the entries are to blame" with scenarios {
  request = each("-s 4 -n 2", "-s 4 -n 2-30 -d 25", "-s 5 -n 2-100 -t 0s")
  with_tool(() => {
    typed = "|G. -> A!, G.| -> A\n|AA -> *, AA| -> *!\n"
    expect run_command("{request} -e - --repair 1", input: typed)
      == run_command("{request} -e -", input: typed)
  })
}

test "a deadline that's too soon gets no repair" with scenarios {
  with_tool(() => {
    expect run_command("-s 5 -n 3,9,20 -d n+4 -e - --repair 1", input: pair_through_a)
      == CommandResult {
        exit_code: 1,
        stdout: """
          Impossible: for n = 9, the deadline is tick 13, but with these
          lengths no table can flash there before tick 16.

          """,
      }
  })
}

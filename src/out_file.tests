import server/scenarios {
  CommandResult, check_all_or_nothing, read_file, read_file_bytes, run_command, start_command,
  write_file,
}
import ./helpers { mazoyer, pair_only }
import ./main { refusal, with_tool }

test "a saved table passes the check, and prints the same" with scenarios {
  with_tool(() => {
    found = run_command("-s 4 -n 2-5 -e pair -o found")
    expect found.exit_code == 0 and run_command("-s 4 -n 2-5 -e found --check") == found
    saved = read_file("found") else panic("it was saved")
    expect saved.starts_with("# Checked with 4 states, by tick 2n-2, for n = 2-5.\n")
    expect pair_only.split(',').all(entry => saved.contains("\n{entry.trim()}\n"))
  })
}

test "a marked entry acts as a plain one, and only those are saved with a mark" with scenarios {
  mode = each("--check", "")
  with_tool(() => {
    typed = "|G. -> A!, G.| -> A\n|AA -> *, AA| -> *!\n"
    found = run_command("-s 4 -n 2 -e - {mode} -o found", input: typed)
    expect found.exit_code == 0
    expect found == run_command("-s 4 -n 2 -e - {mode}", input: typed.replace("!", ""))

    // The marks outlast a search that adds entries.
    expect run_command("-s 4 -n 2-4 -e found -o longer").exit_code == 0
    saved = read_file("longer") else panic("it was saved")
    expect saved.lines().filter(line => line.has('!')) == ["|G. -> A!", "AA| -> *!"]
  })
}

test "only an accepted table is saved, and never over the student's entries" with scenarios {
  with_tool(() => {
    expect run_command("-s 3 -n 2-6 -o found").exit_code == 1
    expect run_command("-s 3 -n 3 -e pair --check -o found").exit_code == 1
    expect read_file("found") is none

    refused = run_command("-s 4 -n 2-4 -e pair -o ./pair")
    expect refused.exit_code == 2 and refused.stderr.contains("would overwrite your entries")
    expect read_file("pair") == pair_only
  })
}

const not_ours = "--out would overwrite a file that it didn't write"

test "--out spares a table that was typed, even if it isn't named as the entries" with scenarios {
  request = each("-n 2-4", "-n 2-4 -e -", "-n 2-4 -e - --check", "-n 1")
  with_tool(() => {
    expect run_command("-s 6 {request} -o mazoyer", input: mazoyer) == refusal(not_ours)
    expect read_file("mazoyer") == mazoyer
  })
}

const saved_pair = "# Checked with 3 states, by tick 2n-2, for n = 2.\n"
const utf8_mark = "\u{feff}"

test "--out replaces just the files that are empty, or begin as its own do" with scenarios {
  lead = each("", utf8_mark, utf8_mark.repeat(2), "\n", " ", "#")
  rest: List<u8> = each([], copy pair_only.bytes, [0xff, 0])
  contents = concat([lead, saved_pair[..each(0, 1, 9, 14, 15, 16, saved_pair.size)], rest])
  is_spare = contents.is_empty()
    or contents.starts_with("# Checked with ")
    or contents.starts_with("{utf8_mark}# Checked with ")
  with_tool(() => {
    write_file("found", contents)
    result = run_command("-s 3 -n 2 -o found")
    if is_spare {
      expect result == run_command("-s 3 -n 2")
      expect read_file("found") is some(saved) and saved.starts_with(saved_pair)
    } else {
      expect result == refusal(not_ours) and read_file_bytes("found") == contents
    }
  })
}

test "--out spares a file that it can't read" with scenarios {
  contents = each("", saved_pair)
  with_tool(() => {
    write_file("found", contents)
    scenarios.main_host().edit_disk(disk => { disk.denied = ["found"] })
    expect run_command("-s 3 -n 2 -o found") == refusal(not_ours)
    expect read_file("found") == contents
  })
}

test "a file that's typed during a run is spared, and the table is still printed" with scenarios {
  mode = each("--check", "")
  with_tool(() => {
    running = start_command("-s 3 -n 2 -e - {mode} -o found")
    expect running.wait_for_exit(1s) is none  // It's waiting for its entries.
    write_file("found", mazoyer)
    running.type_text(pair_only)
    running.close_input()
    expect running.wait_for_exit(1s) == 2 and read_file("found") == mazoyer
    expect running.stdout().starts_with("Accepted") and running.stderr().contains(not_ours)
  })
}

test "a table that can't be saved is still printed" with scenarios {
  with_tool(() => {
    unsaved = run_command("-s 3 -n 2 -o nowhere/found")
    expect unsaved.exit_code == 2 and unsaved.stdout.starts_with("Accepted")
  })
}

const one_or_two_cells = "|G| -> *\n|G. -> A!, G.| -> A\n|AA -> *, AA| -> *, ..| -> .!\n"

test "a missing folder is named, and the table is printed with its pictures" with scenarios {
  with_tool(() => {
    unsaved = run_command("-s 4 -n 1-2 -d n -e - -o nowhere/saved.txt", input: one_or_two_cells)
    expect unsaved.exit_code == 2 and unsaved.stderr.contains("nowhere")
    expect unsaved.stdout == """
      Accepted: with 4 states, all cells flash together by tick n.
      Checked for n = 1-2, and for no other length.

      A cell in [a state] looks up its left neighbor at the side and its right one
      at the top. | is the chain's end, * is the flash, and - is left open.

      [.] . G A |    [G] . G A |    [A] . G A |
       .  . - - .     .  - - - -     .  - - - -
       G  - - - A     G  - - - -     G  - - - -
       A  - - - -     A  - - - -     A  - - - *
       |  . - - .     |  A - - *     |  - - * -

      tick    n=1    n=2
         0    G      G .
         1    *      A A
         2           * *

      """
  })
}

test "a table that's saved to standard output comes before its verdict" with scenarios {
  request = "-s 4 -n 1-2 -d n --exact -e - -o /dev/stdout --pictures off"
  with_tool(() => {
    expect run_command(request, input: one_or_two_cells) == CommandResult {
      stdout: """
        # Checked with 4 states, at tick n, for n = 1-2.
        ... -> .
        ..| -> .!
        G.| -> A
        |.. -> .
        |.| -> .
        |G. -> A!
        |G| -> *
        AA| -> *
        |AA -> *
        Accepted: with 4 states, all cells flash together at tick n.
        Checked for n = 1-2, and for no other length.

        A cell in [a state] looks up its left neighbor at the side and its right one
        at the top. | is the chain's end, * is the flash, and - is left open.

        [.] . G A |    [G] . G A |    [A] . G A |
         .  . - - .     .  - - - -     .  - - - -
         G  - - - A     G  - - - -     G  - - - -
         A  - - - -     A  - - - -     A  - - - *
         |  . - - .     |  A - - *     |  - - * -

        """,
    }
  })
}

test "a kill or a failing disk leaves the old saved table or the new one" with scenarios {
  with_tool(() => {
    expect run_command("-s 3 -n 2 -e pair --check -o found").exit_code == 0
    check_all_or_nothing("-s 4 -n 2 -e pair --check -o found")
  })
}

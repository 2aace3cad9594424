import server/scenarios { CommandResult, read_file, run_command }
import ./helpers { lacking, mazoyer, one_slip, puzzle_of, run_out_after, slipped }
import ./main { with_tool }

fn headed(states: Int, lengths: Str, table: Str) -> Text {
  "# Checked with {states} states, by tick 2n-2, for n = {lengths}.\n{table}"
}

// Expects the result that the entries get with no first line, apart from this list and this note.
fn expect_list(request: Str, typed: Str, list: Str, note: Str = "") {
  plain = run_command("{request} -e - -o plain", input: "#{typed}")
  var lines = plain.stdout.split('\n').map(line => "{line}")
  lines[1] = "Checked for n = {list}, and for no other length."
  expect run_command("{request} -e - -o found", input: typed)
    == CommandResult { stdout: lines.join("\n"), stderr: note }

  (first, rest) = (read_file("found") else panic("it was saved")).cut('\n')
  expect first.ends_with(", for n = {list}.")
  expect rest == (read_file("plain") else panic("it was saved")).cut('\n').1
}

test "a saved table's list grows from one run to the next" with scenarios {
  with_tool(() => {
    var typed = headed(6, "2-8", lacking("C.G"))
    steps = [("9-12", "2-12"), ("20,13,5 --check", "2-13,20"), ("15", "2-13,15,20")]
    for (request, list) in steps {
      expect_list("-s 6 -n {request}", typed, list)
      typed = read_file("found") else panic("it was saved")
    }

    expect run_command("-s 6 -n 14 -e found").stdout.contains("Checked for n = 2-15,20, and")
  })
}

// It works for n = 2-6.
fn four_states() -> Text { slipped("GA| -> G", one_slip()) }

test "the first line may have any ending, and adds no pictures" with scenarios {
  (ending, options) = (each("\n", "\r\n", "\r"), each("", "--check --pictures longest"))
  with_tool(() => {
    typed = headed(4, "2,5-6", four_states()).replace("\n", ending)
    expect_list("-s 4 -n 3 {options}", typed, "2-3,5-6")
  })
}

test "a first line that doesn't count is a plain comment" with scenarios {
  with_tool(() => {
    typed = headed(4, "2-4", four_states())
    expect_list("-s 4 -n 5 -d 3n --check", typed, "5")
    expect_list("-s 5 -n 5 --check", typed, "5")
    expect_list("-s 4 -n 5 --check", "# My table\n{typed}", "5")
    expect_list("-s 4 -n 5 --check", "#\r{typed}", "5")
    expect_list("-s 4 -n 5", headed(4, "2-4,100001", four_states()), "5")
    expect run_command("-s 4 -n 5 -e -", input: "\n{typed}").stdout.contains("for n = 5, and")
  })
}

test "with --exact, only a first line that says at counts" with scenarios {
  with_tool(() => {
    typed = headed(6, "2-8", mazoyer)
    expect_list("-s 6 -n 9 --exact --check", typed, "9")
    expect_list("-s 6 -n 9 --exact --check", typed.replace("by tick", "at tick"), "2-9")
    expect_list("-s 6 -n 9 --check", typed.replace("by tick", "at tick"), "9")
  })
}

test "a first line makes no difference unless a table is accepted" with scenarios {
  (request, exit_code) = each(
    ("-n 7", 1),
    ("-n 7 --repair 1", 1),
    ("-n 7 --check", 1),
    ("-n 1", 1),
    ("-n 5 --check -t 0s", 3),
  )

  with_tool(() => {
    typed = headed(4, "2-6", four_states())
    result = run_command("-s 4 {request} -e - -o found", input: typed)
    expect result.exit_code == exit_code and read_file("found") is none
    expect result == run_command("-s 4 {request} -e -", input: "#{typed}")
  })
}

fn left_out(lengths: Str, reason: Str = "this table fails there") -> Text {
  "lights: left out n = {lengths} from your first line, since {reason}\n"
}

test "a length that the table fails at is never listed, whatever its first line says"
    with scenarios {
  mode = each("--check", "")
  with_tool(() => {
    expect_list("-s 6 -n 3 {mode}", headed(6, "2-20", slipped("GC. -> G")), "2-6", left_out("7-20"))
    expect_list(
      "-s 4 -n 3 {mode}",
      headed(4, "1,5,100000", four_states()),
      "3,5",
      left_out("1,100000"),
    )
  })
}

test "the first line's lengths are run with the entries that the search adds" with scenarios {
  with_tool(() => {
    typed = headed(6, "2-12", lacking("C.G"))
    expect_list("-s 6 -n 9-12", typed, "2-12")
    expect_list("-s 3 -n 2", headed(3, "2-3", ""), "2", left_out("3"))
  })
}

test "a table is still accepted if no time is left for its first line" with scenarios {
  with_tool(() => {
    typed = headed(6, "2-8", mazoyer)
    expect_list("-s 6 -n 3 -t 0s", typed, "3", left_out("2,4-8", "time ran out"))
    expect_list("-s 6 -n 3 -t 1s", typed, "2-8")
  })
}

test "lengths that failed aren't blamed on time that ran out later" with scenarios {
  with_tool(() => {
    run_out_after(100)
    result = run_command("-s 6 -n 3 -e - -t 1s", input: headed(6, "2-9,9000", slipped("GC. -> G")))
    expect result.stdout.contains("Checked for n = 2-6, and")
    expect result.stderr == left_out("7-9") + left_out("9000", "time ran out")
  })
}

// Returns the lengths in the line that ends with these words, if there is one.
fn lengths_before(ending: Str, text: Str) -> List<Int> {
  line = text.lines().first_where(line => line.ends_with(ending)) else return []
  list = line.trim_suffix(ending).cut_text("n = ").1 else panic("it has a list")
  spans = puzzle_of(list).lengths.spans
  spans.flat_map(span => List.filled_by(span.last - span.first + 1, at => span.first + at))
}

test "whenever time runs out, each length is listed or is in the one note that's true of it"
    with scenarios {
  (table, longest_working, enough) = each((copy mazoyer, 70, 8), (slipped("GC. -> G"), 6, 15))
  readings = each(0..=enough)
  with_tool(() => {
    run_out_after(readings)
    result = run_command("-s 6 -n 3 -e - -t 1s", input: headed(6, "1-3,5,8,9,40,70", table))
    listed = lengths_before(", and for no other length.", result.stdout)
    failing = lengths_before(" from your first line, since this table fails there", result.stderr)
    unfinished = lengths_before(" from your first line, since time ran out", result.stderr)
    expect (listed + failing + unfinished).sorted() == [1, 2, 3, 5, 8, 9, 40, 70]
    expect unfinished.is_empty() == (readings == enough)
    expect listed.all(length => 2 <= length <= longest_working)
    expect failing.all(length => not (2 <= length <= longest_working))

    // Short chains go first, so one isn't unfinished if a far longer one got its verdict.
    expect unfinished.all(length => (listed + failing).all(other => other <= 4 * length))
  })
}

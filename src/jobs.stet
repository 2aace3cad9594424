// The command's two jobs, a search and a check. Each prints its verdict, and returns the exit code.
import cli
import io
import ./advice { advise }
import ./checker
import ./drawing
import ./earlier_lengths { with_earlier_lengths }
import ./entries { Entries }
import ./options { Options, has_none_over }
import ./out_file
import ./progress_notes { ProgressNotes }
import ./puzzle { Puzzle }
import ./solution { Flaw, Solution, is_impossible, solves }
import ./solver
import ./time_limit { OutOfTime, TimeLimit }
import ./verdicts

const accepted: u8 = 0
const rejected: u8 = 1
pub const bad_input: u8 = 2
const undecided: u8 = 3

pub fn search(given: Entries, puzzle: Puzzle, options: Options) -> u8 {
  claim before accept(checked, _, _, _) {
    checked.puzzle == puzzle and checked.rule.keeps(given.rule)
  }

  claim if result == rejected { is_impossible(given.rule, puzzle) }
  claim if result == undecided { options.time_limit is not none }
  claim result == rejected or result == undecided or accept called
  claim every accept(_, _, _, _) returned code { result == code }
  claim before accept(_, typed, passed, limit) {
    identical(typed, given)
      and identical(passed, options)
      and (limit.end is none) == (options.time_limit is none)
  }

  // A repair is of what was typed, and is only advice.
  claim before advise(typed, asked, most, limit) {
    identical(typed, given)
      and asked == puzzle
      and options.repair == most
      and (limit.end is none) == (options.time_limit is none)
  }

  claim if advise called { result == rejected and accept never called }

  start = Clock.monotonic()
  limit = TimeLimit.new(start, options.time_limit)
  var notes = ProgressNotes.new(start)
  answer = solver.solve(given.rule, puzzle, limit, after_round: furthest => {
    notes.print_if_due(furthest)
  }) catch stopped {
    verdicts.print_unfinished_search(stopped.furthest)
    return undecided
  }

  match answer {
    :solved(found) => accept(found, given, options, limit)
    :rushed(length) => {
      verdicts.print_rushed(puzzle, length)
      rejected
    }
    :impossible => {
      verdicts.print_impossible(given.rule.states, puzzle, has_entries: options.entries is not none)
      if options.repair is some(most) {
        _ = Stdout.flush()  // The verdict mustn't wait for the advice.
        advise(given, puzzle, most, limit)
      }

      rejected
    }
  }
}

pub fn check(given: Entries, puzzle: Puzzle, options: Options) -> u8 {
  proved require has_none_over(puzzle.lengths, 100_000)
  claim before accept(checked, _, _, _) { checked.puzzle == puzzle and checked.rule == given.rule }
  claim if result != undecided { (result == rejected) == not solves(given.rule, puzzle) }
  claim result == rejected or result == undecided or accept returned result
  claim before accept(_, typed, passed, limit) {
    identical(typed, given)
      and identical(passed, options)
      and (limit.end is none) == (options.time_limit is none)
  }

  // A rejection is explained and drawn from the table that was given.
  claim before verdicts.print_flaw(_, rule, judged, _) { rule == given.rule and judged == puzzle }

  // It's cut short only if the time that was asked for has gone by, and then it claims nothing.
  claim if result == undecided {
    options.time_limit is some(allowed)
      and any Clock.monotonic() returned start { TimeLimit { end: start + allowed }.has_run_out() }
  }

  claim if result == undecided {
    accept never called
      and verdicts.print_flaw never called
      and io.printed() == "Undecided: time ran out before the check was finished.\n".bytes
  }

  limit = TimeLimit.new(Clock.monotonic(), options.time_limit)
  checked = checker.check_within(given.rule, puzzle, limit) catch e {
    return match e {
      Flaw(flaw) => {
        verdicts.print_flaw(flaw, given.rule, puzzle, options.pictures)
        rejected
      }
      OutOfTime(_) => {
        verdicts.print_unfinished_check()
        undecided
      }
    }
  }

  accept(checked, given, options, limit)
}

// A table may have taken hours to find. So it's saved before a closed pipe can end the program, and
// it's printed even if it can't be saved.
fn accept(checked: Solution, given: Entries, options: Options, limit: TimeLimit) -> u8 {
  claim result == if options.out is none or out_file.save returned _ { accepted } else { bad_input }
  claim drawing.print_table called and drawing.print_pictures called

  // The screen and the file get one list, which has every length that was asked for.
  claim verdicts.print_accepted called and with_earlier_lengths.calls.size == 1
  claim before with_earlier_lengths(found, line, allowed) {
    found == checked and line == given.first_line and allowed == limit
  }

  claim before verdicts.print_accepted(shown) {
    with_earlier_lengths returned shown and shown.extends(checked)
  }

  claim before out_file.save(saved, _, _) { with_earlier_lengths returned saved }

  // What's shown and saved is what was checked.
  claim before entries.format(rule, marks) { rule == checked.rule and marks == given.marked }
  claim before drawing.print_table(rule, _) { rule == checked.rule }
  claim before drawing.print_pictures(rule, puzzle, spans) {
    rule == checked.rule and puzzle == checked.puzzle and every span in spans {
      every length in span.first..=span.last { puzzle.lengths.has(length) }
    }
  }

  claim before drawing.print_pictures(_, puzzle, spans) {
    if options.pictures is :every { spans == puzzle.lengths.spans }
  }

  listed = with_earlier_lengths(checked, given.first_line, limit)
  var exit_code = accepted
  if options.out is some(out) {
    out_file.save(listed, given.marked, out.path()) catch e {
      exit_code = match e {
        cli.Error(error) => cli.report(error)
        io.Error(error) => io.report(bad_input, "lights: {error}")
      }
    }
  }

  verdicts.print_accepted(listed)
  verdicts.print_drawings(checked, options.pictures)
  exit_code
}

// Reads the request, and hands it to one of the jobs.
import cli
import io
import ./checker
import ./entries { Entries }
import ./jobs { bad_input, check, search }
import ./options { Options, has_none_over, read_lengths }
import ./out_file
import ./puzzle { Puzzle }
import ./rules { Rule }
import ./solver
import ./widening

spec fn are_typed(options: Options) -> Bool {
  any cli.read<Options>(_, _, _, _, _) returned typed { identical(typed, options) }
}

// These are the entries, the puzzle and the options that the command line gave.
spec fn is_asked(given: Entries, puzzle: Puzzle, options: Options) -> Bool {
  are_typed(options)
    and (any read_entries(_) returned typed { identical(typed, given) })
    and given.rule.states == options.states
    and (any read_lengths(_) returned lengths { lengths == puzzle.lengths })
    and puzzle.deadline == options.deadline
    and puzzle.is_exact == options.exact
}

// Memory grows with the longest chain, so no job is ever given one that's over its cap.
claim before solver.solve(_, puzzle, _, _, _) { has_none_over(puzzle.lengths, 10_000) }
claim before checker.check_within(_, puzzle, _) { has_none_over(puzzle.lengths, 100_000) }
claim before widening.widen(_, more, _) { has_none_over(more, 100_000) }

// A file is written only after a look at what it would replace.
claim never uses files except [files.read, io.save_or_print]

claim before io.save_or_print(out, _) {
  out is some(path) and last out_file.is_protected(path) returned false
}

fn main() -> u8 {
  claim before read_lengths(options) { are_typed(options) }
  claim before read_entries(options) { are_typed(options) and read_lengths returned _ }
  claim before check(given, puzzle, options) { is_asked(given, puzzle, options) and options.check }
  claim before search(given, puzzle, options) {
    is_asked(given, puzzle, options) and not options.check
  }

  claim never uses jobs.accept except [check, search]

  // The exit code is the job's verdict, and entries that were read always get one.
  claim every check(_, _, _) returned code { result == code }
  claim every search(_, _, _) returned code { result == code }
  claim not read_entries returned _ or check called or search called
  claim not read_lengths returned _ or out_file.refuse_if_unsafe failed _ or read_entries called
  claim if read_lengths failed _ or out_file.refuse_if_unsafe failed _ or read_entries failed _ {
    result == bad_input
  }

  options = cli.read<Options>("lights", reject_repeats: true) catch e { return cli.report(e) }
  (lengths, given) = {
    allowed = read_lengths(options)
    if options.out is some(out) { out_file.refuse_if_unsafe(out.path(), options.entries) }
    (allowed, read_entries(options))
  } catch e {
    return match e {
      entries.BadLine(bad) => io.report(bad_input, "lights: line {bad.number}: {bad.message}")
      cli.Error(error) => cli.report(error)
      io.Error(error) => io.report(bad_input, "lights: {error}")
    }
  }

  asked = Puzzle { lengths, deadline: options.deadline, is_exact: options.exact }
  if options.check { check(given, asked, options) } else { search(given, asked, options) }
}

fn read_entries(options: Options) -> Entries {
  claim if succeeds { result.rule.states == options.states }
  claim if succeeds and options.entries is none {
    result == Entries { rule: Rule.new(options.states) }
  }

  claim if succeeds and options.entries is not none {
    any entries.parse(_, _) returned typed { identical(typed, result) }
  }

  claim before entries.parse(text, _) {
    any io.Reader.read_all(_) returned bytes { text == bytes.utf8_lossy() }
  }

  file = options.entries else return Entries { rule: Rule.new(options.states) }
  var reader = io.reader_or_stdin(file.path())
  entries.parse(reader.read_all().utf8_lossy(), options.states)
}

// Saves a table for --out, but never over the student's entries or a file that the student typed.
import cli
import io
import system { Disk }
import ./entries
import ./heading
import ./rules { View }
import ./solution { Solution }

const refusal_message: LogLine = "--out would overwrite a file that it didn't write"

const byte_order_mark = "\u{feff}"

// Refuses the path before the run, so that no search is wasted on it.
pub fn refuse_if_unsafe(path: Path, input: cli.FileOrDash?) {
  if input is some(file) and is_read_from(file, path) {
    fail cli.invalid("lights", "--out would overwrite your entries")
  }

  // A bad path is left for the save to report, so that the table is still printed.
  if is_protected(path) catch _ { false } { fail cli.invalid("lights", refusal_message) }
}

pub fn save(checked: Solution, marked: Set<View>, path: Path) {
  claim if succeeds { io.save_or_print returned _ }
  claim before heading.format(states, puzzle) {
    states == checked.rule.states and puzzle == checked.puzzle
  }

  // The file may have been typed since the run began.
  if is_protected(path) { fail cli.invalid("lights", refusal_message) }

  Solution { rule, puzzle } = checked
  io.save_or_print(path, add => {
    add("{heading.format(rule.states, puzzle)}\n")
    add(entries.format(rule, marked))
  })
}

// Standard input may be redirected from a file. What's behind a pipe can't be known.
fn is_read_from(input: cli.FileOrDash, path: Path) -> Bool {
  if input.path() is some(named) { return io.is_same_file(named, path) }
  :ok(redirected) = Stdin.stat_file() else return false
  io.stat(path) is some(stat) and stat.is_same_file(redirected)
}

// Says whether a save would replace an ordinary file that isn't spare, or can't be read.
fn is_protected(path: Path) -> Bool {
  found = io.stat(path) catch io.Error { reason: :denied, .. } { return true }
  stat = found else return false
  if stat.kind is not :file or leads_to_stream(path) { return false }
  var reader = io.reader(path) catch _ { return true }
  _ = reader.fill(byte_order_mark.size + heading.first_words.size) catch _ { return true }
  not is_spare(reader.buffered())
}

// A name such as /dev/stdout is a link, which leads to a file if the stream is redirected. A save
// writes to the stream, and doesn't follow that link.
fn leads_to_stream(path: Path) -> Bool {
  io.stat_no_follow(path)?.kind == :link and Disk.save_target(path) is :same
}

// Judges a file by its first bytes.
fn is_spare(start: [u8]) -> Bool {
  start.is_empty()
    or (start.strip_prefix(byte_order_mark) else start).starts_with(heading.first_words)
}

// Keeps --out from replacing a file that the student typed.
import io
import system { Disk }
import ./heading

const byte_order_mark = "\u{feff}"

// Says whether a save would replace an ordinary file that isn't spare, or can't be read.
pub fn is_protected(path: Path) -> Bool {
  found = io.stat(path) catch io.Error { reason: :denied, .. } { return true }
  stat = found else return false
  if stat.kind is not :file or leads_to_stream(path) { return false }
  var reader = io.reader(path) catch _ { return true }
  _ = reader.fill(byte_order_mark.size + heading.first_words.size) catch _ { return true }
  not is_spare(reader.buffered())
}

// A name such as /dev/stdout is a link, which leads to a file if the stream is redirected. A save
// writes to the stream, and doesn't follow that link.
fn leads_to_stream(path: Path) -> Bool {
  io.stat_no_follow(path)?.kind == :link and Disk.save_target(path) is :same
}

// Judges a file by its first bytes.
fn is_spare(start: [u8]) -> Bool {
  start.is_empty()
    or (start.strip_prefix(byte_order_mark) else start).starts_with(heading.first_words)
}

// Says now and then, on standard error, that a long search is still going.
import ./puzzle { Length }

const interval = 10s

pub type ProgressNotes { start: MonotonicTime, next: Duration = interval }

pub fn ProgressNotes.new(start: MonotonicTime) -> ProgressNotes { ProgressNotes { start } }

pub fn ProgressNotes.print_if_due(edit self, furthest: Length) {
  elapsed = Clock.monotonic() - @start
  if elapsed < @next { return }
  Log.line("lights: still searching after {elapsed.seconds()}s, and has reached n = {furthest}")
  @next = elapsed + interval
}

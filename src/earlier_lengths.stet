// Adds the lengths in a saved table's first line to an accepted table's list, and notes any that
// are left out.
import io
import ./heading
import ./options { check_cap, has_none_over }
import ./puzzle { Length, Lengths, Span }
import ./solution { Solution }
import ./time_limit { TimeLimit }
import ./widening { is_widening, widen }

// The first line outlasts any edit to the entries below it. So its lengths are run again, and never
// taken on trust.
pub fn with_earlier_lengths(checked: Solution, first_line: Str, limit: TimeLimit) -> Solution {
  claim if heading.lengths_in(first_line, checked.rule.states, checked.puzzle) is some(earlier)
      and has_none_over(earlier, 100_000) {
    is_widening(result, checked, earlier, limit)
  } else {
    result == checked
  }

  earlier = heading.lengths_in(first_line, checked.rule.states, checked.puzzle) else return checked
  if earlier.longest() > check_cap { return checked }

  widening = widen(checked, earlier, limit)
  note_left_out(widening.failing, "this table fails there")
  note_left_out(widening.unfinished, "time ran out")
  widening.solution
}

fn note_left_out(left_out: [Length], reason: Str) {
  if left_out.is_empty() { return }
  lengths = Lengths.of(left_out.map(length => Span.only(length)))
  io.print_error("lights: left out n = {lengths} from your first line, since {reason}")
}

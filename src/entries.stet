// Reads and writes a table as a list of entries, such as `|G. -> A`.
import ./rules { Rule, StateCount, Symbol, View }

pub data BadLine { number: Int, message: LogLine }

// Commas or line breaks separate entries, spaces don't matter, and # starts a comment.
pub fn parse(text: Str, states: StateCount) -> Rule {
  claim if succeeds { result.states == states }

  var rule = Rule.new(states)
  for index, line in text.trim_prefix("\u{feff}").lines() {
    number = index + 1
    (listed, _) = line.cut('#')
    for entry in listed.split(',') {
      if entry.is_blank() { continue }
      (view, next) = parse_entry(entry)
        else fail BadLine { number, message: "expected an entry such as |G. -> A" }
      rule.choose(view, next) catch refusal { fail BadLine { number, message: refusal.message } }
    }
  }

  rule
}

fn parse_entry(entry: Str) -> (View, Symbol)? {
  [left, own, right, '-', '>', next] =
    entry.bytes.filter(byte => not byte.is_space()) else return none
  view = View {
    left: try rules.symbol_for(left),
    own: try rules.symbol_for(own),
    right: try rules.symbol_for(right),
  }

  (view, try rules.symbol_for(next))
}

// Returns a line for each entry that isn't blank.
pub fn format(rule: Rule) -> Text {
  var text = ""
  for view in rule.views() {
    next = rule.next(view)
    if next != rules.blank { text.add("{view.letters()} -> {rules.letter(next)}\n") }
  }

  text
}

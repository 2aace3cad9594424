// Reads and writes a table as a list of entries, such as `|G. -> A`.
import ./rules { Rule, StateCount, Symbol, View, blank, letters }

pub data BadLine { number: Int, message: LogLine }

// A line ends with LF, CR LF or a lone CR.
spec fn lines_in(text: Str) -> List<Str> { text.lines().flat_map(line => line.split('\r').list()) }

// Commas or line breaks separate entries, and # starts a comment.
spec fn items_in(line: [u8]) -> List<List<u8>> { line.cut('#').0.parts(',') }

// Spaces don't matter.
spec fn spells(item: [u8], view: View, next: Symbol) -> Bool {
  item.filter(byte => not byte.is_space()) is [left, own, right, '-', '>', last]
    and left == letters[view.left]
    and own == letters[view.own]
    and right == letters[view.right]
    and last == letters[next]
}

spec fn is_empty(item: [u8]) -> Bool {
  every char in utf8_chars(item) { is_blank_char(char) }
}

// The item is empty, or it's one of the table's entries.
spec fn is_in(item: [u8], rule: Rule) -> Bool {
  is_empty(item) or any view: View {
    rule.next(view) != blank and spells(item, view, rule.next(view))
  }
}

pub spec fn has_all_of(rule: Rule, lines: [Str]) -> Bool {
  every line in lines {
    every item in items_in(line) { is_in(item, rule) }
  }
}

spec fn is_typed(lines: [Str], view: View, next: Symbol) -> Bool {
  any line in lines {
    any item in items_in(line) { spells(item, view, next) }
  }
}

pub fn parse(text: Str, states: StateCount) -> Rule {
  // The table has every entry that was typed. Its only others keep resting cells at rest.
  claim if succeeds {
    result.states == states and has_all_of(result, lines_in(text))
  }

  claim if succeeds {
    every view: View {
      result.next(view) == blank
        or view.is_quiet()
        or is_typed(lines_in(text), view, result.next(view))
    }
  }

  // The text is refused only if no table could have all that it says.
  claim every other: Rule {
    if other.states == states and has_all_of(other, lines_in(text)) { succeeds }
  }

  var rule = Rule.new(states)
  lines = text.lines().flat_map(line => line.split('\r').list())
  for index, line in lines {
    invariant rule.states == states and has_all_of(rule, lines[..index])
    invariant every view: View {
      rule.next(view) == blank or view.is_quiet() or is_typed(lines, view, rule.next(view))
    }

    invariant every other: Rule {
      if other.states == states and has_all_of(other, lines) { other.keeps(rule) }
    }

    number = index + 1
    (listed, _) = line.cut('#')
    for at, entry in listed.split(',').list() {
      invariant rule.states == states and has_all_of(rule, lines[..index])
      invariant every item in items_in(line)[..at] { is_in(item, rule) }
      invariant every view: View {
        rule.next(view) == blank or view.is_quiet() or is_typed(lines, view, rule.next(view))
      }

      invariant every other: Rule {
        if other.states == states and has_all_of(other, lines) { other.keeps(rule) }
      }

      if entry.is_blank() { continue }
      (view, next) = parse_entry(entry)
        else fail BadLine { number, message: "expected an entry such as |G. -> A" }
      rule.choose(view, next) catch refusal { fail BadLine { number, message: refusal.message } }
    }
  }

  rule
}

fn parse_entry(entry: Str) -> (View, Symbol)? {
  claim if result is some((view, next)) { spells(entry, view, next) }
  claim every view: View {
    every next: Symbol {
      if spells(entry, view, next) { result == (view, next) }
    }
  }

  [left, own, right, '-', '>', next] =
    entry.bytes.filter(byte => not byte.is_space()) else return none
  view = View {
    left: try rules.symbol_for(left),
    own: try rules.symbol_for(own),
    right: try rules.symbol_for(right),
  }

  (view, try rules.symbol_for(next))
}

// Returns a line for each entry that isn't blank.
pub fn format(rule: Rule) -> Text {
  var text = ""
  for view in rule.views() {
    next = rule.next(view)
    if next != blank { text.add("{view.letters()} -> {rules.letter(next)}\n") }
  }

  text
}

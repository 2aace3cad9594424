// Reads and writes a table as a list of entries, such as `|G. -> A`.
import ./rules { Rule, StateCount, Symbol, View, blank, letters }

pub data BadLine { number: Int, message: LogLine }

// This line has the entry for this view.
pub data Place { line: Int, view: View }

// What a student typed.
pub data Entries {
  rule: Rule,
  marked: Set<View> = Set(),   // the entries that have a ! after any copy
  places: Set<Place> = Set(),  // by line, and then from left to right
  first_line: Text = "",       // as it was typed, with any comment
}

// A repair may not change it.
pub fn Entries.is_firm(self, view: View) -> Bool { @marked.has(view) or view.is_quiet() }

// A line ends with LF, CR LF or a lone CR.
spec fn lines_in(text: Str) -> List<Str> { text.lines().flat_map(line => line.split('\r').list()) }

// Commas or line breaks separate entries, and # starts a comment.
spec fn items_in(line: [u8]) -> List<List<u8>> { line.cut('#').0.parts(',') }

// Spaces don't matter.
spec fn squeezed(item: [u8]) -> [u8] { item.filter(byte => not byte.is_space()) }

spec fn has_mark(item: [u8]) -> Bool { squeezed(item) is [_, _, _, _, _, _, '!'] }

spec fn spells(item: [u8], view: View, next: Symbol) -> Bool {
  squeezed(item) is [left, own, right, '-', '>', last, ..]
    and (squeezed(item).size == 6 or has_mark(item))
    and left == letters[view.left]
    and own == letters[view.own]
    and right == letters[view.right]
    and last == letters[next]
}

spec fn is_for(item: [u8], view: View) -> Bool {
  squeezed(item) is [left, own, right, ..]
    and left == letters[view.left]
    and own == letters[view.own]
    and right == letters[view.right]
}

spec fn is_empty(item: [u8]) -> Bool {
  every char in utf8_chars(item) { is_blank_char(char) }
}

// The item is empty, or it's one of the table's entries.
spec fn is_in(item: [u8], rule: Rule) -> Bool {
  is_empty(item) or any view: View {
    rule.next(view) != blank and spells(item, view, rule.next(view))
  }
}

pub spec fn has_all_of(rule: Rule, lines: [Str]) -> Bool {
  every line in lines {
    every item in items_in(line) { is_in(item, rule) }
  }
}

spec fn is_typed(lines: [Str], view: View, next: Symbol) -> Bool {
  any line in lines {
    any item in items_in(line) { spells(item, view, next) }
  }
}

spec fn has_entry_for(items: [List<u8>], view: View) -> Bool {
  any item in items { is_for(item, view) }
}

spec fn has_mark_for(items: [List<u8>], view: View) -> Bool {
  any item in items { is_for(item, view) and has_mark(item) }
}

spec fn is_marked_in(lines: [Str], view: View) -> Bool {
  any line in lines { has_mark_for(items_in(line), view) }
}

spec fn is_place_in(lines: [Str], place: Place) -> Bool {
  1 <= place.line <= lines.size and has_entry_for(items_in(lines[place.line - 1]), place.view)
}

pub fn parse(text: Str, states: StateCount) -> Entries {
  // The table has every entry that was typed. Its only others keep resting cells at rest.
  claim if succeeds {
    result.rule.states == states and has_all_of(result.rule, lines_in(text))
  }

  claim if succeeds {
    every view: View {
      result.rule.next(view) == blank
        or view.is_quiet()
        or is_typed(lines_in(text), view, result.rule.next(view))
    }
  }

  // An entry is marked if any copy of it is, and its places are all the lines that have it.
  claim if succeeds {
    (every view: View {
      result.marked.has(view) == is_marked_in(lines_in(text), view)
    })
      and every place: Place {
        result.places.has(place) == is_place_in(lines_in(text), place)
      }
  }

  // The text is refused only if no table could have all that it says.
  claim every other: Rule {
    if other.states == states and has_all_of(other, lines_in(text)) { succeeds }
  }

  var rule = Rule.new(states), marked = Set<View>(), places = Set<Place>()
  lines = text.lines().flat_map(line => line.split('\r').list())
  for index, line in lines {
    invariant rule.states == states and has_all_of(rule, lines[..index])
    invariant every view: View {
      rule.next(view) == blank or view.is_quiet() or is_typed(lines, view, rule.next(view))
    }

    invariant every other: Rule {
      if other.states == states and has_all_of(other, lines) { other.keeps(rule) }
    }

    invariant every view: View { marked.has(view) == is_marked_in(lines[..index], view) }
    invariant every place: Place { places.has(place) == is_place_in(lines[..index], place) }

    number = index + 1
    (listed, _) = line.cut('#')
    for at, entry in listed.split(',').list() {
      invariant rule.states == states and has_all_of(rule, lines[..index])
      invariant every item in items_in(line)[..at] { is_in(item, rule) }
      invariant every view: View {
        rule.next(view) == blank or view.is_quiet() or is_typed(lines, view, rule.next(view))
      }

      invariant every other: Rule {
        if other.states == states and has_all_of(other, lines) { other.keeps(rule) }
      }

      invariant every view: View {
        marked.has(view)
          == (is_marked_in(lines[..index], view) or has_mark_for(items_in(line)[..at], view))
      }

      invariant every place: Place {
        places.has(place)
          == (is_place_in(lines[..index], place)
            or (place.line == number and has_entry_for(items_in(line)[..at], place.view)))
      }

      if entry.is_blank() { continue }
      (view, next, is_marked) = parse_entry(entry)
        else fail BadLine { number, message: "expected an entry such as |G. -> A" }
      rule.choose(view, next) catch refusal { fail BadLine { number, message: refusal.message } }
      if is_marked { marked.add(view) }
      places.add(Place { line: number, view })
    }
  }

  Entries { rule, marked, places, first_line: lines.first() else "" }
}

fn parse_entry(entry: Str) -> (View, Symbol, Bool)? {
  claim if result is some((view, next, is_marked)) {
    spells(entry, view, next) and is_marked == has_mark(entry)
  }

  claim every view: View {
    every next: Symbol {
      if spells(entry, view, next) { result == (view, next, has_mark(entry)) }
    }
  }

  typed = entry.bytes.filter(byte => not byte.is_space())
  is_marked = typed.last() == '!'
  [left, own, right, '-', '>', next] =
    typed[..if is_marked { typed.size - 1 } else { typed.size }] else return none
  view = View {
    left: try rules.symbol_for(left),
    own: try rules.symbol_for(own),
    right: try rules.symbol_for(right),
  }

  (view, try rules.symbol_for(next), is_marked)
}

// Returns a line for each entry that isn't blank.
pub fn format(rule: Rule, marked: Set<View> = Set()) -> Text {
  var text = ""
  for view in rule.views() {
    next = rule.next(view)
    mark = if marked.has(view) { "!" } else { "" }
    if next != blank { text.add("{view.letters()} -> {rules.letter(next)}{mark}\n") }
  }

  text
}

import random
import ./helpers { random_rule }

const quiet_entries = "... -> .\n..| -> .\n|.. -> .\n|.| -> .\n"

test "spaces, comments and empty lines are ignored" {
  text = "\u{feff}# mine\r\n\n | G . -> A  # the first, and best\nG.|->A, |AA -> *,\n"
  expect format(parse(text, 4).rule)
    == "... -> .\n..| -> .\nG.| -> A\n|.. -> .\n|.| -> .\n|G. -> A\n|AA -> *\n"
  expect format(parse("", 4).rule) == quiet_entries
}

test "a comment ends at a lone carriage return" {
  expect format(parse("# mine\r|G. -> A\r", 4).rule) == quiet_entries + "|G. -> A\n"
}

test "the first line is kept as it was typed, however it ends" {
  (start, end) = (each("", "\u{feff}"), each("", "\n", "\r\n", "\r", "\r|G. -> A\n# more"))
  expect parse("{start} # mine {end}", 4).first_line == " # mine "
  expect parse("{start}{end}", 4).first_line == ""
}

test "a line that isn't an entry is refused" {
  line = each("G. -> A", "|G. A", "|G. -> AA", "|g. -> A", "|G. -> é", "|G. -> A |AA -> *")
  expect parse("\n{line}", 4) fails BadLine {
    number: 2,
    message: "expected an entry such as |G. -> A",
  }
}

test "an entry is marked if any copy of it is, whatever the spaces" {
  text =
    each("|G. -> A!", "|G.->A  ! # sure", "|G. -> A !, |G. -> A", "|G. -> A\n|G. -> A!\n|G. -> A!")
  Entries { rule, marked, .. } = parse("G.| -> A # not sure!\n..| -> .!\n{text}", 4)
  expect format(rule, marked) == "... -> .\n..| -> .!\nG.| -> A\n|.. -> .\n|.| -> .\n|G. -> A!\n"
}

test "a mark is refused anywhere but once after an entry" {
  line = each("!", "|G. -> A!!", "|G. -> A, !", "!|G. -> A", "|G.! -> A", "|G. -> !", "|G. -> A!A")
  expect refusal(line) == "1: expected an entry such as |G. -> A"
}

fn refusal(text: Str) -> Text {
  _ = parse(text, 4) catch bad { return "{bad.number}: {bad.message}" }
  "accepted"
}

test "an entry that breaks a rule is refused, with its line" {
  expect refusal("|G. -> A\n|G. -> A") == "accepted"
  expect refusal("|G. -> A\n|G. -> G") == "2: this entry already has a different state"
  expect refusal("..| -> G") == "1: a resting cell with resting neighbors has to stay at rest"
  expect refusal("|G. -> B") == "1: this uses a state that --states leaves no room for"
}

test "a refusal blames what was really typed" {
  expect refusal("|G. -> ?") == "1: ? marks a missing entry, and isn't a state"
  expect refusal("|G. -> A, |G. -> G") == "1: this entry already has a different state"
}

test "a table reads back as it was written" (states: StateCount, wishes: List<(View, Symbol)>) {
  var rule = Rule.new(states)
  for (view, next) in wishes {
    rule.choose(view, next) catch _ {}
  }

  expect parse(format(rule), states).rule == rule
}

// Each line has an entry, a comment or both, and ends in its own way.
test "every line counts, whichever way it ends" (seed: u64) {
  var rng = random.new(seed), text = "", line_count = 0
  rule = random_rule(edit rng, 4, 30)
  for entry in format(rule).lines() {
    layouts: List<List<Text>> = [[entry], ["{entry} # why, |G. -> ?"], ["#", entry]]
    for line in layouts[rng.below(3)] {
      text.add(line + ["\n", "\r\n", "\r"][rng.below(3)])
      line_count += 1
    }
  }

  expect parse(text, 4).rule == rule
  expect refusal("{text}oops") == "{line_count + 1}: expected an entry such as |G. -> A"
}

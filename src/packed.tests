import random
import ./chain
import ./rules { Rule, Symbol, View }

// No entry flashes or is open, and the latest 128 were chosen.
type Setup { rule: Rule, table: CodeTable, chosen: List<View> }

fn Setup.new(states: Int, seed: u64) -> Setup {
  var rng = random.new(seed), rule = Rule.new(states)
  open = rule.views().filter(view => not view.is_quiet())
  chosen = rng.sample(open, min(open.size, 128))
  for view in open { rule.choose(view, Symbol(rng.below(states - 1))) }

  var table = CodeTable.new(rule)
  for depth, view in chosen {
    table.choose(depth, codes.entry_of(view, states), rule.next(view))
  }

  Setup { rule, table, chosen }
}

test "packed rows and their causes match plain ones, across the edges of words" (seed: u64) {
  var rng = random.new(seed)
  Setup { rule, table, chosen } = Setup.new(rng.between(3, 8), seed)
  length = [1, 2, 13, 15, 16, 17, 31, 32, 33, 45][rng.below(10)]
  var words = List.filled(word_count(length), Word.empty<2>()), row = chain.first_row(length)
  var causes = List.filled(length + 2, ChoiceSet.empty<2>())
  start<2>(edit words, table, length)
  for _ in 0..length + 3 {
    expect not read<2>(edit words, table)
    parents = copy causes
    for at in 0..length {
      view = View { left: row[at], own: row[at + 1], right: row[at + 2] }
      own = chosen.find(view).map(depth => ChoiceSet.only<2>(depth)) else ChoiceSet.empty<2>()
      causes[at + 1] = own.union(parents[at]).union(parents[at + 1]).union(parents[at + 2])
      word = words[at / lanes]
      expect word.entry(at % lanes) == codes.entry_of(view, rule.states)
      expect word.codes[at % lanes] == rule.next(view)
      expect word.causes_of(at % lanes) == causes[at + 1]
    }

    expect words.sum(word => word.cells().waiting.count_ones()) == length
    advance<2>(edit words, table)
    row = chain.next_row(rule, row)
  }
}

test "a word that's run in registers ends up the same" (seed: u64) {
  var rng = random.new(seed), words = List.filled(2, Word.empty<2>())
  table = Setup.new(rng.between(3, 6), seed).table
  ticks = rng.below(20)
  start<2>(edit words[..1], table, rng.between(1, lanes))
  outcome = run_word<2>(edit words, 0, 1, table.small, ticks)
  for tick in 0..=ticks {
    if tick > 0 { advance<2>(edit words[..1], table) }
    _ = read<2>(edit words[..1], table)
  }

  expect words[1] == words[0] and outcome == (words[0].cells(), ticks)
}

// What a pass knows to be true as it goes.
part of repair

spec fn Pass.is_like(self, other: Pass) -> Bool {
  @given == other.given and @puzzle == other.puzzle and @limit == other.limit
}

// The table keeps the settled entries, and has some result for each loose one.
spec fn has_results(rule: Rule, settled: Rule, loose: [View]) -> Bool {
  rule.keeps(settled) and every view in loose { rule.next(view) != blank }
}

spec fn is_way(rule: Rule, settled: Rule, loose: [View], puzzle: Puzzle) -> Bool {
  has_results(rule, settled, loose) and solves(rule, puzzle)
}

spec fn differences(rule: Rule, given: Rule, views: [View]) -> Int {
  views.count(view => rule.next(view) != given.next(view))
}

// The table has the settled entries, and the given ones for these views.
spec fn has_given(rule: Rule, settled: Rule, given: Rule, views: [View]) -> Bool {
  rule.keeps(settled) and every view in views {
    rule.next(view) != blank and rule.next(view) == given.next(view)
  }
}

spec fn cannot_all_stay(views: [View], settled: Rule, given: Rule, puzzle: Puzzle) -> Bool {
  every rule: Rule {
    not (has_given(rule, settled, given, views) and solves(rule, puzzle))
  }
}

// Changing the first entry that differs leaves one change fewer for those after it.
proof fn first_change(rule: Rule, given: Rule, views: [View], at: Int) {
  require 0 <= at < views.size, rule.next(views[at]) != given.next(views[at])
  require every view in views[..at] { rule.next(view) == given.next(view) }
  claim differences(rule, given, views) == 1 + differences(rule, given, views[at + 1..])
}

proof fn order_is_ignored(a: [View], b: [View], settled: Rule, given: Rule, puzzle: Puzzle) {
  require is_permutation(a, b)
  claim every rule: Rule {
    is_way(rule, settled, a, puzzle) == is_way(rule, settled, b, puzzle)
      and differences(rule, given, a) == differences(rule, given, b)
  }
}

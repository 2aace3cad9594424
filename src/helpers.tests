import random
import ./puzzle { Deadline, Lengths, Puzzle }
import ./rules { Rule, Symbol }

pub const mazoyer: Str = embed "../examples/mazoyer.txt"

pub fn puzzle_of(lengths: Str, deadline: Str = "2n-2") -> Puzzle {
  Puzzle {
    lengths: Lengths.read(lengths) else panic("bad lengths"),
    deadline: Deadline.read(deadline) else panic("bad deadline"),
  }
}

// Fills in about this percentage of the entries. Few of them flash, or most runs would be short.
pub fn random_rule(edit rng: random.Rng, states: Int, percent: Int) -> Rule {
  var rule = Rule.new(states)
  for view in rule.views() {
    if view.is_quiet() or rng.below(100) >= percent { continue }
    rule.choose(view, if rng.below(6) == 0 { rules.flash } else { Symbol(rng.below(states - 1)) })
  }

  rule
}

// What a search or a trial says of a request.
import ./puzzle { Length, Puzzle }
import ./rules { Rule }
import ./solution { Solution, is_impossible, solves }

pub type Answer =
  | solved(Solution)
  | impossible
  | rushed(Length)  // it's impossible, because this length's deadline is too soon for any table

// It's a table that works and keeps the given entries, or says truly that there's none.
pub spec fn Answer.is_right(self, given: Rule, puzzle: Puzzle) -> Bool {
  match self {
    :solved(found) => found.puzzle == puzzle and found.rule.keeps(given)
    :impossible => is_impossible(given, puzzle)
    :rushed(_) => every rule: Rule { not solves(rule, puzzle) }
  }
}

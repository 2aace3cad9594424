// Who runs in which round of a search. Rounds are counted from 0, and each goes in this order:
//
// 1. The request's own hunt runs its favorite in every round, and its underdog in some.
// 2. The trial runs until that hunt's sweep needs an entry that wasn't given. It sits out some
//    rounds only if a chain is slow to end.
// 3. The hurried hunt, if there is one, runs in some rounds. It counts its own for its underdog.
// 4. The probes run in some rounds.

// Each has one round in so many. That interval changes once the early rounds are over.
pub table Turn | early_interval: Int | early_rounds: Int | late_interval: Int | goes_first: Bool {
  // It runs in every round once the favorite has had a fair chance.
  underdog     | 16                  | 4000              | 1                  | true
  // It runs more seldom once it has had a fair chance, of 4000 turns.
  hurried      | 3                   | 12_000            | 16                 | false
  // They run more often once the search is clearly hard.
  probes       | 8                   | 2000              | 3                  | false
}

pub fn Turn.comes_in(self, round: Int) -> Bool {
  interval = if round < @early_rounds { @early_interval } else { @late_interval }
  round % interval == if @goes_first { 0 } else { interval - 1 }
}

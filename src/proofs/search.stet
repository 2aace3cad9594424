// What a search knows to be true as it goes.
part of search

spec fn picks_of<w>(choices: [Choice<w>]) -> List<Pick> {
  choices.map(choice => Pick { entry: choice.entry, state: choice.state })
}

// The case that has this many of its choices.
spec fn Search.case(self, count: Int) -> Case {
  require 0 <= count <= @choices.size

  Case { given: @given, puzzle: @puzzle, picks: picks_of(@choices[..count]) }
}

// Each choice's blame rules out the states that it says.
spec fn Search.are_justified(self) -> Bool {
  every depth, choice in @choices {
    choice.entry < codes.entry_count(@given.states)
      and @case(depth).rules_out(choice.blame, choice.entry, choice.ruled_out)
  }
}

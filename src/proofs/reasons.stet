// What the search's blame means, and why it may skip spare states. Only proofs use this.
import ../chain { flashes_together, is_waiting_at, state_at }
import ../choice_set { ChoiceSet }
import ../codes { Entry, view_at }
import ../order { States }
import ../puzzle { Puzzle }
import ../rules { Rule, Symbol, View, blank, flash, rest, swapped, touched, wall }
import ../search { Pick }
import ../solution { is_answer, is_impossible, solves, works_at }

pub proof fn part_rules_out_whole(given: Rule, part: Puzzle, whole: Puzzle) {
  require part.is_part_of(whole), is_impossible(given, part)
  claim is_impossible(given, whole)
}

// What was asked, and the choices that a search has made so far.
pub spec data Case { given: Rule, puzzle: Puzzle, picks: List<Pick> }

pub spec fn Case.extends(self, other: Case) -> Bool {
  @given == other.given
    and @puzzle == other.puzzle
    and other.picks.size <= @picks.size
    and every depth, pick in other.picks { @picks[depth] == pick }
}

pub spec fn Case.with_pick(self, entry: Entry, state: Symbol) -> Case {
  Case { ..self, picks: @picks + [Pick { entry, state }] }
}

// The table is an answer that agrees with the choices in this set, though maybe not with the rest.
pub spec fn Case.allows<w>(self, set: ChoiceSet<w>, rule: Rule) -> Bool {
  opaque

  claim if result {
    rule.states == @given.states and is_answer(rule, @given, @puzzle)
  }

  is_answer(rule, @given, @puzzle) and every depth, pick in @picks {
    if set.has(depth) {
      pick.state != blank and rule.next(view_at(pick.entry, rule.states)) == pick.state
    }
  }
}

pub proof fn allows_fewer<w>(case: Case, set: ChoiceSet<w>, earlier: Case, part: ChoiceSet<w>) {
  require case.extends(earlier), set.includes(part)
  claim every rule: Rule {
    if case.allows(set, rule) { earlier.allows(part, rule) }
  }
}

// No answer agrees with all of these choices.
pub spec fn Case.is_conflict<w>(self, set: ChoiceSet<w>) -> Bool {
  every rule: Rule { not @allows(set, rule) }
}

pub proof fn nothing_to_blame<w>(case: Case, set: ChoiceSet<w>) {
  require case.is_conflict(set), every depth in 0..64 * w { not set.has(depth) }
  claim is_impossible(case.given, case.puzzle)
}

// No answer that agrees with these choices gives the entry one of these states.
pub spec fn Case.rules_out<w>(self, set: ChoiceSet<w>, entry: Entry, states: States) -> Bool {
  every rule: Rule {
    next = rule.next(view_at(entry, rule.states))
    if @allows(set, rule) and next != blank { not has_bit32(states, next) }
  }
}

// A conflict rules out the state of its latest choice, given its other choices.
pub proof fn conflict_rules_out<w>(
  case: Case,
  earlier: Case,
  conflict: ChoiceSet<w>,
  blame: ChoiceSet<w>,
) {
  spec depth = earlier.picks.size

  require case.extends(earlier), depth < case.picks.size, case.is_conflict(conflict)
  require every other in 0..64 * w {
    if conflict.has(other) { other == depth or (other < depth and blame.has(other)) }
  }

  claim every rule: Rule {
    next = rule.next(view_at(case.picks[depth].entry, rule.states))
    if earlier.allows(blame, rule) { next == blank or next != case.picks[depth].state }
  }
}

pub spec fn are_named(view: View, named: States) -> Bool {
  every symbol in [view.left, view.own, view.right] { symbol == wall or has_bit32(named, symbol) }
}

// The set has the states that the puzzle and the given entries mention.
pub spec fn names_given(named: States, given: Rule) -> Bool {
  has_bit32(named, rest)
    and has_bit32(named, touched)
    and has_bit32(named, flash)
    and every view: View {
      if given.next(view) != blank {
        are_named(view, named) and has_bit32(named, given.next(view))
      }
    }
}

pub spec fn Case.mentions_only(self, named: States) -> Bool {
  names_given(named, @given) and every pick in @picks {
    has_bit32(named, pick.state) and are_named(view_at(pick.entry, @given.states), named)
  }
}

// If an answer gave the entry a state that nothing mentions, another would give it the spare one.
pub proof fn spare_stands_for_all<w>(
  case: Case,
  set: ChoiceSet<w>,
  entry: Entry,
  ruled_out: States,
  named: States,
  spare: Symbol,
) {
  require case.rules_out(set, entry, ruled_out)
  require case.mentions_only(named), are_named(view_at(entry, case.given.states), named)
  require spare < case.given.states - 1, has_bit32(ruled_out, spare), not has_bit32(named, spare)
  require every state: Symbol {
    if rules.is_state(state, case.given.states) and has_bit32(named, state) {
      has_bit32(ruled_out, state)
    }
  }

  claim case.is_conflict(set)

  view = view_at(entry, case.given.states)
  prove every rule: Rule { not case.allows(set, rule) } by {
    next = rule.next(view)
    other = if next == blank { spare } else { next }
    renaming_is_allowed(case, set, rule, named, spare, other)

    // The renamed answer gives the entry a state that's ruled out.
    prove has_bit32(ruled_out, rule.renamed(spare, other).next(view))
  }
}

pub proof fn no_state_is_left<w>(case: Case, set: ChoiceSet<w>, entry: Entry, ruled_out: States) {
  require case.rules_out(set, entry, ruled_out)
  require every state: Symbol {
    if rules.is_state(state, case.given.states) { has_bit32(ruled_out, state) }
  }

  claim case.is_conflict(set)

  // An answer that leaves the entry blank might as well give it rest.
  prove every rule: Rule { not case.allows(set, rule) } by {
    renaming_solves(rule, case.puzzle, rest, rest)
    prove case.allows(set, rule.renamed(rest, rest))
  }
}

proof fn renaming_is_allowed<w>(
  case: Case,
  set: ChoiceSet<w>,
  rule: Rule,
  named: States,
  a: Symbol,
  b: Symbol,
) {
  require case.allows(set, rule), case.mentions_only(named)
  require touched < a < rule.states - 1, touched < b < rule.states - 1
  require not has_bit32(named, a), not has_bit32(named, b)
  claim case.allows(set, rule.renamed(a, b))

  renaming_solves(rule, case.puzzle, a, b)
  prove every view: View {
    if are_named(view, named) and rule.next(view) != blank and has_bit32(named, rule.next(view)) {
      rule.renamed(a, b).next(view) == rule.next(view)
    }
  }
}

spec fn may_swap(rule: Rule, a: Symbol, b: Symbol) -> Bool {
  a == b or (touched < a < rule.states - 1 and touched < b < rule.states - 1)
}

proof fn renaming_solves(rule: Rule, puzzle: Puzzle, a: Symbol, b: Symbol) {
  require may_swap(rule, a, b), solves(rule, puzzle)
  claim solves(rule.renamed(a, b), puzzle)

  prove every length: Int {
    every tick: Int {
      if tick >= 0 and flashes_together(rule, length, tick) {
        flashes_together(rule.renamed(a, b), length, tick)
      }
    }
  } by {
    renaming_flashes(rule, a, b, length, tick)
  }
}

proof fn renaming_flashes(rule: Rule, a: Symbol, b: Symbol, length: Int, flash_tick: Int) {
  require may_swap(rule, a, b), 0 <= flash_tick, flashes_together(rule, length, flash_tick)
  claim flashes_together(rule.renamed(a, b), length, flash_tick)

  prove every tick in 0..=flash_tick {
    every cell in 1..=length {
      state_at(rule.renamed(a, b), length, tick, cell)
        == swapped(state_at(rule, length, tick, cell), a, b)
    }
  } by {
    renaming_swaps_cells(rule, a, b, length, flash_tick, tick, cell)
  }
}

proof fn renaming_swaps_cells(
  rule: Rule,
  a: Symbol,
  b: Symbol,
  length: Int,
  flash_tick: Int,
  tick: Int,
  cell: Int,
) {
  require may_swap(rule, a, b), 0 <= tick <= flash_tick, flashes_together(rule, length, flash_tick)
  decreases tick
  claim state_at(rule.renamed(a, b), length, tick, cell)
    == swapped(state_at(rule, length, tick, cell), a, b)

  if tick > 0 and 1 <= cell <= length {
    renaming_swaps_cells(rule, a, b, length, flash_tick, tick - 1, cell - 1)
    renaming_swaps_cells(rule, a, b, length, flash_tick, tick - 1, cell)
    renaming_swaps_cells(rule, a, b, length, flash_tick, tick - 1, cell + 1)
    prove state_at(rule, length, tick, cell) != blank
  }
}

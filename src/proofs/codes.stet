// How the search's table stands for the given entries and the choices.
part of codes

// A wall's entries run from `entry_count` up to this.
pub spec fn entry_limit(states: Int) -> Int {
  opaque

  claim if 3 <= states <= 16 { 0 < entry_count(states) < result <= max_entries } by { cases states }

  entry_count(states) + if states <= max_small_states { states } else { states * states }
}

pub spec fn is_entry_for(entry: Int, left: u8, own: u8, right: u8, states: StateCount) -> Bool {
  if not (rules.is_neighbor(left, states) and rules.is_neighbor(right, states)) { return true }
  if own < states - 1 {
    0 <= entry < entry_count(states)
      and view_at(Entry(entry), states)
        == View { left: Symbol(left), own: Symbol(own), right: Symbol(right) }
  } else {
    if own == wall and right == wall {
      entry_count(states) <= entry < entry_limit(states)
    } else {
      true
    }
  }
}

proof fn views_differ(a: Entry, b: Entry, states: StateCount) {
  require a < entry_count(states), b < entry_count(states)
  claim if view_at(a, states) == view_at(b, states) { a == b }
}

proof fn digits_add_up(entry: u16, left: u8, own: u8, right: u8, states: StateCount) {
  require states > max_small_states
  require entry
    == u16(min(left, u8(states - 1))) +% u16(states) *% (
      u16(min(right, u8(states - 1))) +% u16(states) *% u16(min(own, u8(states - 1)))
    )
  claim is_entry_for(entry, left, own, right, states)
}

spec fn are_weights(left: Bytes, right: Bytes, own: Bytes, states: Int) -> Bool {
  every symbol in 0..lanes {
    digit = min(symbol, states - 1)
    left[symbol] == digit
      and right[symbol] == states * digit
      and own[symbol] == states * states * digit - if symbol == wall { states * digit } else { 0 }
  }
}

proof fn weights_add_up(small: Small, left: u8, own: u8, right: u8) {
  require small.states <= max_small_states
  claim is_entry_for(
    small.own_weights[own & 15] +% small.left_weights[left & 15] +% small.right_weights[right & 15],
    left,
    own,
    right,
    small.states,
  ) by {
    cases small.states
  }
}

pub spec fn Small.slot(self, entry: Int) -> Slot {
  if not (0 <= entry < 3 * page_size) { return Slot { code: wall, mark: 0 } }
  (page, k) = (entry / page_size, entry % page_size)
  Slot { code: @codes[page][k], mark: @marks[page][k] }
}

pub spec fn CodeTable.slot(self, entry: Int) -> Slot {
  if @states <= max_small_states {
    @small.slot(entry)
  } else {
    @slots.get(entry) else Slot { code: wall, mark: 0 }
  }
}

spec fn slot_after(slot: Slot, is_chosen: Bool, state: Symbol, mark: u8) -> Slot {
  if is_chosen { return Slot { code: code_of(state), mark } }
  if slot.mark < mark { slot } else { Slot { code: is_open, mark: 0 } }
}

// A slot is open, or has what was given, or what the choice that it's marked with has. One whose
// mark is beyond the case's choices is stale.
pub spec fn Slot.is_right(self, case: Case, entry: Entry) -> Bool {
  states = case.given.states
  if entry >= entry_count(states) { return @code == wall and @mark == 0 }
  if @code == is_open or @mark > case.picks.size { return true }
  if @mark == 0 {
    return @code == code_of(case.given.next(view_at(entry, states)))
  }

  pick = case.picks[@mark - 1]
  pick.entry == entry and @code == code_of(pick.state)
}

pub spec fn Small.is_right(self, case: Case) -> Bool {
  @states == case.given.states
    and @states <= max_small_states
    and every entry in 0..entry_limit(@states) { @slot(entry).is_right(case, Entry(entry)) }
}

pub spec fn CodeTable.is_right(self, case: Case) -> Bool {
  if @states <= max_small_states { return @small.is_right(case) }
  @states == case.given.states
    and @slots.size == entry_limit(@states)
    and (every entry in @chosen { entry < entry_count(@states) })
    and every entry, slot in @slots {
      slot.is_right(case, Entry(entry))
        and (slot.mark == 0 or (slot.mark <= @chosen.size and @chosen[slot.mark - 1] == entry))
    }
}

// It's right, and no slot is stale.
pub spec fn Small.is_current(self, case: Case) -> Bool {
  @is_right(case)
    and every entry in 0..entry_limit(@states) { @slot(entry).mark <= case.picks.size }
}

pub spec fn CodeTable.is_current(self, case: Case) -> Bool {
  @is_right(case)
    and every entry in 0..entry_limit(@states) { @slot(entry).mark <= case.picks.size }
}

pub proof fn is_right_earlier(table: CodeTable, small: Small, case: Case, earlier: Case) {
  require case.extends(earlier)
  claim if table.is_right(case) { table.is_right(earlier) }
  claim if small.is_right(case) { small.is_right(earlier) }
}

// What a cell's causes mean: every answer that agrees with those choices has the same cell there.
part of packed

// The row of a chain at one tick.
pub spec data Scene { case: Case, length: Length, tick: Int }

pub spec fn Scene.later(self, ticks: Int) -> Scene { Scene { ..self, tick: @tick + ticks } }

pub spec fn state_for(rule: Rule, entry: Int) -> rules.Symbol {
  if 0 <= entry < codes.entry_count(rule.states) {
    rule.next(codes.view_at(Entry(entry), rule.states))
  } else {
    wall
  }
}

// The cell gets its state from this entry.
pub spec fn Scene.uses<w>(self, cell: Int, entry: u16, causes: ChoiceSet<w>) -> Bool {
  opaque

  every rule: Rule {
    if @case.allows(causes, rule) {
      entry < codes.entry_limit(rule.states)
        and state_for(rule, entry) == state_at(rule, @length, @tick, cell)
    }
  }
}

// The cell has this code. An open one says nothing.
pub spec fn Scene.has<w>(self, cell: Int, code: u8, causes: ChoiceSet<w>) -> Bool {
  opaque

  code == is_open or every rule: Rule {
    if @case.allows(causes, rule) { code == code_of(state_at(rule, @length, @tick, cell)) }
  }
}

pub spec fn Word.lane(self, k: Int) -> ChoiceSet<w> {
  require 0 <= k < lanes

  ChoiceSet.in_lane<w>(@causes, k)
}

pub spec fn Word.is_aimed(self, scene: Scene, at: Int) -> Bool {
  every k in 0..lanes { scene.uses(lanes * at + k + 1, @entries[k], @lane(k)) }
}

pub spec fn Word.is_read(self, scene: Scene, at: Int) -> Bool {
  @is_aimed(scene, at)
    and every k in 0..lanes { scene.has(lanes * at + k + 1, @codes[k], @lane(k)) }
}

// The row's entries are right, though it may not have read them yet.
pub spec fn are_aimed<w>(row: [Word<w>], scene: Scene) -> Bool {
  scene.tick >= 1
    and row.size == word_count(scene.length)
    and every at, word in row { word.is_aimed(scene, at) }
}

pub spec fn are_read<w>(row: [Word<w>], scene: Scene) -> Bool {
  are_aimed(row, scene) and every at, word in row { word.is_read(scene, at) }
}

pub spec fn may_run<w>(word: Word<w>, table: Small, scene: Scene) -> Bool {
  scene.length <= lanes
    and scene.tick >= 1
    and word.is_aimed(scene, 0)
    and table.is_current(scene.case)
    and scene.case.picks.size <= 64 * w
}

pub spec fn Cells.describe(self, codes: Bytes) -> Bool {
  every k in 0..lanes {
    has_bit(@waiting, k) == (codes[k] < wall)
      and has_bit(@flashing, k) == (codes[k] == flashes)
      and has_bit(@open, k) == (codes[k] == is_open)
  }
}

pub spec fn Cells.sum_up<w>(self, row: [Word<w>]) -> Bool {
  (row.size != 1 or @describe(row[0].codes))
    and (@waiting == 0 or any word in row {
      any code in word.codes { code < wall }
    })
    and (@flashing == 0 or any word in row {
      any code in word.codes { code == flashes }
    })
    and (@open != 0 or has_none_open(row))
}

pub spec fn has_none_open<w>(row: [Word<w>]) -> Bool {
  every word in row {
    every code in word.codes { code != is_open }
  }
}

pub spec fn Kinds.has_code(self, code: u8) -> Bool {
  (@waiting and code < wall) or (@flashing and code == flashes)
}

pub spec fn goes_on(codes: Bytes) -> Bool {
  every code in codes { code < 0x80 }
}

// What's known from some causes is still known with more causes, or after more choices.
pub proof fn more_causes<w>(
  scene: Scene,
  case: Case,
  cell: Int,
  entry: u16,
  code: u8,
  causes: ChoiceSet<w>,
  more: ChoiceSet<w>,
) {
  require case.extends(scene.case), more.includes(causes)
  claim if scene.uses(cell, entry, causes) { Scene { ..scene, case }.uses(cell, entry, more) }
  claim if scene.has(cell, code, causes) { Scene { ..scene, case }.has(cell, code, more) }

  reasons.allows_fewer(case, more, scene.case, causes)
}

// Reading

// The parts before this one have gained the choices that these marks stand for.
spec fn are_marked<w>(
  causes: [Plane; w],
  before: [Plane; w],
  marks: [u16; lanes],
  done: Int,
) -> Bool {
  every part in 0..w {
    every k in 0..lanes {
      causes[part][k]
        == if part < done { before[part][k] | bit_for(marks[k], part) } else { before[part][k] }
    }
  }
}

proof fn word_is_read<w>(
  word: Word<w>,
  before: Word<w>,
  marks: [u16; lanes],
  scene: Scene,
  at: Int,
) {
  require before.is_aimed(scene, at), scene.case.picks.size <= 64 * w
  require word.entries == before.entries, are_marked(word.causes, before.causes, marks, w)
  require every k in 0..lanes {
    if word.entries[k] < codes.entry_limit(scene.case.given.states) {
      marks[k] <= scene.case.picks.size
        and Slot { code: word.codes[k], mark: marks[k] }.is_right(
          scene.case,
          Entry(word.entries[k]),
        )
    }
  }

  claim word.is_read(scene, at)

  prove every k in 0..lanes {
    scene.uses(lanes * at + k + 1, word.entries[k], word.lane(k))
      and scene.has(lanes * at + k + 1, word.codes[k], word.lane(k))
  } by {
    prove word.lane(k).includes(before.lane(k))
    prove if 0 < marks[k] <= 64 * w { word.lane(k).has(marks[k] - 1) }
    more_causes(
      scene,
      scene.case,
      lanes * at + k + 1,
      word.entries[k],
      0,
      before.lane(k),
      word.lane(k),
    )
    cell_is_read(
      scene,
      lanes * at + k + 1,
      word.entries[k],
      Slot { code: word.codes[k], mark: marks[k] },
      word.lane(k),
    )
  }
}

proof fn cell_is_read<w>(scene: Scene, cell: Int, entry: u16, slot: Slot, causes: ChoiceSet<w>) {
  require scene.uses(cell, entry, causes)
  require if entry < codes.entry_limit(scene.case.given.states) {
    slot.mark <= scene.case.picks.size
      and slot.is_right(scene.case, Entry(entry))
      and (slot.mark == 0 or causes.has(slot.mark - 1))
  }

  claim scene.has(cell, slot.code, causes)
}

// Stepping

// These entries are for the views of those codes.
spec fn follow(
  entries: [u16; lanes],
  codes: Bytes,
  before: u8,
  after: u8,
  states: rules.StateCount,
) -> Bool {
  every k in 0..lanes {
    is_entry_for(
      entries[k],
      if k == 0 { before } else { codes[k - 1] },
      codes[k],
      if k == lanes - 1 { after } else { codes[k + 1] },
      states,
    )
  }
}

spec fn is_spread(wider: Plane, causes: Plane, before: u64, after: u64) -> Bool {
  every k in 0..lanes {
    wider[k]
      == (if k == 0 { before } else { causes[k - 1] })
        | causes[k]
        | (if k == lanes - 1 { after } else { causes[k + 1] })
  }
}

spec fn code_before<w>(row: [Word<w>], at: Int) -> u8 {
  if row.get(at - 1) is some(word) { word.codes[lanes - 1] } else { wall }
}

spec fn code_after<w>(row: [Word<w>], at: Int) -> u8 {
  if row.get(at + 1) is some(word) { word.codes[0] } else { wall }
}

spec fn cause_before<w>(row: [Word<w>], at: Int, part: Int) -> u64 {
  require 0 <= part < w

  if row.get(at - 1) is some(word) { word.causes[part][lanes - 1] } else { 0 }
}

spec fn cause_after<w>(row: [Word<w>], at: Int, part: Int) -> u64 {
  require 0 <= part < w

  if row.get(at + 1) is some(word) { word.causes[part][0] } else { 0 }
}

spec fn has_spread<w>(plane: Plane, row: [Word<w>], at: Int, part: Int, is_done: Bool) -> Bool {
  require 0 <= at < row.size, 0 <= part < w

  if is_done {
    is_spread(plane, row[at].causes[part], cause_before(row, at, part), cause_after(row, at, part))
  } else {
    plane == row[at].causes[part]
  }
}

// Each cell has the causes that it and its neighbors had.
spec fn Word.inherits(self, word: Word<w>) -> Bool {
  every k in 0..lanes {
    every near in max(k - 1, 0)..=min(k + 1, lanes - 1) { @lane(k).includes(word.lane(near)) }
  }
}

proof fn spread_inherits<w>(next: Word<w>, word: Word<w>) {
  require every part in 0..w {
    any before: u64 {
      any after: u64 {
        is_spread(next.causes[part], word.causes[part], before, after)
      }
    }
  }

  claim next.inherits(word)

  prove every k in 0..lanes {
    every near in max(k - 1, 0)..=min(k + 1, lanes - 1) { next.lane(k).includes(word.lane(near)) }
  } by {
    lane_includes(next, k, word, near)
  }
}

proof fn lane_includes<w>(word: Word<w>, k: Int, other: Word<w>, j: Int) {
  require 0 <= k < lanes, 0 <= j < lanes
  require every part in 0..w { other.causes[part][j] & ~word.causes[part][k] == 0 }
  claim word.lane(k).includes(other.lane(j))
}

proof fn cell_is_aimed<w>(
  scene: Scene,
  cell: Int,
  entry: u16,
  left: u8,
  own: u8,
  right: u8,
  causes: ChoiceSet<w>,
) {
  require scene.tick >= 0, cell >= 1, left < 0x80, own < 0x80, right < 0x80
  require scene.has(cell - 1, left, causes),
    scene.has(cell, own, causes),
    scene.has(cell + 1, right, causes)
  require is_entry_for(entry, left, own, right, scene.case.given.states)
  claim scene.later(1).uses(cell, entry, causes)
}

proof fn next_word_is_aimed<w>(
  next: Word<w>,
  word: Word<w>,
  before: u8,
  after: u8,
  scene: Scene,
  at: Int,
) {
  require at >= 0,
    scene.tick >= 0,
    word.is_read(scene, at),
    goes_on(word.codes),
    before < 0x80,
    after < 0x80
  require follow(next.entries, word.codes, before, after, scene.case.given.states)
  require (at == 0 and before == wall) or scene.has(lanes * at, before, next.lane(0))
  require (lanes * (at + 1) >= scene.length and after == wall)
    or scene.has(lanes * (at + 1) + 1, after, next.lane(lanes - 1))
  require next.inherits(word)

  claim next.is_aimed(scene.later(1), at)

  prove every k in 0..lanes {
    scene.later(1).uses(lanes * at + k + 1, next.entries[k], next.lane(k))
  } by {
    cell = lanes * at + k + 1
    left = if k == 0 { before } else { word.codes[k - 1] }
    right = if k == lanes - 1 { after } else { word.codes[k + 1] }
    prove every near in max(k - 1, 0)..=min(k + 1, lanes - 1) {
      scene.has(lanes * at + near + 1, word.codes[near], next.lane(k))
    } by {
      more_causes(
        scene,
        scene.case,
        lanes * at + near + 1,
        0,
        word.codes[near],
        word.lane(near),
        next.lane(k),
      )
    }

    cell_is_aimed(scene, cell, next.entries[k], left, word.codes[k], right, next.lane(k))
  }
}

proof fn next_row_is_aimed<w>(next: [Word<w>], row: [Word<w>], scene: Scene) {
  require next.size == row.size, are_read(row, scene), every word in row { goes_on(word.codes) }
  require every at, word in next {
    follow(
      word.entries,
      row[at].codes,
      code_before(row, at),
      code_after(row, at),
      scene.case.given.states,
    )
  }

  require every at, word in next {
    every part in 0..w { has_spread(word.causes[part], row, at, part, true) }
  }

  claim are_aimed(next, scene.later(1))

  prove every at in 0..next.size { next[at].is_aimed(scene.later(1), at) } by {
    if at > 0 {
      lane_includes(next[at], 0, row[at - 1], lanes - 1)
      more_causes(
        scene,
        scene.case,
        lanes * at,
        0,
        code_before(row, at),
        row[at - 1].lane(lanes - 1),
        next[at].lane(0),
      )
    }

    if at + 1 < row.size {
      lane_includes(next[at], lanes - 1, row[at + 1], 0)
      more_causes(
        scene,
        scene.case,
        lanes * (at + 1) + 1,
        0,
        code_after(row, at),
        row[at + 1].lane(0),
        next[at].lane(lanes - 1),
      )
    }

    // Naming the causes that come in from either side keeps this proof quick.
    prove every part in 0..w {
      is_spread(
        next[at].causes[part],
        row[at].causes[part],
        cause_before(row, at, part),
        cause_after(row, at, part),
      )
    }

    spread_inherits(next[at], row[at])
    next_word_is_aimed(next[at], row[at], code_before(row, at), code_after(row, at), scene, at)
  }
}

// Starting

spec fn first_code(length: Int, cell: Int) -> u8 {
  if cell < 1 or cell > length { wall } else if cell == 1 { touched } else { rest }
}

spec fn Word.is_first(self, at: Int, length: Int, states: rules.StateCount) -> Bool {
  every k in 0..lanes {
    cell = lanes * at + k + 1
    is_entry_for(
      @entries[k],
      first_code(length, cell - 1),
      first_code(length, cell),
      first_code(length, cell + 1),
      states,
    )
  }
}

proof fn first_row_is_aimed<w>(row: [Word<w>], scene: Scene) {
  require scene.tick == 1, row.size == word_count(scene.length)
  require every at, word in row { word.is_first(at, scene.length, scene.case.given.states) }
  claim are_aimed(row, scene)

  prove every at in 0..row.size {
    every k in 0..lanes {
      scene.uses(lanes * at + k + 1, row[at].entries[k], row[at].lane(k))
    }
  }
}

// A word in registers

spec fn widened(bytes: Bytes) -> [u16; lanes] {
  opaque

  claim every k in 0..lanes { result[k] == bytes[k] }

  var wide = [u16(0); lanes]
  for k in 0..lanes { wide[k] = bytes[k] }
  wide
}

spec fn word_of<w>(causes: [Plane; w], entries: Bytes, codes: Bytes) -> Word<w> {
  Word { causes, entries: widened(entries), codes }
}

proof fn narrow_word_is_aimed<w>(narrow: Word<w>, word: Word<w>, scene: Scene) {
  require word.is_aimed(scene, 0), scene.case.given.states <= codes.max_small_states
  require narrow.causes == word.causes,
    every k in 0..lanes { narrow.entries[k] == u8.wrap(word.entries[k]) }
  claim narrow.is_aimed(scene, 0)
}

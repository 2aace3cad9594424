// What a search knows to be true as it goes.
part of search

spec fn picks_of<w>(choices: [Choice<w>]) -> List<Pick> {
  choices.map(choice => Pick { entry: choice.entry, state: choice.state })
}

// The case that has this many of its choices.
spec fn Search.case(self, count: Int) -> Case {
  require 0 <= count <= @choices.size

  Case { given: @given, puzzle: @puzzle, picks: picks_of(@choices[..count]) }
}

// Each choice's blame rules out the states that it says.
spec fn Search.are_justified(self) -> Bool {
  every depth, choice in @choices {
    choice.entry < codes.entry_count(@given.states)
      and @case(depth).rules_out(choice.blame, choice.entry, choice.ruled_out)
  }
}

spec fn Search.is_for(self, given: Rule, puzzle: Puzzle) -> Bool {
  @given == given and @puzzle == puzzle and @order.states == given.states
}

spec fn Search.is_like(self, other: Search<w>) -> Bool {
  @given == other.given and @puzzle == other.puzzle and @order.states == other.order.states
}

// The case that has all but its latest choice.
spec fn Search.settled(self) -> Case { @case(max(@choices.size - 1, 0)) }

spec fn Search.scene(self) -> Scene { @row.scene(@case(@choices.size)) }
spec fn Row.scene(self, case: Case) -> Scene { Scene { case, length: @length, tick: @tick } }

spec fn Row.words_in<w>(self, words: [Word<w>]) -> [Word<w>] {
  end = @at + packed.word_count(@length)
  if end <= words.size { words[@at..end] } else { [] }
}

spec fn Search.current_row(self) -> [Word<w>] { @row.words_in(@words) }

spec fn Row.is_right<w>(self, words: [Word<w>], case: Case) -> Bool {
  case.puzzle.lengths.has(@length)
    and @earliest == case.puzzle.earliest(@length)
    and @deadline == case.puzzle.deadline.tick(@length)
    and packed.are_aimed(@words_in(words), @scene(case))
}

spec fn Row.limit(self) -> Int { @at + packed.word_count(@length) }

spec fn Search.kept_limit(self) -> Int {
  if @choices.last() is some(choice) { choice.row.limit() } else { 0 }
}

// The choices' rows are right, and lie in order. Short ones have a word each.
spec fn Search.keeps_rows(self) -> Bool {
  every depth, choice in @choices {
    choice.row.is_right(@words, @case(depth))
      and (choice.row.length > lanes or choice.row.at == depth)
      and every earlier in 0..depth { @choices[earlier].row.limit() <= choice.row.at }
  }
}

spec fn Search.has_sound_choices(self) -> Bool {
  @order.states == @given.states and @choices.size <= 64 * w and @are_justified() and @keeps_rows()
}

spec fn Search.may_start(self, length: Int) -> Bool {
  if @choices.last() is some(choice) { choice.row.length <= length } else { true }
}

spec fn Search.has_sound_row(self) -> Bool {
  @row.is_right(@words, @case(@choices.size))
    and @may_start(@row.length)
    and (@landmark.codes.size == 0
      or @landmark.is_right(Scene { ..@scene(), tick: @landmark.tick }))
}

spec fn Landmark.is_right(self, scene: Scene) -> Bool {
  @tick >= 1 and @codes.size == packed.word_count(scene.length) and every at, word in @codes {
    every k in 0..lanes {
      word[k] != codes.is_open and scene.has(lanes * at + k + 1, word[k], @causes)
    }
  }
}

spec fn Search.has_sound_table(self) -> Bool {
  @table.is_right(@settled()) and (@choices.size > 0 or @table.is_current(@settled()))
}

spec fn Search.suits(self, small: codes.Small) -> Bool {
  small.is_right(@settled()) and (@choices.size > 0 or small.is_current(@settled()))
}

spec fn Search.has_turned(self, progress: Progress) -> Bool {
  @has_sound_choices()
    and if progress is :exhausted {
      @case(@choices.size).is_conflict(@final_blame)
    } else {
      @has_sound_row()
    }
}

// All that it believes is true. Once it's exhausted, no answer agrees with its final blame.
spec fn Search.is_sound(self, progress: Progress) -> Bool {
  @has_turned(progress) and @has_sound_table()
}

spec fn Search.is_at_turn(self, size: Int, cells: Cells) -> Bool {
  @has_sound_choices()
    and @has_sound_row()
    and size == packed.word_count(@row.length)
    and @row.at == @kept_limit()
    and packed.are_read(@current_row(), @scene())
    and cells.sum_up(@current_row())
}

spec fn Search.may_blame(self, conflict: ChoiceSet<w>, depth: Int) -> Bool {
  @has_sound_choices()
    and @case(@choices.size).is_conflict(conflict)
    and every other in depth + 1..64 * w { not conflict.has(other) }
}

spec fn Search.is_back_from(self, was: Search<w>) -> Bool {
  was.settled().extends(@settled()) and (@choices.size > 0 or was.choices.size == 0)
}

spec fn Search.has_picks_of(self, other: Search<w>) -> Bool {
  @choices.size == other.choices.size and every depth, choice in @choices {
    choice.entry == other.choices[depth].entry and choice.state == other.choices[depth].state
  }
}

// Keeping the choices

proof fn ends_are_known<w>(search: Search<w>) {
  require search.has_sound_choices(), search.has_sound_row()
  claim search.row.limit() <= search.words.size and search.kept_limit() <= search.words.size
  claim if search.row.length <= lanes { search.kept_limit() == search.choices.size }
  claim search.case(search.choices.size).extends(search.settled())
  claim if search.choices.last() is some(last) {
    last.entry < codes.entry_count(search.given.states)
      and search.case(search.choices.size) == search.settled().with_pick(last.entry, last.state)
  }
}

// Two searches have the same cases as far as they have the same picks.
proof fn same_cases<w>(a: Search<w>, b: Search<w>) {
  require a.given == b.given, a.puzzle == b.puzzle
  claim every count in 0..=min(a.choices.size, b.choices.size) {
    if every depth in 0..count {
      a.choices[depth].entry == b.choices[depth].entry
        and a.choices[depth].state == b.choices[depth].state
    } {
      a.case(count) == b.case(count)
    }
  }
}

// It has some of the other's first choices, and their rows. Only its last may have another state.
spec fn Search.has_rows_of(self, was: Search<w>) -> Bool {
  @is_like(was)
    and @choices.size <= was.choices.size
    and (every depth, choice in @choices {
      other = was.choices[depth]
      choice.row == other.row
        and choice.entry == other.entry
        and (choice.state == other.state or depth == @choices.size - 1)
    })
    and every at in 0..min(@kept_limit(), was.words.size) {
      at < @words.size and @words[at] == was.words[at]
    }
}

proof fn keeps_rows<w>(now: Search<w>, was: Search<w>) {
  require was.keeps_rows(), now.has_rows_of(was)
  claim now.keeps_rows()
    and every depth in 0..now.choices.size { now.case(depth) == was.case(depth) }

  same_cases(now, was)
  prove every choice in now.choices {
    choice.row.words_in(now.words) == choice.row.words_in(was.words)
  }
}

proof fn keeps_choices<w>(now: Search<w>, was: Search<w>) {
  require was.has_sound_choices(), now.has_rows_of(was)
  require every depth, choice in now.choices {
    choice.blame == was.choices[depth].blame and choice.ruled_out == was.choices[depth].ruled_out
  }

  claim now.has_sound_choices()

  keeps_rows(now, was)
}

proof fn same_but_for_table<w>(now: Search<w>, was: Search<w>, progress: Progress) {
  require was.has_turned(progress), identical(now, Search { ..was, table: now.table })
  claim now.has_turned(progress)
}

proof fn has_stepped<w>(now: Search<w>, was: Search<w>) {
  require was.has_sound_choices(),
    was.has_sound_row(),
    now.has_rows_of(was),
    now.choices == was.choices
  require now.landmark == was.landmark,
    now.row == Row { ..was.row, at: now.row.at, tick: now.row.tick }
  require packed.are_read(now.current_row(), was.scene().later(now.row.tick - was.row.tick))
  claim now.has_sound_choices()
    and now.has_sound_row()
    and packed.are_read(now.current_row(), now.scene())

  keeps_choices(now, was)
}

proof fn is_aimed_later<w>(row: [Word<w>], scene: Scene, case: Case) {
  require packed.are_aimed(row, scene), case.extends(scene.case)
  claim packed.are_aimed(row, Scene { ..scene, case })

  prove every at in 0..row.size {
    every k in 0..lanes {
      Scene { ..scene, case }.uses(lanes * at + k + 1, row[at].entries[k], row[at].lane(k))
    }
  } by {
    packed.more_causes(
      scene,
      case,
      lanes * at + k + 1,
      row[at].entries[k],
      0,
      row[at].lane(k),
      row[at].lane(k),
    )
  }
}

proof fn resumes<w>(search: Search<w>) {
  require search.has_sound_choices(), search.landmark.codes.size == 0
  require search.choices.last() is some(last) and search.row == last.row
  claim search.has_sound_row()

  is_aimed_later(
    search.current_row(),
    search.row.scene(search.settled()),
    search.case(search.choices.size),
  )
}

proof fn has_chosen<w>(now: Search<w>, was: Search<w>) {
  spec count = was.choices.size

  require was.has_sound_choices(),
    was.has_sound_row(),
    was.row.at == was.kept_limit(),
    count < 64 * w
  require now.is_like(was), now.row == was.row, now.landmark.codes.size == 0
  require now.words.size >= was.words.size, now.words[..was.words.size] == was.words
  require now.choices.size == count + 1,
    now.choices[..count] == was.choices,
    now.choices[count].row == was.row
  require now.choices[count].entry < codes.entry_count(was.given.states)
  require was.case(count)
    .rules_out(now.choices[count].blame, now.choices[count].entry, now.choices[count].ruled_out)

  claim now.has_sound_choices() and now.has_sound_row() and now.settled() == was.case(count)

  prove every depth in 0..=count { now.case(depth) == was.case(depth) } by { same_cases(now, was) }
  prove every choice in now.choices {
    choice.row.words_in(now.words) == choice.row.words_in(was.words)
  }

  prove now.keeps_rows()
  resumes(now)
}

proof fn has_ruled_out<w>(now: Search<w>, was: Search<w>, conflict: ChoiceSet<w>, depth: Int) {
  require 0 <= depth < was.choices.size, was.may_blame(conflict, depth)
  require now.has_rows_of(was), now.has_picks_of(was)
  require every other, choice in now.choices { other == depth or choice == was.choices[other] }
  require now.choices[depth].blame.includes(was.choices[depth].blame)
  require every other in 0..depth {
    if conflict.has(other) { now.choices[depth].blame.has(other) }
  }

  require every state in 0..32 {
    if has_bit32(now.choices[depth].ruled_out, state) {
      state == was.choices[depth].state or has_bit32(was.choices[depth].ruled_out, state)
    }
  }

  claim now.has_sound_choices()

  keeps_rows(now, was)
  (case, choice) = (was.case(depth), now.choices[depth])
  reasons.allows_fewer(case, choice.blame, case, was.choices[depth].blame)
  reasons.conflict_rules_out(was.case(was.choices.size), case, conflict, choice.blame)
  prove case.rules_out(choice.blame, choice.entry, choice.ruled_out)
}

// Why a row is a conflict

// The set has the causes of a cell of one of these kinds.
spec fn points_at<w>(set: ChoiceSet<w>, row: [Word<w>], kinds: Kinds) -> Bool {
  any word in row {
    any k in 0..lanes { kinds.has_code(word.codes[k]) and set.includes(word.lane(k)) }
  }
}

spec fn is_in_puzzle<w>(row: [Word<w>], scene: Scene) -> Bool {
  packed.are_read(row, scene) and scene.case.puzzle.lengths.has(scene.length)
}

// Every answer that agrees with the set has only cells of these kinds in this row.
spec fn shows<w>(scene: Scene, set: ChoiceSet<w>, kinds: Kinds) -> Bool {
  every rule: Rule {
    first = state_at(rule, scene.length, scene.tick, 1)
    if scene.case.allows(set, rule) {
      (kinds.waiting and first < rules.wall) or (kinds.flashing and first == rules.flash)
    }
  }
}

proof fn pointing_shows<w>(row: [Word<w>], scene: Scene, set: ChoiceSet<w>, kinds: Kinds) {
  require is_in_puzzle(row, scene), points_at(set, row, kinds)
  claim shows(scene, set, kinds)

  prove every at in 0..row.size {
    every k in 0..lanes {
      if kinds.has_code(row[at].codes[k]) and set.includes(row[at].lane(k)) {
        shows(scene, set, kinds)
      }
    }
  } by {
    packed.more_causes(
      scene,
      scene.case,
      lanes * at + k + 1,
      0,
      row[at].codes[k],
      row[at].lane(k),
      set,
    )
    cell_shows(scene, lanes * at + k + 1, row[at].codes[k], set, kinds)
  }
}

proof fn cell_shows<w>(scene: Scene, cell: Int, code: u8, set: ChoiceSet<w>, kinds: Kinds) {
  require scene.tick >= 0,
    scene.case.puzzle.lengths.has(scene.length),
    scene.has(cell, code, set),
    kinds.has_code(code)
  claim shows(scene, set, kinds)

  prove every rule: Rule {
    first = state_at(rule, scene.length, scene.tick, 1)
    if scene.case.allows(set, rule) {
      (kinds.waiting and first < rules.wall) or (kinds.flashing and first == rules.flash)
    }
  } by {
    signals.keeps_time(rule, scene.case.puzzle, scene.length, scene.tick, cell)
  }
}

proof fn mistimed_is_conflict<w>(row: [Word<w>], scene: Scene, set: ChoiceSet<w>, kinds: Kinds) {
  require is_in_puzzle(row, scene), points_at(set, row, kinds)
  require not kinds.flashing or scene.tick < scene.case.puzzle.earliest(scene.length)
  require not kinds.waiting or scene.tick >= scene.case.puzzle.deadline.tick(scene.length)
  claim scene.case.is_conflict(set)

  pointing_shows(row, scene, set, kinds)
  prove every rule: Rule { not scene.case.allows(set, rule) } by {
    signals.keeps_time(rule, scene.case.puzzle, scene.length, scene.tick, 1)
  }
}

proof fn split_is_conflict<w>(row: [Word<w>], scene: Scene, set: ChoiceSet<w>) {
  require is_in_puzzle(row, scene)
  require points_at(set, row, Kinds { waiting: true }),
    points_at(set, row, Kinds { flashing: true })
  claim scene.case.is_conflict(set)

  pointing_shows(row, scene, set, Kinds { waiting: true })
  pointing_shows(row, scene, set, Kinds { flashing: true })
}

proof fn row_rules_out<w>(
  search: Search<w>,
  row: [Word<w>],
  at: Int,
  k: Int,
  ruled_out: States,
  blame: ChoiceSet<w>,
) {
  spec scene = search.scene()

  require search.has_sound_row(), packed.are_read(row, scene), 0 <= at < row.size, 0 <= k < lanes
  require row[at].entries[k] < codes.entry_count(search.given.states), row[at].entries[k] < 1 << 12

  spec is_too_soon =
    scene.tick < search.row.earliest or points_at(blame, row, Kinds { waiting: true })
  spec is_due = scene.tick >= search.row.deadline or points_at(blame, row, Kinds { flashing: true })

  require ruled_out == 0 or blame.includes(row[at].lane(k))
  require ruled_out == 0
    or (ruled_out == 1 << rules.flash and is_too_soon)
    or (ruled_out == search.waiting_states and is_due)

  claim scene.case.rules_out(blame, Entry(row[at].entries[k]), ruled_out)

  if ruled_out == 0 { return }
  (cell, entry) = (lanes * at + k + 1, Entry(row[at].entries[k]))
  packed.more_causes(scene, scene.case, cell, entry, 0, row[at].lane(k), blame)
  prove scene.uses(cell, entry, blame)
  if points_at(blame, row, Kinds { waiting: true }) {
    pointing_shows(row, scene, blame, Kinds { waiting: true })
  }

  if points_at(blame, row, Kinds { flashing: true }) {
    pointing_shows(row, scene, blame, Kinds { flashing: true })
  }

  prove every rule: Rule {
    if scene.case.allows(blame, rule) {
      not has_bit32(ruled_out, rule.next(codes.view_at(entry, rule.states)))
    }
  } by {
    prove rule.next(codes.view_at(entry, rule.states))
      == state_at(rule, scene.length, scene.tick, cell)
    signals.keeps_time(rule, scene.case.puzzle, scene.length, scene.tick, cell)
  }
}

spec fn has_all_causes<w>(set: ChoiceSet<w>, row: [Word<w>]) -> Bool {
  every word in row {
    every k in 0..lanes { set.includes(word.lane(k)) }
  }
}

proof fn causes_decide_row<w>(row: [Word<w>], scene: Scene, set: ChoiceSet<w>) {
  require packed.are_read(row, scene), has_all_causes(set, row)
  claim every at in 0..row.size {
    every k in 0..lanes { scene.has(lanes * at + k + 1, row[at].codes[k], set) }
  } by {
    packed.more_causes(
      scene,
      scene.case,
      lanes * at + k + 1,
      0,
      row[at].codes[k],
      row[at].lane(k),
      set,
    )
  }
}

spec fn Search.repeats_landmark(self) -> Bool {
  @landmark.codes.size > 0 and @landmark.tick < @row.tick and every at, word in @current_row() {
    at < @landmark.codes.size and word.codes == @landmark.codes[at]
  }
}

proof fn cycle_is_conflict<w>(search: Search<w>, set: ChoiceSet<w>) {
  spec (row, scene, landmark) = (search.current_row(), search.scene(), search.landmark)

  require search.has_sound_row(), search.repeats_landmark(), packed.are_read(row, scene)
  require has_all_causes(set, row), set.includes(landmark.causes)

  claim scene.case.is_conflict(set)

  earlier = Scene { ..scene, tick: landmark.tick }
  causes_decide_row(row, scene, set)
  prove every cell in 1..=scene.length {
    code = landmark.codes[(cell - 1) / lanes][(cell - 1) % lanes]
    code != codes.is_open and scene.has(cell, code, set) and earlier.has(cell, code, set)
  } by {
    (at, k) = ((cell - 1) / lanes, (cell - 1) % lanes)
    packed.more_causes(earlier, scene.case, cell, 0, landmark.codes[at][k], landmark.causes, set)
  }

  prove every rule: Rule { not scene.case.allows(set, rule) } by {
    prove every cell in 1..=scene.length {
      state = state_at(rule, scene.length, landmark.tick, cell)
      state != blank and state == state_at(rule, scene.length, scene.tick, cell)
    } by {
      code = landmark.codes[(cell - 1) / lanes][(cell - 1) % lanes]
      prove code == codes.code_of(state_at(rule, scene.length, landmark.tick, cell))
      prove code == codes.code_of(state_at(rule, scene.length, scene.tick, cell))
    }

    signals.never_repeats(rule, scene.case.puzzle, scene.length, landmark.tick, scene.tick)
  }
}

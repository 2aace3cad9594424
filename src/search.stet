// Searches for a table, by conflict-directed backjumping.
//
// It steps each chain in turn, shortest first, and chooses an entry when a cell first needs it.
// Every cell carries its causes: the choices that were used anywhere in its past. When a row goes
// wrong, the search jumps back to the latest choice behind one or two of its cells, and resumes
// from the row where that choice was made.
part sweep, proofs/search, proofs/sweep

import masks
import cpu/simd512
import ./chain { state_at }
import ./choice_set { ChoiceSet }
import ./codes { Entry, CodeTable, lanes }
import ./order { Order, States, only }
import ./packed { Cells, Kinds, Scene, Word, has_none_open }
import ./proofs/reasons { Case, are_named, names_given }
import ./proofs/signals
import ./puzzle { Length, Puzzle }
import ./rules { Rule, Symbol, View, blank }
import ./solution

// A step is the time that one word of a row takes. Each choice or failure takes about this many.
const steps_per_turn = 4

// Few chains repeat a row before they've run for this many ticks a cell.
const unwatched_ticks_per_cell = 4

// A row's words start at index `at` of the search's list.
type Row { at: Size, length: Length, tick: Int, earliest: Int, deadline: Int }

inline fn Row.end(self) -> Size { @at + packed.word_count(@length) }

type Choice<w> {
  row: Row,  // the row that first needed the entry, whose cells are still open
  entry: Entry,
  state: Symbol,
  named: States,  // the states that the given entries and the earlier choices mention
  untried: States,
  ruled_out: States,  // the states that are known to fail, given the choices in `blame`
  rounds: u8 = 0,     // how many of a sweep's rounds it has lasted, up to `settled_rounds`
  blame: ChoiceSet<w>,
}

// An earlier row of this run, unless it has no codes.
type Landmark<w> { codes: List<codes.Bytes> = [], tick: Int = 0, causes: ChoiceSet<w> }

// An entry, and the state that was chosen for it.
pub data Pick { entry: Entry, state: Symbol }

// It can make up to 64 * w choices.
pub type Search<w> {
  given: ProofOnly<Rule>,
  puzzle: Puzzle,
  pub order: Order,
  waiting_states: States,
  given_states: States,
  assumed: List<Pick>,  // these count as given, until the next `restart`
  assumed_states: States,
  pub readonly table: CodeTable,  // it takes in the latest choice only when the search runs on
  choices: List<Choice<w>>,
  tries_left: Int,
  floor: Size = 0,  // in a sweep, other searches may share this many of its choices
  // once it's exhausted, the choices below the floor that can't all stand
  final_blame: ChoiceSet<w>,
  row: Row,
  first_length: Length,
  pub readonly furthest: Length,  // the longest chain that it has started
  words: List<Word<w>>,           // each choice's row, and then the current one
  landmark: Landmark<w>,
}
  claim @table.states == @given.states and names_given(@given_states, @given)
  claim every state: Symbol {
    has_bit32(@waiting_states, state) == (state < @given.states - 1)
  }
  claim @waiting_states < 1 << 15

pub type Progress =
  | searching
  | found
  | exhausted
  | entered(Length)  // it has just made its first choice in this chain, having passed a shorter one
  | gave_up          // it has run out of tries, or of room for choices

pub fn Search.new<w>(given: Rule, puzzle: Puzzle) -> Search<w> {
  require puzzle.deadline.tick(puzzle.lengths.shortest()) >= 1
  claim result.is_for(given, puzzle) and result.choices.size == 0 and result.is_sound(:searching)

  var search = Search<w> {
    given: proof_only(given),
    puzzle,
    order: Order.rising(given.states),
    waiting_states: (u32(1) << (given.states - 1)) - 1,
    given_states: states_named_by(given),
    assumed: [],
    assumed_states: 0,
    table: CodeTable.new(given),
    choices: [],
    final_blame: ChoiceSet.empty<w>(),
    tries_left: Int.max_value(),
    row: Row { at: 0, length: 1, tick: 0, earliest: 0, deadline: 0 },
    first_length: puzzle.lengths.shortest(),
    furthest: 1,
    words: [],
    landmark: Landmark { causes: ChoiceSet.empty<w>() },
  }

  search.start_chain(puzzle.lengths.shortest())
  search
}

// Begins again at this length, with some open entries filled in. It will try about this many
// states.
pub fn Search.restart(edit self, assumed: [Pick], length: Length, tries: Int) {
  @choices.clear()
  @table.reopen_from(0)
  for pick in @assumed { @table.give(pick.entry, blank) }
  @assumed.clear()
  @assumed.extend(assumed)
  @assumed_states = 0
  for pick in assumed {
    @table.give(pick.entry, pick.state)
    @assumed_states |= only(pick.state)
  }

  @tries_left = tries
  @first_length = length
  @start_chain(length)
}

// Says whether a lone search rules out every table in about this many steps. It's far cheaper to
// start than a sweep.
pub fn is_soon_ruled_out(given: Rule, puzzle: Puzzle, steps: Int) -> Bool {
  claim if result { solution.is_impossible(given, puzzle) }

  var search = Search.new<1>(given, puzzle), remaining = steps
  loop {
    invariant search.is_for(given, puzzle) and search.is_sound(:searching)

    match search.run(edit remaining) {
      :entered(_) => {}
      :searching | :found | :gave_up => return false
      :exhausted => return search.final_blame.latest() is none
    }
  }
}

fn states_named_by(given: Rule) -> States {
  claim names_given(result, given)

  var named = only(rules.rest) | only(rules.touched) | only(rules.flash)
  views = given.views()
  for at, view in views {
    invariant has_bit32(named, rules.rest)
      and has_bit32(named, rules.touched)
      and has_bit32(named, rules.flash)
    invariant every done in views[..at] {
      if given.next(done) != blank {
        are_named(done, named) and has_bit32(named, given.next(done))
      }
    }

    next = given.next(view)
    if next == blank { continue }
    named |= symbols_in(view) | only(next)
  }

  named & ~only(rules.wall)
}

inline fn symbols_in(view: View) -> States {
  claim are_named(view, result)

  only(view.left) | only(view.own) | only(view.right)
}

pub inline fn Search.chosen_count(self) -> Size { @choices.size }

pub inline fn Search.pick_at(self, depth: Size) -> Pick {
  Pick { entry: @choices[depth].entry, state: @choices[depth].state }
}

// Returns the entries that have been assumed or chosen, in that order.
pub fn Search.picks(self) -> List<Pick> {
  var picks = List<Pick>()
  picks.reserve(@assumed.size + @choices.size)
  picks.extend(@assumed)
  for depth in 0..@choices.size { picks.push(@pick_at(depth)) }
  picks
}

// Searches on until it has something to report, or has used up these steps.
pub fn Search.run(edit self, edit steps: Int) -> Progress {
  claim @is_like(old self)
  claim if (old self).is_sound(:searching) { @is_sound(result) }

  var progress = Progress.searching
  while steps > 0 and progress is :searching {
    progress = if @has_short_row() {
      @run_short_rows(edit steps)
    } else {
      @run_any_rows(edit steps)
    }
  }

  progress
}

// Nearly all the work is on rows of one word and small tables, so they have a loop of their own.
inline fn Search.has_short_row(self) -> Bool {
  w <= 4 and @row.length <= lanes and @table.is_small()
}

// The table is copied to a local, so that it stays in registers.
simd fn Search.run_short_rows(edit self, edit steps: Int) -> Progress {
  claim @is_like(old self)
  claim if (old self).is_sound(:searching) and @table.states <= codes.max_small_states {
    @is_sound(result)
  }

  spec is_sound = @is_sound(:searching) and @table.states <= codes.max_small_states
  simd512.enable()
  var small = copy @table.small, progress = Progress.searching
  while steps > 0 and @row.length <= lanes {
    invariant small.states == @table.states and @is_like(old self) and progress is :searching
    invariant if is_sound { @has_sound_choices() and @has_sound_row() and @suits(small) }

    // The earlier choices' rows are short too, so each has one word.
    depth = @choices.size
    spec before = self
    proof if is_sound { ends_are_known(self) }
    if @choices.last() is some(choice) { small.choose(u8(choice.entry), choice.state, u8(depth)) }
    prove if is_sound {
      small.is_current(@case(depth)) and packed.may_run(@words[@row.at], small, @scene())
    }

    max_ticks = @row.next_stop() - @row.tick
    (cells, ticks) = packed.run_word<w>(edit @words, @row.at, depth, small, max_ticks)
    @row.at = depth
    @row.tick += ticks
    steps -= steps_per_turn + ticks
    proof if is_sound { has_stepped(self, before) }
    prove if is_sound { @is_at_turn(1, cells) }
    spec stepped = self
    progress = @turn(1, cells)
    proof if is_sound {
      codes.is_right_earlier(@table, small, stepped.case(depth), @settled())
    }

    prove if is_sound { @has_turned(progress) and @suits(small) }
    if progress is not :searching { break }
  }

  spec ended = self
  @table.set_small(small)
  proof if is_sound { same_but_for_table(self, ended, progress) }
  progress
}

simd fn Search.run_any_rows(edit self, edit steps: Int) -> Progress {
  claim @is_like(old self)
  claim if (old self).is_sound(:searching) { @is_sound(result) }

  spec is_sound = @is_sound(:searching)
  simd512.enable()
  while steps > 0 and not @has_short_row() {
    invariant @is_like(old self) and if is_sound { @is_sound(:searching) }

    spec before = self
    proof if is_sound { ends_are_known(self) }
    if @choices.last() is some(choice) {
      @table.choose(@choices.size - 1, choice.entry, choice.state)
    }

    size = packed.word_count(@row.length)
    if @row.at != @kept_end() { @words.copy_items(@row.at, @kept_end(), size) }
    @row.at = @kept_end()
    prove if is_sound {
      @words[@row.at..][..size] == before.current_row() and @table.is_current(before.scene().case)
    }

    edit row = @words[@row.at..][..size]
    @row.tick += packed.run_row<w>(edit row, @table, @row.next_stop() - @row.tick, edit steps)
    cells = packed.cells_in<w>(row)
    steps -= steps_per_turn * size
    proof if is_sound { has_stepped(self, before) }
    prove if is_sound { @is_at_turn(size, cells) }
    spec stepped = self
    progress = @turn(size, cells)
    proof if is_sound {
      codes.is_right_earlier(@table, @table.small, stepped.case(stepped.choices.size), @settled())
    }

    prove if is_sound { @is_sound(progress) }
    if progress is not :searching { return progress }
  }

  :searching
}

// Returns where the rows that choices will resume from end.
inline fn Search.kept_end(self) -> Size {
  if @choices.last() is some(choice) { choice.row.end() } else { 0 }
}

inline fn Search.start_chain(edit self, length: Length) {
  claim @is_like(old self) and @choices == old @choices and @table == old @table
  claim if (old self).has_sound_choices() and @puzzle.lengths.has(length) and @may_start(length) {
    @has_sound_choices() and @has_sound_row()
  }

  @row = Row {
    at: @kept_end(),
    length,
    tick: 1,
    earliest: @puzzle.earliest(length),
    deadline: @puzzle.deadline.tick(length),
  }

  @landmark.codes.clear()
  @furthest = max(@furthest, length)
  @words.grow_to(@row.end(), Word.empty<w>())
  packed.start<w>(edit @words[@row.at..@row.end()], @table, length)
  proof if (old self).has_sound_choices() { keeps_choices(self, old self) }
}

// Makes room for the current row, and for a copy after it.
inline fn Search.make_room(edit self) {
  claim identical(self, Search { ..old self, words: @words })
  claim @words.size >= old @words.size and @words[..old @words.size] == old @words

  size = @row.end() + packed.word_count(@row.length)
  if size > @words.size { @words.grow_to(size, Word.empty<w>()) }
}

// Returns the tick that this row may be stepped to before it's looked at.
inline fn Row.next_stop(self) -> Int {
  min(@deadline, max(@tick + 1, unwatched_ticks_per_cell * @length))
}

// Returns the cells that flash too soon, or that still wait at the deadline.
inline fn Row.mistimed(self) -> Kinds {
  Kinds { flashing: @tick < @earliest, waiting: @tick >= @deadline }
}

// Makes a choice, jumps back or starts the next chain, as the current row of this many words needs.
inline fn Search.turn(edit self, size: Size, cells: Cells) -> Progress {
  claim @is_like(old self) and @table == old @table
  claim if (old self).is_at_turn(size, cells) {
    @has_turned(result)
      and (old self).case(old @choices.size).extends(@settled())
      and (@choices.size > 0 or old @choices.size == 0)
  }

  spec is_sound = @is_at_turn(size, cells)
  spec scene = @scene()
  proof if is_sound { ends_are_known(self) }
  row = @words[@row.at..][..size]
  Cells { waiting, flashing, open } = cells

  // One branch covers both of the common failures, since neither can be predicted.
  var blame = ChoiceSet.empty<w>()
  if cells.select(@row.mistimed()) != 0 {
    blame = oldest_causes<w>(row, cells, @row.mistimed())
    proof if is_sound { mistimed_is_conflict(row, scene, blame, @row.mistimed()) }
  } else if (waiting != 0) & (flashing != 0) {
    blame = oldest_causes<w>(row, cells, Kinds { waiting: true })
      .union(oldest_causes<w>(row, cells, Kinds { flashing: true }))
    proof if is_sound { split_is_conflict(row, scene, blame) }
  } else if open != 0 {
    if @choices.size == 64 * w or @tries_left <= 0 { return :gave_up }
    previous_length = if @choices.last() is some(last) { last.row.length } else { @first_length }
    @choose(size, cells)
    return if previous_length < @row.length { :entered(@row.length) } else { :searching }
  } else if flashing != 0 {
    @start_chain(@puzzle.lengths.after(@row.length) else return :found)
    return :searching
  } else if @is_going_in_circles() {
    blame = @all_causes().union(@landmark.causes)
    proof if is_sound { cycle_is_conflict(self, blame) }
  } else {
    return :searching
  }

  prove if is_sound {
    @has_sound_choices() and @case(@choices.size).is_conflict(blame)
  }

  if @jump_back(blame) { :searching } else { :exhausted }
}

// Of these cells, returns the causes that allow the longest jump. It only looks at each word's
// first and last, since a cell between them nearly always has more.
inline fn oldest_causes<w>(row: [Word<w>], all: Cells, kinds: Kinds) -> ChoiceSet<w> {
  claim if all.sum_up(row) and all.select(kinds) != 0 { points_at(result, row, kinds) }

  if row.size == 1 { return oldest_in<w>(row[0], all.select(kinds)) }
  var oldest = ChoiceSet.full<w>()
  for at, word in row {
    invariant points_at(oldest, row, kinds)
      or ((every depth in 0..64 * w { oldest.has(depth) }) and every i in 0..at {
        every code in row[i].codes { not kinds.has_code(code) }
      })

    cells = word.cells().select(kinds)
    if cells != 0 { oldest = oldest.older(oldest_in<w>(word, cells)) }
  }

  oldest
}

inline fn oldest_in<w>(word: Word<w>, cells: u16) -> ChoiceSet<w> {
  claim any k in 0..lanes { has_bit(cells, k) and result == word.lane(k) }

  word.causes_of(cells.trailing_zeros()).older(word.causes_of(cells.bit_width() - 1))
}

// Makes a choice for the first cell whose entry is open.
inline fn Search.choose(edit self, size: Size, cells: Cells) {
  claim @is_like(old self) and @table == old @table and @row == old @row
  claim if (old self).is_at_turn(size, cells) and old @choices.size < 64 * w {
    @has_sound_choices()
      and @has_sound_row()
      and @choices.size > 0
      and @settled() == (old self).case(old @choices.size)
  }

  spec is_sound = @is_at_turn(size, cells) and @choices.size < 64 * w
  row = @words[@row.at..][..size]
  var at: Size = 0
  while at + 1 < size and row[at].cells().open == 0 { at += 1 }
  cell = (if size == 1 { cells.open } else { row[at].cells().open }).trailing_zeros()
  named = if @choices.last() is some(previous) {
    previous.named | only(previous.state)
  } else {
    @given_states | @assumed_states
  }

  // States that nothing mentions yet differ only in their letters, so one stands for them all.
  unnamed = @waiting_states & ~named
  offered = named | (unnamed & (0 -% unnamed))

  (ruled_out, blame) = @settled_by_row(row, cells, at, cell)
  entry = row[at].entry(cell)
  state = @order.next(entry, offered & ~ruled_out)
  untried = offered & ~ruled_out & ~only(state)
  @choices.push(Choice { row: @row, entry, state, named, untried, ruled_out, blame })
  @tries_left -= 1
  @landmark.codes.clear()
  @make_room()
  proof if is_sound { has_chosen(self, old self) }
}

// The row often settles whether a cell flashes. The states that it rules out aren't tried, but
// they're blamed on the same choices as if they had been.
inline fn Search.settled_by_row(
  self,
  row: [Word<w>],
  cells: Cells,
  at: Size,
  cell: masks.Lane16,
) -> (States, ChoiceSet<w>) {
  claim if at < row.size
      and @has_sound_row()
      and packed.are_read(row, @scene())
      and cells.sum_up(row)
      and row[at].entries[cell] < codes.entry_count(@given.states) {
    @scene().case.rules_out(result.1, Entry(row[at].entries[cell]), result.0)
  } by {
    row_rules_out(self, row, at, cell, result.0, result.1)
  }

  causes = row[at].causes_of(cell)
  if @row.tick < @row.earliest {
    (only(rules.flash), causes)
  } else if @row.tick >= @row.deadline {
    (@waiting_states, causes)
  } else if cells.waiting != 0 {
    (only(rules.flash), causes.union(oldest_causes<w>(row, cells, Kinds { waiting: true })))
  } else if cells.flashing != 0 {
    (@waiting_states, causes.union(oldest_causes<w>(row, cells, Kinds { flashing: true })))
  } else {
    (0, ChoiceSet.empty<w>())
  }
}

// Gives the latest choice a state that it hasn't had.
inline fn Search.try_next_state(edit self) {
  claim @is_like(old self) and @table == old @table and @words == old @words
  claim @choices.size == old @choices.size
    and @choices.size > 0
    and @settled() == (old self).settled()
  claim @row == (old @choices)[@choices.size - 1].row
  claim if (old self).has_sound_choices() { @has_sound_choices() and @has_sound_row() }

  edit choice = @choices[@choices.size - 1]
  choice.state = @order.next(choice.entry, choice.untried)
  choice.untried &= ~only(choice.state)
  @tries_left -= 1
  @row = choice.row
  @landmark.codes.clear()
  proof if (old self).has_sound_choices() { resumes(self) }
}

// Undoes every choice after the latest one that's to blame, and changes that one. If it has no
// state left to try, the blame passes to all that made its states fail. Returns false if no choice
// that it may change is to blame.
inline fn Search.jump_back(edit self, conflict: ChoiceSet<w>) -> Bool {
  claim @is_like(old self) and @table == old @table and @is_back_from(old self)
  claim if (old self).has_sound_choices()
      and (old self).case(old @choices.size).is_conflict(conflict) {
    @has_turned(if result { :searching } else { :exhausted })
  }

  spec is_sound = @has_sound_choices() and @case(@choices.size).is_conflict(conflict)
  var blame = conflict
  while blame.latest() is some(depth) {
    invariant if is_sound {
      @has_sound_choices() and @case(@choices.size).is_conflict(blame)
    }

    if depth < @floor and (depth + 1 < @floor or @choices[depth].untried == 0) { break }
    if @jump_back_once(blame, depth) { return true }
    blame = @choices[depth].blame
  }

  @final_blame = blame
  false
}

// Returns false if the choice at this depth has no state left to try.
inline fn Search.jump_back_once(edit self, blame: ChoiceSet<w>, depth: Size) -> Bool {
  claim @is_like(old self)
    and @table == old @table
    and @is_back_from(old self)
    and @choices.size == depth + 1
  claim if (old self).may_blame(blame, depth) {
    @has_sound_choices()
      and if result {
        @has_sound_row()
      } else {
        @case(depth + 1).is_conflict(@choices[depth].blame)
      }
  }

  @rule_out_state(blame, depth)
  spec blamed = self
  @choices.truncate(depth + 1)
  proof same_cases(self, blamed)
  if @choices[depth].untried == 0 {
    if not @has_ruled_out_all(depth) { panic("the search skipped a state") }
    proof reasons.allows_fewer(
      @case(depth + 1),
      @choices[depth].blame,
      @case(depth),
      @choices[depth].blame,
    )
    return false
  }

  @try_next_state()
  true
}

// Gives up on the state of a conflict's latest choice.
inline fn Search.rule_out_state(edit self, conflict: ChoiceSet<w>, depth: Size) {
  claim identical(self, Search { ..old self, choices: @choices }) and depth < @choices.size
  claim @has_picks_of(old self)
  claim if (old self).may_blame(conflict, depth) { @has_sound_choices() }

  edit choice = @choices[depth]
  choice.blame = choice.blame.union(conflict.without(ChoiceSet.only<w>(depth)))
  choice.ruled_out |= only(choice.state)
  proof if (old self).may_blame(conflict, depth) { has_ruled_out(self, old self, conflict, depth) }
}

// An "Impossible" rests on this test, and not on `untried`, which searches pass to each other.
inline fn Search.has_ruled_out_all(self, depth: Size) -> Bool {
  claim if result and @are_justified() { @case(depth).is_conflict(@choices[depth].blame) }

  skipped = (@waiting_states | only(rules.flash)) & ~@choices[depth].ruled_out
  spec choice = @choices[depth]

  proof if skipped == 0 and @are_justified() {
    reasons.no_state_is_left(@case(depth), choice.blame, choice.entry, choice.ruled_out)
  }

  skipped == 0 or @are_spare(skipped, depth)
}

// Returns whether nothing mentions these states, or one that this choice has ruled out.
fn Search.are_spare(self, skipped: States, depth: Size) -> Bool {
  proved require depth < @choices.size
  proved require every state: Symbol {
    if rules.is_state(state, @given.states) {
      has_bit32(skipped, state) or has_bit32(@choices[depth].ruled_out, state)
    }
  }

  claim if result and @are_justified() { @case(depth).is_conflict(@choices[depth].blame) }

  var named = @given_states
  for at, choice in @choices[..depth + 1] {
    invariant names_given(named, @given)
    invariant every i in 0..at {
      if @choices[i].entry < codes.entry_count(@given.states) {
        are_named(codes.view_at(@choices[i].entry, @given.states), named)
      }
    }

    invariant every i in 0..min(at, depth) { has_bit32(named, @choices[i].state) }

    named |= symbols_in(codes.view_of(choice.entry, @table.states))
    if at < depth { named |= only(choice.state) }
  }

  spares = @choices[depth].ruled_out & @waiting_states & ~named
  proof if skipped & named == 0 and spares != 0 and @are_justified() {
    choice = @choices[depth]
    reasons.spare_stands_for_all(
      @case(depth),
      choice.blame,
      choice.entry,
      choice.ruled_out,
      named,
      Symbol(spares.trailing_zeros()),
    )
  }

  skipped & named == 0 and spares != 0
}

// A chain that repeats a row will never flash, so there's no need to wait for a distant deadline.
// The landmark moves up at each power of two, which finds a cycle of any period (Brent's method).
fn Search.is_going_in_circles(edit self) -> Bool {
  claim identical(self, Search { ..old self, landmark: @landmark })
  claim if result { @landmark == old @landmark and @repeats_landmark() }
  claim if (old self).has_sound_row()
      and packed.are_read(@current_row(), @scene())
      and has_none_open(@current_row()) {
    @has_sound_row()
  }

  row = @words[@row.at..@row.end()]
  if not @landmark.codes.is_empty()
      and @landmark.tick < @row.tick
      and (every at in 0..row.size { row[at].codes == @landmark.codes[at] }) {
    return true
  }

  if @row.tick.is_power_of_two() {
    @landmark = Landmark {
      codes: row.map(word => word.codes),
      tick: @row.tick,
      causes: @all_causes(),
    }

    proof if (old self).has_sound_row() and packed.are_read(@current_row(), @scene()) {
      causes_decide_row(@current_row(), @scene(), @landmark.causes)
    }
  }

  false
}

fn Search.all_causes(self) -> ChoiceSet<w> {
  claim has_all_causes(result, @current_row())

  var all = ChoiceSet.empty<w>()
  row = @words[@row.at..@row.end()]
  for at, word in row {
    for cell in 0..lanes {
      invariant has_all_causes(all, row[..at]) and every k in 0..cell { all.includes(word.lane(k)) }

      all = all.union(word.causes_of(cell))
    }
  }

  all
}

// Searches for a table, by conflict-directed backjumping.
//
// It steps each chain in turn, shortest first, and chooses an entry when a cell first needs it.
// Every cell carries its causes: the choices that were used anywhere in its past. When a row goes
// wrong, the search jumps back to the latest choice behind one or two of its cells, and resumes
// from the row where that choice was made.
part sweep

import ./choice_set { ChoiceSet }
import ./order { Order, States, only }
import ./packed { Entry, entry_count }
import ./puzzle { Length, Puzzle }
import ./rules { Rule, Symbol }

// An entry's code is one of these flags. A waiting state is in the low four bits.
pub const waits: u8 = 0x10
pub const flashes: u8 = 0x20
pub const is_open: u8 = 0x40

// Rows that no choice needs are dropped once they take up this many cells.
const max_stale_cells = 256

// Beyond its cells, a row takes about as long as this many cell steps.
const steps_per_row = 16

// A row's words and its causes both start at index `at` of their lists.
type Row { at: Size, length: Length, tick: Int, earliest: Int, deadline: Int }

// The causes include an empty set for the wall at each end.
inline fn Row.end(self) -> Size { @at + @length + 2 }

type Choice<w> {
  row: Row,  // the row whose step first needed the entry
  entry: Entry,
  named: States,  // the states that the given entries and the earlier choices mention
  untried: States,
  rounds: u8 = 0,       // how many of a sweep's rounds it has lasted, up to `settled_rounds`
  blame: ChoiceSet<w>,  // the earlier choices behind the failures of the states tried so far
}

// An entry, and the state that was chosen for it.
pub data Pick { entry: u16 where it < entry_count, state: Symbol }

// It can make up to 64 * w choices.
pub type Search<w> {
  puzzle: Puzzle,
  pub order: Order,
  waiting_states: States,
  given_states: States,
  assumed: List<Pick>,  // these count as given, until the next `restart`
  assumed_states: States,
  pub readonly codes: [u8; entry_count],
  chosen_by: List<ChoiceSet<w>>,  // each entry's choice: empty if it's given, stale if it's open
  choices: List<Choice<w>>,
  tries_left: Int,
  floor: Size = 0,  // in a sweep, other searches may share this many of its choices
  // once it's exhausted, the choices below the floor that can't all stand
  final_blame: ChoiceSet<w>,
  row: Row,
  first_length: Length,
  pub readonly furthest: Length,  // the longest chain that it has started
  words: List<u64>,
  causes: List<ChoiceSet<w>>,
  next_codes: List<u8>,  // what each cell of the row became in the latest step
  landmark: List<u64>,   // an earlier row of this run, or nothing
}

pub type Progress =
  | searching
  | found
  | exhausted
  | entered(Length)  // it has just made its first choice in this chain, having passed a shorter one
  | gave_up          // it has run out of tries, or of room for choices

pub fn Search.new<w>(given: Rule, puzzle: Puzzle) -> Search<w> {
  require puzzle.deadline.tick(puzzle.lengths.shortest()) >= 1

  var codes = [is_open; entry_count]
  for view in given.views() { codes[packed.entry_of(view)] = code_of(given.next(view)) }

  var search = Search<w> {
    puzzle,
    order: Order.rising(),
    waiting_states: (u32(1) << (given.states - 1)) - 1,
    given_states: states_named_by(given),
    assumed: [],
    assumed_states: 0,
    codes,
    chosen_by: List.filled(entry_count, ChoiceSet.empty<w>()),
    choices: [],
    final_blame: ChoiceSet.empty<w>(),
    tries_left: Int.max_value(),
    row: Row { at: 0, length: 1, tick: 0, earliest: 0, deadline: 0 },
    first_length: puzzle.lengths.shortest(),
    furthest: 1,
    words: [],
    causes: [],
    next_codes: [],
    landmark: [],
  }

  search.start_chain(puzzle.lengths.shortest())
  search
}

// Begins again at this length, with some open entries filled in. It will try about this many
// states.
pub fn Search.restart(edit self, assumed: [Pick], length: Length, tries: Int) {
  for choice in @choices { @codes[choice.entry] = is_open }
  for pick in @assumed { @codes[pick.entry] = is_open }
  @choices.clear()
  @assumed.clear()
  @assumed.extend(assumed)
  @assumed_states = 0
  for pick in assumed {
    @codes[pick.entry] = code_of(pick.state)
    @chosen_by[pick.entry] = ChoiceSet.empty<w>()
    @assumed_states |= only(pick.state)
  }

  @tries_left = tries
  @first_length = length
  @start_chain(length)
}

fn states_named_by(given: Rule) -> States {
  var named = only(rules.rest) | only(rules.touched) | only(rules.flash)
  for view in given.views() {
    next = given.next(view)
    if next == rules.blank { continue }
    named |= only(view.left) | only(view.own) | only(view.right) | only(next)
  }

  named & ~only(rules.wall)
}

inline fn symbol_of(code: u8) -> Symbol {
  if code == flashes { rules.flash } else { code & 15 }
}

inline fn code_of(symbol: Symbol) -> u8 {
  if symbol == rules.blank {
    is_open
  } else if symbol == rules.flash {
    flashes
  } else {
    waits | symbol
  }
}

// Returns the entries that have been assumed or chosen, in that order.
pub fn Search.picks(self) -> List<Pick> {
  var picks = List<Pick>()
  picks.reserve(@assumed.size + @choices.size)
  picks.extend(@assumed)
  for choice in @choices {
    picks.push(Pick { entry: u16(choice.entry), state: symbol_of(@codes[choice.entry]) })
  }

  picks
}

// Searches on until it has something to report, or has used up these cell steps.
pub simd fn Search.run(edit self, edit cell_steps: Int) -> Progress {
  while cell_steps > 0 {
    cell_steps -= @row.length + steps_per_row
    seen = @step()
    var dead_end = @conflict(seen)
    if dead_end is none {
      if seen & is_open != 0 {
        if @choices.size == 64 * w or @tries_left <= 0 { return :gave_up }
        previous_length = if @choices.last() is some(last) {
          last.row.length
        } else {
          @first_length
        }

        @choose(seen)
        if previous_length < @row.length { return :entered(@row.length) }
      } else if seen & waits != 0 {
        @advance()
        if @is_going_in_circles() { dead_end = @all_causes() }
      } else {
        @start_chain(@puzzle.lengths.after(@row.length) else return :found)
      }
    }

    if dead_end is some(blame) and not @jump_back(blame) { return :exhausted }
  }

  :searching
}

// Returns where the rows that choices will resume from end.
inline fn Search.kept_end(self) -> Size {
  if @choices.last() is some(choice) { choice.row.end() } else { 0 }
}

fn Search.start_chain(edit self, length: Length) {
  @row = Row {
    at: @kept_end(),
    length,
    tick: 0,
    earliest: @puzzle.earliest(length),
    deadline: @puzzle.deadline.tick(length),
  }

  @landmark.clear()
  @furthest = max(@furthest, length)
  @next_codes.grow_to(length, is_open)
  @make_room()
  packed.write_first_row(edit @words[@row.at..], length)
  @causes[@row.at..@row.end()].fill(ChoiceSet.empty<w>())
}

// Makes room for the current row, and for the one that a step writes after it.
inline fn Search.make_room(edit self) {
  size = @row.end() + @row.length + 2
  if size > @words.size {
    @words.grow_to(size, 0)
    @causes.grow_to(size, ChoiceSet.empty<w>())
  }
}

// Writes the next row just after the current one, and returns all of its codes or'd together.
inline fn Search.step(edit self) -> u8 {
  Row { at, length, .. } = @row
  end = @row.end()
  step_row<w>(
    @codes,
    @chosen_by[..entry_count],
    @words[..end][at..],
    @causes[..end][at..],
    edit @words[end..],
    edit @causes[end..][..length + 2],
    edit @next_codes[..length],
  )
}

inline fn step_row<w>(
  codes: [u8; entry_count],
  chosen_by: [ChoiceSet<w>],
  words: [u64],
  causes: [ChoiceSet<w>],
  edit next_words: [u64],
  edit next_causes: [ChoiceSet<w>],
  edit next_codes: [u8],
) -> u8 {
  length = Length(next_codes.size)
  var seen: u8 = 0
  packed.step(words, edit next_words, length, (cell, entry) => {
    inherited = causes[cell].union(causes[cell + 1]).union(causes[cell + 2])
    next_causes[cell + 1] = inherited.union(chosen_by[entry])
    code = codes[entry]
    next_codes[cell] = code
    seen |= code
    code
  })

  next_causes[0] = ChoiceSet.empty<w>()
  next_causes[length + 1] = ChoiceSet.empty<w>()
  seen
}

// If the next row has already gone wrong, returns choices that can't all stand.
inline fn Search.conflict(self, seen: u8) -> ChoiceSet<w>? {
  if (seen & flashes != 0) & (@row.tick + 1 < @row.earliest) { return @oldest_causes(flashes) }
  if seen & waits == 0 { return none }
  if @row.tick + 1 >= @row.deadline { return @oldest_causes(waits) }
  if seen & flashes != 0 { return @oldest_causes(waits).union(@oldest_causes(flashes)) }
  none
}

// Of the next row's cells that have this flag, returns the causes that allow the longest jump.
inline fn Search.oldest_causes(self, flag: u8) -> ChoiceSet<w> {
  causes = @causes[@row.end() + 1..][..@row.length]
  var oldest = ChoiceSet.full<w>()
  for cell, code in @next_codes[..@row.length] {
    if (code & flag != 0) & causes[cell].is_older_than(oldest) { oldest = causes[cell] }
  }

  oldest
}

// A plain loop beats `find` here, whose wide loads have to wait for the step's narrow stores.
inline fn Search.open_cell(self) -> Size {
  var cell: Size = 0
  while @next_codes[cell] != is_open { cell += 1 }
  cell
}

// Makes a choice for a cell whose entry is open.
inline fn Search.choose(edit self, seen: u8) {
  cell = @open_cell()
  entry = packed.entry_at(@words[@row.at..], cell)
  named = if @choices.last() is some(previous) {
    previous.named | only(symbol_of(@codes[previous.entry]))
  } else {
    @given_states | @assumed_states
  }

  // States that nothing mentions yet differ only in their letters, so one stands for them all.
  unnamed = @waiting_states & ~named
  var untried = named | (unnamed & (0 -% unnamed))

  // The row often settles whether this cell flashes. The states that it rules out aren't tried, but
  // they're blamed on the same choices as if they had been.
  parents = @causes[@row.at + cell..]
  var blame = parents[0].union(parents[1]).union(parents[2])
  tick = @row.tick + 1
  if tick < @row.earliest {
    untried &= ~only(rules.flash)
  } else if tick >= @row.deadline {
    untried = only(rules.flash)
  } else if seen & waits != 0 {
    untried &= ~only(rules.flash)
    blame = blame.union(@oldest_causes(waits))
  } else if seen & flashes != 0 {
    untried = only(rules.flash)
    blame = blame.union(@oldest_causes(flashes))
  } else {
    blame = ChoiceSet.empty<w>()
  }

  @chosen_by[entry] = ChoiceSet.only<w>(@choices.size)
  @choices.push(Choice { row: @row, entry, named, untried, blame })
  @try_next_state()
}

// Gives the latest choice a state that it hasn't had, and goes back to its row.
inline fn Search.try_next_state(edit self) {
  edit choice = @choices[@choices.size - 1]
  state = @order.next(choice.entry, choice.untried)
  @tries_left -= 1
  choice.untried &= ~only(state)
  @codes[choice.entry] = code_of(state)
  @row = choice.row
}

// Undoes every choice after the latest one that's to blame, and changes that one. If it has no
// state left to try, the blame passes to all that made its states fail. Returns false if no choice
// that it may change is to blame.
inline fn Search.jump_back(edit self, conflict: ChoiceSet<w>) -> Bool {
  var blame = conflict
  while blame.latest() is some(depth) {
    if depth < @floor and (depth + 1 < @floor or @choices[depth].untried == 0) { break }
    if @jump_back_once(blame, depth) { return true }
    blame = @choices[depth].blame
  }

  @final_blame = blame
  false
}

// Returns false if the choice at this depth has no state left to try.
inline fn Search.jump_back_once(edit self, blame: ChoiceSet<w>, depth: Size) -> Bool {
  for undone in @choices[depth + 1..] { @codes[undone.entry] = is_open }
  @choices.truncate(depth + 1)

  edit choice = @choices[depth]
  choice.blame = choice.blame.union(blame.without(@chosen_by[choice.entry]))
  if choice.untried == 0 { return false }
  @try_next_state()
  @landmark.clear()
  true
}

inline fn Search.advance(edit self) {
  @row = Row { ..@row, at: @row.end(), tick: @row.tick + 1 }
  kept_end = @kept_end()
  if @row.at - kept_end > max_stale_cells {
    @words.copy_items(@row.at, kept_end, packed.word_count(@row.length))
    @causes.copy_items(@row.at, kept_end, @row.length + 2)
    @row.at = kept_end
  }

  @make_room()
}

// A chain that repeats a row will never flash, so there's no need to wait for a distant deadline.
// The landmark moves up at each power of two, which finds a cycle of any period (Brent's method).
inline fn Search.is_going_in_circles(edit self) -> Bool {
  if @row.tick < 2 * @row.length { return false }  // Few chains repeat this soon.
  words = @words[@row.at..][..packed.word_count(@row.length)]
  if words == @landmark { return true }
  if @row.tick.is_power_of_two() {
    @landmark.clear()
    @landmark.extend(words)
  }

  false
}

fn Search.all_causes(self) -> ChoiceSet<w> {
  var all = ChoiceSet.empty<w>()
  for causes in @causes[@row.at..@row.end()] { all = all.union(causes) }
  all
}

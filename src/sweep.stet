// Covers every table, with several searches that divide the work between them.
//
// Between rounds, an idle search takes over the untried states of a busy one's choice. The two then
// share all the choices up to that one, and neither can give up on those alone. The first to finish
// leaves its blame and its untried states to the other, so the last jumps back as a lone search
// would.
part of search

// It's fixed, so that the answer doesn't depend on the machine.
const worker_count = 4

// A choice that has lasted this many rounds probably has enough work left to be worth handing over.
const settled_rounds = 6

pub type Sweep<w> { workers: List<Worker<w>> }

type Worker<w> { search: Search<w>, is_busy: Bool, progress: Progress = :searching }

pub type Verdict = searching | found(List<Pick>) | exhausted

pub fn Sweep.new<w>(given: Rule, puzzle: Puzzle) -> Sweep<w> {
  Sweep {
    workers: List.filled_by(worker_count, at => {
      var search = Search.new<w>(given, puzzle)
      if at > 0 { search.words = [] }  // It gets its rows along with its work.
      Worker { search, is_busy: at == 0 }
    }),
  }
}

// The longest chain that it has started.
pub fn Sweep.furthest(self) -> Length {
  @workers.map(worker => worker.search.furthest).max() else panic("there are workers")
}

// Gives each search about this many steps. Call it again only if it's still searching.
pub fn Sweep.run(edit self, steps: Int) -> Verdict {
  for at in 0..worker_count {
    if not @workers[at].is_busy { @find_work_for(at) }
  }

  @workers.parallel_each((_, edit worker) => worker.run(steps))
  if @workers.first_where(worker => worker.progress is :found) is some(finder) {
    return :found(finder.search.picks())
  }

  for at in 0..worker_count {
    if @workers[at].is_busy and @workers[at].progress is :exhausted and not @hand_in_blame(at) {
      return :exhausted
    }
  }

  :searching
}

fn Worker.run(edit self, steps: Int) {
  var remaining = steps
  while @is_busy and remaining > 0 {
    @progress = @search.run(edit remaining)
    match @progress {
      :searching | :entered(_) => {}
      :found | :exhausted => return
      :gave_up => panic("a sweep has room for every open entry")
    }
  }

  for edit choice in @search.choices { choice.rounds = min(choice.rounds + 1, settled_rounds) }
}

// It takes the latest of the choices that have lasted longest. That keeps the searches near the
// front of the order, where the tables with the most resting cells are.
fn Sweep.find_work_for(edit self, idle: Size) {
  var donor: Size? = none, depth: Size = 0, best_rank = (u8(0), -1)
  for at, worker in @workers {
    if not worker.is_busy { continue }
    for place, choice in worker.search.choices {
      rank = (choice.rounds, place)
      if choice.untried != 0 and rank > best_rank { (donor, depth, best_rank) = (at, place, rank) }
    }
  }

  @workers.edit_two(idle, donor else return, (taker, giver) => {
    taker.search.take_over(edit giver.search, depth)
    taker.is_busy = true
  })
}

fn Search.take_over(edit self, edit other: Search<w>, depth: Size) {
  @choices.clear()
  @choices.extend(other.choices[..depth + 1])
  for at, choice in @choices { @table.choose(at, choice.entry, choice.state) }

  other.choices[depth].untried = 0
  for edit choice in @choices[..depth] { choice.untried = 0 }
  (@floor, other.floor) = (depth + 1, max(other.floor, depth + 1))
  @try_next_state()
  @make_room()
  end = @row.end()
  @words[..end].copy_from(other.words[..end])
}

// Carries on an exhausted search's jump through the choices that it shared. Returns false if no
// choice is left to blame.
fn Sweep.hand_in_blame(edit self, finished: Size) -> Bool {
  while @workers[finished].search.final_blame.latest() is some(depth) {
    var heir: Size? = none
    for at in 0..worker_count {
      if at == finished or not @workers[at].is_busy { continue }
      agreement = @workers[at].search.agreement(@workers[finished].search)
      if agreement > depth { @retire(at, finished, depth) }  // It has all the choices that failed.
      if agreement == depth { heir = at }
    }

    edit search = @workers[finished].search
    blame = search.final_blame
    if heir is some(at) and search.choices[depth].untried == 0 {
      search.rule_out_state(blame, depth)
      @retire(finished, at, depth)
      return true
    }

    search.floor = depth + 1
    if search.jump_back_once(blame, depth) {
      @workers[finished].progress = :searching
      return true
    }

    search.final_blame = search.choices[depth].blame
  }

  false
}

// The heir gets the blame and the untried states of each choice, up to and including this one.
fn Sweep.retire(edit self, retired: Size, heir: Size, depth: Size) {
  @workers.edit_two(retired, heir, (from, to) => {
    from.is_busy = false
    for at, left in from.search.choices[..depth + 1] {
      edit choice = to.search.choices[at]
      if choice.entry != left.entry { panic("the same choices lead to the same entry") }
      choice.untried |= left.untried
      choice.ruled_out |= left.ruled_out
      choice.blame = choice.blame.union(left.blame)
    }
  })
}

// Returns how many of their first choices are the same.
fn Search.agreement(self, other: Search<w>) -> Size {
  shared_size = min(@choices.size, other.choices.size)
  var size: Size = 0
  while size < shared_size and @pick_at(size) == other.pick_at(size) { size += 1 }
  size
}

// Covers every table, with several searches that divide the work between them.
//
// Between rounds, an idle search takes over the untried states of a busy one's choice. The two then
// share all the choices up to that one, and neither can give up on those alone. The first to finish
// leaves its blame and its untried states to the other, so the last jumps back as a lone search
// would.
part of search

// It's fixed, so that the answer doesn't depend on the machine.
const worker_count = 4

// A choice that has lasted this many rounds probably has enough work left to be worth handing over.
const settled_rounds = 6

pub type Sweep<w> {
  pub readonly given: ProofOnly<Rule>,
  pub readonly puzzle: ProofOnly<Puzzle>,
  workers: List<Worker<w>>,
}

type Worker<w> { search: Search<w>, is_busy: Bool, progress: Progress = :searching }

pub type Verdict = searching | found(List<Pick>) | exhausted

pub fn Sweep.new<w>(given: Rule, puzzle: Puzzle) -> Sweep<w> {
  claim result.given == given and result.puzzle == puzzle and result.is_searching()

  var workers = List<Worker<w>>()
  for at in 0..worker_count {
    invariant workers.size == at

    var search = Search.new<w>(given, puzzle)
    if at > 0 { search.words = [] }  // It gets its rows along with its work.
    workers.push(Worker { search, is_busy: at == 0 })
  }

  Sweep { given: proof_only(given), puzzle: proof_only(puzzle), workers }
}

// The longest chain that it has started.
pub fn Sweep.furthest(self) -> Length {
  @workers.map(worker => worker.search.furthest).max() else panic("there are workers")
}

// Says whether it has come to an entry that wasn't given.
pub fn Sweep.has_chosen(self) -> Bool { @workers.any(worker => worker.search.chosen_count() > 0) }

// Gives each search about this many steps.
pub fn Sweep.run(edit self, steps: Int) -> Verdict {
  proved require @is_searching()
  claim @given == old @given and @puzzle == old @puzzle
  claim if result is :searching { @is_searching() }
  claim if result is :exhausted { solution.is_impossible(@given, @puzzle) }

  for at in 0..worker_count {
    if not @workers[at].is_busy { @find_work_for(at) }
  }

  @workers.parallel_each((_, edit worker) => worker.run(steps))
  if @workers.first_where(worker => worker.progress is :found) is some(finder) {
    return :found(finder.search.picks())
  }

  for at in 0..worker_count {
    invariant @is_sound() and every i in 0..at { not @workers[i].is_exhausted() }

    if @workers[at].is_busy and @workers[at].progress is :exhausted and not @hand_in_blame(at) {
      return :exhausted
    }
  }

  :searching
}

fn Worker.run(edit self, steps: Int) {
  spec given = old @search.given
  spec puzzle = old @search.puzzle
  claim if (old self).is_sound(given, puzzle) and not (old self).is_exhausted() {
    @is_sound(given, puzzle)
  }

  spec is_sound = @is_sound(given, puzzle) and not @is_exhausted()
  var remaining = steps
  while @is_busy and remaining > 0 {
    invariant if is_sound { @is_sound(given, puzzle) and not @is_exhausted() }

    @progress = @search.run(edit remaining)
    match @progress {
      :searching | :entered(_) => {}
      :found | :exhausted => return
      :gave_up => panic("a sweep has room for every open entry")
    }
  }

  spec before = @search
  for edit choice in @search.choices { choice.rounds = min(choice.rounds + 1, settled_rounds) }

  proof stays_sound(@search, before, @progress)
}

// It takes the latest of the choices that have lasted longest. That keeps the searches near the
// front of the order, where the tables with the most resting cells are.
fn Sweep.find_work_for(edit self, idle: Size) {
  proved require @is_searching()
  claim @given == old @given and @puzzle == old @puzzle and @is_searching()

  var donor: Size? = none, depth: Size = 0, best_rank = (u8(0), -1)
  for at, worker in @workers {
    invariant if donor is some(i) { i < worker_count and @workers[i].is_busy }

    if not worker.is_busy { continue }
    for place, choice in worker.search.choices {
      rank = (choice.rounds, place)
      if choice.untried != 0 and rank > best_rank { (donor, depth, best_rank) = (at, place, rank) }
    }
  }

  @workers.edit_two(idle, donor else return, (taker, giver) => {
    proof is_ready_for_work(taker, @given, @puzzle)
    taker.search.take_over(edit giver.search, depth)
    (taker.is_busy, taker.progress) = (true, :searching)
  })
}

fn Search.take_over(edit self, edit other: Search<w>, depth: Size) {
  claim @is_like(old self) and other.is_like(old other)
  claim if (old self).is_like(old other)
      and (old self).can_start_over()
      and (old other).is_sound(:searching) {
    @is_sound(:searching) and other.is_sound(:searching)
  }

  spec is_sound = @is_like(other) and @can_start_over() and other.is_sound(:searching)
  @choices.clear()
  @choices.extend(other.choices[..depth + 1])
  for at, choice in @choices {
    invariant @table.states == @given.states and if is_sound { @table.is_right(@case(at)) }

    prove @case(at + 1) == @case(at).with_pick(choice.entry, choice.state)
    @table.choose(at, choice.entry, choice.state)
  }

  proof codes.is_right_earlier(@table, @table.small, @case(depth + 1), @case(depth))
  spec copied = self
  other.choices[depth].untried = 0
  for edit choice in @choices[..depth] { choice.untried = 0 }

  (@floor, other.floor) = (depth + 1, max(other.floor, depth + 1))
  @row = @choices[depth].row
  @make_room()
  end = @row.end()
  @words[..end].copy_from(other.words[..end])
  proof same_cases(self, copied)
  proof if is_sound {
    keeps_choices(self, old other)
    stays_sound(other, old other, :searching)
  }

  @try_next_state()
}

// Carries on an exhausted search's jump through the choices that it shared. Returns false if no
// choice is left to blame.
fn Sweep.hand_in_blame(edit self, finished: Size) -> Bool {
  proved require @is_sound(), finished < worker_count, @workers[finished].is_exhausted()
  claim @given == old @given and @puzzle == old @puzzle and @is_sound()
  claim if result {
    not @workers[finished].is_exhausted()
  } else {
    solution.is_impossible(@given, @puzzle)
  }

  claim @has_no_more_exhausted(old self)

  while @workers[finished].search.final_blame.latest() is some(depth) {
    spec conflict = @workers[finished].search.final_blame
    var heir: Size? = none
    for at in 0..worker_count {
      invariant @is_sound()
        and @workers[finished].is_exhausted()
        and @has_no_more_exhausted(old self)
      invariant @workers[finished].search.final_blame == conflict
      invariant if heir is some(i) {
        i < at
          and i != finished
          and @workers[i].is_busy
          and @workers[i].search.agrees_with(@workers[finished].search, depth)
      }

      if at == finished or not @workers[at].is_busy { continue }
      agreement = @workers[at].search.agreement(@workers[finished].search)
      if agreement > depth { @retire(at, finished, depth) }  // It has all the choices that failed.
      if agreement == depth { heir = at }
    }

    edit search = @workers[finished].search
    blame = search.final_blame
    spec before = search
    if heir is some(at) and search.choices[depth].untried == 0 {
      search.rule_out_state(blame, depth)
      proof same_cases(search, before)
      prove search.is_sound(:exhausted)
      @retire(finished, at, depth)
      return true
    }

    search.floor = depth + 1
    proof stays_sound(search, before, :exhausted)
    has_state_left = search.jump_back_once(blame, depth)
    proof codes.is_right_earlier(
      search.table,
      search.table.small,
      before.settled(),
      search.settled(),
    )
    if has_state_left {
      @workers[finished].progress = :searching
      return true
    }

    search.final_blame = search.choices[depth].blame
  }

  spec last = @workers[finished].search

  // No answer agrees with its final blame, and every table agrees with an empty one.
  proof reasons.nothing_to_blame(last.case(last.choices.size), last.final_blame)
  false
}

// The heir gets the blame and the untried states of each choice, up to and including this one.
fn Sweep.retire(edit self, retired: Size, heir: Size, depth: Size) {
  proved require @is_sound(), retired < worker_count, heir < worker_count
  proved require @workers[retired].is_busy, @workers[heir].is_busy
  proved require @workers[heir].search.agrees_with(@workers[retired].search, depth)
  claim @given == old @given and @puzzle == old @puzzle and @is_sound()
  claim every at, worker in @workers {
    was = (old @workers)[at]
    worker.is_busy == (was.is_busy and at != retired)
      and worker.progress == was.progress
      and worker.search.has_picks_of(was.search)
      and worker.search.final_blame == was.search.final_blame
  }

  @workers.edit_two(retired, heir, (from, to) => {
    proof is_ready_for_work(from, @given, @puzzle)
    from.is_busy = false
    spec before = to.search
    to.search.inherit(from.search, depth)
    proof has_inherited(to.search, before, from.search, depth, to.progress)
  })
}

fn Search.inherit(edit self, other: Search<w>, depth: Size) {
  claim identical(self, Search { ..old self, choices: @choices })
  claim depth < other.choices.size and @has_inherited_from(old self, other, depth + 1)

  for at, left in other.choices[..depth + 1] {
    edit choice = @choices[at]
    if choice.entry != left.entry { panic("the same choices lead to the same entry") }
    choice.untried |= left.untried
    choice.ruled_out |= left.ruled_out
    choice.blame = choice.blame.union(left.blame)
  }
}

// Returns how many of their first choices are the same.
fn Search.agreement(self, other: Search<w>) -> Size {
  claim @agrees_with(other, result)

  shared_size = min(@choices.size, other.choices.size)
  var size: Size = 0
  while size < shared_size and @pick_at(size) == other.pick_at(size) { size += 1 }
  size
}

// What a sweep knows to be true between rounds. Each search's beliefs stand on their own, so this
// needn't say how the work is divided.
part of search

spec fn Worker.is_exhausted(self) -> Bool { @is_busy and @progress is :exhausted }

spec fn Worker.is_sound(self, given: Rule, puzzle: Puzzle) -> Bool {
  @search.is_for(given, puzzle)
    and if @is_busy { @search.is_sound(@progress) } else { @search.can_start_over() }
}

spec fn Sweep.is_sound(self) -> Bool {
  @workers.size == worker_count and every worker in @workers { worker.is_sound(@given, @puzzle) }
}

pub spec fn Sweep.is_searching(self) -> Bool {
  @is_sound() and every worker in @workers { not worker.is_exhausted() }
}

spec fn Sweep.has_no_more_exhausted(self, was: Sweep<w>) -> Bool {
  @workers.size == was.workers.size and every at, worker in @workers {
    if worker.is_exhausted() { was.workers[at].is_exhausted() }
  }
}

spec fn Search.can_start_over(self) -> Bool { @table.is_right(@case(0)) }

// They have the same first choices.
spec fn Search.agrees_with(self, other: Search<w>, count: Int) -> Bool {
  count <= min(@choices.size, other.choices.size) and every depth in 0..count {
    @choices[depth].entry == other.choices[depth].entry
      and @choices[depth].state == other.choices[depth].state
  }
}

// Its choices differ only in what's left to try, and in how long they've lasted.
spec fn Search.has_choices_of(self, was: Search<w>) -> Bool {
  @choices.size == was.choices.size and every depth, choice in @choices {
    choice == Choice { ..was.choices[depth], untried: choice.untried, rounds: choice.rounds }
  }
}

spec fn Search.has_inherited_from(self, was: Search<w>, other: Search<w>, count: Int) -> Bool {
  @has_picks_of(was)
    and count <= min(@choices.size, other.choices.size)
    and every depth, choice in @choices {
      own = was.choices[depth]
      if depth >= count {
        choice == own
      } else {
        left = other.choices[depth]
        choice.row == own.row
          and choice.entry == left.entry
          and choice.ruled_out == own.ruled_out | left.ruled_out
          and choice.blame.includes(own.blame)
          and choice.blame.includes(left.blame)
      }
    }
}

proof fn is_ready_for_work<w>(worker: Worker<w>, given: Rule, puzzle: Puzzle) {
  require worker.is_sound(given, puzzle)
  claim worker.search.can_start_over()

  search = worker.search
  codes.is_right_earlier(search.table, search.table.small, search.settled(), search.case(0))
}

proof fn stays_sound<w>(now: Search<w>, was: Search<w>, progress: Progress) {
  require now.has_choices_of(was),
    identical(now, Search { ..was, choices: now.choices, floor: now.floor })
  claim if was.is_sound(progress) { now.is_sound(progress) }
  claim every count in 0..=now.choices.size { now.case(count) == was.case(count) }

  same_cases(now, was)
  if was.is_sound(progress) { keeps_choices(now, was) }
}

proof fn has_inherited<w>(
  now: Search<w>,
  was: Search<w>,
  other: Search<w>,
  depth: Int,
  progress: Progress,
) {
  require was.is_sound(progress),
    other.has_sound_choices(),
    other.is_like(was),
    was.agrees_with(other, depth)
  require identical(now, Search { ..was, choices: now.choices }),
    now.has_inherited_from(was, other, depth + 1)
  claim now.is_sound(progress)

  keeps_rows(now, was)
  same_cases(now, was)
  same_cases(was, other)
  prove every at, choice in now.choices {
    now.case(at).rules_out(choice.blame, choice.entry, choice.ruled_out)
  } by {
    if at <= depth {
      case = was.case(at)
      reasons.allows_fewer(case, choice.blame, case, was.choices[at].blame)
      reasons.allows_fewer(case, choice.blame, case, other.choices[at].blame)
    }
  }
}

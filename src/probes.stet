// Sweeps each length alone, for a short while.
//
// A search takes the chains shortest first. If the short ones have many ways to go wrong, it may
// never come to a length that rules out every table by itself.
import ./hunt { max_round_steps }
import ./proofs/reasons
import ./puzzle { Length, Lengths, Puzzle, Span }
import ./rules { Rule }
import ./search { Sweep }
import ./solution { is_impossible }
import ./time_limit { TimeLimit }
import ./trial { Trial }

// Each pass over the lengths gives them this many times the rounds that the last one did.
const growth = 4

// That's for this many at the front. The next as many get a half, then a third, and so on, so a
// long list doesn't hold up the next pass.
const front_size = 64

// A length is given up after this many rounds for w = 1, and as much time for any other.
const max_rounds = 1024

pub type Probes<w> {
  pub readonly given: Rule,
  pub readonly puzzle: Puzzle,
  open: List<Length>,  // those that are still worth a sweep
  at: Size = 0,
  front_rounds: Int = 1,
  probe: Probe<w>? = none,  // for the length at `at`
}
  claim every length in @open { @puzzle.lengths.has(length) }
  claim if @probe is some(probe) {
    probe.is_searching() and probe.given == @given and probe.alone.is_part_of(@puzzle)
  }

pub fn Probes.new<w>(given: Rule, puzzle: Puzzle) -> Probes<w> {
  claim result.given == given and result.puzzle == puzzle

  // A flash that comes too soon in one chain usually does in every longer one.
  longest = puzzle.lengths.longest()
  others = puzzle.lengths.missing_from(Lengths.of([Span.only(longest)]))
  Probes { given, puzzle, open: if others.is_empty() { [] } else { [longest] + others } }
}

// Runs one round, and says whether a length has ruled out every table.
pub fn Probes.run(edit self, limit: TimeLimit) -> Bool {
  claim @given == old @given and @puzzle == old @puzzle
  claim if result { is_impossible(@given, @puzzle) }

  if @open.is_empty() { return false }
  if @at == @open.size or @allowance() == 0 {
    (@at, @front_rounds) = (0, min(growth * @front_rounds, max_rounds / w))
  }

  var probe = @probe.take() else Probe.new<w>(@given, @puzzle.only(@open[@at]))
  match probe.run(limit) {
    :hopeless => {
      proof reasons.part_rules_out_whole(@given, probe.alone, @puzzle)
      return true
    }
    :dropped => { _ = @open.remove(@at) }
    :undecided => if probe.rounds < @allowance() { @probe = probe } else { @at += 1 }
  }

  false
}

fn Probes.allowance(self) -> Int { @front_rounds / (1 + @at / front_size) }

// The sweep of one length, and how many rounds it has had.
type Probe<w> { given: Rule, alone: Puzzle, sweep: Sweep<w>, rounds: Int = 0 }

type Finding =
  | undecided
  | hopeless  // no table works at its length
  | dropped   // one does, or it has had all its rounds

spec fn Probe.is_searching(self) -> Bool {
  @sweep.is_searching() and @sweep.given == @given and @sweep.puzzle == @alone
}

fn Probe.new<w>(given: Rule, alone: Puzzle) -> Probe<w> {
  claim result.given == given and result.alone == alone and result.is_searching()

  Probe { given, alone, sweep: Sweep.new<w>(given, alone) }
}

fn Probe.run(edit self, limit: TimeLimit) -> Finding {
  proved require @is_searching()
  claim @given == old @given and @alone == old @alone
  claim if result is :undecided { @is_searching() }
  claim if result is :hopeless { is_impossible(@given, @alone) }

  verdict = @sweep.run(max_round_steps)
  if verdict is :exhausted { return :hopeless }
  @rounds += 1
  if @rounds == max_rounds / w { return @give_up(limit) }
  if verdict is :found(_) { :dropped } else { :undecided }
}

// A chain may be too long for a sweep even to step, though it needs nothing filled in. So it gets a
// trial first.
fn Probe.give_up(self, limit: TimeLimit) -> Finding {
  claim result is :dropped or (result is :hopeless and is_impossible(@given, @alone))

  if @sweep.has_chosen() { return :dropped }
  var trial = Trial.new(@given, @alone)
  if trial.run(0, limit) is some(:impossible) { :hopeless } else { :dropped }
}

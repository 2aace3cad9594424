// A sweep and scouts that take turns at one puzzle. The scouts are likelier to find a table, but
// only the sweep can rule them all out.
import ./puzzle { Length, Puzzle }
import ./rules { Rule }
import ./scouts { Scouts }
import ./search { Sweep, Verdict }
import ./solution { is_impossible }
import ./turns { Turn }

// Rounds are counted in steps and not in time, so every machine finds the same table.
const first_round_steps = 1 << 9
pub const max_round_steps = 1 << 14

pub type Hunt<w, scout_w> {
  pub readonly sweep: Sweep<w>,
  team: Scouts<scout_w>,
  steps: Int = first_round_steps,
  pub readonly round: Int = 0,
}

pub spec fn Hunt.is_after(self, given: Rule, puzzle: Puzzle) -> Bool {
  @sweep.is_searching() and @sweep.given == given and @sweep.puzzle == puzzle
}

pub fn Hunt.new<w, scout_w>(given: Rule, puzzle: Puzzle) -> Hunt<w, scout_w> {
  claim result.is_after(given, puzzle)

  Hunt { sweep: Sweep.new<w>(given, puzzle), team: Scouts.new<scout_w>(given, puzzle) }
}

// The longest chain that it has started.
pub fn Hunt.furthest(self) -> Length { max(@sweep.furthest(), @team.furthest()) }

// Runs one round.
pub fn Hunt.run(edit self) -> Verdict {
  proved require @sweep.is_searching()
  claim if result is :searching { @is_after(old @sweep.given, old @sweep.puzzle) }
  claim if result is :exhausted { is_impossible(old @sweep.given, old @sweep.puzzle) }

  // With few open entries the sweep usually answers first, and otherwise the scouts do. That one is
  // the favorite, and the other is the underdog.
  favors_sweep = w == 1 or @team.is_idle()
  is_shared = Turn.underdog.comes_in(@round)
  if favors_sweep or is_shared {
    verdict = @sweep.run(@steps)
    if verdict is not :searching { return verdict }
  }

  if (is_shared or not favors_sweep) and @team.run(@steps) is some(picks) { return :found(picks) }
  @steps = min(2 * @steps, max_round_steps)
  @round += 1
  :searching
}

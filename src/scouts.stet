// Looks for a table by many short searches, or trips, each from a promising partial table.
//
// One long search spends its entries on the short chains, and then has none left for the long ones.
// So scouts favor the tables that have got furthest on the fewest entries. That also mends a table
// with holes, where a wrong guess needs ever more entries to cover it. They can't rule anything
// out.
import random
import ./leads { Lead, Pool }
import ./lookahead
import ./codes
import ./puzzle { Length, Puzzle }
import ./rules { Rule }
import ./search { Pick, Search }

// It's fixed, so that the answer doesn't depend on the machine.
const scout_count = 4

const tries_per_trip = 100

// A trip takes hints from the best lead of one of this many longest lengths.
const hinting_levels = 5

// A lead costs 1 for each entry. The flash is best kept to one view, or it soon comes up by
// mistake.
const inner_flash_cost = 2
const cost_per_doubling_of_trips = 1.5
const max_random_cost = 1.5

pub type Scouts<w> { scouts: List<Scout<w>> }

type Scout<w> {
  puzzle: Puzzle,
  search: Search<w>,
  rng: random.Rng,
  pool: Pool,
  lead: Lead? = none,  // where its current trip started
  last_length: Int = 0,
  finds: List<Lead> = [],  // this trip's cheapest lead for each length
  has_found_table: Bool = false,
}

pub fn Scouts.new<w>(given: Rule, puzzle: Puzzle) -> Scouts<w> {
  search = Search.new<w>(given, puzzle)
  Scouts {
    scouts: List.filled_by(scout_count, number => {
      var pool = Pool.new()
      pool.add(Lead { length: puzzle.lengths.shortest(), picks: [], fingerprint: 0, cost: 0.0 })
      Scout { puzzle, search, rng: random.new(number), pool }
    }),
  }
}

// The longest chain that any of them has started.
pub fn Scouts.furthest(self) -> Length {
  @scouts.map(scout => scout.search.furthest).max() else panic("there are scouts")
}

// They run out of leads only if there's no table.
pub fn Scouts.is_idle(self) -> Bool {
  @scouts.all(scout => scout.lead is none and scout.pool.leader(0) is none)
}

// Gives each scout about this many steps, and returns the table that one found.
pub fn Scouts.run(edit self, steps: Int) -> List<Pick>? {
  @scouts.parallel_each((_, edit scout) => scout.run(steps))
  if @scouts.first_where(scout => scout.has_found_table) is some(finder) {
    return finder.search.picks()
  }

  // Each passes half of its leads to the next.
  var passed = @scouts[scout_count - 1].pool.split()
  for at in 0..scout_count {
    kept_for_next = if at + 1 < scout_count { @scouts[at].pool.split() } else { List<Lead>() }
    for lead in take replace(edit passed, kept_for_next) { @scouts[at].pool.add(lead) }
  }

  none
}

fn Scout.run(edit self, steps: Int) {
  var remaining = steps
  while remaining > 0 and not @has_found_table {
    if @lead is none { @start_trip(@pool.take_after(@last_length) else return) }
    match @search.run(edit remaining) {
      :searching => {}
      :found => @has_found_table = true
      :entered(length) => @note_lead(length)
      :exhausted => @end_trip(is_exhausted: true)
      :gave_up => @end_trip(is_exhausted: false)
    }
  }
}

fn Scout.start_trip(edit self, take lead: Lead) {
  @search.order.shuffle(u32.wrap(@rng.next()))
  if @pool.leader(@rng.below(hinting_levels)) is some(leader) {
    for pick in leader.picks { @search.order.hint(pick.entry, pick.state) }
  }

  // Every fourth trip is twice as long, and so on, in case short ones never get through a chain.
  stretch = 1 << ((lead.trips + 1).trailing_zeros() / 2)
  @search.restart(lead.picks, lead.length, stretch * tries_per_trip)
  @last_length = lead.length
  @lead = lead
}

fn Scout.note_lead(edit self, length: Length) {
  var picks = @search.picks()
  _ = picks.pop()  // This one belongs to the new chain.
  if edit @lead is some(start) and start.picks.size == picks.size {
    start.length = length
    return
  }

  cost = @cost_of(picks, 0)
  rival = @finds.find_where(find => find.length == length)
  if rival is some(at) and @finds[at].cost <= cost { return }
  fingerprint = leads.fingerprint_of(picks)
  lead = Lead { length, picks, fingerprint, cost }
  if not @pool.has_room_for(lead) or lookahead.is_doomed(@search.table, @puzzle, length) { return }
  if rival is some(at) { @finds[at] = lead } else { @finds.push(lead) }
}

fn Scout.end_trip(edit self, is_exhausted: Bool) {
  while @finds.pop() is some(find) { @pool.add(find) }
  var lead = @lead.take() else panic("it's on a trip")
  if is_exhausted { return }
  lead.trips += 1
  lead.cost = @cost_of(lead.picks, lead.trips)
  @pool.add(lead)
}

fn Scout.cost_of(edit self, picks: [Pick], trips: Int) -> F64 {
  F64(
    picks.size + inner_flash_cost * picks.count(pick => is_inner_flash(pick, @search.table.states))
  )
    + cost_per_doubling_of_trips * F64(u64(trips).bit_width())
    + max_random_cost * @rng.float()
}

fn is_inner_flash(pick: Pick, states: rules.StateCount) -> Bool {
  if pick.state != rules.flash { return false }
  view = codes.view_of(pick.entry, states)
  (view.left != rules.wall) & (view.right != rules.wall)
}

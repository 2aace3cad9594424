// Looks for a table by many short searches, or trips, each from a promising partial table.
//
// One long search spends its entries on the short chains, and then has none left for the long ones.
// So scouts favor the tables that have got furthest on the fewest entries. That also mends a table
// with holes, where a wrong guess needs ever more entries to cover it. They can't rule anything
// out.
import random
import ./codes
import ./leads { Lead, Pool }
import ./lookahead
import ./puzzle { Length, Puzzle }
import ./rules { Rule, View, wall }
import ./search { Pick, Search }

// It's fixed, so that the answer doesn't depend on the machine.
const scout_count = 4

// A trip takes hints from the best lead of one of this many longest lengths.
const hinting_levels = 6

// What a lead costs. The far end's entries are cheap, since a long chain seldom needs them. The
// flash is best kept to one view, or it soon comes up by mistake.
const entry_cost = 100
const far_end_entry_cost = 60
const inner_flash_cost = 400
const cost_per_doubling_of_trips = 80
const max_random_cost = 100

pub type Scouts<w> { scouts: List<Scout<w>> }

type Scout<w> {
  puzzle: Puzzle,
  search: Search<w>,
  rng: random.Rng,
  pool: Pool,
  prices: List<Price>,  // for each entry
  lead: Lead? = none,   // where its current trip started
  last_length: Int = 0,
  finds: List<Lead> = [],  // this trip's cheapest lead for each length
  has_found_table: Bool = false,
}

type Price { to_wait: u16, to_flash: u16 }

fn price_of(view: View) -> Price {
  to_wait = if view.right == wall { far_end_entry_cost } else { entry_cost }
  to_flash = if view.left == wall or view.right == wall { to_wait } else { inner_flash_cost }
  Price { to_wait: u16(to_wait), to_flash: u16(to_flash) }
}

pub fn Scouts.new<w>(given: Rule, puzzle: Puzzle) -> Scouts<w> {
  search = Search.new<w>(given, puzzle)
  prices = List.filled_by(given.views().size, entry => {
    price_of(codes.view_of(codes.Entry(entry), given.states))
  })

  Scouts {
    scouts: List.filled_by(scout_count, number => {
      var pool = Pool.new()
      pool.add(Lead { length: puzzle.lengths.shortest() })
      Scout { puzzle, search, rng: random.new(number), pool, prices }
    }),
  }
}

// The longest chain that any of them has started.
pub fn Scouts.furthest(self) -> Length {
  @scouts.map(scout => scout.search.furthest).max() else panic("there are scouts")
}

// They soon run out of leads if there's no table.
pub fn Scouts.is_idle(self) -> Bool {
  @scouts.all(scout => scout.lead is none and scout.pool.leader(0) is none)
}

// Gives each scout about this many steps, and returns the table that one found.
pub fn Scouts.run(edit self, steps: Int) -> List<Pick>? {
  @scouts.parallel_each((_, edit scout) => scout.run(steps))
  if @scouts.first_where(scout => scout.has_found_table) is some(finder) {
    return finder.search.picks()
  }

  // Each passes half of its leads to the next.
  var passed = @scouts[scout_count - 1].pool.split()
  for at in 0..scout_count {
    kept_for_next = if at + 1 < scout_count { @scouts[at].pool.split() } else { List<Lead>() }
    for lead in take replace(edit passed, kept_for_next) { @scouts[at].pool.add(lead) }
  }

  none
}

fn Scout.run(edit self, steps: Int) {
  var remaining = steps
  while remaining > 0 and not @has_found_table {
    if @lead is none { @start_trip(@pool.take_after(@last_length) else return) }
    match @search.run(edit remaining) {
      :searching => {}
      :found => @has_found_table = true
      :entered(length) => @note_lead(length)
      :exhausted => @end_trip(is_exhausted: true)
      :gave_up => @end_trip(is_exhausted: false)
    }
  }
}

// `own_odds` is how often, out of 256, a trip first tries keeping a cell's state. That draws simple
// patterns, which use up few entries.
type Plan { tries: Int, own_odds: u8 }

// With no picks to build on, a trip has a whole chain to get through, which may be long.
fn plan_for(lead: Lead) -> Plan {
  if lead.picks.is_empty() {
    Plan { tries: 40 * max(lead.length - 5, 1), own_odds: 160 }
  } else {
    Plan { tries: 40, own_odds: 120 }
  }
}

fn Scout.start_trip(edit self, take lead: Lead) {
  plan = plan_for(lead)
  @search.order.shuffle(u32.wrap(@rng.next()), plan.own_odds)
  if @pool.leader(@rng.below(hinting_levels)) is some(leader) {
    for pick in leader.picks { @search.order.hint(pick.entry, pick.state) }
  }

  // Every fourth trip is twice as long, and so on, in case short ones never get through a chain.
  stretch = 1 << ((lead.trips + 1).trailing_zeros() / 2)
  @search.restart(lead.picks, lead.length, stretch * plan.tries)
  @last_length = lead.length
  @lead = lead
}

fn Scout.note_lead(edit self, length: Length) {
  chosen_count = @search.chosen_count() - 1  // The last belongs to the new chain.
  edit start = @lead else panic("it's on a trip")
  if chosen_count == 0 {
    start.length = length
    return
  }

  var lead = Lead { length, fingerprint: start.fingerprint, picks_cost: start.picks_cost }
  for depth in 0..chosen_count {
    pick = @search.pick_at(depth)
    price = @prices[pick.entry]
    lead.picks_cost += if pick.state == rules.flash { price.to_flash } else { price.to_wait }
    lead.fingerprint = lead.fingerprint +% leads.fingerprint_of(pick)
  }

  lead.cost = @cost_of(lead)
  rival = @finds.find_where(find => find.length == length)
  if rival is some(at) and @finds[at].cost <= lead.cost { return }
  if not @pool.has_room_for(lead) or lookahead.is_doomed(@search.table, @puzzle, length) { return }
  lead.picks = @search.picks()
  _ = lead.picks.pop()
  if rival is some(at) { @finds[at] = lead } else { @finds.push(lead) }
}

fn Scout.end_trip(edit self, is_exhausted: Bool) {
  while @finds.pop() is some(find) { @pool.add(find) }
  var lead = @lead.take() else panic("it's on a trip")
  if is_exhausted { return }
  lead.trips += 1
  lead.cost = @cost_of(lead)
  @pool.add(lead)
}

fn Scout.cost_of(edit self, lead: Lead) -> Int {
  lead.picks_cost
    + cost_per_doubling_of_trips * u64(lead.trips).bit_width()
    + @rng.below(max_random_cost)
}

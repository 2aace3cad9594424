// The partial tables that are most worth extending.
import ./puzzle { Length }
import ./search { Pick }

// A pool keeps this many leads for each length.
const max_leads = 12

pub data Lead {
  length: Length,  // the picks work for every shorter chain, and this one needs more
  picks: List<Pick> = [],
  fingerprint: u64 = 0,  // the sum of its picks' fingerprints
  picks_cost: Int = 0,
  cost: Int = 0,  // the lower, the sooner it's followed
  trips: Int = 0,
}

pub inline fn fingerprint_of(pick: Pick) -> u64 {
  spread = (256 * u64(pick.entry) + pick.state) *% 0x9e37_79b9_7f4a_7c15
  mixed = (spread ^ (spread >> 32)) *% 0xbf58_476d_1ce4_e5b9
  mixed ^ (mixed >> 32)
}

// The cheapest lead is last.
type Level { length: Length, leads: List<Lead> }

// The shortest length is first, and no level is empty.
pub type Pool { levels: List<Level> }

pub fn Pool.new() -> Pool { Pool { levels: [] } }

fn Pool.place_of(self, length: Int) -> Int {
  @levels.partition_point(level => level.length < length)
}

pub fn Pool.has_room_for(self, lead: Lead) -> Bool {
  level = @levels.get(@place_of(lead.length)) else return true
  if level.length != lead.length { return true }
  (level.leads.size < max_leads or lead.cost < level.leads[0].cost)
    and not level.leads.any(other => other.fingerprint == lead.fingerprint)
}

pub fn Pool.add(edit self, take lead: Lead) {
  if not @has_room_for(lead) { return }
  at = @place_of(lead.length)
  if at == @levels.size or @levels[at].length != lead.length {
    @levels.insert(at, Level { length: lead.length, leads: [] })
  }

  edit leads = @levels[at].leads
  if leads.size == max_leads { _ = leads.remove(0) }
  place = leads.partition_point(other => other.cost > lead.cost)
  leads.insert(place, lead)
}

// Removes the cheapest lead of the next length above this one. After the longest comes the
// shortest.
pub fn Pool.take_after(edit self, length: Int) -> Lead? {
  if @levels.is_empty() { return none }
  at = @place_of(length + 1) % @levels.size
  lead = @levels[at].leads.pop()
  if @levels[at].leads.is_empty() { _ = @levels.remove(at) }
  lead
}

// Returns the cheapest lead of the level that's this far below the top, or else of the lowest.
pub fn Pool.leader(self, below_top: Size) -> read Lead? {
  level = try @levels.get(max(@levels.size - 1 - below_top, 0))
  level.leads.last()
}

// Removes every second lead of each length, for another pool to have.
pub fn Pool.split(edit self) -> List<Lead> {
  var removed = List<Lead>()
  for edit level in @levels {
    var at = level.leads.size - 2
    while at >= 0 {
      removed.push(level.leads.remove(at))
      at -= 2
    }
  }

  removed
}

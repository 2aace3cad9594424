fn lead_of(length: Length, cost: Int) -> Lead { Lead { length, fingerprint: u64(cost), cost } }

fn drain(edit pool: Pool) -> List<Lead> {
  var taken = List<Lead>()
  while pool.take_after(taken.last()?.length else 1) is some(lead) { taken.push(lead) }
  taken
}

test "lengths take turns, cheapest first, and a repeated lead is dropped" {
  var pool = Pool.new()
  for (length, cost) in [(5, 9), (2, 4), (2, 3), (5, 9), (2, 7)] { pool.add(lead_of(length, cost)) }
  expect pool.leader(0)?.cost == 9 and pool.leader(4)?.cost == 3
  expect drain(edit pool) == [lead_of(2, 3), lead_of(5, 9), lead_of(2, 4), lead_of(2, 7)]
}

test "a full level keeps its cheapest leads, and a split takes every second one" {
  var pool = Pool.new()
  for step in 0..101 { pool.add(lead_of(2, step * 37 % 101)) }
  expect pool.split() == List.filled_by(max_leads / 2, at => lead_of(2, 2 * at + 1))
  expect drain(edit pool) == List.filled_by(max_leads / 2, at => lead_of(2, 2 * at))
}

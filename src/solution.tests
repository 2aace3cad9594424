import ./entries
import ./helpers { mazoyer, puzzle_of }

const pair_only = "|G. -> G, G.| -> G, |GG -> *, GG| -> *"

test "a table that works at every length is accepted" {
  expect check(entries.parse(mazoyer, 6), puzzle_of("2-12,33")).rule.states == 6
  expect check(entries.parse(pair_only, 3), puzzle_of("2")).rule.states == 3
}

test "the shortest length that fails is named" {
  expect check(entries.parse(pair_only, 3), puzzle_of("2,5-7")) fails Flaw { length: 5, .. }
  expect check(entries.parse(mazoyer, 6), puzzle_of("2-12", "20")) fails Flaw {
    length: 12,
    run: Run { tick: 20, ending: :late },
  }
}

test "a chain that's too slow for the survey is still judged" {
  counter =
    "|G| -> A, |A| -> B, |B| -> C, |C| -> D, |D| -> E, |E| -> H, |H| -> I, |I| -> J, |J| -> *"
  expect check(entries.parse(counter, 11), puzzle_of("1", "9")).rule.states == 11
  expect check(entries.parse(counter, 11), puzzle_of("1", "8")) fails Flaw { length: 1, .. }
}

test "a long chain doesn't hold up a short one's rejection" {
  expect check(entries.parse(mazoyer, 6), puzzle_of("1,1000000")) fails Flaw { length: 1, .. }
}

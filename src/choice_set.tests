fn set_of(depths: [u8]) -> ChoiceSet<4> {
  var set = ChoiceSet.empty<4>()
  for depth in depths { set = set.union(ChoiceSet.only<4>(depth)) }
  set
}

fn latest_of(depths: [u8]) -> Int { depths.map(depth => Int(depth)).max() else -1 }

test "a set agrees with a list of depths" (a: List<u8>, b: List<u8>) {
  only_a = a.filter(depth => not b.has(depth))
  only_b = b.filter(depth => not a.has(depth))
  expect (set_of(a).latest() else -1) == latest_of(a)
  expect set_of(a).union(set_of(b)) == set_of(b + a)
  expect set_of(a).without(set_of(b)) == set_of(only_a)
  older = if latest_of(only_a) < latest_of(only_b) { a } else { b }
  expect set_of(a).older(set_of(b)) == set_of(older)
}

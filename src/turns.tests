// A change to any of these changes which table or repair is found.
fn Turn.rounds_in(self, first: Int, last: Int) -> List<Int> {
  List.filled_by(last - first + 1, at => first + at).filter(round => @comes_in(round))
}

test "the underdog starts in the first round, and in the end runs in every one" {
  expect Turn.underdog.rounds_in(0, 40) == [0, 16, 32]
  expect Turn.underdog.rounds_in(3980, 4002) == [3984, 4000, 4001, 4002]
}

test "the hurried hunt runs more seldom after 4000 turns" {
  expect Turn.hurried.rounds_in(0, 9) == [2, 5, 8]
  expect Turn.hurried.rounds_in(0, 11_999).size == 4000
  expect Turn.hurried.rounds_in(11_995, 12_040) == [11_996, 11_999, 12_015, 12_031]
}

test "the probes run more often after 2000 rounds" {
  expect Turn.probes.rounds_in(0, 24) == [7, 15, 23]
  expect Turn.probes.rounds_in(1990, 2007) == [1991, 1999, 2000, 2003, 2006]
}

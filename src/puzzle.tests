import ./helpers { puzzle_of }

fn listed(lengths: Lengths) -> List<Int> {
  var all = List<Int>(), next: Length? = lengths.shortest()
  while next is some(length) {
    all.push(length)
    next = lengths.after(length)
  }

  all
}

test "lengths are sorted and merged" {
  lengths = Lengths.read("12,5-8,2-4,6,10") else panic("they're valid")
  expect "{lengths}" == "2-8,10,12"
  expect listed(lengths) == [2, 3, 4, 5, 6, 7, 8, 10, 12]
}

type Few = Int where 1 <= it <= 20

test "the lengths are just those that were named" (first: (Few, Few), more: List<(Few, Few)>) {
  pairs = (more + [first]).map(((a, b)) => (min(a, b), max(a, b)))
  lengths = Lengths.read(pairs.map(((a, b)) => "{a}-{b}").join(",")) else panic("they're valid")
  named = List.filled_by(21, n => n).filter(n => pairs.any(((a, b)) => a <= n <= b))
  expect listed(lengths) == named
  expect named.last() == lengths.longest()
  expect Lengths.read("{lengths}") == lengths
}

test "the lengths that another list lacks are found" {
  lengths = Lengths.read("2-8,12") else panic("they're valid")
  other = Lengths.read("1-2,4-5,8-11") else panic("they're valid")
  expect lengths.missing_from(other) == [3, 6, 7, 12]
  expect lengths.missing_from(lengths).is_empty()
}

test "bad lengths are refused" {
  expect Lengths.read(each("", "0", "3-2", "2-", "-2", "2,,3", "2-3-4", "x", "2147483648")) is none
}

test "a deadline may depend on the length" {
  (text, at_ten) = each(("2n-2", 18), ("3n", 30), ("n+5", 15), ("20", 20))
  expect Deadline.read(text)?.tick(10) == at_ten
}

test "a deadline reads back as it's shown" (deadline: Deadline) {
  expect Deadline.read("{deadline}") == deadline
}

test "a bad deadline is refused" {
  expect Deadline.read(each("", "2n2", "2n-", "-2n", "nn", "2m", "2.5n", "2147483648n")) is none
}

test "a rushed length is found in the widest range that can be read" {
  lengths = Lengths.read("2-2147483647") else panic("they're valid")
  expect Puzzle { lengths, deadline: minimal_time }.rushed_length() is none
  expect Puzzle { lengths, deadline: Deadline { per_cell: 0, extra: 2147483645 } }.rushed_length()
    == 1073741824
}

fn hurried_deadline(lengths: Str, deadline: Str, is_exact: Bool = false) -> Text? {
  Puzzle { ..puzzle_of(lengths, deadline), is_exact }.hurried().map(sooner => "{sooner.deadline}")
}

test "a puzzle is hurried only if its deadline is later somewhere, and sooner nowhere" {
  for deadline in ["2n-1", "3n-4", "n+10", "22", "2147483647n"] {
    expect hurried_deadline("2-12", deadline) == "2n-2"
    expect hurried_deadline("2-12", deadline, is_exact: true) is none
  }

  for deadline in ["2n-2", "3n-5", "n+9", "21"] {
    expect hurried_deadline("2-12", deadline) is none
  }

  expect hurried_deadline("12", "22") is none
  expect hurried_deadline("1-12", "1000") == "2n-1"
}

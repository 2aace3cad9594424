import ./helpers { mazoyer_rule, puzzle_of }
import ./puzzle { Span }

// Returns each wave's lengths, as a list is written.
fn waves_of(lengths: Str, size: WaveSize) -> List<Text> {
  (table, puzzle) = (WideTable.new(mazoyer_rule()), puzzle_of(lengths))
  var listed = List<Text>(), next: Length? = puzzle.lengths.shortest()
  while next is some(first) {
    wave = survey_from(first, puzzle.lengths, size, table, puzzle, time_limit.unlimited)
    expect wave.doubts == wave.lengths.filter(length => length == 1)
    listed.push("{Lengths.of(wave.lengths.map(length => Span.only(length)))}")
    next = wave.next
  }

  listed
}

test "a wave's lengths are of a similar size" {
  expect waves_of("1-21,30,84-85", WaveSize {}) == ["1-4", "5-20", "21,30,84", "85"]
}

test "a wave ends once it has enough lengths, or enough cells" {
  expect waves_of("10-16", WaveSize { lengths: 3 }) == ["10-12", "13-15", "16"]
  expect waves_of("10-16", WaveSize { cells: 21 }) == ["10-11", "12-13", "14-15", "16"]
  expect waves_of("10-16", WaveSize { cells: 22 }) == ["10-12", "13-14", "15-16"]
}

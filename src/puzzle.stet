// What a student asks for: the chain lengths, and the tick by which each has to flash.

// The ranges of Length and Deadline keep every tick inside an Int.
pub type Length = Int where 1 <= it < 1 << 31

pub data Span { first: Length, last: Length } where first <= last

pub fn Span.only(length: Length) -> Span { Span { first: length, last: length } }

pub type Lengths { pub readonly spans: List<Span> } where spans.size > 0
  claim are_apart(@spans)

// The spans are in rising order, with a gap between each two.
spec fn are_apart(spans: [Span]) -> Bool {
  every j in 0..spans.size {
    every i in 0..j { spans[i].last + 1 < spans[j].first }
  }
}

spec fn cover(spans: [Span], length: Int) -> Bool {
  any span in spans { span.first <= length <= span.last }
}

pub spec fn Lengths.has(self, length: Int) -> Bool { cover(@spans, length) }

// The spans may be in any order, and may overlap.
pub fn Lengths.of(spans: [Span]) -> Lengths {
  require spans.size > 0
  claim every length: Int { result.has(length) == cover(spans, length) }

  Lengths { spans: merged(spans.sorted_by(span => span.first)) }
}

pub fn Lengths.shortest(self) -> Length {
  claim @has(result) and every other: Int {
    if @has(other) { result <= other }
  }

  @spans[0].first
}

pub fn Lengths.longest(self) -> Length {
  claim @has(result) and every other: Int {
    if @has(other) { other <= result }
  }

  @spans[@spans.size - 1].last
}

// Returns the next length up from this one.
pub fn Lengths.after(self, length: Length) -> Length? {
  claim if result is some(next) { next > length and @has(next) }
  claim every other: Int {
    if other > length and @has(other) { result is some(next) and next <= other }
  }

  // A saved table's first line may have tens of thousands of spans.
  span = try @spans.get(@spans.partition_point(span => span.last <= length))
  max(span.first, length + 1)
}

// Returns each of these lengths that the other list lacks, in rising order.
pub fn Lengths.missing_from(self, other: Lengths) -> List<Length> {
  claim every length: Length {
    result.has(length) == (@has(length) and not other.has(length))
  }

  var missing = List<Length>()
  for span in @spans {
    for length in span.first..span.last + 1 {
      if not other.spans.any(held => held.first <= length <= held.last) { missing.push(length) }
    }
  }

  missing
}

pub Lengths is Shown {
  fn text(self) -> Text {
    @spans
      .map(span => if span.first == span.last {
        "{span.first}"
      } else {
        "{span.first}-{span.last}"
      })
      .join(",")
  }
}

pub Lengths is FromText {
  fn read(text: Str) -> Lengths? {
    claim (result is not none) == every item in text.parts(',') { is_span(item) }

    // The lengths are those that were typed, and no others.
    claim if result is some(lengths) {
      every length: Int {
        lengths.has(length) == any item in text.parts(',') { names(item, length) }
      }
    }

    var given = List<Span>()
    for at, item in text.split(',').list() {
      invariant given.size == at
      invariant every i in 0..at { spells_span(text.parts(',')[i], given[i]) }

      given.push(try parse_span(item))
    }

    Lengths.of(given)
  }
}

// An item of the list is a number, or two with a dash between them.
spec fn ends_of(item: [u8]) -> (Int, Int)? {
  (from, to) = item.cut('-')
  (try from.parse_digits(10), try (to else from).parse_digits(10))
}

spec fn is_span(item: [u8]) -> Bool {
  ends_of(item) is some((first, last)) and 1 <= first <= last < 1 << 31
}

spec fn names(item: [u8], length: Int) -> Bool {
  ends_of(item) is some((first, last)) and first <= length <= last
}

spec fn spells_span(item: [u8], span: Span) -> Bool {
  ends_of(item) is some((first, last)) and first == span.first and last == span.last
}

// Joins the spans that touch or overlap.
fn merged(sorted: [Span]) -> List<Span> {
  proved require every j in 0..sorted.size {
    every i in 0..j { sorted[i].first <= sorted[j].first }
  }

  claim are_apart(result)
  claim every length: Int { cover(result, length) == cover(sorted, length) }

  var spans = List<Span>()
  for at, span in sorted {
    invariant if spans.last() is some(top) { at > 0 and top.first <= sorted[at - 1].first }

    if spans.last() is some(previous) and span.first <= previous.last + 1 {
      spans[spans.size - 1] = Span { first: previous.first, last: max(previous.last, span.last) }
    } else {
      spans.push(span)
    }
  }

  spans
}

fn parse_span(text: Str) -> Span? {
  claim if result is some(span) { spells_span(text, span) } else { not is_span(text) }

  (from, to) = text.cut('-')
  first = try Length.of(try from.parse_digits(10))
  last = try Length.of(try (to else from).parse_digits(10))
  if first <= last { Span { first, last } } else { none }
}

// A chain of n cells has `per_cell * n + extra` ticks. The touch is at tick 0.
pub data Deadline { per_cell: i32, extra: i32 } where per_cell >= 0

// No table that works at every length can be quicker than this.
pub const minimal_time = Deadline { per_cell: 2, extra: -2 }

pub fn Deadline.tick(self, length: Length) -> Int { Int(@per_cell) * length + Int(@extra) }

pub Deadline is Shown {
  fn text(self) -> Text {
    if @per_cell == 0 { return "{@extra}" }
    scaled = if @per_cell == 1 { "n" } else { "{@per_cell}n" }
    if @extra == 0 { scaled } else if @extra > 0 { "{scaled}+{@extra}" } else { "{scaled}{@extra}" }
  }
}

pub Deadline is FromText {
  misfit = "must be a tick such as 2n-2, 3n or 20"

  fn read(text: Str) -> Deadline? {
    claim if result is some(deadline) { spells_deadline(text, deadline.per_cell, deadline.extra) }
    claim every other: Deadline {
      if spells_deadline(text, other.per_cell, other.extra) { result == other }
    }

    (factor, some(offset)) = text.cut('n')
      else return Deadline { per_cell: 0, extra: try i32.of(try text.to_int()) }
    if not (offset.is_empty() or offset[0] is '+' | '-') { return none }
    Deadline {
      per_cell: if factor.is_empty() { 1 } else { try i32.of(try factor.parse_digits(10)) },
      extra: if offset.is_empty() { 0 } else { try i32.of(try offset.to_int()) },
    }
  }
}

// A deadline is a number, or an n with an optional factor before it and signed number after it.
spec fn spells_deadline(text: [u8], per_cell: Int, extra: Int) -> Bool {
  (factor, some(offset)) = text.cut('n') else return per_cell == 0 and parsed_int(text) == extra
  (if factor.size == 0 { per_cell == 1 } else { factor.parse_digits(10) == per_cell })
    and if offset.size == 0 {
      extra == 0
    } else {
      offset[0] is '+' | '-' and parsed_int(offset) == extra
    }
}

// If it's exact, a chain has to flash on its deadline, and not sooner.
pub data Puzzle { lengths: Lengths, deadline: Deadline, is_exact: Bool = false }

// Words the deadline, as in "by tick 2n-2".
pub fn Puzzle.timing(self) -> Text { "{if @is_exact { "at" } else { "by" }} tick {@deadline}" }

// It has the other's timing, and some of its lengths.
pub spec fn Puzzle.is_part_of(self, whole: Puzzle) -> Bool {
  @deadline == whole.deadline and @is_exact == whole.is_exact and every length: Int {
    if @lengths.has(length) { whole.lengths.has(length) }
  }
}

pub fn Puzzle.only(self, length: Length) -> Puzzle {
  claim if @lengths.has(length) { result.is_part_of(self) }

  Puzzle { ..self, lengths: Lengths.of([Span.only(length)]) }
}

// Returns the same request by the minimal time, if its own deadline is later and needn't be exact.
pub fn Puzzle.hurried(self) -> Puzzle? {
  // A table for that one will do for this one.
  claim if result is some(sooner) {
    not @is_exact and sooner.lengths == @lengths and every length: Length {
      if @lengths.has(length) { 1 <= sooner.deadline.tick(length) <= @deadline.tick(length) }
    }
  }

  // One cell can't flash by tick 0.
  (shortest, longest) = (@lengths.shortest(), @lengths.longest())
  deadline = if shortest == 1 { Deadline { ..minimal_time, extra: -1 } } else { minimal_time }
  slacks = [shortest, longest].map(length => @deadline.tick(length) - deadline.tick(length))
  if @is_exact or slacks.any(slack => slack < 0) or slacks == [0, 0] { return none }
  Puzzle { ..self, deadline }
}

// No table that solves the puzzle flashes at this length before this tick.
//
// The touch moves at most one cell a tick, so the longest chain's far end rests until tick
// longest - 1. A shorter chain's first cell can't tell that it isn't in the longest one until word
// comes back from its far end, at tick 2n - 2. If it flashed before both, it would be early there.
pub fn Puzzle.earliest(self, length: Length) -> Int {
  by_signals = max(1, min(2 * length - 2, @lengths.longest() - 1))
  if @is_exact { max(by_signals, @deadline.tick(length)) } else { by_signals }
}

fn Puzzle.is_rushed(self, length: Length) -> Bool { @deadline.tick(length) < @earliest(length) }

// Returns the shortest length whose deadline comes before it could flash. No time limit can stop
// this, so it mustn't visit every length of a range.
pub fn Puzzle.rushed_length(self) -> Length? {
  claim if result is some(length) { @lengths.has(length) and @is_rushed(length) }
  claim every other: Length {
    if @lengths.has(other) and @is_rushed(other) { result is some(length) and length <= other }
  }

  shortest = @lengths.shortest()
  if @is_rushed(shortest) { return shortest }

  // A longer chain's deadline is no sooner. So the only other one to try is the first whose
  // deadline has fallen behind 2n - 2.
  if @deadline.per_cell >= 2 { return none }
  last_in_step = (Int(@deadline.extra) + 2) / (2 - @deadline.per_cell)
  behind = try @lengths.after(try Length.of(last_in_step))
  if @is_rushed(behind) { behind } else { none }
}

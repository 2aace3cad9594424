// What a student asks for: the chain lengths, and the tick by which each has to flash.

// The ranges of Length and Deadline keep every tick inside an Int.
pub type Length = Int where 1 <= it < 1 << 31

pub data Span { first: Length, last: Length } where first <= last

// The spans are in rising order, with a gap between each two.
pub type Lengths { pub readonly spans: List<Span> } where spans.size > 0

pub fn Lengths.only(length: Length) -> Lengths {
  Lengths { spans: [Span { first: length, last: length }] }
}

pub fn Lengths.shortest(self) -> Length { @spans[0].first }
pub fn Lengths.longest(self) -> Length { @spans[@spans.size - 1].last }

// Returns the next length up from this one.
pub fn Lengths.after(self, length: Length) -> Length? {
  span = try @spans.first_where(span => span.last > length)
  max(span.first, length + 1)
}

pub Lengths is Shown {
  fn text(self) -> Text {
    @spans
      .map(span => if span.first == span.last {
        "{span.first}"
      } else {
        "{span.first}-{span.last}"
      })
      .join(",")
  }
}

pub Lengths is FromText {
  misfit = "must be lengths such as 2-8,12"

  fn read(text: Str) -> Lengths? {
    var given = List<Span>()
    for item in text.split(',') { given.push(try parse_span(item)) }

    var spans = List<Span>()
    for span in given.sorted_by(span => span.first) {
      if spans.last() is some(previous) and span.first <= previous.last + 1 {
        spans[spans.size - 1] = Span { first: previous.first, last: max(previous.last, span.last) }
      } else {
        spans.push(span)
      }
    }

    Lengths { spans }
  }
}

fn parse_span(text: Str) -> Span? {
  (from, to) = text.cut('-')
  first = try Length.of(try from.parse_digits(10))
  last = try Length.of(try (to else from).parse_digits(10))
  if first <= last { Span { first, last } } else { none }
}

// A chain of n cells has `per_cell * n + extra` ticks. The touch is at tick 0.
pub data Deadline { per_cell: i32, extra: i32 } where per_cell >= 0

// No table that works at every length can be quicker than this.
pub const minimal_time = Deadline { per_cell: 2, extra: -2 }

pub fn Deadline.tick(self, length: Length) -> Int { Int(@per_cell) * length + Int(@extra) }

pub Deadline is Shown {
  fn text(self) -> Text {
    if @per_cell == 0 { return "{@extra}" }
    scaled = if @per_cell == 1 { "n" } else { "{@per_cell}n" }
    if @extra == 0 { scaled } else if @extra > 0 { "{scaled}+{@extra}" } else { "{scaled}{@extra}" }
  }
}

pub Deadline is FromText {
  misfit = "must be a tick such as 2n-2, 3n or 20"

  fn read(text: Str) -> Deadline? {
    (factor, some(offset)) = text.cut('n')
      else return Deadline { per_cell: 0, extra: try i32.of(try text.to_int()) }
    if not (offset.is_empty() or offset[0] is '+' | '-') { return none }
    Deadline {
      per_cell: if factor.is_empty() { 1 } else { try i32.of(try factor.parse_digits(10)) },
      extra: if offset.is_empty() { 0 } else { try i32.of(try offset.to_int()) },
    }
  }
}

// If it's exact, a chain has to flash on its deadline, and not sooner.
pub data Puzzle { lengths: Lengths, deadline: Deadline, is_exact: Bool = false }

// Words the deadline, as in "by tick 2n-2".
pub fn Puzzle.timing(self) -> Text { "{if @is_exact { "at" } else { "by" }} tick {@deadline}" }

// No table that solves the puzzle flashes at this length before this tick.
//
// The touch moves at most one cell a tick, so the longest chain's far end rests until tick
// longest - 1. A shorter chain's first cell can't tell that it isn't in the longest one until word
// comes back from its far end, at tick 2n - 2. If it flashed before both, it would be early there.
pub fn Puzzle.earliest(self, length: Length) -> Int {
  by_signals = max(1, min(2 * length - 2, @lengths.longest() - 1))
  if @is_exact { max(by_signals, @deadline.tick(length)) } else { by_signals }
}

// Returns the shortest length whose deadline comes before it could flash.
pub fn Puzzle.rushed_length(self) -> Length? {
  for span in @lengths.spans {
    for length in span.first..=span.last {
      if @deadline.tick(length) < @earliest(length) { return length }
    }
  }

  none
}

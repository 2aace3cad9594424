// A set of the search's choices, each known by its depth on the stack. It has room for 64 * w.

pub type ChoiceSet<w> { pub readonly words: [u64; w] }

pub spec fn ChoiceSet.has(self, depth: Int) -> Bool {
  0 <= depth < 64 * w and has_bit(@words[depth / 64], depth % 64)
}

pub spec fn ChoiceSet.includes(self, other: ChoiceSet<w>) -> Bool {
  every depth in 0..64 * w {
    if other.has(depth) { @has(depth) }
  }
}

// The set that has this lane of each plane.
pub spec fn ChoiceSet.in_lane<w>(planes: [[u64; 16]; w], lane: Int) -> ChoiceSet<w> {
  opaque

  require 0 <= lane < 16
  claim every at in 0..w { result.words[at] == planes[at][lane] }

  var words = [u64(0); w]
  for at in 0..w { words[at] = planes[at][lane] }
  ChoiceSet { words }
}

// With no loop for one word, the compiler keeps it in an ordinary register.
pub inline fn ChoiceSet.of<w>(word_at: fn(Size) -> u64) -> ChoiceSet<w> {
  var words = [u64(0); w]
  if w == 1 {
    words[0] = word_at(0)
  } else {
    for at in 0..w { words[at] = word_at(at) }
  }

  ChoiceSet { words }
}

pub inline fn ChoiceSet.empty<w>() -> ChoiceSet<w> { ChoiceSet.of<w>(_ => 0) }

pub inline fn ChoiceSet.full<w>() -> ChoiceSet<w> {
  claim every depth in 0..64 * w { result.has(depth) }

  ChoiceSet.of<w>(_ => u64.max_value())
}

pub inline fn ChoiceSet.only<w>(depth: Size) -> ChoiceSet<w> {
  require depth < 64 * w
  claim every other in 0..64 * w { result.has(other) == (other == depth) }

  ChoiceSet.of<w>(at => if w == 1 or at == depth / 64 { u64(1) << (depth % 64) } else { 0 })
}

pub inline fn ChoiceSet.union(self, other: ChoiceSet<w>) -> ChoiceSet<w> {
  claim result.includes(self) and result.includes(other)

  ChoiceSet.of<w>(at => @words[at] | other.words[at])
}

pub inline fn ChoiceSet.without(self, other: ChoiceSet<w>) -> ChoiceSet<w> {
  claim every depth in 0..64 * w { result.has(depth) == (@has(depth) and not other.has(depth)) }

  ChoiceSet.of<w>(at => @words[at] & ~other.words[at])
}

pub inline fn ChoiceSet.latest(self) -> Int? {
  claim every depth in 0..64 * w {
    if @has(depth) { result is some(top) and depth <= top }
  }

  for at in reverse 0..w {
    if @words[at] != 0 { return 64 * at + @words[at].bit_width() - 1 }
  }

  none
}

// Returns the set that lacks the latest of the choices that only one of them has.
pub inline fn ChoiceSet.older(self, other: ChoiceSet<w>) -> ChoiceSet<w> {
  claim result == self or result == other

  var is_older = false
  for at in 0..w {
    is_older = (@words[at] < other.words[at]) | ((@words[at] == other.words[at]) & is_older)
  }

  ChoiceSet.of<w>(at => if is_older { @words[at] } else { other.words[at] })
}

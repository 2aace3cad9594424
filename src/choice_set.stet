// A set of the search's choices, each known by its depth on the stack. It has room for 64 * w.

pub type ChoiceSet<w> { words: [u64; w] }

pub inline fn ChoiceSet.empty<w>() -> ChoiceSet<w> { ChoiceSet { words: [0; w] } }

pub inline fn ChoiceSet.full<w>() -> ChoiceSet<w> { ChoiceSet { words: [u64.max_value(); w] } }

pub inline fn ChoiceSet.only<w>(depth: Size) -> ChoiceSet<w> {
  require depth < 64 * w

  var words = [u64(0); w]
  for at in 0..w {
    words[at] = if at == depth / 64 { u64(1) << (depth % 64) } else { 0 }
  }

  ChoiceSet { words }
}

// Returns all the choices that are earlier than this depth.
pub inline fn ChoiceSet.below<w>(depth: Size) -> ChoiceSet<w> {
  var words = [u64(0); w]
  for at in 0..w {
    words[at] = if at < depth / 64 {
      u64.max_value()
    } else if at == depth / 64 {
      (u64(1) << (depth % 64)) - 1
    } else {
      0
    }
  }

  ChoiceSet { words }
}

pub inline fn ChoiceSet.union(self, other: ChoiceSet<w>) -> ChoiceSet<w> {
  var words = @words
  for at in 0..w { words[at] |= other.words[at] }
  ChoiceSet { words }
}

pub inline fn ChoiceSet.without(self, other: ChoiceSet<w>) -> ChoiceSet<w> {
  var words = @words
  for at in 0..w { words[at] &= ~other.words[at] }
  ChoiceSet { words }
}

pub inline fn ChoiceSet.latest(self) -> Int? {
  for at in reverse 0..w {
    if @words[at] != 0 { return 64 * at + @words[at].bit_width() - 1 }
  }

  none
}

// Of the choices that only one of the sets has, is the latest in the other one?
pub inline fn ChoiceSet.is_older_than(self, other: ChoiceSet<w>) -> Bool {
  var is_older = false
  for at in 0..w {
    is_older = (@words[at] < other.words[at]) | ((@words[at] == other.words[at]) & is_older)
  }

  is_older
}

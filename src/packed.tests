import ./chain

// It's a scramble, so that any state can follow any view.
fn scrambled(entry: Entry, seed: u64) -> u8 {
  u8((((u64(entry) +% seed) *% 0x9e37_79b9_7f4a_7c15) >> 40) % 15)
}

test "packed rows match plain ones, across the edges of words" (seed: u64) {
  length = each(1, 2, 13, 14, 15, 28, 29, 45)
  var words = List.filled(word_count(length), u64.max_value()), row = chain.first_row(length)
  write_first_row(edit words, length)
  for _ in 0..4 {
    var next_row = copy row
    for cell in 0..length {
      view = View { left: row[cell], own: row[cell + 1], right: row[cell + 2] }
      expect view_of(entry_at(words, cell)) == view
      next_row[cell + 1] = scrambled(entry_of(view), seed)
    }

    var next_words = List.filled(words.size, u64.max_value())
    step(words, edit next_words, length, (cell, entry) => {
      expect entry == entry_at(words, cell)
      scrambled(entry, seed) | 0xf0  // The high bits are ignored.
    })

    words = next_words
    row = next_row
  }
}

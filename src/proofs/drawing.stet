// What the pictures' text has to be, in terms of the puzzle's definition. Only proofs use this.
part of drawing

spec fn printed() -> [u8] { Stdout.write.calls.flat_map(call => call.args.data) }

// The pictures of a band stand side by side. Where one band ends and the next begins is left open.
spec data Layout { bands: List<List<Picture>> }

spec fn Layout.pictures(self) -> [Picture] { @bands.flat_map(band => band) }

spec fn Layout.is_of(self, rule: Rule, puzzle: Puzzle, lengths: [Int]) -> Bool {
  are_pictures_of(@pictures(), rule, puzzle, lengths)
}

spec fn lengths_in(spans: [Span]) -> [Int] {
  spans.flat_map(span => range_list(span.first, span.last + 1))
}

// There's one for each length, in order, and it ends where that chain's run does.
spec fn are_pictures_of(pictures: [Picture], rule: Rule, puzzle: Puzzle, lengths: [Int]) -> Bool {
  pictures.size == lengths.size and every at, picture in pictures {
    picture.length == lengths[at]
      and ends_at(rule, picture.length, puzzle.deadline.tick(picture.length), picture.last_tick)
  }
}

spec fn Layout.text(self, rule: Rule) -> [u8] { @bands.flat_map(band => band_text(rule, band)) }

spec fn band_text(rule: Rule, band: [Picture]) -> [u8] {
  opaque
  title_line(band) + lines(rule, band, height_of(band))
}

spec fn title_line(band: [Picture]) -> [u8] { ['\n'] + titles(band, band.size) + ['\n'] }

// The title line, as far as this many pictures.
spec fn titles(band: [Picture], count: Int) -> [u8] {
  decreases count

  picture = band.get(count - 1) else return in_margin(band, "tick")
  padded(titles(band, count - 1), edge_of(band, count - 1) + gap.size) + title_of(picture)
}

// The lines for the ticks before this one.
spec fn lines(rule: Rule, band: [Picture], tick: Int) -> [u8] {
  if tick <= 0 { return [] }
  lines(rule, band, tick - 1) + rows(rule, band, tick - 1, band.size) + ['\n']
}

// One tick's line, as far as this many pictures.
spec fn rows(rule: Rule, band: [Picture], tick: Int, count: Int) -> [u8] {
  decreases count

  picture = band.get(count - 1) else return in_margin(band, signed_decimal(tick))
  before = rows(rule, band, tick, count - 1)
  if tick > picture.last_tick { return before }
  padded(before, edge_of(band, count - 1) + gap.size - 1) + row_text(rule, picture.length, tick)
}

// A space and then a letter, for each cell.
spec fn row_text(rule: Rule, length: Int, tick: Int) -> [u8] {
  range_list(0, 2 * length).map(at => if at % 2 == 0 {
    u8(' ')
  } else {
    rules.letters[state_at(rule, length, tick, at / 2 + 1)]
  })
}

spec fn title_of(picture: Picture) -> [u8] { "n=".bytes + signed_decimal(picture.length) }
spec fn width_of(picture: Picture) -> Int { max(2 * picture.length - 1, title_of(picture).size) }

spec fn height_of(band: [Picture]) -> Int {
  claim every picture in band { picture.last_tick < result }
  claim band.size == 0 or any picture in band { picture.last_tick == result - 1 }

  last = band.last() else return 0
  if band.size == 1 {
    last.last_tick + 1
  } else {
    max(last.last_tick + 1, height_of(band[..band.size - 1]))
  }
}

spec fn margin_of(band: [Picture]) -> Int { max(4, signed_decimal(height_of(band) - 1).size) }

// The column at which this many pictures end.
spec fn edge_of(band: [Picture], count: Int) -> Int {
  decreases count

  picture = band.get(count - 1) else return margin_of(band)
  edge_of(band, count - 1) + gap.size + width_of(picture)
}

spec fn in_margin(band: [Picture], label: [u8]) -> [u8] {
  repeated_byte(' ', margin_of(band) - label.size) + label
}

spec fn padded(text: [u8], size: Int) -> [u8] { text + repeated_byte(' ', size - text.size) }

spec fn Picture.stops_in_time(self, rule: Rule) -> Bool {
  @last_tick >= 0 and every tick in 0..@last_tick { is_waiting_at(rule, @length, tick) }
}

spec fn Picture.is_at(self, chain: Chain, rule: Rule, tick: Int) -> Bool {
  chain.length == @length and (tick > @last_tick or chain.shows(rule, max(tick, 0), 1))
}

proof fn digits_grow(low: Int, high: Int) {
  require 0 <= low <= high
  claim signed_decimal(low).size <= signed_decimal(high).size

  if low >= 10 { digits_grow(low / 10, high / 10) }
}

// Draws rule tables and space-time pictures, side by side as far as they fit.
part proofs/drawing

import ./chain { ends_at, is_waiting_at, state_at }
import ./puzzle { Length, Puzzle, Span }
import ./rules { Rule, Symbol, View, letter }
import ./wide { Chain, WideTable }

const page_width = 80
const gap = "    "

// Pictures are written in pieces of about this many bytes.
const piece_size = 60_000

// Prints a grid for each state that a cell can be in.
pub fn print_table(rule: Rule, print: fn(Str)) {
  print("")
  print("A cell in [a state] looks up its left neighbor at the side and its right one")
  print("at the top. | is the chain's end, * is the flash, and - is left open.")

  grids = rule.waiting_states().map(own => grid(rule, own))
  per_band = (page_width + gap.size) / (grids[0][0].size + gap.size)
  for band in grids.chunks(per_band) {
    print("")
    for line in 0..band[0].size { print(band.map(lines => lines[line]).join(gap)) }
  }
}

fn grid(rule: Rule, own: Symbol) -> List<Text> {
  neighbors = rule.neighbors()
  var lines: List<Text> = ["[{letter(own)}] {spaced(neighbors)}"]
  for left in neighbors {
    entries = neighbors.map(right => rule.next(View { left, own, right }))
    lines.push(" {letter(left)}  {spaced(entries).replace("?", "-")}")
  }

  lines
}

fn spaced(symbols: [Symbol]) -> Text {
  var text = ""
  for symbol in symbols {
    if not text.is_empty() { text.push(' ') }
    text.push_char(letter(symbol))
  }

  text
}

type Picture { length: Length, last_tick: Int }

fn Picture.title(self) -> Text { "n={@length}" }

fn Picture.width(self) -> Int {
  claim result == width_of(self)

  max(2 * @length - 1, @title().size)
}

// Prints each of these lengths' chains, from the touch until its run ends.
pub fn print_pictures(rule: Rule, puzzle: Puzzle, spans: [Span]) {
  claim any layout: Layout {
    layout.is_of(rule, puzzle, lengths_in(spans)) and printed() == layout.text(rule)
  }

  table = WideTable.new(rule)
  var band = List<Picture>(), out = List<u8>()
  spec var layout = Layout { bands: [] }
  for at, span in spans {
    invariant printed() + out == layout.text(rule)
    invariant are_pictures_of(layout.pictures() + band, rule, puzzle, lengths_in(spans[..at]))

    for length in span.first..span.last + 1 {
      invariant printed() + out == layout.text(rule)
      invariant are_pictures_of(
        layout.pictures() + band,
        rule,
        puzzle,
        lengths_in(spans[..at]) + range_list(span.first, length),
      )

      last_tick = wide.last_tick(table, length, puzzle.deadline.tick(length))
      band.push(Picture { length, last_tick })
      if band.size > 1 and band_width(band) > page_width {
        print_band(table, band[..band.size - 1], edit out)
        spec layout = Layout { bands: layout.bands + [band[..band.size - 1]] }
        band.remove_range(0, band.size - 1)
      }
    }
  }

  if not band.is_empty() {
    print_band(table, band, edit out)
    spec layout = Layout { bands: layout.bands + [band] }
  }

  Stdout.write(out)
  prove layout.is_of(rule, puzzle, lengths_in(spans)) and printed() == layout.text(rule)
}

// Prints one chain, from the touch until this tick.
pub fn print_run(rule: Rule, length: Length, last_tick: Int) {
  proved require last_tick >= 0, every tick in 0..last_tick { is_waiting_at(rule, length, tick) }
  claim printed() == band_text(rule, [Picture { length, last_tick }])

  var out = List<u8>()
  print_band(WideTable.new(rule), [Picture { length, last_tick }], edit out)
  Stdout.write(out)
}

fn last_tick_of(band: [Picture]) -> Int {
  claim result == height_of(band) - 1

  band.map(picture => picture.last_tick).max() else panic("a band has a picture")
}

fn margin_width(band: [Picture]) -> Int { max("tick".size, digit_count(last_tick_of(band))) }

fn band_width(band: [Picture]) -> Int {
  margin_width(band) + band.sum(picture => gap.size + picture.width())
}

// A long chain's picture is huge, so this holds only one row of each. It leaves the last piece of
// its text in `out`.
simd fn print_band(table: WideTable, band: [Picture], edit out: List<u8>) {
  proved require every picture in band { picture.stops_in_time(table.rule) }
  claim printed() + out == old out + band_text(table.rule, band)

  margin = margin_width(band)
  widths = band.map(picture => picture.width())
  add_title_line(edit out, band, margin)
  var chains = band.map(picture => Chain.new(picture.length))
  for tick in 0..last_tick_of(band) + 1 {
    invariant every at, picture in band { picture.is_at(chains[at], table.rule, tick - 1) }
    invariant printed() + out == old out + title_line(band) + lines(table.rule, band, tick)

    add_line(edit out, edit chains, table, band, widths, margin, tick)
    if out.size >= piece_size {
      Stdout.write(out)
      out.clear()
    }
  }
}

fn add_title_line(edit out: List<u8>, band: [Picture], margin: Int) {
  proved require margin == margin_of(band)
  claim out == old out + title_line(band)

  out.push('\n')
  spec start = out
  out.grow_by(margin - "tick".size, ' ')
  out.extend("tick")
  var edge = out.size  // where the picture before this one ends
  for at, picture in band {
    invariant out == start + titles(band, at) and edge == start.size + edge_of(band, at)

    pad(edit out, edge + gap.size)
    out.extend(picture.title())
    edge += gap.size + picture.width()
  }

  out.push('\n')
}

// Steps the chains that are still running, and adds their rows.
inline fn add_line(
  edit out: List<u8>,
  edit chains: [Chain],
  table: WideTable,
  band: [Picture],
  widths: [Int],
  margin: Int,
  tick: Int,
) {
  proved require 0 <= tick < height_of(band),
    margin == margin_of(band),
    chains.size == band.size,
    widths.size == band.size
  proved require every at, picture in band {
    picture.stops_in_time(table.rule)
      and picture.is_at(chains[at], table.rule, tick - 1)
      and widths[at] == width_of(picture)
  }

  claim every at, picture in band { picture.is_at(chains[at], table.rule, tick) }
  claim out == old out + rows(table.rule, band, tick, band.size) + ['\n']

  proof digits_grow(tick, height_of(band) - 1)
  out.grow_by(margin - digit_count(tick), ' ')
  out.extend_number(tick, 10)
  var edge = out.size  // where the picture before this one ends
  for at, edit chain in chains {
    invariant every i, picture in band {
      picture.is_at(chains[i], table.rule, if i < at { tick } else { tick - 1 })
    }

    invariant out == old out + rows(table.rule, band, tick, at)
      and edge == old out.size + edge_of(band, at)

    if tick <= band[at].last_tick {
      if tick > 0 { _ = chain.step(table, 0, tick) }
      pad(edit out, edge + gap.size - 1)
      spec before = out
      add_letters(edit out, chain.blocks(), chain.length)
      prove out == before + row_text(table.rule, chain.length, tick)
    }

    edge += gap.size + widths[at]
  }

  out.push('\n')
}

inline fn pad(edit out: List<u8>, size: Int) {
  claim out == padded(old out, size)

  out.grow_to(size, ' ')
}

fn digit_count(number: Int) -> Int {
  claim if number >= 0 { result == signed_decimal(number).size }

  if number < 10 { 1 } else { 1 + digit_count(number / 10) }
}

const padded_letters: [u8; 32] = ascii_of(rules.letters)

fn ascii_of(text: Str) -> [u8; 32] {
  var bytes = [u8(' '); 32]
  for at, byte in text.bytes { bytes[at] = byte }
  bytes
}

// Adds a space and a letter for each of the first `count` cells.
inline fn add_letters(edit out: List<u8>, cells: [u8], count: Size) {
  proved require count <= cells.size, every cell in cells[..count] { cell <= rules.blank }
  claim out.size == old out.size + 2 * count and (old out).is_prefix_of(out)
  claim every i in 0..2 * count {
    out[old out.size + i] == if i % 2 == 0 { ' ' } else { rules.letters[cells[i / 2]] }
  }

  end = out.size + 2 * count
  var at: Size = 0
  while at < count {
    invariant out.size == old out.size + 2 * at and (old out).is_prefix_of(out)
    invariant every i in 0..2 * min(at, count) {
      out[old out.size + i] == if i % 2 == 0 { ' ' } else { padded_letters[cells[i / 2] & 31] }
    }

    some_cells = cells[at..][..32]
    var letters = [u8(0); 32], pairs = [u8(0); 64]
    for k in 0..32 { letters[k] = padded_letters[some_cells[k] & 31] }
    for k in 0..64 {
      pairs[k] = if k % 2 == 0 { ' ' } else { letters[k / 2] }
    }

    out.extend(pairs)
    at += 32
  }

  out.truncate(end)
}

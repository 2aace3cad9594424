// Draws rule tables and space-time pictures, side by side as far as they fit.
import ./chain { is_waiting_at }
import ./puzzle { Length, Puzzle, Span }
import ./rules { Rule, Symbol, View, letter }
import ./wide { Chain, Table }

const page_width = 80
const gap = "    "

// Pictures are written in pieces of about this many bytes.
const piece_size = 60_000

// Prints a grid for each state that a cell can be in.
pub fn print_table(rule: Rule, print: fn(Str)) {
  print("")
  print("A cell in [a state] looks up its left neighbor at the side and its right one")
  print("at the top. | is the chain's end, * is the flash, and - is left open.")

  grids = rule.waiting_states().map(own => grid(rule, own))
  per_band = (page_width + gap.size) / (grids[0][0].size + gap.size)
  for band in grids.chunks(per_band) {
    print("")
    for line in 0..band[0].size { print(band.map(lines => lines[line]).join(gap)) }
  }
}

fn grid(rule: Rule, own: Symbol) -> List<Text> {
  neighbors = rule.neighbors()
  var lines: List<Text> = ["[{letter(own)}] {spaced(neighbors)}"]
  for left in neighbors {
    entries = neighbors.map(right => rule.next(View { left, own, right }))
    lines.push(" {letter(left)}  {spaced(entries).replace("?", "-")}")
  }

  lines
}

fn spaced(symbols: [Symbol]) -> Text {
  var text = ""
  for symbol in symbols {
    if not text.is_empty() { text.push(' ') }
    text.push_char(letter(symbol))
  }

  text
}

type Picture { length: Length, last_tick: Int }

fn Picture.title(self) -> Text { "n={@length}" }
fn Picture.width(self) -> Int { max(2 * @length - 1, @title().size) }

spec fn Picture.stops_in_time(self, rule: Rule) -> Bool {
  every tick in 0..@last_tick { is_waiting_at(rule, @length, tick) }
}

// Draws each of these lengths' chains, from the touch until its run ends.
pub fn write_pictures(rule: Rule, puzzle: Puzzle, spans: [Span], write: fn([u8])) {
  table = Table.new(rule)
  var band = List<Picture>(), out = List<u8>()
  for span in spans {
    invariant every picture in band { picture.stops_in_time(rule) }

    for length in span.first..span.last + 1 {
      invariant every picture in band { picture.stops_in_time(rule) }

      last_tick = wide.last_tick(table, length, puzzle.deadline.tick(length))
      band.push(Picture { length, last_tick })
      if band.size > 1 and band_width(band) > page_width {
        write_band(table, band[..band.size - 1], edit out, write)
        band.remove_range(0, band.size - 1)
      }
    }
  }

  if not band.is_empty() { write_band(table, band, edit out, write) }
  write(out)
}

fn last_tick_of(band: [Picture]) -> Int {
  band.map(picture => picture.last_tick).max() else panic("a band has a picture")
}

fn margin_width(band: [Picture]) -> Int { max("tick".size, digit_count(last_tick_of(band))) }

fn band_width(band: [Picture]) -> Int {
  margin_width(band) + band.sum(picture => gap.size + picture.width())
}

spec fn Picture.is_at(self, chain: Chain, rule: Rule, tick: Int) -> Bool {
  chain.length == @length and (tick > @last_tick or chain.shows(rule, max(tick, 0), 1))
}

// A long chain's picture is huge, so this holds only one row of each.
simd fn write_band(table: Table, band: [Picture], edit out: List<u8>, write: fn([u8])) {
  proved require every picture in band { picture.stops_in_time(table.rule) }

  margin = margin_width(band)
  titles = band.map(picture => picture.title().pad_end(picture.width()))
  out.extend("\n{"tick".pad_start(margin)}{gap}{titles.join(gap).trim_end()}\n")

  widths = band.map(picture => picture.width())
  var chains = band.map(picture => Chain.new(picture.length))
  for tick in 0..last_tick_of(band) + 1 {
    invariant every at, picture in band { picture.is_at(chains[at], table.rule, tick - 1) }

    out.grow_by(margin - digit_count(tick), ' ')
    out.extend_number(tick, 10)
    var edge = out.size  // where the picture before this one ends
    for at, edit chain in chains {
      invariant every i, picture in band {
        picture.is_at(chains[i], table.rule, if i < at { tick } else { tick - 1 })
      }

      if tick <= band[at].last_tick {
        if tick > 0 { _ = chain.step(table, 0, tick) }
        out.grow_to(edge + gap.size - 1, ' ')
        add_letters(edit out, chain.blocks(), chain.length)
      }

      edge += gap.size + widths[at]
    }

    out.push('\n')
    if out.size >= piece_size {
      write(out)
      out.clear()
    }
  }
}

fn digit_count(number: Int) -> Int {
  if number < 10 { 1 } else { 1 + digit_count(number / 10) }
}

const padded_letters: [u8; 32] = ascii_of(rules.letters)

fn ascii_of(text: Str) -> [u8; 32] {
  var bytes = [u8(' '); 32]
  for at, byte in text.bytes { bytes[at] = byte }
  bytes
}

// Adds a space and a letter for each of the first `count` cells.
inline fn add_letters(edit out: List<u8>, cells: [u8], count: Size) {
  end = out.size + 2 * count
  for at in 0..count by 32 {
    some_cells = cells[at..][..32]
    var letters = [u8(0); 32], pairs = [u8(0); 64]
    for k in 0..32 { letters[k] = padded_letters[some_cells[k] & 31] }
    for k in 0..64 {
      pairs[k] = if k % 2 == 0 { ' ' } else { letters[k / 2] }
    }

    out.extend(pairs)
  }

  out.truncate(end)
}

// Draws rule tables and space-time pictures, side by side as far as they fit.
import ./chain
import ./puzzle { Length, Puzzle, Span }
import ./rules { Rule, Symbol, View, letter }

const page_width = 80
const gap = "    "

// Prints a grid for each state that a cell can be in.
pub fn print_table(rule: Rule, print: fn(Str)) {
  print("")
  print("A cell in [a state] looks up its left neighbor at the side and its right one")
  print("at the top. | is the chain's end, * is the flash, and - is left open.")

  grids = rule.waiting_states().map(own => grid(rule, own))
  per_band = (page_width + gap.size) / (grids[0][0].size + gap.size)
  for band in grids.chunks(per_band) {
    print("")
    for line in 0..band[0].size { print(band.map(lines => lines[line]).join(gap)) }
  }
}

fn grid(rule: Rule, own: Symbol) -> List<Text> {
  neighbors = rule.neighbors()
  var lines: List<Text> = ["[{letter(own)}] {spaced(neighbors)}"]
  for left in neighbors {
    entries = neighbors.map(right => rule.next(View { left, own, right }))
    lines.push(" {letter(left)}  {spaced(entries).replace("?", "-")}")
  }

  lines
}

fn spaced(symbols: [Symbol]) -> Text {
  var text = ""
  for symbol in symbols {
    if not text.is_empty() { text.push(' ') }
    text.push_char(letter(symbol))
  }

  text
}

type Picture { length: Length, last_tick: Int }

fn Picture.title(self) -> Text { "n={@length}" }
fn Picture.width(self) -> Int { max(2 * @length - 1, @title().size) }

// Prints each of these lengths' chains, from the touch until its run ends.
pub fn print_pictures(rule: Rule, puzzle: Puzzle, spans: [Span], print: fn(Str)) {
  var band = List<Picture>()
  for span in spans {
    for length in span.first..=span.last {
      run = chain.run(rule, length, puzzle.deadline.tick(length))
      band.push(Picture { length, last_tick: run.tick })
      if band.size > 1 and band_width(band) > page_width {
        print_band(rule, band[..band.size - 1], print)
        band.remove_range(0, band.size - 1)
      }
    }
  }

  if not band.is_empty() { print_band(rule, band, print) }
}

fn last_tick_of(band: [Picture]) -> Int {
  band.map(picture => picture.last_tick).max() else panic("a band has a picture")
}

fn margin_width(band: [Picture]) -> Int { max("tick".size, "{last_tick_of(band)}".size) }

fn band_width(band: [Picture]) -> Int {
  margin_width(band) + band.sum(picture => gap.size + picture.width())
}

// A long chain's picture is huge, so this holds only one row of each.
fn print_band(rule: Rule, band: [Picture], print: fn(Str)) {
  margin = margin_width(band)
  titles = band.map(picture => picture.title().pad_end(picture.width()))
  print("")
  print("{"tick".pad_start(margin)}{gap}{titles.join(gap)}".trim_end())

  var rows = band.map(picture => chain.first_row(picture.length))
  for tick in 0..=last_tick_of(band) {
    var line = "{tick}".pad_start(margin)
    for at, picture in band {
      cells = if tick <= picture.last_tick { spaced(rows[at][1..picture.length + 1]) } else { "" }
      line.add("{gap}{cells.pad_end(picture.width())}")
      rows[at] = chain.next_row(rule, rows[at])
    }

    print(line.trim_end())
  }
}

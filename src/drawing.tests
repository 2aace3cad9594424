import random
import ./chain
import ./entries
import ./helpers { mazoyer_rule, pair_only, puzzle_of, random_rule }
import ./rules { StateCount }

fn pictures(rule: Rule, puzzle: Puzzle) -> List<Text> {
  print_pictures(rule, puzzle, puzzle.lengths.spans)
  bytes = Stdout.write.calls.flat_map(call => copy call.args.data)
  text = bytes.into_text() else panic("pictures are text")
  expect text.ends_with("\n")
  text.lines().map(line => copy line)
}

fn grids(rule: Rule) -> List<Text> {
  var lines = List<Text>()
  print_table(rule, line => lines.push(line))
  copy lines[4..]
}

test "a grid has the left neighbor at its side, and the right one at its top" {
  expect grids(entries.parse(pair_only, 3).rule).join("\n") == """
    [.] . G |    [G] . G |
     .  . - .     .  - - -
     G  - - G     G  - - *
     |  . - .     |  G * -
    """
}

test "each entry is drawn in its place, however the grids wrap" {
  rule = mazoyer_rule(each(6, 9))
  lines = grids(rule)
  for view in rule.views() {
    label = "[{letter(view.own)}]"
    top = lines.find_where(line => line.contains(label)) else panic("each state has a grid")
    edge = lines[top].find_bytes(label) else panic("it's on this line")
    down = rule.neighbors().find(view.left) else panic("it's a neighbor")
    across = rule.neighbors().find(view.right) else panic("it's a neighbor")
    line = lines[top + 1 + down]
    column = edge + 4 + 2 * across
    expect Char(line[edge + 1]) == letter(view.left)
      and Char(lines[top][column]) == letter(view.right)
    expect "{Char(line[column])}" == "{letter(rule.next(view))}".replace("?", "-")
  }
}

test "every grid fits on the page" (states: StateCount) {
  lines = grids(Rule.new(states))
  expect lines.all(line => line.size <= 80)
  expect lines.sum(line => line.count("[")) == states - 1
}

test "pictures stand side by side, and each ends at its flash" {
  expect pictures(mazoyer_rule(), puzzle_of("2-4")).join("\n") == """

    tick    n=2    n=3      n=4
       0    G .    G . .    G . . .
       1    A A    A C .    A C . .
       2    * *    G B G    G B A .
       3           G G G    G C G C
       4           * * *    G B G B
       5                    G G G G
       6                    * * * *
    """
}

test "a picture ends where an entry is missing" {
  expect pictures(entries.parse("|G. -> G", 3).rule, puzzle_of("3"))[2..]
    == ["   0    G . .", "   1    G ? ."]
}

test "pictures wrap at the page's edge, and none is lost" {
  lines = pictures(mazoyer_rule(), puzzle_of("2-20"))
  expect lines.all(line => line.size <= 80)
  expect lines.sum(line => line.count("n=")) == 19
  expect lines.sum(line => line.count("*")) == 20 * 21 / 2 - 1
}

// Draws the rows of the proved check, a cell at a time.
fn print_plain_pictures(rule: Rule, puzzle: Puzzle, spans: [Span], print: fn(Str)) {
  var band = List<Picture>()
  for span in spans {
    for length in span.first..=span.last {
      deadline = puzzle.deadline.tick(length)
      run = chain.run(rule, length, deadline)
      band.push(Picture {
        length,
        last_tick: if run.ending is :repeats(_) { deadline } else { run.tick },
      })

      if band.size > 1 and band_width(band) > page_width {
        print_plain_band(rule, band[..band.size - 1], print)
        band.remove_range(0, band.size - 1)
      }
    }
  }

  if not band.is_empty() { print_plain_band(rule, band, print) }
}

fn print_plain_band(rule: Rule, band: [Picture], print: fn(Str)) {
  margin = max("tick".size, "{last_tick_of(band)}".size)
  titles = band.map(picture => picture.title().pad_end(picture.width()))
  print("")
  print("{"tick".pad_start(margin)}{gap}{titles.join(gap)}".trim_end())

  var rows = band.map(picture => chain.first_row(picture.length))
  for tick in 0..=last_tick_of(band) {
    var line = "{tick}".pad_start(margin)
    for at, picture in band {
      cells = if tick <= picture.last_tick { spaced(rows[at][1..picture.length + 1]) } else { "" }
      line.add("{gap}{cells.pad_end(picture.width())}")
      rows[at] = chain.next_row(rule, rows[at])
    }

    print(line.trim_end())
  }
}

fn expect_plain_pictures(rule: Rule, puzzle: Puzzle) {
  var lines = List<Text>()
  print_plain_pictures(rule, puzzle, puzzle.lengths.spans, line => lines.push(line))
  expect pictures(rule, puzzle) == lines
}

test "Mazoyer's pictures match the plain ones" {
  puzzle = puzzle_of("1-12,31-33,64,65,129", each("2n-2", "n", "0", "-3"))
  expect_plain_pictures(mazoyer_rule(each(6, 7)), puzzle)
}

test "any table's pictures match the plain ones" (seed: u64) {
  var rng = random.new(seed)
  rule = random_rule(edit rng, rng.between(3, 16), rng.between(90, 100))
  expect_plain_pictures(rule, puzzle_of("1-9,{rng.between(10, 70)}", "2n"))
}

test "the margin widens for a tick of five digits" {
  stuck = entries.parse("|G| -> G, |G. -> G, G.| -> .", 3).rule
  expect_plain_pictures(stuck, puzzle_of("1-2", each("9999", "5000n")))
}

import ./entries
import ./helpers { mazoyer, puzzle_of }
import ./rules { StateCount }

fn pictures(rule: Rule, puzzle: Puzzle) -> List<Text> {
  var lines = List<Text>()
  print_pictures(rule, puzzle, puzzle.lengths.spans, line => lines.push(line))
  lines
}

fn grids(rule: Rule) -> List<Text> {
  var lines = List<Text>()
  print_table(rule, line => lines.push(line))
  copy lines[4..]
}

test "a grid has the left neighbor at its side, and the right one at its top" {
  expect grids(entries.parse("|G. -> G, G.| -> G, |GG -> *, GG| -> *", 3)).join("\n") == """
    [.] . G |    [G] . G |
     .  . - .     .  - - -
     G  - - G     G  - - *
     |  . - .     |  G * -
    """
}

test "each entry is drawn in its place, however the grids wrap" {
  rule = entries.parse(mazoyer, each(6, 9))
  lines = grids(rule)
  for view in rule.views() {
    heading = "[{letter(view.own)}]"
    top = lines.find_where(line => line.contains(heading)) else panic("each state has a grid")
    edge = lines[top].find_bytes(heading) else panic("it's on this line")
    down = rule.neighbors().find(view.left) else panic("it's a neighbor")
    across = rule.neighbors().find(view.right) else panic("it's a neighbor")
    line = lines[top + 1 + down]
    column = edge + 4 + 2 * across
    expect Char(line[edge + 1]) == letter(view.left)
      and Char(lines[top][column]) == letter(view.right)
    expect "{Char(line[column])}" == "{letter(rule.next(view))}".replace("?", "-")
  }
}

test "every grid fits on the page" (states: StateCount) {
  lines = grids(Rule.new(states))
  expect lines.all(line => line.size <= 80)
  expect lines.sum(line => line.count("[")) == states - 1
}

test "pictures stand side by side, and each ends at its flash" {
  expect pictures(entries.parse(mazoyer, 6), puzzle_of("2-4")).join("\n") == """

    tick    n=2    n=3      n=4
       0    G .    G . .    G . . .
       1    A A    A C .    A C . .
       2    * *    G B G    G B A .
       3           G G G    G C G C
       4           * * *    G B G B
       5                    G G G G
       6                    * * * *
    """
}

test "a picture ends where an entry is missing" {
  expect pictures(entries.parse("|G. -> G", 3), puzzle_of("3"))[2..]
    == ["   0    G . .", "   1    G ? ."]
}

test "pictures wrap at the page's edge, and none is lost" {
  lines = pictures(entries.parse(mazoyer, 6), puzzle_of("2-20"))
  expect lines.all(line => line.size <= 80)
  expect lines.sum(line => line.count("n=")) == 19
  expect lines.sum(line => line.count("*")) == 20 * 21 / 2 - 1
}

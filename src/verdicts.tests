import server/scenarios { CommandResult, run_command }
import ./helpers { lacking, pair_through_a, slipped }
import ./main { rejection, with_tool }

test "an accepted table is printed with its pictures" with scenarios {
  mode = each("--check", "")
  with_tool(() => {
    expect run_command("-s 3 -n 2 -e pair {mode}") == CommandResult {
      stdout: """
        Accepted: with 3 states, all cells flash together by tick 2n-2.
        Checked for n = 2, and for no other length.

        A cell in [a state] looks up its left neighbor at the side and its right one
        at the top. | is the chain's end, * is the flash, and - is left open.

        [.] . G |    [G] . G |
         .  . - .     .  - - -
         G  - - G     G  - - *
         |  . - .     |  G * -

        tick    n=2
           0    G .
           1    G G
           2    * *

        """,
    }
  })
}

test "grids and pictures wrap at the page's edge" with scenarios {
  with_tool(() => {
    expect run_command("-s 6 -n 9,2-8 -e mazoyer") == CommandResult {
      stdout: """
        Accepted: with 6 states, all cells flash together by tick 2n-2.
        Checked for n = 2-9, and for no other length.

        A cell in [a state] looks up its left neighbor at the side and its right one
        at the top. | is the chain's end, * is the flash, and - is left open.

        [.] . G A B C |    [G] . G A B C |    [A] . G A B C |    [B] . G A B C |
         .  . . - . . .     .  - - G G G -     .  - - A . G -     .  - B G B . -
         G  C A . . . A     G  B * - G G *     G  - C - - C C     G  C G C - B G
         A  G C . . . C     A  B - - G G -     A  A B A B C *     A  G - B B . -
         B  . . . . . .     B  B G - G G G     B  G C - G C C     B  G B A B C -
         C  A G . . . G     C  A A - G G A     C  A - A - - -     C  . . A - - .
         |  . - - - - .     |  A * - G G -     |  - - * - G -     |  - - - - - -

        [C] . G A B C |
         .  C G A G C -
         G  B B - B - B
         A  B B - B - B
         B  C G - - C G
         C  C B A B C -
         |  - - - - - -

        tick    n=2    n=3      n=4        n=5          n=6            n=7
           0    G .    G . .    G . . .    G . . . .    G . . . . .    G . . . . . .
           1    A A    A C .    A C . .    A C . . .    A C . . . .    A C . . . . .
           2    * *    G B G    G B A .    G B A . .    G B A . . .    G B A . . . .
           3           G G G    G C G C    G C G G .    G C G G . .    G C G G . . .
           4           * * *    G B G B    G B A B A    G B A B C .    G B A B C . .
           5                    G G G G    G C G B C    G C G . C G    G C G . C A .
           6                    * * * *    G B G B G    G B A . G A    G B A . A A C
           7                               G G G G G    G C G C G C    G C G . A C B
           8                               * * * * *    G B G B G B    G B A . G B .
           9                                            G G G G G G    G C G C G C .
          10                                            * * * * * *    G B G B G B G
          11                                                           G G G G G G G
          12                                                           * * * * * * *

        tick    n=8                n=9
           0    G . . . . . . .    G . . . . . . . .
           1    A C . . . . . .    A C . . . . . . .
           2    G B A . . . . .    G B A . . . . . .
           3    G C G G . . . .    G C G G . . . . .
           4    G B A B C . . .    G B A B C . . . .
           5    G C G . C A . .    G C G . C A . . .
           6    G B A . A A G .    G B A . A A G . .
           7    G C G . A B B A    G C G . A B B C .
           8    G B A . . B A C    G B A . . B C C G
           9    G C G G . G C B    G C G G . . C B A
          10    G B A B A G B .    G B A B C . G A C
          11    G C G B C G C .    G C G . C G G C B
          12    G B G B G G B G    G B A . G A G B .
          13    G G G G G G G G    G C G C G C G C .
          14    * * * * * * * *    G B G B G B G B G
          15                       G G G G G G G G G
          16                       * * * * * * * * *

        """,
    }
  })
}

test "pictures can be cut down" with scenarios {
  with_tool(() => {
    expect run_command("-s 6 -n 2-5 -e mazoyer").stdout.count("n=") == 4
    longest = run_command("-s 6 -n 2-5 -e mazoyer --pictures longest").stdout
    expect longest.count("n=") == 1 and longest.contains("n=5")
    expect run_command("-s 6 -n 2-5 -e mazoyer --pictures off").stdout.count("n=") == 0
  })
}

test "a rejected table is shown where it goes wrong" with scenarios {
  with_tool(() => {
    expect run_command("-s 3 -n 2-3 -e pair --check") == rejection(
      "for n = 3, the entry G.. is missing at tick 1.\n\ntick    n=3\n   0    G . .\n   1    G ? ."
    )
    expect run_command("-s 6 -n 2-9 -d 13 -e mazoyer --check --pictures off")
      == rejection("for n = 8, no cell has flashed by tick 13.")
    expect run_command("-s 3 -n 2 -e - --check --pictures off", input: "|G. -> *, G.| -> G")
      == rejection("for n = 2, cell 1 flashes at tick 1, before some others.")
  })
}

test "an entry that only a longer chain needs is missed there" with scenarios {
  with_tool(() => {
    expect run_command("-s 6 -n 2-20 -e - --check", input: lacking("C.G")) == rejection("""
      for n = 9, the entry C.G is missing at tick 11.

      tick    n=9
         0    G . . . . . . . .
         1    A C . . . . . . .
         2    G B A . . . . . .
         3    G C G G . . . . .
         4    G B A B C . . . .
         5    G C G . C A . . .
         6    G B A . A A G . .
         7    G C G . A B B C .
         8    G B A . . B C C G
         9    G C G G . . C B A
        10    G B A B C . G A C
        11    G C G . C ? G C B
      """)
  })
}

test "an early flash is shown in the shortest chain that has it" with scenarios {
  with_tool(() => {
    expect run_command("-s 6 -n 2-40 -e - --check", input: slipped("CC. -> *")) == rejection("""
      for n = 19, cell 11 flashes at tick 24, before some others.

      tick    n=19
         0    G . . . . . . . . . . . . . . . . . .
         1    A C . . . . . . . . . . . . . . . . .
         2    G B A . . . . . . . . . . . . . . . .
         3    G C G G . . . . . . . . . . . . . . .
         4    G B A B C . . . . . . . . . . . . . .
         5    G C G . C A . . . . . . . . . . . . .
         6    G B A . A A G . . . . . . . . . . . .
         7    G C G . A B B C . . . . . . . . . . .
         8    G B A . . B C C A . . . . . . . . . .
         9    G C G G . . C A A G . . . . . . . . .
        10    G B A B C . A A B B C . . . . . . . .
        11    G C G . C . A B B C C A . . . . . . .
        12    G B A . C . . B C C A A G . . . . . .
        13    G C G . C A . . C A A B B C . . . . .
        14    G B A . A A G . A A B B C C A . . . .
        15    G C G . A B B . A B B C C A A G . . .
        16    G B A . . B G . . B C C A A B B C . .
        17    G C G G . B B C . . C A A B B C C A .
        18    G B A B . B C C A . A A B B C C A A C
        19    G C G G . . C A A . A B B C C A A C B
        20    G B A B C . A A A . . B C C A A C B .
        21    G C G . C . A A A G . . C A A C B . .
        22    G B A . C . A A B B C . A A C B . . .
        23    G C G . C . A B B C C . A C B . . . .
        24    G B A . C . . B C C * . G B . . . . .
      """)
  })
}

const stuck_pair = "|G. -> G, G.| -> ."
const swinging_pair = "|G. -> A, G.| -> ., |A. -> ., A.| -> A, |.A -> A, .A| -> ."

fn repeat_at(length: Int, tick: Int, first: Int, rows: [Str]) -> CommandResult {
  reason = "the row at tick {tick} repeats tick {first}, so no cell will ever flash"
  rejection("for n = {length}, {reason}.\n\ntick    n={length}\n   {rows.join("\n   ")}")
}

test "a stuck chain is drawn as far as its first repeated row" with scenarios {
  timing = each("-d 3", "-d 3 --exact", "-d 50")
  with_tool(() => {
    expect run_command("-s 4 -n 2,100000 {timing} -e - --check", input: stuck_pair)
      == repeat_at(2, 1, 0, ["0    G .", "1    G ."])
    expect run_command("-s 4 -n 2 {timing} -e - --check", input: swinging_pair)
      == repeat_at(2, 3, 1, ["0    G .", "1    A .", "2    . A", "3    A ."])
  })
}

test "a chain whose deadline comes before its first repeat is just late" with scenarios {
  with_tool(() => {
    expect run_command("-s 4 -n 2 -d 2 -e - --check", input: swinging_pair) == rejection(
      "for n = 2, no cell has flashed by tick 2.\n\ntick    n=2\n   0    G .\n   1    A .\n   2    . A"
    )
  })
}

test "the shortest chain that's stuck is named" with scenarios {
  fading = "|G. -> A, G.| -> A, |AA -> *, AA| -> *\nG.. -> ., |A. -> ., A.. -> ."
  with_tool(() => {
    expect run_command("-s 4 -n 2-9 -d 100n -e - --check", input: fading)
      == repeat_at(3, 3, 2, ["0    G . .", "1    A . .", "2    . . .", "3    . . ."])
  })
}

test "a flash ahead of an exact deadline is drawn" with scenarios {
  with_tool(() => {
    expect run_command("-s 4 -n 2 -d 2n --exact -e - --check", input: pair_through_a)
      == rejection("""
        for n = 2, all cells flash at tick 2, ahead of the deadline.

        tick    n=2
           0    G .
           1    A A
           2    * *
        """)
  })
}

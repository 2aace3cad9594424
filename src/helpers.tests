import ./puzzle { Deadline, Lengths, Puzzle }

pub const mazoyer: Str = embed "../examples/mazoyer.txt"

pub fn puzzle_of(lengths: Str, deadline: Str = "2n-2") -> Puzzle {
  Puzzle {
    lengths: Lengths.read(lengths) else panic("bad lengths"),
    deadline: Deadline.read(deadline) else panic("bad deadline"),
  }
}

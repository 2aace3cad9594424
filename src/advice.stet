// Looks for a repair, for --repair, and prints what to change.
import io
import ./entries { Entries }
import ./options { ChangeCount }
import ./puzzle { Puzzle }
import ./repair { Change }
import ./solution { is_impossible }
import ./time_limit { OutOfTime, TimeLimit }

pub fn advise(given: Entries, puzzle: Puzzle, most: ChangeCount, limit: TimeLimit) {
  proved require is_impossible(given.rule, puzzle)
  claim before repair.find(typed, asked, count, allowed) {
    identical(typed, given) and asked == puzzle and count == most and allowed == limit
  }

  // What's printed is what was found, and nothing else.
  claim repair.find called
  claim if repair.find failed _ {
    io.printed() == "\nUndecided: time ran out before a repair was found or ruled out.\n".bytes
  }

  claim if repair.find returned none {
    io.printed() == "\nNo repair: changing up to {most} of your entries isn't enough.\n".bytes
  }

  claim not repair.find returned some(_) or print_repair called
  claim before print_repair(size, changes) {
    any repair.find(_, _, _, _) returned some(smallest) {
      size == smallest.size and changes == smallest.changes(given)
    }
  }

  found = repair.find(given, puzzle, most, limit) catch OutOfTime(_) {
    Console.print("\nUndecided: time ran out before a repair was found or ruled out.")
    return
  }

  smallest = found else {
    Console.print("\nNo repair: changing up to {most} of your entries isn't enough.")
    return
  }

  print_repair(smallest.size, smallest.changes(given))
}

fn print_repair(size: Int, changes: [Change]) {
  claim io.printed()
    == "\nRepair: changing {size} of your entries is enough, and fewer isn't.\n".bytes
      + changes.flat_map(change => "{change}\n".bytes)

  Console.print("\nRepair: changing {size} of your entries is enough, and fewer isn't.")
  spec summary = "\nRepair: changing {size} of your entries is enough, and fewer isn't.\n".bytes
  for at, change in changes {
    invariant io.printed() == summary + changes[..at].flat_map(done => "{done}\n".bytes)

    Console.print("{change}")
  }
}

// What a test gives away, when it differs from an earlier one by just two joins.
import ./game { Test }
import ./pairing { Pair }
import ./swap { Swap }

// Changing two joins makes one loop more, one fewer, or just turns a stretch of a loop around.
// After such a twist, the one way left to join the four ends will split that loop.
pub type Effect = split | merged | twisted(third_way: (Pair, Pair))

// `earlier` is the position of the test that had the `undone` joins in place of the `made` ones.
pub data Clue { earlier: Int, undone: (Pair, Pair), made: (Pair, Pair), effect: Effect }

// Compares a test with the latest one before it that's just two joins away, if there is one.
pub fn find(tests: [Test], position: Int) -> Clue? {
  now = tests[position]
  for earlier in reverse 0..position {
    before = tests[earlier]
    change = Swap.between(before.joins, now.joins) else continue
    effect: Effect = match now.loops - before.loops {
      1 => :split
      -1 => :merged
      else => :twisted(change.third_way())
    }

    return Clue { earlier, undone: change.undone(), made: change.made(), effect }
  }

  none
}

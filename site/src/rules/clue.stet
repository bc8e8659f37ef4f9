// The game's main idea. Two tests that differ by just two joins leave a third way to join those
// four ends, and one of the three ways makes a loop more than the other two. The tests' counts say
// which. proofs/three_ways.stet shows why.
import ./game { Test }
import ./pairing { Pair }
import ./swap { Swap }

// Changing two joins makes one loop more, one fewer, or just turns a stretch of a loop around.
pub type Effect = split | merged | twisted

// The two joins of one way to join four ends.
pub type Way = (Pair, Pair)

// `earlier` and `later` are the tests' positions, and `change` leads from the one to the other.
pub data Clue {
  earlier: Int,
  later: Int,
  change: Swap,
  effect: Effect,
  best_way: Way,
  lower_ways: (Way, Way),
  lower_loops: Int,
}

// This is none unless the two tests differ by just two joins.
pub fn between(tests: [Test], earlier: Int, later: Int) -> Clue? {
  require 0 <= earlier < later < tests.size

  change = try Swap.between(tests[earlier].joins, tests[later].joins)
  (undone, made, third) = (change.undone(), change.made(), change.third_way())
  (before, after) = (tests[earlier].loops, tests[later].loops)
  (effect, best_way, lower_ways, lower_loops) = if after > before {
    (Effect.split, made, (undone, third), before)
  } else if after < before {
    (Effect.merged, undone, (made, third), after)
  } else {
    (Effect.twisted, third, (undone, made), after)
  }

  Clue { earlier, later, change, effect, best_way, lower_ways, lower_loops }
}

pub fn Clue.third_way_loops(self) -> Int {
  if @effect == :twisted { @lower_loops + 1 } else { @lower_loops }
}

// None of these can be a noodle, since joining a noodle always gains a loop.
pub fn Clue.lower_joins(self) -> List<Pair> {
  (first, second) = @lower_ways
  [first.0, first.1, second.0, second.1]
}

// Compares a test with the latest one before it that's just two joins away, if there is one.
pub fn find(tests: [Test], position: Int) -> Clue? {
  for earlier in reverse 0..position {
    if between(tests, earlier, position) is some(found) { return found }
  }

  none
}

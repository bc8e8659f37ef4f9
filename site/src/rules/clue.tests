import ./loops { count_loops, trace_loops }
import ./pairing { Pairing }
import ./samples { all_pairings, ends_that_differ, paired, rejoined, shuffled, tests_of }

fn share_a_loop(pairs: (Pair, Pair), noodles: Pairing, joins: Pairing) -> Bool {
  trace_loops(noodles, joins).any(it => it.ends.has(pairs.0.low) and it.ends.has(pairs.1.low))
}

// Checks all that the pad says about a clue against the real loops.
fn check_clue(noodles: Pairing, before: Pairing, new_join: Pair) {
  if new_join.low == new_join.high or before.has(new_join) { return }
  after = rejoined(before, new_join)
  clue = find(tests_of(noodles, [before, after]), 1) else panic("a swap is always a clue")
  (undone, made) = (clue.change.undone(), clue.change.made())
  expect before.has(undone.0) and before.has(undone.1)
  expect after.has(made.0) and after.has(made.1)
  expect not after.has(undone.0) and not after.has(undone.1)
  expect not before.has(made.0) and not before.has(made.1)
  expect share_a_loop(undone, noodles, before) == (clue.effect != :merged)
  expect share_a_loop(made, noodles, after) == (clue.effect != :split)

  // This asks the fork about each of the three ways.
  [best, lower, other] = [clue.best_way, clue.lower_ways.0, clue.lower_ways.1].map(way => {
    joins = rejoined(after, way.0)
    expect joins.has(way.1)
    joins
  }) else panic("there are three ways")

  [third] = [best, lower, other].filter(it => it != before and it != after) else panic("no third")
  expect lower != other and count_loops(noodles, lower) == count_loops(noodles, other)
  expect count_loops(noodles, best) == count_loops(noodles, lower) + 1
  expect clue.third_way_loops() == count_loops(noodles, third)
  expect (best == third) == (clue.effect == :twisted)
}

// Any other noodles are these with their ends renumbered.
test "every clue about eight ends is true" {
  for before in all_pairings(4) {
    for high in 0..8 {
      for low in 0..high {
        check_clue(paired("1-2 3-4 5-6 7-8"), before, Pair { low, high })
      }
    }
  }
}

test "a clue about sixteen ends is true" (dish_seed: Int, join_seed: Int, a: u8, b: u8) {
  check_clue(shuffled(8, dish_seed), shuffled(8, join_seed), Pair.of(a % 16, b % 16))
}

test "a clue skips the tests that are more than two joins away" {
  asked = [paired("1-2 3-4 5-6"), paired("1-6 2-3 4-5"), paired("1-2 3-5 4-6")]
  tests = tests_of(paired("1-4 2-6 3-5"), asked)
  expect find(tests, 0) is none and find(tests, 1) is none
  expect find(tests, 2)?.earlier == 0
}

type End = Int where 0 <= it < 6

// With six ends, a test is often one swap from several earlier ones.
test "a clue is about the latest earlier test that differs at just four ends" (
  seed: Int,
  swaps: List<(End, End)>,
) {
  var asked: List<Pairing> = [paired("1-2 3-4 5-6")]
  for (a, b) in swaps {
    if a != b { asked.push(rejoined(asked[asked.size - 1], Pair.of(a, b))) }
  }

  tests = tests_of(shuffled(3, seed), asked)
  for position, now in tests {
    nearest = tests[..position].find_last_where(it => ends_that_differ(it.joins, now.joins) == 4)
    expect find(tests, position)?.earlier == nearest
  }
}

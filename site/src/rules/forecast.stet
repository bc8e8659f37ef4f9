// A count that follows from two tests, so that the fork needn't be asked for it.
import ./clue
import ./game { Test }
import ./loops { trace_loops }
import ./pairing { Pairing }
import ./proofs/three_ways { Ways, one_way_is_best }
import ./swap { Swap, is_third_way }

// `earlier` and `later` are the positions of the two tests.
pub data Forecast { loops: Int, earlier: Int, later: Int }

// This is none unless the joins are untested, and are the third way of two tests.
pub fn foretell(tests: [Test], joins: Pairing) -> Forecast? {
  claim (result is not none) == is_foretold(tests, joins)
  claim if result is some(found) {
    0 <= found.earlier < found.later < tests.size
      and is_third_way(joins, tests[found.earlier].joins, tests[found.later].joins)
      and found.loops == third_count(tests[found.earlier].loops, tests[found.later].loops)
  }

  (earlier, later) = try find_grounds(tests, joins)
  grounds = try clue.between(tests, earlier, later)
  Forecast { loops: grounds.third_way_loops(), earlier, later }
}

pub fn is_foretold(tests: [Test], joins: Pairing) -> Bool {
  claim result
    == (tests.all(test => test.joins != joins) and any later in 0..tests.size {
      any earlier in 0..later {
        is_third_way(joins, tests[earlier].joins, tests[later].joins)
      }
    })

  find_grounds(tests, joins) is not none
}

// If there's a choice of two tests, the latest are freshest in mind.
fn find_grounds(tests: [Test], joins: Pairing) -> (Int, Int)? {
  if tests.any(test => test.joins == joins) { return none }
  for later in reverse 0..tests.size {
    for earlier in reverse 0..later {
      if is_third_way(joins, tests[earlier].joins, tests[later].joins) { return (earlier, later) }
    }
  }

  none
}

spec fn third_count(first: Int, second: Int) -> Int {
  if first == second { first + 1 } else { min(first, second) }
}

// The fork gives the foretold count, for any noodles that fit just the two tests that are named.
pub proof fn comes_true(tests: [Test], joins: Pairing, found: Forecast, noodles: Pairing) {
  require foretell(tests, joins) == found
  require tests[found.earlier].allows(noodles), tests[found.later].allows(noodles)
  claim trace_loops(noodles, joins).size == found.loops

  (first, second) = (tests[found.earlier].joins, tests[found.later].joins)
  if Swap.between(first, second) is some(change) {
    one_way_is_best(noodles, Ways { first, second, third: joins }, change.a)
  }
}

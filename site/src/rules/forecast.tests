import ./dishes { first_test, noodles_of_lunch_4242, second_test, third_test }
import ./game { Game }
import ./loops { count_loops }
import ./samples { Step, all_pairings, ends_that_differ, paired, shuffled, tests_of, wander }

test "a count is foretold from any two tests, and not only the last two" {
  asked = [first_test, second_test, third_test].map(paired)
  tests = tests_of(paired(noodles_of_lunch_4242), asked)
  expect foretell(tests[..2], asked[2]) is none
  expect foretell(tests, paired("1-10 2-8 3-4 5-6 7-9"))
    == Forecast { loops: 2, earlier: 0, later: 2 }
}

// Three pairings that are each two joins from the others can only differ at the same four ends.
fn check_forecast(noodles: Pairing, tests: [Test], joins: Pairing) {
  near = tests.filter(it => ends_that_differ(it.joins, joins) == 4)
  is_third = near.any(a => near.any(b => ends_that_differ(a.joins, b.joins) == 4))
  found = foretell(tests, joins)
  expect (found is not none) == (is_third and tests.all(it => it.joins != joins))
  if found is some(Forecast { loops, earlier, later }) {
    expect loops == count_loops(noodles, joins)
    expect earlier < later and near.has(tests[earlier]) and near.has(tests[later])
    expect ends_that_differ(tests[earlier].joins, tests[later].joins) == 4
  }
}

test "after any two tests of six ends, just their third way is foretold, and rightly" {
  (noodles, all) = (paired("1-2 3-4 5-6"), all_pairings(3))
  for first in all {
    for second in all {
      for joins in all {
        check_forecast(noodles, tests_of(noodles, [first, second]), joins)
      }
    }
  }
}

test "all through a game, just the third ways are foretold, and rightly" (
  seed: Int,
  steps: List<Step>,
) {
  set_time_limit(120s)
  noodles = shuffled(each(3, 5, 8), seed)
  var game = Game(noodles)
  for joins in wander(shuffled(noodles.size() / 2, 0), steps) {
    check_forecast(noodles, game.tests, joins)
    _ = game.ask(joins)
  }
}

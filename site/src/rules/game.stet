// One dish from start to finish: its hidden noodles, the fork's answers, and the verdict on a
// naming.
import json { Json }
import ./forecast { is_foretold }
import ./loops { count_loops, trace_loops }
import ./pairing { Pairing }

part proofs/game

// Some joins that the fork was asked about, and its answer. A free test takes no turn.
pub data Test { joins: Pairing, loops: Int, is_free: Bool = false }
pub Test is Json

// A contradiction holds the position of the test that rules the naming out.
pub type Verdict = right | contradicts(test: Int) | wrong_but_possible

pub type Game {
  noodles: Pairing,
  pub readonly is_see_through: Bool,
  pub readonly tests: List<Test> = [],
  pub readonly wrong_names: List<Pairing> = [],
  pub readonly is_solved: Bool = false,

  // The positions of the tests that the player has taken off the notebook's list.
  pub readonly tests_put_away: Set<Int> = Set(),
}
  // Every answer that the fork has given is true of the noodles in the dish.
  claim every test in @tests {
    test.joins.size() == @noodles.size() and test.loops == trace_loops(@noodles, test.joins).size
  }
  // Only a test that was foretold is free. One from an old save may have been, and still not be.
  claim every position, test in @tests {
    if test.is_free { is_foretold(@tests[..position], test.joins) }
  }
  // Each wrong naming pairs this dish's ends, really is wrong, and is listed once. The count of
  // possible dishes takes one off for each.
  claim every guess in @wrong_names { guess.size() == @noodles.size() and guess != @noodles }
  // allow(slow-guard): each of these took the player a turn, so there are few.
  claim every later in 0..@wrong_names.size {
    every earlier in 0..later { @wrong_names[earlier] != @wrong_names[later] }
  }
  // Only a test can be put away, and only until the dish is solved.
  claim every position in @tests_put_away { 0 <= position < @tests.size and not @is_solved }
  // Nothing disturbs the dish.
  claim every method {
    @noodles == old @noodles and @is_see_through == old @is_see_through
  }
  // No turn is ever taken back, and a dish that's been solved stays solved.
  claim every method {
    @tests.starts_with(old @tests)
      and @wrong_names.starts_with(old @wrong_names)
      and (@is_solved or not old @is_solved)
  }

pub Game is Json

// Whether the fork would have given this answer, if these were the noodles.
pub fn Test.allows(self, noodles: Pairing) -> Bool {
  noodles.size() == @joins.size() and count_loops(noodles, @joins) == @loops
}

pub fn Game.new(noodles: Pairing, is_see_through: Bool = false) -> Game {
  claim result.noodles == noodles and result.is_see_through == is_see_through
  claim result.turns() == 0 and not result.is_solved and result.tests_put_away.is_empty()

  Game { noodles, is_see_through }
}

pub fn Game.end_count(self) -> Int { @noodles.size() }
pub fn Game.noodle_count(self) -> Int { @noodles.size() / 2 }

// The right naming is free, so that it pays to work the last step out.
pub fn Game.turns(self) -> Int {
  // Nothing foretells the first test.
  claim (result > 0) == (@tests.size > 0 or @wrong_names.size > 0)

  prove if @tests.size > 0 { not @tests[0].is_free }
  @tests.count(test => not test.is_free) + @wrong_names.size
}

// This is the only way for the rest of the page to see the noodles.
pub fn Game.revealed(self) -> Pairing? {
  claim (result is none) == (not @is_solved and not @is_see_through)
  claim if result is some(shown) { shown == @noodles }

  if @is_solved or @is_see_through { @noodles } else { none }
}

pub fn Game.is_listed(self, position: Int) -> Bool {
  0 <= position < @tests.size and not @tests_put_away.has(position)
}

// The positions of the tests that the notebook lists, with the latest first.
pub fn Game.listed(self) -> List<Int> {
  claim every position: Int { result.has(position) == @is_listed(position) }
  claim every i in 1..result.size { result[i - 1] > result[i] }

  var positions = List<Int>()
  for position in reverse 0..@tests.size {
    if @is_listed(position) { positions.push(position) }
  }

  positions
}

pub fn Game.put_away(edit self, position: Int) {
  require 0 <= position < @tests.size
  claim @is_listed(position) == @is_solved
  claim every other: Int {
    other == position or @is_listed(other) == old @is_listed(other)
  }

  // The napkin is given just the tests, so it knows what it did.
  claim @tests == old @tests and @turns() == old @turns()
  claim @wrong_names == old @wrong_names and @is_solved == old @is_solved

  if not @is_solved { @tests_put_away.add(position) }
}

pub fn Game.bring_back(edit self) {
  claim @tests_put_away.is_empty()
  claim @tests == old @tests and @wrong_names == old @wrong_names and @is_solved == old @is_solved

  @tests_put_away.clear()
}

// Returns the test's position in `tests`. Asking the same thing again costs nothing, and nor does
// asking what was foretold.
pub fn Game.ask(edit self, joins: Pairing) -> Int {
  require joins.size() == @end_count()
  claim @tests.get(result) is some(test)
    and test.joins == joins
    and test.loops == trace_loops(@noodles, joins).size
  claim if old @tests.any(test => test.joins == joins) {
    @tests == old @tests
  } else {
    @tests == old @tests + [@tests[result]]
      and @tests[result].is_free == is_foretold(old @tests, joins)
  }

  claim @wrong_names == old @wrong_names and @is_solved == old @is_solved
  claim @turns()
    == old @turns() + if @tests == old @tests or is_foretold(old @tests, joins) { 0 } else { 1 }

  // The test is on the list afterward, and no other comes or goes.
  claim every position: Int {
    @is_listed(position) == (old @is_listed(position) or position == result)
  }

  if @tests.find_where(test => test.joins == joins) is some(position) {
    @tests_put_away.swap_remove(position)
    return position
  }

  is_free = is_foretold(@tests, joins)
  @tests.push(Test { joins, loops: count_loops(@noodles, joins), is_free })
  @tests.size - 1
}

// Making the same mistake again costs nothing.
pub fn Game.name(edit self, guess: Pairing) -> Verdict {
  require guess.size() == @end_count()
  claim (result is :right) == (guess == @noodles)
  claim @is_solved == (old @is_solved or guess == @noodles)
  claim @tests == old @tests
  claim if guess == @noodles or old @wrong_names.has(guess) {
    @wrong_names == old @wrong_names
  } else {
    @wrong_names == old @wrong_names + [guess]
  }

  // A wrong naming is answered with a test that it contradicts, whenever there is one.
  claim (result is :contradicts(_))
    == any test in @tests { trace_loops(guess, test.joins).size != test.loops }
  claim if result is :contradicts(at) {
    0 <= at < @tests.size and trace_loops(guess, @tests[at].joins).size != @tests[at].loops
  }

  // It's chosen from the list, unless only tests that are put away contradict the naming.
  spec is_list_enough = any position, test in old @tests {
    old @is_listed(position) and trace_loops(guess, test.joins).size != test.loops
  }

  claim if result is :contradicts(at) { old @is_listed(at) == is_list_enough }

  // Among those, it's the test of those very pairs if there is one, and otherwise the latest.
  claim if result is :contradicts(at) {
    every position, test in @tests {
      if old @is_listed(position) or not is_list_enough {
        @tests[at].joins == guess
          or (test.joins != guess
            and (position <= at or trace_loops(guess, test.joins).size == test.loops))
      }
    }
  }

  // The player can see the test that answers them. No other comes or goes, until they're right.
  claim every position in 0..@tests.size {
    @is_listed(position)
      == (old @is_listed(position) or result == :contradicts(position) or result == :right)
  }

  // Nobody who has seen the fork count a loop for each noodle is then told that they're wrong.
  claim every test in @tests {
    if test.joins == guess { (result is :right) == (test.loops == @noodle_count()) }
  }

  if guess == @noodles {
    @tests_put_away.clear()
    @is_solved = true
    return :right
  }

  if not @wrong_names.has(guess) { @wrong_names.push(guess) }
  if find_contradiction(@tests, guess, @tests_put_away) is some(at) { return :contradicts(at) }

  // A test that's put away still rules the naming out, so it comes back to say so.
  position = find_contradiction(@tests, guess, Set()) else return :wrong_but_possible
  @tests_put_away.swap_remove(position)
  :contradicts(position)
}

// A test of the guess itself is the easiest to follow. After that, the latest is freshest in mind.
fn find_contradiction(tests: [Test], guess: Pairing, left_out: Set<Int>) -> Int? {
  claim if result is some(at) {
    0 <= at < tests.size and not left_out.has(at) and not tests[at].allows(guess)
  }

  claim every position, test in tests {
    if not left_out.has(position) and not test.allows(guess) {
      result is some(at)
        and if test.joins == guess {
          tests[at].joins == guess and at <= position
        } else {
          tests[at].joins == guess or at >= position
        }
    }
  }

  var latest: Int? = none
  for position, test in tests {
    if left_out.has(position) or test.allows(guess) { continue }
    if test.joins == guess { return position }
    latest = position
  }

  latest
}

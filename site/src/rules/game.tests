import json
import ./dishes { first_test, noodles_of_lunch_4242, second_test, third_test }
import ./samples { all_pairings, paired, shuffled }

fn small_game() -> Game { Game(paired("1-4 2-6 3-5")) }

test "the fork's answers are kept in order, and a repeated question is free" {
  var game = small_game()
  expect game.ask(paired("1-2 3-4 5-6")) == 0
  expect game.ask(paired("1-4 2-3 5-6")) == 1
  expect game.ask(paired("1-2 3-4 5-6")) == 0
  expect game.tests.map(test => test.loops) == [1, 2] and game.turns() == 2
}

test "the noodles stay hidden until they're named, even after a perfect test" {
  var game = small_game()
  _ = game.ask(paired("1-4 2-6 3-5"))
  expect game.revealed() is none
  expect game.name(paired("1-4 2-6 3-5")) == :right
  expect game.revealed() == paired("1-4 2-6 3-5") and game.turns() == 1
}

test "a wrong naming that fits every test is only called wrong" {
  var game = small_game()
  expect game.name(paired("1-2 3-4 5-6")) == :wrong_but_possible
  _ = game.ask(paired("1-2 3-4 5-6"))
  expect game.name(paired("1-3 2-5 4-6")) == :wrong_but_possible
  expect game.turns() == 3 and not game.is_solved
}

test "a wrong naming is shown the test that it contradicts, though later ones agree with it" {
  var game = small_game()
  _ = game.ask(paired("1-2 3-4 5-6"))
  _ = game.ask(paired("1-4 2-3 5-6"))
  expect game.name(paired("1-4 2-5 3-6")) == :wrong_but_possible
  expect game.name(paired("1-2 3-5 4-6")) == :contradicts(1)
  expect game.name(paired("1-5 2-3 4-6")) == :wrong_but_possible
  expect game.name(paired("1-6 2-3 4-5")) == :wrong_but_possible
  expect game.name(paired("1-3 2-4 5-6")) == :contradicts(0)
}

test "a naming that has been tested is shown its own test, and is charged for once" {
  var game = small_game()
  _ = game.ask(paired("1-2 3-4 5-6"))
  _ = game.ask(paired("1-3 2-4 5-6"))
  expect game.name(paired("1-2 3-4 5-6")) == :contradicts(0)
  expect game.name(paired("1-2 3-4 5-6")) == :contradicts(0)
  expect game.turns() == 3
}

test "a game reads back as it was saved" (seed: Int, asked: List<u8>, named: List<u8>) {
  var game = Game(shuffled(8, seed))
  for join_seed in asked { _ = game.ask(shuffled(8, join_seed)) }
  for guess_seed in named { _ = game.name(shuffled(8, guess_seed)) }
  expect json.try_decode<Game>(json.encode(game)) == game
}

test "a saved game in which the fork lied is refused" {
  var game = small_game()
  _ = game.ask(paired("1-2 3-4 5-6"))
  expect json.try_decode<Game>(json.encode(game).replace(`"loops":1`, `"loops":2`)) is none
}

fn saved_with_wrong_names(guesses: [Str]) -> Game? {
  listed = guesses.map(guess => json.encode(paired(guess))).join(",")
  json.try_decode<Game>(
    json.encode(small_game()).replace(`"wrong_names":[]`, "\"wrong_names\":[{listed}]")
  )
}

test "a saved game is refused if a wrong naming is right, repeated, or of another size" {
  expect saved_with_wrong_names(["1-2 3-4 5-6", "1-3 2-4 5-6"])?.turns() == 2
  expect saved_with_wrong_names(["1-4 2-6 3-5"]) is none
  expect saved_with_wrong_names(["1-2 3-4 5-6", "1-2 3-4 5-6"]) is none
  expect saved_with_wrong_names(["1-2 3-4"]) is none
}

fn after_a_twist() -> Game {
  var game = Game(paired("1-5 2-3 4-6"))
  for joins in ["1-2 3-4 5-6", "1-3 2-4 5-6"] { _ = game.ask(paired(joins)) }
  game
}

test "a test that was foretold is numbered like any other, and takes no turn" {
  var game = after_a_twist()
  expect game.ask(paired("1-4 2-3 5-6")) == 2 and game.ask(paired("1-4 2-5 3-6")) == 3
  expect game.tests.map(test => test.is_free) == [false, false, true, false] and game.turns() == 3
  expect json.try_decode<Game>(json.encode(game)) == game
}

test "a saved game is refused if a test is free that wasn't foretold" {
  saved = json.encode(after_a_twist())
  expect json.try_decode<Game>(saved.replace(`"is_free":false`, `"is_free":true`)) is none
}

fn after_three_tests() -> Game {
  var game = Game(paired(noodles_of_lunch_4242))
  for joins in [first_test, second_test, third_test] { _ = game.ask(paired(joins)) }

  game
}

test "tests that are put away leave the list, and come back to their places" {
  var game = after_three_tests()
  for position in [2, 0, 2] { game.put_away(position) }
  expect game.listed() == [1] and game.tests_put_away.size == 2 and game.turns() == 3
  expect json.try_decode<Game>(json.encode(game)) == game
  game.bring_back()
  expect game.listed() == [2, 1, 0] and game == after_three_tests()
}

test "a repeat brings back its own test, and solving brings back all for good" {
  var game = after_three_tests()
  for position in 0..3 { game.put_away(position) }
  expect game.ask(paired(second_test)) == 1
  expect game.listed() == [1] and game.turns() == 3
  expect game.name(paired(noodles_of_lunch_4242)) == :right
  game.put_away(0)
  expect game.listed() == [2, 1, 0]
}

test "a saved game is refused if what's put away is no test, or its dish is solved" {
  saved = json.encode(after_three_tests())
  for (position, is_test) in [(-1, false), (0, true), (2, true), (3, false)] {
    edited = saved.replace(`"tests_put_away":[]`, "\"tests_put_away\":[{position}]")
    expect (json.try_decode<Game>(edited) is not none) == is_test
    expect json.try_decode<Game>(edited.replace(`"is_solved":false`, `"is_solved":true`)) is none
  }
}

// A wrong naming is answered from the listed tests that it contradicts, or from those put away if
// there are none. Among them, it's the test of those very pairs, or else the latest.
fn expected_verdict(tests: [Test], away: [Int], guess: Pairing) -> Verdict {
  against = List.filled_by(tests.size, it => it).filter(it => not tests[it].allows(guess))
  on_list = against.filter(it => not away.has(it))
  choices = if on_list.is_empty() { against } else { on_list }
  own = choices.first_where(it => tests[it].joins == guess)
  :contradicts(own else (choices.max() else return :wrong_but_possible))
}

test "whatever is put away, each wrong naming gets the model's answer, and leaves no other trace" {
  set_time_limit(120s)
  away = each<List<Int>>([], [0], [1], [2], [0, 1], [0, 2], [1, 2], [0, 1, 2])
  start = after_three_tests()
  for guess in all_pairings(5) {
    if guess == start.noodles { continue }
    var tidy = copy start, untouched = copy start
    for position in away { tidy.put_away(position) }
    verdict = tidy.name(guess)
    expect verdict == expected_verdict(start.tests, away, guess)
    expect tidy.listed() == [2, 1, 0].filter(it => not away.has(it) or verdict == :contradicts(it))
    expect (untouched.name(guess) == :wrong_but_possible) == (verdict == :wrong_but_possible)
    tidy.bring_back()
    expect tidy == untouched
  }
}

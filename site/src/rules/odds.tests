import ./game { Game }
import ./loops { count_loops }
import ./samples { all_pairings, all_pairs, paired, rejoined, shuffled }

fn odds_of(game: Game) -> Odds {
  var survey = Survey(Evidence {
    end_count: game.end_count(),
    tests: game.tests,
    wrong_names: game.wrong_names,
  })

  while not survey.is_done() { survey.search_a_share() }
  survey.odds
}

type Move = ask(seed: u8) | name(seed: u8)

fn played(noodles: Pairing, moves: [Move]) -> Game {
  var game = Game(noodles)
  for move in moves {
    match move {
      :ask(it) => _ = game.ask(shuffled(game.noodle_count(), it))
      :name(it) => _ = game.name(shuffled(game.noodle_count(), it))
    }
  }

  game
}

// Checks the count and the hint against the candidates that would have given the same answers.
fn check_odds(game: Game, candidates: [Pairing]) {
  possible = candidates.filter(dish => {
    game.tests.all(it => count_loops(dish, it.joins) == it.loops) and not game.wrong_names.has(dish)
  })

  odds = odds_of(game)
  pairs = all_pairs(game.end_count())
  expect odds.dishes == possible.size
  for pair in pairs {
    expect odds.dishes_with(pair) == possible.count(dish => dish.has(pair))
  }

  hint = odds.hint()
  expect hint.certain == pairs.filter(pair => possible.all(dish => dish.has(pair)))
  expect (hint.likeliest is none) == (possible.size == 1)
  if hint.likeliest is some(bet) {
    expect not hint.certain.has(bet)
    expect pairs.all(it => hint.certain.has(it) or odds.dishes_with(it) <= odds.dishes_with(bet))
  }
}

test "the survey agrees with trying every dish of six, eight or ten ends" (
  seed: Int,
  moves: List<Move>,
) {
  noodle_count = each(3, 4, 5)
  noodles = shuffled(noodle_count, seed)
  game = played(noodles, moves)
  check_odds(game, all_pairings(noodle_count))
  expect odds_of(game).hint().certain.all(noodle => noodles.has(noodle))
}

// Joins that make six loops are two swaps from the noodles, so no other dish needs to be tried.
test "the survey agrees with trying the dishes near a good test of sixteen ends" (
  seed: Int,
  moves: List<Move>,
) {
  noodles = shuffled(8, seed)
  pairs = noodles.pairs()
  good = rejoined(rejoined(noodles, Pair.of(0, pairs[3].low)), Pair.of(pairs[1].low, pairs[7].high))
  var game = played(noodles, moves)
  at = game.ask(good)
  expect game.tests[at].loops == 6

  // A naming that fits the good test may fit them all, and then has to be taken off the count.
  _ = game.name(rejoined(rejoined(good, Pair.of(pairs[2].low, pairs[4].low)), pairs[0]))
  check_odds(game, one_swap_from(one_swap_from([good])))
}

fn one_swap_from(dishes: [Pairing]) -> List<Pairing> {
  var found = Set<Pairing>()
  for dish in dishes {
    for pair in all_pairs(dish.size()) { found.add(rejoined(dish, pair)) }
  }

  found.map(dish => dish)
}

// These are the coefficients of x(x + 2)(x + 4)…(x + 14).
test "one test of sixteen ends leaves as many dishes as the formula gives" {
  set_time_limit(120s)
  expected = [645_120, 836_352, 420_224, 108_304, 15_680, 1288, 56, 1]
  for i, dishes in expected {
    tests = [Test { joins: shuffled(8, i), loops: i + 1 }]
    var survey = Survey(Evidence { end_count: 16, tests, wrong_names: [] })
    while not survey.is_done() { survey.search_a_share() }
    expect survey.odds.dishes == dishes
  }

  expect all_dishes(16) == expected.sum()
}

test "a hint has what's certain, and the likeliest of the rest" {
  var game = Game(paired("1-4 2-6 3-5"))
  _ = game.ask(paired("1-4 2-3 5-6"))

  // Two loops mean that just one join is right, and the other four ends can then go two ways.
  first = odds_of(game)
  expect first.dishes == 6 and first.hint() == Hint { certain: [], likeliest: Pair.of(0, 3) }

  _ = game.ask(paired("1-4 2-5 3-6"))
  expect odds_of(game).hint() == Hint { certain: paired("1-4 2-6 3-5").pairs(), likeliest: none }
}

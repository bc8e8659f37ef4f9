import ./game { Game }
import ./samples { all_pairings, paired, shuffled }

fn odds_of(game: Game) -> Odds {
  var survey = Survey(Evidence {
    end_count: game.end_count(),
    tests: game.tests,
    wrong_names: game.wrong_names,
  })

  while not survey.is_done() { survey.search_a_share() }
  survey.odds
}

type Move = ask(seed: u8) | name(seed: u8)

test "the survey agrees with trying every dish of eight ends" (seed: Int, moves: List<Move>) {
  noodles = shuffled(4, seed)
  var game = Game(noodles)
  for move in moves {
    match move {
      :ask(it) => _ = game.ask(shuffled(4, it))
      :name(it) => _ = game.name(shuffled(4, it))
    }
  }

  possible = all_pairings(4)
    .filter(dish => game.tests.all(it => it.allows(dish)) and not game.wrong_names.has(dish))
  odds = odds_of(game)
  expect odds.dishes == possible.size
  for high in 0..8 {
    for low in 0..high {
      expect odds.dishes_with(Pair { low, high })
        == possible.count(dish => dish.has(Pair { low, high }))
    }
  }

  expect odds.hint().certain.all(noodle => noodles.has(noodle))
}

// These are the coefficients of x(x + 2)(x + 4)…(x + 14).
test "one test of sixteen ends leaves as many dishes as the formula gives" {
  set_time_limit(120s)
  expected = [645_120, 836_352, 420_224, 108_304, 15_680, 1288, 56, 1]
  for i, dishes in expected {
    tests = [Test { joins: shuffled(8, i), loops: i + 1 }]
    var survey = Survey(Evidence { end_count: 16, tests, wrong_names: [] })
    while not survey.is_done() { survey.search_a_share() }
    expect survey.odds.dishes == dishes
  }

  expect all_dishes(16) == expected.sum()
}

test "a hint has what's certain, and the likeliest of the rest" {
  var game = Game(paired("1-4 2-6 3-5"))
  _ = game.ask(paired("1-4 2-3 5-6"))

  // Two loops mean that just one join is right, and the other four ends can then go two ways.
  first = odds_of(game)
  expect first.dishes == 6 and first.hint() == Hint { certain: [], likeliest: Pair.of(0, 3) }

  _ = game.ask(paired("1-4 2-5 3-6"))
  expect odds_of(game).hint() == Hint { certain: paired("1-4 2-6 3-5").pairs(), likeliest: none }
}

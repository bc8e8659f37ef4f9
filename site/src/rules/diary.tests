import json
import ./board { Board }
import ./meal { Dish }
import ./samples { shuffled }

// Dish 7 is shuffled from the seed 7, so the test can name its noodles.
fn solved(portion: Portion, test_count: Int, has_hint: Bool = false) -> Meal {
  var sitting = Meal.serve(Dish { portion, number: 7 })
  for seed in 0..test_count {
    _ = sitting.game.ask(shuffled(portion.noodle_count, 100 + seed))
  }

  if has_hint { sitting.take_hint() }
  _ = sitting.game.name(shuffled(portion.noodle_count, 7))
  expect sitting.game.is_solved
  sitting
}

test "the best is the fewest turns for each portion, leaving out hints, practice and unsolved dishes" {
  var diary = Diary()
  diary.keep(Meal.serve(Dish { portion: :dinner, number: 1 }))
  expect diary.best(:dinner) is none
  for test_count in [5, 3, 4] { diary.keep(solved(:dinner, test_count)) }
  diary.keep(solved(:dinner, 1, has_hint: true))
  diary.keep(solved(:lunch, 2))
  diary.keep(solved(:practice, 0))
  expect Portion.all.map(portion => diary.best(portion)) == [none, 2, 3]
}

test "wrong namings count toward a best result" {
  var diary = Diary(), sitting = Meal.serve(Dish { portion: :dinner, number: 7 })
  _ = sitting.game.ask(shuffled(8, 100))
  for seed in [100, 101, 7] { _ = sitting.game.name(shuffled(8, seed)) }
  diary.keep(sitting)
  expect diary.best(:dinner) == 3
}

test "a meal whose board doesn't fit its dish isn't served again" {
  var diary = Diary()
  diary.keep(Meal { ..Meal.serve(Dish { portion: :dinner, number: 1 }), board: Board(6) })
  expect diary.meal(:dinner) is none
}

// The page wrote this before Game had any claims about its wrong namings.
const first_release_save =
  `{"latest":"practice","meals":{"practice":{"dish":{"portion":"practice","number":7},`
    + `"game":{"noodles":{"partners":[5,4,3,2,1,0]},"is_see_through":true,`
    + `"tests":[{"joins":{"partners":[1,0,3,2,5,4]},"loops":2}],`
    + `"wrong_names":[{"partners":[1,0,3,2,5,4]}],"is_solved":false},`
    + `"board":{"partners":[1,0,3,2,5,4],"pins":[false,false,false,false,false,false]},`
    + `"hinted_turns":[1]}},"fewest_turns":{}}`

test "a meal that the first release saved can still be taken up" {
  diary = json.try_decode<Diary>(first_release_save) else panic("it can't be read")
  expect diary.meal(:practice) is some(kept) and kept.game.turns() == 2 and kept.hinted_turns == [1]
}

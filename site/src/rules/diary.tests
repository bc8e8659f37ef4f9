import json
import ./board { Board }
import ./samples { shuffled }

// Dish 7 is shuffled from the seed 7, so the test can name its noodles.
fn solved(portion: Portion, test_count: Int, has_hint: Bool = false) -> Meal {
  var meal = Meal.serve(Dish { portion, number: 7 })
  for seed in 0..test_count {
    _ = meal.game.ask(shuffled(portion.noodle_count, 100 + seed))
  }

  if has_hint { meal.take_hint() }
  _ = meal.game.name(shuffled(portion.noodle_count, 7))
  expect meal.game.is_solved
  meal
}

test "the best is the fewest turns for each portion, leaving out hints, practice and unsolved dishes" {
  var diary = Diary()
  diary.keep(Meal.serve(Dish { portion: :dinner, number: 1 }))
  expect diary.best(:dinner) is none
  for test_count in [5, 3, 4] { diary.keep(solved(:dinner, test_count)) }
  diary.keep(solved(:dinner, 1, has_hint: true))
  diary.keep(solved(:lunch, 2))
  diary.keep(solved(:practice, 0))
  expect Portion.all.map(portion => diary.best(portion)) == [none, 2, 3]
}

test "wrong namings count toward a best result" {
  var diary = Diary(), meal = Meal.serve(Dish { portion: :dinner, number: 7 })
  _ = meal.game.ask(shuffled(8, 100))
  for seed in [100, 101, 7] { _ = meal.game.name(shuffled(8, seed)) }
  diary.keep(meal)
  expect diary.best(:dinner) == 3
}

type FewDishes = Int where 0 <= it < 3
type Ending = walks_out | takes_a_hint | solves_it | solves_it_with_a_hint
data Visit { number: FewDishes, test_count: FewDishes, misses_once: Bool, ending: Ending }

// Saves after each move, as the page does.
fn eat(edit diary: Diary, visit: Visit) {
  var meal = diary.serve(Dish { portion: :lunch, number: visit.number })
  diary.keep(meal)
  for seed in 0..visit.test_count {
    _ = meal.game.ask(shuffled(5, 100 + seed))
    diary.keep(meal)
  }

  if visit.misses_once { _ = meal.game.name(shuffled(5, 100)) }
  if visit.ending is :takes_a_hint | :solves_it_with_a_hint { meal.take_hint() }
  diary.keep(meal)
  if visit.ending is :solves_it | :solves_it_with_a_hint {
    _ = meal.game.name(shuffled(5, visit.number))
    diary.keep(meal)
  }
}

test "a best result is the fewest turns for a dish that the player knew nothing about" (
  visits: List<Visit>,
) {
  var diary = Diary(), known = Set<Int>(), earned = List<Int>()
  for visit in visits {
    eat(edit diary, visit)
    turns = visit.test_count + if visit.misses_once { 1 } else { 0 }
    if visit.ending == :solves_it and not known.has(visit.number) { earned.push(turns) }
    if turns > 0 or visit.ending != :walks_out { known.add(visit.number) }

    diary = json.try_decode<Diary>(json.encode(diary)) else panic("it can't be read back")
    expect diary.best(:lunch) == earned.min()
  }
}

test "a meal whose board doesn't fit its dish isn't served again" {
  var diary = Diary()
  diary.keep(Meal { ..Meal.serve(Dish { portion: :dinner, number: 1 }), board: Board(6) })
  expect diary.meal(:dinner) is none
}

// The page wrote this before Game had any claims about its wrong namings.
const first_release_save =
  `{"latest":"practice","meals":{"practice":{"dish":{"portion":"practice","number":7},`
    + `"game":{"noodles":{"partners":[5,4,3,2,1,0]},"is_see_through":true,`
    + `"tests":[{"joins":{"partners":[1,0,3,2,5,4]},"loops":2}],`
    + `"wrong_names":[{"partners":[1,0,3,2,5,4]}],"is_solved":false},`
    + `"board":{"partners":[1,0,3,2,5,4],"pins":[false,false,false,false,false,false]},`
    + `"hinted_turns":[1]}},"fewest_turns":{}}`

test "a meal that the first release saved can still be taken up" {
  diary = json.try_decode<Diary>(first_release_save) else panic("it can't be read")
  expect diary.meal(:practice) is some(kept) and kept.game.turns() == 2 and kept.hinted_turns == [1]
  expect diary.serve(Dish { portion: :practice, number: 7 }).is_second_helping
}

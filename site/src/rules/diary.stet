// What the browser remembers: the latest meal of each portion, the best results, and which dishes
// have been tasted.
import json { Json }
import ./meal { Dish, Meal, Portion, fits_together }

// The maps' keys are the portions' names.
pub type Diary {
  pub readonly latest: Portion = :dinner,
  meals: Map<Text, Meal> = Map(),
  fewest_turns: Map<Text, Int> = Map(),
  tasted: List<Dish> = [],
}
  // A best result is never lost, and never rises.
  claim every method {
    every name, before in old @fewest_turns {
      @fewest_turns.get(name) is some(now) and now <= before
    }
  }
  // A dish that's been tasted is never forgotten.
  claim every method {
    every dish: Dish {
      if old @has_tasted(dish) { @has_tasted(dish) }
    }
  }

pub Diary is Json

pub fn Diary.new() -> Diary { Diary {} }

// A meal that was edited by hand is dropped if its parts don't fit together.
pub fn Diary.meal(self, portion: Portion) -> Meal? {
  claim if result is some(found) {
    @meals.get(portion.name) == found and found.dish.portion == portion and fits_together(found)
  }

  claim if @meals.get(portion.name) is some(it)
      and it.dish.portion == portion
      and fits_together(it) {
    result is not none
  }

  kept = try @meals.get(portion.name)
  end_count = 2 * portion.noodle_count
  fits = kept.dish.portion == portion
    and kept.game.end_count() == end_count
    and kept.board.size() == end_count
  if fits { kept } else { none }
}

// A dish is only added to `tasted` when its meal is saved over.
fn Diary.has_tasted(self, dish: Dish) -> Bool {
  @tasted.has(dish)
    or (@meals.get(dish.portion.name) is some(kept) and kept.dish == dish and kept.is_tasted())
}

pub fn Diary.serve(self, dish: Dish) -> Meal {
  claim result.dish == dish and result.is_second_helping == @has_tasted(dish)
  claim not result.is_tasted() and (result.game.revealed() is none) == (dish.portion != :practice)

  Meal.serve(dish, is_second_helping: @has_tasted(dish))
}

pub fn Diary.best(self, portion: Portion) -> Int? { @fewest_turns.get(portion.name) }

// Only a first helping that was solved without hints or seeing the noodles can set a record.
pub fn Diary.keep(edit self, meal: Meal) {
  spec may_count = meal.game.is_solved
    and not meal.game.is_see_through
    and meal.hinted_turns.size == 0
    and not meal.is_second_helping
  spec turns = meal.game.tests.count(test => not test.is_free) + meal.game.wrong_names.size
  claim @meals.get(meal.dish.portion.name) == meal and @latest == meal.dish.portion
  claim every other: Portion {
    if other != meal.dish.portion { @meals.get(other.name) == old @meals.get(other.name) }
  }

  // A best result only ever changes to the turns that such a meal of that portion took.
  claim every portion: Portion {
    @best(portion) == old @best(portion)
      or (may_count and portion == meal.dish.portion and @best(portion) == turns)
  }

  // Such a meal is never passed over.
  claim if may_count { @best(meal.dish.portion) is some(now) and now <= turns }

  // Any test, turn, hint or solution counts as a taste of this dish, and of no other.
  spec has_learned =
    meal.game.tests.size > 0 or turns > 0 or meal.hinted_turns.size > 0 or meal.game.is_solved
  claim every dish: Dish {
    @has_tasted(dish) == (old @has_tasted(dish) or (dish == meal.dish and has_learned))
  }

  (portion, game) = (meal.dish.portion, meal.game)
  if @meals.get(portion.name) is some(before)
      and before.dish.portion == portion
      and before.is_tasted()
      and not @tasted.has(before.dish) {
    @tasted.push(before.dish)
  }

  @latest = portion
  @meals[portion.name] = meal
  if game.is_solved and meal.bar_to_best() is none {
    @fewest_turns[portion.name] = min(game.turns(), @best(portion) else game.turns())
  }
}

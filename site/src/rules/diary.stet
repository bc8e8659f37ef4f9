// What the browser remembers: the latest meal of each portion, and the best results.
import json { Json }
import ./meal { Dish, Meal, Portion, fits_together }

// The maps' keys are the portions' names.
pub type Diary {
  pub readonly latest: Portion = :dinner,
  meals: Map<Text, Meal> = Map(),
  fewest_turns: Map<Text, Int> = Map(),
}
  // A best result is never lost, and never rises.
  claim every method {
    every name, before in old @fewest_turns {
      @fewest_turns.get(name) is some(now) and now <= before
    }
  }

pub Diary is Json

pub fn Diary.new() -> Diary { Diary {} }

// A meal that was edited by hand is dropped if its parts don't fit together.
pub fn Diary.meal(self, portion: Portion) -> Meal? {
  claim if result is some(found) {
    @meals.get(portion.name) == found and found.dish.portion == portion and fits_together(found)
  }

  claim if @meals.get(portion.name) is some(it)
      and it.dish.portion == portion
      and fits_together(it) {
    result is not none
  }

  kept = try @meals.get(portion.name)
  end_count = 2 * portion.noodle_count
  fits = kept.dish.portion == portion
    and kept.game.end_count() == end_count
    and kept.board.size() == end_count
  if fits { kept } else { none }
}

pub fn Diary.serve(self, dish: Dish) -> Meal { Meal.serve(dish) }

pub fn Diary.best(self, portion: Portion) -> Int? { @fewest_turns.get(portion.name) }

// Only a dish that was solved without hints, and without seeing the noodles, can set a record.
pub fn Diary.keep(edit self, sitting: Meal) {
  spec may_count =
    sitting.game.is_solved and not sitting.game.is_see_through and sitting.hinted_turns.size == 0
  spec turns = sitting.game.tests.size + sitting.game.wrong_names.size
  claim @meals.get(sitting.dish.portion.name) == sitting and @latest == sitting.dish.portion
  claim every other: Portion {
    if other != sitting.dish.portion { @meals.get(other.name) == old @meals.get(other.name) }
  }

  claim every portion: Portion {
    if old @best(portion) is some(before) { @best(portion) is some(now) and now <= before }
  }

  // A best result only ever changes to the turns that such a meal of that portion took.
  claim every portion: Portion {
    @best(portion) == old @best(portion)
      or (may_count and portion == sitting.dish.portion and @best(portion) == turns)
  }

  // Such a meal is never passed over.
  claim if may_count { @best(sitting.dish.portion) is some(now) and now <= turns }

  (portion, game) = (sitting.dish.portion, sitting.game)
  @latest = portion
  @meals[portion.name] = sitting
  if game.is_solved and not game.is_see_through and sitting.hinted_turns.is_empty() {
    @fewest_turns[portion.name] = min(game.turns(), @best(portion) else game.turns())
  }
}

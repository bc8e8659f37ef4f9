// What the browser remembers: the latest meal of each portion, and the best results.
import json { Json }
import ./meal { Meal, Portion }

// The maps' keys are the portions' names.
pub type Diary {
  pub readonly latest: Portion = :dinner,
  meals: Map<Text, Meal> = Map(),
  fewest_turns: Map<Text, Int> = Map(),
}

pub Diary is Json

pub fn Diary.new() -> Diary { Diary {} }

// A meal that was edited by hand is dropped if its parts don't fit together.
pub fn Diary.meal(self, portion: Portion) -> Meal? {
  kept = try @meals.get(portion.name)
  end_count = 2 * portion.noodle_count
  fits = kept.dish.portion == portion
    and kept.game.end_count() == end_count
    and kept.board.size() == end_count
  if fits { kept } else { none }
}

pub fn Diary.best(self, portion: Portion) -> Int? { @fewest_turns.get(portion.name) }

// Only a dish that was solved without hints, and without seeing the noodles, can set a record.
pub fn Diary.keep(edit self, sitting: Meal) {
  claim @meals.get(sitting.dish.portion.name) == sitting
  claim every portion: Portion {
    if old @best(portion) is some(before) { @best(portion) is some(now) and now <= before }
  }

  (portion, game) = (sitting.dish.portion, sitting.game)
  @latest = portion
  @meals[portion.name] = sitting
  if game.is_solved and not game.is_see_through and sitting.hinted_turns.is_empty() {
    @fewest_turns[portion.name] = min(game.turns(), @best(portion) else game.turns())
  }
}

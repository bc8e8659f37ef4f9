// A meal is one serving of a dish, with its game and the player's joins, pencil and hints.
import json { Json }
import random
import ./board { Board }
import ./game { Game }
import ./pairing { Pairing }
import ./pencil { Pencil }

// There are far more numbers than pairings, so that any pairing may be served.
pub const dish_count = 1_000_000_000

pub type DishNumber = Int where 0 <= it < dish_count

pub table Portion | label: Str | noodle_count: Int | is_see_through: Bool | par: Int? {
  practice        | "Practice" | 3                 | true                 | none
  lunch           | "10 ends"  | 5                 | false                | 8
  dinner          | "16 ends"  | 8                 | false                | 22
}

pub Portion is Json

pub data Dish { portion: Portion, number: DishNumber }
pub Dish is Json

// In a second helping, the player may remember what they learned of the dish before.
pub data Meal {
  dish: Dish,
  game: Game,
  board: Board,
  hinted_turns: List<Int> = [],
  is_second_helping: Bool = false,
  pencil: Pencil = Pencil(),
}

pub Meal is Json

pub spec fn fits_together(meal: Meal) -> Bool {
  meal.game.end_count() == 2 * meal.dish.portion.noodle_count
    and meal.board.size() == meal.game.end_count()
}

// The same dish always has the same noodles.
pub fn Meal.serve(dish: Dish, is_second_helping: Bool = false) -> Meal {
  claim result.dish == dish and fits_together(result)
  claim result.is_second_helping == is_second_helping
  claim result.game.turns() == 0 and not result.game.is_solved and result.hinted_turns.is_empty()
  claim (result.game.revealed() is none) == (dish.portion != :practice)

  var rng = random.new(dish.number)
  noodles = Pairing.shuffled(dish.portion.noodle_count, edit rng)
  Meal {
    dish,
    is_second_helping,
    board: Board(noodles.size()),
    game: Game(noodles, is_see_through: dish.portion.is_see_through),
  }
}

// Whether the player has learned anything about the noodles.
pub fn Meal.is_tasted(self) -> Bool {
  @game.turns() > 0 or @game.is_solved or not @hinted_turns.is_empty()
}

// Whether this is an unsolved, hidden dish that has taken a turn, which is when a new dish asks
// first. So practice, a solved dish, and joins or pencil before the first turn all go unasked.
pub fn Meal.is_under_way(self) -> Bool {
  @game.turns() > 0 and not @game.is_solved and not @game.is_see_through
}

// What keeps a meal from setting a best result, however few turns it takes.
pub type Bar = second_helping | practice | hint

// A hint is only named if nothing else is in the way.
pub fn Meal.bar_to_best(self) -> Bar? {
  if @is_second_helping { return :second_helping }
  if @game.is_see_through { return :practice }
  if @hinted_turns.is_empty() { none } else { :hint }
}

// A hint only changes after a turn, since a free test rules out no dish. So a second look at the
// same one isn't counted.
pub fn Meal.take_hint(edit self) {
  claim @hinted_turns.has(@game.turns()) and @hinted_turns.starts_with(old @hinted_turns)
  claim self == Meal { ..old self, hinted_turns: @hinted_turns }

  // A hint takes the blame if the meal could have set a best result, and otherwise changes nothing.
  claim @bar_to_best() == (old @bar_to_best() else :hint)

  if not @hinted_turns.has(@game.turns()) { @hinted_turns.push(@game.turns()) }
}

// All that belongs to one sitting: which dish was served, the game, and the player's joins.
import random
import ./board { Board }
import ./game { Game }
import ./pairing { Pairing }

pub const dish_count = 1_000_000

pub type DishNumber = Int where 0 <= it < dish_count

pub data Meal { number: DishNumber, game: Game, board: Board, hinted_turns: List<Int> = [] }

// The same number always serves the same noodles.
pub fn Meal.serve(number: DishNumber) -> Meal {
  var rng = random.new(number)
  game = Game(Pairing.shuffled(8, edit rng))
  Meal { number, board: Board(game.end_count()), game }
}

// A hint only changes after a turn, so a second look at the same one isn't counted.
pub fn Meal.take_hint(edit self) {
  if not @hinted_turns.has(@game.turns()) { @hinted_turns.push(@game.turns()) }
}

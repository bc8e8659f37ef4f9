// The state of play, and every move that changes it.
import router
import ./art/scene { Show }
import ./rules/meal { DishNumber, Meal }

// What the pad has to say about the latest move.
pub type Remark = welcome | answer(test: Int, is_repeat: Bool)

var sitting = Meal.serve(linked_dish() else Random.below(meal.dish_count))
pub var remark = Remark.welcome
pub var show = Show.nothing

// This tells the picture to begin again, even if the new show is just like the last.
pub var shows_begun = 0

pub live game = @sitting.game
pub live board = @sitting.board

fn linked_dish() -> DishNumber? { DishNumber.of(try router.query("dish")?.to_int()) }

fn begin(next: Show) {
  @show = next
  @shows_begun += 1
}

pub fn join(a: Int, b: Int) { _ = @sitting.board.join(a, b) }
pub fn join_the_rest() { @sitting.board.join_the_rest() }
pub fn loosen() { @sitting.board.loosen() }

pub fn ask() {
  joins = @board.pairing() else return
  known = @game.tests.size
  test = @sitting.game.ask(joins)
  @remark = :answer(test, test < known)
  begin(:counting(@game.tests[test].loops))
}

// The meals that the browser keeps, one for each portion, and the one that's on the table. This
// saves each change, and keeps up with the browser's other tabs.
import storage
import ./history
import ./remark
import ./rules/diary { Diary }
import ./rules/meal { Dish, DishNumber, Meal, Portion }
import ./show

live saved = storage.slot("noodle-loops", Diary(), on.outside_change: follow_other_tab())

pub var current = meal_for(@saved.value.latest)

pub live is_save_unreadable = @saved.is_unreadable
pub live best = @saved.value.best(@current.dish.portion)

// No event leaves a move unsaved. There's no saved meal if the player has just cleared the storage.
tested claim if saved_meal(@current.dish.portion) is some(kept) { kept == @current }

// This takes up where the last visit left off.
pub fn open() {
  take_up(@current)
  if saved_meal(@current.dish.portion) is none { save() }
}

pub fn any_dish(portion: Portion) -> Dish {
  Dish { portion, number: Random.below(meal.dish_count) }
}

// It takes no portion, so that it can only replace the meal that the player is looking at.
pub fn serve(number: DishNumber) {
  take_up(@saved.value.serve(Dish { portion: @current.dish.portion, number }))
  save()
}

pub fn switch_to(portion: Portion) {
  catch_up()
  if portion == @current.dish.portion { return }
  take_up(meal_for(portion))
  save()
}

// A tab that was frozen hasn't heard what the others saved, and mustn't save over that.
pub fn catch_up() { @saved.read_again() }

// The only way for a move to change the meal. Just `make_move` hands one out, so no move can forget
// to catch up first, or to save afterward.
pub type Move { needs_saving: Bool = false }

pub fn Move.change<R>(edit self, change: fn(edit Meal) -> R) -> R {
  @needs_saving = true
  change_current(change)
}

fn change_current<R>(change: fn(edit Meal) -> R) -> R { change(edit @current) }

// If catching up changes the meal, the player chose their move from an old picture, and it's
// dropped.
pub fn make_move(steps: fn(edit Move)) {
  seen = copy @current
  catch_up()
  if @current != seen { return }
  var move = Move {}
  steps(edit move)
  if move.needs_saving { save() }
}

fn saved_meal(portion: Portion) -> Meal? { @saved.value.meal(portion) }

fn meal_for(portion: Portion) -> Meal {
  saved_meal(portion) else @saved.value.serve(any_dish(portion))
}

fn follow_other_tab() {
  theirs = saved_meal(@current.dish.portion) else return
  if theirs != @current { take_up(theirs) }
}

// What isn't saved belonged to the meal before, so it starts afresh.
fn take_up(next: Meal) {
  @current = next
  history.clear()
  remark.sum_up(@current.game)
  show.rest(@current.game)
}

fn save() {
  kept = copy @current
  @saved.change(it => it.keep(kept))
}

// The state of play, and every move that changes it.
import storage
import extra/undo
import ./hand
import ./remark { Asides }
import ./rules/board { Board }
import ./rules/diary { Diary }
import ./rules/forecast { Forecast, foretell }
import ./rules/meal { Dish, DishNumber, Meal, Portion }
import ./rules/napkin { Napkin }
import ./rules/pairing { Pair }
import ./scrolling
import ./show

live saved = storage.slot("noodle-loops", Diary(), on.outside_change: follow_other_tab())

var sitting = meal_for(@saved.value.latest)
var history = undo.History<Board>.new()

pub live is_save_unreadable = @saved.is_unreadable
pub live dish = @sitting.dish
pub live best = @saved.value.best(@dish.portion)
pub live game = @sitting.game
pub live board = @sitting.board
pub live napkin = Napkin(@game.end_count(), @game.tests)
pub live pencilled = @sitting.pencil
pub live is_under_way = @sitting.is_under_way()
pub live is_second_helping = @sitting.is_second_helping
pub live bar_to_best = @sitting.bar_to_best()
pub live hint_count = @sitting.hinted_turns.size
pub live can_hint = not @game.tests.is_empty() and not @game.is_solved
pub live can_undo = @history.can_undo() and not @game.is_solved

// The joins that the fork could be asked about, or that could be named.
pub live ready_joins = if @game.is_solved { none } else { @board.pairing() }

pub live foretold: Forecast? = if @ready_joins is some(joins) {
  foretell(@game.tests, joins)
} else {
  none
}

// No event leaves a move unsaved. There's no saved meal if the player has just cleared the storage.
tested claim if saved_meal(@dish.portion) is some(kept) { kept == @sitting }

// This takes up where the last visit left off.
pub fn open() {
  sit(@sitting)
  if saved_meal(@dish.portion) is none { save() }
}

pub fn any_dish(portion: Portion) -> Dish {
  Dish { portion, number: Random.below(meal.dish_count) }
}

fn saved_meal(portion: Portion) -> Meal? { @saved.value.meal(portion) }

fn meal_for(portion: Portion) -> Meal {
  saved_meal(portion) else @saved.value.serve(any_dish(portion))
}

// It takes no portion, so that it can only replace the meal that the player is looking at.
pub fn serve(number: DishNumber) {
  sit(@saved.value.serve(Dish { portion: @dish.portion, number }))
  save()
}

pub fn switch_to(portion: Portion) {
  catch_up()
  if portion == @dish.portion { return }
  sit(meal_for(portion))
  save()
}

fn follow_other_tab() {
  theirs = saved_meal(@dish.portion) else return
  if theirs != @sitting { sit(theirs) }
}

// A tab that was frozen hasn't heard what the others saved, and mustn't save over that.
pub fn catch_up() { @saved.read_again() }

// Catches up, and returns whether that changed the meal. If so, the player chose their move from an
// old picture, and it's dropped.
fn was_behind() -> Bool {
  seen = copy @sitting
  catch_up()
  @sitting != seen
}

fn sit(next: Meal) {
  @sitting = next
  @history.clear()
  remark.sum_up(@game)
  show.rest(@game)
}

fn save() {
  current = copy @sitting
  @saved.change(it => it.keep(current))
}

// The slate hides the joins, so it's put away before they change.
fn change_board(change: fn(edit Board)) {
  if was_behind() or @game.is_solved { return }
  hand.let_go()
  put_slate_away()
  @history.change(edit @sitting.board, change)
  save()
}

pub fn join(a: Int, b: Int) {
  if [a, b].first_where(end => @board.pins[end]) is some(end) {
    remark.say(:pinned(Pair.of(end, @board.partners[end])))
  }

  change_board(it => _ = it.join(a, b))
}

pub fn toggle_pin(end: Int) { change_board(it => it.toggle_pin(end)) }
pub fn join_the_rest() { change_board(it => it.join_the_rest()) }
pub fn loosen() { change_board(it => it.loosen()) }

pub fn take_back() {
  if was_behind() or not @can_undo { return }
  put_slate_away()
  @history.undo(edit @sitting.board)
  save()
}

// During play, this puts a test's joins back. Once the noodles are known, it shows the test's
// loops.
pub fn revisit(position: Int) {
  if was_behind() { return }
  joins = copy @game.tests[position].joins
  pinned = @board.pinned_joins()
  change_board(it => it.restore(joins))
  unpinned = pinned.filter(it => not @board.pinned_joins().has(it))
  remark.say(:answer(position), adding: Asides { unpinned })
  if @game.revealed() is some(noodles) { show.bring_slate_out(noodles, joins) }
}

pub fn put_test_away(position: Int) {
  if was_behind() { return }
  @sitting.game.put_away(position)
  save()
}

pub fn bring_tests_back() {
  if was_behind() { return }
  @sitting.game.bring_back()
  save()
}

pub fn put_slate_away() {
  if not show.is_slate_out { return }
  if @game.is_solved { remark.say(:solved) }
  show.rest(@game)
}

pub fn ask() {
  if was_behind() { return }
  joins = @ready_joins else return
  known = @game.tests.size
  test = @sitting.game.ask(joins)
  wrong_pencil = @sitting.pencil.rub_out(copy @napkin)
  save()
  asides = if test < known { Asides { is_repeat: true } } else { Asides { wrong_pencil } }
  remark.say(:answer(test), adding: asides)
  scrolling.show_row(test)
  match @game.revealed() {
    none => show.begin(:counting(@game.tests[test].loops))
    some(noodles) => show.bring_slate_out(noodles, joins)
  }
}

pub fn pencil_in(pair: Pair) {
  if was_behind() or @napkin.reason(pair) is not none { return }
  @sitting.pencil.cycle(pair)
  save()
}

pub fn take_hint() {
  if was_behind() or not @can_hint { return }
  put_slate_away()
  @sitting.take_hint()
  save()
  remark.say(:hint)
}

pub fn name() {
  if was_behind() { return }
  guess = @ready_joins else return
  is_repeat = @game.wrong_names.has(guess)
  put_away_before = copy @game.tests_put_away
  verdict = @sitting.game.name(guess)
  save()
  match verdict {
    :right => {
      remark.say(:solved)
      show.begin(:lifting(guess))
    }
    :contradicts(test) => {
      was_put_away = put_away_before.has(test)
      remark.say(:contradiction(guess, test), adding: Asides { is_repeat, was_put_away })
      scrolling.show_row(test)
      show.bring_slate_out(guess, @game.tests[test].joins)
    }
    :wrong_but_possible => {
      remark.say(:wrong_but_possible, adding: Asides { is_repeat })
      show.begin(:refusing)
    }
  }
}

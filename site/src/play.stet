// What the views read of the meal on the table, and every move that the player can make in it.
import ./hand
import ./history
import ./meals { Move }
import ./remark { Asides }
import ./rules/board { Board }
import ./rules/forecast { Forecast, foretell }
import ./rules/napkin { Napkin }
import ./rules/pairing { Pair }
import ./scrolling
import ./show

pub live dish = meals.current.dish
pub live game = meals.current.game
pub live board = meals.current.board
pub live napkin = Napkin(@game.end_count(), @game.tests)
pub live pencilled = meals.current.pencil
pub live is_under_way = meals.current.is_under_way()
pub live is_second_helping = meals.current.is_second_helping
pub live bar_to_best = meals.current.bar_to_best()
pub live hint_count = meals.current.hinted_turns.size
pub live can_hint = not @game.tests.is_empty() and not @game.is_solved
pub live can_undo = history.can_undo and not @game.is_solved

// The joins that the fork could be asked about, or that could be named.
pub live ready_joins = if @game.is_solved { none } else { @board.pairing() }

pub live foretold: Forecast? = if @ready_joins is some(joins) {
  foretell(@game.tests, joins)
} else {
  none
}

// The slate hides the joins, so it's put away before they change.
fn change_board(edit move: Move, change: fn(edit Board)) {
  if @game.is_solved { return }
  hand.let_go()
  put_slate_away()
  move.change(meal => history.record(edit meal.board, change))
}

pub fn join(a: Int, b: Int) {
  meals.make_move(move => {
    if [a, b].first_where(end => @board.pins[end]) is some(end) {
      remark.say(:pinned(Pair.of(end, @board.partners[end])))
    }

    change_board(edit move, it => _ = it.join(a, b))
  })
}

pub fn toggle_pin(end: Int) {
  meals.make_move(move => change_board(edit move, it => it.toggle_pin(end)))
}

pub fn join_the_rest() {
  meals.make_move(move => change_board(edit move, it => it.join_the_rest()))
}

pub fn loosen() {
  meals.make_move(move => change_board(edit move, it => it.loosen()))
}

pub fn take_back() {
  meals.make_move(move => {
    if not @can_undo { return }
    put_slate_away()
    move.change(meal => history.take_back(edit meal.board))
  })
}

// During play, this puts a test's joins back. Once the noodles are known, it shows the test's
// loops.
pub fn revisit(position: Int) {
  meals.make_move(move => {
    joins = copy @game.tests[position].joins
    pinned = @board.pinned_joins()
    change_board(edit move, it => it.restore(joins))
    unpinned = pinned.filter(it => not @board.pinned_joins().has(it))
    remark.say(:answer(position), adding: Asides { unpinned })
    if @game.revealed() is some(noodles) { show.bring_slate_out(noodles, joins) }
  })
}

pub fn put_test_away(position: Int) {
  meals.make_move(move => move.change(meal => meal.game.put_away(position)))
}

pub fn bring_tests_back() {
  meals.make_move(move => move.change(meal => meal.game.bring_back()))
}

pub fn ask() {
  meals.make_move(move => {
    joins = @ready_joins else return
    known = @game.tests.size
    test = move.change(meal => meal.game.ask(joins))
    filled_in = copy @napkin
    wrong_pencil = move.change(meal => meal.pencil.rub_out(filled_in))
    asides = if test < known { Asides { is_repeat: true } } else { Asides { wrong_pencil } }
    remark.say(:answer(test), adding: asides)
    scrolling.show_row(test)
    match @game.revealed() {
      none => show.begin(:counting(@game.tests[test].loops))
      some(noodles) => show.bring_slate_out(noodles, joins)
    }
  })
}

pub fn pencil_in(pair: Pair) {
  meals.make_move(move => {
    if @napkin.reason(pair) is none { move.change(meal => meal.pencil.cycle(pair)) }
  })
}

pub fn take_hint() {
  meals.make_move(move => {
    if not @can_hint { return }
    put_slate_away()
    move.change(meal => meal.take_hint())
    remark.say(:hint)
  })
}

pub fn name() {
  meals.make_move(move => {
    guess = @ready_joins else return
    is_repeat = @game.wrong_names.has(guess)
    put_away_before = copy @game.tests_put_away
    match move.change(meal => meal.game.name(guess)) {
      :right => {
        remark.say(:solved)
        show.begin(:lifting(guess))
      }
      :contradicts(test) => {
        was_put_away = put_away_before.has(test)
        remark.say(:contradiction(guess, test), adding: Asides { is_repeat, was_put_away })
        scrolling.show_row(test)
        show.bring_slate_out(guess, @game.tests[test].joins)
      }
      :wrong_but_possible => {
        remark.say(:wrong_but_possible, adding: Asides { is_repeat })
        show.begin(:refusing)
      }
    }
  })
}

// This changes nothing that's saved, so it isn't a move.
pub fn put_slate_away() {
  if not show.is_slate_out { return }
  if @game.is_solved { remark.say(:solved) }
  show.rest(@game)
}

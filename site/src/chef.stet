// The chef, who looks over the player's shoulder, counts what's still possible and gives hints.
import ./play
import ./prose { Prose }
import ./rules/odds { Evidence, Odds, Survey }
import ./words

live evidence = Evidence {
  end_count: play.game.end_count(),
  tests: play.game.tests,
  wrong_names: play.game.wrong_names,
}

var latest: (Evidence, Odds)? = none

// This is none while a count is under way.
live current_odds: Odds? = if @latest is some((counted, found)) and counted == @evidence {
  found
} else {
  none
}

task count_dishes {
  restart on @evidence

  var survey = Survey(@evidence)
  while not survey.is_done() {
    _ = await Window.next_frame()
    started = Clock.monotonic()
    while not survey.is_done() and Clock.monotonic() - started < 8ms { survey.search_a_share() }
  }

  @latest = (@evidence, survey.odds)
}

pub view Possibilities() {
  live is_untouched = play.game.turns() == 0
  live count: Int? = if @is_untouched {
    odds.all_dishes(play.game.end_count())
  } else {
    @current_odds?.dishes
  }

  // While a count is under way the bar stays where it was, so that it can slide on from there.
  live percent = if not @is_untouched and @latest is some((counted, found)) {
    bar_percent(found.dishes, counted.end_count)
  } else {
    0.0
  }

  <div class="possibilities">
    <p>
      match @count {
        none => "Counting the dishes…"
        some(1) => { <strong>"1"</strong> " dish is possible" }
        some(dishes) => {
          <strong>{dishes.with_commas()}</strong> " dishes are possible"
        }
      }
    </p>
    <div class="bar"><div style.width="{@percent}%"></div></div>
  </div>
}

// The bar fills by powers of ten, since each test divides the count.
fn bar_percent(dishes: Int, end_count: Int) -> F64 {
  100.0 - 100.0 * F64(dishes).ln() / F64(odds.all_dishes(end_count)).ln()
}

pub view Hint() {
  <h2>"The chef studies your tests"</h2>
  <p>
    if @current_odds is some(found) { <Prose text={words.hint(found)}/> } else { "One moment…" }
  </p>
}

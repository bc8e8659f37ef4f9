// The chef, who looks over the player's shoulder, counts what's still possible and gives hints.
import ./play
import ./prose { Prose }
import ./rules/odds { Evidence, Odds, Survey }
import ./words

live evidence = Evidence {
  end_count: play.game.end_count(),
  tests: play.game.tests,
  wrong_names: play.game.wrong_names,
}

var latest: (Evidence, Odds)? = none

// This is none while a count is under way.
live current_odds: Odds? = if @latest is some((counted, found)) and counted == @evidence {
  found
} else {
  none
}

task count_dishes {
  restart on @evidence

  var survey = Survey(@evidence)
  while not survey.is_done() {
    _ = await Window.next_frame()
    started = Clock.monotonic()
    while not survey.is_done() and Clock.monotonic() - started < 8ms { survey.search_a_share() }
  }

  @latest = (@evidence, survey.odds)
}

// The bar fills by powers of ten, since each test divides the count.
pub view Possibilities() {
  live all = odds.all_dishes(play.game.end_count())
  live shown = if play.game.turns() == 0 { @all } else { @latest?.1.dishes else @all }

  <div class="possibilities" class.counting={@current_odds is none and play.game.turns() > 0}>
    <p>
      <strong>{@shown.with_commas()}</strong> if @shown == 1 {
        " dish is possible"
      } else {
        " dishes are possible"
      }
    </p>
    <div class="bar">
      <div style.width="{100.0 - 100.0 * F64(@shown).ln() / F64(@all).ln()}%"></div>
    </div>
  </div>
}

pub view Hint() {
  <h2>"The chef studies your tests"</h2>
  <p>
    if @current_odds is some(found) { <Prose text={words.hint(found)}/> } else { "One moment…" }
  </p>
}

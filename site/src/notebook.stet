// The list of tests so far, with the latest on top.
import icons { Icon }
import ./play
import ./remark
import ./rules/clue
import ./rules/game { Test }
import ./rules/pairing { Pairing }
import ./scrolling
import ./words

pub view Notebook() {
  live away_count = play.game.tests_put_away.size

  // The focus falls back to the notebook when the button that had it goes.
  <section
    class="notebook"
    style.--ring-width="{scrolling.ring_width}px"
    tabindex="-1"
    aria-label="Your tests"
  >
    <header>
      <h2>"Your tests"</h2>
      <span class="turns">
        {words.turns(play.game.turns())}
        if not play.game.wrong_names.is_empty() {
          ", with {play.game.wrong_names.size.with_noun("wrong naming", "wrong namings")}"
        }
      </span>
      if play.dish.portion.par is some(par) { <span class="par">"Par {par}"</span> }
    </header>
    if play.game.tests.is_empty() {
      <p class="blank">"Each answer from the fork will be written here."</p>
    }
    <ol>
      for position in play.game.listed() {
        <li class="test" id={scrolling.row_id(position)}>
          <Entry position={position} test={play.game.tests[position]}/>
          if not play.game.is_solved { <PutAway position={position}/> }
        </li>
      }
      for position in reverse 0..play.game.wrong_names.size {
        <WrongNaming guess={play.game.wrong_names[position]}/>
      }
    </ol>
    // This is below the list, so that no test moves from under the pointer when it appears.
    <footer>
      <span role="status">
        if @away_count > 0 { "{@away_count.with_noun("test is", "tests are")} put away." }
      </span>
      if @away_count > 0 {
        <button class="small" id="bring-back" on.click={play.bring_tests_back()}>
          "Bring back"
        </button>
      }
    </footer>
  </section>
}

view PutAway(position: Int) {
  <button
    class="ghost put-away"
    id="put-away-{position}"
    aria-label="Put away test {position + 1}"
    on.click={put_away_and_move_on(position)}
  >
    "Put away"
  </button>
}

// The focus goes to the test below, or else the one above, so that the keyboard keeps its place.
fn put_away_and_move_on(position: Int) {
  play.put_test_away(position)

  // A tab that had fallen behind has only caught up.
  if not play.game.tests_put_away.has(position) { return }
  listed = play.game.listed()
  below = listed.first_where(other => other < position)
  above = listed.last_where(other => other > position)
  Window.focus(if (below else above) is some(next) { "put-away-{next}" } else { "bring-back" })
}

view Entry(position: Int, test: Test) {
  found = clue.find(play.game.tests, position)
  made = found?.change.made()

  <button
    class="plain entry notebook-row"
    on.click={play.revisit(position)}
    class.evidence={remark.evidence == position}
    aria-current={play.board.partners == test.joins.partners}
  >
    <span class="margin">
      <span class="ordinal">"{position + 1}"</span>
      if test.is_free { <span class="free">"free"</span> }
    </span>
    <span class="pairs">
      for pair in test.joins.pairs() key pair.low {
        <span class.changed={made?.0 == pair or made?.1 == pair}>{words.pair(pair)}</span>
      }
    </span>
    <span class="outcome">
      <span class="count">{words.loops(test.loops)}</span>
      if found is some(it) { <small>{words.summarize(it)}</small> }
    </span>
  </button>
}

view WrongNaming(guess: Pairing) {
  <li class="miss notebook-row">
    <span class="margin"><Icon name={icons.utensils}/></span>
    <span class="pairs">
      for pair in guess.pairs() key pair.low { <span>{words.pair(pair)}</span> }
    </span>
    <span class="outcome"><small>"wrong naming"</small></span>
  </li>
}

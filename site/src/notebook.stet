// The list of tests so far, with the latest on top.
import icons { Icon }
import ./play
import ./rules/clue
import ./rules/game { Test }
import ./rules/pairing { Pairing }
import ./words

pub view Notebook() {
  <section class="notebook">
    <header>
      <h2>"Your tests"</h2>
      <span class="turns">
        {words.turns(play.game.turns())}
        if not play.game.wrong_names.is_empty() {
          ", with {play.game.wrong_names.size.with_noun("wrong naming", "wrong namings")}"
        }
      </span>
      if play.dish.portion.par is some(par) { <span class="par">"Par {par}"</span> }
    </header>
    if play.game.tests.is_empty() {
      <p class="blank">"Each answer from the fork will be written here."</p>
    }
    <ol>
      for position in reverse 0..play.game.tests.size {
        <li><Entry position={position} test={play.game.tests[position]}/></li>
      }
      for position in reverse 0..play.game.wrong_names.size {
        <WrongNaming guess={play.game.wrong_names[position]}/>
      }
    </ol>
  </section>
}

view Entry(position: Int, test: Test) {
  found = clue.find(play.game.tests, position)

  is_evidence = play.remark is :contradiction(_, cited, _) and cited == position

  <button
    class="plain entry"
    on.click={play.revisit(position)}
    class.evidence={is_evidence}
    aria-current={play.board.partners == test.joins.partners}
  >
    <span class="margin">
      <span class="ordinal">"{position + 1}"</span>
      if test.is_free { <span class="free">"free"</span> }
    </span>
    <span class="pairs">
      for pair in test.joins.pairs() key pair.low {
        <span class.changed={found?.made.0 == pair or found?.made.1 == pair}>
          {words.pair(pair)}
        </span>
      }
    </span>
    <span class="outcome">
      <span class="count">{words.loops(test.loops)}</span>
      if found is some(it) { <small>{words.summarize(it)}</small> }
    </span>
  </button>
}

view WrongNaming(guess: Pairing) {
  <li class="miss">
    <span class="margin"><Icon name={icons.utensils}/></span>
    <span class="pairs">
      for pair in guess.pairs() key pair.low { <span>{words.pair(pair)}</span> }
    </span>
    <span class="outcome"><small>"wrong naming"</small></span>
  </li>
}

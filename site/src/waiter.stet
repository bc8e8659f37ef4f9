// The waiter, who puts the remark about the latest move at the top of the pad.
import ./chef
import ./help
import ./meals
import ./play
import ./prose { Prose }
import ./remark
import ./rules/clue
import ./rules/loops { count_loops }
import ./rules/pairing { Pair, Pairing }
import ./rules/pencil { Mark }
import ./show
import ./words

pub view Remark() {
  <div class="remark" role="status">
    match remark.topic {
      :welcome => <Welcome/>
      :answer(_) if play.foretold is not none => <h2>"You can tell without the fork"</h2>
      :answer(test) => <Answer position={test}/>
      :contradiction(guess, test) => <Contradiction guess={guess} position={test}/>
      :wrong_but_possible => <WrongButPossible/>
      :pinned(join) => <Pinned join={join}/>
      :hint => <chef.Hint/>
      :solved => <Solved/>
    }
    if play.foretold is some(found) { <p class="forecast">{words.foretell(found)}</p> }
  </div>
}

view Welcome() {
  <h2>"Which ends share a noodle?"</h2>
  <p>
    if play.game.is_see_through {
      "This sauce is thin enough to see through. Join the ends in any pairs you like, and ask the "
      "fork. It will pull the loops apart, to show you what it counts."
    } else if play.board.loose_count() > 0 {
      "{play.game.noodle_count()} noodles hide under the sauce. Drag one numbered end to another, or press both, to pinch them together. "
      "When none is loose, the fork can count your loops. "
      <button class="link" on.click={help.open()}>"How does it work?"</button>
    } else {
      "Every end is joined, so ask the fork how many closed loops that makes. "
      "The right joins make {play.game.noodle_count()}, one for each noodle. When you think that you have them, name them."
    }
  </p>
}

view Answer(position: Int) {
  test = play.game.tests.get(position) else return

  <h2><strong>{words.loops(test.loops)}</strong> " in test {position + 1}"</h2>
  <p>
    if remark.asides.is_repeat { "You've asked this before, so it's free. " }
    if play.game.is_solved {
      "These are the loops that the fork counted, with the noodles in gold and your joins in white."
    } else if test.loops == play.game.noodle_count() {
      "Every noodle is a loop by itself. Name them!"
    } else if clue.find(play.game.tests, position) is some(found) {
      <Prose text={words.explain(found)}/>
    } else {
      "Drag an end to a new partner, which changes two joins, and ask again. You're after {play.game.noodle_count()}."
    }
    <WrongPencil marks={remark.asides.wrong_pencil}/>
    <PinsOut joins={remark.asides.unpinned}/>
  </p>
}

view WrongPencil(marks: List<Mark>) {
  if marks.is_empty() { return }

  " "<em class="aside"><Prose text={words.correct_pencil(marks)}/></em>
}

// Undo puts the pins back, and then there's nothing to say.
view PinsOut(joins: List<Pair>) {
  still_out = joins.filter(it => not play.board.pinned_joins().has(it))

  if still_out.is_empty() { return }

  " "<em class="aside"><Prose text={words.pins_out(still_out)}/></em>
}

const named_before = "You've named these before, so it's free. "

view Contradiction(guess: Pairing, position: Int) {
  test = play.game.tests.get(position) else return

  <h2><strong>"No."</strong> " Test {position + 1} rules that out"</h2>
  <p>
    if remark.asides.is_repeat { {named_before} }
    "If your pairs were the noodles, the joins in test {position + 1} would have made "
    "{words.loops(count_loops(guess, test.joins))}. The fork counted {test.loops}."
    if show.is_slate_out {
      " In the picture, your pairs are gold and those joins are white."
    }
    if remark.asides.was_put_away and play.game.is_listed(position) {
      " "<em class="aside">"That test was put away, and is back on the list."</em>
    }
  </p>
}

view WrongButPossible() {
  <h2><strong>"No."</strong> " But it could have been"</h2>
  <p>
    if remark.asides.is_repeat { {named_before} }
    if play.game.tests.is_empty() {
      "Those aren't the noodles. You have no tests to go on yet, so ask the fork."
    } else {
      "Those pairs fit every test so far, but they aren't the noodles. You need more tests."
    }
  </p>
}

view Pinned(join: Pair) {
  live is_still_pinned =
    play.board.pins.get(join.low) == true and play.board.partners[join.low] == join.high

  if @is_still_pinned {
    <h2>"{words.pair(join)} is pinned"</h2>
    <p>"To move those ends, first press {words.pair(join)} in your joins to take the pin out."</p>
  } else {
    <h2>"{words.pair(join)} is unpinned"</h2>
    <p>"Those ends can be moved again."</p>
  }
}

view Solved() {
  <h2><strong>"Bravo!"</strong> " Solved in {words.turns(play.game.turns())}"</h2>
  <p>
    "That took {words.effort(play.game, play.hint_count)}. "
    if play.dish.portion.par is some(par) { "{words.against_par(play.game.turns(), par)} " }
    match play.bar_to_best {
      some(:second_helping) => "You've had this dish before, so it can't set a best result. "
      some(:hint) => "This dish took a hint, so it can't set a best result. "
      some(:practice) | none => {}
    }
    if meals.best is some(best) { "Your best without hints is {words.turns(best)}. " }
    if not play.game.tests.is_empty() { "Press any test below to see the loops that it made." }
  </p>
}

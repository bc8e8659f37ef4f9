// What the pad says about the latest move.
import ./play
import ./rules/clue
import ./words

pub view Remark() {
  <div class="remark" role="status">
    match play.remark {
      :welcome => <Welcome/>
      :answer(test, is_repeat) => <Answer position={test} is_repeat={is_repeat}/>
    }
  </div>
}

view Welcome() {
  <h2>"Which ends share a noodle?"</h2>
  <p>
    if play.board.loose_count() > 0 {
      "{play.game.noodle_count()} noodles hide under the sauce. Drag one numbered end to another, or press both, to pinch them together. "
      "When none is loose, the fork can count your loops."
    } else {
      "Every end is joined, so ask the fork how many closed loops that makes. "
      "The right joins make {play.game.noodle_count()}, one for each noodle."
    }
  </p>
}

view Answer(position: Int, is_repeat: Bool) {
  test = play.game.tests.get(position) else return

  <h2><strong>{words.loops(test.loops)}</strong> " in test {position + 1}"</h2>
  <p>
    if is_repeat { "You've asked this before, so it's free. " }
    if test.loops == play.game.noodle_count() {
      "Every noodle is a loop by itself. Name them!"
    } else if clue.find(play.game.tests, position) is some(found) {
      {words.explain(found)}
    } else {
      "Drag an end to a new partner, which changes two joins, and ask again. You're after {play.game.noodle_count()}."
    }
  </p>
}

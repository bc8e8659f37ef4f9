// What the pad has to say about the latest move. It isn't saved, and waiter.stet says it.
import ./rules/game { Game }
import ./rules/pairing { Pair, Pairing }
import ./rules/pencil { Mark }

// Tests are named by their positions.
pub type Topic =
  | welcome
  | answer(test: Int)
  | contradiction(guess: Pairing, test: Int)
  | wrong_but_possible
  | pinned(join: Pair)
  | hint
  | solved

// What else happened in that move.
pub data Asides {
  is_repeat: Bool = false,
  was_put_away: Bool = false,
  wrong_pencil: List<Mark> = [],
  unpinned: List<Pair> = [],
}

pub var topic = Topic.welcome
pub var asides = Asides {}

// The test that's cited against a wrong naming.
pub live evidence: Int? = if @topic is :contradiction(_, test) { test } else { none }

pub fn say(about: Topic, adding: Asides = Asides {}) {
  @topic = about
  @asides = adding
}

// Says where a game stands, with no move to remark on.
pub fn sum_up(game: Game) {
  if game.is_solved {
    say(:solved)
  } else if game.tests.is_empty() {
    say(:welcome)
  } else {
    say(:answer(game.tests.size - 1))
  }
}

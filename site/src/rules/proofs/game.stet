// Claims that compare two games. These functions are only here to be proved, and package.stet lets
// nothing call them.
part of game

// Two games whose noodles are still hidden, and whose players have been told the same things.
spec fn look_alike(a: Game, b: Game) -> Bool {
  a.revealed() is none
    and b.revealed() is none
    and a.end_count() == b.end_count()
    and a.tests == b.tests
    and a.wrong_names == b.wrong_names
    and a.tests_put_away == b.tests_put_away
}

// The fork gives away its count, and nothing more.
pub fn answers_alike(edit a: Game, edit b: Game, joins: Pairing) -> Bool {
  require joins.size() == a.end_count() and joins.size() == b.end_count()
  spec is_same_count =
    trace_loops(old a.noodles, joins).size == trace_loops(old b.noodles, joins).size
  claim if look_alike(old a, old b) and is_same_count { result and look_alike(a, b) }

  a.ask(joins) == b.ask(joins)
}

// The answer to a wrong naming doesn't depend on what the noodles really are.
pub fn refuses_alike(edit a: Game, edit b: Game, guess: Pairing) -> Bool {
  require guess.size() == a.end_count() and guess.size() == b.end_count()
  spec is_wrong_of_both = guess != old a.noodles and guess != old b.noodles
  claim if look_alike(old a, old b) and is_wrong_of_both { result and look_alike(a, b) }

  a.name(guess) == b.name(guess)
}

pub type Move = ask(Pairing) | name(Pairing) | put_away(Int) | bring_back

// Whatever is played in between, bringing the tests back leaves just the game of a player who never
// put any away.
pub fn leaves_no_trace(start: Game, moves: [Move]) -> Bool {
  require start.tests_put_away.is_empty()
  claim result

  var tidied = copy start, untouched = copy start
  for move in moves {
    invariant untouched == Game { ..tidied, tests_put_away: Set() }

    match move {
      :ask(joins) if joins.size() == tidied.end_count() => {
        _ = tidied.ask(joins)
        _ = untouched.ask(joins)
      }
      :name(guess) if guess.size() == tidied.end_count() => {
        _ = tidied.name(guess)
        _ = untouched.name(guess)
      }
      :put_away(position) if tidied.is_listed(position) => tidied.put_away(position)
      :bring_back => tidied.bring_back()
      else => {}
    }
  }

  tidied.bring_back()
  tidied == untouched
}

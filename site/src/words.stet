// How things are put on the screen, where ends are numbered from 1.
import ./rules/clue { Clue, Way }
import ./rules/forecast { Forecast }
import ./rules/game { Game }
import ./rules/napkin { Reason }
import ./rules/odds { Odds }
import ./rules/pairing { Pair }
import ./rules/pencil { Mark }

pub fn pair(ends: Pair) -> Text { "{ends.low + 1}–{ends.high + 1}" }
pub fn loops(count: Int) -> Text { count.with_noun("loop", "loops") }
pub fn turns(count: Int) -> Text { count.with_noun("turn", "turns") }

pub fn effort(game: Game, hints: Int) -> Text {
  tests = game.tests.size.with_noun("test", "tests")
  free_count = game.tests.count(test => test.is_free)
  free = if free_count == 0 { "" } else { " ({free_count} free)" }
  misses = game.wrong_names.size.with_noun("wrong naming", "wrong namings")
  "{tests}{free}, {misses} and {hints.with_noun("hint", "hints")}"
}

pub fn against_par(taken: Int, par: Int) -> Text {
  if taken == par { return "You matched par." }
  "That's {(taken - par).abs()} {if taken < par { "under" } else { "over" }} par."
}

pub fn challenge(game: Game, hints: Int, is_second_helping: Bool) -> Text {
  if not game.is_solved {
    return "Can you work out these {game.noodle_count()} noodles?"
  }

  help = if hints == 0 { "" } else { ", with {hints.with_noun("hint", "hints")}" }
  again = if is_second_helping { ", on a second helping" } else { "" }
  "I named these {game.noodle_count()} noodles in {turns(game.turns())}{help}{again}. Can you beat that?"
}

fn both(way: Way) -> Text { "{pair(way.0)} and {pair(way.1)}" }

pub fn explain(clue: Clue) -> Text {
  (undone, made) = (both(clue.change.undone()), both(clue.change.made()))
  earlier = "test {clue.earlier + 1}"
  match clue.effect {
    :split => "A split! {undone} were on one loop in {earlier}. Now {made} are on different loops."
    :merged => "A merge. {undone} were on different loops in {earlier}. Now {made} are on one."
    :twisted => "Only a twist: {undone} were on one loop in {earlier}. Joining {both(clue.best_way)} would split it."
  }
}

pub fn summarize(clue: Clue) -> Text {
  effect = match clue.effect {
    :split => "split"
    :merged => "merge"
    :twisted => "twist"
  }

  "{effect} of test {clue.earlier + 1}"
}

pub fn foretell(found: Forecast) -> Text {
  "These joins will make {loops(found.loops)}. That follows from tests {found.earlier + 1} and {found.later + 1}, so asking is free."
}

pub fn standing(reason: Reason?) -> Str {
  found = reason else return "open"
  if found.is_sure() { "sure" } else { "ruled out" }
}

pub fn yes_or_no(is_yes: Bool) -> Str {
  if is_yes { "yes" } else { "no" }
}

pub fn correct_pencil(wrong: [Mark]) -> Text {
  "Your pencil was wrong about {list_pairs(wrong.map(mark => mark.pair))}."
}

pub fn pins_out(joins: [Pair]) -> Text {
  "The {if joins.size == 1 { "pin" } else { "pins" }} in {list_pairs(joins)} came out."
}

fn list_pairs(pairs: [Pair]) -> Text {
  var listed = pairs.sorted_by(it => (it.low, it.high)).map(pair)
  last = listed.pop() else return ""
  if listed.is_empty() { last } else { "{listed.join(", ")} and {last}" }
}

pub fn give_reason(settled: Pair, reason: Reason) -> Text {
  why = match reason {
    :one_loop(test) => "It was joined in test {test + 1}, which made just 1 loop. A noodle would have made a loop of its own."
    :every_loop(test) => "It was joined in test {test + 1}, which made a loop for every noodle."
    :lower_way(clue) => "Tests {clue.earlier + 1} and {clue.later + 1} show that joining {both(clue.best_way)} instead gains a loop. If it were a noodle, that would lose one."
    :last_at(end) => "Every other pair at end {end + 1} is ruled out."
    :taken_by(sure) => "It shares an end with {pair(sure)}, which is sure."
  }

  "{pair(settled)} is {standing(reason)}. {why}"
}

pub fn describe_rings(rings: [List<Int>]) -> Text {
  listed = rings.map(ends => ends.map(end => "{end + 1}").join(", "))
  "A slate with {loops(rings.size)}: {listed.join("; ")}"
}

pub fn hint(odds: Odds) -> Text {
  found = odds.hint()
  certain = found.certain.map(pair).join(", ")
  likeliest = found.likeliest else return "Only one dish fits: {certain}."
  share =
    "{odds.dishes_with(likeliest).with_commas()} of the {odds.dishes.with_commas()} possible dishes"
  if found.certain.is_empty() {
    "No noodle is certain yet. The best bet is {pair(likeliest)}, which is in {share}."
  } else {
    "You can be sure of {certain}. The next best bet is {pair(likeliest)}, which is in {share}."
  }
}

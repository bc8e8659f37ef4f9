// The napkin's chart of which pairs are ruled out and which are sure. It's given only the tests.
import ./clue { Clue }
import ./game { Test }
import ./pairing { Pair, Pairing }
import ./proofs/splitting { noodle_is_a_loop }
import ./proofs/three_ways { Ways, noodle_is_in_best_way, one_way_is_best, with_join }

part proofs/napkin

// Tests are named by their positions. A `lower_way` is a join of one of its clue's two lower ways.
pub type Reason =
  | one_loop(test: Int)
  | every_loop(test: Int)
  | lower_way(Clue)
  | last_at(end: Int)
  | taken_by(sure: Pair)

pub fn Reason.is_sure(self) -> Bool { self is :every_loop(_) | :last_at(_) }

data Note { pair: Pair, reason: Reason }

// A pair keeps the first reason that's found for it, which only rests on the notes before it. So
// reasons can't go round in a circle.
pub type Napkin { end_count: Int, tests: List<Test>, notes: List<Note> = [] }
  claim all_follow(@notes, @end_count, @tests)

pub fn Napkin.new(end_count: Int, tests: [Test]) -> Napkin {
  claim result.end_count == end_count and result.tests == tests

  var napkin = Napkin { end_count, tests }
  for later in 0..tests.size {
    napkin.read_one(later)
    for earlier in 0..later { napkin.read_two(earlier, later) }
  }

  loop {
    written = napkin.notes.size
    for end in 0..end_count { napkin.look_along(end) }
    if napkin.notes.size == written { return napkin }
  }
}

// The napkin never rules out a real noodle, or calls a false pair sure. That holds for every dish
// that fits the tests, so it gives away nothing that they don't.
pub proof fn tells_the_truth(tests: [Test], noodles: Pairing, pair: Pair) {
  require every test in tests { test.allows(noodles) }

  napkin = Napkin(noodles.size(), tests)
  claim if noodles.has(pair) { not napkin.rules_out(pair) } else { not napkin.is_sure(pair) }

  notes_are_true(napkin.notes, napkin.tests, noodles)
}

// This is none while the pair is open.
pub fn Napkin.reason(self, pair: Pair) -> Reason? {
  @notes.first_where(note => note.pair == pair)?.reason
}

pub fn Napkin.is_sure(self, pair: Pair) -> Bool { @reason(pair)?.is_sure() == true }
pub fn Napkin.rules_out(self, pair: Pair) -> Bool { @reason(pair)?.is_sure() == false }

fn Napkin.write(edit self, pair: Pair, reason: Reason) {
  proved require follows(pair, reason, @notes, @end_count, @tests)

  if @reason(pair) is none { @notes.push(Note { pair, reason }) }
}

// Rule 1.
fn Napkin.read_one(edit self, position: Int) {
  test = copy @tests[position]
  for pair in test.joins.pairs() {
    if 2 * test.loops == test.joins.size() {
      @write(pair, :every_loop(position))
    } else if test.loops == 1 {
      @write(pair, :one_loop(position))
    }
  }
}

// Rule 2.
fn Napkin.read_two(edit self, earlier: Int, later: Int) {
  proved require earlier < later

  found = clue.between(@tests, earlier, later) else return
  for pair in found.lower_joins() { @write(pair, :lower_way(found)) }
}

// Rule 3, at one end.
fn Napkin.look_along(edit self, end: Int) {
  proved require 0 <= end < @end_count

  left = @pairs_left_at(end)
  if left is [last] {
    @write(last, :last_at(end))
  } else if left.first_where(pair => @is_sure(pair)) is some(sure) {
    for pair in left {
      if pair != sure { @write(pair, :taken_by(sure)) }
    }
  }
}

fn Napkin.pairs_left_at(self, end: Int) -> List<Pair> {
  claim every pair in result {
    pair.low < pair.high and (pair.low == end or pair.high == end)
  }

  claim every other in 0..@end_count {
    other == end or @rules_out(Pair.of(end, other)) or result.has(Pair.of(end, other))
  }

  var left = List<Pair>()
  for other in 0..@end_count {
    if other != end and not @rules_out(Pair.of(end, other)) { left.push(Pair.of(end, other)) }
  }

  left
}

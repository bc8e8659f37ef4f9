// Each note follows from the tests and the notes above it, and so is true of any dish that fits the
// tests.
part of napkin

spec fn says(notes: [Note], pair: Pair, is_sure: Bool) -> Bool {
  any note in notes { note.pair == pair and note.reason.is_sure() == is_sure }
}

spec fn share_one_end(a: Pair, b: Pair) -> Bool {
  a.low < a.high
    and b.low < b.high
    and a != b
    and (a.low == b.low or a.low == b.high or a.high == b.low or a.high == b.high)
}

spec fn is_clue_of(tests: [Test], found: Clue) -> Bool {
  0 <= found.earlier < found.later < tests.size
    and clue.between(tests, found.earlier, found.later) == found
}

spec fn follows(pair: Pair, reason: Reason, above: [Note], end_count: Int, tests: [Test]) -> Bool {
  match reason {
    :one_loop(at) => tests.get(at) is some(test)
      and test.joins.has(pair)
      and test.loops == 1
      and test.joins.size() > 2
    :every_loop(at) =>
      tests.get(at) is some(test) and test.joins.has(pair) and 2 * test.loops == test.joins.size()
    :lower_way(found) => is_clue_of(tests, found) and found.lower_joins().has(pair)
    :last_at(end) => 0 <= end < end_count and every other in 0..end_count {
      other == end or Pair.of(end, other) == pair or says(above, Pair.of(end, other), false)
    }
    :taken_by(sure) => says(above, sure, true) and share_one_end(sure, pair)
  }
}

spec fn all_follow(notes: [Note], end_count: Int, tests: [Test]) -> Bool {
  last = notes.last() else return true
  above = notes[..notes.size - 1]
  all_follow(above, end_count, tests) and follows(last.pair, last.reason, above, end_count, tests)
}

// A way that joined a noodle would make more loops than the other two.
proof fn lower_joins_are_no_noodles(tests: [Test], found: Clue, noodles: Pairing) {
  require is_clue_of(tests, found)
  require tests[found.earlier].allows(noodles), tests[found.later].allows(noodles)
  claim every pair in found.lower_joins() { not noodles.has(pair) }

  (first, second, change) = (tests[found.earlier].joins, tests[found.later].joins, found.change)
  ways = Ways { first, second, third: with_join(first, change.a, change.d) }
  one_way_is_best(noodles, ways, change.a)
  noodle_is_in_best_way(noodles, ways, change.a)
  noodle_is_in_best_way(noodles, ways, change.b)
  noodle_is_in_best_way(noodles, ways, change.c)
}

proof fn note_is_true(note: Note, above: [Note], tests: [Test], noodles: Pairing) {
  require every test in tests { test.allows(noodles) }
  require every it in above { noodles.has(it.pair) == it.reason.is_sure() }
  require follows(note.pair, note.reason, above, noodles.size(), tests)
  claim noodles.has(note.pair) == note.reason.is_sure()

  if note.reason is :one_loop(at) and noodles.has(note.pair) {
    noodle_is_a_loop(noodles, tests[at].joins, note.pair.low, note.pair.high)
  } else if note.reason is :lower_way(found) {
    lower_joins_are_no_noodles(tests, found, noodles)
  } else if note.reason is :last_at(end) {
    prove noodles.has(Pair.of(end, noodles.partners[end]))
  }
}

proof fn notes_are_true(notes: [Note], tests: [Test], noodles: Pairing) {
  require every test in tests { test.allows(noodles) }
  require all_follow(notes, noodles.size(), tests)
  claim every note in notes { noodles.has(note.pair) == note.reason.is_sure() }

  if notes.last() is some(last) {
    notes_are_true(notes[..notes.size - 1], tests, noodles)
    note_is_true(last, notes[..notes.size - 1], tests, noodles)
  }
}

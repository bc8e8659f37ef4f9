import ./loops { count_loops }
import ./pairing { Pairing }
import ./samples { Step, all_pairings, all_pairs, paired, rejoined, shuffled, tests_of, wander }

fn touches(pair: Pair, end: Int) -> Bool { pair.low == end or pair.high == end }
fn clash(a: Pair, b: Pair) -> Bool { a != b and (touches(a, b.low) or touches(a, b.high)) }

data Model { out: Set<Pair> = Set(), sure: Set<Pair> = Set() }

// The three rules, done slowly. Where the napkin reasons about a third way, this asks the fork.
fn model_of(noodles: Pairing, tests: [Test]) -> Model {
  var model = Model {}
  for test in tests {
    for pair in test.joins.pairs() {
      if test.loops == 1 { model.out.add(pair) }
      if test.loops == noodles.size() / 2 { model.sure.add(pair) }
    }

    for other in tests {
      [a, b] = test.joins.pairs().filter(pair => not other.joins.has(pair)) else continue
      ways = [a.high, b.low, b.high].map(end => rejoined(test.joins, Pair.of(a.low, end)))
      for way in ways {
        if ways.any(it => count_loops(noodles, it) > count_loops(noodles, way)) {
          for end in [a.low, a.high, b.low, b.high] {
            model.out.add(Pair.of(end, way.partner(end)))
          }
        }
      }
    }
  }

  pairs = all_pairs(noodles.size())
  loop {
    before = model.out.size + model.sure.size
    for end in 0..noodles.size() {
      if pairs.filter(it => touches(it, end) and not model.out.has(it)) is [last] {
        model.sure.add(last)
      }
    }

    for sure in model.sure {
      for pair in pairs.filter(it => clash(it, sure)) { model.out.add(pair) }
    }

    if model.out.size + model.sure.size == before { return model }
  }
}

fn is_true_reason(note: Note, above: Napkin, tests: [Test], end_count: Int) -> Bool {
  pair = note.pair
  match note.reason {
    :one_loop(at) => tests[at].joins.has(pair) and tests[at].loops == 1
    :every_loop(at) => tests[at].joins.has(pair) and tests[at].loops == end_count / 2
    :lower_way(found) => {
      (a, b) = (tests[found.earlier], tests[found.later])
      is_in_best_way = if a.loops == b.loops {
        not a.joins.has(pair) and not b.joins.has(pair)
      } else {
        (if a.loops > b.loops { a } else { b }).joins.has(pair)
      }

      samples.ends_that_differ(a.joins, b.joins) == 4
        and [pair.low, pair.high].all(end => a.joins.partner(end) != b.joins.partner(end))
        and not is_in_best_way
    }
    :last_at(end) =>
      all_pairs(end_count).filter(it => touches(it, end) and not above.rules_out(it)) == [pair]
    :taken_by(sure) => above.is_sure(sure) and clash(sure, pair)
  }
}

fn check_napkin(noodles: Pairing, asked: [Pairing]) {
  tests = tests_of(noodles, asked)
  (napkin, model) = (Napkin(noodles.size(), tests), model_of(noodles, tests))
  for pair in all_pairs(noodles.size()) {
    expect napkin.rules_out(pair) == model.out.has(pair)
    expect napkin.is_sure(pair) == model.sure.has(pair)
    expect if noodles.has(pair) { not napkin.rules_out(pair) } else { not napkin.is_sure(pair) }
  }

  for at, note in napkin.notes {
    expect is_true_reason(
      note,
      Napkin { ..napkin, notes: napkin.notes[..at] },
      tests,
      noodles.size(),
    )
  }
}

test "the napkin keeps to its rules and to the truth, after any three tests of six ends" {
  set_time_limit(120s)
  all = all_pairings(3)
  first = each(all)
  for second in all {
    for third in all { check_napkin(paired("1-5 2-3 4-6"), [first, second, third]) }
  }
}

test "the napkin keeps to its rules and to the truth, in any game" (
  seed: Int,
  starts_close: Bool,
  steps: List<Step>,
) {
  set_time_limit(120s)
  noodles = shuffled(each(3, 5, 8), seed)
  start = if starts_close { noodles } else { shuffled(noodles.size() / 2, 0) }
  check_napkin(noodles, wander(start, steps)[1..])
}

// A random game of sixteen ends seldom gets as far as rule 3.
test "a player who keeps trying open pairs ends up sure of every noodle" {
  set_time_limit(120s)
  noodles = shuffled(8, each(1..6))
  var asked: List<Pairing> = [shuffled(8, 0)]
  for pair in all_pairs(16) {
    if Napkin(16, tests_of(noodles, asked)).reason(pair) is not none { continue }
    best = copy (asked.max_by(it => count_loops(noodles, it)) else panic("there's a first test"))
    asked.push(rejoined(best, pair))
    check_napkin(noodles, asked)
  }

  napkin = Napkin(16, tests_of(noodles, asked))
  expect noodles.pairs().all(pair => napkin.is_sure(pair))
}

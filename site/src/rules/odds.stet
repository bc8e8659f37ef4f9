// Counts the dishes that the fork's answers still allow. It's given only what the player knows.
import ./game { Test }
import ./pairing { Pair, Pairing, most_ends }

pub data Evidence { end_count: Int, tests: List<Test>, wrong_names: List<Pairing> }

// How many dishes are possible, and how many of those have each noodle.
pub type Odds {
  pub readonly dishes: Int = 0,
  with_noodle: List<i32> = List.filled(most_ends * most_ends, 0),
}

pub fn Odds.dishes_with(self, noodle: Pair) -> Int {
  @with_noodle[noodle.low * most_ends + noodle.high]
}

// The number of dishes before any test: 15 × 13 × … × 1 for sixteen ends.
pub fn all_dishes(end_count: Int) -> Int {
  var count = 1
  for choices in 1..end_count by 2 { count *= choices }
  count
}

// A search that lays noodles in an empty dish, in every way that there is. Two million dishes are
// too many for one frame, so it goes a share at a time.
pub type Survey {
  pub readonly odds: Odds = Odds {},
  end_count: Int,
  shares: List<(Pair, Pair)>,
  is_used: List<Bool>,
  chains: List<Chains>,
}

// One test's joins and the noodles that have been laid so far make some open chains. Only each
// chain's two free ends matter, and how many of the test's loops have yet to close.
type Chains { far_end: List<i32>, loops_left: i32 }

pub fn Survey.new(evidence: Evidence) -> Survey {
  require evidence.end_count >= 4

  var survey = Survey {
    end_count: evidence.end_count,
    shares: first_two_noodles(evidence.end_count),
    is_used: List.filled(evidence.end_count, false),
    chains: evidence.tests.map(test => Chains {
      far_end: test.joins.partners.map(end => i32(end)),
      loops_left: i32(test.loops),
    }),
  }

  // The search only knows the tests, so it will count these, though they've been ruled out.
  for guess in evidence.wrong_names {
    if evidence.tests.all(test => test.allows(guess)) { survey.odds.add(guess.pairs(), -1) }
  }

  survey
}

fn Odds.add(edit self, noodles: [Pair], dishes: Int) {
  @dishes += dishes
  for noodle in noodles {
    @with_noodle[noodle.low * most_ends + noodle.high] += i32(dishes)
  }
}

// The ways to lay a noodle from the first end, and then another from the first that's still free.
fn first_two_noodles(end_count: Int) -> List<(Pair, Pair)> {
  var found = List<(Pair, Pair)>()
  for first in 1..end_count {
    low = if first == 1 { 2 } else { 1 }
    for high in low + 1..end_count {
      if high != first {
        found.push((Pair { low: 0, high: first }, Pair { low, high }))
      }
    }
  }

  found
}

pub fn Survey.is_done(self) -> Bool { @shares.is_empty() }

pub fn Survey.search_a_share(edit self) {
  (first, second) = @shares.pop() else return
  noodles_left = @end_count / 2 - 2
  @lay(first.low, first.high)
  @lay(second.low, second.high)
  if @can_finish(noodles_left) {
    @odds.add([first, second], @count_from(second.low, noodles_left))
  }

  @lift(second.low, second.high)
  @lift(first.low, first.high)
}

// Counts the ways to lay the remaining noodles. No end before `from` is free.
fn Survey.count_from(edit self, from: Int, noodles_left: Int) -> Int {
  if noodles_left == 0 { return 1 }
  var low = from, total = 0
  while @is_used[low] { low += 1 }
  for high in low + 1..@end_count {
    if @is_used[high] { continue }
    @lay(low, high)
    if @can_finish(noodles_left - 1) {
      dishes = @count_from(low + 1, noodles_left - 1)
      @odds.with_noodle[low * most_ends + high] += i32(dishes)
      total += dishes
    }

    @lift(low, high)
  }

  total
}

// A noodle closes one loop at most, and the last one always closes one.
fn Survey.can_finish(self, noodles_left: Int) -> Bool {
  @chains.all(it => min(noodles_left, 1) <= it.loops_left <= noodles_left)
}

// A noodle either closes a chain into a loop, or makes one chain out of two.
fn Survey.lay(edit self, a: Int, b: Int) {
  (@is_used[a], @is_used[b]) = (true, true)
  for edit it in @chains {
    (past_a, past_b) = (it.far_end[a], it.far_end[b])
    if past_a == b {
      it.loops_left -= 1
    } else {
      (it.far_end[past_a], it.far_end[past_b]) = (past_b, past_a)
    }
  }
}

// Undoes the latest `lay`, which left the entries for its own two ends as they were.
fn Survey.lift(edit self, a: Int, b: Int) {
  (@is_used[a], @is_used[b]) = (false, false)
  for edit it in @chains {
    (past_a, past_b) = (it.far_end[a], it.far_end[b])
    if past_a == b {
      it.loops_left += 1
    } else {
      (it.far_end[past_a], it.far_end[past_b]) = (i32(a), i32(b))
    }
  }
}

// The noodles that every possible dish has, and the likeliest of the others, if any is left.
pub data Hint { certain: List<Pair>, likeliest: Pair? }

pub fn Odds.hint(self) -> Hint {
  var possible = List<Pair>()
  for low in 0..most_ends {
    for high in low + 1..most_ends {
      if @dishes_with(Pair { low, high }) > 0 { possible.push(Pair { low, high }) }
    }
  }

  Hint {
    certain: possible.filter(it => @dishes_with(it) == @dishes),
    likeliest: possible.filter(it => @dishes_with(it) < @dishes).min_by(it => -@dishes_with(it)),
  }
}

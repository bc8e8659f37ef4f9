import ./samples { all_pairings, paired, shuffled }

test "a noodle whose ends are joined is a loop by itself" {
  noodles = paired("1-4 2-6 3-5")
  expect trace_loops(noodles, noodles).map(it => it.ends) == [[0, 3], [1, 5], [2, 4]]
}

test "a loop goes along a noodle and across a join by turns" {
  loops = trace_loops(paired("1-4 2-6 3-5"), paired("1-2 3-4 5-6"))
  expect loops.map(it => it.ends) == [[0, 3, 2, 4, 5, 1]]
}

test "changing two joins can split a loop, merge two, or do neither" {
  noodles = paired("1-2 3-4")
  expect count_loops(noodles, paired("1-3 2-4")) == 1
  expect count_loops(noodles, paired("1-4 2-3")) == 1
  expect count_loops(noodles, paired("1-2 3-4")) == 2
}

// The numbers of pairings with 1, 2, 3… loops are the coefficients of x(x + 2)(x + 4)(x + 6)(x +
// 8).
test "the 945 ways to join ten ends have the counts that the formula gives" (seed: u8) {
  noodles = shuffled(5, seed)
  counts = all_pairings(5).map(joins => count_loops(noodles, joins))
  expect List.filled_by(5, i => counts.count(it => it == i + 1)) == [384, 400, 140, 20, 1]
}

// This spreads each end's lowest neighbor along the strands, without ever walking a loop.
fn count_by_spreading(noodles: Pairing, joins: Pairing) -> Int {
  var lowest = List.filled_by(noodles.size(), end => end)
  for _ in 0..noodles.size() {
    for end in 0..noodles.size() {
      lowest[end] = min(lowest[end], min(lowest[noodles.partner(end)], lowest[joins.partner(end)]))
    }
  }

  Set.of(lowest).size
}

test "the count is the number of connected pieces" (dish_seed: Int, join_seed: Int) {
  (noodles, joins) = (shuffled(8, dish_seed), shuffled(8, join_seed))
  expect count_loops(noodles, joins) == count_by_spreading(noodles, joins)
}

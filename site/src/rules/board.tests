import ./samples { paired }

fn board_of(joins: Str) -> Board {
  var board = Board(paired(joins).size())
  board.restore(paired(joins))
  board
}

test "a board has no pairing until every end is joined" {
  var board = Board(6)
  expect board.join(0, 3)
  expect board.pairing() is none and board.loose_count() == 4
  board.join_the_rest()
  expect board.pairing() == paired("1-4 2-3 5-6") and board.loose_count() == 0
}

test "joining two joined ends also joins the two that they leave" {
  var board = board_of("1-2 3-4 5-6")
  expect board.join(0, 4)
  expect board.pairing() == paired("1-5 2-6 3-4")
}

test "joining a joined end to a loose one leaves its partner loose" {
  var board = Board(4)
  expect board.join(0, 1) and board.join(2, 1)
  expect board.joins() == [Pair.of(1, 2)] and board.is_loose(0)
}

test "joining two ends again changes nothing" {
  var board = board_of("1-2 3-4")
  expect board.join(1, 0)
  expect board == board_of("1-2 3-4")
}

test "a pinned join can't be broken from either side, or loosened" {
  var board = board_of("1-2 3-4 5-6")
  board.toggle_pin(1)
  expect not board.join(0, 2) and not board.join(4, 1)
  board.loosen()
  expect board.joins() == [Pair.of(0, 1)]
  board.toggle_pin(0)
  expect board.join(0, 2)
}

test "going back to a test keeps just the pins that it agrees with" {
  var board = board_of("1-2 3-4 5-6")
  board.toggle_pin(0)
  board.toggle_pin(2)
  board.restore(paired("1-2 3-5 4-6"))
  expect board.pins == [true, true, false, false, false, false]
}

type End = Int where 0 <= it < 8

test "joining the rest leaves nothing loose, and keeps the joins there were" (
  moves: List<(End, End)>,
) {
  var board = Board(8)
  for (a, b) in moves {
    if a != b { _ = board.join(a, b) }
  }

  before = board.joins()
  board.join_the_rest()
  expect board.pairing() is some(joins) and before.all(pair => joins.has(pair))
}

// The state of play, and every move that changes it.
import ./rules/board { Board }

pub var board = Board(16)

pub fn join(a: Int, b: Int) { _ = @board.join(a, b) }
pub fn join_the_rest() { @board.join_the_rest() }
pub fn loosen() { @board.loosen() }

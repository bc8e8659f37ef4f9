// The earlier joins and pins that Undo goes back to. They aren't saved.
import extra/undo
import ./rules/board { Board }

var steps = undo.History<Board>.new()

pub live can_undo = @steps.can_undo()

// Makes a change that can be taken back.
pub fn record(edit board: Board, change: fn(edit Board)) { @steps.change(edit board, change) }

pub fn take_back(edit board: Board) { @steps.undo(edit board) }
pub fn clear() { @steps.clear() }

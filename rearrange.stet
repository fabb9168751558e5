// Makes room for a new item by moving as few others as it can.

import ./attempt { Arrangement, Attempts }
import ./board { Board, Newcomer }
import ./limits { Limits }
import ./shortcut { shortcut }
import ./steps { OutOfSteps }
import ./turns { try_in_turn }

// The new item must not fit as things stand.
pub fn rearrange(board: Board, new: Newcomer, limits: Limits) -> Arrangement? fails OutOfSteps {
  if limits.max_moves == 0 { return none }
  match take shortcut(board, new, limits) {
    :found(arrangement) => arrangement
    :no_way => none
    :unsure => {
      var attempts = Attempts(board, new, limits.max_steps)
      try_in_turn(edit attempts, limits.max_moves)
    }
  }
}

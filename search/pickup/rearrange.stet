// Makes room for a new item by moving as few others as it can.

import /board/board { Board, Newcomer }
import /limits { Limits }
import /search/shortcut/shortcut { Verdict, shortcut }
import /search/steps { OutOfSteps }
import ./attempt { Arrangement, Attempts }
import ./turns { try_in_turn }

// With fewer items than this to move, trying them all is quicker than surveying the bag.
const fewest_to_survey = 7

// The new item must not fit as things stand.
pub fn rearrange(board: Board, new: Newcomer, limits: Limits) -> Arrangement? fails OutOfSteps {
  if limits.max_moves == 0 { return none }
  has_few = board.placed.size - board.pinned_count < fewest_to_survey
  verdict: Verdict = if has_few { :unsure } else { shortcut(board, new, limits) }
  match take verdict {
    :found(arrangement) => arrangement
    :no_way => none
    :unsure => {
      var attempts = Attempts(board, new, limits.max_steps)
      try_in_turn(edit attempts, limits.max_moves)
    }
  }
}

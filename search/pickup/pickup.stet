// A pickup's search, which makes room by moving one item, or else two. It asks the shortcut first,
// and walks through every item and pair if that's unsure.

import ../../board/board { Board, Newcomer }
import ../../limits { Limits }
import ../arrangement { Arrangement }
import ../meter { OutOfSteps }
import ../shortcut/shortcut { Verdict, shortcut }
import ./attempt { Attempts }
import ./walk { walk_through }

// With fewer items than this to move, trying them all is quicker than surveying the bag.
const fewest_to_survey = 7

// The new item must not fit as things stand.
pub fn search_few_moves(board: Board, new: Newcomer, limits: Limits) -> Arrangement?
    fails OutOfSteps {
  if limits.max_moves == 0 { return none }
  has_few = board.placed.size - board.pinned_count < fewest_to_survey
  verdict: Verdict = if has_few { :unsure } else { shortcut(board, new, limits) }
  match take verdict {
    :found(arrangement) => arrangement
    :no_way => none
    :unsure => {
      var attempts = Attempts(board, new, limits.max_steps)
      walk_through(edit attempts, limits.max_moves)
    }
  }
}

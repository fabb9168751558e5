// Makes room for a new item by moving as few others as it can.

import ./attempt { Arrangement, Attempts }
import ./board { Board, Newcomer }
import ./limits { Limits, MoveCount }
import ./shortcut { shortcut }
import ./steps { OutOfSteps, pair_steps }

// The new item must not fit as things stand.
pub fn rearrange(board: Board, new: Newcomer, limits: Limits) -> Arrangement? fails OutOfSteps {
  if limits.max_moves == 0 { return none }
  match take shortcut(board, new, limits) {
    :found(arrangement) => arrangement
    :no_way => none
    :unsure => {
      var attempts = Attempts(board, new, limits.max_steps)
      try_in_turn(edit attempts, limits.max_moves)
    }
  }
}

// An item that may be moved. It's an opener if the new item would fit with just it gone.
data Candidate { index: Size, is_opener: Bool }

// Tries each item and then each pair, until an attempt works or the steps run out. This is what
// defines the answer, which the shortcut only foresees.
pub fn try_in_turn(edit attempts: Attempts, max_moves: MoveCount) -> Arrangement? fails OutOfSteps {
  (board, form) = (attempts.board, attempts.newcomer.form)
  var candidates = List<Candidate>()
  for index, placed in board.placed {
    if placed.is_pinned { continue }
    outcome = attempts.move_one(index)
    if outcome == :solved { return attempts.arrangement() }
    candidates.push(Candidate { index, is_opener: outcome != :first_has_no_spot })
  }

  if max_moves == 1 { return none }

  // The new item either lies on both of a pair, or on just one, which then lies on the other. Pairs
  // for which neither can happen are skipped.
  for i, a in candidates {
    attempts.spend(pair_steps * (candidates.size - i - 1))
    bounds = board.placed[a.index].bounds
    for b in candidates[i + 1..] {
      is_worth_trying =
        a.is_opener or b.is_opener or form.could_touch_both(bounds, board.placed[b.index].bounds)
      if is_worth_trying
          and attempts.move_two(a.index, a.is_opener, b.index, b.is_opener) == :solved {
        return attempts.arrangement()
      }
    }
  }

  none
}

// Makes room for a new item by moving as few others as it can. It tries each item in turn, and then
// each pair, until an attempt works or the steps run out.

import ./attempt { Arrangement, Attempts }
import ./board { Board, Newcomer }
import ./steps { OutOfSteps, pair_steps }

pub type MoveCount = Int where 0 <= it <= 2

pub data Limits {
  max_moves: MoveCount = 2,
  // A step is about a nanosecond's work, so the default is about a quarter of a frame at 60 Hz.
  max_steps: Size = 4_000_000,
}

// An item that may be moved.
data Candidate {
  index: Size,
  // Whether the new item would fit if just this one were gone.
  opens_a_spot: Bool,
}

// The new item must not fit as things stand.
pub fn rearrange(board: Board, new: Newcomer, limits: Limits) -> Arrangement? fails OutOfSteps {
  if limits.max_moves == 0 { return none }
  var attempts = Attempts(board, new, limits.max_steps), candidates = List<Candidate>()
  for index, placed in board.placed {
    if placed.is_pinned { continue }
    outcome = attempts.move_one(index)
    if outcome == :solved { return attempts.arrangement() }
    candidates.push(Candidate { index, opens_a_spot: outcome != :first_has_no_spot })
  }

  if limits.max_moves == 1 { return none }

  // The new item either lies on both of a pair, or on just one, which then lies on the other. Pairs
  // for which neither can happen are skipped.
  for i, a in candidates {
    attempts.spend(pair_steps * (candidates.size - i - 1))
    for b in candidates[i + 1..] {
      outcome = if a.opens_a_spot {
        attempts.move_two(a.index, b.index, true)
      } else if b.opens_a_spot {
        attempts.move_two(b.index, a.index, true)
      } else if new.form.could_touch_both(
        board.placed[a.index].bounds,
        board.placed[b.index].bounds,
      ) {
        attempts.move_two(a.index, b.index, false)
      } else {
        continue
      }

      if outcome == :solved { return attempts.arrangement() }
    }
  }

  none
}

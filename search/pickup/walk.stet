// The walk tries each item and then each pair, until an attempt works or the steps run out. This is
// what defines a pickup's answer.

import ../../limits { MoveCount }
import ../arrangement { Arrangement }
import ../meter { OutOfSteps }
import ../steps { pair_steps, start_steps }
import ./attempt { Attempts }

// An item that may be moved.
data Candidate {
  index: Size,
  // Whether the new item would fit with just this one gone.
  is_opener: Bool,
  // If it's an opener that has nowhere else to go by itself, this is what finding that out costs.
  stuck_steps: Size? = none,
}

pub fn walk_through(edit attempts: Attempts, max_moves: MoveCount) -> Arrangement?
    fails OutOfSteps {
  walk_with_hints(edit attempts, max_moves, _ => none, (_, _) => true)
}

// An attempt that's known to fail at its first listing is charged for without being made.
//
// `listing_for` may return what listing the new item's spots costs, for an item that isn't an
// opener. `may_cover` may return false if an opener has no corner on another item, with both
// lifted.
pub inline fn walk_with_hints(
  edit attempts: Attempts,
  max_moves: MoveCount,
  listing_for: fn(Size) -> Size?,
  may_cover: fn(Size, Size) -> Bool,
) -> Arrangement? fails OutOfSteps {
  (board, form) = (attempts.board, attempts.newcomer.form)
  start = start_steps(board.owners.size)
  var candidates = List<Candidate>()
  for index, placed in board.placed {
    if placed.is_pinned { continue }
    var candidate = Candidate { index, is_opener: false }
    if listing_for(index) is some(steps) {
      attempts.meter.spend(start + steps)
    } else {
      outcome = attempts.move_one(index)
      if outcome == :solved { return attempts.arrangement() }
      candidate.is_opener = outcome != :first_has_no_spot
      if candidate.is_opener { candidate.stuck_steps = attempts.steps_for_no_spots() }
    }

    candidates.push(candidate)
  }

  if max_moves == 1 { return none }

  // The new item either lies on both of a pair, or on just one, which then lies on the other. Pairs
  // for which neither can happen are skipped.
  for i, a in candidates {
    attempts.meter.spend(pair_steps * (candidates.size - i - 1))
    bounds = board.placed[a.index].bounds
    for b in candidates[i + 1..] {
      if a.is_opener or b.is_opener {
        (opener, other) = if a.is_opener { (a, b) } else { (b, a) }
        if opener.stuck_steps is some(steps) and not may_cover(opener.index, other.index) {
          attempts.meter.spend(start + steps)
          continue
        }
      } else if not form.could_touch_both(bounds, board.placed[b.index].bounds) {
        continue
      }

      if attempts.move_two(a.index, a.is_opener, b.index, b.is_opener) == :solved {
        return attempts.arrangement()
      }
    }
  }

  none
}

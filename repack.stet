// A repack's further search, which may move any number of unpinned items.
//
// Shoving finds most plans, and those with few moves. Backtracking is sure to end with an answer.
// They take turns until one has a plan, and then shoving looks for a better one for a while.

import ./attempt { Arrangement }
import ./backtrack { Backtracker, is_hopeless }
import ./board { Board, Newcomer }
import ./cargo { Cargo }
import ./form { Spot }
import ./needless { drop_needless_moves }
import ./shove { Shover }
import ./steps { Meter, OutOfSteps }

// The more moves a plan has, the longer it's worth looking for a better one.
const steps_per_move_to_improve = 60_000

// Some of an attempt's moves may turn out to be needless, so it may have this many too many.
const spare_moves = 1

// Returns none if there's no way at all.
pub fn search_further(board: Board, new: Newcomer, max_steps: Size) -> Arrangement?
    fails OutOfSteps {
  claim if succeeds and result is none { is_hopeless(Cargo { board, new }) }

  cargo = Cargo { board, new }
  var meter = Meter(max_steps), shover = Shover(cargo)
  spots = try find_any(cargo, edit shover, edit meter)
  var best = drop_needless_moves(cargo, spots, edit meter)
  improve(edit best, cargo, edit shover, edit meter) catch OutOfSteps(_) {}
  best
}

fn find_any(cargo: Cargo, edit shover: Shover, edit meter: Meter) -> List<Spot>? fails OutOfSteps {
  claim if succeeds and result is none { is_hopeless(cargo) }

  if shover.attempt(cargo.new_index(), edit meter) is some(spots) { return spots }

  var backtracker = Backtracker(cargo, edit meter), backtracked = 0
  loop {
    // Backtracking gets a third of the steps.
    if 3 * backtracked < meter.spent {
      before = meter.spent
      match take backtracker.advance(edit meter) {
        :found(spots) => return spots
        :no_way => return none
        :unfinished => backtracked += meter.spent - before
      }
    } else if shover.attempt(cargo.new_index(), edit meter) is some(spots) {
      return spots
    }
  }
}

fn improve(edit best: Arrangement, cargo: Cargo, edit shover: Shover, edit meter: Meter)
    fails OutOfSteps {
  start = meter.spent
  while meter.spent - start < steps_per_move_to_improve * best.moves.size {
    spots = shover.attempt(best.moves.size + spare_moves, edit meter) else continue
    found = drop_needless_moves(cargo, spots, edit meter)
    if found.moves.size < best.moves.size { best = found }
  }
}

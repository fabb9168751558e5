// A repack's further search, which may move any number of unpinned items.
//
// Shoving finds most plans, and those with few moves. The trio search finds one of three moves if
// there is one. The clash search tells when one item rules out any plan, and backtracking is sure
// to end with an answer. They alternate until one has a plan. Then shoving looks for a better one
// for a while, and the trio search goes on for as long as it could find one.

import /board/board { Board, Newcomer }
import /board/form { Spot }
import /search/arrangement
import /search/meter { Meter, OutOfSteps }
import /search/pickup/attempt
import ./backtrack { Backtracker, is_hopeless }
import ./cargo { Cargo }
import ./clash { ClashSearch }
import ./landings { trio_size }
import ./needless { drop_needless_moves }
import ./shove { Shover }
import ./trio { TrioSearch }

// The more moves a plan has, the longer it's worth looking for a better one.
const steps_per_move_to_improve = 60_000

// Some of an attempt's moves may turn out to be needless, so it may have this many too many.
const spare_moves = 1

// The clash search usually ends at once, and goes first for up to this many steps. Shoving can
// spend millions on one attempt in a large bag that has no way.
const clash_head_start = 250_000

// Returns none if there's no way at all.
pub fn search_further(board: Board, new: Newcomer, max_steps: Size) -> arrangement.Arrangement?
    fails OutOfSteps {
  claim if succeeds and result is none { is_hopeless(Cargo { board, new }) }

  cargo = Cargo { board, new }
  var meter = Meter(max_steps), shover = Shover(cargo), trio = TrioSearch(cargo)
  spots = try find_any(cargo, edit shover, edit trio, edit meter)
  var best = drop_needless_moves(cargo, spots, edit meter)
  improve(edit best, cargo, edit shover, edit trio, edit meter) catch OutOfSteps(_) {}
  best
}

fn find_any(
  cargo: Cargo,
  edit shover: Shover,
  edit trio: TrioSearch,
  edit meter: Meter,
) -> List<Spot>? fails OutOfSteps {
  claim if succeeds and result is none { is_hopeless(cargo) }

  var clashes = ClashSearch(cargo)
  while not clashes.has_ended() and meter.spent < clash_head_start {
    if clashes.advance(edit meter) { return none }
  }

  if shover.attempt(cargo.new_index(), edit meter) is some(spots) { return spots }

  var backtracker = Backtracker(cargo, edit meter), backtracked = 0
  loop {
    if is_due(trio, meter) {
      if trio.advance(edit meter) is some(spots) { return spots }
    } else if 3 * backtracked < meter.spent - trio.spent {
      // A third of the other steps go to the clash search until it ends, and then to backtracking.
      before = meter.spent
      if clashes.has_ended() {
        match backtracker.advance(edit meter) {
          :found => return backtracker.spots()
          :no_way => return none
          :unfinished => {}
        }
      } else if clashes.advance(edit meter) {
        return none
      }

      backtracked += meter.spent - before
    } else if shover.attempt(cargo.new_index(), edit meter) is some(spots) {
      return spots
    }
  }
}

fn improve(
  edit best: arrangement.Arrangement,
  cargo: Cargo,
  edit shover: Shover,
  edit trio: TrioSearch,
  edit meter: Meter,
) fails OutOfSteps {
  start = meter.spent - trio.spent
  loop {
    keeps_shoving = meter.spent - trio.spent - start < steps_per_move_to_improve * best.moves.size
    three_may_do = best.moves.size > trio_size and not trio.has_ended()
    spots = if three_may_do and (is_due(trio, meter) or not keeps_shoving) {
      trio.advance(edit meter)
    } else if keeps_shoving {
      shover.attempt(best.moves.size + spare_moves, edit meter)
    } else {
      return
    }

    found = drop_needless_moves(cargo, spots else continue, edit meter)
    if found.moves.size < best.moves.size { best = found }
  }
}

// The trio search gets half of the steps, until it ends.
fn is_due(trio: TrioSearch, meter: Meter) -> Bool {
  not trio.has_ended() and 2 * trio.spent < meter.spent
}

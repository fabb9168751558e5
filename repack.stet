// A repack's further search, which may move any number of unpinned items.

import ./attempt { Arrangement }
import ./backtrack { Backtracker }
import ./board { Board, Newcomer }
import ./cargo { Cargo }
import ./steps { Meter, OutOfSteps }

// Returns none if there's no way at all.
pub fn search_further(board: Board, new: Newcomer, max_steps: Size) -> Arrangement?
    fails OutOfSteps {
  cargo = Cargo { board, new }
  var meter = Meter(max_steps)
  var backtracker = Backtracker(cargo, edit meter)
  loop {
    match backtracker.advance(edit meter) {
      :found(spots) => return cargo.arrangement(spots)
      :no_way => return none
      :unfinished => {}
    }
  }
}

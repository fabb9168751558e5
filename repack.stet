// A repack's further search, which may move any number of unpinned items.

import ./attempt { Arrangement }
import ./backtrack { Backtracker }
import ./board { Board, Newcomer }
import ./cargo { Cargo }
import ./needless { drop_needless_moves }
import ./steps { Meter, OutOfSteps }

// Returns none if there's no way at all.
pub fn search_further(board: Board, new: Newcomer, max_steps: Size) -> Arrangement?
    fails OutOfSteps {
  cargo = Cargo { board, new }
  var meter = Meter(max_steps)
  var backtracker = Backtracker(cargo, edit meter)
  loop {
    match take backtracker.advance(edit meter) {
      :found(found) => {
        var spots = found
        drop_needless_moves(cargo, edit spots, edit meter)
        return cargo.arrangement(spots)
      }
      :no_way => return none
      :unfinished => {}
    }
  }
}

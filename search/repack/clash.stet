// Looks for an unpinned item that can't be in the bag with the new one, even if all the others are
// taken out. Backtracking through every item would find that again for each layout of the rest.

import ../meter { Meter, OutOfSteps }
import ../steps { clash_item_steps }
import ./backtrack { Backtracker, is_hopeless }
import ./cargo { Cargo }

pub type ClashSearch {
  pub readonly cargo: Cargo,
  // The index of the next item to look at.
  next: Size = 0,
  // One item stands for all those with its form and zone.
  seen: Set<(Size, Size)> = Set(),
  // This is for the item that's being tried.
  pair: Backtracker? = none,
}
  claim if @pair is some(pair) { pair.cargo == @cargo }

pub fn ClashSearch.new(take cargo: Cargo) -> ClashSearch {
  claim result.cargo == old cargo

  ClashSearch { cargo }
}

pub fn ClashSearch.has_ended(self) -> Bool { @pair is none and @next >= @cargo.new_index() }

// Goes a little further, and returns whether it has found such an item.
pub fn ClashSearch.advance(edit self, edit meter: Meter) -> Bool fails OutOfSteps {
  require not @has_ended()
  claim @cargo == old @cargo
  claim if succeeds and result { is_hopeless(@cargo) }

  if edit @pair is some(pair) {
    progress = pair.advance(edit meter)
    if progress == :found { @pair = none }
    return progress == :no_way
  }

  meter.spend(clash_item_steps)
  (index, placed) = (@next, @cargo.board.placed[@next])
  @next += 1
  if not placed.is_pinned and @seen.add((placed.form, placed.zone)) {
    @pair = Backtracker.of_pair(@cargo, index, edit meter)
  }

  false
}

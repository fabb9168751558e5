// Tries every way of laying out the unpinned items and the new one, and so can tell that there's
// none. It empties the bag, lays each item in the first spot that's left, and goes back to the one
// before when there isn't any. It takes no notice of where they lay.

part proofs/backtrack

import ../../board/board { end_of_block }
import ../../board/form { Spot }
import ../../board/mask { Mask, has_cell }
import ../../proofs/numbered { apart_by_number, covers }
import ../../proofs/reasons { stands_for }
import ../../rules { Entry, Item, are_apart, could_repack, is_clear, is_packed, is_repacking }
import ../meter { Meter, OutOfSteps }
import ../steps { clash_start_steps, next_fit_steps, sort_items_steps }
import ./cargo { Cargo }

pub type Progress = found | no_way | unfinished

pub type Backtracker {
  pub readonly cargo: Cargo,
  // The indexes of the items, in the order that they're laid.
  order: List<Size>,
  // The spots of those that have been laid.
  path: List<Spot> = [],
  // The next item has tried its stamps before this one, and this one at the cells before `at`.
  stamp: Size = 0,
  at: Size = 0,
  room: Mask,
}
  claim is_an_order(@order, @cargo) and @path.size <= @order.size
  claim lacks_only_the_laid(@room, @cargo, @order, @path)
  // It has passed over no layout.
  claim every depth, spot in @path {
    none_before(@cargo, @order, @path[..depth], spot.stamp, spot.at)
  }
  claim none_before(@cargo, @order, @path, @stamp, @at)

// No way of laying out the unpinned items makes room for the item that the newcomer stands for.
pub spec fn is_hopeless(cargo: Cargo) -> Bool {
  opaque

  every item: Item {
    if is_for(cargo, item) {
      not could_repack(cargo.board.layout, cargo.board.entries, item, :pins_stay)
    }
  }
}

pub spec fn is_for(cargo: Cargo, item: Item) -> Bool {
  cargo.board.is_at_rest()
    and cargo.new.form.is_for(cargo.board.width, cargo.board.height)
    and stands_for(cargo.new, item, cargo.board)
}

pub fn Backtracker.new(take cargo: Cargo, edit meter: Meter) -> Backtracker fails OutOfSteps {
  claim if succeeds { result.cargo == old cargo }

  meter.spend(sort_items_steps(cargo.board.placed.size))
  order = awkward_first(cargo)
  Backtracker { order, room: cargo.board.loose, cargo }
}

// This leaves out all but one item and the new one. If those two have no layout, nor do they all.
pub fn Backtracker.of_pair(take cargo: Cargo, index: Size, edit meter: Meter) -> Backtracker
    fails OutOfSteps {
  proved require index < cargo.new_index() and cargo.is_movable(index)
  claim if succeeds { result.cargo == old cargo }

  meter.spend(clash_start_steps(cargo.board.owners.size))
  new = cargo.new_index()
  is_larger = cargo.form(index).shape.area > cargo.form(new).shape.area
  order: List<Size> = if is_larger { [index, new] } else { [new, index] }
  Backtracker { order, room: cargo.board.loose, cargo }
}

// Starting with the items that have few spots finds a dead end soonest. Twins end up side by side.
fn awkward_first(cargo: Cargo) -> List<Size> {
  claim is_an_order(result, cargo)

  var order = List<Size>()
  for index in 0..cargo.new_index() + 1 {
    invariant every each in order { each < index and cargo.is_movable(each) }
    invariant index <= cargo.new_index() or order.size > 0

    if cargo.is_movable(index) { order.push(index) }
  }

  order.sort_by(index => {
    form = cargo.form(index)
    (-form.shape.area, form.stamps().size, cargo.zone(index), form.shape.fingerprint())
  })

  order
}

// Looks for the next spot in one block of cells, after taking back any items that have none left.
pub fn Backtracker.advance(edit self, edit meter: Meter) -> Progress fails OutOfSteps {
  claim @cargo == old @cargo
  claim if succeeds and result is :no_way { is_hopeless(@cargo) }

  // Moving on to another stamp or item costs no steps, so it needn't wait for another call.
  loop {
    index = @order.get(@path.size) else return :found
    (board, form) = (@cargo.board, @cargo.form(index))
    if @stamp >= form.stamps().size {
      proof runs_out_of_stamps(@cargo, @order, @path, @stamp, @at)
      if @path.is_empty() {
        proof rules_out_repacking(@cargo, @order)
        return :no_way
      }

      @take_back()
      continue
    }

    if @at > board.owners.size - form.stamps()[@stamp].span {
      proof runs_out_of_cells(@cargo, @order, @path, @stamp, @at)
      (@stamp, @at) = (@stamp + 1, 0)
      continue
    }

    from = Spot { stamp: @stamp, at: @at }
    (found, corners) = board.next_fit(form, from, @room, @cargo.allowed(index))
    meter.spend(next_fit_steps(form.cells(@stamp).size, form.shape.area, corners))
    proof skips_no_layout(@cargo, @order, @path, @room, from, found else end_of_block(@at))
    if found is some(at) { @lay(Spot { ..from, at }) } else { @at = end_of_block(@at) }
    return :unfinished
  }
}

fn Backtracker.lay(edit self, spot: Spot) {
  proved require @path.size < @order.size
    and none_before(@cargo, @order, @path, spot.stamp, spot.at)
  claim @cargo == old @cargo

  index = @order[@path.size]
  proof starts_at_its_twin(@cargo, @order, @path, spot)
  @room.remove_stamp(@cargo.form(index).cells(spot.stamp), spot.at)
  @path.push(spot)

  // An item like this one needn't try the earlier spots, since this one has tried them.
  is_repeated = @order.get(@path.size) is some(next) and @cargo.are_alike(index, next)
  (@stamp, @at) = if is_repeated { (spot.stamp, spot.at) } else { (0, 0) }
}

fn Backtracker.take_back(edit self) {
  proved require 0 < @path.size < @order.size and none_after(@cargo, @order, @path)
  claim @cargo == old @cargo

  spot = @path.remove(@path.size - 1)
  proof passes_a_spot(@cargo, @order, @path, spot)
  @room.add_stamp(@cargo.form(@order[@path.size]).cells(spot.stamp), spot.at)
  (@stamp, @at) = (spot.stamp, spot.at + 1)
}

// It's only valid once a layout has been found.
pub fn Backtracker.spots(self) -> List<Spot> {
  var spots = @cargo.homes()
  for depth, spot in @path { spots[@order[depth]] = spot }
  spots
}

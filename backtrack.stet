// Tries every way of laying out the unpinned items and the new one, and so can tell that there's
// none. It empties the bag, lays each item in the first spot that's left, and goes back to the one
// before when there isn't any. It takes no notice of where they lay.

import ./board { end_of_block }
import ./cargo { Cargo }
import ./form { Spot }
import ./mask { Mask }
import ./steps { Meter, OutOfSteps }

pub type Progress = found(List<Spot>) | no_way | unfinished

pub type Backtracker {
  cargo: Cargo,
  // The indexes of the items, in the order that they're laid.
  order: List<Size>,
  // The spots of those that have been laid.
  path: List<Spot> = [],
  // The next item has tried its stamps before this one, and this one at the cells before `at`.
  stamp: Size = 0,
  at: Size = 0,
  room: Mask,
}

const sort_steps_per_item = 150

pub fn Backtracker.new(take cargo: Cargo, edit meter: Meter) -> Backtracker fails OutOfSteps {
  meter.spend(sort_steps_per_item * (cargo.new_index() + 1))
  order = awkward_first(cargo)
  Backtracker { order, room: cargo.board.loose, cargo }
}

// Starting with the items that have few spots finds a dead end soonest. Twins end up side by side.
fn awkward_first(cargo: Cargo) -> List<Size> {
  var order = List<Size>()
  for index in 0..=cargo.new_index() {
    if cargo.is_movable(index) { order.push(index) }
  }

  order.sort_by(index => {
    form = cargo.form(index)
    (-form.shape.area, form.stamps().size, cargo.zone(index), form.shape.fingerprint())
  })

  order
}

// Looks for the next item's next spot in one block of cells, or else takes back the last item.
pub fn Backtracker.advance(edit self, edit meter: Meter) -> Progress fails OutOfSteps {
  index = @order.get(@path.size) else return :found(@spots())
  (board, form) = (@cargo.board, @cargo.form(index))
  if @stamp >= form.stamps().size {
    if @path.is_empty() { return :no_way }
    @take_back()
    return :unfinished
  }

  if @at > board.owners.size - form.stamps()[@stamp].span {
    (@stamp, @at) = (@stamp + 1, 0)
    return :unfinished
  }

  from = Spot { stamp: @stamp, at: @at }
  (found, corners) = board.next_fit(form, from, @room, @cargo.allowed(index))
  meter.spend(30 + 6 * form.cells(@stamp).size + form.shape.area + 3 * corners)
  if found is some(at) { @lay(Spot { ..from, at }) } else { @at = end_of_block(@at) }
  :unfinished
}

fn Backtracker.lay(edit self, spot: Spot) {
  index = @order[@path.size]
  @room.remove_stamp(@cargo.form(index).cells(spot.stamp), spot.at)
  @path.push(spot)

  // An item like this one needn't try the earlier spots, since this one has tried them.
  is_repeated = @order.get(@path.size) is some(next) and @cargo.are_alike(index, next)
  (@stamp, @at) = if is_repeated { (spot.stamp, spot.at) } else { (0, 0) }
}

fn Backtracker.take_back(edit self) {
  spot = @path.remove(@path.size - 1)
  @room.add_stamp(@cargo.form(@order[@path.size]).cells(spot.stamp), spot.at)
  (@stamp, @at) = (spot.stamp, spot.at + 1)
}

fn Backtracker.spots(self) -> List<Spot> {
  var spots = @cargo.homes()
  for depth, spot in @path { spots[@order[depth]] = spot }
  spots
}

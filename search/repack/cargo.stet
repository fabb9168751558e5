// All that a repack has to find room for: the board's items by their indexes, and then the new one.

import ../../board/board { Board, Newcomer }
import ../../board/form { Form, Spot }
import ../../board/mask { Mask }
import ../arrangement { Arrangement }
import ../meter { Meter, OutOfSteps }
import ../steps { corner_steps, first_spot_steps }

pub data Cargo { board: read Board, new: Newcomer }

pub fn Cargo.new_index(self) -> Size { @board.placed.size }

pub fn Cargo.form(self, index: Size) -> read Form {
  require index <= @new_index()

  if index == @new_index() { @new.form } else { @board.forms[@board.placed[index].form] }
}

pub fn Cargo.zone(self, index: Size) -> Size {
  require index <= @new_index()

  if index == @new_index() { @new.zone } else { @board.placed[index].zone }
}

pub fn Cargo.allowed(self, index: Size) -> read Mask {
  require index <= @new_index() and @zone(index) < @board.zones.size

  @board.zones[@zone(index)].allowed
}

pub fn Cargo.is_movable(self, index: Size) -> Bool {
  require index <= @new_index()

  index == @new_index() or not @board.placed[index].is_pinned
}

// Whether a spot isn't where the item lies now.
pub fn Cargo.is_away(self, index: Size, spot: Spot) -> Bool {
  index == @new_index() or spot != @board.placed[index].spot
}

// Whether two items could trade spots. Twins always can.
pub fn Cargo.are_alike(self, a: Size, b: Size) -> Bool {
  @zone(a) == @zone(b) and @form(a).is_like(@form(b))
}

pub fn Cargo.first_spot(self, index: Size, room: Mask, allowed: Mask, edit meter: Meter) -> Spot?
    fails OutOfSteps {
  (board, form) = (@board, @form(index))
  meter.spend(first_spot_steps(form.fit_steps))
  var found: Spot? = none
  corners = board.each_fit(form, room, allowed, [board.whole()], spot => {
    found = spot
    false
  })

  meter.spend(corner_steps * corners)
  found
}

// Returns a spot for each item, which is where it lies now. The new item's means nothing.
pub fn Cargo.homes(self) -> List<Spot> {
  var spots = @board.placed.map(placed => placed.spot)
  spots.push(Spot { stamp: 0, at: 0 })
  spots
}

pub fn Cargo.arrangement(self, spots: [Spot]) -> Arrangement {
  var moves = List<(Size, Spot)>()
  for index, placed in @board.placed {
    if spots[index] != placed.spot { moves.push((index, spots[index])) }
  }

  Arrangement { spot: spots[@new_index()], moves }
}

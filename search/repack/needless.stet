// Takes the needless moves out of a repack's plan, and checks that none is left.

import ../../board/board { Board }
import ../../board/form { Spot }
import ../../board/mask { cells_in }
import ../../rules { Entry, Item, Place, are_on_same_cells, lies_on, replaces_a_twin }
import ../arrangement { Arrangement }
import ../meter { Meter, OutOfSteps }
import ../steps { find_twin_steps, needless_start_steps, put_back_steps }
import ./cargo { Cargo }

// `spots` has to be a legal layout.
pub fn drop_needless_moves(cargo: Cargo, take spots: List<Spot>, edit meter: Meter) -> Arrangement
    fails OutOfSteps {
  meter.spend(needless_start_steps(cargo.board.placed.size, cargo.board.owners.size))
  leave_twins_at_home(cargo, edit spots, edit meter)
  put_back(cargo, edit spots, edit meter)
  cargo.arrangement(spots)
}

// An item that takes a twin's spot can go where the twin was going instead.
fn leave_twins_at_home(cargo: Cargo, edit spots: [Spot], edit meter: Meter) fails OutOfSteps {
  for index in 0..spots.size {
    while cargo.is_away(index, spots[index]) {
      meter.spend(find_twin_steps(cargo.form(index).cells(spots[index].stamp).size))
      spots.swap(index, twin_at(cargo, index, spots[index]) else break)
    }
  }
}

// Returns the item that lies in just this spot now, if it's like the given one.
fn twin_at(cargo: Cargo, index: Size, spot: Spot) -> Size? {
  board = cargo.board
  first = cells_in(cargo.form(index).cells(spot.stamp)).first() else panic("a stamp has a cell")
  other = try board.item_at((spot.at + first) % board.width, (spot.at + first) / board.width)
  if board.placed[other].spot == spot and cargo.are_alike(index, other) { other } else { none }
}

// Putting one item back may clear the home of another, so this goes on until none can go back.
fn put_back(cargo: Cargo, edit spots: [Spot], edit meter: Meter) fails OutOfSteps {
  Arrangement { spot: new_spot, moves } = cargo.arrangement(spots)
  var room = copy cargo.board.free, away = moves.map(move => move.0)
  for index in away { cargo.board.add_cells_to(edit room, index) }
  room.remove_stamp(cargo.new.form.cells(new_spot.stamp), new_spot.at)
  for (index, spot) in moves {
    room.remove_stamp(cargo.form(index).cells(spot.stamp), spot.at)
  }

  loop {
    for index in away {
      (form, home) = (cargo.form(index), cargo.board.placed[index].spot)
      meter.spend(put_back_steps(form.try_steps))
      room.add_stamp(form.cells(spots[index].stamp), spots[index].at)
      if room.has_stamp(form.cells(home.stamp), home.at) { spots[index] = home }
      room.remove_stamp(form.cells(spots[index].stamp), spots[index].at)
    }

    count = away.size
    away.retain(index => cargo.is_away(index, spots[index]))
    if away.size == count { return }
  }
}

// Whether an item in this place would be wholly on a twin, and so on just the twin's cells.
pub fn is_on_a_twin(board: Board, entries: [Entry], item: Item, place: Place) -> Bool {
  proved require entries == board.entries and board.is_at_rest()
  claim if replaces_a_twin(item, place, entries) { result }

  width = item.shape.turned_width(place.rotation)
  var under: Size? = none
  for cell in item.shape.cells(place.rotation, width) {
    invariant every n: Int {
      if _rest.is_left(n) { item.shape.stamps(place.rotation, width, n) }
    }

    invariant if under is some(earlier) {
      earlier < entries.size and every i, other in entries {
        if are_on_same_cells(item.shape, place, other.item.shape, other.place) { i == earlier }
      }
    }

    prove lies_on(item.shape, place, place.x + cell % width, place.y + cell / width)
    index = board.item_at(place.x + cell % width, place.y + cell / width) else return false
    if under is some(earlier) and earlier != index { return false }
    under = index
  }

  other = entries[under else panic("a shape has a cell")].item
  other.shape == item.shape and other.kind == item.kind and other.can_rotate == item.can_rotate
}

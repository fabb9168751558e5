// Remembers a pickup, and says whether it can be undone after what the player has done since.

import ./board { Board }
import ./rules { Entry, Item, Place }

// If several reasons hold, the first of them is given.
pub type UndoRefusal =
  | nothing_to_undo
  // The item that came in has been taken out by hand. This has its id.
  | item_gone(Int)
  // This item would have to come out or go back.
  | item_pinned(Int)
  // This item would stay, and lies where another has to go back.
  | place_taken_by(Int)

UndoRefusal is Shown {
  fn text(self) -> Text {
    match self {
      :nothing_to_undo => "there's nothing to undo"
      :item_gone(id) => "item {id} is no longer in the bag"
      :item_pinned(id) => "item {id} is pinned"
      :place_taken_by(id) => "item {id} lies where another has to go back"
    }
  }
}

// Once an item has left the bag, its id may be given to another. So whole items are compared.
pub data Pickup {
  // This is the id of the item that came in.
  id: Int,
  // That item is only copied here if it's removed, since a copy would slow every pickup.
  removed: Item? = none,
  // The entries that were moved for it, by id and as they were.
  moved: Map<Int, Entry>,
}

// This is for before the moves are made. `lifted` has the indexes of the entries that will move.
pub inline fn remember(edit last: Pickup?, item: Item, entries: [Entry], lifted: [Size]) {
  // Most pickups move nothing, and then the record of the one before can usually be kept.
  if lifted.is_empty() and edit last is some(pickup) and pickup.is_bare() {
    pickup.id = item.id
  } else {
    moved = Map.of(lifted, index => (entries[index].item.id, entries[index]))
    last = Pickup { id: item.id, moved }
  }
}

fn Pickup.is_bare(self) -> Bool { @removed is none and @moved.is_empty() }

pub fn Pickup.note_removal(edit self, item: Item) {
  if item.id == @id and @removed is none { @removed = item }
}

fn Pickup.brought_in(self, item: Item) -> Bool {
  if @removed is some(removed) { item == removed } else { item.id == @id }
}

// Where an item lies after the undo.
pub fn Pickup.home_of(self, entry: Entry) -> Place {
  if @moved.get(entry.item.id) is some(was) and was.item == entry.item {
    was.place
  } else {
    entry.place
  }
}

// Returns the index of the item that comes out, if nothing stops the undo.
pub fn Pickup.check_undo(self, board: Board, entries: [Entry]) -> Size fails UndoRefusal {
  leaving = entries.find_last_where(entry => @brought_in(entry.item)) else fail :item_gone(@id)
  if entries[leaving].is_pinned { fail :item_pinned(@id) }

  is_away = entries.map(entry => @home_of(entry) != entry.place)
  for i, entry in entries {
    if is_away[i] and entry.is_pinned { fail :item_pinned(entry.item.id) }
  }

  stays = List.filled_by(entries.size, i => i != leaving and not is_away[i])
  for i, entry in entries {
    if is_away[i] and staying_under(board, stays, entry.item, @home_of(entry)) is some(other) {
      fail :place_taken_by(entries[other].item.id)
    }
  }

  leaving
}

// Returns the earliest of the items that stay, and that one in this place would lie on.
fn staying_under(board: Board, stays: [Bool], item: Item, place: Place) -> Size? {
  width = item.shape.turned_width(place.rotation)
  var earliest: Size? = none
  for cell in item.shape.cells(place.rotation, width) {
    index = board.item_at(place.x + cell % width, place.y + cell / width) else continue
    if stays[index] { earliest = min(index, earliest else index) }
  }

  earliest
}

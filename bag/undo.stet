// Remembers a pickup, and says whether it can be undone after what the player has done since.

import ../board/board { Board }
import ../rules { Entry, Item, Move, Place, Undo, are_apart, follows, name_distinct_items }

// If several reasons hold, the first of them is given.
pub type UndoRefusal =
  | nothing_to_undo
  // The item that came in has been taken out by hand. This has its id.
  | item_gone(Int)
  // This item would have to come out or go back.
  | item_pinned(Int)
  // This item would stay, and lies where another has to go back.
  | place_taken_by(Int)

UndoRefusal is Shown {
  fn text(self) -> Text {
    match self {
      :nothing_to_undo => "there's nothing to undo"
      :item_gone(id) => "item {id} is no longer in the bag"
      :item_pinned(id) => "item {id} is pinned"
      :place_taken_by(id) => "item {id} lies where another has to go back"
    }
  }
}

// Once an item has left the bag, its id may be given to another. So whole items are compared.
pub data Pickup {
  // This is the id of the item that came in.
  id: Int,
  // That item is only copied here if it's removed, since a copy would slow every pickup.
  removed: Item? = none,
  // The entries that were moved for it, by id and as they were.
  moved: Map<Int, Entry>,
  // The claims know the item that came in all along.
  item: ProofOnly<Item>,
}

// The id and the copy are enough to tell the item that came in from any other.
pub spec fn Pickup.knows_its_item(self, entries: [Entry]) -> Bool {
  @id == @item.id
    and if @removed is some(removed) {
      removed == @item
    } else {
      any entry in entries { entry.item == @item }
    }
}

// It has the item, and just the entries that the moves name, as they were before.
pub spec fn Pickup.is_of(self, item: Item, moves: [Move], before: [Entry]) -> Bool {
  @item == item
    and (every id: Int {
      @moved.has(id) == any move in moves { move.id == id }
    })
    and every was in before {
      if @moved.get(was.item.id) is some(kept) { kept == was }
    }
}

pub spec fn are_same_pickup(a: Pickup?, b: Pickup?) -> Bool {
  a?.item == b?.item and identical(a?.moved, b?.moved)
}

// The entry, put back where it lay if its item is one that was moved.
pub spec fn Pickup.restored(self, entry: Entry) -> Entry {
  was = @moved.get(entry.item.id) else return entry
  if was.item == entry.item { Entry { ..entry, place: was.place } } else { entry }
}

spec fn Pickup.stays(self, entry: Entry) -> Bool {
  entry.item != @item and @restored(entry) == entry
}

spec fn Pickup.is_kept_out(self, entry: Entry, other: Entry) -> Bool {
  @restored(entry) != entry
    and @stays(other)
    and not are_apart(entry.item.shape, @restored(entry).place, other.item.shape, other.place)
}

pub spec fn is_true_of_undo(reason: UndoRefusal, last: Pickup?, entries: [Entry]) -> Bool {
  pickup = last else return reason == :nothing_to_undo
  match reason {
    :nothing_to_undo => false
    :item_gone(id) => id == pickup.item.id and every entry in entries { entry.item != pickup.item }
    :item_pinned(id) => any entry in entries {
      entry.item.id == id and entry.is_pinned and not pickup.stays(entry)
    }
    :place_taken_by(id) => any other in entries {
      other.item.id == id and any entry in entries { pickup.is_kept_out(entry, other) }
    }
  }
}

// The item that came in is out, and the others are in the same order.
pub spec fn Pickup.is_undone(self, undo: Undo, before: [Entry], after: [Entry]) -> Bool {
  undo.item == @item and any i, was in before {
    was.item == undo.item
      and not was.is_pinned
      and @is_put_back(undo.moves, before[..i] + before[i + 1..], after)
  }
}

// Each entry is restored, by just these moves. They're all of items that the pickup moved.
pub spec fn Pickup.is_put_back(self, moves: [Move], before: [Entry], after: [Entry]) -> Bool {
  after.size == before.size
    and (every i, was in before { after[i] == @restored(was) and follows(was, after[i], moves) })
    and name_distinct_items(moves, before)
    and every move in moves { @moved.has(move.id) and move.from != move.to }
}

// This is for before the moves are made. `lifted` has the indexes of the entries that will move.
pub inline fn remember(edit last: Pickup?, item: Item, entries: [Entry], lifted: [Size]) {
  // Most pickups move nothing, and then the record of the one before can usually be kept.
  if lifted.is_empty() and edit last is some(pickup) and pickup.is_bare() {
    pickup.id = item.id
    pickup.item = proof_only(item)
  } else {
    moved = Map.of(lifted, index => (entries[index].item.id, entries[index]))
    last = Pickup { id: item.id, moved, item: proof_only(item) }
  }
}

fn Pickup.is_bare(self) -> Bool { @removed is none and @moved.is_empty() }

pub fn Pickup.note_removal(edit self, item: Item) {
  if item.id == @id and @removed is none { @removed = item }
}

fn Pickup.brought_in(self, item: Item) -> Bool {
  if @removed is some(removed) { item == removed } else { item.id == @id }
}

// Where an item lies after the undo.
pub fn Pickup.home_of(self, entry: Entry) -> Place {
  claim @restored(entry) == Entry { ..entry, place: result }

  if @moved.get(entry.item.id) is some(was) and was.item == entry.item {
    was.place
  } else {
    entry.place
  }
}

// Returns the index of the item that comes out, if nothing stops the undo.
pub fn Pickup.check_undo(self, board: Board, entries: [Entry]) -> Size fails UndoRefusal {
  proved require entries == board.entries and board.is_at_rest() and @knows_its_item(entries)
  claim if succeeds {
    result < entries.size and entries[result].item == @item and not entries[result].is_pinned
  }

  claim if fails UndoRefusal(reason) { is_true_of_undo(reason, self, entries) }

  leaving = entries.find_last_where(entry => @brought_in(entry.item)) else fail :item_gone(@id)
  if entries[leaving].is_pinned { fail :item_pinned(@id) }

  is_away = entries.map(entry => @home_of(entry) != entry.place)
  for i, entry in entries {
    if is_away[i] and entry.is_pinned { fail :item_pinned(entry.item.id) }
  }

  stays = List.filled_by(entries.size, i => i != leaving and not is_away[i])
  for i, entry in entries {
    if is_away[i] and staying_under(board, stays, entry.item, @home_of(entry)) is some(other) {
      fail :place_taken_by(entries[other].item.id)
    }
  }

  leaving
}

// Returns the earliest of the items that stay, and that one in this place would lie on.
fn staying_under(board: Board, stays: [Bool], item: Item, place: Place) -> Size? {
  proved require board.is_at_rest()
  claim if result is some(index) {
    index < stays.size
      and stays[index]
      and index < board.entries.size
      and not are_apart(
        item.shape,
        place,
        board.entries[index].item.shape,
        board.entries[index].place,
      )
  }

  width = item.shape.turned_width(place.rotation)
  var earliest: Size? = none
  for cell in item.shape.cells(place.rotation, width) {
    index = board.item_at(place.x + cell % width, place.y + cell / width) else continue
    if stays[index] { earliest = min(index, earliest else index) }
  }

  earliest
}

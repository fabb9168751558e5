// Finds, adds and drops the bag's entries.

part of backpack

spec fn are_indexed(entries: [Entry], first_indexes: Map<Int, Size>) -> Bool {
  every i, entry in entries {
    first_indexes.get(entry.item.id) is some(first) and i <= first
  }
}

// It steps back once for each earlier entry that has been removed since this one came in.
fn Bag.find(self, id: Int) -> Size? {
  first = try @first_indexes.get(id)
  @entries.first_items(first + 1).find_last_where(entry => entry.item.id == id)
}

fn Bag.index(self, id: Int) -> Size { @find(id) else fail ItemError.not_in_bag(id) }

fn Bag.unpinned_index(self, id: Int) -> Size {
  index = @index(id)
  if @entries[index].is_pinned { fail ItemError.is_pinned(id) }
  index
}

// Only this and `drop_entry` change which items a bag has. They take its fields and not the bag,
// since a pickup or an undo calls them while the bag's claim about its last pickup doesn't hold.
inline fn push_entry(
  edit board: Board,
  edit entries: List<Entry>,
  edit first_indexes: Map<Int, Size>,
  take item: Item,
  take piece: Piece,
  place: Place,
) {
  proved require board.entries == entries and board.is_at_rest()
  proved require board.is_piece(piece, item) and board.is_clear(item, place)
  proved require not has_id(entries, item.id)

  board.push(item, piece, place)
  first_indexes[item.id] = entries.size
  entries.push(Entry { item, place })
  proof board.is_packed_at_rest()
}

inline fn drop_entry(
  edit board: Board,
  edit entries: List<Entry>,
  edit first_indexes: Map<Int, Size>,
  index: Size,
) -> Item {
  proved require board.entries == entries and board.is_at_rest()
  proved require index < entries.size and not entries[index].is_pinned

  board.remove(index)
  proof board.is_packed_at_rest()
  first_indexes.swap_remove(entries[index].item.id)
  entries.remove(index).item
}

spec fn Bag.remembers(self, plan: Plan, item: Item, before: [Entry]) -> Bool {
  @last_pickup is some(pickup) and pickup.is_of(item, plan.moves, before)
}

inline fn Bag.carry_out(
  edit self,
  take item: Item,
  take piece: Piece,
  arrangement: Arrangement,
  plan: Plan,
) {
  proved require @board.is_piece(piece, item) and not has_id(@entries, item.id)
  proved require describes(plan.moves, arrangement, @entries)
  claim @layout == old @layout and is_carried_out(plan, old item, old @entries, @entries)
  claim @remembers(plan, old item, old @entries)

  lifted = arrangement.moves.map(move => move.0)
  remember(edit @last_pickup, item, @entries, lifted)
  make_way(edit @board, edit @entries, lifted, plan.moves)
  check_is_clear(@board, @entries, item, plan.place)
  push_entry(edit @board, edit @entries, edit @first_indexes, item, piece, plan.place)
}

// Finds, adds and drops the bag's entries.

part of backpack

// It steps back once for each earlier entry that has been removed since this one came in.
fn Bag.find(self, id: Int) -> Size? {
  first = try @first_indexes.get(id)
  @entries.first_items(first + 1).find_last_where(entry => entry.item.id == id)
}

fn Bag.index(self, id: Int) -> Size { @find(id) else fail ItemError.not_in_bag(id) }

fn Bag.unpinned_index(self, id: Int) -> Size {
  index = @index(id)
  if @entries[index].is_pinned { fail ItemError.is_pinned(id) }
  index
}

spec fn Bag.remembers(self, plan: Plan, item: Item, before: [Entry]) -> Bool {
  @last_pickup is some(pickup) and pickup.is_of(item, plan.moves, before)
}

inline fn Bag.carry_out(
  edit self,
  take item: Item,
  take piece: Piece,
  arrangement: Arrangement,
  plan: Plan,
) {
  proved require @board.is_piece(piece, item) and not has_id(@entries, item.id)
  proved require describes(plan.moves, arrangement, @entries)
  claim @layout == old @layout and is_carried_out(plan, old item, old @entries, @entries)
  claim @remembers(plan, old item, old @entries)

  lifted = arrangement.moves.map(move => move.0)
  remember(edit @last_pickup, item, @entries, lifted)
  make_way(edit @board, edit @entries, lifted, plan.moves)
  check_is_clear(@board, @entries, item, plan.place)
  @board.push(item, piece, plan.place)
  @first_indexes[item.id] = @entries.size
  @entries.push(Entry { item, place: plan.place })
  proof @board.is_packed_at_rest()
}

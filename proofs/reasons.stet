// Why the reasons for a refusal are true of the bag's entries, and not just of its masks.

import ../board/board { Board, Newcomer }
import ../board/zones { zone_of }
import ../rules {
  Entry, Item, Pins, Place, could_repack, empty_cells, has_id, is_clear, is_inside, is_packed,
  is_repacking, may_lie,
}
import ../search/count {
  Sharing, cells_in_play, could_share, for_newcomer, is_a_sharing, need_of, share_now, unused,
}
import ./numbered {
  covers, covers_its_area, indexes_by_cell, inside_by_number, is_in_bag, pockets_by_number,
  reads_packing,
}
import ./tally { counts_add_up, counts_by_index, outnumbers }

pub spec fn stands_for(new: Newcomer, item: Item, board: Board) -> Bool {
  new.form.suits(item)
    and new.zone == zone_of(board.kinds, item.kind)
    and not has_id(board.entries, item.id)
}

pub proof fn legal_places_fit(board: Board, new: Newcomer, item: Item) {
  require stands_for(new, item, board)
  claim new.zone < board.zones.size
  claim every place: Place {
    board.is_fit(new.form, place, board.cells, board.cells)
        == ((item.can_rotate or place.rotation == :upright)
          and is_inside(board.layout.outline, item.shape, place))
      and board.is_fit(new.form, place, board.cells, board.zones[new.zone].allowed)
        == may_lie(board.layout, item, place)
  } by {
    inside_by_number(board.layout.outline, item.shape, place)
    if is_inside(board.layout.outline, item.shape, place) {
      pockets_by_number(board.layout.pockets, item, place, board.width, board.height)
    }
  }

  board.knows_zone(item.kind)
}

// The grid is the packing that the entries make.
proof fn reads_grid(board: Board) {
  require board.is_at_rest()

  spec indexes = indexes_by_cell(board.entries, board.width, board.cells.size())
  claim indexes.size == board.cells.size()
    and every cell, index in indexes { index == board.item_on(cell) }
  claim every i, entry in board.entries {
    indexes.count(index => index == i) == entry.item.shape.area
  }

  board.is_packed_at_rest()
  reads_packing(board.layout, board.entries, board.cells.size())
}

pub proof fn counts_empty_cells(board: Board) {
  require board.is_at_rest()
  claim board.free.total() == empty_cells(board.layout, board.entries)

  (outline, end, count) = (board.layout.outline, board.cells.size(), board.entries.size)
  indexes = indexes_by_cell(board.entries, board.width, end)
  reads_grid(board)
  adds_up_areas(board.entries, indexes, count)
  counts_by_index(indexes, index => 0 <= index < count, cell => board.item_on(cell) >= 0)

  corner = Place { x: 0, y: 0 }
  covers_its_area(outline, corner, board.width, board.height, end)
  prove every cell in 0..end {
    covers(outline, corner, board.width, cell) == board.cells.holds(cell)
  }

  counts_add_up(
    range_list(0, end),
    cell => covers(outline, corner, board.width, cell),
    cell => board.free.holds(cell),
    cell => board.item_on(cell) >= 0,
  )
}

proof fn adds_up_areas(entries: [Entry], indexes: [Int], count: Int) {
  require 0 <= count <= entries.size
  require every i, entry in entries { indexes.count(index => index == i) == entry.item.shape.area }
  decreases count
  claim indexes.count(index => 0 <= index < count)
    == entries[..count].sum(entry => entry.item.shape.area)

  if count > 0 { adds_up_areas(entries, indexes, count - 1) }
}

// Any rearrangement shares the cells out, and leaves the new item a place among those in play.
pub proof fn repacking_needs_cells(board: Board, new: Newcomer, item: Item, pins: Pins) {
  require board.is_at_rest() and stands_for(new, item, board)
  claim new.zone < board.zones.size
  claim if could_repack(board.layout, board.entries, item, pins) {
    could_share(board, new, pins) and any place: Place {
      board.is_fit(new.form, place, cells_in_play(board, pins), board.zones[new.zone].allowed)
    }
  }

  prove every after: List<Entry> {
    if is_repacking(after, board.layout, board.entries, item, pins) {
      could_share(board, new, pins)
        and board.is_fit(
          new.form,
          after[board.entries.size].place,
          cells_in_play(board, pins),
          board.zones[new.zone].allowed,
        )
    }
  } by {
    shares_out(board, new, item, pins, after)
  }
}

// The new item comes after the board's.
spec fn share_of(board: Board, pins: Pins, index: Int) -> Int {
  if index == board.placed.size { return for_newcomer }
  placed = board.placed.get(index) else return unused
  if placed.is_pinned and pins == :pins_stay { unused } else { placed.zone }
}

proof fn shares_out(board: Board, new: Newcomer, item: Item, pins: Pins, after: [Entry]) {
  require board.is_at_rest() and stands_for(new, item, board) and new.zone < board.zones.size
  require is_repacking(after, board.layout, board.entries, item, pins)

  spec (in_play, last) = (cells_in_play(board, pins), board.entries.size)
  claim could_share(board, new, pins)
  claim board.is_fit(new.form, after[last].place, in_play, board.zones[new.zone].allowed)

  end = board.cells.size()
  then = indexes_by_cell(after, board.width, end)
  reads_packing(board.layout, after, end)
  prove every cell, index in then {
    share_of(board, pins, index) == unused or in_play.holds(cell)
  } by {
    owner = board.item_on(cell)
    prove 0 <= index <= last and is_in_bag(board.layout.outline, cell)
    board.loose_unless_pinned(cell)
    if pins == :pins_stay and owner >= 0 and board.placed[owner].is_pinned {
      prove covers(after[owner].item.shape, after[owner].place, board.width, cell)
      prove index == owner
    }
  }

  prove every cell, index in then {
    share_of(board, pins, index) == unused
      or (in_play.holds(cell)
        and board.zones[zone_of(board.kinds, after[index].item.kind)].allowed.holds(cell))
  } by {
    board.knows_zone(after[index].item.kind)
  }

  shares = then.map(index => share_of(board, pins, index))
  prove shares.count(share => share == for_newcomer) == then.count(index => index == last)
  prove every zone in 0..board.zones.size {
    shares.count(share => share == zone) >= need_of(board, pins, zone)
  } by {
    meets_need(board, pins, then, zone)
  }

  board.items_are_allowed()
  is_a_sharing(Sharing { shares }, board, new, pins)

  prove is_clear(board.layout, after, item, after[last].place) by {
    unfold is_packed(board.layout, after)
  }

  inside_by_number(board.layout.outline, item.shape, after[last].place)
  unfold board.is_fit(new.form, after[last].place, in_play, board.zones[new.zone].allowed)
}

proof fn meets_need(board: Board, pins: Pins, then: [Int], zone: Int) {
  require board.is_at_rest() and zone >= 0
  require every i, entry in board.entries {
    then.count(index => index == i) == entry.item.shape.area
  }

  claim then.map(index => share_of(board, pins, index)).count(share => share == zone)
    >= need_of(board, pins, zone)

  (now, count) =
    (indexes_by_cell(board.entries, board.width, board.cells.size()), board.entries.size)
  reads_grid(board)
  outnumbers(now, then, index => share_of(board, pins, index) == zone, 0, count, -1)
  counts_by_index(
    now,
    index => 0 <= index < count and share_of(board, pins, index) == zone,
    cell => share_now(board, pins, cell) == zone,
  )
}

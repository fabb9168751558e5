// Why backtracking passes over no layout, and why any repacking would be one.

part of backtrack

// It lists items that may move, and none of them twice.
spec fn is_an_order(order: [Size], cargo: Cargo) -> Bool {
  order.size > 0 and every i, index in order {
    index <= cargo.new_index() and cargo.is_movable(index) and every j in 0..i { order[j] != index }
  }
}

spec fn is_on(cargo: Cargo, index: Size, spot: Spot, cell: Int) -> Bool {
  index <= cargo.new_index() and has_cell(cargo.form(index).words_of(spot.stamp), cell - spot.at)
}

spec fn fits_in(cargo: Cargo, index: Size, spot: Spot, room: Mask) -> Bool {
  index <= cargo.new_index()
    and cargo.zone(index) < cargo.board.zones.size
    and cargo.board.is_stamp_fit(cargo.form(index), spot.stamp, spot.at, room, cargo.allowed(index))
}

spec fn overlap(cargo: Cargo, a: Size, a_spot: Spot, b: Size, b_spot: Spot) -> Bool {
  opaque

  any cell: Int {
    is_on(cargo, a, a_spot, cell) and is_on(cargo, b, b_spot, cell)
  }
}

spec fn lacks_only_the_laid(room: Mask, cargo: Cargo, order: [Size], path: [Spot]) -> Bool {
  path.size <= order.size and every cell: Int {
    if cargo.board.loose.holds(cell) and not room.holds(cell) {
      any depth, spot in path { is_on(cargo, order[depth], spot, cell) }
    }
  }
}

// This has a spot for each item of an order.
spec data Spots { list: List<Spot> }

spec fn is_layout(spots: Spots, cargo: Cargo, order: [Size]) -> Bool {
  opaque

  spots.list.size == order.size and every i, spot in spots.list {
    fits_in(cargo, order[i], spot, cargo.board.loose) and every j, other in spots.list {
      i == j or not overlap(cargo, order[i], spot, order[j], other)
    }
  }
}

spec fn goes_on_from(spots: Spots, cargo: Cargo, order: [Size], path: [Spot]) -> Bool {
  is_layout(spots, cargo, order)
    and path.size < spots.list.size
    and every depth, spot in path { spots.list[depth] == spot }
}

spec fn is_before(spot: Spot, stamp: Int, at: Int) -> Bool {
  spot.stamp < stamp or (spot.stamp == stamp and spot.at < at)
}

// No layout that starts with the path has the next item in an earlier spot than this.
spec fn none_before(cargo: Cargo, order: [Size], path: [Spot], stamp: Int, at: Int) -> Bool {
  opaque

  every spots: Spots {
    if goes_on_from(spots, cargo, order, path) { not is_before(spots.list[path.size], stamp, at) }
  }
}

spec fn none_after(cargo: Cargo, order: [Size], path: [Spot]) -> Bool {
  opaque

  every spots: Spots { not goes_on_from(spots, cargo, order, path) }
}

proof fn skips_no_layout(
  cargo: Cargo,
  order: [Size],
  path: [Spot],
  room: Mask,
  from: Spot,
  end: Int,
) {
  require path.size < order.size and lacks_only_the_laid(room, cargo, order, path)
  require none_before(cargo, order, path, from.stamp, from.at)

  spec index = order[path.size]

  require index <= cargo.new_index() and cargo.zone(index) < cargo.board.zones.size
  require every at in from.at..end {
    not cargo.board.is_stamp_fit(cargo.form(index), from.stamp, at, room, cargo.allowed(index))
  }

  claim none_before(cargo, order, path, from.stamp, end)

  prove every spots: Spots {
    if goes_on_from(spots, cargo, order, path) {
      not is_before(spots.list[path.size], from.stamp, end)
    }
  } by {
    next_has_room(spots, cargo, order, path, room)
  }
}

proof fn next_has_room(spots: Spots, cargo: Cargo, order: [Size], path: [Spot], room: Mask) {
  require goes_on_from(spots, cargo, order, path) and lacks_only_the_laid(room, cargo, order, path)
  claim order.size == spots.list.size
    and fits_in(cargo, order[path.size], spots.list[path.size], room)

  unfold is_layout(spots, cargo, order)
  (index, spot) = (order[path.size], spots.list[path.size])
  prove every cell: Int {
    if is_on(cargo, index, spot, cell) { room.holds(cell) }
  }
}

proof fn runs_out_of_cells(cargo: Cargo, order: [Size], path: [Spot], stamp: Size, at: Size) {
  require path.size < order.size and order[path.size] <= cargo.new_index()

  spec stamps = cargo.form(order[path.size]).stamps()

  require stamp < stamps.size and at > cargo.board.owners.size - stamps[stamp].span
  require none_before(cargo, order, path, stamp, at)

  claim none_before(cargo, order, path, stamp + 1, 0)
}

proof fn runs_out_of_stamps(cargo: Cargo, order: [Size], path: [Spot], stamp: Size, at: Size) {
  require path.size < order.size and order[path.size] <= cargo.new_index()
  require stamp >= cargo.form(order[path.size]).stamps().size
  require none_before(cargo, order, path, stamp, at)
  claim none_after(cargo, order, path)
}

proof fn passes_a_spot(cargo: Cargo, order: [Size], path: [Spot], spot: Spot) {
  require path.size + 1 < order.size and none_after(cargo, order, path + [spot])
  require none_before(cargo, order, path, spot.stamp, spot.at)
  claim none_before(cargo, order, path, spot.stamp, spot.at + 1)
}

// If the second of two like items were in an earlier spot, trading them would give a layout that
// the first had passed over.
proof fn starts_at_its_twin(cargo: Cargo, order: [Size], path: [Spot], spot: Spot) {
  require is_an_order(order, cargo) and none_before(cargo, order, path, spot.stamp, spot.at)
  claim if path.size + 1 < order.size and cargo.are_alike(order[path.size], order[path.size + 1]) {
    none_before(cargo, order, path + [spot], spot.stamp, spot.at)
  }

  if path.size + 1 < order.size and cargo.are_alike(order[path.size], order[path.size + 1]) {
    prove every spots: Spots {
      if goes_on_from(spots, cargo, order, path + [spot]) {
        not is_before(spots.list[path.size + 1], spot.stamp, spot.at)
      }
    } by {
      trades_spots(spots, cargo, order, path.size)
    }
  }
}

spec fn traded(spots: Spots, i: Int) -> Spots {
  list = spots.list
  if not (0 <= i < list.size - 1) { return spots }
  Spots { list: list.with_item_at(i, list[i + 1]).with_item_at(i + 1, list[i]) }
}

proof fn trades_spots(spots: Spots, cargo: Cargo, order: [Size], first: Int) {
  require is_an_order(order, cargo) and is_layout(spots, cargo, order)
  require 0 <= first < order.size - 1 and cargo.are_alike(order[first], order[first + 1])
  claim is_layout(traded(spots, first), cargo, order)

  unfold is_layout(spots, cargo, order)
  list = traded(spots, first).list
  prove every i, spot in list {
    was = source(i, first)
    spot == spots.list[was]
      and fits_in(cargo, order[i], spot, cargo.board.loose)
      and every cell: Int {
        is_on(cargo, order[i], spot, cell) == is_on(cargo, order[was], spot, cell)
      }
  }

  prove every i, spot in list {
    every j, other in list {
      i == j or not overlap(cargo, order[i], spot, order[j], other)
    }
  } by {
    unfold overlap(cargo, order[source(i, first)], spot, order[source(j, first)], other)
  }
}

spec fn source(i: Int, first: Int) -> Int {
  if i == first { i + 1 } else if i == first + 1 { first } else { i }
}

proof fn rules_out_repacking(cargo: Cargo, order: [Size]) {
  require is_an_order(order, cargo) and none_after(cargo, order, [])
  claim is_hopeless(cargo)

  board = cargo.board
  prove every item: Item {
    if is_for(cargo, item) {
      not could_repack(board.layout, board.entries, item, :pins_stay)
    }
  } by {
    prove every after: List<Entry> {
      not is_repacking(after, board.layout, board.entries, item, :pins_stay)
    } by {
      if is_repacking(after, board.layout, board.entries, item, :pins_stay) {
        repacking_is_layout(cargo, order, item, after)
      }
    }
  }
}

spec fn spot_in(after: [Entry], cargo: Cargo, index: Size) -> Spot {
  if index > cargo.new_index() or index >= after.size { return Spot { stamp: 0, at: 0 } }
  cargo.board.spot_for(cargo.form(index), after[index].place)
}

spec fn spots_in(after: [Entry], cargo: Cargo, order: [Size]) -> Spots {
  Spots { list: order.map(index => spot_in(after, cargo, index)) }
}

proof fn repacking_is_layout(cargo: Cargo, order: [Size], item: Item, after: [Entry]) {
  require is_an_order(order, cargo) and is_for(cargo, item)
  require is_repacking(after, cargo.board.layout, cargo.board.entries, item, :pins_stay)
  claim is_layout(spots_in(after, cargo, order), cargo, order)

  list = spots_in(after, cargo, order).list
  prove every i, spot in list { fits_in(cargo, order[i], spot, cargo.board.loose) } by {
    place_is_spot(cargo, item, after, order[i])
  }

  prove every i, spot in list {
    every j, other in list {
      i == j or not overlap(cargo, order[i], spot, order[j], other)
    }
  } by {
    if i != j { spots_are_apart(cargo, item, after, order[i], order[j]) }
  }

  unfold is_layout(spots_in(after, cargo, order), cargo, order)
}

proof fn place_is_spot(cargo: Cargo, item: Item, after: [Entry], index: Size) {
  require is_for(cargo, item) and index <= cargo.new_index() and cargo.is_movable(index)
  require is_repacking(after, cargo.board.layout, cargo.board.entries, item, :pins_stay)

  spec (board, spot) = (cargo.board, spot_in(after, cargo, index))
  claim fits_in(cargo, index, spot, board.loose)
  claim every cell: Int {
    is_on(cargo, index, spot, cell)
      == covers(after[index].item.shape, after[index].place, board.width, cell)
  }

  (form, moved) = (cargo.form(index), after[index])
  prove form.suits(moved.item) and form.is_for(board.width, board.height)
  prove is_clear(board.layout, after, moved.item, moved.place) by {
    unfold is_packed(board.layout, after)
  }

  prove every i, entry in board.entries {
    not entry.is_pinned or are_apart(moved.item.shape, moved.place, entry.item.shape, entry.place)
  } by {
    prove not entry.is_pinned or after[i].item.id != moved.item.id
  }

  board.fits_around_pins(form, moved.item, moved.place)
  board.fit_has_a_spot(form, moved.place, board.loose, cargo.allowed(index))
}

proof fn spots_are_apart(cargo: Cargo, item: Item, after: [Entry], a: Size, b: Size) {
  require is_for(cargo, item) and a != b and max(a, b) <= cargo.new_index()
  require cargo.is_movable(a) and cargo.is_movable(b)
  require is_repacking(after, cargo.board.layout, cargo.board.entries, item, :pins_stay)
  claim not overlap(cargo, a, spot_in(after, cargo, a), b, spot_in(after, cargo, b))

  board = cargo.board
  place_is_spot(cargo, item, after, a)
  place_is_spot(cargo, item, after, b)
  prove is_clear(board.layout, after, after[a].item, after[a].place)

  apart_by_number(
    after[a].item.shape,
    after[a].place,
    after[b].item.shape,
    after[b].place,
    board.width,
    board.height,
  )
}

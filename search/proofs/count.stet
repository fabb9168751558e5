// Why the count of cells ends, and is exact.

part of count

proof fn Count.leads_back(self, holder: Int, depth: Size) {
  require @is_rooted() and 0 <= holder < @depths.size and @depths[holder] == depth
  decreases depth
  claim @depths[newcomer] is not none

  if depth > 0 and @depths.find_where(above => above == depth - 1) is some(taker) {
    @leads_back(taker, depth - 1)
  }
}

pub proof fn is_a_sharing(sharing: Sharing, board: Board, new: Newcomer, pins: Pins) {
  require is_enough(sharing, board, new, pins)
  claim could_share(board, new, pins)
}

// Every item stays, and the new one takes the empty cells that it may.
proof fn free_cells_do(board: Board, new: Newcomer, pins: Pins) {
  require board.is_at_rest() and new.zone < board.zones.size

  spec allowed = board.zones[new.zone].allowed

  require range_list(0, board.free.size())
      .count(cell => board.free.holds(cell) and allowed.holds(cell))
    >= new.form.shape.area

  claim could_share(board, new, pins)

  // A closure can't rely on the index being in range, so the mask gets a name of its own.
  open = board.zones[new.zone].allowed
  shares = range_list(0, board.cells.size())
    .map(cell => if board.free.holds(cell) and open.holds(cell) {
      for_newcomer
    } else {
      share_now(board, pins, cell)
    })

  board.items_are_allowed()
  prove every zone in 0..board.zones.size {
    shares.count(share => share == zone) == need_of(board, pins, zone)
  } by {
    counts_by_index(shares, share => share == zone, cell => share_now(board, pins, cell) == zone)
  }

  is_a_sharing(Sharing { shares }, board, new, pins)
}

spec fn Count.share_of(self, holder: Int) -> Int {
  if holder == newcomer {
    for_newcomer
  } else if 2 <= holder < @holders.size {
    @holders[holder].zone
  } else {
    unused
  }
}

spec fn Count.holder_of(self, cell: Int) -> Int {
  @holders.find_where(holder => holder.cells.holds(cell)) else empty
}

spec fn Count.shares(self) -> [Int] {
  opaque

  claim result.size == @board.cells.size()
  claim every cell, share in result { share == @share_of(@holder_of(cell)) }

  range_list(0, @board.cells.size()).map(cell => @share_of(@holder_of(cell)))
}

proof fn Count.counts_its_share(self, holder: Int, new: Newcomer, pins: Pins, got: Int) {
  require @is_for(new, pins, got) and 0 <= holder < @holders.size and holder != empty
  claim @shares().count(share => share == @share_of(holder)) == @holders[holder].cells.total()

  cells = @holders[holder].cells
  counts_by_index(@shares(), share => share == @share_of(holder), cell => cells.holds(cell))
}

proof fn Count.gives_a_sharing(self, new: Newcomer, pins: Pins) {
  require @is_for(new, pins, new.form.shape.area)
  claim could_share(@board, new, pins)

  @counts_its_share(newcomer, new, pins, new.form.shape.area)
  prove every i in 2..@holders.size {
    @shares().count(share => share == @holders[i].zone) == need_of(@board, pins, @holders[i].zone)
  } by {
    @counts_its_share(i, new, pins, new.form.shape.area)
  }

  is_a_sharing(Sharing { shares: @shares() }, @board, new, pins)
}

spec fn Count.has_reached(self, share: Int) -> Bool {
  any i, depth in @depths { depth is not none and @share_of(i) == share }
}

// The goods that were reached have every cell that they could use, and the new item is still
// short.
proof fn Count.rules_out_sharing(self, new: Newcomer, pins: Pins, got: Int) {
  require @is_for(new, pins, got) and got < new.form.shape.area
  require @is_cut_off() and @depths[newcomer] is not none and @depths[empty] is none
  claim not could_share(@board, new, pins)

  prove every sharing: Sharing { not is_enough(sharing, @board, new, pins) } by {
    @is_short(sharing, new, pins, got)
  }
}

proof fn Count.is_short(self, sharing: Sharing, new: Newcomer, pins: Pins, got: Int) {
  require @is_for(new, pins, got) and is_enough(sharing, @board, new, pins)
  require @is_cut_off() and @depths[newcomer] is not none and @depths[empty] is none
  claim got >= new.form.shape.area

  (now, then, end) = (@shares(), sharing.shares, @board.zones.size)
  @counts_its_share(newcomer, new, pins, got)
  prove every i in 2..@holders.size {
    now.count(share => share == @holders[i].zone) == need_of(@board, pins, @holders[i].zone)
  } by {
    @counts_its_share(i, new, pins, got)
  }

  if got < new.form.shape.area {
    outnumbers(now, then, share => @has_reached(share), for_newcomer, end, for_newcomer)
    prove every cell, share in then {
      if @has_reached(share) { for_newcomer <= now[cell] < end and @has_reached(now[cell]) }
    }

    counts_no_fewer(then, now, share => for_newcomer <= share < end and @has_reached(share))
  }
}

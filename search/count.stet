// Counts whether there are cells enough for a new item, if shapes are ignored.
//
// Each kind of goods starts with the cells that it lies on. The new item takes empty cells, or
// takes another kind's, which then has to replace them in the same way. This is a maximum flow, by
// Dinic's algorithm. It hands over whole masks of cells, and needs at most a round for each kind in
// the bag, however the pockets overlap.

part proofs/count

import ../board/board { Board, Newcomer }
import ../board/mask { Mask }
import ../proofs/tally { counts_by_index, counts_no_fewer, outnumbers }
import ../rules { Pins }

// The new item, the empty cells, or all the movable items of one zone.
data Holder { zone: Size, cells: Mask }

type Count {
  board: read Board,
  holders: List<Holder>,
  // For each holder, the fewest handovers that lead to it from the new item. It's none if this
  // round has no way from there to the empty cells.
  depths: List<Size?>,
  // These are all the holders' cells together.
  in_play: Mask,
}
  claim @depths.size == @holders.size >= 2 and are_holders(@holders, @board, @in_play)

// No cell has two holders, and only the holder of the empty cells has any that it may not cover.
spec fn are_holders(holders: [Holder], board: Board, in_play: Mask) -> Bool {
  every i, holder in holders {
    holder.zone < board.zones.size
      and holder.cells.size() == board.cells.size()
      and every cell: Int {
        if holder.cells.holds(cell) {
          in_play.holds(cell)
            and (i == empty or board.zones[holder.zone].allowed.holds(cell))
            and every j, other in holders { j == i or not other.cells.holds(cell) }
        }
      }
  }
}

// These are indexes of holders.
const newcomer = 0
const empty = 1

// Returns whether the new item and the movable ones, cut into single cells, could each have a cell
// that's allowed to it, while the other items stay where they are.
pub fn has_enough_cells(board: Board, new: Newcomer, pins: Pins) -> Bool {
  proved require board.is_at_rest()
  claim terminates
  claim result == could_share(board, new, pins)

  area = new.form.shape.area
  if board.free.count_shared(board.zones[new.zone].allowed) >= area {
    proof free_cells_do(board, new, pins)
    return true
  }

  var count = Count(board, new, pins), missing = area
  while missing > 0 and count.start_round() {
    invariant 0 <= missing and count.board == board and count.is_for(new, pins, area - missing)
    decreases missing

    missing -= count.gather(newcomer, missing)
    proof if count.is_rooted() and count.depths[empty] is some(depth) {
      count.leads_back(empty, depth)
    }
  }

  proof if missing == 0 {
    count.gives_a_sharing(new, pins)
  } else {
    count.rules_out_sharing(new, pins, area - missing)
  }

  missing == 0
}

fn Count.new(board: Board, new: Newcomer, pins: Pins) -> Count {
  proved require board.is_at_rest() and new.zone < board.zones.size
  claim result.board == board and result.is_for(new, pins, 0)

  var holders: List<Holder> = [
    Holder { zone: new.zone, cells: board.cells.emptied() },
    Holder { zone: 0, cells: board.free },
  ]

  var holder_of = List<Size?>.filled(board.zones.size, none)
  for index, placed in board.placed {
    invariant holders.size >= 2
      and holders[newcomer].zone == new.zone
      and holders[newcomer].cells == board.cells.emptied()
    invariant holders[empty] == Holder { zone: 0, cells: board.free }
    invariant every zone, found in holder_of {
      if found is some(i) { 2 <= i < holders.size and holders[i].zone == zone }
    }

    invariant every i in 2..holders.size {
      Holder { zone, cells } = holders[i]
      zone < holder_of.size
        and holder_of[zone] == i
        and cells.size() == board.cells.size()
        and every cell: Int {
          cells.holds(cell)
            == (share_now(board, pins, cell) == zone and board.item_on(cell) < index)
        }
    }

    invariant every cell: Int {
      zone = share_now(board, pins, cell)
      zone == unused
        or board.item_on(cell) >= index
        or (0 <= zone < holder_of.size and holder_of[zone] is not none)
    }

    if placed.is_pinned and pins == :pins_stay { continue }
    holder = holder_of[placed.zone] else holders.size
    if holder == holders.size {
      holder_of[placed.zone] = holder
      holders.push(Holder { zone: placed.zone, cells: board.cells.emptied() })
    }

    board.add_cells_to(edit holders[holder].cells, index)
  }

  proof board.items_are_allowed()
  prove every i in 2..holders.size {
    holders[i].cells.total() == need_of(board, pins, holders[i].zone)
  }

  prove every zone, found in holder_of { found is not none or need_of(board, pins, zone) == 0 }

  Count {
    board,
    depths: List<Size?>.filled(holders.size, none),
    holders,
    in_play: cells_in_play(board, pins),
  }
}

pub fn cells_in_play(board: Board, pins: Pins) -> read Mask {
  if pins == :pins_stay { board.loose } else { board.cells }
}

// A share is the zone of the items that get a cell, or else one of these.
pub const for_newcomer = -1
pub const unused = -2

pub spec fn share_now(board: Board, pins: Pins, cell: Int) -> Int {
  placed = board.placed.get(board.item_on(cell)) else return unused
  if placed.is_pinned and pins == :pins_stay { unused } else { placed.zone }
}

// How many cells a zone's movable items have.
pub spec fn need_of(board: Board, pins: Pins, zone: Int) -> Int {
  opaque

  range_list(0, board.cells.size()).count(cell => share_now(board, pins, cell) == zone)
}

// This has a share for each cell.
pub spec data Sharing { shares: List<Int> }

// Each cell that's given out is in play, and goes to goods that may cover it. The new item gets as
// many as it has, and so do each zone's movable items.
pub spec fn is_enough(sharing: Sharing, board: Board, new: Newcomer, pins: Pins) -> Bool {
  shares = sharing.shares
  shares.size == board.cells.size()
    and (every cell, share in shares {
      zone = if share == for_newcomer { new.zone } else { share }
      share == unused
        or (0 <= zone < board.zones.size
          and board.zones[zone].allowed.holds(cell)
          and cells_in_play(board, pins).holds(cell))
    })
    and shares.count(share => share == for_newcomer) >= new.form.shape.area
    and every zone in 0..board.zones.size {
      shares.count(share => share == zone) >= need_of(board, pins, zone)
    }
}

pub spec fn could_share(board: Board, new: Newcomer, pins: Pins) -> Bool {
  opaque

  any sharing: Sharing { is_enough(sharing, board, new, pins) }
}

// The new item has got this many cells so far, and each zone has as many as it started with.
spec fn Count.is_for(self, new: Newcomer, pins: Pins, got: Int) -> Bool {
  @in_play == cells_in_play(@board, pins)
    and @holders[newcomer].zone == new.zone
    and @holders[newcomer].cells.total() == got
    and (every i in 2..@holders.size {
      @holders[i].cells.total() == need_of(@board, pins, @holders[i].zone)
        and every j in 2..i { @holders[j].zone != @holders[i].zone }
    })
    and every zone in 0..@board.zones.size {
      need_of(@board, pins, zone) == 0 or any i in 2..@holders.size { @holders[i].zone == zone }
    }
}

// Whether one holder may cover any cell of another's.
spec fn Count.can_take(self, taker: Int, giver: Int) -> Bool {
  can_take(@holders, @board, taker, giver)
}

spec fn can_take(holders: [Holder], board: Board, taker: Int, giver: Int) -> Bool {
  opaque

  0 <= taker < holders.size
    and 0 <= giver < holders.size
    and holders[taker].zone < board.zones.size
    and holders[giver].cells.meets(board.zones[holders[taker].zone].allowed)
}

// Each holder that has a depth, but the new item, can give to one that's a level less deep.
spec fn Count.is_rooted(self) -> Bool {
  every giver, found in @depths {
    if found is some(depth) {
      if depth == 0 {
        giver == newcomer
      } else {
        any taker, above in @depths { above == depth - 1 and @can_take(taker, giver) }
      }
    }
  }
}

// Sets the depths by a breadth-first search, and returns whether it reached the empty cells.
fn Count.start_round(edit self) -> Bool {
  claim terminates
  claim @depths[newcomer] == 0 and result == (@depths[empty] is not none)
  claim if result { @is_rooted() } else { @is_cut_off() }

  @depths.fill(none)
  @depths[newcomer] = 0

  var unseen = copy @in_play, queue = Deque<(Size, Size)>()
  unseen.remove_all(@holders[newcomer].cells)
  queue.push_back((newcomer, 0))
  loop {
    invariant @is_searching(unseen, queue.items(), -1)
    decreases queue.size + @depths.count(each => each is none)

    spec measure = queue.size + @depths.count(each => each is none)
    (taker, depth) = queue.pop_front() else return false
    allowed = @board.zones[@holders[taker].zone].allowed
    while unseen.first_shared(allowed) is some(cell) {
      invariant @is_searching(unseen, queue.items(), taker) and @depths[taker] == depth
      invariant queue.size + @depths.count(each => each is none) < measure
      decreases @depths.count(each => each is none)

      giver = @holders.find_where(holder => holder.cells.has(cell))
        else panic("a cell in play has a holder")
      prove @can_take(taker, giver) and @depths[giver] is none
      @depths[giver] = depth + 1
      if giver == empty { return true }
      unseen.remove_all(@holders[giver].cells)
      queue.push_back((giver, depth + 1))
    }
  }
}

// Each holder that has a depth is being looked at, is waiting, or has no unseen cell to take.
spec fn Count.is_searching(self, unseen: Mask, queue: [(Size, Size)], taker: Int) -> Bool {
  @depths.size == @holders.size >= 2
    and @depths[newcomer] == 0
    and @depths[empty] is none
    and @is_rooted()
    and (every cell: Int {
      unseen.holds(cell) == (@in_play.holds(cell) and not @is_reached(cell))
    })
    and (every waiting in queue { waiting.0 < @depths.size and @depths[waiting.0] == waiting.1 })
    and every i, holder in @holders {
      @depths[i] is none
        or i == taker
        or (any waiting in queue { waiting.0 == i })
        or (holder.zone < @board.zones.size and not unseen.meets(@board.zones[holder.zone].allowed))
    }
}

spec fn Count.is_reached(self, cell: Int) -> Bool {
  any i, holder in @holders {
    i < @depths.size and @depths[i] is not none and holder.cells.holds(cell)
  }
}

// The holders that were reached already have every cell in play that any of them may cover.
spec fn Count.is_cut_off(self) -> Bool {
  every i, holder in @holders {
    @depths[i] is none or every cell: Int {
      if @in_play.holds(cell) and @board.zones[holder.zone].allowed.holds(cell) {
        @is_reached(cell)
      }
    }
  }
}

// Gets a holder up to this many more cells from those one level deeper, who first replace what
// they give up. Returns how many it got.
// allow(deep-input): each call is for a deeper holder, so it meets each kind at most once.
fn Count.gather(edit self, taker: Size, wanted: Size) -> Size {
  proved require wanted > 0 and taker < @holders.size
  claim terminates
  claim result <= wanted and has_gained(old @holders, @holders, taker, result)
  claim have_only_dropped(old @depths, @depths, taker)
  claim if result == 0 {
    @holders == old @holders
      and @depths[taker] is none
      and taker != empty
      and (@is_rooted() or not (old self).is_rooted())
  }

  decreases count_from(@depths, @depths[taker] else 0)

  if taker == empty { return wanted }
  depth = @depths[taker] else return 0
  allowed = @board.zones[@holders[taker].zone].allowed

  var got = 0
  for giver in 0..@holders.size {
    invariant 0 <= got < wanted and has_gained(old @holders, @holders, taker, got)
    invariant have_only_dropped(old @depths, @depths, taker) and @depths[taker] == depth
    invariant if got == 0 {
      @holders == old @holders
        and (@is_rooted() or not (old self).is_rooted())
        and every tried in 0..giver {
          not (@depths[tried] == depth + 1 and @can_take(taker, tried))
        }
    }

    if @depths[giver] != depth + 1 { continue }
    usable = @holders[giver].cells.count_shared(allowed)
    proof unfold can_take(@holders, @board, taker, giver)
    if usable == 0 { continue }

    spared = @gather(giver, min(usable, wanted - got))
    @hand_over(giver, taker, spared)
    got += spared
    if got == wanted { return got }
  }

  @depths[taker] = none
  got
}

inline fn Count.hand_over(edit self, giver: Size, taker: Size, count: Size) {
  proved require taker != empty
  claim @holders.size == old @holders.size and every i, was in old @holders {
    @holders[i].zone == was.zone
      and @holders[i].cells.total()
        == was.cells.total() + if i == taker { count } else if i == giver { -count } else { 0 }
  }

  claim count > 0 or @holders == old @holders

  allowed = @board.zones[@holders[taker].zone].allowed
  @holders.edit_two(giver, taker, (from, to) => from.cells.give(edit to.cells, allowed, count))
}

// One holder has this many more cells, and only the holder of the empty ones has fewer.
spec fn has_gained(before: [Holder], holders: [Holder], taker: Int, count: Int) -> Bool {
  holders.size == before.size and every i, was in before {
    holders[i].zone == was.zone
      and (i == empty
        or holders[i].cells.total() == was.cells.total() + if i == taker { count } else { 0 })
  }
}

// The only changes are that this holder, or deeper ones that have goods, have lost their depths.
spec fn have_only_dropped(before: [Size?], depths: [Size?], taker: Int) -> Bool {
  depths.size == before.size and 0 <= taker < before.size and every i, was in before {
    depths[i] == was
      or (depths[i] is none
        and i != empty
        and (i == taker or (was else 0) > (before[taker] else 0)))
  }
}

spec fn count_from(depths: [Size?], depth: Int) -> Int {
  depths.count(each => each is some(level) and level >= depth)
}

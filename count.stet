// Counts whether there are cells enough for a new piece, if shapes are ignored.
//
// Each kind of goods starts with the cells that it lies on. The new piece takes empty cells, or
// takes another kind's, which then has to replace them in the same way. This is a maximum flow, by
// Dinic's algorithm. It hands over whole masks of cells, and needs at most a round for each kind in
// the bag, however the pockets overlap.

import ./board { Board, Newcomer }
import ./mask { Mask }

// The new piece, the empty cells, or all the movable pieces of one zone.
data Holder {
  zone: Size,
  cells: Mask,
  // The fewest handovers that lead here from the new piece. It's none if this round has no way
  // from here to the empty cells.
  depth: Size? = none,
}

type Count {
  board: read Board,
  holders: List<Holder>,
  // These are all the holders' cells together.
  in_play: Mask,
}

pub type Pins = pins_stay | pins_move

// These are indexes of holders.
const newcomer = 0
const empty = 1

// Returns whether the new piece and the movable ones, cut into single cells, could each have a cell
// that's allowed to it, while the other pieces stay where they are.
pub fn has_enough_cells(board: Board, new: Newcomer, pins: Pins) -> Bool {
  area = new.form.shape.area
  if board.free.count_shared(board.zones[new.zone].allowed) >= area { return true }

  var count = Count(board, new, pins), missing = area
  while missing > 0 and count.start_round() { missing -= count.gather(newcomer, missing) }
  missing == 0
}

fn Count.new(board: Board, new: Newcomer, pins: Pins) -> Count {
  var by_zone = Map<Size, Mask>()
  for index, placed in board.placed {
    if placed.is_pinned and pins == :pins_stay { continue }
    edit cells = by_zone.get_or_insert_by(placed.zone, () => board.cells.emptied())
    board.lift(edit cells, index)
  }

  var holders: List<Holder> = [
    Holder { zone: new.zone, cells: board.cells.emptied() },
    Holder { zone: 0, cells: board.free },
  ]

  for zone, cells in take by_zone { holders.push(Holder { zone, cells }) }
  Count { board, holders, in_play: if pins == :pins_stay { board.loose } else { board.cells } }
}

// Sets the depths by a breadth-first search, and returns whether it reached the empty cells.
fn Count.start_round(edit self) -> Bool {
  for edit holder in @holders { holder.depth = none }
  @holders[newcomer].depth = 0

  var unseen = copy @in_play, queue = Deque<(Size, Size)>()
  unseen.remove_all(@holders[newcomer].cells)
  queue.push_back((newcomer, 0))
  while queue.pop_front() is some((taker, depth)) {
    allowed = @board.zones[@holders[taker].zone].allowed
    while unseen.first_shared(allowed) is some(cell) {
      giver = @holders.find_where(holder => holder.cells.has(cell))
        else panic("a cell in play has a holder")
      @holders[giver].depth = depth + 1
      if giver == empty { return true }
      unseen.remove_all(@holders[giver].cells)
      queue.push_back((giver, depth + 1))
    }
  }

  false
}

// Gets a holder up to this many more cells from those one level deeper, who first replace what
// they give up. Returns how many it got.
// allow(may-not-terminate): each call is for a deeper holder, so it meets each kind at most once.
fn Count.gather(edit self, taker: Size, wanted: Size) -> Size {
  if taker == empty { return wanted }
  depth = @holders[taker].depth else return 0
  allowed = @board.zones[@holders[taker].zone].allowed

  var got = 0
  for giver in 0..@holders.size {
    if @holders[giver].depth != depth + 1 { continue }
    usable = @holders[giver].cells.count_shared(allowed)
    if usable == 0 { continue }

    spared = @gather(giver, min(usable, wanted - got))
    @holders.edit_two(giver, taker, (from, to) => from.cells.give(edit to.cells, allowed, spared))
    got += spared
    if got == wanted { return got }
  }

  @holders[taker].depth = none
  got
}

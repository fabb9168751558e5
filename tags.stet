// A narrow copy of the board's grid, for finding every corner where a form would cover few items.
//
// The lowest and the highest tag under a stamp are the same only if it covers just one item, so
// taking those two for many corners at once tells which items each would displace.

import masks
import ./board { Board, ZoneSet, outside_pockets }
import ./form { Form }

// A cell's tag is 0 if it's free, or one more than the index of its item. The narrowest type that
// has room for them is the fastest.
pub trait Tag {
  low_bits_of(number: u32) -> Self
  number(self) -> Size
  wrapping_sub(self, other: Self) -> Self
}

pub u8 is Tag {
  fn low_bits_of(number: u32) -> u8 { u8.wrap(number) }
  fn number(self) -> Size { self }
  fn wrapping_sub(self, other: u8) -> u8 { self -% other }
}

pub u16 is Tag {
  fn low_bits_of(number: u32) -> u16 { u16.wrap(number) }
  fn number(self) -> Size { self }
  fn wrapping_sub(self, other: u16) -> u16 { self -% other }
}

// A scan tries this many corners together.
const lanes = 64

pub type Tags<T: Tag + Ordered + Plain> {
  board: read Board,
  // Cell 0 comes after a row of margin, and there's more at the end.
  tags: List<T>,
  // This is the tag of cells that can't be used, and is higher than any item's.
  closed: T,
}

pub fn Tags.new(board: Board) -> Tags<T> {
  closed = T.low_bits_of(u32(board.placed.size + 1))
  if closed.number() != board.placed.size + 1 { panic("the tags are too narrow") }
  Tags { board, tags: List.filled(board.owners.size + 2 * board.width + lanes, closed), closed }
}

// Copies the board's grid. It closes walls, pinned items, and pockets that take none of these
// zones.
pub simd fn Tags.read(edit self, zones: ZoneSet) {
  board = @board
  closed = @closed
  wanted = zones | outside_pockets
  edit tags = @tags[board.width..board.width + board.owners.size]
  open_to = board.open_to[..tags.size]
  owners = board.owners[..tags.size]
  for cell in 0..tags.size {
    is_open = ((open_to[cell] & wanted) != 0) & ((owners[cell] & 1) == 0)
    tags[cell] = if is_open { T.low_bits_of(owners[cell] >> 1) } else { closed }
  }
}

pub fn Tags.close(edit self, cell: Size) { @tags[@board.width + cell] = @closed }

// Returns the lowest and the highest tag that isn't 0 under a stamp, for each of a block of
// corners.
inline fn extremes<T: Tag + Ordered + Plain>(
  tags: [T],
  offsets: [u32],
) -> ([T; lanes], [T; lanes]) {
  (zero, one) = (T.low_bits_of(0), T.low_bits_of(1))
  minus_one = zero.wrapping_sub(one)

  // Taking 1 from each tag wraps 0 around, to come after all the others.
  var low = [minus_one; lanes], high = [zero; lanes]
  for offset in offsets {
    row = tags[offset..Int(offset) + lanes]
    for k in 0..lanes { low[k] = min(low[k], row[k].wrapping_sub(one)) }
    for k in 0..lanes { high[k] = max(high[k], row[k]) }
  }

  for k in 0..lanes { low[k] = low[k].wrapping_sub(minus_one) }
  (low, high)
}

// Returns a bit for each corner of a block, up to the last.
fn corners_up_to(block: Size, last: Size) -> u64 {
  u64.max_value() >> max(block + lanes - 1 - last, 0)
}

// Visits each corner where a small form's stamp covers at most two items, and nothing that's
// closed. It passes the corner, and the lowest and highest tags of those items, which are 0 if
// there are none.
pub inline fn Tags.each_corner(self, form: Form, stamp: Size, visit: fn(Size, Size, Size)) {
  offsets = form.offsets(stamp)
  last = @board.owners.size - form.stamps()[stamp].span
  closed = @closed
  for block in 0..=last by lanes {
    tags = @tags[@board.width + block..]
    (low, high) = extremes(tags, offsets)

    // Taking the highest from each tag wraps the others around, and leaves the next highest on top.
    var second = [T.low_bits_of(0); lanes]
    for offset in offsets {
      row = tags[offset..Int(offset) + lanes]
      for k in 0..lanes { second[k] = max(second[k], row[k].wrapping_sub(high[k])) }
    }

    var found = corners_up_to(block, last) & masks.bitmask_x64(k => {
      ((low[k] == high[k]) | (second[k] == low[k].wrapping_sub(high[k]))) & (high[k] != closed)
    })

    // Indexing the rows themselves by a variable would keep them out of registers.
    var lows = [closed; lanes], highs = [closed; lanes]
    for k in 0..lanes { lows[k] = low[k] }
    for k in 0..lanes { highs[k] = high[k] }
    while found != 0 {
      lane = found.trailing_zeros()
      visit(block + lane, lows[lane].number(), highs[lane].number())
      found &= found - 1
    }
  }
}

// Finds each corner that a small item would have if it were lifted, and one other were too. It
// stores the other's tag for each, or 0 if no other has to go, and returns how many it stored.
pub inline fn Tags.list_reach(edit self, index: Size, edit reached: List<T>) -> Size {
  board = @board
  placed = board.placed[index]
  form = board.forms[placed.form]
  home = board.width + placed.spot.at
  for offset in form.offsets(placed.spot.stamp) { @tags[home + offset] = T.low_bits_of(0) }

  closed = @closed
  var count = 0, highs = [closed; lanes + 1]
  for stamp_index, stamp in form.stamps() {
    offsets = form.offsets(stamp_index)
    last = board.owners.size - stamp.span
    reached.grow_to(count + last + 1 + lanes, closed)
    for block in 0..=last by lanes {
      (low, high) = extremes(@tags[board.width + block..], offsets)
      var found = corners_up_to(block, last)
        & masks.bitmask_x64(k => (low[k] == high[k]) & (high[k] != closed))
      for k in 0..lanes { highs[k] = high[k] }

      // A block has a few corners. Storing four whether or not they're there saves a branch that
      // would go either way.
      var at = count
      count += found.count_ones()
      loop {
        edit slots = reached[at..at + 4]
        for k in 0..4 {
          slots[k] = highs[found.trailing_zeros()]
          found = masks.clear_first_set_bit(found)
        }

        at += 4
        if found == 0 { break }
      }
    }
  }

  own = T.low_bits_of(u32(index + 1))
  for offset in form.offsets(placed.spot.stamp) { @tags[home + offset] = own }
  count
}

// A group of free cells that are joined by their sides. The end of a row counts as beside the start
// of the next, as it is for a stamp that wraps around.
pub data Hole {
  // How many of its cells are outside all pockets, and how many aren't.
  open: u16 = 0,
  pocketed: u16 = 0,
  // The zones that may use any of its cells.
  zones: ZoneSet = 0,
}

// Visits each hole, and then visits it again with the tag of each cell that's beside it, and a
// number that no other hole has. The free cells have to be open, and are left closed.
pub inline fn Tags.each_hole(edit self, visit: fn(Hole), visit_side: fn(Hole, u16, Size)) {
  board = @board
  width = board.width
  closed = @closed

  // A cell is closed as it joins the queue, which has room for one more store that isn't kept.
  var queue = List.filled(board.free.count() + 1, 0), number: u16 = 0
  edit tags = @tags[..]
  board.free.each_cell(seed => {
    if tags[width + seed] == closed { return }
    queue[0] = width + seed
    tags[width + seed] = closed
    var open = 0, zones: ZoneSet = 0, next = 0, size = 1
    while next < size {
      at = queue[next]
      next += 1
      open += board.open_to[at - width] & outside_pockets
      zones |= board.open_to[at - width]
      each_side(at, width, side => {
        is_free = tags[side].number() == 0
        queue[size] = side
        size += Int(is_free)
        tags[side] = if is_free { closed } else { tags[side] }
      })
    }

    hole = Hole { open: u16(open), pocketed: u16(size - open), zones }
    number += 1
    visit(hole)
    for at in queue[..size] {
      each_side(at, width, side => visit_side(hole, number, tags[side].number()))
    }
  })
}

inline fn each_side(cell: Int, width: Int, visit: fn(Int)) {
  visit(cell - width)
  visit(cell - 1)
  visit(cell + 1)
  visit(cell + width)
}

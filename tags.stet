// A narrow copy of the board's grid, for finding every corner where a form would cover few items.
//
// The lowest and the highest tag under a stamp are the same only if it covers just one item, so
// taking those two for many corners at once tells which items each would displace.

import masks
import ./board { Board, ZoneSet, every_zone }
import ./form { Cell, Form, Turn, max_small_span }

// A cell's tag is 0 if it's free, or one more than the index of its item. The narrowest type that
// has room for them is the fastest.
pub trait Tag {
  low_bits_of(number: u32) -> Self
  number(self) -> Size
  wrapping_sub(self, other: Self) -> Self
}

pub u8 is Tag {
  fn low_bits_of(number: u32) -> u8 { u8.wrap(number) }
  fn number(self) -> Size { self }
  fn wrapping_sub(self, other: u8) -> u8 { self -% other }
}

pub u16 is Tag {
  fn low_bits_of(number: u32) -> u16 { u16.wrap(number) }
  fn number(self) -> Size { self }
  fn wrapping_sub(self, other: u16) -> u16 { self -% other }
}

// A scan tries this many corners together.
const lanes = 64

// It reads this many cells for them.
const window = lanes + max_small_span

pub type Tags<T: Tag + Ordered + Plain> {
  board: read Board,
  // Cell 0 comes after a row of margin, and there's more at the end.
  tags: List<T>,
  // This is the tag of cells that can't be used, and is higher than any item's.
  closed: T,
}

pub fn Tags.new(board: Board) -> Tags<T> {
  closed = T.low_bits_of(u32(board.placed.size + 1))
  if closed.number() != board.placed.size + 1 { panic("the tags are too narrow") }
  Tags { board, tags: List.filled(board.owners.size + 2 * board.width + window, closed), closed }
}

// Copies the board's grid. It closes walls, pinned items, and pockets that take none of these
// zones.
pub simd fn Tags.read(edit self, zones: ZoneSet) {
  board = @board
  closed = @closed
  edit tags = @tags[board.width..board.width + board.owners.size]
  open_to = board.open_to[..tags.size]
  owners = board.owners[..tags.size]
  for cell in 0..tags.size {
    is_open = ((open_to[cell] & zones) != 0) & ((owners[cell] & 1) == 0)
    tags[cell] = if is_open { T.low_bits_of(owners[cell] >> 1) } else { closed }
  }
}

pub fn Tags.close(edit self, cell: Size) { @tags[@board.width + cell] = @closed }

inline fn Tags.window_at(self, cell: Size) -> [T] { @tags[@board.width + cell..][..window] }

// Returns the lowest and the highest tag that isn't 0 under a stamp, for each of a block of
// corners.
inline fn extremes<T: Tag + Ordered + Plain>(
  tags: [T],
  cells: [Cell],
  stamp: Turn,
) -> ([T; lanes], [T; lanes]) {
  require tags.size == window

  (zero, one) = (T.low_bits_of(0), T.low_bits_of(1))
  minus_one = zero.wrapping_sub(one)

  // Taking 1 from each tag wraps 0 around, to come after all the others.
  var low = [minus_one; lanes], high = [zero; lanes]
  for cell in cells {
    row = tags[cell.offsets[stamp]..Int(cell.offsets[stamp]) + lanes]
    for k in 0..lanes { low[k] = min(low[k], row[k].wrapping_sub(one)) }
    for k in 0..lanes { high[k] = max(high[k], row[k]) }
  }

  for k in 0..lanes { low[k] = low[k].wrapping_sub(minus_one) }
  (low, high)
}

// Returns a bit for each corner of a block, up to the last.
fn corners_up_to(block: Size, last: Size) -> u64 {
  u64.max_value() >> max(block + lanes - 1 - last, 0)
}

// Where a stamp lies on at most two items. `low` and `high` are their tags, which are the same if
// there's just one.
pub data Landing { low: u16 = 0, high: u16 = 0, at: u16 = 0, stamp: u8 = 0 }

// Lists the spots where a small form would lie on just one item, or if `on_two` is true, on just
// two, of which one's tag is at most `up_to`. Returns how many such corners wrap around the bag's
// edge instead, and how many that are on no item do.
pub inline fn Tags.list_landings(
  self,
  form: Form,
  on_two: Bool,
  up_to: T,
  edit landings: List<Landing>,
) -> (Size, Size) {
  (cells, closed, zero) = (form.cell_table(), @closed, T.low_bits_of(0))
  var wraps_on_items = 0, wraps_on_none = 0
  for turn, stamp in form.stamps() {
    last = @board.owners.size - stamp.span
    for block in 0..=last by lanes {
      tags = @window_at(block)
      (low, high) = extremes(tags, cells, turn)
      var found = corners_up_to(block, last)
      if on_two {
        // Taking the highest from each tag wraps the others around, and leaves the next highest on
        // top.
        var second = [zero; lanes]
        for cell in cells {
          row = tags[cell.offsets[turn]..Int(cell.offsets[turn]) + lanes]
          for k in 0..lanes { second[k] = max(second[k], row[k].wrapping_sub(high[k])) }
        }

        found &= masks.bitmask_x64(k => {
          (second[k] == low[k].wrapping_sub(high[k]))
            & (low[k] != high[k])
            & (high[k] != closed)
            & (low[k] <= up_to)
        })
      } else {
        found &= masks.bitmask_x64(k => (low[k] == high[k]) & (high[k] != closed))
        on_none = found & masks.bitmask_x64(k => high[k] == zero)
        wraps_on_none += on_none.count_ones()
        found ^= on_none
      }

      if found == 0 { continue }
      (columns, width) = (@board.columns_left(block), form.widths[turn])
      spots = found & masks.bitmask_x64(k => columns[k] >= width)
      wraps_on_items += (found ^ spots).count_ones()

      // Indexing the rows themselves by a variable would keep them out of registers.
      var lows = [closed; lanes], highs = [closed; lanes]
      for k in 0..lanes { lows[k] = low[k] }
      for k in 0..lanes { highs[k] = high[k] }
      landings.reserve(lanes)
      found = spots
      while found != 0 {
        lane = found.trailing_zeros()
        landings.push(Landing {
          low: u16(lows[lane].number()),
          high: u16(highs[lane].number()),
          at: u16(block + lane),
          stamp: u8(turn),
        })

        found &= found - 1
      }
    }
  }

  (wraps_on_items, wraps_on_none)
}

// Finds each corner that a small item would have if it were lifted, and one other were too. It
// stores the other's tag for each, or 0 if no other has to go, and returns how many it stored.
pub inline fn Tags.list_reach(edit self, index: Size, edit reached: List<T>) -> Size {
  board = @board
  placed = board.placed[index]
  form = board.forms[placed.form]
  cells = form.cell_table()
  home = board.width + placed.spot.at
  for cell in cells {
    @tags[home + cell.offsets[placed.spot.stamp]] = T.low_bits_of(0)
  }

  closed = @closed
  var count = 0, highs = [closed; lanes + 1]
  for stamp_index, stamp in form.stamps() {
    last = board.owners.size - stamp.span
    reached.grow_to(count + last + 1 + lanes, closed)
    for block in 0..=last by lanes {
      (low, high) = extremes(@window_at(block), cells, stamp_index)
      var found = corners_up_to(block, last)
        & masks.bitmask_x64(k => (low[k] == high[k]) & (high[k] != closed))
      for k in 0..lanes { highs[k] = high[k] }

      // A block has a few corners. Storing four whether or not they're there saves a branch that
      // would go either way.
      var at = count
      count += found.count_ones()
      loop {
        edit slots = reached[at..at + 4]
        for k in 0..4 {
          slots[k] = highs[found.trailing_zeros()]
          found = masks.clear_first_set_bit(found)
        }

        at += 4
        if found == 0 { break }
      }
    }
  }

  own = T.low_bits_of(u32(index + 1))
  for cell in cells { @tags[home + cell.offsets[placed.spot.stamp]] = own }
  count
}

// A group of free cells that are joined by their sides. The end of a row counts as beside the start
// of the next, as it is for a stamp that wraps around.
pub data Hole {
  // How many of its cells are outside all pockets, and how many aren't.
  open: u16 = 0,
  pocketed: u16 = 0,
  // The zones that may use any of those in pockets.
  zones: ZoneSet = 0,
}

// Visits each hole, and then visits it again with the tag of each cell that's beside it, and a
// number that no other hole has. The free cells have to be open, and are left closed.
pub inline fn Tags.each_hole(edit self, visit: fn(Hole), visit_side: fn(Hole, u16, Size)) {
  board = @board
  width = board.width
  closed = @closed

  // A cell is closed as it joins the queue, which has room for one more store that isn't kept.
  var queue = List.filled(board.free.count() + 1, 0), number: u16 = 0
  edit tags = @tags[..]
  board.free.each_cell(seed => {
    if tags[width + seed] == closed { return }
    queue[0] = width + seed
    tags[width + seed] = closed
    var open = 0, zones: ZoneSet = 0, next = 0, size = 1
    while next < size {
      at = queue[next]
      next += 1
      open_to = board.open_to[at - width]
      open += Int(open_to == every_zone)
      zones |= if open_to == every_zone { 0 } else { open_to }
      each_side(at, width, side => {
        is_free = tags[side].number() == 0
        queue[size] = side
        size += Int(is_free)
        tags[side] = if is_free { closed } else { tags[side] }
      })
    }

    hole = Hole { open: u16(open), pocketed: u16(size - open), zones }
    number += 1
    visit(hole)
    for at in queue[..size] {
      each_side(at, width, side => visit_side(hole, number, tags[side].number()))
    }
  })
}

inline fn each_side(cell: Int, width: Int, visit: fn(Int)) {
  visit(cell - width)
  visit(cell - 1)
  visit(cell + 1)
  visit(cell + width)
}

// A narrow copy of the board's grid, for finding every corner where a form would cover few items.
//
// The lowest and the highest tag under a stamp are the same only if it covers just one item, so
// taking those two for many corners at once tells which items each would displace.

import masks
import ../../board/board { Board }
import ../../board/form { Cell, Form, max_small_span }
import ../../board/zones { ZoneSet, every_zone }

// A cell's tag is 0 if it's free, or one more than the index of its item. The narrowest type that
// has room for them is the fastest.
pub trait Tag {
  low_bits_of(number: u32) -> Self
  number(self) -> Size
  wrapping_sub(self, other: Self) -> Self
}

pub u8 is Tag {
  fn low_bits_of(number: u32) -> u8 { u8.wrap(number) }
  fn number(self) -> Size { self }
  fn wrapping_sub(self, other: u8) -> u8 { self -% other }
}

pub u16 is Tag {
  fn low_bits_of(number: u32) -> u16 { u16.wrap(number) }
  fn number(self) -> Size { self }
  fn wrapping_sub(self, other: u16) -> u16 { self -% other }
}

// A scan tries this many corners together.
const lanes = 64

// It reads this many cells for them.
const window = lanes + max_small_span

// The first two of a form's stamps, or the last two.
type Pair = Int where 0 <= it < 2

pub type Tags<T: Tag + Ordered + Plain> {
  board: read Board,
  // Cell 0 comes after a row of margin, and there's more at the end.
  tags: List<T>,
  // This is the tag of cells that can't be used, and is higher than any item's.
  closed: T,
}

pub fn Tags.new(board: Board) -> Tags<T> {
  closed = T.low_bits_of(u32(board.placed.size + 1))
  if closed.number() != board.placed.size + 1 { panic("the tags are too narrow") }
  Tags { board, tags: List.filled(board.owners.size + 2 * board.width + window, closed), closed }
}

// Copies the board's grid. It closes walls, pinned items, and pockets that take none of these
// zones.
pub simd fn Tags.read(edit self, zones: ZoneSet) {
  board = @board
  closed = @closed
  edit tags = @tags[board.width..board.width + board.owners.size]
  open_to = board.open_to[..tags.size]
  owners = board.owners[..tags.size]
  for cell in 0..tags.size {
    is_open = ((open_to[cell] & zones) != 0) & ((owners[cell] & 1) == 0)
    tags[cell] = if is_open { T.low_bits_of(owners[cell] >> 1) } else { closed }
  }
}

pub fn Tags.close(edit self, cell: Size) { @tags[@board.width + cell] = @closed }

inline fn Tags.window_at(self, cell: Size) -> [T] { @tags[@board.width + cell..][..window] }

// For two stamps and a block of corners, the lowest and the highest tag that isn't 0 under each.
data Extremes<T> { low: [[T; lanes]; 2], high: [[T; lanes]; 2] }

// Taking two stamps at a time halves the work of the loop around this. If the form only has the
// first of them, the second seems to be on closed cells everywhere.
inline fn Tags.extremes(self, form: Form, pair: Pair, block: Size) -> Extremes<T> {
  (zero, one) = (T.low_bits_of(0), T.low_bits_of(1))
  minus_one = zero.wrapping_sub(one)
  tags = @window_at(block)

  // Taking 1 from each tag wraps 0 around, to come after all the others.
  var low = [[minus_one; lanes]; 2], high = [[zero; lanes]; 2]
  least_high = if 2 * pair + 1 < form.stamps().size { zero } else { @closed }
  for k in 0..lanes { high[1][k] = least_high }
  for cell in form.cell_table() {
    for i in 0..2 {
      row = tags[cell.offsets[2 * pair + i]..][..lanes]
      for k in 0..lanes { low[i][k] = min(low[i][k], row[k].wrapping_sub(one)) }
      for k in 0..lanes { high[i][k] = max(high[i][k], row[k]) }
    }
  }

  for i in 0..2 {
    for k in 0..lanes { low[i][k] = low[i][k].wrapping_sub(minus_one) }
  }

  Extremes { low, high }
}

// Returns a bit for each corner of a block, up to the last.
fn corners_up_to(block: Size, last: Size) -> u64 {
  if last < block { 0 } else { u64.max_value() >> max(block + lanes - 1 - last, 0) }
}

// Where a stamp lies on at most two items. `low` and `high` are their tags, which are the same if
// there's just one.
pub data TaggedSpot { low: u16 = 0, high: u16 = 0, at: u16 = 0, stamp: u8 = 0 }

// Lists the spots where a small form would lie on just one item, or if `on_two` is true, on just
// two, of which one's tag is at most `up_to`. Returns how many such corners wrap around the bag's
// edge instead, and how many that are on no item do.
pub inline fn Tags.list_spots(
  self,
  form: Form,
  on_two: Bool,
  up_to: T,
  edit listed: List<TaggedSpot>,
) -> (Size, Size) {
  (closed, zero) = (@closed, T.low_bits_of(0))
  var wraps_on_items = 0, wraps_on_none = 0
  for pair in 0..form.stamps().size.ceil_div(2) {
    for block in 0..@board.owners.size by lanes {
      Extremes { low, high } = @extremes(form, pair, block)
      var second = [[zero; lanes]; 2]
      if on_two {
        // Taking the highest from each tag wraps the others around, and leaves the next highest on
        // top.
        tags = @window_at(block)
        for cell in form.cell_table() {
          for i in 0..2 {
            row = tags[cell.offsets[2 * pair + i]..][..lanes]
            for k in 0..lanes {
              second[i][k] = max(second[i][k], row[k].wrapping_sub(high[i][k]))
            }
          }
        }
      }

      for i in 0..2 {
        found = masks.bitmask_x64(k => {
          is_on_one = low[i][k] == high[i][k]
          is_wanted = (second[i][k] == low[i][k].wrapping_sub(high[i][k])) & (low[i][k] <= up_to)
          (high[i][k] != closed) & if on_two { is_wanted & (not is_on_one) } else { is_on_one }
        })

        if found == 0 { continue }
        stamp = 2 * pair + i
        (columns, width) = (@board.columns_left(block), form.widths[stamp])
        var spots = found & masks.bitmask_x64(k => columns[k] >= width)
        if spots != found {
          wraps =
            (found ^ spots) & corners_up_to(block, @board.owners.size - form.stamps()[stamp].span)
          on_none = (wraps & masks.bitmask_x64(k => high[i][k] == zero)).count_ones()
          wraps_on_none += on_none
          wraps_on_items += wraps.count_ones() - on_none
        }

        // Indexing the rows themselves by a variable would keep them out of registers.
        var lows = [closed; lanes], highs = [closed; lanes]
        for k in 0..lanes { lows[k] = low[i][k] }
        for k in 0..lanes { highs[k] = high[i][k] }
        start = listed.size
        listed.grow_by(spots.count_ones(), TaggedSpot {})
        for edit spot in listed[start..] {
          lane = spots.trailing_zeros()
          spot = TaggedSpot {
            low: u16(lows[lane].number()),
            high: u16(highs[lane].number()),
            at: u16(block + lane),
            stamp: u8(stamp),
          }

          spots = masks.clear_first_set_bit(spots)
        }
      }
    }
  }

  (wraps_on_items, wraps_on_none)
}

// Finds each corner that a small item would have if it were lifted, and one other were too. It
// stores the other's tag for each, or 0 if no other has to go, and returns how many it stored.
pub inline fn Tags.list_reach(edit self, index: Size, edit reached: List<T>) -> Size {
  board = @board
  placed = board.placed[index]
  form = board.forms[placed.form]
  cells = form.cell_table()
  home = board.width + placed.spot.at
  for cell in cells {
    @tags[home + cell.offsets[placed.spot.stamp]] = T.low_bits_of(0)
  }

  closed = @closed
  reached.grow_to(4 * (board.owners.size + lanes), closed)
  var count = 0, highs = [closed; lanes + 1]
  for pair in 0..form.stamps().size.ceil_div(2) {
    for block in 0..board.owners.size by lanes {
      Extremes { low, high } = @extremes(form, pair, block)
      for i in 0..2 {
        var found = masks.bitmask_x64(k => (low[i][k] == high[i][k]) & (high[i][k] != closed))
        for k in 0..lanes { highs[k] = high[i][k] }

        // A block has a few corners. Storing four whether or not they're there saves a branch that
        // would go either way.
        edit slots = reached[count..][..lanes]
        found_count = found.count_ones()
        for k in 0..4 {
          slots[k] = highs[found.trailing_zeros()]
          found = masks.clear_first_set_bit(found)
        }

        for k in 4..found_count {
          slots[k] = highs[found.trailing_zeros()]
          found = masks.clear_first_set_bit(found)
        }

        count += found_count
      }
    }
  }

  own = T.low_bits_of(u32(index + 1))
  for cell in cells { @tags[home + cell.offsets[placed.spot.stamp]] = own }
  count
}

// A group of free cells that are joined by their sides. The end of a row counts as beside the start
// of the next, as it is for a stamp that wraps around.
pub data Hole {
  // How many of its cells are outside all pockets, and how many aren't.
  open: u16 = 0,
  pocketed: u16 = 0,
  // The zones that may use any of those in pockets.
  zones: ZoneSet = 0,
}

// Visits each hole, and then visits it again with the tag of each cell that's beside it, and a
// number that no other hole has. The free cells have to be open, and are left closed.
pub inline fn Tags.each_hole(edit self, visit: fn(Hole), visit_side: fn(Hole, u16, Size)) {
  board = @board
  width = board.width
  closed = @closed

  // A cell is closed as it joins the queue, which has room for one more store that isn't kept.
  var queue = List.filled(board.free.count() + 1, 0), number: u16 = 0
  edit tags = @tags[..]
  for seed in board.free.cells() {
    if tags[width + seed] == closed { continue }
    queue[0] = width + seed
    tags[width + seed] = closed
    var open = 0, zones: ZoneSet = 0, next = 0, size = 1
    while next < size {
      at = queue[next]
      next += 1
      open_to = board.open_to[at - width]
      open += Int(open_to == every_zone)
      zones |= if open_to == every_zone { 0 } else { open_to }
      each_side(at, width, side => {
        is_free = tags[side].number() == 0
        queue[size] = side
        size += Int(is_free)
        tags[side] = if is_free { closed } else { tags[side] }
      })
    }

    hole = Hole { open: u16(open), pocketed: u16(size - open), zones }
    number += 1
    visit(hole)
    for at in queue[..size] {
      each_side(at, width, side => visit_side(hole, number, tags[side].number()))
    }
  }
}

inline fn each_side(cell: Int, width: Int, visit: fn(Int)) {
  visit(cell - width)
  visit(cell - 1)
  visit(cell + 1)
  visit(cell + width)
}

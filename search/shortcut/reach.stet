// Counts, for pairs of items, the corners that the first has with both lifted. That's done for the
// openers, and only if need be for the rest.
//
// The counts may be too high, since they go by rough sets of zones, but are never too low.

import ../../board/board { Board }
import ./profile { Fact, group_size }
import ./survey { Survey }
import ./tags { Tag, Tags }

// This is more corners than a bag that can be surveyed has.
const unknown = 1 << 20

pub type Reach {
  // A row has a count for each tag. The first row is for every item that hasn't been scanned for.
  counts: List<Fact>,
  row_size: Size,
  row_starts: List<u32>,
  pub readonly has_openers: Bool = false,
  pub readonly has_all: Bool = false,
}

pub fn Reach.new(board: Board) -> Reach {
  row_size = board.placed.size.round_up(group_size) + 1
  counts = List<Fact>.filled(row_size, unknown)
  Reach { counts, row_size, row_starts: List.filled(row_size, u32(0)) }
}

// A scan goes over the whole bag for each item, so this keeps it to a fraction of a millisecond.
const max_cells_scanned = 1 << 18

// This and the next do nothing if they'd take too long.
pub fn Reach.add_openers<T: Tag + Ordered + Plain>(
  edit self,
  board: Board,
  survey: Survey,
  edit tags: Tags<T>,
) {
  if not @has_openers { @has_openers = @scan(board, survey.openers, edit tags) }
}

pub fn Reach.add_the_rest<T: Tag + Ordered + Plain>(
  edit self,
  board: Board,
  survey: Survey,
  edit tags: Tags<T>,
) {
  if not @has_openers { return }
  var rest = List<u16>()
  for index, placed in board.placed {
    if not (placed.is_pinned or survey.is_opener(index)) { rest.push(u16(index)) }
  }

  @has_all = @scan(board, rest, edit tags)
}

// Returns whether it could.
simd fn Reach.scan<T: Tag + Ordered + Plain>(
  edit self,
  board: Board,
  items: [u16],
  edit tags: Tags<T>,
) -> Bool {
  if items.size * board.owners.size > max_cells_scanned { return false }
  var zones_left: u8 = 0
  for index in items {
    if not board.forms[board.placed[index].form].is_small() { return false }
    zones_left |= board.placed[index].zone_set
  }

  first_row = @counts.size
  @counts.grow_by(items.size * @row_size, 0)
  var reached = List<T>()
  while zones_left != 0 {
    zone = u8(1) << zones_left.trailing_zeros()
    zones_left ^= zone
    tags.read(zone)
    for rank, index in items {
      if board.placed[index].zone_set != zone { continue }
      count = tags.list_reach(index, edit reached)
      start = first_row + rank * @row_size
      @row_starts[index] = u32(start)
      edit row = @counts[start..start + @row_size]
      for tag in reached[..count] { row[tag.number()] += 1 }
    }
  }

  true
}

// Returns the corners that an item has with just itself lifted, including where it lies.
pub inline fn Reach.alone(self, index: Size) -> Fact { @counts[@row_starts[index]] }

// Returns the corners that put it on each item of a group.
pub inline fn Reach.onto_group(self, index: Size, group: Size) -> [Fact] {
  start = Int(@row_starts[index]) + 1 + group * group_size
  @counts[start..start + group_size]
}

pub inline fn Reach.onto(self, index: Size, other: Size) -> Fact {
  @counts[Int(@row_starts[index]) + 1 + other]
}

// Returns the most spots that it has with another lifted too, apart from where it lies.
pub inline fn Reach.most_spots(self, index: Size, other: Size) -> i32 {
  @alone(index) - 1 + @onto(index, other)
}

// Counts, for each opener and each other item, the corners that the opener has with both lifted.
//
// The counts may be too high, since they go by rough sets of zones, but are never too low.

import ./board { Board, zone_set }
import ./profile { Fact, group_size }
import ./survey { Survey }
import ./tags { Tag, Tags }

// This is more corners than a bag that can be surveyed has.
const unknown = 1 << 20

pub type Reach {
  // A row has a count for each tag. The first row is for every item that hasn't been scanned for.
  counts: List<Fact>,
  row_size: Size,
  row_starts: List<u32>,
  pub readonly is_scanned: Bool = false,
}

pub fn Reach.new(board: Board) -> Reach {
  row_size = board.placed.size.round_up(group_size) + 1
  counts = List<Fact>.filled(row_size, unknown)
  Reach { counts, row_size, row_starts: List.filled(board.placed.size, u32(0)) }
}

// A scan goes over the whole bag for each opener, so this keeps it to a fraction of a millisecond.
const max_cells_scanned = 1 << 18

// It does nothing if that would take too long, or has been done.
pub simd fn Reach.scan<T: Tag + Ordered + Plain>(
  edit self,
  board: Board,
  survey: Survey,
  edit tags: Tags<T>,
) {
  if @is_scanned or survey.openers.size * board.owners.size > max_cells_scanned { return }
  var zones_left: u8 = 0
  for index in survey.openers {
    if not board.forms[board.placed[index].form].is_small() { return }
    zones_left |= board.placed[index].zone_set
  }

  @is_scanned = true
  @counts.grow_by(survey.openers.size * @row_size, 0)
  var reached = List<T>()
  while zones_left != 0 {
    zone = u8(1) << zones_left.trailing_zeros()
    zones_left ^= zone
    tags.read(zone)
    for rank, index in survey.openers {
      if board.placed[index].zone_set != zone { continue }
      count = tags.list_reach(index, edit reached)
      start = (rank + 1) * @row_size
      @row_starts[index] = u32(start)
      edit row = @counts[start..start + @row_size]
      for tag in reached[..count] { row[tag.number()] += 1 }
    }
  }
}

// Returns the corners that an item has with just itself lifted, including where it lies.
pub inline fn Reach.alone(self, index: Size) -> Fact { @counts[@row_starts[index]] }

// Returns the corners that put it on each item of a group.
pub inline fn Reach.onto_group(self, index: Size, group: Size) -> [Fact] {
  start = Int(@row_starts[index]) + 1 + group * group_size
  @counts[start..start + group_size]
}

pub inline fn Reach.onto(self, index: Size, other: Size) -> Fact {
  @counts[Int(@row_starts[index]) + 1 + other]
}

// Returns the most spots that it has with another lifted too, apart from where it lies.
pub inline fn Reach.most_spots(self, index: Size, other: Size) -> i32 {
  @alone(index) - 1 + @onto(index, other)
}

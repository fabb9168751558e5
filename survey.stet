// Finds, in two passes over the whole bag, which items the new one could displace, and how much
// free room is beside each.

import ./board { Board, Newcomer, ZoneSet, every_zone, zone_set, zones_told_apart }
import ./tags { Hole, Tag, Tags }

// The largest bag that can be surveyed, so that counts of its cells and items fit in 15 bits.
pub const max_cells = 32_000

// What's known about one item.
pub data Note {
  // How many spots the new item would have if just this one were gone. If it has any, this item is
  // called an opener.
  openings: u32 = 0,
  // This is all the holes that are beside it, added together.
  holes: Hole = Hole {},
  last_hole: u16 = 0,
  // This stands for the one with the most cells outside pockets. Its low 16 bits are the hole's
  // number, and the rest are that count, or 255 if it's more.
  main_hole: u32 = 0,
}

pub type Survey {
  pub readonly free_count: Size,
  // These are by tag.
  notes: List<Note>,
  // These are indexes of items, in order.
  pub readonly openers: List<u16> = [],
  // For each spot where the new item would cover just two items, their indexes, the lower first.
  pub readonly straddles: List<(i16, i16)> = [],
  // How many of the new item's corners wrap around the bag's edge, and cover 0, 1 and 2 items.
  pub readonly wraps: [Size; 3] = [0; 3],
  // For each bit of a set of zones, the most cells that those zones may use in any one hole.
  largest_holes: [u16; 8] = [0; 8],
}

// The new item has to be small, and must not fit as things stand.
pub fn Survey.new<T: Tag + Ordered + Plain>(
  board: Board,
  newcomer: Newcomer,
  edit tags: Tags<T>,
) -> Survey {
  require board.owners.size <= max_cells

  notes = List.filled(board.placed.size + 2, Note {})
  var survey = Survey { free_count: board.free.count(), notes }

  // Who's an opener decides what the search costs, so a rough set of zones won't do.
  tags.read(zone_set(newcomer.zone))
  if board.zones.size > zones_told_apart {
    var barred = copy board.cells
    barred.remove_all(board.zones[newcomer.zone].allowed)
    barred.each_cell(cell => tags.close(cell))
  }

  survey.find_spots(board, newcomer, tags)
  tags.read(every_zone)
  survey.measure_holes(edit tags)
  survey
}

pub fn Survey.note(self, index: Size) -> Note { @notes[index + 1] }

pub fn Survey.is_opener(self, index: Size) -> Bool { @note(index).openings > 0 }

// The set has at most one zone's bit.
pub fn Survey.largest_hole(self, zone: ZoneSet) -> Size {
  @largest_holes[zone.trailing_zeros() % 8]
}

// Each thing is stored whether or not it's wanted, and only counted if it is, to save branches.
simd fn Survey.find_spots<T: Tag + Ordered + Plain>(
  edit self,
  board: Board,
  newcomer: Newcomer,
  tags: Tags<T>,
) {
  width = u32(board.width)
  var count = 0, wraps_all = 0, wraps_on_items = 0, wraps_on_two = 0
  for index, stamp in newcomer.form.stamps() {
    last_column = u32(board.width - stamp.width)
    @straddles.grow_to(count + board.owners.size + 1, (0, 0))
    edit straddles = @straddles[..]
    edit notes = @notes[..]
    tags.each_corner(newcomer.form, index, (at, low, high) => {
      is_spot = u32(at) % width <= last_column
      wraps = not is_spot
      wraps_all += Int(wraps)
      wraps_on_items += Int(wraps & (high != 0))
      wraps_on_two += Int(wraps & (low != high))
      notes[low].openings += u32(Int(is_spot & (low == high)))
      straddles[count] = (i16(low - 1), i16(high - 1))
      count += Int(is_spot & (low != high))
    })
  }

  @straddles.truncate(count)
  @wraps = [wraps_all - wraps_on_items, wraps_on_items - wraps_on_two, wraps_on_two]

  @openers.grow_to(board.placed.size, 0)
  count = 0
  for index in 0..board.placed.size {
    @openers[count] = u16(index)
    count += Int(@is_opener(index))
  }

  @openers.truncate(count)
}

const zone_bits: [ZoneSet; 8] = [0, 2, 4, 8, 16, 32, 64, 128]

simd fn Survey.measure_holes<T: Tag + Ordered + Plain>(edit self, edit tags: Tags<T>) {
  var largest = [u16(0); 8]
  edit notes = @notes[..]
  tags.each_hole(
    hole => {
      size = hole.open + hole.pocketed
      for k in 0..8 {
        largest[k] =
          max(largest[k], if (hole.zones & zone_bits[k]) != 0 { size } else { hole.open })
      }
    },
    (hole, number, tag) => {
      edit note = notes[tag]
      is_new = note.last_hole != number
      note.holes.open += if is_new { hole.open } else { 0 }
      note.holes.pocketed += if is_new { hole.pocketed } else { 0 }
      note.holes.zones |= hole.zones
      note.last_hole = number
      note.main_hole = max(note.main_hole, (u32(min(hole.open, 255)) << 16) | u32(number))
    },
  )

  @largest_holes = largest
}

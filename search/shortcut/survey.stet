// Finds, in a few passes over the whole bag, which items the new one could displace, and how much
// free room is beside each.

import ../../board/board { Board, Newcomer, Placed }
import ../../board/form { Form }
import ../../board/zones { ZoneSet, every_zone, zone_set, zones_told_apart }
import ./tags { Hole, Tag, TaggedSpot, Tags }

// The largest bag that can be surveyed, so that counts of its cells and items fit in 15 bits.
pub const max_cells = 32_000

// What's known about one item.
pub data Note {
  // How many spots the new item would have if just this one were gone. If it has any, this item is
  // called an opener.
  openings: u32 = 0,
  // Those spots end here in the survey's list.
  openings_end: u32 = 0,
  // This is all the holes that are beside it, added together.
  holes: Hole = Hole {},
  last_hole: u16 = 0,
  // This stands for the one with the most cells outside pockets. Its low 16 bits are the hole's
  // number, and the rest are that count, or 255 if it's more.
  main_hole: u32 = 0,
}

pub type Survey {
  pub readonly free_count: Size,
  // These are by tag.
  notes: List<Note>,
  // These are indexes of items, in order.
  pub readonly openers: List<u16> = [],
  // These are the spots where the new item would lie on just one other, grouped by that one.
  all_openings: List<TaggedSpot> = [],
  // These are those where it would lie on just two, once they've been looked for.
  pub readonly straddles: List<TaggedSpot> = [],
  // How many of the new item's corners wrap around the bag's edge, and cover 0, 1 and 2 items.
  pub readonly wraps: [Size; 3] = [0; 3],
  // For zone 0, the most cells outside pockets in any one hole. For each other bit of a set of
  // zones, the size of the largest hole that has pocket cells for those zones.
  largest_holes: [u16; 8] = [0; 8],
}

// The new item has to be small, and must not fit as things stand.
pub fn Survey.new<T: Tag + Ordered + Plain>(
  board: Board,
  newcomer: Newcomer,
  edit tags: Tags<T>,
) -> Survey {
  require board.owners.size <= max_cells

  notes = List.filled(board.placed.size + 2, Note {})
  var survey = Survey { free_count: board.free.count(), notes }

  tags.read(every_zone)
  survey.measure_holes(edit tags)

  // Who's an opener decides what the search costs, so a rough set of zones won't do.
  tags.read(zone_set(newcomer.zone))
  if board.zones.size > zones_told_apart {
    var barred = copy board.cells
    barred.remove_all(board.zones[newcomer.zone].allowed)
    for cell in barred.cells() { tags.close(cell) }
  }

  survey.find_openers(board, newcomer.form, tags)
  survey
}

pub fn Survey.note(self, index: Size) -> Note { @notes[index + 1] }

pub fn Survey.is_opener(self, index: Size) -> Bool { @note(index).openings > 0 }

pub fn Survey.openings(self, index: Size) -> [TaggedSpot] {
  note = @note(index)
  @all_openings[note.openings_end - note.openings..note.openings_end]
}

// Returns the zone whose spots in the free cells are the same as an item's, if it's joined. That's
// 0 if no hole that's large enough is in its pockets, and none if no hole is large enough at all.
pub fn Survey.zone_for_holes(self, placed: Placed, area: Size) -> Size? {
  if area <= @largest_holes[placed.zone_set.trailing_zeros()] { return placed.zone }
  if area <= @largest_holes[0] { 0 } else { none }
}

simd fn Survey.find_openers<T: Tag + Ordered + Plain>(
  edit self,
  board: Board,
  form: Form,
  tags: Tags<T>,
) {
  var found = List<TaggedSpot>()
  (@wraps[1], @wraps[0]) = tags.list_spots(form, false, T.low_bits_of(0), edit found)
  if found.is_empty() { return }
  for spot in found { @notes[spot.low].openings += 1 }

  // Each index is stored whether or not it's an opener's, and only counted if it is, to save a
  // branch.
  @openers.grow_to(board.placed.size, 0)
  var count = 0
  for index in 0..board.placed.size {
    @openers[count] = u16(index)
    count += Int(@is_opener(index))
  }

  @openers.truncate(count)
  var start: u32 = 0
  for index in @openers {
    @notes[index + 1].openings_end = start
    start += @notes[index + 1].openings
  }

  @all_openings.grow_to(found.size, TaggedSpot {})
  for spot in found {
    edit end = @notes[spot.low].openings_end
    @all_openings[end] = spot
    end += 1
  }
}

// Finds the straddles that are on any of the first few items. The tags have to be as `new` left
// them.
pub simd fn Survey.find_straddles<T: Tag + Ordered + Plain>(
  edit self,
  form: Form,
  tags: Tags<T>,
  rows: Size,
) {
  @wraps[2] = tags.list_spots(form, true, T.low_bits_of(u32(rows)), edit @straddles).0
}

const zone_bits: [ZoneSet; 8] = [1, 2, 4, 8, 16, 32, 64, 128]

simd fn Survey.measure_holes<T: Tag + Ordered + Plain>(edit self, edit tags: Tags<T>) {
  var largest = [u16(0); 8]
  edit notes = @notes[..]
  tags.each_hole(
    hole => {
      size = hole.open + hole.pocketed
      for k in 0..8 {
        largest[k] = max(
          largest[k],
          if (hole.zones & zone_bits[k]) != 0 { size } else if k == 0 { hole.open } else { 0 },
        )
      }
    },
    (hole, number, tag) => {
      edit note = notes[tag]
      is_new = note.last_hole != number
      note.holes.open += if is_new { hole.open } else { 0 }
      note.holes.pocketed += if is_new { hole.pocketed } else { 0 }
      note.holes.zones |= hole.zones
      note.last_hole = number
      note.main_hole = max(note.main_hole, (u32(min(hole.open, 255)) << 16) | u32(number))
    },
  )

  @largest_holes = largest
}

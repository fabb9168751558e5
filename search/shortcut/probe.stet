// Quick looks at where items could go, in a copy of the free cells that has a word for each row.
//
// Shifting that takes one instruction for eight rows, and nothing wraps around the bag's edge. It's
// only for a bag that's at most 64 cells wide, and for forms that have tiles.
//
// A thorough look can cost far more than the attempt that it might save. So each has only so many
// steps, and if those run out, it says that the attempt could work.

import ../../board/board { Board, Placed, row_margin }
import ../../board/form { Bounds, Form, Tile, tile_size }
import ./tags { TaggedSpot }

// A scan tries this many rows of corners together.
const lanes = 8

// It reads this many rows for them.
const window = lanes + tile_size

// This is no `Meter`, and its prices aren't in steps.stet, since running out of it never changes an
// answer. It only leaves more attempts to make.
pub data Budget {
  // This is for all the calls of `could_work` and `free_spots` together.
  steps: Size,
  // One look may cost this many times what the attempt would be charged for its scans.
  patience: Size = 4,
}

fn steps_to_scan(form: Form) -> Size { 16 + 4 * form.shape.area }

// How many spots a form has in the free cells of one zone.
data Vacancy { zone: u32 = u32.max_value(), spots: u32 = 0 }

// Each form has this many vacancies remembered, and zones beyond that many share the slots.
const vacancy_slots = 8

pub type Probe {
  board: read Board,
  // These are the free cells, plus those of the lifted items, less those that are chosen.
  room: List<u64>,
  // How many rows end with a free cell while the next starts with one.
  pub readonly edge_links: Size,
  vacancies: List<Vacancy>,
  budget: Budget,
}

pub simd fn Probe.new(board: Board, budget: Budget) -> Probe {
  var room = List.filled(board.height + row_margin, u64(0)), edge_links = 0, ends_free: u64 = 0
  for y in 0..board.height {
    room[y] = board.free.run(y * board.width, board.width)
    edge_links += Int(ends_free & room[y])
    ends_free = room[y] >> (board.width - 1)
  }

  vacancies = List.filled(board.forms.size * vacancy_slots, Vacancy {})
  Probe { board, room, edge_links, vacancies, budget }
}

// Returns how many spots one of the board's forms has in the free cells of a zone, or none if there
// aren't the steps left to count them.
pub inline fn Probe.free_spots(edit self, form: Size, zone: Size) -> u32? {
  slot = form * vacancy_slots + zone % vacancy_slots
  if @vacancies[slot].zone != zone {
    steps = @board.height.ceil_div(lanes) * steps_to_scan(@board.forms[form])
    @budget.steps = try Size.of(@budget.steps - steps)
    spots = @count_spots(@board.forms[form], @board.zone_rows(zone))
    @vacancies[slot] = Vacancy { zone: u32(zone), spots: u32(spots) }
  }

  @vacancies[slot].spots
}

simd fn Probe.count_spots(self, form: Form, allowed: [u64]) -> Size {
  var counts = [0; lanes]
  for top in 0..@board.height by lanes {
    fits = corners_from(@room, allowed, form, top)
    var live: u32 = 0
    for k in 0..lanes {
      live |= if (fits[0][k] | fits[1][k] | fits[2][k] | fits[3][k]) != 0 { u32(1) << k } else { 0 }
    }

    if live == 0 { continue }
    for stamp in 0..4 {
      for k in 0..lanes { counts[k] += fits[stamp][k].count_ones() }
    }
  }

  counts.sum()
}

// Returns, for each stamp, the corners in some rows where it lies in the room, on allowed cells.
inline fn corners_from(room: [u64], allowed: [u64], form: Form, top: Size) -> [[u64; lanes]; 4] {
  (in_room, in_zone) = (room[top..][..window], allowed[top..][..window])
  var rows = [u64(0); window]
  for k in 0..window { rows[k] = in_room[k] & in_zone[k] }

  var fits = [[u64(0); lanes]; 4]
  for stamp in 0..4 {
    everywhere = if stamp < form.stamps().size { u64.max_value() } else { 0 }
    for k in 0..lanes { fits[stamp][k] = everywhere }
  }

  for cell in form.cell_table() {
    for stamp in 0..4 {
      (x, y) = (cell.x[stamp], Int(cell.y[stamp]))
      for k in 0..lanes { fits[stamp][k] &= rows[y + k] >> x }
    }
  }

  fits
}

// Two lifted items, or the same one twice. `first` has no spot in the free cells, and nor has
// `second` if `second_stays` is true. A probe is quickest if `first` is the less likely to find a
// spot.
pub data Lifted { first: Size, second: Size, second_stays: Bool }

// Returns false only if the new item can't have any of these spots while the lifted items get new
// ones.
pub simd fn Probe.could_work(edit self, new: Form, spots: [TaggedSpot], lifted: Lifted) -> Bool {
  board = @board
  (a, b) = (board.placed[lifted.first], board.placed[lifted.second])
  (form_a, form_b) = (board.forms[a.form], board.forms[b.form])
  if not (new.has_tiles & form_a.has_tiles & form_b.has_tiles) { return true }

  fit_steps = new.fit_steps + form_a.fit_steps + form_b.fit_steps
  allowance = min(@budget.steps, @budget.patience * fit_steps)
  var steps_left: Size = allowance
  edit room = @room[..]
  are_two = lifted.second != lifted.first
  flip_item(edit room, form_a, a)
  if are_two { flip_item(edit room, form_b, b) }

  near = if a.bounds.top < b.bounds.top { [a.bounds, b.bounds] } else { [b.bounds, a.bounds] }
  next: Size? = if lifted.second_stays { lifted.second } else { none }
  var could_work = false
  for spot in spots {
    tile = new.tiles[spot.stamp]
    (x, y) = (spot.at % u16(board.width), spot.at / u16(board.width))
    flip(edit room, tile, x, y)
    could_work = have_spots(board, edit room, lifted.first, next, near, edit steps_left)
    flip(edit room, tile, x, y)
    if could_work { break }
  }

  flip_item(edit room, form_a, a)
  if are_two { flip_item(edit room, form_b, b) }
  @budget.steps -= allowance - steps_left
  could_work
}

// Returns false only if an item has no new spot in the rows of another, with both lifted.
pub simd fn Probe.may_cover(edit self, index: Size, other: Size) -> Bool {
  board = @board
  (a, b) = (board.placed[index], board.placed[other])
  (form_a, form_b) = (board.forms[a.form], board.forms[b.form])
  if not (form_a.has_tiles & form_b.has_tiles) { return true }

  edit room = @room[..]
  flip_item(edit room, form_a, a)
  flip_item(edit room, form_b, b)
  var steps_left: Size = @budget.patience * form_a.fit_steps
  has_spot = have_spots(board, edit room, index, none, [b.bounds, b.bounds], edit steps_left)
  flip_item(edit room, form_a, a)
  flip_item(edit room, form_b, b)
  has_spot
}

inline fn flip_item(edit room: [u64], form: Form, placed: Placed) {
  flip(edit room, form.tiles[placed.spot.stamp], placed.bounds.left, placed.bounds.top)
}

// Adds a tile's cells to the room, or takes them out if they're there.
inline fn flip(edit room: [u64], tile: Tile, x: Int, y: Int) {
  require 0 <= x < 64

  edit rows = room[y..][..tile_size]
  for k in 0..tile_size { rows[k] ^= u64(tile[k]) <<% x }
}

// Whether an item has a new spot that reaches into the rows of either of two others, and that
// leaves one there for the next item, if there is one. The higher of the two comes first. It also
// returns true if the steps run out.
// allow(deep-input): it calls itself with no next item, and that call goes no deeper.
simd fn have_spots(
  board: Board,
  edit room: [u64],
  index: Size,
  next: Size?,
  near: [Bounds; 2],
  edit steps_left: Size,
) -> Bool {
  decreases Int(next is not none)

  placed = board.placed[index]
  form = board.forms[placed.form]
  allowed = board.zone_rows(placed.zone)
  scan_steps = steps_to_scan(form)
  var top = 0
  for bounds in near {
    top = max(top, bounds.top - form.tallest + 1)
    while top <= bounds.bottom {
      if steps_left < scan_steps { return true }
      steps_left -= scan_steps
      fits = corners_from(room, allowed, form, top)
      var rows = [u64(0); 4 * lanes], live: u32 = 0
      for stamp in 0..4 {
        var live_lanes: u32 = 0
        for k in 0..lanes {
          live_lanes |= if fits[stamp][k] != 0 { u32(1) << k } else { 0 }
        }

        live |= live_lanes << (stamp * lanes)
        for k in 0..lanes { rows[stamp * lanes + k] = fits[stamp][k] }
      }

      while live != 0 {
        lane = live.trailing_zeros()
        (stamp, x, y) = (lane / lanes, rows[lane].trailing_zeros(), top + lane % lanes)
        rows[lane] &= rows[lane] - 1
        live ^= u32(Int(rows[lane] == 0)) << lane
        is_home =
          (stamp == placed.spot.stamp) & (x == placed.bounds.left) & (y == placed.bounds.top)
        if is_home { continue }

        other = next else return true
        flip(edit room, form.tiles[stamp], x, y)
        has_spot = have_spots(board, edit room, other, none, near, edit steps_left)
        flip(edit room, form.tiles[stamp], x, y)
        if has_spot { return true }
      }

      top += lanes
    }
  }

  false
}

// The facts about each item that say whether moving it could help, and what trying could cost.

import ../../board/board { Board }
import ../steps { corner_steps }
import ./probe { Probe }
import ./survey { Survey }

// In a bag that can be surveyed, each fact is in this range, so a few can be added without
// overflow.
pub type Fact = i32 where 0 <= it < 1 << 26

inline fn fact(number: Int) -> Fact {
  require 0 <= number < 1 << 26

  i32(number)
}

pub data Facts<F> {
  // Every fact is 0 for a pinned item, and for the spare places in the last group.
  area: F,
  // This is its area if it might fit in the free cells elsewhere, or is in several parts, and
  // otherwise 0. That many more cells might be left for the others.
  spared: F,
  // This is a set of zones, with just its own.
  zone: F,
  // These five are from its note in the survey.
  openings: F,
  open: F,
  pocketed: F,
  hole_zones: F,
  main_hole: F,
  // The most corners that it could have if just it were lifted, apart from those in `listing`.
  own_corners: F,
  // The most that listing its spots could cost, with just its corners that wrap around in free
  // cells.
  listing: F,
  // These two are its form's.
  stamps: F,
  try_steps: F,
  // These are its bounds.
  left: F,
  top: F,
  right: F,
  bottom: F,
}

pub type Profile = Facts<Fact>

// Profiles are kept in groups, a field at a time, so that one item can be compared with a whole
// group at once.
pub const group_size = 16
pub type Group = Facts<[Fact; group_size]>

// The item must not be pinned.
pub inline fn profile_of(board: Board, survey: Survey, edit probe: Probe, index: Size) -> Profile {
  placed = board.placed[index]
  form = board.forms[placed.form]
  note = survey.note(index)
  zone = placed.zone_set
  (area, stamps) = (form.shape.area, form.stamps().size)
  hole_zone = survey.zone_for_holes(placed, area)
  (free_spots, wraps) = if form.is_joined and hole_zone is none {
    (0, 0)
  } else if form.is_joined
      and form.has_tiles
      and hole_zone is some(alike)
      and probe.free_spots(placed.form, alike) is some(spots) {
    // From a corner that wraps, two cells of a stamp lie on the end of a row and the start of the
    // next.
    (Int(spots), stamps * min(area * probe.edge_links, survey.free_count))
  } else {
    (stamps * survey.free_count, 0)
  }

  // A stamp has at most one more corner in a set of cells than the set has cells to spare.
  spare_cells = Int(note.holes.open) + note.holes.pocketed * Int((note.holes.zones & zone) != 0)
  Profile {
    area: fact(area),
    spared: fact(if free_spots > 0 { area } else { 0 }),
    zone,
    openings: fact(note.openings),
    open: note.holes.open,
    pocketed: note.holes.pocketed,
    hole_zones: note.holes.zones,
    main_hole: fact(note.main_hole),
    own_corners: fact(free_spots + stamps * (spare_cells + 1)),
    stamps: fact(stamps),
    listing: fact(form.fit_steps + corner_steps * wraps),
    try_steps: fact(form.try_steps),
    left: placed.bounds.left,
    top: placed.bounds.top,
    right: placed.bounds.right,
    bottom: placed.bounds.bottom,
  }
}

pub simd fn all_profiles(board: Board, survey: Survey, edit probe: Probe) -> List<Group> {
  var groups = List.filled(board.placed.size.ceil_div(group_size), empty_group())
  for index, placed in board.placed {
    if placed.is_pinned { continue }
    item = profile_of(board, survey, edit probe, index)
    edit group = groups[index / group_size]
    k = index % group_size
    group.area[k] = item.area
    group.spared[k] = item.spared
    group.zone[k] = item.zone
    group.openings[k] = item.openings
    group.open[k] = item.open
    group.pocketed[k] = item.pocketed
    group.hole_zones[k] = item.hole_zones
    group.main_hole[k] = item.main_hole
    group.own_corners[k] = item.own_corners
    group.stamps[k] = item.stamps
    group.listing[k] = item.listing
    group.try_steps[k] = item.try_steps
    group.left[k] = item.left
    group.top[k] = item.top
    group.right[k] = item.right
    group.bottom[k] = item.bottom
  }

  groups
}

fn empty_group() -> Group {
  zeros: [Fact; group_size] = [0; group_size]
  Group {
    area: zeros,
    spared: zeros,
    zone: zeros,
    openings: zeros,
    open: zeros,
    pocketed: zeros,
    hole_zones: zeros,
    main_hole: zeros,
    own_corners: zeros,
    stamps: zeros,
    listing: zeros,
    try_steps: zeros,
    left: zeros,
    top: zeros,
    right: zeros,
    bottom: zeros,
  }
}

pub inline fn member(group: Group, k: Size) -> Profile {
  Profile {
    area: group.area[k],
    spared: group.spared[k],
    zone: group.zone[k],
    openings: group.openings[k],
    open: group.open[k],
    pocketed: group.pocketed[k],
    hole_zones: group.hole_zones[k],
    main_hole: group.main_hole[k],
    own_corners: group.own_corners[k],
    stamps: group.stamps[k],
    listing: group.listing[k],
    try_steps: group.try_steps[k],
    left: group.left[k],
    top: group.top[k],
    right: group.right[k],
    bottom: group.bottom[k],
  }
}

pub inline fn profile_at(groups: [Group], index: Size) -> Profile {
  member(groups[index / group_size], index % group_size)
}

// The most cells of the holes beside an item that these zones may use.
pub inline fn gain(item: Profile, zones: i32) -> i32 {
  item.open + if (item.hole_zones & zones) != 0 { item.pocketed } else { 0 }
}

// How many columns, and how many rows, it is from one item to the nearest of another's.
pub inline fn distance(a: Profile, b: Profile) -> (i32, i32) {
  (max(a.left - b.right, b.left - a.right), max(a.top - b.bottom, b.top - a.bottom))
}

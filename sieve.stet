// Rules out most attempts by area alone.
//
// Call an item and the holes beside it its pit. A shape whose cells are joined, and that covers any
// of a lifted item, lies wholly in the lifted items' pits. So the pits have to hold the new item,
// and each lifted one that can't go elsewhere.

import masks
import ./board { Newcomer, zone_set }
import ./profile { Fact, Group, Profile, distance, gain, group_size, member, profile_at }
import ./reach { Reach }
import ./survey { Survey }

// What the new item needs. If it's in several parts, it may need none of a pit's cells.
pub data Need { cells: Fact, zone: Fact }

pub fn need_of(newcomer: Newcomer) -> Need {
  form = newcomer.form
  Need {
    cells: i32(if form.is_joined { form.shape.area } else { 0 }),
    zone: zone_set(newcomer.zone),
  }
}

// The indexes of two items, with the lower in the high 16 bits, so that pairs sort in the order
// that the search tries them.
pub type Pair = u32

fn pair_of(a: Size, b: Size) -> Pair { (u32(min(a, b)) << 16) | u32(max(a, b)) }

pub fn items_of(pair: Pair) -> (Size, Size) { (pair >> 16, pair & 0xffff) }

pub inline fn could_move_one(a: Profile, need: Need) -> Bool {
  a.spared + gain(a, need.zone | a.zone) >= need.cells
}

inline fn have_room(a: Profile, b: Profile, need: Need) -> Bool {
  zones = need.zone | a.zone | b.zone
  counted_twice = if a.main_hole == b.main_hole { a.main_hole >> 16 } else { 0 }
  a.spared + b.spared + gain(a, zones) + gain(b, zones) - counted_twice >= need.cells
}

// Whether the new item might lie on `a`, and `a` on `b`. It has no branches, so it can be
// vectorized.
inline fn could_chain(a: Profile, b: Profile, need: Need) -> Bool {
  // Unless one could touch both, `a` goes in the pit of `b`, which has three places left to go.
  a_fits = a.area <= b.area + gain(b, a.zone)
  b_stays = a.area <= gain(b, a.zone | b.zone)
  b_swaps = need.cells + b.area <= a.area + gain(a, need.zone | b.zone)
  b_leaves = b.spared > 0
  (b.area > 0)
    & have_room(a, b, need)
    & (either_could_touch_both(a, b) | (a.spared > 0) | (a_fits & (b_stays | b_swaps | b_leaves)))
}

inline fn either_could_touch_both(a: Profile, b: Profile) -> Bool {
  (across, down) = distance(a, b)
  (a_wide, a_high) = (a.right - a.left, a.bottom - a.top)
  (b_wide, b_high) = (b.right - b.left, b.bottom - b.top)
  (max(across, down) <= max(max(a_wide, a_high), max(b_wide, b_high)))
    & (min(across, down) <= max(min(a_wide, a_high), min(b_wide, b_high)))
}

// Returns, in order, the pairs that might make room, of those that have one of the first `rows`
// items. It assumes that no one item can.
pub simd fn likely_pairs(
  survey: Survey,
  groups: [Group],
  reach: Reach,
  need: Need,
  rows: Size,
) -> List<Pair> {
  var pairs = List<Pair>()
  for (i, j) in survey.straddles {
    if i < rows
        and have_room(profile_at(groups, i), profile_at(groups, j), need)
        and reach.most_spots(i, j) > 0
        and reach.most_spots(j, i) > 0 {
      pairs.push(pair_of(i, j))
    }
  }

  for i in survey.openers {
    a = profile_at(groups, i)
    for number, group in groups[..if i < rows { groups.size } else { rows.ceil_div(group_size) }] {
      corners = reach.onto_group(i, number)
      var found = masks.bitmask_x16(k => (corners[k] > 0) & could_chain(a, member(group, k), need))
      while found != 0 {
        j = number * group_size + found.trailing_zeros()
        if j != i and min(i, j) < rows { pairs.push(pair_of(i, j)) }
        found &= found - 1
      }
    }
  }

  pairs.sort()
  pairs.dedup()
  pairs
}

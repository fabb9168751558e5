// Rules out most attempts by area alone.
//
// Call an item and the holes beside it its pit. A shape whose cells are joined, and that covers any
// of a lifted item, lies wholly in the lifted items' pits. So the pits have to hold the new item,
// and each lifted one that can't go elsewhere.

import masks
import ../../board/board { Newcomer }
import ../../board/form { Form }
import ../../board/zones { zone_set }
import ./probe { Lifted, Probe }
import ./profile { Fact, Group, Profile, distance, gain, group_size, member, profile_at }
import ./reach { Reach }
import ./survey { Survey }

// What the new item needs. If it's in several parts, it may need none of a pit's cells.
pub data Need { cells: Fact, zone: Fact }

pub fn need_of(newcomer: Newcomer) -> Need {
  form = newcomer.form
  Need {
    cells: i32(if form.is_joined { form.shape.area } else { 0 }),
    zone: zone_set(newcomer.zone),
  }
}

// Two items that might make room, and how. Leads sort in the order that the search tries pairs.
pub type Lead = u64

// The way is the index of a straddle, or one of these, for which item the new one would lie on.
const on_first = 0xffff_fffe
const on_second = 0xffff_ffff

fn lead_of(first: Size, second: Size, way: Size) -> Lead {
  (u64(first) << 48) | (u64(second) << 32) | u64(way)
}

pub fn items_of(lead: Lead) -> (Size, Size) { (Int(lead >> 48), Int((lead >> 32) & 0xffff)) }

pub inline fn could_move_one(a: Profile, need: Need) -> Bool {
  a.spared + gain(a, need.zone | a.zone) >= need.cells
}

inline fn have_room(a: Profile, b: Profile, need: Need) -> Bool {
  zones = need.zone | a.zone | b.zone
  counted_twice = if a.main_hole == b.main_hole { a.main_hole >> 16 } else { 0 }
  a.spared + b.spared + gain(a, zones) + gain(b, zones) - counted_twice >= need.cells
}

// Whether the new item might lie on `a`, and `a` on `b`. It has no branches, so it can be
// vectorized.
inline fn could_chain(a: Profile, b: Profile, need: Need) -> Bool {
  // Unless one could touch both, `a` goes in the pit of `b`, which has three places left to go.
  a_fits = a.area <= b.area + gain(b, a.zone)
  b_stays = a.area <= gain(b, a.zone | b.zone)
  b_swaps = need.cells + b.area <= a.area + gain(a, need.zone | b.zone)
  b_leaves = b.spared > 0
  (b.area > 0)
    & have_room(a, b, need)
    & (either_could_touch_both(a, b) | (a.spared > 0) | (a_fits & (b_stays | b_swaps | b_leaves)))
}

inline fn either_could_touch_both(a: Profile, b: Profile) -> Bool {
  (across, down) = distance(a, b)
  (a_wide, a_high) = (a.right - a.left, a.bottom - a.top)
  (b_wide, b_high) = (b.right - b.left, b.bottom - b.top)
  (max(across, down) <= max(max(a_wide, a_high), max(b_wide, b_high)))
    & (min(across, down) <= max(min(a_wide, a_high), min(b_wide, b_high)))
}

// Returns, in order, the leads that have one of the first `rows` items. It assumes that no one item
// can make room, and that the survey's straddles are for those rows.
pub simd fn find_leads(
  survey: Survey,
  groups: [Group],
  reach: Reach,
  need: Need,
  rows: Size,
) -> List<Lead> {
  var leads = List<Lead>()

  // Most straddles fail this rougher test. Each is stored, and only counted if it passes, to save a
  // branch.
  var worths = List.filled(1 + groups.size * group_size, i32(0))
  for number, group in groups {
    edit row = worths[1 + number * group_size..][..group_size]
    for k in 0..group_size { row[k] = group.spared[k] + group.open[k] + group.pocketed[k] }
  }

  var ways = List.filled(survey.straddles.size, u32(0)), count = 0
  for way, straddle in survey.straddles {
    ways[count] = u32(way)
    count += Int(Int(worths[straddle.low]) + worths[straddle.high] >= need.cells)
  }

  for way in ways[..count] {
    (i, j) = (Int(survey.straddles[way].low) - 1, Int(survey.straddles[way].high) - 1)
    if have_room(profile_at(groups, i), profile_at(groups, j), need)
        and reach.most_spots(i, j) > 0
        and reach.most_spots(j, i) > 0 {
      leads.push(lead_of(i, j, way))
    }
  }

  for i in survey.openers {
    a = profile_at(groups, i)
    wanted = need.cells - worths[Int(i) + 1]
    for number, group in groups[..if i < rows { groups.size } else { rows.ceil_div(group_size) }] {
      corners = reach.onto_group(i, number)
      worth = worths[1 + number * group_size..][..group_size]
      var found = masks.bitmask_x16(k => (corners[k] > 0) & (worth[k] >= wanted))
      if found == 0 { continue }
      found &= masks.bitmask_x16(k => could_chain(a, member(group, k), need))
      while found != 0 {
        j = number * group_size + found.trailing_zeros()
        if j != i and min(i, j) < rows {
          leads.push(lead_of(min(i, j), max(i, j), if i < j { on_first } else { on_second }))
        }

        found &= found - 1
      }
    }
  }

  leads.sort()
  leads
}

// Takes a closer look at a lead, and returns false only if it can't work.
pub inline fn is_promising(
  lead: Lead,
  new: Form,
  survey: Survey,
  groups: [Group],
  edit probe: Probe,
) -> Bool {
  (i, j) = items_of(lead)
  (a, b) = (profile_at(groups, i), profile_at(groups, j))
  if a.spared > 0 and b.spared > 0 { return true }

  // An opener is known to fit on its partner, so it's the partner that's likelier to have no spot.
  way = Int(lead & 0xffff_ffff)
  (spots, a_is_harder) = if way == on_first {
    (survey.openings(i), false)
  } else if way == on_second {
    (survey.openings(j), true)
  } else {
    (survey.straddles[way..way + 1], a.area > b.area)
  }

  (first, second) = if b.spared > 0 or (a.spared == 0 and a_is_harder) { (i, j) } else { (j, i) }
  probe.could_work(new, spots, Lifted { first, second, second_stays: a.spared + b.spared == 0 })
}

// Works out the least and the most steps that the walk could take, without walking.
//
// A row is an item's pairs with each later one. Solving for items with x, y and z spots tries at
// most x + x * y + x * y * z of them, whichever order they're taken in. That's in proportion to x,
// so each of the new item's spots can be charged for separately.

import masks
import ../../board/board { Board }
import ../../board/form { Form }
import ../steps { corner_steps, pair_steps, start_steps }
import ./profile { Group, Profile, distance, gain, group_size, member, profile_at }
import ./reach { Reach }
import ./survey { Survey }

pub type Forecast {
  board: read Board,
  survey: read Survey,
  form: read Form,
  loose_count: Size,
  start: Size,
  // What listing the new item's spots costs, apart from its corners that are on items.
  listing: Size,
}

pub fn Forecast.new(board: Board, survey: Survey, form: Form) -> Forecast {
  Forecast {
    board,
    survey,
    form,
    loose_count: board.placed.size - board.pinned_count,
    start: start_steps(board.owners.size),
    listing: form.fit_steps + corner_steps * survey.wraps[0],
  }
}

fn Forecast.fit_steps(self, index: Size) -> Size {
  @board.forms[@board.placed[index].form].fit_steps
}

// Returns the least that trying each item alone could take.
pub fn Forecast.least_for_singles(self) -> Int {
  @loose_count * (@start + @listing) + @survey.openers.sum(index => @fit_steps(index))
}

// Returns the most that trying the first few items alone could take, if none were an opener.
pub fn Forecast.most_for_singles(self, count: Size) -> Int {
  min(count, @loose_count) * (@start + @listing) + corner_steps * @survey.wraps[1]
}

// Returns the most that an opener adds to that.
pub inline fn Forecast.most_for_opener(self, a: Profile) -> Int {
  (openings, corners) = (Int(a.openings), Int(a.own_corners))
  a.listing
    + corner_steps * (openings + corners)
    + max(@form.try_steps, a.try_steps) * openings * (1 + corners)
}

// Returns the least that all the rows could take, apart from the pairs that have no opener.
pub fn Forecast.least_for_pairs(self) -> Int {
  var steps = pair_steps * @pair_count(@loose_count)
  for rank, index in @survey.openers {
    steps += (@loose_count - 1 - rank) * (@start + @fit_steps(index))
  }

  steps
}

fn Forecast.pair_count(self, rows: Size) -> Int {
  loose_rows = min(rows, @loose_count)
  loose_rows * (2 * @loose_count - loose_rows - 1) / 2
}

// Returns the most rows that could be started within this many steps.
pub fn Forecast.rows_within(self, steps: Int) -> Size {
  var least = 0, later_items = Int(@loose_count)
  var later_openers = @survey.openers.sum(index => @start + @fit_steps(index))
  for index, placed in @board.placed {
    if least > steps { return index }
    if placed.is_pinned { continue }
    later_items -= 1
    least += pair_steps * later_items
    if @survey.is_opener(index) {
      later_openers -= @start + @fit_steps(index)
      least += later_items * (@start + @fit_steps(index))
    } else {
      least += later_openers
    }
  }

  @board.placed.size
}

// Returns what it takes to list the new item's spots for each pair that has no opener, but that it
// could touch both of, apart from its corners that are on items.
pub simd fn Forecast.steps_for_near_pairs(self, groups: [Group], rows: Size) -> Int {
  // Any other stamps have the same boxes as these.
  stamps = @form.stamps()
  (first, second) = (stamps[0], stamps[min(1, stamps.size - 1)])
  (width, height) = (i32(first.width), i32(first.height))
  (other_width, other_height) = (i32(second.width), i32(second.height))

  // The walk isn't charged for pinned items, so groups that have no others mustn't take any time.
  var numbers = List<Size>()
  for number, group in groups {
    if masks.bitmask_x16(k => group.area[k] > 0) != 0 { numbers.push(number) }
  }

  var count = 0, first_group = 0
  for i in 0..rows {
    a = profile_at(groups, i)
    if a.area == 0 or a.openings > 0 { continue }
    var later = ~((u32(2) << (i % group_size)) - 1)
    while numbers[first_group] < i / group_size { first_group += 1 }
    for number in numbers[first_group..] {
      group = groups[number]
      near = masks.bitmask_x16(k => {
        b = member(group, k)
        (across, down) = distance(a, b)
        (b.area > 0)
          & (b.openings == 0)
          & (((across < width) & (down < height))
            | ((across < other_width) & (down < other_height)))
      })

      count += (u32(near) & later).count_ones()
      later = u32.max_value()
    }
  }

  count * (@start + @listing)
}

// This is quicker, and counts every pair as near.
pub fn Forecast.most_for_near_pairs(self, rows: Size) -> Int {
  @pair_count(rows) * (@start + @listing)
}

// Products of counts are taken in F32s, which can't overflow. None of the sums has more than a few
// thousand terms before it's widened, so this covers their rounding many times over.
const rounding_margin = 1.01

// Returns the most that the first few rows could take, apart from `steps_for_near_pairs`. That's
// only known if the reach has the openers.
pub fn Forecast.most_for_pairs(self, groups: [Group], reach: Reach, rows: Size) -> F64 {
  if not reach.has_openers { return F64.infinity() }
  wraps = @survey.wraps[1] * @loose_count + @survey.wraps[2]
  rounding_margin * (
    F64(pair_steps * @pair_count(rows) + corner_steps * wraps)
      + @most_for_openers(groups, reach, rows) + @most_for_straddles(groups, reach, rows)
  )
}

// Returns the most corners that an item could have with another lifted too.
inline fn most_corners(item: Profile, other: Profile) -> F32 {
  F32(item.own_corners) + F32(item.stamps) * F32(other.area + gain(other, item.zone))
}

// This covers each attempt that lists an opener first, with the new item's spots that are just on
// an opener.
simd fn Forecast.most_for_openers(self, groups: [Group], reach: Reach, rows: Size) -> F64 {
  var total = 0.0, lane_totals = [0.0; group_size]
  for rank, i in @survey.openers {
    a = profile_at(groups, i)
    alone = reach.alone(i)
    attempts = min(@loose_count - 1 - rank, if i < rows { @loose_count } else { rows })
    total += F64(attempts * (@start + a.listing + corner_steps * Int(alone)))

    // An attempt only goes further if the opener has a spot.
    listing = F32(@listing + corner_steps * Int(a.openings))
    try_steps = max(i32(@form.try_steps), a.try_steps)
    var further = [F32(0); group_size]
    for number, group in groups[..if i < rows { groups.size } else { rows.ceil_div(group_size) }] {
      onto = reach.onto_group(i, number)
      var counted = [i32.max_value(); group_size]
      if reach.has_all {
        for k in 0..group_size {
          counted[k] = reach.most_spots(number * group_size + k, i) + 1
        }
      }

      for k in 0..group_size {
        b = member(group, k)
        (of_a, of_b) = (alone - 1 + onto[k], min(most_corners(b, a), F32(counted[k])))
        tries = F32(a.openings) * (1.0 + F32(of_a) * (1.0 + of_b))
        steps = F32(b.listing)
          + listing
          + F32(corner_steps) * (F32(onto[k]) + of_b)
          + F32(max(try_steps, b.try_steps)) * tries
        further[k] += if (of_a > 0) & (b.area > 0) { steps } else { 0.0 }
      }
    }

    for k in 0..group_size { lane_totals[k] += F64(further[k]) }
  }

  for k in 0..group_size { total += lane_totals[k] }
  total
}

// This covers the new item's spots that are on two items, and listing the spots of those two.
simd fn Forecast.most_for_straddles(self, groups: [Group], reach: Reach, rows: Size) -> F64 {
  new_try_steps = i32(@form.try_steps)
  var total = 0.0
  for straddle in @survey.straddles {
    (i, j) = (Int(straddle.low) - 1, Int(straddle.high) - 1)
    if i >= rows { continue }
    (a, b) = (profile_at(groups, i), profile_at(groups, j))
    of_a = min(most_corners(a, b), F32(reach.most_spots(i, j)))
    of_b = min(most_corners(b, a), F32(reach.most_spots(j, i)))

    // The three more corners are this spot, and where the two lie now.
    listings = F32(a.listing + b.listing) + F32(corner_steps) * (3.0 + of_a + of_b)
    try_steps = max(new_try_steps, max(a.try_steps, b.try_steps))
    total += F64(listings + F32(try_steps) * (1.0 + of_a * (1.0 + of_b)))
  }

  total
}

// A bound is looser than most searches, so a slip in one seldom changes an answer. These compare
// each with what its attempts really cost, and with the most that they could, given their spots.

import ../../tests/samples { no_limit }
import ../pickup/attempt { Attempts }
import ./probe { Probe }
import ./profile { all_profiles }
import ./scenes { Corner, Scene, sample_scenes, thorough }
import ./tags { Tags }

// One item of an attempt.
data Listing { steps: Int, spots: Int, try_steps: Int }

fn listing_of(form: Form, corners: [Corner], lifted: [Size], is_placed: Bool) -> Listing {
  within = corners.filter(corner => corner.is_within(lifted))
  Listing {
    steps: form.fit_steps + corner_steps * within.size,
    spots: within.count(corner => not corner.wraps) - Int(is_placed),
    try_steps: form.try_steps,
  }
}

// Listing stops at an item with no spot. Otherwise, at worst, every choice of spots is tried.
fn worst_case(scene: Scene, new: Listing, placed: [Listing], new_is_first: Bool) -> Int {
  var steps = Int(start_steps(scene.board.owners.size))
  for listing in if new_is_first { [new] + placed } else { placed + [new] } {
    steps += listing.steps
    if listing.spots == 0 { return steps }
  }

  all = ([new] + placed).sorted_by(listing => listing.spots)
  var choices = 1
  for listing in all {
    choices *= listing.spots
    steps += choices * listing.try_steps
  }

  steps
}

test "trying each item alone costs what's forecast" {
  set_time_limit(120s)
  for scene in sample_scenes() {
    (board, new_corners) = (scene.board, scene.new_corners())
    var tags = Tags<u8>(board), probe = Probe(board, thorough)
    survey = Survey(board, scene.newcomer(), edit tags)
    forecast = Forecast(board, survey, scene.form)
    groups = all_profiles(board, survey, edit probe)
    var attempts = Attempts(board, scene.newcomer(), no_limit), worst = 0, for_openers = 0
    for index in scene.loose() {
      _ = attempts.move_one(index)
      new = listing_of(scene.form, new_corners, [index], false)
      own = listing_of(scene.form_at(index), scene.corners_of(index), [index], true)
      worst += worst_case(scene, new, [own], true)

      // A profile's slack could hide a slip, so the bound is also tried on exact counts.
      exact = Profile {
        ..profile_at(groups, index),
        own_corners: i32(own.spots),
        listing: i32(own.steps),
      }

      expect new.spots == 0
        or worst_case(scene, new, [own], true)
          <= forecast.most_for_opener(exact) + forecast.most_for_singles(1)

      if new.spots > 0 {
        for_openers += forecast.most_for_opener(profile_at(groups, index))
      }

      expect attempts.meter.spent() <= worst <= for_openers + forecast.most_for_singles(index + 1)
    }

    expect forecast.least_for_singles() <= attempts.meter.spent()
  }
}

// What one row of pairs costs, at worst and in fact, and how many of them are only near each other.
data Row { worst: Int = 0, actual: Int = 0, near_pairs: Int = 0 }

fn plain_rows(scene: Scene, survey: Survey) -> List<Row> {
  (board, loose, new_corners) = (scene.board, scene.loose(), scene.new_corners())
  corners = List.filled_by(board.placed.size, index => scene.corners_of(index))
  var rows = List.filled(board.placed.size, Row {})
  for i, a in loose {
    for b in loose[i + 1..] {
      edit row = rows[a]
      (row.worst, row.actual) = (row.worst + pair_steps, row.actual + pair_steps)
      (a_opens, b_opens) = (survey.is_opener(a), survey.is_opener(b))
      if not (a_opens or b_opens) {
        if not scene.form.could_touch_both(board.placed[a].bounds, board.placed[b].bounds) {
          continue
        }

        row.near_pairs += 1
      }

      order = if b_opens and not a_opens { [b, a] } else { [a, b] }
      placed = order.map(index => listing_of(scene.form_at(index), corners[index], order, true))
      new = listing_of(scene.form, new_corners, order, false)
      row.worst += worst_case(scene, new, placed, not (a_opens or b_opens))
      var attempts = Attempts(board, scene.newcomer(), no_limit)
      _ = attempts.move_two(a, a_opens, b, b_opens)
      row.actual += attempts.meter.spent()
    }
  }

  rows
}

test "trying the first rows of pairs costs what's forecast, however much of the reach is known" {
  set_time_limit(120s)
  for n, scene in sample_scenes() {
    board = scene.board
    var tags = Tags<u8>(board), probe = Probe(board, thorough), reach = Reach(board)
    var survey = Survey(board, scene.newcomer(), edit tags)
    all_rows = plain_rows(scene, survey)
    rows = all_rows[..if n % 2 == 0 { all_rows.size } else { n / 2 % (all_rows.size + 1) }]
    survey.find_straddles(scene.form, tags, rows.size)
    groups = all_profiles(board, survey, edit probe)
    forecast = Forecast(board, survey, scene.form)

    (actual, worst) = (rows.sum(row => row.actual), rows.sum(row => row.worst))
    near = forecast.steps_for_near_pairs(groups, rows.size)
    expect near == rows.sum(row => row.near_pairs) * (forecast.start + forecast.listing)
    expect near <= forecast.most_for_near_pairs(rows.size) and actual <= worst
    if rows.size == all_rows.size {
      expect forecast.least_for_pairs() + near <= actual
    } else {
      expect forecast.rows_within(actual) > rows.size
    }

    for scans in 0..3 {
      if scans == 1 { reach.add_openers(board, survey, edit tags) }
      if scans == 2 { reach.add_the_rest(board, survey, edit tags) }

      // The margin is for rounding, which counts this small don't have.
      most = forecast.most_for_pairs(groups, reach, rows.size) / rounding_margin
      expect F64(worst) <= most + F64(near) + 0.5
    }
  }
}

test "an item has no more corners with another lifted than the two profiles allow" {
  set_time_limit(120s)
  for scene in sample_scenes() {
    var tags = Tags<u8>(scene.board), probe = Probe(scene.board, thorough)
    groups = all_profiles(scene.board, Survey(scene.board, scene.newcomer(), edit tags), edit probe)
    for a in scene.loose() {
      // Those that wrap around in free cells are charged with the item's listing.
      corners = scene.corners_of(a).filter(corner => not (corner.wraps and corner.items.is_empty()))
      for b in scene.loose() {
        most = most_corners(profile_at(groups, a), profile_at(groups, b))
        expect F32(corners.count(corner => corner.is_within([a, b]))) <= most
      }
    }
  }
}

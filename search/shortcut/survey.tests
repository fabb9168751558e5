// Compares what the shortcut finds out about a bag with a plain list of corners.

import ../steps { corner_steps }
import ./probe { Budget, Probe }
import ./profile { profile_of }
import ./reach { Reach }
import ./scenes { Corner, sample_scenes, thorough }
import ./tags { Tags }

fn spots_of(spots: [TaggedSpot]) -> List<(Int, Int)> {
  spots.map(spot => (Int(spot.stamp), Int(spot.at))).sorted()
}

fn spots_in(corners: [Corner]) -> List<(Int, Int)> {
  corners
    .filter(corner => not corner.wraps)
    .map(corner => (Int(corner.spot.stamp), Int(corner.spot.at)))
}

test "a survey finds just the spots where the new item would lie on one other, or on two" {
  set_time_limit(120s)
  for n, scene in sample_scenes() {
    var tags = Tags<u8>(scene.board)
    var survey = Survey(scene.board, scene.newcomer(), edit tags)
    corners = scene.new_corners()
    for index in 0..scene.board.placed.size {
      openings = spots_in(corners.filter(corner => corner.items == [index]))
      expect spots_of(survey.openings(index)) == openings
      expect survey.openers.has(u16(index)) == (openings.size > 0)
    }

    rows = n % (scene.board.placed.size + 1)
    survey.find_straddles(scene.form, tags, rows)
    in_rows = corners.filter(corner => corner.items.size < 2 or corner.items[0] < rows)
    expect spots_of(survey.straddles) == spots_in(in_rows.filter(corner => corner.items.size == 2))
    for count in 0..3 {
      expect survey.wraps[count]
        == in_rows.count(corner => corner.wraps and corner.items.size == count)
    }
  }
}

test "an item's profile never counts too few of its corners, even if the probe has no steps" {
  set_time_limit(120s)
  budget = each(thorough, Budget { steps: 0 })
  for scene in sample_scenes() {
    var tags = Tags<u8>(scene.board), probe = Probe(scene.board, budget)
    survey = Survey(scene.board, scene.newcomer(), edit tags)
    for index in scene.loose() {
      (profile, form) = (profile_of(scene.board, survey, edit probe, index), scene.form_at(index))
      corners = scene.corners_of(index).filter(corner => corner.is_within([index]))
      free_spots = corners.count(corner => corner.items.is_empty() and not corner.wraps)
      free_wraps = corners.count(corner => corner.items.is_empty() and corner.wraps)
      listed = (profile.listing - form.fit_steps) / corner_steps
      expect profile.own_corners >= corners.size - free_wraps
      expect profile.own_corners + listed >= corners.size
      expect profile.spared == form.shape.area or free_spots == 0
      if form.is_joined and form.has_tiles and budget == thorough {
        expect listed >= free_wraps and (profile.spared > 0) == (free_spots > 0)
        expect probe.free_spots(scene.board.placed[index].form, scene.board.placed[index].zone)
          == free_spots
      }
    }
  }
}

test "an item's reach never counts too few of its corners" {
  set_time_limit(120s)
  for scene in sample_scenes() {
    board = scene.board
    var tags = Tags<u8>(board), reach = Reach(board)
    survey = Survey(board, scene.newcomer(), edit tags)
    reach.add_openers(board, survey, edit tags)
    reach.add_the_rest(board, survey, edit tags)
    expect reach.has_all
    for index in scene.loose() {
      corners = scene.corners_of(index)
      expect reach.alone(index) >= corners.count(corner => corner.is_within([index]))
      for other in scene.loose().filter(other => other != index) {
        onto = corners.count(corner => corner.items.has(other) and corner.is_within([index, other]))
        expect reach.onto(index, other) >= onto
      }
    }
  }
}

test "a probe never misses a spot that puts one item on another" {
  set_time_limit(120s)
  for scene in sample_scenes() {
    var probe = Probe(scene.board, thorough)
    var hasty = Probe(scene.board, Budget { steps: 0, patience: 1 })
    for index in scene.loose() {
      for corner in scene.corners_of(index) {
        others = corner.items.filter(other => other != index)
        if others.size == 1 and not corner.wraps {
          expect probe.may_cover(index, others[0]) and hasty.may_cover(index, others[0])
        }
      }
    }
  }
}

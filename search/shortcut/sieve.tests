// Makes every attempt, and not just those up to the first that works, to see that no filter rules
// out one that does.

import ../../tests/samples { no_limit }
import ../pickup/attempt { Attempts }
import ./probe { Budget }
import ./profile { all_profiles }
import ./scenes { Scene, close_calls, sample_scenes, thorough }
import ./tags { Tags }

// Returns how many single items, and how many pairs, make room.
fn expect_none_missed(scene: Scene, budget: Budget = thorough) -> (Int, Int) {
  (board, need) = (scene.board, need_of(scene.newcomer()))
  var tags = Tags<u8>(board), probe = Probe(board, budget)
  var survey = Survey(board, scene.newcomer(), edit tags)
  groups = all_profiles(board, survey, edit probe)
  var attempts = Attempts(board, scene.newcomer(), no_limit), singles = List<Size>()
  for index in scene.loose() {
    if attempts.move_one(index) == :solved { singles.push(index) }
  }

  for index in singles {
    profile = profile_at(groups, index)
    lifted = Lifted { first: index, second: index, second_stays: false }
    expect could_move_one(profile, need)
    expect profile.spared > 0 or probe.could_work(scene.form, survey.openings(index), lifted)
  }

  // The leads are only meant for pairs of which neither item makes room alone.
  var pairs = List<(Size, Size)>()
  rest = scene.loose().filter(index => not singles.has(index))
  for i, a in rest {
    for b in rest[i + 1..] {
      if attempts.move_two(a, false, b, false) == :solved { pairs.push((a, b)) }
    }
  }

  // The last pair is in the last row that has to be looked at.
  rows = (pairs.last() else return (singles.size, 0)).0 + 1
  survey.find_straddles(scene.form, tags, rows)
  var reach = Reach(board)
  for scans in 0..3 {
    if scans == 1 { reach.add_openers(board, survey, edit tags) }
    if scans == 2 { reach.add_the_rest(board, survey, edit tags) }
    var promising = Set<(Size, Size)>()
    for lead in find_leads(survey, groups, reach, need, rows) {
      if is_promising(lead, scene.form, survey, groups, edit probe) {
        promising.add(items_of(lead))
      }
    }

    for pair in pairs { expect promising.has(pair) }
  }

  (singles.size, pairs.size)
}

test "every item and every pair that makes room gets through the filters" {
  set_time_limit(120s)
  counts = sample_scenes().map(scene => expect_none_missed(scene))
  expect counts.sum(count => count.0) >= 20 and counts.sum(count => count.1) >= 20
}

test "so does a pair that only one of a filter's clauses allows" {
  for scene in close_calls() { expect expect_none_missed(scene) == (0, 1) }
}

test "so do they all if the probe runs out of steps, at once or partway" {
  set_time_limit(120s)
  for i, scene in sample_scenes() {
    _ = expect_none_missed(scene, Budget { steps: [0, 50, 200, 1000][i % 4] })
  }
}

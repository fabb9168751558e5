// Tells how trying every item and pair in turn would end, while making few of those attempts.
//
// It only makes the attempts that the sieve lets through, in the same order, so the first to work
// is the same. The forecast then says whether the steps would have lasted that long.

import ./attempt { Arrangement, Attempts }
import ./board { Board, Newcomer }
import ./forecast { Forecast }
import ./limits { Limits }
import ./profile { all_profiles, profile_of }
import ./reach { Reach }
import ./sieve { could_move_one, items_of, likely_pairs, need_of }
import ./steps { OutOfSteps }
import ./survey { Survey, max_cells }
import ./tags { Tag, Tags }

// It's unsure if the steps might just have lasted, or if the bag or the item doesn't suit it.
pub type Verdict = found(Arrangement) | no_way | unsure

// A survey takes about this long, so it isn't started with fewer steps.
const survey_steps_per_cell = 16

// This keeps the list of likely pairs to a few megabytes, however many steps are allowed.
const max_pairs = 1 << 20

// The new item must not fit as things stand, and at least one move has to be allowed.
pub fn shortcut(board: Board, newcomer: Newcomer, limits: Limits) -> Verdict fails OutOfSteps {
  cell_count = board.owners.size
  if cell_count > min(max_cells, limits.max_steps / survey_steps_per_cell)
      or not newcomer.form.is_small() {
    :unsure
  } else if board.placed.size < u8.max_value() {
    predict(board, newcomer, limits, Tags<u8>(board))
  } else {
    predict(board, newcomer, limits, Tags<u16>(board))
  }
}

fn predict<T: Tag + Ordered + Plain>(
  board: Board,
  newcomer: Newcomer,
  limits: Limits,
  take tags: Tags<T>,
) -> Verdict fails OutOfSteps {
  survey = Survey(board, newcomer, edit tags)
  forecast = Forecast(board, survey, newcomer.form)
  need = need_of(newcomer)

  // These attempts are some of those that would have been made, so if they run out of steps, so
  // would all of them.
  var attempts = Attempts(board, newcomer, limits.max_steps), most = 0
  for index in survey.openers {
    opener = profile_of(board, survey, edit attempts.vacancies, index)
    most += forecast.most_for_opener(opener)
    if could_move_one(opener, need) and attempts.move_one(index) == :solved {
      most += forecast.most_for_singles(Int(index) + 1)
      return if most <= limits.max_steps { :found(attempts.arrangement()) } else { :unsure }
    }
  }

  // These are the steps that are surely left for pairs, and those that might be.
  surely_left = limits.max_steps - most - forecast.most_for_singles(board.placed.size)
  at_most_left = limits.max_steps - forecast.least_for_singles()
  if at_most_left < 0 { fail OutOfSteps {} }
  if limits.max_moves == 1 {
    return if surely_left >= 0 { :no_way } else { :unsure }
  }

  if survey.openers.size * board.placed.size > max_pairs { return :unsure }

  // If the steps can't last, only the first rows matter, and the reach isn't worth a scan.
  least = forecast.least_for_pairs()
  var rows: Size = board.placed.size, reach = Reach(board)
  if least > at_most_left {
    rows = forecast.rows_within(at_most_left)
  } else {
    reach.scan(board, survey, edit tags)
  }

  groups = all_profiles(board, survey, edit attempts.vacancies)
  var verdict = Verdict.no_way
  for pair in likely_pairs(survey, groups, reach, need, rows) {
    (a, b) = items_of(pair)
    if attempts.move_two(a, survey.is_opener(a), b, survey.is_opener(b)) == :solved {
      verdict = :found(attempts.arrangement())
      rows = a + 1
      break
    }
  }

  if verdict is :no_way and least > at_most_left { fail OutOfSteps {} }
  reach.scan(board, survey, edit tags)
  left_for_near = if reach.is_scanned {
    F64(surely_left) - forecast.most_for_pairs(groups, reach, rows)
  } else {
    -1.0
  }

  if F64(forecast.most_for_near_pairs(rows)) <= left_for_near { return verdict }

  near = forecast.steps_for_near_pairs(groups, rows)
  if F64(near) <= left_for_near { return verdict }
  if verdict is :no_way and least + near > at_most_left { fail OutOfSteps {} }

  :unsure
}

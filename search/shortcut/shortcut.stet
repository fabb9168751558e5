// Tells how the walk through every item and pair would end, while making few of its attempts.
//
// It only makes the attempts that the sieve lets through, in the same order, so the first to work
// is the same. The forecast then says whether the steps would have lasted that long.

import ../../board/board { Board, Newcomer, max_narrow_width }
import ../../board/form { Form }
import ../../limits { Limits }
import ../arrangement { Arrangement }
import ../meter { OutOfSteps }
import ../pickup/attempt { Attempts }
import ../pickup/walk { walk_with_hints }
import ../steps { corner_steps }
import ./forecast { Forecast }
import ./probe { Budget, Lifted, Probe }
import ./profile { Group, all_profiles, profile_of }
import ./reach { Reach }
import ./sieve { could_move_one, find_leads, is_promising, items_of, need_of }
import ./survey { Survey, max_cells }
import ./tags { Tag, Tags }

// It's unsure if the steps might just have lasted, if it has too many attempts to make, or if the
// bag or the item doesn't suit it.
pub type Verdict = found(Arrangement) | no_way | unsure

// A survey takes about this long, so it isn't started with fewer steps.
const survey_steps_per_cell = 16

// This keeps the list of leads to a few megabytes, however many steps are allowed.
const max_pairs = 1 << 20

// The walk may still be needed afterward, so the shortcut's probe and its own attempts each get
// just this many steps.
fn spare_steps(limits: Limits) -> Size { limits.max_steps / 8 }

type Shortcut<T: Tag + Ordered + Plain> {
  board: read Board,
  newcomer: Newcomer,
  tags: Tags<T>,
  survey: Survey,
  probe: Probe,
  // These are some of the attempts that would have been made.
  attempts: Attempts,
}

// The new item must not fit as things stand, and at least one move has to be allowed.
pub fn shortcut(board: Board, newcomer: Newcomer, limits: Limits) -> Verdict fails OutOfSteps {
  most_cells = min(max_cells, limits.max_steps / survey_steps_per_cell)
  suits_bag = board.width <= max_narrow_width and board.owners.size <= most_cells
  if not (suits_bag and newcomer.form.is_small()) {
    :unsure
  } else if board.placed.size < u8.max_value() {
    foresee(board, newcomer, limits, Tags<u8>(board))
  } else {
    foresee(board, newcomer, limits, Tags<u16>(board))
  }
}

fn foresee<T: Tag + Ordered + Plain>(
  board: Board,
  newcomer: Newcomer,
  limits: Limits,
  take tags: Tags<T>,
) -> Verdict fails OutOfSteps {
  survey = Survey(board, newcomer, edit tags)
  attempts = Attempts(board, newcomer, spare_steps(limits))
  probe = Probe(board, Budget { steps: spare_steps(limits) })
  var search = Shortcut { board, newcomer, tags, survey, probe, attempts }
  (found, most) = search.try_singles() catch _ { return :unsure }
  if take found is some(arrangement) {
    return if most <= limits.max_steps { :found(arrangement) } else { :unsure }
  }

  least = Forecast(board, search.survey, newcomer.form).least_for_singles()
  if least > limits.max_steps { fail OutOfSteps {} }
  if limits.max_moves == 1 {
    return if most <= limits.max_steps { :no_way } else { :unsure }
  }

  search.foresee_pairs(limits.max_steps, least, most)
}

// Also returns the most steps that the walk could take to get that far.
simd fn Shortcut.try_singles(edit self) -> (Arrangement?, Int) fails OutOfSteps {
  forecast = Forecast(@board, @survey, @newcomer.form)
  need = need_of(@newcomer)
  var most = 0
  for index in @survey.openers {
    opener = profile_of(@board, @survey, edit @probe, index)
    most += forecast.most_for_opener(opener)
    if not could_move_one(opener, need) { continue }

    lifted = Lifted { first: index, second: index, second_stays: false }
    could_work =
      opener.spared > 0 or @probe.could_work(@newcomer.form, @survey.openings(index), lifted)
    if could_work and @attempts.move_one(index) == :solved {
      return (@attempts.arrangement(), most + forecast.most_for_singles(Int(index) + 1))
    }
  }

  (none, most + forecast.most_for_singles(@board.placed.size))
}

// What the single items took is somewhere between the last two counts.
fn Shortcut.foresee_pairs(edit self, max_steps: Size, least_taken: Int, most_taken: Int) -> Verdict
    fails OutOfSteps {
  board = @board
  (fewest_left, most_left) = (max_steps - most_taken, max_steps - least_taken)
  if @survey.openers.size * board.placed.size > max_pairs { return :unsure }

  // If the steps can't last, only the first rows matter, and the reach isn't worth a scan.
  least = Forecast(board, @survey, @newcomer.form).least_for_pairs()
  may_last = least <= most_left
  var rows: Size = board.placed.size, reach = Reach(board)
  if not may_last {
    rows = Forecast(board, @survey, @newcomer.form).rows_within(most_left)
  }

  @survey.find_straddles(@newcomer.form, @tags, rows)
  if may_last { reach.add_openers(board, @survey, edit @tags) }

  groups = all_profiles(board, @survey, edit @probe)
  var verdict = Verdict.no_way
  found_row = @try_leads(groups, reach, rows) catch _ { return :unsure }
  if found_row is some(row) {
    (verdict, rows) = (:found(@attempts.arrangement()), row + 1)
    reach.add_openers(board, @survey, edit @tags)
  } else if not may_last {
    fail OutOfSteps {}
  }

  // Each of these bounds is closer than the one before, and takes longer to work out.
  forecast = Forecast(board, @survey, @newcomer.form)
  most = forecast.most_for_pairs(groups, reach, rows)
  if most + F64(forecast.most_for_near_pairs(rows)) <= F64(fewest_left) { return verdict }

  near = forecast.steps_for_near_pairs(groups, rows)
  if most + F64(near) <= F64(fewest_left) { return verdict }
  if verdict is :no_way and least + near > most_left { fail OutOfSteps {} }

  reach.add_the_rest(board, @survey, edit @tags)
  if reach.has_all
      and forecast.most_for_pairs(groups, reach, rows) + F64(near) <= F64(fewest_left) {
    return verdict
  }

  @count_exactly(reach, max_steps)
}

// Walks after all, but only makes the attempts whose cost isn't known.
fn Shortcut.count_exactly(edit self, reach: Reach, max_steps: Size) -> Verdict fails OutOfSteps {
  (board, form) = (@board, @newcomer.form)
  listing = form.fit_steps + corner_steps * @survey.wraps[0]
  var attempts = Attempts(board, @newcomer, max_steps)
  found = walk_with_hints(
    edit attempts,
    2,
    index => {
      has_corners =
        @survey.is_opener(index) or (@survey.wraps[1] > 0 and could_wrap_onto(board, form, index))
      if has_corners { none } else { listing }
    },
    (opener, other) => {
      if reach.has_openers { return reach.onto(opener, other) > 0 }
      could_wrap_onto(board, board.forms[board.placed[opener].form], other)
        or @probe.may_cover(opener, other)
    },
  )

  if take found is some(arrangement) { :found(arrangement) } else { :no_way }
}

// Whether a form that wraps around the bag's edge could cover any of an item.
fn could_wrap_onto(board: Board, form: Form, index: Size) -> Bool {
  side = max(form.shape.width, form.shape.height)
  bounds = board.placed[index].bounds
  bounds.left < side - 1 or bounds.right > board.width - side
}

// Returns the row of the first pair that makes room.
simd fn Shortcut.try_leads(edit self, groups: [Group], reach: Reach, rows: Size) -> Size?
    fails OutOfSteps {
  var tried = (0, 0)
  for lead in find_leads(@survey, groups, reach, need_of(@newcomer), rows) {
    (a, b) = items_of(lead)
    if (a, b) == tried or not is_promising(lead, @newcomer.form, @survey, groups, edit @probe) {
      continue
    }

    if @attempts.move_two(a, @survey.is_opener(a), b, @survey.is_opener(b)) == :solved { return a }
    tried = (a, b)
  }

  none
}

// Tries to make room by moving some given items, and counts the steps that this costs.
//
// It lifts them out, lists every spot that each of them and the new item has in the room that
// leaves, and looks for one spot from each list such that none overlap.

import ../../board/board { Board, Newcomer, Stretch }
import ../../board/form { Form, Spot }
import ../../board/mask { Mask }
import ../arrangement { Arrangement }
import ../meter { Meter, OutOfSteps }
import ../steps { corner_steps, stamp_steps, start_steps }

// An attempt fails at once if the first item that it lists has no spot.
pub type Outcome = first_has_no_spot | no_way | solved

// One item that needs a spot. Its index is none for the new item, and the rest are indexes of
// spots.
data Seeker {
  index: Size? = none,
  start: Size = 0,
  end: Size = 0,
  choice: Size = 0,
  steps: Size = 0,
}

pub type Attempts {
  pub readonly board: read Board,
  pub readonly newcomer: Newcomer,
  pub meter: Meter,
  // This is the board's free cells, plus those of the lifted items, less those that are chosen.
  room: Mask,
  // For the new item's form and then each of the board's, whether it has a corner in the free
  // cells. Each is worked out when it's first needed.
  fits_free: List<Bool?> = [],
  spots: List<Spot> = [],
  // The first `count` are in use.
  seekers: [Seeker; 3] = [Seeker {}; 3],
  count: Int where 0 <= it <= 3 = 0,
}

pub fn Attempts.new(board: Board, take newcomer: Newcomer, max_steps: Size) -> Attempts {
  Attempts { board, newcomer, meter: Meter(max_steps), room: board.free }
}

pub fn Attempts.move_one(edit self, a: Size) -> Outcome fails OutOfSteps {
  @attempt([none, a], [@board.stretch_of(a)])
}

// `a` comes before `b`. An item opens a spot if the new one would fit with just it gone.
pub fn Attempts.move_two(edit self, a: Size, a_opens: Bool, b: Size, b_opens: Bool) -> Outcome
    fails OutOfSteps {
  // The item that's likeliest to have no spot is listed first.
  order: [Size?; 3] = if a_opens {
    [a, b, none]
  } else if b_opens {
    [b, a, none]
  } else {
    [none, a, b]
  }

  (of_a, of_b) = (@board.stretch_of(a), @board.stretch_of(b))
  @attempt(order, if of_a.first < of_b.first { [of_a, of_b] } else { [of_b, of_a] })
}

// Returns what the last attempt was charged for listing its last item's spots, if that had none.
pub fn Attempts.steps_for_no_spots(self) -> Size? {
  last = @seekers[@count - 1]
  if last.start == last.end { last.steps } else { none }
}

// It's only valid right after an attempt that was solved.
pub fn Attempts.arrangement(self) -> Arrangement {
  var new_spot: Spot? = none, moves = List<(Size, Spot)>()
  for seeker in @seekers[..@count] {
    spot = @spots[seeker.choice]
    if seeker.index is some(index) { moves.push((index, spot)) } else { new_spot = spot }
  }

  Arrangement { spot: new_spot else panic("every attempt lists the new item"), moves }
}

fn Attempts.attempt(edit self, order: [Size?], lifted: [Stretch]) -> Outcome {
  @meter.spend(start_steps(@board.owners.size))
  for each in order { @board.add_cells_to(edit @room, each else continue) }

  @count = 0
  @spots.clear()
  var has_spots = true
  while has_spots and @count < order.size { has_spots = @enlist(order[@count], lifted) }
  outcome: Outcome = if has_spots and @solve() {
    :solved
  } else if @count == 1 {
    :first_has_no_spot
  } else {
    :no_way
  }

  for each in order { @board.remove_cells_from(edit @room, each else continue) }
  outcome
}

// Lists an item's spots, and returns whether it has any. Where it lies now is left out, since if it
// could stay, an attempt with fewer moves would have worked.
fn Attempts.enlist(edit self, index: Size?, lifted: [Stretch]) -> Bool {
  form = form_at(@board, @newcomer.form, index)
  @meter.spend(form.fit_steps)

  placed = index.map(each => @board.placed[each])
  allowed = @board.zones[placed?.zone else @newcomer.zone].allowed
  home = placed?.spot

  // Unless it fits in the free cells, each of its corners puts it on something that was lifted.
  everywhere = [@board.whole()]
  stretches = if @board.is_one_block()
      or @has_free_corner(form, placed.map(it => it.form + 1) else 0) {
    everywhere[..]
  } else {
    lifted
  }

  start = @spots.size
  corners = @board.each_fit(
    form,
    @room,
    allowed,
    stretches,
    spot => {
      if home != spot { @spots.push(spot) }
      true
    },
    most_corners: @meter.affords(corner_steps),
  )

  @seekers[@count] = Seeker {
    index,
    start,
    end: @spots.size,
    steps: form.fit_steps + corner_steps * corners,
  }

  @count += 1
  @meter.spend(corner_steps * corners)
  @spots.size > start
}

fn Attempts.has_free_corner(edit self, form: Form, slot: Size) -> Bool {
  @fits_free.grow_to(@board.forms.size + 1, none)
  if @fits_free[slot] is some(known) { return known }
  corners =
    @board.each_fit(form, @board.free, @board.cells, [@board.whole()], _ => true, most_corners: 0)
  @fits_free[slot] = corners > 0
  corners > 0
}

// Returns whether the items can all have a spot at once.
fn Attempts.solve(edit self) -> Bool {
  // Starting with the item that has the fewest spots finds a dead end soonest.
  @seekers[..@count].sort_by(seeker => seeker.end - seeker.start)
  @choose_from(0)
}

// allow(deep-input): it goes one level deeper for each of at most three seekers.
fn Attempts.choose_from(edit self, first: Size) -> Bool {
  require first <= @count
  decreases @count - first

  if first == @count { return true }
  form = form_at(@board, @newcomer.form, @seekers[first].index)
  for choice in @seekers[first].start..@seekers[first].end {
    spot = @spots[choice]
    cells = form.cells(spot.stamp)
    @meter.spend(stamp_steps(cells.size))
    if not @room.has_stamp(cells, spot.at) { continue }

    @seekers[first].choice = choice
    @room.remove_stamp(cells, spot.at)
    is_solved = @choose_from(first + 1)
    @room.add_stamp(cells, spot.at)
    if is_solved { return true }
  }

  false
}

fn form_at(board: Board, new: Form, index: Size?) -> read Form {
  if index is some(placed) { board.forms[board.placed[placed].form] } else { new }
}

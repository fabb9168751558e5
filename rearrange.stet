// Makes room for a new piece by moving as few others as it can.
//
// To try moving some pieces, it lifts them out, lists every spot that each of them and the new
// piece has in the room that leaves, and looks for one spot from each list such that none overlap.

import ./board { Board, Newcomer }
import ./form { Form, Spot }
import ./mask { Mask, stamp_steps }

pub type MoveCount = Int where 0 <= it <= 2

pub data Limits {
  max_moves: MoveCount = 2,
  // A step is about a nanosecond's work, so the default is about a quarter of a frame at 60 Hz.
  max_steps: Size = 4_000_000,
}

pub data OutOfSteps {}

// These are the costs, in steps, of the work that doesn't depend on the size of a mask.
const pair_steps = 4
const try_steps = 30
const corner_steps = 8

// Each move has the index of a piece on the board, and where that goes.
pub data Arrangement { spot: Spot, moves: List<(Size, Spot)> = [] }

// A piece that may be moved, and the outermost columns and rows that it's in.
data Candidate {
  index: Size,
  left: Int,
  top: Int,
  right: Int,
  bottom: Int,
  // Whether the new piece would fit if just this one were gone.
  opens_a_spot: Bool = false,
}

// One piece that needs a spot. The index is none for the new piece.
data Seeker { index: Size? = none, spots: List<Spot> = [], choice: Size = 0 }

type Search {
  board: read Board,
  new: Newcomer,
  // This is the board's free cells, plus those of the lifted pieces, less those that are chosen.
  room: Mask,
  // The first `count` are in use. The lists are reused from one try to the next.
  seekers: [Seeker; 3],
  count: Size = 0,
  steps_left: Size,
}

// The new piece must not fit as things stand.
pub fn rearrange(board: Board, new: Newcomer, limits: Limits) -> Arrangement? fails OutOfSteps {
  if limits.max_moves == 0 { return none }
  var search = Search {
    board,
    new,
    room: board.free,
    seekers: [Seeker {}, Seeker {}, Seeker {}],
    steps_left: limits.max_steps,
  }

  var candidates = List<Candidate>()
  for index, placed in board.placed {
    if not placed.is_pinned { candidates.push(candidate(board, index)) }
  }

  if search.move_one(edit candidates) or (limits.max_moves == 2 and search.move_two(candidates)) {
    return search.arrangement()
  }

  none
}

fn candidate(board: Board, index: Size) -> Candidate {
  placed = board.placed[index]
  place = board.place_of(board.forms[placed.form], placed.spot)
  stamp = board.forms[placed.form].stamps()[placed.spot.stamp]
  Candidate {
    index,
    left: place.x,
    top: place.y,
    right: place.x + stamp.width - 1,
    bottom: place.y + stamp.height - 1,
  }
}

fn Search.move_one(edit self, edit candidates: [Candidate]) -> Bool {
  for edit a in candidates {
    @start([a.index])
    a.opens_a_spot = @enlist(none)
    if a.opens_a_spot and @enlist(a.index) and @solve() { return true }
  }

  false
}

// The new piece either lies on both of a pair, or on just one, which then lies on the other. Pairs
// for which neither can happen are skipped.
fn Search.move_two(edit self, candidates: [Candidate]) -> Bool {
  for i, a in candidates {
    @spend(pair_steps * (candidates.size - i - 1))
    for b in candidates[i + 1..] {
      // The piece that's likeliest to have no spot is listed first.
      order: [Size?; 3] = if a.opens_a_spot {
        [a.index, b.index, none]
      } else if b.opens_a_spot {
        [b.index, a.index, none]
      } else if could_cover_both(@new.form, a, b) {
        [none, a.index, b.index]
      } else {
        continue
      }

      @start([a.index, b.index])
      if @enlist(order[0]) and @enlist(order[1]) and @enlist(order[2]) and @solve() { return true }
    }
  }

  false
}

fn could_cover_both(form: Form, a: Candidate, b: Candidate) -> Bool {
  across = max(a.left - b.right, b.left - a.right)
  down = max(a.top - b.bottom, b.top - a.bottom)
  form.stamps().any(stamp => across < stamp.width and down < stamp.height)
}

fn Search.start(edit self, lifted: [Size]) {
  @spend(try_steps + @room.steps() / 4)
  @room.copy_from(@board.free)
  for index in lifted { @board.lift(edit @room, index) }
  @count = 0
}

// Lists a piece's spots, and returns whether it has any. Where it lies now is left out, since if it
// could stay, a try with fewer moves would have worked.
fn Search.enlist(edit self, index: Size?) -> Bool {
  form = form_at(@board, @new.form, index)
  zone = index.map(each => @board.placed[each].zone) else @new.zone
  home = index.map(each => @board.placed[each].spot)
  @spend(form.fit_steps)

  edit seeker = @seekers[@count]
  seeker.index = index
  seeker.spots.clear()
  corners = @board.each_fit(form, @room, @board.zones[zone].allowed, spot => {
    if home != spot { seeker.spots.push(spot) }
    true
  })

  has_spots = not seeker.spots.is_empty()
  @count += 1
  @spend(corner_steps * corners)
  has_spots
}

// Returns whether the pieces can all have a spot at once.
fn Search.solve(edit self) -> Bool {
  // Starting with the piece that has the fewest spots finds a dead end soonest.
  @seekers[..@count].sort_by(seeker => seeker.spots.size)
  @choose_from(0)
}

// allow(deep-input): it goes one level deeper for each of at most three seekers.
fn Search.choose_from(edit self, first: Size) -> Bool {
  require first <= @count
  decreases @count - first

  if first == @count { return true }
  form = form_at(@board, @new.form, @seekers[first].index)
  for choice in 0..@seekers[first].spots.size {
    spot = @seekers[first].spots[choice]
    cells = form.cells(spot.stamp)
    @spend(stamp_steps(cells))
    if not @room.has_stamp(cells, spot.at) { continue }

    @seekers[first].choice = choice
    @room.remove_stamp(cells, spot.at)
    if @choose_from(first + 1) { return true }
    @room.add_stamp(cells, spot.at)
  }

  false
}

fn Search.arrangement(self) -> Arrangement {
  var new_spot: Spot? = none, moves = List<(Size, Spot)>()
  for seeker in @seekers[..@count] {
    spot = seeker.spots[seeker.choice]
    if seeker.index is some(index) { moves.push((index, spot)) } else { new_spot = spot }
  }

  Arrangement { spot: new_spot else panic("every try enlists the new piece"), moves }
}

fn Search.spend(edit self, steps: Size) {
  if steps > @steps_left { fail OutOfSteps {} }
  @steps_left -= steps
}

fn form_at(board: Board, new: Form, index: Size?) -> read Form {
  if index is some(placed) { board.forms[board.placed[placed].form] } else { new }
}

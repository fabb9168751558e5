// Looks for a plan that moves at most three items, and never misses one.
//
// It lays the new item in each spot where that's on three items or fewer, and lifts those. Each of
// them then needs a spot too, which may be on others for as long as there are moves to spare.

import ../../board/form { Spot }
import ../../board/mask { Mask }
import ../meter { Meter, OutOfSteps }
import ../steps {
  lift_steps, sift_landings_steps, sort_landings_steps, trio_start_steps, try_landing_steps,
}
import ./cargo { Cargo }
import ./landings { Landing, landings_of, trio_size }

// The new item, or one that has been lifted.
data Mover { index: Size, spot: Spot? = none }

pub type TrioSearch {
  cargo: Cargo,
  // A stage that needs more steps than this is dropped, so that it can't hold up the other searches
  // in a large bag. It's then run again with twice as many.
  allowance: Size = 400_000,
  // The new item's landings that are still to try, with the likeliest last. The first stage lists
  // them, and each later one tries one.
  starts: List<Landing>? = none,
  // These are by form and zone, and are listed when they're first needed.
  landings: Map<(Size, Size), Frozen<List<Landing>>> = Map(),
  // The rest is for the start that's being tried. The new item is the first mover.
  movers: List<Mover> = [],
  room: Mask,
}

pub fn TrioSearch.new(take cargo: Cargo) -> TrioSearch {
  TrioSearch { room: cargo.board.free, cargo }
}

pub fn TrioSearch.has_ended(self) -> Bool { @starts is some(starts) and starts.is_empty() }

// Runs one stage, and returns a spot for each item if it has found them.
pub fn TrioSearch.advance(edit self, edit meter: Meter) -> List<Spot>? fails OutOfSteps {
  require not @has_ended()

  is_found = meter.within(@allowance, (edit share) => @run_stage(edit share))
  if is_found is none { @allowance *= 2 }
  if is_found != true { return none }

  var spots = @cargo.homes()
  for mover in @movers {
    spots[mover.index] = mover.spot else panic("each mover has a spot")
  }

  spots
}

fn TrioSearch.run_stage(edit self, edit meter: Meter) -> Bool fails OutOfSteps {
  start = @starts?.last() else {
    @starts = list_starts(@cargo, edit meter)
    return false
  }

  meter.spend(trio_start_steps(@cargo.board.owners.size))
  @room = @cargo.board.free
  @movers.clear()
  @movers.push(Mover { index: @cargo.new_index() })
  is_found = @try_landing(0, start, edit meter)
  if edit @starts is some(starts) { _ = starts.pop() }
  is_found
}

// Small items are the likeliest to find room, and a start that leaves fewer moves to spare is
// quicker to try. So each item under one counts for it, as much as this many cells count against.
const cells_per_item = 4

fn list_starts(cargo: Cargo, edit meter: Meter) -> List<Landing> fails OutOfSteps {
  var starts = landings_of(cargo, cargo.new_index(), edit meter)
  meter.spend(sort_landings_steps(starts.size))
  starts.sort_by_int(
    start => start.items().sum(index => cells_per_item - cargo.form(index).shape.area)
  )
  starts
}

// Lays a mover there and lifts what's under it, and returns whether the rest then all find spots.
// If they don't, it leaves everything as it was.
// allow(may-not-terminate): it goes one level deeper for each of at most four movers.
fn TrioSearch.try_landing(edit self, mover: Size, landing: Landing, edit meter: Meter) -> Bool
    fails OutOfSteps {
  (board, form) = (@cargo.board, @cargo.form(@movers[mover].index))
  before = @movers.size
  for index in landing.items() {
    if @is_lifted(index) { continue }
    meter.spend(lift_steps(@cargo.form(index).try_steps))
    board.add_cells_to(edit @room, index)
    @movers.push(Mover { index })
  }

  (cells, at) = (form.cells(landing.spot.stamp), landing.spot.at)
  meter.spend(try_landing_steps(form.try_steps))
  if @room.has_stamp(cells, at) {
    @room.remove_stamp(cells, at)
    @movers[mover].spot = landing.spot
    if @lay_the_rest(edit meter) { return true }
    @movers[mover].spot = none
    @room.add_stamp(cells, at)
  }

  for lifted in @movers[before..] { board.remove_cells_from(edit @room, lifted.index) }
  @movers.truncate(before)
  false
}

fn TrioSearch.is_lifted(self, index: Size) -> Bool { @movers.any(mover => mover.index == index) }

// allow(may-not-terminate): it goes one level deeper for each of at most four movers.
fn TrioSearch.lay_the_rest(edit self, edit meter: Meter) -> Bool fails OutOfSteps {
  spare_moves = trio_size - (@movers.size - 1)

  // Going on with the one that has the fewest choices finds a dead end soonest.
  var next: Size? = none, hardest = (false, 0)
  for i, mover in reverse @movers {
    if mover.spot is not none { continue }
    index = mover.index
    is_stuck = @cargo.first_spot(index, @room, @cargo.allowed(index), edit meter) is none
    if is_stuck and spare_moves == 0 { return false }
    hardness = (is_stuck, Int(@cargo.form(index).shape.area))
    if hardness > hardest { (next, hardest) = (i, hardness) }
  }

  mover = next else return true
  landings = @landings_for(@movers[mover].index, edit meter)
  meter.spend(sift_landings_steps(landings.size))

  // The new item lies under nothing, so its index fills the spare places.
  var lifted = [u32(@cargo.new_index()); trio_size]
  for i, each in @movers[1..] { lifted[i] = u32(each.index) }
  for landing in landings {
    if landing.count_others(lifted) <= spare_moves and @try_landing(mover, landing, edit meter) {
      return true
    }
  }

  false
}

fn TrioSearch.landings_for(edit self, index: Size, edit meter: Meter) -> Frozen<List<Landing>>
    fails OutOfSteps {
  placed = @cargo.board.placed[index]
  @landings.get_or_insert_by(
    (placed.form, placed.zone),
    () => Frozen.of(landings_of(@cargo, index, edit meter)),
  )
}

// A repack's further search, which may move any number of unpinned items.
//
// Four searches share its steps. Shoving finds most plans, and those with few moves. The trio
// search finds one of three moves if there is one. The clash search tells when one item rules out
// any plan, and backtracking is sure to end with an answer. `job_for_any_plan` says which goes next
// until one has a plan, and `job_for_a_better_plan` does after that. Changing either changes
// answers.

import ../../board/board { Board, Newcomer }
import ../../board/form { Spot }
import ../arrangement { Arrangement }
import ../meter { Meter, OutOfSteps }
import ./backtrack { Backtracker, is_hopeless }
import ./cargo { Cargo }
import ./clash { ClashSearch }
import ./landings { trio_size }
import ./needless { drop_needless_moves }
import ./shove { Shover }
import ./trio { TrioSearch }

// Shoving can spend millions of steps on one attempt in a large bag that has no way. The clash
// search usually ends at once, so it goes first for up to this many.
const head_start_steps = 250_000

// The more moves a plan has, the longer it's worth looking for a better one.
const steps_per_move_to_improve = 60_000

// Some of an attempt's moves may turn out to be needless, so it may have this many too many.
const spare_moves = 1

// A little work for one of the searches.
type Job =
  | clash_head_start
  | shove
  | prepare_backtracking
  | trio
  | clash
  | backtrack
  // This gives up once more than this many items have moved.
  | shove_at_most(Size)

// A layout has a spot for each item.
type Finding = layout(List<Spot>) | no_way | nothing_yet

// What the steps have gone to.
data Shares {
  // Shoving for a first plan, with the head start and the preparing.
  shoving: Size = 0,
  // The clash search after its head start, and backtracking.
  ruling_out: Size = 0,
  trio: Size = 0,
  // Shoving for a better plan, and dropping the needless moves of those that are found.
  improving: Size = 0,
}

inline fn Shares.add(edit self, job: Job, steps: Size) {
  match job {
    :clash_head_start | :shove | :prepare_backtracking => @shoving += steps
    :clash | :backtrack => @ruling_out += steps
    :trio => @trio += steps
    :shove_at_most(_) => @improving += steps
  }
}

type Repack {
  cargo: Cargo,
  meter: Meter,
  shares: Shares = Shares {},
  shover: Shover,
  trio: TrioSearch,
  clashes: ClashSearch,
  // Preparing it takes steps, so that waits until shoving has failed once.
  backtracker: Backtracker? = none,
}
  claim @clashes.cargo == @cargo
  claim if @backtracker is some(backtracker) { backtracker.cargo == @cargo }

// Returns none if there's no way at all.
pub fn search_further(board: Board, new: Newcomer, max_steps: Size) -> Arrangement?
    fails OutOfSteps {
  claim if succeeds and result is none { is_hopeless(Cargo { board, new }) }

  cargo = Cargo { board, new }
  var repack = Repack {
    cargo,
    meter: Meter(max_steps),
    shover: Shover(cargo),
    trio: TrioSearch(cargo),
    clashes: ClashSearch(cargo),
  }

  spots = try repack.find_any()
  var best = drop_needless_moves(cargo, spots, edit repack.meter)
  repack.improve(edit best) catch OutOfSteps(_) {}
  best
}

inline fn Repack.job_for_any_plan(self) -> Job {
  // Most repacks end with the head start or the first shove.
  if @backtracker is none {
    if not @clashes.has_ended() and @meter.spent() < head_start_steps { return :clash_head_start }
    return if @shover.has_started() { :prepare_backtracking } else { :shove }
  }

  if @is_trio_due() { return :trio }

  // Shoving gets two steps for each that goes to ruling out a plan.
  if @shares.shoving <= 2 * @shares.ruling_out { return :shove }

  // Backtracking would find a clash again for each layout of the other items, so it waits.
  if @clashes.has_ended() { :backtrack } else { :clash }
}

// Returns none once it isn't worth looking for a plan with fewer moves than this.
fn Repack.job_for_a_better_plan(self, moves: Size) -> Job? {
  three_may_do = moves > trio_size and not @trio.has_ended()
  if three_may_do and @is_trio_due() { return :trio }
  if @shares.improving < steps_per_move_to_improve * moves {
    return :shove_at_most(moves + spare_moves)
  }

  // Shoving has had its while, but a plan of three moves mustn't be missed.
  if three_may_do { :trio } else { none }
}

// The trio search gets half of all the steps, until it ends.
fn Repack.is_trio_due(self) -> Bool { not @trio.has_ended() and 2 * @shares.trio < @meter.spent() }

fn Repack.find_any(edit self) -> List<Spot>? fails OutOfSteps {
  claim if succeeds and result is none { is_hopeless(old @cargo) }

  loop {
    match take @run(@job_for_any_plan()) {
      :layout(spots) => return spots
      :no_way => return none
      :nothing_yet => {}
    }
  }
}

fn Repack.improve(edit self, edit best: Arrangement) fails OutOfSteps {
  while @job_for_a_better_plan(best.moves.size) is some(job) {
    :layout(spots) = @run(job) else continue
    before = @meter.spent()
    found = drop_needless_moves(@cargo, spots, edit @meter)
    @shares.improving += @meter.spent() - before
    if found.moves.size < best.moves.size { best = found }
  }
}

inline fn Repack.run(edit self, job: Job) -> Finding fails OutOfSteps {
  claim @cargo == old @cargo
  claim if succeeds and result is :no_way { is_hopeless(@cargo) }

  before = @meter.spent()
  finding: Finding = match job {
    :clash_head_start | :clash => if @clashes.advance(edit @meter) { :no_way } else { :nothing_yet }
    :shove => finding_of(@shover.attempt(edit @meter))
    :shove_at_most(most_moves) => finding_of(@shover.attempt(edit @meter, most_moves))
    :trio => finding_of(@trio.advance(edit @meter))
    :prepare_backtracking => {
      @backtracker = Backtracker(@cargo, edit @meter)
      :nothing_yet
    }
    :backtrack => {
      edit backtracker = @backtracker else panic("backtracking is prepared first")
      match backtracker.advance(edit @meter) {
        :found => :layout(backtracker.spots())
        :no_way => :no_way
        :unfinished => :nothing_yet
      }
    }
  }

  @shares.add(job, @meter.spent() - before)
  finding
}

fn finding_of(take found: List<Spot>?) -> Finding {
  if take found is some(spots) { :layout(spots) } else { :nothing_yet }
}

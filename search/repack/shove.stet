// Looks for a layout that's close to the player's. It puts the new item where it shoves the least
// aside, and then does the same for each item that it shoved, until they all have room.
//
// An item costs more each time that it's shoved, which stops a few from chasing each other around.
// So does one whose twin found no free spot, which steers it toward the items that are easy to
// place. It may miss a way, and can't tell that there's none.

import random { Rng }
import ../../board/board { index_of }
import ../../board/form { Spot }
import ../../board/mask { Mask, block_size, cells_in, fill_stamp }
import ../meter { Meter, OutOfSteps }
import ../steps {
  lay_steps, list_corners_steps, note_stuck_steps, set_window_steps, shove_start_steps, shove_steps,
  slide_steps,
}
import ./cargo { Cargo }
import ./window { Window }

// Several small items are easier to find room for than one large one.
fn base_cost(area: Size) -> Int { 16 * area * (area + 4) }

// These are added for each of an item's cells.
const shoved_cost = 64
const stuck_twin_cost = 32

// Each spot also gets a random cost, so that no two attempts are the same.
const random_cost_bits = 8

// In the grid, this is for an empty cell, and an item's number is its index plus one.
const nothing = 0

pub type Shover {
  cargo: Cargo,
  // Its seed is fixed, so every call and every machine gives the same answer.
  rng: Rng = random.new(0),
  // An attempt is dropped after this many items have had to shove. It grows each time.
  patience: Size = 200,
  // What it costs to shove the item with each number.
  costs: List<Int>,
  window: Window,
  corners: List<Size> = [],
  // The rest is for the attempt that's under way.
  spots: List<Spot> = [],
  grid: List<u32> = [],
  has_left: List<Bool> = [],
  left_count: Size = 0,
  room: Mask,
  // The items that have no spot, by their areas and indexes.
  waiting: Heap<(Size, Size)> = Heap(),
}

pub fn Shover.new(take cargo: Cargo) -> Shover {
  costs = List.filled_by(cargo.new_index() + 2, number => {
    if number == nothing { 0 } else { base_cost(cargo.form(number - 1).shape.area) }
  })

  Shover { window: Window(costs.size), costs, room: cargo.board.free, cargo }
}

pub fn Shover.has_started(self) -> Bool { not @spots.is_empty() }

// Starts again from the player's layout, and returns a spot for each item if it finds them. If
// `most_moves` is given, it stops once more items than that have left home.
pub fn Shover.attempt(edit self, edit meter: Meter, most_moves: Size? = none) -> List<Spot>?
    fails OutOfSteps {
  meter.spend(shove_start_steps(@cargo.board.placed.size, @cargo.board.owners.size))
  @start()
  var patience_left = @patience
  while @waiting.pop(is_larger) is some((_, index)) {
    if @free_spot(index, edit meter) is some(spot) {
      @lay(index, spot, edit meter)
      continue
    }

    if patience_left == 0 {
      @patience += @patience / 4
      return none
    }

    patience_left -= 1
    @note_stuck(index, edit meter)
    @lay(index, @cheapest_spot(index, edit meter), edit meter)
    if most_moves is some(most) and @left_count > most { return none }
  }

  @spots
}

fn is_larger(a: (Size, Size), b: (Size, Size)) -> Bool { a > b }

fn Shover.start(edit self) {
  new = @cargo.new_index()
  @spots = @cargo.homes()
  @grid = @cargo.board.owners.map(owner => u32(index_of(owner) + 1))
  @room = @cargo.board.free
  @has_left = List.filled_by(new + 1, index => index == new)
  @left_count = 0
  @waiting.clear()
  @waiting.push((@cargo.new.form.shape.area, new), is_larger)

  // What earlier attempts ran into counts for less.
  for index in 0..=new {
    @costs[index + 1] = (@costs[index + 1] + base_cost(@cargo.form(index).shape.area)) / 2
  }
}

fn Shover.note_stuck(edit self, index: Size, edit meter: Meter) fails OutOfSteps {
  all_placed = @cargo.board.placed
  stuck = all_placed.get(index) else return
  meter.spend(note_stuck_steps(all_placed.size))
  extra = stuck_twin_cost * @cargo.form(index).shape.area
  for i, placed in all_placed {
    @costs[i + 1] += extra * Int((placed.form == stuck.form) & (placed.zone == stuck.zone))
  }
}

// As in a plain fit, an item's own pockets come first.
fn Shover.free_spot(self, index: Size, edit meter: Meter) -> Spot? fails OutOfSteps {
  zone = @cargo.zone(index)
  if zone > 0
      and @cargo.first_spot(index, @room, @cargo.board.zones[zone].pockets, edit meter)
        is some(spot) {
    return spot
  }

  @cargo.first_spot(index, @room, @cargo.allowed(index), edit meter)
}

// In a large bag, each stamp is only tried in one block of cells, which is chosen at random.
fn Shover.cheapest_spot(edit self, index: Size, edit meter: Meter) -> Spot fails OutOfSteps {
  (board, form) = (@cargo.board, @cargo.form(index))
  var best: Spot? = none, least = Int.max_value()
  for stamp_index, stamp in form.stamps() {
    cells = form.cells(stamp_index)
    meter.spend(set_window_steps(cells.size, form.shape.area))
    @window.set_stamp(cells)
    block_count = (board.owners.size - stamp.span) / block_size + 1
    first = @rng.below(block_count)
    for i in 0..block_count {
      @list_corners(index, stamp_index, (first + i) % block_count * block_size, edit meter)
      distance = (@corners.last() else continue) - @corners[0]
      meter.spend(slide_steps(form.shape.area, distance, @window.run_count()))
      @window.slide(@grid, @costs, @corners, (at, cost) => {
        total = cost + Int(@rng.next() >> (64 - random_cost_bits))
        if total < least { (best, least) = (Spot { stamp: stamp_index, at }, total) }
      })

      break
    }
  }

  best else panic("each item has a spot that the pins leave open")
}

// Lists the corners in one block where only unpinned items are in a stamp's way.
simd fn Shover.list_corners(
  edit self,
  index: Size,
  stamp_index: Size,
  block: Size,
  edit meter: Meter,
) fails OutOfSteps {
  (board, form) = (@cargo.board, @cargo.form(index))
  (stamp, cells) = (form.stamps()[stamp_index], form.cells(stamp_index))
  @corners.clear()
  var count = 0
  board.loose.scan(@cargo.allowed(index), cells, block, at => {
    count += 1
    if board.is_within_edges(stamp, at) { @corners.push(at) }
    true
  })

  meter.spend(list_corners_steps(cells.size, form.shape.area, count))
}

fn Shover.lay(edit self, index: Size, spot: Spot, edit meter: Meter) fails OutOfSteps {
  form = @cargo.form(index)
  cells = form.cells(spot.stamp)
  meter.spend(lay_steps(form.shape.area, form.try_steps))
  for cell in cells_in(cells) {
    number = @grid[spot.at + cell]
    if number != nothing { @shove(number - 1, edit meter) }
  }

  @spots[index] = spot
  @room.remove_stamp(cells, spot.at)
  fill_stamp(edit @grid[spot.at..], cells, u32(index + 1))
}

fn Shover.shove(edit self, index: Size, edit meter: Meter) fails OutOfSteps {
  (form, spot) = (@cargo.form(index), @spots[index])
  meter.spend(shove_steps(form.shape.area, form.try_steps))
  @room.add_stamp(form.cells(spot.stamp), spot.at)
  fill_stamp(edit @grid[spot.at..], form.cells(spot.stamp), nothing)
  @left_count += Int(not @has_left[index])
  @has_left[index] = true
  @costs[index + 1] += shoved_cost * form.shape.area
  @waiting.push((form.shape.area, index), is_larger)
}

// Adds up what the items under a stamp would cost to move, as it slides along a grid.
//
// One cell further on, each run of the stamp's cells has left just one cell and entered one, so a
// large item costs little more than a small one.

import ../../board/mask { cells_in }

data Run { start: Size, end: Size }

// The grid has a number for what's on each cell, and the costs are listed by those numbers.
pub type Window {
  runs: List<Run> = [],
  // How many cells of each item are under it. They're all 0 between calls.
  overlaps: List<Int>,
}

pub fn Window.new(number_count: Size) -> Window {
  Window { overlaps: List.filled(number_count, 0) }
}

pub fn Window.set_stamp(edit self, stamp: [u64]) {
  @runs.clear()
  for cell in cells_in(stamp) {
    if edit @runs.last() is some(run) and run.end == cell {
      run.end += 1
    } else {
      @runs.push(Run { start: cell, end: cell + 1 })
    }
  }
}

pub fn Window.run_count(self) -> Size { @runs.size }

// Visits each corner with its cost. There has to be one, and they have to be in order.
pub inline fn Window.slide(
  edit self,
  grid: [u32],
  costs: [Int],
  corners: [Size],
  visit: fn(Size, Int),
) {
  var at = corners[0], total = 0
  for run in @runs {
    for number in grid[at + run.start..at + run.end] {
      total += enter(edit @overlaps, costs, number)
    }
  }

  for corner in corners {
    while at < corner {
      for run in @runs {
        total += enter(edit @overlaps, costs, grid[at + run.end])
        total -= leave(edit @overlaps, costs, grid[at + run.start])
      }

      at += 1
    }

    visit(corner, total)
  }

  for run in @runs {
    for number in grid[at + run.start..at + run.end] { @overlaps[number] = 0 }
  }
}

inline fn enter(edit overlaps: [Int], costs: [Int], number: u32) -> Int {
  overlaps[number] += 1
  costs[number] * Int(overlaps[number] == 1)
}

inline fn leave(edit overlaps: [Int], costs: [Int], number: u32) -> Int {
  overlaps[number] -= 1
  costs[number] * Int(overlaps[number] == 0)
}

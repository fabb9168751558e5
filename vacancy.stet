// Remembers, for one search, how many corners each item would have in the cells that are free.

import ./board { Board }

data Vacancy { zone: u32 = u32.max_value(), corners: u32 = 0 }

// Each form has this many slots, and zones beyond that many share them.
const slots = 8

pub type Vacancies { board: read Board, known: List<Vacancy> = [] }

pub fn Vacancies.new(board: Board) -> Vacancies { Vacancies { board } }

// The count includes corners from which the item would wrap around the bag's edge.
pub fn Vacancies.corners(edit self, index: Size) -> Size {
  board = @board
  if @known.is_empty() { @known.grow_to(board.forms.size * slots, Vacancy {}) }
  placed = board.placed[index]
  edit vacancy = @known[placed.form * slots + placed.zone % slots]
  if vacancy.zone == placed.zone { return vacancy.corners }

  corners =
    board.count_corners(board.forms[placed.form], board.free, board.zones[placed.zone].allowed)
  if u32.of(corners) is some(count) { vacancy = Vacancy { zone: u32(placed.zone), corners: count } }
  corners
}

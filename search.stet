// Finds a place for a new item, or the reason that it has none.

import ./attempt { Arrangement }
import ./board { Board, Newcomer }
import ./count { has_enough_cells }
import ./form { Spot }
import ./limits { Limits }
import ./mask { Mask }
import ./rearrange { rearrange }
import ./rules { Place }

// If several reasons hold, the first of them is given.
pub type Refusal =
  // It wouldn't fit even if the bag were empty, and had no pockets.
  | too_big
  // Wherever it went, it would lie in a pocket for other goods.
  | pockets_in_the_way
  // The bag would need this many more empty cells.
  | full(Size)
  // Even cut into single cells, and with nothing pinned, the items couldn't all have cells that
  // their kinds may cover.
  | only_pockets_left
  // They could only if pinned items moved, or every place that's open to it touches a pinned item.
  | pins_in_the_way
  // There are enough cells that the items may use, but the moves that are allowed can't make room.
  | too_scattered
  // The search used up `max_steps` before it had tried everything, so there may yet be a way.
  | out_of_steps

Refusal is Shown {
  fn text(self) -> Text {
    match self {
      :too_big => "the item is too big for this bag"
      :pockets_in_the_way => "pockets for other goods are in the way"
      :full(missing) => "the bag is {missing.with_noun("cell", "cells")} short"
      :only_pockets_left => "the room that's left is reserved for other goods"
      :pins_in_the_way => "pinned items are in the way"
      :too_scattered => "the empty cells are too scattered"
      :out_of_steps => "the search for room reached max_steps"
    }
  }
}

pub spec fn has_place(board: Board, new: Newcomer, room: Mask) -> Bool {
  new.zone < board.zones.size and any place: Place {
    board.is_fit(new.form, place, room, board.zones[new.zone].allowed)
  }
}

pub fn find_room(board: Board, new: Newcomer, limits: Limits) -> Arrangement fails Refusal {
  proved require new.form.is_for(board.width, board.height) and board.is_at_rest()
  claim if has_place(board, new, board.free) { succeeds and result.moves.is_empty() }

  if fit_as_things_stand(board, new) is some(spot) { return Arrangement { spot } }
  rule_out_hopeless(board, new)
  found = rearrange(board, new, limits) catch _ { fail :out_of_steps }
  found else fail :too_scattered
}

fn fit_as_things_stand(board: Board, new: Newcomer) -> Spot? {
  proved require new.form.is_for(board.width, board.height)
  claim if has_place(board, new, board.free) { result is not none }

  zone = board.zones[new.zone]

  // Filling its own pockets first saves the cells that anything can use.
  if new.zone > 0 and board.first_fit(new.form, board.free, zone.pockets) is some(spot) {
    return spot
  }

  board.first_fit(new.form, board.free, zone.allowed)
}

// Fails if there's a plain reason why no number of moves could make room.
fn rule_out_hopeless(board: Board, new: Newcomer) fails Refusal {
  proved require new.form.is_for(board.width, board.height) and board.is_at_rest()

  allowed = board.zones[new.zone].allowed
  avoids_pins = board.first_fit(new.form, board.loose, allowed) is not none
  if not avoids_pins {
    if board.first_fit(new.form, board.cells, board.cells) is none { fail :too_big }
    if board.first_fit(new.form, board.cells, allowed) is none { fail :pockets_in_the_way }
  }

  missing = new.form.shape.area - board.free.count()
  if missing > 0 { fail :full(missing) }

  if not has_enough_cells(board, new, :pins_stay) {
    fail if has_enough_cells(board, new, :pins_move) {
      :pins_in_the_way
    } else {
      :only_pockets_left
    }
  }

  if not avoids_pins { fail :pins_in_the_way }
}

// Finds a place for a new item, or the reason that it has none.

import ../board/board { Board, Newcomer }
import ../board/form { Spot }
import ../board/mask { Mask }
import ../limits { Limits }
import ../proofs/reasons { counts_empty_cells, legal_places_fit, repacking_needs_cells, stands_for }
import ../rules { Entry, Item, Layout, Place, could_repack, empty_cells, is_inside, may_lie }
import ./arrangement { Arrangement }
import ./count { could_share, has_enough_cells }
import ./pickup/pickup { search_few_moves }

// If several reasons hold, the first of them is given.
pub type Refusal =
  // It wouldn't fit even if the bag were empty, and had no pockets.
  | too_big
  // Wherever it went, it would lie in a pocket for other goods.
  | pockets_in_the_way
  // The bag would need this many more empty cells.
  | full(Size)
  // Even cut into single cells, and with nothing pinned, the items couldn't all have cells that
  // their kinds may cover.
  | only_pockets_left
  // They could only if pinned items moved, or every place that's open to it touches a pinned item.
  | pins_in_the_way
  // There are enough cells that the items may use, but the moves that are allowed can't make room.
  | too_scattered
  // The search used up its steps before it had tried everything, so there may yet be a way.
  | out_of_steps
  // No way of laying out the unpinned items makes room. Only a repack says this, and it never says
  // `too_scattered`.
  | no_arrangement

Refusal is Shown {
  fn text(self) -> Text {
    match self {
      :too_big => "the item is too big for this bag"
      :pockets_in_the_way => "pockets for other goods are in the way"
      :full(missing) => "the bag is {missing.with_noun("cell", "cells")} short"
      :only_pockets_left => "the room that's left is reserved for other goods"
      :pins_in_the_way => "pinned items are in the way"
      :too_scattered => "the empty cells are too scattered"
      :out_of_steps => "the search for room ran out of steps"
      :no_arrangement => "no arrangement of the unpinned items makes room"
    }
  }
}

pub spec fn has_place(board: Board, new: Newcomer, room: Mask) -> Bool {
  new.zone < board.zones.size and any place: Place {
    board.is_fit(new.form, place, room, board.zones[new.zone].allowed)
  }
}

// A reason for refusing an item that's new to the bag is true. `too_scattered` and `out_of_steps`
// only say that the search found no way, which isn't proved.
pub spec fn is_true_reason(reason: Refusal, layout: Layout, entries: [Entry], item: Item) -> Bool {
  opaque

  missing = item.shape.area - empty_cells(layout, entries)
  match reason {
    :too_big => every place: Place {
      not ((item.can_rotate or place.rotation == :upright)
        and is_inside(layout.outline, item.shape, place))
    }
    :pockets_in_the_way => every place: Place { not may_lie(layout, item, place) }
    :full(count) => count == missing > 0
    :only_pockets_left => missing <= 0 and not could_repack(layout, entries, item, :pins_move)
    :pins_in_the_way | :no_arrangement =>
      missing <= 0 and not could_repack(layout, entries, item, :pins_stay)
    :too_scattered | :out_of_steps => missing <= 0
  }
}

// The reasons that come after the count of cells agree with it.
pub spec fn agrees_with_count(reason: Refusal, board: Board, new: Newcomer) -> Bool {
  match reason {
    :only_pockets_left => not could_share(board, new, :pins_move)
    :pins_in_the_way => could_share(board, new, :pins_move) or could_share(board, new, :pins_stay)
    :too_scattered | :out_of_steps | :no_arrangement =>
      could_share(board, new, :pins_stay) and has_place(board, new, board.loose)
    else => true
  }
}

pub fn find_room(board: Board, new: Newcomer, limits: Limits, item: ProofOnly<Item>) -> Arrangement
    fails Refusal {
  proved require new.form.is_for(board.width, board.height) and board.is_at_rest()
  proved require stands_for(new, item, board)
  claim if has_place(board, new, board.free) { succeeds and result.moves.is_empty() }
  claim never fails :no_arrangement
  claim if fails Refusal(reason) {
    is_true_reason(reason, board.layout, board.entries, item)
      and agrees_with_count(reason, board, new)
  }

  if fit_as_things_stand(board, new) is some(spot) { return Arrangement { spot } }
  rule_out_hopeless(board, new, item)
  found = search_few_moves(board, new, limits) catch _ { fail :out_of_steps }
  found else fail :too_scattered
}

fn fit_as_things_stand(board: Board, new: Newcomer) -> Spot? {
  proved require new.form.is_for(board.width, board.height)
  claim if has_place(board, new, board.free) { result is not none }

  zone = board.zones[new.zone]

  // Filling its own pockets first saves the cells that anything can use.
  if new.zone > 0 and board.first_fit(new.form, board.free, zone.pockets) is some(spot) {
    return spot
  }

  board.first_fit(new.form, board.free, zone.allowed)
}

// Fails if there's a plain reason why no number of moves could make room.
fn rule_out_hopeless(board: Board, new: Newcomer, item: ProofOnly<Item>) fails Refusal {
  proved require new.form.is_for(board.width, board.height) and board.is_at_rest()
  proved require stands_for(new, item, board)
  claim never fails :no_arrangement
  claim if fails Refusal(reason) {
    is_true_reason(reason, board.layout, board.entries, item)
      and agrees_with_count(reason, board, new)
  }

  claim if succeeds {
    item.shape.area <= empty_cells(board.layout, board.entries)
      and could_share(board, new, :pins_stay)
      and has_place(board, new, board.loose)
  }

  proof {
    legal_places_fit(board, new, item)
    counts_empty_cells(board)
    repacking_needs_cells(board, new, item, :pins_stay)
    repacking_needs_cells(board, new, item, :pins_move)
  }

  allowed = board.zones[new.zone].allowed
  avoids_pins = board.first_fit(new.form, board.loose, allowed) is not none
  if not avoids_pins {
    if board.first_fit(new.form, board.cells, board.cells) is none { fail :too_big }
    if board.first_fit(new.form, board.cells, allowed) is none { fail :pockets_in_the_way }
  }

  missing = new.form.shape.area - board.free.count()
  if missing > 0 { fail :full(missing) }

  if not has_enough_cells(board, new, :pins_stay) {
    fail if has_enough_cells(board, new, :pins_move) {
      :pins_in_the_way
    } else {
      :only_pockets_left
    }
  }

  if not avoids_pins { fail :pins_in_the_way }
}

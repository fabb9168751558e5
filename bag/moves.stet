// Checks moves, and carries them out.
//
// Nothing is proved about the plans that a search finds, so each is checked here. A check that
// fails has found a bug in the package, and panics.

import ../board/board { Board }
import ../rules {
  Entry, Item, Move, Place, follows, name_distinct_items, none_could_go_back, none_replaces_a_twin,
}
import ../search/arrangement { Arrangement }
import ../search/repack/needless { is_on_a_twin }
import ./undo { Pickup }

// Each move names the item that the arrangement moves, and where that lies now.
pub spec fn describes(moves: [Move], arrangement: Arrangement, entries: [Entry]) -> Bool {
  moves.size == arrangement.moves.size
    and every i, move in moves { starts_from(move, entries, arrangement.moves[i].0) }
}

spec fn starts_from(move: Move, entries: [Entry], index: Size) -> Bool {
  index < entries.size and move.id == entries[index].item.id and move.from == entries[index].place
}

// Makes the moves all at once. `lifted` has the index of each move's item.
pub fn make_way(edit board: Board, edit entries: List<Entry>, lifted: [Size], moves: [Move]) {
  proved require board.entries == entries and board.is_at_rest() and lifted.size == moves.size
  proved require every i, index in lifted { starts_from(moves[i], entries, index) }
  claim board.entries == entries and board.is_at_rest() and entries.size == old entries.size
  claim every i, was in old entries { follows(was, entries[i], moves) }
  claim name_distinct_items(moves, old entries)

  for i, index in lifted {
    invariant every k, placed in board.placed { placed.is_lifted == lifted[..i].has(k) }
    invariant every k in 0..i {
      not entries[lifted[k]].is_pinned and every j in 0..k { lifted[j] != lifted[k] }
    }

    if entries[index].is_pinned { panic("the plan moves a pinned item") }
    if board.placed[index].is_lifted { panic("the plan moves an item twice") }
    board.lift(index)
  }

  for i, index in lifted {
    invariant every k, placed in board.placed { placed.is_lifted == lifted[i..].has(k) }

    // The entries that have been put down are in their new places, and no other has changed.
    invariant every k, was in old entries { lifted[..i].has(k) or entries[k] == was }
    invariant every j in 0..i {
      entries[lifted[j]] == Entry { ..(old entries)[lifted[j]], place: moves[j].to }
    }

    check_is_clear(board, entries, entries[index].item, moves[i].to)
    board.put_down(index, moves[i].to)
    entries[index].place = moves[i].to
  }
}

pub fn check_is_clear(board: Board, entries: [Entry], item: Item, place: Place) {
  proved require entries == board.entries
  claim board.is_clear(item, place)

  if board.obstacle(entries, item, place) is some(obstacle) {
    panic("the plan has a bad place for item {item.id}: {obstacle}")
  }
}

// Moves each item that a pickup moved back to where it lay, and returns those moves.
pub fn move_back(edit board: Board, edit entries: List<Entry>, pickup: Pickup) -> List<Move> {
  proved require board.entries == entries and board.is_at_rest()
  claim board.entries == entries and board.is_at_rest()
  claim pickup.is_put_back(result, old entries, entries)

  var away = List<Size>(), moves = List<Move>()
  for index, entry in entries {
    invariant away.size == moves.size and every k, move in moves {
      away[k] < index
        and starts_from(move, entries, away[k])
        and move.to == pickup.restored(entries[away[k]]).place
        and move.to != move.from
    }

    invariant every i in 0..index {
      pickup.restored(entries[i]) == entries[i]
        or any move in moves { move.id == entries[i].item.id }
    }

    home = pickup.home_of(entry)
    if home == entry.place { continue }
    away.push(index)
    moves.push(Move { id: entry.item.id, from: entry.place, to: home })
  }

  make_way(edit board, edit entries, away, moves)
  moves
}

// This is for before a repack's moves are made.
pub fn check_none_replaces_a_twin(
  board: Board,
  entries: [Entry],
  arrangement: Arrangement,
  moves: [Move],
) {
  proved require entries == board.entries and board.is_at_rest()
  proved require describes(moves, arrangement, entries)
  claim none_replaces_a_twin(moves, entries)

  for i, move in moves {
    if is_on_a_twin(board, entries, entries[arrangement.moves[i].0].item, move.to) {
      panic("the search moved item {move.id} to where its twin lay")
    }
  }
}

// This is for after they're made.
pub fn check_none_could_go_back(
  board: Board,
  entries: [Entry],
  arrangement: Arrangement,
  moves: [Move],
) {
  proved require entries == board.entries and board.is_at_rest()
  proved require moves.size == arrangement.moves.size
    and every i, move in moves { entries.get(arrangement.moves[i].0)?.item.id == move.id }

  claim none_could_go_back(moves, board.layout, entries)

  for i, move in moves {
    if board.obstacle(entries, entries[arrangement.moves[i].0].item, move.from) is none {
      panic("the search moved item {move.id}, which could have stayed")
    }
  }
}

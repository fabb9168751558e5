// Hands over plans with needless moves, in a bag of one row.

import ../../board/board { Newcomer }
import ../../rules { Layout }
import ../../shape { Shape }
import ../meter { Meter }

// Each entry has a picture and a column, and the new item is the last, whose column is ignored.
// Returns the columns that are left of the planned ones.
fn tidied(entries: [(Text, Int)], planned: [Int]) -> List<Int> {
  var board = Board(Layout { outline: Shape.rectangle(12, 1), pockets: [] })
  for id, (picture, x) in entries[..entries.size - 1] {
    item = Item { id, shape: Shape.parse(picture) }
    board.push(item, board.piece_for(item), Place { x, y: 0 })
  }

  piece = board.piece_for(Item { id: -1, shape: Shape.parse(entries[entries.size - 1].0) })
  cargo = Cargo { board, new: Newcomer { form: board.form_of(piece), zone: 0 } }
  var meter = Meter(1_000_000), columns = entries.map(entry => entry.1)
  left = drop_needless_moves(cargo, planned.map(at => Spot { stamp: 0, at }), edit meter)
  for (index, spot) in left.moves + [(cargo.new_index(), left.spot)] { columns[index] = spot.at }
  columns
}

test "of twins that shuffle along, only the one that's in the way moves" {
  expect tidied([("#", 0), ("#", 2), ("#", 3), ("##", 0)], [2, 3, 5, 0]) == [5, 2, 3, 0]
}

test "twins that trade places both stay" {
  expect tidied([("#", 0), ("#", 2), ("##", 0)], [2, 0, 5]) == [0, 2, 5]
}

test "the new item doesn't push its twin out" {
  expect tidied([("##", 0), ("##", 0)], [4, 0]) == [0, 4]
}

test "an item goes back once the one that was on its home has" {
  expect tidied([("#", 0), ("##", 2), ("###", 5), ("#.#", 0)], [8, 0, 2, 9]) == [0, 2, 5, 9]
}

test "an item goes back onto cells that its own move would have taken" {
  expect tidied([("###", 0), ("#", 0)], [1, 6]) == [0, 6]
}

test "the check tells a twin's cells from those of two twins, or of another kind" {
  var board = Board(Layout { outline: Shape.rectangle(7, 1), pockets: [] })
  bar = Item { id: 9, shape: Shape.rectangle(2, 1) }
  entries = [Item { ..bar, id: 0 }, Item { ..bar, id: 1 }, Item { ..bar, id: 2, kind: "gem" }].map(
    item => Entry { item, place: Place { x: 2 * item.id, y: 0 } }
  )
  for Entry { item, place, .. } in entries { board.push(item, board.piece_for(item), place) }
  for x in 0..6 {
    place = Place { x, y: 0, rotation: each(:upright, :upside_down) }
    expect is_on_a_twin(board, entries, bar, place) == (x == 0 or x == 2)
  }
}

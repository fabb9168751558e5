// A slow and plain version of the rules, on lists of cells. It reads a bag's entries and each
// shape's upright picture, and calls nothing else of the package.

import backpack { Bag, Entry, Item, Layout, Place, Rotation, Shape }

pub type Cell = (Int, Int)

pub fn cells_of(shape: Shape, place: Place) -> List<Cell> {
  var cells = List<Cell>(), width = Int(shape.width), height = Int(shape.height)
  for y, row in shape.picture().lines() {
    for x, mark in row.bytes {
      if mark == '#' { cells.push((x, y)) }
    }
  }

  for _ in 0..Int(place.rotation) {
    cells = cells.map(((x, y)) => (height - 1 - y, x))
    (width, height) = (height, width)
  }

  cells.map(((x, y)) => (place.x + x, place.y + y)).sorted()
}

pub fn covered(entries: [Entry]) -> List<Cell> {
  entries.flat_map(entry => cells_of(entry.item.shape, entry.place))
}

// Returns the cells of the bag that aren't reserved for other goods.
pub fn open_to(layout: Layout, item: Item) -> Set<Cell> {
  closed = layout.pockets
    .filter(pocket => not pocket.kinds.has(item.kind))
    .flat_map(pocket => cells_of(pocket.shape, pocket.place))
  Set.of(cells_of(layout.outline, Place { x: 0, y: 0 })).difference(Set.of(closed))
}

// Tries every rotation on every cell, and skips a rotation that looks like an earlier one.
pub fn places_within(layout: Layout, room: Set<Cell>, item: Item) -> List<Place> {
  var places = List<Place>(), seen = Set<List<Cell>>()
  for rotation in Rotation.all {
    cells = cells_of(item.shape, Place { x: 0, y: 0, rotation })
    if seen.has(cells) or (rotation != :upright and not item.can_rotate) { continue }
    seen.add(cells)
    for y in 0..layout.outline.height {
      for x in 0..layout.outline.width {
        if cells.all(cell => room.has((x + cell.0, y + cell.1))) {
          places.push(Place { x, y, rotation })
        }
      }
    }
  }

  places
}

pub fn places_among(layout: Layout, entries: [Entry], item: Item) -> List<Place> {
  places_within(layout, open_to(layout, item).difference(Set.of(covered(entries))), item)
}

pub fn plain_fits(bag: Bag, item: Item) -> List<Place> {
  places_among(bag.layout, bag.entries.filter(entry => entry.item.id != item.id), item)
}

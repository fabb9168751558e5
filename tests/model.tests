// A slow and plain version of the rules, on lists of cells. It reads a bag's entries and each
// shape's upright picture, and calls nothing else of the package.

import backpack { Bag, Entry, Item, Layout, Obstacle, Place, Refusal, Rotation, Shape }
import graph

pub type Cell = (Int, Int)

pub fn cells_of(shape: Shape, place: Place) -> List<Cell> {
  var cells = List<Cell>(), width = Int(shape.width), height = Int(shape.height)
  for y, row in shape.picture().lines() {
    for x, mark in row.bytes {
      if mark == '#' { cells.push((x, y)) }
    }
  }

  for _ in 0..Int(place.rotation) {
    cells = cells.map(((x, y)) => (height - 1 - y, x))
    (width, height) = (height, width)
  }

  cells.map(((x, y)) => (place.x + x, place.y + y)).sorted()
}

pub fn covered(entries: [Entry]) -> List<Cell> {
  entries.flat_map(entry => cells_of(entry.item.shape, entry.place))
}

// Returns the cells of the bag that aren't reserved for other goods.
pub fn open_to(layout: Layout, item: Item) -> Set<Cell> {
  closed = layout.pockets
    .filter(pocket => not pocket.kinds.has(item.kind))
    .flat_map(pocket => cells_of(pocket.shape, pocket.place))
  Set.of(cells_of(layout.outline, Place { x: 0, y: 0 })).difference(Set.of(closed))
}

// Tries every rotation on every cell, and skips a rotation that looks like an earlier one.
pub fn places_within(layout: Layout, room: Set<Cell>, item: Item) -> List<Place> {
  var places = List<Place>(), seen = Set<List<Cell>>()
  for rotation in Rotation.all {
    cells = cells_of(item.shape, Place { x: 0, y: 0, rotation })
    if seen.has(cells) or (rotation != :upright and not item.can_rotate) { continue }
    seen.add(cells)
    for y in 0..layout.outline.height {
      for x in 0..layout.outline.width {
        if cells.all(cell => room.has((x + cell.0, y + cell.1))) {
          places.push(Place { x, y, rotation })
        }
      }
    }
  }

  places
}

pub fn places_among(layout: Layout, entries: [Entry], item: Item) -> List<Place> {
  places_within(layout, open_to(layout, item).difference(Set.of(covered(entries))), item)
}

pub fn plain_fits(bag: Bag, item: Item) -> List<Place> {
  places_among(bag.layout, bag.entries.filter(entry => entry.item.id != item.id), item)
}

pub fn plain_obstacle(bag: Bag, item: Item, place: Place) -> Obstacle? {
  cells = Set.of(cells_of(item.shape, place))
  if place.rotation != :upright and not item.can_rotate { return :cannot_rotate }
  if not Set.of(cells_of(bag.layout.outline, Place { x: 0, y: 0 })).has_all(cells) {
    return :outside
  }

  if not open_to(bag.layout, item).has_all(cells) { return :reserved }
  for entry in bag.entries {
    if entry.item.id != item.id and cells.has_any(Set.of(covered([entry]))) {
      return :taken_by(entry.item.id)
    }
  }

  none
}

// Whether every item is on cells that are open to it, and no cell is covered twice.
pub fn is_sound(bag: Bag) -> Bool {
  cells = covered(bag.entries)
  Set.of(cells).size == cells.size and bag.entries.all(entry => {
    open_to(bag.layout, entry.item).has_all(Set.of(covered([entry])))
      and (entry.item.can_rotate or entry.place.rotation == :upright)
  })
}

// Tries lifting out no items, then each one and then each two, and packing them back in every way.
pub fn fewest_moves(bag: Bag, item: Item) -> Int? {
  loose = bag.entries.filter(entry => not entry.is_pinned).map(entry => entry.item)
  if can_repack(bag, [item]) { return 0 }
  if loose.any(a => can_repack(bag, [item, a])) { return 1 }
  if loose.any(a => loose.any(b => a.id < b.id and can_repack(bag, [item, a, b]))) { return 2 }
  none
}

// Whether lifting out some three items, and packing them back in any way, makes room.
pub fn three_would_do(bag: Bag, item: Item) -> Bool {
  loose = bag.entries.filter(entry => not entry.is_pinned).map(entry => entry.item)
  for i, a in loose {
    for j, b in loose[..i] {
      if loose[..j].any(c => can_repack(bag, [item, a, b, c])) { return true }
    }
  }

  false
}

// Whether these items could all have places, with the bag's others left where they are.
pub fn can_repack(bag: Bag, items: [Item]) -> Bool {
  staying = bag.entries.filter(entry => not items.any(item => item.id == entry.item.id))
  can_choose(items.map(item => choices_among(bag.layout, staying, item)), [])
}

fn choices_among(layout: Layout, entries: [Entry], item: Item) -> List<List<Cell>> {
  places_among(layout, entries, item).map(place => cells_of(item.shape, place))
}

fn can_choose(choices: [List<List<Cell>>], taken: [Cell]) -> Bool {
  decreases choices.size

  first = choices.first() else return true
  for cells in first {
    if not cells.any(cell => taken.has(cell)) and can_choose(choices[1..], taken + cells) {
      return true
    }
  }

  false
}

// Returns the first reason that holds, for an item that two moves can't make room for.
pub fn plain_refusal(bag: Bag, item: Item) -> Refusal {
  layout = bag.layout
  cells = Set.of(cells_of(layout.outline, Place { x: 0, y: 0 }))
  empty = cells.size - covered(bag.entries).size
  area = cells_of(item.shape, Place { x: 0, y: 0 }).size
  pinned = bag.entries.filter(entry => entry.is_pinned)

  if places_within(layout, cells, item).is_empty() { return :too_big }
  if places_among(layout, [], item).is_empty() { return :pockets_in_the_way }
  if empty < area { return :full(area - empty) }
  if not fits_when_cut(bag, [], item) { return :only_pockets_left }
  if not fits_when_cut(bag, pinned, item) or places_among(layout, pinned, item).is_empty() {
    return :pins_in_the_way
  }

  :too_scattered
}

// Cuts the new item, and all that aren't staying, into single cells. Returns whether each of those
// can be matched with a cell of the bag that's open to it.
fn fits_when_cut(bag: Bag, staying: [Entry], new: Item) -> Bool {
  outline = bag.layout.outline
  cell_count = outline.width * outline.height
  items = bag.entries.filter(entry => not staying.has(entry)).map(entry => entry.item) + [new]
  taken = Set.of(covered(staying))

  // The bag's cells are the first nodes, and the cuttings come after them.
  var edges = List<(Int, Int)>(), node_count = cell_count
  for item in items {
    open = open_to(bag.layout, item).difference(taken)
    for _ in cells_of(item.shape, Place { x: 0, y: 0 }) {
      for (x, y) in open { edges.push((node_count, y * outline.width + x)) }
      node_count += 1
    }
  }

  network = graph.Network.undirected(node_count, edges) else panic("each edge joins two nodes")
  network.maximum_matching()[cell_count..].all(partner => partner is not none)
}

// Whether a new item and some one unpinned item can't both be in the bag, with only the pinned
// ones.
pub fn clashes_with_one(bag: Bag, item: Item) -> Bool {
  pinned = bag.entries.filter(entry => entry.is_pinned)
  for_new = choices_among(bag.layout, pinned, item)
  bag.entries.any(entry => {
    not entry.is_pinned
      and not can_choose([for_new, choices_among(bag.layout, pinned, entry.item)], [])
  })
}

// Whether any way of laying out the unpinned items makes room for a new one.
pub fn has_arrangement(bag: Bag, item: Item) -> Bool {
  items = bag.entries.filter(entry => not entry.is_pinned).map(entry => entry.item) + [item]
  can_repack(bag, items.sorted_by(each => -each.shape.area))
}

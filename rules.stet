// Where an item may lie, worked out a cell at a time. These checks decide every change to a bag, so
// they stay plain, and use none of the masks that the search works with.

import ./shape { Rotation, Shape }

// The id is the caller's own, and no two items in a bag have the same one. The kind says which
// pockets take it.
pub data Item { id: Int, shape: Shape, kind: Text = "", can_rotate: Bool = true }

// Gives the top left corner of the box around the turned shape. Cells count from 0, and y grows
// downward.
pub data Place { x: Int, y: Int, rotation: Rotation = :upright }

pub data Entry { item: Item, place: Place, is_pinned: Bool = false }

// Cells that only items of these kinds may cover. Pockets may overlap, or overhang the bag's edge.
pub data Pocket { shape: Shape, place: Place, kinds: List<Text> }

// The part of a bag that never changes.
pub data Layout { outline: Shape, pockets: List<Pocket> }

// Where a new item goes, and what makes way for it. The moves happen all at once, so two items may
// take each other's cells.
pub data Plan { place: Place, moves: List<Move> = [] }

pub data Move { id: Int, from: Place, to: Place }

// Why an item can't lie in a place. `taken_by` has the id of an item that's in the way.
pub type Obstacle = cannot_rotate | outside | reserved | taken_by(Int)

Obstacle is Shown {
  fn text(self) -> Text {
    match self {
      :cannot_rotate => "the item can't be turned"
      :outside => "the item would stick out of the bag"
      :reserved => "the item would lie in a pocket for other goods"
      :taken_by(id) => "item {id} is in the way"
    }
  }
}

spec fn lies_on(shape: Shape, place: Place, x: Int, y: Int) -> Bool {
  0 <= x - place.x < shape.turned_width(place.rotation)
    and 0 <= y - place.y < shape.turned_height(place.rotation)
    and shape.has(x - place.x, y - place.y, place.rotation)
}

spec fn is_inside(outline: Shape, item: Item, place: Place) -> Bool {
  every x: Int, y: Int {
    if lies_on(item.shape, place, x, y) { lies_on(outline, Place { x: 0, y: 0 }, x, y) }
  }
}

spec fn respects_pockets(pockets: [Pocket], item: Item, place: Place) -> Bool {
  every pocket in pockets {
    pocket.kinds.has(item.kind) or every x: Int, y: Int {
      not (lies_on(item.shape, place, x, y) and lies_on(pocket.shape, pocket.place, x, y))
    }
  }
}

spec fn are_apart(item: Item, place: Place, other: Entry) -> Bool {
  every x: Int, y: Int {
    not (lies_on(item.shape, place, x, y) and lies_on(other.item.shape, other.place, x, y))
  }
}

// The item is inside the bag, is in no pocket for other goods, and shares no cell with another
// item.
spec fn is_clear(layout: Layout, entries: [Entry], item: Item, place: Place) -> Bool {
  is_inside(layout.outline, item, place)
    and respects_pockets(layout.pockets, item, place)
    and every other in entries { other.item.id == item.id or are_apart(item, place, other) }
}

pub spec fn is_packed(layout: Layout, entries: [Entry]) -> Bool {
  (every entry in entries { is_clear(layout, entries, entry.item, entry.place) })
    and every i, a in entries {
      every j, b in entries { i == j or a.item.id != b.item.id }
    }
}

// An entry is just as it was, unless it's unpinned and one of the moves says where it went.
pub spec fn follows(was: Entry, now: Entry, moves: [Move]) -> Bool {
  now.item == was.item
    and now.is_pinned == was.is_pinned
    and (now.place == was.place
      or (not was.is_pinned
        and any move in moves { move.id == was.item.id and move.to == now.place }))
}

pub fn covers(shape: Shape, place: Place, x: Int, y: Int) -> Bool {
  claim result == lies_on(shape, place, x, y)

  across = x.checked_sub(place.x) else return false
  down = y.checked_sub(place.y) else return false
  shape.has(across, down, place.rotation)
}

// Returns what keeps an item from lying in a place, if anything does. The item's own entry, if it
// has one, isn't in its way.
pub fn find_obstacle(layout: Layout, entries: [Entry], item: Item, place: Place) -> Obstacle? {
  claim if result is none { is_clear(layout, entries, item, place) }

  if place.rotation != :upright and not item.can_rotate { return :cannot_rotate }
  if not stays_inside(layout.outline, item, place) { return :outside }
  if layout.pockets.any(pocket => intrudes(item, place, pocket)) { return :reserved }
  for other in entries {
    if other.item.id != item.id and collides(item, place, other) { return :taken_by(other.item.id) }
  }

  none
}

// Makes a plan's moves and adds its item. Nothing is proved about the search that the plan came
// from, so each part of it is checked here.
pub fn carry_out(layout: Layout, edit entries: List<Entry>, take item: Item, plan: Plan) {
  proved require is_packed(layout, entries) and entries.all(entry => entry.item.id != item.id)
  claim is_packed(layout, entries)
  claim entries.size == old entries.size + 1
  claim entries[old entries.size] == Entry { item: old item, place: plan.place }
  claim every i, was in old entries { follows(was, entries[i], plan.moves) }

  for edit entry in entries {
    move = plan.moves.first_where(each => each.id == entry.item.id) else continue
    if entry.is_pinned { panic("the search moved a pinned item") }
    entry.place = move.to
  }

  for i, entry in entries {
    invariant every j in 0..i {
      entries[j] == (old entries)[j] or is_clear(layout, entries, entries[j].item, entries[j].place)
    }

    if plan.moves.any(move => move.id == entry.item.id) {
      check(layout, entries, entry.item, entry.place)
    }
  }

  check(layout, entries, item, plan.place)
  entries.push(Entry { item, place: plan.place })
}

fn check(layout: Layout, entries: [Entry], item: Item, place: Place) {
  if find_obstacle(layout, entries, item, place) is some(obstacle) {
    panic("the search chose a bad place for item {item.id}: {obstacle}")
  }
}

fn stays_inside(outline: Shape, item: Item, place: Place) -> Bool {
  claim if result { is_inside(outline, item, place) }

  width = item.shape.turned_width(place.rotation)
  height = item.shape.turned_height(place.rotation)
  0 <= place.x <= outline.width - width
    and 0 <= place.y <= outline.height - height
    and not covers_any(item.shape, place, (x, y) => not outline.has(x, y))
}

fn intrudes(item: Item, place: Place, pocket: Pocket) -> Bool {
  not pocket.kinds.has(item.kind)
    and covers_any(item.shape, place, (x, y) => covers(pocket.shape, pocket.place, x, y))
}

fn collides(item: Item, place: Place, other: Entry) -> Bool {
  claim result or are_apart(item, place, other)

  shape = other.item.shape
  if not boxes_meet(item.shape, place, shape, other.place) { return false }

  // Going over the smaller box keeps a large, hollow item from being read once for each one inside
  // it.
  if item.shape.width * item.shape.height <= shape.width * shape.height {
    covers_any(item.shape, place, (x, y) => covers(shape, other.place, x, y))
  } else {
    covers_any(shape, other.place, (x, y) => covers(item.shape, place, x, y))
  }
}

fn boxes_meet(a: Shape, at_a: Place, b: Shape, at_b: Place) -> Bool {
  -a.turned_width(at_a.rotation) < at_a.x - at_b.x < b.turned_width(at_b.rotation)
    and -a.turned_height(at_a.rotation) < at_a.y - at_b.y < b.turned_height(at_b.rotation)
}

// Whether any of the cells under a shape passes the test.
fn covers_any(shape: Shape, place: Place, matches: pure fn(Int, Int) -> Bool) -> Bool {
  claim result == any x: Int, y: Int { lies_on(shape, place, x, y) and matches(x, y) }

  for y in place.y..place.y + shape.turned_height(place.rotation) {
    for x in place.x..place.x + shape.turned_width(place.rotation) {
      invariant not any u: Int { u < x and lies_on(shape, place, u, y) and matches(u, y) }

      if shape.has(x - place.x, y - place.y, place.rotation) and matches(x, y) { return true }
    }
  }

  false
}

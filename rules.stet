// Where an item may lie, worked out a cell at a time. These checks decide every change to a bag, so
// they stay plain, and use none of the masks that the search works with.

import ./shape { Rotation, Shape }

// The id is the caller's own, and no two items in a bag have the same one. The kind says which
// pockets take it.
pub data Item { id: Int, shape: Shape, kind: Text = "", can_rotate: Bool = true }

// Gives the top left corner of the box around the turned shape. Cells count from 0, and y grows
// downward.
pub data Place { x: Int, y: Int, rotation: Rotation = :upright }

pub data Entry { item: Item, place: Place, is_pinned: Bool = false }

// Cells that only items of these kinds may cover. Pockets may overlap, or overhang the bag's edge.
pub data Pocket { shape: Shape, place: Place, kinds: List<Text> }

// The part of a bag that never changes.
pub data Layout { outline: Shape, pockets: List<Pocket> }

// Why an item can't lie in a place. `taken_by` has the id of an item that's in the way.
pub type Obstacle = cannot_rotate | outside | reserved | taken_by(Int)

Obstacle is Shown {
  fn text(self) -> Text {
    match self {
      :cannot_rotate => "the item can't be turned"
      :outside => "the item would stick out of the bag"
      :reserved => "the item would lie in a pocket for other goods"
      :taken_by(id) => "item {id} is in the way"
    }
  }
}

pub spec fn lies_on(shape: Shape, place: Place, x: Int, y: Int) -> Bool {
  0 <= x - place.x < shape.turned_width(place.rotation)
    and 0 <= y - place.y < shape.turned_height(place.rotation)
    and shape.has(x - place.x, y - place.y, place.rotation)
}

pub spec fn is_inside(outline: Shape, item: Item, place: Place) -> Bool {
  every x: Int, y: Int {
    if lies_on(item.shape, place, x, y) { lies_on(outline, Place { x: 0, y: 0 }, x, y) }
  }
}

pub spec fn respects_pockets(pockets: [Pocket], item: Item, place: Place) -> Bool {
  every pocket in pockets {
    pocket.kinds.has(item.kind) or every x: Int, y: Int {
      not (lies_on(item.shape, place, x, y) and lies_on(pocket.shape, pocket.place, x, y))
    }
  }
}

pub spec fn are_apart(item: Item, place: Place, other: Entry) -> Bool {
  every x: Int, y: Int {
    not (lies_on(item.shape, place, x, y) and lies_on(other.item.shape, other.place, x, y))
  }
}

pub fn covers(shape: Shape, place: Place, x: Int, y: Int) -> Bool {
  claim result == lies_on(shape, place, x, y)

  across = x.checked_sub(place.x) else return false
  down = y.checked_sub(place.y) else return false
  shape.has(across, down, place.rotation)
}

// Returns what keeps an item from lying in a place, if anything does. The item's own entry, if it
// has one, isn't in its way.
pub fn find_obstacle(layout: Layout, entries: [Entry], item: Item, place: Place) -> Obstacle? {
  claim if result is none {
    is_inside(layout.outline, item, place)
      and respects_pockets(layout.pockets, item, place)
      and every other in entries { other.item.id == item.id or are_apart(item, place, other) }
  }

  if place.rotation != :upright and not item.can_rotate { return :cannot_rotate }
  if not stays_inside(layout.outline, item, place) { return :outside }
  if layout.pockets.any(pocket => intrudes(item, place, pocket)) { return :reserved }
  for at, other in entries {
    invariant every earlier in entries[..at] {
      earlier.item.id == item.id or are_apart(item, place, earlier)
    }

    if other.item.id != item.id and collides(item, place, other) { return :taken_by(other.item.id) }
  }

  none
}

fn stays_inside(outline: Shape, item: Item, place: Place) -> Bool {
  claim if result { is_inside(outline, item, place) }

  width = item.shape.turned_width(place.rotation)
  height = item.shape.turned_height(place.rotation)
  0 <= place.x <= outline.width - width
    and 0 <= place.y <= outline.height - height
    and not covers_any(item.shape, place, (x, y) => not outline.has(x, y))
}

fn intrudes(item: Item, place: Place, pocket: Pocket) -> Bool {
  not pocket.kinds.has(item.kind)
    and covers_any(item.shape, place, (x, y) => covers(pocket.shape, pocket.place, x, y))
}

fn collides(item: Item, place: Place, other: Entry) -> Bool {
  claim result or are_apart(item, place, other)

  boxes_meet(item.shape, place, other.item.shape, other.place)
    and covers_any(item.shape, place, (x, y) => covers(other.item.shape, other.place, x, y))
}

fn boxes_meet(a: Shape, at_a: Place, b: Shape, at_b: Place) -> Bool {
  -a.turned_width(at_a.rotation) < at_a.x - at_b.x < b.turned_width(at_b.rotation)
    and -a.turned_height(at_a.rotation) < at_a.y - at_b.y < b.turned_height(at_b.rotation)
}

// Whether any of the cells under a shape passes the test.
fn covers_any(shape: Shape, place: Place, matches: pure fn(Int, Int) -> Bool) -> Bool {
  claim result == any x: Int, y: Int { lies_on(shape, place, x, y) and matches(x, y) }

  for y in place.y..place.y + shape.turned_height(place.rotation) {
    invariant not any u: Int, v: Int { v < y and lies_on(shape, place, u, v) and matches(u, v) }

    for x in place.x..place.x + shape.turned_width(place.rotation) {
      invariant not any u: Int { u < x and lies_on(shape, place, u, y) and matches(u, y) }

      if shape.has(x - place.x, y - place.y, place.rotation) and matches(x, y) { return true }
    }
  }

  false
}

// The things that a bag holds, and the terms that its claims use.

import ./shape { Rotation, Shape }

// The id is the caller's own, and no two items in a bag have the same one. The kind says which
// pockets take it.
pub data Item { id: Int, shape: Shape, kind: Text = "", can_rotate: Bool = true }

// Gives the top left corner of the box around the turned shape. Cells count from 0, and y grows
// downward.
pub data Place { x: Int, y: Int, rotation: Rotation = :upright }

pub data Entry { item: Item, place: Place, is_pinned: Bool = false }

// Cells that only items of these kinds may cover. Pockets may overlap, or overhang the bag's edge.
pub data Pocket { shape: Shape, place: Place, kinds: List<Text> }

// The part of a bag that never changes.
pub data Layout { outline: Shape, pockets: List<Pocket> }

// Where a new item goes, and what makes way for it. The moves happen all at once, so two items may
// take each other's cells.
pub data Plan { place: Place, moves: List<Move> = [] }

pub data Move { id: Int, from: Place, to: Place }

// The item that an undo took out, and the moves that put the others back. They happen all at once.
pub data Undo { item: Item, moves: List<Move> = [] }

// Why an item can't lie in a place. `taken_by` has the id of an item that's in the way.
pub type Obstacle = cannot_rotate | outside | reserved | taken_by(Int)

Obstacle is Shown {
  fn text(self) -> Text {
    match self {
      :cannot_rotate => "the item can't be turned"
      :outside => "the item would stick out of the bag"
      :reserved => "the item would lie in a pocket for other goods"
      :taken_by(id) => "item {id} is in the way"
    }
  }
}

// Whether a shape in this place has a cell at a column and a row of the bag.
pub spec fn lies_on(shape: Shape, place: Place, x: Int, y: Int) -> Bool {
  shape.holds(x - place.x, y - place.y, place.rotation)
}

pub spec fn is_in_box(shape: Shape, place: Place, width: Int, height: Int) -> Bool {
  0 <= place.x <= width - shape.turned_width(place.rotation)
    and 0 <= place.y <= height - shape.turned_height(place.rotation)
}

pub spec fn is_inside(outline: Shape, shape: Shape, place: Place) -> Bool {
  opaque

  is_in_box(shape, place, outline.width, outline.height) and every x: Int, y: Int {
    if lies_on(shape, place, x, y) { outline.holds(x, y, :upright) }
  }
}

pub spec fn are_apart(a: Shape, a_place: Place, b: Shape, b_place: Place) -> Bool {
  opaque

  every x: Int, y: Int {
    not (lies_on(a, a_place, x, y) and lies_on(b, b_place, x, y))
  }
}

pub spec fn are_on_same_cells(a: Shape, a_place: Place, b: Shape, b_place: Place) -> Bool {
  every x: Int, y: Int { lies_on(a, a_place, x, y) == lies_on(b, b_place, x, y) }
}

pub spec fn respects_pockets(pockets: [Pocket], item: Item, place: Place) -> Bool {
  every pocket in pockets {
    pocket.kinds.has(item.kind) or are_apart(item.shape, place, pocket.shape, pocket.place)
  }
}

// The item could lie there if the bag were empty.
pub spec fn may_lie(layout: Layout, item: Item, place: Place) -> Bool {
  (item.can_rotate or place.rotation == :upright)
    and is_inside(layout.outline, item.shape, place)
    and respects_pockets(layout.pockets, item, place)
}

// An item's own entry is never in its way.
pub spec fn is_in_the_way(other: Entry, item: Item, place: Place) -> Bool {
  other.item.id != item.id and not are_apart(item.shape, place, other.item.shape, other.place)
}

pub spec fn is_clear(layout: Layout, entries: [Entry], item: Item, place: Place) -> Bool {
  may_lie(layout, item, place) and every other in entries { not is_in_the_way(other, item, place) }
}

pub spec fn is_true_of(
  obstacle: Obstacle,
  layout: Layout,
  entries: [Entry],
  item: Item,
  place: Place,
) -> Bool {
  match obstacle {
    :cannot_rotate => not item.can_rotate and place.rotation != :upright
    :outside => not is_inside(layout.outline, item.shape, place)
    :reserved => not respects_pockets(layout.pockets, item, place)
    :taken_by(id) => any other in entries {
      other.item.id == id and is_in_the_way(other, item, place)
    }
  }
}

pub spec fn is_packed(layout: Layout, entries: [Entry]) -> Bool {
  opaque

  every entry in entries { is_clear(layout, entries, entry.item, entry.place) }
}

// The list has this place, or one where the shape is turned another way and looks the same.
pub spec fn lists(places: [Place], shape: Shape, place: Place) -> Bool {
  any listed in places {
    listed.x == place.x
      and listed.y == place.y
      and shape.looks_alike(place.rotation, listed.rotation)
  }
}

// The item is new, and has a clear place as things stand.
pub spec fn goes_straight_in(layout: Layout, entries: [Entry], item: Item) -> Bool {
  opaque

  not has_id(entries, item.id) and any place: Place { is_clear(layout, entries, item, place) }
}

pub type Pins = pins_stay | pins_move

// The bag's items and a new one can all have places, if any number of them may move.
pub spec fn could_repack(layout: Layout, entries: [Entry], item: Item, pins: Pins) -> Bool {
  opaque

  any after: List<Entry> { is_repacking(after, layout, entries, item, pins) }
}

pub spec fn is_repacking(
  after: [Entry],
  layout: Layout,
  entries: [Entry],
  item: Item,
  pins: Pins,
) -> Bool {
  is_packed(layout, after)
    and after.size == entries.size + 1
    and after[entries.size].item == item
    and every i, was in entries {
      after[i].item == was.item
        and (after[i].place == was.place or not (was.is_pinned and pins == :pins_stay))
    }
}

pub spec fn empty_cells(layout: Layout, entries: [Entry]) -> Int {
  layout.outline.area - entries.sum(entry => entry.item.shape.area)
}

pub spec fn have_distinct_ids(entries: [Entry]) -> Bool {
  every i, a in entries {
    every j, b in entries { i == j or a.item.id != b.item.id }
  }
}

// An entry is just as it was, unless a move names it. Then it wasn't pinned, and has gone from
// where the move starts to where it ends.
pub spec fn follows(was: Entry, now: Entry, moves: [Move]) -> Bool {
  now == Entry { ..was, place: now.place }
    and (now == was or any move in moves { move.id == was.item.id })
    and every move in moves {
      if move.id == was.item.id {
        not was.is_pinned and move.from == was.place and move.to == now.place
      }
    }
}

// Each move is of an item in the bag, and no two are of the same one.
pub spec fn name_distinct_items(moves: [Move], entries: [Entry]) -> Bool {
  every i, move in moves {
    has_id(entries, move.id) and every j in 0..i { moves[j].id != move.id }
  }
}

// The new item is last, in the plan's place, and the others have made just the plan's moves.
pub spec fn is_carried_out(plan: Plan, item: Item, before: [Entry], after: [Entry]) -> Bool {
  after.size == before.size + 1
    and after[before.size] == Entry { item, place: plan.place }
    and (every i, was in before { follows(was, after[i], plan.moves) })
    and name_distinct_items(plan.moves, before)
}

// With the moves made, the place that each item left isn't clear for it.
pub spec fn none_could_go_back(moves: [Move], layout: Layout, after: [Entry]) -> Bool {
  every move in moves {
    every entry in after {
      if entry.item.id == move.id { not is_clear(layout, after, entry.item, move.from) }
    }
  }
}

pub spec fn none_replaces_a_twin(moves: [Move], before: [Entry]) -> Bool {
  every move in moves {
    every entry in before {
      if entry.item.id == move.id { not replaces_a_twin(entry.item, move.to, before) }
    }
  }
}

// In this place, the item would be on exactly the cells of a twin, or on its own.
pub spec fn replaces_a_twin(item: Item, place: Place, entries: [Entry]) -> Bool {
  opaque

  any other in entries {
    other.item == Item { ..item, id: other.item.id }
      and are_on_same_cells(item.shape, place, other.item.shape, other.place)
  }
}

pub spec fn has_id(entries: [Entry], id: Int) -> Bool {
  any entry in entries { entry.item.id == id }
}

// The rules again, for cells that are numbered in reading order, as masks and the grid number them.
// The lemmas say that the two agree.

import ../rules {
  Entry, Item, Layout, Place, Pocket, are_apart, have_distinct_ids, is_in_box, is_inside, is_packed,
  lies_on, respects_pockets,
}
import ../shape { Length, Shape, numbering, stamps_its_area }
import ./tally { counts_by_index }

pub spec fn covers(shape: Shape, place: Place, width: Length, cell: Int) -> Bool {
  opaque

  cell >= 0 and lies_on(shape, place, cell % width, cell / width)
}

pub spec fn corner_of(place: Place, width: Length) -> Int { place.y * width + place.x }

pub spec fn is_in_bag(outline: Shape, cell: Int) -> Bool {
  outline.stamps(:upright, outline.width, cell)
}

// A kind of none stands for those that no pocket takes.
pub spec fn takes(pocket: Pocket, kind: Text?) -> Bool {
  kind is some(name) and pocket.kinds.has(name)
}

pub spec fn is_unreserved(pockets: [Pocket], kind: Text?, width: Length, cell: Int) -> Bool {
  every pocket in pockets {
    takes(pocket, kind) or not covers(pocket.shape, pocket.place, width, cell)
  }
}

// A shape that's inside the bag's box covers the cells of its stamp, shifted to its corner.
pub proof fn shifts(shape: Shape, place: Place, width: Length, height: Length) {
  require is_in_box(shape, place, width, height)

  spec corner = corner_of(place, width)
  claim 0 <= corner < width * height
  claim every cell: Int {
    covers(shape, place, width, cell) == shape.stamps(place.rotation, width, cell - corner)
  }

  claim every cell: Int {
    if covers(shape, place, width, cell) { corner <= cell < width * height }
  }

  claim every n: Int {
    if shape.stamps(place.rotation, width, n) {
      corner + n < width * height and covers(shape, place, width, corner + n)
    }
  }
}

proof fn numbers(shape: Shape, place: Place, width: Length, height: Length, x: Int, y: Int) {
  require is_in_box(shape, place, width, height) and lies_on(shape, place, x, y)

  spec cell = y * width + x
  claim 0 <= cell < width * height and cell % width == x and cell / width == y
  claim covers(shape, place, width, cell)
}

pub proof fn apart_by_number(
  a: Shape,
  a_place: Place,
  b: Shape,
  b_place: Place,
  width: Length,
  height: Length,
) {
  require is_in_box(a, a_place, width, height)

  spec is_apart = every cell: Int {
    not (covers(a, a_place, width, cell) and covers(b, b_place, width, cell))
  }

  claim are_apart(a, a_place, b, b_place) == is_apart

  if is_apart {
    prove every x: Int, y: Int {
      not (lies_on(a, a_place, x, y) and lies_on(b, b_place, x, y))
    } by {
      numbers(a, a_place, width, height, x, y)
    }
  }
}

pub proof fn inside_by_number(outline: Shape, shape: Shape, place: Place) {
  spec is_boxed = is_in_box(shape, place, outline.width, outline.height)
  spec is_on_bag = every cell: Int {
    if covers(shape, place, outline.width, cell) { is_in_bag(outline, cell) }
  }

  claim is_inside(outline, shape, place) == (is_boxed and is_on_bag)

  if is_boxed and is_on_bag {
    prove every x: Int, y: Int {
      if lies_on(shape, place, x, y) { outline.holds(x, y, :upright) }
    } by {
      numbers(shape, place, outline.width, outline.height, x, y)
    }
  }
}

pub proof fn pockets_by_number(
  pockets: [Pocket],
  item: Item,
  place: Place,
  width: Length,
  height: Length,
) {
  require is_in_box(item.shape, place, width, height)
  claim respects_pockets(pockets, item, place) == every cell: Int {
    if covers(item.shape, place, width, cell) { is_unreserved(pockets, item.kind, width, cell) }
  }

  prove every pocket in pockets {
    are_apart(item.shape, place, pocket.shape, pocket.place) == every cell: Int {
      not (covers(item.shape, place, width, cell)
        and covers(pocket.shape, pocket.place, width, cell))
    }
  } by {
    apart_by_number(item.shape, place, pocket.shape, pocket.place, width, height)
  }
}

pub proof fn covers_its_area(shape: Shape, place: Place, width: Length, height: Length, end: Int) {
  require is_in_box(shape, place, width, height) and width * height <= end <= 1 << 60
  claim range_list(0, end).count(cell => covers(shape, place, width, cell)) == shape.area

  shifts(shape, place, width, height)
  stamps_its_area(shape, place.rotation, width, corner_of(place, width), end)
}

// Returns, for each of the first cells, the index of an entry that covers it, or -1.
pub spec fn indexes_by_cell(entries: [Entry], width: Length, end: Int) -> [Int] {
  range_list(0, end).map(
    cell => entries.find_where(entry => covers(entry.item.shape, entry.place, width, cell)) else -1
  )
}

// In any packing, each item has its area in cells to itself, all of which it may cover.
pub proof fn reads_packing(layout: Layout, entries: [Entry], end: Int) {
  require is_packed(layout, entries) and have_distinct_ids(entries)
  require layout.outline.width * layout.outline.height <= end <= 1 << 60

  spec width = layout.outline.width
  spec indexes = indexes_by_cell(entries, width, end)
  claim indexes.size == end and every index in indexes { -1 <= index < entries.size }
  claim every i, entry in entries {
    every cell, index in indexes {
      (index == i) == covers(entry.item.shape, entry.place, width, cell)
        and (index != i
          or (is_in_bag(layout.outline, cell)
            and is_unreserved(layout.pockets, entry.item.kind, width, cell)))
    }
  } by {
    reads_entry(layout, entries, end, i)
  }

  claim every i, entry in entries {
    indexes.count(index => index == i) == entry.item.shape.area
  } by {
    reads_entry(layout, entries, end, i)
  }
}

proof fn reads_entry(layout: Layout, entries: [Entry], end: Int, i: Int) {
  require is_packed(layout, entries) and have_distinct_ids(entries) and 0 <= i < entries.size
  require layout.outline.width * layout.outline.height <= end <= 1 << 60

  spec (width, height) = (layout.outline.width, layout.outline.height)
  spec (item, place) = (entries[i].item, entries[i].place)
  spec indexes = indexes_by_cell(entries, width, end)
  claim every cell, index in indexes {
    (index == i) == covers(item.shape, place, width, cell)
      and (index != i
        or (is_in_bag(layout.outline, cell)
          and is_unreserved(layout.pockets, item.kind, width, cell)))
  }

  claim indexes.count(index => index == i) == item.shape.area

  unfold is_packed(layout, entries)
  inside_by_number(layout.outline, item.shape, place)
  pockets_by_number(layout.pockets, item, place, width, height)
  prove every j, other in entries {
    j == i or every cell: Int {
      not (covers(item.shape, place, width, cell)
        and covers(other.item.shape, other.place, width, cell))
    }
  } by {
    apart_by_number(item.shape, place, other.item.shape, other.place, width, height)
  }

  entry = entries[i]
  counts_by_index(
    indexes,
    index => index == i,
    cell => covers(entry.item.shape, entry.place, width, cell),
  )
  covers_its_area(item.shape, place, width, height, end)
}

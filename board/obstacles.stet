// Says what keeps an item from lying in one place, by looking at the grid under it.

part of board

// Returns what keeps an item from lying in a place, if anything does. The item's own entry, if it
// has one, isn't in its way. Of several that are, the earliest is named.
pub fn Board.obstacle(self, entries: [Entry], item: Item, place: Place) -> Obstacle? {
  proved require entries == @entries
  claim (result is none) == @is_clear(item, place)
  claim if result is some(obstacle) { is_true_of(obstacle, @layout, entries, item, place) }

  Place { x, y, rotation } = place
  shape = item.shape
  proof inside_by_number(@layout.outline, shape, place)
  if rotation != :upright and not item.can_rotate { return :cannot_rotate }
  if not (0 <= x <= @width - shape.turned_width(rotation)) { return :outside }
  if not (0 <= y <= @height - shape.turned_height(rotation)) { return :outside }

  // Each branch gets a copy of the loop for just that size of shape, which saves a fifth of the
  // work.
  (first, open_to) = if shape.is_one_word() {
    @look_under(shape, place)
  } else {
    @look_under(shape, place)
  }

  if first == wall { return :outside }

  proof pockets_by_number(@layout.pockets, item, place, @width, @height)
  proof finds_its_zone(@zones, @kinds, @open_to, @layout.pockets, @cells, @width, item.kind)
  if open_to != every_zone and not @is_allowed(item, place) { return :reserved }

  proof @owns_what_it_meets(shape, place)
  if first == nobody { return none }
  var index = index_of(first)
  if entries[index].item.id == item.id { index = try @next_under(shape, place, index) }
  :taken_by(entries[index].item.id)
}

// Returns the lowest owner under a shape, apart from `nobody`, and the zones that may use all of
// those cells.
inline fn Board.look_under(self, shape: Shape, place: Place) -> (u32, ZoneSet) {
  proved require is_in_box(shape, place, @width, @height)
  claim every cell: Int {
    if covers(shape, place, @width, cell) {
      0 <= cell < @owners.size
        and (@owners[cell] == nobody or nobody < result.0 <= @owners[cell])
        and (result.1 != every_zone or @open_to[cell] == every_zone)
    }
  }

  claim result.0 == nobody
    or any cell, owner in @owners { covers(shape, place, @width, cell) and owner == result.0 }

  // Taking 1 from each owner wraps `nobody` around, to come after all the others.
  corner = place.y * @width + place.x
  proof shifts(shape, place, @width, @height)
  var lowest = u32.max_value(), open_to = every_zone
  for offset in shape.cells(place.rotation, @width) {
    invariant every n: Int {
      if _rest.is_left(n) { shape.stamps(place.rotation, @width, n) }
    }

    invariant every cell, owner in @owners {
      if covers(shape, place, @width, cell) and not _rest.is_left(cell - corner) {
        (owner == nobody or lowest < owner)
          and (open_to != every_zone or @open_to[cell] == every_zone)
      }
    }

    lowest = min(lowest, @owners[corner + offset] -% 1)
    open_to &= @open_to[corner + offset]
  }

  (lowest +% 1, open_to)
}

fn Board.is_allowed(self, item: Item, place: Place) -> Bool {
  proved require is_in_box(item.shape, place, @width, @height)
  claim result == every cell: Int {
    if covers(item.shape, place, @width, cell) {
      @cells.holds(cell) and is_unreserved(@layout.pockets, item.kind, @width, cell)
    }
  }

  allowed = @zones[@zone_for(item.kind)].allowed
  corner = place.y * @width + place.x
  proof shifts(item.shape, place, @width, @height)
  for offset in item.shape.cells(place.rotation, @width) {
    invariant every n: Int {
      if _rest.is_left(n) { item.shape.stamps(place.rotation, @width, n) }
    }

    invariant every cell: Int {
      if covers(item.shape, place, @width, cell) {
        _rest.is_left(cell - corner) or allowed.holds(cell)
      }
    }

    if not allowed.has(corner + offset) { return false }
  }

  true
}

// Returns the earliest item after a given one that a shape would cover.
fn Board.next_under(self, shape: Shape, place: Place, after: Size) -> Size? {
  proved require is_in_box(shape, place, @width, @height)
  claim if result is some(next) {
    next > after and any cell, owner in @owners {
      covers(shape, place, @width, cell) and index_of(owner) == next
    }
  } else {
    every cell, owner in @owners {
      if covers(shape, place, @width, cell) { index_of(owner) <= after }
    }
  }

  corner = place.y * @width + place.x
  proof shifts(shape, place, @width, @height)
  var next: Int = @placed.size
  for offset in shape.cells(place.rotation, @width) {
    invariant every n: Int {
      if _rest.is_left(n) { shape.stamps(place.rotation, @width, n) }
    }

    invariant next < @placed.size or every cell, owner in @owners {
      if covers(shape, place, @width, cell) {
        _rest.is_left(cell - corner) or index_of(owner) <= after
      }
    }

    index = index_of(@owners[corner + offset])
    if index > after { next = min(next, index) }
  }

  if next < @placed.size { next } else { none }
}

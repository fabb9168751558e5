// What follows from a board's claims.

part of board

proof fn spot_is_place(form: Form, spot: Spot, place: Place, width: Length, height: Length) {
  require form.is_for(width, height) and is_in_box(form.shape, place, width, height)
  require spot.stamp < form.stamps().size and spot.at == corner_of(place, width)
  require form.shape.looks_alike(place.rotation, form.stamps()[spot.stamp].rotation)
  claim is_spot(form, spot, place, width)

  shifts(form.shape, place, width, height)
}

// An item's stamp is on the cells of its entry, which are in the bag.
pub proof fn Board.stamp_is_on(self, index: Size) {
  require index < @placed.size

  spec (placed, entry) = (@placed[index], @entries[index])
  claim placed.form < @forms.size and @forms[placed.form].is_stamp(placed.spot.stamp)
  claim every cell: Int {
    covers(entry.item.shape, entry.place, @width, cell)
      == has_cell(@forms[placed.form].words_of(placed.spot.stamp), cell - placed.spot.at)
  }

  claim every cell: Int {
    if covers(entry.item.shape, entry.place, @width, cell) {
      0 <= cell < @owners.size and @cells.holds(cell)
    }
  }
}

// A shape meets an item just if that owns one of its cells.
proof fn Board.owns_what_it_meets(self, shape: Shape, place: Place) {
  require is_in_box(shape, place, @width, @height)
  claim every i, entry in @entries {
    (@placed[i].is_lifted or are_apart(shape, place, entry.item.shape, entry.place))
      == every cell, owner in @owners {
        not (covers(shape, place, @width, cell) and index_of(owner) == i)
      }
  } by {
    apart_by_number(shape, place, entry.item.shape, entry.place, @width, @height)
  }
}

proof fn Board.clear_is_free(self, index: Size) {
  require index < @placed.size and @placed[index].is_lifted

  spec entry = @entries[index]

  require @is_clear(entry.item, entry.place)

  claim every cell, owner in @owners {
    if covers(entry.item.shape, entry.place, @width, cell) { owner == nobody }
  }

  inside_by_number(@layout.outline, entry.item.shape, entry.place)
  @owns_what_it_meets(entry.item.shape, entry.place)
}

proof fn closes_the_gap(board: Board, index: Size, owners: [u32]) {
  require index < board.placed.size and board.placed[index].is_lifted
  require is_renumbered(owners, board.owners, index, board.placed.size)

  spec (placed, entries) = (
    board.placed[..index] + board.placed[index + 1..],
    board.entries[..index] + board.entries[index + 1..],
  )
  claim is_grid(owners, placed, entries, board.cells, board.width)
  claim is_free(board.free, owners) and is_loose(board.loose, owners)
}

// A cell has only one owner, so no two items share one.
pub proof fn Board.is_packed_at_rest(self) {
  require @is_at_rest()
  claim is_packed(@layout, @entries)

  prove every entry in @entries { is_clear(@layout, @entries, entry.item, entry.place) } by {
    @owns_what_it_meets(entry.item.shape, entry.place)
  }
}

proof fn Board.stamp_fit_is_fit(
  self,
  form: Form,
  stamp: StampIndex,
  at: Size,
  room: Mask,
  allowed: Mask,
) {
  require form.is_for(@width, @height) and @is_stamp_fit(form, stamp, at, room, allowed)
  claim @is_fit(form, @place_of(form, Spot { stamp, at }), room, allowed)

  place = @place_of(form, Spot { stamp, at })
  form.has_stamp(stamp, @width, @height)
  shifts(form.shape, place, @width, @height)
}

proof fn Board.fit_is_stamp_fit(self, form: Form, place: Place, room: Mask, allowed: Mask) {
  require form.is_for(@width, @height) and @is_fit(form, place, room, allowed)

  spec at = corner_of(place, @width)
  claim 0 <= at < @owners.size and at % @width == place.x and at / @width == place.y
  claim any index, stamp in form.stamps() {
    form.shape.looks_alike(place.rotation, stamp.rotation)
      and @is_stamp_fit(form, index, at, room, allowed)
  }

  shifts(form.shape, place, @width, @height)
  numbering(place.x, place.y, @width)
  form.has_rotation(place.rotation, @width, @height)
  if form.stamps().find_where(stamp => form.shape.looks_alike(place.rotation, stamp.rotation))
      is some(index) {
    form.has_stamp(index, @width, @height)
    prove @keeps_inside(form.stamps()[index], at)
  }
}

// A place is clear just if its cells are allowed, and are each free or the item's own.
pub proof fn Board.fit_is_clear(self, form: Form, item: Item, room: Mask) {
  require @is_at_rest() and form.suits(item)
  require every cell: Int {
    room.holds(cell)
      == (@free.holds(cell) or any entry in @entries {
        entry.item.id == item.id and covers(entry.item.shape, entry.place, @width, cell)
      })
  }

  spec zone = zone_of(@kinds, item.kind)
  claim 0 <= zone < @zones.size
  claim every place: Place {
    @is_fit(form, place, room, @zones[zone].allowed) == is_clear(@layout, @entries, item, place)
  }

  finds_its_zone(@zones, @kinds, @open_to, @layout.pockets, @cells, @width, item.kind)
  prove every cell, owner in @owners {
    room.holds(cell)
      == (owner == nobody or (owner != wall and @entries[index_of(owner)].item.id == item.id))
  }

  prove every place: Place {
    @is_fit(form, place, room, @zones[zone].allowed) == is_clear(@layout, @entries, item, place)
  } by {
    inside_by_number(@layout.outline, item.shape, place)
    if is_in_box(item.shape, place, @width, @height) {
      pockets_by_number(@layout.pockets, item, place, @width, @height)
      @owns_what_it_meets(item.shape, place)
    }
  }
}

pub proof fn Board.items_are_allowed(self) {
  claim @zones.size > 0 and every placed in @placed { placed.zone < @zones.size }

  claim every cell: Int {
    if @item_on(cell) >= 0 {
      @item_on(cell) < @placed.size and @zones[@placed[@item_on(cell)].zone].allowed.holds(cell)
    }
  } by {
    entry = @entries[@item_on(cell)]
    finds_its_zone(@zones, @kinds, @open_to, @layout.pockets, @cells, @width, entry.item.kind)
    pockets_by_number(@layout.pockets, entry.item, entry.place, @width, @height)
  }
}

pub proof fn Board.knows_zone(self, kind: Text) {
  spec zone = zone_of(@kinds, kind)
  claim 0 <= zone < @zones.size and is_zone(@zones[zone], kind, @layout.pockets, @cells, @width)

  finds_its_zone(@zones, @kinds, @open_to, @layout.pockets, @cells, @width, kind)
}

pub proof fn Board.loose_unless_pinned(self, cell: Int) {
  require @cells.holds(cell) and 0 <= cell < @cells.size()

  spec index = @item_on(cell)
  claim index < @placed.size and @loose.holds(cell) == (index < 0 or not @placed[index].is_pinned)
  claim index < 0
    or (covers(@entries[index].item.shape, @entries[index].place, @width, cell)
      and @placed[index].is_pinned == @entries[index].is_pinned)
}

// A place that the pinned items leave clear is on loose cells.
pub proof fn Board.fits_around_pins(self, form: Form, item: Item, place: Place) {
  require form.suits(item) and may_lie(@layout, item, place)
  require every entry in @entries {
    not entry.is_pinned or are_apart(item.shape, place, entry.item.shape, entry.place)
  }

  spec zone = zone_of(@kinds, item.kind)
  claim 0 <= zone < @zones.size and @is_fit(form, place, @loose, @zones[zone].allowed)

  @knows_zone(item.kind)
  inside_by_number(@layout.outline, item.shape, place)
  pockets_by_number(@layout.pockets, item, place, @width, @height)
  prove every cell: Int {
    if covers(item.shape, place, @width, cell) { @loose.holds(cell) }
  } by {
    @loose_unless_pinned(cell)
  }
}

// Returns the spot that looks like a place.
pub spec fn Board.spot_for(self, form: Form, place: Place) -> Spot {
  opaque

  alike = form.stamps().find_where(stamp => form.shape.looks_alike(place.rotation, stamp.rotation))
  at = corner_of(place, @width)
  if alike is some(stamp) and stamp < 4 and 0 <= at < @owners.size {
    Spot { stamp, at }
  } else {
    Spot { stamp: 0, at: 0 }
  }
}

pub proof fn Board.fit_has_a_spot(self, form: Form, place: Place, room: Mask, allowed: Mask) {
  require form.is_for(@width, @height) and @is_fit(form, place, room, allowed)

  spec spot = @spot_for(form, place)
  claim @is_stamp_fit(form, spot.stamp, spot.at, room, allowed)
  claim every cell: Int {
    covers(form.shape, place, @width, cell) == has_cell(form.words_of(spot.stamp), cell - spot.at)
  }

  @fit_is_stamp_fit(form, place, room, allowed)
  form.has_stamp(spot.stamp, @width, @height)
  spot_is_place(form, spot, place, @width, @height)
  prove @keeps_inside(form.stamps()[spot.stamp], spot.at)
}

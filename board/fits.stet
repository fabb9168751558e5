// Scans the masks for where a form fits.

part of board

// The form may be turned that way, and is then on cells that are both in the room and allowed.
pub spec fn Board.is_fit(self, form: Form, place: Place, room: Mask, allowed: Mask) -> Bool {
  opaque

  (form.can_rotate or place.rotation == :upright)
    and is_in_box(form.shape, place, @width, @height)
    and every cell: Int {
      if covers(form.shape, place, @width, cell) { room.holds(cell) and allowed.holds(cell) }
    }
}

// The same, for one of its stamps.
pub spec fn Board.is_stamp_fit(
  self,
  form: Form,
  stamp: StampIndex,
  at: Int,
  room: Mask,
  allowed: Mask,
) -> Bool {
  words = form.words_of(stamp)
  stamp < form.stamps().size
    and @keeps_inside(form.stamps()[stamp], at)
    and room.has_room(allowed, words, at, 64 * words.size)
}

// A stamp that starts further right would wrap around into the next row.
pub spec fn Board.keeps_inside(self, stamp: Stamp, at: Int) -> Bool {
  0 <= at <= @owners.size - stamp.span and at % @width <= @width - stamp.width
}

// Whether a stamp keeps inside the bag's box. It may still be on cells that aren't the bag's.
pub inline fn Board.is_within_edges(self, stamp: Stamp, at: Size) -> Bool {
  claim result == @keeps_inside(stamp, at)

  at <= @owners.size - stamp.span and at % @width <= @width - stamp.width
}

// The spots are tried by rotation, and then in reading order.
pub simd fn Board.first_fit(self, form: Form, room: Mask, allowed: Mask) -> Spot? {
  proved require form.is_for(@width, @height)
  claim (result is not none) == any place: Place { @is_fit(form, place, room, allowed) }

  for index, stamp in form.stamps() {
    invariant every done in 0..index {
      every at in 0..@owners.size { not @is_stamp_fit(form, done, at, room, allowed) }
    }

    var block = 0
    while block <= @owners.size - stamp.span {
      invariant block % 64 == 0
      invariant every at in 0..block { not @is_stamp_fit(form, index, at, room, allowed) }

      corners = room.corners(allowed, form.cells(index), block)
      for corner in cells_in(corners) {
        invariant every n: Int {
          if _rest.is_left(n) { has_cell(corners, n) }
        }

        invariant every at in block..block + block_size {
          _rest.is_left(at - block) or not @is_stamp_fit(form, index, at, room, allowed)
        }

        if @is_within_edges(stamp, block + corner) {
          proof @stamp_fit_is_fit(form, index, block + corner, room, allowed)
          return Spot { stamp: index, at: block + corner }
        }
      }

      block += block_size
    }
  }

  prove every place: Place { not @is_fit(form, place, room, allowed) } by {
    @fit_is_stamp_fit(form, place, room, allowed)
  }

  none
}

// Looks for a stamp's first fit from one cell on, but only as far as `end_of_block`. Also returns
// how many corners it looked at.
pub simd fn Board.next_fit(
  self,
  form: Form,
  from: Spot,
  room: Mask,
  allowed: Mask,
) -> (Size?, Size) {
  claim every at in from.at..(result.0 else end_of_block(from.at)) {
    not @is_stamp_fit(form, from.stamp, at, room, allowed)
  }

  block = from.at / 64 * 64
  corners = room.corners(allowed, form.cells(from.stamp), block)
  var count = 0
  for corner in cells_in(corners) {
    invariant every n: Int {
      if _rest.is_left(n) { has_cell(corners, n) }
    }

    invariant every at in from.at..block + block_size {
      _rest.is_left(at - block) or not @is_stamp_fit(form, from.stamp, at, room, allowed)
    }

    count += 1
    at = block + corner
    if at >= from.at and @is_within_edges(form.stamps()[from.stamp], at) { return (at, count) }
  }

  (none, count)
}

pub fn end_of_block(at: Size) -> Int { at / 64 * 64 + block_size }

pub simd fn Board.all_fits(self, form: Form, room: Mask, allowed: Mask) -> List<Place> {
  proved require form.is_for(@width, @height)
  claim every place in result { @is_fit(form, place, room, allowed) }
  claim every place: Place {
    if @is_fit(form, place, room, allowed) { lists(result, form.shape, place) }
  }

  var places = List<Place>()
  for index, stamp in form.stamps() {
    var block = 0
    while block <= @owners.size - stamp.span {
      invariant block % 64 == 0
      invariant every done in 0..index + 1 {
        every at in 0..if done < index { @owners.size } else { block } {
          @is_accounted_for(places, form, done, at, room, allowed)
        }
      }

      corners = room.corners(allowed, form.cells(index), block)
      spec before = places
      for corner in cells_in(corners) {
        invariant before.is_prefix_of(places)
        invariant every n: Int {
          if _rest.is_left(n) { has_cell(corners, n) }
        }

        invariant every at in block..block + block_size {
          _rest.is_left(at - block) or @is_accounted_for(places, form, index, at, room, allowed)
        }

        if @is_within_edges(stamp, block + corner) {
          proof @stamp_fit_is_fit(form, index, block + corner, room, allowed)
          places.push(@place_of(form, Spot { stamp: index, at: block + corner }))
        }
      }

      block += block_size
    }
  }

  prove every place: Place {
    if @is_fit(form, place, room, allowed) { lists(places, form.shape, place) }
  } by {
    @fit_is_stamp_fit(form, place, room, allowed)
  }

  places
}

spec fn Board.is_accounted_for(
  self,
  places: [Place],
  form: Form,
  stamp: StampIndex,
  at: Size,
  room: Mask,
  allowed: Mask,
) -> Bool {
  not @is_stamp_fit(form, stamp, at, room, allowed)
    or places.has(@place_of(form, Spot { stamp, at }))
}

// The cells from one to another, in reading order.
pub data Stretch { first: Size, last: Size }

pub fn Board.stretch_of(self, index: Size) -> Stretch {
  Placed { form, spot, .. } = @placed[index]
  Stretch { first: spot.at, last: spot.at + @forms[form].stamps()[spot.stamp].span - 1 }
}

pub fn Board.whole(self) -> Stretch { Stretch { first: 0, last: @owners.size - 1 } }

// Whether scanning all of it takes no longer than scanning any part.
pub fn Board.is_one_block(self) -> Bool { @owners.size <= block_size }

// Visits each spot where a form lies on cells that are both in the room and allowed, by rotation
// and then in reading order. It may leave out spots that don't reach into any of the stretches,
// which have to be in order. Returns how many corners it found, which includes those that it turned
// down. It stops if `visit` returns false, or once it has found more than `most_corners`. By
// default that's more than any bag has, which is quicker to test than an optional.
pub simd fn Board.each_fit(
  self,
  form: Form,
  room: Mask,
  allowed: Mask,
  stretches: [Stretch],
  visit: fn(Spot) -> Bool,
  most_corners: Size = Size.largest(),
) -> Size {
  var goes_on = true, corners = 0
  for index, stamp in form.stamps() {
    last = @owners.size - stamp.span
    var block = 0
    for stretch in stretches {
      block = max(block, (stretch.first - stamp.span + 1) & -64)
      while block <= min(stretch.last, last) {
        room.scan(allowed, form.cells(index), block, at => {
          if at > last { return false }
          corners += 1
          if @is_within_edges(stamp, at) { goes_on = visit(Spot { stamp: index, at }) }
          goes_on
        })

        if not goes_on or corners > most_corners { return corners }
        block += block_size
      }
    }
  }

  corners
}

// A bag's cells and items as bitmasks, for finding where things fit.

import ./form { Form, Spot }
import ./mask { Mask, margin }
import ./rules { Item, Layout, Place, Pocket, covers }
import ./shape { Length }

// An item that's in the bag. Its form and its zone are indexes of the board's.
pub data Placed { form: Size, zone: Size, spot: Spot, is_pinned: Bool = false }

// The cells that one kind of item may cover, and those of them that are in pockets.
pub data Zone { allowed: Mask, pockets: Mask }

// An item that may not be in the bag yet, in the board's terms.
pub data Piece { form: Lookup, zone: Size }

pub type Lookup = known(Size) | new(Form)

// The item that a search is making room for.
pub data Newcomer { form: read Form, zone: Size }

// A form that has no users stays until another needs its place.
data Usage { fingerprint: u64, users: Size = 0 }

pub type Board {
  pub readonly width: Length,
  pub readonly height: Length,
  pub readonly cells: Mask,
  pub readonly free: Mask,
  // The cells that are free, or under an item that isn't pinned.
  pub readonly loose: Mask,
  // These are in the same order as the bag's entries.
  pub readonly placed: List<Placed> = [],
  pub readonly forms: List<Form> = [],
  usages: List<Usage> = [],
  // Zone 0 is for the kinds that no pocket takes, and zone i + 1 is for kinds[i].
  pub readonly zones: List<Zone>,
  kinds: List<Text>,
}

pub fn Board.new(layout: Layout) -> Board {
  (width, height) = (layout.outline.width, layout.outline.height)
  var cells = Mask.new(width * height + margin)
  if layout.outline.area == width * height {
    cells.add_first(layout.outline.area)
  } else {
    layout.outline.each_cell(:upright, width, cell => cells.add(cell))
  }

  kinds = Set.of(layout.pockets.flat_map(pocket => pocket.kinds)).keys()
  var zones = List.filled(kinds.size + 1, Zone { allowed: cells, pockets: cells.emptied() })
  for pocket in layout.pockets {
    reserved = cells_of(pocket, width, height)
    for i, edit zone in zones {
      if i > 0 and pocket.kinds.has(kinds[i - 1]) {
        zone.pockets.add_all(reserved)
      } else {
        zone.allowed.remove_all(reserved)
      }
    }
  }

  for edit zone in zones { zone.pockets.keep_only(zone.allowed) }
  Board { width, height, cells, free: cells, loose: cells, zones, kinds }
}

// A pocket may overhang the bag, or lie far outside it.
fn cells_of(pocket: Pocket, width: Length, height: Length) -> Mask {
  var cells = Mask.new(width * height + margin)
  Pocket { shape, place, .. } = pocket
  if place.x >= width or place.y >= height { return cells }
  for y in max(place.y, 0)..min(place.y + shape.turned_height(place.rotation), height) {
    for x in max(place.x, 0)..min(place.x + shape.turned_width(place.rotation), width) {
      if covers(shape, place, x, y) { cells.add(y * width + x) }
    }
  }

  cells
}

pub fn Board.zone_for(self, kind: Str) -> Size {
  if @kinds.find_where(each => each == kind) is some(index) { index + 1 } else { 0 }
}

pub fn Board.piece_for(self, item: Item) -> Piece {
  zone = @zone_for(item.kind)
  wanted = fingerprint(item)
  for i, usage in @usages {
    if usage.fingerprint == wanted and @forms[i].suits(item) {
      return Piece { form: :known(i), zone }
    }
  }

  Piece { form: :new(Form(item, @width, @height)), zone }
}

fn fingerprint(item: Item) -> u64 { item.shape.fingerprint() +% u64(Int(item.can_rotate)) }

pub fn Board.form_of(self, piece: Piece) -> read Form {
  match piece.form {
    :known(index) => @forms[index]
    :new(form) => form
  }
}

// The place has to be inside the bag.
pub fn Board.spot_of(self, form: Form, place: Place) -> Spot {
  Spot { stamp: form.stamp_for(place.rotation), at: place.y * @width + place.x }
}

pub fn Board.place_of(self, form: Form, spot: Spot) -> Place {
  Place { x: spot.at % @width, y: spot.at / @width, rotation: form.stamps()[spot.stamp].rotation }
}

pub fn Board.push(edit self, item: Item, take piece: Piece, spot: Spot) {
  form = match take piece.form {
    :known(index) => index
    :new(new) => @keep(new, fingerprint(item))
  }

  @usages[form].users += 1
  @free.remove_stamp(@forms[form].cells(spot.stamp), spot.at)
  @placed.push(Placed { form, zone: piece.zone, spot })
}

fn Board.keep(edit self, take form: Form, fingerprint: u64) -> Size {
  if @usages.find_where(usage => usage.users == 0) is some(index) {
    @forms[index] = form
    @usages[index].fingerprint = fingerprint
    return index
  }

  @forms.push(form)
  @usages.push(Usage { fingerprint })
  @forms.size - 1
}

// The item can't be pinned.
pub fn Board.remove(edit self, index: Size) {
  placed = @placed.remove(index)
  @usages[placed.form].users -= 1
  @free.add_stamp(@forms[placed.form].cells(placed.spot.stamp), placed.spot.at)
}

// Moves some unpinned items all at once, so that one can take another's cells.
pub fn Board.relocate(edit self, moves: [(Size, Spot)]) {
  for (index, _) in moves {
    Placed { form, spot, .. } = @placed[index]
    @free.add_stamp(@forms[form].cells(spot.stamp), spot.at)
  }

  for (index, spot) in moves {
    @placed[index].spot = spot
    @free.remove_stamp(@forms[@placed[index].form].cells(spot.stamp), spot.at)
  }
}

pub fn Board.set_pinned(edit self, index: Size, is_pinned: Bool) {
  @placed[index].is_pinned = is_pinned
  Placed { form, spot, .. } = @placed[index]
  cells = @forms[form].cells(spot.stamp)
  if is_pinned { @loose.remove_stamp(cells, spot.at) } else { @loose.add_stamp(cells, spot.at) }
}

// Adds an item's cells to the room that there is.
pub fn Board.lift(self, edit room: Mask, index: Size) {
  Placed { form, spot, .. } = @placed[index]
  room.add_stamp(@forms[form].cells(spot.stamp), spot.at)
}

// Visits each spot where a form lies on cells that are both in the room and allowed, by rotation
// and then in reading order. It stops if `visit` returns false. Returns how many corners it looked
// at, which includes those that it turned down.
pub fn Board.each_fit(
  self,
  form: Form,
  room: Mask,
  allowed: Mask,
  visit: fn(Spot) -> Bool,
) -> Size {
  var goes_on = true, corners = 0
  for index, stamp in form.stamps() {
    last_column = @width - stamp.width
    room.scan(allowed, form.cells(index), @width * @height - stamp.span, at => {
      corners += 1

      // A stamp that starts further right would wrap around into the next row.
      if at % @width <= last_column { goes_on = visit(Spot { stamp: index, at }) }
      goes_on
    })

    if not goes_on { break }
  }

  corners
}

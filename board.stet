// A bag's cells and items as bitmasks, for finding where things fit, and as a grid, for finding
// what's on a cell.

import ./form { Bounds, Form, Spot, Stamp }
import ./mask { Mask, block_size, each_run }
import ./rules { Entry, Item, Layout, Obstacle, Place }
import ./shape { Length, Rotation, Shape, fills_its_box }
import ./zones {
  Zone, ZoneSet, cells_in_outline, every_zone, is_outline, kinds_in, zone_set, zones_by_cell,
  zones_of,
}

// An item that's in the bag. Its form and its zone are indexes of the board's.
pub data Placed {
  form: Size,
  zone: Size,
  zone_set: ZoneSet,
  spot: Spot,
  bounds: Bounds,
  is_pinned: Bool = false,
}

// The cells from one to another, in reading order.
pub data Stretch { first: Size, last: Size }

// An item that may not be in the bag yet, in the board's terms.
pub data Piece { form: Lookup, zone: Size }

pub type Lookup = known(Size) | new(Form)

// The item that a search is making room for.
pub data Newcomer { form: read Form, zone: Size }

// A form that has no users stays until another needs its place.
data Usage { fingerprint: u64, users: Size = 0 }

// A cell's owner is one of these, or else is from `owner_for`. It's odd if no search can free it.
const nobody = 0
const wall = 1

fn owner_for(index: Size, is_pinned: Bool) -> u32 { u32(2 * (index + 1) + Int(is_pinned)) }

// Returns -1 for `nobody` and for a wall.
fn index_of(owner: u32) -> Int { Int(owner >> 1) - 1 }

// A row of a narrow bag fits in a word.
pub const max_narrow_width = 64

pub type Board {
  pub readonly width: Length,
  pub readonly height: Length,
  pub readonly cells: Mask,
  pub readonly free: Mask,
  // The cells that are free, or under an item that isn't pinned.
  pub readonly loose: Mask,
  pub readonly owners: List<u32>,
  // For each cell, the zones that may use it. It's `every_zone` outside the pockets.
  pub readonly open_to: List<ZoneSet>,
  // If the bag is narrow, these are for `columns_left`. They cover a row and 64 more cells.
  columns: List<u8>,
  pub readonly pinned_count: Size = 0,
  // These are in the same order as the bag's entries.
  pub readonly placed: List<Placed> = [],
  pub readonly forms: List<Form> = [],
  usages: List<Usage> = [],
  // Zone 0 is for the kinds that no pocket takes, and zone i + 1 is for kinds[i].
  pub readonly zones: List<Zone>,
  kinds: List<Text>,
  // If the bag is narrow, these are each zone's allowed cells again, with a word for each row.
  allowed_rows: List<u64>,
}

pub fn Board.new(layout: Layout) -> Board {
  (width, height) = (layout.outline.width, layout.outline.height)
  cells = cells_in_outline(layout.outline)
  kinds = kinds_in(layout.pockets)
  zones = zones_of(layout, cells, kinds)
  owners = empty_grid(layout.outline, cells)
  open_to = zones_by_cell(zones, cells, owners.size)
  is_narrow = width <= max_narrow_width
  columns = List.filled_by(if is_narrow { width + 64 } else { 0 }, at => u8(width - at % width))
  allowed_rows = if is_narrow { rows_of(zones, width, height) } else { [] }
  Board {
    width,
    height,
    cells,
    free: cells,
    loose: cells,
    owners,
    open_to,
    columns,
    zones,
    kinds,
    allowed_rows,
  }
}

fn empty_grid(outline: Shape, cells: Mask) -> List<u32> {
  proved require is_outline(cells, outline)
  claim result.size == outline.width * outline.height
  claim every cell, owner in result {
    owner == if cells.holds(cell) { nobody } else { wall }
  }

  if outline.area == outline.width * outline.height {
    proof fills_its_box(outline)
    return List.filled(outline.area, u32(nobody))
  }

  var owners = List.filled(outline.width * outline.height, u32(wall))
  for cell in cells.cells() {
    invariant every n: Int {
      if _rest.is_left(n) { cells.holds(n) }
    }

    invariant every n, owner in owners {
      owner == if cells.holds(n) and not _rest.is_left(n) { nobody } else { wall }
    }

    owners[cell] = nobody
  }

  owners
}

// A scan of rows reads up to this many past the last.
pub const row_margin = 16

fn rows_of(zones: [Zone], width: Length, height: Length) -> List<u64> {
  var rows = List.filled(zones.size * height + row_margin, u64(0))
  for i, zone in zones {
    for y in 0..height { rows[i * height + y] = zone.allowed.run(y * width, width) }
  }

  rows
}

// What comes after the zone's last row means nothing.
pub fn Board.zone_rows(self, zone: Size) -> [u64] { @allowed_rows[zone * @height..] }

pub fn Board.zone_for(self, kind: Str) -> Size {
  if @kinds.find_where(each => each == kind) is some(index) { index + 1 } else { 0 }
}

// Returns the index of the item that covers a cell.
pub fn Board.item_at(self, x: Int, y: Int) -> Size? {
  if not (0 <= x < @width and 0 <= y < @height) { return none }
  Size.of(index_of(@owners[y * @width + x]))
}

// Returns what keeps an item from lying in a place, if anything does. The item's own entry, if it
// has one, isn't in its way. Of several that are, the earliest is named.
pub fn Board.obstacle(self, entries: [Entry], item: Item, place: Place) -> Obstacle? {
  Place { x, y, rotation } = place
  shape = item.shape
  if rotation != :upright and not item.can_rotate { return :cannot_rotate }
  if not (0 <= x <= @width - shape.turned_width(rotation)) { return :outside }
  if not (0 <= y <= @height - shape.turned_height(rotation)) { return :outside }

  // Taking 1 from each owner wraps `nobody` around, to come after all the others.
  corner = y * @width + x
  var lowest = u32.max_value(), open_to = every_zone
  shape.each_cell(rotation, @width, cell => {
    lowest = min(lowest, @owners[corner + cell] -% 1)
    open_to &= @open_to[corner + cell]
  })

  first = lowest +% 1
  if first == wall { return :outside }
  if open_to != every_zone and not @is_allowed(item, corner, rotation) { return :reserved }
  if first == nobody { return none }

  var index = index_of(first)
  if entries[index].item.id == item.id { index = try @next_under(item, corner, rotation, index) }
  :taken_by(entries[index].item.id)
}

fn Board.is_allowed(self, item: Item, corner: Size, rotation: Rotation) -> Bool {
  allowed = @zones[@zone_for(item.kind)].allowed
  var is_allowed = true
  item.shape.each_cell(rotation, @width, cell => { is_allowed &= allowed.has(corner + cell) })
  is_allowed
}

// Returns the earliest item after a given one that this one would cover.
fn Board.next_under(self, item: Item, corner: Size, rotation: Rotation, after: Size) -> Size? {
  var next: Int = @placed.size
  item.shape.each_cell(rotation, @width, cell => {
    index = index_of(@owners[corner + cell])
    if index > after { next = min(next, index) }
  })

  if next < @placed.size { next } else { none }
}

pub fn Board.piece_for(self, item: Item) -> Piece {
  zone = @zone_for(item.kind)
  wanted = fingerprint(item)
  for i, usage in @usages {
    if usage.fingerprint == wanted and @forms[i].suits(item) {
      return Piece { form: :known(i), zone }
    }
  }

  Piece { form: :new(Form(item, @width, @height)), zone }
}

fn fingerprint(item: Item) -> u64 { item.shape.fingerprint() +% u64(Int(item.can_rotate)) }

pub fn Board.form_of(self, piece: Piece) -> read Form {
  match piece.form {
    :known(index) => @forms[index]
    :new(form) => form
  }
}

// The place has to be inside the bag.
pub fn Board.spot_of(self, form: Form, place: Place) -> Spot {
  Spot { stamp: form.stamp_for(place.rotation), at: place.y * @width + place.x }
}

pub fn Board.place_of(self, form: Form, spot: Spot) -> Place {
  Place { x: spot.at % @width, y: spot.at / @width, rotation: form.stamps()[spot.stamp].rotation }
}

fn Board.bounds_of(self, form: Form, spot: Spot) -> Bounds {
  Place { x, y, .. } = @place_of(form, spot)
  Stamp { width, height, .. } = form.stamps()[spot.stamp]
  Bounds { left: i32(x), top: i32(y), right: i32(x + width - 1), bottom: i32(y + height - 1) }
}

pub fn Board.push(edit self, item: Item, take piece: Piece, spot: Spot) {
  form = match take piece.form {
    :known(index) => index
    :new(new) => @keep(new, fingerprint(item))
  }

  @usages[form].users += 1
  @placed.push(Placed {
    form,
    zone: piece.zone,
    zone_set: zone_set(piece.zone),
    spot,
    bounds: @bounds_of(@forms[form], spot),
  })

  @put_down(@placed.size - 1, spot)
}

fn Board.keep(edit self, take form: Form, fingerprint: u64) -> Size {
  if @usages.find_where(usage => usage.users == 0) is some(index) {
    @forms[index] = form
    @usages[index].fingerprint = fingerprint
    return index
  }

  @forms.push(form)
  @usages.push(Usage { fingerprint })
  @forms.size - 1
}

// The item can't be pinned.
pub fn Board.remove(edit self, index: Size) {
  @pick_up(index)
  @usages[@placed.remove(index).form].users -= 1

  // Each later item's index drops by one. A large bag with few of them isn't worth a sweep.
  if (@placed.size - index) * cells_swept_per_item < @owners.size {
    for later in index..@placed.size {
      @set_owner(later, owner_for(later, @placed[later].is_pinned))
    }
  } else {
    renumber(edit @owners, owner_for(index, false))
  }
}

// Sweeping this many cells takes about as long as setting one small item's owner.
const cells_swept_per_item = 128

simd fn renumber(edit owners: [u32], removed: u32) {
  for edit owner in owners {
    owner = if owner > removed { owner - 2 } else { owner }
  }
}

// Takes an unpinned item off its cells. It has to be put down or removed before a search.
pub fn Board.pick_up(edit self, index: Size) {
  Placed { form, spot, .. } = @placed[index]
  @free.add_stamp(@forms[form].cells(spot.stamp), spot.at)
  @set_owner(index, nobody)
}

pub fn Board.put_down(edit self, index: Size, spot: Spot) {
  @placed[index].spot = spot
  @placed[index].bounds = @bounds_of(@forms[@placed[index].form], spot)
  @free.remove_stamp(@forms[@placed[index].form].cells(spot.stamp), spot.at)
  @set_owner(index, owner_for(index, false))
}

fn Board.set_owner(edit self, index: Size, owner: u32) {
  spot = @placed[index].spot
  form = @forms[@placed[index].form]
  edit owners = @owners[spot.at..]
  if form.is_small() {
    for cell in form.cell_table() { owners[cell.offsets[spot.stamp]] = owner }
  } else {
    each_run(form.cells(spot.stamp), (start, end) => owners[start..end].fill(owner))
  }
}

pub fn Board.set_pinned(edit self, index: Size, is_pinned: Bool) {
  @pinned_count += Int(is_pinned) - Int(@placed[index].is_pinned)
  @placed[index].is_pinned = is_pinned
  @set_owner(index, owner_for(index, is_pinned))
  Placed { form, spot, .. } = @placed[index]
  cells = @forms[form].cells(spot.stamp)
  if is_pinned { @loose.remove_stamp(cells, spot.at) } else { @loose.add_stamp(cells, spot.at) }
}

// Adds an item's cells to the room that there is.
pub fn Board.lift(self, edit room: Mask, index: Size) {
  Placed { form, spot, .. } = @placed[index]
  room.add_stamp(@forms[form].cells(spot.stamp), spot.at)
}

// Takes an item's cells out of the room again.
pub fn Board.lower(self, edit room: Mask, index: Size) {
  Placed { form, spot, .. } = @placed[index]
  room.remove_stamp(@forms[form].cells(spot.stamp), spot.at)
}

pub fn Board.stretch_of(self, index: Size) -> Stretch {
  Placed { form, spot, .. } = @placed[index]
  Stretch { first: spot.at, last: spot.at + @forms[form].stamps()[spot.stamp].span - 1 }
}

// Returns, for each of 64 cells of a narrow bag, how many columns there are from it to the right
// edge. A stamp that's any wider would wrap around from there.
pub inline fn Board.columns_left(self, first: Size) -> [u8] {
  @columns[u32(first) % u32(@width)..][..64]
}

pub fn Board.whole(self) -> Stretch { Stretch { first: 0, last: @owners.size - 1 } }

// Whether scanning all of it takes no longer than scanning any part.
pub fn Board.is_one_block(self) -> Bool { @owners.size <= block_size }

// Visits each spot where a form lies on cells that are both in the room and allowed, by rotation
// and then in reading order. It may leave out spots that don't reach into any of the stretches,
// which have to be in order. It stops if `visit` returns false. Returns how many corners it found,
// which includes those that it turned down.
pub simd fn Board.each_fit(
  self,
  form: Form,
  room: Mask,
  allowed: Mask,
  stretches: [Stretch],
  visit: fn(Spot) -> Bool,
) -> Size {
  var goes_on = true, corners = 0
  for index, stamp in form.stamps() {
    last = @owners.size - stamp.span
    var block = 0
    for stretch in stretches {
      block = max(block, (stretch.first - stamp.span + 1) & -64)
      while block <= min(stretch.last, last) {
        room.scan(allowed, form.cells(index), block, at => {
          if at > last { return false }
          corners += 1

          // A stamp that starts further right would wrap around into the next row.
          if at % @width <= @width - stamp.width { goes_on = visit(Spot { stamp: index, at }) }
          goes_on
        })

        if not goes_on { return corners }
        block += block_size
      }
    }
  }

  corners
}

pub fn Board.first_fit(self, form: Form, room: Mask, allowed: Mask) -> Spot? {
  var first: Spot? = none
  _ = @each_fit(form, room, allowed, [@whole()], spot => {
    first = spot
    false
  })

  first
}

// A bag's cells and items as bitmasks, for finding where things fit, and as a grid, for finding
// what's on a cell. This file keeps those in step as items come, go and move. Its parts have the
// store of forms, what's in the way of one place, and the scans for where a form fits.

part form_store, obstacles, fits, proofs/board

import ../proofs/numbered {
  apart_by_number, corner_of, covers, inside_by_number, is_unreserved, pockets_by_number, shifts,
}
import ../rules {
  Entry, Item, Layout, Obstacle, Place, are_apart, have_distinct_ids, is_clear, is_in_box,
  is_in_the_way, is_inside, is_packed, is_true_of, lies_on, lists, may_lie,
}
import ../shape { Length, Shape, fills_its_box, numbering }
import ./form { Bounds, Form, Spot, Stamp, StampIndex }
import ./mask { Mask, block_size, cells_in, has_cell }
import ./zones {
  Zone, ZoneSet, are_zones, cells_in_outline, every_zone, finds_its_zone, is_outline, is_zone,
  kinds_in, zone_of, zone_set, zones_by_cell, zones_of,
}

// An item that's in the bag. Its form and its zone are indexes of the board's.
pub data Placed {
  form: Size,
  zone: Size,
  zone_set: ZoneSet,
  spot: Spot,
  bounds: Bounds,
  is_pinned: Bool = false,
  // It's on no cell from `lift` until `put_down`.
  is_lifted: Bool = false,
}

// The item that a search is making room for.
pub data Newcomer { form: read Form, zone: Size }

// A cell's owner is one of these, or else is from `owner_for`. It's odd if no search can free it.
const nobody = 0
const wall = 1

fn owner_for(index: Size, is_pinned: Bool) -> u32 { u32(2 * (index + 1) + Int(is_pinned)) }

// Returns -1 for `nobody` and for a wall.
pub fn index_of(owner: u32) -> Int { Int(owner >> 1) - 1 }

// A row of a narrow bag fits in a word.
pub const max_narrow_width = 64

pub type Board {
  pub readonly width: Length,
  pub readonly height: Length,
  pub readonly cells: Mask,
  pub readonly free: Mask,
  // The cells that are free, or under an item that isn't pinned.
  pub readonly loose: Mask,
  pub readonly owners: List<u32>,
  // For each cell, the zones that may use it. It's `every_zone` outside the pockets.
  pub readonly open_to: List<ZoneSet>,
  // If the bag is narrow, these are for `columns_left`. They cover a row and 64 more cells.
  columns: List<u8>,
  pub readonly pinned_count: Size = 0,
  // These are in the same order as the bag's entries.
  pub readonly placed: List<Placed> = [],
  pub readonly forms: List<Form> = [],
  usages: List<Usage> = [],
  // Zone 0 is for the kinds that no pocket takes, and zone i + 1 is for kinds[i].
  pub readonly zones: List<Zone>,
  pub readonly kinds: List<Text>,
  // If the bag is narrow, these are each zone's allowed cells again, with a word for each row.
  allowed_rows: List<u64>,
  // These are the bag's. The claims say that all the rest agrees with them.
  pub readonly layout: ProofOnly<Layout>,
  pub readonly entries: ProofOnly<List<Entry>> = proof_only([]),
}
  claim @width == @layout.outline.width and @height == @layout.outline.height
  claim @owners.size == @width * @height and @open_to.size == @owners.size
  claim is_outline(@cells, @layout.outline) and @owners.size <= @cells.size() <= 1 << 60
  claim are_zones(@zones, @kinds, @open_to, @layout.pockets, @cells, @width)
  claim every form in @forms { form.is_for(@width, @height) }
  claim are_counted(@usages, @forms.size, @placed)
  claim @pinned_count == @placed.count(placed => placed.is_pinned)
  claim have_distinct_ids(@entries) and @placed.size == @entries.size
  claim every i, placed in @placed { is_record(placed, @entries[i], @forms, @kinds, @layout) }
  claim is_grid(@owners, @placed, @entries, @cells, @width)
  claim is_free(@free, @owners) and @free.size() == @cells.size()
  claim is_loose(@loose, @owners) and @loose.size() == @cells.size()

spec fn is_record(
  placed: Placed,
  entry: Entry,
  forms: [Form],
  kinds: [Text],
  layout: Layout,
) -> Bool {
  placed.form < forms.size
    and forms[placed.form].suits(entry.item)
    and is_spot(forms[placed.form], placed.spot, entry.place, layout.outline.width)
    and placed.zone == zone_of(kinds, entry.item.kind)
    and placed.is_pinned == entry.is_pinned
    and not (placed.is_pinned and placed.is_lifted)
    and may_lie(layout, entry.item, entry.place)
}

// The spot's stamp is on just the cells that the place puts the form's shape on.
pub spec fn is_spot(form: Form, spot: Spot, place: Place, width: Length) -> Bool {
  opaque

  form.is_stamp(spot.stamp) and every cell: Int {
    covers(form.shape, place, width, cell)
      == (cell >= spot.at and has_cell(form.words_of(spot.stamp), cell - spot.at))
  }
}

spec fn is_on(placed: Placed, entry: Entry, width: Length, cell: Int) -> Bool {
  not placed.is_lifted and covers(entry.item.shape, entry.place, width, cell)
}

// Each cell's owner is an item that's on it, and each item is the owner of all its cells.
spec fn is_grid(
  owners: [u32],
  placed: [Placed],
  entries: [Entry],
  cells: Mask,
  width: Length,
) -> Bool {
  placed.size == entries.size
    and (every cell, owner in owners {
      index = index_of(owner)
      (owner == wall) == (not cells.holds(cell))
        and (index < 0
          or (index < placed.size
            and is_on(placed[index], entries[index], width, cell)
            and (owner % 2 == 1) == placed[index].is_pinned))
    })
    and every index in 0..placed.size {
      every cell: Int {
        if is_on(placed[index], entries[index], width, cell) {
          0 <= cell < owners.size and index_of(owners[cell]) == index
        }
      }
    }
}

spec fn is_free(free: Mask, owners: [u32]) -> Bool {
  every cell: Int {
    free.holds(cell) == (0 <= cell < owners.size and owners[cell] == nobody)
  }
}

spec fn is_loose(loose: Mask, owners: [u32]) -> Bool {
  every cell: Int {
    loose.holds(cell) == (0 <= cell < owners.size and owners[cell] % 2 == 0)
  }
}

// As `is_clear`, but the items that are lifted aren't in the way.
pub spec fn Board.is_clear(self, item: Item, place: Place) -> Bool {
  may_lie(@layout, item, place) and every i, other in @entries {
    @placed[i].is_lifted or not is_in_the_way(other, item, place)
  }
}

// Returns the index of the item that's on a cell, or -1.
pub spec fn Board.item_on(self, cell: Int) -> Int {
  if 0 <= cell < @owners.size { index_of(@owners[cell]) } else { -1 }
}

pub spec fn Board.is_at_rest(self) -> Bool {
  every placed in @placed { not placed.is_lifted }
}

pub fn Board.new(layout: Layout) -> Board {
  claim result.layout == layout and result.entries.is_empty()

  (width, height) = (layout.outline.width, layout.outline.height)
  cells = cells_in_outline(layout.outline)
  kinds = kinds_in(layout.pockets)
  zones = zones_of(layout, cells, kinds)
  owners = empty_grid(layout.outline, cells)
  open_to = zones_by_cell(zones, cells, owners.size)
  is_narrow = width <= max_narrow_width
  columns = List.filled_by(if is_narrow { width + 64 } else { 0 }, at => u8(width - at % width))
  allowed_rows = if is_narrow { rows_of(zones, width, height) } else { [] }
  Board {
    width,
    height,
    cells,
    free: cells,
    loose: cells,
    owners,
    open_to,
    columns,
    zones,
    kinds,
    allowed_rows,
    layout: proof_only(layout),
  }
}

fn empty_grid(outline: Shape, cells: Mask) -> List<u32> {
  proved require is_outline(cells, outline)
  claim result.size == outline.width * outline.height
  claim every cell, owner in result {
    owner == if cells.holds(cell) { nobody } else { wall }
  }

  if outline.area == outline.width * outline.height {
    proof fills_its_box(outline)
    return List.filled(outline.area, u32(nobody))
  }

  var owners = List.filled(outline.width * outline.height, u32(wall))
  for cell in cells.cells() {
    invariant every n: Int {
      if _rest.is_left(n) { cells.holds(n) }
    }

    invariant every n, owner in owners {
      owner == if cells.holds(n) and not _rest.is_left(n) { nobody } else { wall }
    }

    owners[cell] = nobody
  }

  owners
}

// A scan of rows reads up to this many past the last.
pub const row_margin = 16

fn rows_of(zones: [Zone], width: Length, height: Length) -> List<u64> {
  var rows = List.filled(zones.size * height + row_margin, u64(0))
  for i, zone in zones {
    for y in 0..height { rows[i * height + y] = zone.allowed.run(y * width, width) }
  }

  rows
}

// What comes after the zone's last row means nothing.
pub fn Board.zone_rows(self, zone: Size) -> [u64] { @allowed_rows[zone * @height..] }

pub fn Board.zone_for(self, kind: Str) -> Size {
  claim result == zone_of(@kinds, kind) and result < @zones.size
  claim is_zone(@zones[result], kind, @layout.pockets, @cells, @width)

  proof finds_its_zone(@zones, @kinds, @open_to, @layout.pockets, @cells, @width, kind)
  if @kinds.find_where(each => each == kind) is some(index) { index + 1 } else { 0 }
}

// Returns the index of the item that covers a cell.
pub fn Board.item_at(self, x: Int, y: Int) -> Size? {
  claim if result is some(index) { index < @entries.size }
  claim every i, entry in @entries {
    @placed[i].is_lifted or (result == i) == lies_on(entry.item.shape, entry.place, x, y)
  }

  prove every entry in @entries {
    lies_on(entry.item.shape, entry.place, x, y)
      == (0 <= x < @width
        and 0 <= y < @height
        and covers(entry.item.shape, entry.place, @width, y * @width + x))
  } by {
    unfold is_inside(@layout.outline, entry.item.shape, entry.place)
  }

  if not (0 <= x < @width and 0 <= y < @height) { return none }
  Size.of(index_of(@owners[y * @width + x]))
}

fn spot_of(form: Form, place: Place, width: Length, height: Length) -> Spot {
  proved require form.is_for(width, height) and is_in_box(form.shape, place, width, height)
  claim is_spot(form, result, place, width)

  spot = Spot { stamp: form.stamp_for(place.rotation), at: place.y * width + place.x }
  proof spot_is_place(form, spot, place, width, height)
  spot
}

pub fn Board.place_of(self, form: Form, spot: Spot) -> Place {
  Place { x: spot.at % @width, y: spot.at / @width, rotation: form.stamps()[spot.stamp].rotation }
}

fn bounds_of(shape: Shape, place: Place) -> Bounds {
  Place { x, y, rotation } = place
  (right, bottom) = (x + shape.turned_width(rotation) - 1, y + shape.turned_height(rotation) - 1)
  Bounds { left: i32(x), top: i32(y), right: i32(right), bottom: i32(bottom) }
}

pub fn Board.push(edit self, item: Item, take piece: Piece, place: Place) {
  proved require @is_piece(piece, item) and @is_clear(item, place) and @is_at_rest()
  proved require every entry in @entries { entry.item.id != item.id }
  claim @entries == old @entries + [Entry { item, place }] and @is_at_rest()

  form = match take piece.form {
    :known(index) => index
    :new(new) => @keep(new, fingerprint(item))
  }

  // It comes in as a lifted item.
  proof unfold is_inside(@layout.outline, item.shape, place)
  @usages[form].users += 1
  @placed.push(Placed {
    form,
    zone: piece.zone,
    zone_set: zone_set(piece.zone),
    spot: spot_of(@forms[form], place, @width, @height),
    bounds: bounds_of(item.shape, place),
    is_lifted: true,
  })

  @entries = proof_only(@entries + [Entry { item, place }])
  @lay(@placed.size - 1)
}

pub fn Board.remove(edit self, index: Size) {
  proved require index < @entries.size and not @entries[index].is_pinned and @is_at_rest()
  claim @entries == old @entries[..index] + old @entries[index + 1..] and @is_at_rest()

  @lift(index)
  spec before = self
  @usages[@placed.remove(index).form].users -= 1
  @entries = proof_only(@entries[..index] + @entries[index + 1..])

  // Each later item's index drops by one. A large bag with few of them isn't worth a sweep.
  if (@placed.size - index) * cells_swept_per_item < @owners.size {
    for later in index..@placed.size {
      invariant is_renumbered(@owners, before.owners, index, later + 1)

      Placed { form, spot, is_pinned, .. } = @placed[later]
      prove @placed[later] == before.placed[later + 1]
      proof before.stamp_is_on(later + 1)
      set_owner(edit @owners, @forms[form], spot, owner_for(later, is_pinned))
    }
  } else {
    renumber(edit @owners, owner_for(index, false))
  }

  prove is_renumbered(@owners, before.owners, index, before.placed.size)
  proof closes_the_gap(before, index, @owners)
}

// The indexes that are after `removed` and before `end` have dropped by one.
spec fn is_renumbered(owners: [u32], before: [u32], removed: Int, end: Int) -> Bool {
  owners.size == before.size and every cell, owner in owners {
    owner == before[cell] - if removed < index_of(before[cell]) < end { 2 } else { 0 }
  }
}

// Sweeping this many cells takes about as long as setting one small item's owner.
const cells_swept_per_item = 128

simd fn renumber(edit owners: [u32], removed: u32) {
  claim every cell, was in old owners {
    owners[cell] == if was > removed { was - 2 } else { was }
  }

  for edit owner in owners {
    owner = if owner > removed { owner - 2 } else { owner }
  }
}

// Takes an item off its cells. It has to be put down or removed before a search.
pub fn Board.lift(edit self, index: Size) {
  proved require index < @placed.size and not (@placed[index].is_pinned or @placed[index].is_lifted)
  claim @placed
    == (old @placed).with_item_at(index, Placed { ..(old @placed)[index], is_lifted: true })

  Placed { form, spot, .. } = @placed[index]
  proof @stamp_is_on(index)
  @free.add_stamp(@forms[form].cells(spot.stamp), spot.at)
  set_owner(edit @owners, @forms[form], spot, nobody)
  @placed[index].is_lifted = true
}

pub fn Board.put_down(edit self, index: Size, place: Place) {
  proved require index < @placed.size
    and @placed[index].is_lifted
    and @is_clear(@entries[index].item, place)
  claim @entries == (old @entries).with_item_at(index, Entry { ..(old @entries)[index], place })
  claim every i, placed in @placed {
    placed.is_lifted == (i != index and (old @placed)[i].is_lifted)
  }

  form = @forms[@placed[index].form]
  @placed[index].spot = spot_of(form, place, @width, @height)
  @placed[index].bounds = bounds_of(form.shape, place)
  @entries = proof_only(@entries.with_item_at(index, Entry { ..@entries[index], place }))
  @lay(index)
}

// Puts a lifted item on the cells of its spot.
inline fn Board.lay(edit self, index: Size) {
  proved require index < @placed.size
    and @placed[index].is_lifted
    and @is_clear(@entries[index].item, @entries[index].place)
  claim @placed
    == (old @placed).with_item_at(index, Placed { ..(old @placed)[index], is_lifted: false })

  Placed { form, spot, .. } = @placed[index]
  proof @stamp_is_on(index)
  proof @clear_is_free(index)
  @free.remove_stamp(@forms[form].cells(spot.stamp), spot.at)
  set_owner(edit @owners, @forms[form], spot, owner_for(index, false))
  @placed[index].is_lifted = false
}

fn set_owner(edit owners: [u32], form: Form, spot: Spot, owner: u32) {
  proved require form.is_stamp(spot.stamp)
  claim every cell in 0..owners.size {
    owners[cell]
      == if has_cell(form.words_of(spot.stamp), cell - spot.at) {
        owner
      } else {
        (old owners)[cell]
      }
  }

  form.fill(edit owners[spot.at..], spot.stamp, owner)
}

pub fn Board.set_pinned(edit self, index: Size, is_pinned: Bool) {
  proved require index < @placed.size and @is_at_rest()
  claim @entries == (old @entries).with_item_at(index, Entry { ..(old @entries)[index], is_pinned })
  claim @is_at_rest()

  Placed { form, spot, .. } = @placed[index]
  proof @stamp_is_on(index)
  @pinned_count += Int(is_pinned) - Int(@placed[index].is_pinned)
  @placed[index].is_pinned = is_pinned
  @entries = proof_only(@entries.with_item_at(index, Entry { ..@entries[index], is_pinned }))
  set_owner(edit @owners, @forms[form], spot, owner_for(index, is_pinned))
  cells = @forms[form].cells(spot.stamp)
  if is_pinned { @loose.remove_stamp(cells, spot.at) } else { @loose.add_stamp(cells, spot.at) }
}

// Adds an item's cells to a mask of the caller's, as if it had been lifted. The board is unchanged.
pub fn Board.add_cells_to(self, edit room: Mask, index: Size) {
  claim room.size() == (old room).size() and index < @entries.size
  claim every cell: Int {
    room.holds(cell)
      == ((old room).holds(cell)
        or covers(@entries[index].item.shape, @entries[index].place, @width, cell))
  }

  Placed { form, spot, .. } = @placed[index]
  proof @stamp_is_on(index)
  room.add_stamp(@forms[form].cells(spot.stamp), spot.at)
}

// Takes them out of that mask again.
pub fn Board.remove_cells_from(self, edit room: Mask, index: Size) {
  Placed { form, spot, .. } = @placed[index]
  room.remove_stamp(@forms[form].cells(spot.stamp), spot.at)
}

// Returns, for each of 64 cells of a narrow bag, how many columns there are from it to the right
// edge. A stamp that's any wider would wrap around from there.
pub inline fn Board.columns_left(self, first: Size) -> [u8] {
  @columns[u32(first) % u32(@width)..][..64]
}

// A shape in one bag's terms. The items that look alike and turn alike share one.

import ../rules { Item }
import ../search/steps { scan_steps, stamp_steps }
import ../shape { Length, Rotation, Shape, first_alike_is_alike }
import ./mask { fill_stamp, has_cell }

// One rotation of a shape, with rows as long as the bag's, so that one shift moves it anywhere.
pub data Stamp {
  rotation: Rotation = :upright,
  width: Length = 1,
  height: Length = 1,
  // How many of the bag's cells there are from its top left corner to its bottom right one.
  span: Size = 1,
  // Its bits are these of the form's words.
  start: Size = 0,
  end: Size = 0,
}

pub const max_small_span = 1024

// A tile is a square of cells, with a byte for each row.
pub const tile_size = 8
pub type Tile = [u8; tile_size]

// The number of one of a small form's cells.
pub type Offset = u16 where it < max_small_span

pub type TileIndex = u8 where it < tile_size

// One cell of each of a small form's stamps. Its column and row are only there if the form has
// tiles.
pub data Cell {
  offsets: [Offset; 4] = [0; 4],
  x: [TileIndex; 4] = [0; 4],
  y: [TileIndex; 4] = [0; 4],
}

// Which of a form's stamps.
pub type StampIndex = Int where 0 <= it < 4

// A form's stamp, and the cell that's under its top left corner.
pub data Spot { stamp: StampIndex, at: Size }

// The outermost columns and rows that an item is in.
pub data Bounds { left: Line, top: Line, right: Line, bottom: Line }

pub type Line = i32 where 0 <= it < 1 << 24

pub type Form {
  pub readonly shape: Shape,
  pub readonly can_rotate: Bool,
  // There's a stamp for each rotation that looks different and isn't larger than the bag.
  slots: [Stamp; 4] = [Stamp {}; 4],
  count: Int where 0 <= it <= 4 = 0,
  words: List<u64> = [],
  // If it's small, this has a row for each cell, with the cell's number in each stamp.
  cell_rows: List<Cell> = [],
  // If it's small, these are its stamps' widths, and 255 for any that it doesn't have.
  pub readonly widths: [u8; 4] = [255; 4],
  // If it fits in a tile, these are its stamps with a byte for each row.
  pub readonly tiles: [Tile; 4] = [[0; tile_size]; 4],
  pub readonly has_tiles: Bool = false,
  pub readonly tallest: Size = 0,
  pub readonly longest_span: Size = 0,
  // What the search is charged for listing its spots, apart from the corners that it finds.
  pub readonly fit_steps: Size = 0,
  // The most that it's charged for trying one spot.
  pub readonly try_steps: Size = 0,
  // If this is true, its cells are all joined by their sides.
  pub readonly is_joined: Bool,
}

// Each stamp has just the cells of one of the item's rotations, and no rotation is missing.
pub spec fn Form.is_for(self, bag_width: Length, bag_height: Length) -> Bool {
  opaque

  @lists_rotations(bag_width, bag_height) and every index in 0..@count {
    stamp = @slots[index]
    stamp.start <= stamp.end <= @words.size
      and is_drawn(@words[stamp.start..stamp.end], @shape, stamp.rotation, bag_width)
      and (not @is_small() or is_listed(@cell_rows, index, @shape, stamp.rotation, bag_width))
  }
}

spec fn Form.lists_rotations(self, bag_width: Length, bag_height: Length) -> Bool {
  (every index in 0..@count { @is_boxed(@slots[index], bag_width, bag_height) })
    and every quarters in 0..@shape.distinct_rotations {
      rotation = Rotation.all[quarters]
      if @may_lie(rotation, bag_width, bag_height) {
        any index in 0..@count { @slots[index].rotation == rotation }
      }
    }
}

pub spec fn Form.may_lie(self, rotation: Rotation, bag_width: Length, bag_height: Length) -> Bool {
  (@can_rotate or rotation == :upright)
    and @shape.turned_width(rotation) <= bag_width
    and @shape.turned_height(rotation) <= bag_height
}

pub spec fn Form.is_boxed(self, stamp: Stamp, bag_width: Length, bag_height: Length) -> Bool {
  @may_lie(stamp.rotation, bag_width, bag_height)
    and stamp.width == @shape.turned_width(stamp.rotation)
    and stamp.height == @shape.turned_height(stamp.rotation)
    and stamp.span == (stamp.height - 1) * bag_width + stamp.width
}

pub spec fn is_drawn(words: [u64], shape: Shape, rotation: Rotation, bag_width: Length) -> Bool {
  every cell: Int {
    has_cell(words, cell) == shape.stamps(rotation, bag_width, cell)
  }
}

pub spec fn is_listed(
  rows: [Cell],
  index: StampIndex,
  shape: Shape,
  rotation: Rotation,
  bag_width: Length,
) -> Bool {
  every cell: Int {
    shape.stamps(rotation, bag_width, cell) == any row in rows { row.offsets[index] == cell }
  }
}

pub fn Form.new(item: Item, bag_width: Length, bag_height: Length) -> Form {
  claim result.suits(item) and result.is_for(bag_width, bag_height)

  var form = measured(item, bag_width, bag_height)
  var words = List.filled(form.stamps().last()?.end else 0, u64(0))
  is_small = form.is_small()
  var cell_rows = List.filled(if is_small { item.shape.area } else { 0 }, Cell {})
  for index in 0..form.count {
    invariant every done in 0..index {
      stamp = form.slots[done]
      is_drawn(words[stamp.start..stamp.end], item.shape, stamp.rotation, bag_width)
        and (not is_small or is_listed(cell_rows, done, item.shape, stamp.rotation, bag_width))
    }

    invariant index == form.count
      or every i in form.slots[index].start..words.size { words[i] == 0 }

    Stamp { rotation, start, end, .. } = form.slots[index]
    draw(edit words[start..end], item.shape, rotation, bag_width)

    if is_small {
      form.widths[index] = u8(form.slots[index].width)
      list_cells(edit cell_rows, index, item.shape, rotation, bag_width)
    }
  }

  form.has_tiles =
    is_small and form.count > 0 and max(item.shape.width, item.shape.height) <= tile_size
  if form.has_tiles {
    form.tiles = tiles_of(item.shape, form.stamps(), edit cell_rows)
  }

  form.words = words
  form.cell_rows = cell_rows
  form
}

// Returns a form whose stamps have their sizes, but no cells yet.
inline fn measured(item: Item, bag_width: Length, bag_height: Length) -> Form {
  claim result.suits(item) and result.lists_rotations(bag_width, bag_height)
  claim are_in_order(result.slots, result.count)

  shape = item.shape
  var form = Form { shape, can_rotate: item.can_rotate, is_joined: shape.is_surely_joined() }
  var word_count = 0
  for quarters in 0..if item.can_rotate { shape.distinct_rotations } else { 1 } {
    invariant every index in 0..form.count {
      form.slots[index].end <= word_count
        and form.is_boxed(form.slots[index], bag_width, bag_height)
    }

    rotation = Rotation.all[quarters]
    (width, height) = (shape.turned_width(rotation), shape.turned_height(rotation))
    if width > bag_width or height > bag_height { continue }

    span = (height - 1) * bag_width + width
    end = word_count + span.ceil_div(64)
    form.slots[form.count] = Stamp { rotation, width, height, span, start: word_count, end }
    form.count += 1
    form.fit_steps += scan_steps(end - word_count, shape.area, bag_width * bag_height - span)
    form.try_steps = max(form.try_steps, stamp_steps(end - word_count))
    form.longest_span = max(form.longest_span, span)
    form.tallest = max(form.tallest, height)
    word_count = end
  }

  form
}

spec fn are_in_order(slots: [Stamp; 4], count: Int) -> Bool {
  0 <= count <= 4 and every i in 0..count {
    slots[i].start <= slots[i].end and every j in 0..i { slots[j].end <= slots[i].start }
  }
}

fn draw(edit words: [u64], shape: Shape, rotation: Rotation, bag_width: Length) {
  proved require shape.turned_width(rotation) <= bag_width and every word in words { word == 0 }
  claim is_drawn(words, shape, rotation, bag_width)

  for cell in shape.cells(rotation, bag_width) {
    invariant every n: Int {
      if _rest.is_left(n) { shape.stamps(rotation, bag_width, n) }
    }

    invariant every n: Int {
      has_cell(words, n) == (shape.stamps(rotation, bag_width, n) and not _rest.is_left(n))
    }

    words[cell / 64] |= u64(1) << (cell % 64)
  }
}

fn list_cells(
  edit rows: [Cell],
  index: StampIndex,
  shape: Shape,
  rotation: Rotation,
  bag_width: Length,
) {
  proved require shape.turned_width(rotation) <= bag_width and rows.size == shape.area
  claim is_listed(rows, index, shape, rotation, bag_width)
  claim every row in 0..rows.size {
    every other in 0..4 {
      other == index or rows[row].offsets[other] == (old rows)[row].offsets[other]
    }
  }

  var count = 0
  for cell in shape.cells(rotation, bag_width) {
    invariant 0 <= count <= rows.size and count + _rest.left() == rows.size
    invariant every n: Int {
      if _rest.is_left(n) { shape.stamps(rotation, bag_width, n) }
    }

    invariant every row in 0..count { shape.stamps(rotation, bag_width, rows[row].offsets[index]) }
    invariant every n: Int {
      if shape.stamps(rotation, bag_width, n) {
        _rest.is_left(n) or any row in 0..count { rows[row].offsets[index] == n }
      }
    }

    rows[count].offsets[index] = u16(cell)
    count += 1
  }
}

// Also fills in each cell's column and row.
fn tiles_of(shape: Shape, stamps: [Stamp], edit rows: [Cell]) -> [Tile; 4] {
  proved require max(shape.width, shape.height) <= tile_size
  claim every row in 0..rows.size { rows[row].offsets == (old rows)[row].offsets }

  var tiles = [[u8(0); tile_size]; 4]
  for index, stamp in stamps {
    var tile: u64 = 0, row = 0
    for cell in shape.cells(stamp.rotation, tile_size) {
      tile |= u64(1) << cell
      (rows[row].x[index], rows[row].y[index]) = (u8(cell % 8), u8(cell / 8))
      row += 1
    }

    tiles[index] = tile.le_bytes()
  }

  tiles
}

// Most items are small, and a small form's cells are listed, for scans that take them one by one.
pub fn Form.is_small(self) -> Bool {
  @shape.area <= 64 and max(@shape.width, @shape.height) <= 64 and @longest_span <= max_small_span
}

pub fn Form.cell_table(self) -> [Cell] { @cell_rows }

pub fn Form.suits(self, item: Item) -> Bool {
  @can_rotate == item.can_rotate and @shape == item.shape
}

// Whether it has the same stamps as another, so that their items could trade spots.
pub fn Form.is_like(self, other: Form) -> Bool {
  claim if result {
    @stamps() == other.stamps()
      and every stamp in 0..@stamps().size { @words_of(stamp) == other.words_of(stamp) }
  }

  @stamps() == other.stamps() and @words == other.words
}

pub fn Form.stamps(self) -> [Stamp] { @slots[..@count] }

// This is `cells`, for proofs.
pub spec fn Form.words_of(self, stamp: StampIndex) -> [u64] {
  Stamp { start, end, .. } = @slots[stamp]
  if start <= end <= @words.size { @words[start..end] } else { [] }
}

pub fn Form.cells(self, stamp: Size) -> [u64] { @words[@slots[stamp].start..@slots[stamp].end] }

// Sets each cell of a grid that one of its stamps has.
pub inline fn Form.fill(self, edit grid: [u32], stamp: StampIndex, value: u32) {
  proved require @is_stamp(stamp)
  claim every cell in 0..grid.size {
    grid[cell] == if has_cell(@words_of(stamp), cell) { value } else { (old grid)[cell] }
  }

  if not @is_small() { return fill_stamp(edit grid, @cells(stamp), value) }
  for done, cell in @cell_rows {
    invariant every n in 0..grid.size {
      grid[n]
        == if any row in 0..done { @cell_rows[row].offsets[stamp] == n } {
          value
        } else {
          (old grid)[n]
        }
    }

    grid[cell.offsets[stamp]] = value
  }
}

pub spec fn Form.is_stamp(self, stamp: StampIndex) -> Bool {
  opaque

  stamp < @count
    and @slots[stamp].start <= @slots[stamp].end <= @words.size
    and (not @is_small() or every cell: Int {
      has_cell(@words_of(stamp), cell) == any row in @cell_rows { row.offsets[stamp] == cell }
    })
}

pub proof fn Form.has_stamp(self, stamp: StampIndex, bag_width: Length, bag_height: Length) {
  require @is_for(bag_width, bag_height) and stamp < @stamps().size
  claim @is_stamp(stamp) and @is_boxed(@stamps()[stamp], bag_width, bag_height)
  claim is_drawn(@words_of(stamp), @shape, @stamps()[stamp].rotation, bag_width)
}

pub proof fn Form.has_rotation(self, rotation: Rotation, bag_width: Length, bag_height: Length) {
  require @is_for(bag_width, bag_height) and @may_lie(rotation, bag_width, bag_height)
  claim any stamp in @stamps() { @shape.looks_alike(rotation, stamp.rotation) }

  first_alike_is_alike(@shape, rotation)
}

// The rotation has to fit in the bag.
pub fn Form.stamp_for(self, rotation: Rotation) -> Size {
  claim result < @stamps().size and @shape.looks_alike(rotation, @stamps()[result].rotation)

  proof first_alike_is_alike(@shape, rotation)
  first_alike = @shape.first_alike(rotation)
  @stamps().find_where(stamp => stamp.rotation == first_alike)
    else panic("a rotation that fits in the bag has a stamp")
}

pub fn Form.could_touch_both(self, a: Bounds, b: Bounds) -> Bool {
  across = max(a.left - b.right, b.left - a.right)
  down = max(a.top - b.bottom, b.top - a.bottom)
  @stamps().any(stamp => across < stamp.width and down < stamp.height)
}

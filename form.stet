// A shape in one bag's terms. The items that look alike and turn alike share one.

import ./rules { Item }
import ./shape { Length, Rotation, Shape }
import ./steps { scan_steps, stamp_steps }

// One rotation of a shape, with rows as long as the bag's, so that one shift moves it anywhere.
pub data Stamp {
  rotation: Rotation = :upright,
  width: Length = 1,
  height: Length = 1,
  // How many of the bag's cells there are from its top left corner to its bottom right one.
  span: Size = 1,
  // Its bits are these of the form's words.
  start: Size = 0,
  end: Size = 0,
}

pub const max_small_span = 1024

// A tile is a square of cells, with a byte for each row.
pub const tile_size = 8
pub type Tile = [u8; tile_size]

// The number of one of a small form's cells.
pub type Offset = u16 where it < max_small_span

pub type TileIndex = u8 where it < tile_size

// One cell of each of a small form's stamps. Its column and row are only there if the form has
// tiles.
pub data Cell {
  offsets: [Offset; 4] = [0; 4],
  x: [TileIndex; 4] = [0; 4],
  y: [TileIndex; 4] = [0; 4],
}

// Which of a form's stamps.
pub type Turn = Int where 0 <= it < 4

// A form's stamp, and the cell that's under its top left corner.
pub data Spot { stamp: Turn, at: Size }

// The outermost columns and rows that an item is in.
pub data Bounds { left: Line, top: Line, right: Line, bottom: Line }

pub type Line = i32 where 0 <= it < 1 << 24

pub type Form {
  pub readonly shape: Shape,
  can_rotate: Bool,
  // There's a stamp for each rotation that looks different and isn't larger than the bag.
  slots: [Stamp; 4] = [Stamp {}; 4],
  count: Int where 0 <= it <= 4 = 0,
  words: List<u64> = [],
  // If it's small, this has a row for each cell, with the cell's number in each stamp.
  cell_rows: List<Cell> = [],
  // If it's small, these are its stamps' widths, and 255 for any that it doesn't have.
  pub readonly widths: [u8; 4] = [255; 4],
  // If it fits in a tile, these are its stamps with a byte for each row.
  pub readonly tiles: [Tile; 4] = [[0; tile_size]; 4],
  pub readonly has_tiles: Bool = false,
  pub readonly tallest: Size = 0,
  pub readonly longest_span: Size = 0,
  // What the search is charged for listing its spots, apart from the corners that it finds.
  pub readonly fit_steps: Size = 0,
  // The most that it's charged for trying one spot.
  pub readonly try_steps: Size = 0,
  // If this is true, its cells are all joined by their sides.
  pub readonly is_joined: Bool,
}

pub fn Form.new(item: Item, bag_width: Length, bag_height: Length) -> Form {
  shape = item.shape
  var form = Form { shape, can_rotate: item.can_rotate, is_joined: shape.is_surely_joined() }
  var word_count = 0
  for rotation in Rotation.all[..if item.can_rotate { shape.distinct_rotations } else { 1 }] {
    (width, height) = (shape.turned_width(rotation), shape.turned_height(rotation))
    if width > bag_width or height > bag_height { continue }

    span = (height - 1) * bag_width + width
    end = word_count + span.ceil_div(64)
    form.slots[form.count] = Stamp { rotation, width, height, span, start: word_count, end }
    form.count += 1
    form.fit_steps += scan_steps(end - word_count, shape.area, bag_width * bag_height - span)
    form.try_steps = max(form.try_steps, stamp_steps(end - word_count))
    form.longest_span = max(form.longest_span, span)
    form.tallest = max(form.tallest, height)
    word_count = end
  }

  var words = List.filled(word_count, u64(0))
  is_small = form.is_small()
  var cell_rows = List.filled(if is_small { shape.area } else { 0 }, Cell {})
  for index in 0..form.count {
    stamp = form.slots[index]
    if is_small { form.widths[index] = u8(stamp.width) }
    var row = 0
    shape.each_cell(stamp.rotation, bag_width, cell => {
      words[stamp.start + cell / 64] |= u64(1) << (cell % 64)
      if is_small { cell_rows[row].offsets[index] = u16(cell) }
      row += 1
    })
  }

  form.has_tiles = is_small and form.count > 0 and max(shape.width, shape.height) <= tile_size
  if form.has_tiles {
    for index in 0..form.count {
      var tile: u64 = 0, row = 0
      shape.each_cell(form.slots[index].rotation, tile_size, cell => {
        tile |= u64(1) << cell
        (cell_rows[row].x[index], cell_rows[row].y[index]) = (u8(cell % 8), u8(cell / 8))
        row += 1
      })

      form.tiles[index] = tile.le_bytes()
    }
  }

  form.words = words
  form.cell_rows = cell_rows
  form
}

// Most items are small, and a small form's cells are listed, for scans that take them one by one.
pub fn Form.is_small(self) -> Bool {
  @shape.area <= 64 and max(@shape.width, @shape.height) <= 64 and @longest_span <= max_small_span
}

pub fn Form.cell_table(self) -> [Cell] { @cell_rows }

pub fn Form.suits(self, item: Item) -> Bool {
  @can_rotate == item.can_rotate and @shape == item.shape
}

pub fn Form.stamps(self) -> [Stamp] { @slots[..@count] }

pub fn Form.cells(self, stamp: Size) -> [u64] { @words[@slots[stamp].start..@slots[stamp].end] }

// The rotation has to fit in the bag.
pub fn Form.stamp_for(self, rotation: Rotation) -> Size {
  first_alike = @shape.first_alike(rotation)
  @stamps().find_where(stamp => stamp.rotation == first_alike)
    else panic("a rotation that fits in the bag has a stamp")
}

pub fn Form.could_touch_both(self, a: Bounds, b: Bounds) -> Bool {
  across = max(a.left - b.right, b.left - a.right)
  down = max(a.top - b.bottom, b.top - a.bottom)
  @stamps().any(stamp => across < stamp.width and down < stamp.height)
}

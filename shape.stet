// The shapes of items, pockets and bags, and how they look when they're turned.

import ./mask { Mask }

// How far a shape is turned clockwise.
pub table Rotation | is_sideways: Bool {
  upright          | false
  right            | true
  upside_down      | false
  left             | true
}

// A width or a height. The limit only keeps the number of a cell from overflowing, and is far more
// than a square bag could have in memory.
pub type Length = Int where 1 <= it <= 1 << 24

// Any set of cells, which may have holes or be in several parts. Its width and height are those of
// the smallest box around them.
pub type Shape {
  pub readonly width: Length,
  pub readonly height: Length,
  pub readonly area: Size,
  // This is 1, 2 or 4. After that many quarter turns, the shape looks the same again.
  pub readonly distinct_rotations: Size,
  // Cell (x, y) is bit y * width + x. If the box has at most 64 cells, they're all in `word`, so an
  // item is made and copied without allocating. Otherwise they're all in `large`.
  word: u64 = 0,
  large: Box<Mask>? = none,
}

Shape is Equal

// Lines and columns count from 1.
pub type PictureError = no_cells | too_large | unknown_mark(Position)
pub data Position { line: Int, column: Int }

PictureError is Shown {
  fn text(self) -> Text {
    match self {
      :no_cells => "the picture has no # in it"
      :too_large => "the picture is over 2^24 cells wide or high"
      :unknown_mark(at) => "line {at.line}, column {at.column} isn't a #, a dot or a space"
    }
  }
}

pub fn Shape.rectangle(width: Length, height: Length) -> Shape {
  area = width * height
  var shape = Shape { width, height, area, distinct_rotations: if width == height { 1 } else { 2 } }
  if area <= 64 {
    shape.word = u64.max_value() >> (64 - area)
  } else {
    var cells = Mask.new(area)
    cells.add_first(area)
    shape.large = Box.of(cells)
  }

  shape
}

// Reads a picture with a line for each row, where # is a cell, and a dot or a space is a gap. Blank
// margins are dropped.
pub fn Shape.parse(picture: Str) -> Shape fails PictureError {
  marks = picture.trim_prefix("\u{feff}")  // A file may begin with a byte order mark.
  var left = Int(picture.size), right = 0, top = Int(picture.size), bottom = 0, area = 0
  each_mark(marks, (x, y) => {
    (left, right, top, bottom) = (min(left, x), max(right, x + 1), min(top, y), y + 1)
    area += 1
  })

  if area == 0 { fail :no_cells }
  width = Length.of(right - left) else fail :too_large
  height = Length.of(bottom - top) else fail :too_large
  var shape = Shape { width, height, area, distinct_rotations: 4 }
  if width * height <= 64 {
    each_mark(marks, (x, y) => { shape.word |= u64(1) << ((y - top) * width + x - left) })
  } else {
    var cells = Mask.new(width * height)
    each_mark(marks, (x, y) => cells.add((y - top) * width + x - left))
    shape.large = Box.of(cells)
  }

  if shape.looks_the_same(:upside_down) {
    shape.distinct_rotations = if shape.looks_the_same(:right) { 1 } else { 2 }
  }

  shape
}

// Visits the column and the row of each #, counting from 0. A line ends with LF or CR LF.
inline fn each_mark(picture: Str, visit: fn(Int, Int)) fails PictureError {
  var line_start = 0, y = 0
  for at, mark in picture.bytes {
    if mark == '#' {
      visit(at - line_start, y)
    } else if mark == '\n' {
      (line_start, y) = (at + 1, y + 1)
    } else if mark is not '.' | ' ' and not (mark == '\r' and picture.get(at + 1) == '\n') {
      fail :unknown_mark(Position { line: y + 1, column: at - line_start + 1 })
    }
  }
}

fn Shape.looks_the_same(self, rotation: Rotation) -> Bool {
  if @turned_width(rotation) != @width { return false }
  if @large is none and rotation == :upside_down {
    return @word.reverse_bits() >> (64 - @width * @height) == @word
  }

  var is_same = true
  @each_cell(rotation, @width, cell => { is_same = is_same and @has_cell(cell) })
  is_same
}

// For each width, the cells of a small shape that start a row.
const row_starts = List.filled_by(65, width => first_column(max(width, 1)))

fn first_column(width: Int) -> u64 {
  var cells: u64 = 0
  for cell in 0..64 by width { cells |= u64(1) << cell }
  cells
}

// Returns true only if its cells are all joined by their sides. That isn't worked out for a shape
// that's large and has gaps.
internal fn Shape.is_surely_joined(self) -> Bool {
  if @area == @width * @height { return true }
  if @large is not none or @height == 1 { return false }

  later_columns = ~row_starts[@width]
  var joined = @word & (0 -% @word), before: u64 = 0
  while joined != before {
    before = joined
    sideways = ((joined <<% 1) & later_columns) | ((joined & later_columns) >> 1)
    joined |= (sideways | (joined <<% @width) | (joined >> @width)) & @word
  }

  joined == @word
}

// Equal shapes have the same one, and others seldom do.
internal fn Shape.fingerprint(self) -> u64 {
  (@word +% u64(@area)) *% 0x9e37_79b9_7f4a_7c15 +% u64(2 * @width)
}

fn Shape.has_cell(self, cell: Size) -> Bool {
  if @large is some(cells) { cells.has(cell) } else { ((@word >> cell) & 1) == 1 }
}

// For a cell below 64, `(cell * reciprocals[width]) >> 12` is `cell / width`.
const reciprocals = List.filled_by(65, width => u16(4096.ceil_div(max(width, 1))))

// Visits the number of each cell of the turned shape, in a grid with rows of this length and with
// the shape at its top left corner. The cells come in no particular order.
internal inline fn Shape.each_cell(self, rotation: Rotation, row_size: Length, visit: fn(Int)) {
  (origin, across, down): (Int, Int, Int) = match rotation {
    :upright => (0, 1, row_size)
    :right => (@height - 1, row_size, -1)
    :upside_down => ((@height - 1) * row_size + @width - 1, -1, -row_size)
    :left => ((@width - 1) * row_size, -row_size, 1)
  }

  next_row = down - @width * across
  if @large is some(cells) {
    var row_origin = origin, row_end: Int = @width
    cells.each_cell(cell => {
      while cell >= row_end {
        (row_origin, row_end) = (row_origin + next_row, row_end + @width)
      }

      visit(row_origin + cell * across)
    })

    return
  }

  reciprocal = Int(reciprocals[@width])
  var rest = @word
  while rest != 0 {
    cell = rest.trailing_zeros()
    visit(origin + cell * across + ((cell * reciprocal) >> 12) * next_row)
    rest &= rest - 1
  }
}

pub fn Shape.turned_width(self, rotation: Rotation) -> Length {
  if rotation.is_sideways { @height } else { @width }
}

pub fn Shape.turned_height(self, rotation: Rotation) -> Length {
  if rotation.is_sideways { @width } else { @height }
}

// Whether the turned shape has a cell x to the right of its box's top left corner, and y below it.
pub fn Shape.has(self, x: Int, y: Int, rotation: Rotation = :upright) -> Bool {
  if not (0 <= x < @turned_width(rotation) and 0 <= y < @turned_height(rotation)) { return false }
  (column, row) = match rotation {
    :upright => (x, y)
    :right => (y, @height - 1 - x)
    :upside_down => (@width - 1 - x, @height - 1 - y)
    :left => (@width - 1 - y, x)
  }

  @has_cell(row * @width + column)
}

// Draws the turned shape in the form that `parse` reads.
pub fn Shape.picture(self, rotation: Rotation = :upright) -> Text {
  var picture = ""
  for y in 0..@turned_height(rotation) {
    if y > 0 { picture.push('\n') }
    for x in 0..@turned_width(rotation) {
      picture.push(if @has(x, y, rotation) { '#' } else { '.' })
    }
  }

  picture
}

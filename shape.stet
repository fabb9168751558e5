// The shapes of items, pockets and bags, and how they look when they're turned.

import ./board/mask { Cells, Mask, cells_in_word, counts_word }
import ./proofs/tally { counts_no_more }

part proofs/shape

// How far a shape is turned clockwise.
pub table Rotation | is_sideways: Bool {
  upright          | false
  right            | true
  upside_down      | false
  left             | true
}

// A width or a height. The limit only keeps the number of a cell from overflowing, and is far more
// than a square bag could have in memory.
pub type Length = Int where 1 <= it <= 1 << 24

// Any set of cells, which may have holes or be in several parts. Its width and height are those of
// the smallest box around them.
pub type Shape {
  pub readonly width: Length,
  pub readonly height: Length,
  pub readonly area: Size,
  // This is 1, 2 or 4. After that many quarter turns, the shape looks the same again.
  pub readonly distinct_rotations: Size,
  // Cell (x, y) is bit y * width + x. If the box has at most 64 cells, they're all in `word`, so an
  // item is made and copied without allocating. Otherwise they're all in `large`.
  word: u64 = 0,
  large: Box<Mask>? = none,
}
  claim (@large is none) == (@width * @height <= 64)
  claim every cell: Int {
    if @has_number(cell) { cell < @width * @height }
  }
  claim @area == range_list(0, @width * @height).count(cell => @has_number(cell))
  claim @distinct_rotations is 1 | 2 | 4
  claim @distinct_rotations == 4 or @lands_on_itself(:upside_down)
  claim @distinct_rotations > 1 or @lands_on_itself(:right)

spec fn Shape.has_number(self, cell: Int) -> Bool {
  if @large is some(cells) { cells.holds(cell) } else { has_bit(@word, cell) }
}

// Which of the upright shape's cells a turn brings to a column and a row.
spec fn Shape.number_at(self, x: Int, y: Int, rotation: Rotation) -> Int {
  match rotation {
    :upright => y * @width + x
    :right => (@height - 1 - x) * @width + y
    :upside_down => (@height - 1 - y) * @width + (@width - 1 - x)
    :left => x * @width + (@width - 1 - y)
  }
}

// This is `has`, for proofs.
pub spec fn Shape.holds(self, x: Int, y: Int, rotation: Rotation) -> Bool {
  opaque

  0 <= x < (if rotation.is_sideways { @height } else { @width })
    and 0 <= y < (if rotation.is_sideways { @width } else { @height })
    and @has_number(@number_at(x, y, rotation))
}

// The same, for a cell that's numbered in a grid with rows of this length.
pub spec fn Shape.stamps(self, rotation: Rotation, row_size: Length, cell: Int) -> Bool {
  cell >= 0 and @holds(cell % row_size, cell / row_size, rotation)
}

pub spec fn Shape.looks_alike(self, a: Rotation, b: Rotation) -> Bool {
  @turned_width(a) == @turned_width(b)
    and @turned_height(a) == @turned_height(b)
    and every x: Int, y: Int { @holds(x, y, a) == @holds(x, y, b) }
}

spec fn Shape.lands_on_itself(self, rotation: Rotation) -> Bool {
  (not rotation.is_sideways or @width == @height) and every x: Int, y: Int {
    if @holds(x, y, rotation) { @holds(x, y, :upright) }
  }
}

Shape is Equal

// Lines and columns count from 1.
pub type PictureError = no_cells | too_large | unknown_mark(Position)
pub data Position { line: Int, column: Int }

PictureError is Shown {
  fn text(self) -> Text {
    match self {
      :no_cells => "the picture has no # in it"
      :too_large => "the picture is over 2^24 cells wide or high"
      :unknown_mark(at) => "line {at.line}, column {at.column} isn't a #, a dot or a space"
    }
  }
}

pub fn Shape.rectangle(width: Length, height: Length) -> Shape {
  claim result.width == width and result.height == height
  claim every x: Int, y: Int {
    result.holds(x, y, :upright) == (0 <= x < width and 0 <= y < height)
  }

  area = width * height
  var shape = Shape { width, height, area, distinct_rotations: if width == height { 1 } else { 2 } }
  if area <= 64 {
    shape.word = u64.max_value() >> (64 - area)
  } else {
    var cells = Mask.new(area)
    cells.add_first(area)
    shape.large = Box.of(cells)
  }

  shape
}

// Reads a picture with a line for each row, where # is a cell, and a dot or a space is a gap. Blank
// margins are dropped.
pub fn Shape.parse(picture: Str) -> Shape fails PictureError {
  marks = picture.trim_prefix("\u{feff}")  // A file may begin with a byte order mark.
  var left = Int(picture.size), right = 0, top = Int(picture.size), bottom = 0
  each_mark(marks, (x, y) => {
    (left, right, top, bottom) = (min(left, x), max(right, x + 1), min(top, y), y + 1)
  })

  if bottom == 0 { fail :no_cells }
  width = Length.of(right - left) else fail :too_large
  height = Length.of(bottom - top) else fail :too_large
  var shape = Shape { width, height, area: 0, distinct_rotations: 4 }
  if width * height <= 64 {
    var word: u64 = 0
    each_mark(marks, (x, y) => {
      invariant every k: Int {
        if has_bit(word, k) { k < width * height }
      }

      word |= u64(1) << number_in_box(x - left, y - top, width, height)
    })

    proof counts_word(word, 0, 64, cell => has_bit(word, cell))
    proof counts_no_more(width * height, 64, cell => has_bit(word, cell))
    (shape.area, shape.word) = (word.count_ones(), word)
  } else {
    var cells = Mask.new(width * height)
    each_mark(marks, (x, y) => {
      invariant cells.size() >= width * height
      invariant every k: Int {
        if cells.holds(k) { k < width * height }
      }

      cells.add(number_in_box(x - left, y - top, width, height))
    })

    proof counts_no_more(width * height, cells.size(), cell => cells.holds(cell))
    shape.area = cells.count()
    shape.large = Box.of(cells)
  }

  if shape.looks_the_same(:upside_down) {
    spec before = shape
    shape.distinct_rotations = if shape.looks_the_same(:right) { 1 } else { 2 }
    prove every x: Int, y: Int, rotation: Rotation {
      shape.holds(x, y, rotation) == before.holds(x, y, rotation)
    } by {
      unfold shape.holds(x, y, rotation)
      unfold before.holds(x, y, rotation)
    }
  }

  shape
}

inline fn number_in_box(x: Int, y: Int, width: Length, height: Length) -> Size {
  require 0 <= x < width and 0 <= y < height
  claim result < width * height

  y * width + x
}

// Visits the column and the row of each #, counting from 0. A line ends with LF or CR LF.
inline fn each_mark(picture: Str, visit: fn(Int, Int)) fails PictureError {
  var line_start = 0, y = 0
  for at, mark in picture.bytes {
    if mark == '#' {
      visit(at - line_start, y)
    } else if mark == '\n' {
      (line_start, y) = (at + 1, y + 1)
    } else if mark is not '.' | ' ' and not (mark == '\r' and picture.get(at + 1) == '\n') {
      fail :unknown_mark(Position { line: y + 1, column: at - line_start + 1 })
    }
  }
}

fn Shape.looks_the_same(self, rotation: Rotation) -> Bool {
  claim if result { @lands_on_itself(rotation) }

  if @turned_width(rotation) != @width { return false }
  if @large is none and rotation == :upside_down {
    proof reversed_is_upside_down(self)
    return @word.reverse_bits() >> (64 - @width * @height) == @word
  }

  for cell in @cells(rotation, @width) {
    invariant every n: Int {
      if @stamps(rotation, @width, n) { _rest.is_left(n) or @has_number(n) }
    }

    if not @has_cell(cell) { return false }
  }

  prove every x: Int, y: Int {
    if @holds(x, y, rotation) { @holds(x, y, :upright) }
  } by {
    numbering(x, y, @width)
    prove @stamps(rotation, @width, y * @width + x)
  }

  true
}

// For each width, the cells of a small shape that start a row.
const row_starts = List.filled_by(65, width => first_column(max(width, 1)))

fn first_column(width: Int) -> u64 {
  var cells: u64 = 0
  for cell in 0..64 by width { cells |= u64(1) << cell }
  cells
}

// Returns true only if its cells are all joined by their sides. That isn't worked out for a shape
// that's large and has gaps.
internal fn Shape.is_surely_joined(self) -> Bool {
  if @area == @width * @height { return true }
  if @large is not none or @height == 1 { return false }

  later_columns = ~row_starts[@width]
  var joined = @word & (0 -% @word), before: u64 = 0
  while joined != before {
    before = joined
    sideways = ((joined <<% 1) & later_columns) | ((joined & later_columns) >> 1)
    joined |= (sideways | (joined <<% @width) | (joined >> @width)) & @word
  }

  joined == @word
}

// Equal shapes have the same one, and others seldom do.
internal fn Shape.fingerprint(self) -> u64 {
  (@word +% u64(@area)) *% 0x9e37_79b9_7f4a_7c15 +% u64(2 * @width)
}

fn Shape.has_cell(self, cell: Size) -> Bool {
  claim result == @has_number(cell)

  if @large is some(cells) { cells.has(cell) } else { ((@word >> cell) & 1) == 1 }
}

// For a cell below 64, `(cell * reciprocals[width]) >> 12` is `cell / width`.
const reciprocals = List.filled_by(65, width => u16(4096.ceil_div(max(width, 1))))

// Goes through the numbers of a turned shape's cells, in no particular order.
internal type TurnedCells {
  shape: read Shape,
  rotation: Rotation,
  row_size: Length,
  upright: Cells,
  stride: Stride,
  is_one_word: Bool,
  // If it's one word, this finds a cell's row. Otherwise the rows are counted off.
  reciprocal: u16,
  row: ProofOnly<Int> = proof_only(0),
  row_origin: Int,
  row_end: Int,
}
  claim @shape.turned_width(@rotation) <= @row_size
  claim @stride == stride_of(@shape.width, @shape.height, @rotation, @row_size)
  claim @is_one_word == (@shape.large is none)
    and (not @is_one_word or @reciprocal == reciprocals[@shape.width])
  claim 0 <= @row < @shape.height and @row_end == (@row + 1) * @shape.width
  claim @row_origin == @stride.origin + @row * @stride.next_row
  claim every cell: Int {
    if @upright.is_left(cell) { @shape.has_number(cell) and cell >= @row_end - @shape.width }
  }

// Where the upright shape's first cell lands, how far on each next one does, and how much further
// at the start of a row.
data Stride { origin: Int, across: Int, next_row: Int }

inline fn stride_of(width: Length, height: Length, rotation: Rotation, row_size: Length) -> Stride {
  (origin, across, down): (Int, Int, Int) = match rotation {
    :upright => (0, 1, row_size)
    :right => (height - 1, row_size, -1)
    :upside_down => ((height - 1) * row_size + width - 1, -1, -row_size)
    :left => ((width - 1) * row_size, -row_size, 1)
  }

  Stride { origin, across, next_row: down - width * across }
}

// The cells are numbered in a grid with rows of this length, with the shape at its top left corner.
internal inline fn Shape.cells(self, rotation: Rotation, row_size: Length) -> TurnedCells {
  proved require @turned_width(rotation) <= row_size
  claim every cell: Int { result.is_left(cell) == @stamps(rotation, row_size, cell) }
  claim result.left() == @area

  stride = stride_of(@width, @height, rotation, row_size)
  TurnedCells {
    shape: self,
    rotation,
    row_size,
    upright: if @large is some(cells) { cells.cells() } else { cells_in_word(@word) },
    stride,
    is_one_word: @is_one_word(),
    reciprocal: if @large is none { reciprocals[@width] } else { 0 },
    row_origin: stride.origin,
    row_end: @width,
  }
}

pub spec fn TurnedCells.is_left(self, cell: Int) -> Bool {
  opaque

  @shape.stamps(@rotation, @row_size, cell)
    and @upright.is_left(@shape.source(@rotation, @row_size, cell))
}

pub spec fn TurnedCells.left(self) -> Int {
  opaque

  range_list(0, @shape.width * @shape.height).count(cell => @upright.is_left(cell))
}

spec fn Shape.source(self, rotation: Rotation, row_size: Length, cell: Int) -> Int {
  @number_at(cell % row_size, cell / row_size, rotation)
}

pub TurnedCells is Iterator {
  inline fn next(edit self) -> Int? {
    claim if result is some(cell) {
      (old self).is_left(cell) and every each: Int {
        @is_left(each) == ((old self).is_left(each) and each != cell)
      }
    } else {
      every cell: Int { not (old self).is_left(cell) and not @is_left(cell) }
    }

    claim if result is none { (old self).left() == 0 } else { @left() == (old self).left() - 1 }

    spec before = @upright
    cell = try @upright.next()
    proof count_differs_at(
      range_list(0, @shape.width * @shape.height),
      cell,
      each => before.is_left(each),
      each => @upright.is_left(each),
    )
    proof lands(@shape, @rotation, @row_size, cell)
    if @is_one_word {
      proof reciprocal_divides(cell, @shape.width)
      return @stride.origin
        + cell * @stride.across
        + ((cell * @reciprocal) >> 12) * @stride.next_row
    }

    while cell >= @row_end {
      invariant @row_origin == @stride.origin + @row * @stride.next_row

      (@row_origin, @row_end) = (@row_origin + @stride.next_row, @row_end + @shape.width)
      @row = proof_only(@row + 1)
    }

    proof numbering(cell - @row * @shape.width, @row, @shape.width)
    @row_origin + cell * @stride.across
  }
}

internal inline fn Shape.is_one_word(self) -> Bool { @large is none }

// Returns the first rotation that looks like this one.
internal fn Shape.first_alike(self, rotation: Rotation) -> Rotation {
  Rotation.all[Int(rotation) & (@distinct_rotations - 1)]
}

pub fn Shape.turned_width(self, rotation: Rotation) -> Length {
  if rotation.is_sideways { @height } else { @width }
}

pub fn Shape.turned_height(self, rotation: Rotation) -> Length {
  if rotation.is_sideways { @width } else { @height }
}

// Whether the turned shape has a cell x to the right of its box's top left corner, and y below it.
pub fn Shape.has(self, x: Int, y: Int, rotation: Rotation = :upright) -> Bool {
  claim result == @holds(x, y, rotation)

  if not (0 <= x < @turned_width(rotation) and 0 <= y < @turned_height(rotation)) { return false }
  (column, row) = match rotation {
    :upright => (x, y)
    :right => (y, @height - 1 - x)
    :upside_down => (@width - 1 - x, @height - 1 - y)
    :left => (@width - 1 - y, x)
  }

  @has_cell(row * @width + column)
}

// Draws the turned shape in the form that `parse` reads.
pub fn Shape.picture(self, rotation: Rotation = :upright) -> Text {
  var picture = ""
  for y in 0..@turned_height(rotation) {
    if y > 0 { picture.push('\n') }
    for x in 0..@turned_width(rotation) {
      picture.push(if @has(x, y, rotation) { '#' } else { '.' })
    }
  }

  picture
}

// The shapes of items, pockets and bags, and how they look when they're turned.

import ./mask { Mask }

// How far a shape is turned clockwise.
pub table Rotation | is_sideways: Bool {
  upright          | false
  right            | true
  upside_down      | false
  left             | true
}

// A width or a height. The limit only keeps the number of a cell from overflowing, and is far more
// than a square bag could have in memory.
pub type Length = Int where 1 <= it <= 1 << 24

// Any set of cells, which may have holes or be in several parts. Its width and height are those of
// the smallest box around them.
pub type Shape {
  pub readonly width: Length,
  pub readonly height: Length,
  pub readonly area: Size,
  // This is 1, 2 or 4. After that many quarter turns, the shape looks the same again.
  pub readonly distinct_rotations: Size,
  cells: Mask,
}

Shape is Equal

// Lines and columns count from 1.
pub type PictureError = no_cells | too_large | unknown_mark(Position)
pub data Position { line: Int, column: Int }

PictureError is Shown {
  fn text(self) -> Text {
    match self {
      :no_cells => "the picture has no # in it"
      :too_large => "the picture is over 2^24 cells wide or high"
      :unknown_mark(at) => "line {at.line}, column {at.column} isn't a #, a dot or a space"
    }
  }
}

pub fn Shape.rectangle(width: Length, height: Length) -> Shape {
  Shape.drawn_by(width, height, (_, _) => true)
}

// Reads a picture with a line for each row, where # is a cell, and a dot or a space is a gap. Blank
// margins are dropped.
pub fn Shape.parse(picture: Str) -> Shape fails PictureError {
  rows = picture.lines()
  var left = picture.size, right = 0, top = rows.size, bottom = 0
  for y, row in rows {
    for x, mark in row.bytes {
      match mark {
        '#' => (left, right, top, bottom) = (min(left, x), max(right, x + 1), min(top, y), y + 1)
        '.' | ' ' => {}
        else => fail :unknown_mark(Position { line: y + 1, column: x + 1 })
      }
    }
  }

  if bottom == 0 { fail :no_cells }
  width = Length.of(right - left) else fail :too_large
  height = Length.of(bottom - top) else fail :too_large
  Shape.drawn_by(width, height, (x, y) => rows[top + y].get(left + x) == '#')
}

fn Shape.drawn_by(width: Length, height: Length, is_cell: fn(Int, Int) -> Bool) -> Shape {
  var cells = Mask.new(width * height)
  for y in 0..height {
    for x in 0..width {
      if is_cell(x, y) { cells.add(y * width + x) }
    }
  }

  var shape = Shape { width, height, area: cells.count(), distinct_rotations: 4, cells }
  if shape.looks_the_same(:upside_down) {
    shape.distinct_rotations = if shape.looks_the_same(:right) { 1 } else { 2 }
  }

  shape
}

fn Shape.looks_the_same(self, rotation: Rotation) -> Bool {
  if @turned_width(rotation) != @width { return false }
  for y in 0..@height {
    for x in 0..@width {
      if @has(x, y, rotation) != @has(x, y) { return false }
    }
  }

  true
}

pub fn Shape.turned_width(self, rotation: Rotation) -> Length {
  if rotation.is_sideways { @height } else { @width }
}

pub fn Shape.turned_height(self, rotation: Rotation) -> Length {
  if rotation.is_sideways { @width } else { @height }
}

// Whether the turned shape has a cell x to the right of its box's top left corner, and y below it.
pub fn Shape.has(self, x: Int, y: Int, rotation: Rotation = :upright) -> Bool {
  if not (0 <= x < @turned_width(rotation) and 0 <= y < @turned_height(rotation)) { return false }
  (column, row) = match rotation {
    :upright => (x, y)
    :right => (y, @height - 1 - x)
    :upside_down => (@width - 1 - x, @height - 1 - y)
    :left => (@width - 1 - y, x)
  }

  @cells.has(row * @width + column)
}

// Draws the turned shape in the form that `parse` reads.
pub fn Shape.picture(self, rotation: Rotation = :upright) -> Text {
  var picture = ""
  for y in 0..@turned_height(rotation) {
    if y > 0 { picture.push('\n') }
    for x in 0..@turned_width(rotation) {
      picture.push(if @has(x, y, rotation) { '#' } else { '.' })
    }
  }

  picture
}

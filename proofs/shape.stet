// Why turning a shape and numbering its cells lose none of them.

part of shape

// A cell's number gives back its column and its row.
pub proof fn numbering(x: Int, y: Int, width: Int) {
  require 0 <= x < width and 0 <= y
  claim y * width + x >= 0 and (y * width + x) % width == x and (y * width + x) / width == y
}

proof fn reciprocal_divides(cell: Int, width: Int) {
  require 0 <= cell < 64 and 1 <= width <= 64
  claim reciprocals[width] > 0 and (cell * reciprocals[width]) >> 12 == cell / width
}

// The stride takes each cell to the one number that it's the source of.
proof fn lands(shape: Shape, rotation: Rotation, row_size: Length, cell: Int) {
  require shape.has_number(cell) and shape.turned_width(rotation) <= row_size

  spec stride = stride_of(shape.width, shape.height, rotation, row_size)
  spec number = stride.origin + cell * stride.across + (cell / shape.width) * stride.next_row
  claim shape.stamps(rotation, row_size, number)
    and shape.source(rotation, row_size, number) == cell
  claim every other: Int {
    if shape.stamps(rotation, row_size, other) and shape.source(rotation, row_size, other) == cell {
      other == number
    }
  }

  (column, row) = (cell % shape.width, cell / shape.width)
  prove 0 <= row < shape.height
  (x, y) = turned(shape, column, row, rotation)
  prove number == y * row_size + x
  prove shape.number_at(x, y, rotation) == cell
  prove every other: Int {
    if shape.stamps(rotation, row_size, other) and shape.source(rotation, row_size, other) == cell {
      other == number
    }
  } by {
    turns_back(shape, other % row_size, other / row_size, rotation)
  }
}

spec fn turned(shape: Shape, column: Int, row: Int, rotation: Rotation) -> (Int, Int) {
  match rotation {
    :upright => (column, row)
    :right => (shape.height - 1 - row, column)
    :upside_down => (shape.width - 1 - column, shape.height - 1 - row)
    :left => (row, shape.width - 1 - column)
  }
}

proof fn turns_back(shape: Shape, x: Int, y: Int, rotation: Rotation) {
  require shape.holds(x, y, rotation)

  spec cell = shape.number_at(x, y, rotation)
  claim turned(shape, cell % shape.width, cell / shape.width, rotation) == (x, y)

  // The prover finds the other rotations' columns and rows by itself.
  if rotation == :upside_down {
    numbering(shape.width - 1 - x, shape.height - 1 - y, shape.width)
  }
}

proof fn reversed_is_upside_down(shape: Shape) {
  require shape.large is none

  spec size = shape.width * shape.height
  claim if shape.word.reverse_bits() >> (64 - size) == shape.word {
    shape.lands_on_itself(:upside_down)
  }

  if shape.word.reverse_bits() >> (64 - size) == shape.word {
    prove every x: Int, y: Int {
      if shape.holds(x, y, :upside_down) { shape.holds(x, y, :upright) }
    } by {
      reversed_bit(shape.word, size, shape.number_at(x, y, :upright))
    }
  }
}

proof fn reversed_bit(word: u64, size: Int, k: Int) {
  require 0 <= k < size <= 64
  claim has_bit(word.reverse_bits() >> (64 - size), k) == has_bit(word, size - 1 - k) by bits
}

pub proof fn first_alike_is_alike(shape: Shape, rotation: Rotation) {
  claim shape.looks_alike(rotation, shape.first_alike(rotation))

  (right, bottom) = (shape.width - 1, shape.height - 1)
  prove every x: Int, y: Int {
    shape.holds(x, y, rotation) == shape.holds(x, y, shape.first_alike(rotation))
  } by {
    if 0 <= x < shape.turned_width(rotation) and 0 <= y < shape.turned_height(rotation) {
      if shape.distinct_rotations < 4 { half_turn(shape, y, bottom - x) }

      if shape.distinct_rotations == 1 { quarter_turn(shape, x, y) }
    }
  }
}

proof fn half_turn(shape: Shape, x: Int, y: Int) {
  require shape.lands_on_itself(:upside_down)
  claim shape.holds(x, y, :upside_down) == shape.holds(x, y, :upright)

  if 0 <= x < shape.width and 0 <= y < shape.height {
    prove shape.holds(x, y, :upright)
      == shape.holds(shape.width - 1 - x, shape.height - 1 - y, :upside_down)
    prove shape.holds(x, y, :upside_down)
      == shape.holds(shape.width - 1 - x, shape.height - 1 - y, :upright)
  }
}

proof fn quarter_turn(shape: Shape, x: Int, y: Int) {
  require shape.lands_on_itself(:upside_down) and shape.lands_on_itself(:right)
  require 0 <= x < shape.width and 0 <= y < shape.width
  claim shape.holds(x, y, :right) == shape.holds(x, y, :upright)

  last = shape.width - 1
  prove shape.holds(x, y, :upright) == shape.holds(last - y, x, :right)
  prove shape.holds(last - y, x, :upright) == shape.holds(last - x, last - y, :right)
  prove shape.holds(last - x, last - y, :upright) == shape.holds(y, last - x, :right)
  prove shape.holds(y, last - x, :upright) == shape.holds(x, y, :right)
}

// A shape whose area is its box's has no gaps.
pub proof fn fills_its_box(shape: Shape) {
  require shape.area == shape.width * shape.height
  claim every cell: Int {
    shape.stamps(:upright, shape.width, cell) == (0 <= cell < shape.area)
  }

  prove every cell in 0..shape.area { shape.has_number(cell) }
}

// However a shape is turned and shifted, it's on as many cells as its area.
pub proof fn stamps_its_area(
  shape: Shape,
  rotation: Rotation,
  row_size: Length,
  corner: Int,
  end: Int,
) {
  require shape.turned_width(rotation) <= row_size and 0 <= corner <= 1 << 60 and end <= 1 << 60
  require every n: Int {
    if shape.stamps(rotation, row_size, n) { corner + n < end }
  }

  claim range_list(0, end).count(cell => shape.stamps(rotation, row_size, cell - corner))
    == shape.area

  stamps_its_first(shape, rotation, row_size, corner, end, shape.width * shape.height)
  prove every cell in 0..end {
    shape.stamps(rotation, row_size, cell - corner)
      == shape.stamps_below(rotation, row_size, cell - corner, shape.width * shape.height)
  }
}

spec fn Shape.stamps_below(
  self,
  rotation: Rotation,
  row_size: Length,
  cell: Int,
  end: Int,
) -> Bool {
  @stamps(rotation, row_size, cell) and 0 <= @source(rotation, row_size, cell) < end
}

proof fn stamps_its_first(
  shape: Shape,
  rotation: Rotation,
  row_size: Length,
  corner: Int,
  end: Int,
  count: Int,
) {
  require shape.turned_width(rotation) <= row_size
    and 0 <= corner <= 1 << 60
    and end <= 1 << 60
    and 0 <= count <= shape.width * shape.height
  require every n: Int {
    if shape.stamps(rotation, row_size, n) { corner + n < end }
  }

  decreases count
  claim range_list(0, end)
      .count(cell => shape.stamps_below(rotation, row_size, cell - corner, count))
    == range_list(0, count).count(cell => shape.has_number(cell))

  if count == 0 { return }
  last = count - 1
  stamps_its_first(shape, rotation, row_size, corner, end, last)
  if shape.has_number(last) {
    lands(shape, rotation, row_size, last)
    stride = stride_of(shape.width, shape.height, rotation, row_size)
    count_differs_at(
      range_list(0, end),
      corner + stride.origin + last * stride.across + (last / shape.width) * stride.next_row,
      cell => shape.stamps_below(rotation, row_size, cell - corner, last),
      cell => shape.stamps_below(rotation, row_size, cell - corner, count),
    )
  } else {
    prove every cell in 0..end {
      shape.stamps_below(rotation, row_size, cell - corner, last)
        == shape.stamps_below(rotation, row_size, cell - corner, count)
    }
  }
}

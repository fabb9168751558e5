test "a shape turns clockwise" {
  hook = Shape.parse("#.\n#.\n##")
  expect hook.width == 2 and hook.height == 3 and hook.area == 4
  expect hook.picture(:right) == "###\n#.."
  expect hook.picture(:upside_down) == "##\n.#\n.#"
  expect hook.picture(:left) == "..#\n###"
}

test "margins are dropped, and gaps inside are kept" {
  expect Shape.parse("\n....\n  #.#\r\n\n..#\n").picture() == "#.#\n...\n#.."
  expect Shape.parse("###\n###") == Shape.rectangle(3, 2)
}

test "a bad picture is refused" {
  expect Shape.parse(each("", "..\n ")) fails :no_cells
  expect Shape.parse("##\n#é") fails :unknown_mark(Position { line: 2, column: 2 })
}

test "a picture may start with a byte order mark, and end its rows with CR LF" {
  expect Shape.parse("\u{feff}#.\r\n##\r\n").picture() == "#.\n##"
}

test "a refusal of a picture says what's wrong" {
  (picture, message) = each(
    ("#\n.\t#", "line 2, column 2 isn't a #, a dot or a space"),
    ("#\n\u{feff}#", "line 2, column 1 isn't a #, a dot or a space"),
    (". .\n ..", "the picture has no # in it"),
  )

  expect Shape.parse(picture) fails PictureError(error) and "{error}" == message
}

test "a shape has no cells outside its box" {
  block = Shape.rectangle(70, 3)
  expect block.area == 210 and block.has(69, 2) and block.has(2, 69, :left)
  expect not block.has(each(-1, 70, Int.min_value(), Int.max_value()), 0)
  expect not block.has(0, each(-1, 3, Int.min_value(), Int.max_value()))
}

test "each rotation is a quarter turn on from the one before" (rows: List<List<Bool>>) {
  lines = rows.map(row => row.map(is_cell => if is_cell { "#" } else { "." }).join(""))
  shape = Shape.parse(lines.join("\n") + "\n#")
  expect shape.area == rows.sum(row => row.count(is_cell => is_cell)) + 1

  var turned = copy shape
  for rotation in Rotation.all {
    expect turned.picture() == shape.picture(rotation)
    turned = Shape.parse(turned.picture(:right))
  }

  expect turned == shape
  expect shape.distinct_rotations == Set.of(Rotation.all.map(each => shape.picture(each))).size
}

// Returns the cells that a picture has, or where its first bad mark is.
fn plain_parse(picture: Str) -> (List<(Int, Int)>, Position?) {
  var cells = List<(Int, Int)>()
  for y, row in picture.lines() {
    for x, mark in row.bytes {
      if mark is not '#' | '.' | ' ' { return (cells, Position { line: y + 1, column: x + 1 }) }
      if mark == '#' { cells.push((x, y)) }
    }
  }

  (cells, none)
}

test "a picture is read as the plain version reads it" (choices: List<u8>) {
  marks = ["#", "#", "#", "###", ".", ".", " ", "\n", "\n", "\r\n"]
  picture =
    choices.map(n => if n == 255 { "\r" } else { marks[n % 10] }).join("") + each("", "\r", "\n#")
  (cells, bad_mark) = plain_parse(picture)
  if bad_mark is some(position) {
    expect Shape.parse(picture) fails :unknown_mark(found) and found == position
    return
  }

  left = cells.map(cell => cell.0).min() else return
  shape = Shape.parse(picture)
  expect shape.area == cells.size
  expect cells.all(((x, y)) => shape.has(x - left, y - cells[0].1))
}

test "the cells that are visited are those that a shape has, on both sides of a word's size" {
  width = each(1..=66)
  height = each(1, 64.ceil_div(width), max(64 / width, 1))
  block = Shape.rectangle(width, height)
  expect Shape.parse(block.picture()) == block

  shape = if width * height > 3 { Shape.parse("#." + block.picture()[2..]) } else { block }
  for rotation in Rotation.all {
    var cells = Set<Int>()
    for cell in shape.cells(rotation, 100) { cells.add(cell) }
    expect cells.size == shape.area
    for cell in cells { expect shape.has(cell % 100, cell / 100, rotation) }
  }
}

// Callers keep their shapes in constants.
const large_and_small = [Shape.rectangle(9, 9), Shape.rectangle(2, 2)]

expect large_and_small[0].has(8, 8) and large_and_small[1].area == 4

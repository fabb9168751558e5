test "a shape turns clockwise" {
  hook = Shape.parse("#.\n#.\n##")
  expect hook.width == 2 and hook.height == 3 and hook.area == 4
  expect hook.picture(:right) == "###\n#.."
  expect hook.picture(:upside_down) == "##\n.#\n.#"
  expect hook.picture(:left) == "..#\n###"
}

test "margins are dropped, and gaps inside are kept" {
  expect Shape.parse("\n....\n  #.#\r\n\n..#\n").picture() == "#.#\n...\n#.."
  expect Shape.parse("###\n###") == Shape.rectangle(3, 2)
}

test "a bad picture is refused" {
  expect Shape.parse(each("", "..\n ")) fails :no_cells
  expect Shape.parse("##\n#é") fails :unknown_mark(Position { line: 2, column: 2 })
}

test "a shape has no cells outside its box" {
  block = Shape.rectangle(70, 3)
  expect block.area == 210 and block.has(69, 2) and block.has(2, 69, :left)
  expect not block.has(each(-1, 70, Int.min_value(), Int.max_value()), 0)
  expect not block.has(0, each(-1, 3, Int.min_value(), Int.max_value()))
}

test "each rotation is a quarter turn on from the one before" (rows: List<List<Bool>>) {
  lines = rows.map(row => row.map(is_cell => if is_cell { "#" } else { "." }).join(""))
  shape = Shape.parse(lines.join("\n") + "\n#")
  expect shape.area == rows.sum(row => row.count(is_cell => is_cell)) + 1

  var turned = copy shape
  for rotation in Rotation.all {
    expect turned.picture() == shape.picture(rotation)
    turned = Shape.parse(turned.picture(:right))
  }

  expect turned == shape
  expect shape.distinct_rotations == Set.of(Rotation.all.map(turn => shape.picture(turn))).size
}

// Ways to make shapes, for the tests and the benchmarks.

import backpack { Shape }

pub const tetrominoes: List<Text> = [
  "####", "##/##", "###/.#.", "###/#..", "###/..#", ".##/##.", "##./.##",
]

// Rows may be separated by slashes.
pub fn shape(picture: Str) -> Shape { Shape.parse(picture.replace("/", "\n")) }

// Asks about each column and row of a box, in reading order. At least one has to be a cell.
pub fn shape_where(width: Int, height: Int, is_cell: fn(Int, Int) -> Bool) -> Shape {
  var picture = ""
  for y in 0..height {
    for x in 0..width {
      picture.push(if is_cell(x, y) { '#' } else { '.' })
    }

    picture.push('\n')
  }

  Shape.parse(picture) catch _ { panic("the picture has a cell") }
}

// What tests give the package: random bags and items, which a seed repeats, and a limit.

import backpack { Bag, Item, Place, Pocket, Rotation, Shape }
import random { Rng }

// This is the highest limit on steps that there can be, and no search reaches it.
pub const no_limit = Size.largest()

const kinds: List<Text> = ["", "", "arrow", "potion"]

// Each cell is kept by chance, so the shape may have holes, or be in several parts.
pub fn any_shape(edit rng: Rng, width: Int, height: Int, percent: Int) -> Shape {
  var picture = ""
  sure = rng.below(width * height)
  for cell in 0..width * height {
    picture.push(if cell == sure or rng.below(100) < percent { '#' } else { '.' })
    if cell % width == width - 1 { picture.push('\n') }
  }

  Shape.parse(picture) catch _ { panic("the picture has a cell") }
}

pub fn any_item(edit rng: Rng, id: Int, longest: Int) -> Item {
  width = 1 + rng.below(longest)
  height = 1 + rng.below(3)
  shape = any_shape(edit rng, width, height, 70)
  Item { id, shape, kind: kinds[rng.below(kinds.size)], can_rotate: rng.below(5) > 0 }
}

// The place may be just outside the bag.
pub fn any_place(edit rng: Rng, outline: Shape) -> Place {
  x = rng.below(outline.width + 1) - 1
  y = rng.below(outline.height + 1) - 1
  Place { x, y, rotation: Rotation.all[rng.below(4)] }
}

pub fn any_empty_bag(edit rng: Rng, width: Int, height: Int) -> Bag {
  percent = if rng.below(2) == 0 { 100 } else { 93 }
  outline = any_shape(edit rng, width, height, percent)
  var pockets = List<Pocket>()
  for _ in 0..rng.below(3) {
    shape = any_shape(edit rng, 3, 2, 80)
    pockets.push(Pocket {
      shape,
      place: any_place(edit rng, outline),
      kinds: kinds[2 + rng.below(2)..],
    })
  }

  Bag(outline, pockets)
}

// What tests give the package: random bags and items, which a seed repeats, and a limit.

import backpack { Bag, Item, Place, Pocket, Rotation, Shape }
import random { Rng }
import ../bench/common/shapes { shape, shape_where }

// This is the highest limit on steps that there can be, and no search reaches it.
pub const no_limit = Size.largest()

const kinds: List<Text> = ["", "", "arrow", "potion"]

// Each cell is kept by chance, so the shape may have holes, or be in several parts.
pub fn any_shape(edit rng: Rng, width: Int, height: Int, percent: Int) -> Shape {
  sure = rng.below(width * height)
  shape_where(width, height, (x, y) => y * width + x == sure or rng.below(100) < percent)
}

pub fn any_item(edit rng: Rng, id: Int, longest: Int) -> Item {
  width = 1 + rng.below(longest)
  height = 1 + rng.below(3)
  shape = any_shape(edit rng, width, height, 70)
  Item { id, shape, kind: kinds[rng.below(kinds.size)], can_rotate: rng.below(5) > 0 }
}

// A game's shapes come up again and again, while random ones are often in several parts. So in this
// mix only `random` items in `out_of` have a random shape, and the rest have a common one.
pub data Mix { common: List<Text>, random: Int, out_of: Int, longest: Int = 4 }

pub fn any_loot(edit rng: Rng, id: Int, mix: Mix) -> Item {
  item = any_item(edit rng, id, mix.longest)
  if rng.below(mix.out_of) < mix.random { return item }
  Item { ..item, shape: shape(mix.common[rng.below(mix.common.size)]) }
}

// Kinds are named by their numbers.
pub fn any_kind(edit rng: Rng, kind_count: Int) -> Text { "{rng.below(kind_count)}" }

pub fn any_upright_place(edit rng: Rng, width: Int, height: Int) -> Place {
  Place { x: rng.below(width), y: rng.below(height) }
}

// The place may be just outside the bag.
pub fn any_place(edit rng: Rng, outline: Shape) -> Place {
  x = rng.below(outline.width + 1) - 1
  y = rng.below(outline.height + 1) - 1
  Place { x, y, rotation: Rotation.all[rng.below(4)] }
}

pub fn any_empty_bag(edit rng: Rng, width: Int, height: Int) -> Bag {
  percent = if rng.below(2) == 0 { 100 } else { 93 }
  outline = any_shape(edit rng, width, height, percent)
  var pockets = List<Pocket>()
  for _ in 0..rng.below(3) {
    shape = any_shape(edit rng, 3, 2, 80)
    pockets.push(Pocket {
      shape,
      place: any_place(edit rng, outline),
      kinds: kinds[2 + rng.below(2)..],
    })
  }

  Bag(outline, pockets)
}

// Takes out a random item, even a pinned one, if the bag has any.
pub fn drop_any(edit rng: Rng, edit bag: Bag) {
  id = (rng.choice(bag.entries) else return).item.id
  bag.set_pinned(id, false) catch _ { panic("it's in the bag") }
  _ = bag.remove(id) catch _ { panic("it's unpinned") }
}

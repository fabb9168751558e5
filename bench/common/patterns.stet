// Crowded bags that each repeat one random patch of items. Whatever makes a search slow in that
// patch then does so all over the bag, which chance alone would seldom draw.

import backpack { Bag, Item, Place, Pocket, Shape }
import random { Rng }
import ./shapes { shape }

const small_shapes: List<Text> = [
  "#", "##", "#.#", "###", "##/#.", "####", "##/##", "###/.#.", "###/#..", ".##/##.", "##/##/#.",
  ".#./###/.#.", "###/###",
]

fn any_small_shape(edit rng: Rng) -> Shape { shape(small_shapes[rng.below(small_shapes.size)]) }

// It has one item that's nearly its own size, and then small ones until a few find no place.
fn any_patch(edit rng: Rng) -> Bag {
  (width, height) = (1 + rng.below(10), 1 + rng.below(10))
  var patch = Bag(Shape.rectangle(width + rng.below(4), height + rng.below(4)))
  fillers = List.filled_by(1 + rng.below(3), _ => any_small_shape(edit rng))
  var shape = Shape.rectangle(width, height), misses_left = 1 + rng.below(4)
  while misses_left > 0 {
    item = Item { id: patch.entries.size, shape }
    if rng.choice(patch.fits(item)) is some(place) {
      patch.put(item, place)
    } else {
      misses_left -= 1
    }

    shape = fillers[rng.below(fillers.size)]
  }

  patch
}

// In some bags the empty cells are reserved for loot, so that the other items can't use them.
pub fn any_patterned_bag(edit rng: Rng) -> Bag {
  patch = any_patch(edit rng)
  (width, height) = (patch.layout.outline.width, patch.layout.outline.height)
  (columns, rows) = (1 + rng.below(70 / width), 1 + rng.below(70 / height))
  var pockets = List<Pocket>()
  if rng.below(4) == 0 {
    for y in 0..rows * height {
      for x in 0..columns * width {
        if patch.at(x % width, y % height) is not none { continue }
        pockets.push(Pocket {
          shape: Shape.rectangle(1, 1),
          place: Place { x, y },
          kinds: ["loot"],
        })
      }
    }
  }

  var bag = Bag(Shape.rectangle(columns * width, rows * height), pockets)
  (can_rotate, percent_pinned) = (rng.below(4) > 0, [0, 0, 10, 80][rng.below(4)])
  for i in 0..columns * rows {
    for entry in patch.entries {
      Place { x, y, rotation } = entry.place
      shape = Shape.parse(entry.item.shape.picture(rotation))
      id = bag.entries.size
      bag.put(
        Item { id, shape, can_rotate },
        Place { x: i % columns * width + x, y: i / columns * height + y },
      )
      bag.set_pinned(id, rng.below(100) < percent_pinned)
    }
  }

  bag
}

pub fn any_block_or_small_item(edit rng: Rng) -> Item {
  block = Shape.rectangle(1 + rng.below(8), 1 + rng.below(8))
  Item {
    id: -1,
    shape: if rng.below(3) == 0 { block } else { any_small_shape(edit rng) },
    kind: "loot",
  }
}

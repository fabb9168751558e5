// Compares the shortcut with the walk as a player loots, in bags that are too large for the plain
// search in tests/steps.tests.

import random { Rng }
import ../../backpack { Bag, Item, Limits, Pocket, Refusal, Shape }
import ../../bench/common/shapes { shape_where }
import ../../tests/samples { any_kind, any_upright_place, drop_any }
import ./foreseen { expect_foreseen }
import ./scenes { Scene, scene_of }

// Grows a shape a cell at a time. A step of two leaves it in several parts.
fn grown_shape(edit rng: Rng, steps: Int, stride: Int) -> Shape {
  var cells = Set<(Int, Int)>(), x = 4, y = 4
  for _ in 0..steps {
    cells.add((x, y))
    step = stride * (2 * rng.below(2) - 1)
    if rng.below(2) == 0 { x = (x + step).clamp(0, 8) } else { y = (y + step).clamp(0, 8) }
  }

  shape_where(9, 9, (column, row) => cells.has((column, row)))
}

fn any_grown_item(edit rng: Rng, id: Int, kind_count: Int, most_cells: Int) -> Item {
  stride = if rng.below(25) == 0 { 2 } else { 1 }
  shape = grown_shape(edit rng, 1 + rng.below(most_cells), stride)
  Item { id, shape, kind: any_kind(edit rng, kind_count), can_rotate: rng.below(6) > 0 }
}

fn pocketed_bag(edit rng: Rng, width: Int, height: Int, kind_count: Int) -> Bag {
  pockets = List.filled_by(kind_count - 1, kind => Pocket {
    shape: Shape.rectangle(1 + rng.below(width.ceil_div(4)), 1 + rng.below(height.ceil_div(4))),
    place: any_upright_place(edit rng, width, height),
    kinds: ["{kind}", any_kind(edit rng, kind_count - 1)],
  })

  Bag(Shape.rectangle(width, height), pockets)
}

// Checks it with a random limit that's too low and one that isn't, and returns how it ends with the
// default.
fn ending_of(edit rng: Rng, scene: Scene) -> Text {
  most = Limits {}.max_steps
  expect_foreseen(scene, Limits {}, steps => [
    rng.below(steps + 1),
    steps + rng.below(most - steps + 1),
  ])
}

// Fills a bag, and then goes on picking things up and dropping one after each refusal.
fn loot(seed: u64, width: Int, height: Int, kind_count: Int, searches: Int) -> List<Text> {
  var rng = random.new(seed), endings = List<Text>()
  var bag = pocketed_bag(edit rng, width, height, kind_count)
  most_cells = 6 + rng.below(10)
  for id in 0..width * height + 20 * searches {
    item = any_grown_item(edit rng, id, kind_count, most_cells)
    is_filling = id < width * height / 3
    _ = bag.plan(item, Limits { max_moves: 0 }) catch refusal {
      if is_filling { continue }
      if refusal is Refusal(:too_scattered) {
        scene = scene_of(bag, item) else panic("it doesn't fit as things stand")
        endings.push(ending_of(edit rng, scene))
      }

      if endings.size == searches { break }
    }

    _ = bag.add(item) catch _ {
      drop_any(edit rng, edit bag)
      continue
    }

    bag.set_pinned(id, rng.below(20) == 0) catch _ { panic("it's in the bag") }
  }

  endings
}

test "the shortcut foresees how a search in a backpack ends, and is seldom unsure" {
  set_time_limit(120s)
  (width, height) = each((10, 6), (16, 16), (24, 20), (10, 50))
  endings = loot(1, width, height, each(3, 12), 80)
  for ending in ["1 moved", "2 moved", "no way"] { expect endings.has(ending) }
  expect endings.count(ending => ending == "unsure") <= 8
}

test "it foresees running out of steps in a bag of too many items for narrow tags" {
  set_time_limit(120s)
  (width, height) = each((40, 32), (64, 64))
  endings = loot(2, width, height, 10, 25)
  expect endings.has("1 moved") and (width < 64 or endings.has("out of steps"))
}

test "it's never wrong about any other bag" (seed: u64, width: u8, height: u8, kind_count: u8) {
  _ = loot(seed, 1 + width % 20, 1 + height % 12, 1 + kind_count % 12, 10)
}

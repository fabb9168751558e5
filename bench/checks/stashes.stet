// Times pickups in large bags of any proportions, pockets and kinds, and fails if a search takes
// much longer than its `max_steps` allow. test/stashes.sh runs it.
//
// Work that isn't counted in steps is too little to notice in a backpack. It shows here, where it's
// multiplied by thousands of rows, items, shapes or kinds.

import backpack { Bag, Item, Limits, Place, Pocket, Shape }
import random { Rng }
import ../common/shapes { shape_where }
import ../common/timing { pickup_time, pickup_time_limit }

const default_bag_count = 400

fn one_of(edit rng: Rng, choices: [Int]) -> Int { choices[rng.below(choices.size)] }

// It has its top left cell, and each other cell of its box by chance.
fn any_speckled_shape(edit rng: Rng, widest: Int, highest: Int, percent: Int) -> Shape {
  (width, height) = (1 + rng.below(widest), 1 + rng.below(highest))
  shape_where(width, height, (x, y) => x + y == 0 or rng.below(100) < percent)
}

// It has no pockets, or a few long ones for most kinds, or is all one pocket for every kind.
fn any_empty_stash(edit rng: Rng, outline: Shape, kinds: [Text]) -> Bag {
  whole = Pocket { shape: outline, place: Place { x: 0, y: 0 }, kinds }
  Bag(outline, match rng.below(4) {
    0 => []
    1 => List.filled_by(4, _ => Pocket {
      ..whole,
      place: Place { x: 0, y: rng.below(2 * outline.height) - outline.height },
      kinds: kinds.filter(_ => rng.below(10) > 0),
    })
    else => [whole]
  })
}

// Below the outline are millions of empty cells, which the loot may not use.
fn with_annex(outline: Shape, kind: Text) -> Bag {
  shape = Shape.rectangle(outline.width, 4_000_000 / outline.width)
  annex = Pocket { shape, place: Place { x: 0, y: outline.height }, kinds: [kind] }
  Bag(Shape.rectangle(outline.width, outline.height + shape.height), [annex])
}

// It's filled in reading order, with some cells skipped. Either the first items are unpinned, or
// the unpinned ones are spread all over it.
fn any_stash(edit rng: Rng) -> Bag {
  cell_count = one_of(edit rng, [4000, 16_000, 32_000, 32_000, 32_000, 60_000])
  width = one_of(edit rng, [1, 1, 2, 3, 8, 10, 33, 64, 65, 1000, cell_count / 2, cell_count])
  outline = Shape.rectangle(width, cell_count / width)
  kinds = List.filled_by(one_of(edit rng, [1, 2, 9, 17, 60, 200]), kind => "{kind}")
  var bag = if kinds.size == 2 and 8 <= width <= 65 {
    with_annex(outline, kinds[1])
  } else {
    any_empty_stash(edit rng, outline, kinds)
  }

  (longest, percent) = (one_of(edit rng, [1, 1, 2, 3, 8, 20]), one_of(edit rng, [15, 80, 100]))
  shapes = List.filled_by(
    one_of(edit rng, [1, 3, 1000]),
    _ => any_speckled_shape(edit rng, min(longest, width), min(longest, outline.height), percent),
  )

  gap = one_of(edit rng, [2, 3, 7, 20, 200])
  (unpinned, is_spread) = (one_of(edit rng, [10, 100, 500, 1200, cell_count]), rng.below(2) == 0)
  for cell in 0..outline.area {
    if cell % gap == 0 { continue }
    (id, shape) = (bag.entries.size, shapes[rng.below(shapes.size)])
    item = Item { id, shape, kind: kinds[rng.below(kinds.size)] }
    bag.put(item, Place { x: cell % width, y: cell / width }) catch _ { continue }
    bag.set_pinned(id, (if is_spread { rng.below(cell_count) } else { id }) >= unpinned)
  }

  bag
}

fn main() -> u8 {
  bag_count = Env.args().first()?.to_int() else default_bag_count
  all_limits = [Limits {}, Limits { max_steps: 600_000 }]
  var stalls = 0, slowest = [0ms, 0ms]
  for seed in 0..bag_count {
    var rng = random.new(u64(seed))
    bag = any_stash(edit rng)
    Shape { width, height, .. } = bag.layout.outline
    for longest in [2, 3, 5, 8, 30] {
      shape = any_speckled_shape(edit rng, min(longest, width), min(longest, height), 95)
      item = Item { id: -1, shape, kind: "0" }

      // Looking for a plain fit and counting cells aren't part of the search.
      before_search = pickup_time(bag, item, Limits { max_steps: 0 }, 1ms)
      for i, limits in all_limits {
        limit = pickup_time_limit(limits)
        time =
          pickup_time(bag, item, limits, before_search + min(slowest[i], limit)) - before_search
        slowest[i] = max(slowest[i], time)
        if time > limit {
          stalls += 1
          Console.print("{limits.max_steps} steps in bag {seed}, {width} x {height}, took {time}.")
        }
      }
    }
  }

  Console.print("{stalls} searches stalled, and the slowest took {slowest[0]} and {slowest[1]}.")
  if stalls == 0 { 0 } else { 1 }
}

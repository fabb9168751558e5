// Times `add` on crowded bags of several sizes, and counts how the calls end.

import backpack { Bag, Item, Refusal, Shape }
import random { Rng }
import ./common/shapes { shape, tetrominoes }

const odd_shapes: List<Text> = [
  "#", "##", "##/#.", "#.#/###", ".#./###/.#.", "#####/##...", "###/###/###",
]

fn any_item(edit rng: Rng, id: Int, pictures: [Text]) -> Item {
  Item { id, shape: shape(pictures[rng.below(pictures.size)]) }
}

// Drops items at random until several in a row find no place, and pins one in ten.
fn crowded_bag(edit rng: Rng, outline: Shape, pictures: [Text]) -> Bag {
  var bag = Bag(outline), misses = 0
  while misses < 5 {
    item = any_item(edit rng, bag.entries.size, pictures)
    place = rng.choice(bag.fits(item)) else {
      misses += 1
      continue
    }

    misses = 0
    bag.put(item, place)
    bag.set_pinned(item.id, rng.below(10) == 0)
  }

  bag
}

// Each bag keeps what it accepts, so it gets tighter and its searches get harder.
fn measure(name: Str, width: Int, height: Int, pictures: [Text], bag_count: Int) {
  var rng = random.new(1), times = List<Duration>(), outcomes = Map<Text, Int>()
  for _ in 0..bag_count {
    var bag = crowded_bag(edit rng, Shape.rectangle(width, height), pictures)
    for _ in 0..min(width * height / 10, 400) {
      item = any_item(edit rng, bag.entries.size, pictures)
      start = Clock.monotonic()
      moves = some(bag.add(item).moves.size) catch refusal {
        outcomes.increment(
          if refusal is Refusal(:out_of_steps) { "out of steps" } else { "refused" }
        )
        none
      }

      times.push(Clock.monotonic() - start)
      if moves is some(count) { outcomes.increment("moved {count}") }
    }
  }

  times.sort()
  counts = outcomes.map((outcome, count) => "{outcome}: {count}").sorted().join(", ")
  (median, high, worst) =
    (times[times.size / 2], times[times.size * 99 / 100], times[times.size - 1])
  Console.print("{width}x{height} {name}: median {median}, 99% {high}, worst {worst} ({counts})")
}

fn main() {
  mixed = tetrominoes + odd_shapes
  for (width, height, bag_count) in [
    (10, 6, 500),
    (16, 16, 100),
    (10, 68, 20),
    (24, 24, 20),
    (64, 64, 1),
  ] {
    measure("tetrominoes", width, height, tetrominoes, bag_count)
    measure("mixed", width, height, mixed, bag_count)
  }
}

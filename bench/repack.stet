// Times `repack` where an ordinary pickup is refused, and counts how the calls end. The
// arguments are `max_steps` and `max_repack_steps`, if they aren't to be the defaults.

import backpack { Bag, Item, Refusal, RepackLimits, Shape }
import random
import ./common/crowds {
  each_disturbed_bag, each_stuck_pickup, half_full, limits_from, loot, pocketed, small_things,
  tetromino_goods,
}
import ./common/timing { best_time }

type Tally {
  limits: RepackLimits,
  times: List<Duration> = [],
  moves: List<Int> = [],
  gave_up: Int = 0,
}

fn Tally.measure(edit self, bag: Bag, item: Item) {
  time = best_time(bag, 3, (edit scratch) => {
    _ = scratch.repack(item, @limits) catch _ {}
  })

  @times.push(time)
  @moves.push(bag.plan_repack(item, @limits).moves.size) catch refusal {
    @gave_up += Int(refusal is Refusal(:out_of_steps))
  }
}

fn Tally.print(self, name: Str) {
  times = @times.sorted()
  mean = F64(@moves.sum()) / F64(@moves.size)
  Console.print(
    "{name}: median {times[times.size / 2]}, worst {times[times.size - 1]}, "
      + "{@moves.size} of {times.size} packed by {mean.to_fixed(1)} moves, "
      + "{@moves.count(count => count > 3)} by over three, {@gave_up} gave up"
  )
}

fn main() {
  limits = limits_from(Env.args().filter_map(arg => arg.to_int()))
  for (side, sizes, count) in [
    (10, [(5, 5), (4, 6), (3, 8), (2, 10)], 400),
    (64, [(10, 10), (20, 20), (32, 32), (8, 60)], 20),
  ] {
    var rng = random.new(1), tally = Tally { limits }
    for i in 0..count {
      bag = half_full(edit rng, side, small_things)
      item = Item { id: -1, shape: Shape.rectangle(sizes[i % 4].0, sizes[i % 4].1) }
      _ = bag.plan(item) catch _ { tally.measure(bag, item) }
    }

    tally.print("{side}x{side} half full")
  }

  for (name, bag, goods, runs) in [
    ("10x6 loot", pocketed(10, 6, 1, 6), loot, 100),
    ("12x12 loot", pocketed(12, 12, 2, 12), loot, 100),
    ("24x24 loot", pocketed(24, 24, 2, 12), loot, 10),
    ("64x64 loot", pocketed(64, 64, 2, 12), loot, 1),
    ("10x6 tetrominoes", Bag(Shape.rectangle(10, 6)), tetromino_goods, 20),
    ("16x16 tetrominoes", Bag(Shape.rectangle(16, 16)), tetromino_goods, 5),
  ] {
    var tally = Tally { limits }
    each_stuck_pickup(bag, goods, runs, (crowded, item) => tally.measure(crowded, item))
    tally.print(name)
  }

  // Three moves would do in each of these.
  for (width, height, count) in [
    (10, 6, 3000),
    (12, 12, 3000),
    (24, 24, 3000),
    (32, 32, 1500),
    (64, 64, 200),
  ] {
    var tally = Tally { limits }
    each_disturbed_bag(width, height, count, (bag, item) => tally.measure(bag, item))
    tally.print("{width}x{height} disturbed boxes")
  }
}

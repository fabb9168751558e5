// Times whole repacks on large bags that are made to be hard, and fails if any takes far more than
// a frame. test/repack_frames.sh runs it at the default limits. The arguments are the number of
// bags, and then `max_steps` and `max_repack_steps`.

import backpack { Bag, Item, Place, Pocket, Refusal, RepackLimits, Shape }
import random { Rng }
import ../common/crowds { limits_from }
import ../common/patterns { any_block_or_small_item, any_patterned_bag }
import ../common/shapes { shape_where }
import ../common/timing { best_time }

const side = 64
const default_bag_count = 300

// This is two frames at 60 Hz, which leaves room for a slower machine.
const time_limit = 33ms

// It's a block, a ring, a comb, a few far-flung cells or a random half of its box.
fn any_awkward_shape(edit rng: Rng, longest: Int) -> Shape {
  (width, height, design) = (1 + rng.below(longest), 1 + rng.below(longest), rng.below(7))
  shape_where(width, height, (x, y) => {
    is_cell = match design {
      0 => x == 0 or y == 0 or x == width - 1 or y == height - 1
      1 => y == 0 or x % 2 == 0
      2 => rng.below(width * height) < 3
      3 => rng.below(2) == 0
      else => true
    }

    is_cell or x + y == 0
  })
}

fn any_awkward_pocket(edit rng: Rng, kinds: [Text], longest: Int) -> Pocket {
  percent = [20, 80, 97][rng.below(3)]
  Pocket {
    shape: any_awkward_shape(edit rng, longest),
    place: Place { x: rng.below(side), y: rng.below(side) },
    kinds: kinds.filter(_ => rng.below(100) < percent),
  }
}

// It's filled with ever smaller items, until it's crowded enough or they find no place.
fn any_hard_bag(edit rng: Rng, kinds: [Text]) -> Bag {
  pocket_size = 2 + rng.below(16)
  pockets = List.filled_by(kinds.size - 1, _ => any_awkward_pocket(edit rng, kinds, pocket_size))
  var bag = Bag(Shape.rectangle(side, side), pockets)
  var cells_left = side * side * [50, 75, 90, 97, 99][rng.below(5)] / 100
  var longest = [1, 2, 3, 4, 8, 16, 40][rng.below(7)]
  (shape_count, percent_pinned) = ([1, 3, 300][rng.below(3)], [0, 0, 2, 30][rng.below(4)])
  while longest > 0 {
    shapes = List.filled_by(shape_count, _ => any_awkward_shape(edit rng, longest))
    var misses = 0
    while misses < 10 and cells_left > 0 {
      id = bag.entries.size
      shape = shapes[rng.below(shape_count)]
      item = Item { id, shape, kind: kinds[rng.below(kinds.size)], can_rotate: rng.below(8) > 0 }
      place = rng.choice(bag.fits(item)) else {
        misses += 1
        continue
      }

      cells_left -= shape.area
      bag.put(item, place)
      bag.set_pinned(id, rng.below(100) < percent_pinned)
    }

    longest = if rng.below(3) == 0 { 0 } else { longest / 2 }
  }

  bag
}

fn repack_outcome(edit bag: Bag, item: Item, limits: RepackLimits) -> Text {
  plan = bag.repack(item, limits) catch refusal {
    return if refusal is Refusal(:full(_)) { "full" } else { "{refusal}" }
  }

  if plan.moves.size > 2 { "many moves" } else { "few moves" }
}

type Tally { limits: RepackLimits, slowest: Duration = 0ms, outcomes: Map<Text, Int> = Map() }

fn Tally.measure(edit self, name: Str, bag: Bag, item: Item) {
  var outcome = ""
  time = best_time(bag, 10, (edit scratch) => {
    outcome = repack_outcome(edit scratch, item, @limits)
  }, enough: min(@slowest, time_limit))

  @outcomes.increment(outcome)
  @slowest = max(@slowest, time)
  if time > time_limit { Console.print("A repack of {name} took {time}.") }
}

fn main() -> u8 {
  numbers = Env.args().filter_map(arg => arg.to_int())
  bag_count = numbers.first() else default_bag_count
  var tally = Tally { limits: limits_from(numbers[min(1, numbers.size)..]) }
  for seed in 0..bag_count {
    var rng = random.new(u64(seed))
    kinds = List.filled_by([1, 1, 4, 60, 250][rng.below(5)], kind => "{kind}")
    bag = any_hard_bag(edit rng, kinds)
    for longest in [3, 5, 8, 16, 32, 64] {
      item = Item { id: -1, shape: any_awkward_shape(edit rng, longest), kind: kinds[0] }
      tally.measure("bag {seed}", bag, item)
    }

    // These are the slowest for the ordinary pickup that a repack starts with.
    patterned = any_patterned_bag(edit rng)
    for _ in 0..4 {
      tally.measure("patterned bag {seed}", patterned, any_block_or_small_item(edit rng))
    }
  }

  for outcome, count in tally.outcomes { Console.print("{outcome}: {count}") }
  Console.print("The slowest took {tally.slowest}.")
  if tally.slowest <= time_limit { 0 } else { 1 }
}

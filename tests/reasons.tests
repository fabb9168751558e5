// Checks the reasons that are given on random crowded bags, whose pockets overlap and are shared.

import backpack { Bag, Item, Limits, Place, Pocket, Refusal, Shape }
import random { Rng }
import ./model { can_repack, plain_fits, plain_refusal }
import ./samples { any_kind, any_shape, any_upright_place }

// The bags to draw. An item's box is at most `longest` cells each way.
data Sample { width: Int, height: Int, kind_count: Int, longest: Int }

fn any_item_within(edit rng: Rng, id: Int, sample: Sample, longest: Int) -> Item {
  width = 1 + rng.below(min(longest, sample.width))
  height = 1 + rng.below(min(longest, sample.height))
  Item {
    id,
    shape: any_shape(edit rng, width, height, 70),
    kind: any_kind(edit rng, sample.kind_count),
  }
}

fn any_shared_pocket(edit rng: Rng, sample: Sample) -> Pocket {
  width = 1 + rng.below(sample.width.ceil_div(2))
  height = 1 + rng.below(sample.height.ceil_div(2))
  place = any_upright_place(edit rng, sample.width, sample.height)
  percent = 10 + rng.below(70)
  var kinds = List<Text>()
  for kind in 0..sample.kind_count {
    if rng.below(100) < percent { kinds.push("{kind}") }
  }

  Pocket { shape: any_shape(edit rng, width, height, 80), place, kinds }
}

// Items are dropped wherever they fit, so many of them lie outside their own pockets.
fn crowded_bag(edit rng: Rng, sample: Sample) -> Bag {
  pockets =
    List.filled_by(2 + rng.below(sample.kind_count), _ => any_shared_pocket(edit rng, sample))
  var bag = Bag(Shape.rectangle(sample.width, sample.height), pockets), misses = 0
  patience = 1 + rng.below(4)
  while misses < patience {
    item = any_item_within(edit rng, bag.entries.size, sample, sample.longest)
    place = rng.choice(bag.fits(item)) else {
      misses += 1
      continue
    }

    bag.put(item, place)
    bag.set_pinned(item.id, rng.below(4) == 0)
  }

  bag
}

fn reason(bag: Bag, item: Item, limits: Limits) -> Refusal? {
  _ = bag.plan(item, limits) catch Refusal(refusal) { return refusal }
  none
}

const all_limits = [
  Limits {},
  Limits { max_moves: 0 },
  Limits { max_moves: 1 },
  Limits { max_steps: 0 },
]

test "the reason is the one that counting cells gives, whatever the limits" {
  set_time_limit(120s)
  (sample, bag_count) = each(
    (Sample { width: 8, height: 1, kind_count: 4, longest: 2 }, 600),
    (Sample { width: 5, height: 4, kind_count: 6, longest: 2 }, 300),
    (Sample { width: 11, height: 7, kind_count: 24, longest: 2 }, 60),
  )

  var rng = random.new(1), seen = List<Refusal>()
  for _ in 0..bag_count {
    bag = crowded_bag(edit rng, sample)
    for _ in 0..4 {
      item = any_item_within(edit rng, -1, sample, sample.longest + 2)
      if not plain_fits(bag, item).is_empty() { continue }
      expected = plain_refusal(bag, item)
      seen.push_unique(expected)

      // Without moves there's no search, whose answer play.tests checks.
      expect reason(bag, item, Limits { max_moves: 0 }) == expected
      if expected != :too_scattered {
        for limits in all_limits { expect reason(bag, item, limits) == expected }
      }
    }
  }

  expect seen.has(:only_pockets_left) and seen.has(:pins_in_the_way) and seen.has(:too_scattered)
}

// Anything may lie on the first three cells. Each of the others takes two kinds with close numbers,
// and most hold the higher one, so room is only made by a long chain of moves.
fn chained_row(edit rng: Rng, width: Int) -> Bag {
  pockets = List.filled_by(width - 3, i => Pocket {
    shape: Shape.rectangle(1, 1),
    place: Place { x: i + 3, y: 0 },
    kinds: ["{i / 4}", "{i / 4 + 1 + rng.below(5) / 4}"],
  })

  var bag = Bag(Shape.rectangle(width, 1), pockets)
  for x in 0..width {
    if x >= 3 and rng.below(width * 8) < x { continue }
    kind = if x < 3 {
      "0"
    } else {
      pockets[x - 3].kinds[if rng.below(6) == 0 { 0 } else { 1 }]
    }

    bag.put(Item { id: x, shape: Shape.rectangle(1, 1), kind }, Place { x, y: 0 })
    bag.set_pinned(x, rng.below(12) == 0)
  }

  bag
}

test "the count follows goods through long chains of pockets" {
  set_time_limit(120s)
  var rng = random.new(1), seen = List<Refusal>()
  for _ in 0..200 {
    bag = chained_row(edit rng, 20 + rng.below(70))
    coin = Item { id: -1, shape: Shape.rectangle(1 + rng.below(3), 1) }
    expected = plain_refusal(bag, coin)
    seen.push_unique(expected)
    expect reason(bag, coin, Limits { max_moves: 0 }) == expected
  }

  expect seen.has(:only_pockets_left) and seen.has(:pins_in_the_way) and seen.has(:too_scattered)
}

// This one counts nothing. It tries every way of packing the bag, with any number of moves.
test "a reason never sends the player to tidy in vain, or hides a way to make room" {
  set_time_limit(120s)
  sample = Sample { width: 6, height: 1, kind_count: 4, longest: each(1, 2) }
  var rng = random.new(1), seen = List<Refusal>()
  for _ in 0..1000 {
    bag = crowded_bag(edit rng, sample)
    item = any_item_within(edit rng, -1, sample, sample.longest)
    loose = bag.entries.filter(entry => not entry.is_pinned).map(entry => entry.item)
    tidying_helps = can_repack(bag, [item] + loose)
    unpinning_helps = can_repack(bag, [item] + bag.entries.map(entry => entry.item))

    // Larger items may also be kept out by their shapes.
    is_all_single_cells = sample.longest == 1
    for limits in all_limits {
      refusal = reason(bag, item, limits) else continue
      seen.push_unique(refusal)
      match refusal {
        :too_big | :pockets_in_the_way | :full(_) | :only_pockets_left => expect not unpinning_helps
        :pins_in_the_way =>
          expect not tidying_helps and (unpinning_helps or not is_all_single_cells)
        :too_scattered | :out_of_steps => expect tidying_helps or not is_all_single_cells
        :no_arrangement => panic("only a repack gives this reason")
      }
    }
  }

  expect seen.has(:only_pockets_left) and seen.has(:pins_in_the_way) and seen.has(:out_of_steps)
}

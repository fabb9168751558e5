// Loots random bags, and compares each plan, and the exact number of steps that it needs, with the
// plain search's.

import backpack { Bag, Item, Limits, Plan, Refusal }
import random { Rng }
import ./samples { Mix, any_empty_bag, any_loot, drop_any, no_limit }
import ./steps { plain_search }

const common_shapes: List<Text> = [
  "#", "##", "###", "##/#.", "####", "##/##", "###/.#.", "###/#..", ".##/##.", "#.#/###",
  "##/##/#.", "###/###", "###/#.#/###", "#####/##...", "####/####/####",
]

fn answer(bag: Bag, item: Item, limits: Limits) -> (Plan?, Refusal?) {
  (bag.plan(item, limits), none) catch Refusal(refusal) { (none, refusal) }
}

// Returns the number of moves, or none if the item is refused.
fn compare(edit rng: Rng, bag: Bag, item: Item) -> Int? {
  if answer(bag, item, Limits { max_moves: 0 }).1 != :too_scattered { return none }
  max_moves = if rng.below(8) == 0 { 1 } else { 2 }
  (plan, steps) = plain_search(bag, item, max_moves)
  refusal: Refusal? = if plan is none { :too_scattered } else { none }
  for max_steps in [steps, steps + rng.below(4 * steps + 1), no_limit] {
    expect answer(bag, item, Limits { max_moves, max_steps }) == (plan, refusal)
  }

  for max_steps in [steps - 1, rng.below(steps + 1) - 1] {
    if max_steps < 0 { continue }
    expect answer(bag, item, Limits { max_moves, max_steps }).1 == :out_of_steps
  }

  plan.map(found => found.moves.size)
}

// Fills a bag, and then goes on picking things up and dropping one after each refusal. Returns the
// outcomes that were compared.
fn loot(seed: u64, width: Int, height: Int, rounds: Int) -> Set<Int?> {
  var rng = random.new(seed), outcomes = Set<Int?>()
  var bag = any_empty_bag(edit rng, width, height)
  mix = Mix { common: common_shapes, random: [0, 10, 100][rng.below(3)], out_of: 100 }
  filling = width * height / 2
  for id in 0..filling + rounds {
    item = any_loot(edit rng, id, mix)
    if id >= filling { outcomes.add(compare(edit rng, bag, item)) }
    _ = bag.add(item, Limits { max_moves: if id < filling { 0 } else { 2 } }) catch _ {
      if id < filling and rng.below(4) > 0 { continue }
      drop_any(edit rng, edit bag)
      continue
    }

    bag.set_pinned(id, rng.below(12) == 0)
  }

  outcomes
}

test "small bags need just the steps that the plain search counts" {
  set_time_limit(120s)
  (width, height) = each((4, 3), (1, 30), (30, 1), (6, 5), (10, 6), (3, 25))
  var outcomes = Set<Int?>()
  for seed in 0..10 { outcomes.add_all(loot(u64(seed), width, height, 40)) }
  expect outcomes.has(1) and outcomes.has(none)
}

test "so do bags of many words" {
  set_time_limit(120s)
  (width, height) = each((17, 16), (10, 30), (64, 5), (70, 4))
  expect loot(each(1, 2, 3), width, height, 12).size > 1
}

test "so do any others" (seed: u64, width: u8, height: u8) {
  _ = loot(seed, 1 + width % 12, 1 + height % 8, 8)
}

// Plays at random, and compares each outcome with the plain version's.

import backpack { Bag, Item }
import random
import ./carried_out { expect_carried_out }
import ./model { fewest_moves, plain_refusal }
import ./samples { any_empty_bag, any_item, drop_any }

// Returns the number of moves, or the refusal's text.
fn add_and_compare(edit bag: Bag, item: Item) -> Text {
  before = copy bag
  fewest = fewest_moves(bag, item)
  plan = bag.add(item) catch refusal {
    expect fewest is none and "{refusal}" == "{plain_refusal(before, item)}"
    expect bag.entries == before.entries
    return "{refusal}"
  }

  expect plan.moves.size == fewest and plan == before.plan(item)
  expect_carried_out(before, bag, item, plan)
  "{plan.moves.size}"
}

// Scatters items about, pins and drops some, and adds the rest. It counts each kind of outcome.
fn play(seed: u64, width: Int, height: Int, rounds: Int, edit outcomes: Map<Text, Int>) {
  var rng = random.new(seed)
  var bag = any_empty_bag(edit rng, width, height)
  for id in 0..rounds {
    item = any_item(edit rng, id, 4)
    if rng.choice(bag.fits(item)) is some(place) and rng.below(4) > 0 {
      bag.put(item, place)
      bag.set_pinned(id, rng.below(7) == 0)
      continue
    }

    outcomes.increment(add_and_compare(edit bag, item))
    if rng.below(5) == 0 { drop_any(edit rng, edit bag) }
  }
}

test "small bags behave as the plain version does, in every kind of outcome" {
  set_time_limit(120s)
  var outcomes = Map<Text, Int>()
  for seed in 0..200 {
    play(u64(seed), 2 + seed % 6, 2 + seed % 5, 24, edit outcomes)
  }

  for outcome in ["0", "1", "2"] { expect (outcomes.get(outcome) else 0) >= 100 }
}

test "so do bags of more than one word" {
  set_time_limit(120s)
  (width, height) = each((9, 8), (35, 2), (3, 25))
  var outcomes = Map<Text, Int>()
  play(each(1, 2), width, height, 40, edit outcomes)
  expect outcomes.has("1") or outcomes.has("2")
}

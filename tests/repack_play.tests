// Repacks random bags, and compares the answers with the plain version's.

import backpack { Bag, Item, Refusal, RepackLimits, Shape }
import random { Rng }
import ../bench/common/crowds { disturb }
import ./model { clashes_with_one, has_arrangement, three_would_do }
import ./repacked { Answer, checked_repack, preview }
import ./samples { Mix, any_empty_bag, any_item, any_loot, any_shape, drop_any, no_limit }

// Half have a common shape, so that there are twins, and items that are nearly twins.
const twins = Mix { common: ["#", "##", "#/#", "##/#.", "##/##", "###/.#."], random: 1, out_of: 2 }

// Scatters items about, and pins and drops some. It calls `pick_up` for each that doesn't fit.
fn play(seed: u64, width: Int, height: Int, rounds: Int, pick_up: fn(edit Bag, Item)) {
  var rng = random.new(seed)
  var bag = any_empty_bag(edit rng, width, height)
  for id in 0..rounds {
    item = any_loot(edit rng, id, twins)
    if rng.choice(bag.fits(item)) is some(place) {
      bag.put(item, place)
      bag.set_pinned(id, rng.below(10) == 0)
      continue
    }

    pick_up(edit bag, item)
    if rng.below(4) == 0 { drop_any(edit rng, edit bag) }
  }
}

// Every other item skips the search for two moves, so that the further search gets easy bags too.
fn repack_and_compare(edit bag: Bag, item: Item) -> Answer {
  before = copy bag
  max_steps = if item.id % 2 == 0 { 0 } else { RepackLimits {}.max_steps }
  answer = checked_repack(edit bag, item, RepackLimits { max_steps, max_repack_steps: no_limit })
  expect answer != :refused(:out_of_steps)
  if answer == :refused(:no_arrangement) { expect not has_arrangement(before, item) }
  if answer is :packed(plan) and plan.moves.size > 3 { expect not three_would_do(before, item) }
  answer
}

test "with enough steps, a repack finds an arrangement unless there is none" {
  set_time_limit(120s)
  var deep = 0, hopeless = 0
  for seed in 0..800 {
    play(u64(seed), 2 + seed % 4, 2 + seed % 3, 24, (edit bag, item) => {
      answer = repack_and_compare(edit bag, item)
      deep += Int(answer is :packed(plan) and plan.moves.size > 2)
      hopeless += Int(answer == :refused(:no_arrangement))
    })
  }

  expect deep >= 50 and hopeless >= 50
}

test "so it does in any other small bag" (seed: u64, width: u8, height: u8) {
  play(seed, 1 + width % 5, 1 + height % 4, 16, (edit bag, item) => {
    _ = repack_and_compare(edit bag, item)
  })
}

// Fills a bag with loot, each at its first place, and pins some. Single cells would make it easy.
fn tight_bag(edit rng: Rng, width: Int, height: Int) -> Bag {
  var bag = any_empty_bag(edit rng, width, height)
  loot = List.filled_by(width * height / 2, id => any_loot(edit rng, id, twins))
  for item in loot.filter(each => each.shape.area > 1) {
    bag.put(item, bag.fits(item).first() else continue)
    bag.set_pinned(item.id, rng.below(10) == 0)
  }

  bag
}

test "with enough steps, three moves undo any three drags, among pockets, pins and odd shapes" {
  set_time_limit(120s)
  (width, height, count) = each((6, 5, 1500), (9, 8, 600), (70, 4, 60), (3, 90, 60), (17, 16, 60))
  var rng = random.new(1), deep = 0
  for i in 0..count {
    var bag = tight_bag(edit rng, width, height)
    item = disturb(edit rng, edit bag) else continue
    max_steps = if i % 2 == 0 { 0 } else { RepackLimits {}.max_steps }
    answer = checked_repack(edit bag, item, RepackLimits { max_steps, max_repack_steps: no_limit })
    expect answer is :packed(plan) and plan.moves.size <= 3
    deep += Int(answer is :packed(plan) and plan.moves.size == 3)
  }

  expect deep > 0
}

// It reaches most of the way across the bag or down it, and may have gaps.
fn any_pole(edit rng: Rng, width: Int, height: Int) -> Shape {
  if rng.below(2) == 0 { return any_shape(edit rng, width - rng.below(2), 1, 95) }
  any_shape(edit rng, 1 + rng.below(2), height - rng.below(2), 95)
}

test "the default steps tell that there's no arrangement if the new item clashes with any one" {
  set_time_limit(120s)
  (width, height) = each((10, 6), (16, 6), (12, 10))
  var rng = random.new(1), clashes = 0
  for _ in 0..600 {
    var bag = any_empty_bag(edit rng, width, height)
    for id in 0..2 + width * height / 16 {
      outline = if id < 2 {
        any_pole(edit rng, width, height)
      } else {
        any_shape(edit rng, 3 + rng.below(2), 3, 90)
      }

      item = Item { ..any_item(edit rng, id, 1), shape: outline, can_rotate: rng.below(2) == 0 }
      bag.put(item, rng.choice(bag.fits(item)) else continue)
      bag.set_pinned(id, rng.below(15) == 0)
    }

    new = Item { ..any_item(edit rng, -1, 1), shape: any_pole(edit rng, width, height) }
    _ = bag.plan(new) catch refusal {
      if refusal is Refusal(:too_scattered) and clashes_with_one(bag, new) {
        expect preview(bag, new) == :refused(:no_arrangement)
        clashes += 1
      }
    }
  }

  expect clashes >= 10
}

test "bags of more than one word or block are repacked safely" {
  set_time_limit(120s)
  (width, height) = each((9, 8), (70, 4), (3, 90), (17, 16))
  var moved = 0
  play(1, width, height, width * height / 2, (edit bag, item) => {
    limits = RepackLimits { max_steps: 0, max_repack_steps: 300_000 }
    if checked_repack(edit bag, item, limits) is :packed(plan) { moved += plan.moves.size }
  })

  expect moved > 0
}

test "more steps never turn an answer into giving up" {
  set_time_limit(120s)
  for seed in 0..30 {
    play(u64(seed), 4 + seed % 4, 3 + seed % 3, 24, (edit bag, item) => {
      var earlier: Answer = :refused(:out_of_steps), max_repack_steps = 0
      while max_repack_steps < 500_000 {
        answer = preview(bag, item, RepackLimits { max_steps: 0, max_repack_steps })
        match earlier {
          :packed(was) => expect answer is :packed(plan) and plan.moves.size <= was.moves.size
          :refused(reason) => expect reason == :out_of_steps or answer == earlier
        }

        (earlier, max_repack_steps) = (answer, 2 * max_repack_steps + 300)
      }
    })
  }
}

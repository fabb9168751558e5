// Measures how often a repack finds a way at the default limits, and how many items it moves.

import backpack { Item, Shape }
import random
import ../bench/common/crowds {
  each_disturbed_bag, each_stuck_pickup, half_full, loot, pocketed, small_things, tetromino_goods,
}
import ./model { cells_of }
import ./repacked { checked_repack, preview }

test "a large item always goes in a half-full bag, for at most five moves on average" {
  set_time_limit(120s)
  goods = each(small_things, tetromino_goods)
  var rng = random.new(1), moves = List<Int>()
  for i in 0..400 {
    var bag = half_full(edit rng, 10, goods)
    (width, height) = [(5, 5), (4, 6), (3, 8), (2, 10)][i % 4]
    item = Item { id: -1, shape: Shape.rectangle(width, height) }
    :packed(plan) = checked_repack(edit bag, item) else panic("bag {i} refused it")
    if plan.moves.size > 2 { moves.push(plan.moves.size) }
  }

  expect moves.size > 200 and moves.sum() <= 5 * moves.size
}

test "in ordinary looting, 19 repacks in 20 succeed, and move few items" {
  set_time_limit(120s)
  (empty, most_moves) = each((pocketed(10, 6, 1, 6), 8), (pocketed(12, 12, 2, 12), 12))
  var count = 0, moves = List<Int>()
  each_stuck_pickup(empty, loot, 100, (bag, item) => {
    expect bag.plan(item) fails :too_scattered
    count += 1
    var scratch = copy bag
    if checked_repack(edit scratch, item) is :packed(plan) { moves.push(plan.moves.size) }
  })

  expect count > 200 and 20 * moves.size >= 19 * count and moves.sum() <= most_moves * moves.size
}

test "a repack of a large and crowded bag leaves most of it alone" {
  set_time_limit(120s)
  var moves = List<Int>()
  each_stuck_pickup(pocketed(32, 32, 2, 12), loot, 1, (bag, item) => {
    :packed(plan) = preview(bag, item) else panic("item {item.id} was refused")
    moves.push(plan.moves.size)
  })

  expect moves.size > 20 and moves.sum() <= 6 * moves.size
}

test "an item of hundreds of cells moves no more than what lay under it" {
  set_time_limit(120s)
  var rng = random.new(1)
  var bag = half_full(edit rng, 40, small_things)
  before = copy bag
  :packed(plan) = checked_repack(edit bag, Item { id: -1, shape: Shape.rectangle(15, 15) })
    else panic("it was refused")
  under =
    cells_of(Shape.rectangle(15, 15), plan.place).filter_map(((x, y)) => before.at(x, y)?.item.id)
  expect Set.of(plan.moves.map(move => move.id)) == Set.of(under)
}

// Returns how many items each repack moved. None may be refused.
fn moves_in_disturbed_bags(width: Int, height: Int, count: Int) -> List<Int> {
  var moves = List<Int>()
  each_disturbed_bag(width, height, count, (bag, item) => {
    :packed(plan) = preview(bag, item) else panic("bag {moves.size} refused it")
    moves.push(plan.moves.size)
  })

  moves
}

test "a backpack full of boxes that three drags have disturbed takes just three moves" {
  set_time_limit(120s)
  (width, height) = each((10, 6), (12, 12))
  moves = moves_in_disturbed_bags(width, height, 3000)
  expect moves.size > 500 and moves.count(count => count != 3) == 0
}

test "a chest full of boxes takes more than eight at most once in 300" {
  set_time_limit(120s)
  moves = moves_in_disturbed_bags(24, 24, 2000)
  expect moves.size > 300 and 300 * moves.count(count => count > 8) <= moves.size
}

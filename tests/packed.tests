// Makes every kind of call at random. After each, no items overlap, stick out of the bag or lie in
// a pocket for other goods, and the bag reads as its entries say.

import backpack { Bag, Item }
import random { Rng }
import ./model { covered, is_sound, plain_obstacle }
import ./samples { any_empty_bag, any_item, any_place }

fn expect_cells_match_entries(bag: Bag) {
  var ids = Map<(Int, Int), Int>()
  for entry in bag.entries {
    for cell in covered([entry]) { ids[cell] = entry.item.id }
  }

  for y in -1..=bag.layout.outline.height {
    for x in -1..=bag.layout.outline.width { expect bag.at(x, y)?.item.id == ids.get((x, y)) }
  }
}

// The ids are few and in no order, so an item often has the id of another that's in the bag.
fn any_call(edit rng: Rng, edit bag: Bag, item: Item) {
  place = any_place(edit rng, bag.layout.outline)
  expect bag.obstacle(item, place) == plain_obstacle(bag, item, place)

  before = copy bag.entries
  {
    match rng.below(8) {
      0 => _ = bag.remove(item.id)
      1 => bag.set_pinned(item.id, rng.below(2) == 0)
      2 | 3 => bag.move(item.id, place)
      4 | 5 => bag.put(item, place)
      else => _ = bag.add(item)
    }
  } catch _ {
    expect bag.entries == before
  }
}

fn play(seed: u64, width: Int, height: Int, longest: Int, calls: Int) {
  var rng = random.new(seed)
  var bag = any_empty_bag(edit rng, width, height)
  for _ in 0..calls {
    item = any_item(edit rng, rng.below(30) - 15, longest)
    any_call(edit rng, edit bag, item)
    expect is_sound(bag)
    expect_cells_match_entries(bag)
  }
}

test "a small bag stays packed, whatever is done to it" (seed: u64, width: u8, height: u8) {
  play(seed, 1 + width % 9, 1 + height % 7, 4, 60)
}

test "so does a large one, with few items or with large ones" {
  set_time_limit(120s)
  play(each(1, 2), 40, 12, each(4, 30), 150)
}

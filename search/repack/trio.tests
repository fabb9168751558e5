// Runs the trio search alone, since in a repack the other searches would hide most of its misses.

import random
import ../../backpack { Bag, Item, Place, Shape }
import ../../bench/common/shapes { shape }
import ../../tests/model { fewest_moves, three_would_do }
import ../../tests/pictures { plain_bag_of }
import ../../tests/samples { Mix, any_empty_bag, any_loot, no_limit }
import ../meter { Meter }
import ../shortcut/scenes { scene_of }

// Returns how many items its plan moves, if it finds one. The item must not fit as things stand.
fn moves_found(bag: Bag, item: Item) -> Int? {
  scene = try scene_of(bag, item)
  cargo = Cargo { board: scene.board, new: scene.newcomer() }
  var trio = TrioSearch(cargo), meter = Meter(no_limit)
  while not trio.has_ended() {
    if trio.advance(edit meter) is some(spots) { return cargo.arrangement(spots).moves.size }
  }

  none
}

// Most are bars, so that many have the same cells but another picture, kind or freedom to turn.
const bars = Mix { common: ["##", "#/#", "###", "#/#/#"], random: 1, out_of: 3, longest: 3 }

test "it finds a plan just if one of at most three moves makes room" {
  set_time_limit(120s)
  var rng = random.new(1), needed_three = 0, needed_more = 0
  for i in 0..1500 {
    var bag = any_empty_bag(edit rng, 3 + i % 3, 3 + i % 2)
    for id in 0..12 {
      item = any_loot(edit rng, id, bars)
      if rng.choice(bag.fits(item)) is some(place) {
        bag.put(item, place)
        bag.set_pinned(id, rng.below(15) == 0)
        continue
      }

      if bag.entries.sum(entry => entry.item.shape.area) + item.shape.area
          > bag.layout.outline.area {
        continue
      }

      two_would_do = fewest_moves(bag, item) is not none
      moves = moves_found(bag, item)
      expect (moves is not none) == (two_would_do or three_would_do(bag, item))
      expect (moves else 0) <= 3
      needed_three += Int(moves is not none and not two_would_do)
      needed_more += Int(moves is none)
    }
  }

  expect needed_three >= 50 and needed_more >= 50
}

test "a stage that's dropped in a large bag is run again" {
  // With 30,000 more items below it, listing any landings takes more than the first allowance.
  small = plain_bag_of("aaaiibbcdd/..gggbbce./.ffffbbce./hhh.kbbce./jjl.kmnnpp/qqlrrmoooo")
  var bag = Bag(Shape.rectangle(10, 3006))
  for entry in small.entries { bag.put(entry.item, entry.place) }
  for y in 6..3006 {
    for x in 0..10 {
      bag.put(Item { id: -bag.entries.size, shape: shape("#") }, Place { x, y })
    }
  }

  expect moves_found(bag, Item { id: 0, shape: Shape.rectangle(4, 2) }) == 3
}

// A repack has no slow model that says which plan it finds, or how many steps that takes. Both
// depend on the prices of steps and on the order that its searches run in, so this records them. If
// one of these tests fails, a change has given games other answers.

import backpack { Bag, Item, Place, Pocket, RepackLimits, Shape }
import ../bench/common/crowds { Goods, each_stuck_pickup, loot, pocketed, tetromino_goods }
import ../bench/common/shapes { shape }
import ./pictures { plain_bag_of }
import ./repacked { preview }

// Returns the lowest `max_repack_steps` that gives the same answer as the default.
fn steps_needed(bag: Bag, item: Item) -> Int {
  answer = preview(bag, item)
  var too_few = -1, enough = Int(RepackLimits {}.max_repack_steps)
  while enough - too_few > 1 {
    max_repack_steps = (too_few + enough) / 2
    if preview(bag, item, RepackLimits { max_repack_steps }) == answer {
      enough = max_repack_steps
    } else {
      too_few = max_repack_steps
    }
  }

  enough
}

// Returns a checksum of every plan and refusal, and the steps that they need in all.
fn answers_in(empty: Bag, goods: [Goods], runs: Int) -> (u32, Int) {
  var checksum: u32 = 0, steps = 0
  each_stuck_pickup(empty, goods, runs, (bag, item) => {
    for byte in "{preview(bag, item)}".bytes { checksum = checksum *% 31 +% u32(byte) }
    steps += steps_needed(bag, item)
  })

  (checksum, steps)
}

test "repacks of loot give the same plans after the same steps" {
  set_time_limit(120s)
  expect answers_in(pocketed(12, 12, 2, 12), loot, 10) == (3026865419, 9601298)
}

test "so do those in a tight bag" {
  set_time_limit(120s)
  expect answers_in(Bag(Shape.rectangle(6, 6)), tetromino_goods, 4) == (2434464215, 3104032)
}

test "backtracking rules out any way after the same steps" {
  (bag, tee) = (plain_bag_of("aaaa./bbddd/bbccd/.cc.."), Item { id: -1, shape: shape("###/.#.") })
  expect preview(bag, tee) == :refused(:no_arrangement) and steps_needed(bag, tee) == 325117
}

// The staff comes after this many gems of different kinds, which the clash search tries first.
test "so does a clash, whether it's found within its head start or after it" {
  set_time_limit(120s)
  (count, steps) = each((10, 14467), (1200, 2030269))
  (outline, kinds) = (Shape.rectangle(64, 24), List.filled_by(count, kind => "{kind}"))
  var bag = Bag(outline, [Pocket { shape: outline, place: Place { x: 0, y: 0 }, kinds }])
  for id, kind in kinds {
    bag.put(Item { id, shape: shape("#"), kind }, Place { x: id % 63, y: id / 63 })
  }

  staff = Item { id: -1, shape: Shape.rectangle(1, 24), kind: "0", can_rotate: false }
  bag.put(staff, Place { x: 63, y: 0 })
  spear = Item { id: -2, shape: Shape.rectangle(64, 1), kind: "0" }
  expect preview(bag, spear) == :refused(:no_arrangement) and steps_needed(bag, spear) == steps
}

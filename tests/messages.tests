// Checks the exact words of refusals, which a game may show to its player.

import backpack { Bag, Item, Place }
import ./pictures { bag_of, column, goods, pocket }

// Item 7 is pinned on column 1, and column 3 is for ammo.
fn belt() -> Bag {
  var bag = bag_of("....", [pocket("ammo", "#", 3, 0)])
  bag.put(goods(7), column(1))
  bag.set_pinned(7, true)
  bag
}

test "a bad place is refused with what's wrong with it" {
  (place, message) = each(
    (Place { x: 0, y: 0, rotation: :right }, "the item can't be turned"),
    (column(4), "the item would stick out of the bag"),
    (column(3), "the item would lie in a pocket for other goods"),
    (column(1), "item 7 is in the way"),
  )

  var bag = belt()
  expect bag.put(Item { ..goods(8), can_rotate: false }, place) fails error and "{error}" == message
}

test "so is an id that's taken or unknown" {
  var bag = belt()
  expect bag.put(goods(7), column(0)) fails error and "{error}" == "item 7 is already in the bag"
  expect bag.remove(9) fails error and "{error}" == "item 9 isn't in the bag"
}

test "a pinned item has fits and clear places, but can't be moved to them" {
  var bag = belt()
  expect bag.fits(goods(7)) == [column(0), column(1), column(2)]
  expect bag.obstacle(goods(7), column(0)) is none
  expect bag.move(7, column(0)) fails error and "{error}" == "item 7 is pinned"
}

test "a pickup is refused for pins, or for pockets" {
  (picture, message) =
    each(("##", "pinned items are in the way"), ("####", "pockets for other goods are in the way"))

  var bag = belt()
  expect bag.add(goods(8, picture)) fails error and "{error}" == message
}

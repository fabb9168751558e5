// Random pickups that two moves aren't enough for.

import backpack { Bag, Item, Place, Pocket, Refusal, RepackLimits, Shape }
import random { Rng }
import ./shapes { shape, tetrominoes }

pub data Goods { picture: Text, weight: Int = 1, kind: Text = "" }

pub const tetromino_goods: List<Goods> = tetrominoes.map(picture => Goods { picture })

// Each size from one to four cells is as likely as the others.
pub const small_things: List<Goods> = tetromino_goods + [
  Goods { picture: "#", weight: 7 },
  Goods { picture: "##", weight: 7 },
  Goods { picture: "###", weight: 3 },
  Goods { picture: "##/#.", weight: 4 },
]

pub const loot: List<Goods> = [
  Goods { picture: "#", weight: 4 },
  Goods { picture: "#/#", weight: 3 },
  Goods { picture: "##/##", weight: 3 },
  Goods { picture: "#/#/#", weight: 2 },
  Goods { picture: "##/##/##", weight: 2 },
  Goods { picture: "#./##", weight: 2 },
  Goods { picture: "###/.#." },
  Goods { picture: "##/#./#." },
  Goods { picture: "#/#/#/#" },
  Goods { picture: "##/##/##/##" },
  Goods { picture: "#.#/###" },
  Goods { picture: "#/#", weight: 4, kind: "ammo" },
  Goods { picture: "#", weight: 2, kind: "potion" },
]

fn any_item(edit rng: Rng, id: Int, all_goods: [Goods]) -> Item {
  goods = all_goods[rng.weighted(all_goods.map(each => F64(each.weight))) else panic("no goods")]
  Item { id, shape: shape(goods.picture), kind: goods.kind }
}

// Puts items at random places in a plain square bag, until they cover half of it.
pub fn half_full(edit rng: Rng, side: Int, goods: [Goods]) -> Bag {
  var bag = Bag(Shape.rectangle(side, side)), covered = 0
  while 2 * covered < side * side {
    item = any_item(edit rng, bag.entries.size, goods)
    bag.put(item, rng.choice(bag.fits(item)) else continue)
    covered += item.shape.area
  }

  bag
}

// The ammo pocket is at the top right, and the potion pocket at the bottom left.
pub fn pocketed(width: Int, height: Int, ammo_width: Int, potion_width: Int) -> Bag {
  ammo = Shape.rectangle(ammo_width, 4)
  potions = Shape.rectangle(potion_width, 1)
  Bag(Shape.rectangle(width, height), [
    Pocket { shape: ammo, place: Place { x: width - ammo_width, y: 0 }, kinds: ["ammo"] },
    Pocket { shape: potions, place: Place { x: 0, y: height - 1 }, kinds: ["potion"] },
  ])
}

// These are the rectangles of 2 to 8 cells that have no side over 4.
const boxes = [
  (1, 2),
  (2, 1),
  (1, 3),
  (3, 1),
  (1, 4),
  (4, 1),
  (2, 2),
  (2, 3),
  (3, 2),
  (2, 4),
  (4, 2),
]

// Puts each box at its first place in reading order, until 30 in a row don't fit.
fn full_of_boxes(edit rng: Rng, width: Int, height: Int) -> Bag {
  var bag = Bag(Shape.rectangle(width, height)), misses = 0
  while misses < 30 {
    size = boxes[rng.below(boxes.size)]
    item = Item { id: bag.entries.size, shape: Shape.rectangle(size.0, size.1) }
    misses += 1
    bag.put(item, bag.fits(item).min_by(place => (place.y, place.x)) else continue)
    misses = 0
  }

  bag
}

// Takes out one of the largest unpinned items and returns it, and drags up to three others to
// random places. So three moves are enough to make room for it again.
pub fn disturb(edit rng: Rng, edit bag: Bag) -> Item? {
  var items = bag.entries.filter(entry => not entry.is_pinned).map(entry => entry.item)
  rng.shuffle(edit items)
  items.sort_by(item => item.shape.area)
  taken = bag.remove((try items.pop()).id)

  rng.shuffle(edit items)
  var drags = 0
  for item in items {
    home = bag.get(item.id)?.place
    bag.move(item.id, rng.choice(bag.fits(item).filter(place => place != home)) else continue)
    drags += 1
    if drags == 3 { break }
  }

  taken
}

// Disturbs bags that are full of boxes, and visits those where an ordinary pickup is refused.
pub fn each_disturbed_bag(width: Int, height: Int, count: Int, visit: fn(Bag, Item)) {
  var rng = random.new(1)
  for _ in 0..count {
    var bag = full_of_boxes(edit rng, width, height)
    item = disturb(edit rng, edit bag) else panic("a box fits in the bag")
    _ = bag.plan(item) catch _ { visit(bag, item) }
  }
}

// Each run makes an ordinary pickup for each of the bag's cells, pins one item in twenty, and drops
// two after each refusal. This visits the pickups that a repack would search further for.
pub fn each_stuck_pickup(empty: Bag, goods: [Goods], runs: Int, visit: fn(Bag, Item)) {
  var rng = random.new(1)
  for _ in 0..runs {
    var bag = copy empty
    for id in 0..empty.layout.outline.area {
      item = any_item(edit rng, id, goods)
      _ = bag.add(item) catch Refusal(reason) {
        if reason is :too_scattered | :out_of_steps { visit(bag, item) }
        for _ in 0..2 {
          unpinned = bag.entries.filter(entry => not entry.is_pinned).map(entry => entry.item.id)
          _ = bag.remove(rng.choice(unpinned) else break)
        }

        continue
      }

      bag.set_pinned(id, rng.below(20) == 0)
    }
  }
}

// Two numbers are `max_steps` and `max_repack_steps`. With none, the limits are the defaults.
pub fn limits_from(numbers: [Int]) -> RepackLimits {
  if numbers.is_empty() { return RepackLimits {} }
  [max_steps, max_repack_steps] = numbers else panic("give both limits or neither")
  RepackLimits { max_steps, max_repack_steps }
}

// Random pickups that two moves aren't enough for. The tests and bench/repack.stet share them.

import backpack { Bag, Item, Place, Pocket, Refusal, Shape }
import random { Rng }

pub data Goods { picture: Text, weight: Int = 1, kind: Text = "" }

pub const tetrominoes: List<Goods> = [
  "####", "##/##", "###/.#.", "###/#..", "###/..#", ".##/##.", "##./.##",
].map(picture => Goods { picture })

// Each size from one to four cells is as likely as the others.
pub const small_things: List<Goods> = tetrominoes + [
  Goods { picture: "#", weight: 7 },
  Goods { picture: "##", weight: 7 },
  Goods { picture: "###", weight: 3 },
  Goods { picture: "##/#.", weight: 4 },
]

pub const loot: List<Goods> = [
  Goods { picture: "#", weight: 4 },
  Goods { picture: "#/#", weight: 3 },
  Goods { picture: "##/##", weight: 3 },
  Goods { picture: "#/#/#", weight: 2 },
  Goods { picture: "##/##/##", weight: 2 },
  Goods { picture: "#./##", weight: 2 },
  Goods { picture: "###/.#." },
  Goods { picture: "##/#./#." },
  Goods { picture: "#/#/#/#" },
  Goods { picture: "##/##/##/##" },
  Goods { picture: "#.#/###" },
  Goods { picture: "#/#", weight: 4, kind: "ammo" },
  Goods { picture: "#", weight: 2, kind: "potion" },
]

fn any_item(edit rng: Rng, id: Int, all_goods: [Goods]) -> Item {
  goods = all_goods[rng.weighted(all_goods.map(each => F64(each.weight))) else panic("no goods")]
  Item { id, shape: Shape.parse(goods.picture.replace("/", "\n")), kind: goods.kind }
}

// Puts items at random places in a plain square bag, until they cover half of it.
pub fn half_full(edit rng: Rng, side: Int, goods: [Goods]) -> Bag {
  var bag = Bag(Shape.rectangle(side, side)), covered = 0
  while 2 * covered < side * side {
    item = any_item(edit rng, bag.entries.size, goods)
    bag.put(item, rng.choice(bag.fits(item)) else continue)
    covered += item.shape.area
  }

  bag
}

// The ammo pocket is at the top right, and the potion pocket at the bottom left.
pub fn pocketed(width: Int, height: Int, ammo_width: Int, potion_width: Int) -> Bag {
  ammo = Shape.rectangle(ammo_width, 4)
  potions = Shape.rectangle(potion_width, 1)
  Bag(Shape.rectangle(width, height), [
    Pocket { shape: ammo, place: Place { x: width - ammo_width, y: 0 }, kinds: ["ammo"] },
    Pocket { shape: potions, place: Place { x: 0, y: height - 1 }, kinds: ["potion"] },
  ])
}

// Each run makes an ordinary pickup for each of the bag's cells, pins one item in twenty, and drops
// two after each refusal. This visits the pickups that a repack would search further for.
pub fn each_stuck_pickup(empty: Bag, goods: [Goods], runs: Int, visit: fn(Bag, Item)) {
  var rng = random.new(1)
  for _ in 0..runs {
    var bag = copy empty
    for id in 0..empty.layout.outline.area {
      item = any_item(edit rng, id, goods)
      _ = bag.add(item) catch Refusal(reason) {
        if reason is :too_scattered | :out_of_steps { visit(bag, item) }
        for _ in 0..2 {
          unpinned = bag.entries.filter(entry => not entry.is_pinned).map(entry => entry.item.id)
          _ = bag.remove(rng.choice(unpinned) else break)
        }

        continue
      }

      bag.set_pinned(id, rng.below(20) == 0)
    }
  }
}

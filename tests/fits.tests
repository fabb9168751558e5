import backpack { Bag, Item, Place, Pocket, Shape }
import random
import ./model { cells_of, covered, open_to, plain_fits }
import ./pictures { bag_of, item, pocket }
import ./samples { any_empty_bag, any_item, any_place }

test "every fit of every rotation is found" {
  expect bag_of("..a/.../b.c").fits(item('n', "###/.#.")) == [
    Place { x: 0, y: 1 },
    Place { x: 0, y: 0, rotation: :right },
    Place { x: 0, y: 0, rotation: :upside_down },
    Place { x: 1, y: 0, rotation: :left },
  ]
}

test "an item doesn't wrap around the bag's edge, even through a gap in its shape" {
  expect bag_of("aaa./.bbb").fits(item('n', "##")).is_empty()
  expect bag_of("aa.a/.bbb").fits(item('n', "#.#")).is_empty()
}

test "a rotation that looks like another isn't listed again" {
  expect bag_of("../..").fits(item('n', "##/##")).size == 1
  expect bag_of("../..").fits(item('n', "##")).size == 4
}

test "fits leave out other goods' pockets, and include the item's own cells" {
  bag = bag_of("aa..", [pocket("q", "#", 3, 0)])
  expect bag.fits(item('a', "##")) == [Place { x: 0, y: 0 }, Place { x: 1, y: 0 }]
  expect bag.fits(item('q', "##")) == [Place { x: 2, y: 0 }]
}

test "a pocket loses its blank margins, and only takes kinds that are spelled as it lists them" {
  closed = Pocket { ..pocket("", "#", 2, 0), kinds: [] }
  bag = bag_of("....", [pocket("ammo", "...#", 0, 0), closed])
  (kind, columns) = each(("ammo", "0 1 3"), ("Ammo", "1 3"), ("", "1 3"))
  expect bag.fits(Item { ..item('n', "#"), kind }).map(place => "{place.x}").join(" ") == columns
}

test "an item may be wider than a word" {
  bag = Bag(Shape.rectangle(131, 130))
  expect bag.fits(Item { id: 1, shape: Shape.rectangle(130, 129) }).size == 2 * 2 + 3 * 1
}

// The sizes put the ends of rows and of bags on both sides of a word's end and a vector's.
test "fits match the plain version as a bag is changed by hand" {
  (width, height) = each(
    (1, 1),
    (1, 70),
    (5, 4),
    (8, 8),
    (13, 5),
    (16, 16),
    (10, 26),
    (63, 5),
    (64, 4),
    (65, 4),
    (130, 4),
  )
  var rng = random.new(each(1, 2, 3))
  var bag = any_empty_bag(edit rng, width, height)
  for id in 0..30 {
    longest = if id % 5 == 0 { width } else { 3 }
    new = any_item(edit rng, id, longest)
    places = bag.fits(new)
    expect places == plain_fits(bag, new)
    if rng.choice(places) is some(place) { bag.put(new, place) }

    entry = copy (rng.choice(bag.entries) else continue)
    expect bag.fits(entry.item) == plain_fits(bag, entry.item)
    if rng.below(6) == 0 {
      _ = bag.remove(entry.item.id)
      continue
    }

    place = any_place(edit rng, bag.layout.outline)
    others = covered(bag.entries.filter(other => other.item.id != entry.item.id))
    room = open_to(bag.layout, entry.item).difference(Set.of(others))
    is_legal = cells_of(entry.item.shape, place).all(cell => room.has(cell))
      and (entry.item.can_rotate or place.rotation == :upright)
    expect (bag.obstacle(entry.item, place) is none) == is_legal
    if is_legal { bag.move(entry.item.id, place) }
  }
}

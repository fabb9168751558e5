// Compares the shortcut with the walk, on both sides of each edge of its range.

import random { Rng }
import ../../backpack { Bag, Item, Place, Pocket, Shape }
import ../../bench/common/shapes { shape }
import ../../tests/samples { no_limit }
import ../pickup/walk { walk_through }
import ./foreseen { expect_foreseen }
import ./scenes { Scene, Style, any_scenes, sample_scenes, scene_of }

// Checks it with one move and with two, and returns how it ends with two and no limit on steps.
fn ending_of(scene: Scene) -> Text {
  _ = expect_foreseen(scene, Limits { max_moves: 1, max_steps: no_limit }, steps => [2 * steps])
  expect_foreseen(scene, Limits { max_moves: 2, max_steps: no_limit }, steps => [2 * steps])
}

// The shortcut answers by itself within its range, and leaves the rest to the walk.
fn expect_range(endings: [Text], is_in_range: Bool) {
  expect endings.size >= 2 and endings.all(ending => (ending != "unsure") == is_in_range)
  expect not is_in_range or (endings.has("1 moved") and endings.has("2 moved"))
}

const clutter = ["#", "##", "##/#.", "#.#", "###/.#.", "##/##"]

// Keeps dropping clutter where an item would go, if need be after one or two others had moved.
// Returns how the search for it ends at each stage.
fn crowd_out(edit rng: Rng, take bag: Bag, item: Item, stages: Int) -> List<Text> {
  var endings = List<Text>()
  for _ in 0..1000 {
    if scene_of(bag, item) is some(scene) { endings.push(ending_of(scene)) }
    if endings.size == stages { break }

    place = rng.choice(bag.fits(item)) else (bag.plan(item) catch _ { break }).place
    dropped = Item { id: bag.entries.size, shape: shape(clutter[rng.below(clutter.size)]) }
    on_it =
      bag.fits(dropped).filter(at => item.shape.has(at.x - place.x, at.y - place.y, place.rotation))
    bag.put(dropped, rng.choice(on_it) else continue)
  }

  endings
}

test "the steps last to just the same point, with one move or two" {
  set_time_limit(120s)
  for scene in sample_scenes() { expect ending_of(scene) != "unsure" }
}

test "a bag may have 64 columns" {
  set_time_limit(120s)
  width = each(63, 64, 65)
  var rng = random.new(1), endings = List<Text>()
  for picture in ["###/###/###", "#####/#...#", "#.#.#/#####/..#.."] {
    item = Item { id: -1, shape: shape(picture) }
    endings.append(crowd_out(edit rng, Bag(Shape.rectangle(width, 4)), item, 40))
  }

  expect_range(endings, width <= 64)
}

// Each has a new item, a bag that it nearly fills, and whether the shortcut takes them.
const large_items = [
  // Its area, with and without a tile.
  ((8, 8), (11, 10), true),
  ((16, 4), (20, 6), true),
  ((13, 5), (16, 7), false),
  // Its width and its height.
  ((64, 1), (64, 3), true),
  ((1, 64), (3, 66), true),
  ((1, 65), (3, 66), false),
  // The cells from its first to its last, which are 1024 and 1025.
  ((1, 32), (33, 32), true),
  ((1, 33), (32, 33), false),
  ((1, 17), (64, 17), false),
]

test "a new item may have 64 cells, and span 1024" {
  set_time_limit(120s)
  ((width, height), (bag_width, bag_height), is_in_range) = each(large_items)
  var rng = random.new(1)
  item = Item { id: -1, shape: Shape.rectangle(width, height) }
  expect_range(
    crowd_out(edit rng, Bag(Shape.rectangle(bag_width, bag_height)), item, 120),
    is_in_range,
  )
}

test "an item of any size may be the one that makes way" {
  set_time_limit(120s)
  (width, height) = each((8, 8), (9, 7), (13, 5), (1, 20))
  var rng = random.new(1), endings = List<Text>()
  for _ in 0..6 {
    var bag = Bag(Shape.rectangle(width + 3, height + 2))
    bag.put(
      Item { id: 0, shape: Shape.rectangle(width, height) },
      Place { x: 1 + rng.below(2), y: 1 },
    )
    endings.append(crowd_out(edit rng, bag, Item { id: -1, shape: Shape.rectangle(2, 3) }, 20))
  }

  expect_range(endings, true)
}

// All but the last few items are pinned single cells at the top, so those with the highest tags
// are the ones that have to move.
test "narrow tags are for up to 254 items, and more get wide ones" {
  set_time_limit(120s)
  var rng = random.new(1), endings = List<Text>()
  for pinned in 244..=256 {
    var bag = Bag(Shape.rectangle(4, pinned.ceil_div(4) + 5))
    for id in 0..pinned {
      bag.put(Item { id, shape: shape("#") }, Place { x: id % 4, y: id / 4 })
      bag.set_pinned(id, true)
    }

    endings.append(crowd_out(edit rng, bag, Item { id: -1, shape: shape("###/#.#/###") }, 8))
  }

  expect_range(endings, true)
}

// A pinned block leaves only the last rows, which have the highest numbers.
test "a bag may have 32,000 cells" {
  set_time_limit(120s)
  height = each(500, 501)
  var rng = random.new(1), bag = Bag(Shape.rectangle(64, height))
  bag.put(Item { id: 0, shape: Shape.rectangle(64, height - 3) }, Place { x: 0, y: 0 })
  bag.set_pinned(0, true)
  expect_range(
    crowd_out(edit rng, bag, Item { id: -1, shape: Shape.rectangle(16, 3) }, 12),
    height == 500,
  )
}

test "in a bag that's too large to scan for each opener, the steps are still counted exactly" {
  set_time_limit(120s)
  style = Style { width: each(5, 12), height: 12, kind_count: 2, longest: 3, pinned_rows: 2600 }
  var rng = random.new(1), endings = List<Text>()
  for _ in 0..30 {
    endings.append(any_scenes(edit rng, style).map(scene => ending_of(scene)))
  }

  expect_range(endings, true)
}

// Each square is an opener with nowhere to go, but for wrapping around onto a domino. The one cell
// far below makes the bag's box large.
test "there, a corner that only wraps around onto another item is still charged for" {
  var bag = Bag(shape("###./##../...#/#..#/#.../..../".repeat(30) + "/".repeat(7700) + "#"))
  for i in 0..30 {
    bag.put(Item { id: 2 * i, shape: shape("##/##") }, Place { x: 0, y: 6 * i })
    bag.put(Item { id: 2 * i + 1, shape: shape("#/#") }, Place { x: 0, y: 6 * i + 3 })
  }

  item = Item { id: -1, shape: shape("###") }
  expect scene_of(bag, item).map(scene => ending_of(scene)) == "no way"
}

// Each of 1,344 dominoes is an opener, and it takes two of them to make room.
test "with too many pairs to list, the walk takes over" {
  var bag = Bag(Shape.rectangle(63, 64))
  for id in 0..21 * 64 {
    bag.put(
      Item { id, shape: shape("##"), can_rotate: false },
      Place { x: id % 21 * 3, y: id / 21 },
    )
  }

  item = Item { id: -1, shape: shape("###"), can_rotate: false }
  expect scene_of(bag, item).map(scene => ending_of(scene)) == "unsure"
  expect bag.plan(item).moves.size == 2
}

// Each single cell is an opener, and could only change places with another, since the rest of the
// bag is reserved. So every pair is a lead, and none makes room.
test "the walk takes over before the shortcut's own attempts use up much of the steps" {
  reserved = Pocket {
    shape: shape(("##".repeat(8) + "/" + "#.".repeat(8) + "/").repeat(8)),
    place: Place { x: 0, y: 0 },
    kinds: ["cargo"],
  }

  var bag = Bag(Shape.rectangle(16, 16), [reserved])
  for id in 0..64 {
    bag.put(Item { id, shape: shape("#") }, Place { x: id % 8 * 2 + 1, y: id / 8 * 2 + 1 })
  }

  item = Item { id: -1, shape: shape("##/##"), kind: "cargo" }
  scene = scene_of(bag, item) else panic("it doesn't fit as things stand")
  var attempts = Attempts(scene.board, scene.newcomer(), no_limit)
  expect walk_through(edit attempts, 2) is none

  limits = Limits { max_steps: attempts.meter.spent() }
  expect shortcut(scene.board, scene.newcomer(), limits) == :unsure
  expect bag.plan(item, limits) fails :too_scattered
  expect bag.plan(item, Limits { max_steps: limits.max_steps - 1 }) fails :out_of_steps
}

// Times costly calls on bags far larger than a game's, and fails if any takes over a frame.
// test/large.sh runs it.

import backpack { Bag, Item, Place, Pocket, RepackLimits, Shape }
import random
import ../common/timing { best_time }

// This is one frame at 60 Hz. Each call should take a few milliseconds.
const time_limit = 16ms
const tries = 7

const kinds = List.filled_by(60, kind => "{kind}")

// Puts an item of one shape at each place that's asked for.
fn tiled(width: Int, height: Int, picture: Str, is_wanted: fn(Int, Int) -> Bool) -> Bag {
  var bag = Bag(Shape.rectangle(width, height))
  shape = Shape.parse(picture)
  for y in 0..height {
    for x in 0..width {
      if is_wanted(x, y) {
        bag.put(Item { id: bag.entries.size, shape }, Place { x, y })
      }
    }
  }

  bag
}

// Crates of 8 by 8, with aisles of one cell between them, and a cross wherever two aisles meet.
fn warehouse() -> Bag {
  var bag = tiled(62, 62, Shape.rectangle(8, 8).picture(), (x, y) => x % 9 == 0 and y % 9 == 0)
  cross = Shape.parse(".#.\n###\n.#.")
  for y in 7..60 by 9 {
    for x in 7..60 by 9 {
      bag.put(Item { id: bag.entries.size, shape: cross }, Place { x, y })
    }
  }

  bag
}

// A bag of 64 by 64 with a pocket for each kind, which keeps just that kind out of some cells below
// the top two rows. The bottom two rows take nothing, so the bag is never full.
fn pocketed(is_closed: fn(Int, Int) -> Bool) -> Bag {
  var pockets: List<Pocket> = [
    Pocket { shape: Shape.rectangle(64, 2), place: Place { x: 0, y: 62 }, kinds: [] },
  ]

  for number, kind in kinds {
    var picture = ""
    for y in 2..63 {
      for _ in 0..64 {
        picture.push(if y == 62 or is_closed(number, y) { '#' } else { '.' })
      }

      picture.push('\n')
    }

    shape = Shape.parse(picture)
    place = Place { x: 0, y: 63 - shape.height }
    pockets.push(Pocket { shape, place, kinds: kinds.filter(other => other != kind) })
  }

  Bag(Shape.rectangle(64, 64), pockets)
}

// Puts an item of one cell wherever a kind is chosen. If it may not lie there, the next kind does.
fn stocked(take bag: Bag, kind_at: fn(Int, Int) -> Int?) -> Bag {
  shape = Shape.rectangle(1, 1)
  for y in 0..62 {
    for x in 0..64 {
      number = kind_at(x, y) else continue
      for kind in kinds[number..] + kinds[..number] {
        bag.put(Item { id: bag.entries.size, shape, kind }, Place { x, y }) catch _ { continue }
        break
      }
    }
  }

  bag
}

// A bag of 32,000 cells that's all one pocket for nine kinds. It's nearly full of single cells of
// the first kind and the last in turn, which are pinned from row 10 on.
fn long_stash(width: Int) -> Bag {
  outline = Shape.rectangle(width, 32_000 / width)
  var bag =
    Bag(outline, [Pocket { shape: outline, place: Place { x: 0, y: 0 }, kinds: kinds[..9] }])
  for y in 0..outline.height {
    for x in 0..width {
      if y % 2 == 0 and (x + 3 * y) % 10 == 0 { continue }
      id = bag.entries.size
      bag.put(Item { id, shape: Shape.rectangle(1, 1), kind: kinds[id % 2 * 8] }, Place { x, y })
      bag.set_pinned(id, y >= 10)
    }
  }

  bag
}

type Call = add | repack

fn passes(name: Str, bag: Bag, take shape: Shape, expected: Str, call: Call = :add) -> Bool {
  ends_in_time(name, bag, Item { id: -1, shape, can_rotate: false }, expected, call)
}

// Returns whether a pickup in a long stash, and then a repack, ended as expected and in time.
fn stash_passes(width: Int, refusal: Str, moves: Int) -> Bool {
  bag = long_stash(width)
  item = Item { id: -1, shape: Shape.rectangle(min(width, 2), 5), kind: kinds[0] }
  ends_in_time("a stash {width} wide", bag, item, refusal, :add)
    & ends_in_time("a repack of that", bag, item, "moved {moves}", :repack)
}

// Returns whether picking up the item ended as expected, and in time.
fn ends_in_time(name: Str, bag: Bag, item: Item, expected: Str, call: Call) -> Bool {
  var outcome = ""
  best = best_time(bag, tries, (edit scratch) => {
    outcome = {
      plan = if call == :add { scratch.add(item) } else { scratch.repack(item) }
      "moved {plan.moves.size}"
    } catch refusal {
      "{refusal}"
    }
  })

  Console.print("{name}, {bag.entries.size} items: {outcome}, in {best}")
  outcome == expected and best <= time_limit
}

// Returns whether undoing a repack restored the bag in time, and had enough moves to make.
fn undoes(name: Str, bag: Bag, take shape: Shape, least_moves: Int) -> Bool {
  var repacked = copy bag
  limits = RepackLimits { max_repack_steps: 1_000_000_000 }
  _ = repacked.repack(Item { id: -1, shape, can_rotate: false }, limits)

  best = best_time(repacked, tries, (edit scratch) => { _ = scratch.undo() })
  moved = repacked.undo().moves.size
  Console.print("{name}, {bag.entries.size} items: moved {moved}, in {best}")
  repacked.entries == bag.entries and moved >= least_moves and best <= time_limit
}

fn main() -> u8 {
  gave_up = "the search for room ran out of steps"
  reserved = "the room that's left is reserved for other goods"
  checkers = tiled(200, 200, "#", (x, y) => (x + y) % 2 == 0)

  // Each gap runs from the end of one row into the start of the next.
  striped = tiled(64, 100, "#", (x, _) => 30 <= x < 34)
  inner = tiled(128, 128, "#", (x, y) => 0 < x < 127 and 0 < y < 127 and (x + y) % 2 == 0)
  ring = Shape.parse("#".repeat(128) + "\n#{".".repeat(126)}#".repeat(126) + "\n" + "#".repeat(128))

  // Each kind can only move down a row, and each row has one gap, so the count of cells needs a
  // round for every kind.
  stairs = stocked(pocketed((kind, y) => y > kind + 2), (x, y) => if x > 0 and y < 61 {
    max(y - 1, 0)
  } else {
    none
  })

  // Nearly every cell takes a different set of kinds.
  var rng = random.new(1)
  tangled = stocked(
    pocketed((_, _) => rng.below(4) > 0),
    (_, y) => if y > 1 and rng.below(25) == 0 {
      none
    } else {
      rng.below(if y > 1 { 60 } else { 2 })
    },
  )

  vast = tiled(1000, 1000, "#", (x, y) => x % 10 == 0 and y % 10 == 0)

  results = [
    passes("one move", checkers, Shape.rectangle(2, 1), "moved 1"),
    passes("many pairs", checkers, Shape.rectangle(3, 3), gave_up),
    passes("a large item", checkers, Shape.rectangle(100, 100), gave_up),
    passes("gaps that wrap", striped, Shape.rectangle(34, 1), gave_up),
    passes("an item around the others", inner, ring, "moved 0"),
    passes("small items between large ones", warehouse(), Shape.parse("##\n##\n#."), gave_up),
    passes("a million cells", Bag(Shape.rectangle(1000, 1000)), Shape.rectangle(9, 9), "moved 0"),
    passes("a chain of pockets", stairs, Shape.rectangle(62, 2), reserved),
    passes("tangled pockets", tangled, Shape.rectangle(64, 2), gave_up),
    stash_passes(10, gave_up, 9),
    stash_passes(64, gave_up, 9),
    stash_passes(1, "the empty cells are too scattered", 4),
    passes("a repack of many", checkers, Shape.rectangle(3, 3), "moved 4", :repack),
    passes("a repack for a large item", checkers, Shape.rectangle(100, 100), gave_up, :repack),
    passes("a repack of gaps that wrap", striped, Shape.rectangle(34, 1), "moved 4", :repack),
    passes("a repack of a million cells", vast, Shape.rectangle(20, 20), gave_up, :repack),
    undoes("an undo of many", checkers, Shape.rectangle(100, 100), 5000),
    undoes("an undo in a million cells", vast, Shape.rectangle(200, 200), 400),
  ]

  if results.all(passed => passed) { 0 } else { 1 }
}

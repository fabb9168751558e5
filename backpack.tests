// Compares the shortcut with trying everything in turn, on bags that are too large for the plain
// search in tests/steps.tests.

import random { Rng }
import ./search/pickup/attempt { Attempts }
import ./search/pickup/walk { walk_through }
import ./search/shortcut/shortcut { Verdict, shortcut }

// Grows a shape a cell at a time. A step of two leaves it in several parts.
fn grown_shape(edit rng: Rng, steps: Int, stride: Int) -> Shape {
  var rows = List.filled(9, List.filled(9, ".")), x = 4, y = 4
  for _ in 0..steps {
    rows[y][x] = "#"
    step = stride * (2 * rng.below(2) - 1)
    if rng.below(2) == 0 { x = (x + step).clamp(0, 8) } else { y = (y + step).clamp(0, 8) }
  }

  Shape.parse(rows.map(row => row.join("")).join("\n")) catch _ { panic("it has a cell") }
}

fn any_goods(edit rng: Rng, id: Int, kind_count: Int, most_cells: Int) -> Item {
  stride = if rng.below(25) == 0 { 2 } else { 1 }
  shape = grown_shape(edit rng, 1 + rng.below(most_cells), stride)
  Item { id, shape, kind: "{rng.below(kind_count)}", can_rotate: rng.below(6) > 0 }
}

fn pocketed_bag(edit rng: Rng, width: Int, height: Int, kind_count: Int) -> Bag {
  pockets = List.filled_by(kind_count - 1, kind => Pocket {
    shape: Shape.rectangle(1 + rng.below(width.ceil_div(4)), 1 + rng.below(height.ceil_div(4))),
    place: Place { x: rng.below(width), y: rng.below(height) },
    kinds: ["{kind}", "{rng.below(kind_count - 1)}"],
  })

  Bag(Shape.rectangle(width, height), pockets)
}

// Returns how it ended with the default limits, or none if the shortcut was unsure.
fn compare(edit rng: Rng, bag: Bag, item: Item) -> Text? {
  piece = bag.board.piece_for(item)
  new = Newcomer { form: bag.board.form_of(piece), zone: piece.zone }
  most = Limits {}.max_steps
  var attempts = Attempts(bag.board, new, most)
  expected: Verdict? = (walk_through(edit attempts, 2).map(found => Verdict.found(found))
      else :no_way) catch _ {
    none
  }

  steps = attempts.meter.spent()

  var ending: Text? = none
  for max_steps in [
    max(steps - 1, 0),
    steps,
    rng.below(steps + 1),
    steps + rng.below(most - steps + 1),
    most,
  ] {
    verdict: Verdict? = shortcut(bag.board, new, Limits { max_steps }) catch _ { none }
    expect verdict == :unsure or verdict == if max_steps < steps { none } else { expected }
    ending = match verdict {
      some(:unsure) => none
      some(:no_way) => "no way"
      some(:found(arrangement)) => "{arrangement.moves.size} moved"
      none => "out of steps"
    }
  }

  ending
}

// Fills a bag, and then goes on picking things up and dropping one after each refusal.
fn loot(seed: u64, width: Int, height: Int, kind_count: Int, searches: Int) -> List<Text?> {
  var rng = random.new(seed), endings = List<Text?>()
  var bag = pocketed_bag(edit rng, width, height, kind_count)
  most_cells = 6 + rng.below(10)
  for id in 0..width * height + 20 * searches {
    item = any_goods(edit rng, id, kind_count, most_cells)
    is_filling = id < width * height / 3
    _ = bag.plan(item, Limits { max_moves: 0 }) catch refusal {
      if is_filling { continue }
      if refusal is Refusal(:too_scattered) { endings.push(compare(edit rng, bag, item)) }
      if endings.size == searches { break }
    }

    _ = bag.add(item) catch _ {
      dropped = (rng.choice(bag.entries) else continue).item.id
      bag.set_pinned(dropped, false) catch _ { panic("it's in the bag") }
      _ = bag.remove(dropped) catch _ { panic("it's unpinned") }
      continue
    }

    bag.set_pinned(id, rng.below(20) == 0) catch _ { panic("it's in the bag") }
  }

  endings
}

test "the shortcut foresees how a search in a backpack ends, and is seldom unsure" {
  set_time_limit(120s)
  (width, height) = each((10, 6), (16, 16), (24, 20), (10, 50))
  endings = loot(1, width, height, each(3, 12), 80)
  for ending in ["1 moved", "2 moved", "no way"] { expect endings.has(ending) }
  expect endings.count(ending => ending is none) <= 8
}

test "it foresees running out of steps in a bag of too many items for narrow tags" {
  set_time_limit(120s)
  (width, height) = each((40, 32), (64, 64))
  endings = loot(2, width, height, 10, 25)
  expect endings.has("1 moved") and (width < 64 or endings.has("out of steps"))
}

test "it's never wrong about any other bag" (seed: u64, width: u8, height: u8, kind_count: u8) {
  _ = loot(seed, 1 + width % 20, 1 + height % 12, 1 + kind_count % 12, 10)
}

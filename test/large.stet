// Times the costliest calls that we know of, on bags far larger than a game's. Each should take a
// few milliseconds. The limit is far higher, since a script isn't optimized and the machine may be
// busy.

import backpack { Bag, Item, Place, Shape }

const time_limit = 100ms

// Puts an item of one shape at each place that's asked for.
fn tiled(width: Int, height: Int, picture: Str, is_wanted: fn(Int, Int) -> Bool) -> Bag {
  var bag = Bag(Shape.rectangle(width, height))
  shape = Shape.parse(picture)
  for y in 0..height {
    for x in 0..width {
      if is_wanted(x, y) {
        bag.put(Item { id: bag.entries.size, shape }, Place { x, y })
      }
    }
  }

  bag
}

// Returns whether adding the item ended as expected, and in time.
fn passes(name: Str, bag: Bag, take shape: Shape, expected: Str) -> Bool {
  item = Item { id: -1, shape, can_rotate: false }
  var best = 1h, outcome = ""
  for _ in 0..7 {
    var scratch = copy bag
    start = Clock.monotonic()
    outcome = "moved {scratch.add(item).moves.size}" catch refusal { "{refusal}" }
    best = min(best, Clock.monotonic() - start)
  }

  Console.print("{name}, {bag.entries.size} items: {outcome}, in {best}")
  outcome == expected and best <= time_limit
}

fn main() -> u8 {
  gave_up = "the search for room reached max_steps"
  checkers = tiled(200, 200, "#", (x, y) => (x + y) % 2 == 0)

  // Each gap runs from the end of one row into the start of the next.
  striped = tiled(64, 100, "#", (x, _) => 30 <= x < 34)
  inner = tiled(128, 128, "#", (x, y) => 0 < x < 127 and 0 < y < 127 and (x + y) % 2 == 0)
  ring = Shape.parse("#".repeat(128) + "\n#{".".repeat(126)}#".repeat(126) + "\n" + "#".repeat(128))
  results = [
    passes("one move", checkers, Shape.rectangle(2, 1), "moved 1"),
    passes("many pairs", checkers, Shape.rectangle(3, 3), gave_up),
    passes("a large item", checkers, Shape.rectangle(100, 100), gave_up),
    passes("gaps that wrap", striped, Shape.rectangle(34, 1), gave_up),
    passes("an item around the others", inner, ring, "moved 0"),
    passes("a million cells", Bag(Shape.rectangle(1000, 1000)), Shape.rectangle(9, 9), "moved 0"),
  ]

  if results.all(passed => passed) { 0 } else { 1 }
}

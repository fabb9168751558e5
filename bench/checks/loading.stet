// Times loading a saved bag of 100,000 items, and fails if that's slow. test/loading.sh runs it.

import backpack { Bag, Item, ItemError, Place, Shape }
import random

const width = 400
const count = 100_000

// It should take a few dozen milliseconds, and takes many seconds if each item is compared with the
// others.
const time_limit = 1s

fn gem(id: Int) -> Item { Item { id, shape: Shape.rectangle(1, 1) } }

fn place_of(index: Int) -> Place { Place { x: index % width, y: index / width } }

// A game may also ask whether each id is new, or pin each item at once or when all are in.
type Habit = just_puts | asks_first | pins_each | pins_afterward

fn loaded(ids: [Int], habit: Habit) -> Bag {
  var bag = Bag(Shape.rectangle(width, count / width))
  for i, id in ids {
    if habit == :asks_first and bag.get(id) is not none { panic("the ids are distinct") }
    bag.put(gem(id), place_of(i))
    if habit == :pins_each { bag.set_pinned(id, i > 0) }
  }

  if habit == :pins_afterward {
    for i, id in ids { bag.set_pinned(id, i > 0) }
  }

  bag
}

// Returns whether an id is refused just while its item is in the bag.
fn knows_its_ids(edit bag: Bag, ids: [Int]) -> Bool {
  _ = bag.remove(ids[0])
  var is_refused = false
  bag.put(gem(ids[1]), place_of(0)) catch ItemError(:already_in_bag(id)) {
    is_refused = id == ids[1]
  }

  bag.put(gem(ids[0]), place_of(0))
  is_refused
}

fn passes(name: Str, ids: [Int], habit: Habit) -> Bool {
  start = Clock.monotonic()
  var bag = loaded(ids, habit)
  time = Clock.monotonic() - start
  Console.print("{name} ids, {habit}: {time}")
  bag.entries.map(entry => entry.item.id) == ids
    and knows_its_ids(edit bag, ids)
    and time <= time_limit
}

fn main() -> u8 {
  var rng = random.new(1), shuffled = List.filled_by(count, i => i)
  rng.shuffle(edit shuffled)
  orders = [
    ("rising", List.filled_by(count, i => i)),
    ("falling", List.filled_by(count, i => count - 1 - i)),
    ("shuffled", shuffled),
    ("zigzag", List.filled_by(count, i => if i % 2 == 0 { i } else { -i })),
    ("random", List.filled_by(count, _ => Int.wrap(rng.next()))),
    // These differ only in their high bits, which a weak hash would drop.
    ("spaced", shuffled.map(id => id << 40)),
  ]

  var failures = 0
  for (name, ids) in orders {
    for habit in Habit.all { failures += Int(not passes(name, ids, habit)) }
  }

  if failures == 0 { 0 } else { 1 }
}

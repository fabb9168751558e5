// Picks things up at random, fiddles with the bag, and compares each undo with a plain version.

import backpack { Bag, Entry, Item, Move, Plan, RepackLimits, Undo, UndoRefusal }
import random { Rng }
import ./model { covered, is_sound }
import ./samples { any_empty_bag, any_item }

// The contents just before and after the latest pickup.
data Snapshots { before: List<Entry>, after: List<Entry> }

// Returns the contents that an undo should leave.
fn plain_undo(last: Snapshots?, now: [Entry]) -> List<Entry> fails UndoRefusal {
  Snapshots { before, after } = last else fail :nothing_to_undo
  new = after[before.size].item
  if not now.any(entry => entry.item == new) { fail :item_gone(new.id) }
  if now.any(entry => entry.item == new and entry.is_pinned) { fail :item_pinned(new.id) }

  moved = before.filter(was => not after.has(was))
  var undone = now.filter(entry => entry.item != new), going = List<Entry>()
  for edit entry in undone {
    was = moved.first_where(each => each.item == entry.item) else continue
    if entry.place == was.place { continue }
    if entry.is_pinned { fail :item_pinned(entry.item.id) }
    entry.place = was.place
    going.push(entry)
  }

  for entry in going {
    cells = Set.of(covered([entry]))
    if undone.first_where(each => each != entry and cells.has_any(Set.of(covered([each]))))
        is some(other) {
      fail :place_taken_by(other.item.id)
    }
  }

  undone
}

// Returns the kind of outcome.
fn undo_and_compare(edit bag: Bag, edit last: Snapshots?) -> Text {
  before = copy bag.entries
  expected = plain_undo(last, before) catch reason {
    expect bag.undo() fails UndoRefusal(given) and given == reason
    expect bag.entries == before
    return match reason {
      :nothing_to_undo => "nothing"
      :item_gone(_) => "gone"
      :item_pinned(_) => "pinned"
      :place_taken_by(_) => "taken"
    }
  }

  Undo { item, moves } = bag.undo()
  expect bag.entries == expected and is_sound(bag)
  expect item == last?.after.last()?.item

  var expected_moves = List<Move>()
  for i, was in before.filter(entry => entry.item != item) {
    move = Move { id: was.item.id, from: was.place, to: expected[i].place }
    if move.from != move.to { expected_moves.push(move) }
  }

  expect moves == expected_moves
  last = none
  "{min(moves.size, 3)} moved"
}

fn pick_up(edit rng: Rng, edit bag: Bag, item: Item, edit last: Snapshots?) {
  before = copy bag.entries
  limits = RepackLimits { max_repack_steps: 50_000 }
  plan = (if rng.below(3) == 0 { bag.add(item) } else { bag.repack(item, limits) }) catch _ {
    return
  }

  last = Snapshots { before, after: bag.entries }

  var at_once = copy bag
  undone = at_once.undo()
  expect at_once.entries == before and undone.item == item
  expect undone.moves.sorted_by(move => move.id) == reversed_moves(plan).sorted_by(move => move.id)
}

fn reversed_moves(plan: Plan) -> List<Move> {
  plan.moves.map(move => Move { id: move.id, from: move.to, to: move.from })
}

// Drags, pins or drops an item, or puts back one that was dropped.
fn fiddle(edit rng: Rng, edit bag: Bag, edit dropped: List<Item>) {
  item = (rng.choice(bag.entries) else return).item
  match rng.below(8) {
    0 => bag.set_pinned(item.id, true)
    1 | 2 => bag.set_pinned(item.id, false)
    3 | 4 => dropped.push(bag.remove(item.id))
    5 => put_anywhere(edit rng, edit bag, dropped.pop() else return)
    else => bag.move(item.id, rng.choice(bag.fits(item)) else return)
  }
}

fn put_anywhere(edit rng: Rng, edit bag: Bag, item: Item) {
  bag.put(item, rng.choice(bag.fits(item)) else return)
}

// The ids are few, so a new item often has that of one that was dropped.
fn play(seed: u64, width: Int, height: Int, rounds: Int, edit outcomes: Map<Text, Int>) {
  var rng = random.new(seed), last: Snapshots? = none, dropped = List<Item>()
  var bag = any_empty_bag(edit rng, width, height)
  for _ in 0..rounds {
    item = any_item(edit rng, rng.below(1 + width * height / 2), 4)
    match rng.below(10) {
      0 | 1 => outcomes.increment(undo_and_compare(edit bag, edit last))
      2 | 3 | 4 => pick_up(edit rng, edit bag, item, edit last)
      5 => put_anywhere(edit rng, edit bag, item) catch _ {}
      else => fiddle(edit rng, edit bag, edit dropped) catch _ {}
    }
  }
}

test "an undo does as the plain version does, in every kind of outcome" {
  set_time_limit(120s)
  var outcomes = Map<Text, Int>()
  for seed in 0..400 {
    play(u64(seed), 3 + seed % 5, 3 + seed % 3, 200, edit outcomes)
  }

  for outcome in [
    "nothing", "gone", "pinned", "taken", "0 moved", "1 moved", "2 moved", "3 moved",
  ] {
    expect (outcomes.get(outcome) else 0) >= 20
  }
}

test "so it does in bags of more than one word" {
  set_time_limit(120s)
  (width, height) = each((9, 8), (70, 3), (3, 30))
  var outcomes = Map<Text, Int>()
  play(1, width, height, 3000, edit outcomes)
  expect outcomes.has("1 moved")
}

test "and in any other small bag" (seed: u64, width: u8, height: u8) {
  var outcomes = Map<Text, Int>()
  play(seed, 1 + width % 7, 1 + height % 5, 80, edit outcomes)
}

// Undoes pickups in bags that are drawn as pictures.

import backpack { Bag, Entry, Item, Move, Place, Plan, Refusal, RepackLimits, Undo, UndoRefusal }
import ./pictures { bag_of, column, drawn, goods, id, item, pocket }

fn shield() -> Item { item('n', "###/###/.#.") }

// An item's kind is its letter, so q is ammo.
fn before_shield() -> Bag { bag_of("..../.a../....", [pocket("q", "#/#/#", 3, 0)]) }

fn after_shield() -> Bag {
  var bag = before_shield()
  _ = bag.add(shield())
  expect drawn(bag) == "nnn./nnn./an.."
  bag
}

fn undo_of_shield(from: Place = Place { x: 0, y: 2 }) -> Undo {
  Undo { item: shield(), moves: [Move { id: id('a'), from, to: Place { x: 1, y: 1 } }] }
}

fn letters(bag: Bag) -> Text {
  bag.entries.map(entry => "{Char(u8(entry.item.id))}").join("")
}

fn expect_refused(edit bag: Bag, reason: UndoRefusal) {
  (entries, picture) = (copy bag.entries, drawn(bag))
  expect bag.undo() fails UndoRefusal(given) and given == reason
  expect bag.entries == entries and drawn(bag) == picture
}

test "an undo reverses each move of a repack, and only once" {
  before = bag_of("a.b./.c.d/e.f./.g.h")
  var bag = copy before
  slab = item('n', "####/####")
  plan = bag.repack(slab)
  undone = bag.undo()
  expect undone.item == slab and plan.moves.size == 4 and undone.moves.size == 4
  for Move { id: moved, from, to } in plan.moves {
    expect undone.moves.has(Move { id: moved, from: to, to: from })
  }

  expect bag.entries == before.entries and letters(bag) == "abcdefgh"
  expect drawn(bag) == drawn(before)
  expect_refused(edit bag, :nothing_to_undo)
}

test "a pickup that's undone can be made and undone again" {
  var bag = before_shield()
  plan = bag.add(shield())
  expect drawn(bag) == "nnn./nnn./an.." and bag.undo() == undo_of_shield()
  expect bag.add(shield()) == plan and bag.undo() == undo_of_shield()
  expect bag.entries == before_shield().entries
}

test "items are turned back as they were" {
  before = bag_of("..a./aaac/bbcc/.bbc")
  var bag = copy before
  tee = item('n', "###/.#.")
  plan = bag.repack(tee)
  expect plan.moves.size == 3 and plan.moves.any(move => move.to.rotation != :upright)
  expect bag.undo().item == tee and bag.entries == before.entries
  expect bag.repack(tee, RepackLimits { max_repack_steps: 0 }) fails Refusal(reason)
    and "{reason}" == "the search for room ran out of steps"
}

test "a new bag has nothing to undo, and only the latest pickup is undone" {
  var bag = bag_of("a..")
  expect_refused(edit bag, :nothing_to_undo)
  _ = bag.add(item('b', "#"))
  _ = bag.add(item('c', "#"))
  expect drawn(bag) == "abc" and bag.undo() == Undo { item: item('c', "#") }
  expect_refused(edit bag, :nothing_to_undo)
  expect drawn(bag) == "ab."
}

test "refused calls and previews aren't pickups" {
  var bag = after_shield()
  expect bag.add(item('b', "##/##")) fails :only_pockets_left
  expect bag.repack(item('b', "##/##")) fails :only_pockets_left
  expect bag.add(item('a', "#")) fails :already_in_bag(97)
  expect bag.plan(item('b', "#")) == bag.plan_repack(item('b', "#"))
  expect bag.undo() == undo_of_shield()
}

test "an item that's put in by hand stays where it is" {
  var bag = after_shield()
  bag.put(item('q', "#/#/#"), Place { x: 3, y: 0 })
  expect bag.undo() == undo_of_shield()
  expect letters(bag) == "aq" and drawn(bag) == "...q/.a.q/...q"
}

test "a moved item goes back from wherever it was dragged" {
  var bag = after_shield()
  bag.move(id('a'), Place { x: 2, y: 2 })
  expect bag.undo() == undo_of_shield(Place { x: 2, y: 2 })
}

// Picking up n has moved a from column 1. The player has then dropped c, and dragged n there.
fn after_dragging_bar() -> Bag {
  var bag = bag_of(".a.X.b.ccc")
  _ = bag.add(item('n', "###"))
  expect drawn(bag) == "nnnXab.ccc"
  _ = bag.remove(id('c'))
  bag.move(id('n'), Place { x: 7, y: 0 })
  bag
}

test "the new item comes out from wherever it was dragged, and others stay where they were" {
  var bag = after_dragging_bar()
  bag.move(id('b'), Place { x: 0, y: 0 })
  expect bag.undo().item == item('n', "###") and drawn(bag) == "ba.X......"
}

test "a pin on an item that has to come out or go back refuses the undo until it's taken off" {
  var bag = after_shield()
  pinned = id(each('n', 'a'))
  bag.set_pinned(pinned, true)
  expect_refused(edit bag, :item_pinned(pinned))
  bag.set_pinned(pinned, false)
  expect bag.undo() == undo_of_shield()
}

test "an item that's already back gets no move, and may be pinned" {
  var bag = after_dragging_bar()
  bag.move(id('a'), Place { x: 1, y: 0 })
  bag.set_pinned(id('a'), each(true, false))
  expect bag.undo() == Undo { item: item('n', "###") } and drawn(bag) == ".a.X.b...."
}

test "one that's back on its cells, but turned, is turned as it was" {
  var bag = after_dragging_bar()
  from = Place { x: 1, y: 0, rotation: :right }
  bag.move(id('a'), from)
  expect bag.undo().moves == [Move { id: id('a'), from, to: Place { x: 1, y: 0 } }]
}

test "an item that lies where another has to go back refuses the undo until it's moved" {
  var bag = after_dragging_bar()
  letter: u8 = each('b', 'z')
  place = Place { x: 1, y: 0 }
  if letter == 'b' { bag.move(id('b'), place) } else { bag.put(item('z', "#"), place) }
  expect_refused(edit bag, :place_taken_by(id(letter)))
  bag.move(id(letter), Place { x: 2, y: 0 })
  expect bag.undo().moves.size == 1 and bag.at(1, 0)?.item.id == id('a')
}

test "of several items in one's way, the earliest is named" {
  var bag = bag_of(".aa.X..Ybbb")
  _ = bag.add(item('n', "###"))
  _ = bag.remove(id('b'))
  bag.move(id('n'), Place { x: 8, y: 0 })
  x = each(1, 2)
  bag.put(item('c', "#"), Place { x, y: 0 })
  bag.put(item('d', "#"), Place { x: 3 - x, y: 0 })
  expect_refused(edit bag, :place_taken_by(id('c')))
}

test "a new item that was dropped refuses the undo until it's put back" {
  var bag = after_shield()
  _ = bag.remove(id('n'))
  expect_refused(edit bag, :item_gone(id('n')))
  bag.put(shield(), Place { x: 0, y: 0 })
  expect bag.undo() == undo_of_shield()
}

test "a moved item that was dropped stays out, unless it's put back" {
  var bag = after_shield()
  dropped = bag.remove(id('a'))
  if each(true, false) {
    bag.put(dropped, Place { x: 2, y: 2 })
    expect bag.undo() == undo_of_shield(Place { x: 2, y: 2 })
  } else {
    expect bag.undo() == Undo { item: shield() } and bag.entries.is_empty()
  }
}

test "a different item with the new one's id isn't taken out" {
  var bag = after_shield()
  _ = bag.remove(id('n'))
  other =
    each(item('n', "#"), Item { ..shield(), kind: "z" }, Item { ..shield(), can_rotate: false })
  bag.put(other, Place { x: 0, y: 0 })
  expect_refused(edit bag, :item_gone(id('n')))
}

test "the new item is still known after a different one with its id has come and gone" {
  var bag = after_shield()
  _ = bag.remove(id('n'))
  bag.put(item('n', "#"), Place { x: 0, y: 0 })
  _ = bag.remove(id('n'))
  bag.put(shield(), Place { x: 0, y: 0 })
  expect bag.undo() == undo_of_shield()
}

test "a different item with a moved one's id isn't moved" {
  var bag = after_shield()
  _ = bag.remove(id('a'))
  bag.put(Item { ..item('a', "#"), kind: "z" }, Place { x: 0, y: 2 })
  expect bag.undo() == Undo { item: shield() } and drawn(bag) == "..../..../a..."
}

fn columns_by_id(bag: Bag) -> List<(Int, Int)> {
  bag.entries.map(entry => (entry.item.id, entry.place.x))
}

test "ids of any size and order are still found after removals, a pickup and its undo" {
  (highest, lowest) = (Int.max_value(), Int.min_value())
  var bag = bag_of(".....")
  for x, number in [highest, 5, lowest, 0, -3] { bag.put(goods(number), column(x)) }
  _ = bag.remove(highest)
  _ = bag.remove(5)
  _ = bag.add(goods(5, "##"))
  _ = bag.remove(0)
  bag.move(-3, column(3))
  bag.set_pinned(lowest, true)
  expect columns_by_id(bag) == [(lowest, 2), (-3, 3), (5, 0)]

  expect bag.undo() == Undo { item: goods(5, "##") }
  expect bag.get(5) is none and bag.get(highest) is none and bag.get(-3)?.place == column(3)
}

test "a copy of a bag has its own undo, and one that's loaded from its entries has none" {
  var bag = bag_of("...")
  bag.put(goods(1), column(1))
  expect bag.add(goods(2, "##"))
    == Plan { place: column(0), moves: [Move { id: 1, from: column(1), to: column(2) }] }

  var copied = copy bag
  undone = copied.undo()
  expect copied.entries == [Entry { item: goods(1), place: column(1) }]
  expect columns_by_id(bag) == [(1, 2), (2, 0)]

  var loaded = bag_of("...")
  for entry in bag.entries { loaded.put(entry.item, entry.place) }
  expect_refused(edit loaded, :nothing_to_undo)
  expect bag.undo() == undone and bag.entries == copied.entries
}

test "each refusal says what's wrong" {
  expect "{UndoRefusal.nothing_to_undo}" == "there's nothing to undo"
  expect "{UndoRefusal.item_gone(7)}" == "item 7 is no longer in the bag"
  expect "{UndoRefusal.item_pinned(7)}" == "item 7 is pinned"
  expect "{UndoRefusal.place_taken_by(7)}" == "item 7 lies where another has to go back"
}

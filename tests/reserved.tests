// Tells apart room that's reserved, pins that are in the way, and cells that are too scattered.

import backpack { Bag, Item, Limits, Move, Plan, Pocket, Refusal }
import ../bench/common/shapes { shape }
import ./pictures { column }

// The kinds are a for ammo, b for bolts, c for a coin and p for a potion.
fn of_kind(id: Int, letter: u8, picture: Str = "#") -> Item {
  Item { id, shape: shape(picture), kind: "{Char(letter.lower_ascii())}" }
}

fn new(letter: u8) -> Item { of_kind(-1, letter) }

fn slot(x: Int, take kinds: List<Text>) -> Pocket {
  Pocket { shape: shape("#"), place: column(x), kinds }
}

// Each letter is an item of one cell, whose id is where it starts, and a capital is a pinned one.
fn row(picture: Str, pockets: [Pocket]) -> Bag {
  var bag = Bag(shape("#".repeat(picture.size)), pockets)
  for x, letter in picture.bytes {
    if letter == '.' { continue }
    bag.put(of_kind(x, letter), column(x))
    bag.set_pinned(x, letter is 'A'..='Z')
  }

  bag
}

// The preview and the call both give this reason, and the bag stays as it was.
fn expect_refusal(bag: Bag, item: Item, reason: Refusal, limits: Limits = Limits {}) {
  var tried = copy bag
  previewed = "{bag.plan(item, limits).place}" catch refusal { "{refusal}" }
  added = "{tried.add(item, limits).place}" catch refusal { "{refusal}" }
  expect previewed == "{reason}"
  expect added == "{reason}"
  expect tried.entries == bag.entries
}

fn any_limits() -> Limits {
  each(Limits {}, Limits { max_moves: 0 }, Limits { max_moves: 1 }, Limits { max_steps: 0 })
}

test "the room is reserved when spare goods can't go back to their full pocket" {
  bag = row("aca.", [slot(2, ["a"]), slot(3, ["p"])])
  expect_refusal(bag, new('c'), :only_pockets_left, any_limits())
}

test "pins aren't blamed if unpinning wouldn't help" {
  var bag = row("ACA.", [slot(2, ["a"]), slot(3, ["p"])])
  expect_refusal(bag, new('c'), :only_pockets_left, any_limits())
  expect bag.add(new('p')) == Plan { place: column(3) }
}

test "the room is reserved when other goods fill a shared pocket" {
  bag = row("bca.", [slot(2, ["a", "b"]), slot(3, ["p"])])
  expect_refusal(bag, new('c'), :only_pockets_left, any_limits())
}

test "the room is reserved even for goods that share the full pocket" {
  bag = row("bcb.", [slot(2, ["a", "b"]), slot(3, ["p"])])
  expect_refusal(bag, new('a'), :only_pockets_left, any_limits())
}

test "the room isn't reserved if goods can shift from one pocket to the next" {
  var bag = row("ab..", [slot(1, ["a", "b"]), slot(2, ["b"]), slot(3, ["p"])])
  expect_refusal(bag, new('c'), :too_scattered, Limits { max_moves: 1 })
  plan = bag.add(new('c'))
  expect plan.place == column(0)
  expect plan.moves.sorted_by(move => move.id) == [
    Move { id: 0, from: column(0), to: column(1) },
    Move { id: 1, from: column(1), to: column(2) },
  ]
}

test "a pin is in the way if it keeps goods from going to their pocket" {
  var bag = row("Ac.", [slot(2, ["a"])])
  expect_refusal(bag, new('c'), :pins_in_the_way, any_limits())
  bag.set_pinned(0, false)
  expect bag.add(new('c'))
    == Plan { place: column(0), moves: [Move { id: 0, from: column(0), to: column(2) }] }
}

test "the count of cells ignores shapes" {
  var bag = Bag(shape("###.#"), [slot(4, ["a"])])
  bag.put(of_kind(0, 'a', "##"), column(0))
  bag.put(of_kind(2, 'c'), column(2))
  expect_refusal(bag, new('c'), :too_scattered)
}

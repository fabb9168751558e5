import backpack { Item, Limits, Move, Place, Plan, Pocket, Refusal }
import ./pictures { bag_of, drawn, id, item, pocket }

test "an item takes the first place where it fits, and is only turned if it has to be" {
  var bag = bag_of(".a../.a../.bb.")
  _ = bag.add(item('n', "##"))
  _ = bag.add(item('o', "###"))
  expect drawn(bag) == "oann/oa../obb."
  expect bag.add(item('o', "#")) fails :already_in_bag(111)
}

test "goods fill their own pocket first, and then spill out of it" {
  var bag = bag_of("....", [pocket("q", "##", 2, 0)])
  _ = bag.add(item('q', "##"))
  _ = bag.add(Item { ..item('r', "#"), kind: "q" })
  expect drawn(bag) == "r.qq"
}

test "they do so in a pocket that's turned" {
  place = Place { x: 0, y: 0, rotation: :right }
  var bag = bag_of(".../...", [Pocket { ..pocket("ammo", "#./#./##", 0, 0), place }])
  expect bag.fits(item('n', "##")) == [Place { x: 1, y: 1 }]

  ammo = Item { ..item('a', "##"), kind: "ammo" }
  expect bag.add(Item { ..ammo, id: 1 }) == Plan { place: Place { x: 0, y: 0 } }
  expect bag.add(Item { ..ammo, id: 2 }) == Plan { place: Place { x: 0, y: 1 } }
  expect bag.add(Item { ..ammo, id: 3 }) == Plan { place: Place { x: 2, y: 0, rotation: :right } }
}

test "an item that no empty bag would hold is too big" {
  var bag = bag_of(".. /a..")
  expect bag.add(item('n', each("####", "###/###"))) fails :too_big
  expect bag.add(Item { ..item('n', "#/#/#"), can_rotate: false }) fails :too_big
}

test "a bag is only full if it's short of cells" {
  var bag = bag_of("aa./bb.")
  expect bag.add(item('n', "##/##")) fails :full(2)
}

test "a refusal names pockets if they're the cause" {
  var split = bag_of("...", [pocket("q", "#", 1, 0)])
  expect split.add(item('n', "##")) fails :pockets_in_the_way

  var crowded = bag_of("ab..", [pocket("q", "##", 2, 0)])
  expect crowded.add(item('n', "#")) fails :only_pockets_left
}

test "a refusal names pins if they're the cause" {
  var bag = bag_of(".A.B.")
  expect bag.add(item('n', "##")) fails :pins_in_the_way
  expect drawn(bag) == ".A.B."
}

test "cells that can't be brought together are too scattered" {
  var bag = bag_of(".a./aaa/.a.")
  expect bag.add(item('n', "##")) fails :too_scattered
}

test "one item makes way, and the plan says so beforehand" {
  var bag = bag_of(".a./BBB")
  plan = bag.plan(item('n', "##"))
  expect drawn(bag) == ".a./BBB"
  expect plan == Plan {
    place: Place { x: 0, y: 0 },
    moves: [Move { id: id('a'), from: Place { x: 1, y: 0 }, to: Place { x: 2, y: 0 } }],
  }

  expect bag.add(item('n', "##")) == plan
  expect drawn(bag) == "nna/BBB"
}

test "an item that makes way may be turned, or go back to its pocket" {
  var turned = bag_of("aa./...")
  _ = turned.add(item('n', "##/##"))
  expect drawn(turned) == "nna/nna"

  var stowed = bag_of("qb.", [pocket("q", "#", 2, 0)])
  _ = stowed.add(item('n', "#"))
  expect drawn(stowed) == "nbq"
}

test "the caller can forbid moves" {
  var bag = bag_of(".a.")
  expect bag.add(item('n', "##"), Limits { max_moves: 0 }) fails :too_scattered
}

test "two items make way if one isn't enough" {
  var spread = bag_of(".ab.C..")
  expect spread.add(item('n', "####"), Limits { max_moves: 1 }) fails :too_scattered
  expect spread.add(item('n', "####")).moves.size == 2
  expect drawn(spread).starts_with("nnnnC")
}

test "an item may make way for the one that makes way" {
  var bag = bag_of("aa.Xb.X.")
  expect bag.add(item('n', "###")).moves.size == 2
  expect drawn(bag) == "nnnXaaXb"
}

test "an item that needs three moves is refused" {
  var bag = bag_of("abc.X...")
  expect bag.add(item('n', "####")) fails :too_scattered
  expect drawn(bag) == "abc.X..."
}

test "a search that runs out of steps says so, and changes nothing" {
  var bag = bag_of("aa.Xb.X.")
  expect bag.add(item('n', "###"), Limits { max_steps: each(0, 100, 300) }) fails :out_of_steps
  expect drawn(bag) == "aa.Xb.X."
}

test "a plain fit or a plain reason needs no steps" {
  var bag = bag_of("a..")
  _ = bag.add(item('n', "##"), Limits { max_steps: 0 })
  expect bag.add(item('o', "#"), Limits { max_steps: 0 }) fails :full(1)
}

test "a lower limit gives the same plan or none, and never a worse one" {
  bag = bag_of("aa.b./.c.bb/.cd.e")
  new = item('n', "###/.#.")
  best = bag.plan(new)
  var outcomes = Set<Bool>()
  for max_steps in 0..5000 by 25 {
    plan = bag.plan(new, Limits { max_steps }) catch refusal {
      expect refusal is Refusal(:out_of_steps) and not outcomes.has(true)
      outcomes.add(false)
      continue
    }

    expect plan == best
    outcomes.add(true)
  }

  expect outcomes.size == 2
}

// The padding is one pinned item, which slides the puzzle across the ends of words and of vectors.
test "a chain of moves is found wherever it lies in a large bag" {
  before = "X".repeat(each(55, 60, 63, 64, 250, 254, 256, 510))
  between = "X".repeat(each(1, 61, 300))
  var bag = bag_of("{before}aa.{between}b.X.")
  expect bag.add(item('n', "###")).moves.size == 2
  expect drawn(bag) == "{before}nnn{between}aaXb"
}

test "two items may take each other's cells" {
  var bag = bag_of("aaXb.", [pocket("a", "#", 4, 0)])
  expect bag.add(item('n', "#")).moves.size == 2
  expect drawn(bag) == "bnXaa"
}

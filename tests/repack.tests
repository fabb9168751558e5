// Repacks bags that are drawn as pictures.

import backpack { Bag, Item, Limits, Move, Place, Plan, Pocket, Refusal, RepackLimits, Shape }
import ../bench/common/shapes { shape }
import ./model { cells_of }
import ./pictures { bag_of, drawn, id, item, plain_bag_of, pocket }
import ./repacked { checked_repack }

const checkers = "a.b./.c.d/e.f./.g.h"
const no_steps = RepackLimits { max_steps: 0, max_repack_steps: 0 }

fn upright_slab() -> Item { Item { ..item('n', "####/####"), can_rotate: false } }

// Each item's kind is its letter.
fn potion_row(potions: [Text]) -> Pocket { Pocket { ..pocket("", "####", 0, 0), kinds: potions } }

fn moved_letters(plan: Plan) -> Text { plan.moves.map(move => "{Char(u8(move.id))}").join("") }

test "a repack moves just the items that lay under the new one" {
  before = bag_of(checkers)
  slab = item('n', "####/####")
  expect before.plan(slab) fails :too_scattered

  var bag = copy before
  :packed(plan) = checked_repack(edit bag, slab) else panic("it was refused")
  under = cells_of(slab.shape, plan.place).filter_map(((x, y)) => before.at(x, y)?.item.id)
  expect under.size == 4 and plan.moves.map(move => move.id).sorted() == under.sorted()
}

test "it works around pinned items" {
  var bag = bag_of("A.b./.c.d/e.f./.g.H")
  :packed(plan) = checked_repack(edit bag, upright_slab()) else panic("it was refused")
  expect plan.place == Place { x: 0, y: 1 } and moved_letters(plan) == "cdef"
}

test "potions go back to their pocket to make room" {
  var bag = bag_of(checkers, [potion_row(["a", "b", "c", "d"])])
  expect checked_repack(edit bag, upright_slab()) is :packed(_)
  expect drawn(bag).bytes[..4].sorted() == copy "abcd".bytes
}

test "a repack gives the plain reasons that a pickup does, whatever the limits" {
  limits = each(RepackLimits {}, no_steps)
  var reserved = bag_of(checkers, [potion_row(["a", "b", "c"])])
  expect checked_repack(edit reserved, upright_slab(), limits) == :refused(:only_pockets_left)

  var pinned = bag_of("A.b./.C.d/e.f./.g.H")
  expect checked_repack(edit pinned, upright_slab(), limits) == :refused(:pins_in_the_way)

  var bag = bag_of(checkers, [potion_row(["a", "b"])])
  expect checked_repack(edit bag, item('n', "#####"), limits) == :refused(:too_big)
  expect checked_repack(edit bag, item('n', "###/###/###"), limits) == :refused(:full(1))
  ring = item('n', "#..#/..../..../#..#")
  expect checked_repack(edit bag, ring, limits) == :refused(:pockets_in_the_way)
  expect bag.plan_repack(item('a', "#"), limits) fails :already_in_bag(97)
  expect bag.repack(item('a', "#"), limits) fails :already_in_bag(97)
  expect drawn(bag) == checkers
}

test "every item moves if it has to, but not without steps for the further search" {
  var bag = bag_of("..a./aaac/bbcc/.bbc")
  tee = item('n', "###/.#.")
  expect checked_repack(edit bag, tee, RepackLimits { max_repack_steps: 0 })
    == :refused(:out_of_steps)
  expect checked_repack(edit bag, tee) is :packed(plan) and plan.moves.size == 3
}

// Each has a tight bag, and the width and height of an item that three moves make room for.
const tight_bags = [
  ("aaaiibbcdd/..gggbbce./.ffffbbce./hhh.kbbce./jjl.kmnnpp/qqlrrmoooo", 4, 2),
  (
    "aaaabbb...th/aaaaeewcccth/ddddeewcccth/ddddeeff..th/ggjjeeff.nnn/ggjjrrff.nnn/"
      + "ggjjyyffkkkk/llllmmmmkkkk/ooppmmmmqq.u/ooppssssqqiu/ooppvvvxqqiu/zzppvvvxqqiu",
    2,
    4,
  ),
  (
    "aabbccd.Ceeg/aabbccduCeeg/ffbbcc.uCeex/ffllcc.u.eex/ffhhhhiikkmm/ffhhhhiikkmm/"
      + "nnnoooppqrrr/sttjj.yyqvvv/swwwzzyyqvvv/swwwzzABBB.D/EEFFFFABBB.D/EEFFFFAGGG.D",
    2,
    4,
  ),
]

test "a tight bag isn't upended where three moves would do" {
  (picture, width, height) = each(tight_bags)
  var bag = plain_bag_of(picture)
  new = Item { id: -1, shape: Shape.rectangle(width, height) }
  expect checked_repack(edit bag, new) is :packed(plan) and plan.moves.size == 3
}

test "a bag that no tidying would help has no arrangement" {
  (picture, new) = each(("aa./aa./...", "##/##"), ("aaaa./bbddd/bbccd/.cc..", "###/.#."))
  var bag = bag_of(picture)
  expect bag.plan(item('n', new)) fails :too_scattered
  expect checked_repack(edit bag, item('n', new)) == :refused(:no_arrangement)
}

// In each, a is a staff as tall as the bag. The number is the length of a spear as wide as the bag.
const staffed_bags = [
  ("abbbbccc../abbbbccc../addd..c.../addd....../addd....../a.........", 10),
  (
    "abbbbcccdddeee../abbbbcccdddeee../afff..c.dddee.../afffgggg......../a...gggg......../"
      + "a...............",
    16,
  ),
]

test "a spear that would have to cross a staff has no arrangement, unless the staff can turn" {
  (picture, length) = each(staffed_bags)
  spear = Item { id: -1, shape: Shape.rectangle(length, 1) }
  var bag = plain_bag_of(picture, upright: "a")
  expect checked_repack(edit bag, spear) == :refused(:no_arrangement)

  bag = plain_bag_of(picture)
  expect checked_repack(edit bag, spear) is :packed(plan) and moved_letters(plan) == "a"
}

test "nor has one in a chest full of gems, with the staff put in last" {
  var bag = Bag(Shape.rectangle(64, each(20, 63)))
  height = bag.layout.outline.height
  for id in 0..30 * height {
    bag.put(Item { id, shape: shape("#") }, Place { x: 2 + id % 30 * 2, y: id / 30 })
  }

  bag.put(
    Item { id: -1, shape: Shape.rectangle(1, height), can_rotate: false },
    Place { x: 0, y: 0 },
  )
  expect bag.repack(Item { id: -2, shape: Shape.rectangle(64, 1) }) fails :no_arrangement
}

test "if an ordinary pickup works, a repack carries out its plan" {
  var bag = bag_of("..../.a../....", [pocket("ammo", "#/#/#", 3, 0)])
  limits = each(RepackLimits {}, RepackLimits { max_repack_steps: 0 })
  expect checked_repack(edit bag, item('n', "###/###/.#."), limits) == :packed(Plan {
    place: Place { x: 0, y: 0 },
    moves: [Move { id: id('a'), from: Place { x: 1, y: 1 }, to: Place { x: 0, y: 2 } }],
  })
}

test "it searches further if the ordinary pickup gives up" {
  var bag = bag_of(".a.")
  expect checked_repack(edit bag, item('n', "##"), no_steps) == :refused(:out_of_steps)
  expect checked_repack(edit bag, item('n', "##"), RepackLimits { max_steps: 0 }) is :packed(_)
}

test "the message for giving up names no limit" {
  var bag = bag_of(".a.")
  bar = item('n', "##")
  message = "the search for room ran out of steps"
  expect bag.add(bar, Limits { max_steps: 0 }) fails Refusal(reason) and "{reason}" == message
  expect bag.repack(bar, no_steps) fails Refusal(reason) and "{reason}" == message
}

test "an item that can't turn doesn't, even if that would make room" {
  can_rotate = each(true, false)
  var bag = bag_of("../../..")
  bag.put(Item { id: 1, shape: shape("##"), can_rotate }, Place { x: 0, y: 0 })
  answer = checked_repack(edit bag, item('n', "###"), RepackLimits { max_steps: 0 })
  expect if can_rotate { answer is :packed(_) } else { answer == :refused(:no_arrangement) }
}

test "it backtracks from the very last spot in a word of cells" {
  var bag = bag_of(".{"W".repeat(9)}..{"W".repeat(51)}./.{"W".repeat(62)}.")
  bag.put(Item { id: 1, shape: shape("#/#"), can_rotate: false }, Place { x: 0, y: 0 })
  bar = Item { id: 2, shape: shape("##"), can_rotate: false }
  bag.put(bar, Place { x: 10, y: 0 })
  expect checked_repack(edit bag, Item { ..bar, id: 3 }) == :refused(:no_arrangement)
}

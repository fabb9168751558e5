// Checks that a pickup or a repack did just what its plan says, by the plain version of the rules.

import backpack { Bag, Entry, Item, Plan }
import ./model { is_sound }

pub fn expect_carried_out(before: Bag, after: Bag, item: Item, plan: Plan) {
  var expected = copy before.entries
  for move in plan.moves {
    edit entry = expected.first_where(each => each.item.id == move.id) else panic("an unknown id")
    expect not entry.is_pinned and entry.place == move.from and move.to != move.from
    entry.place = move.to
  }

  expect after.entries == expected + [Entry { item, place: plan.place }] and is_sound(after)
}

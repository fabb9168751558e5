// Checks what has to be true of every repack, by the plain version of the rules.

import backpack { Bag, Entry, Item, Limits, Plan, Refusal, RepackLimits }
import ./model { cells_of, is_sound, plain_obstacle }

pub type Answer = packed(Plan) | refused(Refusal)

pub fn preview(bag: Bag, item: Item, limits: RepackLimits = RepackLimits {}) -> Answer {
  :packed(bag.plan_repack(item, limits)) catch Refusal(reason) { :refused(reason) }
}

pub fn checked_repack(edit bag: Bag, item: Item, limits: RepackLimits = RepackLimits {}) -> Answer {
  before = copy bag
  answer: Answer = :packed(bag.repack(item, limits)) catch Refusal(reason) { :refused(reason) }
  expect answer == preview(before, item, limits) and answer != :refused(:too_scattered)

  ordinary: Answer = :packed(before.plan(item, Limits {
    max_steps: limits.max_steps,
  })) catch Refusal(reason) {
    :refused(reason)
  }

  if ordinary is :refused(:too_scattered | :out_of_steps) {
    expect answer is :packed(_) | :refused(:no_arrangement | :out_of_steps)
  } else {
    expect answer == ordinary and ordinary != :refused(:no_arrangement)
  }

  match answer {
    :packed(plan) => expect_carried_out(before, bag, item, plan)
    :refused(_) => expect bag.entries == before.entries
  }

  answer
}

fn expect_carried_out(before: Bag, after: Bag, item: Item, plan: Plan) {
  var expected = copy before.entries
  for move in plan.moves {
    edit entry = expected.first_where(each => each.item.id == move.id) else panic("an unknown id")
    expect not entry.is_pinned and entry.place == move.from and move.to != move.from
    entry.place = move.to
  }

  expect after.entries == expected + [Entry { item, place: plan.place }] and is_sound(after)
  expect_no_needless_move(before, after, plan)
}

fn expect_no_needless_move(before: Bag, after: Bag, plan: Plan) {
  items = plan.moves.map(move => (before.get(move.id) else panic("an unknown id")).item)
  for i, move in plan.moves {
    item = items[i]
    expect plain_obstacle(after, item, move.from) is some(:taken_by(_))
    for j, other in items {
      is_twin = other.shape.picture() == item.shape.picture()
        and (other.kind, other.can_rotate) == (item.kind, item.can_rotate)
      if is_twin {
        expect cells_of(item.shape, move.to) != cells_of(other.shape, plan.moves[j].from)
      }
    }
  }
}

// Checks what has to be true of every repack, by the plain version of the rules.

import backpack { Bag, Item, Limits, Plan, Refusal, RepackLimits }
import ./carried_out { expect_carried_out }
import ./model { cells_of, plain_obstacle }

pub type Answer = packed(Plan) | refused(Refusal)

pub fn preview(bag: Bag, item: Item, limits: RepackLimits = RepackLimits {}) -> Answer {
  :packed(bag.plan_repack(item, limits)) catch Refusal(reason) { :refused(reason) }
}

pub fn checked_repack(edit bag: Bag, item: Item, limits: RepackLimits = RepackLimits {}) -> Answer {
  before = copy bag
  answer: Answer = :packed(bag.repack(item, limits)) catch Refusal(reason) { :refused(reason) }
  expect answer == preview(before, item, limits) and answer != :refused(:too_scattered)

  ordinary: Answer = :packed(before.plan(item, Limits {
    max_steps: limits.max_steps,
  })) catch Refusal(reason) {
    :refused(reason)
  }

  if ordinary is :refused(:too_scattered | :out_of_steps) {
    expect answer is :packed(_) | :refused(:no_arrangement | :out_of_steps)
  } else {
    expect answer == ordinary and ordinary != :refused(:no_arrangement)
  }

  match answer {
    :packed(plan) => {
      expect_carried_out(before, bag, item, plan)
      expect_no_needless_move(before, bag, plan)
    }
    :refused(_) => expect bag.entries == before.entries
  }

  answer
}

fn expect_no_needless_move(before: Bag, after: Bag, plan: Plan) {
  items = plan.moves.map(move => (before.get(move.id) else panic("an unknown id")).item)
  for i, move in plan.moves {
    item = items[i]
    expect plain_obstacle(after, item, move.from) is some(:taken_by(_))
    for j, other in items {
      is_twin = other.shape.picture() == item.shape.picture()
        and (other.kind, other.can_rotate) == (item.kind, item.can_rotate)
      if is_twin {
        expect cells_of(item.shape, move.to) != cells_of(other.shape, plan.moves[j].from)
      }
    }
  }
}

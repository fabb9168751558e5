// Rules about several calls in a row. Nothing runs these, and they're proved for every bag.

import ./backpack { Bag }
import ./bag/undo { Pickup, UndoRefusal, is_true_of_undo }
import ./limits { Limits, RepackLimits }
import ./rules { Entry, Item, Plan, Undo, is_carried_out, is_packed }

pub fn undo_reverses_add(take bag: Bag, item: Item, limits: Limits) -> Bool {
  claim succeeds and result

  before = copy bag
  plan = bag.add(item, limits) catch _ { return true }
  proof can_be_undone(plan, item, before, bag)
  bag.undo().item == item and bag.entries == before.entries
}

pub fn undo_reverses_repack(take bag: Bag, item: Item, limits: RepackLimits) -> Bool {
  claim succeeds and result

  before = copy bag
  plan = bag.repack(item, limits) catch _ { return true }
  proof can_be_undone(plan, item, before, bag)
  bag.undo().item == item and bag.entries == before.entries
}

// Straight after a pickup, no reason for refusing is true, and an undo ends where the pickup began.
proof fn can_be_undone(plan: Plan, item: Item, before: Bag, after: Bag) {
  require is_carried_out(plan, item, before.entries, after.entries)
  claim every pickup: Pickup, reason: UndoRefusal {
    if pickup.is_of(item, plan.moves, before.entries) {
      not is_true_of_undo(reason, pickup, after.entries)
    }
  } by {
    restores_each(pickup, plan, item, before, after)
    unfold is_packed(before.layout, before.entries)
  }

  claim every pickup: Pickup, undo: Undo, entries: List<Entry> {
    if pickup.is_of(item, plan.moves, before.entries)
        and pickup.is_undone(undo, after.entries, entries) {
      entries == before.entries
    }
  } by {
    restores_each(pickup, plan, item, before, after)
  }
}

proof fn restores_each(pickup: Pickup, plan: Plan, item: Item, before: Bag, after: Bag) {
  require is_carried_out(plan, item, before.entries, after.entries)
  require pickup.is_of(item, plan.moves, before.entries)
  claim every i, was in before.entries { pickup.restored(after.entries[i]) == was }
  claim not pickup.moved.has(item.id)
}

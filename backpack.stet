// A grid inventory for items of any shape. It finds every fit for an item, and makes room for one
// by moving as few others as it can. A call that fails changes nothing.
//
// This file has the calls. DESIGN.md shows how the other files fit together.

pub module

part bag/planning, bag/contents

import ./bag/moves {
  check_is_clear, check_none_could_go_back, check_none_replaces_a_twin, describes, make_way,
  move_back,
}
import ./bag/undo { Pickup, are_same_pickup, is_true_of_undo, remember }
import ./board/board { Board, Newcomer, Piece }
import ./board/form { Form }
import ./board/zones { zone_of }
import ./limits as search_limits
import ./rules {
  goes_straight_in, has_id, have_distinct_ids, is_carried_out, is_clear, is_packed, is_true_of,
  lies_on, lists, none_could_go_back, none_replaces_a_twin,
}
import ./search/arrangement { Arrangement }
import ./search/repack/repack { search_further }
import ./search/search { agrees_with_count, find_room, is_true_reason }
import ./shape

pub type Shape = shape.Shape
pub type Rotation = shape.Rotation
pub type Length = shape.Length
pub type PictureError = shape.PictureError
pub type Position = shape.Position
pub type Item = rules.Item
pub type Place = rules.Place
pub type Entry = rules.Entry
pub type Pocket = rules.Pocket
pub type Layout = rules.Layout
pub type Obstacle = rules.Obstacle
pub type Plan = rules.Plan
pub type Move = rules.Move
pub type Undo = rules.Undo
pub type Limits = search_limits.Limits
pub type RepackLimits = search_limits.RepackLimits
pub type MoveCount = search_limits.MoveCount
pub type Refusal = search.Refusal
pub type UndoRefusal = undo.UndoRefusal

// Each case has the id of the item.
pub type ItemError = not_in_bag(Int) | already_in_bag(Int) | is_pinned(Int)

ItemError is Shown {
  fn text(self) -> Text {
    match self {
      :not_in_bag(id) => "item {id} isn't in the bag"
      :already_in_bag(id) => "item {id} is already in the bag"
      :is_pinned(id) => "item {id} is pinned"
    }
  }
}

// The entries are in the order that their items came in.
pub type Bag {
  pub readonly layout: Layout,
  pub readonly entries: List<Entry>,
  // The tests of the searches read this.
  internal readonly board: Board,
  // For each id, the index that its entry had when it came in. Removals can only have lowered that.
  first_indexes: Map<Int, Size> = Map(),
  // The latest pickup or repack, until it's undone.
  last_pickup: Pickup? = none,
}
  claim is_packed(@layout, @entries) and have_distinct_ids(@entries)
  claim @board.layout == @layout and @board.entries == @entries and @board.is_at_rest()
  claim are_indexed(@entries, @first_indexes)
  claim if @last_pickup is some(pickup) { pickup.knows_its_item(@entries) }
  claim every pub method { @layout == old @layout }
  claim every pub method except [add, repack, undo] {
    are_same_pickup(@last_pickup, old @last_pickup)
  }

pub fn Bag.new(take outline: Shape, take pockets: List<Pocket> = []) -> Bag {
  claim result.layout == Layout { outline: old outline, pockets: old pockets }
    and result.entries.is_empty()
    and result.last_pickup is none

  layout = Layout { outline, pockets }
  board = Board(layout)
  Bag { layout, entries: [], board }
}

pub fn Bag.get(self, id: Int) -> read Entry? {
  claim if result is some(entry) {
    @entries.has(entry) and entry.item.id == id
  } else {
    not has_id(@entries, id)
  }

  @entries[try @find(id)]
}

// Returns the entry of the item that covers a cell.
pub fn Bag.at(self, x: Int, y: Int) -> read Entry? {
  claim if result is some(entry) {
    @entries.has(entry) and lies_on(entry.item.shape, entry.place, x, y)
  } else {
    every entry in @entries { not lies_on(entry.item.shape, entry.place, x, y) }
  }

  @entries[try @board.item_at(x, y)]
}

// Returns every place where an item fits as things stand, by rotation and then in reading order. Of
// rotations that look the same, only the first is listed. If the item is already in the bag, its
// own cells count as empty.
pub fn Bag.fits(self, item: Item) -> List<Place> {
  claim every place in result { is_clear(@layout, @entries, item, place) }
  claim every place: Place {
    if is_clear(@layout, @entries, item, place) { lists(result, item.shape, place) }
  }

  var room = copy @board.free
  if @find(item.id) is some(index) { @board.add_cells_to(edit room, index) }

  piece = @board.piece_for(item)
  form = @board.form_of(piece)
  proof @board.fit_is_clear(form, item, room)
  @board.all_fits(form, room, @board.zones[piece.zone].allowed)
}

// Says what keeps an item from lying in one place, such as under the pointer while it's dragged.
pub fn Bag.obstacle(self, item: Item, place: Place) -> Obstacle? {
  claim (result is none) == is_clear(@layout, @entries, item, place)
  claim if result is some(obstacle) { is_true_of(obstacle, @layout, @entries, item, place) }

  @board.obstacle(@entries, item, place)
}

// Works out what `add` would do, without doing it.
pub fn Bag.plan(self, item: Item, limits: Limits = Limits {}) -> Plan fails ItemError | Refusal {
  claim if goes_straight_in(@layout, @entries, item) { succeeds and result.moves.is_empty() }
  claim (fails ItemError(_)) == has_id(@entries, item.id)
  claim never fails Refusal(:no_arrangement)
  claim if fails Refusal(reason) { @may_refuse(item, reason) }

  piece = @board.piece_for(item)
  @plan_for(@board.form_of(piece), @arrange(item, piece, limits))
}

// Adds a new item, moving as few others as it can, and returns what it did.
pub fn Bag.add(edit self, take item: Item, limits: Limits = Limits {}) -> Plan
    fails ItemError | Refusal {
  claim if fails { identical(self, old self) }
  claim if succeeds { is_carried_out(result, old item, old @entries, @entries) }
  claim if succeeds { @remembers(result, old item, old @entries) }
  claim if goes_straight_in(@layout, old @entries, old item) {
    succeeds and result.moves.is_empty()
  }

  claim (fails ItemError(_)) == has_id(old @entries, old item.id)
  claim never fails Refusal(:no_arrangement)
  claim if fails Refusal(reason) { @may_refuse(old item, reason) }

  claim if (old self).plan(old item, limits) returns planned { succeeds and result == planned }

  piece = @board.piece_for(item)
  arrangement = @arrange(item, piece, limits)
  plan = @plan_for(@board.form_of(piece), arrangement)
  @carry_out(item, piece, arrangement, plan)
  plan
}

// Works out what `repack` would do, without doing it.
pub fn Bag.plan_repack(self, item: Item, limits: RepackLimits = RepackLimits {}) -> Plan
    fails ItemError | Refusal {
  claim (fails ItemError(_)) == has_id(@entries, item.id)
  claim never fails Refusal(:too_scattered)
  claim if fails Refusal(reason) { @may_refuse(item, reason) }

  claim if @plan(item, limits.for_two_moves()) returns planned { succeeds and result == planned }
  claim if @plan(item, limits.for_two_moves()) fails Refusal(reason) {
    reason is :too_scattered | :out_of_steps or (fails Refusal(given) and given == reason)
  }

  piece = @board.piece_for(item)
  @plan_for(@board.form_of(piece), @arrange_freely(item, piece, limits))
}

// Adds a new item as `add` does. If two moves aren't enough, it moves any number of others.
pub fn Bag.repack(edit self, take item: Item, limits: RepackLimits = RepackLimits {}) -> Plan
    fails ItemError | Refusal {
  claim if fails { identical(self, old self) }
  claim if succeeds { is_carried_out(result, old item, old @entries, @entries) }
  claim if succeeds { @remembers(result, old item, old @entries) }
  claim if succeeds {
    none_replaces_a_twin(result.moves, old @entries)
      and none_could_go_back(result.moves, @layout, @entries)
  }

  claim (fails ItemError(_)) == has_id(old @entries, old item.id)
  claim never fails Refusal(:too_scattered)
  claim if fails Refusal(reason) { @may_refuse(old item, reason) }

  claim if (old self).plan_repack(old item, limits) returns planned {
    succeeds and result == planned
  }

  claim if (old self).plan_repack(old item, limits) fails Refusal(reason) {
    fails Refusal(given) and given == reason
  }

  piece = @board.piece_for(item)
  arrangement = @arrange_freely(item, piece, limits)
  plan = @plan_for(@board.form_of(piece), arrangement)
  check_none_replaces_a_twin(@board, @entries, arrangement, plan.moves)
  @carry_out(item, piece, arrangement, plan)
  check_none_could_go_back(@board, @entries, arrangement, plan.moves)
  plan
}

// Takes out the item that the latest pickup or repack brought in, and puts back those that were
// moved for it, from wherever they lie now. One that has left the bag since is skipped.
pub fn Bag.undo(edit self) -> Undo fails UndoRefusal {
  claim if fails { identical(self, old self) }
  claim if fails UndoRefusal(reason) { is_true_of_undo(reason, @last_pickup, @entries) }
  claim if succeeds {
    @last_pickup is none
      and old @last_pickup is some(pickup)
      and pickup.is_undone(result, old @entries, @entries)
  }

  pickup = @last_pickup else fail :nothing_to_undo
  leaving = pickup.check_undo(@board, @entries)
  item = drop_entry(edit @board, edit @entries, edit @first_indexes, leaving)
  moves = move_back(edit @board, edit @entries, pickup)
  @last_pickup = none
  proof @board.is_packed_at_rest()
  Undo { item, moves }
}

// Puts a new item exactly where the caller says.
pub fn Bag.put(edit self, take item: Item, place: Place) fails ItemError | Obstacle {
  claim if fails { identical(self, old self) }
  claim if succeeds { @entries == old @entries + [Entry { item: old item, place }] }
  claim succeeds
    == (not has_id(old @entries, old item.id) and is_clear(@layout, old @entries, old item, place))
  claim if fails Obstacle(obstacle) { is_true_of(obstacle, @layout, @entries, old item, place) }

  if @find(item.id) is not none { fail ItemError.already_in_bag(item.id) }
  if @obstacle(item, place) is some(obstacle) { fail obstacle }
  piece = @board.piece_for(item)
  push_entry(edit @board, edit @entries, edit @first_indexes, item, piece, place)
}

// Moves or turns one item. The new place may overlap the old one.
pub fn Bag.move(edit self, id: Int, place: Place) fails ItemError | Obstacle {
  claim if fails { identical(self, old self) }
  claim @entries.size == old @entries.size
  claim if succeeds {
    every i, was in old @entries {
      @entries[i]
        == if was.item.id == id and not was.is_pinned { Entry { ..was, place } } else { was }
    }
  }

  claim succeeds == any was in old @entries {
    was.item.id == id and not was.is_pinned and is_clear(@layout, old @entries, was.item, place)
  }

  index = @unpinned_index(id)
  if @obstacle(@entries[index].item, place) is some(obstacle) { fail obstacle }

  @board.lift(index)
  @board.put_down(index, place)
  @entries[index].place = place
  proof @board.is_packed_at_rest()
}

// Takes an item out, and returns it.
pub fn Bag.remove(edit self, id: Int) -> Item fails ItemError {
  claim succeeds == (old @entries).any(was => was.item.id == id and not was.is_pinned)
  claim if fails { identical(self, old self) }
  claim if succeeds {
    any i, was in old @entries {
      was.item.id == id
        and result == was.item
        and @entries == old @entries[..i] + old @entries[i + 1..]
    }
  }

  index = @unpinned_index(id)
  if edit @last_pickup is some(pickup) { pickup.note_removal(@entries[index].item) }
  drop_entry(edit @board, edit @entries, edit @first_indexes, index)
}

// Nothing can move or remove a pinned item until it's unpinned.
pub fn Bag.set_pinned(edit self, id: Int, is_pinned: Bool) fails ItemError {
  claim succeeds == has_id(old @entries, id)
  claim if fails { identical(self, old self) }
  claim @entries.size == old @entries.size
  claim every i, was in old @entries {
    @entries[i] == if was.item.id == id { Entry { ..was, is_pinned } } else { was }
  }

  index = @index(id)
  @board.set_pinned(index, is_pinned)
  @entries[index].is_pinned = is_pinned
  proof @board.is_packed_at_rest()
}

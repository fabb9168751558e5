// Times a game's long run of looting. It prints a checksum of every answer, so that two builds can
// be compared, and logs how long each size of bag took. The arguments are the number of runs,
// and a size such as 10x6 to loot only those bags.

import backpack { Bag, Item, Limits, Obstacle, Place, Plan, Pocket, Refusal, Rotation, Shape }
import random { Rng }
import ./common/shapes { shape, tetrominoes }

const odd_shapes: List<Text> = [
  "#", "##", "#./.#", "###", "##/#.", "#####", "#.#/###", ".#./###/.#.", "###/.#./.#.", "##/##/#.",
  "#../##./.##", "###/###", ".#./###/.#./.#.", "#####/##...", "###/.#./###", "###/#.#/###",
  "####/####", "###/###/###", "#########", ".##./####/.##./.##.", "#####/.###./..#../..#..",
  "#..#/####/####/#...", "####/####/####", ".##./####/####/.##.",
]

const kinds: List<Text> = ["ammo", "potion", "scroll", "gem", "tool"]

// Each row has a width, a height, and how many such bags are looted in one run.
const bags = [
  (10, 6, 6),
  (12, 8, 6),
  (14, 10, 6),
  (16, 16, 6),
  (20, 16, 5),
  (24, 24, 5),
  (10, 68, 4),
  (64, 64, 2),
]

const pickups_per_bag = 1000
const pickups_per_save = 300

type Game { rng: Rng, shapes: List<Shape>, next_id: Int = 0, checksum: u64 = 0 }

fn Game.note(edit self, number: Int) {
  @checksum = (@checksum ^ u64.wrap(number)) *% 0x100_0000_01b3
}

fn Game.note_place(edit self, place: Place) {
  @note((place.y * 64 + place.x) * 4 + Int(place.rotation))
}

fn Game.note_plan(edit self, plan: Plan) {
  @note_place(plan.place)
  for move in plan.moves {
    @note(move.id)
    @note_place(move.to)
  }
}

// Half of the loot is tetrominoes, and half is of a kind that a pocket may take.
fn Game.any_item(edit self) -> Item {
  @next_id += 1
  number = if @rng.below(2) == 0 { @rng.below(tetrominoes.size) } else { @rng.below(@shapes.size) }
  kind = @rng.below(2 * kinds.size)
  Item {
    id: @next_id,
    shape: @shapes[number],
    kind: if kind < kinds.size { kinds[kind] } else { "" },
    can_rotate: @rng.below(10) > 0,
  }
}

fn Game.any_pocket(edit self, width: Int, height: Int) -> Pocket {
  shape = Shape.rectangle(1 + @rng.below(width / 4), 1 + @rng.below(height / 4 + 1))
  place = Place { x: @rng.below(width - shape.width + 1), y: @rng.below(height - shape.height + 1) }
  Pocket {
    shape,
    place,
    kinds: List.filled_by(1 + @rng.below(2), _ => kinds[@rng.below(kinds.size)]),
  }
}

fn Game.crowded_bag(edit self, width: Int, height: Int) -> Bag {
  pockets =
    List.filled_by(2 + @rng.below(min(9, width * height / 20)), _ => @any_pocket(width, height))
  var bag = Bag(Shape.rectangle(width, height), pockets), filled = 0
  while 5 * filled <= 4 * width * height and @rng.below(width * height * 10) > 0 {
    item = @any_item()
    area = item.shape.area
    _ = bag.add(item, Limits { max_moves: 0 }) catch _ { continue }
    filled += area
    if @rng.below(20) == 0 { bag.set_pinned(@next_id, true) }
  }

  bag
}

fn reloaded(saved: Bag) -> Bag {
  var bag = Bag(copy saved.layout.outline, copy saved.layout.pockets)
  for entry in saved.entries {
    bag.put(entry.item, entry.place)
    if entry.is_pinned { bag.set_pinned(entry.item.id, true) }
  }

  bag
}

fn Game.preview(edit self, bag: Bag, item: Item) {
  for place in bag.fits(item) { @note_place(place) }
  outline = bag.layout.outline
  var x = @rng.below(outline.width), y = @rng.below(outline.height), rotation = Rotation.upright
  for _ in 0..100 {
    gesture = @rng.below(90)
    x = (x + gesture % 3 - 1).clamp(0, outline.width - 1)
    y = (y + gesture / 3 % 3 - 1).clamp(0, outline.height - 1)
    if gesture < 9 { rotation = Rotation.all[(Int(rotation) + 1) % 4] }
    @note(obstacle_code(bag.obstacle(item, Place { x, y, rotation })))
    @note(bag.at(x, y)?.item.id else 0)
  }

  @note_plan(bag.plan(item) catch _ { return })
}

fn obstacle_code(obstacle: Obstacle?) -> Int {
  match obstacle {
    none => 0
    some(:cannot_rotate) => -1
    some(:outside) => -2
    some(:reserved) => -3
    some(:taken_by(id)) => id
  }
}

table Outcome {
  fitted
  moved_one
  moved_two
  full
  reserved_or_pinned
  too_scattered
  out_of_steps
}

table outcome_of(refusal: Refusal) -> Outcome {
  :full(_)       => :full
  :too_scattered => :too_scattered
  :out_of_steps  => :out_of_steps
  else           => :reserved_or_pinned
}

fn Game.pick_up(edit self, edit bag: Bag) -> Outcome {
  item = @any_item()
  if @rng.below(10) == 0 { @preview(bag, item) }
  plan = bag.add(item) catch Refusal(refusal) {
    for _ in 0..min(1 + @rng.below(2), bag.entries.size) { @drop_any(edit bag) }
    return outcome_of(refusal)
  }

  @note_plan(plan)
  if @rng.below(20) == 0 { bag.set_pinned(@next_id, true) }
  Outcome.all[plan.moves.size]
}

fn Game.drop_any(edit self, edit bag: Bag) {
  index = @rng.below(bag.entries.size)
  id = bag.entries[index].item.id
  if bag.entries[index].is_pinned { bag.set_pinned(id, false) }
  @note(bag.remove(id).shape.area)
}

fn main() {
  runs = Env.args().first()?.to_int() else 1
  shapes = (tetrominoes + odd_shapes).map(picture => shape(picture))
  var game = Game { rng: random.new(1), shapes }
  for (width, height, count) in bags {
    if Env.args().get(1) is some(size) and size != "{width}x{height}" { continue }
    start = Clock.monotonic()
    var outcomes = List.filled(Outcome.all.size, 0)
    for _ in 0..runs * count {
      var bag = game.crowded_bag(width, height)
      for pickup in 1..=pickups_per_bag {
        outcome = Int(game.pick_up(edit bag))
        outcomes[outcome] += 1
        game.note(outcome)
        if pickup % pickups_per_save == 0 { bag = reloaded(bag) }
      }
    }

    Log.line("{width}x{height}: {(Clock.monotonic() - start).micros() / 1000} ms")
    counts = Outcome.all.map(outcome => "{outcome.name} {outcomes[Int(outcome)]}").join(", ")
    Console.print("{width}x{height}: {counts}")
  }

  Console.print("checksum {game.checksum.hex(16)}")
}

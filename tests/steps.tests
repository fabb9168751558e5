// A slow and plain version of the search, which says what a plan is and what it costs in steps. It
// works on lists of cell numbers, and tries every item and then every pair.

import backpack { Bag, Item, Move, Place, Plan, Rotation }
import ./model { cells_of, open_to }

// One rotation of an item. Its cells are numbered as the bag's are, from its top left corner.
data Pose { rotation: Rotation, cells: List<Int>, width: Int, height: Int }

// An item, with its place and its cells if it's in the bag.
data Thing { id: Int, poses: List<Pose>, allowed: List<Bool>, home: Place?, cells: List<Int> }

data Choice { place: Place, cells: List<Int>, steps: Int }
data Listing { id: Int, home: Place?, choices: List<Choice> }

type PlainSearch { width: Int, height: Int, free: List<Bool>, steps: Int = 0 }

// Returns the plan for an item that doesn't fit as things stand, and the steps that the search
// takes to find it, or to find that there's none.
pub fn plain_search(bag: Bag, item: Item, max_moves: Int) -> (Plan?, Int) {
  outline = bag.layout.outline
  var free = List.filled(outline.width * outline.height, true)
  var loose = List<Thing>()
  for entry in bag.entries {
    placed = thing(bag, entry.item, entry.place)
    for cell in placed.cells { free[cell] = false }
    if not entry.is_pinned { loose.push(placed) }
  }

  var search = PlainSearch { width: outline.width, height: outline.height, free }
  plan = search.run(thing(bag, item, none), loose, max_moves)
  (plan, search.steps)
}

fn thing(bag: Bag, item: Item, home: Place?) -> Thing {
  outline = bag.layout.outline
  var poses = List<Pose>()
  for rotation in Rotation.all[..if item.can_rotate { 4 } else { 1 }] {
    width = item.shape.turned_width(rotation)
    height = item.shape.turned_height(rotation)
    cells = numbered(cells_of(item.shape, Place { x: 0, y: 0, rotation }), outline.width)
    if width > outline.width or height > outline.height { continue }
    if poses.any(pose => pose.cells == cells) { continue }
    poses.push(Pose { rotation, cells, width, height })
  }

  var allowed = List.filled(outline.width * outline.height, false)
  for (x, y) in open_to(bag.layout, item) { allowed[y * outline.width + x] = true }
  cells = home.map(place => numbered(cells_of(item.shape, place), outline.width)) else []
  Thing { id: item.id, poses, allowed, home, cells }
}

fn numbered(cells: [(Int, Int)], width: Int) -> List<Int> {
  cells.map(((x, y)) => y * width + x).sorted()
}

fn PlainSearch.run(edit self, new: Thing, loose: [Thing], max_moves: Int) -> Plan? {
  if max_moves == 0 { return none }
  var opens = List<Bool>()
  for a in loose {
    (plan, has_place) = @attempt([new, a])
    if plan is not none { return plan }
    opens.push(has_place)
  }

  if max_moves == 1 { return none }
  for i, a in loose {
    @steps += 4 * (loose.size - i - 1)
    for j in i + 1..loose.size {
      b = loose[j]
      if not (opens[i] or opens[j] or @are_near(new, a, b)) { continue }
      (plan, _) =
        @attempt(if opens[i] { [a, b, new] } else if opens[j] { [b, a, new] } else { [new, a, b] })
      if plan is not none { return plan }
    }
  }

  none
}

// Whether some rotation's box could touch the boxes of both.
fn PlainSearch.are_near(self, new: Thing, a: Thing, b: Thing) -> Bool {
  across = gap(a.cells.map(cell => cell % @width), b.cells.map(cell => cell % @width))
  down = gap(a.cells.map(cell => cell / @width), b.cells.map(cell => cell / @width))
  new.poses.any(pose => across < pose.width and down < pose.height)
}

fn gap(a: [Int], b: [Int]) -> Int {
  max((a.min() else 0) - (b.max() else 0), (b.min() else 0) - (a.max() else 0))
}

// Lifts the things out and packs them in again. Also returns whether the first had any place.
fn PlainSearch.attempt(edit self, things: [Thing]) -> (Plan?, Bool) {
  @steps += 30 + word_steps(@free.size + 256) / 4
  var room = copy @free, listings = List<Listing>()
  for cell in things.flat_map(each => each.cells) { room[cell] = true }
  for each in things {
    choices = @choices(each, room)
    if choices.is_empty() { return (none, not listings.is_empty()) }
    listings.push(Listing { id: each.id, home: each.home, choices })
  }

  listings.sort_by(listing => listing.choices.size)
  places = @pack(listings, []) else return (none, true)
  var plan = Plan { place: places[0] }
  for i, listing in listings {
    match listing.home {
      some(from) => plan.moves.push(Move { id: listing.id, from, to: places[i] })
      none => plan.place = places[i]
    }
  }

  (plan, true)
}

// A corner costs steps even if the thing would wrap around the bag's edge, or lies there already.
fn PlainSearch.choices(edit self, thing: Thing, room: [Bool]) -> List<Choice> {
  var choices = List<Choice>()
  for pose in thing.poses {
    span = (pose.height - 1) * @width + pose.width
    last = room.size - span
    @steps += 8 + (last / 256 + 1) * (3 * span.ceil_div(64) + pose.cells.size)
    for at in 0..=last {
      if not pose.cells.all(cell => room[at + cell] and thing.allowed[at + cell]) { continue }
      @steps += 8
      cells = pose.cells.map(cell => at + cell)
      if at % @width + pose.width > @width or cells == thing.cells { continue }
      place = Place { x: at % @width, y: at / @width, rotation: pose.rotation }
      choices.push(Choice { place, cells, steps: word_steps(span) })
    }
  }

  choices
}

fn PlainSearch.pack(edit self, listings: [Listing], taken: [Int]) -> List<Place>? {
  decreases listings.size

  listing = listings.first() else return List<Place>()
  for choice in listing.choices {
    @steps += choice.steps
    if choice.cells.any(cell => taken.has(cell)) { continue }
    if @pack(listings[1..], taken + choice.cells) is some(rest) { return [choice.place] + rest }
  }

  none
}

fn word_steps(cell_count: Int) -> Int { 4 + 2 * cell_count.ceil_div(64) }

// Boards that have no room for an item as things stand, and a plain list of where things could lie
// on them. The tests of the shortcut's parts share these.

import random { Rng }
import ../../backpack { Bag, Item, Place, Pocket, Shape }
import ../../board/board { Board, Newcomer }
import ../../board/form { Form, Spot }
import ../../tests/pictures { bag_of, item }
import ../../tests/samples { any_kind, any_shape, any_upright_place, no_limit }
import ./probe { Budget }

// A probe that gave up would hide its own slips.
pub const thorough = Budget { steps: no_limit, patience: 1 << 30 }

pub data Scene { board: Board, form: Form, zone: Size }

pub fn Scene.newcomer(self) -> Newcomer { Newcomer { form: @form, zone: @zone } }

// Returns none if the item fits as things stand, or is larger than the bag.
pub fn scene_of(bag: Bag, item: Item) -> Scene? {
  if not bag.fits(item).is_empty() { return none }
  board = bag.board
  form = Form(item, board.width, board.height)
  if form.stamps().is_empty() { return none }
  Scene { form, zone: board.zone_for(item.kind), board }
}

// The bags to draw. Their items' boxes are mostly up to `longest` cells each way.
// Below those rows there may be more, which one pinned item fills.
pub data Style { width: Int, height: Int, kind_count: Int, longest: Int, pinned_rows: Int = 0 }

// A few are sticks that are too long for a tile.
fn any_item_or_stick(edit rng: Rng, id: Int, style: Style) -> Item {
  shape = if rng.below(12) == 0 {
    Shape.rectangle(7 + rng.below(4), 1)
  } else {
    (width, height) = (1 + rng.below(style.longest), 1 + rng.below(style.longest))
    any_shape(edit rng, width, height, 70)
  }

  Item { id, shape, kind: any_kind(edit rng, style.kind_count), can_rotate: rng.below(4) > 0 }
}

fn any_flat_pocket(edit rng: Rng, style: Style) -> Pocket {
  Pocket {
    shape: Shape.rectangle(1 + rng.below(style.width.ceil_div(3)), 1 + rng.below(2)),
    place: any_upright_place(edit rng, style.width, style.height),
    kinds: List.filled_by(1 + rng.below(2), _ => any_kind(edit rng, style.kind_count)),
  }
}

// Some bags are left half empty, and some are nearly full.
pub fn any_scenes(edit rng: Rng, style: Style) -> List<Scene> {
  outline = if style.pinned_rows > 0 {
    Shape.rectangle(style.width, style.height + style.pinned_rows)
  } else {
    any_shape(edit rng, style.width, style.height, if rng.below(3) == 0 { 90 } else { 100 })
  }

  pockets =
    List.filled_by(rng.below(2 * style.kind_count - 1), _ => any_flat_pocket(edit rng, style))
  var bag = Bag(outline, pockets), misses_left = 1 + rng.below(8)
  if style.pinned_rows > 0 {
    block = Item { id: 0, shape: Shape.rectangle(style.width, style.pinned_rows), kind: "0" }
    bag.put(block, Place { x: 0, y: style.height }) catch _ { return [] }
    bag.set_pinned(0, true) catch _ { panic("it's in the bag") }
  }

  while misses_left > 0 {
    item = any_item_or_stick(edit rng, bag.entries.size, style)
    place = rng.choice(bag.fits(item)) else {
      misses_left -= 1
      continue
    }

    bag.put(item, place) catch _ { panic("it fits there") }
    bag.set_pinned(item.id, rng.below(10) == 0) catch _ { panic("it's in the bag") }
  }

  List
    .filled_by(6, _ => any_item_or_stick(edit rng, -1, style))
    .filter_map(item => scene_of(bag, item))
}

// Each has how many such bags to draw. Seven kinds are the most that a set of zones tells apart.
const styles = [
  (Style { width: 4, height: 2, kind_count: 3, longest: 2 }, 300),
  (Style { width: 12, height: 1, kind_count: 3, longest: 3 }, 300),
  (Style { width: 5, height: 4, kind_count: 3, longest: 3 }, 400),
  (Style { width: 6, height: 5, kind_count: 1, longest: 4 }, 200),
  (Style { width: 11, height: 4, kind_count: 7, longest: 3 }, 100),
  (Style { width: 3, height: 20, kind_count: 8, longest: 3 }, 50),
  (Style { width: 12, height: 12, kind_count: 12, longest: 4 }, 15),
  (Style { width: 64, height: 3, kind_count: 2, longest: 3 }, 6),
]

// Each letter is a kind that it takes.
fn strip(letters: Str, x: Int, width: Int) -> Pocket {
  kinds = letters.bytes.map(letter => "{Char(letter)}")
  Pocket { shape: Shape.rectangle(width, 1), place: Place { x, y: 0 }, kinds }
}

fn drawn_scene(picture: Str, new: Str, pockets: [Pocket] = []) -> Scene {
  scene_of(bag_of(picture, pockets), item('n', new)) else panic("it doesn't fit as things stand")
}

// In each, one pair makes room, and only just gets through the sieve. Chance seldom draws these.
pub fn close_calls() -> List<Scene> {
  [
    // b only shifts, and a needs its own pocket beside b.
    drawn_scene("aa.XXX.bb.", "###", [strip("ab", 7, 2), strip("a", 9, 1)]),
    // They change places, and the new item needs its own pocket beside a.
    drawn_scene("aaa.XXXXbb.", "##", [strip("n", 3, 1), strip("ab", 8, 3)]),
    // Only b is long enough to touch both.
    drawn_scene("aa.bbbb", "#", [strip("b", 2, 1), strip("ab", 3, 4)]),
    // They change places, and a is too long for a tile.
    drawn_scene("aaaaaaaaa.X.bbbbbbbb", "##", [strip("a", 11, 1), strip("ab", 12, 8)]),
  ]
}

// In each, an item has so many corners that a bound has little slack.
fn roomy_scenes() -> List<Scene> {
  (squares, slots) = ("bbXccXddXeeXffXggXhhXiiXjjXkkXllXmmX", ".a." + "X.".repeat(12))
  [
    // Those of every rotation wrap around the bag's edge.
    drawn_scene("aaX/aXX/XXX" + "/.X.".repeat(12), "##/#."),
    // It's in two parts, and far from the free cells.
    drawn_scene("aXaXXXX/XXXXXXX" + "/.......".repeat(7), "########"),
    // Its stamp has more words than any of a dozen squares', so its spots cost more to try.
    drawn_scene(
      "{squares}{slots}/".repeat(2) + List.filled(4, "X".repeat(36) + slots).join("/"),
      "###/###",
    ),
  ]
}

// A test that calls this runs once for each style.
pub fn sample_scenes() -> List<Scene> {
  (style, bag_count) = each(styles)
  var rng = random.new(1), scenes = close_calls() + roomy_scenes()
  for _ in 0..bag_count { scenes.append(any_scenes(edit rng, style)) }
  scenes
}

// A spot where a form would be on allowed cells, and on at most two items, neither of them pinned.
// The search is charged for it even if it wraps around the bag's edge.
pub data Corner { spot: Spot, items: List<Size>, wraps: Bool }

pub fn plain_corners(board: Board, form: Form, zone: Size) -> List<Corner> {
  var corners = List<Corner>()
  for stamp_index, stamp in form.stamps() {
    var offsets = List<Int>()
    for n in 0..stamp.span {
      if form.shape.has(n % board.width, n / board.width, stamp.rotation) { offsets.push(n) }
    }

    for at in 0..=board.width * board.height - stamp.span {
      if not offsets.all(n => board.zones[zone].allowed.has(at + n)) { continue }
      var items = List<Size>()
      for n in offsets {
        items.push_unique(
          board.item_at((at + n) % board.width, (at + n) / board.width) else continue
        )
      }

      if items.size > 2 or items.any(index => board.placed[index].is_pinned) { continue }
      wraps = at % board.width + stamp.width > board.width
      corners.push(Corner { spot: Spot { stamp: stamp_index, at }, items: items.sorted(), wraps })
    }
  }

  corners
}

pub fn Scene.new_corners(self) -> List<Corner> { plain_corners(@board, @form, @zone) }

pub fn Scene.form_at(self, index: Size) -> read Form { @board.forms[@board.placed[index].form] }

pub fn Scene.corners_of(self, index: Size) -> List<Corner> {
  plain_corners(@board, @form_at(index), @board.placed[index].zone)
}

// Returns the indexes of the items that aren't pinned.
pub fn Scene.loose(self) -> List<Size> {
  List<Size>.filled_by(@board.placed.size, i => i).filter(i => not @board.placed[i].is_pinned)
}

pub fn Corner.is_within(self, lifted: [Size]) -> Bool { @items.all(index => lifted.has(index)) }

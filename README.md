# backpack
This package is a grid inventory for a game, with items of any shape. It finds every place where an item fits. If there's none, it makes room by moving as few other items as it can, around pinned items and reserved pockets. If it can't, it says why, and changes nothing.

Add it to your project with `stet add DIR games/backpack`, where DIR is this folder.

## An example
```stet
import games/backpack { Bag, Item, Place, Pocket, Shape }

fn main() {
  // The bag is 5 by 4, and its last column only takes ammo.
  quiver = Pocket { shape: Shape.rectangle(1, 4), place: Place { x: 4, y: 0 }, kinds: ["ammo"] }
  var bag = Bag(Shape.rectangle(5, 4), [quiver])

  // The player has left eight gems lying like a checkerboard.
  for id in 0..8 {
    bag.put(Item { id, shape: Shape.parse("#") }, Place { x: id % 2 * 2 + id / 2 % 2, y: id / 2 })
  }

  // A pickup moves up to two items.
  dagger = Item { id: 8, shape: Shape.parse("##") }
  for move in bag.add(dagger).moves {
    Console.print("Gem {move.id} moves to {move.to.x}, {move.to.y} for the dagger.")
  }

  // If that isn't enough, a repack moves more.
  tent = Item { id: 9, shape: Shape.parse("###\n###") }
  plan = bag.add(tent) catch refusal {
    Console.print("The tent is refused, since {refusal}.")
    bag.repack(tent)
  }

  Console.print("A repack makes room by moving {plan.moves.size} items.")

  // An undo takes back the latest pickup or repack.
  undone = bag.undo()
  Console.print("Item {undone.item.id} comes out, and {undone.moves.size} items go back.")
}
```
It prints these lines.
```text
Gem 0 moves to 3, 0 for the dagger.
The tent is refused, since the empty cells are too scattered.
A repack makes room by moving 3 items.
Item 9 comes out, and 3 items go back.
```
demo/main.stet is a longer example that draws its bag. Build it with `stet build demo/main.stet -o tmp/demo`.

## Bags and items
A shape is made by `Shape.rectangle`, or by `Shape.parse` from a picture in which `#` is a cell. It may have holes, or be in several parts. A picture loses its blank margins, so a pocket of `...#` at column 0 reserves column 0. A pocket's cells only take items whose `kind` it lists.

You choose each item's id. Items turn by quarters unless they have `can_rotate: false`, and are never mirrored. A place is the top left corner of the box around the turned shape, and y grows downward.

| Call | What it does |
|-|-|
| `fits(item)` | It lists every place where the item fits now. Rotations that look the same are listed once. |
| `obstacle(item, place)` | It says what keeps the item from one place, if anything does. |
| `put(item, place)`, `move(id, place)`, `remove(id)` | These do what the player did by hand. |
| `set_pinned(id, is_pinned)` | It pins or unpins an item. Nothing can move or remove a pinned one. |
| `entries`, `get(id)`, `at(x, y)` | These read the contents. |

To load a saved bag, `put` each entry and pin it again. It then has nothing to undo.

## Picking up
`add(item)` returns a plan, with the new item's place and the moves that made room. `plan(item)` returns the same without changing the bag, for a preview. A plan's moves happen all at once, so lift all of its items before you put any down.

Both calls fail with `:already_in_bag(id)`, or with the first `Refusal` that applies.

| Refusal | What it means |
|-|-|
| `:too_big` | The item wouldn't fit in the empty bag. |
| `:pockets_in_the_way` | Every place touches a pocket for other goods. |
| `:full(n)` | The bag is n cells short. |
| `:only_pockets_left` | The room that's left is reserved. The items couldn't all have cells, even with nothing pinned. |
| `:pins_in_the_way` | They could, but not while the pinned items stay put. Or every place that's open to the item touches a pinned one. |
| `:too_scattered` | No way of moving up to `max_moves` items makes room. |
| `:out_of_steps` | The search reached `max_steps` first, so there may still be a way. |

Only the last two depend on the limits. Whether the items could all have cells is judged by counting the cells that each kind may cover. That ignores shapes, so `:too_scattered` doesn't promise that tidying will help, or `:pins_in_the_way` that unpinning will.

## Repacking
`repack(item)` gives `add`'s own plan or refusal, unless that's `:too_scattered` or `:out_of_steps`. Then it searches further, and may move any number of items. It fails with `:no_arrangement` if no layout of the unpinned items makes room, or with `:out_of_steps` if it gives up.

It moves no more than three items where three would do, as long as its steps last. If more are needed, it usually moves few, but needn't move the fewest. In a very tight bag it would rather move most of the items than give up, so let the player see `plan_repack(item)` first.

## Undoing
`undo()` takes out the item that the latest successful `add` or `repack` brought in. It puts each item that was moved for it back where it lay, turned as it was, and returns the item and those moves. The other contents keep their order. It works once, and there's no redo.

Previews, refused calls and changes by hand don't use it up. An item goes back from wherever it has been dragged, and is skipped if it's already there or has left the bag. An undo fails with the first `UndoRefusal` that applies, and the player can then clear the way and try again.

| Refusal | What it means |
|-|-|
| `:nothing_to_undo` | There has been no pickup, or the latest has been undone. |
| `:item_gone(id)` | The item that came in has left the bag. So call `undo` in place of `remove`, and not after it. |
| `:item_pinned(id)` | That item would have to come out or go back, and is pinned. |
| `:place_taken_by(id)` | That item would stay, and lies where another has to go back. |

## Limits
A search counts steps and not time, so every machine gives the same answer. `add` and `plan` take a `Limits`, with `max_moves` (0 to 2, and 2 by default) and `max_steps` (4 million). A repack takes a `RepackLimits`, with that `max_steps` and also `max_repack_steps` (3.5 million) for its further search. Raising that never turns an answer into giving up, and may give fewer moves, but it can take far more time and memory.

**In optimized native code and Wasm, the defaults keep within a frame** at 60 Hz, on bags of up to 64 x 64. A pickup usually takes well under a millisecond, and its search takes up to about 10 ms in any bag.

**Built as a script (`--js`), the defaults take several frames.** So build for browsers as Wasm, or pass `Limits { max_steps: 20_000 }` and `RepackLimits { max_steps: 20_000, max_repack_steps: 300_000 }`. A repack then gives up more often, and can't be relied on to find three moves. A script's first calls are slow at any limits, so make some previews while the game loads.

A game could also meet these limits.
- A pickup often runs out of steps in a crowded bag of 64 x 64, and a repack's defaults only find three moves reliably up to about 24 x 24.
- A repack often gives up in a nearly full bag that has no small items. It can also give up in a small, half-empty one, if it takes several items together to rule out a way.
- Looking for a plain fit has no limit on its steps. At worst it takes about 8 ms at 200 x 200, and 2 to 6 seconds at 1000 x 1000.
- Counting cells has no limit either, and can take over a frame with about 400 kinds in chains of pockets.
- A bag keeps about 5.5 bytes for each cell of its box, and a quarter of a byte more for each kind that a pocket lists. So 250 kinds at 1000 x 1000 take about 65 MB.

bench/README.md has the measurements.

## What's proved
A place is *clear* for an item if the item would be inside the bag, in no pocket for other goods, on no other item, and upright if it can't rotate.

- **The contents are safe after every call.** Each item is in a clear place, and no two share an id. None vanishes or is duplicated, and a pinned one is never moved or removed. The outline and the pockets never change, and a call that fails changes nothing.
- **The calls by hand are exact.** `obstacle` finds nothing just if the place is clear, and what it names is really in the way. `fits` lists every clear place and no other, though one rotation may stand for those that look the same. `put` succeeds just if the id is new and the place is clear, and `move` just if the item is there, is unpinned and the place is clear. `at` and `get` agree with the entries.
- **A pickup or a repack does what it says.** Each move that it returns has happened, from where the item lay, and no other item has moved. If the preview has a plan, it carries out that one. If the item has a clear place, `add` succeeds and moves nothing, whatever the limits.
- **A repack starts as a pickup.** With the same `max_steps`, it gives the plan or refusal of a pickup of up to two moves, unless that's `:too_scattered` or `:out_of_steps`. It never says `:too_scattered`, and a pickup never says `:no_arrangement`.
- **Most refusals are true.** That's so of `:too_big`, `:pockets_in_the_way` and the number in `:full(n)`, and a bag that's short of cells is never given a later reason. After `:only_pockets_left`, no rearrangement could make room. After `:pins_in_the_way` or `:no_arrangement`, none could that leaves the pinned items where they are. `:too_scattered` and `:out_of_steps` are only given if every item could have cells, by counting.
- **An undo puts things back.** Straight after a pickup or a repack, it succeeds and restores the entries exactly. Whenever it succeeds, the new item is out, each moved one that's still in the bag is back where it lay, and no other has moved. It's only refused for a true reason. Only a successful `add`, `repack` or `undo` changes which pickup there is to undo.

The plans themselves aren't proved, but are checked on every call. `add`, `repack` and `undo` would panic if a move broke one of those rules. `repack` would also panic on a needless move, which is of an item that could have stayed, or onto just the cells left by one with the same picture, kind and freedom to turn. What's proved is that a plan which passes the checks keeps the rules. The previews make no checks.

## What's only tested
Nothing proves that a search finds anything. These are compared with slow, plain versions on random bags.
- `add` moves the fewest items that it can, and no more than `max_moves`, so `:too_scattered` is true. It chooses the same plan as the plain search, and needs exactly as many steps.
- With enough steps, a repack never gives up, and finds three moves where three would do. In small bags, its default steps find a single item that rules out any way.
- `:pins_in_the_way` is only said if a pinned item takes cells or places that are needed.
- `fits` and an undo's moves come in the right order, and the right obstacle or reason is named if there are several.
- `Shape.parse` reads a picture rightly, and makes its box no larger than it has to be.

Other tests check that no call panics, that more steps never lose an answer, how often a repack succeeds, and how long native code takes. No test times a script or Wasm.

NOTES.md has the finer rules, and DESIGN.md is for those who change the package.

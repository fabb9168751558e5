# backpack
A grid inventory for items of any shape. It finds every fit for an item at once, by shifting and intersecting bitmasks. If there's none, it makes room by moving one other item, or else two, around pinned items and reserved pockets. If it can't, it says why. When two moves aren't enough, a [repack](#repacking) can move any number of items. If the player thinks better of it, an [undo](#undoing) puts them back.

Add it with `stet add DIR games/backpack`, where DIR is this folder.

```stet
import games/backpack { Bag, Item, Place, Pocket, Shape }

fn main() {
  quiver = Pocket { shape: Shape.rectangle(1, 3), place: Place { x: 3, y: 0 }, kinds: ["ammo"] }
  var bag = Bag(Shape.rectangle(4, 3), [quiver])
  bag.put(Item { id: 1, shape: Shape.parse("#") }, Place { x: 1, y: 1 })

  plan = bag.add(Item { id: 2, shape: Shape.parse("###\n###\n.#.") }) catch refusal {
    Console.print("No room: {refusal}")
    return
  }

  for move in plan.moves { Console.print("Item {move.id} moves to {move.to.x}, {move.to.y}") }
}
```
That prints `Item 1 moves to 0, 2`. demo/main.stet is a longer example that draws its bag. Build it with `stet build demo/main.stet -o tmp/demo`.

## Calls
| Call | What it does |
|-|-|
| `Shape.parse(picture)`, `Shape.rectangle(w, h)` | Makes the shape of an item, a pocket or a bag. `#` is a cell, and blank margins are dropped. It may have holes, or be in several parts. |
| `Bag(outline, pockets)` | Makes an empty bag. A pocket's cells only take items whose `kind` it lists. |
| `add(item, limits)` | Adds an item, and returns its place and the moves that made room. |
| `plan(item, limits)` | Returns what `add` would do, for a preview. |
| `repack(item, limits)` | Adds an item as `add` does, but moves more than two others if it has to. |
| `plan_repack(item, limits)` | Returns what `repack` would do, for a preview. |
| `undo()` | Takes out the item of the latest `add` or `repack`, and puts back those that were moved for it. |
| `fits(item)` | Lists every place where it fits now. Rotations that look the same are listed once. |
| `obstacle(item, place)` | Says what keeps it from one place, if anything does. |
| `put(item, place)`, `move(id, place)`, `remove(id)` | Do what the player did by hand. |
| `set_pinned(id, is_pinned)` | Pins or unpins an item. A pinned one can't be moved or removed. |
| `entries`, `get(id)`, `at(x, y)` | Read the contents. To load a saved bag, `put` each entry and pin it again. It then has nothing to undo. Ids may come in any order, and 100,000 items take about 10 ms. |

A pocket's picture loses its blank margins, like any other. So `...#` at column 0 reserves column 0, and not column 3. Say where a pocket is by its `place`.

Ids are your own. A place is the top left corner of the box around the turned shape, with y growing downward. Items turn by quarters unless they have `can_rotate: false`, and are never mirrored. A plan's moves happen all at once, so lift all of its items before you put any down.

`add` and `plan` fail with `:already_in_bag(id)`, or with the first `Refusal` that applies:

| Refusal | Meaning |
|-|-|
| `:too_big` | It wouldn't fit in the empty bag. |
| `:pockets_in_the_way` | Every place touches a pocket for other goods. |
| `:full(n)` | The bag is n cells short. |
| `:only_pockets_left` | The room that's left is reserved. The items couldn't all have cells, even with nothing pinned. |
| `:pins_in_the_way` | They could, but not while the pinned items stay put. Or every place that's open to it touches a pinned item. |
| `:too_scattered` | No way of moving up to `max_moves` items (0 to 2, by default 2) makes room. |
| `:out_of_steps` | The search reached `max_steps` first, so there may still be a way. |

Whether the items could all have cells is judged by counting. Imagine every item, the new one included, cut into single cells, each of which needs a cell of the bag that its kind may cover. The count ignores shapes, so `:too_scattered` doesn't promise that tidying will help, or `:pins_in_the_way` that unpinning will. Only the last two reasons depend on the limits.

## Repacking
```stet
var bag = Bag(Shape.rectangle(4, 4))
for id in 0..8 {
  bag.put(Item { id, shape: Shape.parse("#") }, Place { x: id % 2 * 2 + id / 2 % 2, y: id / 2 })
}

// The gems lie like a checkerboard, so `add` would say :too_scattered.
tent = Item { id: 8, shape: Shape.rectangle(4, 2) }
preview = bag.plan_repack(tent)
Console.print("The tent goes in if {preview.moves.size} items move.")
_ = bag.repack(tent)
```
That prints `The tent goes in if 4 items move.`

A repack gives `add`'s own plan or refusal, unless that's `:too_scattered` or `:out_of_steps`. Then it searches further, with no cap on moves, and either finds a plan or fails with one of these:

| Refusal | Meaning |
|-|-|
| `:no_arrangement` | No way of laying out the unpinned items makes room, so tidying by hand is pointless. `add` never says this. |
| `:out_of_steps` | It gave up, so there may still be a way. The limit to raise is `max_repack_steps`. |

Its limits are a `RepackLimits`: `max_steps` for trying up to two moves (4 million by default, as for `add`), and `max_repack_steps` for the further search (3.5 million). Raising the second never turns an answer into giving up, though it may give a plan with fewer moves. With enough steps it never gives up, but showing that a large bag has no arrangement can take longer than anyone would wait.

If the new item and some one unpinned item can't both be in the bag, even with the other unpinned ones taken out, it soon says `:no_arrangement`. That's so of a spear that would have to cross a staff. Where it takes several items to rule out a way, it may still give up, **even in a small bag that's half empty.** It does at 10 x 6, with a staff of 1 x 5 that can't turn, a spear of 10 x 1 and three boxes of 2 x 3, when it's asked for a second spear.

No move is needless. No moved item could be put back where it lay, and none lands on just the cells of a twin, which is an item with the same picture, kind and freedom to turn.

Where three moves can make room, it moves no more than three, as long as its steps allow. If four or more are needed, the moves are usually few, but needn't be the fewest. In a very tight bag, the only plan that it finds may move most of the items, so let the player see the preview.

These are bench/repack.stet's results for whole repacks at the default limits, on the pickups that `add` refused as too scattered or gave up on. In the last six rows, the player loots until refused and then drops two items. Loot is of one to eight cells, in a bag with two pockets.

| Bag | Repacks | Gave up | Mean moves | Median | Slowest |
|-|-|-|-|-|-|
| 10 x 10, half full, for 20 to 25 cells | 376 | 0 | 3.9 | 0.14 ms | 0.2 ms |
| 64 x 64, half full, for 100 to 1,024 cells | 20 | 0 | 95 | 2.0 ms | 2.2 ms |
| 10 x 6 of loot | 230 | 0 | 3.8 | 0.17 ms | 2.4 ms |
| 12 x 12 of loot | 629 | 1 | 4.1 | 0.2 ms | 2.8 ms |
| 24 x 24 of loot | 254 | 0 | 3.9 | 0.4 ms | 4.0 ms |
| 64 x 64 of loot | 804 | 0 | 3.8 | 1.0 ms | 3.7 ms |
| 10 x 6 of tetrominoes | 320 | 152 | 4.5 | 1.4 ms | 3.1 ms |
| 16 x 16 of tetrominoes | 326 | 200 | 13 | 2.9 ms | 3.4 ms |

It gives up often in a nearly full bag that has no small items to fill the gaps, as in the last two rows. The further search adds up to about 7 ms to `add`'s time. bench/repack_frames.stet draws hard bags of up to 70 x 70, with large and odd items and up to 250 kinds in pockets. Of 50,000 repacks there, the slowest took 9 ms, and one in 14 gave up. In native code, the one known way to take over a frame is to have about 400 kinds or more in chains of pockets, since counting cells has no limit. A [script](#which-builds-keep-within-a-frame) needs lower limits.

The next table shows where the default steps stop being enough to find three moves. Each bag was filled with rectangles of 2 to 8 cells. Then one of the largest was taken out and up to three others were dragged, so three moves would always make room for it again.

| Bag | Repacks | Moved more than three | Gave up |
|-|-|-|-|
| 10 x 6 | 910 | 0 | 0 |
| 12 x 12 | 1,077 | 0 | 0 |
| 24 x 24 | 1,058 | 0 | 0 |
| 32 x 32 | 542 | 4 | 4 |
| 64 x 64 | 176 | 22 | 28 |

So for such boxes they're enough up to about 24 x 24, where a longer run missed 4 in 14,000. With odd shapes they run out sooner. Of the earlier table's repacks where three moves would do, they missed 1 in 406 at 12 x 12 of loot, 6 in 161 at 24 x 24 of loot, and 20 in 103 at 16 x 16 of tetrominoes. Ruling out three moves typically takes 2 million steps at 24 x 24 of loot, and over 100 million at 64 x 64. A repack that needs more moves does that if its limit lets it, so with a high limit it takes longer, and more memory.

## Undoing
```stet
// The player decides against the tent that was repacked above.
undone = bag.undo() catch refusal {
  Console.print("Can't undo: {refusal}")
  return
}

Console.print("Item {undone.item.id} comes out, and {undone.moves.size} items go back.")
```
That prints `Item 8 comes out, and 4 items go back.`

An undo takes out the item that the latest successful `add` or `repack` brought in, and puts each item that was moved for it back where it lay, turned as it was. It returns an `Undo`, with the `item` and its own `moves`, which happen all at once as a plan's do. The other contents keep their order. It works once, and there's no redo.

Previews, refused calls and what the player does by hand don't use it up. An item goes back from wherever it has been dragged, and gets no move if it's already there. A moved item that has left the bag is skipped. One that was taken out and put in again is still the same item, but a different one with its id isn't.

It fails with the first `UndoRefusal` that applies. That changes nothing, so the player can clear the way and try again.

| Refusal | Meaning |
|-|-|
| `:nothing_to_undo` | There has been no pickup, or the latest has been undone. |
| `:item_gone(id)` | The item that came in is no longer in the bag. So call `undo` in place of `remove`, and not after it. |
| `:item_pinned(id)` | That item would have to come out or go back, and is pinned. |
| `:place_taken_by(id)` | That item would stay, and lies where another has to go back. |

An undo doesn't search, so it has no limits. Putting back 5,000 of 20,000 items takes about 1 ms.

## Speed
The search counts steps and not time, so every machine gives the same answer. Steps are charged as if it tried each item and then each pair, at the prices in steps.stet. It seldom has to. It surveys the bag once, makes only the attempts that could work, and works out bounds on what the rest would have cost. It only counts them one by one if `max_steps` lies between those bounds, or if too many attempts could work. Its own attempts get an eighth of `max_steps`, and so do its counts of free spots and its checks of which could work.

That shortcut is for bags of up to 64 columns and 32,000 cells, and for new items of up to 64 cells that span at most 1,024 of the bag's in reading order. With it or without, the default `max_steps` of 4 million takes up to about 10 ms, whatever the bag's proportions, pockets and kinds. Looking for a plain fit, counting cells and checking the answer come on top of that, and take longer with larger bags and items. These are bench/main.stet's times for `add` on crowded bags of tetrominoes, on one x86-64 core with AVX-512:

| Bag | Median | 99th percentile | Ran out of steps |
|-|-|-|-|
| 10 x 6 | 0.004 ms | 0.02 ms | never |
| 16 x 16 | 0.015 ms | 0.06 ms | never |
| 24 x 24 | 0.04 ms | 0.16 ms | never |
| 10 x 68 | 0.06 ms | 0.22 ms | never |
| 64 x 64 | 0.1 ms | 1.3 ms | in three calls of four |

bench/looting.stet plays a long run of 40,000 pickups, with previews, drops and reloads, in under half a second and about 1 MB. A bag keeps about 5.5 bytes for each cell of its box, so that `at` and `obstacle` take no longer as it fills.

Looking for a plain fit has no limit. The worst case that we know of is an item of a quarter of the bag that just fails to fit anywhere. That takes about 0.1 ms at 64 x 64, 8 ms at 200 x 200, and 1.4 s at 1000 x 1000.

Counting cells is quick unless the new item needs other goods to shift between pockets. The worst case that we know of is a large item and a chain of pockets through every kind. That takes about 1 ms with 60 kinds at 64 x 64, 15 ms with 96 kinds at 200 x 200, and 100 ms with 48 kinds at 1000 x 1000. Several chains of different lengths at 64 x 64 take 7 ms with 500 kinds, and 45 ms with 1,000.

### Which builds keep within a frame
**The promise of a frame at the default limits is for optimized native code and for Wasm.** The times above are native. As Wasm, the slowest of 15,000 hard repacks took 14 ms.

**Built as a script (`--js`), the defaults take several frames.** Repacks of loot took up to 16 ms at 10 x 6 and 66 ms at 24 x 24, and hard bags took 126 ms. So build for browsers as Wasm, or lower the limits:

```stet
plan = bag.add(item, Limits { max_steps: 20_000 })
plan = bag.repack(item, RepackLimits { max_steps: 20_000, max_repack_steps: 300_000 })
```
With those, a script's repacks of loot took up to 7 ms, and the slowest of 10,000 in hard bags took 12 ms. That's a release build on Node 20, once it has warmed up. Its first calls can take several frames at any limits, so make some previews while the game loads. It also gives up more often, as in one repack of loot in 15 at 12 x 12, and can't be relied on to find three moves. To time other limits, pass them to bench/repack.stet or bench/repack_frames.stet.

## What's proved
A place is *clear* for an item if the item would be inside the bag, in no pocket for other goods, on no other item, and upright if it can't rotate. An entry with the item's own id is never in its way. rules.stet defines the terms of the claims by column and row.

After every call:
- Each item is in a clear place, so no two share a cell. No two share an id either, and a bag's outline and pockets never change.
- No item vanishes or is duplicated. `add`, `repack` and `put` add just the new item, and `remove` and `undo` take out just the one that they return.
- A pinned item is never moved or removed, and a call that fails leaves the bag exactly as it was.
- The bag's own records of which cells are free, taken, pinned or reserved agree with its entries and pockets.

Of each call:
- `obstacle` finds nothing just if the place is clear, and what it names is really in the way. `at` and `get` agree with the entries.
- `fits` lists every clear place and no other, though one rotation may stand for those that look the same.
- `put` succeeds just if the id is new and the place is clear, and `move` just if the item is there, isn't pinned and the place is clear.
- If a new item has a clear place, `add` succeeds and moves nothing, whatever the limits.
- Each move that `add` returns has happened, from where the item lay to where it lies now. No item is listed twice, and no other has moved. If `plan` returns a plan, `add` carries out that one.

Of a repack:
- `plan_repack` gives the same plan or refusal as `plan`, unless that's `:too_scattered` or `:out_of_steps`. That's with the same `max_steps`, and `max_moves` left at 2.
- `repack` carries out its preview's plan, or gives its refusal.
- Its moves have happened, and no others, just as for `add`.
- `:no_arrangement` is only said if there's no way of giving every item a clear place with the pinned ones left where they are.
- It never says `:too_scattered`, and `add` and `plan` never say `:no_arrangement`.
- No move is needless. `repack` checks that on every call and would panic otherwise, so what's proved is that the check misses nothing.

Of an undo:
- Straight after `add` or `repack`, it isn't refused, returns the new item, and leaves the entries exactly as they were before (proved.stet).
- Whenever it succeeds, it takes out the item that the pickup brought in. Each item that was moved for it goes back where it lay, if it's still in the bag. No other moves, and the entries keep their order. Its moves have happened, just as for `add`, and none ends where it starts.
- A new bag has nothing to undo, and nor does one that has just been undone. Only a successful `add`, `repack` or `undo` changes which pickup there is to undo.
- It's only refused for a reason that's true.

Of a refusal:
- `:too_big` and `:pockets_in_the_way` are true, and `:full(n)` has the exact number. A bag that's short of cells is never given a later reason.
- After `:only_pockets_left`, no rearrangement of any number of items could make room. After `:pins_in_the_way`, none could that leaves the pinned items where they are.
- `:too_scattered` and `:out_of_steps` are only given if every item could have cells, by counting, with the pinned ones staying put. If they couldn't, whether or not those moved, the reason is never `:pins_in_the_way`. The count always ends, and is exact.

The proofs stop in four places:
- **They don't say that a search finds anything.** They'd let `add` and `repack` give up on every item that doesn't fit as things stand. That `add` moves as few items as it can and no more than `max_moves`, and that `:too_scattered` is true, are only tested. So is that `repack` finds three moves where three would do, and finds an item that rules out any way.
- **The plans that the searches find aren't proved.** `add` and `repack` check their plans on every call, and would panic if one moved a pinned item, listed one twice or used a place that isn't clear. `undo` checks its moves in the same way. What's proved is that a plan which passes the check keeps the rules above. The previews make no checks.
- **They're about calls that return or fail.** That no call panics is only tested, and so is the time that one takes.
- **They start from a shape's cells and its box.** That `parse` reads a picture rightly, and makes the box no larger than it has to be, is only tested. A place where the box sticks out of the bag's isn't clear.

## What's only tested
These are compared with a brute-force version, on random bags:
- If the item doesn't fit as things stand, the fewest items move, and a way with one or two moves is never missed unless the steps run out. So `:too_scattered` is true.
- `:pins_in_the_way` is only said if a pinned item takes cells or places that are needed.
- Which place `add` chooses, the order of `fits`, and which obstacle or reason is named if there are several.
- Each plan, and the exact number of steps that it needs, is that of a plain search that tries everything in turn. On bags too large for that, the shortcut is compared with the package's own walk through every pair.

So are undos after random drags, pins and drops, with the order of their moves and which reason is named if there are several (tests/undo_play.tests).

So are these, of a repack's further search:
- With enough steps it never gives up, so it finds an arrangement whenever there is one.
- With enough steps it moves no more than three items where three would do. The search for those is also compared by itself (trio.tests).
- In small bags, the default steps are enough to say `:no_arrangement` if the new item and one other can't both be in.

Tests also cover that raising `max_repack_steps` never loses an answer, and how often a repack succeeds and how many items it moves (tests/repack_crowds.tests).

The shortcut's parts are also tested one at a time, since the slack in one can hide a slip in another:
- What it finds out about a bag is compared with a plain list of corners (survey.tests).
- Every item and pair that makes room has to get through each filter, and not just the first (sieve.tests).
- Each bound on steps is compared with what the attempts cost, and with the most that they could (forecast.tests).
- shortcut.tests tries both sides of the edges of its range: 64 columns, 254 items for narrow tags, 32,000 cells, and new items of 64 cells or that span 1,024.

test/frames.sh times pickups in 1,500 random bags of large and small items, against what their `max_steps` allow. test/stashes.sh does so in 400 large ones of any proportions, with up to 200 kinds. test/repack_frames.sh times 3,000 repacks against two frames. test/large.sh times costly calls against one frame, on bags of up to 30,000 items or a million cells, and with 60 kinds in overlapping pockets. test/loading.sh times loading 100,000 items with ids in six orders. They all time native code, and no test times a script or Wasm.

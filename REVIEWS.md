# Reviews

## 2027-01-07, of commit 97eb605
I found one bug, of speed in very tall bags. I found no wrong answer, lost item or panic.

### Bug: a pickup's search can take far longer than its steps allow
```stet
outline = Shape.rectangle(10, 3200)
kinds = List.filled_by(9, k => "k{k}")
var bag = Bag(outline, [Pocket { shape: outline, place: Place { x: 0, y: 0 }, kinds }])
for y in 0..outline.height {
  for x in 0..outline.width {
    if y % 2 == 0 and (x + 3 * y) % 10 == 0 { continue }
    id = bag.entries.size
    kind = if id % 2 == 0 { "k0" } else { "k8" }
    bag.put(Item { id, shape: Shape.rectangle(1, 1), kind }, Place { x, y })
    bag.set_pinned(id, y >= 10)
  }
}

_ = bag.add(Item { id: -1, shape: Shape.rectangle(2, 5), kind: "k0" }) catch _ {}
```
**The right answer** comes within about 10 ms. README.md gives that for the default `max_steps`, with
the shortcut or without, and this bag is in the shortcut's range. Rule 9 of NOTES.md says that a
pickup never stalls the game, and that all of the search's work is bounded by its steps.

**What it did:** that `add` takes about 140 ms in an optimized build, which is eight frames, and so
does a `repack`. The plain fit and the count of cells, which have no limit, aren't what's slow: with
`max_steps: 0` it takes 0.3 ms. With "k7" in place of "k8", or with one more row, it gives the same
refusal in a few milliseconds.

| The same, in a bag of | As above | With "k7" for "k8" |
|-|-|-|
| 10 x 1000, with only 400,000 steps, which should take about 1 ms | 14 ms | 0.5 ms |
| 64 x 500 | 23 ms | 1.1 ms |
| 10 x 3200 | 140 ms | 3 ms |
| 1 x 32000, for an item of 1 x 5 | 1.2 s | 1.3 ms |

It doesn't need pins. Take a bag of 8 x 2000 with the same kind of pocket, and a bar of 8 x 1 on
each row but every tenth, of kinds "k0" and "k8" in turn. Adding a 4 x 4 of "k0" takes 14 ms, and
0.14 ms with "k7". I only saw a frame missed in bags of 500 rows or more, such as a long stash.

### Known gaps, for the owner to decide
- **A repack can move far more than it has to.** I filled bags with rectangles of 2 to 8 cells, took
  out the largest, and dragged up to three others, so three moves always make room again. It never
  gave up. But at 24 x 24, 15 of 1,593 repacks moved more than eight items, and one moved 121. The
  most was 25 at 12 x 12, and 12 at 10 x 6. README.md warns of it. Should a caller be able to cap it?
- **Dropping the new item blocks the undo,** with `:item_gone`, until it's put back by hand. That's
  the very mishap that the ticket opens with. It's question 1 in NOTES.md.
- **Looking for a plain fit has a worse case than README.md's 1.4 s.** Take a bag of 1000 x 1000,
  with pinned items all along rows 499 and 999, and a 500 x 500 item that lacks one corner cell.
  Refusing it takes 3.2 s, or 4.9 s if the whole bag is a pocket for its kind. At 200 x 200, it's
  within README.md's 8 ms.

### What I tried
- About 620,000 pickups in 62,000 random bags, against a brute force of my own for the fewest moves.
  The bags had holes, up to 20 kinds in overlapping pockets, and widths of 1 to 130, with 63, 64 and
  65 among them. The items included rings, combs and shapes in several parts. All agreed, apart from
  780 that were too slow for the brute force to judge.
- On each of those, rising `max_steps` and `max_repack_steps`, and then a repack. Half of the repacks
  that succeeded were undone at once, and some others after drags. A higher limit never lost an
  answer, and each undo that came at once restored the contents.
- 400,000 timed repacks in odd bags of up to 64 x 64, with up to 40 kinds. The slowest took 11.5 ms.
- From another project, through `stet add`: undoing twice, and after dropping, pinning, putting back
  or replacing an item. Also ids, places and pockets at the ends of Int, an item 2^24 cells wide, and
  pictures with a byte order mark, CR LF, tabs, blank rows or no cells.

## 2027-01-07, of commit 88e0eb3
This second review looked where the one above didn't. I found no new bug: no wrong answer, lost item
or panic. The library's code hasn't changed since, so the bug and the gaps above are still open.

### More gaps, for the owner to decide
- **Built as JavaScript, an ordinary repack can miss a frame or two.** In a release build,
  bench/repack.stet's slowest took 19 ms at 10 x 6 of loot, and 43 ms at 24 x 24. The median at
  16 x 16 of tetrominoes was 17 ms. As Wasm, none took over 6 ms. README.md's times are for x86-64,
  but NOTES.md promises a frame on any bag of up to 64 x 64. Is that meant for native code and
  Wasm alone?
- **A repack can give up on a small, half-empty bag where there's plainly no way.** In these two,
  a is a staff that can't rotate. The new item is a spear as long as the bag, which has to cross it.
  ```
  abbbbccc..    abbbbcccdddeee..
  abbbbccc..    abbbbcccdddeee..
  addd..c...    afff..c.dddee...
  addd......    afffgggg........
  addd......    a...gggg........
  a.........    a...............
  ```
  Both get `:out_of_steps` at the default limits. With a limit high enough, `:no_arrangement` takes
  6 ms for the first, and 22 s for the second, which has just seven items. README.md only warns of
  this for large bags and nearly full ones.
- **Counting cells can take over a frame with 400 kinds,** where README.md says about 700. Split
  64 x 64 into eight bands of eight rows, and fill the first seven with items of one cell, of 57 kinds
  to a band. Below the first, each cell takes only its own item's kind, and about two random kinds
  of the band above. Refusing a 64 x 8 takes 21 ms. With 250 kinds, the slowest such bag took 11 ms.
- **Loading a bag takes quadratic time unless its ids rise.** With shuffled ids, putting in 4,096
  items takes 4 ms, 20,000 take 120 ms, and 100,000 take 16 s. In order, 100,000 take 14 ms.
- **README.md's 5.5 bytes for each cell leaves out the kinds.** An empty bag of 1000 x 1000, with
  one pocket of 2 x 2 that lists 250 kinds, takes about 65 MB.

### What I tried
- Random play in 12,000 bags of up to 1,600 cells, with turned and overhanging pockets, and kinds
  that differ only by case, spaces or accents. All of these agreed:
  - 360,000 undos, against a model of my own, among drags, pins, drops and ids that were used again.
  - 330,000 repacks, against the same bag saved as pictures and loaded again.
  - 270,000 pickups with no limit, against the same bag padded until it's too wide for the shortcut,
    with its pockets and their kinds listed in another order.
- 40 of those games with AVX-512, without it, as Wasm and as JavaScript. The answers were the same.
- 40,000 repacks that `add` couldn't do but that were known to have a way, in bags of 5 x 4 to
  64 x 64, up to 90% full, with pockets, pins, rings, combs and long poles. Each found a plan.
- A hill-climbing search through 170,000 bags of up to 64 x 64 for the slowest repack, which took
  13 ms. I also timed bars as tall as the bag, hundreds of different shapes, and 30,000 pinned items.
  The slowest `add` took 13.5 ms, at 10 x 3200: over README.md's 10 ms, but within a frame.
- `stet release`, which passes.

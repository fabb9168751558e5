# Notes

## Rules that must always hold
These hold for every call that they could apply to, be it a pickup, a repack, an undo or a change
by hand.

1. My items never overlap, stick out of the bag, or lie in a pocket that's meant for other goods.
   One that can't rotate stays upright.
2. Nothing that I own vanishes or is duplicated.
3. What I've pinned stays where it is.
4. If I'm refused, my inventory is exactly as it was.
5. Every move that I'm told of happens, from where the item lay, and nothing else moves.
6. The reason that I'm given is true. A bag with enough empty cells is never called full. If the
   cells that my items may use are too few, I'm never told that they're too scattered or that the
   search gave up. The room left is only called reserved when no rearrangement at all could make
   room, and I'm only told "no arrangement" when no way of laying out my unpinned items does.
7. A legal `put` or `move` is accepted, and `fits` lists every place where one would be, once the
   item is unpinned.
8. If a new item fits as things stand, nothing else is moved. Otherwise an ordinary pickup moves as
   few items as it can, and a repack with enough steps moves no more than three where three would do.
9. A repack makes no needless move. No moved item could be put back where it lay, and none lands
   on exactly the cells left by a twin: an item with the same picture, kind and freedom to turn.
10. If the new item and some one unpinned item can't both be in the bag, even with the other unpinned
    ones taken out, a repack says "no arrangement", as long as its steps allow.
11. An undo moves nothing that the pickup didn't move. Straight after a pickup or a repack, it
    succeeds, and leaves the contents exactly as they were before.
12. Picking something up never stalls the game, whatever the bag's proportions, and even with dozens
    of kinds of goods in overlapping pockets. The search never takes much longer than its steps
    allow, a shortcut's work included.

## Other rules that a user would notice
- A pocket's own goods may still lie anywhere else, or partly in it.
- A cell in several pockets only takes a kind that all of them list. The part of a pocket that
  overhangs the bag has no effect.
- An item that can't rotate has to be upright, even if it would look the same turned.
- `fits` and `obstacle` ignore the item's own pin, though `move` refuses a pinned item.
- If the item fits as things stand, `add` prefers a place wholly inside its own pockets. After that
  it takes the first rotation that fits, clockwise from upright, and then the topmost and leftmost
  place. If others have to move, it takes the first way that it finds.
- Among rearrangements with equally few moves, it moves the items that came in earliest. They may be
  turned, and may leave or enter their own pockets.
- In an ordinary pickup, a lower `max_steps` gives the same plan or `:out_of_steps`, and never a
  plan with more moves.
- Once a repack has a plan, it looks for one with fewer moves for a while. If the plan has more than
  three, it goes on until it has found three that work, ruled that out, or reached its limit.
- The message for giving up names no limit, and is the same for pickups and repacks.
- An undo that's refused because the new item was dropped works again if that's put back by hand.
- An undo knows an item by its id, picture, kind and freedom to turn together.
- An item that's already back where it lay, turned as it was, doesn't stop an undo by being pinned.
- An undo lists its moves in the order of the contents. If several items stop it, it names the new
  one, or else the earliest that can't go back, or the earliest in that one's way.
- Loading a bag takes time in proportion to its items, in any order of ids. It needn't with many
  thousands of different shapes or kinds.

# Notes

## Rules that must always hold
1. My items never overlap, stick out of the bag, or lie in a pocket that's meant for other goods.
   One that can't rotate stays upright.
2. Nothing that I own vanishes or is duplicated.
3. What I've pinned stays where it is.
4. If a new item fits as things stand, nothing else is moved. Otherwise an ordinary pickup moves as
   few items as it can.
5. If I'm refused, my inventory is exactly as it was.
6. The reason that I'm given is true. Above all, a bag with enough empty cells is never called full.
7. I'm never told that the cells are too scattered, or that the search gave up, when the cells that
   my items may use are too few.
8. I'm only told that the room left is reserved when no rearrangement at all could make room.
9. Picking something up never stalls the game, whatever the bag's proportions, and even with dozens
   of kinds of goods in overlapping pockets. The search never takes much longer than its steps
   allow, a shortcut's work included.
10. A legal `put` or `move` is accepted, and `fits` lists every place where one would be, once the
    item is unpinned.
11. Every move in a plan happens, from where the item lay, and nothing else moves.
12. A repack is as safe as a pickup: rules 1, 2, 3, 5 and 11 hold for it too.
13. I'm only told "no arrangement" when no way of laying out my unpinned items makes room.
14. A repack makes no needless move. No moved item could be put back where it lay, and none lands
    on exactly the cells left by a twin: an item with the same picture, kind and freedom to turn.
15. Straight after a pickup or a repack, an undo succeeds, and leaves the contents exactly as they
    were before it.
16. An undo moves nothing that the pickup didn't move.
17. An undo is as safe as a pickup: rules 1, 2, 3, 5, 6 and 11 hold for it too.
18. Given enough steps, a repack never moves more than three items where three would do.
19. If the new item and some one unpinned item can't both be in the bag, even with the other unpinned
    ones taken out, a repack says "no arrangement", as long as its steps allow.

## Other rules that a user would notice
- A pocket reserves its cells: other goods never cover them. Its own goods may still lie anywhere
  else, or partly in it.
- Not even the player can move or remove a pinned item until it's unpinned.
- A frame's work is a count of steps, not a time, so that every machine gives the same answer. The
  default uses a fraction of a frame at 60 Hz, and the caller can change it. Work that the search
  skips is still charged for, so making it faster doesn't change which pickups run out of steps.
- If the item fits as things stand, `add` prefers a place wholly inside its own pockets. After that
  it takes the first rotation that fits, clockwise from upright, and then the topmost and leftmost
  place. If others have to move, it takes the first way that it finds.
- Among rearrangements with equally few moves, it moves the items that came in earliest. They may be
  turned, and may leave or enter their own pockets.
- A cell in several pockets only takes a kind that all of them list. The part of a pocket that
  overhangs the bag has no effect.
- An item that can't rotate has to be upright, even if it would look the same turned.
- In an ordinary pickup, a lower `max_steps` gives the same plan or `:out_of_steps`, and never a
  plan with more moves. Even with 0, an item that fits as things stand goes in.
- Finding a plain fit and counting cells have no limit on their steps.
- `:too_scattered` and `:pins_in_the_way` promise no remedy.
- `fits` and `obstacle` ignore the item's own pin, though `move` refuses a pinned item.
- A preview doesn't check its own answer.
- At the default limits, a whole repack stays within a frame at 60 Hz on a bag of up to 64 x 64.
  That's for optimized native code and Wasm. It needn't with hundreds of kinds of goods.
- Built as a script, a pickup or a repack needs lower limits to stay within a frame: `max_steps`
  of 20,000 and `max_repack_steps` of 300,000. Even then its first calls needn't, while it warms up.
- Loading a bag takes time in proportion to its items, in any order of ids. It needn't with many
  thousands of different shapes or kinds.
- A repack would rather move most of the bag than give up, if that's the only plan that it found.
- Once it has a plan, it looks for one with fewer moves for a while. If the plan has more than three,
  it goes on until it has found three that work, ruled that out, or reached its limit.
- The message for giving up names no limit, and is the same for pickups and repacks.
- A repack has no cap on its moves, since the game can look at the preview.
- An undo is refused once the new item has been dropped, and works again if it's put back by hand.
- A pin or a taken place refuses all of an undo, but a moved item that has left the bag is skipped.
- An undo knows an item by its id, picture, kind and freedom to turn together.
- An item that's already back where it lay, turned as it was, doesn't stop an undo by being pinned.
- An undo lists its moves in the order of the contents. If several items stop it, it names the new
  one, or else the earliest that can't go back, or the earliest in that one's way.

# Notes

## Rules that must always hold
1. My items never overlap, stick out of the bag, or lie in a pocket that's meant for other goods.
   One that can't rotate stays upright.
2. Nothing that I own vanishes or is duplicated.
3. What I've pinned stays where it is.
4. If a new item fits as things stand, nothing else is moved. Otherwise as few items move as can.
5. If I'm refused, my inventory is exactly as it was.
6. The reason that I'm given is true. Above all, a bag with enough empty cells is never called full.
7. I'm never told that the cells are too scattered, or that the search gave up, when the cells that
   my items may use are too few.
8. I'm only told that the room left is reserved when no rearrangement at all could make room.
9. Picking something up never stalls the game, even with dozens of kinds of goods in overlapping
   pockets.
10. A legal `put` or `move` is accepted, and `fits` lists every place where one would be.
11. Every move in a plan happens, from where the item lay, and nothing else moves.

## Other rules that a user would notice
- A pocket reserves its cells: other goods never cover them. Its own goods may still lie anywhere
  else, or partly in it.
- Not even the player can move or remove a pinned item until it's unpinned.
- A frame's work is a count of steps, not a time, so that every machine gives the same answer. The
  default uses a fraction of a frame at 60 Hz, and the caller can change it. Work that the search
  skips is still charged for, so making it faster doesn't change which pickups run out of steps.
- `add` prefers a place wholly inside the item's own pockets. After that it takes the first rotation
  that fits, clockwise from upright, and then the topmost and leftmost place.
- Among rearrangements with equally few moves, it moves the items that came in earliest. They may be
  turned, and may leave or enter their own pockets.
- A cell in several pockets only takes a kind that all of them list. The part of a pocket that
  overhangs the bag has no effect.
- An item that can't rotate has to be upright, even if it would look the same turned.
- A lower `max_steps` gives the same plan or `:out_of_steps`, and never a plan with more moves. Even
  with 0, an item that fits as things stand goes in.

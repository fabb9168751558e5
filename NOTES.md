# Notes

## Questions for the owner
1. Does "a single frame's work" have to hold for huge bags? Looking for a plain fit and counting
   cells aren't limited by `max_steps`, and can take over a frame beyond about 200 x 200 (README.md
   has the times). A limit would mean refusing some items that fit, so there is none.
2. Should a refusal promise a remedy? A 3 x 3 bag that holds one 2 x 2 item refuses a second as
   `:too_scattered`, or as `:pins_in_the_way` if the first is pinned, though neither tidying nor
   unpinning can help. Knowing that takes a full repacking, so vaguer messages are the cheap way out.
3. Should `add` prefer the item's own pocket when it makes room, too? It doesn't. In a 4 x 1 bag
   whose left half is for ammo, with a 2 x 1 of ammo in the middle, a second goes in the right half.
4. Should `fits` and `obstacle` refuse a pinned item? They ignore its pin, so a preview can show
   places to which `move` then won't take it.
5. Should a pocket's picture keep its blank margins? They're dropped, as for any shape, so `...#`
   at column 0 reserves column 0 and not column 3.
6. Should `plan` check its answer, as `add` does? It doesn't, so a slip in the search would show as
   a wrong preview, and only panic on `add`. None is known, and checking would slow each preview.

## Rules that must always hold
1. My items never overlap, stick out of the bag, or lie in a pocket that's meant for other goods.
   One that can't rotate stays upright.
2. Nothing that I own vanishes or is duplicated.
3. What I've pinned stays where it is.
4. If a new item fits as things stand, nothing else is moved. Otherwise as few items move as can.
5. If I'm refused, my inventory is exactly as it was.
6. The reason that I'm given is true. Above all, a bag with enough empty cells is never called full.
7. I'm never told that the cells are too scattered, or that the search gave up, when the cells that
   my items may use are too few.
8. I'm only told that the room left is reserved when no rearrangement at all could make room.
9. Picking something up never stalls the game, even with dozens of kinds of goods in overlapping
   pockets. All of the search's work is bounded by its steps, a shortcut's included.
10. A legal `put` or `move` is accepted, and `fits` lists every place where one would be, once the
    item is unpinned.
11. Every move in a plan happens, from where the item lay, and nothing else moves.

## Other rules that a user would notice
- A pocket reserves its cells: other goods never cover them. Its own goods may still lie anywhere
  else, or partly in it.
- Not even the player can move or remove a pinned item until it's unpinned.
- A frame's work is a count of steps, not a time, so that every machine gives the same answer. The
  default uses a fraction of a frame at 60 Hz, and the caller can change it. Work that the search
  skips is still charged for, so making it faster doesn't change which pickups run out of steps.
- If the item fits as things stand, `add` prefers a place wholly inside its own pockets. After that
  it takes the first rotation that fits, clockwise from upright, and then the topmost and leftmost
  place. If others have to move, it takes the first way that it finds.
- Among rearrangements with equally few moves, it moves the items that came in earliest. They may be
  turned, and may leave or enter their own pockets.
- A cell in several pockets only takes a kind that all of them list. The part of a pocket that
  overhangs the bag has no effect.
- An item that can't rotate has to be upright, even if it would look the same turned.
- A lower `max_steps` gives the same plan or `:out_of_steps`, and never a plan with more moves. Even
  with 0, an item that fits as things stand goes in.

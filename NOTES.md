# Notes

## Open questions about the spec
- **What does a pocket reserve?** Taken to mean that other goods never cover its cells. Its own goods
  may still lie anywhere else, or partly in it.
- **May the player move a pinned item?** "Pinned items never move" is taken at its word: moving or
  removing one is refused until it's unpinned.
- **How long is a frame's work?** Taken as a count of steps, not a time, so that every machine gives
  the same answer. The default uses a fraction of a frame at 60 Hz, and the caller can change it.

## Rules that must always hold
1. My items never overlap, stick out of the bag, or lie in a pocket that's meant for other goods.
2. Nothing that I own vanishes or is duplicated.
3. What I've pinned stays where it is.
4. If a new item fits as things stand, nothing else is moved. Otherwise as few items move as can.
5. If I'm refused, my inventory is exactly as it was.
6. The reason that I'm given is true. Above all, a bag with enough empty cells is never called full.
7. Picking something up never stalls the game.

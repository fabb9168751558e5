// How far a search for room may go.

pub type MoveCount = Int where 0 <= it <= 2

// In native code a step is at most about 2 ns, so this is at most about half a frame at 60 Hz. A
// script needs far lower limits, which README.md gives.
const default_max_steps = 4_000_000

pub data Limits { max_moves: MoveCount = 2, max_steps: Size = default_max_steps }

pub data RepackLimits {
  // This is for trying up to two moves, as in an ordinary pickup.
  max_steps: Size = default_max_steps,
  // This is for the further search. The default takes less than half a frame.
  max_repack_steps: Size = 3_500_000,
}

internal fn RepackLimits.for_two_moves(self) -> Limits { Limits { max_steps: @max_steps } }

// How far a search for room may go.

pub type MoveCount = Int where 0 <= it <= 2

pub data Limits {
  max_moves: MoveCount = 2,
  // A step is at most about 2 ns of work, so the default is at most about half a frame at 60 Hz.
  max_steps: Size = 4_000_000,
}

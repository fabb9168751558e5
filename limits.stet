// How far a search for room may go.

pub type MoveCount = Int where 0 <= it <= 2

pub data Limits {
  max_moves: MoveCount = 2,
  // A step is at most about a nanosecond's work, so the default is a quarter of a frame at 60 Hz.
  max_steps: Size = 4_000_000,
}

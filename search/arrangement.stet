// What every search returns, in the board's terms. The bag makes a `Plan` of it.

import ../board/form { Spot }

// The spot is the new item's. Each move has the index of an item on the board, and where that goes.
pub data Arrangement { spot: Spot, moves: List<(Size, Spot)> = [] }

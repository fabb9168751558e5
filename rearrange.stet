// Makes room for a new piece by moving as few others as it can.
//
// To try moving some pieces, it lifts them out, lists every spot that each of them and the new
// piece has in the room that leaves, and looks for one spot from each list such that none overlap.

import ./board { Board, Piece, Spot, lift }
import ./mask { Mask }

pub type MoveCount = Int where 0 <= it <= 1

// Each move has the index of a piece on the board, and where that goes.
pub data Arrangement { spot: Spot, moves: List<(Size, Spot)> = [] }

// One piece that needs a spot. The index is none for the new piece.
data Seeker { index: Size? = none, spots: List<Spot> = [], choice: Size = 0 }

type Search {
  board: read Board,
  new: read Piece,
  // This is the board's free cells, plus those of the lifted pieces, less those that are chosen.
  room: Mask,
  // The first `count` are in use. The lists are kept between tries, so that a try doesn't allocate.
  seekers: [Seeker; 2],
  count: Size = 0,
}

// The new piece must not fit as things stand.
pub fn rearrange(board: Board, movable: [Size], new: Piece, max_moves: MoveCount) -> Arrangement? {
  if max_moves == 0 { return none }
  var search = Search { board, new, room: board.free, seekers: [Seeker {}, Seeker {}] }
  for index in movable {
    search.start([index])
    if search.enlist(none) and search.enlist(index) and search.solve() {
      return search.arrangement()
    }
  }

  none
}

fn Search.start(edit self, lifted: [Size]) {
  @room = @board.free
  for index in lifted { lift(edit @room, @board.placed[index]) }
  @count = 0
}

// Lists a piece's spots, and returns whether it has any. Where it lies now is left out, since if it
// could stay, a try with fewer moves would have worked.
fn Search.enlist(edit self, index: Size?) -> Bool {
  piece = piece_at(@board, @new, index)
  home = index.map(each => @board.placed[each].spot)
  edit seeker = @seekers[@count]
  seeker.index = index
  seeker.spots.clear()
  @board.each_fit(piece, @room, @board.zones[piece.zone].allowed, spot => {
    if home != spot { seeker.spots.push(spot) }
    true
  })

  @count += 1
  not seeker.spots.is_empty()
}

// Returns whether the pieces can all have a spot at once.
fn Search.solve(edit self) -> Bool {
  // Starting with the piece that has the fewest spots finds a dead end soonest.
  @seekers[..@count].sort_by(seeker => seeker.spots.size)
  @choose_from(0)
}

fn Search.choose_from(edit self, first: Size) -> Bool {
  require first <= @count
  decreases @count - first

  if first == @count { return true }
  piece = piece_at(@board, @new, @seekers[first].index)
  for choice in 0..@seekers[first].spots.size {
    spot = @seekers[first].spots[choice]
    cells = piece.stamps[spot.stamp].cells
    if not @room.has_stamp(cells, spot.at) { continue }

    @seekers[first].choice = choice
    @room.remove_stamp(cells, spot.at)
    if @choose_from(first + 1) { return true }
    @room.add_stamp(cells, spot.at)
  }

  false
}

fn Search.arrangement(self) -> Arrangement {
  var new_spot: Spot? = none, moves = List<(Size, Spot)>()
  for seeker in @seekers[..@count] {
    spot = seeker.spots[seeker.choice]
    if seeker.index is some(index) { moves.push((index, spot)) } else { new_spot = spot }
  }

  Arrangement { spot: new_spot else panic("every try enlists the new piece"), moves }
}

fn piece_at(board: Board, new: Piece, index: Size?) -> read Piece {
  if index is some(placed) { board.placed[placed].piece } else { new }
}

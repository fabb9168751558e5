// A bag's cells and items as bitmasks, for finding where things fit.

import ./mask { Mask, margin, scan_steps }
import ./rules { Item, Layout, Place, Pocket, covers }
import ./shape { Length, Rotation, Shape }

// One rotation of a shape, with rows as long as the bag's, so that one shift moves it anywhere.
pub data Stamp { cells: Mask, width: Length, height: Length, rotation: Rotation }

// An item in one bag's terms. It has a stamp for each rotation that looks different and isn't
// larger than the bag.
pub data Piece { stamps: List<Stamp>, area: Size, zone: Size }

// A piece's stamp, and the cell that's under its top left corner.
pub data Spot { stamp: Size, at: Size }

pub data Placed { piece: Piece, spot: Spot }

// The cells that one kind of item may cover, and those of them that are in pockets.
pub data Zone { allowed: Mask, pockets: Mask }

pub type Board {
  pub readonly width: Length,
  pub readonly height: Length,
  pub readonly cells: Mask,
  pub readonly free: Mask,
  // These are in the same order as the bag's entries.
  pub readonly placed: List<Placed>,
  // Zone 0 is for the kinds that no pocket takes, and zone i + 1 is for kinds[i].
  pub readonly zones: List<Zone>,
  kinds: List<Text>,
}

pub fn Board.new(layout: Layout) -> Board {
  outline = layout.outline
  kinds = Set.of(layout.pockets.flat_map(pocket => pocket.kinds)).keys()
  var zones: List<Zone> = [zone_for(layout, none)]
  for kind in kinds { zones.push(zone_for(layout, kind)) }
  cells = cells_where(outline, (_, _) => true)
  Board {
    width: outline.width,
    height: outline.height,
    cells,
    free: cells,
    placed: [],
    zones,
    kinds,
  }
}

fn zone_for(layout: Layout, kind: Str?) -> Zone {
  open = layout.pockets.filter(pocket => takes(pocket, kind))
  closed = layout.pockets.filter(pocket => not takes(pocket, kind))
  allowed = cells_where(layout.outline, (x, y) => not any_covers(closed, x, y))
  pockets =
    cells_where(layout.outline, (x, y) => any_covers(open, x, y) and not any_covers(closed, x, y))
  Zone { allowed, pockets }
}

fn takes(pocket: Pocket, kind: Str?) -> Bool { kind is some(name) and pocket.kinds.has(name) }

fn any_covers(pockets: [Pocket], x: Int, y: Int) -> Bool {
  pockets.any(pocket => covers(pocket.shape, pocket.place, x, y))
}

fn cells_where(outline: Shape, matches: fn(Int, Int) -> Bool) -> Mask {
  var cells = Mask.new(outline.width * outline.height + margin)
  for y in 0..outline.height {
    for x in 0..outline.width {
      if outline.has(x, y) and matches(x, y) { cells.add(y * outline.width + x) }
    }
  }

  cells
}

pub fn Board.piece_for(self, item: Item) -> Piece {
  var stamps = List<Stamp>()
  for rotation in Rotation.all[..if item.can_rotate { item.shape.distinct_rotations } else { 1 }] {
    width = item.shape.turned_width(rotation)
    height = item.shape.turned_height(rotation)
    if width > @width or height > @height { continue }

    var cells = Mask.new((height - 1) * @width + width)
    item.shape.each_cell(rotation, @width, cell => cells.add(cell))
    stamps.push(Stamp { cells, width, height, rotation })
  }

  zone = if @kinds.find(item.kind) is some(index) { index + 1 } else { 0 }
  Piece { stamps, area: item.shape.area, zone }
}

// The place has to be inside the bag.
pub fn Board.spot_of(self, piece: Piece, shape: Shape, place: Place) -> Spot {
  rotation = Rotation.all[Int(place.rotation) % shape.distinct_rotations]
  stamp = piece.stamps.find_where(each => each.rotation == rotation)
    else panic("a rotation that fits in the bag has a stamp")
  Spot { stamp, at: place.y * @width + place.x }
}

pub fn Board.place_of(self, piece: Piece, spot: Spot) -> Place {
  Place { x: spot.at % @width, y: spot.at / @width, rotation: piece.stamps[spot.stamp].rotation }
}

pub fn Board.push(edit self, take piece: Piece, spot: Spot) {
  @free.remove_stamp(piece.stamps[spot.stamp].cells, spot.at)
  @placed.push(Placed { piece, spot })
}

pub fn Board.remove(edit self, index: Size) { lift(edit @free, @placed.remove(index)) }

// Moves some pieces all at once, so that one can take another's cells.
pub fn Board.relocate(edit self, moves: [(Size, Spot)]) {
  for (index, _) in moves { lift(edit @free, @placed[index]) }
  for (index, spot) in moves {
    @placed[index].spot = spot
    @free.remove_stamp(@placed[index].piece.stamps[spot.stamp].cells, spot.at)
  }
}

// Adds a piece's cells to the room that there is.
pub fn lift(edit room: Mask, placed: Placed) {
  room.add_stamp(placed.piece.stamps[placed.spot.stamp].cells, placed.spot.at)
}

// Visits each spot where a piece lies on cells that are both in the room and allowed, by rotation
// and then in reading order. It stops if `visit` returns false. Returns how many corners it looked
// at, which includes those that it turned down.
pub fn Board.each_fit(
  self,
  piece: Piece,
  room: Mask,
  allowed: Mask,
  visit: fn(Spot) -> Bool,
) -> Size {
  var goes_on = true, corners = 0
  for index, stamp in piece.stamps {
    last_column = @width - stamp.width
    room.scan(allowed, stamp.cells, @last_corner(stamp), at => {
      corners += 1

      // A stamp that starts further right would wrap around into the next row.
      if at % @width <= last_column { goes_on = visit(Spot { stamp: index, at }) }
      goes_on
    })

    if not goes_on { break }
  }

  corners
}

// Returns the most work that `each_fit` can do, apart from the corners that it counts.
pub fn Board.fit_steps(self, piece: Piece) -> Size {
  piece.stamps.sum(stamp => scan_steps(stamp.cells, piece.area, @last_corner(stamp)))
}

fn Board.last_corner(self, stamp: Stamp) -> Size {
  (@height - stamp.height) * @width + @width - stamp.width
}

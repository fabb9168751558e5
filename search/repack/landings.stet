// Lists the spots that an item could take in a plan of at most three moves.

import ../../board/board { index_of }
import ../../board/form { Spot }
import ../../board/mask { cells_in }
import ../meter { Meter, OutOfSteps }
import ../steps { list_landings_steps, look_under_steps }
import ./cargo { Cargo }

pub const trio_size = 3

// A spot, and the items that lie under it in the player's layout.
pub type Landing {
  pub readonly spot: Spot,
  indexes: [u32; trio_size] = [0; trio_size],
  count: Int where 0 <= it <= trio_size = 0,
}

pub fn Landing.items(self) -> [u32] { @indexes[..@count] }

// Counts its items that aren't any of these. It's asked of every landing, so it has no branches.
pub inline fn Landing.count_others(self, indexes: [u32; trio_size]) -> Size {
  var count = 0
  for k in 0..trio_size {
    var is_other = k < @count
    for index in indexes { is_other = is_other & (@indexes[k] != index) }
    count += Int(is_other)
  }

  count
}

// Returns the spots that are on at most three items, of which none is pinned. They're the same for
// all items of one form and zone.
pub fn landings_of(cargo: Cargo, index: Size, edit meter: Meter) -> List<Landing> fails OutOfSteps {
  (board, form) = (cargo.board, cargo.form(index))

  // A stamp has at most one corner for each loose cell.
  meter.spend(list_landings_steps(form.fit_steps, form.stamps().size * board.loose.count()))
  var spots = List<Spot>(), landings = List<Landing>()
  _ = board.each_fit(form, board.loose, cargo.allowed(index), [board.whole()], spot => {
    spots.push(spot)
    true
  })

  for spot in spots {
    cells = form.cells(spot.stamp)
    (landing, cells_seen) = look_under(cargo, index, cells, spot)
    meter.spend(look_under_steps(cells.size, cells_seen))
    landings.push(landing else continue)
  }

  landings
}

// `cells` is the spot's stamp. It also returns how many cells it looked at.
inline fn look_under(cargo: Cargo, index: Size, cells: [u64], spot: Spot) -> (Landing?, Size) {
  var landing = Landing { spot }, cells_seen = 0, has_free_cell = false
  for cell in cells_in(cells) {
    cells_seen += 1
    other = u32.of(index_of(cargo.board.owners[spot.at + cell])) else {
      has_free_cell = true
      continue
    }

    if landing.items().has(other) { continue }
    if landing.count == trio_size { return (none, cells_seen) }
    landing.indexes[landing.count] = other
    landing.count += 1
  }

  is_within_one = landing.count == 1 and not has_free_cell
  if is_within_one and is_idle(cargo, index, landing.indexes[0]) { return (none, cells_seen) }
  (landing, cells_seen)
}

// Whether lying wholly on another item gains nothing. If the two are the same size and have the
// same freedom, the other could stay while this one went where that was going, for one move less.
fn is_idle(cargo: Cargo, index: Size, other: Size) -> Bool {
  (form, other_form) = (cargo.form(index), cargo.form(other))
  form.shape.area == other_form.shape.area
    and form.can_rotate == other_form.can_rotate
    and cargo.zone(index) == cargo.zone(other)
}

// What each part of a search costs, in steps, for a pickup and for a repack.
//
// Changing a price changes answers. The prices decide which calls end with :out_of_steps. A repack
// also shares out its work by them, so they decide which plan it finds. tests/steps.tests and
// tests/repack_answers.tests are there to notice.
//
// A step is a nanosecond or two. A pickup is charged as if it tried every item and pair and scanned
// the whole bag each time, however much of that work is skipped.
//
// Below, `cell_count` is the cells of the bag's box, `word_count` is the words of a stamp, and
// `area` is an item's. `item_count` leaves out the new item. `fit_steps` and `try_steps` are a
// form's, which it works out from the first few prices.

// A pickup's prices. A repack uses some of them too.

// Looking at a pair of items, even if no attempt is made with them.
pub const pair_steps = 4

// Each corner that a scan finds, even if the item would wrap around the bag's edge from there.
pub const corner_steps = 8

// Starting an attempt in a bag whose box has this many cells.
pub fn start_steps(cell_count: Size) -> Size { 30 + stamp_steps(cell_count.ceil_div(64) + 4) / 4 }

// Trying one spot of a stamp.
pub fn stamp_steps(word_count: Size) -> Size { 4 + 2 * word_count }

// Scanning for the corners of a stamp, up to the last that keeps it in the bag.
pub fn scan_steps(word_count: Size, area: Size, last: Size) -> Size {
  8 + (last / 256 + 1) * (3 * word_count + area)
}

// The rest are a repack's. Shoving and the trio search both pay this one.

// Looking for an item's first spot, apart from the corners that this finds.
pub fn first_spot_steps(fit_steps: Size) -> Size { 20 + fit_steps }

// Shoving.

// Starting an attempt.
pub fn shove_start_steps(item_count: Size, cell_count: Size) -> Size {
  216 + 8 * item_count + cell_count / 2
}

// Raising what it costs to shove the twins of an item that has no free spot.
pub fn note_stuck_steps(item_count: Size) -> Size { 2 * item_count }

// Setting the window to a stamp.
pub fn set_window_steps(word_count: Size, area: Size) -> Size { 30 + 2 * area + word_count }

// Listing a stamp's corners in one block.
pub fn list_corners_steps(word_count: Size, area: Size, corner_count: Size) -> Size {
  20 + 6 * word_count + area + corner_steps * corner_count
}

// Sliding the window this many cells, for a stamp with this many runs.
pub fn slide_steps(area: Size, distance: Size, run_count: Size) -> Size {
  3 * area + 4 * distance * run_count
}

// Laying an item in a spot.
pub fn lay_steps(area: Size, try_steps: Size) -> Size { 50 + 4 * area + 2 * try_steps }

// Shoving an item out of its spot.
pub fn shove_steps(area: Size, try_steps: Size) -> Size { 50 + 2 * area + 2 * try_steps }

// The trio search.

// Scanning for an item's landings, with up to this many corners.
pub fn list_landings_steps(fit_steps: Size, most_corners: Size) -> Size {
  20 + fit_steps + corner_steps * most_corners
}

// Looking at this many of the cells under a stamp.
pub fn look_under_steps(word_count: Size, cells_seen: Size) -> Size { word_count + 3 * cells_seen }

// Sorting the new item's landings.
pub fn sort_landings_steps(landing_count: Size) -> Size { 30 * landing_count }

// Starting on one of them.
pub fn trio_start_steps(cell_count: Size) -> Size { 20 + cell_count / 128 }

// Lifting an item that's under a landing.
pub fn lift_steps(try_steps: Size) -> Size { 10 + 2 * try_steps }

// Trying an item on a landing.
pub fn try_landing_steps(try_steps: Size) -> Size { 10 + 3 * try_steps }

// Going through an item's landings, for those that there are moves to spare for.
pub fn sift_landings_steps(landing_count: Size) -> Size { 20 + 4 * landing_count }

// The clash search and backtracking.

// Looking at an item, even if it isn't then tried with the new one.
pub const clash_item_steps = 15

// Starting to backtrack through one item and the new one.
pub fn clash_start_steps(cell_count: Size) -> Size { 100 + cell_count / 128 }

// Putting the bag's items and the new one in order.
pub fn sort_items_steps(item_count: Size) -> Size { 150 * (item_count + 1) }

// Looking for a stamp's next spot in one block.
pub fn next_fit_steps(word_count: Size, area: Size, corner_count: Size) -> Size {
  30 + 6 * word_count + area + 3 * corner_count
}

// Dropping needless moves.

// Starting on a plan.
pub fn needless_start_steps(item_count: Size, cell_count: Size) -> Size {
  106 + 6 * item_count + cell_count / 64
}

// Looking for a twin in an item's new spot.
pub fn find_twin_steps(word_count: Size) -> Size { 30 + stamp_steps(word_count) }

// Trying to put an item back where it lay.
pub fn put_back_steps(try_steps: Size) -> Size { 20 + 4 * try_steps }

// What each part of the search costs, in steps.
//
// These prices decide which calls end with :out_of_steps, so changing one changes answers. They're
// about a nanosecond of a search that tries every item and pair and scans the whole bag each time,
// and they stay the same however much of that work is skipped.

// Looking at a pair of items, even if no attempt is made with them.
pub const pair_steps = 4

// Each corner that a scan finds, even if the item would wrap around the bag's edge from there.
pub const corner_steps = 8

// Starting an attempt in a bag whose box has this many cells.
pub fn start_steps(cell_count: Size) -> Size { 30 + stamp_steps(cell_count.ceil_div(64) + 4) / 4 }

// Trying one spot of a stamp.
pub fn stamp_steps(word_count: Size) -> Size { 4 + 2 * word_count }

// Scanning for the corners of a stamp, up to the last that keeps it in the bag.
pub fn scan_steps(word_count: Size, area: Size, last: Size) -> Size {
  8 + (last / 256 + 1) * (3 * word_count + area)
}

// A set of a grid's cells, with one bit for each. The rows follow each other with no gaps, so cell
// (x, y) is bit y * width + x, and shifting a mask moves all of its cells at once.

pub type Mask { words: List<u64> }

Mask is Equal

// Returns an empty mask with room for this many cells.
pub fn Mask.new(size: Size) -> Mask { Mask { words: List.filled(size.ceil_div(64), u64(0)) } }

pub fn Mask.has(self, cell: Int) -> Bool {
  0 <= cell and cell / 64 < @words.size and ((@words[cell / 64] >> (cell % 64)) & 1) == 1
}

pub fn Mask.add(edit self, cell: Size) { @words[cell / 64] |= u64(1) << (cell % 64) }

pub fn Mask.count(self) -> Size { @words.sum(word => word.count_ones()) }

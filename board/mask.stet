// A set of a grid's cells, with one bit for each. The rows follow each other with no gaps, so cell
// (x, y) is bit y * width + x, and shifting a mask moves all of its cells at once.

part proofs/mask

import ../proofs/tally { counts_add_up, counts_no_more }

pub type Mask { words: List<u64> }

Mask is Equal

// Whether a cell's bit is set. No cell that's outside the words is.
pub spec fn has_cell(words: [u64], cell: Int) -> Bool {
  0 <= cell < 64 * words.size and has_bit(words[cell / 64], cell % 64)
}

pub spec fn Mask.holds(self, cell: Int) -> Bool { has_cell(@words, cell) }

// How many cells it has room for.
pub spec fn Mask.size(self) -> Int { 64 * @words.size }

// Returns an empty mask with room for this many cells.
pub fn Mask.new(size: Size) -> Mask {
  claim result.size() == 64 * size.ceil_div(64)
  claim every cell: Int { not result.holds(cell) }

  Mask { words: List.filled(size.ceil_div(64), u64(0)) }
}

pub fn Mask.has(self, cell: Int) -> Bool {
  claim result == @holds(cell)

  0 <= cell and cell / 64 < @words.size and ((@words[cell / 64] >> (cell % 64)) & 1) == 1
}

// Returns from 1 to 64 cells, starting at this one. There has to be a word to spare after them.
pub inline fn Mask.run(self, start: Size, count: Size) -> u64 {
  (low, high) = (@words[start / 64], @words[start / 64 + 1])
  ((low >> (start % 64)) | ((high <<% 1) <<% (63 - start % 64))) & (u64.max_value() >> (64 - count))
}

pub fn Mask.add(edit self, cell: Size) {
  claim @size() == (old self).size() and cell < @size()
  claim every each: Int { @holds(each) == ((old self).holds(each) or each == cell) }

  @words[cell / 64] |= u64(1) << (cell % 64)
}

// Adds every cell below this one.
pub fn Mask.add_first(edit self, count: Size) {
  claim @size() == (old self).size()
  claim every cell: Int {
    @holds(cell) == ((old self).holds(cell) or 0 <= cell < count)
  }

  @words[..count / 64].fill(u64.max_value())
  if count % 64 > 0 { @words[count / 64] |= (u64(1) << (count % 64)) - 1 }
}

// This is `count`, for proofs.
pub spec fn Mask.total(self) -> Int {
  opaque

  range_list(0, @size()).count(cell => @holds(cell))
}

pub fn Mask.count(self) -> Size {
  claim result == @total()

  var count = 0
  for i, word in @words {
    proof counts_word(word, 64 * i, 64, cell => @holds(cell))
    count += word.count_ones()
  }

  count
}

// Goes through the cells of some words, in order.
pub type Cells {
  words: [u64],
  next_word: Size,
  // What's left of the word before that one.
  rest: u64,
}
  claim @next_word > 0 or @rest == 0

pub spec fn Cells.is_left(self, cell: Int) -> Bool {
  if cell < 64 * @next_word {
    has_bit(@rest, cell - 64 * (@next_word - 1))
  } else {
    has_cell(@words, cell)
  }
}

pub inline fn cells_in(words: [u64]) -> Cells {
  claim every cell: Int { result.is_left(cell) == has_cell(words, cell) }

  Cells { words, next_word: 0, rest: 0 }
}

pub inline fn cells_in_word(word: u64) -> Cells {
  claim every cell: Int { result.is_left(cell) == has_bit(word, cell) }

  Cells { words: [], next_word: 1, rest: word }
}

pub inline fn Mask.cells(self) -> Cells {
  claim every cell: Int { result.is_left(cell) == @holds(cell) }

  cells_in(@words)
}

pub Cells is Iterator {
  inline fn next(edit self) -> Int? {
    claim if result is some(cell) {
      cell >= 0 and (old self).is_left(cell) and every each: Int {
        @is_left(each) == ((old self).is_left(each) and each != cell)
          and (each > cell or not @is_left(each))
      }
    } else {
      every cell: Int { not (old self).is_left(cell) and not @is_left(cell) }
    }

    while @rest == 0 {
      invariant every cell: Int { @is_left(cell) == (old self).is_left(cell) }

      if @next_word >= @words.size { return none }
      @rest = @words[@next_word]
      @next_word += 1
    }

    cell = 64 * (@next_word - 1) + @rest.trailing_zeros()
    proof lowest_bit(@rest)
    @rest &= @rest - 1
    cell
  }
}

// Returns an empty mask of the same size.
pub fn Mask.emptied(self) -> Mask {
  claim result.size() == @size()
  claim every cell: Int { not result.holds(cell) }

  Mask.new(64 * @words.size)
}

// The masks in this call and the next five have to be the same size.
pub fn Mask.add_all(edit self, other: Mask) {
  claim @size() == (old self).size()
  claim every cell: Int {
    @holds(cell) == ((old self).holds(cell) or other.holds(cell))
  }

  for i, word in other.words { @words[i] |= word }
}

pub fn Mask.keep_only(edit self, other: Mask) {
  claim @size() == (old self).size()
  claim if @size() == other.size() {
    every cell: Int {
      @holds(cell) == ((old self).holds(cell) and other.holds(cell))
    }
  }

  for i, word in other.words { @words[i] &= word }
}

pub fn Mask.remove_all(edit self, other: Mask) {
  claim @size() == (old self).size()
  claim every cell: Int {
    @holds(cell) == ((old self).holds(cell) and not other.holds(cell))
  }

  for i, word in other.words { @words[i] &= ~word }
}

pub spec fn Mask.meets(self, other: Mask) -> Bool {
  any cell in 0..@size() { @holds(cell) and other.holds(cell) }
}

pub fn Mask.count_shared(self, other: Mask) -> Size {
  claim result == range_list(0, @size()).count(cell => @holds(cell) and other.holds(cell))
  claim (result > 0) == @meets(other)

  var count = 0
  for i, word in @words {
    invariant count == range_list(0, 64 * i).count(cell => @holds(cell) and other.holds(cell))

    both = word & other.words[i]
    proof counts_word(both, 64 * i, 64, cell => @holds(cell) and other.holds(cell))
    count += both.count_ones()
  }

  count
}

pub fn Mask.first_shared(self, other: Mask) -> Size? {
  claim if result is some(cell) { @holds(cell) and other.holds(cell) } else { not @meets(other) }

  for i, word in @words {
    both = word & other.words[i]
    if both != 0 { return i * 64 + both.trailing_zeros() }
  }

  none
}

// Moves this many of its allowed cells to another mask. It has to have that many.
pub fn Mask.give(edit self, edit taker: Mask, allowed: Mask, count: Size) {
  proved require not @meets(taker)
  claim is_handover(old self, old taker, self, taker, allowed, count)
  claim count > 0 or (self == old self and taker == old taker)

  var left = count, i = 0
  while left > 0 {
    invariant 0 <= i <= @words.size
      and 0 <= left
      and is_handover(old self, old taker, self, taker, allowed, count - left)
    decreases @words.size - i

    (given, given_count) = lowest_bits(@words[i] & allowed.words[i], left)
    spec (was_giver, was_taker) = (self, taker)
    @words[i] &= ~given
    taker.words[i] |= given
    prove every cell: Int {
      is_given = has_bit(given, cell - 64 * i)
      @holds(cell) == (was_giver.holds(cell) and not is_given)
        and taker.holds(cell) == (was_taker.holds(cell) or is_given)
        and (not is_given or (was_giver.holds(cell) and allowed.holds(cell)))
    }

    proof gains_word(self, was_giver, given, i)
    proof gains_word(was_taker, taker, given, i)
    left -= given_count
    i += 1
  }
}

// Some allowed cells have gone from one mask to the other, and nothing else has changed.
pub spec fn is_handover(
  was_giver: Mask,
  was_taker: Mask,
  giver: Mask,
  taker: Mask,
  allowed: Mask,
  count: Int,
) -> Bool {
  giver.size() == was_giver.size()
    and taker.size() == was_taker.size()
    and giver.total() == was_giver.total() - count
    and taker.total() == was_taker.total() + count
    and every cell: Int {
      if giver.holds(cell) == was_giver.holds(cell) {
        taker.holds(cell) == was_taker.holds(cell)
      } else {
        was_giver.holds(cell) and allowed.holds(cell) and taker.holds(cell)
      }
    }
}

// Returns up to this many of a word's bits, and how many that is.
inline fn lowest_bits(word: u64, most: Size) -> (u64, Size) {
  claim result.0 & ~word == 0 and result.1 == result.0.count_ones() and result.1 <= most

  var kept = word, count = 0
  while kept != 0 and count < most {
    invariant kept & ~word == 0 and count == (word ^ kept).count_ones()

    kept &= kept - 1
    count += 1
  }

  (word ^ kept, count)
}

// The rest of this file lays a small mask, called a stamp, over a large one, with the stamp's cell
// 0 at a given cell. It reads whole words past the stamp's end, so the large mask needs this many
// spare cells, which stay empty.
pub const margin = block_size

// A scan tries this many words of cells together, which fills an AVX2 register.
const lanes = 4
pub const block_size = 64 * lanes

pub fn Mask.add_stamp(edit self, stamp: [u64], at: Size) {
  claim @size() == (old self).size()
  claim every cell: Size {
    @holds(cell) == ((old self).holds(cell) or has_cell(stamp, cell - at))
  }

  for i, word in stamp {
    (low, high) = shifted(word, at % 64)
    @words[at / 64 + i] |= low
    @words[at / 64 + i + 1] |= high
  }
}

pub fn Mask.remove_stamp(edit self, stamp: [u64], at: Size) {
  claim @size() == (old self).size()
  claim every cell: Size {
    @holds(cell) == ((old self).holds(cell) and not has_cell(stamp, cell - at))
  }

  for i, word in stamp {
    (low, high) = shifted(word, at % 64)
    @words[at / 64 + i] &= ~low
    @words[at / 64 + i + 1] &= ~high
  }
}

pub fn Mask.has_stamp(self, stamp: [u64], at: Size) -> Bool {
  for i, word in stamp {
    (low, high) = shifted(word, at % 64)
    if ((low & ~@words[at / 64 + i]) | (high & ~@words[at / 64 + i + 1])) != 0 { return false }
  }

  true
}

// Sets each cell of a grid that a stamp has, a run of them at a time.
pub fn fill_stamp(edit grid: [u32], stamp: [u64], value: u32) {
  claim every cell in 0..grid.size {
    grid[cell] == if has_cell(stamp, cell) { value } else { (old grid)[cell] }
  }

  for i, word in stamp {
    var rest = word
    while rest != 0 {
      invariant every k in 0..64 { has_bit(word, k) or not has_bit(rest, k) }
      invariant every cell in 0..grid.size {
        is_done = cell < 64 * (i + 1) and not has_bit(rest, cell - 64 * i)
        grid[cell] == if is_done and has_cell(stamp, cell) { value } else { (old grid)[cell] }
      }

      (start, end, later) = first_run(rest)
      grid[64 * i + start..64 * i + end].fill(value)
      rest = later
    }
  }
}

// Returns where a word's lowest run of bits starts and ends, and the word without it.
inline fn first_run(word: u64) -> (Int, Int, u64) {
  proved require word != 0
  claim every k in 0..64 {
    if result.0 <= k < result.1 {
      has_bit(word, k) and not has_bit(result.2, k)
    } else {
      has_bit(result.2, k) == has_bit(word, k)
    }
  }

  // Adding its lowest bit clears the run, and carries into the bit after it.
  carried = word +% (word & (0 -% word))
  (word.trailing_zeros(), carried.trailing_zeros(), word & carried)
}

// Shifts a word up across two. It takes two steps, since a word can't be shifted by 64.
fn shifted(word: u64, bits: Int) -> (u64, u64) {
  proved require 0 <= bits < 64
  claim every k in 0..64 { has_bit(result.0, k) == has_bit(word, k - bits) }
  claim every k in 0..64 { has_bit(result.1, k) == has_bit(word, k + 64 - bits) }

  (word <<% bits, (word >> 1) >> (63 - bits))
}

// Whether each cell of a stamp that's below `end` lies on one that's both in this mask and allowed.
pub spec fn Mask.has_room(self, allowed: Mask, stamp: [u64], at: Int, end: Int) -> Bool {
  every cell in 0..end {
    if has_cell(stamp, cell) { @holds(at + cell) and allowed.holds(at + cell) }
  }
}

// Returns a bit for each cell of one block where the whole stamp lies on cells that are both in
// this mask and allowed. The block starts at a multiple of 64.
//
// Shifting the mask down by the number of one of the stamp's cells gives the places where that cell
// fits, so the intersection of those shifts gives the places where they all do.
pub inline fn Mask.corners(self, allowed: Mask, stamp: [u64], block: Size) -> [u64; lanes] {
  claim if block % 64 == 0 { @are_corners(result, allowed, stamp, block, 64 * stamp.size) }

  start = block / 64
  var fits = [u64.max_value(); lanes]
  for i, word in stamp {
    invariant @are_corners(fits, allowed, stamp, 64 * start, 64 * i)

    room = @words[start + i..start + i + lanes + 1]
    zone = allowed.words[start + i..start + i + lanes + 1]
    var low = [u64(0); lanes], high = [u64(0); lanes]
    for k in 0..lanes { low[k] = room[k] & zone[k] }
    for k in 0..lanes { high[k] = (room[k + 1] & zone[k + 1]) <<% 1 }

    var cells = word
    while cells != 0 {
      invariant every k in cells.trailing_zeros()..64 { has_bit(cells, k) == has_bit(word, k) }
      invariant @are_corners(fits, allowed, stamp, 64 * start, 64 * i + cells.trailing_zeros())

      cell = cells.trailing_zeros()
      spec before = fits
      for k in 0..lanes { fits[k] &= (low[k] >> cell) | (high[k] <<% (63 - cell)) }
      proof lowest_bit(cells)
      prove every n in 0..block_size {
        has_cell(fits, n)
          == (has_cell(before, n)
            and @holds(64 * start + n + 64 * i + cell)
            and allowed.holds(64 * start + n + 64 * i + cell))
      } by {
        shifts_down(
          before[n / 64],
          room[n / 64],
          zone[n / 64],
          room[n / 64 + 1],
          zone[n / 64 + 1],
          cell,
          n % 64,
        )
      }

      proof @passes_cell(before, fits, allowed, stamp, 64 * start, 64 * i + cell)

      cells &= cells - 1
      proof skips_to_lowest(cells, cell + 1)
    }

    if live_lanes(fits) == 0 { return fits }
  }

  fits
}

pub spec fn Mask.are_corners(
  self,
  found: [u64],
  allowed: Mask,
  stamp: [u64],
  block: Int,
  end: Int,
) -> Bool {
  every n in 0..block_size {
    has_cell(found, n) == @has_room(allowed, stamp, block + n, end)
  }
}

// Returns a bit for each word that isn't 0.
inline fn live_lanes(words: [u64; lanes]) -> u32 {
  claim if result == 0 {
    every word in words { word == 0 }
  }

  var live: u32 = 0
  for k in 0..lanes {
    live |= if words[k] != 0 { u32(1) << k } else { 0 }
  }

  live
}

// Visits those corners in order, and stops if `visit` returns false.
pub inline fn Mask.scan(self, allowed: Mask, stamp: [u64], block: Size, visit: fn(Size) -> Bool) {
  fits = @corners(allowed, stamp, block)
  var live = live_lanes(fits)
  if live == 0 { return }

  // Indexing `fits` itself by a variable would keep it out of a register while it's worked out.
  var words = [u64(0); lanes]
  for k in 0..lanes { words[k] = fits[k] }
  while live != 0 {
    lane = live.trailing_zeros()
    var found = words[lane]
    while found != 0 {
      if not visit(block + lane * 64 + found.trailing_zeros()) { return }
      found &= found - 1
    }

    live &= live - 1
  }
}

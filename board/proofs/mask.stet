// Facts about the bits of words.

part of mask

proof fn lowest_bit(word: u64) {
  require word != 0

  spec lowest = word.trailing_zeros()
  claim has_bit(word, lowest)
  claim every k in 0..64 {
    has_bit(word & (word - 1), k) == (has_bit(word, k) and k != lowest)
      and (k >= lowest or not has_bit(word, k))
  }
}

pub proof fn counts_word(word: u64, start: Int, bits: Int, passes: fn(Int) -> Bool) {
  require 0 <= start and 0 <= bits <= 64
  require every cell in start..start + 64 { passes(cell) == has_bit(word, cell - start) }
  decreases bits
  claim range_list(0, start + bits).count(passes)
    == range_list(0, start).count(passes) + count_ones(word, bits)
  claim word.count_ones() == count_ones(word, 64)

  if bits > 0 { counts_word(word, start, bits - 1, passes) }
}

proof fn skips_to_lowest(word: u64, from: Int) {
  require 0 <= from <= 64 and every k in 0..from { not has_bit(word, k) }
  claim from <= word.trailing_zeros() <= 64 and (word == 0) == (word.trailing_zeros() == 64)
  claim every k in 0..word.trailing_zeros() { not has_bit(word, k) }
}

proof fn shifts_down(
  fits: u64,
  room: u64,
  zone: u64,
  next_room: u64,
  next_zone: u64,
  by_bits: Int,
  k: Int,
) {
  require 0 <= by_bits < 64 and 0 <= k < 64

  spec window = ((room & zone) >> by_bits) | (((next_room & next_zone) <<% 1) <<% (63 - by_bits))
  claim has_bit(fits & window, k)
    == (has_bit(fits, k)
      and if k + by_bits < 64 {
        has_bit(room, k + by_bits) and has_bit(zone, k + by_bits)
      } else {
        has_bit(next_room, k + by_bits - 64) and has_bit(next_zone, k + by_bits - 64)
      })
}

proof fn Mask.passes_cell(
  self,
  before: [u64],
  found: [u64],
  allowed: Mask,
  stamp: [u64],
  block: Int,
  cell: Int,
) {
  require @are_corners(before, allowed, stamp, block, cell) and has_cell(stamp, cell)
  require every n in 0..block_size {
    has_cell(found, n)
      == (has_cell(before, n) and @holds(block + n + cell) and allowed.holds(block + n + cell))
  }

  claim @are_corners(found, allowed, stamp, block, cell + 1)
}

proof fn gains_word(less: Mask, more: Mask, word: u64, index: Int) {
  require less.size() == more.size() and 0 <= index < less.words.size
  require every cell in 0..less.size() {
    Int(more.holds(cell)) == Int(less.holds(cell)) + Int(has_bit(word, cell - 64 * index))
  }

  claim more.total() == less.total() + word.count_ones()

  counts_add_up(
    range_list(0, less.size()),
    cell => more.holds(cell),
    cell => less.holds(cell),
    cell => has_bit(word, cell - 64 * index),
  )
  counts_no_more(0, 64 * index, cell => has_bit(word, cell - 64 * index))
  counts_word(word, 64 * index, 64, cell => has_bit(word, cell - 64 * index))
  counts_no_more(64 * index + 64, less.size(), cell => has_bit(word, cell - 64 * index))
}

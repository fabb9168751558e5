// Lemmas about counting cells, and lists that give each cell a label.

pub proof fn counts_by_index(labels: [Int], is_chosen: fn(Int) -> Bool, is_on: fn(Int) -> Bool) {
  require every cell, label in labels { is_chosen(label) == is_on(cell) }
  decreases labels.size
  claim labels.count(is_chosen) == range_list(0, labels.size).count(is_on)

  if labels.size > 0 { counts_by_index(labels[..labels.size - 1], is_chosen, is_on) }
}

// If the second list has each chosen label at least as often as the first, it has at least as many
// chosen ones in all, and keeps the lead that it has in any one.
pub proof fn outnumbers(
  a: [Int],
  b: [Int],
  is_chosen: fn(Int) -> Bool,
  low: Int,
  high: Int,
  one: Int,
) {
  require every k in low..high {
    not is_chosen(k) or a.count(each => each == k) <= b.count(each => each == k)
  }

  decreases high - low

  spec lead = if low <= one < high and is_chosen(one) {
    b.count(each => each == one) - a.count(each => each == one)
  } else {
    0
  }

  claim a.count(each => low <= each < high and is_chosen(each)) + lead
    <= b.count(each => low <= each < high and is_chosen(each))

  if low < high {
    outnumbers(a, b, is_chosen, low, high - 1, one)

    // Each count is that of the lower labels, plus that of the last.
    takes_off_the_last(a, is_chosen, low, high - 1)
  }
}

proof fn takes_off_the_last(labels: [Int], is_chosen: fn(Int) -> Bool, low: Int, last: Int) {
  require low <= last
  claim labels.count(each => low <= each < last + 1 and is_chosen(each))
    == labels.count(each => low <= each < last and is_chosen(each))
      + if is_chosen(last) { labels.count(each => each == last) } else { 0 }
}

pub proof fn counts_no_fewer(a: [Int], b: [Int], is_chosen: fn(Int) -> Bool) {
  require a.size == b.size and every cell, label in a { is_chosen(b[cell]) or not is_chosen(label) }
  decreases a.size
  claim a.count(is_chosen) <= b.count(is_chosen)

  if a.size > 0 { counts_no_fewer(a[..a.size - 1], b[..b.size - 1], is_chosen) }
}

// Where each item passes `both` just if it passes one of the other two tests, their counts add up.
pub proof fn counts_add_up(
  items: [Int],
  both: fn(Int) -> Bool,
  a: fn(Int) -> Bool,
  b: fn(Int) -> Bool,
) {
  require every item in items { Int(both(item)) == Int(a(item)) + Int(b(item)) }
  claim items.count(both) == items.count(a) + items.count(b)
}

pub proof fn counts_no_more(end: Int, later: Int, passes: fn(Int) -> Bool) {
  require 0 <= end <= later and every cell in end..later { not passes(cell) }
  claim range_list(0, later).count(passes) == range_list(0, end).count(passes)
}

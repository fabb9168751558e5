// Why the count of cells ends, and is exact.

part of count

proof fn Count.leads_back(self, holder: Int, depth: Size) {
  require @is_rooted() and 0 <= holder < @depths.size and @depths[holder] == depth
  decreases depth
  claim @depths[newcomer] is not none

  if depth > 0 and @depths.find_where(above => above == depth - 1) is some(taker) {
    @leads_back(taker, depth - 1)
  }
}

proof fn fewer_are_deeper(before: [Size?], depths: [Size?], taker: Int, depth: Size) {
  require depths.size == before.size
    and every i, was in before { depths[i] == was or depths[i] is none }
  require 0 <= taker < before.size and before[taker] == depth
  claim count_from(depths, depth + 1) < count_from(before, depth)
}

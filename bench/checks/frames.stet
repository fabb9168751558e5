// Times pickups in crowded bags of many designs, and fails if any takes much longer than its
// `max_steps` allow. test/frames.sh runs it.

import backpack { Limits }
import random
import ../common/patterns { any_block_or_small_item, any_patterned_bag }
import ../common/timing { pickup_time, pickup_time_limit }

const default_bag_count = 1500

fn count_stalls(bag_count: Int, limits: Limits) -> Int {
  limit = pickup_time_limit(limits)
  var stalls = 0, slowest = 0ms
  for seed in 0..bag_count {
    var rng = random.new(u64(seed))
    bag = any_patterned_bag(edit rng)
    for _ in 0..4 {
      time = pickup_time(bag, any_block_or_small_item(edit rng), limits, min(slowest, limit))
      slowest = max(slowest, time)
      if time > limit {
        stalls += 1
        Console.print("A pickup in bag {seed} took {time}.")
      }
    }
  }

  Console.print("{limits.max_steps} steps: {stalls} took over {limit}, and the slowest {slowest}.")
  stalls
}

fn main() -> u8 {
  bag_count = Env.args().first()?.to_int() else default_bag_count
  stalls =
    count_stalls(bag_count, Limits {}) + count_stalls(bag_count, Limits { max_steps: 400_000 })
  if stalls == 0 { 0 } else { 1 }
}

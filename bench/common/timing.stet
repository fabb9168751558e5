// Times a call on a machine that may be busy, by taking the best of several tries.

import backpack { Bag, Item, Limits }

// Each try gets its own copy of the bag. If `enough` is given, it stops at a try that's that quick.
pub fn best_time<E>(
  bag: Bag,
  tries: Int,
  call: fn(edit Bag) fails E,
  enough: Duration? = none,
) -> Duration fails E {
  var best = 1h
  for _ in 0..tries {
    var scratch = copy bag
    start = Clock.monotonic()
    call(edit scratch)
    best = min(best, Clock.monotonic() - start)
    if enough is some(time) and best <= time { break }
  }

  best
}

pub fn pickup_time(bag: Bag, item: Item, limits: Limits, enough: Duration) -> Duration {
  best_time(bag, 10, (edit scratch) => {
    _ = scratch.add(item, limits) catch _ {}
  }, enough)
}

// With the default steps, this is two frames at 60 Hz, which leaves room for a slower machine.
pub fn pickup_time_limit(limits: Limits) -> Duration { 5ms + 7us * (limits.max_steps / 1000) }

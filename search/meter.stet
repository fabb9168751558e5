// Counts a search's steps against its limit. steps.stet has the prices.

pub data OutOfSteps {}

// The limit is private, so that a search can only be cut short by it, and never takes another
// course.
pub type Meter { limit: Size, left: Size } where left <= limit

pub fn Meter.new(limit: Size) -> Meter { Meter { limit, left: limit } }

pub fn Meter.spent(self) -> Size { @limit - @left }

pub fn Meter.spend(edit self, steps: Size) fails OutOfSteps {
  if steps > @left { fail OutOfSteps {} }
  @left -= steps
}

// How many things of one price the steps that are left would pay for. It's only for stopping work
// early that `spend` would then refuse.
pub fn Meter.affords(self, price: Size) -> Size { @left / price }

// Gives some work a meter of its own, and returns none if it needs more than this many steps.
pub fn Meter.within(edit self, steps: Size, work: fn(edit Meter) -> Bool fails OutOfSteps) -> Bool?
    fails OutOfSteps {
  var share = Meter(min(steps, @left))
  answer = work(edit share) catch _ {
    @spend(steps)
    return none
  }

  @spend(share.spent())
  answer
}

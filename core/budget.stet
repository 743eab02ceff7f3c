// Counts the dead ends that a search meets, so that it stops at the caller's `search_limit`.

// The number of dead ends that a search may still meet.
pub data Budget { dead_ends: Int } where dead_ends >= 0

pub data OutOfDeadEnds {}

// Counts one dead end, or fails if none are left.
pub fn Budget.spend(edit self) {
  if @dead_ends == 0 { fail OutOfDeadEnds {} }
  @dead_ends -= 1
}

// Gives a part of the search up to `most` of the dead ends, and takes back those that it doesn't
// meet. One that fails has met them all.
pub fn Budget.lend<T: Owned, E>(edit self, most: Int, attempt: fn(edit Budget) -> T fails E) -> T
    fails E {
  var own = Budget { dead_ends: min(most, @dead_ends) }
  @dead_ends -= own.dead_ends
  answer = attempt(edit own)
  @dead_ends += own.dead_ends
  answer
}

// Starts a search again and again, with twice as many dead ends each time, so that one bad early
// choice can't use them all up. `attempt` is given the number of earlier attempts.
pub fn Budget.restarting<T: Owned>(
  edit self,
  attempt: fn(Int, edit Budget) -> T fails OutOfDeadEnds,
) -> T fails OutOfDeadEnds {
  var earlier = 0, allowance = 50
  loop {
    return @lend(allowance, (edit own) => attempt(earlier, edit own)) catch problem {
      if @dead_ends == 0 { fail problem }
      earlier += 1
      allowance *= 2
      continue
    }
  }
}

// Gives a tenth of the dead ends to a search that there are other ways round. Returns none if that
// finds nothing or runs out.
pub fn Budget.sparingly<T: Owned>(
  edit self,
  attempt: fn(edit Budget) -> T? fails OutOfDeadEnds,
) -> T? {
  @lend(@dead_ends.ceil_div(10), attempt) catch _ { none }
}

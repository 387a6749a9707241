// Chooses the limit from the store's reply times: up by a small step, and down by half.
import ./hall { Limit }

pub data Policy {
  target: Duration,  // A reply that takes longer than this is slow.
  window: Duration,  // The limit is reviewed this often.
  min_limit: Limit,
  max_limit: Limit,
  step: Limit,
} where min_limit <= max_limit

// The requests of one window. Those that failed or are overdue count as slow.
pub data Timings { timely: Size = 0, slow: Size = 0 }

// The store is lagging if more than a tenth of its requests were slow.
pub fn Timings.is_lagging(self) -> Bool { @slow * 9 > @timely }

// What all of one shopper's requests in a window count for.
const shopper_weight = 1000

// Adds up each shopper's own timings, scaled so that all who asked count the same. Someone who is
// kept waiting can't ask again, so a plain sum would be mostly the requests of those who aren't.
pub fn combine(shoppers: [Timings]) -> Timings {
  spec starved = shoppers.count(own => own.slow > 0 and own.timely == 0)
  spec delayed = shoppers.count(own => own.slow > 0)
  spec served = shoppers.count(own => own.slow == 0 and own.timely > 0)

  // However often a few shoppers ask, they can neither hide the others' lag nor invent it.
  claim if starved * 10 > shoppers.size { result.is_lagging() }
  claim if delayed * 9 <= served { not result.is_lagging() }

  var total = Timings {}
  for i, own in shoppers {
    invariant total.slow + total.timely <= shopper_weight * i
    invariant total.slow
      >= shopper_weight * shoppers[..i].count(it => it.slow > 0 and it.timely == 0)
    invariant total.slow <= shopper_weight * shoppers[..i].count(it => it.slow > 0)
    invariant total.timely
      >= shopper_weight * shoppers[..i].count(it => it.slow == 0 and it.timely > 0)

    asked = own.slow + own.timely
    if asked == 0 { continue }
    slow = shopper_weight * own.slow / asked
    total.slow += slow
    total.timely += shopper_weight - slow
  }

  total
}

pub data Crowd {
  inside: Size,
  waiting: Size,
  inside_at_pause: Size? = none,  // if any part of the window was paused
}

pub fn next_limit(policy: Policy, limit: Limit, crowd: Crowd, timings: Timings) -> Limit {
  require policy.min_limit <= limit <= policy.max_limit

  spec lags = timings.slow * 10 > timings.slow + timings.timely
  spec is_healthy = timings.timely > 0 and not lags
  spec lagging_crowd = max(crowd.inside, crowd.inside_at_pause else 0)

  claim policy.min_limit <= result <= policy.max_limit

  // It rises exactly when the store is healthy and unpaused and more room is wanted, and by a step
  // at most.
  claim (result > limit)
    == (is_healthy
      and crowd.inside_at_pause is none
      and crowd.inside + crowd.waiting > limit
      and limit < policy.max_limit)
  claim result <= limit + policy.step

  // Only lag lowers it, and then to no more than half of the crowd that caused the lag.
  claim if lags {
    result == policy.min_limit or result * 2 <= lagging_crowd
  } else {
    result >= limit
  }

  // A lagging store is given no more shoppers than that, unless it's below the minimum.
  claim if lags and lagging_crowd >= policy.min_limit { result <= lagging_crowd }

  // However empty a pause has left the store, a cut takes no more than half of what it had.
  claim if result < limit and crowd.inside_at_pause is some(count) { result >= count / 2 }

  // Nobody is ejected, so lag outlasts a cut. Halving the limit itself in each window would soon
  // take it to the minimum, however slight the overload was.
  if timings.is_lagging() {
    load = if crowd.inside_at_pause is some(count) {
      max(count, crowd.inside)
    } else {
      crowd.inside
    }

    return (load / 2).clamp(policy.min_limit, limit)
  }

  if crowd.inside_at_pause is not none { return limit }

  // Silence says nothing about the store, and nor does a limit that was never reached.
  if timings.timely == 0 or crowd.inside + crowd.waiting <= limit { return limit }
  min(limit + policy.step, policy.max_limit)
}

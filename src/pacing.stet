// Chooses the limit from the store's reply times: up by a small step, and down by half. Every rule
// on when it may rise is here, and the doorkeeper only supplies the facts.
import ./hall { Limit }

pub data Policy {
  target: Duration,  // A reply that takes longer than this is slow.
  window: Duration,  // The limit is reviewed this often.
  min_limit: Limit,
  max_limit: Limit,
  step: Limit,
} where min_limit <= max_limit

// The requests of one window. Those that failed or are overdue count as slow.
pub data Timings { timely: Size = 0, slow: Size = 0 }

// The store is lagging if more than a tenth of its requests were slow.
pub fn Timings.is_lagging(self) -> Bool { @slow * 9 > @timely }

// What all of one shopper's requests in a window count for.
const shopper_weight = 1000

// Adds up each shopper's own timings, scaled so that all who asked count the same. Someone who is
// kept waiting can't ask again, so a plain sum would be mostly the requests of those who aren't.
pub fn combine(shoppers: [Timings]) -> Timings {
  spec starved = shoppers.count(own => own.slow > 0 and own.timely == 0)
  spec delayed = shoppers.count(own => own.slow > 0)
  spec served = shoppers.count(own => own.slow == 0 and own.timely > 0)

  // However often a few shoppers ask, they can neither hide the others' lag nor invent it.
  claim if starved * 10 > shoppers.size { result.is_lagging() }
  claim if delayed * 9 <= served { not result.is_lagging() }

  var total = Timings {}
  for i, own in shoppers {
    invariant total.slow + total.timely <= shopper_weight * i
    invariant total.slow
      >= shopper_weight * shoppers[..i].count(it => it.slow > 0 and it.timely == 0)
    invariant total.slow <= shopper_weight * shoppers[..i].count(it => it.slow > 0)
    invariant total.timely
      >= shopper_weight * shoppers[..i].count(it => it.slow == 0 and it.timely > 0)

    asked = own.slow + own.timely
    if asked == 0 { continue }
    slow = shopper_weight * own.slow / asked
    total.slow += slow
    total.timely += shopper_weight - slow
  }

  total
}

// Whether a pause has touched the current window.
pub type Pause =
  | unpaused  // No part of it was paused.
  | paused    // It's paused now.
  | resumed   // Part of it was paused, and that has ended.

// The saved facts that a review goes by.
pub data Sale {
  saved_limit: Limit,
  inside: Size,
  waiting: Size,
  pause: Pause = :unpaused,
  inside_at_pause: Size = 0,  // when the latest pause began
}

// Reviews the limit at the end of a window. `chosen` is what the previous review returned.
pub fn next_limit(policy: Policy, chosen: Limit, sale: Sale, timings: Timings) -> Limit {
  require policy.min_limit <= chosen <= policy.max_limit

  spec limit = min(chosen, max(sale.saved_limit, policy.min_limit))  // less any unsaved rise
  spec lags = timings.slow * 10 > timings.slow + timings.timely
  spec is_healthy = timings.timely > 0 and not lags
  spec was_paused = sale.pause is :paused | :resumed
  spec lagging_crowd = max(sale.inside, if was_paused { sale.inside_at_pause } else { 0 })

  claim policy.min_limit <= result <= policy.max_limit

  // It rises exactly when the store is healthy and unpaused and more room is wanted, and by a step
  // at most.
  claim (result > limit)
    == (is_healthy
      and not was_paused
      and sale.inside + sale.waiting > limit
      and limit < policy.max_limit)
  claim result <= limit + policy.step

  // Only lag lowers it, and then to no more than half of the crowd that caused the lag.
  claim if lags {
    result == policy.min_limit or result * 2 <= lagging_crowd
  } else {
    result >= limit
  }

  // However empty a pause has left the store, a cut takes no more than half of what it had.
  claim if result < limit and was_paused { result >= sale.inside_at_pause / 2 }

  // A rise that wasn't saved let nobody in, so the store hasn't earned another on top of it.
  tried: Limit = sale.saved_limit.clamp(policy.min_limit, chosen)

  // Nobody is ejected, so lag outlasts a cut. Halving the limit itself in each window would soon
  // take it to the minimum, however slight the overload was.
  if timings.is_lagging() {
    load = match sale.pause {
      :unpaused => sale.inside
      :paused | :resumed => max(sale.inside, sale.inside_at_pause)
    }

    return (load / 2).clamp(policy.min_limit, tried)
  }

  // Silence says nothing about the store, and nor does a limit that was never reached.
  if timings.timely == 0 or sale.inside + sale.waiting <= tried { return tried }
  hold_for_pause(policy, sale.pause, from: tried, to: min(tried + policy.step, policy.max_limit))
}

// Returns as much of a move of the limit as a pause allows. A move has to pass this when it's
// chosen, and again when it's saved, since a pause may have reached the disk in between.
pub fn hold_for_pause(policy: Policy, pause: Pause, from: Limit, to: Limit) -> Limit {
  match pause {
    :unpaused => to
    :paused => min(to, from)

    // A restart during the pause may have set a higher minimum, which only had to wait.
    :resumed => min(to, max(from, policy.min_limit))
  }
}

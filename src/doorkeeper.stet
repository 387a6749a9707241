// The background work that opens the sale, sets the limit and lets shoppers in.
import tasks
import server/rules
import ./hall { database, Limit }
import ./pacing { Crowd, Policy }
import ./presence
import ./relay

const tick = 100ms
const pause_after_failure = 1s

pub fn run(policy: Policy) {
  // The bounds may have changed since the limit was saved.
  var limit: Limit = database.state().limit.clamp(policy.min_limit, policy.max_limit)
  var window_start = Clock.monotonic()
  while tasks.sleep(tick) is :woke {
    if Clock.monotonic() - window_start >= policy.window {
      window_start = Clock.monotonic()
      limit = review_limit(policy, limit)
    }

    admit_up_to(limit) catch e {
      Log.line("can't admit anyone: {e}")
      _ = tasks.sleep(pause_after_failure)
    }
  }
}

fn review_limit(policy: Policy, limit: Limit) -> Limit {
  hall = database.state()
  crowd = Crowd { inside: hall.inside.size(), waiting: hall.line_length() }
  timings = relay.take_timings()
  next = pacing.next_limit(policy, limit, crowd, timings)
  if next != limit {
    Log.line(
      "limit {next}: {crowd.inside} inside, {crowd.waiting} waiting, {timings.timely} timely, {timings.slow} slow"
    )
  }

  next
}

// The limit is saved in the same change as the admissions, so if a cut can't be saved, nobody gets
// in under the old limit.
fn admit_up_to(limit: Limit) {
  is_store_up = relay.has_workers()
  if not has_work(limit, is_store_up) { return }
  admitted = database.change(rules.no_caller(), (hall, tx) => {
    tx.allow_when_full()
    hall.draw_if_due(tx.now)
    hall.set_limit(limit)
    if is_store_up { hall.admit(tx.now) } else { [] }
  })

  for account in admitted { presence.news_for(account).wake_all() }
}

fn has_work(limit: Limit, is_store_up: Bool) -> Bool {
  hall = database.state()
  hall.limit != limit or hall.is_draw_due(Clock.now()) or (is_store_up and hall.can_admit())
}

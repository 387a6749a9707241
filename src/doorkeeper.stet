// The background work that opens the sale, sets the limit, lets shoppers in and ends visits.
import tasks
import server/listener
import server/saved_state
import ./hall { database, Hall, Limit, save, save_endings, Visit }
import ./pacing { Crowd, Policy }
import ./presence
import ./protocol { Account }
import ./relay
import ./timers

const tick = 100ms
const pause_after_failure = 1s
const ending_check_interval = 1s
const max_endings_per_change = 1000

pub fn run(policy: Policy) {
  _ = tasks.all(() => keep_admitting(policy), keep_ending_visits)
}

// ## The way in

// The time since the last review.
data Window { start: MonotonicTime, pauses_ended: Int }

fn Window.starting_now() -> Window {
  Window { start: Clock.monotonic(), pauses_ended: database.state().pauses_ended }
}

fn Window.has_been_paused(self, hall: Hall) -> Bool {
  hall.is_paused or hall.pauses_ended != @pauses_ended
}

fn keep_admitting(policy: Policy) {
  // Shoppers are admitted under the limit that the latest review chose.
  claim before admit_up_to(applied, _, _) {
    not review_limit called or last review_limit returned applied
  }

  claim before admit_up_to(applied, _, _) { applied <= policy.max_limit }

  // The bounds may have changed since the limit was saved.
  var limit: Limit = database.state().limit.clamp(policy.min_limit, policy.max_limit)
  var window = Window.starting_now()

  // The first round doesn't wait, so that a new sale has saved its limit before any pause holds it.
  loop {
    if Clock.monotonic() - window.start >= policy.window {
      limit = review_limit(policy, limit, window)
      window = Window.starting_now()
    }

    admit_up_to(limit, policy, window) catch e {
      Log.line("can't admit anyone: {e}")
      _ = tasks.sleep(pause_after_failure)
    }

    if tasks.sleep(tick) is not :woke { return }
  }
}

fn review_limit(policy: Policy, limit: Limit, window: Window) -> Limit {
  claim last pacing.next_limit returned result

  // The choice starts from the limit, less any unsaved rise, and has the real crowd and timings.
  claim before pacing.next_limit(used, from, crowd, timings) {
    used == policy
      and last relay.take_timings returned shoppers
      and last pacing.combine(shoppers) returned timings
      and last saved_state.Database<Hall>.state returned saved
      and crowd.inside == saved.inside.size()
      and crowd.waiting == saved.line_length()
      and (if saved.is_paused or saved.pauses_ended != window.pauses_ended {
        crowd.inside_at_pause == saved.inside_at_pause
      } else {
        crowd.inside_at_pause is none
      })
      and from == min(limit, max(saved.limit, policy.min_limit))
  }

  hall = database.state()
  crowd = Crowd {
    inside: hall.inside.size(),
    waiting: hall.line_length(),
    inside_at_pause: if window.has_been_paused(hall) { hall.inside_at_pause } else { none },
  }

  shoppers = relay.take_timings()

  // A rise that couldn't be saved let nobody in, so the store hasn't earned another on top of it.
  tried: Limit = hall.limit.clamp(policy.min_limit, limit)
  next = pacing.next_limit(policy, tried, crowd, pacing.combine(shoppers))
  if next != limit {
    delayed = shoppers.count(own => own.slow > 0)
    Log.line(
      "limit {next}: {crowd.inside} inside, {crowd.waiting} waiting, {shoppers.size} asked, {delayed} saw lag"
    )
  }

  next
}

// The limit is saved in the same change as the admissions, so if a cut can't be saved, nobody gets
// in under the old limit.
fn admit_up_to(limit: Limit, policy: Policy, window: Window) {
  is_store_up = relay.has_workers()
  if not has_work(limit_to_save(limit, policy, window, database.state()), is_store_up) { return }
  admitted = save((hall, tx) => {
    // Only a pause keeps the limit from being saved as it was chosen, and only if it's a rise.
    claim min(limit, (old hall).limit) <= hall.limit <= limit
    claim hall.limit == limit or hall.is_paused or hall.pauses_ended != window.pauses_ended

    tx.allow_when_full()
    hall.draw_if_due(tx.now)
    hall.set_limit(limit_to_save(limit, policy, window, hall))
    if is_store_up { hall.admit(tx.now) } else { [] }
  })

  for account in admitted { presence.news_for(account).wake_all() }
}

// A pause that reaches the disk ahead of a rise calls it off. A rise to the minimum only waits.
fn limit_to_save(chosen: Limit, policy: Policy, window: Window, hall: Hall) -> Limit {
  if hall.is_paused { return min(chosen, hall.limit) }
  if window.has_been_paused(hall) { return min(chosen, max(hall.limit, policy.min_limit)) }
  chosen
}

fn has_work(limit: Limit, is_store_up: Bool) -> Bool {
  hall = database.state()
  hall.limit != limit or hall.is_draw_due(Clock.now()) or (is_store_up and hall.can_admit())
}

// ## The way out

// Returns the ending of the account's visit, if the saved hall still has it inside.
pub fn unsaved_ending(account: Account, now: MonotonicTime) -> timers.Ending? {
  timers.ending(try database.state().inside.get(account), relay.has_call(account), now)
}

fn keep_ending_visits() {
  var is_running = true
  while is_running {
    is_running = tasks.sleep(ending_check_interval) is :woke

    // The last round follows the last reply, so that a shutdown doesn't forget a DONE.
    as_cleanup(end_due_visits) catch e { Log.line("can't end visits: {e}") }
  }
}

fn end_due_visits() {
  ended = collect_ended_visits()
  for batch in ended.chunks(max_endings_per_change) {
    save_endings(batch)
    for (account, _) in batch { presence.news_for(account).wake_all() }
  }
}

// Returns the visits whose endings have to be saved, and leaves each ending with its connection.
fn collect_ended_visits() -> List<(Account, Visit)> {
  hall = database.state()
  busy = relay.accounts_with_calls().filter_map(account => hall.inside.get(account)?.number)

  // Once a shutdown has closed the listeners, a shopper can't use their time, so none runs out.
  now = if listener.is_draining() { MonotonicTime.distant_past() } else { Clock.monotonic() }
  endings = timers.collect_endings(hall.inside.all().values(), Set.of(busy), now)
  if endings.is_empty() { return [] }
  var ended = List<(Account, Visit)>()
  for (account, visit) in hall.inside.all().to_list() {
    presence.note_ending(account, endings.get(visit.number) else continue)
    ended.push((account, visit))
  }

  ended
}

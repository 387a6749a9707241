// The background work that opens the sale, sets the limit, lets shoppers in and ends visits.
import tasks
import server/listener
import server/saved_state
import ./hall { database, Hall, Limit, save, save_endings, Visit }
import ./pacing { hold_for_pause, Pause, Policy, Sale }
import ./presence
import ./protocol { Account }
import ./relay
import ./timers { Ending }

const tick = 100ms
const retry_delay = 1s
const ending_check_interval = 1s
const max_endings_per_change = 1000

pub fn run(policy: Policy) {
  _ = tasks.all(() => keep_admitting(policy), keep_ending_visits)
}

// ## The way in

// The time since the last review.
data Window { start: MonotonicTime, pauses_ended_before: Int }

fn Window.starting_now() -> Window {
  Window { start: Clock.monotonic(), pauses_ended_before: database.state().pauses_ended }
}

fn Window.pause(self, hall: Hall) -> Pause {
  if hall.is_paused { return :paused }
  if hall.pauses_ended == @pauses_ended_before { :unpaused } else { :resumed }
}

fn keep_admitting(policy: Policy) {
  // Shoppers are admitted under the limit that the latest review chose.
  claim before admit_up_to(applied, _, _) {
    not review_limit called or last review_limit returned applied
  }

  claim before admit_up_to(applied, _, _) { applied <= policy.max_limit }

  // The bounds may have changed since the limit was saved.
  var limit: Limit = database.state().limit.clamp(policy.min_limit, policy.max_limit)
  var window = Window.starting_now()

  // The first round doesn't wait, so that a new sale has saved its limit before any pause holds it.
  loop {
    if Clock.monotonic() - window.start >= policy.window {
      limit = review_limit(policy, limit, window)
      window = Window.starting_now()
    }

    admit_up_to(limit, policy, window) catch e {
      Log.line("can't admit anyone: {e}")
      _ = tasks.sleep(retry_delay)
    }

    if tasks.sleep(tick) is not :woke { return }
  }
}

fn review_limit(policy: Policy, limit: Limit, window: Window) -> Limit {
  claim last pacing.next_limit returned result

  // The choice is given the real limits, crowd, pause and timings.
  claim before pacing.next_limit(used, chosen, sale, timings) {
    used == policy
      and chosen == limit
      and last relay.take_timings returned shoppers
      and last pacing.combine(shoppers) returned timings
      and last saved_state.Database<Hall>.state returned saved
      and sale.saved_limit == saved.limit
      and sale.inside == saved.inside.size()
      and sale.waiting == saved.line_length()
      and (sale.pause is :unpaused)
        == (not saved.is_paused and saved.pauses_ended == window.pauses_ended_before)
      and sale.inside_at_pause == saved.inside_at_pause
  }

  hall = database.state()
  sale = Sale {
    saved_limit: hall.limit,
    inside: hall.inside.size(),
    waiting: hall.line_length(),
    pause: window.pause(hall),
    inside_at_pause: hall.inside_at_pause,
  }

  shoppers = relay.take_timings()
  next = pacing.next_limit(policy, limit, sale, pacing.combine(shoppers))
  if next != limit {
    delayed = shoppers.count(own => own.slow > 0)
    Log.line(
      "limit {next}: {sale.inside} inside, {sale.waiting} waiting, {shoppers.size} asked, {delayed} saw lag"
    )
  }

  next
}

// The limit is saved in the same change as the admissions, so if a cut can't be saved, nobody gets
// in under the old limit.
fn admit_up_to(limit: Limit, policy: Policy, window: Window) {
  is_store_up = relay.has_workers()
  if not has_work(limit, policy, window, is_store_up) { return }
  admitted = save((hall, tx) => {
    // Only a pause keeps the limit from being saved as it was chosen, and only if it's a rise.
    claim min(limit, (old hall).limit) <= hall.limit <= limit
    claim hall.limit == limit or hall.is_paused or hall.pauses_ended != window.pauses_ended_before

    tx.allow_when_full()
    hall.draw_if_due(tx.now)
    hall.set_limit(hold_for_pause(policy, window.pause(hall), from: hall.limit, to: limit))
    if is_store_up { hall.admit(tx.now) } else { [] }
  })

  for account in admitted { presence.news_for(account).wake_all() }
}

fn has_work(limit: Limit, policy: Policy, window: Window, is_store_up: Bool) -> Bool {
  hall = database.state()
  hall.limit != hold_for_pause(policy, window.pause(hall), from: hall.limit, to: limit)
    or hall.is_draw_due(Clock.now())
    or (is_store_up and hall.can_admit())
}

// ## The way out

// Returns the ending of the account's visit, if the saved hall still has it inside.
pub fn unsaved_ending(account: Account, now: MonotonicTime) -> Ending? {
  timers.ending(try database.state().inside.get(account), relay.has_call(account), now)
}

fn keep_ending_visits() {
  var is_running = true
  while is_running {
    is_running = tasks.sleep(ending_check_interval) is :woke

    // The last round follows the last reply, so that a shutdown doesn't forget a DONE.
    as_cleanup(end_due_visits) catch e { Log.line("can't end visits: {e}") }
  }
}

fn end_due_visits() {
  ended = collect_ended_visits()
  for batch in ended.chunks(max_endings_per_change) {
    save_endings(batch)
    for (account, _) in batch { presence.news_for(account).wake_all() }
  }
}

// Returns the visits whose endings have to be saved, and leaves each ending with its connection.
fn collect_ended_visits() -> List<(Account, Visit)> {
  hall = database.state()
  busy = relay.accounts_with_calls().filter_map(account => hall.inside.get(account)?.number)

  // Once a shutdown has closed the listeners, a shopper can't use their time, so none runs out.
  now = if listener.is_draining() { MonotonicTime.distant_past() } else { Clock.monotonic() }
  endings = timers.collect_endings(hall.inside.all().values(), Set.of(busy), now)
  if endings.is_empty() { return [] }
  var ended = List<(Account, Visit)>()
  for (account, visit) in hall.inside.all().to_list() {
    presence.note_ending(account, endings.get(visit.number) else continue)
    ended.push((account, visit))
  }

  ended
}

// Decides which visits are over. A visit holds a lease that its shopper renews by using the store,
// up to any time limit. Leases aren't saved, so a request never waits for the disk.
import shared_state { SharedState, Table, Visitor }
import ./freezes { Freezes }
import ./hall { Visit }

pub data Timeouts {
  no_show: Duration,  // for a shopper who was offline when they were admitted
  idle: Duration,
  max_visit: Duration?,
  checkout: Duration,  // added to `max_visit`, once in a visit
}

// Why a visit is over, if its shopper didn't leave.
pub type Ending = idle | time_up | done

data Lease {
  idle_at: MonotonicTime,
  told_at: MonotonicTime? = none,  // when ADMITTED was first sent, since the gate started
  has_checkout: Bool = false,

  // A lapse is final, so that no request can start while the end of the visit is being saved.
  lapse: Ending? = none,
}

pub shared port Leases = SharedState<LeaseBook>

pub type LeaseBook {
  timeouts: Timeouts,
  by_visit: Table<Int, Lease> = Table(),
  frozen: Duration = 0s,  // the length of the freezes that have been allowed for
}
  // A visit's time is never started again or cut short, and a lapse is never undone.
  claim every method except [visit_tables] {
    @timeouts == old @timeouts and every number: Int {
      if (old self).by_visit.get(number) is some(was) and @by_visit.get(number) is some(lease) {
        lease.follows(was)
      }
    }
  }

spec fn Lease.follows(self, was: Lease) -> Bool {
  (was.told_at is none or @told_at == was.told_at)
    and (@has_checkout or not was.has_checkout)
    and (was.lapse is none or @lapse == was.lapse)
}

spec fn Lease.is_used_up_by(self, timeouts: Timeouts, time: MonotonicTime) -> Bool {
  @told_at is some(start)
    and timeouts.max_visit is some(length)
    and time >= start + length + (if @has_checkout { timeouts.checkout } else { 0s })
}

fn LeaseBook.visit_tables(edit self, edit visitor: Visitor) { @by_visit.visit(edit visitor) }

// `visits` were under way before a restart. They start afresh, and since any of them may have been
// checking out, they all have that time added.
pub fn new(timeouts: Timeouts, visits: [Visit]) -> SharedState<LeaseBook> {
  var book = LeaseBook { timeouts }
  for visit in visits {
    book.renew(visit, Clock.monotonic())
    book.add_checkout(visit)
  }

  shared_state.new(book, LeaseBook.visit_tables)
}

// Call this before each ADMITTED. Returns when the visit's time is up, if there's a limit.
pub fn mark_told(visit: Visit, now: MonotonicTime) -> MonotonicTime? {
  allow_for_freezes()
  shared_state.change(Leases, (book, _) => {
    book.mark_told(visit, now)
    book.by_visit.at(visit.number).time_up_at(book.timeouts)
  })
}

pub fn may_ask(visit: Visit, at: MonotonicTime) -> Bool {
  shared_state.read(Leases, book => book.may_ask(visit, at))
}

pub fn renew(visit: Visit) {
  allow_for_freezes()
  shared_state.change(Leases, (book, _) => book.renew(visit, Clock.monotonic()))
}

pub fn add_checkout(visit: Visit) {
  shared_state.change(Leases, (book, _) => book.add_checkout(visit))
}

pub fn mark_done(visit: Visit) {
  shared_state.change(Leases, (book, _) => book.mark_done(visit))
}

// Returns why a visit is over, if it is. `is_busy` is whether it's waiting for a reply.
pub fn ending(visit: Visit, is_busy: Bool, now: MonotonicTime) -> Ending? {
  allow_for_freezes()
  shared_state.read(Leases, book => book.ending(visit, is_busy, now))
}

// Returns the visits that have lapsed, by number. `visits` has to be all that are under way, and
// `busy` the numbers of those that are waiting for a reply.
pub fn collect_lapsed(visits: [Visit], busy: Set<Int>, now: MonotonicTime) -> Map<Int, Ending> {
  allow_for_freezes()
  shared_state.change(Leases, (book, _) => book.collect_lapsed(visits, busy, now))
}

// Call this before an idle or no-show time is set or read.
fn allow_for_freezes() {
  frozen = Freezes.total()
  if shared_state.read(Leases, book => book.frozen) == frozen { return }
  shared_state.change(Leases, (book, _) => book.allow_for_freezes(frozen))
}

fn Lease.time_up_at(self, timeouts: Timeouts) -> MonotonicTime? {
  end = (try @told_at) + (try timeouts.max_visit)
  if @has_checkout { end + timeouts.checkout } else { end }
}

fn Lease.is_out_of_time(self, timeouts: Timeouts, now: MonotonicTime) -> Bool {
  @time_up_at(timeouts) is some(end) and now >= end
}

// Whichever end was due first gives the reason, and the time limit wins a tie.
fn Lease.due_ending(self, timeouts: Timeouts, now: MonotonicTime) -> Ending? {
  if @lapse is not none { return @lapse }
  if @is_out_of_time(timeouts, min(now, @idle_at)) { return :time_up }
  if now >= @idle_at { :idle } else { none }
}

fn LeaseBook.mark_told(edit self, visit: Visit, now: MonotonicTime) {
  // The first ADMITTED starts the visit's time and the whole idle time. A later one changes
  // nothing.
  spec was = (old self).by_visit.get(visit.number)
  claim if was?.told_at is none and was?.lapse is none {
    @by_visit.get(visit.number) is some(lease)
      and lease.told_at == now
      and lease.idle_at == now + @timeouts.idle
      and lease.has_checkout == (was?.has_checkout else false)
      and lease.lapse is none
  } else {
    identical(self, old self)
  }

  known = @by_visit.get(visit.number)
  if known?.told_at is not none or known?.lapse is not none { return }
  @start_idle_time(visit, now)
  @by_visit.at_to_edit(visit.number).told_at = now
}

fn LeaseBook.may_ask(self, visit: Visit, now: MonotonicTime) -> Bool {
  spec known = @by_visit.get(visit.number)
  claim result
    == (known is some(held)
      and held.told_at is not none
      and held.lapse is none
      and not held.is_used_up_by(@timeouts, now))

  // Whatever has happened in a visit, it has no more than the limit and one checkout to ask in.
  claim if result and @timeouts.max_visit is some(length) and @timeouts.checkout > 0s {
    known?.told_at is some(start) and now < start + length + @timeouts.checkout
  }

  lease = @by_visit.get(visit.number) else return false
  lease.told_at is not none and lease.lapse is none and not lease.is_out_of_time(@timeouts, now)
}

fn LeaseBook.renew(edit self, visit: Visit, now: MonotonicTime) {
  // The whole idle time starts again, but that doesn't undo a lapse.
  spec was = (old self).by_visit.get(visit.number)
  claim @by_visit.get(visit.number) is some(lease)
    and lease.idle_at == now + @timeouts.idle
    and lease.told_at == was?.told_at
    and lease.has_checkout == (was?.has_checkout else false)
    and lease.lapse == was?.lapse

  @start_idle_time(visit, now)
}

fn LeaseBook.start_idle_time(edit self, visit: Visit, now: MonotonicTime) {
  idle_at = now + @timeouts.idle
  @by_visit.get_or_insert(visit.number, Lease { idle_at }).idle_at = idle_at
}

fn LeaseBook.allow_for_freezes(edit self, frozen: Duration) {
  delay = frozen - replace(edit @frozen, frozen)
  for number in @by_visit.keys() { @by_visit.at_to_edit(number).idle_at += delay }
}

fn LeaseBook.add_checkout(edit self, visit: Visit) {
  if edit @by_visit.get_to_edit(visit.number) is some(lease) { lease.has_checkout = true }
}

fn LeaseBook.mark_done(edit self, visit: Visit) {
  claim every time: MonotonicTime { not @may_ask(visit, time) }

  edit lease = @by_visit.get_to_edit(visit.number) else return
  if lease.lapse is none { lease.lapse = :done }
}

// The time limit holds from its very moment, while going idle waits for `collect_lapsed`.
fn LeaseBook.ending(self, visit: Visit, is_busy: Bool, now: MonotonicTime) -> Ending? {
  // Nobody is sent away early, or for want of time while they're waiting for the store.
  claim if result is some(reason) { @is_due(visit.number, reason, now) }
  claim if is_busy { result == @by_visit.get(visit.number)?.lapse }

  lease = try @by_visit.get(visit.number)
  if is_busy or not lease.is_out_of_time(@timeouts, now) { return lease.lapse }
  lease.due_ending(@timeouts, now)
}

spec fn LeaseBook.is_due(self, number: Int, reason: Ending, now: MonotonicTime) -> Bool {
  @by_visit.get(number) is some(lease) and match reason {
    _ if lease.lapse is not none => lease.lapse == reason
    :idle => now >= lease.idle_at and not lease.is_used_up_by(@timeouts, lease.idle_at)
    :time_up =>
      lease.is_used_up_by(@timeouts, now) and lease.is_used_up_by(@timeouts, lease.idle_at)
    :done => false
  }
}

fn LeaseBook.collect_lapsed(
  edit self,
  visits: [Visit],
  busy: Set<Int>,
  now: MonotonicTime,
) -> Map<Int, Ending> {
  // A visit lapses only if its end is due, and never while it's waiting for the store.
  claim every number, reason in result {
    (old self).is_due(number, reason, now) and not busy.has(number)
  }

  numbers = Set.of(visits.map(visit => visit.number))
  var lapsed = Map<Int, Ending>()
  quiet = numbers.difference(busy)
  for number in quiet {
    invariant every other, reason in lapsed {
      (old self).is_due(other, reason, now) and not busy.has(other)
    }

    invariant every other: Int {
      if _rest.has(other) { @by_visit.get(other) == (old self).by_visit.get(other) }
    }

    invariant every other: Int {
      if (old self).by_visit.get(other) is some(was) {
        @by_visit.get(other) is some(kept) and kept.follows(was)
      }
    }

    lease = @by_visit.get(number) else {
      @by_visit.put(number, Lease { idle_at: now + @timeouts.no_show })
      continue
    }

    lapse = lease.due_ending(@timeouts, now) else continue
    @by_visit.put(number, Lease { ..lease, lapse })
    lapsed[number] = lapse
  }

  @by_visit.retain((number, _) => numbers.has(number))
  lapsed
}

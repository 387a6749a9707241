// Decides which visits have gone idle. A visit holds a lease that its shopper renews by using the
// store. Leases aren't saved, so a request never waits for the disk.
import shared_state { SharedState, Table, Visitor }
import ./hall { Visit }

pub data Timeouts {
  no_show: Duration,  // for a shopper who was offline when they were admitted
  idle: Duration,
}

// A lapse is final, so that no request can start while the end of the visit is being saved.
// `is_told` is whether the shopper has been sent ADMITTED since the gate started.
type Lease = until(deadline: MonotonicTime, is_told: Bool) | lapsed

pub shared port Leases = SharedState<LeaseBook>

pub type LeaseBook { timeouts: Timeouts, by_visit: Table<Int, Lease> = Table() }

fn LeaseBook.visit_tables(edit self, edit visitor: Visitor) { @by_visit.visit(edit visitor) }

// `visits` were under way before a restart. Their idle time starts afresh.
pub fn new(timeouts: Timeouts, visits: [Visit]) -> SharedState<LeaseBook> {
  var book = LeaseBook { timeouts }
  for visit in visits { _ = book.renew(visit, Clock.monotonic()) }
  shared_state.new(book, LeaseBook.visit_tables)
}

// Call this before each ADMITTED. Returns false if it's too late to send one.
pub fn mark_told(visit: Visit) -> Bool {
  shared_state.change(Leases, (book, _) => book.mark_told(visit, Clock.monotonic()))
}

// Returns false if it's too late.
pub fn renew(visit: Visit) -> Bool {
  shared_state.change(Leases, (book, _) => book.renew(visit, Clock.monotonic()))
}

pub fn has_lapsed(visit: Visit) -> Bool {
  shared_state.read(Leases, book => book.by_visit.get(visit.number) is some(:lapsed))
}

// Returns the numbers of the visits that have lapsed. `visits` has to be all that are under way,
// and `busy` the numbers of those that are waiting for a reply.
pub fn collect_lapsed(visits: [Visit], busy: Set<Int>) -> Set<Int> {
  shared_state.change(Leases, (book, _) => book.collect_lapsed(visits, busy, Clock.monotonic()))
}

fn LeaseBook.is_told(self, number: Int) -> Bool { @by_visit.get(number) is some(:until(_, true)) }

fn LeaseBook.mark_told(edit self, visit: Visit, now: MonotonicTime) -> Bool {
  // The first ADMITTED starts the whole idle time, and a later one changes nothing.
  claim result == ((old self).by_visit.get(visit.number) is not some(:lapsed))
  claim if (old self).by_visit.get(visit.number) is none | some(:until(_, false)) {
    @by_visit.get(visit.number) is some(:until(deadline, true)) and deadline == now + @timeouts.idle
  } else {
    identical(self, old self)
  }

  @is_told(visit.number) or @start_idle_time(visit, now, is_told: true)
}

fn LeaseBook.renew(edit self, visit: Visit, now: MonotonicTime) -> Bool {
  // Unless the lease has lapsed, the whole idle time starts again.
  claim result == ((old self).by_visit.get(visit.number) is not some(:lapsed))
  claim if result {
    @by_visit.get(visit.number) is some(:until(deadline, _)) and deadline == now + @timeouts.idle
  }

  claim @is_told(visit.number) == (old self).is_told(visit.number)

  @start_idle_time(visit, now, @is_told(visit.number))
}

fn LeaseBook.start_idle_time(edit self, visit: Visit, now: MonotonicTime, is_told: Bool) -> Bool {
  if @by_visit.get(visit.number) is some(:lapsed) { return false }
  @by_visit.put(visit.number, :until(now + @timeouts.idle, is_told))
  true
}

spec fn has_run_out(lease: Lease?, now: MonotonicTime) -> Bool {
  match lease {
    none => false
    some(:until(deadline, _)) => now >= deadline
    some(:lapsed) => true
  }
}

fn LeaseBook.collect_lapsed(
  edit self,
  visits: [Visit],
  busy: Set<Int>,
  now: MonotonicTime,
) -> Set<Int> {
  // A visit lapses only if its time has run out, and never while it's waiting for the store.
  claim every number in result {
    has_run_out((old self).by_visit.get(number), now) and not busy.has(number)
  }

  numbers = Set.of(visits.map(visit => visit.number))
  var lapsed = Set<Int>()
  quiet = numbers.difference(busy)
  for number in quiet {
    invariant every other in lapsed {
      has_run_out((old self).by_visit.get(other), now) and not busy.has(other)
    }

    invariant every other: Int {
      if _rest.has(other) { @by_visit.get(other) == (old self).by_visit.get(other) }
    }

    match @by_visit.get(number) {
      none => @by_visit.put(number, :until(now + @timeouts.no_show, is_told: false))
      some(:until(deadline, _)) if now < deadline => {}
      some(_) => {
        @by_visit.put(number, :lapsed)
        lapsed.add(number)
      }
    }
  }

  @by_visit.retain((number, _) => numbers.has(number))
  lapsed
}

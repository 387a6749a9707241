// Each visit has a timer, which decides when it ends and why. Using the store starts its idle time
// again, up to any time limit. Timers aren't saved, so a request never waits for the disk. The
// doorkeeper saves each ending a moment later, and until then the hall still has the visit.
import shared_state { SharedState, Table, Visitor }
import ./freezes { Freezes }
import ./hall { Visit }

pub data Timeouts {
  no_show: Duration,  // for a shopper who was offline when they were admitted
  idle: Duration,
  max_visit: Duration?,
  checkout: Duration,  // added to `max_visit`, once in a visit
}

// Why a visit ends, if its shopper didn't leave.
pub type Ending = idle | time_up | done

data Timer {
  idle_at: MonotonicTime,
  told_at: MonotonicTime? = none,  // when ADMITTED was first sent, since the gate started
  has_checkout: Bool = false,

  // This is final, so that no request can start while it's being saved.
  ending: Ending? = none,
}

pub shared port Timers = SharedState<TimerBook>

pub type TimerBook {
  timeouts: Timeouts,
  by_visit: Table<Int, Timer> = Table(),
  frozen: Duration = 0s,  // the length of the freezes that have been allowed for
}
  // A visit's time is never started again or cut short, and an ending is never undone.
  claim every method except [visit_tables] {
    @timeouts == old @timeouts and every number: Int {
      if (old self).by_visit.get(number) is some(was) and @by_visit.get(number) is some(timer) {
        timer.follows(was)
      }
    }
  }

spec fn Timer.follows(self, was: Timer) -> Bool {
  (was.told_at is none or @told_at == was.told_at)
    and (@has_checkout or not was.has_checkout)
    and (was.ending is none or @ending == was.ending)
}

spec fn Timer.is_used_up_by(self, timeouts: Timeouts, time: MonotonicTime) -> Bool {
  @told_at is some(start)
    and timeouts.max_visit is some(length)
    and time >= start + length + (if @has_checkout { timeouts.checkout } else { 0s })
}

fn TimerBook.visit_tables(edit self, edit visitor: Visitor) { @by_visit.visit(edit visitor) }

// `visits` were under way before a restart. They start afresh, and since any of them may have been
// checking out, they all have that time added.
pub fn new(timeouts: Timeouts, visits: [Visit]) -> SharedState<TimerBook> {
  var book = TimerBook { timeouts }
  for visit in visits {
    book.mark_active(visit, Clock.monotonic())
    book.add_checkout(visit)
  }

  shared_state.new(book, TimerBook.visit_tables)
}

// Call this before each ADMITTED. Returns when the visit's time is up, if there's a limit.
pub fn mark_told(visit: Visit, now: MonotonicTime) -> MonotonicTime? {
  allow_for_freezes()
  shared_state.change(Timers, (book, _) => {
    book.mark_told(visit, now)
    book.by_visit.at(visit.number).time_up_at(book.timeouts)
  })
}

pub fn may_ask(visit: Visit, at: MonotonicTime) -> Bool {
  shared_state.read(Timers, book => book.may_ask(visit, at))
}

pub fn mark_active(visit: Visit) {
  allow_for_freezes()
  shared_state.change(Timers, (book, _) => book.mark_active(visit, Clock.monotonic()))
}

pub fn add_checkout(visit: Visit) {
  shared_state.change(Timers, (book, _) => book.add_checkout(visit))
}

pub fn mark_done(visit: Visit) {
  shared_state.change(Timers, (book, _) => book.mark_done(visit))
}

// Returns a visit's ending, if it has one. `is_busy` is whether it's waiting for a reply.
pub fn ending(visit: Visit, is_busy: Bool, now: MonotonicTime) -> Ending? {
  allow_for_freezes()
  shared_state.read(Timers, book => book.ending(visit, is_busy, now))
}

// Returns the endings that are due, by visit number. `visits` has to be all that the hall has, and
// `busy` the numbers of those that are waiting for a reply.
pub fn collect_endings(visits: [Visit], busy: Set<Int>, now: MonotonicTime) -> Map<Int, Ending> {
  allow_for_freezes()
  shared_state.change(Timers, (book, _) => book.collect_endings(visits, busy, now))
}

// Call this before an idle or no-show time is set or read.
fn allow_for_freezes() {
  frozen = Freezes.total()
  if shared_state.read(Timers, book => book.frozen) == frozen { return }
  shared_state.change(Timers, (book, _) => book.allow_for_freezes(frozen))
}

fn Timer.time_up_at(self, timeouts: Timeouts) -> MonotonicTime? {
  end = (try @told_at) + (try timeouts.max_visit)
  if @has_checkout { end + timeouts.checkout } else { end }
}

fn Timer.is_out_of_time(self, timeouts: Timeouts, now: MonotonicTime) -> Bool {
  @time_up_at(timeouts) is some(end) and now >= end
}

// Whichever end was due first gives the reason, and the time limit wins a tie.
fn Timer.due_ending(self, timeouts: Timeouts, now: MonotonicTime) -> Ending? {
  if @ending is not none { return @ending }
  if @is_out_of_time(timeouts, min(now, @idle_at)) { return :time_up }
  if now >= @idle_at { :idle } else { none }
}

fn TimerBook.mark_told(edit self, visit: Visit, now: MonotonicTime) {
  // The first ADMITTED starts the visit's time and the whole idle time. A later one changes
  // nothing.
  spec was = (old self).by_visit.get(visit.number)
  claim if was?.told_at is none and was?.ending is none {
    @by_visit.get(visit.number) is some(timer)
      and timer.told_at == now
      and timer.idle_at == now + @timeouts.idle
      and timer.has_checkout == (was?.has_checkout else false)
      and timer.ending is none
  } else {
    identical(self, old self)
  }

  known = @by_visit.get(visit.number)
  if known?.told_at is not none or known?.ending is not none { return }
  @start_idle_time(visit, now)
  @by_visit.at_to_edit(visit.number).told_at = now
}

fn TimerBook.may_ask(self, visit: Visit, now: MonotonicTime) -> Bool {
  spec known = @by_visit.get(visit.number)
  claim result
    == (known is some(held)
      and held.told_at is not none
      and held.ending is none
      and not held.is_used_up_by(@timeouts, now))

  // Whatever has happened in a visit, it has no more than the limit and one checkout to ask in.
  claim if result and @timeouts.max_visit is some(length) and @timeouts.checkout > 0s {
    known?.told_at is some(start) and now < start + length + @timeouts.checkout
  }

  timer = @by_visit.get(visit.number) else return false
  timer.told_at is not none and timer.ending is none and not timer.is_out_of_time(@timeouts, now)
}

fn TimerBook.mark_active(edit self, visit: Visit, now: MonotonicTime) {
  // The whole idle time starts again, but that doesn't undo an ending.
  spec was = (old self).by_visit.get(visit.number)
  claim @by_visit.get(visit.number) is some(timer)
    and timer.idle_at == now + @timeouts.idle
    and timer.told_at == was?.told_at
    and timer.has_checkout == (was?.has_checkout else false)
    and timer.ending == was?.ending

  @start_idle_time(visit, now)
}

fn TimerBook.start_idle_time(edit self, visit: Visit, now: MonotonicTime) {
  idle_at = now + @timeouts.idle
  @by_visit.get_or_insert(visit.number, Timer { idle_at }).idle_at = idle_at
}

fn TimerBook.allow_for_freezes(edit self, frozen: Duration) {
  delay = frozen - replace(edit @frozen, frozen)
  for number in @by_visit.keys() { @by_visit.at_to_edit(number).idle_at += delay }
}

fn TimerBook.add_checkout(edit self, visit: Visit) {
  if edit @by_visit.get_to_edit(visit.number) is some(timer) { timer.has_checkout = true }
}

fn TimerBook.mark_done(edit self, visit: Visit) {
  claim every time: MonotonicTime { not @may_ask(visit, time) }

  edit timer = @by_visit.get_to_edit(visit.number) else return
  if timer.ending is none { timer.ending = :done }
}

// The time limit holds from its very moment, while going idle waits for `collect_endings`.
fn TimerBook.ending(self, visit: Visit, is_busy: Bool, now: MonotonicTime) -> Ending? {
  // Nobody is sent away early, or for want of time while they're waiting for the store.
  claim if result is some(reason) { @is_due(visit.number, reason, now) }
  claim if is_busy { result == @by_visit.get(visit.number)?.ending }

  timer = try @by_visit.get(visit.number)
  if is_busy or not timer.is_out_of_time(@timeouts, now) { return timer.ending }
  timer.due_ending(@timeouts, now)
}

spec fn TimerBook.is_due(self, number: Int, reason: Ending, now: MonotonicTime) -> Bool {
  @by_visit.get(number) is some(timer) and match reason {
    _ if timer.ending is not none => timer.ending == reason
    :idle => now >= timer.idle_at and not timer.is_used_up_by(@timeouts, timer.idle_at)
    :time_up =>
      timer.is_used_up_by(@timeouts, now) and timer.is_used_up_by(@timeouts, timer.idle_at)
    :done => false
  }
}

fn TimerBook.collect_endings(
  edit self,
  visits: [Visit],
  busy: Set<Int>,
  now: MonotonicTime,
) -> Map<Int, Ending> {
  // A visit ends only if that is due, and never while it's waiting for the store.
  claim every number, reason in result {
    (old self).is_due(number, reason, now) and not busy.has(number)
  }

  numbers = Set.of(visits.map(visit => visit.number))
  var endings = Map<Int, Ending>()
  quiet = numbers.difference(busy)
  for number in quiet {
    invariant every other, reason in endings {
      (old self).is_due(other, reason, now) and not busy.has(other)
    }

    invariant every other: Int {
      if _rest.has(other) { @by_visit.get(other) == (old self).by_visit.get(other) }
    }

    invariant every other: Int {
      if (old self).by_visit.get(other) is some(was) {
        @by_visit.get(other) is some(kept) and kept.follows(was)
      }
    }

    timer = @by_visit.get(number) else {
      @by_visit.put(number, Timer { idle_at: now + @timeouts.no_show })
      continue
    }

    ending = timer.due_ending(@timeouts, now) else continue
    @by_visit.put(number, Timer { ..timer, ending })
    endings[number] = ending
  }

  @by_visit.retain((number, _) => numbers.has(number))
  endings
}

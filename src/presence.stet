// Tracks each account's connections, and the JOINs and LEAVEs that they have under way. None of
// this is saved.
import shared_state { SharedState, Table, Visitor }
import tasks
import ./protocol { Account }
import ./timers { Ending }

const news = tasks.Notify.new()

// Wakes an account's connection, which then looks for what has changed.
pub fn news_for(account: Account) -> tasks.Notify { news.derive_from_text(account) }

pub shared port Presence = SharedState<Roll>

pub type Roll {
  newest_sessions: Table<Account, Int> = Table(),
  sessions_opened: Int = 0,
  session_count: Size = 0,
  endings: Table<Int, Ending> = Table(),      // by session
  arrivals: Table<Account, Int> = Table(),    // how many of its JOINs are being saved
  departures: Table<Account, Int> = Table(),  // how many of its connections are trying to leave
  departure_count: Size = 0,
}

fn Roll.visit_tables(edit self, edit visitor: Visitor) {
  @newest_sessions.visit(edit visitor)
  @endings.visit(edit visitor)
  @arrivals.visit(edit visitor)
  @departures.visit(edit visitor)
}

pub fn new() -> SharedState<Roll> { shared_state.new(Roll {}, Roll.visit_tables) }

// ## Sessions

// One connection of an account. A new one replaces the old, so that an account can't fill the gate
// with connections, and a dead one can't lock its owner out.
pub unique type Session { pub readonly account: Account, number: Int }
  cleanup close_session(account, number)

pub fn open_session(account: Account) -> Session {
  number = shared_state.change(Presence, (roll, tx) => {
    roll.sessions_opened += 1
    roll.session_count += 1
    roll.newest_sessions.put(account, roll.sessions_opened)
    tx.wake_all(news_for(account))
    roll.sessions_opened
  })

  Session { account, number }
}

pub fn Session.is_replaced(self) -> Bool {
  shared_state.read(Presence, roll => roll.newest_sessions.get(@account) != @number)
}

// Keeps the ending for the account's connection, which may be busy until long after the timer is
// gone.
pub fn note_ending(account: Account, ending: Ending) {
  shared_state.change(Presence, (roll, _) => {
    if roll.newest_sessions.get(account) is some(number) { roll.endings.put(number, ending) }
  })
}

pub fn Session.ending(self) -> Ending? {
  shared_state.read(Presence, roll => roll.endings.get(@number))
}

// This includes sessions that have been replaced, but still hold a connection.
pub fn session_count() -> Size { shared_state.read(Presence, roll => roll.session_count) }

fn close_session(account: Account, number: Int) {
  shared_state.change(Presence, (roll, _) => {
    roll.session_count -= 1
    roll.endings.remove(number)
    if roll.newest_sessions.get(account) == number { roll.newest_sessions.remove(account) }
  })
}

// ## Arrivals and departures

// A JOIN that's being saved. Until this is dropped, the account may be about to have a place.
pub unique type Arrival { account: Account } cleanup end_arrival(account)

pub fn begin_arrival(account: Account) -> Arrival {
  shared_state.change(Presence, (roll, _) => { roll.arrivals.get_or_insert(account, 0) += 1 })
  Arrival { account }
}

// The account's connection is woken when this becomes false.
pub fn is_arriving(account: Account) -> Bool {
  shared_state.read(Presence, roll => roll.arrivals.has(account))
}

fn end_arrival(account: Account) {
  shared_state.change(Presence, (roll, tx) => {
    count_down(edit roll.arrivals, account)
    tx.wake_all(news_for(account))
  })
}

// A LEAVE that's waiting or being saved. Until this is dropped, the account may be about to lose
// its place, and can't start a request.
pub unique type Departure { account: Account } cleanup end_departure(account)

pub fn begin_departure(account: Account) -> Departure {
  shared_state.change(Presence, (roll, _) => {
    roll.departure_count += 1
    roll.departures.get_or_insert(account, 0) += 1
  })

  Departure { account }
}

// Whether the account has no arrival and no other departure under way. Its connection is woken
// when this becomes true.
pub fn Departure.is_alone(self) -> Bool {
  shared_state.read(Presence, roll => {
    not roll.arrivals.has(@account) and roll.departures.at(@account) == 1
  })
}

// The account's connection is woken when this becomes false.
pub fn is_departing(account: Account) -> Bool {
  shared_state.read(Presence, roll => roll.departures.has(account))
}

pub fn departure_count() -> Size { shared_state.read(Presence, roll => roll.departure_count) }

fn end_departure(account: Account) {
  shared_state.change(Presence, (roll, tx) => {
    roll.departure_count -= 1
    count_down(edit roll.departures, account)
    tx.wake_all(news_for(account))
  })
}

fn count_down(edit counts: Table<Account, Int>, account: Account) {
  counts.at_to_edit(account) -= 1
  if counts.at(account) == 0 { counts.remove(account) }
}

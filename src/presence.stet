// Tracks which accounts are connected. None of this is saved.
import shared_state { SharedState, Table, Visitor }
import tasks
import ./protocol { Account }

const news = tasks.Notify.new()

// Wakes an account's connection, which then looks for what has changed.
pub fn news_for(account: Account) -> tasks.Notify { news.derive_from_text(account) }

pub shared port Presence = SharedState<Roll>

pub type Roll {
  newest_sessions: Table<Account, Int> = Table(),
  sessions_opened: Int = 0,
  session_count: Size = 0,
}

fn Roll.visit_tables(edit self, edit visitor: Visitor) { @newest_sessions.visit(edit visitor) }

pub fn new() -> SharedState<Roll> { shared_state.new(Roll {}, Roll.visit_tables) }

// One connection of an account. A new one replaces the old, so that an account can't fill the gate
// with connections, and a dead one can't lock its owner out.
pub unique type Session { pub readonly account: Account, number: Int }
  cleanup close_session(account, number)

pub fn open_session(account: Account) -> Session {
  number = shared_state.change(Presence, (roll, tx) => {
    roll.sessions_opened += 1
    roll.session_count += 1
    roll.newest_sessions.put(account, roll.sessions_opened)
    tx.wake_all(news_for(account))
    roll.sessions_opened
  })

  Session { account, number }
}

pub fn Session.is_replaced(self) -> Bool {
  shared_state.read(Presence, roll => roll.newest_sessions.get(@account) != @number)
}

// This includes sessions that have been replaced, but still hold a connection.
pub fn session_count() -> Size { shared_state.read(Presence, roll => roll.session_count) }

fn close_session(account: Account, number: Int) {
  shared_state.change(Presence, (roll, _) => {
    roll.session_count -= 1
    if roll.newest_sessions.get(account) == number { roll.newest_sessions.remove(account) }
  })
}

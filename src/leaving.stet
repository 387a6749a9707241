// Carries out a LEAVE, and chooses a goodbye that's true whatever has failed.
import tasks
import ./answers { Goodbye }
import ./doorkeeper { unsaved_ending }
import ./hall { has_place, save_departure }
import ./lobby { Lobby }
import ./presence { Session }
import ./protocol { Account }
import ./relay

// Nobody is woken if a change that failed turns out to have been saved.
const recheck_interval = 5s

pub fn leave_without_joining(session: Session, lobby: Lobby) -> Goodbye {
  account = session.account
  if not has_place(account) and not presence.is_arriving(account) { return :left }
  if lobby.is_full() { return refuse_departure(account) }
  leave(session, lobby)
}

// `unavailable` says that the place is kept, which an older connection's LEAVE could make untrue.
fn refuse_departure(account: Account) -> Goodbye {
  if presence.is_departing(account) { :unknown } else { :unavailable }
}

// An older connection may have left a request with a worker. That has to end first, or the next
// shopper would be let in while the store is still working for this one. So does a JOIN or a LEAVE
// that it's saving, since only then is it known whether there's a place to give up.
pub fn leave(session: Session, lobby: Lobby) -> Goodbye {
  account = session.account
  if not lobby.allows_departure(account) { return refuse_departure(account) }
  departure = presence.begin_departure(account)
  relay.withdraw(account)
  is_ready = presence.news_for(account).wait_until(forever, () => {
    session.is_replaced() or (departure.is_alone() and not relay.has_call(account))
  })

  if session.is_replaced() { return :replaced }
  if not is_ready { return :unavailable }
  if not has_place(account) { return :left }

  save_departure(account) catch e {
    Log.line("can't save a departure: {e}")
    if unsaved_ending(account, Clock.monotonic()) is some(:time_up | :done) {
      return wait_for_saved_ending(session)
    }

    return if e.had_no_effect() { :unavailable } else { :unknown }
  }

  :left
}

// The visit has ended, so there's no place to keep, and the doorkeeper keeps trying to save that.
fn wait_for_saved_ending(session: Session) -> Goodbye {
  account = session.account
  while has_place(account) {
    if session.is_replaced() { return :replaced }
    if tasks.is_canceled() { return :unknown }
    _ = presence.news_for(account)
      .wait_until(recheck_interval, () => session.is_replaced() or not has_place(account))
  }

  :left
}

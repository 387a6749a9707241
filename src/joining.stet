// Carries out a JOIN.
import ./answers { Goodbye }
import ./hall { has_place, lot_count, save }
import ./lobby { Lobby }
import ./memory
import ./presence { Session }
import ./protocol { Account }

// Puts the account in line unless it has a place already, or returns why it can't.
pub fn take_place(session: Session, lobby: Lobby) -> Goodbye? {
  account = session.account
  needs_disk = presence.is_departing(account) or not has_place(account)
  if needs_disk and lobby.is_full() { return :unavailable }

  // An older connection's LEAVE is either called off or saved, and only then is the place known.
  news = presence.news_for(account)
  _ = news.wait_until(forever, () => session.is_replaced() or not presence.is_departing(account))
  if session.is_replaced() { return :replaced }
  if presence.is_departing(account) { return :unavailable }

  // A reconnect has nothing to save, so it doesn't wait for the disk.
  if not has_place(account) {
    if not memory.has_enough_for_newcomer(lobby.unused_connections()) { return :unavailable }
    join(account) catch e {
      Log.line("can't save an arrival: {e}")
      return :unavailable
    }
  }

  none
}

fn join(account: Account) {
  // The lot that it offers is drawn just now, evenly from all of them.
  claim before hall.Hall.join(_, joining, lot, _) {
    joining == account and Random.below(lot_count) returned lot
  }

  claim Random.below(lot_count).calls.size <= 1

  _arrival = presence.begin_arrival(account)
  fresh_lot = Random.below(lot_count)
  save((hall, tx) => hall.join(account, fresh_lot, tx.now))
}

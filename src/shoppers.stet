// Handles one shopper's connection. Whatever a shopper is told about the line is already on disk.
import keys
import tasks
import server/listener
import server/saved_state
import ./answers { Failure, Goodbye, goodbye_for }
import ./hall { database, lot_count, save, save_departure, Visit }
import ./inbox { Inbox, Input, line_timeout }
import ./lobby { Lobby }
import ./memory
import ./passes
import ./presence { Session }
import ./protocol { Account, Body, ReplyKind }
import ./relay
import ./timers { Ending }

// How often someone who is waiting is told where they stand.
const update_interval = 5s

const replaced_write_timeout = 2s

pub fn options(max_connections: Int?) -> listener.Options {
  listener.Options {
    max_connections,
    files_per_connection: 0,
    request_read_timeout: line_timeout,
    shutdown_timeout: 8s,

    // A join is light work. Holding new callers back made a rush five times slower to take in.
    queues_new_callers: false,
  }
}

pub fn handle_connection(edit connection: listener.Connection, pass_key: keys.Key, lobby: Lobby) {
  connection.mark_idle()
  line = connection.read_line(protocol.max_greeting_size)
  greeting = protocol.parse_greeting(line) else return connection.send(Goodbye.bad_line.line)
  verified = passes.verify(pass_key, greeting) catch e {
    Log.line("can't check a pass: {e}")
    return connection.send(Goodbye.unavailable.line)
  }

  session = presence.open_session(verified else return connection.send(Goodbye.bad_pass.line))
  goodbye = match (unsaved_ending(session.account, Clock.monotonic()), greeting.purpose) {
    (some(ending), _) => goodbye_for(ending)
    (none, :join) => join_and_serve(edit connection, session, lobby)
    (none, :leave) => leave_without_joining(session, lobby)
  }

  tell(edit connection, session, goodbye.line)
}

// Sends a line, but gives up soon after the session is replaced. Otherwise one account could hold
// every connection, by reading from none of them.
fn tell(edit connection: listener.Connection, session: Session, line: Str) {
  _room = memory.occupy(:replies, line.size)
  tasks.cancel_when(
    () => {
      connection.send(line)
      connection.flush()
    },
    () => {
      _ = presence.news_for(session.account).wait_until(forever, () => session.is_replaced())
      _ = tasks.sleep(replaced_write_timeout)
    },
  )
}

fn join_and_serve(edit connection: listener.Connection, session: Session, lobby: Lobby) -> Goodbye {
  claim never uses listener.Connection.send except [tell]

  account = session.account
  needs_disk = presence.is_departing(account) or not has_place(account)
  if needs_disk and lobby.is_full() { return :unavailable }

  // An older connection's LEAVE is either called off or saved, and only then is the place known.
  news = presence.news_for(account)
  _ = news.wait_until(forever, () => session.is_replaced() or not presence.is_departing(account))
  if session.is_replaced() { return :replaced }
  if presence.is_departing(account) { return :unavailable }

  // A reconnect has nothing to save, so it doesn't wait for the disk.
  if not has_place(account) {
    if not memory.has_enough_for_newcomer(lobby.unused_connections()) { return :unavailable }
    join(account) catch e {
      Log.line("can't save an arrival: {e}")
      return :unavailable
    }
  }

  serve(edit connection, session, lobby)
}

fn has_place(account: Account) -> Bool { database.state().standing(account) is not none }

// Returns the ending of the account's visit, if the saved hall still has it inside.
fn unsaved_ending(account: Account, now: MonotonicTime) -> Ending? {
  timers.ending(try database.state().inside.get(account), relay.has_call(account), now)
}

fn join(account: Account) {
  // The lot that it offers is drawn just now, evenly from all of them.
  claim before hall.Hall.join(_, joining, lot, _) {
    joining == account and Random.below(lot_count) returned lot
  }

  claim Random.below(lot_count).calls.size <= 1

  _arrival = presence.begin_arrival(account)
  fresh_lot = Random.below(lot_count)
  save((hall, tx) => hall.join(account, fresh_lot, tx.now))
}

fn serve(edit connection: listener.Connection, session: Session, lobby: Lobby) -> Goodbye {
  // A shopper is told their own standing, as it was last looked up.
  claim before answers.status(told, _, _) {
    last hall.Hall.standing(_, session.account) returned some(found) and found == told
  }

  var input = Inbox()
  var knows_of_admission = false, told_end: MonotonicTime? = none
  loop {
    if session.is_replaced() { return :replaced }
    standing = database.state().standing(session.account)
      else return goodbye_for(session.ending() else return :ended)

    if not knows_of_admission or has_more_time(session.account, told_end) {
      now = Clock.monotonic()
      match unsaved_ending(session.account, now) {
        none => {
          if standing is :inside(visit) { told_end = timers.mark_told(visit, now) }
          time_left = told_end.map(end => end - now)
          tell(edit connection, session, answers.status(standing, Clock.now(), time_left))
        }
        some(:idle) => return :ended
        some(:time_up | :done) => {}  // The answer is the goodbye, once the ending is saved.
      }
    }

    knows_of_admission = standing is :inside(_)
    if not knows_of_admission and lobby.is_crowded() { return :crowded }

    command = match next_line(edit connection, edit input, session, knows_of_admission, told_end) {
      none => continue
      some(:line(line)) => protocol.parse_command(line) else return :bad_line
      some(:dropped_request) => {
        failure: Failure = if knows_of_admission { :unsent } else { :not_admitted }
        tell(edit connection, session, failure.line)
        continue
      }
    }

    match command {
      :status => knows_of_admission = false
      :ask(body) => {
        answer = ask(session.account, body, edit connection, edit input)
        tell(edit connection, session, answer)
      }
      :leave => return leave(session, lobby)
    }
  }
}

// Returns none if there's news for the shopper first, or it's time for an update.
fn next_line(
  edit connection: listener.Connection,
  edit input: Inbox,
  session: Session,
  was_inside: Bool,
  told_end: MonotonicTime?,
) -> Input? {
  // A shutdown waits for the goodbye that follows a DONE.
  if unsaved_ending(session.account, Clock.monotonic()) is not some(:done) {
    connection.mark_idle()
  }

  input.next_line(
    edit connection,
    if was_inside { :requests } else { :unadmitted_lines },
    presence.news_for(session.account),
    update_interval,
    () => has_news(session, was_inside, told_end),
  )
}

fn has_news(session: Session, was_inside: Bool, told_end: MonotonicTime?) -> Bool {
  session.is_replaced()
    or database.state().inside.has(session.account) != was_inside
    or has_more_time(session.account, told_end)
}

// Whether a checkout has moved the visit's end past the one that was told, with some time left.
fn has_more_time(account: Account, told_end: MonotonicTime?) -> Bool {
  told_end is some(end)
    and database.state().inside.get(account) is some(visit)
    and timers.may_ask(visit, at: max(end, Clock.monotonic()))
}

// Returns the line to send back.
fn ask(
  account: Account,
  body: Body,
  edit connection: listener.Connection,
  edit input: Inbox,
) -> Text {
  // It may be a purchase, so it's never tried again.
  claim relay.ask.calls.size <= 1

  // The timer of this account's visit has just allowed it.
  claim before relay.ask(_, _, _) {
    last saved_state.Database<hall.Hall>.state returned saved
      and saved.inside.row(account) is some(own)
      and any Clock.monotonic() returned now { timers.may_ask(own, now) returned true }
  }

  // The store's say is always heeded, for the visit that asked, and never made up.
  claim after relay.ask(_, _, _) returned :replied(_, :done) { timers.mark_done called }
  claim after relay.ask(_, _, _) returned :replied(_, :checkout) { timers.add_checkout called }
  claim before timers.mark_done(asking) {
    timers.may_ask(asking, _) returned true and last relay.ask returned :replied(_, :done)
  }

  claim before timers.add_checkout(asking) {
    timers.may_ask(asking, _) returned true and last relay.ask returned :replied(_, :checkout)
  }

  visit = database.state().inside.get(account) else return Failure.not_admitted.line
  if not timers.may_ask(visit, Clock.monotonic()) {
    return if relay.has_call(account) { Failure.busy.line } else { Failure.not_admitted.line }
  }

  timers.mark_active(visit)
  outcome = relay.ask(account, body, call => input.wait_for_leave(edit connection, call))

  // Nothing below may wait, or the visit could end before a CHECKOUT, or ask again after a DONE.
  timers.mark_active(visit)  // The wait for the store wasn't idle time.

  match outcome {
    :replied(reply, kind) => {
      apply_reply(account, visit, kind)
      "REPLY {reply}\n"
    }
    :busy => Failure.busy.line
    :unsent | :withdrawn => Failure.unsent.line
    :unknown => Failure.unknown.line
  }
}

fn apply_reply(account: Account, visit: Visit, kind: ReplyKind) {
  match kind {
    :plain => {}
    :checkout => {
      timers.add_checkout(visit)
      presence.news_for(account).wake_all()
    }
    :done => timers.mark_done(visit)
  }
}

fn leave_without_joining(session: Session, lobby: Lobby) -> Goodbye {
  account = session.account
  if not has_place(account) and not presence.is_arriving(account) { return :left }
  if lobby.is_full() { return refuse_departure(account) }
  leave(session, lobby)
}

// `unavailable` says that the place is kept, which an older connection's LEAVE could make untrue.
fn refuse_departure(account: Account) -> Goodbye {
  if presence.is_departing(account) { :unknown } else { :unavailable }
}

// An older connection may have left a request with a worker. That has to end first, or the next
// shopper would be let in while the store is still working for this one. So does a JOIN or a LEAVE
// that it's saving, since only then is it known whether there's a place to give up.
fn leave(session: Session, lobby: Lobby) -> Goodbye {
  account = session.account
  if not lobby.allows_departure(account) { return refuse_departure(account) }
  departure = presence.begin_departure(account)
  relay.withdraw(account)
  is_ready = presence.news_for(account).wait_until(forever, () => {
    session.is_replaced() or (departure.is_alone() and not relay.has_call(account))
  })

  if session.is_replaced() { return :replaced }
  if not is_ready { return :unavailable }
  if not has_place(account) { return :left }

  save_departure(account) catch e {
    Log.line("can't save a departure: {e}")
    if unsaved_ending(account, Clock.monotonic()) is some(:time_up | :done) {
      return wait_for_saved_end(session)
    }

    return if e.had_no_effect() { :unavailable } else { :unknown }
  }

  :left
}

// The visit has ended, so there's no place to keep, and the doorkeeper keeps trying to save that.
fn wait_for_saved_end(session: Session) -> Goodbye {
  account = session.account
  while has_place(account) {
    if session.is_replaced() { return :replaced }
    if tasks.is_canceled() { return :unknown }

    // Nobody is woken if a change that failed turns out to have been saved.
    _ = presence.news_for(account)
      .wait_until(update_interval, () => session.is_replaced() or not has_place(account))
  }

  :left
}

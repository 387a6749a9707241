// Handles one shopper's connection. Whatever a shopper is told about the line is already on disk.
import keys
import tasks
import server/listener
import ./answers { Failure, Goodbye, goodbye_for }
import ./asking
import ./doorkeeper { unsaved_ending }
import ./hall { database }
import ./inbox { Inbox, Input, line_timeout }
import ./joining
import ./leaving
import ./lobby { Lobby }
import ./passes
import ./presence { Session }
import ./protocol { Account }
import ./timers

// How often someone who is waiting is told where they stand.
const update_interval = 5s

const replaced_write_timeout = 2s

pub fn options(max_connections: Int?) -> listener.Options {
  listener.Options {
    max_connections,
    files_per_connection: 0,
    request_read_timeout: line_timeout,
    shutdown_timeout: 8s,

    // A join is light work. Holding new callers back made a rush five times slower to take in.
    queues_new_callers: false,
  }
}

pub fn handle_connection(edit connection: listener.Connection, pass_key: keys.Key, lobby: Lobby) {
  connection.mark_idle()
  line = connection.read_line(protocol.max_greeting_size)
  greeting = protocol.parse_greeting(line) else return connection.send(Goodbye.bad_line.line)
  verified = passes.verify(pass_key, greeting) catch e {
    Log.line("can't check a pass: {e}")
    return connection.send(Goodbye.unavailable.line)
  }

  session = presence.open_session(verified else return connection.send(Goodbye.bad_pass.line))
  goodbye = match (unsaved_ending(session.account, Clock.monotonic()), greeting.purpose) {
    (some(ending), _) => goodbye_for(ending)
    (none, :join) => join_and_serve(edit connection, session, lobby)
    (none, :leave) => leaving.leave_without_joining(session, lobby)
  }

  tell(edit connection, session, goodbye.line)
}

// Sends a line, but gives up soon after the session is replaced. Otherwise one account could hold
// every connection, by reading from none of them.
fn tell(edit connection: listener.Connection, session: Session, line: Str) {
  tasks.cancel_when(
    () => {
      connection.send(line)
      connection.flush()
    },
    () => {
      _ = presence.news_for(session.account).wait_until(forever, () => session.is_replaced())
      _ = tasks.sleep(replaced_write_timeout)
    },
  )
}

fn join_and_serve(edit connection: listener.Connection, session: Session, lobby: Lobby) -> Goodbye {
  claim never uses listener.Connection.send except [tell]

  if joining.take_place(session, lobby) is some(refusal) { return refusal }
  serve(edit connection, session, lobby)
}

fn serve(edit connection: listener.Connection, session: Session, lobby: Lobby) -> Goodbye {
  // A shopper is told their own standing, as it was last looked up.
  claim before answers.status(told, _, _) {
    last hall.Hall.standing(_, session.account) returned some(found) and found == told
  }

  var inbox = Inbox(), is_owed_status = true
  var told_deadline: MonotonicTime? = none  // when the visit's time is up, as they were last told
  loop {
    if session.is_replaced() { return :replaced }
    standing = database.state().standing(session.account)
      else return goodbye_for(session.ending() else return :ended)

    if is_owed_status or has_more_time(session.account, told_deadline) {
      now = Clock.monotonic()
      match unsaved_ending(session.account, now) {
        none => {
          if standing is :inside(visit) { told_deadline = timers.mark_told(visit, now) }
          time_left = told_deadline.map(deadline => deadline - now)
          tell(edit connection, session, answers.status(standing, Clock.now(), time_left))
        }
        some(:idle) => return :ended
        some(:time_up | :done) => {}  // The answer is the goodbye, once the ending is saved.
      }
    }

    is_inside = standing is :inside(_)
    if not is_inside and lobby.is_crowded() { return :crowded }

    // Those who wait are kept up to date, while those inside have to ask.
    is_owed_status = not is_inside

    match next_input(edit connection, edit inbox, session, is_inside, told_deadline) else continue {
      :command(:status) => is_owed_status = true
      :command(:ask(body)) => {
        answer = asking.ask(session.account, body, edit connection, edit inbox)
        tell(edit connection, session, answer.line)
      }
      :command(:leave) => return leaving.leave(session, lobby)
      :dropped_request => {
        failure: Failure = if is_inside { :unsent } else { :not_admitted }
        tell(edit connection, session, failure.line)
      }
      :bad_line => return :bad_line
    }
  }
}

// Returns none if there's news for the shopper first, or it's time for an update.
fn next_input(
  edit connection: listener.Connection,
  edit inbox: Inbox,
  session: Session,
  was_inside: Bool,
  told_deadline: MonotonicTime?,
) -> Input? {
  // A shutdown waits for the goodbye that follows a DONE.
  if unsaved_ending(session.account, Clock.monotonic()) is not some(:done) {
    connection.mark_idle()
  }

  inbox.next_input(
    edit connection,
    if was_inside { :requests } else { :unadmitted_lines },
    presence.news_for(session.account),
    update_interval,
    () => has_news(session, was_inside, told_deadline),
  )
}

fn has_news(session: Session, was_inside: Bool, told_deadline: MonotonicTime?) -> Bool {
  session.is_replaced()
    or database.state().inside.has(session.account) != was_inside
    or has_more_time(session.account, told_deadline)
}

// Whether a checkout has put off the deadline that was told, with some time left.
fn has_more_time(account: Account, told_deadline: MonotonicTime?) -> Bool {
  told_deadline is some(deadline)
    and database.state().inside.get(account) is some(visit)
    and timers.may_ask(visit, at: max(deadline, Clock.monotonic()))
}

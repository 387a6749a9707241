// Handles one shopper's connection. Whatever a shopper is told about the line is already on disk.
import keys
import net
import server/listener
import server/rules
import ./hall { database }
import ./passes
import ./presence { Session }
import ./protocol { Account }

// How often someone who is waiting is told where they stand.
const update_interval = 5s

pub const options: listener.Options = listener.Options {
  files_per_connection: 0,
  request_read_timeout: 30s,
  shutdown_timeout: 8s,
}

// Why the gate ends a connection. The shopper is sent the case's name.
type Goodbye = bad_line | bad_pass | unavailable | replaced | left | ended

pub fn handle_connection(edit connection: listener.Connection, pass_key: keys.Key) {
  goodbye = greet_and_serve(edit connection, pass_key)
  connection.send("BYE {goodbye.name}\n")
}

fn greet_and_serve(edit connection: listener.Connection, pass_key: keys.Key) -> Goodbye {
  connection.mark_idle()
  line = connection.read_line(protocol.max_greeting_size)
  greeting = protocol.parse_join(line) else return :bad_line
  verified = passes.verify(pass_key, greeting) catch e {
    Log.line("can't check a pass: {e}")
    return :unavailable
  }

  session = presence.open_session(verified else return :bad_pass)
  join(session.account) catch e {
    Log.line("can't save an arrival: {e}")
    return :unavailable
  }

  serve(edit connection, session)
}

fn join(account: Account) {
  // A reconnect has nothing to save, so it doesn't wait for the disk.
  if database.state().position(account) is not none { return }
  database.change(rules.no_caller(), (hall, _) => hall.join(account))
}

fn serve(edit connection: listener.Connection, session: Session) -> Goodbye {
  loop {
    if session.is_replaced() { return :replaced }
    position = database.state().position(session.account) else return :ended
    connection.send("WAITING {position}\n")

    connection.mark_idle()
    news = presence.news_for(session.account)
    woken_by = connection.wait_for_input_or(news, update_interval, () => session.is_replaced())
    if woken_by is not :input { continue }

    line = connection.read_line_or(protocol.max_command_size, news, () => session.is_replaced())
      else continue
    match protocol.parse_command(line) else return :bad_line {
      :status => {}
      :leave => return leave(session.account)
    }
  }
}

fn leave(account: Account) -> Goodbye {
  database.change(rules.no_caller(), (hall, _) => hall.leave(account)) catch e {
    Log.line("can't save a departure: {e}")
    return :unavailable
  }

  :left
}

pub fn send_goodbye(socket: net.Conn, reason: listener.EndReason) {
  match reason {
    :full | :draining => _ = Net.write(socket, "BYE unavailable\n")
    :idle => _ = Net.write(socket, "BYE too_slow\n")
    :too_long => _ = Net.write(socket, "BYE too_long\n")
    :stopped(_) | :closed | :aborted => {}
  }
}

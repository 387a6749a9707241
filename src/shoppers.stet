// Handles one shopper's connection. Whatever a shopper is told about the line is already on disk.
import keys
import net
import server/listener
import server/rules
import ./hall { database }
import ./passes
import ./protocol

pub const options: listener.Options = listener.Options {
  files_per_connection: 0,
  request_read_timeout: 30s,
  shutdown_timeout: 8s,
}

pub fn handle_connection(edit connection: listener.Connection, pass_key: keys.Key) {
  connection.mark_idle()
  greeting = connection.read_line(protocol.max_greeting_size)
  join = protocol.parse_join(greeting) else return connection.send("BYE bad_line\n")
  verified = passes.verify(pass_key, join) catch e {
    Log.line("can't check a pass: {e}")
    return connection.send("BYE unavailable\n")
  }

  account = verified else return connection.send("BYE bad_pass\n")
  database.change(rules.no_caller(), (hall, _) => hall.join(account)) catch e {
    Log.line("can't save an arrival: {e}")
    return connection.send("BYE unavailable\n")
  }

  position = database.state().position(account) else panic("nobody leaves the line")
  connection.send("WAITING {position}\n")
}

pub fn send_goodbye(socket: net.Conn, reason: listener.EndReason) {
  match reason {
    :full | :draining => _ = Net.write(socket, "BYE unavailable\n")
    :idle => _ = Net.write(socket, "BYE too_slow\n")
    :too_long => _ = Net.write(socket, "BYE too_long\n")
    :stopped(_) | :closed | :aborted => {}
  }
}

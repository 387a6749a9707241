// The gate of a festival sale. README.md describes its protocol.
import cli
import keys
import net
import system
import tasks
import server/listener
import server/rules
import server/saved_state
import ./doorkeeper
import ./hall { AlreadyOpen, database, Limit }
import ./passes
import ./presence { Presence }
import ./shoppers

// A waiting room that lets shoppers into a store as fast as the store can take them.
data Options is cli.Cli {
  listen: net.Address,    // where shoppers connect
  opens: Moment,          // when the sale opens, such as 2027-10-29T08:00:00Z
  data: cli.File?,        // the folder that holds this sale's line (data by default)
  min_limit: Limit = 10,  // how many shoppers are let in at once
}

// A folder holds one sale. If it were reused for the next, that sale would open at once.
fn save_opening(opens: Moment) {
  if database.state().opens == opens { return }
  database.change(rules.no_caller(), (hall, _) => hall.set_opening(opens)) catch AlreadyOpen(_) {
    fail cli.invalid("gate", "--data holds a sale that opened at another time")
  }
}

fn serve_shoppers(options: Options, pass_key: keys.Key) {
  address = options.listen
  has_listened = listener.serve(
    address.host,
    address.port,
    shoppers.options,
    port => Console.line("listening for shoppers on {address.line_with_port(port)}"),
    connection => shoppers.handle_connection(edit connection, pass_key),
    shoppers.send_goodbye,
    background: () => doorkeeper.run(options.min_limit),
  )
  if not has_listened { tasks.quit(1) }
}

// The exit code is 2 for a bad setting, 3 if the data is in use, 4 if it's damaged, and 1 for any
// other failure.
fn main() {
  system.private_file_modes()
  options = cli.read<Options>("gate")
  pass_key = passes.load_key()
  data: Path = options.data?.path() else "data"
  with saved_state.Store = database.open_in(data, saved_state.Options {}),
      Presence = presence.new() {
    save_opening(options.opens)
    database.upkeep().run(() => serve_shoppers(options, pass_key))
  }
}

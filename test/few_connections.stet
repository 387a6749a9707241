// A crowd that's too large for the process's connections all get into the draw. Only the built gate
// shows this, since a simulated one has no limit on its files.
import tasks
import ./gate { Client }

// Returns the connection, unless the gate asked the shopper to call back.
fn join_draw(account: Str) -> Client? {
  var shopper = gate.join(account)
  if not shopper.read_line().starts_with("EARLY ") { panic("a shopper was kept out of the draw") }
  shopper.send("STATUS")
  if shopper.read_line() == "BYE crowded" { none } else { shopper }
}

fn main() {
  process = gate.start("--opens {Clock.now() + 1h}", max_files: 1024)
  _connected = tasks.map_index(1024, max_tasks: 8, i => join_draw("shopper{i}"))
  gate.stop(process)
}

// A crowd that's too large for the process's connections all get into the draw. Only the built gate
// shows this, since a simulated one has no limit on its files or memory.
import tasks
import ./gate { Client }

// Returns the connection, unless the gate asked the shopper to call back.
fn join_draw(account: Str) -> Client? {
  var shopper = gate.join(account)
  if not shopper.read_line().starts_with("EARLY ") { panic("a shopper was kept out of the draw") }
  shopper.send("STATUS")
  if shopper.read_line() == "BYE crowded" { none } else { shopper }
}

// The gate can't hold `crowd_size` connections.
fn take_in(crowd_size: Size, flags: Str = "", max_files: Int? = none, memory: Setting = "2G") {
  process = gate.start("--opens {Clock.now() + 1h} {flags}", max_files, memory)
  shoppers = tasks.map_index(crowd_size, max_tasks: 8, i => join_draw("shopper{i}"))
  connected = shoppers.count(shopper => shopper is not none)
  if connected < crowd_size / 5 { panic("shoppers were sent away while connections were free") }
  gate.stop(process)
}

fn main() {
  // The workers take half of the connections at the first two, and 1,000 at the last.
  for max_files in [1024, 2048, 4096] {
    take_in(max_files, max_files: max_files)
    take_in(max_files, "--max-connections {max_files * 2 / 3}", max_files)
  }

  take_in(2000, memory: "64M")
}

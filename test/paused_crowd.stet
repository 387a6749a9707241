// Has a crowd join a paused line, through the built gate, which is then killed. They all keep their
// places, and RESUME lets in just those at the front.
import exec
import tasks
import ./gate

const crowd_size = 5000
const limit = 2000

// Returns the shopper's position in the paused line.
fn join_paused_line(shopper: Int) -> Int {
  var client = gate.join("shopper{shopper}")
  ["WAITING", position, _, "paused"] =
    client.read_line().words().list() else panic("a shopper wasn't told of the pause")
  position.to_int() else panic("not a position")
}

fn main() {
  flags = "--opens {Clock.now()} --min-limit {limit} --max-limit {limit}"
  killed = gate.start(flags)
  _first_worker = gate.add_worker()
  gate.pause()
  positions = tasks.map_index(crowd_size, shopper => join_paused_line(shopper))
  if positions.sorted() != List.filled_by(crowd_size, i => i + 1) { panic("the line has a gap") }
  _ = exec.stop(killed, :kill, 10s)

  process = gate.start(flags)
  _worker = gate.add_worker()
  _ = tasks.sleep(1s)
  if tasks.map_index(crowd_size, shopper => join_paused_line(shopper)) != positions {
    panic("a position changed during the pause")
  }

  gate.resume()
  last_in = positions.find(limit) else panic("the line has a gap")
  _client = gate.enter("shopper{last_in}")
  _ = tasks.map_index(crowd_size, shopper => expect_place(shopper, positions[shopper] - limit))
  gate.stop(process)
}

// Whoever has a position below 1 is inside.
fn expect_place(shopper: Int, position: Int) {
  var client = gate.join("shopper{shopper}")
  is_right = match client.read_line().words().list() {
    ["ADMITTED"] => position < 1
    ["WAITING", told, _] => told.to_int() == position
    else => false
  }

  if not is_right { panic("a shopper has the wrong place after the pause") }
}

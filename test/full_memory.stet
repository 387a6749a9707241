// When the line outgrows the gate's memory, the sale goes on for those who already have a place.
import tasks
import ./gate { Client }

// Far more accounts than fit.
const crowd_size = 100_000
const doors = 50

fn account_at(door: Int, turn: Int) -> Text { "{door}-{turn}-".pad_end(128, 'x') }

fn fill_line(door: Int) {
  for i in 0..crowd_size / doors {
    var shopper = gate.join(account_at(door, i))
    line = shopper.read_line()
    if line == "BYE unavailable" { return }
    if not line.starts_with("WAITING ") { panic("a newcomer was sent the wrong line") }
  }

  panic("the line never filled")
}

fn buy_in_turn() {
  process = gate.start("--opens {Clock.now()} --min-limit 1 --max-limit 1", memory: "16M")
  var worker = gate.add_worker()
  _ = gate.enter("ann")
  var bo = gate.join("bo")
  bo.expect_line("WAITING 1 120")

  _ = tasks.map_index(doors, door => fill_line(door))

  gate.pause()
  gate.resume()

  for i, account in ["ann", "bo"] {
    var shopper = gate.enter(account)
    shopper.send("ASK buy lamp")
    worker.expect_line("REQUEST {i + 1} {account} buy lamp")
    receipt = if i == 0 { "sold" } else { "sold".pad_end(1_000_000, '.') }
    worker.send("REPLY {i + 1} {receipt}")
    shopper.expect_line("REPLY {receipt}")
    shopper.send("LEAVE")
    shopper.expect_line("BYE left")
  }

  gate.stop(process)
}

// Those in a full line all connect at once, and a long reply still finds memory.
fn fetch_in_a_crowd() {
  flags = "--opens {Clock.now()} --min-limit 1 --max-limit 1 --data crowd"
  gate.with_workers(gate.start(flags, memory: "64M"), 1, gate.sized_reply, () => {
    var ann = gate.enter("ann")
    _ = tasks.map_index(doors, door => fill_line(door))
    _crowd = tasks.map_index(1500, max_tasks: doors, i => {
      var shopper = gate.join(account_at(i % doors, i / doors))
      _ = shopper.read_line()
      shopper
    })

    ann.send("ASK 1000000")
    if not gate.is_reply(ann.read_line(), 1_000_000) { panic("a reply was lost") }
  })
}

fn main() {
  buy_in_turn()
  fetch_in_a_crowd()
}

// A long line empties through a crowded gate, while the shopper who is inside keeps reconnecting.
import tasks
import ./gate { Client }

const crowd_size = 5000
const doors = 20

fn account_of(shopper: Int) -> Text { "{shopper}-".pad_end(128, 'x') }

fn join_line(account: Str) -> Client {
  var shopper = gate.join(account)
  if not shopper.read_line().starts_with("WAITING ") { panic("a shopper was kept out of the line") }
  shopper
}

fn expect_answer(take client: Client, line: Str) { client.expect_line(line) }

fn main() {
  process = gate.start("--opens {Clock.now()} --min-limit 1 --max-limit 1 --max-connections 400")
  _worker = gate.add_worker()
  _ann = gate.enter("ann")
  _staying = tasks.map_index(300, max_tasks: doors, i => join_line("staying{i}"))
  _ = tasks.map_index(crowd_size, max_tasks: doors, i => { _ = join_line(account_of(i)) })

  _ = tasks.map_index(crowd_size, max_tasks: doors, i => {
    expect_answer(gate.leave(account_of(i)), "BYE left")
    if i % 500 == 0 { expect_answer(gate.join("ann"), "ADMITTED") }
  })

  var late = gate.join("late")
  if not late.read_line().starts_with("WAITING 301 ") { panic("the wrong people are in line") }
  gate.stop(process)
}

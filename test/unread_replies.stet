// Shoppers who read nothing fill the memory for replies. Another's request fails without reaching
// the store, and goes through once they're gone.
import tasks
import ./gate

shared port Sales = Till { sell }

type Till { sold: Int = 0 }

// Returns how many purchases the store has seen, including this one.
fn Till.sell(edit self) -> Int {
  @sold += 1
  @sold
}

fn answer(request: gate.Request) -> Text {
  if request.body != "buy" { return gate.sized_reply(request) }
  "REPLY {request.id} sale {Sales.sell()}"
}

fn run_sale() {
  var ann = gate.enter("ann")
  var others = tasks.map_index(100, i => gate.enter("shopper{i}"))
  for edit other in others { other.send_bytes("ASK 1000000\n".repeat(10)) }
  _ = tasks.sleep(5s)

  asked_at = Clock.monotonic()
  ann.send("ASK buy")
  ann.expect_line("FAILED unsent")
  if Clock.monotonic() - asked_at < 10s { panic("a request was given up too soon") }

  others.clear()
  ann.send("ASK buy")
  ann.expect_line("REPLY sale 1")
}

fn main() {
  process = gate.start("--opens {Clock.now()} --min-limit 101 --max-limit 101", memory: "64M")
  with Sales = Till {} { gate.with_workers(process, 1, answer, run_sale) }
}

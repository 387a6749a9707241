// A shopper closes their sending side while their request is waiting, which a simulated one can't.
// That withdraws nothing, unless they sent LEAVE first.
import tasks
import ./gate

fn main() {
  process = gate.start("--opens {Clock.now()} --min-limit 3 --max-limit 3")
  var worker = gate.add_worker()
  var ann = gate.enter("ann"), bo = gate.enter("bo"), cy = gate.enter("cy")
  ann.send("ASK browse")
  worker.expect_line("REQUEST 1 ann browse")

  bo.send("ASK buy lamp")
  bo.stop_sending()
  _ = tasks.sleep(500ms)
  worker.send("REPLY 1 seen")
  worker.expect_line("REQUEST 2 bo buy lamp")

  cy.send("ASK buy tent\nLEAVE")
  cy.stop_sending()
  for line in ["FAILED unsent", "BYE left"] { cy.expect_line(line) }

  worker.send("REPLY 2 sold")
  bo.expect_line("REPLY sold")
  gate.stop(process)
}

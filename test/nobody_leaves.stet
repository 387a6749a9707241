// Runs a sale through the built gate in which nobody sends LEAVE. Most pay, and half of those then
// close the tab, while a tenth keep asking until they're put out. Everyone still gets a turn.
import tasks
import ./gate { Client, max_reply_size }

const crowd_size = 5000
const worker_count = 20
const max_visit = 5s

// Every thousandth shopper gets about the longest replies.
fn reply_to(account: Str) -> Text {
  if account.ends_with("001") {
    account.pad_end(max_reply_size - "CHECKOUT 1000000 ".size)
  } else {
    account
  }
}

// A request's body is the verb for its answer.
fn answer(request: gate.Request) -> Text {
  "{request.body} {request.id} {reply_to(request.account)}"
}

fn shop(shopper: Int) {
  account = "shopper{shopper}"
  var client = gate.join(account)
  var line = client.read_line()
  while line.starts_with("EARLY ") or line.starts_with("WAITING ") { line = client.read_line() }
  if line != "ADMITTED {max_visit.seconds()}" { panic("a shopper wasn't given a whole visit") }
  if shopper % 10 == 0 { return linger(edit client, account) }

  client.send("ASK CHECKOUT")
  client.expect_line("REPLY {reply_to(account)}")
  if not client.read_line().starts_with("ADMITTED ") { panic("a checkout added no time") }
  client.send("ASK DONE")
  client.expect_line("REPLY {reply_to(account)}")
  if shopper % 2 == 1 { client.expect_line("BYE done") }
}

fn linger(edit client: Client, account: Str) {
  loop {
    client.send("ASK REPLY")
    line = client.read_line()
    if line == "FAILED not_admitted" { return client.expect_line("BYE time_up") }
    if line == "BYE time_up" { return }
    if line != "REPLY {reply_to(account)}" { panic("a request was cut off") }
    _ = tasks.sleep(200ms)
  }
}

fn main() {
  process = gate.start("--opens {Clock.now() + 3s} --min-limit 1000 --max-visit {max_visit}")
  gate.with_workers(process, worker_count, answer, () => {
    _ = tasks.map_index(crowd_size, shopper => shop(shopper))
  })
}

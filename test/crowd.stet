// Runs a whole sale through the built gate, on real sockets. A crowd comes early, and then each
// shopper waits for their turn, sends one request and leaves.
import tasks
import ./gate { Client, max_command_size, max_reply_size }

const crowd_size = 5000
const worker_count = 20

// Every thousandth shopper sends the longest request, and gets about the longest reply.
fn request_of(shopper: Int) -> Text {
  if shopper % 1000 == 0 { "x".repeat(max_command_size - "ASK ".size) } else { "cart {shopper}" }
}

fn reply_to(account: Str, request: Str) -> Text {
  reply = "{account} {request}"
  if request.starts_with("x") { reply.pad_end(max_reply_size - "REPLY 5000 ".size) } else { reply }
}

fn answer(request: gate.Request) -> Text {
  "REPLY {request.id} {reply_to(request.account, request.body)}"
}

fn shop(shopper: Int) {
  account = "shopper{shopper}"
  var client = gate.join(account)
  wait_for_turn(edit client)

  client.send("ASK {request_of(shopper)}")
  client.expect_line("REPLY {reply_to(account, request_of(shopper))}")
  client.send("LEAVE")
  client.expect_line("BYE left")
}

fn wait_for_turn(edit client: Client) {
  var best = crowd_size
  loop {
    line = client.read_line()
    match line.words().list() {
      ["EARLY", _] => {}
      ["WAITING", number, _] => {
        position = number.to_int() else panic("not a position")
        if position > best { panic("a position got worse") }
        best = position
      }
      ["ADMITTED"] => return
      else => panic("a shopper was turned away")
    }
  }
}

fn main() {
  process = gate.start("--opens {Clock.now() + 3s} --min-limit 50 --step 20 --window 1s")
  gate.with_workers(process, worker_count, answer, () => {
    _ = tasks.map_index(crowd_size, shopper => shop(shopper))
  })
}

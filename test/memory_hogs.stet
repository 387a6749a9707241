// Shoppers try each way to fill the gate's memory, from the line and from inside. No worker may
// lose its connection, and a shopper who is fetching large replies meanwhile may lose none of them.
import tasks
import ./gate

const hog_count = 1000
const worker_count = 16
const reply_size = 1_000_000

type Hoard = unfinished_line | long_request | long_line_then_more | unread_reply | unread_replies

fn Hoard.input(self) -> Text {
  long_ask = "ASK 1 ".pad_end(65_000, 'x')
  match self {
    :unfinished_line => long_ask
    :long_request => "{long_ask}\n"
    :long_line_then_more => "{long_ask}\nSTA"
    :unread_reply => "ASK {reply_size}\n"
    :unread_replies => "ASK 60000\n".repeat(10)
  }
}

fn hog(number: Int, hoard: Hoard, is_inside: Bool) -> gate.Client {
  var shopper = if is_inside { gate.enter("hog{number}") } else { gate.join("hog{number}") }
  shopper.send_bytes(hoard.input())
  shopper
}

fn run_sale(hoard: Hoard, is_inside: Bool) {
  limit = if is_inside { hog_count + 1 } else { 1 }
  flags = "--opens {Clock.now()} --min-limit {limit} --max-limit {limit} --data {hoard.name}{limit}"
  gate.with_workers(gate.start(flags, memory: "64M"), worker_count, gate.sized_reply, () => {
    var ann = gate.enter("ann")
    until = Clock.monotonic() + 2s
    _ = tasks.all(
      () => while Clock.monotonic() < until {
        ann.send("ASK {reply_size}")
        answer = ann.read_line()
        if not gate.is_reply(answer, reply_size) and not (is_inside and answer == "FAILED unsent") {
          panic("a reply was lost")
        }
      },
      () => {
        _hogs = tasks.map_index(hog_count, number => hog(number, hoard, is_inside))
        _ = tasks.sleep(max(until - Clock.monotonic(), 1s))
      },
    )
  })
}

fn main() {
  for hoard in Hoard.all {
    for is_inside in [false, true] { run_sale(hoard, is_inside) }
  }
}

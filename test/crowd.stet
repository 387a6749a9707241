// Runs a whole sale through the built gate, on real sockets. A crowd comes early, and then each
// shopper waits for their turn, sends one request and leaves.
import codec
import exec
import net
import settings
import sha256
import tasks
import server/listener { Connection }

const crowd_size = 5000
const worker_count = 20
const pass_key = "the key for this sale's passes"
const worker_token: Literal = "a-token-for-the-store"

const max_command_size = 64 << 10
const max_reply_size = 1 << 20

// Every thousandth shopper sends the longest request, and gets about the longest reply.
fn request_of(shopper: Int) -> Text {
  if shopper % 1000 == 0 { "x".repeat(max_command_size - "ASK ".size) } else { "cart {shopper}" }
}

fn reply_to(account: Str, request: Str) -> Text {
  reply = "{account} {request}"
  if request.starts_with("x") { reply.pad_end(max_reply_size - "REPLY 5000 ".size) } else { reply }
}

fn read_line(edit connection: Connection) -> Text {
  connection.read_line(max_reply_size).utf8_lossy()
}

fn expect_line(edit connection: Connection, expected: Str) {
  if read_line(edit connection) != expected { panic("the gate sent the wrong line") }
}

fn work(port: net.Port) {
  socket = net.connect("127.0.0.1", port)
  var connection = listener.wrap_outgoing(socket.id(), 2m)
  connection.send("WORKER {worker_token}\n")
  expect_line(edit connection, "READY")
  loop {
    line = read_line(edit connection)
    if line == "BYE unavailable" { return }
    words = line.words().list()
    ["REQUEST", id, account, ..] = words else panic("not a request")
    connection.send("REPLY {id} {reply_to(account, words[3..].join(" "))}\n")
  }
}

fn shop(port: net.Port, shopper: Int) {
  account = "shopper{shopper}"
  socket = net.connect("127.0.0.1", port)
  var connection = listener.wrap_outgoing(socket.id(), 1m)
  connection.send("JOIN {account} {codec.hex(sha256.hmac(pass_key, account).to_send())}\n")
  wait_for_turn(edit connection)

  connection.send("ASK {request_of(shopper)}\n")
  expect_line(edit connection, "REPLY {reply_to(account, request_of(shopper))}")
  connection.send("LEAVE\n")
  expect_line(edit connection, "BYE left")
}

fn wait_for_turn(edit connection: Connection) {
  var best = crowd_size
  loop {
    line = read_line(edit connection)
    match line.words().list() {
      ["EARLY", _] => {}
      ["WAITING", number, _] => {
        position = number.to_int() else panic("not a position")
        if position > best { panic("a position got worse") }
        best = position
      }
      ["ADMITTED"] => return
      else => panic("a shopper was turned away")
    }
  }
}

fn start_gate(port: net.Port, worker_port: net.Port) -> exec.Child {
  program = Env.get("PROGRAM") else panic("PROGRAM isn't set")
  addresses = "--listen 127.0.0.1:{port} --workers 127.0.0.1:{worker_port}"
  flags = "{addresses} --opens {Clock.now() + 3s} --min-limit 50 --step 20 --window 1s"
  command = exec.any_program(program, flags.words().map(word => "{word}"))
  start = exec.Start {
    output: :pipe,
    error: :inherit,
    settings: [
      exec.EnvVar { name: "PASS_KEY", value: pass_key },
      exec.EnvVar { name: "WORKER_TOKENS", value: "store:{worker_token}" },
    ],
  }

  :started(gate) = exec.start(command, start) else panic("the gate didn't start")

  var output = List<u8>()
  while not (output.contains("shoppers") and output.contains("workers")) {
    output.extend(Exec.stream(gate, :output)?.next() else panic("the gate didn't listen"))
  }

  gate
}

fn main() {
  port = settings.port("PORT") else panic("PORT isn't set")
  worker_port = net.Port.of(port.number() + 1) else panic("PORT is the last port")
  gate = start_gate(port, worker_port)
  _ = tasks.all(
    () => {
      _ = tasks.map_index(crowd_size, shopper => shop(port, shopper))
      if exec.stop(gate, :term, 10s) is not :exited(0) { panic("the gate didn't stop cleanly") }
    },
    () => tasks.map_index(worker_count, _ => work(worker_port)),
  )
}

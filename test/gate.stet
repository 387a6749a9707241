// Starts the built gate for a script, and connects to it.
import codec
import exec
import net
import settings
import sha256
import tasks
import server/listener { Connection }

const pass_key = "the key for this sale's passes"
const worker_token: Literal = "a-token-for-the-store"

pub const max_command_size = 64 << 10
pub const max_reply_size = 1 << 20

fn shopper_port() -> net.Port { settings.port("PORT") else panic("PORT isn't set") }

fn worker_port() -> net.Port {
  net.Port.of(shopper_port().number() + 1) else panic("PORT is the last port")
}

pub fn start(flags: Str, max_files: Int? = none, memory: Setting = "2G") -> exec.Child {
  program = Env.get("PROGRAM") else panic("PROGRAM isn't set")
  addresses = "--listen 127.0.0.1:{shopper_port()} --workers 127.0.0.1:{worker_port()}"
  command = exec.any_program(program, "{addresses} {flags}".words().map(word => "{word}"))
  options = exec.Start {
    output: :pipe,
    error: :inherit,
    limits: match max_files {
      some(count) => [exec.ResourceLimit { resource: :files, soft: count, hard: count }]
      none => []
    },
    settings: [
      exec.EnvVar { name: "PASS_KEY", value: pass_key },
      exec.EnvVar { name: "WORKER_TOKENS", value: "store:{worker_token}" },
      exec.EnvVar { name: "STET_MEMORY", value: memory },
    ],
  }

  :started(process) = exec.start(command, options) else panic("the gate didn't start")

  var output = List<u8>()
  while not (output.contains("shoppers") and output.contains("workers")) {
    output.extend(Exec.stream(process, :output)?.next() else panic("the gate didn't listen"))
  }

  process
}

pub fn stop(process: exec.Child) {
  if exec.stop(process, :term, 10s) is not :exited(0) { panic("the gate didn't stop cleanly") }
}

pub unique type Client { socket: net.Conn, connection: Connection }

fn connect(port: net.Port) -> Client {
  socket = net.connect("127.0.0.1", port)
  connection = listener.wrap_outgoing(socket.id(), 2m)
  Client { socket, connection }
}

pub fn join(account: Str) -> Client { greet("JOIN", account) }

pub fn enter(account: Str) -> Client {
  var shopper = join(account)
  while shopper.read_line() != "ADMITTED" {}
  shopper
}

pub fn leave(account: Str) -> Client { greet("LEAVE", account) }

fn greet(verb: Str, account: Str) -> Client {
  var shopper = connect(shopper_port())
  shopper.send("{verb} {account} {codec.hex(sha256.hmac(pass_key, account).to_send())}")
  shopper
}

pub fn add_worker() -> Client {
  var worker = connect(worker_port())
  worker.send("WORKER {worker_token}")
  worker.expect_line("READY")
  worker
}

pub data Request { id: Text, account: Text, body: Text }

// Runs `scene` while that many workers send the `answer` to each request, and then stops the gate.
// Each worker has to stay connected.
pub fn with_workers<E>(
  process: exec.Child,
  count: Size,
  answer: concurrent fn(Request) -> Text,
  scene: fn() fails E,
) {
  _ = tasks.all(
    () => {
      scene()
      stop(process)
    },
    () => tasks.each_index(count, _ => work(answer) catch _ { panic("a worker was cut off") }),
  )
}

fn work(answer: concurrent fn(Request) -> Text) {
  var worker = add_worker()
  loop {
    line = worker.read_line()
    if line == "BYE unavailable" and is_stopping() { return }
    words = line.split(' ').list()
    ["REQUEST", id, account, _, ..] = words else panic("a worker was sent away")
    worker.send(answer(Request { id, account, body: words[3..].join(" ") }))
  }
}

fn is_stopping() -> Bool {
  _ = connect(worker_port()) catch _ { return true }
  false
}

// Answers a request whose first word is the size of its reply.
pub fn sized_reply(request: Request) -> Text {
  size = request.body.cut(' ').0.to_int() else panic("not a size")
  "REPLY {request.id} {"x".repeat(size)}"
}

pub fn is_reply(line: Str, size: Size) -> Bool { line == "REPLY {"x".repeat(size)}" }

pub fn pause() { tell("PAUSE", "BYE paused") }

pub fn resume() { tell("RESUME", "BYE resumed") }

fn tell(verb: Str, goodbye: Str) {
  var store = connect(worker_port())
  store.send("{verb} {worker_token}")
  store.expect_line(goodbye)
}

pub fn Client.send(edit self, line: Str) { @connection.send("{line}\n") }

pub fn Client.send_bytes(edit self, bytes: [u8]) {
  @connection.send(bytes)
  @connection.flush()
}

pub fn Client.stop_sending(edit self) {
  @connection.flush()
  Net.shutdown(@socket)
}

pub fn Client.read_line(edit self) -> Text { @connection.read_line(max_reply_size).utf8_lossy() }

// Reads at 250 KB a second. Nothing may follow the line.
pub fn Client.read_line_slowly(edit self) -> Text {
  var line = List<u8>()
  while not line.ends_with("\n") {
    piece = @connection.read_some(25_000)
    line.extend(piece)
    _ = tasks.sleep(4us * piece.size)
  }

  line.trim_end().utf8_lossy()
}

pub fn Client.expect_line(edit self, expected: Str) {
  if @read_line() != expected { panic("the gate sent the wrong line") }
}

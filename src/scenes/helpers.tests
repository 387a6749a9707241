// What the scenes in this folder share. A scene runs the real main on a simulated network, disk and
// clock. It names each connection, and a shopper's usually has the name of their account.
import codec
import sha256
import sim
import tasks
import server/scenarios {
  close, connect_to, power_loss, start, stored_rows, wait, write_bytes, write_bytes_until,
}
import ../main
import ../timers

with scenarios

// ## Starting the gate

const pass_key = "the key for this sale's passes"
pub const worker_token = "a-token-for-the-store"
pub const other_token = "a-token-for-the-office"
pub const addresses = "--listen 127.0.0.1:8090 --workers 127.0.0.1:9000"

// Runs a scene in which the gate hasn't been started yet.
pub fn with_machine(key: Str = pass_key, scene: fn()) {
  tokens = "WORKER_TOKENS=store:{worker_token},office:{other_token}"
  scenarios.run(main.main, autostart: false, settings: ["PASS_KEY={key}", tokens], scene)
}

pub fn start_gate(flags: Str) { start("{addresses} {flags}".words().map(word => "{word}")) }

// Starts the gate, for a sale that opens after `opens_in` with room for `limit` shoppers, and
// connects "worker". The limit is fixed, unless there's a `max_limit`.
pub fn with_gate(
  opens_in: Duration = 0s,
  limit: Int = 1,
  max_limit: Int? = none,
  step: Int = 1,
  window: Duration = 2s,
  idle: Duration = 5m,
  no_show: Duration = 30s,
  max_connections: Int = 100,
  more_flags: Str = "",
  scene: fn(),
) {
  with_machine(() => {
    limits =
      "--min-limit {limit} --max-limit {max_limit else limit} --step {step} --window {window}"
    sessions = "--idle {idle} --no-show {no_show} --max-connections {max_connections}"
    start_gate("{limits} {sessions} {more_flags} --opens {Clock.now() + opens_in}")
    add_worker("worker")
    scene()
  })
}

pub fn add_worker(connection: Str) {
  connect_to(connection, 9000)
  expect send(connection, "WORKER {worker_token}") == "READY"
}

// Starts a sale with room for one, lets Ann in, and has those who are `waiting` join behind her.
// `scene` is given the time of her ADMITTED.
pub fn with_visit(
  waiting: [Str] = [],
  max_visit: Duration? = none,
  checkout: Duration? = none,
  idle: Duration = 5m,
  scene: fn(MonotonicTime),
) {
  var flags = "", admitted = "ADMITTED"
  if checkout is some(time) { flags += " --checkout {time}" }
  if max_visit is some(time) {
    flags += " --max-visit {time}"
    admitted += " {time.seconds()}"
  }

  with_gate(opens_in: 1.25s, idle: idle, more_flags: flags, () => {
    _ = join("ann")
    expect admission("ann") == admitted
    told = heard_at()
    for account in waiting { _ = join(account) }
    scene(told)
  })
}

// The endings that a reply can bring.
pub const endings_after_reply: List<timers.Ending> = [:time_up, :done]

// Has Ann's time run out during a request, unless the worker is to say that she's done. `scene`
// is given the verb for the worker's answer.
pub fn with_last_request(ending: timers.Ending, scene: fn(Str)) {
  with_visit(waiting: ["bo"], max_visit: 2s, _ => {
    start_request(1)
    if ending is :time_up { wait(2s) }
    scene(if ending is :done { "DONE" } else { "REPLY" })
  })
}

// Cuts the power, and starts the gate again. Any `flags` replace all of its settings. With
// `has_worker`, "worker" has to be connected, and dials in again afterward.
pub fn crash_and_restart(flags: Str? = none, down_for: Duration = 0s, has_worker: Bool = true) {
  if has_worker { close("worker") }
  power_loss()
  wait(down_for)
  if flags is some(settings) { start_gate(settings) } else { start([]) }
  if has_worker { add_worker("worker") }
}

// ## Sending and listening

// Sends a line on the named connection, and returns what arrives within a second.
pub fn send(connection: Str, line: Str) -> Text {
  write_bytes(connection, "{line}\n", 1s).bytes().utf8_lossy().trim_end()
}

// Sends a line without listening for an answer.
pub fn post(connection: Str, line: Str) {
  expect write_bytes(connection, "{line}\n", 0s).bytes() == ""
}

pub fn receive(connection: Str) -> Text {
  write_bytes(connection, "", 1s).bytes().utf8_lossy().trim_end()
}

pub fn next_lines(connection: Str) -> Text {
  write_bytes(connection, "", 1m).bytes().utf8_lossy().trim_end()
}

// When the lines that were just read arrived, since a read of an open connection ends with 100 ms
// of silence.
pub fn heard_at() -> MonotonicTime { Clock.monotonic() - 100ms }

// The connection has to be sent just this line, when it's `due` or in the two seconds after.
pub fn expect_goodbye(connection: Str, line: Str, due: MonotonicTime) {
  reply = write_bytes(connection, "", 1m)
  expect reply.bytes() == "{line}\n" and reply.is_closed()
  expect 0s <= Clock.monotonic() - due <= 2s
}

// The simulated network holds this much unread output.
pub const network_buffer = 64 << 10

// ## Time and races

pub fn wait_until(time: MonotonicTime) { wait(max(time - Clock.monotonic(), 0s)) }

// Varies the order of tasks. Left alone, the simulator's delays can add up to more than the second
// for which `send` listens, and a reply that's only late would look like none.
pub fn in_many_orders<T: Owned>(race: fn() -> T) -> T {
  sim.set_max_delay(5ms)
  simulate(only: [], race)
}

pub type Seconds = Int where 0 <= it <= 8

// ## Shoppers

pub fn pass_for(account: Str) -> Text { codec.hex(sha256.hmac(pass_key, account).to_send()) }

pub fn join_greeting(account: Str) -> Text { "JOIN {account} {pass_for(account)}" }

pub fn leave_greeting(account: Str) -> Text { "LEAVE {account} {pass_for(account)}" }

// Connects as an account. The connection has the account's name, unless it's given another.
pub fn join(account: Str, on: Str? = none) -> Text { send(on else account, join_greeting(account)) }

pub fn enter(account: Str) {
  if not join(account).ends_with("ADMITTED") { expect receive(account) == "ADMITTED" }
}

// Joins, and hangs up unless that found the account admitted.
pub fn call_back(account: Str) -> Text {
  reply = join(account)
  if reply != "ADMITTED" { close(account) }
  reply
}

// Takes three quarters of a gate's 16 connections.
pub fn crowd_the_gate() {
  for i in 0..12 { _ = join("crowd{i}") }
}

// Reads what a connection has been sent so far, and then asks where it stands.
pub fn status(connection: Str) -> Text {
  _ = write_bytes(connection, "", 1ms)
  send(connection, "STATUS").lines().last() else ""
}

// Someone who has been admitted counts as 0.
pub fn position_in(reply: Str) -> Int {
  if reply == "ADMITTED" { return 0 }
  ["WAITING", position, ..] = reply.words().list() else panic("not waiting")
  position.to_int() else panic("not a position")
}

// Returns what a shopper is told when their wait is over.
pub fn admission(connection: Str) -> Text {
  told = write_bytes_until(connection, "", 1m, reply => reply.bytes().contains("ADMITTED"))
  told.bytes().utf8_lossy().lines().last() else ""
}

// The shopper has to be sent this line when it's `due`, or in the two seconds after.
pub fn expect_admission(connection: Str, due: MonotonicTime, line: Str = "ADMITTED") {
  expect admission(connection) == line
  expect 0s <= Clock.monotonic() - due <= 2s
}

// ## Requests

// Has Ann send a request, and the worker take it.
pub fn start_request(id: Int, on: Str = "ann") {
  post(on, "ASK pay")
  expect next_lines("worker") == "REQUEST {id} ann pay"
}

// Plays a worker that answers each request with its account and body, until none comes.
pub fn echo_requests(worker: Str) {
  var line = receive(worker)
  while line.strip_prefix("REQUEST ") is some(request) { line = send(worker, "REPLY {request}") }
}

// Reads the request that the worker has been sent.
pub fn next_request_id() -> Text {
  ["REQUEST", id, ..] = receive("worker").words().list() else panic("not a request")
  id
}

// Sends a request, which the worker holds for a time, and then either answers or drops. The rest of
// the trip takes a fifth of a second.
pub fn round_trip(on: Str = "ann", held_for: Duration = 0s, is_answered: Bool = true) {
  _ = write_bytes(on, "ASK look\n", 1ms)
  id = next_request_id()
  wait(held_for)
  if is_answered { _ = write_bytes("worker", "REPLY {id} seen\n", 1ms) } else { close("worker") }
  expect receive(on) == if is_answered { "REPLY seen" } else { "FAILED unknown" }
}

// ## Pausing

// Sends a first line to the workers' address, and returns the goodbye.
pub fn tell_gate(line: Str, on: Str = "store") -> Text {
  connect_to(on, 9000)
  reply = write_bytes(on, "{line}\n", 1m)
  expect reply.is_closed()
  close(on)
  reply.bytes().utf8_lossy().trim_end()
}

pub fn pause_sale() { expect tell_gate("PAUSE {worker_token}") == "BYE paused" }

pub fn resume_sale() { expect tell_gate("RESUME {worker_token}") == "BYE resumed" }

// ## The limit

// Starts a sale whose limit is 2. Ann and Bo are inside, and nobody has asked yet. `scene` is given
// those who wait, in their order.
pub fn with_rising_limit(
  shoppers: Int = 12,
  step: Int = 2,
  max_limit: Int = 50,
  window: Duration = 1s,
  target: Duration = 500ms,
  scene: fn([Text]),
) {
  with_gate(
    limit: 2,
    max_limit: max_limit,
    step: step,
    window: window,
    max_connections: 400,
    more_flags: "--target {target}",
    () => {
      for account in ["ann", "bo"] { enter(account) }
      waiting = List.filled_by(shoppers - 2, i => "waiting{i}")
      for account in waiting { _ = join(account) }
      scene(waiting)
    },
  )
}

// Earns a rise with one quick reply, which has to let in just these accounts. Returns its time.
pub fn raise_limit(admitting: [Text]) -> MonotonicTime {
  limit = saved_limit() + admitting.size
  round_trip()
  _ = tasks.map(admitting, account => { expect admission(account) == "ADMITTED" })
  rise = heard_at()
  expect saved_limit() == limit and count_inside() == limit
  rise
}

// Has Ann send a request that the store answers at once, and waits out the window.
pub fn healthy_window() {
  _ = tasks.all(() => send("ann", "ASK browse"), () => echo_requests("worker"), () => wait(2s))
}

pub fn count_admitted(accounts: [Text]) -> Int {
  accounts.count(account => status(account) == "ADMITTED")
}

pub fn saved_limit() -> Int {
  [row] = stored_rows("limit") else panic("no limit is saved")
  row.value.to_int() else panic("not a limit")
}

pub fn count_inside() -> Size { stored_rows("inside").size }

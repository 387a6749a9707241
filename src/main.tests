// These tests run the real main on a simulated network, disk and clock.
import codec
import sha256
import tasks
import server/scenarios { close, move_clock, power_loss, run_command, start, wait, write_bytes }

with scenarios

const pass_key = "the key for this sale's passes"

// Starts the gate, for a sale that opens after `opens_in`.
fn with_gate(opens_in: Duration = 0s, scene: fn()) {
  scenarios.run(main, autostart: false, settings: ["PASS_KEY={pass_key}"], () => {
    start(["--listen", "127.0.0.1:8090", "--opens", "{Clock.now() + opens_in}"])
    scene()
  })
}

// Sends a line on the named connection, and returns what arrives within a second.
fn send(connection: Str, line: Str) -> Text {
  write_bytes(connection, "{line}\n", 1s).bytes().utf8_lossy().trim_end()
}

fn receive(connection: Str) -> Text {
  write_bytes(connection, "", 1s).bytes().utf8_lossy().trim_end()
}

fn pass_for(account: Str) -> Text { codec.hex(sha256.hmac(pass_key, account).to_send()) }

// Connects as an account. The connection has the account's name, unless it's given another.
fn join(account: Str, on: Str? = none) -> Text {
  send(on else account, "JOIN {account} {pass_for(account)}")
}

test "arrivals line up in order, and keep their places through a power failure" {
  with_gate(() => {
    expect join("ann") == "WAITING 1"
    expect join("bo") == "WAITING 2"

    power_loss()
    start([])
    expect join("cy") == "WAITING 3"
    expect join("bo", on: "bo again") == "WAITING 2"
  })
}

test "a line that isn't a command closes the connection" {
  with_gate(() => {
    reply = write_bytes("stranger", "HELLO\nJOIN ann {pass_for("ann")}\n", 1s)
    expect reply.bytes() == "BYE bad_line\n"
    expect reply.is_closed()
  })
}

test "nobody gets a place without their own account's pass" {
  with_gate(() => {
    for i, pass in ["", "zz", "{pass_for("ann").first_bytes(32)}", pass_for("eve")] {
      expect send("eve {i}", "JOIN ann {pass}") == "BYE bad_pass"
    }

    expect join("bo") == "WAITING 1"
  })
}

test "the gate doesn't start with a key that could be guessed" {
  scenarios.run(main, autostart: false, settings: ["PASS_KEY=short"], () => {
    outcome = run_command("--listen 127.0.0.1:8090 --opens {Clock.now()}")
    expect outcome.exit_code == 2 and outcome.stderr.contains("PASS_KEY")
  })
}

test "those who wait are kept up to date, and move up when someone ahead leaves" {
  with_gate(() => {
    for account in ["ann", "bo"] { _ = join(account) }
    expect send("ann", "LEAVE") == "BYE left"
    wait(5s)
    expect receive("bo") == "WAITING 1"
    expect send("bo", "STATUS") == "WAITING 1"
    expect join("ann", on: "ann again") == "WAITING 2"
  })
}

test "a dropped connection keeps its place" {
  with_gate(() => {
    _ = join("ann")
    close("ann")
    expect join("bo") == "WAITING 2"
    expect join("ann") == "WAITING 1"
  })
}

test "an account that connects three times at once gets one place, and keeps one connection" {
  with_gate(() => {
    replies = simulate(only: [], () => tasks.map_index(3, i => {
      join("ann", on: "tab {i}") + receive("tab {i}")
    }))

    expect replies.count(reply => reply == "WAITING 1") == 1
    expect replies.count(reply => reply.ends_with("BYE replaced")) == 2
    expect join("bo") == "WAITING 2"
  })
}

// ## The draw

// Reads what a connection has been sent so far, and then asks where it stands.
fn status(connection: Str) -> Text {
  _ = write_bytes(connection, "", 1ms)
  send(connection, "STATUS").lines().last() else ""
}

fn position_in(reply: Str) -> Int {
  ["WAITING", position, ..] = reply.words().list() else panic("not waiting")
  position.to_int() else panic("not a position")
}

test "early arrivals are shuffled, and later ones line up behind them" {
  with_gate(opens_in: 10s, () => {
    early = List.filled_by(20, i => "early{i}")
    expect join(early[0]) == "EARLY 10"
    for account in early[1..] { expect join(account).starts_with("EARLY ") }
    wait(10s)
    expect position_in(join("late")) == 21

    drawn = early.map(account => position_in(status(account)))
    expect drawn.sorted() == List.filled_by(20, i => i + 1)
    expect not drawn.is_sorted()

    power_loss()
    start([])
    expect early.map(account => position_in(join(account, on: "{account} again"))) == drawn
  })
}

test "setting the clock back doesn't reopen the draw" {
  with_gate(opens_in: 2s, () => {
    _ = join("ann")
    wait(3s)
    move_clock(-1h)
    expect position_in(join("bo")) == 2
  })
}

test "the folder of a sale that has opened can't be used for another" {
  with_gate(() => {
    wait(1s)
    power_loss()
    outcome = run_command("--listen 127.0.0.1:8090 --opens {Clock.now() + 24h}")
    expect outcome.exit_code == 2 and outcome.stderr.contains("another time")
  })
}

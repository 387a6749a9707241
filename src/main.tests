// These tests run the real main on a simulated network, disk and clock.
import server/scenarios { power_loss, start, write_bytes }

with scenarios

fn with_gate(scene: fn()) {
  scenarios.run(main, settings: ["--listen", "127.0.0.1:8090"], scene)
}

// Sends a line on the named connection, and returns what arrives within a second.
fn send(connection: Str, line: Str) -> Text {
  write_bytes(connection, "{line}\n", 1s).bytes().utf8_lossy().trim_end()
}

test "arrivals line up in order, and keep their places through a power failure" {
  with_gate(() => {
    expect send("ann", "JOIN ann") == "WAITING 1"
    expect send("bo", "JOIN bo") == "WAITING 2"

    power_loss()
    start([])
    expect send("cy", "JOIN cy") == "WAITING 3"
    expect send("bo again", "JOIN bo") == "WAITING 2"
  })
}

test "a line that isn't a command closes the connection" {
  with_gate(() => {
    reply = write_bytes("stranger", "HELLO\nJOIN ann\n", 1s)
    expect reply.bytes() == "BYE bad_line\n"
    expect reply.is_closed()
  })
}

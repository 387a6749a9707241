// Lines that are wrong, too long or slow to arrive.
import server/scenarios { send_sigterm, write_bytes }
import ../protocol
import ./helpers {
  expect_goodbye, join, join_greeting, position_in, post, receive, send, with_gate, with_visit,
}

with scenarios

test "a line that isn't a command closes the connection" {
  with_gate(() => {
    reply = write_bytes("stranger", "HELLO\n{join_greeting("ann")}\n", 1s)
    expect reply.bytes() == "BYE bad_line\n"
    expect reply.is_closed()
  })
}

test "a bad command costs a shopper their connection, but not their place" {
  is_too_long = each(false, true)
  with_visit(waiting: ["bo", "cy"], _ => {
    for account in ["ann", "bo"] {
      if is_too_long {
        expect send(account, "ASK {"x".repeat(64 << 10)}") == "BYE too_long"
      } else {
        expect send(account, "LEAVE now") == "BYE bad_line"
      }
    }

    expect join("ann", on: "ann again") == "ADMITTED"
    expect position_in(join("bo", on: "bo again")) == 1
  })
}

test "a line's ending doesn't count toward its size, even if it arrives apart" {
  (extra, ending) = (each(0, 1), each("", "\r"))
  body = "x".repeat(protocol.max_command_size - "ASK ".size + extra)
  with_visit(_ => {
    told = write_bytes("ann", "ASK {body}{ending}", 1s).bytes()
    expect told == if extra == 0 { "" } else { "BYE too_long\n" }
    if extra == 0 {
      post("ann", "")
      expect receive("worker") == "REQUEST 1 ann {body}"
    }
  })
}

test "an unfinished line has 30 seconds, or until a shutdown ends" {
  with_visit(waiting: ["bo"], _ => {
    began = Clock.monotonic()
    for _ in 0..3 { expect write_bytes("bo", "S", 9s).bytes() == "" }
    expect_goodbye("bo", "BYE too_slow", began + 30s)

    _ = write_bytes("ann", "STA", 1s)
    send_sigterm()
    expect receive("ann") == "BYE unavailable"
  })
}

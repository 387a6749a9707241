// Running short of memory. A simulated gate has no limit, so the scripts in test/ try the rest.
import runtime
import server/scenarios { wait, write_bytes }
import ./helpers { echo_requests, post, receive, send, start_request, with_visit }

with scenarios

test "a long line that there's no memory for is refused, and the connection carries on" {
  long = "x".repeat(60_000)
  with_visit(waiting: ["bo"], _ => {
    runtime.simulate_memory_shortage(true)
    expect send("ann", "ASK {long}\nSTATUS") == "FAILED unsent\nADMITTED"
    expect send("bo", "ASK {long}") == "FAILED not_admitted\nWAITING 1 120"
    expect send("bo", "LEAVE {long}") == "BYE bad_line"

    runtime.simulate_memory_shortage(false)
    post("ann", "ASK {long}")
    echo_requests("worker")
    expect receive("ann") == "REPLY ann {long}"
  })
}

test "a long reply waits for memory, and that isn't part of its worker's time" {
  body = "x".repeat(60_000)
  with_visit(waiting: ["bo"], _ => {
    start_request(1)
    runtime.simulate_memory_shortage(true)
    expect write_bytes("worker", "REPLY 1 {body}", 2m).bytes() == ""

    runtime.simulate_memory_shortage(false)
    wait(20s)
    expect send("worker", "!") == ""
    expect receive("ann") == "REPLY {body}!"
    start_request(2)
  })
}

// How a visit ends by --max-visit or DONE, and how CHECKOUT adds to its time.
import tasks
import server/scenarios { close, connect_to, wait, write_bytes, write_bytes_until }
import ../protocol
import ./helpers {
  add_worker, admission, call_back, crash_and_restart, endings_after_reply, expect_goodbye,
  healthy_window, heard_at, in_many_orders, join, join_greeting, leave_greeting, network_buffer,
  next_lines, next_request_id, position_in, post, receive, Seconds, send, start_request, status,
  wait_until, with_gate, with_last_request, with_visit, worker_token,
}

with scenarios

// ## The time limit

test "a visit counts down from its first ADMITTED, and ends when its time is up" {
  with_visit(waiting: ["bo"], max_visit: 4s, told => {
    wait_until(told + 1.5s)
    expect send("ann", "STATUS") == "ADMITTED 3"
    wait_until(told + 2.5s)
    expect join("ann", on: "ann again") == "ADMITTED 2"
    wait_until(told + 3.5s)
    start_request(1, on: "ann again")
    post("worker", "REPLY 1 sold")
    expect receive("ann again") == "REPLY sold"

    wait_until(told + 4.2s)
    expect send("ann again", "ASK more") == "FAILED not_admitted"
    expect_goodbye("ann again", "BYE time_up", told + 4s)
    expect admission("bo") == "ADMITTED 4"
    expect receive("worker") == ""
    expect position_in(join("ann", on: "ann at last")) == 1
  })
}

test "a shopper who asks without a pause is out of time as soon as any other" {
  with_visit(waiting: ["bo"], max_visit: 4s, told => {
    post("ann", "ASK look\n".repeat(100).trim_end())
    var answered = 0, last_asked_at = told
    while receive("worker") != "" {
      last_asked_at = heard_at()
      answered += 1
      post("worker", "REPLY {answered} seen")
    }

    // Each round takes just over 100 ms.
    expect 3.89s < last_asked_at - told < 4s
    expect admission("bo") == "ADMITTED 4"
    expect 4s <= heard_at() - told <= 6s
    refusals = "FAILED not_admitted\n".repeat(100 - answered)
    expect receive("ann") == "{"REPLY seen\n".repeat(answered)}{refusals}BYE time_up"
  })
}

test "a visit that's out of time lasts until its request is answered" {
  with_visit(waiting: ["bo"], max_visit: 2s, told => {
    wait_until(told + 1s)
    start_request(1)
    wait_until(told + 4.5s)
    expect join("ann", on: "ann again") == "ADMITTED 0"
    expect send("ann again", "ASK more") == "FAILED busy"
    expect position_in(status("bo")) == 1

    wait_until(told + 5s)
    post("worker", "REPLY 1 sold")
    expect receive("ann") == "REPLY sold\nBYE replaced"
    expect_goodbye("ann again", "BYE time_up", told + 5s)
    expect admission("bo") == "ADMITTED 2"
  })
}

test "a request that's still queued when the time runs out is carried through" {
  outcome = each("REPLY sold", "FAILED unknown", "FAILED unsent")
  with_visit(waiting: ["bo"], max_visit: 2s, idle: 1s, told => {
    close("worker")
    _ = send("ann", "ASK pay")
    wait_until(told + 7s)
    if outcome != "FAILED unsent" {
      connect_to("worker", 9000)
      expect send("worker", "WORKER {worker_token}") == "READY\nREQUEST 1 ann pay"
      if outcome == "REPLY sold" { post("worker", "REPLY 1 sold") } else { close("worker") }
    }

    expect next_lines("ann") == outcome
    expect_goodbye("ann", "BYE time_up", heard_at())
  })
}

test "whichever end was due first gives the reason, and the time limit wins a tie" {
  (idle, goodbye) = each((3999ms, "BYE ended"), (4s, "BYE time_up"), (4001ms, "BYE time_up"))
  asks_too_late = each(false, true)
  with_visit(waiting: ["bo"], max_visit: 4s, idle: idle, told => {
    if asks_too_late {
      wait_until(told + 4s)
      expect send("ann", "ASK pay") == "FAILED not_admitted"
    }

    expect_goodbye("ann", goodbye, told + min(idle, 4s))
  })
}

test "a shopper who is offline at their turn has the no-show time, and then their whole visit" {
  comes_back = each(true, false)
  with_gate(opens_in: 2s, no_show: 10s, more_flags: "--max-visit 2s", () => {
    _ = call_back("ann")
    wait(10s)
    expect position_in(join("bo")) == 1
    due = Clock.monotonic() + 2s
    if comes_back {
      expect join("ann") == "ADMITTED 2"
      expect_goodbye("ann", "BYE time_up", due)
    }

    expect admission("bo") == "ADMITTED 2"
    expect 0s <= heard_at() - due <= 2s
  })
}

test "a cut of the limit doesn't shorten a visit" {
  with_gate(max_limit: 100, more_flags: "--max-visit 20s", () => {
    expect (join("ann") + receive("ann")).ends_with("ADMITTED 20")
    _ = join("bo")
    (_, told) = tasks.all(healthy_window, () => {
      expect admission("bo") == "ADMITTED 20"
      heard_at()
    })

    _ = send("ann", "ASK browse")  // The store hangs, so the limit falls to one.
    expect_goodbye("bo", "BYE time_up", told + 20s)
  })
}

// ## CHECKOUT

// Has Ann check out a second and a half into a visit of four, which adds three more.
fn with_checkout(idle: Duration = 5m, scene: fn(MonotonicTime)) {
  with_visit(waiting: ["bo"], max_visit: 4s, checkout: 3s, idle: idle, told => {
    wait_until(told + 1.4s)
    start_request(1)
    wait_until(told + 1.5s)
    post("worker", "CHECKOUT 1 card?")
    expect receive("ann") == "REPLY card?\nADMITTED 6"
    scene(told)
  })
}

test "a checkout adds time once in a visit" {
  with_checkout(told => {
    wait_until(told + 5.5s)
    start_request(2)
    post("worker", "CHECKOUT 2 card?")
    expect receive("ann") == "REPLY card?"
    expect send("ann", "STATUS") == "ADMITTED 2"
    expect_goodbye("ann", "BYE time_up", told + 7s)
  })
}

test "a shopper who is checking out can still go idle" {
  with_checkout(idle: 2s, told => expect_goodbye("ann", "BYE ended", told + 3.5s))
}

test "a checkout counts even if the time ran out during its request" {
  with_visit(waiting: ["bo"], max_visit: 2s, checkout: 6s, told => {
    wait_until(told + 1s)
    start_request(1)
    wait_until(told + 4.5s)
    post("worker", "CHECKOUT 1 card?")
    expect receive("ann") == "REPLY card?\nADMITTED 4"

    wait_until(told + 6s)
    start_request(2)
    post("worker", "REPLY 2 sold")
    expect receive("ann") == "REPLY sold"
    expect_goodbye("ann", "BYE time_up", told + 8s)
  })
}

test "a checkout that leaves no time brings no ADMITTED" {
  with_visit(waiting: ["bo"], max_visit: 2s, checkout: 1s, told => {
    wait_until(told + 1s)
    start_request(1)
    wait_until(told + 4.5s)
    post("worker", "CHECKOUT 1 card?")
    expect receive("ann") == "REPLY card?"
    expect_goodbye("ann", "BYE time_up", told + 4.5s)
  })
}

test "the added time is told to the account's current connection, even in the middle of a line" {
  beginning = each("", "STA")
  with_visit(waiting: ["bo"], max_visit: 4s, _ => {
    start_request(1)
    expect join("ann", on: "ann again") == "ADMITTED 4"
    _ = write_bytes("ann again", beginning, 1ms)
    post("worker", "CHECKOUT 1 card?")
    expect receive("ann again") == "ADMITTED 304"
    expect receive("ann") == "REPLY card?\nBYE replaced"
  })
}

test "after a restart, a visit starts afresh with its checkout time, and the next one without" {
  with_visit(waiting: ["bo"], max_visit: 4s, checkout: 3s, told => {
    wait_until(told + 2s)
    for connection in ["ann", "bo"] { close(connection) }
    crash_and_restart(down_for: 8s)
    _ = join("bo")
    wait(each(1s, 1m))

    due = Clock.monotonic() + 7s
    expect join("ann") == "ADMITTED 7"
    start_request(1)
    post("worker", "CHECKOUT 1 card?")
    expect receive("ann") == "REPLY card?"
    expect_goodbye("ann", "BYE time_up", due)
    expect admission("bo") == "ADMITTED 4"
  })
}

// ## DONE

test "with no time limit, a checkout is a plain reply, and DONE ends the visit for good" {
  with_visit(waiting: ["bo"], _ => {
    start_request(1)
    post("worker", "CHECKOUT 1 card?")
    expect receive("ann") == "REPLY card?"

    post("ann", "ASK pay\nASK more")
    expect receive("worker") == "REQUEST 2 ann pay"
    due = Clock.monotonic()
    post("worker", "DONE 2 paid")
    expect receive("ann") == "REPLY paid\nFAILED not_admitted"
    expect_goodbye("ann", "BYE done", due)
    expect admission("bo") == "ADMITTED"
    expect receive("worker") == ""

    crash_and_restart(has_worker: false)
    expect join("bo", on: "bo again") == "ADMITTED"
    expect position_in(join("ann", on: "ann again")) == 1
  })
}

test "DONE says goodbye on the account's current connection, and gives away one room" {
  is_leaving = each(false, true)
  with_visit(waiting: ["bo", "cy"], _ => {
    start_request(1)
    _ = if is_leaving { send("newer", leave_greeting("ann")) } else { join("ann", on: "newer") }
    due = Clock.monotonic()
    post("worker", "DONE 1 paid")
    expect receive("ann") == "REPLY paid\nBYE replaced"
    expect_goodbye("newer", if is_leaving { "BYE left" } else { "BYE done" }, due)
    expect admission("bo") == "ADMITTED"
    wait(3s)
    expect position_in(status("cy")) == 1
  })
}

test "DONE gives the reason even if the time ran out during its request" {
  with_visit(waiting: ["bo"], max_visit: 2s, told => {
    start_request(1)
    wait_until(told + 5s)
    post("worker", "DONE 1 paid")
    expect receive("ann") == "REPLY paid"
    expect_goodbye("ann", "BYE done", told + 5s)
  })
}

test "a DONE or a CHECKOUT for another request changes nothing" {
  line = each("DONE 2 paid", "CHECKOUT 2 card?")
  with_visit(waiting: ["bo"], max_visit: 10s, told => {
    start_request(1)
    expect send("worker", line) == "BYE bad_line"
    expect receive("ann") == "FAILED unknown"
    wait_until(told + 3.5s)
    expect send("ann", "STATUS") == "ADMITTED 7"
  })
}

// ## Until the ending is saved

test "a connection that's opened just as the time is up gets only the goodbye" {
  with_visit(waiting: ["bo"], max_visit: 2s, told => {
    wait_until(told + 2s)
    expect send("newer", "{join_greeting("ann")}\nASK more") == "BYE time_up"
    expect Clock.monotonic() - told < 2.1s
    expect receive("worker") == ""
  })
}

test "a shopper who is slow to read their last reply is still told why the visit ended" {
  ending = each(endings_after_reply)
  body = "x".repeat(network_buffer * 2)
  with_last_request(ending, verb => {
    _ = send("worker", "{verb} 1 {body}")
    expect admission("bo") == "ADMITTED 2"
    wait(15s)
    expect receive("ann") == "REPLY {body}\nBYE {ending.name}"
  })
}

test "no request that races the last reply of a visit reaches the store" {
  ending = each(endings_after_reply)
  with_last_request(ending, verb => {
    add_worker("spare")
    (_, replies) = in_many_orders(
      () => tasks.all(
        () => { expect send("worker", "{verb} 1 paid") == "" },
        () => tasks.map_index(3, i => send("tab {i}", "{join_greeting("ann")}\nASK more")),
      )
    )
    expect not replies.has("")
    expect receive("ann").starts_with("REPLY paid")
    expect admission("bo") == "ADMITTED 2"
    expect receive("worker") + receive("spare") == ""
  })
}

// ## Every ending together

type TimedMove = status | reconnect | ask(takes: Seconds, kind: protocol.ReplyKind) | restart
type TimedMoves = List<(Seconds, TimedMove)> where it.size <= 8

// The test's clock and the gate's are read a few milliseconds apart, which may cross a second.
fn says_time_left(line: Str, left: Duration) -> Bool {
  [left - 25ms, left + 25ms].any(time => line == "ADMITTED {time.ms().ceil_div(1000)}")
}

test "whatever a shopper and the store do, a visit ends when and why it should" (
  moves: TimedMoves,
) {
  (idle, max_visit, checkout) = (7s, 12s, 9s)
  with_visit(waiting: ["bo"], max_visit: max_visit, checkout: checkout, idle: idle, told => {
    var idle_at = told + idle, time_up_at = told + max_visit, has_checkout = false
    for (pause, move) in moves {
      if Clock.monotonic() + 1s * pause > min(idle_at, time_up_at) - 500ms { continue }
      wait(1s * pause)
      match move {
        :status => expect says_time_left(send("ann", "STATUS"), time_up_at - heard_at())
        :reconnect => {
          close("ann")
          expect says_time_left(join("ann"), time_up_at - heard_at())
        }
        :ask(takes, kind) => {
          post("ann", "ASK pay")
          id = next_request_id()
          wait(1s * takes)
          replied_at = Clock.monotonic()
          post("worker", "{if kind is :plain { "REPLY" } else { kind.name.upper_ascii() }} {id} ok")
          idle_at = replied_at + idle
          if kind is :checkout and not has_checkout {
            time_up_at += checkout
            has_checkout = true
            expect receive("ann").lines() is ["REPLY ok", update]
              and says_time_left(update, time_up_at - replied_at)
          } else if kind is :done or replied_at > time_up_at - 500ms {
            // The goodbye may come right behind the reply.
            (reason, due) = if kind is :done {
              ("done", replied_at)
            } else {
              ("time_up", max(replied_at, time_up_at))
            }

            rest = write_bytes_until("ann", "", 1m, reply => reply.is_closed())
            expect rest.bytes() == "REPLY ok\nBYE {reason}\n"
              and 0s <= Clock.monotonic() - due <= 2s
            return
          } else {
            expect receive("ann") == "REPLY ok"
          }
        }
        :restart => {
          close("ann")
          crash_and_restart()
          idle_at = Clock.monotonic() + idle
          time_up_at = Clock.monotonic() + max_visit + checkout
          has_checkout = true
          expect join("ann") == "ADMITTED 21"
        }
      }
    }

    expect_goodbye(
      "ann",
      if time_up_at <= idle_at { "BYE time_up" } else { "BYE ended" },
      min(idle_at, time_up_at),
    )
  })
}

// These tests run the real main on a simulated network, disk and clock.
import runtime
import tasks
import server/scenarios {
  close, connect_to, power_loss, run_command, send_sigterm, set_disk_fault, start, wait,
  write_bytes, write_bytes_until,
}
import ./scenes/helpers {
  add_worker, addresses, admission, call_back, crash_and_restart, crowd_the_gate, echo_requests,
  End, enter, expect_admission, expect_goodbye, healthy_window, heard_at, in_many_orders, join,
  join_greeting, leave_greeting, network_buffer, next_lines, next_request_id, pause_sale,
  position_in, post, receive, round_trip, Seconds, send, start_request, status, wait_until,
  with_gate, with_last_request, with_machine, with_visit, worker_token,
}

with scenarios

test "the gate doesn't start with a key that could be guessed" {
  with_machine(key: "short", () => {
    outcome = run_command("{addresses} --opens {Clock.now()}")
    expect outcome.exit_code == 2 and outcome.stderr.contains("PASS_KEY")
  })
}

// ## The draw

test "the folder of a sale that has opened can't be used for another" {
  with_gate(() => {
    wait(1s)
    power_loss()
    outcome = run_command("{addresses} --opens {Clock.now() + 24h}")
    expect outcome.exit_code == 2 and outcome.stderr.contains("another time")
  })
}

test "a crowd that's larger than the gate's connections all get into the draw" {
  with_gate(opens_in: 10s, max_connections: 4, () => {
    accounts = List.filled_by(10, i => "early{i}")
    for account in accounts[..3] { expect not join(account).contains("BYE") }
    for account in accounts[3..] {
      reply = join(account)
      expect reply.starts_with("EARLY ") and reply.ends_with("\nBYE crowded")
      close(account)
    }

    wait(10s)
    positions = accounts.map(account => {
      reply = join(account, on: "{account} again")

      // This may have taken the last connection. The next update frees another.
      if reply == "ADMITTED" { wait(5s) }
      position_in(reply)
    })

    expect positions.sorted() == List.filled_by(10, i => i)
  })
}

// ## Requests

test "a shutdown waits for the reply to a request that a worker has" {
  with_visit(_ => {
    _ = send("ann", "ASK buy lamp")
    _ = tasks.all(
      () => send_sigterm(),
      () => {
        wait(1s)
        echo_requests("worker")
      },
    )
    expect receive("ann") == "REPLY ann buy lamp\nBYE unavailable"
  })
}

test "a shutdown that runs out of time tells each shopper whether the store saw their request" {
  with_gate(limit: 2, () => {
    for account in ["ann", "bo"] {
      enter(account)
      _ = send(account, "ASK pay")
    }

    send_sigterm()
    expect receive("ann") == "FAILED unknown\nBYE unavailable"
    expect receive("bo") == "FAILED unsent\nBYE unavailable"
    expect receive("worker") == "REQUEST 1 ann pay\nBYE unavailable"
  })
}

// ## Pacing

test "the gate doesn't start with settings that make no sense" {
  flags = each(
    "--min-limit 0",
    "--min-limit 9 --max-limit 8",
    "--window 0s",
    "--target 0s",
    "--idle 0s",
    "--max-visit 0s",
    "--checkout 0s",
    "--min-limit 4 --max-connections 4",
  )
  with_machine(() => {
    expect run_command("{addresses} --opens {Clock.now()} {flags}").exit_code == 2
  })
}

// ## Idle visits

test "a turn is held for 30 seconds for a shopper who is offline" {
  comes_back = each(true, false)
  with_visit(waiting: ["bo", "cy"], _ => {
    close("bo")
    _ = send("ann", "LEAVE")
    wait(28s)
    expect position_in(status("cy")) == 1
    if comes_back { expect join("bo") == "ADMITTED" }

    wait(5s)
    expect position_in(status("cy")) == if comes_back { 1 } else { 0 }
  })
}

test "an active shopper stays, and a silent one gives way to the next" {
  with_gate(idle: 10s, () => {
    enter("ann")
    _ = join("bo")
    for _ in 0..3 {
      wait(7s)
      _ = tasks.all(() => send("ann", "ASK browse"), () => echo_requests("worker"))
    }

    wait(7s)
    expect position_in(status("bo")) == 1
    wait(4s)
    expect receive("ann") == "BYE ended"
    expect status("bo") == "ADMITTED"
    expect position_in(join("ann", on: "ann again")) == 1
  })
}

test "waiting for a slow store isn't being idle" {
  with_gate(idle: 10s, () => {
    enter("ann")
    _ = send("ann", "ASK pay")
    wait(20s)
    echo_requests("worker")
    wait(7s)
    expect send("ann", "STATUS") == "REPLY ann pay\nADMITTED"
  })
}

test "after a restart, those inside have their whole idle time to come back" {
  with_gate(idle: 1m, () => {
    enter("ann")
    crash_and_restart(down_for: 5m, has_worker: false)
    wait(50s)
    expect join("ann", on: "ann again") == "ADMITTED"
  })
}

test "nobody who was inside when a shutdown began has lost their visit after it" {
  is_offline = each(true, false)
  quiet_for = each(0s, 24s, 28s)
  with_gate(limit: 2, idle: 30s, () => {
    for account in ["ann", "second"] { enter(account) }
    _ = if is_offline { call_back("bo") } else { join("bo") }
    _ = send("second", "LEAVE")
    wait(quiet_for)

    _ = send("ann", "ASK pay")  // The shutdown waits for this.
    send_sigterm()
    start([])
    for account in ["ann", "bo"] { expect join(account, on: "{account} again") == "ADMITTED" }
  })
}

// ## What counts as activity

// Runs `poll` each half second until it stops saying ADMITTED, and returns what it said then.
// Bo has to get the room when it's `due`, or in the two seconds after.
fn poll_until_visit_ends(due: MonotonicTime, poll: concurrent fn() -> Text) -> Text {
  (last_reply, _) = tasks.all(
    () => {
      var reply = "ADMITTED"
      while reply == "ADMITTED" and Clock.monotonic() < due + 3s {
        next = Clock.monotonic() + 500ms
        reply = poll().trim_prefix("ADMITTED\n")  // The goodbye may come right behind an answer.
        wait_until(next)
      }

      reply
    },
    () => expect_admission("bo", due),
  )
  last_reply
}

test "a shopper who only sends STATUS gives way after the idle time" {
  with_gate(idle: 3s, () => {
    enter("ann")
    due = Clock.monotonic() + 3s
    _ = join("bo")
    expect poll_until_visit_ends(due, () => send("ann", "STATUS")) == "BYE ended"
  })
}

test "a shopper who only reconnects gives way after the idle time" {
  with_gate(idle: 3s, () => {
    enter("ann")
    due = Clock.monotonic() + 3s
    _ = join("bo")
    _ = poll_until_visit_ends(due, () => join("ann", on: "ann at {Clock.now()}"))
    expect position_in(join("ann", on: "ann at last")) == 1
  })
}

test "a shopper who polls between requests has the idle time from the last request" {
  with_gate(idle: 3s, () => {
    enter("ann")
    told = Clock.monotonic()
    _ = join("bo")
    for tick in 1..=12 {
      wait_until(told + 500ms * tick)
      if tick % 4 == 0 {
        _ = write_bytes("ann", "ASK look\n", 1ms)
        expect send("worker", "REPLY {tick / 4} seen") == "REQUEST {tick / 4} ann look"
        expect receive("ann") == "REPLY seen"
      }

      expect send("ann", "STATUS") == "ADMITTED"
    }

    expect poll_until_visit_ends(told + 9s, () => send("ann", "STATUS")) == "BYE ended"
  })
}

test "a shopper who was offline at their turn has the idle time from when they're told" {
  with_gate(opens_in: 2s, idle: 3s, no_show: 5s, () => {
    turn = Clock.monotonic() + 2s
    expect call_back("ann").starts_with("EARLY ")
    wait_until(turn + 4s)
    expect join("ann") == "ADMITTED"
    due = Clock.monotonic() + 3s
    _ = join("bo")
    expect poll_until_visit_ends(due, () => send("ann", "STATUS")) == "BYE ended"
  })
}

type Move = status | reconnect | hang_up | ask(takes: Seconds, is_answered: Bool) | restart
type Moves = List<(Seconds, Move)> where it.size <= 8

test "whatever else a shopper does, only their first ADMITTED and their requests time the visit" (
  moves: Moves,
) {
  idle = 7s
  with_gate(idle: idle, () => {
    enter("ann")
    var due = Clock.monotonic() + idle, is_told = true, tab: Text? = "ann"
    _ = join("bo")
    for i, (pause, move) in moves {
      if Clock.monotonic() + 1s * pause > due - 500ms { continue }
      wait(1s * pause)
      if move is :reconnect or (tab is none and move is :status | :ask(_, _)) {
        tab = "tab {i}"
        expect join("ann", on: "tab {i}") == "ADMITTED"
        if not is_told { due = Clock.monotonic() + idle }
        is_told = true
      }

      match (move, tab) {
        (:status, some(open)) => expect send(open, "STATUS") == "ADMITTED"
        (:hang_up, some(open)) => close(open)
        (:ask(takes, is_answered), some(open)) => {
          round_trip(open, 1s * takes, is_answered)
          due = Clock.monotonic() + idle
          if not is_answered { add_worker("worker") }
        }
        (:restart, _) => {
          close("bo")
          crash_and_restart(has_worker: false)
          due = Clock.monotonic() + idle
          is_told = false
          add_worker("worker")
          _ = join("bo")
        }
        else => {}
      }

      if move is :hang_up | :restart { tab = none }
    }

    expect_admission("bo", due)
  })
}

// ## The time limit

test "a visit counts down from its first ADMITTED, and ends when its time is up" {
  with_visit(waiting: ["bo"], max_visit: 4s, told => {
    wait_until(told + 1.5s)
    expect send("ann", "STATUS") == "ADMITTED 3"
    wait_until(told + 2.5s)
    expect join("ann", on: "ann again") == "ADMITTED 2"
    wait_until(told + 3.5s)
    start_request(1, on: "ann again")
    post("worker", "REPLY 1 sold")
    expect receive("ann again") == "REPLY sold"

    wait_until(told + 4.2s)
    expect send("ann again", "ASK more") == "FAILED not_admitted"
    expect_goodbye("ann again", "BYE time_up", told + 4s)
    expect admission("bo") == "ADMITTED 4"
    expect receive("worker") == ""
    expect position_in(join("ann", on: "ann at last")) == 1
  })
}

test "a shopper who asks without a pause is out of time as soon as any other" {
  with_visit(waiting: ["bo"], max_visit: 4s, told => {
    post("ann", "ASK look\n".repeat(100).trim_end())
    var answered = 0, last_asked_at = told
    while receive("worker") != "" {
      last_asked_at = heard_at()
      answered += 1
      post("worker", "REPLY {answered} seen")
    }

    // Each round takes just over 100 ms.
    expect 3.89s < last_asked_at - told < 4s
    expect admission("bo") == "ADMITTED 4"
    expect 4s <= heard_at() - told <= 6s
    refusals = "FAILED not_admitted\n".repeat(100 - answered)
    expect receive("ann") == "{"REPLY seen\n".repeat(answered)}{refusals}BYE time_up"
  })
}

test "a visit that's out of time lasts until its request is answered" {
  with_visit(waiting: ["bo"], max_visit: 2s, told => {
    wait_until(told + 1s)
    start_request(1)
    wait_until(told + 4.5s)
    expect join("ann", on: "ann again") == "ADMITTED 0"
    expect send("ann again", "ASK more") == "FAILED busy"
    expect position_in(status("bo")) == 1

    wait_until(told + 5s)
    post("worker", "REPLY 1 sold")
    expect receive("ann") == "REPLY sold\nBYE replaced"
    expect_goodbye("ann again", "BYE time_up", told + 5s)
    expect admission("bo") == "ADMITTED 2"
  })
}

test "a request that's still queued when the time runs out is carried through" {
  outcome = each("REPLY sold", "FAILED unknown", "FAILED unsent")
  with_visit(waiting: ["bo"], max_visit: 2s, idle: 1s, told => {
    close("worker")
    _ = send("ann", "ASK pay")
    wait_until(told + 7s)
    if outcome != "FAILED unsent" {
      connect_to("worker", 9000)
      expect send("worker", "WORKER {worker_token}") == "READY\nREQUEST 1 ann pay"
      if outcome == "REPLY sold" { post("worker", "REPLY 1 sold") } else { close("worker") }
    }

    expect next_lines("ann") == outcome
    expect_goodbye("ann", "BYE time_up", heard_at())
  })
}

test "whichever end was due first gives the reason, and the time limit wins a tie" {
  (idle, goodbye) = each((3999ms, "BYE ended"), (4s, "BYE time_up"), (4001ms, "BYE time_up"))
  asks_too_late = each(false, true)
  with_visit(waiting: ["bo"], max_visit: 4s, idle: idle, told => {
    if asks_too_late {
      wait_until(told + 4s)
      expect send("ann", "ASK pay") == "FAILED not_admitted"
    }

    expect_goodbye("ann", goodbye, told + min(idle, 4s))
  })
}

test "a shopper who is offline at their turn has the no-show time, and then their whole visit" {
  comes_back = each(true, false)
  with_gate(opens_in: 2s, no_show: 10s, more_flags: "--max-visit 2s", () => {
    _ = call_back("ann")
    wait(10s)
    expect position_in(join("bo")) == 1
    due = Clock.monotonic() + 2s
    if comes_back {
      expect join("ann") == "ADMITTED 2"
      expect_goodbye("ann", "BYE time_up", due)
    }

    expect admission("bo") == "ADMITTED 2"
    expect 0s <= heard_at() - due <= 2s
  })
}

// ## Checkout

// Has Ann check out a second and a half into a visit of four, which adds three more.
fn with_checkout(idle: Duration = 5m, scene: fn(MonotonicTime)) {
  with_visit(waiting: ["bo"], max_visit: 4s, checkout: 3s, idle: idle, told => {
    wait_until(told + 1.4s)
    start_request(1)
    wait_until(told + 1.5s)
    post("worker", "CHECKOUT 1 card?")
    expect receive("ann") == "REPLY card?\nADMITTED 6"
    scene(told)
  })
}

test "a checkout adds time once in a visit" {
  with_checkout(told => {
    wait_until(told + 5.5s)
    start_request(2)
    post("worker", "CHECKOUT 2 card?")
    expect receive("ann") == "REPLY card?"
    expect send("ann", "STATUS") == "ADMITTED 2"
    expect_goodbye("ann", "BYE time_up", told + 7s)
  })
}

test "a shopper who is checking out can still go idle" {
  with_checkout(idle: 2s, told => expect_goodbye("ann", "BYE ended", told + 3.5s))
}

test "a checkout counts even if the time ran out during its request" {
  with_visit(waiting: ["bo"], max_visit: 2s, checkout: 6s, told => {
    wait_until(told + 1s)
    start_request(1)
    wait_until(told + 4.5s)
    post("worker", "CHECKOUT 1 card?")
    expect receive("ann") == "REPLY card?\nADMITTED 4"

    wait_until(told + 6s)
    start_request(2)
    post("worker", "REPLY 2 sold")
    expect receive("ann") == "REPLY sold"
    expect_goodbye("ann", "BYE time_up", told + 8s)
  })
}

test "a checkout that leaves no time brings no ADMITTED" {
  with_visit(waiting: ["bo"], max_visit: 2s, checkout: 1s, told => {
    wait_until(told + 1s)
    start_request(1)
    wait_until(told + 4.5s)
    post("worker", "CHECKOUT 1 card?")
    expect receive("ann") == "REPLY card?"
    expect_goodbye("ann", "BYE time_up", told + 4.5s)
  })
}

test "the added time is told to the account's current connection, even in the middle of a line" {
  beginning = each("", "STA")
  with_visit(waiting: ["bo"], max_visit: 4s, _ => {
    start_request(1)
    expect join("ann", on: "ann again") == "ADMITTED 4"
    _ = write_bytes("ann again", beginning, 1ms)
    post("worker", "CHECKOUT 1 card?")
    expect receive("ann again") == "ADMITTED 304"
    expect receive("ann") == "REPLY card?\nBYE replaced"
  })
}

test "after a restart, a visit starts afresh with its checkout time, and the next one without" {
  with_visit(waiting: ["bo"], max_visit: 4s, checkout: 3s, told => {
    wait_until(told + 2s)
    for connection in ["ann", "bo"] { close(connection) }
    crash_and_restart(down_for: 8s)
    _ = join("bo")
    wait(each(1s, 1m))

    due = Clock.monotonic() + 7s
    expect join("ann") == "ADMITTED 7"
    start_request(1)
    post("worker", "CHECKOUT 1 card?")
    expect receive("ann") == "REPLY card?"
    expect_goodbye("ann", "BYE time_up", due)
    expect admission("bo") == "ADMITTED 4"
  })
}

// ## DONE

test "with no time limit, a checkout is a plain reply, and DONE ends the visit for good" {
  with_visit(waiting: ["bo"], _ => {
    start_request(1)
    post("worker", "CHECKOUT 1 card?")
    expect receive("ann") == "REPLY card?"

    post("ann", "ASK pay\nASK more")
    expect receive("worker") == "REQUEST 2 ann pay"
    due = Clock.monotonic()
    post("worker", "DONE 2 paid")
    expect receive("ann") == "REPLY paid\nFAILED not_admitted"
    expect_goodbye("ann", "BYE done", due)
    expect admission("bo") == "ADMITTED"
    expect receive("worker") == ""

    crash_and_restart(has_worker: false)
    expect join("bo", on: "bo again") == "ADMITTED"
    expect position_in(join("ann", on: "ann again")) == 1
  })
}

test "DONE says goodbye on the account's current connection, and gives away one room" {
  is_leaving = each(false, true)
  with_visit(waiting: ["bo", "cy"], _ => {
    start_request(1)
    _ = if is_leaving { send("newer", leave_greeting("ann")) } else { join("ann", on: "newer") }
    due = Clock.monotonic()
    post("worker", "DONE 1 paid")
    expect receive("ann") == "REPLY paid\nBYE replaced"
    expect_goodbye("newer", if is_leaving { "BYE left" } else { "BYE done" }, due)
    expect admission("bo") == "ADMITTED"
    wait(3s)
    expect position_in(status("cy")) == 1
  })
}

test "DONE gives the reason even if the time ran out during its request" {
  with_visit(waiting: ["bo"], max_visit: 2s, told => {
    start_request(1)
    wait_until(told + 5s)
    post("worker", "DONE 1 paid")
    expect receive("ann") == "REPLY paid"
    expect_goodbye("ann", "BYE done", told + 5s)
  })
}

test "a DONE or a CHECKOUT for another request changes nothing" {
  line = each("DONE 2 paid", "CHECKOUT 2 card?")
  with_visit(waiting: ["bo"], max_visit: 10s, told => {
    start_request(1)
    expect send("worker", line) == "BYE bad_line"
    expect receive("ann") == "FAILED unknown"
    wait_until(told + 3.5s)
    expect send("ann", "STATUS") == "ADMITTED 7"
  })
}

// ## Every way to end a visit, together

type TimedMove = status | reconnect | ask(takes: Seconds, kind: protocol.ReplyKind) | restart
type TimedMoves = List<(Seconds, TimedMove)> where it.size <= 8

// The test's clock and the gate's are read a few milliseconds apart, which may cross a second.
fn says_time_left(line: Str, left: Duration) -> Bool {
  [left - 25ms, left + 25ms].any(time => line == "ADMITTED {time.ms().ceil_div(1000)}")
}

test "whatever a shopper and the store do, a visit ends when and why it should" (
  moves: TimedMoves,
) {
  (idle, max_visit, checkout) = (7s, 12s, 9s)
  with_visit(waiting: ["bo"], max_visit: max_visit, checkout: checkout, idle: idle, told => {
    var idle_at = told + idle, time_up_at = told + max_visit, has_checkout = false
    for (pause, move) in moves {
      if Clock.monotonic() + 1s * pause > min(idle_at, time_up_at) - 500ms { continue }
      wait(1s * pause)
      match move {
        :status => expect says_time_left(send("ann", "STATUS"), time_up_at - heard_at())
        :reconnect => {
          close("ann")
          expect says_time_left(join("ann"), time_up_at - heard_at())
        }
        :ask(takes, kind) => {
          post("ann", "ASK pay")
          id = next_request_id()
          wait(1s * takes)
          replied_at = Clock.monotonic()
          post("worker", "{if kind is :plain { "REPLY" } else { kind.name.upper_ascii() }} {id} ok")
          idle_at = replied_at + idle
          if kind is :checkout and not has_checkout {
            time_up_at += checkout
            has_checkout = true
            expect receive("ann").lines() is ["REPLY ok", update]
              and says_time_left(update, time_up_at - replied_at)
          } else if kind is :done or replied_at > time_up_at - 500ms {
            // The goodbye may come right behind the reply.
            (reason, due) = if kind is :done {
              ("done", replied_at)
            } else {
              ("time_up", max(replied_at, time_up_at))
            }

            rest = write_bytes_until("ann", "", 1m, reply => reply.is_closed())
            expect rest.bytes() == "REPLY ok\nBYE {reason}\n"
              and 0s <= Clock.monotonic() - due <= 2s
            return
          } else {
            expect receive("ann") == "REPLY ok"
          }
        }
        :restart => {
          close("ann")
          crash_and_restart()
          idle_at = Clock.monotonic() + idle
          time_up_at = Clock.monotonic() + max_visit + checkout
          has_checkout = true
          expect join("ann") == "ADMITTED 21"
        }
      }
    }

    expect_goodbye(
      "ann",
      if time_up_at <= idle_at { "BYE time_up" } else { "BYE ended" },
      min(idle_at, time_up_at),
    )
  })
}

test "a cut of the limit doesn't shorten a visit" {
  with_gate(max_limit: 100, more_flags: "--max-visit 20s", () => {
    expect (join("ann") + receive("ann")).ends_with("ADMITTED 20")
    _ = join("bo")
    (_, told) = tasks.all(healthy_window, () => {
      expect admission("bo") == "ADMITTED 20"
      heard_at()
    })

    _ = send("ann", "ASK browse")  // The store hangs, so the limit falls to one.
    expect_goodbye("bo", "BYE time_up", told + 20s)
  })
}

// ## While the end of a visit is being saved

test "a connection that's opened just as the time is up gets only the goodbye" {
  with_visit(waiting: ["bo"], max_visit: 2s, told => {
    wait_until(told + 2s)
    expect send("newer", "{join_greeting("ann")}\nASK more") == "BYE time_up"
    expect Clock.monotonic() - told < 2.1s
    expect receive("worker") == ""
  })
}

test "a shopper who is slow to read their last reply is still told why the visit ended" {
  end = each(End.all)
  body = "x".repeat(network_buffer * 2)
  with_last_request(end, verb => {
    _ = send("worker", "{verb} 1 {body}")
    expect admission("bo") == "ADMITTED 2"
    wait(15s)
    expect receive("ann") == "REPLY {body}\nBYE {end.name}"
  })
}

test "no request that races the last reply of a visit reaches the store" {
  end = each(End.all)
  with_last_request(end, verb => {
    add_worker("spare")
    (_, replies) = in_many_orders(
      () => tasks.all(
        () => { expect send("worker", "{verb} 1 paid") == "" },
        () => tasks.map_index(3, i => send("tab {i}", "{join_greeting("ann")}\nASK more")),
      )
    )
    expect not replies.has("")
    expect receive("ann").starts_with("REPLY paid")
    expect admission("bo") == "ADMITTED 2"
    expect receive("worker") + receive("spare") == ""
  })
}

// ## The end of a visit, in a shutdown

test "a shutdown saves a DONE, even if its shopper has closed the tab" {
  has_closed = each(false, true)
  with_visit(waiting: ["bo"], _ => {
    start_request(1)
    if has_closed { close("ann") }
    _ = tasks.all(
      () => send_sigterm(),
      () => {
        wait(1s)
        post("worker", "DONE 1 paid")
      },
    )
    if not has_closed { expect receive("ann") == "REPLY paid\nBYE done" }

    start([])
    expect join("ann", on: "ann again").starts_with("WAITING ")
  })
}

test "nobody loses their visit to time that passes during a shutdown" {
  with_gate(limit: 2, more_flags: "--max-visit 4s --checkout 3s", () => {
    for account in ["ann", "bo"] { _ = join(account) }
    wait(1s)
    _ = send("ann", "ASK pay")  // The shutdown waits for this.
    send_sigterm()
    start([])
    for account in ["ann", "bo"] { expect join(account, on: "{account} again") == "ADMITTED 7" }
  })
}

// ## Running short of connections

test "nobody is given a turn that there's no connection to take" {
  with_gate(max_limit: 100, max_connections: 4, () => {
    enter("ann")
    accounts = ["a", "b", "c", "d"]
    for account in accounts { _ = call_back(account) }
    for _ in 0..6 { healthy_window() }

    replies = accounts.map(account => call_back(account))
    expect not replies.has("BYE unavailable")
    expect replies.map(reply => position_in(reply)) == [0, 0, 1, 2]

    wait(40s)
    for account in ["a", "b"] {
      expect send(account, "LEAVE") == "BYE left"
      close(account)
    }

    wait(1s)
    expect ["c", "d"].all(account => call_back(account) == "ADMITTED")
  })
}

// Asks, and has the store answer with a line of `size` bytes, which is left unread.
fn leave_reply_unread(connection: Str, size: Size, next_lines: Str = "") {
  _ = write_bytes(connection, "ASK catalog\n{next_lines}", 1ms)
  id = next_request_id()
  _ = send("worker", "REPLY {id} {"x".repeat(size - "REPLY \n".size)}")
}

type Stall = silent | in_a_command | in_a_reply | in_an_update | in_a_goodbye

fn stall(connection: Str, how: Stall) {
  match how {
    :silent => {}
    :in_a_command => _ = write_bytes(connection, "STA", 1ms)
    :in_a_reply => leave_reply_unread(connection, network_buffer * 2)
    :in_an_update => leave_reply_unread(connection, network_buffer, "STATUS\nSTATUS\n")
    :in_a_goodbye => leave_reply_unread(connection, network_buffer, "HELLO\n")
  }
}

test "an account can't fill the gate with connections that it has replaced" {
  how = each(Stall.all)
  with_gate(max_connections: 4, () => {
    enter("eve")
    close("eve")
    for i in 0..4 {
      expect join("eve", on: "eve {i}") == "ADMITTED"
      stall("eve {i}", how)
    }

    wait(3s)
    expect join("ann") == "WAITING 1 120"
  })
}

test "a shopper who is slow to read a long reply still gets it" {
  with_visit(_ => {
    leave_reply_unread("ann", network_buffer * 2)
    wait(20s)
    expect receive("ann").size == network_buffer * 2 - 1
  })
}

type Rush = newcomers | one_newcomer_retrying | one_leaver_retrying | leavers_coming_back

test "whoever is waiting for a stalled disk, a shopper can still reconnect and ask" {
  rush = each(Rush.all)
  with_gate(max_connections: 16, () => {
    enter("ann")
    close("ann")
    for i in 0..16 { _ = call_back("waiting{i}") }

    set_disk_fault(:slow(50s))
    for i in 0..16 {
      match rush {
        :newcomers => _ = call_back("newcomer{i}")
        :one_newcomer_retrying => _ = call_back("newcomer")
        :one_leaver_retrying => leave_and_hang_up("waiting0")
        :leavers_coming_back => {
          leave_and_hang_up("waiting{i}")
          _ = call_back("waiting{i}")
        }
      }
    }

    expect join("ann") == "ADMITTED"
    _ = send("ann", "ASK browse")
    expect receive("worker") == "REQUEST 1 ann browse"
  })
}

fn leave_and_hang_up(account: Str) {
  _ = send(account, "{join_greeting(account)}\nLEAVE")
  close(account)
}

test "a rush to leave behind a stalled disk doesn't shut out the third of three shoppers" {
  with_gate(limit: 3, max_connections: 16, () => {
    for account in ["ann", "bo", "cy"] { enter_and_hang_up(account) }
    for i in 0..16 { _ = call_back("waiting{i}") }

    set_disk_fault(:slow(50s))
    for i in 0..16 { _ = send("waiting{i}", leave_greeting("waiting{i}")) }
    for account in ["ann", "bo", "cy"] { expect join(account) == "ADMITTED" }
  })
}

fn enter_and_hang_up(account: Str) {
  enter(account)
  close(account)
}

test "however many are leaving, and whatever holds them up, everyone inside can connect" {
  (connections, limit) = each((4, 1), (4, 3), (7, 2), (16, 1), (16, 6), (16, 12))
  (joins_first, waits_for_store) = (each(false, true), each(false, true))
  with_gate(limit: limit, max_connections: connections, () => {
    inside = List.filled_by(limit, i => "inside{i}")
    for account in inside { enter_and_hang_up(account) }
    waiting = List.filled_by(connections, i => "waiting{i}")
    for account in waiting { _ = call_back(account) }

    (leaving, staying) = if waits_for_store {
      (inside[1..], inside[..1])
    } else {
      (waiting[..], inside[..])
    }

    if waits_for_store {
      for account in leaving {
        add_worker("{account}'s worker")
        _ = send(account, "{join_greeting(account)}\nASK pay")
      }
    } else {
      set_disk_fault(:slow(50s))
    }

    for account in leaving {
      line = if joins_first { "{join_greeting(account)}\nLEAVE" } else { leave_greeting(account) }

      _ = send("{account} leaving", line)
      close("{account} leaving")
    }

    for account in staying { expect join(account) == "ADMITTED" }
  })
}

test "in a crowd behind a stalled disk, a LEAVE that's turned away keeps its place" {
  with_gate(max_connections: 16, () => {
    enter_and_hang_up("ann")
    accounts = ["bo", "cy", "di"]
    for account in accounts { _ = call_back(account) }
    crowd_the_gate()

    set_disk_fault(:slow(10s))
    expect accounts.map(account => send(account, leave_greeting(account)))
      == ["", "", "BYE unavailable"]
    expect call_back("newcomer") == "BYE unavailable"
    expect send("bo again", leave_greeting("bo")) == "BYE unknown"
    expect send("zed", leave_greeting("zed")) == "BYE left"
    expect join("ann") == "ADMITTED"

    set_disk_fault(:ok)
    wait(10s)
    for account in ["bo", "cy"] { expect receive(account) == "BYE left" }
    expect position_in(join("di", on: "di again")) == 1
  })
}

test "everyone who is connected can leave at once, from the line or from the store" {
  with_gate(limit: each(1, 12), max_connections: 16, () => {
    crowd_the_gate()
    set_disk_fault(:slow(3s))
    _ = tasks.map_index(12, i => send("crowd{i}", "LEAVE"))
    wait(10s)
    for i in 0..12 { expect receive("crowd{i}") == "BYE left" }
  })
}

// ## Pausing in a race, or on a bad disk

test "a shutdown answers a PAUSE that's being saved, and the pause outlasts it" {
  with_visit(waiting: ["bo", "cy"], _ => {
    set_disk_fault(:slow(3s))
    _ = tasks.all(pause_sale, () => {
      _ = tasks.sleep(1s)
      set_disk_fault(:ok)
      send_sigterm()
    })

    start([])
    expect join("bo", on: "bo again") == "WAITING 1 120 paused"
  })
}

// ## Running short of memory

test "a long line that there's no room for is refused, and the connection carries on" {
  long = "x".repeat(60_000)
  with_visit(waiting: ["bo"], _ => {
    runtime.simulate_memory_shortage(true)
    expect send("ann", "ASK {long}\nSTATUS") == "FAILED unsent\nADMITTED"
    expect send("bo", "ASK {long}") == "FAILED not_admitted\nWAITING 1 120"
    expect send("bo", "LEAVE {long}") == "BYE bad_line"

    runtime.simulate_memory_shortage(false)
    post("ann", "ASK {long}")
    echo_requests("worker")
    expect receive("ann") == "REPLY ann {long}"
  })
}

test "a long reply waits for room, and that isn't part of its worker's time" {
  body = "x".repeat(60_000)
  with_visit(waiting: ["bo"], _ => {
    start_request(1)
    runtime.simulate_memory_shortage(true)
    expect write_bytes("worker", "REPLY 1 {body}", 2m).bytes() == ""

    runtime.simulate_memory_shortage(false)
    wait(20s)
    expect send("worker", "!") == ""
    expect receive("ann") == "REPLY {body}!"
    start_request(2)
  })
}

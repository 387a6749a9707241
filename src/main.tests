// These tests run the real main on a simulated network, disk and clock.
import runtime
import tasks
import server/scenarios {
  close, connect_to, power_loss, run_command, send_sigterm, set_disk_fault, start, stored_rows,
  wait, write_bytes, write_bytes_until,
}
import ./scenes/helpers {
  add_worker, addresses, admission, call_back, count_admitted, count_inside, crash_and_restart,
  crowd_the_gate, echo_requests, End, enter, expect_admission, expect_goodbye, healthy_window,
  heard_at, in_many_orders, join, join_greeting, leave_greeting, network_buffer, next_lines,
  next_request_id, other_token, pause_sale, position_in, post, raise_limit, receive, resume_sale,
  round_trip, saved_limit, Seconds, send, start_request, status, tell_gate, wait_until, with_gate,
  with_last_request, with_machine, with_rising_limit, with_visit, worker_token,
}

with scenarios

test "the gate doesn't start with a key that could be guessed" {
  with_machine(key: "short", () => {
    outcome = run_command("{addresses} --opens {Clock.now()}")
    expect outcome.exit_code == 2 and outcome.stderr.contains("PASS_KEY")
  })
}

// ## The draw

test "the folder of a sale that has opened can't be used for another" {
  with_gate(() => {
    wait(1s)
    power_loss()
    outcome = run_command("{addresses} --opens {Clock.now() + 24h}")
    expect outcome.exit_code == 2 and outcome.stderr.contains("another time")
  })
}

test "a crowd that's larger than the gate's connections all get into the draw" {
  with_gate(opens_in: 10s, max_connections: 4, () => {
    accounts = List.filled_by(10, i => "early{i}")
    for account in accounts[..3] { expect not join(account).contains("BYE") }
    for account in accounts[3..] {
      reply = join(account)
      expect reply.starts_with("EARLY ") and reply.ends_with("\nBYE crowded")
      close(account)
    }

    wait(10s)
    positions = accounts.map(account => {
      reply = join(account, on: "{account} again")

      // This may have taken the last connection. The next update frees another.
      if reply == "ADMITTED" { wait(5s) }
      position_in(reply)
    })

    expect positions.sorted() == List.filled_by(10, i => i)
  })
}

// ## Requests

test "a shutdown waits for the reply to a request that a worker has" {
  with_visit(_ => {
    _ = send("ann", "ASK buy lamp")
    _ = tasks.all(
      () => send_sigterm(),
      () => {
        wait(1s)
        echo_requests("worker")
      },
    )
    expect receive("ann") == "REPLY ann buy lamp\nBYE unavailable"
  })
}

test "a shutdown that runs out of time tells each shopper whether the store saw their request" {
  with_gate(limit: 2, () => {
    for account in ["ann", "bo"] {
      enter(account)
      _ = send(account, "ASK pay")
    }

    send_sigterm()
    expect receive("ann") == "FAILED unknown\nBYE unavailable"
    expect receive("bo") == "FAILED unsent\nBYE unavailable"
    expect receive("worker") == "REQUEST 1 ann pay\nBYE unavailable"
  })
}

// ## Pacing

test "the limit climbs a step for each healthy window, and lag halves it without ejecting anyone" {
  with_gate(max_limit: 100, () => {
    enter("ann")
    accounts = ["a", "b", "c", "d", "e", "f"]
    for account in accounts { _ = join(account) }
    wait(5s)
    expect position_in(status("a")) == 1

    for _ in 0..5 { healthy_window() }
    expect accounts.map(account => position_in(status(account))) == [0, 0, 0, 0, 0, 1]

    // The store hangs with six inside, so the limit falls to three.
    _ = send("ann", "ASK browse")
    wait(3s)
    echo_requests("worker")
    wait(2s)
    expect accounts.map(account => position_in(status(account))) == [0, 0, 0, 0, 0, 1]

    // The cut outlasts a restart.
    crash_and_restart()
    for account in accounts[..4] {
      expect position_in(join("f", on: "f before {account}")) == 1
      expect join(account, on: "{account} again") == "ADMITTED"
      expect send("{account} again", "LEAVE") == "BYE left"
      wait(1s)
    }

    expect join("f", on: "f at last") == "ADMITTED"
  })
}

test "how often one shopper asks doesn't change whether another's wait counts as lag" {
  (inside, is_lag) = each((2, true), (9, true), (10, false))
  requests = each(1, 30)
  with_gate(limit: inside, max_limit: 100, window: 10s, () => {
    accounts = List.filled_by(inside, i => "shopper{i}")
    for account in accounts { enter(account) }
    _ = join("ann")

    // In one window, the store hangs on the first shopper, and answers the rest at once.
    _ = send(accounts[0], "ASK pay")
    spares = List.filled_by(inside, i => "spare {i}")
    for spare in spares { add_worker(spare) }
    _ = tasks.all(
      () => write_bytes(accounts[1], "ASK browse\n".repeat(requests), 1s),
      () => tasks.map(accounts[2..], account => send(account, "ASK browse")),
      () => tasks.map(spares, spare => echo_requests(spare)),
    )

    wait(10s)
    expect position_in(status("ann")) == if is_lag { 1 } else { 0 }
  })
}

test "a worker that crashes at once has the limit cut" {
  with_gate(max_limit: 100, () => {
    enter("ann")
    for account in ["a", "b"] { _ = join(account) }
    healthy_window()
    wait(2s)
    expect status("a") == "ADMITTED"

    _ = tasks.all(
      () => { expect send("ann", "ASK browse") == "FAILED unknown" },
      () => {
        _ = receive("worker")
        close("worker")
      },
    )
    add_worker("new worker")
    wait(2s)
    expect send("a", "LEAVE") == "BYE left"
    wait(1s)
    expect position_in(status("b")) == 1
  })
}

test "the limit rises a step in a window, however many replies are timely" {
  with_gate(max_limit: 100, () => {
    enter("ann")
    accounts = List.filled_by(12, i => "shopper{i}")
    for account in accounts { _ = join(account) }

    // These five seconds overlap three or four windows.
    until = Clock.monotonic() + 5s
    _ = tasks.all(
      () => while Clock.monotonic() < until { _ = send("ann", "ASK browse") },
      () => echo_requests("worker"),
    )
    wait(2s)
    expect 3 <= accounts.count(account => status(account) == "ADMITTED") <= 4
  })
}

test "the gate doesn't start with settings that make no sense" {
  flags = each(
    "--min-limit 0",
    "--min-limit 9 --max-limit 8",
    "--window 0s",
    "--target 0s",
    "--idle 0s",
    "--max-visit 0s",
    "--checkout 0s",
    "--min-limit 4 --max-connections 4",
  )
  with_machine(() => {
    expect run_command("{addresses} --opens {Clock.now()} {flags}").exit_code == 2
  })
}

// ## Idle visits

test "a turn is held for 30 seconds for a shopper who is offline" {
  comes_back = each(true, false)
  with_visit(waiting: ["bo", "cy"], _ => {
    close("bo")
    _ = send("ann", "LEAVE")
    wait(28s)
    expect position_in(status("cy")) == 1
    if comes_back { expect join("bo") == "ADMITTED" }

    wait(5s)
    expect position_in(status("cy")) == if comes_back { 1 } else { 0 }
  })
}

test "an active shopper stays, and a silent one gives way to the next" {
  with_gate(idle: 10s, () => {
    enter("ann")
    _ = join("bo")
    for _ in 0..3 {
      wait(7s)
      _ = tasks.all(() => send("ann", "ASK browse"), () => echo_requests("worker"))
    }

    wait(7s)
    expect position_in(status("bo")) == 1
    wait(4s)
    expect receive("ann") == "BYE ended"
    expect status("bo") == "ADMITTED"
    expect position_in(join("ann", on: "ann again")) == 1
  })
}

test "waiting for a slow store isn't being idle" {
  with_gate(idle: 10s, () => {
    enter("ann")
    _ = send("ann", "ASK pay")
    wait(20s)
    echo_requests("worker")
    wait(7s)
    expect send("ann", "STATUS") == "REPLY ann pay\nADMITTED"
  })
}

test "after a restart, those inside have their whole idle time to come back" {
  with_gate(idle: 1m, () => {
    enter("ann")
    crash_and_restart(down_for: 5m, has_worker: false)
    wait(50s)
    expect join("ann", on: "ann again") == "ADMITTED"
  })
}

test "nobody who was inside when a shutdown began has lost their visit after it" {
  is_offline = each(true, false)
  quiet_for = each(0s, 24s, 28s)
  with_gate(limit: 2, idle: 30s, () => {
    for account in ["ann", "second"] { enter(account) }
    _ = if is_offline { call_back("bo") } else { join("bo") }
    _ = send("second", "LEAVE")
    wait(quiet_for)

    _ = send("ann", "ASK pay")  // The shutdown waits for this.
    send_sigterm()
    start([])
    for account in ["ann", "bo"] { expect join(account, on: "{account} again") == "ADMITTED" }
  })
}

// ## What counts as activity

// Runs `poll` each half second until it stops saying ADMITTED, and returns what it said then.
// Bo has to get the room when it's `due`, or in the two seconds after.
fn poll_until_visit_ends(due: MonotonicTime, poll: concurrent fn() -> Text) -> Text {
  (last_reply, _) = tasks.all(
    () => {
      var reply = "ADMITTED"
      while reply == "ADMITTED" and Clock.monotonic() < due + 3s {
        next = Clock.monotonic() + 500ms
        reply = poll().trim_prefix("ADMITTED\n")  // The goodbye may come right behind an answer.
        wait_until(next)
      }

      reply
    },
    () => expect_admission("bo", due),
  )
  last_reply
}

test "a shopper who only sends STATUS gives way after the idle time" {
  with_gate(idle: 3s, () => {
    enter("ann")
    due = Clock.monotonic() + 3s
    _ = join("bo")
    expect poll_until_visit_ends(due, () => send("ann", "STATUS")) == "BYE ended"
  })
}

test "a shopper who only reconnects gives way after the idle time" {
  with_gate(idle: 3s, () => {
    enter("ann")
    due = Clock.monotonic() + 3s
    _ = join("bo")
    _ = poll_until_visit_ends(due, () => join("ann", on: "ann at {Clock.now()}"))
    expect position_in(join("ann", on: "ann at last")) == 1
  })
}

test "a shopper who polls between requests has the idle time from the last request" {
  with_gate(idle: 3s, () => {
    enter("ann")
    told = Clock.monotonic()
    _ = join("bo")
    for tick in 1..=12 {
      wait_until(told + 500ms * tick)
      if tick % 4 == 0 {
        _ = write_bytes("ann", "ASK look\n", 1ms)
        expect send("worker", "REPLY {tick / 4} seen") == "REQUEST {tick / 4} ann look"
        expect receive("ann") == "REPLY seen"
      }

      expect send("ann", "STATUS") == "ADMITTED"
    }

    expect poll_until_visit_ends(told + 9s, () => send("ann", "STATUS")) == "BYE ended"
  })
}

test "a shopper who was offline at their turn has the idle time from when they're told" {
  with_gate(opens_in: 2s, idle: 3s, no_show: 5s, () => {
    turn = Clock.monotonic() + 2s
    expect call_back("ann").starts_with("EARLY ")
    wait_until(turn + 4s)
    expect join("ann") == "ADMITTED"
    due = Clock.monotonic() + 3s
    _ = join("bo")
    expect poll_until_visit_ends(due, () => send("ann", "STATUS")) == "BYE ended"
  })
}

type Move = status | reconnect | hang_up | ask(takes: Seconds, is_answered: Bool) | restart
type Moves = List<(Seconds, Move)> where it.size <= 8

test "whatever else a shopper does, only their first ADMITTED and their requests time the visit" (
  moves: Moves,
) {
  idle = 7s
  with_gate(idle: idle, () => {
    enter("ann")
    var due = Clock.monotonic() + idle, is_told = true, tab: Text? = "ann"
    _ = join("bo")
    for i, (pause, move) in moves {
      if Clock.monotonic() + 1s * pause > due - 500ms { continue }
      wait(1s * pause)
      if move is :reconnect or (tab is none and move is :status | :ask(_, _)) {
        tab = "tab {i}"
        expect join("ann", on: "tab {i}") == "ADMITTED"
        if not is_told { due = Clock.monotonic() + idle }
        is_told = true
      }

      match (move, tab) {
        (:status, some(open)) => expect send(open, "STATUS") == "ADMITTED"
        (:hang_up, some(open)) => close(open)
        (:ask(takes, is_answered), some(open)) => {
          round_trip(open, 1s * takes, is_answered)
          due = Clock.monotonic() + idle
          if not is_answered { add_worker("worker") }
        }
        (:restart, _) => {
          close("bo")
          crash_and_restart(has_worker: false)
          due = Clock.monotonic() + idle
          is_told = false
          add_worker("worker")
          _ = join("bo")
        }
        else => {}
      }

      if move is :hang_up | :restart { tab = none }
    }

    expect_admission("bo", due)
  })
}

// ## The time limit

test "a visit counts down from its first ADMITTED, and ends when its time is up" {
  with_visit(waiting: ["bo"], max_visit: 4s, told => {
    wait_until(told + 1.5s)
    expect send("ann", "STATUS") == "ADMITTED 3"
    wait_until(told + 2.5s)
    expect join("ann", on: "ann again") == "ADMITTED 2"
    wait_until(told + 3.5s)
    start_request(1, on: "ann again")
    post("worker", "REPLY 1 sold")
    expect receive("ann again") == "REPLY sold"

    wait_until(told + 4.2s)
    expect send("ann again", "ASK more") == "FAILED not_admitted"
    expect_goodbye("ann again", "BYE time_up", told + 4s)
    expect admission("bo") == "ADMITTED 4"
    expect receive("worker") == ""
    expect position_in(join("ann", on: "ann at last")) == 1
  })
}

test "a shopper who asks without a pause is out of time as soon as any other" {
  with_visit(waiting: ["bo"], max_visit: 4s, told => {
    post("ann", "ASK look\n".repeat(100).trim_end())
    var answered = 0, last_asked_at = told
    while receive("worker") != "" {
      last_asked_at = heard_at()
      answered += 1
      post("worker", "REPLY {answered} seen")
    }

    // Each round takes just over 100 ms.
    expect 3.89s < last_asked_at - told < 4s
    expect admission("bo") == "ADMITTED 4"
    expect 4s <= heard_at() - told <= 6s
    refusals = "FAILED not_admitted\n".repeat(100 - answered)
    expect receive("ann") == "{"REPLY seen\n".repeat(answered)}{refusals}BYE time_up"
  })
}

test "a visit that's out of time lasts until its request is answered" {
  with_visit(waiting: ["bo"], max_visit: 2s, told => {
    wait_until(told + 1s)
    start_request(1)
    wait_until(told + 4.5s)
    expect join("ann", on: "ann again") == "ADMITTED 0"
    expect send("ann again", "ASK more") == "FAILED busy"
    expect position_in(status("bo")) == 1

    wait_until(told + 5s)
    post("worker", "REPLY 1 sold")
    expect receive("ann") == "REPLY sold\nBYE replaced"
    expect_goodbye("ann again", "BYE time_up", told + 5s)
    expect admission("bo") == "ADMITTED 2"
  })
}

test "a request that's still queued when the time runs out is carried through" {
  outcome = each("REPLY sold", "FAILED unknown", "FAILED unsent")
  with_visit(waiting: ["bo"], max_visit: 2s, idle: 1s, told => {
    close("worker")
    _ = send("ann", "ASK pay")
    wait_until(told + 7s)
    if outcome != "FAILED unsent" {
      connect_to("worker", 9000)
      expect send("worker", "WORKER {worker_token}") == "READY\nREQUEST 1 ann pay"
      if outcome == "REPLY sold" { post("worker", "REPLY 1 sold") } else { close("worker") }
    }

    expect next_lines("ann") == outcome
    expect_goodbye("ann", "BYE time_up", heard_at())
  })
}

test "whichever end was due first gives the reason, and the time limit wins a tie" {
  (idle, goodbye) = each((3999ms, "BYE ended"), (4s, "BYE time_up"), (4001ms, "BYE time_up"))
  asks_too_late = each(false, true)
  with_visit(waiting: ["bo"], max_visit: 4s, idle: idle, told => {
    if asks_too_late {
      wait_until(told + 4s)
      expect send("ann", "ASK pay") == "FAILED not_admitted"
    }

    expect_goodbye("ann", goodbye, told + min(idle, 4s))
  })
}

test "a shopper who is offline at their turn has the no-show time, and then their whole visit" {
  comes_back = each(true, false)
  with_gate(opens_in: 2s, no_show: 10s, more_flags: "--max-visit 2s", () => {
    _ = call_back("ann")
    wait(10s)
    expect position_in(join("bo")) == 1
    due = Clock.monotonic() + 2s
    if comes_back {
      expect join("ann") == "ADMITTED 2"
      expect_goodbye("ann", "BYE time_up", due)
    }

    expect admission("bo") == "ADMITTED 2"
    expect 0s <= heard_at() - due <= 2s
  })
}

// ## Checkout

// Has Ann check out a second and a half into a visit of four, which adds three more.
fn with_checkout(idle: Duration = 5m, scene: fn(MonotonicTime)) {
  with_visit(waiting: ["bo"], max_visit: 4s, checkout: 3s, idle: idle, told => {
    wait_until(told + 1.4s)
    start_request(1)
    wait_until(told + 1.5s)
    post("worker", "CHECKOUT 1 card?")
    expect receive("ann") == "REPLY card?\nADMITTED 6"
    scene(told)
  })
}

test "a checkout adds time once in a visit" {
  with_checkout(told => {
    wait_until(told + 5.5s)
    start_request(2)
    post("worker", "CHECKOUT 2 card?")
    expect receive("ann") == "REPLY card?"
    expect send("ann", "STATUS") == "ADMITTED 2"
    expect_goodbye("ann", "BYE time_up", told + 7s)
  })
}

test "a shopper who is checking out can still go idle" {
  with_checkout(idle: 2s, told => expect_goodbye("ann", "BYE ended", told + 3.5s))
}

test "a checkout counts even if the time ran out during its request" {
  with_visit(waiting: ["bo"], max_visit: 2s, checkout: 6s, told => {
    wait_until(told + 1s)
    start_request(1)
    wait_until(told + 4.5s)
    post("worker", "CHECKOUT 1 card?")
    expect receive("ann") == "REPLY card?\nADMITTED 4"

    wait_until(told + 6s)
    start_request(2)
    post("worker", "REPLY 2 sold")
    expect receive("ann") == "REPLY sold"
    expect_goodbye("ann", "BYE time_up", told + 8s)
  })
}

test "a checkout that leaves no time brings no ADMITTED" {
  with_visit(waiting: ["bo"], max_visit: 2s, checkout: 1s, told => {
    wait_until(told + 1s)
    start_request(1)
    wait_until(told + 4.5s)
    post("worker", "CHECKOUT 1 card?")
    expect receive("ann") == "REPLY card?"
    expect_goodbye("ann", "BYE time_up", told + 4.5s)
  })
}

test "the added time is told to the account's current connection, even in the middle of a line" {
  beginning = each("", "STA")
  with_visit(waiting: ["bo"], max_visit: 4s, _ => {
    start_request(1)
    expect join("ann", on: "ann again") == "ADMITTED 4"
    _ = write_bytes("ann again", beginning, 1ms)
    post("worker", "CHECKOUT 1 card?")
    expect receive("ann again") == "ADMITTED 304"
    expect receive("ann") == "REPLY card?\nBYE replaced"
  })
}

test "after a restart, a visit starts afresh with its checkout time, and the next one without" {
  with_visit(waiting: ["bo"], max_visit: 4s, checkout: 3s, told => {
    wait_until(told + 2s)
    for connection in ["ann", "bo"] { close(connection) }
    crash_and_restart(down_for: 8s)
    _ = join("bo")
    wait(each(1s, 1m))

    due = Clock.monotonic() + 7s
    expect join("ann") == "ADMITTED 7"
    start_request(1)
    post("worker", "CHECKOUT 1 card?")
    expect receive("ann") == "REPLY card?"
    expect_goodbye("ann", "BYE time_up", due)
    expect admission("bo") == "ADMITTED 4"
  })
}

// ## DONE

test "with no time limit, a checkout is a plain reply, and DONE ends the visit for good" {
  with_visit(waiting: ["bo"], _ => {
    start_request(1)
    post("worker", "CHECKOUT 1 card?")
    expect receive("ann") == "REPLY card?"

    post("ann", "ASK pay\nASK more")
    expect receive("worker") == "REQUEST 2 ann pay"
    due = Clock.monotonic()
    post("worker", "DONE 2 paid")
    expect receive("ann") == "REPLY paid\nFAILED not_admitted"
    expect_goodbye("ann", "BYE done", due)
    expect admission("bo") == "ADMITTED"
    expect receive("worker") == ""

    crash_and_restart(has_worker: false)
    expect join("bo", on: "bo again") == "ADMITTED"
    expect position_in(join("ann", on: "ann again")) == 1
  })
}

test "DONE says goodbye on the account's current connection, and gives away one room" {
  is_leaving = each(false, true)
  with_visit(waiting: ["bo", "cy"], _ => {
    start_request(1)
    _ = if is_leaving { send("newer", leave_greeting("ann")) } else { join("ann", on: "newer") }
    due = Clock.monotonic()
    post("worker", "DONE 1 paid")
    expect receive("ann") == "REPLY paid\nBYE replaced"
    expect_goodbye("newer", if is_leaving { "BYE left" } else { "BYE done" }, due)
    expect admission("bo") == "ADMITTED"
    wait(3s)
    expect position_in(status("cy")) == 1
  })
}

test "DONE gives the reason even if the time ran out during its request" {
  with_visit(waiting: ["bo"], max_visit: 2s, told => {
    start_request(1)
    wait_until(told + 5s)
    post("worker", "DONE 1 paid")
    expect receive("ann") == "REPLY paid"
    expect_goodbye("ann", "BYE done", told + 5s)
  })
}

test "a DONE or a CHECKOUT for another request changes nothing" {
  line = each("DONE 2 paid", "CHECKOUT 2 card?")
  with_visit(waiting: ["bo"], max_visit: 10s, told => {
    start_request(1)
    expect send("worker", line) == "BYE bad_line"
    expect receive("ann") == "FAILED unknown"
    wait_until(told + 3.5s)
    expect send("ann", "STATUS") == "ADMITTED 7"
  })
}

// ## Every way to end a visit, together

type TimedMove = status | reconnect | ask(takes: Seconds, kind: protocol.ReplyKind) | restart
type TimedMoves = List<(Seconds, TimedMove)> where it.size <= 8

// The test's clock and the gate's are read a few milliseconds apart, which may cross a second.
fn says_time_left(line: Str, left: Duration) -> Bool {
  [left - 25ms, left + 25ms].any(time => line == "ADMITTED {time.ms().ceil_div(1000)}")
}

test "whatever a shopper and the store do, a visit ends when and why it should" (
  moves: TimedMoves,
) {
  (idle, max_visit, checkout) = (7s, 12s, 9s)
  with_visit(waiting: ["bo"], max_visit: max_visit, checkout: checkout, idle: idle, told => {
    var idle_at = told + idle, time_up_at = told + max_visit, has_checkout = false
    for (pause, move) in moves {
      if Clock.monotonic() + 1s * pause > min(idle_at, time_up_at) - 500ms { continue }
      wait(1s * pause)
      match move {
        :status => expect says_time_left(send("ann", "STATUS"), time_up_at - heard_at())
        :reconnect => {
          close("ann")
          expect says_time_left(join("ann"), time_up_at - heard_at())
        }
        :ask(takes, kind) => {
          post("ann", "ASK pay")
          id = next_request_id()
          wait(1s * takes)
          replied_at = Clock.monotonic()
          post("worker", "{if kind is :plain { "REPLY" } else { kind.name.upper_ascii() }} {id} ok")
          idle_at = replied_at + idle
          if kind is :checkout and not has_checkout {
            time_up_at += checkout
            has_checkout = true
            expect receive("ann").lines() is ["REPLY ok", update]
              and says_time_left(update, time_up_at - replied_at)
          } else if kind is :done or replied_at > time_up_at - 500ms {
            // The goodbye may come right behind the reply.
            (reason, due) = if kind is :done {
              ("done", replied_at)
            } else {
              ("time_up", max(replied_at, time_up_at))
            }

            rest = write_bytes_until("ann", "", 1m, reply => reply.is_closed())
            expect rest.bytes() == "REPLY ok\nBYE {reason}\n"
              and 0s <= Clock.monotonic() - due <= 2s
            return
          } else {
            expect receive("ann") == "REPLY ok"
          }
        }
        :restart => {
          close("ann")
          crash_and_restart()
          idle_at = Clock.monotonic() + idle
          time_up_at = Clock.monotonic() + max_visit + checkout
          has_checkout = true
          expect join("ann") == "ADMITTED 21"
        }
      }
    }

    expect_goodbye(
      "ann",
      if time_up_at <= idle_at { "BYE time_up" } else { "BYE ended" },
      min(idle_at, time_up_at),
    )
  })
}

test "a cut of the limit doesn't shorten a visit" {
  with_gate(max_limit: 100, more_flags: "--max-visit 20s", () => {
    expect (join("ann") + receive("ann")).ends_with("ADMITTED 20")
    _ = join("bo")
    (_, told) = tasks.all(healthy_window, () => {
      expect admission("bo") == "ADMITTED 20"
      heard_at()
    })

    _ = send("ann", "ASK browse")  // The store hangs, so the limit falls to one.
    expect_goodbye("bo", "BYE time_up", told + 20s)
  })
}

// ## While the end of a visit is being saved

test "a connection that's opened just as the time is up gets only the goodbye" {
  with_visit(waiting: ["bo"], max_visit: 2s, told => {
    wait_until(told + 2s)
    expect send("newer", "{join_greeting("ann")}\nASK more") == "BYE time_up"
    expect Clock.monotonic() - told < 2.1s
    expect receive("worker") == ""
  })
}

test "a shopper who is slow to read their last reply is still told why the visit ended" {
  end = each(End.all)
  body = "x".repeat(network_buffer * 2)
  with_last_request(end, verb => {
    _ = send("worker", "{verb} 1 {body}")
    expect admission("bo") == "ADMITTED 2"
    wait(15s)
    expect receive("ann") == "REPLY {body}\nBYE {end.name}"
  })
}

test "no request that races the last reply of a visit reaches the store" {
  end = each(End.all)
  with_last_request(end, verb => {
    add_worker("spare")
    (_, replies) = in_many_orders(
      () => tasks.all(
        () => { expect send("worker", "{verb} 1 paid") == "" },
        () => tasks.map_index(3, i => send("tab {i}", "{join_greeting("ann")}\nASK more")),
      )
    )
    expect not replies.has("")
    expect receive("ann").starts_with("REPLY paid")
    expect admission("bo") == "ADMITTED 2"
    expect receive("worker") + receive("spare") == ""
  })
}

// ## The end of a visit, in a shutdown

test "a shutdown saves a DONE, even if its shopper has closed the tab" {
  has_closed = each(false, true)
  with_visit(waiting: ["bo"], _ => {
    start_request(1)
    if has_closed { close("ann") }
    _ = tasks.all(
      () => send_sigterm(),
      () => {
        wait(1s)
        post("worker", "DONE 1 paid")
      },
    )
    if not has_closed { expect receive("ann") == "REPLY paid\nBYE done" }

    start([])
    expect join("ann", on: "ann again").starts_with("WAITING ")
  })
}

test "nobody loses their visit to time that passes during a shutdown" {
  with_gate(limit: 2, more_flags: "--max-visit 4s --checkout 3s", () => {
    for account in ["ann", "bo"] { _ = join(account) }
    wait(1s)
    _ = send("ann", "ASK pay")  // The shutdown waits for this.
    send_sigterm()
    start([])
    for account in ["ann", "bo"] { expect join(account, on: "{account} again") == "ADMITTED 7" }
  })
}

// ## Running short of connections

test "nobody is given a turn that there's no connection to take" {
  with_gate(max_limit: 100, max_connections: 4, () => {
    enter("ann")
    accounts = ["a", "b", "c", "d"]
    for account in accounts { _ = call_back(account) }
    for _ in 0..6 { healthy_window() }

    replies = accounts.map(account => call_back(account))
    expect not replies.has("BYE unavailable")
    expect replies.map(reply => position_in(reply)) == [0, 0, 1, 2]

    wait(40s)
    for account in ["a", "b"] {
      expect send(account, "LEAVE") == "BYE left"
      close(account)
    }

    wait(1s)
    expect ["c", "d"].all(account => call_back(account) == "ADMITTED")
  })
}

// Asks, and has the store answer with a line of `size` bytes, which is left unread.
fn leave_reply_unread(connection: Str, size: Size, next_lines: Str = "") {
  _ = write_bytes(connection, "ASK catalog\n{next_lines}", 1ms)
  id = next_request_id()
  _ = send("worker", "REPLY {id} {"x".repeat(size - "REPLY \n".size)}")
}

type Stall = silent | in_a_command | in_a_reply | in_an_update | in_a_goodbye

fn stall(connection: Str, how: Stall) {
  match how {
    :silent => {}
    :in_a_command => _ = write_bytes(connection, "STA", 1ms)
    :in_a_reply => leave_reply_unread(connection, network_buffer * 2)
    :in_an_update => leave_reply_unread(connection, network_buffer, "STATUS\nSTATUS\n")
    :in_a_goodbye => leave_reply_unread(connection, network_buffer, "HELLO\n")
  }
}

test "an account can't fill the gate with connections that it has replaced" {
  how = each(Stall.all)
  with_gate(max_connections: 4, () => {
    enter("eve")
    close("eve")
    for i in 0..4 {
      expect join("eve", on: "eve {i}") == "ADMITTED"
      stall("eve {i}", how)
    }

    wait(3s)
    expect join("ann") == "WAITING 1 120"
  })
}

test "a shopper who is slow to read a long reply still gets it" {
  with_visit(_ => {
    leave_reply_unread("ann", network_buffer * 2)
    wait(20s)
    expect receive("ann").size == network_buffer * 2 - 1
  })
}

type Rush = newcomers | one_newcomer_retrying | one_leaver_retrying | leavers_coming_back

test "whoever is waiting for a stalled disk, a shopper can still reconnect and ask" {
  rush = each(Rush.all)
  with_gate(max_connections: 16, () => {
    enter("ann")
    close("ann")
    for i in 0..16 { _ = call_back("waiting{i}") }

    set_disk_fault(:slow(50s))
    for i in 0..16 {
      match rush {
        :newcomers => _ = call_back("newcomer{i}")
        :one_newcomer_retrying => _ = call_back("newcomer")
        :one_leaver_retrying => leave_and_hang_up("waiting0")
        :leavers_coming_back => {
          leave_and_hang_up("waiting{i}")
          _ = call_back("waiting{i}")
        }
      }
    }

    expect join("ann") == "ADMITTED"
    _ = send("ann", "ASK browse")
    expect receive("worker") == "REQUEST 1 ann browse"
  })
}

fn leave_and_hang_up(account: Str) {
  _ = send(account, "{join_greeting(account)}\nLEAVE")
  close(account)
}

test "a rush to leave behind a stalled disk doesn't shut out the third of three shoppers" {
  with_gate(limit: 3, max_connections: 16, () => {
    for account in ["ann", "bo", "cy"] { enter_and_hang_up(account) }
    for i in 0..16 { _ = call_back("waiting{i}") }

    set_disk_fault(:slow(50s))
    for i in 0..16 { _ = send("waiting{i}", leave_greeting("waiting{i}")) }
    for account in ["ann", "bo", "cy"] { expect join(account) == "ADMITTED" }
  })
}

fn enter_and_hang_up(account: Str) {
  enter(account)
  close(account)
}

test "however many are leaving, and whatever holds them up, everyone inside can connect" {
  (connections, limit) = each((4, 1), (4, 3), (7, 2), (16, 1), (16, 6), (16, 12))
  (joins_first, waits_for_store) = (each(false, true), each(false, true))
  with_gate(limit: limit, max_connections: connections, () => {
    inside = List.filled_by(limit, i => "inside{i}")
    for account in inside { enter_and_hang_up(account) }
    waiting = List.filled_by(connections, i => "waiting{i}")
    for account in waiting { _ = call_back(account) }

    (leaving, staying) = if waits_for_store {
      (inside[1..], inside[..1])
    } else {
      (waiting[..], inside[..])
    }

    if waits_for_store {
      for account in leaving {
        add_worker("{account}'s worker")
        _ = send(account, "{join_greeting(account)}\nASK pay")
      }
    } else {
      set_disk_fault(:slow(50s))
    }

    for account in leaving {
      line = if joins_first { "{join_greeting(account)}\nLEAVE" } else { leave_greeting(account) }

      _ = send("{account} leaving", line)
      close("{account} leaving")
    }

    for account in staying { expect join(account) == "ADMITTED" }
  })
}

test "in a crowd behind a stalled disk, a LEAVE that's turned away keeps its place" {
  with_gate(max_connections: 16, () => {
    enter_and_hang_up("ann")
    accounts = ["bo", "cy", "di"]
    for account in accounts { _ = call_back(account) }
    crowd_the_gate()

    set_disk_fault(:slow(10s))
    expect accounts.map(account => send(account, leave_greeting(account)))
      == ["", "", "BYE unavailable"]
    expect call_back("newcomer") == "BYE unavailable"
    expect send("bo again", leave_greeting("bo")) == "BYE unknown"
    expect send("zed", leave_greeting("zed")) == "BYE left"
    expect join("ann") == "ADMITTED"

    set_disk_fault(:ok)
    wait(10s)
    for account in ["bo", "cy"] { expect receive(account) == "BYE left" }
    expect position_in(join("di", on: "di again")) == 1
  })
}

test "everyone who is connected can leave at once, from the line or from the store" {
  with_gate(limit: each(1, 12), max_connections: 16, () => {
    crowd_the_gate()
    set_disk_fault(:slow(3s))
    _ = tasks.map_index(12, i => send("crowd{i}", "LEAVE"))
    wait(10s)
    for i in 0..12 { expect receive("crowd{i}") == "BYE left" }
  })
}

// ## Pausing

test "a pause holds the door until RESUME, and those inside carry on" {
  with_visit(waiting: ["bo", "cy"], _ => {
    pause_sale()
    expect status("bo") == "WAITING 1 120 paused"
    start_request(1)
    post("worker", "REPLY 1 sold")
    expect receive("ann") == "REPLY sold"
    expect send("ann", "LEAVE") == "BYE left"
    wait(3s)
    expect status("bo") == "WAITING 1 0 paused"

    resume_sale()
    expect_admission("bo", Clock.monotonic())
    expect status("cy").words().list() is ["WAITING", "1", _]
  })
}

test "a connection that pauses or resumes isn't a worker, and is read no further" {
  with_gate(() => {
    close("worker")
    _ = join("ann")
    expect tell_gate("PAUSE {worker_token}\nRESUME {worker_token}") == "BYE paused"
    expect tell_gate("RESUME {worker_token}\nWORKER {worker_token}") == "BYE resumed"
    wait(3s)
    expect status("ann") == "WAITING 1 0"
  })
}

test "people join and leave during a pause, and one RESUME with any token ends it" {
  with_visit(waiting: ["bo", "cy"], _ => {
    resume_sale()
    for _ in 0..2 { pause_sale() }
    expect join("di") == "WAITING 3 360 paused"
    expect send("bo", "LEAVE") == "BYE left"
    expect status("di") == "WAITING 2 240 paused"

    expect tell_gate("RESUME {other_token}") == "BYE resumed"
    expect status("di") == "WAITING 2 240"
  })
}

test "those who wait learn of a pause, and of its end, at their next update" {
  with_visit(waiting: ["bo", "cy"], _ => {
    pause_sale()
    expect next_lines("bo") == "WAITING 1 120 paused"
    resume_sale()
    expect next_lines("bo") == "WAITING 1 120"
    expect receive("ann") == ""
  })
}

test "a pause outlasts a crash, and so does its end" {
  with_visit(waiting: ["bo", "cy"], _ => {
    pause_sale()
    expect send("ann", "LEAVE") == "BYE left"
    crash_and_restart()
    wait(3s)
    expect join("bo", on: "bo again") == "WAITING 1 0 paused"
    resume_sale()
    expect_admission("bo again", Clock.monotonic())

    crash_and_restart()
    expect join("cy", on: "cy again").words().list() is ["WAITING", "1", _]
  })
}

test "the draw is held on time during a pause" {
  with_gate(opens_in: 3s, () => {
    opening = Clock.monotonic() + 3s
    pause_sale()
    early = ["ann", "bo"]
    for account in early { expect join(account) == "EARLY 3" }
    wait_until(opening + 2s)
    told = early.map(account => status(account))
    expect told.sorted() == ["WAITING 1 0 paused", "WAITING 2 120 paused"]
    expect join("cy") == "WAITING 3 240 paused"

    resume_sale()
    expect_admission(if position_in(told[0]) == 1 { "ann" } else { "bo" }, Clock.monotonic())
  })
}

test "a visit's time keeps running during a pause" {
  with_visit(waiting: ["bo", "cy"], max_visit: 3s, told => {
    wait_until(told + 1s)
    pause_sale()
    expect_goodbye("ann", "BYE time_up", told + 3s)
    wait(1s)
    expect status("bo") == "WAITING 1 0 paused"
    expect join("ann", on: "ann again").words().list() is ["WAITING", "3", _, "paused"]

    resume_sale()
    expect_admission("bo", Clock.monotonic(), "ADMITTED 3")
  })
}

test "whoever was offline at a turn before the pause is inside, with the usual time to come" {
  comes_back = each(true, false)
  with_visit(waiting: ["bo", "cy"], _ => {
    close("bo")
    _ = send("ann", "LEAVE")
    wait(1s)
    pause_sale()
    wait(if comes_back { 27s } else { 32s })
    expect position_in(join("bo")) == if comes_back { 0 } else { 2 }
    expect position_in(status("cy")) == 1
  })
}

test "only a first line with a valid token, on the workers' address, pauses or resumes" {
  (verb, bo_is_told) = each(("PAUSE", "WAITING 1 120"), ("RESUME", "WAITING 1 120 paused"))
  with_visit(waiting: ["bo", "cy"], _ => {
    if verb == "RESUME" { pause_sale() }
    expect tell_gate("{verb} a-guess") == "BYE bad_token"
    expect status("bo") == bo_is_told
    expect tell_gate(verb) == "BYE bad_line"
    expect status("bo") == bo_is_told
    for connection in ["stranger", "cy", "worker"] {
      expect send(connection, "{verb} {worker_token}") == "BYE bad_line"
      expect status("bo") == bo_is_told
    }
  })
}

// ## The limit during a pause

test "quick replies during a pause don't raise the limit, and those after it do" {
  with_rising_limit(waiting => {
    pause_sale()
    for _ in 0..25 { round_trip() }
    wait(3s)
    resume_sale()
    wait(3s)
    expect count_admitted(waiting) == 0

    expect send("bo", "LEAVE") == "BYE left"
    wait(3s)
    expect count_admitted(waiting) == 1
    round_trip()
    expect_admission(waiting[2], Clock.monotonic())
    expect count_admitted(waiting) == 3
  })
}

test "a reply just before RESUME earns no rise, and one a window later does, after any pause" {
  length = each(0s, 350ms, 700ms, 3s)
  asks_after = each(false, true)
  with_rising_limit(waiting => {
    pause_sale()
    wait(length)
    start_request(1)
    post("worker", "REPLY 1 seen")
    wait(1ms)
    resume_sale()
    if asks_after {
      expect receive("ann") == "REPLY seen"
      wait(1s)
      round_trip()
    }

    wait(3s)
    expect count_admitted(waiting) == if asks_after { 2 } else { 0 }
  })
}

test "a store that lags and empties during a pause is refilled to half of what it held" {
  (is_answered, crashes) = (each(true, false), each(false, true))
  with_rising_limit(waiting => {
    for pair in waiting[..4].chunks(2) { _ = raise_limit(admitting: pair) }
    pause_sale()
    for account in waiting[..4] { expect send(account, "LEAVE") == "BYE left" }
    round_trip(held_for: 5s, is_answered: is_answered)
    if not is_answered { add_worker("worker") }
    if crashes { crash_and_restart() }
    resume_sale()

    wait(3s)
    expect waiting[4..].map(account => position_in(join(account, on: "{account} again")))
      == [0, 1, 2, 3, 4, 5]
  })
}

test "lag that outlasts a pause cuts the limit again once the store is refilled" {
  length = each(20..30)
  with_rising_limit(waiting => {
    for pair in waiting[..4].chunks(2) { _ = raise_limit(admitting: pair) }
    pause_sale()
    for account in waiting[..4] { expect send(account, "LEAVE") == "BYE left" }
    start_request(3)
    wait(100ms * length)
    resume_sale()
    wait(1.5s)
    post("worker", "REPLY 3 at last")
    wait(2s)

    // The first cut left room for one beside Ann and Bo, and the second leaves none.
    expect count_admitted(waiting[4..]) == 1
    expect send(waiting[4], "LEAVE") == "BYE left"
    wait(1s)
    expect count_admitted(waiting[5..]) == 0
  })
}

test "a brief pause costs its window's rise, and a needless RESUME doesn't" {
  pauses = each(false, true)
  with_rising_limit(window: 10s, waiting => {
    round_trip()
    for _ in 0..7 {
      if pauses { pause_sale() }
      wait(200ms)
      resume_sale()
      wait(1.3s)
    }

    expect count_admitted(waiting) == if pauses { 0 } else { 2 }
  })
}

// ## Lag around a pause

fn leave_together(accounts: [Text]) {
  goodbyes = tasks.map(accounts, account => send(account, "LEAVE"))
  expect goodbyes.all(goodbye => goodbye.ends_with("BYE left"))
}

test "lag in a pause cuts the limit to half of those who were inside when it began" {
  (takes, refilled_to) = each((500ms, 10), (0s, 20))
  crashes = each(false, true)
  with_rising_limit(60, step: 18, max_limit: 20, target: 200ms, waiting => {
    _ = raise_limit(admitting: waiting[..18])
    pause_sale()
    leave_together(waiting[..15])
    until = Clock.monotonic() + 5s
    while Clock.monotonic() < until { round_trip(held_for: takes) }
    wait(2s)
    if crashes { crash_and_restart() }
    resume_sale()
    wait(3s)
    expect count_inside() == refilled_to
  })
}

test "a store that keeps lagging ends at the minimum, however often it pauses" {
  set_time_limit(120s)
  pauses = each(false, true)
  with_rising_limit(200, step: 38, max_limit: 40, window: 2s, target: 200ms, waiting => {
    rise = raise_limit(admitting: waiting[..38])
    others = ["bo"] + waiting
    _ = tasks.all(
      () => {
        var gone = 0
        for second in 0..20 {
          wait_until(rise + 1s * second)
          if pauses and second % 4 == 0 { pause_sale() }
          if pauses and second % 4 == 3 { resume_sale() }
          leaving = min(count_inside() - 1, 5)
          leave_together(others[gone..gone + leaving])
          gone += leaving
        }
      },
      () => while Clock.monotonic() < rise + 20s { round_trip(held_for: 500ms) },
    )
    expect saved_limit() == 2
  })
}

test "lag in a pause brings the same cut wherever RESUME falls" {
  resumes_after = each(3.5s, 3.96s, 3.98s, 4s, 4.5s)
  with_rising_limit(60, step: 18, max_limit: 20, window: 4s, target: 200ms, waiting => {
    rise = raise_limit(admitting: waiting[..18])
    wait_until(rise + 200ms)
    pause_sale()
    leave_together(["bo"] + waiting[..18])
    _ = tasks.all(
      () => round_trip(held_for: 5s),
      () => {
        wait_until(rise + resumes_after)
        resume_sale()
      },
    )

    wait_until(rise + 6s)
    expect saved_limit() == 10
    expect if resumes_after == 4.5s { count_inside() == 10 } else { count_inside() >= 10 }
  })
}

test "a pause holds even a new sale's first limit, and a higher minimum waits for its end" {
  with_gate(opens_in: 1h, limit: 2, window: 1m, () => {
    pause_sale()
    expect saved_limit() == 2

    crash_and_restart("--min-limit 5 --window 1m --opens {Clock.now()}", has_worker: false)
    wait(1s)
    expect saved_limit() == 2
    resume_sale()
    wait(1s)
    expect saved_limit() == 5
  })
}

type StoreMove = pause | resume | three_leave | quick_reply | slow_reply
type WindowMoves = List<StoreMove> where it.size <= 5

// Each window has its moves, and perhaps a RESUME in its last moment.
type Windows = List<(WindowMoves, Bool)> where it.size <= 3

// The limit as the owner tells it, for a line that never runs out.
data Pace {
  limit: Int = 12,
  inside: Int = 12,
  is_paused: Bool = false,
  inside_at_pause: Int = 0,
  was_paused: Bool = false,  // This and the rest are of the current window.
  quick: Int = 0,
  slow: Int = 0,
}

fn Pace.apply(edit self, move: StoreMove) {
  match move {
    :pause => {
      if not @is_paused { @inside_at_pause = @inside }
      @is_paused = true
      @was_paused = true
    }
    :resume => @is_paused = false
    :three_leave => @inside = max(@inside - 3, 1)
    :quick_reply => @quick += 1
    :slow_reply => @slow += 1
  }

  if not @is_paused { @inside = max(@inside, @limit) }
}

fn Pace.after_review(self) -> Pace {
  half = (if @was_paused { max(@inside_at_pause, @inside) } else { @inside }) / 2
  limit = if @slow * 10 > @slow + @quick {
    max(min(half, @limit), 2)
  } else if @quick > 0 and not @was_paused {
    min(@limit + 10, 14)
  } else {
    @limit
  }

  inside = if @is_paused { @inside } else { max(@inside, limit) }
  Pace { ..self, limit, inside, was_paused: @is_paused, quick: 0, slow: 0 }
}

test "whatever the store does, each review sets the limit that the owner would" (windows: Windows) {
  set_time_limit(120s)
  shoppers = 15 + 3 * windows.sum(((moves, _)) => moves.count(move => move is :three_leave))
  with_rising_limit(shoppers, step: 10, max_limit: 14, window: 4s, target: 200ms, waiting => {
    rise = raise_limit(admitting: waiting[..10])
    others = ["bo"] + waiting
    var pace = Pace {}, gone = 0
    for i, (moves, resumes_late) in windows {
      review = rise + 4s * (i + 1)
      for move in moves {
        match move {
          :pause => pause_sale()
          :resume => resume_sale()
          :three_leave => {
            leaving = min(pace.inside - 1, 3)
            leave_together(others[gone..gone + leaving])
            gone += leaving
          }
          :quick_reply => round_trip()
          :slow_reply => round_trip(held_for: 200ms)
        }

        pace.apply(move)
        wait(150ms)
      }

      if resumes_late {
        wait_until(review - 20ms)
        resume_sale()
        pace.is_paused = false  // The review comes before the store is refilled.
      }

      wait_until(review + 150ms)
      pace = pace.after_review()
      expect (saved_limit(), count_inside()) == (pace.limit, pace.inside)
    }
  })
}

// ## Pausing in a race, or on a bad disk

test "a PAUSE behind a RESUME that's still being saved isn't taken for a repeat" {
  delay = each(1s, 20s, 50s)
  with_visit(waiting: ["bo", "cy"], _ => {
    pause_sale()
    expect send("ann", "LEAVE") == "BYE left"
    set_disk_fault(:slow(delay))
    _ = tasks.all(resume_sale, () => {
      _ = tasks.sleep(500ms)
      set_disk_fault(:ok)
      expect tell_gate("PAUSE {worker_token}", on: "office") == "BYE paused"
    })

    wait(3s)
    expect status("bo") == "WAITING 1 0 paused"
  })
}

test "a review that falls due while PAUSE is being saved doesn't raise the limit" {
  length = each(5s, 300ms)
  with_rising_limit(window: 2s, waiting => {
    round_trip()
    expect admission(waiting[0]) == "ADMITTED"
    rise = heard_at()
    round_trip()
    wait_until(rise + 1.8s)
    set_disk_fault(:slow(500ms))
    pause_sale()
    set_disk_fault(:ok)

    wait(length)
    resume_sale()
    wait(5s)
    expect (saved_limit(), count_inside()) == (4, 4)
  })
}

test "a repeated PAUSE isn't answered until the first is saved" {
  with_visit(waiting: ["bo", "cy"], _ => {
    set_disk_fault(:slow(10s))
    connect_to("office", 9000)
    expect send("office", "PAUSE {other_token}") == ""
    pause_sale()
    set_disk_fault(:ok)
    crash_and_restart()
    expect join("bo", on: "bo again") == "WAITING 1 120 paused"
  })
}

test "whoever isn't in by BYE paused stays out, however a departure and an arrival race it" {
  lead = each(0ms, 50ms, 100ms)
  with_visit(waiting: ["bo", "cy"], _ => {
    _ = in_many_orders(
      () => tasks.all(
        () => { expect send("ann", "LEAVE") == "BYE left" },
        () => join("di"),
        () => {
          _ = tasks.sleep(lead)
          pause_sale()
        },
      )
    )

    saved = stored_rows()
    wait(3s)
    expect stored_rows() == saved
    positions = ["bo", "cy", "di"].map(account => position_in(status(account)))
    expect positions == [0, 1, 2] or positions == [1, 2, 3]
  })
}

test "PAUSE and RESUME at once are each answered, and cost nobody their place or visit" {
  with_visit(waiting: ["bo", "cy"], _ => {
    replies = in_many_orders(() => tasks.map_index(4, i => {
      tell_gate("{if i % 2 == 0 { "PAUSE" } else { "RESUME" }} {worker_token}", on: "store {i}")
    }))

    expect replies == ["BYE paused", "BYE resumed", "BYE paused", "BYE resumed"]
    expect ["ann", "bo", "cy"].map(account => position_in(status(account))) == [0, 1, 2]
  })
}

test "a shutdown answers a PAUSE that's being saved, and the pause outlasts it" {
  with_visit(waiting: ["bo", "cy"], _ => {
    set_disk_fault(:slow(3s))
    _ = tasks.all(pause_sale, () => {
      _ = tasks.sleep(1s)
      set_disk_fault(:ok)
      send_sigterm()
    })

    start([])
    expect join("bo", on: "bo again") == "WAITING 1 120 paused"
  })
}

// ## Running short of memory

test "a long line that there's no room for is refused, and the connection carries on" {
  long = "x".repeat(60_000)
  with_visit(waiting: ["bo"], _ => {
    runtime.simulate_memory_shortage(true)
    expect send("ann", "ASK {long}\nSTATUS") == "FAILED unsent\nADMITTED"
    expect send("bo", "ASK {long}") == "FAILED not_admitted\nWAITING 1 120"
    expect send("bo", "LEAVE {long}") == "BYE bad_line"

    runtime.simulate_memory_shortage(false)
    post("ann", "ASK {long}")
    echo_requests("worker")
    expect receive("ann") == "REPLY ann {long}"
  })
}

test "a long reply waits for room, and that isn't part of its worker's time" {
  body = "x".repeat(60_000)
  with_visit(waiting: ["bo"], _ => {
    start_request(1)
    runtime.simulate_memory_shortage(true)
    expect write_bytes("worker", "REPLY 1 {body}", 2m).bytes() == ""

    runtime.simulate_memory_shortage(false)
    wait(20s)
    expect send("worker", "!") == ""
    expect receive("ann") == "REPLY {body}!"
    start_request(2)
  })
}

// What the gate does when saves fail or stall, and when it's frozen. A scene that only slows a save
// to stage a race, or to tie up connections, is with its own subject.
import sim
import server/scenarios {
  close, connect_to, kill, send_sigterm, set_disk_fault, start, wait, write_bytes,
}
import ./helpers {
  add_worker, admission, call_back, count_admitted, crash_and_restart, echo_requests,
  endings_after_reply, enter, expect_goodbye, healthy_window, join, leave_greeting, pass_for,
  pause_sale, position_in, post, raise_limit, receive, resume_sale, round_trip, Seconds, send,
  start_request, status, tell_gate, wait_until, with_gate, with_last_request, with_rising_limit,
  with_visit, worker_token,
}

with scenarios

// ## Joining

test "with a full disk, newcomers are turned away, and those in line can still reconnect" {
  with_visit(waiting: ["bo"], _ => {
    set_disk_fault(:full)
    expect join("cy") == "BYE unavailable"
    expect position_in(join("bo", on: "bo again")) == 1

    set_disk_fault(:ok)
    expect position_in(join("cy", on: "cy again")) == 2
  })
}

test "whatever fails around the draw, nobody ends up further back than they were told" {
  with_gate(opens_in: 2s, () => {
    accounts = ["ann", "bo", "cy", "late"]
    for account in accounts[..3] { expect join(account).starts_with("EARLY ") }

    // A longer delay can hold the gate up after `simulate` has returned. Faults last as they would.
    sim.set_max_delay(500ms)
    told = simulate(() => {
      wait(2s)
      accounts.map(account => join(account, on: "{account} during"))
    })

    // After a crash, `simulate` waits only for the shoppers' address to be listening again.
    wait(1s)
    add_worker("new worker")
    wait(2s)
    positions = accounts.map(account => position_in(join(account, on: "{account} after")))
    expect positions.sorted() == [0, 1, 2, 3] and positions[3] == 3
    for i, reply in told {
      for line in reply.lines() {
        if line == "ADMITTED" or line.starts_with("WAITING ") {
          expect positions[i] <= position_in(line)
        }
      }
    }
  })
}

// ## Leaving

test "a shopper whose departure can't be saved is still inside, and can go on shopping" {
  with_visit(_ => {
    set_disk_fault(:full)
    expect send("ann", "LEAVE") == "BYE unavailable"
    expect join("ann", on: "ann again") == "ADMITTED"
    _ = send("ann again", "ASK browse")
    expect receive("worker") == "REQUEST 1 ann browse"
  })
}

test "with a full disk, a first-line LEAVE is told what became of its place" {
  with_gate(idle: 3s, () => {
    enter("ann")
    for account in ["bo", "cy"] { _ = join(account) }
    set_disk_fault(:full)
    wait(5s)
    expect send("ann leaving", leave_greeting("ann")) == "BYE ended"
    expect send("bo leaving", leave_greeting("bo")) == "BYE unavailable"
    expect send("zed leaving", leave_greeting("zed")) == "BYE left"

    set_disk_fault(:ok)
    wait(3s)
    expect join("bo", on: "bo again") == "ADMITTED"
  })
}

// Has Bo leave from the front of the line, and checks what he's told against what became of him.
fn check_departure(leave: fn() -> Text) {
  with_visit(waiting: ["bo", "cy"], _ => {
    sim.set_max_delay(500ms)
    told = leave()

    wait(5s)
    position = position_in(join("bo", on: "bo again"))
    if told.ends_with("BYE unavailable") { expect position == 1 }
    if told.ends_with("BYE left") { expect position == 2 }
  })
}

test "whatever fails during a LEAVE, its answer is true" {
  check_departure(() => simulate(() => send("bo", "LEAVE")))
}

test "whatever fails during a first-line LEAVE, its answer is true" {
  check_departure(() => simulate(() => send("leaver", leave_greeting("bo"))))
}

test "a departure that may have been saved isn't answered as if the place were kept" {
  faults = "error(Disk.sync_yielding, 1, failed(other)), error(Disk.truncate_and_reopen, 1, failed(other)), failing_restarts(after_failed_sync, 1)"
  check_departure(() => simulate(replay: faults, () => send("bo", "LEAVE")))
}

// ## The limit

test "rises that couldn't be saved don't add up to a rush when the disk is back" {
  with_gate(max_limit: 100, () => {
    enter("ann")
    accounts = ["a", "b", "c", "d", "e", "f"]
    for account in accounts { _ = join(account) }
    set_disk_fault(:full)
    for _ in 0..5 { healthy_window() }
    wait(2s)

    set_disk_fault(:ok)
    wait(10s)
    expect accounts.map(account => position_in(status(account))) == [1, 2, 3, 4, 5, 6]

    healthy_window()
    wait(2s)
    expect accounts.map(account => position_in(status(account))) == [0, 1, 2, 3, 4, 5]
  })
}

test "a cut that couldn't be saved still holds when the disk is back" {
  with_gate(max_limit: 100, () => {
    enter("ann")
    for account in ["a", "b"] { _ = join(account) }
    healthy_window()
    wait(2s)
    expect status("a") == "ADMITTED"

    set_disk_fault(:full)
    _ = send("ann", "ASK browse")
    echo_requests("worker")
    wait(10s)
    set_disk_fault(:ok)
    expect send("a", "LEAVE") == "BYE left"
    wait(3s)
    expect position_in(status("b")) == 1
  })
}

test "a cut that couldn't be saved before a pause still holds after it" {
  with_rising_limit(waiting => {
    for pair in waiting[..4].chunks(2) { _ = raise_limit(admitting: pair) }
    set_disk_fault(:full)
    round_trip(held_for: 3s)
    set_disk_fault(:ok)
    pause_sale()
    for account in waiting[..4] { expect send(account, "LEAVE") == "BYE left" }
    wait(2s)
    resume_sale()
    wait(3s)
    expect count_admitted(waiting[4..]) == 1
  })
}

// ## The end of a visit

test "an idle shopper is shut out even while the end of their visit can't be saved" {
  with_gate(idle: 10s, () => {
    enter("ann")
    _ = join("bo")
    set_disk_fault(:full)
    wait(12s)
    expect send("ann", "ASK browse") == "FAILED not_admitted"
    expect send("ann", "STATUS") == "BYE ended"

    set_disk_fault(:ok)
    wait(3s)
    expect status("bo") == "ADMITTED"
    expect receive("worker") == ""
  })
}

test "the goodbye and the room wait for the disk, but the reply and new connections don't" {
  (ending, is_full) = (each(endings_after_reply), each(true, false))
  newer = each("", "JOIN", "LEAVE")
  with_last_request(ending, verb => {
    set_disk_fault(if is_full { :full } else { :slow(10s) })
    post("worker", "{verb} 1 paid")
    expect receive("ann") == "REPLY paid"
    for _ in 0..3 {
      expect send("ann", "ASK more") == "FAILED not_admitted"
      expect send("ann", "STATUS") == ""
    }

    if newer != "" {
      expect send("newer", "{newer} ann {pass_for("ann")}") == "BYE {ending.name}"
    }

    expect position_in(status("bo")) == 1

    set_disk_fault(:ok)
    expect admission("bo") == "ADMITTED 2"
    expect receive("ann") == if newer == "" { "BYE {ending.name}" } else { "BYE replaced" }
    expect position_in(join("ann", on: "ann at last")) == 1
    expect receive("worker") == ""
  })
}

test "a LEAVE that waited for a visit's last reply isn't told that its place is kept" {
  ending = each(endings_after_reply)
  with_last_request(ending, verb => {
    expect send("leaver", leave_greeting("ann")) == ""
    set_disk_fault(:full)
    post("worker", "{verb} 1 paid")
    wait(5s)
    expect receive("leaver") == ""

    set_disk_fault(:ok)
    expect_goodbye("leaver", "BYE left", Clock.monotonic())
    expect admission("bo") == "ADMITTED 2"
  })
}

test "whatever fails, a connection that waited for its goodbye is told only of a saved end" {
  ending = each(endings_after_reply)
  with_last_request(ending, verb => {
    sim.set_max_delay(500ms)
    told = simulate(() => {
      _ = send("worker", "{verb} 1 paid")
      wait(2s)
      receive("ann")
    })

    wait(1s)
    crash_and_restart(has_worker: false)
    if told.ends_with("BYE {ending.name}") {
      expect join("ann", on: "ann again").starts_with("WAITING ")
    }
  })
}

test "a DONE that can't be saved doesn't stop a shutdown, and its visit starts afresh" {
  with_last_request(:done, verb => {
    set_disk_fault(:full)
    _ = send("worker", "{verb} 1 paid")
    send_sigterm()
    expect receive("ann") == "REPLY paid\nBYE unavailable"

    set_disk_fault(:ok)
    start([])
    expect join("ann", on: "ann again") == "ADMITTED 302"
  })
}

// ## Pausing

test "with a failing disk, PAUSE and RESUME get BYE unknown, and can be sent again" {
  is_full = each(true, false)
  (verb, goodbye, bo_is_told) = each(
    ("PAUSE", "BYE paused", "WAITING 1 120 paused"),
    ("RESUME", "BYE resumed", "WAITING 1 120"),
  )
  with_visit(waiting: ["bo", "cy"], _ => {
    if verb == "RESUME" { pause_sale() }
    set_disk_fault(if is_full { :full } else { :error })
    for _ in 0..2 { expect tell_gate("{verb} {worker_token}") == "BYE unknown" }
    set_disk_fault(:ok)
    wait(5s)
    expect tell_gate("{verb} {worker_token}") == goodbye

    crash_and_restart()
    expect join("bo", on: "bo again") == bo_is_told
  })
}

test "a repeat gets the same answer on a full disk" {
  with_visit(waiting: ["bo", "cy"], _ => {
    pause_sale()
    set_disk_fault(:full)
    expect join("di") == "BYE unavailable"
    pause_sale()
  })
}

// Sends each verb in turn, and returns the last answer, which a fault may have cut off.
fn try_each(verbs: [Str]) -> Text {
  var told = ""
  for verb in verbs {
    connection = "store at {Clock.now()}"
    connect_to(connection, 9000)
    told = write_bytes(connection, "{verb} {worker_token}\n", 1m).bytes().utf8_lossy()
  }

  told
}

// Checks the store's last answer against what the door does after a crash.
fn check_pause(was_paused: Bool, tell: fn() -> Text) {
  with_visit(waiting: ["bo", "cy"], _ => {
    if was_paused { pause_sale() }
    sim.set_max_delay(500ms)
    told = tell()

    wait(1s)
    crash_and_restart()
    accounts = ["ann", "bo", "cy"]
    expect accounts.map(account => position_in(join(account, on: "{account} again"))) == [0, 1, 2]
    expect send("ann again", "LEAVE") == "BYE left"
    wait(2s)
    if told == "BYE paused\n" { expect status("bo again") == "WAITING 1 0 paused" }
    if told == "BYE resumed\n" { expect status("bo again") == "ADMITTED" }
  })
}

test "whatever fails, the last BYE paused or BYE resumed is true, and everyone keeps their place" {
  verbs = each(["RESUME", "PAUSE"], ["PAUSE", "PAUSE"], ["PAUSE", "RESUME"])
  check_pause(was_paused: verbs[0] == "RESUME", () => simulate(() => try_each(verbs)))
}

test "a RESUME that may have been saved doesn't undo a later BYE paused" {
  is_disk_back = each(true, false)
  check_pause(was_paused: true, () => {
    set_disk_fault(:error)
    expect try_each(["RESUME"]) == "BYE unknown\n"
    if is_disk_back { set_disk_fault(:ok) }
    wait(5s)
    told = try_each(["PAUSE"])
    expect told == if is_disk_back { "BYE paused\n" } else { "BYE unknown\n" }

    // Unlike a power failure, this keeps what was written and never synced.
    kill()
    set_disk_fault(:ok)
    start([])
    told
  })
}

// ## Stalled syncs

// Has Ann ask once a second until that time. Each answer has to come within the second.
fn keep_asking(until: MonotonicTime) {
  while Clock.monotonic() < until {
    next = Clock.monotonic() + 1s
    round_trip()
    wait_until(next)
    expect Clock.monotonic() - next < 100ms
  }
}

// Makes each sync take that long, and has a newcomer's save wait for one.
fn stall_a_sync(length: Duration) {
  set_disk_fault(:slow(length))
  expect join("di") == ""
}

test "a sync that's stalled when the gate is a minute old holds up no request" {
  with_gate(idle: 20s, () => {
    started = Clock.monotonic()
    enter("ann")
    keep_asking(until: started + 55s)
    stall_a_sync(30s)
    keep_asking(until: started + 90s)
    expect status("ann") == "ADMITTED"
  })
}

test "whenever a sync stalls, requests, reconnects and new workers are answered" {
  (age, length) = each((1s, 2m), (59s, 10s), (2m, 1h), (1h, 25h))
  has_restarted = each(false, true)
  with_gate(idle: 24h, () => {
    enter("ann")
    if has_restarted { crash_and_restart() }
    wait(age)
    stall_a_sync(length)
    for _ in 0..8 {
      due = Clock.monotonic() + length / 10
      wait(length / 10, jumps: 400)
      for connection in ["ann", "worker"] { close(connection) }
      add_worker("worker")
      expect join("ann") == "ADMITTED"
      round_trip()
      expect Clock.monotonic() - due < 1s
    }
  })
}

// ## Freezes

type FreezeSeconds = Int where 1 <= it <= 100

test "a freeze counts toward nobody's idle or no-show time" (
  quiet_for: Seconds,
  frozen_for: FreezeSeconds,
  is_offline: Bool,
) {
  with_gate(opens_in: 2s, idle: 10s, no_show: 10s, () => {
    turn = Clock.monotonic() + 2s
    _ = if is_offline { call_back("ann") } else { join("ann") }
    wait_until(turn + 200ms)
    _ = join("bo")
    wait(1s * quiet_for)
    sim.block_core(1s * frozen_for)
    expect admission("bo") == "ADMITTED"
    expect 0s <= Clock.monotonic() - (turn + 10s + 1s * frozen_for) <= 2.5s
  })
}

test "a freeze counts toward a visit's time limit" {
  with_visit(max_visit: 8s, idle: 4s, told => {
    wait_until(told + 500ms)
    sim.block_core(6s)
    expect send("ann", "STATUS") == "ADMITTED 2"
    expect_goodbye("ann", "BYE time_up", told + 8s)
  })
}

test "a shopper who asked just before a freeze, or in one, gets the reply and stays" {
  asks_first = each(false, true)
  length = each(25s, 2m)
  with_gate(idle: 20s, () => {
    enter("ann")
    if asks_first { start_request(1) }
    if asks_first { post("worker", "REPLY 1 ann pay") } else { post("ann", "ASK pay") }
    sim.block_core(length)

    echo_requests("worker")
    wait(2s)
    expect send("ann", "STATUS") == "REPLY ann pay\nADMITTED"
  })
}

// How a visit ends when its shopper doesn't come, or stops asking.
import tasks
import server/scenarios { close, wait, write_bytes }
import ./helpers {
  add_worker, call_back, crash_and_restart, echo_requests, enter, expect_admission, join,
  position_in, receive, round_trip, Seconds, send, status, wait_until, with_gate, with_visit,
}

with scenarios

test "a turn is held for 30 seconds for a shopper who is offline" {
  comes_back = each(true, false)
  with_visit(waiting: ["bo", "cy"], _ => {
    close("bo")
    _ = send("ann", "LEAVE")
    wait(28s)
    expect position_in(status("cy")) == 1
    if comes_back { expect join("bo") == "ADMITTED" }

    wait(5s)
    expect position_in(status("cy")) == if comes_back { 1 } else { 0 }
  })
}

test "an active shopper stays, and a silent one gives way to the next" {
  with_gate(idle: 10s, () => {
    enter("ann")
    _ = join("bo")
    for _ in 0..3 {
      wait(7s)
      _ = tasks.all(() => send("ann", "ASK browse"), () => echo_requests("worker"))
    }

    wait(7s)
    expect position_in(status("bo")) == 1
    wait(4s)
    expect receive("ann") == "BYE ended"
    expect status("bo") == "ADMITTED"
    expect position_in(join("ann", on: "ann again")) == 1
  })
}

test "waiting for a slow store isn't being idle" {
  with_gate(idle: 10s, () => {
    enter("ann")
    _ = send("ann", "ASK pay")
    wait(20s)
    echo_requests("worker")
    wait(7s)
    expect send("ann", "STATUS") == "REPLY ann pay\nADMITTED"
  })
}

test "after a restart, those inside have their whole idle time to come back" {
  with_gate(idle: 1m, () => {
    enter("ann")
    crash_and_restart(down_for: 5m, has_worker: false)
    wait(50s)
    expect join("ann", on: "ann again") == "ADMITTED"
  })
}

// ## What counts as activity

// Runs `poll` each half second until it stops saying ADMITTED, and returns what it said then.
// Bo has to get the room when it's `due`, or in the two seconds after.
fn poll_until_visit_ends(due: MonotonicTime, poll: concurrent fn() -> Text) -> Text {
  (last_reply, _) = tasks.all(
    () => {
      var reply = "ADMITTED"
      while reply == "ADMITTED" and Clock.monotonic() < due + 3s {
        next = Clock.monotonic() + 500ms
        reply = poll().trim_prefix("ADMITTED\n")  // The goodbye may come right behind an answer.
        wait_until(next)
      }

      reply
    },
    () => expect_admission("bo", due),
  )
  last_reply
}

test "a shopper who only sends STATUS gives way after the idle time" {
  with_gate(idle: 3s, () => {
    enter("ann")
    due = Clock.monotonic() + 3s
    _ = join("bo")
    expect poll_until_visit_ends(due, () => send("ann", "STATUS")) == "BYE ended"
  })
}

test "a shopper who only reconnects gives way after the idle time" {
  with_gate(idle: 3s, () => {
    enter("ann")
    due = Clock.monotonic() + 3s
    _ = join("bo")
    _ = poll_until_visit_ends(due, () => join("ann", on: "ann at {Clock.now()}"))
    expect position_in(join("ann", on: "ann at last")) == 1
  })
}

test "a shopper who polls between requests has the idle time from the last request" {
  with_gate(idle: 3s, () => {
    enter("ann")
    told = Clock.monotonic()
    _ = join("bo")
    for tick in 1..=12 {
      wait_until(told + 500ms * tick)
      if tick % 4 == 0 {
        _ = write_bytes("ann", "ASK look\n", 1ms)
        expect send("worker", "REPLY {tick / 4} seen") == "REQUEST {tick / 4} ann look"
        expect receive("ann") == "REPLY seen"
      }

      expect send("ann", "STATUS") == "ADMITTED"
    }

    expect poll_until_visit_ends(told + 9s, () => send("ann", "STATUS")) == "BYE ended"
  })
}

test "a shopper who was offline at their turn has the idle time from when they're told" {
  with_gate(opens_in: 2s, idle: 3s, no_show: 5s, () => {
    turn = Clock.monotonic() + 2s
    expect call_back("ann").starts_with("EARLY ")
    wait_until(turn + 4s)
    expect join("ann") == "ADMITTED"
    due = Clock.monotonic() + 3s
    _ = join("bo")
    expect poll_until_visit_ends(due, () => send("ann", "STATUS")) == "BYE ended"
  })
}

type Move = status | reconnect | hang_up | ask(takes: Seconds, is_answered: Bool) | restart
type Moves = List<(Seconds, Move)> where it.size <= 8

test "whatever else a shopper does, only their first ADMITTED and their requests time the visit" (
  moves: Moves,
) {
  idle = 7s
  with_gate(idle: idle, () => {
    enter("ann")
    var due = Clock.monotonic() + idle, is_told = true, tab: Text? = "ann"
    _ = join("bo")
    for i, (pause, move) in moves {
      if Clock.monotonic() + 1s * pause > due - 500ms { continue }
      wait(1s * pause)
      if move is :reconnect or (tab is none and move is :status | :ask(_, _)) {
        tab = "tab {i}"
        expect join("ann", on: "tab {i}") == "ADMITTED"
        if not is_told { due = Clock.monotonic() + idle }
        is_told = true
      }

      match (move, tab) {
        (:status, some(open)) => expect send(open, "STATUS") == "ADMITTED"
        (:hang_up, some(open)) => close(open)
        (:ask(takes, is_answered), some(open)) => {
          round_trip(open, 1s * takes, is_answered)
          due = Clock.monotonic() + idle
          if not is_answered { add_worker("worker") }
        }
        (:restart, _) => {
          close("bo")
          crash_and_restart(has_worker: false)
          due = Clock.monotonic() + idle
          is_told = false
          add_worker("worker")
          _ = join("bo")
        }
        else => {}
      }

      if move is :hang_up | :restart { tab = none }
    }

    expect_admission("bo", due)
  })
}

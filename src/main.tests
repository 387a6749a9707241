// These tests run the real main on a simulated network, disk and clock.
import runtime
import tasks
import server/scenarios {
  close, power_loss, run_command, send_sigterm, set_disk_fault, start, wait, write_bytes,
}
import ./scenes/helpers {
  add_worker, addresses, call_back, crowd_the_gate, echo_requests, enter, healthy_window, join,
  join_greeting, leave_greeting, network_buffer, next_lines, next_request_id, pause_sale,
  position_in, post, receive, send, start_request, with_gate, with_machine, with_visit,
}

with scenarios

test "the gate doesn't start with a key that could be guessed" {
  with_machine(key: "short", () => {
    outcome = run_command("{addresses} --opens {Clock.now()}")
    expect outcome.exit_code == 2 and outcome.stderr.contains("PASS_KEY")
  })
}

// ## The draw

test "the folder of a sale that has opened can't be used for another" {
  with_gate(() => {
    wait(1s)
    power_loss()
    outcome = run_command("{addresses} --opens {Clock.now() + 24h}")
    expect outcome.exit_code == 2 and outcome.stderr.contains("another time")
  })
}

test "a crowd that's larger than the gate's connections all get into the draw" {
  with_gate(opens_in: 10s, max_connections: 4, () => {
    accounts = List.filled_by(10, i => "early{i}")
    for account in accounts[..3] { expect not join(account).contains("BYE") }
    for account in accounts[3..] {
      reply = join(account)
      expect reply.starts_with("EARLY ") and reply.ends_with("\nBYE crowded")
      close(account)
    }

    wait(10s)
    positions = accounts.map(account => {
      reply = join(account, on: "{account} again")

      // This may have taken the last connection. The next update frees another.
      if reply == "ADMITTED" { wait(5s) }
      position_in(reply)
    })

    expect positions.sorted() == List.filled_by(10, i => i)
  })
}

// ## Requests

test "a shutdown waits for the reply to a request that a worker has" {
  with_visit(_ => {
    _ = send("ann", "ASK buy lamp")
    _ = tasks.all(
      () => send_sigterm(),
      () => {
        wait(1s)
        echo_requests("worker")
      },
    )
    expect receive("ann") == "REPLY ann buy lamp\nBYE unavailable"
  })
}

test "a shutdown that runs out of time tells each shopper whether the store saw their request" {
  with_gate(limit: 2, () => {
    for account in ["ann", "bo"] {
      enter(account)
      _ = send(account, "ASK pay")
    }

    send_sigterm()
    expect receive("ann") == "FAILED unknown\nBYE unavailable"
    expect receive("bo") == "FAILED unsent\nBYE unavailable"
    expect receive("worker") == "REQUEST 1 ann pay\nBYE unavailable"
  })
}

// ## Pacing

test "the gate doesn't start with settings that make no sense" {
  flags = each(
    "--min-limit 0",
    "--min-limit 9 --max-limit 8",
    "--window 0s",
    "--target 0s",
    "--idle 0s",
    "--max-visit 0s",
    "--checkout 0s",
    "--min-limit 4 --max-connections 4",
  )
  with_machine(() => {
    expect run_command("{addresses} --opens {Clock.now()} {flags}").exit_code == 2
  })
}

// ## Idle visits

test "nobody who was inside when a shutdown began has lost their visit after it" {
  is_offline = each(true, false)
  quiet_for = each(0s, 24s, 28s)
  with_gate(limit: 2, idle: 30s, () => {
    for account in ["ann", "second"] { enter(account) }
    _ = if is_offline { call_back("bo") } else { join("bo") }
    _ = send("second", "LEAVE")
    wait(quiet_for)

    _ = send("ann", "ASK pay")  // The shutdown waits for this.
    send_sigterm()
    start([])
    for account in ["ann", "bo"] { expect join(account, on: "{account} again") == "ADMITTED" }
  })
}

// ## The end of a visit, in a shutdown

test "a shutdown saves a DONE, even if its shopper has closed the tab" {
  has_closed = each(false, true)
  with_visit(waiting: ["bo"], _ => {
    start_request(1)
    if has_closed { close("ann") }
    _ = tasks.all(
      () => send_sigterm(),
      () => {
        wait(1s)
        post("worker", "DONE 1 paid")
      },
    )
    if not has_closed { expect receive("ann") == "REPLY paid\nBYE done" }

    start([])
    expect join("ann", on: "ann again").starts_with("WAITING ")
  })
}

test "nobody loses their visit to time that passes during a shutdown" {
  with_gate(limit: 2, more_flags: "--max-visit 4s --checkout 3s", () => {
    for account in ["ann", "bo"] { _ = join(account) }
    wait(1s)
    _ = send("ann", "ASK pay")  // The shutdown waits for this.
    send_sigterm()
    start([])
    for account in ["ann", "bo"] { expect join(account, on: "{account} again") == "ADMITTED 7" }
  })
}

// ## Running short of connections

test "nobody is given a turn that there's no connection to take" {
  with_gate(max_limit: 100, max_connections: 4, () => {
    enter("ann")
    accounts = ["a", "b", "c", "d"]
    for account in accounts { _ = call_back(account) }
    for _ in 0..6 { healthy_window() }

    replies = accounts.map(account => call_back(account))
    expect not replies.has("BYE unavailable")
    expect replies.map(reply => position_in(reply)) == [0, 0, 1, 2]

    wait(40s)
    for account in ["a", "b"] {
      expect send(account, "LEAVE") == "BYE left"
      close(account)
    }

    wait(1s)
    expect ["c", "d"].all(account => call_back(account) == "ADMITTED")
  })
}

// Asks, and has the store answer with a line of `size` bytes, which is left unread.
fn leave_reply_unread(connection: Str, size: Size, next_lines: Str = "") {
  _ = write_bytes(connection, "ASK catalog\n{next_lines}", 1ms)
  id = next_request_id()
  _ = send("worker", "REPLY {id} {"x".repeat(size - "REPLY \n".size)}")
}

type Stall = silent | in_a_command | in_a_reply | in_an_update | in_a_goodbye

fn stall(connection: Str, how: Stall) {
  match how {
    :silent => {}
    :in_a_command => _ = write_bytes(connection, "STA", 1ms)
    :in_a_reply => leave_reply_unread(connection, network_buffer * 2)
    :in_an_update => leave_reply_unread(connection, network_buffer, "STATUS\nSTATUS\n")
    :in_a_goodbye => leave_reply_unread(connection, network_buffer, "HELLO\n")
  }
}

test "an account can't fill the gate with connections that it has replaced" {
  how = each(Stall.all)
  with_gate(max_connections: 4, () => {
    enter("eve")
    close("eve")
    for i in 0..4 {
      expect join("eve", on: "eve {i}") == "ADMITTED"
      stall("eve {i}", how)
    }

    wait(3s)
    expect join("ann") == "WAITING 1 120"
  })
}

test "a shopper who is slow to read a long reply still gets it" {
  with_visit(_ => {
    leave_reply_unread("ann", network_buffer * 2)
    wait(20s)
    expect receive("ann").size == network_buffer * 2 - 1
  })
}

type Rush = newcomers | one_newcomer_retrying | one_leaver_retrying | leavers_coming_back

test "whoever is waiting for a stalled disk, a shopper can still reconnect and ask" {
  rush = each(Rush.all)
  with_gate(max_connections: 16, () => {
    enter("ann")
    close("ann")
    for i in 0..16 { _ = call_back("waiting{i}") }

    set_disk_fault(:slow(50s))
    for i in 0..16 {
      match rush {
        :newcomers => _ = call_back("newcomer{i}")
        :one_newcomer_retrying => _ = call_back("newcomer")
        :one_leaver_retrying => leave_and_hang_up("waiting0")
        :leavers_coming_back => {
          leave_and_hang_up("waiting{i}")
          _ = call_back("waiting{i}")
        }
      }
    }

    expect join("ann") == "ADMITTED"
    _ = send("ann", "ASK browse")
    expect receive("worker") == "REQUEST 1 ann browse"
  })
}

fn leave_and_hang_up(account: Str) {
  _ = send(account, "{join_greeting(account)}\nLEAVE")
  close(account)
}

test "a rush to leave behind a stalled disk doesn't shut out the third of three shoppers" {
  with_gate(limit: 3, max_connections: 16, () => {
    for account in ["ann", "bo", "cy"] { enter_and_hang_up(account) }
    for i in 0..16 { _ = call_back("waiting{i}") }

    set_disk_fault(:slow(50s))
    for i in 0..16 { _ = send("waiting{i}", leave_greeting("waiting{i}")) }
    for account in ["ann", "bo", "cy"] { expect join(account) == "ADMITTED" }
  })
}

fn enter_and_hang_up(account: Str) {
  enter(account)
  close(account)
}

test "however many are leaving, and whatever holds them up, everyone inside can connect" {
  (connections, limit) = each((4, 1), (4, 3), (7, 2), (16, 1), (16, 6), (16, 12))
  (joins_first, waits_for_store) = (each(false, true), each(false, true))
  with_gate(limit: limit, max_connections: connections, () => {
    inside = List.filled_by(limit, i => "inside{i}")
    for account in inside { enter_and_hang_up(account) }
    waiting = List.filled_by(connections, i => "waiting{i}")
    for account in waiting { _ = call_back(account) }

    (leaving, staying) = if waits_for_store {
      (inside[1..], inside[..1])
    } else {
      (waiting[..], inside[..])
    }

    if waits_for_store {
      for account in leaving {
        add_worker("{account}'s worker")
        _ = send(account, "{join_greeting(account)}\nASK pay")
      }
    } else {
      set_disk_fault(:slow(50s))
    }

    for account in leaving {
      line = if joins_first { "{join_greeting(account)}\nLEAVE" } else { leave_greeting(account) }

      _ = send("{account} leaving", line)
      close("{account} leaving")
    }

    for account in staying { expect join(account) == "ADMITTED" }
  })
}

test "in a crowd behind a stalled disk, a LEAVE that's turned away keeps its place" {
  with_gate(max_connections: 16, () => {
    enter_and_hang_up("ann")
    accounts = ["bo", "cy", "di"]
    for account in accounts { _ = call_back(account) }
    crowd_the_gate()

    set_disk_fault(:slow(10s))
    expect accounts.map(account => send(account, leave_greeting(account)))
      == ["", "", "BYE unavailable"]
    expect call_back("newcomer") == "BYE unavailable"
    expect send("bo again", leave_greeting("bo")) == "BYE unknown"
    expect send("zed", leave_greeting("zed")) == "BYE left"
    expect join("ann") == "ADMITTED"

    set_disk_fault(:ok)
    wait(10s)
    for account in ["bo", "cy"] { expect receive(account) == "BYE left" }
    expect position_in(join("di", on: "di again")) == 1
  })
}

test "everyone who is connected can leave at once, from the line or from the store" {
  with_gate(limit: each(1, 12), max_connections: 16, () => {
    crowd_the_gate()
    set_disk_fault(:slow(3s))
    _ = tasks.map_index(12, i => send("crowd{i}", "LEAVE"))
    wait(10s)
    for i in 0..12 { expect receive("crowd{i}") == "BYE left" }
  })
}

// ## Pausing in a race, or on a bad disk

test "a shutdown answers a PAUSE that's being saved, and the pause outlasts it" {
  with_visit(waiting: ["bo", "cy"], _ => {
    set_disk_fault(:slow(3s))
    _ = tasks.all(pause_sale, () => {
      _ = tasks.sleep(1s)
      set_disk_fault(:ok)
      send_sigterm()
    })

    start([])
    expect join("bo", on: "bo again") == "WAITING 1 120 paused"
  })
}

// ## Running short of memory

test "a long line that there's no room for is refused, and the connection carries on" {
  long = "x".repeat(60_000)
  with_visit(waiting: ["bo"], _ => {
    runtime.simulate_memory_shortage(true)
    expect send("ann", "ASK {long}\nSTATUS") == "FAILED unsent\nADMITTED"
    expect send("bo", "ASK {long}") == "FAILED not_admitted\nWAITING 1 120"
    expect send("bo", "LEAVE {long}") == "BYE bad_line"

    runtime.simulate_memory_shortage(false)
    post("ann", "ASK {long}")
    echo_requests("worker")
    expect receive("ann") == "REPLY ann {long}"
  })
}

test "a long reply waits for room, and that isn't part of its worker's time" {
  body = "x".repeat(60_000)
  with_visit(waiting: ["bo"], _ => {
    start_request(1)
    runtime.simulate_memory_shortage(true)
    expect write_bytes("worker", "REPLY 1 {body}", 2m).bytes() == ""

    runtime.simulate_memory_shortage(false)
    wait(20s)
    expect send("worker", "!") == ""
    expect receive("ann") == "REPLY {body}!"
    start_request(2)
  })
}

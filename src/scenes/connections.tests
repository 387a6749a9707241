// Running short of connections.
import tasks
import server/scenarios { close, set_disk_fault, wait, write_bytes }
import ./helpers {
  add_worker, call_back, crowd_the_gate, enter, healthy_window, join, join_greeting, leave_greeting,
  network_buffer, next_lines, next_request_id, position_in, receive, send, with_gate, with_visit,
}

with scenarios

test "a crowd that's larger than the gate's connections all get into the draw" {
  with_gate(opens_in: 10s, max_connections: 4, () => {
    accounts = List.filled_by(10, i => "early{i}")
    for account in accounts[..3] { expect not join(account).contains("BYE") }
    for account in accounts[3..] {
      reply = join(account)
      expect reply.starts_with("EARLY ") and reply.ends_with("\nBYE crowded")
      close(account)
    }

    wait(10s)
    positions = accounts.map(account => {
      reply = join(account, on: "{account} again")

      // This may have taken the last connection. The next update frees another.
      if reply == "ADMITTED" { wait(5s) }
      position_in(reply)
    })

    expect positions.sorted() == List.filled_by(10, i => i)
  })
}

test "nobody is given a turn that there's no connection to take" {
  with_gate(max_limit: 100, max_connections: 4, () => {
    enter("ann")
    accounts = ["a", "b", "c", "d"]
    for account in accounts { _ = call_back(account) }
    for _ in 0..6 { healthy_window() }

    replies = accounts.map(account => call_back(account))
    expect not replies.has("BYE unavailable")
    expect replies.map(reply => position_in(reply)) == [0, 0, 1, 2]

    wait(40s)
    for account in ["a", "b"] {
      expect send(account, "LEAVE") == "BYE left"
      close(account)
    }

    wait(1s)
    expect ["c", "d"].all(account => call_back(account) == "ADMITTED")
  })
}

// ## Shoppers who stop reading or sending

// Asks, and has the store answer with a line of `size` bytes, which is left unread.
fn leave_reply_unread(connection: Str, size: Size, next_lines: Str = "") {
  _ = write_bytes(connection, "ASK catalog\n{next_lines}", 1ms)
  id = next_request_id()
  _ = send("worker", "REPLY {id} {"x".repeat(size - "REPLY \n".size)}")
}

type Stall = silent | in_a_command | in_a_reply | in_an_update | in_a_goodbye

fn stall(connection: Str, how: Stall) {
  match how {
    :silent => {}
    :in_a_command => _ = write_bytes(connection, "STA", 1ms)
    :in_a_reply => leave_reply_unread(connection, network_buffer * 2)
    :in_an_update => leave_reply_unread(connection, network_buffer, "STATUS\nSTATUS\n")
    :in_a_goodbye => leave_reply_unread(connection, network_buffer, "HELLO\n")
  }
}

test "an account can't fill the gate with connections that it has replaced" {
  how = each(Stall.all)
  with_gate(max_connections: 4, () => {
    enter("eve")
    close("eve")
    for i in 0..4 {
      expect join("eve", on: "eve {i}") == "ADMITTED"
      stall("eve {i}", how)
    }

    wait(3s)
    expect join("ann") == "WAITING 1 120"
  })
}

test "a shopper who is slow to read a long reply still gets it" {
  with_visit(_ => {
    leave_reply_unread("ann", network_buffer * 2)
    wait(20s)
    expect receive("ann").size == network_buffer * 2 - 1
  })
}

// ## Shoppers who are waiting for the disk or the store

fn enter_and_hang_up(account: Str) {
  enter(account)
  close(account)
}

fn leave_and_hang_up(account: Str) {
  _ = send(account, "{join_greeting(account)}\nLEAVE")
  close(account)
}

type Rush = newcomers | one_newcomer_retrying | one_leaver_retrying | leavers_coming_back

test "whoever is waiting for a stalled disk, a shopper can still reconnect and ask" {
  rush = each(Rush.all)
  with_gate(max_connections: 16, () => {
    enter("ann")
    close("ann")
    for i in 0..16 { _ = call_back("waiting{i}") }

    set_disk_fault(:slow(50s))
    for i in 0..16 {
      match rush {
        :newcomers => _ = call_back("newcomer{i}")
        :one_newcomer_retrying => _ = call_back("newcomer")
        :one_leaver_retrying => leave_and_hang_up("waiting0")
        :leavers_coming_back => {
          leave_and_hang_up("waiting{i}")
          _ = call_back("waiting{i}")
        }
      }
    }

    expect join("ann") == "ADMITTED"
    _ = send("ann", "ASK browse")
    expect receive("worker") == "REQUEST 1 ann browse"
  })
}

test "a rush to leave behind a stalled disk doesn't shut out the third of three shoppers" {
  with_gate(limit: 3, max_connections: 16, () => {
    for account in ["ann", "bo", "cy"] { enter_and_hang_up(account) }
    for i in 0..16 { _ = call_back("waiting{i}") }

    set_disk_fault(:slow(50s))
    for i in 0..16 { _ = send("waiting{i}", leave_greeting("waiting{i}")) }
    for account in ["ann", "bo", "cy"] { expect join(account) == "ADMITTED" }
  })
}

test "however many are leaving, and whatever holds them up, everyone inside can connect" {
  (connections, limit) = each((4, 1), (4, 3), (7, 2), (16, 1), (16, 6), (16, 12))
  (joins_first, waits_for_store) = (each(false, true), each(false, true))
  with_gate(limit: limit, max_connections: connections, () => {
    inside = List.filled_by(limit, i => "inside{i}")
    for account in inside { enter_and_hang_up(account) }
    waiting = List.filled_by(connections, i => "waiting{i}")
    for account in waiting { _ = call_back(account) }

    (leaving, staying) = if waits_for_store {
      (inside[1..], inside[..1])
    } else {
      (waiting[..], inside[..])
    }

    if waits_for_store {
      for account in leaving {
        add_worker("{account}'s worker")
        _ = send(account, "{join_greeting(account)}\nASK pay")
      }
    } else {
      set_disk_fault(:slow(50s))
    }

    for account in leaving {
      line = if joins_first { "{join_greeting(account)}\nLEAVE" } else { leave_greeting(account) }

      _ = send("{account} leaving", line)
      close("{account} leaving")
    }

    for account in staying { expect join(account) == "ADMITTED" }
  })
}

test "in a crowd behind a stalled disk, a LEAVE that's turned away keeps its place" {
  with_gate(max_connections: 16, () => {
    enter_and_hang_up("ann")
    accounts = ["bo", "cy", "di"]
    for account in accounts { _ = call_back(account) }
    crowd_the_gate()

    set_disk_fault(:slow(10s))
    expect accounts.map(account => send(account, leave_greeting(account)))
      == ["", "", "BYE unavailable"]
    expect call_back("newcomer") == "BYE unavailable"
    expect send("bo again", leave_greeting("bo")) == "BYE unknown"
    expect send("zed", leave_greeting("zed")) == "BYE left"
    expect join("ann") == "ADMITTED"

    set_disk_fault(:ok)
    wait(10s)
    for account in ["bo", "cy"] { expect receive(account) == "BYE left" }
    expect position_in(join("di", on: "di again")) == 1
  })
}

test "everyone who is connected can leave at once, from the line or from the store" {
  with_gate(limit: each(1, 12), max_connections: 16, () => {
    crowd_the_gate()
    set_disk_fault(:slow(3s))
    _ = tasks.map_index(12, i => send("crowd{i}", "LEAVE"))
    wait(10s)
    for i in 0..12 { expect receive("crowd{i}") == "BYE left" }
  })
}

// PAUSE and RESUME. What they do to the limit is in limit.tests.
import tasks
import server/scenarios { close, connect_to, set_disk_fault, stored_rows, wait }
import ./helpers {
  crash_and_restart, expect_admission, expect_goodbye, in_many_orders, join, next_lines,
  other_token, pause_sale, position_in, post, receive, resume_sale, send, start_request, status,
  tell_gate, wait_until, with_gate, with_visit, worker_token,
}

with scenarios

test "a pause holds the door until RESUME, and those inside carry on" {
  with_visit(waiting: ["bo", "cy"], _ => {
    pause_sale()
    expect status("bo") == "WAITING 1 120 paused"
    start_request(1)
    post("worker", "REPLY 1 sold")
    expect receive("ann") == "REPLY sold"
    expect send("ann", "LEAVE") == "BYE left"
    wait(3s)
    expect status("bo") == "WAITING 1 0 paused"

    resume_sale()
    expect_admission("bo", Clock.monotonic())
    expect status("cy").words().list() is ["WAITING", "1", _]
  })
}

test "a connection that pauses or resumes isn't a worker, and is read no further" {
  with_gate(() => {
    close("worker")
    _ = join("ann")
    expect tell_gate("PAUSE {worker_token}\nRESUME {worker_token}") == "BYE paused"
    expect tell_gate("RESUME {worker_token}\nWORKER {worker_token}") == "BYE resumed"
    wait(3s)
    expect status("ann") == "WAITING 1 0"
  })
}

test "people join and leave during a pause, and one RESUME with any token ends it" {
  with_visit(waiting: ["bo", "cy"], _ => {
    resume_sale()
    for _ in 0..2 { pause_sale() }
    expect join("di") == "WAITING 3 360 paused"
    expect send("bo", "LEAVE") == "BYE left"
    expect status("di") == "WAITING 2 240 paused"

    expect tell_gate("RESUME {other_token}") == "BYE resumed"
    expect status("di") == "WAITING 2 240"
  })
}

test "those who wait learn of a pause, and of its end, at their next update" {
  with_visit(waiting: ["bo", "cy"], _ => {
    pause_sale()
    expect next_lines("bo") == "WAITING 1 120 paused"
    resume_sale()
    expect next_lines("bo") == "WAITING 1 120"
    expect receive("ann") == ""
  })
}

test "a pause outlasts a crash, and so does its end" {
  with_visit(waiting: ["bo", "cy"], _ => {
    pause_sale()
    expect send("ann", "LEAVE") == "BYE left"
    crash_and_restart()
    wait(3s)
    expect join("bo", on: "bo again") == "WAITING 1 0 paused"
    resume_sale()
    expect_admission("bo again", Clock.monotonic())

    crash_and_restart()
    expect join("cy", on: "cy again").words().list() is ["WAITING", "1", _]
  })
}

test "the draw is held on time during a pause" {
  with_gate(opens_in: 3s, () => {
    opening = Clock.monotonic() + 3s
    pause_sale()
    early = ["ann", "bo"]
    for account in early { expect join(account) == "EARLY 3" }
    wait_until(opening + 2s)
    told = early.map(account => status(account))
    expect told.sorted() == ["WAITING 1 0 paused", "WAITING 2 120 paused"]
    expect join("cy") == "WAITING 3 240 paused"

    resume_sale()
    expect_admission(if position_in(told[0]) == 1 { "ann" } else { "bo" }, Clock.monotonic())
  })
}

test "a visit's time keeps running during a pause" {
  with_visit(waiting: ["bo", "cy"], max_visit: 3s, told => {
    wait_until(told + 1s)
    pause_sale()
    expect_goodbye("ann", "BYE time_up", told + 3s)
    wait(1s)
    expect status("bo") == "WAITING 1 0 paused"
    expect join("ann", on: "ann again").words().list() is ["WAITING", "3", _, "paused"]

    resume_sale()
    expect_admission("bo", Clock.monotonic(), "ADMITTED 3")
  })
}

test "whoever was offline at a turn before the pause is inside, with the usual time to come" {
  comes_back = each(true, false)
  with_visit(waiting: ["bo", "cy"], _ => {
    close("bo")
    _ = send("ann", "LEAVE")
    wait(1s)
    pause_sale()
    wait(if comes_back { 27s } else { 32s })
    expect position_in(join("bo")) == if comes_back { 0 } else { 2 }
    expect position_in(status("cy")) == 1
  })
}

test "only a first line with a valid token, on the workers' address, pauses or resumes" {
  (verb, bo_is_told) = each(("PAUSE", "WAITING 1 120"), ("RESUME", "WAITING 1 120 paused"))
  with_visit(waiting: ["bo", "cy"], _ => {
    if verb == "RESUME" { pause_sale() }
    expect tell_gate("{verb} a-guess") == "BYE bad_token"
    expect status("bo") == bo_is_told
    expect tell_gate(verb) == "BYE bad_line"
    expect status("bo") == bo_is_told
    for connection in ["stranger", "cy", "worker"] {
      expect send(connection, "{verb} {worker_token}") == "BYE bad_line"
      expect status("bo") == bo_is_told
    }
  })
}

// ## Races

test "a PAUSE behind a RESUME that's still being saved isn't taken for a repeat" {
  delay = each(1s, 20s, 50s)
  with_visit(waiting: ["bo", "cy"], _ => {
    pause_sale()
    expect send("ann", "LEAVE") == "BYE left"
    set_disk_fault(:slow(delay))
    _ = tasks.all(resume_sale, () => {
      _ = tasks.sleep(500ms)
      set_disk_fault(:ok)
      expect tell_gate("PAUSE {worker_token}", on: "office") == "BYE paused"
    })

    wait(3s)
    expect status("bo") == "WAITING 1 0 paused"
  })
}

test "a repeated PAUSE isn't answered until the first is saved" {
  with_visit(waiting: ["bo", "cy"], _ => {
    set_disk_fault(:slow(10s))
    connect_to("office", 9000)
    expect send("office", "PAUSE {other_token}") == ""
    pause_sale()
    set_disk_fault(:ok)
    crash_and_restart()
    expect join("bo", on: "bo again") == "WAITING 1 120 paused"
  })
}

test "whoever isn't in by BYE paused stays out, however a departure and an arrival race it" {
  lead = each(0ms, 50ms, 100ms)
  with_visit(waiting: ["bo", "cy"], _ => {
    _ = in_many_orders(
      () => tasks.all(
        () => { expect send("ann", "LEAVE") == "BYE left" },
        () => join("di"),
        () => {
          _ = tasks.sleep(lead)
          pause_sale()
        },
      )
    )

    saved = stored_rows()
    wait(3s)
    expect stored_rows() == saved
    positions = ["bo", "cy", "di"].map(account => position_in(status(account)))
    expect positions == [0, 1, 2] or positions == [1, 2, 3]
  })
}

test "PAUSE and RESUME at once are each answered, and cost nobody their place or visit" {
  with_visit(waiting: ["bo", "cy"], _ => {
    replies = in_many_orders(() => tasks.map_index(4, i => {
      tell_gate("{if i % 2 == 0 { "PAUSE" } else { "RESUME" }} {worker_token}", on: "store {i}")
    }))

    expect replies == ["BYE paused", "BYE resumed", "BYE paused", "BYE resumed"]
    expect ["ann", "bo", "cy"].map(account => position_in(status(account))) == [0, 1, 2]
  })
}

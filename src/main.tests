// Starting the gate, and shutting it down. The other tests of the whole gate are in scenes/.
import tasks
import server/scenarios {
  close, power_loss, run_command, send_sigterm, set_disk_fault, start, wait,
}
import ./scenes/helpers {
  addresses, call_back, echo_requests, enter, join, pause_sale, post, receive, send, start_request,
  with_gate, with_machine, with_visit,
}

with scenarios

// ## Starting

test "the gate doesn't start with a key that could be guessed" {
  with_machine(key: "short", () => {
    outcome = run_command("{addresses} --opens {Clock.now()}")
    expect outcome.exit_code == 2 and outcome.stderr.contains("PASS_KEY")
  })
}

test "the gate doesn't start with settings that make no sense" {
  flags = each(
    "--min-limit 0",
    "--min-limit 9 --max-limit 8",
    "--window 0s",
    "--target 0s",
    "--idle 0s",
    "--max-visit 0s",
    "--checkout 0s",
    "--min-limit 4 --max-connections 4",
  )
  with_machine(() => {
    expect run_command("{addresses} --opens {Clock.now()} {flags}").exit_code == 2
  })
}

test "the folder of a sale that has opened can't be used for another" {
  with_gate(() => {
    wait(1s)
    power_loss()
    outcome = run_command("{addresses} --opens {Clock.now() + 24h}")
    expect outcome.exit_code == 2 and outcome.stderr.contains("another time")
  })
}

test "a second gate doesn't start on a folder that's in use, and the first carries on" {
  with_visit(_ => {
    flags = "--listen 127.0.0.1:8091 --workers 127.0.0.1:9001 --opens {Clock.now()}"
    expect run_command(flags).exit_code == 3
    expect join("bo") == "WAITING 1 120"

    outcome = run_command("{flags} --data other --no-show 0s")
    expect outcome.exit_code == 2 and outcome.stderr.contains("--no-show")
  })
}

// ## Shutting down

test "a shutdown waits for the reply to a request that a worker has" {
  with_visit(_ => {
    _ = send("ann", "ASK buy lamp")
    _ = tasks.all(
      () => send_sigterm(),
      () => {
        wait(1s)
        echo_requests("worker")
      },
    )
    expect receive("ann") == "REPLY ann buy lamp\nBYE unavailable"
  })
}

test "a shutdown that runs out of time tells each shopper whether the store saw their request" {
  with_gate(limit: 2, () => {
    for account in ["ann", "bo"] {
      enter(account)
      _ = send(account, "ASK pay")
    }

    send_sigterm()
    expect receive("ann") == "FAILED unknown\nBYE unavailable"
    expect receive("bo") == "FAILED unsent\nBYE unavailable"
    expect receive("worker") == "REQUEST 1 ann pay\nBYE unavailable"
  })
}

test "nobody who was inside when a shutdown began has lost their visit after it" {
  is_offline = each(true, false)
  quiet_for = each(0s, 24s, 28s)
  with_gate(limit: 2, idle: 30s, () => {
    for account in ["ann", "second"] { enter(account) }
    _ = if is_offline { call_back("bo") } else { join("bo") }
    _ = send("second", "LEAVE")
    wait(quiet_for)

    _ = send("ann", "ASK pay")  // The shutdown waits for this.
    send_sigterm()
    start([])
    for account in ["ann", "bo"] { expect join(account, on: "{account} again") == "ADMITTED" }
  })
}

test "nobody loses their visit to time that passes during a shutdown" {
  with_gate(limit: 2, more_flags: "--max-visit 4s --checkout 3s", () => {
    for account in ["ann", "bo"] { _ = join(account) }
    wait(1s)
    _ = send("ann", "ASK pay")  // The shutdown waits for this.
    send_sigterm()
    start([])
    for account in ["ann", "bo"] { expect join(account, on: "{account} again") == "ADMITTED 7" }
  })
}

test "a shutdown saves a DONE, even if its shopper has closed the tab" {
  has_closed = each(false, true)
  with_visit(waiting: ["bo"], _ => {
    start_request(1)
    if has_closed { close("ann") }
    _ = tasks.all(
      () => send_sigterm(),
      () => {
        wait(1s)
        post("worker", "DONE 1 paid")
      },
    )
    if not has_closed { expect receive("ann") == "REPLY paid\nBYE done" }

    start([])
    expect join("ann", on: "ann again").starts_with("WAITING ")
  })
}

test "a shutdown answers a PAUSE that's being saved, and the pause outlasts it" {
  with_visit(waiting: ["bo", "cy"], _ => {
    set_disk_fault(:slow(3s))
    _ = tasks.all(pause_sale, () => {
      _ = tasks.sleep(1s)
      set_disk_fault(:ok)
      send_sigterm()
    })

    start([])
    expect join("bo", on: "bo again") == "WAITING 1 120 paused"
  })
}

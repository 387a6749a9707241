// Joining the line, the draw, and being let in from the front.
import tasks
import server/scenarios { close, connect_to, kill, move_clock, wait }
import ./helpers {
  add_worker, crash_and_restart, echo_requests, enter, in_many_orders, join, pass_for, position_in,
  receive, send, start_gate, status, wait_until, with_gate, with_machine, with_visit,
}

with scenarios

// ## Joining

test "arrivals line up in order, and keep their places through a power failure" {
  with_visit(_ => {
    expect join("bo") == "WAITING 1 120"
    expect join("cy") == "WAITING 2 240"

    crash_and_restart(has_worker: false)
    expect join("di") == "WAITING 3 360"
    expect join("cy", on: "cy again") == "WAITING 2 240"
  })
}

test "nobody gets a place without their own account's pass" {
  with_visit(_ => {
    for i, pass in ["", "zz", "{pass_for("bo").first_bytes(32)}", pass_for("eve")] {
      expect send("eve {i}", "JOIN bo {pass}") == "BYE bad_pass"
    }

    expect join("cy") == "WAITING 1 120"
  })
}

test "a dropped connection keeps its place" {
  with_visit(waiting: ["bo"], _ => {
    close("bo")
    expect join("cy") == "WAITING 2 240"
    expect join("bo") == "WAITING 1 120"
  })
}

test "an account that connects three times at once gets one place, and keeps one connection" {
  with_visit(_ => {
    replies = in_many_orders(() => tasks.map_index(3, i => {
      join("bo", on: "tab {i}") + receive("tab {i}")
    }))

    expect replies.count(reply => reply == "WAITING 1 120") == 1
    expect replies.count(reply => reply.ends_with("BYE replaced")) == 2
    expect join("cy") == "WAITING 2 240"
  })
}

// ## Waiting

test "those who wait are kept up to date, and move up when someone ahead leaves" {
  with_visit(waiting: ["bo", "cy"], _ => {
    expect send("bo", "LEAVE") == "BYE left"
    wait(5s)
    expect receive("cy") == "WAITING 1 120"
    expect send("cy", "STATUS") == "WAITING 1 120"
    expect join("bo", on: "bo again") == "WAITING 2 240"
  })
}

test "the estimate follows how long visits really last" {
  with_visit(waiting: ["bo", "cy"], _ => {
    wait(19s)
    _ = send("ann", "LEAVE")
    expect status("bo") == "ADMITTED"
    expect status("cy") == "WAITING 1 70"
  })
}

test "a long, silent wait costs neither a shopper nor a worker their connection" {
  with_gate(opens_in: 3m, () => {
    expect join("ann") == "EARLY 180"
    wait(3m + 1s)
    expect status("ann") == "ADMITTED"
    _ = send("ann", "ASK browse")
    echo_requests("worker")
    expect receive("ann") == "REPLY ann browse"
  })
}

// ## The draw

test "early arrivals are shuffled, and later ones line up behind them" {
  with_gate(opens_in: 10s, () => {
    early = List.filled_by(20, i => "early{i}")
    expect join(early[0]) == "EARLY 10"
    for account in early[1..] { expect join(account).starts_with("EARLY ") }
    wait(10s)
    expect position_in(join("late")) == 20

    drawn = early.map(account => position_in(status(account)))
    expect drawn.sorted() == List.filled_by(20, i => i)
    expect not drawn.is_sorted()

    crash_and_restart(has_worker: false)
    expect early.map(account => position_in(join(account, on: "{account} again"))) == drawn
  })
}

// Has 60 accounts come early, one after another, and returns their positions in that order.
fn draw_sixty() -> List<Int> {
  accounts = List.filled_by(60, i => "early{i.zero_pad(2)}")
  for account in accounts { expect join(account).starts_with("EARLY ") }
  wait(10s)
  positions = accounts.map(account => position_in(status(account)))
  for account in accounts { close(account) }
  positions
}

test "neither an account's name nor how early it came decides its place in the draw" {
  with_gate(opens_in: 10s, () => {
    drawn = draw_sixty()

    // A fair shuffle swaps 885 of the 1,770 pairs, give or take 78. This allows six times that.
    var swapped = 0
    for i, position in drawn { swapped += drawn[..i].count(earlier => earlier > position) }
    expect (swapped - 885).abs() < 6 * 78

    crash_and_restart("--min-limit 1 --data next-sale --opens {Clock.now() + 10s}")
    expect draw_sixty() != drawn
  })
}

test "an opening that's put off by a restart keeps the draw open, and those who were in it" {
  with_machine(() => {
    (opens, first_opening) = (Clock.now() + 4s, Clock.monotonic() + 4s)
    start_gate("--min-limit 1 --max-limit 1 --opens {opens}")
    expect join("ann") == "EARLY 4"
    kill()
    start_gate("--min-limit 1 --max-limit 1 --opens {opens + 5s}")

    wait_until(first_opening + 1.5s)
    expect join("bo") == "EARLY 4"
    wait_until(first_opening + 6s)
    expect join("cy") == "WAITING 3 240"
    expect [join("ann", on: "ann again"), status("bo")].sorted() == ["WAITING 1 0", "WAITING 2 120"]
  })
}

test "setting the clock back doesn't reopen the draw" {
  with_gate(opens_in: 2s, () => {
    _ = join("ann")
    wait(3s)
    move_clock(-1h)
    expect position_in(join("bo")) == 1
  })
}

// ## The door

test "the store fills to its limit, and each departure lets in the next in line" {
  with_gate(limit: 2, () => {
    for account in ["ann", "bo"] { enter(account) }
    expect ["cy", "di"].map(account => position_in(join(account))) == [1, 2]
    expect join("ann", on: "ann again") == "ADMITTED"

    expect send("bo", "LEAVE") == "BYE left"
    expect receive("cy") == "ADMITTED"
    expect position_in(status("di")) == 1
  })
}

test "of four who arrive at once at a store with room for two, two get in" {
  with_gate(limit: 2, () => {
    accounts = ["ann", "bo", "cy", "di"]
    replies = in_many_orders(() => tasks.map(accounts, account => join(account)))
    expect not replies.has("")
    wait(1s)
    expect accounts.map(account => position_in(status(account))).sorted() == [0, 0, 1, 2]
  })
}

test "nobody is admitted while the store has no workers" {
  with_gate(() => {
    close("worker")
    connect_to("impostor", 9000)
    expect send("impostor", "WORKER a-guess") == "BYE bad_token"
    _ = join("ann")
    wait(3s)
    expect position_in(status("ann")) == 1

    add_worker("new worker")
    expect receive("ann") == "ADMITTED"
  })
}

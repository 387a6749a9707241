// How the store's reply times raise and cut the limit.
import tasks
import server/scenarios { close, kill, set_disk_fault, wait, write_bytes }
import ./helpers {
  add_worker, admission, count_admitted, count_inside, crash_and_restart, echo_requests, enter,
  expect_admission, healthy_window, heard_at, join, pause_sale, position_in, post, raise_limit,
  receive, resume_sale, round_trip, saved_limit, send, start_gate, start_request, status,
  wait_until, with_gate, with_machine, with_rising_limit,
}

with scenarios

test "the limit climbs a step for each healthy window, and lag halves it without ejecting anyone" {
  with_gate(max_limit: 100, () => {
    enter("ann")
    accounts = ["a", "b", "c", "d", "e", "f"]
    for account in accounts { _ = join(account) }
    wait(5s)
    expect position_in(status("a")) == 1

    for _ in 0..5 { healthy_window() }
    expect accounts.map(account => position_in(status(account))) == [0, 0, 0, 0, 0, 1]

    // The store hangs with six inside, so the limit falls to three.
    _ = send("ann", "ASK browse")
    wait(3s)
    echo_requests("worker")
    wait(2s)
    expect accounts.map(account => position_in(status(account))) == [0, 0, 0, 0, 0, 1]

    // The cut outlasts a restart.
    crash_and_restart()
    for account in accounts[..4] {
      expect position_in(join("f", on: "f before {account}")) == 1
      expect join(account, on: "{account} again") == "ADMITTED"
      expect send("{account} again", "LEAVE") == "BYE left"
      wait(1s)
    }

    expect join("f", on: "f at last") == "ADMITTED"
  })
}

test "the limit rises a step in a window, however many replies are timely" {
  with_gate(max_limit: 100, () => {
    enter("ann")
    accounts = List.filled_by(12, i => "shopper{i}")
    for account in accounts { _ = join(account) }

    // These five seconds overlap three or four windows.
    until = Clock.monotonic() + 5s
    _ = tasks.all(
      () => while Clock.monotonic() < until { _ = send("ann", "ASK browse") },
      () => echo_requests("worker"),
    )
    wait(2s)
    expect 3 <= accounts.count(account => status(account) == "ADMITTED") <= 4
  })
}

test "how often one shopper asks doesn't change whether another's wait counts as lag" {
  (inside, is_lag) = each((2, true), (9, true), (10, false))
  requests = each(1, 30)
  with_gate(limit: inside, max_limit: 100, window: 10s, () => {
    accounts = List.filled_by(inside, i => "shopper{i}")
    for account in accounts { enter(account) }
    _ = join("ann")

    // In one window, the store hangs on the first shopper, and answers the rest at once.
    _ = send(accounts[0], "ASK pay")
    spares = List.filled_by(inside, i => "spare {i}")
    for spare in spares { add_worker(spare) }
    _ = tasks.all(
      () => write_bytes(accounts[1], "ASK browse\n".repeat(requests), 1s),
      () => tasks.map(accounts[2..], account => send(account, "ASK browse")),
      () => tasks.map(spares, spare => echo_requests(spare)),
    )

    wait(10s)
    expect position_in(status("ann")) == if is_lag { 1 } else { 0 }
  })
}

test "a worker that crashes at once has the limit cut" {
  with_gate(max_limit: 100, () => {
    enter("ann")
    for account in ["a", "b"] { _ = join(account) }
    healthy_window()
    wait(2s)
    expect status("a") == "ADMITTED"

    _ = tasks.all(
      () => { expect send("ann", "ASK browse") == "FAILED unknown" },
      () => {
        _ = receive("worker")
        close("worker")
      },
    )
    add_worker("new worker")
    wait(2s)
    expect send("a", "LEAVE") == "BYE left"
    wait(1s)
    expect position_in(status("b")) == 1
  })
}

test "a restart with a lower limit ejects nobody, and admits nobody until the store is below it" {
  with_machine(() => {
    opens = Clock.now()
    inside = ["ann", "bo", "cy"]
    start_gate("--min-limit 3 --max-limit 3 --opens {opens}")
    add_worker("worker")
    for account in inside { enter(account) }
    expect position_in(join("di")) == 1

    kill()
    start_gate("--min-limit 1 --max-limit 1 --opens {opens}")
    add_worker("new worker")
    for account in inside { expect join(account, on: "{account} again") == "ADMITTED" }
    _ = join("di", on: "di again")
    for account in inside {
      expect position_in(status("di again")) == 1
      expect send("{account} again", "LEAVE") == "BYE left"
      wait(1s)
    }

    expect receive("di again") == "ADMITTED"
  })
}

// ## Rises around a pause

test "quick replies during a pause don't raise the limit, and those after it do" {
  with_rising_limit(waiting => {
    pause_sale()
    for _ in 0..25 { round_trip() }
    wait(3s)
    resume_sale()
    wait(3s)
    expect count_admitted(waiting) == 0

    expect send("bo", "LEAVE") == "BYE left"
    wait(3s)
    expect count_admitted(waiting) == 1
    round_trip()
    expect_admission(waiting[2], Clock.monotonic())
    expect count_admitted(waiting) == 3
  })
}

test "a reply just before RESUME earns no rise, and one a window later does, after any pause" {
  length = each(0s, 350ms, 700ms, 3s)
  asks_after = each(false, true)
  with_rising_limit(waiting => {
    pause_sale()
    wait(length)
    start_request(1)
    post("worker", "REPLY 1 seen")
    wait(1ms)
    resume_sale()
    if asks_after {
      expect receive("ann") == "REPLY seen"
      wait(1s)
      round_trip()
    }

    wait(3s)
    expect count_admitted(waiting) == if asks_after { 2 } else { 0 }
  })
}

test "a brief pause costs its window's rise, and a needless RESUME doesn't" {
  pauses = each(false, true)
  with_rising_limit(window: 10s, waiting => {
    round_trip()
    for _ in 0..7 {
      if pauses { pause_sale() }
      wait(200ms)
      resume_sale()
      wait(1.3s)
    }

    expect count_admitted(waiting) == if pauses { 0 } else { 2 }
  })
}

test "a review that falls due while PAUSE is being saved doesn't raise the limit" {
  length = each(5s, 300ms)
  with_rising_limit(window: 2s, waiting => {
    round_trip()
    expect admission(waiting[0]) == "ADMITTED"
    rise = heard_at()
    round_trip()
    wait_until(rise + 1.8s)
    set_disk_fault(:slow(500ms))
    pause_sale()
    set_disk_fault(:ok)

    wait(length)
    resume_sale()
    wait(5s)
    expect (saved_limit(), count_inside()) == (4, 4)
  })
}

test "a pause holds even a new sale's first limit, and a higher minimum waits for its end" {
  with_gate(opens_in: 1h, limit: 2, window: 1m, () => {
    pause_sale()
    expect saved_limit() == 2

    crash_and_restart("--min-limit 5 --window 1m --opens {Clock.now()}", has_worker: false)
    wait(1s)
    expect saved_limit() == 2
    resume_sale()
    wait(1s)
    expect saved_limit() == 5
  })
}

// ## Cuts around a pause

fn leave_together(accounts: [Text]) {
  goodbyes = tasks.map(accounts, account => send(account, "LEAVE"))
  expect goodbyes.all(goodbye => goodbye.ends_with("BYE left"))
}

test "a store that lags and empties during a pause is refilled to half of what it held" {
  (is_answered, crashes) = (each(true, false), each(false, true))
  with_rising_limit(waiting => {
    for pair in waiting[..4].chunks(2) { _ = raise_limit(admitting: pair) }
    pause_sale()
    for account in waiting[..4] { expect send(account, "LEAVE") == "BYE left" }
    round_trip(held_for: 5s, is_answered: is_answered)
    if not is_answered { add_worker("worker") }
    if crashes { crash_and_restart() }
    resume_sale()

    wait(3s)
    expect waiting[4..].map(account => position_in(join(account, on: "{account} again")))
      == [0, 1, 2, 3, 4, 5]
  })
}

test "lag that outlasts a pause cuts the limit again once the store is refilled" {
  length = each(20..30)
  with_rising_limit(waiting => {
    for pair in waiting[..4].chunks(2) { _ = raise_limit(admitting: pair) }
    pause_sale()
    for account in waiting[..4] { expect send(account, "LEAVE") == "BYE left" }
    start_request(3)
    wait(100ms * length)
    resume_sale()
    wait(1.5s)
    post("worker", "REPLY 3 at last")
    wait(2s)

    // The first cut left room for one beside Ann and Bo, and the second leaves none.
    expect count_admitted(waiting[4..]) == 1
    expect send(waiting[4], "LEAVE") == "BYE left"
    wait(1s)
    expect count_admitted(waiting[5..]) == 0
  })
}

test "lag in a pause cuts the limit to half of those who were inside when it began" {
  (takes, refilled_to) = each((500ms, 10), (0s, 20))
  crashes = each(false, true)
  with_rising_limit(60, step: 18, max_limit: 20, target: 200ms, waiting => {
    _ = raise_limit(admitting: waiting[..18])
    pause_sale()
    leave_together(waiting[..15])
    until = Clock.monotonic() + 5s
    while Clock.monotonic() < until { round_trip(held_for: takes) }
    wait(2s)
    if crashes { crash_and_restart() }
    resume_sale()
    wait(3s)
    expect count_inside() == refilled_to
  })
}

test "a store that keeps lagging ends at the minimum, however often it pauses" {
  set_time_limit(120s)
  pauses = each(false, true)
  with_rising_limit(200, step: 38, max_limit: 40, window: 2s, target: 200ms, waiting => {
    rise = raise_limit(admitting: waiting[..38])
    others = ["bo"] + waiting
    _ = tasks.all(
      () => {
        var gone = 0
        for second in 0..20 {
          wait_until(rise + 1s * second)
          if pauses and second % 4 == 0 { pause_sale() }
          if pauses and second % 4 == 3 { resume_sale() }
          leaving = min(count_inside() - 1, 5)
          leave_together(others[gone..gone + leaving])
          gone += leaving
        }
      },
      () => while Clock.monotonic() < rise + 20s { round_trip(held_for: 500ms) },
    )
    expect saved_limit() == 2
  })
}

test "lag in a pause brings the same cut wherever RESUME falls" {
  resumes_after = each(3.5s, 3.96s, 3.98s, 4s, 4.5s)
  with_rising_limit(60, step: 18, max_limit: 20, window: 4s, target: 200ms, waiting => {
    rise = raise_limit(admitting: waiting[..18])
    wait_until(rise + 200ms)
    pause_sale()
    leave_together(["bo"] + waiting[..18])
    _ = tasks.all(
      () => round_trip(held_for: 5s),
      () => {
        wait_until(rise + resumes_after)
        resume_sale()
      },
    )

    wait_until(rise + 6s)
    expect saved_limit() == 10
    expect if resumes_after == 4.5s { count_inside() == 10 } else { count_inside() >= 10 }
  })
}

// ## Against a model

type StoreMove = pause | resume | three_leave | quick_reply | slow_reply
type WindowMoves = List<StoreMove> where it.size <= 5

// Each window has its moves, and perhaps a RESUME in its last moment.
type Windows = List<(WindowMoves, Bool)> where it.size <= 3

// The limit as the owner tells it, for a line that never runs out.
data Pace {
  limit: Int = 12,
  inside: Int = 12,
  is_paused: Bool = false,
  inside_at_pause: Int = 0,
  was_paused: Bool = false,  // This and the rest are of the current window.
  quick: Int = 0,
  slow: Int = 0,
}

fn Pace.apply(edit self, move: StoreMove) {
  match move {
    :pause => {
      if not @is_paused { @inside_at_pause = @inside }
      @is_paused = true
      @was_paused = true
    }
    :resume => @is_paused = false
    :three_leave => @inside = max(@inside - 3, 1)
    :quick_reply => @quick += 1
    :slow_reply => @slow += 1
  }

  if not @is_paused { @inside = max(@inside, @limit) }
}

fn Pace.after_review(self) -> Pace {
  half = (if @was_paused { max(@inside_at_pause, @inside) } else { @inside }) / 2
  limit = if @slow * 10 > @slow + @quick {
    max(min(half, @limit), 2)
  } else if @quick > 0 and not @was_paused {
    min(@limit + 10, 14)
  } else {
    @limit
  }

  inside = if @is_paused { @inside } else { max(@inside, limit) }
  Pace { ..self, limit, inside, was_paused: @is_paused, quick: 0, slow: 0 }
}

test "whatever the store does, each review sets the limit that the owner would" (windows: Windows) {
  set_time_limit(120s)
  shoppers = 15 + 3 * windows.sum(((moves, _)) => moves.count(move => move is :three_leave))
  with_rising_limit(shoppers, step: 10, max_limit: 14, window: 4s, target: 200ms, waiting => {
    rise = raise_limit(admitting: waiting[..10])
    others = ["bo"] + waiting
    var pace = Pace {}, gone = 0
    for i, (moves, resumes_late) in windows {
      review = rise + 4s * (i + 1)
      for move in moves {
        match move {
          :pause => pause_sale()
          :resume => resume_sale()
          :three_leave => {
            leaving = min(pace.inside - 1, 3)
            leave_together(others[gone..gone + leaving])
            gone += leaving
          }
          :quick_reply => round_trip()
          :slow_reply => round_trip(held_for: 200ms)
        }

        pace.apply(move)
        wait(150ms)
      }

      if resumes_late {
        wait_until(review - 20ms)
        resume_sale()
        pace.is_paused = false  // The review comes before the store is refilled.
      }

      wait_until(review + 150ms)
      pace = pace.after_review()
      expect (saved_limit(), count_inside()) == (pace.limit, pace.inside)
    }
  })
}

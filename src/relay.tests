import ./hall { hall_with }

const target = 500ms

with Relay = new(target),
  memory.Memory = memory.new(workers_news),
  presence.Presence = presence.new()

// Has Ann send a request, which a worker takes after `queued` and holds for `held`. The worker
// then answers it, or drops it if there's no `reply`.
fn carry(
  queued: Duration = 1ms,
  held: Duration = 0s,
  reply: Body? = "ok",
  kind: ReplyKind = :plain,
) -> Outcome {
  (outcome, _) = tasks.all(
    () => ask("ann", "browse", _ => false).0,
    () => {
      _ = tasks.sleep(queued)
      job = take_job(hall_with("ann")) else panic("nothing is queued")
      _ = tasks.sleep(held)
      if reply is some(body) { job.answer(body, kind, memory.begin_reply()) }
    },
  )
  outcome
}

test "a request's time is its wait for a worker plus the worker's own" {
  queued = each(1ms, 250ms, 499ms)
  kind = each(ReplyKind.all)
  expect carry(queued, held: target - queued, kind: kind) == :replied(Frozen.of("ok"), kind)
  expect take_timings() == [Timings { timely: 1 }]

  expect carry(queued, held: target - queued + 1ms, kind: kind) == :replied(Frozen.of("ok"), kind)
  expect take_timings() == [Timings { slow: 1 }]
  expect take_timings() == []
}

test "a request that fails at once is slow" {
  expect carry(reply: none) == :unknown
  expect take_timings() == [Timings { slow: 1 }]
}

test "a request that no worker takes is slow in each window once it's overdue" {
  (outcome, windows) = tasks.all(
    () => ask("ann", "browse", _ => false).0,
    () => [target, 1ms, 2s].map(length => {
      _ = tasks.sleep(length)
      take_timings().sum(own => own.slow)
    }),
  )
  expect outcome == :unsent and windows == [0, 1, 1]
  expect take_timings() == [Timings { slow: 1 }]
}

test "a withdrawn request counts only if it was overdue" {
  (queued, slow) = each((target, 0), (target + 1ms, 1))
  (outcome, _) = tasks.all(
    () => ask("ann", "browse", _ => false).0,
    () => {
      _ = tasks.sleep(queued)
      withdraw("ann")
      expect take_job(hall_with("ann")) is none
    },
  )
  expect outcome == :withdrawn
  expect take_timings() == [Timings { slow }]
}

test "a queued request is withdrawn if its shopper turns out to have gone" {
  (outcome, _) = tasks.all(
    () => ask("ann", "browse", _ => false).0,
    () => {
      _ = tasks.sleep(1ms)
      expect take_job(hall_with("bo")) is none
      expect not has_queued_request()
    },
  )
  expect outcome == :withdrawn
}

test "requests are held off until the last of an account's departures is over" {
  first = presence.begin_departure("ann")
  _ = presence.begin_departure("ann")
  expect ask("ann", "browse", _ => false).0 == :withdrawn

  _ = take first
  expect carry() == :replied(Frozen.of("ok"), :plain)
}

test "a late reply to an abandoned request isn't taken for the next one's" {
  (cut_short, abandoned) = tasks.all(
    () => tasks.limit_waits(1s, () => ask("ann", "one", _ => false).0),
    () => {
      _ = tasks.sleep(1ms)
      take_job(hall_with("ann")) else panic("nothing is queued")
    },
  )
  expect cut_short == :unknown

  _ = tasks.all(
    () => {
      (outcome, _reservation) = ask("ann", "two", _ => false)
      expect outcome == :replied(Frozen.of("to two"), :plain)
      expect memory.Memory.held_by(:replies) == "to two".size
    },
    () => {
      _ = tasks.sleep(1ms)
      job = take_job(hall_with("ann")) else panic("nothing is queued")
      memory.begin_reply().hand_over("to one".size, handover => {
        settle(abandoned.request, :replied(Frozen.of("to one"), :plain), handover)
      })

      job.answer("to two", :plain, memory.begin_reply())
      expect memory.Memory.held_by(:replies) == "to two".size
    },
  )
  expect memory.Memory.held_by(:replies) == 0
}

type Stopped {}

test "a reply's memory is released if its shopper's task never collects it" {
  expect ask("ann", "browse", _ => {
    job = take_job(hall_with("ann")) else panic("nothing is queued")
    job.answer("seen", :plain, memory.begin_reply())
    expect memory.Memory.held_by(:replies) == "seen".size
    fail Stopped {}
  }) fails Stopped {}

  expect memory.Memory.held_by(:replies) == 0
}

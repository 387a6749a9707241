const policy = Policy { target: 500ms, window: 2s, min_limit: 10, max_limit: 101, step: 2 }

fn when_full(limit: Limit, timings: Timings) -> Limit {
  next_limit(policy, limit, Sale { saved_limit: limit, inside: limit, waiting: 1000 }, timings)
}

test "one slow request in ten is healthy, and one in nine is lag" {
  expect when_full(80, Timings { timely: 9, slow: 1 }) == 82
  expect when_full(80, Timings { timely: 8, slow: 1 }) == 40
  expect when_full(80, Timings {}) == 80
}

test "the limit stays within its bounds" {
  expect when_full(100, Timings { timely: 1 }) == 101
  expect when_full(12, Timings { slow: 1 }) == 10
}

test "lag that outlasts a cut only lowers the limit as the store empties" {
  lag = Timings { slow: 5 }
  expect next_limit(policy, 40, Sale { saved_limit: 40, inside: 80, waiting: 9 }, lag) == 40
  expect next_limit(policy, 40, Sale { saved_limit: 40, inside: 60, waiting: 9 }, lag) == 30
}

test "a review forgets a rise that wasn't saved, but not a cut" {
  sale = Sale { saved_limit: 40, inside: 40, waiting: 9 }
  expect next_limit(policy, 42, sale, Timings {}) == 40
  expect next_limit(policy, 20, sale, Timings {}) == 20
}

test "after a pause, a cut is to half of the larger crowd, within the limit and the minimum" {
  (inside_at_pause, inside, cut) = each((61, 0, 30), (30, 61, 30), (100, 5, 40), (19, 0, 10))
  pause = each(Pause.paused, Pause.resumed)
  sale = Sale { saved_limit: 40, inside, waiting: 1000, pause, inside_at_pause }
  expect next_limit(policy, 40, sale, Timings { slow: 1 }) == cut
  expect next_limit(policy, 40, sale, Timings { timely: each(0, 1) }) == 40
}

test "shoppers who all fare alike lag when over a tenth of their requests are slow" {
  count = each(1, 7, 1000)
  expect not combine(List.filled(count, Timings { timely: 9, slow: 1 })).is_lagging()
  expect combine(List.filled(count, Timings { timely: 8, slow: 1 })).is_lagging()
  expect combine(List.filled(count, Timings {})) == Timings {}
}

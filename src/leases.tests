test "a lapsed lease can't be renewed, and is reported until its visit has ended" {
  var book = LeaseBook { timeouts: Timeouts { no_show: 1s, idle: 5s } }
  visit = Visit { number: 1, admitted_at: Moment.epoch() }
  start = Clock.monotonic()
  expect book.renew(visit, start)
  expect book.collect_lapsed([visit], Set(), start + 4999ms).is_empty()
  expect book.collect_lapsed([visit], Set(), start + 5s).keys() == [1]

  expect not book.renew(visit, start + 5s)
  expect book.collect_lapsed([visit], Set(), start + 6s).keys() == [1]
  expect book.collect_lapsed([], Set(), start + 7s).is_empty() and book.by_visit.is_empty()
}

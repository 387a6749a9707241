test "a wait is the time for enough shoppers to leave" {
  average = AverageVisit { length: 60s }
  expect average.wait_at(position: 1, inside: 10, limit: 10) == 6s
  expect average.wait_at(position: 1, inside: 20, limit: 10) == 66s
  expect average.wait_at(position: 3, inside: 0, limit: 10) == 0s
  expect average.wait_at(position: 60_000_000, inside: 1, limit: 1) == 1h * 1_000_000
}

test "the first guess gives way to what is measured" {
  var average = AverageVisit {}
  average.record(-1h)
  average.record(20s)
  expect average.length == 70s

  for _ in 0..500 { average.record(20s) }
  expect 20s <= average.length < 20.1s
}

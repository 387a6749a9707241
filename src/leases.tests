test "a lapsed lease can't be renewed, and is reported until its visit has ended" {
  var book = LeaseBook { timeouts: Timeouts { no_show: 1s, idle: 5s } }
  visit = Visit { number: 1, admitted_at: Moment.epoch() }
  start = Clock.monotonic()
  expect book.renew(visit, start)
  expect book.collect_lapsed([visit], Set(), start + 4999ms).is_empty()
  expect book.collect_lapsed([visit], Set(), start + 5s).keys() == [1]

  expect not book.renew(visit, start + 5s)
  expect book.collect_lapsed([visit], Set(), start + 6s).keys() == [1]
  expect book.collect_lapsed([], Set(), start + 7s).is_empty() and book.by_visit.is_empty()
}

// ## Against a model

type VisitNumber = Int where 0 <= it <= 2
type Seconds = Int where 1 <= it <= 4
type Step = tell(VisitNumber) | renew(VisitNumber) | pass(Seconds) | check(busy: List<VisitNumber>)

// `seconds_left` is none until the visit is first told, renewed or checked.
data Countdown { seconds_left: Int? = none, is_told: Bool = false, is_over: Bool = false }

test "each visit lapses when a countdown of its own says that it does" (steps: List<Step>) {
  var book = LeaseBook { timeouts: Timeouts { no_show: 2s, idle: 5s } }
  var now = Clock.monotonic(), model = List.filled(3, Countdown {})
  visits = List.filled_by(3, number => Visit { number, admitted_at: Moment.epoch() })
  for step in steps {
    match step {
      :tell(number) => {
        expect book.mark_told(visits[number], now) == not model[number].is_over
        if not model[number].is_told { model[number].seconds_left = 5 }
        model[number].is_told = true
      }
      :renew(number) => {
        expect book.renew(visits[number], now) == not model[number].is_over
        model[number].seconds_left = 5
      }
      :pass(seconds) => {
        now += 1s * seconds
        for edit countdown in model {
          countdown.seconds_left = countdown.seconds_left.map(left => left - seconds)
        }
      }
      :check(busy) => {
        lapsed = book.collect_lapsed(visits, Set.of(busy.map(number => Int(number))), now)
        for number, edit countdown in model {
          is_busy = busy.any(other => other == number)
          if not is_busy {
            left = countdown.seconds_left else 2
            countdown.seconds_left = left
            if left <= 0 { countdown.is_over = true }
          }

          expect lapsed.has(number) == (countdown.is_over and not is_busy)
        }
      }
    }
  }
}

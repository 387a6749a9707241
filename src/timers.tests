test "an ending isn't undone by activity, and is reported until the visit is gone" {
  var book = TimerBook {
    timeouts: Timeouts { no_show: 1s, idle: 5s, max_visit: none, checkout: 2s },
  }

  visit = Visit { number: 1, admitted_at: Moment.epoch() }
  start = Clock.monotonic()
  book.mark_told(visit, start)
  expect book.may_ask(visit, start)
  expect book.collect_endings([visit], Set(), start + 4999ms).is_empty()
  expect book.collect_endings([visit], Set(), start + 5s).keys() == [1]

  book.mark_active(visit, start + 5s)
  expect not book.may_ask(visit, start + 5s)
  expect book.collect_endings([visit], Set(), start + 6s).keys() == [1]
  expect book.collect_endings([], Set(), start + 7s).is_empty() and book.by_visit.is_empty()
}

// ## Against a model

type VisitNumber = Int where 0 <= it <= 2
type Seconds = Int where 1 <= it <= 4

type Step =
  | tell(VisitNumber)
  | mark_active(VisitNumber)
  | check_out(VisitNumber)
  | finish(VisitNumber)
  | pass(Seconds)
  | check(busy: List<VisitNumber>)

// `idle_left` is none until the visit is first told, renewed or checked, and `time_left` until it's
// told of a limit. Both are in seconds, and go on counting below 0.
data Countdown {
  idle_left: Int? = none,
  time_left: Int? = none,
  is_told: Bool = false,
  has_checked_out: Bool = false,
  ending: Ending? = none,
}

fn Countdown.has_no_time(self) -> Bool { @time_left is some(left) and left <= 0 }

fn Countdown.first_to_run_out(self) -> Ending? {
  match (@time_left, @idle_left) {
    (some(time), some(idle)) if time <= 0 and time <= idle => :time_up
    (_, some(idle)) if idle <= 0 => :idle
    else => none
  }
}

test "each visit ends when a countdown of its own says that it does" (steps: List<Step>) {
  max_visit: Int? = each(none, 3, 5, 8)
  var book = TimerBook {
    timeouts: Timeouts {
      no_show: 2s,
      idle: 5s,
      max_visit: max_visit.map(seconds => 1s * seconds),
      checkout: 2s,
    },
  }

  var now = Clock.monotonic(), model = List.filled(3, Countdown {})
  visits = List.filled_by(3, number => Visit { number, admitted_at: Moment.epoch() })
  for step in steps {
    match step {
      :tell(number) => {
        book.mark_told(visits[number], now)
        edit countdown = model[number]
        if not countdown.is_told {
          countdown.idle_left = 5
          countdown.time_left = max_visit
        }

        countdown.is_told = true
      }
      :mark_active(number) => {
        book.mark_active(visits[number], now)
        model[number].idle_left = 5
      }
      :check_out(number) if model[number].is_told => {
        book.add_checkout(visits[number])
        edit countdown = model[number]
        if not countdown.has_checked_out {
          countdown.time_left = countdown.time_left.map(left => left + 2)
        }

        countdown.has_checked_out = true
      }
      :finish(number) if model[number].is_told => {
        book.mark_done(visits[number])
        model[number].ending = model[number].ending else Ending.done
      }
      :check_out(_) | :finish(_) => {}  // Nobody can ask before they're told.
      :pass(seconds) => {
        now += 1s * seconds
        for edit countdown in model {
          countdown.idle_left = countdown.idle_left.map(left => left - seconds)
          countdown.time_left = countdown.time_left.map(left => left - seconds)
        }
      }
      :check(busy) => {
        endings = book.collect_endings(visits, Set.of(busy.map(number => Int(number))), now)
        for number, edit countdown in model {
          is_busy = busy.any(other => other == number)
          if not is_busy {
            countdown.idle_left = countdown.idle_left else 2
            countdown.ending = countdown.ending else countdown.first_to_run_out()
          }

          expect endings.get(number) == if is_busy { none } else { countdown.ending }
        }
      }
    }

    for number, countdown in model {
      has_ended = countdown.ending is not none or countdown.has_no_time()
      reason = countdown.ending else countdown.first_to_run_out()
      expect book.may_ask(visits[number], now) == (countdown.is_told and not has_ended)
      expect book.ending(visits[number], false, now) == if has_ended { reason } else { none }
      expect book.ending(visits[number], true, now) == countdown.ending
    }
  }
}

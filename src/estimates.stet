// Estimates a wait from how long recent visits have lasted.

// A guess stands in for the first visit, so that there's an estimate as soon as the sale opens.
const first_guess = 2m

// Once this many visits have ended, older ones begin to fade from the average.
const max_weight = 100

type Weight = Int where 1 <= it <= max_weight

pub data AverageVisit { length: Duration = first_guess, weight: Weight = 1 }

pub fn AverageVisit.record(edit self, length: Duration) {
  // The clock was set back during this visit, so its length isn't known.
  if length < 0s { return }

  @weight = min(@weight + 1, max_weight)
  @length += (length - @length) / @weight
}

// Supposes that the limit stays as it is, and that `limit` visits end in the time of an average
// one. After a cut, those who are inside beyond the limit have to leave first.
pub fn AverageVisit.wait_at(self, position: Int, inside: Size, limit: Int) -> Duration {
  require limit > 0

  departures_needed = max(position + inside - limit, 0)
  @length * departures_needed / limit
}

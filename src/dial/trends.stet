// Measures how the kiln is moving, taking its readings at their word.
import ../history { DialChange, History, Sample }
import ../kiln { Kiln }
import ./feedback { shortest_measure }

// How the faster level is moving, in degrees an hour. `at_zero` is what that would become with the
// dial at 0, and `error` is how much of it may be the rounding of the readings.
pub data Trend { rate: Int = 0, at_zero: Int = 0, error: Int = 0 }

// The highest setting that would give no more than this rate. It may be off either end of the dial.
pub fn Trend.setting_for(self, kiln: Kiln, rate: Int) -> Int {
  (rate - @at_zero).floor_div(kiln.rate_per_step)
}

// Until there's a rate to measure, this supposes that the kiln loses no heat, which is the most
// cautious guess.
pub fn shown_trend(history: History, kiln: Kiln, latest: Sample) -> Trend {
  measured = measure(history, kiln, latest) else return Trend {}

  // A turn since the reading says nothing new of the kiln. If it counted, following the advice
  // would change the advice.
  changes = history.changes_before(latest)
  if not is_settling(changes, kiln, latest) { return measured }

  // Part of the last turn already shows, and would be counted twice. So go by the reading before
  // it, unless the kiln is already climbing faster than that foretold.
  turn = changes[changes.size - 1]
  before_turn = history.samples.last_where(each => each.second <= turn.second) else return measured
  foretold = measure(history, kiln, before_turn) else Trend {}
  at_zero = max(foretold.at_zero, measured.rate - kiln.rate_per_step * turn.setting)
  Trend { ..measured, at_zero }
}

// A kiln's rate can't change much within its lag, so a shorter measure would only show how the
// readings wander.
pub fn measure(
  history: History,
  kiln: Kiln,
  latest: Sample,
  least_seconds: Int = shortest_measure,
) -> Trend? {
  earlier = try history.sample_before(latest, max(least_seconds, kiln.lag_minutes * 60))
  seconds = latest.second - earlier.second
  rise =
    max(latest.reading.top - earlier.reading.top, latest.reading.bottom - earlier.reading.bottom)
  rate = rise * 3600 / seconds

  // What was measured is the work of the dial as it stood one lag earlier.
  lag = kiln.lag_minutes * 60
  from_dial =
    kiln.rate_per_step * history.dial_seconds_in(earlier.second - lag, latest.second - lag)
  Trend { rate, at_zero: rate - from_dial / seconds, error: 3600 / seconds }
}

// How many seconds before a sample the dial could still have had a say in the rate that's measured
// there.
pub fn seconds_felt(history: History, kiln: Kiln, latest: Sample) -> Int {
  lag = kiln.lag_minutes * 60
  earlier = history.sample_before(latest, max(shortest_measure, lag)) else latest
  latest.second - earlier.second + 2 * lag
}

// Whether the dial was turned up too recently for the latest reading to show all of it.
pub fn is_settling(changes: [DialChange], kiln: Kiln, latest: Sample) -> Bool {
  last = changes.last() else return false
  previous = changes.get(changes.size - 2)?.setting else 0
  wait = max(2 * kiln.lag_minutes * 60, shortest_measure)
  last.setting > previous and latest.second < last.second + wait
}

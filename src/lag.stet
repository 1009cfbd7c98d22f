// Learns a kiln's lag from its finished firings.
import ./history { History, Sample }
import ./kiln { LagMinutes, max_lag_minutes }

// A rate over a shorter time is mostly the readings' wander, and since the dial answers each wrong
// reading, that looks like no lag at all. A longer time hides when the rate changed.
const shortest_span = 30 * 60
const longest_span = 90 * 60

const most_unexplained = 0.3

// A lag is ruled out if it leaves this many times as much unexplained as the best one does.
const clearly_worse = 1.3

// Fewer turns than this could match the readings by chance.
const fewest_turns = 4

// The time between two readings, with its mean temperature and its rate in degrees an hour.
data Span { from: Int, to: Int, degrees: F64, rate: F64 }

// The lag at which the turns of the dial best explain the changes in the rate. It's none if they
// explain too little of them, as when the power failed or turns weren't reported. It's also
// none if a much longer lag can't be ruled out, since one that's too short overfires.
pub fn measure(history: History) -> LagMinutes? {
  if history.changes.size < fewest_turns { return none }
  spans = spans_of(history.samples)
  fits = List.filled_by(max_lag_minutes, i => fit(history, spans, i + 1))
  best = fits.min_by(each => each.unexplained) else panic("there's a fit for each lag")
  is_in_doubt = fits.any(other => {
    other.lag > 2 * best.lag + 3 and other.unexplained < best.unexplained * clearly_worse
  })

  if best.unexplained < most_unexplained and not is_in_doubt { best.lag } else { none }
}

// `unexplained` is the share of the changes in the rate that the dial doesn't explain at this lag.
data Fit { lag: LagMinutes, unexplained: F64 }

fn fit(history: History, spans: [Span], lag: LagMinutes) -> Fit {
  // In some kilns nothing shows at all for a part of the lag.
  var share = 0.0
  for silent in [0, lag * 15, lag * 30] {
    settings = felt_settings(history, spans, silent, lag * 60 - silent)
    share = max(share, share_explained(spans, settings))
  }

  Fit { lag, unexplained: 1.0 - share }
}

// Spans that start long after a shut-off are left out. That one turn would outweigh all the others,
// and make a sluggish kiln seem quicker than it is.
fn spans_of(samples: [Sample]) -> List<Span> {
  var spans = List<Span>(), start = samples.first() else return []
  for end in samples {
    seconds = end.second - start.second
    if seconds < shortest_span { continue }
    is_cooling = start.shut_off is some(off) and start.second - off >= shortest_span
    if seconds <= longest_span and not is_cooling {
      (before, after) = (mean_degrees(start), mean_degrees(end))
      rate = (after - before) * 3600.0 / F64(seconds)
      spans.push(Span { from: start.second, to: end.second, degrees: (before + after) / 2.0, rate })
    }

    start = end
  }

  spans
}

fn mean_degrees(sample: Sample) -> F64 { F64(sample.reading.top + sample.reading.bottom) / 2.0 }

// Fits the change in rate from each span to the next, by least squares, to the change in the dial
// and in the temperature, since a hotter kiln loses more heat.
fn share_explained(spans: [Span], settings: [F64]) -> F64 {
  var turns = List<F64>(), warmings = List<F64>(), responses = List<F64>()
  for i in 1..spans.size {
    if spans[i].from != spans[i - 1].to { continue }
    turns.push(settings[i] - settings[i - 1])
    warmings.push(spans[i].degrees - spans[i - 1].degrees)
    responses.push(spans[i].rate - spans[i - 1].rate)
  }

  (turn, response) = (without(turns, warmings), without(responses, warmings))
  together = dot(turn, response)
  if together > 0.0 {
    together * together / (dot(turn, turn) * dot(response, response))
  } else {
    0.0
  }
}

fn dot(left: [F64], right: [F64]) -> F64 {
  var total = 0.0
  for i, value in left { total += value * right[i] }
  total
}

// What's left of the values once the part that follows `cause` is taken out.
fn without(values: [F64], cause: [F64]) -> List<F64> {
  size = dot(cause, cause)
  slope = if size > 0.0 { dot(values, cause) / size } else { 0.0 }
  List.filled_by(values.size, i => values[i] - slope * cause[i])
}

// The mean setting that the ware felt in each span, if a turn does nothing for `silent` seconds,
// and then arrives gradually, taking `gradual` seconds on average.
fn felt_settings(history: History, spans: [Span], silent: Int, gradual: Int) -> List<F64> {
  lag = F64(gradual)
  var felt = Felt { second: -silent }, settings = List<F64>()
  for span in spans {
    (from, to) = (span.from - silent, span.to - silent)
    at_start = felt.advance(history, from, lag)
    at_end = felt.advance(history, to, lag)

    // All that the dial gave in the span was felt, apart from what's still on its way.
    total = F64(history.dial_seconds_in(from, to)) - lag * (at_end - at_start)
    settings.push(total / F64(to - from))
  }

  settings
}

// The setting that the ware feels at `second`, which is on its way to where the dial is.
type Felt { second: Int, level: F64 = 0.0, dial: F64 = 0.0, changes_seen: Size = 0 }

fn Felt.advance(edit self, history: History, until: Int, lag: F64) -> F64 {
  while history.changes.get(@changes_seen) is some(change) and change.second <= until {
    @approach(change.second, lag)
    @dial = F64(change.setting)
    @changes_seen += 1
  }

  @approach(until, lag)
  @level
}

fn Felt.approach(edit self, until: Int, lag: F64) {
  @level = @dial + (@level - @dial) * (F64(@second - until) / lag).exp()
  @second = until
}

const firings_remembered = 5

// The lags of a kiln's latest firings, oldest first.
pub data Measured { lags: List<LagMinutes> = [] }

pub fn Measured.add(edit self, lag: LagMinutes) {
  @lags.push(lag)
  if @lags.size > firings_remembered { _ = @lags.remove(0) }
}

// The median, so that one odd firing does little harm. Of two, the longer is the more cautious.
pub fn Measured.typical(self) -> LagMinutes? { @lags.sorted().get(@lags.size / 2) }

// Chooses the dial's setting while the kiln heats.
import ./advice { Reason }
import ./history { History, Sample }
import ./kiln { Kiln }
import ./logbook { Reading, Setting }
import ./setup { Setup }
import ./units { Rate }
import ./ware { can_take, max_temperature, safe_rate }

// Whole degrees over a shorter time say too little about the rate.
const shortest_measure = 600

// How the faster level is moving, in degrees an hour. `at_zero` is what that would become with the
// dial at 0, and `error` is how much of it may be the rounding of the readings.
pub data Trend { rate: Int = 0, at_zero: Int = 0, error: Int = 0 }

// Until there's a rate to measure, this supposes that the kiln loses no heat, which is the most
// cautious guess.
pub fn trend(history: History, kiln: Kiln, latest: Sample) -> Trend {
  earlier = history.samples.last_where(each => each.second <= latest.second - shortest_measure)
    else return Trend {}
  seconds = latest.second - earlier.second
  rise =
    max(latest.reading.top - earlier.reading.top, latest.reading.bottom - earlier.reading.bottom)
  rate = rise * 3600 / seconds

  // What was measured is the work of the dial as it stood one lag earlier.
  lag = kiln.lag_minutes * 60
  from_dial =
    kiln.rate_per_step * history.dial_seconds_in(earlier.second - lag, latest.second - lag)
  Trend { rate, at_zero: rate - from_dial / seconds, error: 3600 / seconds }
}

// The minutes that it takes to see a need for a turn, and for the turn to have its full effect.
pub fn reaction_minutes(kiln: Kiln) -> Int { 2 * kiln.lag_minutes + 10 }

// The safe rate for both levels, and for any slow zone that they could reach within these minutes.
pub fn planned_rate(setup: Setup, now: Reading, minutes: Size) -> Rate {
  claim every temperature in now.low()..=now.high() { can_take(setup.load, result, temperature) }

  ahead = safe_rate(setup.load, now.low(), now.high() + 1) * minutes / 60
  safe_rate(setup.load, now.low(), now.high() + 1 + ahead)
}

// The most that the kiln should climb: the planned rate, easing off so as to level out at the peak.
fn wanted_rate(setup: Setup, now: Reading, planned: Rate) -> Int {
  claim result <= planned

  Setup { load, glaze, kiln } = setup
  minutes = reaction_minutes(kiln)

  // The dial moves in steps, so the soak takes the one that's nearest to the peak. If the glaze
  // wouldn't mature there, it takes the one above.
  slack = if glaze.speed_at(now.high()) > 0 { kiln.rate_per_step / 2 } else { kiln.rate_per_step }
  to_peak = (glaze.peak - now.high()) * 60 / minutes + slack
  to_spoiling = (max_temperature(load) - 1 - now.high()) * 60 / minutes
  min(planned, min(to_peak, to_spoiling))
}

// A kiln that can reach the peak never needs more than this, since it loses less heat when it's
// cooler. If it seems to, its power has failed, and it would race when that came back.
fn highest_needed(setup: Setup, now: Reading, planned: Rate) -> Int {
  for_losses = (setup.kiln.dial_steps * max(now.high(), 0)).ceil_div(max(setup.glaze.peak, 1))
  min(planned / setup.kiln.rate_per_step + for_losses, setup.kiln.dial_steps)
}

// Whether the dial was turned up too recently for the latest reading to show all of it.
fn is_settling(history: History, kiln: Kiln, latest: Sample) -> Bool {
  last = history.changes.last() else return false
  previous = history.changes.get(history.changes.size - 2)?.setting else 0
  wait = max(2 * kiln.lag_minutes * 60, shortest_measure)
  last.setting > previous and latest.second < last.second + wait
}

pub data Choice { reason: Reason, setting: Setting }

pub fn choose(
  setup: Setup,
  history: History,
  latest: Sample,
  trend: Trend,
  planned: Rate,
) -> Choice {
  // Unless the dial is at 0, what's advised is never expected to heat faster than planned.
  claim result.setting == 0 or trend.at_zero + setup.kiln.rate_per_step * result.setting <= planned
  claim match result.reason.action {
    :turn_up => history.setting() < result.setting <= setup.kiln.dial_steps
    :turn_down => result.setting < history.setting()
    :hold => result.setting == history.setting()
    else => false
  }

  (now, step, current) = (latest.reading, setup.kiln.rate_per_step, history.setting())
  wanted = wanted_rate(setup, now, planned)
  highest = highest_needed(setup, now, planned)

  allowed = max(min((wanted - trend.at_zero).floor_div(step), highest), 0)
  if allowed < current {
    return Choice {
      reason: if wanted < planned { :near_peak } else { :too_fast },
      setting: allowed,
    }
  }

  if is_settling(history, setup.kiln, latest) {
    return Choice { reason: :settling, setting: current }
  }

  // The margin keeps a rounded reading from turning the dial up, only for the next to turn it down.
  margin = if current > 0 { trend.error } else { 0 }
  var target = min((wanted - margin - trend.at_zero).floor_div(step), allowed)

  // A working kiln doesn't cool at the setting that got it this hot.
  if trend.rate < -trend.error {
    highest_used = history.changes.map(change => change.setting).max()
    if highest_used is some(used) and target > used {
      if current == used { return Choice { reason: :losing_heat, setting: current } }
      target = used
    }
  }

  // Going halfway is safe even if a step does twice as much as is thought.
  if target > current {
    return Choice { reason: :too_slow, setting: (current + target + 1) / 2 }
  }

  reason: Reason = if wanted < planned and setup.glaze.speed_at(now.high()) > 0 {
    :soaking
  } else if trend.rate > 0 {
    :on_course
  } else {
    :stalled
  }

  Choice { reason, setting: current }
}

// Chooses the dial's setting while the kiln heats.
import ./advice { Reason }
import ./heating { longest_wait }
import ./history { DialChange, History, Sample }
import ./holds { Progress }
import ./kiln { Kiln }
import ./logbook { Reading, Setting }
import ./setup { Setup }
import ./units { Rate }
import ./ware { can_take, max_temperature, safe_rate }
import ./power
import ./soak

// Whole degrees over a shorter time say too little about the rate.
const shortest_measure = 600

// The most degrees an hour that rounding can add to a measured rate.
pub const most_rounding = 3600 / shortest_measure

// The temperature at which a kiln loses no heat.
pub const room_temperature = 20

// How the faster level is moving, in degrees an hour. `at_zero` is what that would become with the
// dial at 0, and `error` is how much of it may be the rounding of the readings.
pub data Trend { rate: Int = 0, at_zero: Int = 0, error: Int = 0 }

// A dip in the power would make every setting seem slower than it will be once that's over. So
// after one, `at_zero` goes by the heat that the kiln was losing before. For as long as the kiln is
// cooling, `usual_setting` keeps the dial down instead.
pub fn trend(history: History, kiln: Kiln, latest: Sample) -> Trend {
  // Allowing for a dip never makes a setting seem gentler than the readings show it to be.
  claim result.at_zero >= shown_trend(history, kiln, latest).at_zero

  shown = shown_trend(history, kiln, latest)
  if shown.rate < 0 { return shown }
  lost = power.loss_despite_dip(history, kiln, latest, shown) else return shown
  Trend { ..shown, at_zero: -lost }
}

// Until there's a rate to measure, this supposes that the kiln loses no heat, which is the most
// cautious guess.
fn shown_trend(history: History, kiln: Kiln, latest: Sample) -> Trend {
  measured = measure(history, kiln, latest) else return Trend {}

  // A turn since the reading says nothing new of the kiln. If it counted, following the advice
  // would change the advice.
  changes = history.changes_before(latest)
  if not is_settling(changes, kiln, latest) { return measured }

  // Part of the last turn already shows, and would be counted twice. So go by the reading before
  // it, unless the kiln is already climbing faster than that foretold.
  turn = changes[changes.size - 1]
  before_turn = history.samples.last_where(each => each.second <= turn.second) else return measured
  foretold = measure(history, kiln, before_turn) else Trend {}
  at_zero = max(foretold.at_zero, measured.rate - kiln.rate_per_step * turn.setting)
  Trend { ..measured, at_zero }
}

// A kiln's rate can't change much within its lag, so a shorter measure would only show how the
// readings wander.
pub fn measure(
  history: History,
  kiln: Kiln,
  latest: Sample,
  least_seconds: Int = shortest_measure,
) -> Trend? {
  earlier = try history.sample_before(latest, max(least_seconds, kiln.lag_minutes * 60))
  seconds = latest.second - earlier.second
  rise =
    max(latest.reading.top - earlier.reading.top, latest.reading.bottom - earlier.reading.bottom)
  rate = rise * 3600 / seconds

  // What was measured is the work of the dial as it stood one lag earlier.
  lag = kiln.lag_minutes * 60
  from_dial =
    kiln.rate_per_step * history.dial_seconds_in(earlier.second - lag, latest.second - lag)
  Trend { rate, at_zero: rate - from_dial / seconds, error: 3600 / seconds }
}

// How many seconds before a sample the dial could still have had a say in the rate that's measured
// there.
pub fn seconds_felt(history: History, kiln: Kiln, latest: Sample) -> Int {
  lag = kiln.lag_minutes * 60
  earlier = history.sample_before(latest, max(shortest_measure, lag)) else latest
  latest.second - earlier.second + 2 * lag
}

// The minutes that it takes to see a need for a turn, and for the turn to have its full effect.
pub fn reaction_minutes(kiln: Kiln) -> Int { 2 * kiln.lag_minutes + 10 }

// The temperature that the dial never aims to reach. It moves in steps, so the soak may settle half
// of a step above the peak, or higher if that's too near the first row of the glaze's table.
pub fn ceiling(setup: Setup) -> Int {
  half_step = setup.kiln.rate_per_step * reaction_minutes(setup.kiln) / 120
  max(setup.glaze.peak + half_step + 1, soak.ceiling(setup))
}

// The highest setting that's safe with no reading. The kiln could be anywhere on its way to the
// peak, however cold, and may be losing no heat.
pub fn highest_unread(setup: Setup) -> Int {
  safe_rate(setup.load, Int.min_value(), ceiling(setup)) / setup.kiln.rate_per_step
}

// The safe rate for both levels, and for any slow zone that they could reach within these minutes.
pub fn planned_rate(setup: Setup, now: Reading, minutes: Size) -> Rate {
  // A reading is rounded, so the level may still be in the degree below it.
  claim every temperature in (now.low() - 1)..=now.high() {
    can_take(setup.load, result, temperature)
  }

  ahead = safe_rate(setup.load, now.low(), now.high() + 1) * minutes / 60
  furthest = min(now.high() + 1 + ahead, ceiling(setup))
  safe_rate(setup.load, now.low() - 1, max(furthest, now.high() + 1))
}

// The most that the kiln should climb: the planned rate, easing off so as to level out at the peak.
fn wanted_rate(setup: Setup, now: Reading, trend: Trend, planned: Rate) -> Int {
  claim result <= planned

  Setup { load, glaze, kiln } = setup
  minutes = reaction_minutes(kiln)

  // The dial moves in steps, so the soak takes the one that's nearest to the peak. If the glaze
  // wouldn't mature there, it takes the one above.
  slack = if glaze.speed_at(now.high()) > 0 { kiln.rate_per_step / 2 } else { kiln.rate_per_step }
  to_peak = (glaze.peak - now.high()) * 60 / minutes + slack
  to_spoiling = (max_temperature(load) - 1 - now.high()) * 60 / minutes
  leveling = min(max(to_peak, soak.rate_to_aim(setup, now, minutes)), to_spoiling)
  min(planned, max(leveling, soak.rate_to_lift(setup, now, trend.rate) else leveling))
}

// The most that the kiln should climb so as to level out with both levels in this hold.
pub fn rate_for_hold(kiln: Kiln, hold: Progress, now: Reading) -> Int {
  minutes = reaction_minutes(kiln)
  (below, above) = (now.low() - hold.from, hold.to - 1 - now.high())

  // This leaves as much room below the levels as above. The dial moves in steps, so it's given some
  // slack, but less than for the soak, since a cool kiln loses too little heat to stop quickly.
  to_middle = (above - below) * 30 / minutes + kiln.rate_per_step / 4
  if below >= 0 { return min(to_middle, above * 60 / minutes) }

  // No time counts yet, so a kiln that has leveled out has to be allowed one more step, if there's
  // room for that to go on until the next reading and through the lag.
  one_step = kiln.rate_per_step + most_rounding
  min(max(to_middle, one_step), above * 60 / (kiln.lag_minutes + 10))
}

// A kiln that can reach the peak never needs more than this, since it loses less heat when it's
// cooler. If it seems to, its power has failed, and it would race when that came back.
fn highest_needed(setup: Setup, now: Reading, planned: Rate) -> Int {
  Kiln { dial_steps, rate_per_step, .. } = setup.kiln
  most_lost = dial_steps * rate_per_step * max(now.high() - room_temperature, 0)
    / max(setup.glaze.peak - room_temperature, 1)
  min((planned + most_lost) / rate_per_step, dial_steps)
}

// The rate that will be safe if the power comes back before the next reading can tell. By then, a
// kiln that's cooling may have sunk into a slow zone.
fn rate_on_return(setup: Setup, now: Reading, trend: Trend, planned: Rate) -> Rate {
  fall = max(-trend.rate, 0) * (longest_wait + setup.kiln.lag_minutes) / 60
  min(planned, safe_rate(setup.load, now.low() - fall, now.high()))
}

// The setting that would give the planned rate if the kiln worked as it did when it was a little
// cooler. Failing power looks like a need for more heat, and this keeps the dial from chasing it.
fn usual_setting(history: History, kiln: Kiln, latest: Sample, planned: Rate) -> Int? {
  // A kiln that has kept its heat for an hour has power, and may simply need more than it did.
  if has_kept_its_heat(history, latest) { return none }

  then = power.measure_when_cooler(history, kiln, latest)
    else return hot_start_setting(history, kiln, latest, planned)
  max((planned - then.at_zero) / kiln.rate_per_step, 0)
}

// With nothing to compare with, a kiln that's cooling may only have started hot. Until the dial
// slows that cooling, it gets no more than would be safe if its power had been off all along.
fn hot_start_setting(history: History, kiln: Kiln, latest: Sample, planned: Rate) -> Int? {
  // A turn up has to show first, even if it has been followed by a turn down since the reading.
  turns = history.changes_before(latest).size
  if any count in turns..=history.changes.size {
    is_settling(history.changes[..count], kiln, latest)
  } {
    return none
  }

  cooling = try power.unanswered_cooling(history, kiln, latest)
  step = kiln.rate_per_step

  // A kiln with power would climb at `enough`, so one that's been turned up that far needs no more
  // to show that it has none. Even a coarse dial has to be tried there.
  enough = (cooling + max(planned / 2, step)).ceil_div(step)
  most = max((cooling + planned) / step, enough)
  if turns > 1 and history.setting() >= enough { min(history.setting(), most) } else { most }
}

// Whether the kiln has stayed where it is for an hour. Every reading counts, since one that climbed
// and then lost its power is soon back where it was.
fn has_kept_its_heat(history: History, latest: Sample) -> Bool {
  hour_ago = history.sample_before(latest, 3600) else return false
  history.samples.all(sample => {
    sample.second < hour_ago.second or (sample.reading.high() - latest.reading.high()).abs() <= 5
  })
}

// Whether the dial was turned up too recently for the latest reading to show all of it.
fn is_settling(changes: [DialChange], kiln: Kiln, latest: Sample) -> Bool {
  last = changes.last() else return false
  previous = changes.get(changes.size - 2)?.setting else 0
  wait = max(2 * kiln.lag_minutes * 60, shortest_measure)
  last.setting > previous and latest.second < last.second + wait
}

// Whether the kiln has only just stopped cooling, or first answered its dial, so that it's climbing
// faster than was measured.
fn is_picking_up(history: History, kiln: Kiln, latest: Sample) -> Bool {
  earlier = history.sample_before(latest, shortest_measure) else return false
  before = measure(history, kiln, earlier) else return false
  if before.rate >= 0 { return false }
  if latest.reading.high() > earlier.reading.high() { return true }

  power.measure_when_cooler(history, kiln, latest) is none
    and power.unanswered_cooling(history, kiln, earlier) is not none
    and power.unanswered_cooling(history, kiln, latest) is none
}

// Whether every piece, at either level or between them, can take the climb that's expected of this
// setting at the last reading, however that was rounded.
pub spec fn is_gentle_setting(setup: Setup, history: History, setting: Int) -> Bool {
  latest = history.samples.last() else return false
  (top, bottom) = (latest.reading.top, latest.reading.bottom)
  expected = trend(history, setup.kiln, latest).at_zero + setup.kiln.rate_per_step * setting
  every temperature in (min(top, bottom) - 1)..=max(top, bottom) {
    can_take(setup.load, expected, temperature)
  }
}

pub data Choice { reason: Reason, setting: Setting }

pub fn choose(
  setup: Setup,
  history: History,
  latest: Sample,
  trend: Trend,
  planned: Rate,
  hold: Progress?,
) -> Choice {
  // Unless the dial is at 0, what's advised is never expected to heat faster than planned.
  claim result.setting == 0 or trend.at_zero + setup.kiln.rate_per_step * result.setting <= planned
  claim match result.reason.action {
    :turn_up => history.setting() < result.setting <= setup.kiln.dial_steps
    :turn_down => result.setting < history.setting()
    :hold => result.setting == history.setting()
    else => false
  }

  (now, step, current) = (latest.reading, setup.kiln.rate_per_step, history.setting())
  if hold is some(held) and now.high() >= held.to {
    return Choice { reason: if current > 0 { :for_hold } else { :holding }, setting: 0 }
  }

  unheld = wanted_rate(setup, now, trend, planned)
  wanted = if hold is some(held) {
    min(unheld, rate_for_hold(setup.kiln, held, now))
  } else {
    unheld
  }

  highest = highest_needed(setup, now, planned)

  allowed = max(min((wanted - trend.at_zero).floor_div(step), highest), 0)
  usual = usual_setting(history, setup.kiln, latest, rate_on_return(setup, now, trend, planned))
  if trend.rate < 0 and usual is some(setting) and setting <= min(current, allowed) {
    return Choice { reason: if setting < current { :has_cooled } else { :losing_heat }, setting }
  }

  if allowed < current {
    reason: Reason = if wanted < unheld {
      :for_hold
    } else if wanted < planned {
      :near_peak
    } else {
      :too_fast
    }

    return Choice { reason, setting: allowed }
  }

  if is_settling(history.changes, setup.kiln, latest)
      or is_picking_up(history, setup.kiln, latest) {
    return Choice { reason: :settling, setting: current }
  }

  // The margin keeps a rounded reading from turning the dial up, only for the next to turn it down.
  // It always leaves room for one step, or a coarse dial would never move.
  margin = max(min(trend.error, (planned - step) / 2), 0)
  var target = min((wanted - margin - trend.at_zero).floor_div(step), allowed)
  if usual is some(setting) { target = min(target, setting) }

  // Going halfway leaves room for a step to do more than is thought.
  if target > current {
    return Choice { reason: :too_slow, setting: current + max((target - current) / 2, 1) }
  }

  reason: Reason = if unheld < planned and setup.glaze.speed_at(now.high()) > 0 {
    :soaking
  } else if trend.rate > 0 {
    :on_course
  } else {
    :stalled
  }

  Choice { reason, setting: current }
}

// Chooses the dial's setting while the kiln heats.
import ./advice { Reason }
import ./dial/feedback { minutes_unchecked, one_more_step, reaction_minutes }
import ./dial/trends { Trend, is_settling }
import ./history { History, Sample }
import ./holds { Progress }
import ./kiln { Kiln }
import ./logbook { Reading, Setting }
import ./setup { Setup }
import ./units { Rate }
import ./ware { can_take, max_temperature, safe_rate }
import ./dial/power
import ./dial/soak

// The temperature that the dial never aims to reach. It moves in steps, so the soak may settle half
// of a step above the peak, or higher if that's too near the first row of the glaze's table.
pub fn ceiling(setup: Setup) -> Int {
  half_step = setup.kiln.rate_per_step * reaction_minutes(setup.kiln) / 120
  max(setup.glaze.peak + half_step + 1, soak.ceiling(setup))
}

// The highest setting that's safe with no reading. The kiln could be anywhere on its way to the
// peak, however cold, and may be losing no heat.
pub fn highest_unread(setup: Setup) -> Int {
  safe_rate(setup.load, Int.min_value(), ceiling(setup)) / setup.kiln.rate_per_step
}

// The safe rate for both levels, and for any slow zone that they could reach within these minutes.
pub fn planned_rate(setup: Setup, now: Reading, minutes: Size) -> Rate {
  // A reading is rounded, so the level may still be in the degree below it.
  claim every temperature in (now.low() - 1)..=now.high() {
    can_take(setup.load, result, temperature)
  }

  ahead = safe_rate(setup.load, now.low(), now.high() + 1) * minutes / 60
  furthest = min(now.high() + 1 + ahead, ceiling(setup))
  safe_rate(setup.load, now.low() - 1, max(furthest, now.high() + 1))
}

// The most that the kiln should climb: the planned rate, easing off so as to level out at the peak.
fn wanted_rate(setup: Setup, now: Reading, trend: Trend, planned: Rate) -> Int {
  claim result <= planned

  Setup { load, glaze, kiln } = setup
  minutes = reaction_minutes(kiln)

  // The dial moves in steps, so the soak takes the one that's nearest to the peak. If the glaze
  // wouldn't mature there, it takes the one above.
  slack = if glaze.speed_at(now.high()) > 0 { kiln.rate_per_step / 2 } else { kiln.rate_per_step }
  to_peak = (glaze.peak - now.high()) * 60 / minutes + slack
  to_spoiling = (max_temperature(load) - 1 - now.high()) * 60 / minutes
  leveling = min(max(to_peak, soak.rate_to_aim(setup, now, minutes)), to_spoiling)
  min(planned, max(leveling, soak.rate_to_lift(setup, now, trend.rate) else leveling))
}

// The most that the kiln should climb so as to level out with both levels in this hold.
pub fn rate_for_hold(kiln: Kiln, hold: Progress, now: Reading) -> Int {
  minutes = reaction_minutes(kiln)
  (below, above) = (now.low() - hold.from, hold.to - 1 - now.high())

  // This leaves as much room below the levels as above. The dial moves in steps, so it's given some
  // slack, but less than for the soak, since a cool kiln loses too little heat to stop quickly.
  to_middle = (above - below) * 30 / minutes + kiln.rate_per_step / 4
  if below >= 0 { return min(to_middle, above * 60 / minutes) }

  // No time counts yet, so a kiln that has leveled out has to be allowed one more step, if there's
  // room for that to go on until the next reading and through the lag.
  min(max(to_middle, one_more_step(kiln)), above * 60 / minutes_unchecked(kiln))
}

// Whether every piece, at either level or between them, can take the climb that's expected of this
// setting at the last reading, however that was rounded.
pub spec fn is_gentle_setting(setup: Setup, history: History, setting: Int) -> Bool {
  latest = history.samples.last() else return false
  (top, bottom) = (latest.reading.top, latest.reading.bottom)
  expected =
    power.expected_trend(history, setup.kiln, latest).at_zero + setup.kiln.rate_per_step * setting
  every temperature in (min(top, bottom) - 1)..=max(top, bottom) {
    can_take(setup.load, expected, temperature)
  }
}

pub data Choice { reason: Reason, setting: Setting }

pub fn choose(
  setup: Setup,
  history: History,
  latest: Sample,
  trend: Trend,
  planned: Rate,
  hold: Progress?,
) -> Choice {
  // Unless the dial is at 0, what's advised is never expected to heat faster than planned.
  claim result.setting == 0 or trend.at_zero + setup.kiln.rate_per_step * result.setting <= planned
  claim match result.reason.action {
    :turn_up => history.setting() < result.setting <= setup.kiln.dial_steps
    :turn_down => result.setting < history.setting()
    :hold => result.setting == history.setting()
    else => false
  }

  (now, step, current) = (latest.reading, setup.kiln.rate_per_step, history.setting())
  if hold is some(held) and now.high() >= held.to {
    return Choice { reason: if current > 0 { :for_hold } else { :holding }, setting: 0 }
  }

  unheld = wanted_rate(setup, now, trend, planned)
  wanted = if hold is some(held) {
    min(unheld, rate_for_hold(setup.kiln, held, now))
  } else {
    unheld
  }

  highest = power.highest_needed(setup, now, planned)

  allowed = max(min((wanted - trend.at_zero).floor_div(step), highest), 0)
  usual = power.usual_setting(
    history,
    setup.kiln,
    latest,
    power.rate_on_return(setup, now, trend, planned),
  )
  if trend.rate < 0 and usual is some(setting) and setting <= min(current, allowed) {
    return Choice { reason: if setting < current { :has_cooled } else { :losing_heat }, setting }
  }

  if allowed < current {
    reason: Reason = if wanted < unheld {
      :for_hold
    } else if wanted < planned {
      :near_peak
    } else {
      :too_fast
    }

    return Choice { reason, setting: allowed }
  }

  if is_settling(history.changes, setup.kiln, latest)
      or power.is_picking_up(history, setup.kiln, latest) {
    return Choice { reason: :settling, setting: current }
  }

  // The margin keeps a rounded reading from turning the dial up, only for the next to turn it down.
  // It always leaves room for one step, or a coarse dial would never move.
  margin = max(min(trend.error, (planned - step) / 2), 0)
  var target = min((wanted - margin - trend.at_zero).floor_div(step), allowed)
  if usual is some(setting) { target = min(target, setting) }

  // Going halfway leaves room for a step to do more than is thought.
  if target > current {
    return Choice { reason: :too_slow, setting: current + max((target - current) / 2, 1) }
  }

  reason: Reason = if unheld < planned and setup.glaze.speed_at(now.high()) > 0 {
    :soaking
  } else if trend.rate > 0 {
    :on_course
  } else {
    :stalled
  }

  Choice { reason, setting: current }
}

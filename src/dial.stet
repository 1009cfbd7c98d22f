// Chooses the dial's setting while the kiln heats.
import ./advice { Reason }
import ./dial/trends { Trend, is_settling }
import ./history { History, Sample }
import ./holds { Progress }
import ./logbook { Reading, Setting }
import ./setup { Setup }
import ./units { Rate }
import ./ware { can_take }
import ./dial/limits
import ./dial/power

// Whether every piece, at either level or between them, can take the climb that's expected of this
// setting at the last reading, however that was rounded.
pub spec fn is_gentle_setting(setup: Setup, history: History, setting: Int) -> Bool {
  latest = history.samples.last() else return false
  (top, bottom) = (latest.reading.top, latest.reading.bottom)
  expected =
    power.expected_trend(history, setup.kiln, latest).at_zero + setup.kiln.rate_per_step * setting
  every temperature in (min(top, bottom) - 1)..=max(top, bottom) {
    can_take(setup.load, expected, temperature)
  }
}

pub data Choice { reason: Reason, setting: Setting }

pub fn choose(
  setup: Setup,
  history: History,
  latest: Sample,
  trend: Trend,
  planned: Rate,
  hold: Progress?,
) -> Choice {
  // Unless the dial is at 0, what's advised is never expected to heat faster than planned.
  claim result.setting == 0 or trend.at_zero + setup.kiln.rate_per_step * result.setting <= planned
  claim match result.reason.action {
    :turn_up => history.setting() < result.setting <= setup.kiln.dial_steps
    :turn_down => result.setting < history.setting()
    :hold => result.setting == history.setting()
    else => false
  }

  (now, step, current) = (latest.reading, setup.kiln.rate_per_step, history.setting())
  if hold is some(held) and now.high() >= held.to {
    return Choice { reason: if current > 0 { :for_hold } else { :holding }, setting: 0 }
  }

  unheld = limits.rate_for_peak(setup, now, trend, planned)
  wanted = if hold is some(held) {
    min(unheld, limits.rate_for_hold(setup.kiln, held, now))
  } else {
    unheld
  }

  highest = power.highest_needed(setup, now, planned)

  allowed = max(min((wanted - trend.at_zero).floor_div(step), highest), 0)
  usual = power.usual_setting(
    history,
    setup.kiln,
    latest,
    power.rate_on_return(setup, now, trend, planned),
  )
  if trend.rate < 0 and usual is some(setting) and setting <= min(current, allowed) {
    return Choice { reason: if setting < current { :has_cooled } else { :losing_heat }, setting }
  }

  if allowed < current {
    reason: Reason = if wanted < unheld {
      :for_hold
    } else if wanted < planned {
      :near_peak
    } else {
      :too_fast
    }

    return Choice { reason, setting: allowed }
  }

  if is_settling(history.changes, setup.kiln, latest)
      or power.is_picking_up(history, setup.kiln, latest) {
    return Choice { reason: :settling, setting: current }
  }

  // The margin keeps a rounded reading from turning the dial up, only for the next to turn it down.
  // It always leaves room for one step, or a coarse dial would never move.
  margin = max(min(trend.error, (planned - step) / 2), 0)
  var target = min((wanted - margin - trend.at_zero).floor_div(step), allowed)
  if usual is some(setting) { target = min(target, setting) }

  // Going halfway leaves room for a step to do more than is thought.
  if target > current {
    return Choice { reason: :too_slow, setting: current + max((target - current) / 2, 1) }
  }

  reason: Reason = if unheld < planned and setup.glaze.speed_at(now.high()) > 0 {
    :soaking
  } else if trend.rate > 0 {
    :on_course
  } else {
    :stalled
  }

  Choice { reason, setting: current }
}

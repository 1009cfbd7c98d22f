// Chooses the dial's setting while the kiln heats, and says why. It goes by the modules in dial/:
// trends measures the climb, limits says how fast that may be, and power says when not to chase it.
import ./advice { Reason }
import ./dial/limits { Pace }
import ./dial/trends { Trend, is_settling }
import ./history { History, Sample }
import ./holds { Progress }
import ./kiln { Kiln }
import ./logbook { Entry, Reading, Setting }
import ./setup { Setup }
import ./units { Rate }
import ./ware { can_take }
import ./dial/power

// Whether every piece, at either level or between them, can take the climb that's expected of this
// setting at the last reading, however that was rounded.
pub spec fn is_gentle_setting(setup: Setup, history: History, setting: Int) -> Bool {
  latest = history.samples.last() else return false
  (top, bottom) = (latest.reading.top, latest.reading.bottom)
  expected =
    power.expected_trend(history, setup.kiln, latest).at_zero + setup.kiln.rate_per_step * setting
  every temperature in (min(top, bottom) - 1)..=max(top, bottom) {
    can_take(setup.load, expected, temperature)
  }
}

pub data Choice { reason: Reason, setting: Setting }

// `history` is the log replayed, and `latest` its last sample. `hold` is the first that's
// unfinished.
pub fn choose(
  setup: Setup,
  log: [Entry],
  history: History,
  latest: Sample,
  planned: Rate,
  hold: Progress?,
) -> Choice {
  // Unless the dial is at 0, what's advised is never expected to heat faster than planned.
  claim result.setting == 0
    or power.expected_trend(history, setup.kiln, latest).at_zero
        + setup.kiln.rate_per_step * result.setting
      <= planned
  claim match result.reason.action {
    :turn_up => history.setting() < result.setting <= setup.kiln.dial_steps
    :turn_down => result.setting < history.setting()
    :hold => result.setting == history.setting()
    else => false
  }

  (kiln, now, current) = (setup.kiln, latest.reading, history.setting())
  if hold is some(held) and now.high() >= held.to {
    return Choice { reason: if current > 0 { :for_hold } else { reason_in(held, now) }, setting: 0 }
  }

  // Once the kiln has reached a hold, that outranks any other reason to leave the dial as it is.
  in_hold = if hold is some(held) and now.high() >= held.from { reason_in(held, now) } else { none }

  trend = power.expected_trend(history, kiln, latest)
  pace = limits.pace(setup, now, trend, planned, hold)
  highest = highest_setting(setup, now, trend, pace, planned)
  usual = power.usual_setting(setup, history, latest, trend, planned)

  // A kiln that's cooling with its dial at the usual setting or above gets just that setting.
  if trend.rate < 0 and usual is some(setting) and setting <= min(current, highest) {
    is_for_hold = power.has_cooled_for_hold(setup, log, history, latest, planned, setting)
    if setting < current {
      return Choice { reason: if is_for_hold { :too_fast } else { :has_cooled }, setting }
    }

    return Choice {
      reason: in_hold else if is_for_hold { :settling } else { :losing_heat },
      setting,
    }
  }

  if highest < current {
    return Choice { reason: reason_to_slow(pace), setting: highest }
  }

  if is_settling(history.changes, kiln, latest) or power.is_picking_up(history, kiln, latest) {
    return Choice { reason: in_hold else :settling, setting: current }
  }

  // Going halfway leaves room for a step to do more than is thought.
  target = min(setting_to_aim_for(kiln, trend, pace, planned), min(highest, usual else highest))
  if target > current {
    return Choice { reason: :too_slow, setting: current + max((target - current) / 2, 1) }
  }

  Choice { reason: in_hold else reason_to_stay(setup, now, trend, pace), setting: current }
}

fn highest_setting(setup: Setup, now: Reading, trend: Trend, pace: Pace, planned: Rate) -> Int {
  max(min(trend.setting_for(setup.kiln, pace.rate), power.highest_needed(setup, now, planned)), 0)
}

// The margin keeps a rounded reading from turning the dial up, only for the next to turn it down.
// It always leaves room for one step, or a coarse dial would never move.
fn setting_to_aim_for(kiln: Kiln, trend: Trend, pace: Pace, planned: Rate) -> Int {
  margin = max(min(trend.error, (planned - kiln.rate_per_step) / 2), 0)
  trend.setting_for(kiln, pace.rate - margin)
}

fn reason_in(hold: Progress, now: Reading) -> Reason {
  if hold.is_uneven(now) { :uneven } else { :holding }
}

fn reason_to_slow(pace: Pace) -> Reason {
  if pace.is_eased_for_hold {
    :for_hold
  } else if pace.is_eased_for_peak {
    :near_peak
  } else {
    :too_fast
  }
}

fn reason_to_stay(setup: Setup, now: Reading, trend: Trend, pace: Pace) -> Reason {
  if pace.is_eased_for_peak and setup.glaze.speed_at(now.high()) > 0 {
    :soaking
  } else if trend.rate > 0 {
    :on_course
  } else {
    :stalled
  }
}

// The advice for a kiln that hasn't been shut off.
import ./advice { Advice, Reason }
import ./glaze { mature }
import ./history { History, replay }
import ./logbook { Entry, Reading, is_fresh, latest_reading }
import ./setup { Setup }
import ./units { Levels, Rate }
import ./ware { Ware, max_temperature }
import ./dial

// Some reading has had a level at or above what some piece can take.
pub spec fn has_been_too_hot(log: [Entry], load: [Ware]) -> Bool {
  any entry in log {
    entry.event is :reading(reading) and any piece in load {
      reading.top >= piece.max_temperature or reading.bottom >= piece.max_temperature
    }
  }
}

pub fn advise(setup: Setup, log: [Entry], now: Moment) -> Advice {
  claim result.reason.action is not :open
  claim if has_been_too_hot(log, setup.load) { result.reason.action is :shut_off }
  claim if latest_reading(log) is not none and replay(log).work(setup.glaze).low() >= mature {
    result.reason.action is :shut_off
  }

  limit = max_temperature(setup.load)
  if log.any(entry => entry.event is :reading(reading) and reading.high() >= limit) {
    return Advice { reason: :too_hot, next_reading_at: now }
  }

  history = replay(log)
  look_now = Advice { reason: :needs_reading, setting: history.setting(), next_reading_at: now }
  latest = latest_reading(log) else return look_now
  work = work_with_coasting(setup, history, latest.reading)
  if work.low() >= mature { return Advice { reason: :mature, next_reading_at: now } }
  if work.high() >= setup.glaze.overfired() {
    return Advice { reason: :overfiring, next_reading_at: now }
  }

  sample = history.samples.last() else panic("the log has a reading")
  planned = dial.planned_rate(setup, latest.reading, dial.reaction_minutes(setup.kiln))
  choice = dial.choose(setup, history, sample, dial.trend(history, setup.kiln, sample), planned)
  is_turning = choice.setting != history.setting()
    or history.changes.last() is some(change) and change.second >= sample.second
  due = latest.at + 1m * minutes_to_wait(setup, latest.reading, work, planned, is_turning)

  // Old news may turn the heat down, but never up.
  match choice.reason.action {
    :turn_down => {}
    :turn_up => if not is_fresh(latest.at, now) { return look_now }
    else => if not (latest.at <= now < due) { return look_now }
  }

  Advice { reason: choice.reason, setting: choice.setting, next_reading_at: max(due, now) }
}

// The heat work that each level would end with if the kiln were shut off at this reading, since it
// stays as hot for about its lag.
fn work_with_coasting(setup: Setup, history: History, now: Reading) -> Levels<Int> {
  work = history.work(setup.glaze)
  lag = setup.kiln.lag_minutes * 60
  Levels {
    top: work.top + setup.glaze.speed_at(now.top) * lag,
    bottom: work.bottom + setup.glaze.speed_at(now.bottom) * lag,
  }
}

const shortest_wait = 10
const longest_wait = 30
const degrees_between_readings = 30

// Readings come more often for a faster load, after a turn, and before a slow zone or the peak. The
// last one is timed for when the glaze should be done.
fn minutes_to_wait(
  setup: Setup,
  now: Reading,
  work: Levels<Int>,
  planned: Rate,
  is_turning: Bool,
) -> Int {
  glaze = setup.glaze
  outlook = dial.reaction_minutes(setup.kiln) + longest_wait
  needs_watching = is_turning
    or dial.planned_rate(setup, now, outlook) < planned
    or now.high() + planned * outlook / 60 >= glaze.peak
  usual = (degrees_between_readings * 60 / planned).clamp(shortest_wait, longest_wait)

  until_mature = glaze.minutes_for(mature - work.low(), now.low())
  until_overfired = glaze.minutes_for(glaze.overfired() - work.high(), now.high())
  var minutes = if needs_watching { shortest_wait } else { usual }
  for until in [until_mature, until_overfired] {
    if until is some(left) { minutes = min(minutes, left) }
  }

  minutes
}

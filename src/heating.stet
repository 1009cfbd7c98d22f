// The advice for a kiln that hasn't been shut off.
import ./advice { Advice }
import ./glaze { mature }
import ./history { History, Sample, replay }
import ./logbook { Entry, Reading, has_room_to_report, is_fresh, latest_reading, reported_setting }
import ./setup { Setup }
import ./units { Levels, Rate }
import ./ware { Ware, is_too_hot, max_temperature }
import ./coasting
import ./dial
import ./dial/feedback { longest_wait, reaction_minutes, shortest_wait }
import ./dial/limits
import ./holds { Progress }

pub spec fn has_been_too_hot(log: [Entry], load: [Ware]) -> Bool {
  any entry in log {
    entry.event is :reading(reading) and is_too_hot(reading, load)
  }
}

// The advice does all that an unfinished hold asks, after this reading and with the dial at
// `setting`.
pub spec fn heeds(
  advice: Advice,
  hold: Progress,
  reading: Reading,
  read_at: Moment,
  setting: Int,
  now: Moment,
) -> Bool {
  (low, high) = (min(reading.top, reading.bottom), max(reading.top, reading.bottom))
  is_turned_down = setting == 0 or advice.reason is :for_hold or advice.reason.action is :shut_off
  stops_at_top = high < hold.to or advice.setting == 0 and is_turned_down
  is_uneven = low < hold.from and high - low >= hold.to - hold.from
  is_named = if is_uneven { advice.reason is :uneven } else { advice.reason is :holding }
  says_why = high < hold.from or advice.reason.action is not :hold or is_named
  looks_in_time =
    low < hold.from or advice.next_reading_at <= max(read_at + 1m * hold.minutes_left, now)
  stops_at_top and says_why and looks_in_time
}

// `hold` is the first that's unfinished.
pub fn advise(setup: Setup, log: [Entry], hold: Progress?, now: Moment) -> Advice {
  claim result.reason.action is not :open
  claim if has_been_too_hot(log, setup.load) { result.reason.action is :shut_off }
  claim if latest_reading(log) is not none and replay(log).work(setup.glaze).low() >= mature {
    result.reason.action is :shut_off
  }

  claim if latest_reading(log) is not none
      and replay(log).work(setup.glaze).high() >= setup.glaze.overfired() {
    result.reason.action is :shut_off
  }

  claim if latest_reading(log) is some(last) and hold is some(first) {
    heeds(result, first, last.reading, last.at, reported_setting(log), now)
  }

  limit = max_temperature(setup.load)
  if log.any(entry => entry.event is :reading(reading) and reading.high() >= limit) {
    return Advice { reason: :too_hot, next_reading_at: now }
  }

  if not has_room_to_report(log.size) { return Advice { reason: :log_full, next_reading_at: now } }

  history = replay(log)
  look_now = Advice { reason: :needs_reading, setting: history.setting(), next_reading_at: now }
  latest = latest_reading(log) else {
    allowed = limits.highest_unread(setup)
    if history.setting() <= allowed { return look_now }
    return Advice { reason: :too_fast, setting: allowed, next_reading_at: now }
  }

  sample = history.samples.last() else panic("the log has a reading")
  done = history.work(setup.glaze)
  if done.high() >= setup.glaze.overfired() {
    return Advice { reason: :overfired, next_reading_at: now }
  }

  to_mature = work_to_mature(setup, history, sample, done)
  if to_mature <= 0 { return Advice { reason: :mature, next_reading_at: now } }
  if could_overfire(setup, history, sample, done, 0) {
    return Advice { reason: :overfiring, next_reading_at: now }
  }

  planned = limits.planned_rate(setup, latest.reading, reaction_minutes(setup.kiln))
  choice = dial.choose(setup, log, history, sample, planned, hold)
  is_turning = choice.setting != history.setting()
    or history.changes.last() is some(change) and change.second >= sample.second
  var wait = minutes_to_wait(setup, latest.reading, to_mature, planned, hold, is_turning)

  if hold is some(held) and latest.reading.low() >= held.from {
    wait = min(wait, held.minutes_left)
  }

  // The climb may quicken, so this looks again halfway to when a shut-off would be too late.
  while wait > 1 and could_overfire(setup, history, sample, done, 2 * (wait - 1)) { wait -= 1 }
  due = latest.at + 1m * wait

  // Old news may turn the heat down, but never up.
  match choice.reason.action {
    :turn_down => {}
    :turn_up => if not is_fresh(latest.at, now) { return look_now }
    else => if not (latest.at <= now < due) { return look_now }
  }

  Advice { reason: choice.reason, setting: choice.setting, next_reading_at: max(due, now) }
}

// The heat work that the level that's further behind still needs before the shut-off.
fn work_to_mature(setup: Setup, history: History, latest: Sample, done: Levels<Int>) -> Int {
  least = coasting.least_work(setup, history, latest)
  mature - min(done.top + least.top, done.bottom + least.bottom)
}

// Whether a level could overfire if the kiln went on as it is, and was shut off after `minutes`.
fn could_overfire(
  setup: Setup,
  history: History,
  latest: Sample,
  done: Levels<Int>,
  minutes: Size,
) -> Bool {
  most = coasting.most_work(setup, history, latest, minutes)
  max(done.top + most.top, done.bottom + most.bottom) >= setup.glaze.overfired()
}

const degrees_between_readings = 30

// Readings come more often for a faster load, after a turn, and before a slow zone, a hold or the
// peak. The last one is timed for when the glaze should be done.
fn minutes_to_wait(
  setup: Setup,
  now: Reading,
  to_mature: Int,
  planned: Rate,
  hold: Progress?,
  is_turning: Bool,
) -> Int {
  glaze = setup.glaze
  outlook = reaction_minutes(setup.kiln) + longest_wait
  needs_watching = is_turning
    or limits.planned_rate(setup, now, outlook) < planned
    or now.high() + planned * outlook / 60 >= glaze.peak
    or hold is some(held) and now.high() + planned * outlook / 60 >= held.from
  usual = (degrees_between_readings * 60 / planned).clamp(shortest_wait, longest_wait)

  minutes = if needs_watching { shortest_wait } else { usual }
  min(minutes, glaze.minutes_for(to_mature, now.low()) else minutes)
}

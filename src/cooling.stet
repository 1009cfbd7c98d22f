// The advice for a kiln that has been shut off.
import ./advice { Advice }
import ./cooling_spec { has_stopped_cooling, seems_on, shows_cool }
import ./logbook { Entry, Observation, Reading, is_fresh, latest_reading }
import ./setup { Setup }
import ./units { Level }
import ./ware { Load, max_temperature, opening_limit }

// A missed digit makes a hot kiln look cool, so a drop of more than this has to be confirmed.
const sudden_drop = 100

// Once its lag has passed, a kiln that's really off loses this many degrees in this time.
const least_drop = 5
const time_to_drop = 20m

// A kiln that's this hot goes on cooling at least that fast, however much it has cooled already.
const cools_fast_from = 500

// `shut_off` is the position in the log at which the kiln was shut off.
pub fn advise(setup: Setup, log: [Entry], shut_off: Size, now: Moment) -> Advice {
  require shut_off < log.size
  claim result.reason is :check_off or result.reason.action is :look_again | :keep_shut | :open
  claim (result.reason is :check_off) == seems_on(setup, log, shut_off)
  claim if result.reason.action is :open {
    any position in (shut_off + 1)..log.size { shows_cool(log, position, setup.load, now) }
  }

  look_now = Advice { reason: :needs_reading, next_reading_at: now }

  // The temperature goes on rising for about the kiln's lag, so earlier readings can't show that
  // it's cooling.
  settled_at = log[shut_off].at + 1m * setup.kiln.lag_minutes
  if needs_checking(setup.load, log, shut_off, settled_at)
      or has_leveled_off(setup, log, shut_off) {
    return Advice { reason: :check_off, next_reading_at: now }
  }

  if now < settled_at {
    return Advice { reason: :coasting, next_reading_at: settled_at }
  }

  latest = latest_reading(log) else return look_now
  if latest.position <= shut_off or not (settled_at <= latest.at <= now) { return look_now }

  previous = latest_reading(log[..latest.position])
  limit = opening_limit(setup.load)
  if latest.reading.high() >= limit {
    first = first_settled(log, shut_off, settled_at) else panic("the latest reading is settled")
    var wait = time_to_wait(previous, latest, limit)
    is_maturing = latest.reading.high() >= setup.glaze.maturing[0].temperature
    if is_maturing or latest.at - first.at < time_to_drop { wait = min(wait, 30m) }
    due = latest.at + wait
    return if now < due { Advice { reason: :still_hot, next_reading_at: due } } else { look_now }
  }

  // Opening takes a fresh reading from each level, and an estimate isn't one.
  if not is_fresh(latest.at, now) or latest.estimated is not none { return look_now }
  if is_sudden_drop(log[..latest.position], latest.reading) {
    return Advice { reason: :sudden_drop, next_reading_at: now }
  }

  Advice { reason: :cool, next_reading_at: latest.at + logbook.fresh_for }
}

// Whether the latest reading since the shut-off is too hot, or shows that the kiln isn't cooling.
fn needs_checking(load: Load, log: [Entry], shut_off: Size, settled_at: Moment) -> Bool {
  latest = latest_reading(log) else return false
  if latest.position <= shut_off { return false }
  degrees = latest.reading.high()
  if degrees >= max_temperature(load) { return true }

  first = first_settled(log, shut_off, settled_at) else return false

  // An estimate that was too high would make every later reading look like cooling.
  first_in_full = first_settled(log, shut_off, settled_at, needs_both: true) else first
  degrees >= opening_limit(load)
    and (has_not_cooled(first, latest) or has_not_cooled(first_in_full, latest))
}

// Whether a hot kiln has cooled too slowly since the last settled reading that's old enough to
// tell. The time counts in whole seconds, so that a report's own delay doesn't decide it.
fn has_leveled_off(setup: Setup, log: [Entry], shut_off: Size) -> Bool {
  require shut_off < log.size
  claim result
    == (latest_reading(log) is some(last)
      and has_stopped_cooling(setup, log, shut_off, last.position))

  latest = latest_reading(log) else return false
  if latest.reading.high() < cools_fast_from { return false }

  settled_at = log[shut_off].at + 1m * setup.kiln.lag_minutes
  since = log.find_last_where(entry => {
    entry.event is :reading(_) and entry.at >= settled_at and latest.at - entry.at >= time_to_drop
  }) else return false

  if since <= shut_off { return false }

  :reading(then) = log[since].event else panic("that entry is a reading")
  drop = then.high() - latest.reading.high()
  drop * time_to_drop.seconds() < least_drop * (latest.at - log[since].at).seconds()
}

fn has_not_cooled(first: Observation, latest: Observation) -> Bool {
  latest.at - first.at >= time_to_drop and first.reading.high() - latest.reading.high() < least_drop
}

fn first_settled(
  log: [Entry],
  shut_off: Size,
  settled_at: Moment,
  needs_both: Bool = false,
) -> Observation? {
  for position in (shut_off + 1)..log.size {
    Entry { at, event, estimated, .. } = log[position]
    if needs_both and estimated is not none { continue }
    if at >= settled_at and event is :reading(reading) {
      return Observation { position, at, reading, estimated }
    }
  }

  none
}

// Each level is held against its own last report, since an estimate confirms nothing.
fn is_sudden_drop(earlier: [Entry], now: Reading) -> Bool {
  (last_reading_of(earlier, :top) is some(then) and then.top - now.top > sudden_drop)
    or (last_reading_of(earlier, :bottom) is some(then) and then.bottom - now.bottom > sudden_drop)
}

fn last_reading_of(log: [Entry], level: Level) -> Reading? {
  for entry in reverse log {
    if entry.event is :reading(reading) and entry.estimated != level { return reading }
  }

  none
}

// How long the kiln would take to get below the limit at the rate of its last two readings. Cooling
// slows down, so that's never too late to look.
fn time_to_wait(previous: Observation?, latest: Observation, limit: Int) -> Duration {
  before = previous else return 30m
  drop = before.reading.high() - latest.reading.high()
  if drop <= 0 { return 30m }
  ((latest.at - before.at) * (latest.reading.high() - limit + 1) / drop).clamp(15m, 4h)
}

// The advice for a kiln that has been shut off.
import ./advice { Advice }
import ./cooling_spec { has_stopped_cooling, is_first_settled, is_settled, seems_on, shows_cool }
import ./logbook { Entry, Observation, Reading, is_fresh, is_last_reading, latest_reading }
import ./setup { Setup }
import ./units { Level }
import ./ware { max_temperature, opening_limit }

// A missed digit makes a hot kiln look cool, so a drop of more than this has to be confirmed.
const sudden_drop = 100

// Readings have to be this far apart to show whether the kiln is cooling.
const shortest_span = 20m

// A kiln that's really off is this many degrees below its first settled reading, however long that
// has taken.
const least_first_drop = 5

// One that's at `cools_fast_from` or more also goes on losing this many degrees an hour, however
// much it has cooled already.
const least_hourly_drop = 15
const cools_fast_from = 500

// A firing that was shut off at this position in its log.
data Cooling { setup: read Setup, log: [Entry], shut_off: Size } where shut_off < log.size

// `shut_off` is the position in the log at which the kiln was shut off.
pub fn advise(setup: Setup, log: [Entry], shut_off: Size, now: Moment) -> Advice {
  require shut_off < log.size
  claim result.reason is :check_off or result.reason.action is :look_again | :keep_shut | :open
  claim (result.reason is :check_off) == seems_on(setup, log, shut_off)
  claim if result.reason.action is :open {
    any position in (shut_off + 1)..log.size { shows_cool(log, position, setup.load, now) }
  }

  claim every first in 0..log.size, last in 0..log.size {
    if is_first_settled(setup, log, shut_off, first)
        and is_last_reading(log, last)
        and is_settled(setup, log, shut_off, last)
        and log[last].at - log[first].at < 20m {
      result.next_reading_at <= max(log[last].at + 30m, now)
    }
  }

  look_now = Advice { reason: :needs_reading, next_reading_at: now }
  cooling = Cooling { setup, log, shut_off }
  if cooling.needs_checking() { return Advice { reason: :check_off, next_reading_at: now } }

  settles_at = cooling.settles_at()
  if now < settles_at {
    return Advice { reason: :coasting, next_reading_at: settles_at }
  }

  latest = latest_reading(log) else return look_now
  if cooling.settled(latest.position) is none or latest.at > now { return look_now }

  previous = latest_reading(log[..latest.position])
  limit = opening_limit(setup.load)
  if latest.reading.high() >= limit {
    first = cooling.first_settled(_ => true) else panic("the latest reading is settled")
    var wait = time_to_wait(previous, latest, limit)
    is_maturing = latest.reading.high() >= setup.glaze.maturing[0].temperature
    if is_maturing or not spans_enough(first, latest) { wait = min(wait, 30m) }
    due = latest.at + wait
    return if now < due { Advice { reason: :still_hot, next_reading_at: due } } else { look_now }
  }

  // Opening takes a fresh reading from each level, and an estimate isn't one.
  if not is_fresh(latest.at, now) or latest.estimated is not none { return look_now }
  if is_sudden_drop(log[..latest.position], latest.reading) {
    return Advice { reason: :sudden_drop, next_reading_at: now }
  }

  Advice { reason: :cool, next_reading_at: latest.at + logbook.fresh_for }
}

// Whether the latest reading since the shut-off shows that the kiln may still be on.
fn Cooling.needs_checking(self) -> Bool {
  claim result == seems_on(@setup, @log, @shut_off)

  latest = latest_reading(@log) else return false
  if latest.position <= @shut_off { return false }

  latest.reading.high() >= max_temperature(@setup.load)
    or @has_not_begun_to_cool(latest)
    or @has_leveled_off(latest)
}

// Whether a kiln that's too hot to open has lost too little since its first settled reading. An
// estimate that was too high would make every later reading look like cooling, so the first that
// has no estimate counts too.
fn Cooling.has_not_begun_to_cool(self, latest: Observation) -> Bool {
  if latest.reading.high() < opening_limit(@setup.load) { return false }

  first = @first_settled(_ => true) else return false
  first_in_full = @first_settled(each => each.estimated is none) else first
  [first, first_in_full].any(since => {
    spans_enough(since, latest) and drop(since, latest) < least_first_drop
  })
}

// Whether a hot kiln has cooled too slowly since the last settled reading that's old enough to
// tell. The time counts in whole seconds, so that a report's own delay doesn't decide it.
fn Cooling.has_leveled_off(self, latest: Observation) -> Bool {
  claim if latest_reading(@log) == latest {
    result == has_stopped_cooling(@setup, @log, @shut_off, latest.position)
  }

  if latest.reading.high() < cools_fast_from { return false }

  since = @last_settled(each => spans_enough(each, latest)) else return false
  drop(since, latest) * 3600 < least_hourly_drop * (latest.at - since.at).seconds()
}

fn spans_enough(since: Observation, latest: Observation) -> Bool {
  latest.at - since.at >= shortest_span
}

// The degrees that the hotter level has lost.
fn drop(since: Observation, latest: Observation) -> Int {
  since.reading.high() - latest.reading.high()
}

// The temperature goes on rising for about the kiln's lag, so earlier readings can't show that it's
// cooling. Those from this moment on are called settled.
fn Cooling.settles_at(self) -> Moment { @log[@shut_off].at + 1m * @setup.kiln.lag_minutes }

// The log's entry at this position, if it's a settled reading.
fn Cooling.settled(self, position: Size) -> Observation? {
  require position < @log.size

  Entry { at, event, estimated, .. } = @log[position]
  :reading(reading) = event else return none
  if position <= @shut_off or at < @settles_at() { return none }
  Observation { position, at, reading, estimated }
}

fn Cooling.first_settled(self, suits: fn(Observation) -> Bool) -> Observation? {
  for position in (@shut_off + 1)..@log.size {
    if @settled(position) is some(found) and suits(found) { return found }
  }

  none
}

fn Cooling.last_settled(self, suits: fn(Observation) -> Bool) -> Observation? {
  for position in reverse (@shut_off + 1)..@log.size {
    if @settled(position) is some(found) and suits(found) { return found }
  }

  none
}

// Each level is held against its own last report, since an estimate confirms nothing.
fn is_sudden_drop(earlier: [Entry], now: Reading) -> Bool {
  (last_reading_of(earlier, :top) is some(then) and then.top - now.top > sudden_drop)
    or (last_reading_of(earlier, :bottom) is some(then) and then.bottom - now.bottom > sudden_drop)
}

fn last_reading_of(log: [Entry], level: Level) -> Reading? {
  for entry in reverse log {
    if entry.event is :reading(reading) and entry.estimated != level { return reading }
  }

  none
}

// How long the kiln would take to get below the limit at the rate of its last two readings. Cooling
// slows down, so that's never too late to look.
fn time_to_wait(previous: Observation?, latest: Observation, limit: Int) -> Duration {
  before = previous else return 30m
  lost = drop(before, latest)
  if lost <= 0 { return 30m }
  ((latest.at - before.at) * (latest.reading.high() - limit + 1) / lost).clamp(15m, 4h)
}

// What the log says of a kiln that has been shut off, for claims to hold the advice against. So
// nothing here may call the code that gives that advice.
import ./logbook { Entry, is_last_reading }
import ./setup { Setup }
import ./ware { Ware, is_too_hot }

// The entry is the log's last reading, is at most ten minutes old, and has both levels below every
// piece's limit, with neither of them an estimate.
pub spec fn shows_cool(log: [Entry], position: Int, load: [Ware], now: Moment) -> Bool {
  is_last_reading(log, position)
    and log[position].event is :reading(reading)
    and log[position].estimated is none
    and 0s <= now - log[position].at <= 10m
    and (every ware in load {
      reading.top < ware.open_below and reading.bottom < ware.open_below
    })
}

// The entry is a reading that came a full lag or more after the shut-off at `off`.
pub spec fn is_settled(setup: Setup, log: [Entry], off: Int, position: Int) -> Bool {
  0 <= off < position < log.size
    and log[position].event is :reading(_)
    and log[position].at >= log[off].at + 1m * setup.kiln.lag_minutes
}

pub spec fn is_first_settled(setup: Setup, log: [Entry], off: Int, position: Int) -> Bool {
  is_settled(setup, log, off, position)
    and every earlier in 0..position { not is_settled(setup, log, off, earlier) }
}

// The first settled reading that has no estimate.
spec fn is_first_settled_in_full(setup: Setup, log: [Entry], off: Int, position: Int) -> Bool {
  is_settled(setup, log, off, position)
    and log[position].estimated is none
    and every earlier in 0..position {
      if is_settled(setup, log, off, earlier) { log[earlier].estimated is not none }
    }
}

// The entry is a settled reading that came at least 20 minutes before the one at `last`.
spec fn is_well_before(setup: Setup, log: [Entry], off: Int, position: Int, last: Int) -> Bool {
  is_settled(setup, log, off, position)
    and 0 <= last < log.size
    and log[last].at - log[position].at >= 20m
}

// The reading at `last` is at 500 or more, and has lost under 15 degrees an hour since the last
// settled reading that came well before it.
pub spec fn has_stopped_cooling(setup: Setup, log: [Entry], off: Int, last: Int) -> Bool {
  any since in 0..log.size {
    is_well_before(setup, log, off, since, last)
      and (every later in (since + 1)..log.size {
        not is_well_before(setup, log, off, later, last)
      })
      and log[since].event is :reading(then)
      and log[last].event is :reading(now)
      and max(now.top, now.bottom) >= 500
      and (max(then.top, then.bottom) - max(now.top, now.bottom)) * 3600
        < 15 * (log[last].at - log[since].at).seconds()
  }
}

// The log's last reading came after the shut-off at `off`, and is too hot or hasn't cooled.
pub spec fn seems_on(setup: Setup, log: [Entry], off: Int) -> Bool {
  any last in 0..log.size {
    last > off
      and is_last_reading(log, last)
      and log[last].event is :reading(reading)
      and (is_too_hot(reading, setup.load)
        or has_stopped_cooling(setup, log, off, last)
        or any first in 0..log.size {
          (is_first_settled(setup, log, off, first)
              or is_first_settled_in_full(setup, log, off, first))
            and log[first].event is :reading(settled)
            and log[last].at - log[first].at >= 20m
            and max(reading.top, reading.bottom) > max(settled.top, settled.bottom) - 5
            and any ware in setup.load { max(reading.top, reading.bottom) >= ware.open_below }
        })
  }
}

// No reading from this position on has a level above these degrees.
pub spec fn never_above(log: [Entry], since: Int, degrees: Int) -> Bool {
  every position in 0..log.size {
    if position >= since and log[position].event is :reading(reading) {
      reading.top <= degrees and reading.bottom <= degrees
    }
  }
}

// The rule can't miss a kiln at 500 or more that has lost nothing for 20 minutes.
pub proof fn no_loss_seems_on(setup: Setup, log: [Entry], off: Int) {
  claim every since in 0..log.size, last in 0..log.size {
    if is_well_before(setup, log, off, since, last)
        and is_last_reading(log, last)
        and log[last].event is :reading(reading)
        and max(reading.top, reading.bottom) >= 500
        and never_above(log, since, max(reading.top, reading.bottom)) {
      seems_on(setup, log, off)
    }
  }
}

// The holds that a firing has to wait in, and how far it has got with each.
import ./logbook { Entry, Reading }
import ./setup { Setup }
import ./units { Celsius }
import ./holds_spec { is_unfinished, is_waived, last_warm_at, micros_counted }
import ./ware { Hold, HoldMinutes }

// Nobody knows what the kiln did in a longer gap between readings.
const most_counted = 30m

// A hold is finished once `minutes_left` is 0.
pub data Progress {
  from: Celsius,
  to: Celsius,
  minutes: HoldMinutes,
  minutes_left: Int,
  waived: Bool,
}

// It says what the log does of its hold.
pub spec fn Progress.is_true_to(self, log: [Entry]) -> Bool {
  micros_left = max(@minutes * 60_000_000 - micros_counted(log, @from), 0)
  @waived == is_waived(log, @from, @to)
    and @minutes_left == if @waived { 0 } else { micros_left.ceil_div(60_000_000) }
}

// These are the load's holds that end by the peak, in order, with each range once and at its
// longest.
pub spec fn is_full_list(shown: [Progress], setup: Setup) -> Bool {
  is_ordered = every later in 0..shown.size, earlier in 0..later {
    (shown[earlier].to, shown[earlier].from) < (shown[later].to, shown[later].from)
  }

  adds_none = every each in shown {
    each.to <= setup.glaze.peak and any ware in setup.load {
      any hold in ware.holds {
        hold.from == each.from and hold.to == each.to and hold.minutes == each.minutes
      }
    }
  }

  misses_none = every ware in setup.load {
    every hold in ware.holds {
      if hold.to <= setup.glaze.peak {
        any each in shown {
          each.from == hold.from and each.to == hold.to and each.minutes >= hold.minutes
        }
      }
    }
  }

  is_ordered and adds_none and misses_none
}

spec fn is_in_order(holds: [Hold]) -> Bool {
  every later in 0..holds.size, earlier in 0..later { comes_before(holds[earlier], holds[later]) }
}

spec fn covers(holds: [Hold], hold: Hold) -> Bool {
  any other in holds {
    other.from == hold.from and other.to == hold.to and other.minutes >= hold.minutes
  }
}

// The holds of all the wares that end by the peak, in order of `to` and then `from`. Of those with
// the same range, only the longest is kept.
pub fn of_firing(setup: Setup) -> List<Hold> {
  claim is_in_order(result)
  claim every hold in result {
    hold.to <= setup.glaze.peak and any ware in setup.load { ware.holds.has(hold) }
  }

  claim every ware in setup.load {
    every hold in ware.holds {
      if hold.to <= setup.glaze.peak { covers(result, hold) }
    }
  }

  var holds = List<Hold>()
  for ware in setup.load {
    for hold in ware.holds {
      if hold.to <= setup.glaze.peak { merge(edit holds, hold) }
    }
  }

  holds
}

fn merge(edit holds: List<Hold>, hold: Hold) {
  claim if is_in_order(old holds) { is_in_order(holds) }
  claim covers(holds, hold)
  claim every other: Hold {
    if covers(old holds, other) { covers(holds, other) }
  }

  claim every kept in holds { kept == hold or (old holds).has(kept) }

  place = holds.find_where(other => not comes_before(other, hold)) else holds.size
  if place == holds.size or comes_before(hold, holds[place]) {
    holds.insert(place, hold)
  } else if hold.minutes > holds[place].minutes {
    holds[place] = hold
  }
}

fn comes_before(first: Hold, second: Hold) -> Bool {
  first.to < second.to or first.to == second.to and first.from < second.from
}

pub fn progress(setup: Setup, log: [Entry]) -> List<Progress> {
  claim is_full_list(result, setup)
  claim every each in result { each.minutes_left >= 0 and each.is_true_to(log) }

  of_firing(setup).map(hold => progress_of(hold, log))
}

// The first hold that's unfinished, which is the one that the advice goes by.
pub fn current(setup: Setup, log: [Entry]) -> Progress? {
  // No unfinished hold ends below it.
  claim every ware in setup.load {
    every hold in ware.holds {
      if hold.to <= setup.glaze.peak and is_unfinished(hold, log) {
        result is some(first) and first.to <= hold.to
      }
    }
  }

  first_unfinished(progress(setup, log))
}

pub fn first_unfinished(holds: [Progress]) -> Progress? {
  holds.first_where(hold => hold.minutes_left > 0)
}

// Whether the cooler level can't get into this hold without the hotter passing its top.
pub fn Progress.is_uneven(self, now: Reading) -> Bool {
  now.low() < @from and now.high() - now.low() >= @to - @from
}

// Holds that overlap count at once, so they may take less time than this.
pub fn total_left(holds: [Progress]) -> Int { holds.sum(hold => hold.minutes_left) }

fn progress_of(hold: Hold, log: [Entry]) -> Progress {
  claim (result.from, result.to, result.minutes) == (hold.from, hold.to, hold.minutes)
  claim result.is_true_to(log)

  Hold { from, to, minutes } = hold
  waived =
    log.any(entry => entry.event is :waived(waiver) and waiver.from == from and waiver.to == to)

  // Only whole minutes are counted, which rounds up what's left.
  minutes_left = if waived { 0 } else { max(minutes - time_at_or_above(from, log) / 1m, 0) }
  Progress { from, to, minutes, minutes_left, waived }
}

// The time between successive readings that both have both levels at or above `from`.
fn time_at_or_above(from: Celsius, log: [Entry]) -> Duration {
  claim result.micros() == min(micros_counted(log, from), 1 << 60)

  var total = 0s
  var since: Moment? = none
  for position, entry in log {
    invariant since == last_warm_at(log[..position], from)

    :reading(reading) = entry.event else continue
    if reading.low() < from {
      since = none
      continue
    }

    // The gap is negative if the clock was set back.
    if since is some(previous) { total += (entry.at - previous).clamp(0s, most_counted) }
    since = entry.at
  }

  total
}

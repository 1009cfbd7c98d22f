// The holds that a firing has to wait in, and how far it has got with each.
import ./logbook { Entry, Reading }
import ./setup { Setup }
import ./units { Celsius }
import ./ware { WareHold, WareHoldMinutes }

// Nobody knows what the kiln did in a longer gap between readings.
const most_counted = 30m

// A hold is finished once `minutes_left` is 0.
pub data Progress {
  from: Celsius,
  to: Celsius,
  minutes: WareHoldMinutes,
  minutes_left: Int,
  waived: Bool,
}

// The holds of all the wares that end by the peak, in order of `to` and then `from`. Of those with
// the same range, only the longest is kept.
pub fn of_firing(setup: Setup) -> List<WareHold> {
  var holds = List<WareHold>()
  for ware in setup.load {
    for hold in ware.holds {
      if hold.to <= setup.glaze.peak { merge(edit holds, hold) }
    }
  }

  holds
}

fn merge(edit holds: List<WareHold>, hold: WareHold) {
  place = holds.find_where(other => not comes_before(other, hold)) else holds.size
  if place == holds.size or comes_before(hold, holds[place]) {
    holds.insert(place, hold)
  } else if hold.minutes > holds[place].minutes {
    holds[place] = hold
  }
}

fn comes_before(first: WareHold, second: WareHold) -> Bool {
  first.to < second.to or first.to == second.to and first.from < second.from
}

pub fn progress(setup: Setup, log: [Entry]) -> List<Progress> {
  of_firing(setup).map(hold => progress_of(hold, log))
}

// The first hold that's unfinished, which is the one that the advice goes by.
pub fn current(setup: Setup, log: [Entry]) -> Progress? {
  for hold in of_firing(setup) {
    so_far = progress_of(hold, log)
    if so_far.minutes_left > 0 { return so_far }
  }

  none
}

// Whether the cooler level can't get into this hold without the hotter passing its top.
pub fn Progress.is_uneven(self, now: Reading) -> Bool {
  now.low() < @from and now.high() - now.low() >= @to - @from
}

// Holds that overlap count at once, so they may take less time than this.
pub fn total_left(holds: [Progress]) -> Int { holds.sum(hold => hold.minutes_left) }

fn progress_of(hold: WareHold, log: [Entry]) -> Progress {
  WareHold { from, to, minutes } = hold
  waived =
    log.any(entry => entry.event is :waived(waiver) and waiver.from == from and waiver.to == to)

  // Only whole minutes are counted, which rounds up what's left.
  minutes_left = if waived { 0 } else { max(minutes - time_at_or_above(from, log) / 1m, 0) }
  Progress { from, to, minutes, minutes_left, waived }
}

// The time between successive readings that both have both levels at or above `from`.
fn time_at_or_above(from: Celsius, log: [Entry]) -> Duration {
  var total = 0s
  var since: Moment? = none
  for entry in log {
    :reading(reading) = entry.event else continue
    if reading.low() < from {
      since = none
      continue
    }

    // The gap is negative if the clock was set back.
    if since is some(previous) { total += (entry.at - previous).clamp(0s, most_counted) }
    since = entry.at
  }

  total
}

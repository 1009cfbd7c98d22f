// What the log says of a firing's holds, for claims to hold the program's own count against. So
// nothing here may call the code that does that count.
import ./logbook { Entry }
import ./ware { Hold }

// When the log's last reading was taken, if it has both levels at or above `from`.
pub spec fn last_warm_at(log: [Entry], from: Int) -> Moment? {
  last = log.last() else return none
  :reading(reading) = last.event else return last_warm_at(log[..log.size - 1], from)
  if reading.top >= from and reading.bottom >= from { last.at } else { none }
}

// The time between successive readings that are both that warm, up to 30 minutes of each gap.
pub spec fn micros_counted(log: [Entry], from: Int) -> Int {
  claim result >= 0

  last = log.last() else return 0
  earlier = log[..log.size - 1]
  if last.event is :reading(reading)
      and reading.top >= from
      and reading.bottom >= from
      and last_warm_at(earlier, from) is some(previous) {
    gap = last.at.micros() - previous.micros()
    return micros_counted(earlier, from) + min(max(gap, 0), 30 * 60_000_000)
  }

  micros_counted(earlier, from)
}

pub spec fn is_waived(log: [Entry], from: Int, to: Int) -> Bool {
  any entry in log {
    entry.event is :waived(waiver) and waiver.from == from and waiver.to == to
  }
}

pub spec fn is_unfinished(hold: Hold, log: [Entry]) -> Bool {
  micros_counted(log, hold.from) < hold.minutes * 60_000_000
    and not is_waived(log, hold.from, hold.to)
}

// Estimates the level that a reading left out. That's done afresh whenever the log is read, and is
// never stored, since striking out a reading can change it.
import ./logbook { Entry, Event, Logged, Reading, Report }
import ./units { Celsius, Level, max_celsius, min_celsius }

const oldest_base = 60m

// Whether a reading that came now could leave out a level.
pub fn has_recent_base(log: [Logged], now: Moment) -> Bool {
  base = log.last_where(logged => logged.event is :reading(report) and report.has_both())
  base is some(found) and now - found.at <= oldest_base
}

// The log with both levels in every reading. A missing one is as far from the other as it was in
// the base, which is the last earlier reading that has both and isn't struck out.
pub fn fill_in(take log: List<Logged>) -> List<Entry> {
  var entries = List<Entry>(), top_above_bottom = 0
  entries.reserve(log.size)
  for logged in take log {
    if logged.event is :reading(Report { top: some(top), bottom: some(bottom) }) {
      top_above_bottom = top - bottom
    }

    entries.push(entry_of(logged, top_above_bottom))
  }

  entries
}

fn entry_of(take logged: Logged, top_above_bottom: Int) -> Entry {
  estimated = if logged.event is :reading(report) { missing_level(report) } else { none }
  event: Event<Reading> = match take logged.event {
    :reading(report) => :reading(both_levels(report, top_above_bottom))
    :struck(struck) => :struck(struck)
    :dial(turn) => :dial(turn)
    :shut_off => :shut_off
    :offered(offer) => :offered(offer)
    :withdrawn => :withdrawn
    :accepted => :accepted
    :waived(waiver) => :waived(waiver)
  }

  Entry { at: logged.at, by: take logged.by, event, estimated }
}

fn missing_level(report: Report) -> Level? {
  if report.top is none { :top } else if report.bottom is none { :bottom } else { none }
}

fn both_levels(report: Report, top_above_bottom: Int) -> Reading {
  match (report.top, report.bottom) {
    (some(top), some(bottom)) => Reading { top, bottom }
    (some(top), none) => Reading { top, bottom: within_range(top - top_above_bottom) }
    (none, some(bottom)) => Reading { top: within_range(bottom + top_above_bottom), bottom }
    (none, none) => panic("a report has a level")
  }
}

fn within_range(degrees: Int) -> Celsius { degrees.clamp(min_celsius, max_celsius) }

// Estimates the level that a reading left out. That's done afresh whenever the log is read, and is
// never stored, since striking out a reading can change it.
import ./logbook { Entry, Event, Logged, Reading, Report }
import ./units { Celsius, Level, max_celsius, min_celsius }

const oldest_base = 60m

spec fn is_full_reading(logged: Logged) -> Bool {
  logged.event is :reading(Report { top: some(_), bottom: some(_) })
}

// How far the top was above the bottom in the last reading that has both, or 0 if there's none.
spec fn last_gap(log: [Logged]) -> Int {
  last = log.last() else return 0
  if last.event is :reading(Report { top: some(top), bottom: some(bottom) }) { return top - bottom }
  last_gap(log[..log.size - 1])
}

// The entry says all that was logged, and adds nothing but a marked estimate that has this gap.
spec fn stands_for(entry: Entry, logged: Logged, gap: Int) -> Bool {
  entry.at == logged.at and entry.by == logged.by and match (logged.event, entry.event) {
    (:reading(report), :reading(reading)) => match entry.estimated {
      none => report.top == reading.top and report.bottom == reading.bottom
      some(:top) => report.top is none
        and report.bottom == reading.bottom
        and reading.top == min(max(reading.bottom + gap, -50), 2_000)
      some(:bottom) => report.bottom is none
        and report.top == reading.top
        and reading.bottom == min(max(reading.top - gap, -50), 2_000)
    }
    (:struck(given), :struck(kept)) => given == kept
    (:dial(given), :dial(kept)) => given == kept
    (:offered(given), :offered(kept)) => given == kept
    (:waived(given), :waived(kept)) => given == kept
    (:shut_off, :shut_off) | (:withdrawn, :withdrawn) | (:accepted, :accepted) => true
    else => false
  }
}

// Whether a reading that came now could leave out a level.
pub fn has_recent_base(log: [Logged], now: Moment) -> Bool {
  claim result == any base in 0..log.size {
    is_full_reading(log[base])
      and now - log[base].at <= 60m
      and every later in (base + 1)..log.size { not is_full_reading(log[later]) }
  }

  base = log.last_where(logged => logged.event is :reading(report) and report.has_both())
  base is some(found) and now - found.at <= oldest_base
}

// Whether this report leaves out a level that the last reading has by itself, and so would put an
// estimate in its place.
pub fn would_replace_level(log: [Logged], report: Report) -> Bool {
  claim result == any last in 0..log.size {
    log[last].event is :reading(earlier)
      and (every later in (last + 1)..log.size { log[later].event is not :reading(_) })
      and ((report.top is none and earlier.bottom is none)
        or (report.bottom is none and earlier.top is none))
  }

  last = log.last_where(logged => logged.event is :reading(_)) else return false
  last.event is :reading(earlier)
    and missing_level(earlier) is some(unread)
    and missing_level(report) is some(left_out)
    and left_out != unread
}

// The log with both levels in every reading. A missing one is as far from the other as it was in
// the base, which is the last earlier reading that has both and isn't struck out.
pub fn fill_in(take log: List<Logged>) -> List<Entry> {
  claim result.size == (old log).size
  claim every i in 0..result.size {
    stands_for(result[i], (old log)[i], last_gap((old log)[..i]))
  }

  var entries = List<Entry>(), top_above_bottom = 0
  entries.reserve(log.size)
  for position, logged in take log {
    invariant entries.size == position and top_above_bottom == last_gap((old log)[..position])

    if logged.event is :reading(Report { top: some(top), bottom: some(bottom) }) {
      top_above_bottom = top - bottom
    }

    entries.push(entry_of(logged, top_above_bottom))
  }

  entries
}

fn entry_of(take logged: Logged, top_above_bottom: Int) -> Entry {
  estimated = if logged.event is :reading(report) { missing_level(report) } else { none }
  event: Event<Reading> = match take logged.event {
    :reading(report) => :reading(both_levels(report, top_above_bottom))
    :struck(struck) => :struck(struck)
    :dial(turn) => :dial(turn)
    :shut_off => :shut_off
    :offered(offer) => :offered(offer)
    :withdrawn => :withdrawn
    :accepted => :accepted
    :waived(waiver) => :waived(waiver)
  }

  Entry { at: logged.at, by: take logged.by, event, estimated }
}

fn missing_level(report: Report) -> Level? {
  if report.top is none { :top } else if report.bottom is none { :bottom } else { none }
}

fn both_levels(report: Report, top_above_bottom: Int) -> Reading {
  match (report.top, report.bottom) {
    (some(top), some(bottom)) => Reading { top, bottom }
    (some(top), none) => Reading { top, bottom: within_range(top - top_above_bottom) }
    (none, some(bottom)) => Reading { top: within_range(bottom + top_above_bottom), bottom }
    (none, none) => panic("a report has a level")
  }
}

fn within_range(degrees: Int) -> Celsius { degrees.clamp(min_celsius, max_celsius) }

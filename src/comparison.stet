// Sets a firing beside an earlier one, counting the time in each from when its kiln was lit.
import ./glaze { Glaze, percent }
import ./history { History }
import ./units { Levels }

// A firing as a whole, or as far as it has got. `heating_minutes` is none while the dial is up.
pub data Course { heating_minutes: Int?, hottest: Int?, maturity_percent: Levels<Int> }

// Pass the same glaze for both firings, so that a corrected table doesn't set them apart.
pub fn course(history: History, glaze: Glaze) -> Course {
  work = history.work(glaze)
  Course {
    heating_minutes: heating_minutes(history),
    hottest: history.samples.map(sample => Int(sample.reading.high())).max(),
    maturity_percent: Levels { top: percent(work.top), bottom: percent(work.bottom) },
  }
}

// The dial starts at 0, so its first change lights the kiln.
fn lit_at(history: History) -> Int? { history.changes.first()?.second }

fn heating_minutes(history: History) -> Int? {
  last = try history.changes.last()
  if last.setting > 0 { none } else { (last.second - (try lit_at(history))) / 60 }
}

// How much hotter each level's latest reading is than the earlier firing was after as long. It's
// none if either wasn't lit, or the earlier one has no readings around that time.
pub fn degrees_ahead(current: History, earlier: History) -> Levels<Int>? {
  latest = try current.samples.last()
  since_lit = latest.second - (try lit_at(current))
  then = try degrees_at(earlier, (try lit_at(earlier)) + since_lit)
  Levels { top: latest.reading.top - then.top, bottom: latest.reading.bottom - then.bottom }
}

fn degrees_at(history: History, second: Int) -> Levels<Int>? {
  position = try history.samples.find_last_where(sample => sample.second <= second)
  before = history.samples[position]
  (top, bottom) = (Int(before.reading.top), Int(before.reading.bottom))
  if before.second == second { return Levels { top, bottom } }

  after = try history.samples.get(position + 1)
  (part, whole) = (second - before.second, after.second - before.second)
  Levels {
    top: top + (after.reading.top - top) * part / whole,
    bottom: bottom + (after.reading.bottom - bottom) * part / whole,
  }
}

// What the log and the master's table say of a level's heat work, for claims to hold the program's
// own sum against. So nothing here may call the code that does that sum.
import ./glaze { Glaze }
import ./logbook { Entry }
import ./units { Level }

pub spec data Point { second: Int, degrees: Int }

// The time from the log's first entry to its last, which stands still where the clock was set back.
pub spec fn micros_spanned(log: [Entry]) -> Int {
  claim result >= 0

  if log.size < 2 { return 0 }
  step = log[log.size - 1].at.micros() - log[log.size - 2].at.micros()
  micros_spanned(log[..log.size - 1]) + max(step, 0)
}

// A level's readings, apart from those that are struck out.
pub spec fn track(log: [Entry], level: Level) -> [Point] {
  claim result.is_empty() or log.any(entry => entry.event is :reading(_))

  last = log.last() else return []
  earlier = track(log[..log.size - 1], level)
  :reading(reading) = last.event else return earlier
  earlier + [
    Point {
      second: micros_spanned(log) / 1_000_000,
      degrees: level.pick(reading.top, reading.bottom),
    },
  ]
}

// Between two readings, the level was at least as hot as the cooler of them.
pub spec fn least_done(glaze: Glaze, points: [Point]) -> Int {
  if points.size < 2 { return 0 }
  (before, after) = (points[points.size - 2], points[points.size - 1])
  least_done(glaze, points[..points.size - 1])
    + glaze.least_speed(min(before.degrees, after.degrees)) * (after.second - before.second)
}

// And it was at most as hot as the hotter.
pub spec fn most_done(glaze: Glaze, points: [Point]) -> Int {
  if points.size < 2 { return 0 }
  (before, after) = (points[points.size - 2], points[points.size - 1])
  most_done(glaze, points[..points.size - 1])
    + glaze.most_speed(max(before.degrees, after.degrees)) * (after.second - before.second)
}

pub spec fn is_fair_sum(work: Int, glaze: Glaze, points: [Point]) -> Bool {
  work >= 0 and least_done(glaze, points) <= work <= most_done(glaze, points)
}

import ./history { replay }
import ./logbook { Entry }
import ./samples { dial_at, majolica, minute, off_at, read_at }

test "each row's minutes just mature the glaze" {
  for MaturingRow { temperature, minutes } in majolica.maturing {
    expect majolica.work(temperature, temperature, minutes * 60) >= mature
    expect majolica.work(temperature, temperature, minutes * 60 - 5) < mature
  }
}

test "time below the table counts for nothing, and above it as the last row" {
  expect majolica.work(20, 959, 100_000) == 0
  expect percent(majolica.work(1100, 1200, 10 * 60)) == 50
}

test "halfway between two rows, the speed is halfway too" {
  // An hour is a third of the time at 1000, and all of it at 1040.
  expect percent(majolica.work(1020, 1020, 3600)) == 66
}

// The share of maturity that a minute adds, worked out from the table's own words.
fn share_per_minute(rows: [MaturingRow], temperature: F64) -> F64 {
  var share = 0.0
  for i, row in rows {
    (start, own) = (F64(row.temperature), 1.0 / F64(row.minutes))
    if temperature < start { break }
    share = own
    if rows.get(i + 1) is some(next) {
      part = (temperature - start) / F64(next.temperature - row.temperature)
      share += (1.0 / F64(next.minutes) - own) * part
    }
  }

  share
}

type Hot = Int where 900 <= it <= 1150

test "a climb or a fall agrees with adding up each second" (from: Hot, to: Hot) {
  var expected = 0.0
  for second in 0..3600 {
    temperature = F64(from) + F64(to - from) * (F64(second) + 0.5) / 3600.0
    expected += share_per_minute(majolica.maturing, temperature) / 60.0
  }

  expect (F64(majolica.work(from, to, 3600)) / F64(mature) - expected).abs() < 0.0001
}

type Step = Int where 1 <= it <= 60
type Few = List<(Step, Step)> where it.size <= 5
type Readings = List<(Step, Hot, Hot)> where it.size <= 6

// Each step is how much hotter the next row is, and by what percent its time is shorter.
fn glaze_of(steps: Few) -> Glaze {
  var rows: List<MaturingRow> = [MaturingRow { temperature: 950, minutes: 600 }]
  for (degrees, shorter) in steps {
    MaturingRow { temperature, minutes } = rows[rows.size - 1]
    rows.push(MaturingRow {
      temperature: temperature + degrees,
      minutes: minutes * (100 - shorter) / 100,
    })
  }

  Glaze { maturing: rows, peak: 950 }
}

fn share_of_climb(rows: [MaturingRow], from: Int, to: Int, minutes: Int) -> F64 {
  var share = 0.0, degrees = F64(min(from, to))
  if from == to { return share_per_minute(rows, degrees) * F64(minutes) }
  for _ in 0..(to - from).abs() {
    share += share_per_minute(rows, degrees + 0.5) * F64(minutes) / F64((to - from).abs())
    degrees += 1.0
  }

  share
}

test "a log's heat work agrees with adding up each degree, for any table" (
  steps: Few,
  readings: Readings,
) {
  glaze = glaze_of(steps)
  var log = List<Entry>(), now = 0, top_share = 0.0, bottom_share = 0.0
  for i, (minutes, top, bottom) in readings {
    now += minutes
    log.push(read_at(now, top, bottom))
    (_, last_top, last_bottom) = readings.get(i - 1) else continue
    top_share += share_of_climb(glaze.maturing, last_top, top, minutes)
    bottom_share += share_of_climb(glaze.maturing, last_bottom, bottom, minutes)
  }

  work = replay(log).work(glaze)
  expect (F64(work.top) / F64(mature) - top_share).abs() < 0.0001
  expect (F64(work.bottom) / F64(mature) - bottom_share).abs() < 0.0001
}

type Gap = Int where 0 <= it <= 600
type Report = hot(Hot, Hot) | cold | shut_off | pause | light
type Reports = List<(Gap, Report)> where it.size <= 10

fn log_of(reports: Reports) -> List<Entry> {
  var log = List<Entry>(), now = 0
  for (gap, report) in reports {
    now += gap
    log.push(match report {
      :hot(top, bottom) => read_at(now, top, bottom)
      :cold => read_at(now, 20, 20)
      :shut_off => off_at(now)
      :pause => dial_at(now, 0)
      :light => dial_at(now, 1)
    })
  }

  log
}

// A level stays at `from` for `kept_minutes`, and then falls 50 degrees an hour. This goes by
// sixths of a degree, which are fifths of a minute.
fn share_of_cooling(rows: [MaturingRow], from: Int, kept_minutes: Int, minutes: Int) -> F64 {
  var share = share_per_minute(rows, F64(from)) * F64(kept_minutes)
  for step in 0..((minutes - kept_minutes) * 5) {
    share += share_per_minute(rows, F64(from) - (F64(step) + 0.5) / 6.0) / 5.0
  }

  share
}

fn share_of_log(rows: [MaturingRow], log: [Entry], level: fn(logbook.Reading) -> Int) -> F64 {
  var share = 0.0
  for position, entry in log {
    :reading(reading) = entry.event else continue
    earlier = logbook.latest_reading(log[..position]) else continue
    (from, to, minutes) = (level(earlier.reading), level(reading), (entry.at - earlier.at) / 1m)
    var gain = share_of_climb(rows, from, to, minutes)

    was_off = logbook.find_shut_off(log[..earlier.position]) is not none
    later_off = log[earlier.position..position].last_where(each => each.event is :shut_off)
    if (was_off or later_off is not none) and to < rows[0].temperature {
      kept_minutes = ((later_off?.at else earlier.at) - earlier.at) / 1m
      gain = min(gain, share_of_cooling(rows, from, kept_minutes, minutes))
    }

    share += gain
  }

  share
}

test "so does the heat work of a kiln that's shut off, relit and left alone in any order" (
  steps: Few,
  reports: Reports,
) {
  (glaze, log) = (glaze_of(steps), log_of(reports))
  work = replay(log).work(glaze)
  top_share = share_of_log(glaze.maturing, log, reading => reading.top)
  bottom_share = share_of_log(glaze.maturing, log, reading => reading.bottom)
  expect (F64(work.top) / F64(mature) - top_share).abs() < 0.001
  expect (F64(work.bottom) / F64(mature) - bottom_share).abs() < 0.001
}

type Days = Int where 1 <= it <= 365

test "once a kiln is cold, leaving it for longer adds no heat work" (
  steps: Few,
  top: Hot,
  bottom: Hot,
  days: Days,
) {
  (glaze, log) = (glaze_of(steps), [read_at(0, top, bottom), off_at(0)])
  next_day = replay(log + [read_at(24 * 60, 20, 20)]).work(glaze)
  expect replay(log + [read_at(days * 24 * 60, 20, 20)]).work(glaze) == next_day
}

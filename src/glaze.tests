import ./history { replay }
import ./logbook { Entry }
import ./samples { majolica, read_at }

test "each row's hold just matures the glaze" {
  for Hold { temperature, minutes } in majolica.maturing {
    expect majolica.work(temperature, temperature, minutes * 60) >= mature
    expect majolica.work(temperature, temperature, minutes * 60 - 5) < mature
  }
}

test "time below the table counts for nothing, and above it as the last row" {
  expect majolica.work(20, 959, 100_000) == 0
  expect percent(majolica.work(1100, 1200, 10 * 60)) == 50
}

test "halfway between two rows, the speed is halfway too" {
  // An hour is a third of the hold at 1000, and all of it at 1040.
  expect percent(majolica.work(1020, 1020, 3600)) == 66
}

// The share of maturity that a minute adds, worked out from the table's own words.
fn share_per_minute(holds: [Hold], temperature: F64) -> F64 {
  var share = 0.0
  for i, hold in holds {
    (start, own) = (F64(hold.temperature), 1.0 / F64(hold.minutes))
    if temperature < start { break }
    share = own
    if holds.get(i + 1) is some(next) {
      part = (temperature - start) / F64(next.temperature - hold.temperature)
      share += (1.0 / F64(next.minutes) - own) * part
    }
  }

  share
}

type Hot = Int where 900 <= it <= 1150

test "a climb or a fall agrees with adding up each second" (from: Hot, to: Hot) {
  var expected = 0.0
  for second in 0..3600 {
    temperature = F64(from) + F64(to - from) * (F64(second) + 0.5) / 3600.0
    expected += share_per_minute(majolica.maturing, temperature) / 60.0
  }

  expect (F64(majolica.work(from, to, 3600)) / F64(mature) - expected).abs() < 0.0001
}

type Step = Int where 1 <= it <= 60
type Few = List<(Step, Step)> where it.size <= 5
type Readings = List<(Step, Hot, Hot)> where it.size <= 6

// Each step is how much hotter the next row is, and by what percent its hold is shorter.
fn glaze_of(steps: Few) -> Glaze {
  var holds: List<Hold> = [Hold { temperature: 950, minutes: 600 }]
  for (degrees, shorter) in steps {
    Hold { temperature, minutes } = holds[holds.size - 1]
    holds.push(Hold {
      temperature: temperature + degrees,
      minutes: minutes * (100 - shorter) / 100,
    })
  }

  Glaze { maturing: holds, peak: 950 }
}

fn share_of_climb(holds: [Hold], from: Int, to: Int, minutes: Int) -> F64 {
  var share = 0.0, degrees = F64(min(from, to))
  if from == to { return share_per_minute(holds, degrees) * F64(minutes) }
  for _ in 0..(to - from).abs() {
    share += share_per_minute(holds, degrees + 0.5) * F64(minutes) / F64((to - from).abs())
    degrees += 1.0
  }

  share
}

test "a log's heat work agrees with adding up each degree, for any table" (
  steps: Few,
  readings: Readings,
) {
  glaze = glaze_of(steps)
  var log = List<Entry>(), now = 0, top_share = 0.0, bottom_share = 0.0
  for i, (minutes, top, bottom) in readings {
    now += minutes
    log.push(read_at(now, top, bottom))
    (_, last_top, last_bottom) = readings.get(i - 1) else continue
    top_share += share_of_climb(glaze.maturing, last_top, top, minutes)
    bottom_share += share_of_climb(glaze.maturing, last_bottom, bottom, minutes)
  }

  work = replay(log).work(glaze)
  expect (F64(work.top) / F64(mature) - top_share).abs() < 0.0001
  expect (F64(work.bottom) / F64(mature) - bottom_share).abs() < 0.0001
}

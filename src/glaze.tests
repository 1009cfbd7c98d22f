import ./samples { majolica }

test "each row's hold just matures the glaze" {
  for Hold { temperature, minutes } in majolica.maturing {
    expect majolica.work(temperature, temperature, minutes * 60) >= mature
    expect majolica.work(temperature, temperature, minutes * 60 - 5) < mature
  }
}

test "time below the table counts for nothing, and above it as the last row" {
  expect majolica.work(20, 959, 100_000) == 0
  expect percent(majolica.work(1100, 1200, 10 * 60)) == 50
}

test "halfway between two rows, the speed is halfway too" {
  // An hour is a third of the hold at 1000, and all of it at 1040.
  expect percent(majolica.work(1020, 1020, 3600)) == 66
}

// The share of maturity that a minute adds, worked out from the table's own words.
fn share_per_minute(holds: [Hold], temperature: F64) -> F64 {
  var share = 0.0
  for i, hold in holds {
    (start, own) = (F64(hold.temperature), 1.0 / F64(hold.minutes))
    if temperature < start { break }
    share = own
    if holds.get(i + 1) is some(next) {
      part = (temperature - start) / F64(next.temperature - hold.temperature)
      share += (1.0 / F64(next.minutes) - own) * part
    }
  }

  share
}

type Hot = Int where 900 <= it <= 1150

test "a climb or a fall agrees with adding up each second" (from: Hot, to: Hot) {
  var expected = 0.0
  for second in 0..3600 {
    temperature = F64(from) + F64(to - from) * (F64(second) + 0.5) / 3600.0
    expected += share_per_minute(majolica.maturing, temperature) / 60.0
  }

  expect (F64(majolica.work(from, to, 3600)) / F64(mature) - expected).abs() < 0.0001
}

import ./samples { dial_at, minute, read_at, tiles_and_bowls }
import ./units { Celsius }

fn advice_at(now: Int, log: [Entry]) -> Advice { advise(tiles_and_bowls, log, minute(now)) }

test "nothing is advised before the first reading" {
  expect advice_at(0, []).reason == :needs_reading
}

test "an old reading can turn the heat down, but not up" {
  slow = [dial_at(0, 8), read_at(100, 300, 300), read_at(130, 335, 335)]
  expect advice_at(140, slow).reason == :too_slow
  expect advice_at(141, slow).reason == :needs_reading
  expect advice_at(129, slow).reason == :needs_reading

  fast = [dial_at(0, 8), read_at(100, 300, 300), read_at(130, 365, 365)]
  expect advice_at(500, fast).reason == :too_fast
}

test "the next reading depends on the load's rate, and on what lies ahead" {
  // The last is on its way to a slow zone.
  cases: List<(Celsius, Celsius, Int)> = [(50, 75, 30), (300, 345, 18), (400, 445, 10)]
  (from, to, wait) = each(cases)
  log = [dial_at(0, 3), read_at(100, from, from), read_at(130, to, to)]
  expect advice_at(130, log).next_reading_at == minute(130 + wait)
  expect advice_at(130 + wait, log).reason == :needs_reading
}

test "the kiln is shut off one lag before the cooler level is mature" {
  soak = [dial_at(0, 12), read_at(100, 1040, 1040)]
  expect advice_at(146, soak + [read_at(146, 1040, 1040)])
    == Advice { reason: :soaking, setting: 12, next_reading_at: minute(150) }
  expect advice_at(150, soak + [read_at(150, 1040, 1040)]).reason == :mature
}

test "the kiln is shut off before the hotter level is overfired" {
  soak = [dial_at(0, 12), read_at(100, 1000, 1040)]
  expect advice_at(179, soak + [read_at(179, 1000, 1040)]).reason == :soaking
  expect advice_at(180, soak + [read_at(180, 1000, 1040)]).reason == :overfiring
}

test "a kiln that has been too hot is shut off, even if it has cooled since" {
  expect advice_at(0, [read_at(0, 900, 1069)]).reason != :too_hot
  expect advice_at(900, [read_at(0, 900, 1070), read_at(1, 900, 900)]).reason == :too_hot
}

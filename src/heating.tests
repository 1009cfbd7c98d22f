import ./advice { Reason }
import ./samples {
  bowl, burning_out, dial_at, drying, minute, read_at, tile, tiles_and_bowls, with_holds,
}
import ./units { Celsius }
import ./ware { Hold, Holds, SlowZone }

fn advice_for(setup: Setup, log: [Entry], now: Int) -> Advice {
  advise(setup, log, holds.current(setup, log), minute(now))
}

fn advice_at(now: Int, log: [Entry]) -> Advice { advice_for(tiles_and_bowls, log, now) }

test "a new firing starts with a reading" { expect advice_at(0, []).reason == :needs_reading }

test "with no reading, the dial is held to any slow zone that the kiln could meet" {
  // The soak may settle up to 1046, and the tiles alone allow 3.
  cases: List<(Celsius, Rate, Int)> = [
    (-50, 59, 2),
    (900, 40, 2),
    (900, 39, 1),
    (900, 19, 0),
    (1045, 20, 1),
    (1046, 20, 3),
  ]
  (from, max_rate, setting) = each(cases)
  fragile = Ware { ..bowl, slow_zones: [SlowZone { from, to: from + 10, max_rate }] }
  setup = Setup { ..tiles_and_bowls, load: [tile, fragile] }
  expect advice_for(setup, [dial_at(0, setting + 1)], 5)
    == Advice { reason: :too_fast, setting, next_reading_at: minute(5) }
  expect advice_for(setup, [dial_at(0, setting)], 5)
    == Advice { reason: :needs_reading, setting, next_reading_at: minute(5) }
}

test "an old reading can turn the heat down, but not up" {
  slow = [dial_at(0, 8), read_at(100, 300, 300), read_at(130, 335, 335)]
  expect advice_at(140, slow).reason == :too_slow
  expect advice_at(141, slow).reason == :needs_reading
  expect advice_at(129, slow).reason == :needs_reading

  fast = [dial_at(0, 8), read_at(100, 300, 300), read_at(130, 365, 365)]
  expect advice_at(500, fast).reason == :too_fast
}

test "the next reading depends on the load's rate, and on what lies ahead" {
  // The last is on its way to a slow zone.
  cases: List<(Celsius, Celsius, Int)> = [(50, 75, 30), (300, 345, 18), (400, 445, 10)]
  (from, to, wait) = each(cases)
  log = [dial_at(0, 3), read_at(100, from, from), read_at(130, to, to)]
  expect advice_at(130, log).next_reading_at == minute(130 + wait)
  expect advice_at(130 + wait, log).reason == :needs_reading
}

// An hour at 1040 matures the glaze. Cooling from there is worth 11 to 20 minutes of that.
test "the kiln is shut off once its cooling is sure to mature the cooler level" {
  soak = [dial_at(0, 12), read_at(100, 1040, 1040)]
  expect advice_at(146, soak + [read_at(146, 1040, 1040)])
    == Advice { reason: :soaking, setting: 12, next_reading_at: minute(149) }
  expect advice_at(148, soak + [read_at(148, 1040, 1040)]).reason == :soaking
  expect advice_at(149, soak + [read_at(149, 1040, 1040)]).reason == :mature
}

test "the kiln is shut off before the hotter level is overfired" {
  (top, bottom) = each((1000, 1040), (1040, 1000))
  soak = [dial_at(0, 12), read_at(100, top, bottom)]
  expect advice_at(160, soak + [read_at(160, top, bottom)]).next_reading_at == minute(165)
  expect advice_at(169, soak + [read_at(169, top, bottom)]).reason == :soaking
  expect advice_at(170, soak + [read_at(170, top, bottom)]).reason == :overfiring
}

test "a glaze that has had twice its heat isn't called mature" {
  soak = [dial_at(0, 12), read_at(100, 1040, 1040), read_at(220, 1040, 1040)]
  expect advice_at(220, soak).reason == :overfired
}

test "a kiln that's already cooling has less heat to count on" {
  soak = [dial_at(0, 12), read_at(100, 1040, 1040), read_at(146, 1040, 1040)]
  expect advice_at(156, soak + [read_at(156, 1020, 1020)]).reason.action != :shut_off
}

test "a kiln that has been too hot is shut off, even if it has cooled since" {
  expect advice_at(0, [read_at(0, 900, 1069)]).reason != :too_hot
  expect advice_at(900, [read_at(0, 900, 1070), read_at(1, 900, 900)]).reason == :too_hot
}

test "a kiln is shut off once its log has no room for another reading" {
  // A thermometer that reports a steady climb every ten seconds.
  log = List.filled_by(4_999, i => read_at(i / 6, 20 + i / 6, 20 + i / 6))
  expect advice_at(833, log[..4_998]).reason.action != :shut_off
  expect advice_at(833, log).reason == :log_full
}

test "a jump that no dial could give isn't expected to carry on and overfire the glaze" {
  expect advice_at(10, [read_at(0, 0, 0), read_at(10, 0, 564)]).reason.action == :hold
}

fn drying_at(now: Int, log: [Entry]) -> Advice { advice_for(with_holds([drying]), log, now) }

test "a kiln at the top of a hold gets no heat, however old the reading is" {
  (top, bottom, now) = each((100, 90, 10), (90, 100, 10), (600, 600, 10), (100, 90, 500))
  log = [dial_at(0, 1), read_at(10, top, bottom)]
  expect (drying_at(now, log).reason, drying_at(now, log).setting) == (:for_hold, 0)
  expect drying_at(now, log + [dial_at(now, 0)]).setting == 0
}

test "levels are uneven if the hotter is in the hold, and the cooler can't be as well" {
  cases: List<(Celsius, Celsius, Reason)> = [
    (100, 80, :holding),
    (100, 79, :uneven),
    (79, 100, :uneven),
    (99, 79, :uneven),
    (98, 79, :holding),
    (80, 60, :uneven),
    (79, 50, :settling),
  ]
  (top, bottom, reason) = each(cases)
  log = [read_at(0, top, bottom)]
  expect drying_at(0, log + [dial_at(0, drying_at(0, log).setting)]).reason == reason
}

test "the next reading is due as a hold ends, if its time is counting" {
  setup = with_holds([Hold { ..drying, minutes: 3 }])
  log = [read_at(0, 100, 80)]
  expect advice_for(setup, log, 0).next_reading_at == minute(3)
  expect advice_for(setup, log, 4) == Advice { reason: :needs_reading, next_reading_at: minute(4) }
  expect advice_for(setup, [read_at(0, 100, 79)], 0).next_reading_at >= minute(10)
}

test "a glaze that's done is shut off in the middle of a hold" {
  setup = with_holds([Hold { from: 1020, to: 1040, minutes: 600 }])
  soak = [dial_at(0, 12), read_at(100, 1040, 1040), read_at(160, 1040, 1040)]
  expect advice_for(setup, soak, 160).reason == :mature
}

test "a hold changes nothing until there's a reading" {
  log = [dial_at(0, each(0, 3, 4))]
  expect drying_at(5, log) == advice_for(with_holds([]), log, 5)
}

// A load that needs no more than one step of the dial.
fn slow_with(holds: Holds) -> Setup {
  Setup { ..with_holds(holds), load: [Ware { ..tile, max_rate: 25, holds }] }
}

// The kiln is turned down at the top of the hold, and up again as it sinks to the bottom.
const sinking: List<Entry> = [
  dial_at(-150, 1),
  read_at(-120, 45, 45),
  read_at(-90, 54, 54),
  read_at(0, 90, 85),
  read_at(10, 100, 90),
  dial_at(10, 0),
  read_at(40, 94, 88),
  read_at(70, 87, 83),
  read_at(100, 81, 80),
  dial_at(100, 1),
]

test "cooling that a hold asked for isn't blamed on the power, even once that hold is finished" {
  setup = slow_with([Hold { ..drying, minutes: each(100, 120) }])
  log = sinking + [read_at(110, 79, 78)]
  expect advice_for(setup, log, 110).reason == :settling
  expect advice_for(slow_with([]), log, 110).reason == :losing_heat
}

test "cooling that goes on long after the dial was turned up again is" {
  log = sinking + [read_at(110, 79, 78), read_at(120, 78, 77), read_at(130, 76, 75)]
  expect advice_for(slow_with([drying]), log, 130).reason == :losing_heat
}

test "nor does a hold excuse cooling if it's far ahead, or was finished long ago" {
  setup = with_holds([each(burning_out, Hold { ..drying, minutes: 30 })])
  climb = [dial_at(0, 6), read_at(100, 300, 300), read_at(130, 345, 345), read_at(160, 390, 390)]
  log = climb[..] + [read_at(190, 435, 435), dial_at(210, 8), read_at(220, 400, 400)]
  expect advice_for(setup, log, 220).reason is :has_cooled | :losing_heat
  expect advice_for(setup, log, 220) == advice_for(with_holds([]), log, 220)
}

// Model firings in which the power is cut, and those that start hot, which can look just the same.
import random
import ./kiln { Kiln }
import ./logbook { latest_reading }
import ./practice {
  LossTenths, Mishaps, ModelKiln, Record, Response, Stretch, even_model, fire, fire_load, model_of,
}
import ./samples {
  LagUpTo30, burning_out, drying, electric, fine, kiln_with, minute, sculpture, white_tiles,
  with_holds,
}
import ./setup { Setup }
import ./ware { Hold }

test "the kiln doesn't race when its power comes back" {
  (from, minutes) = (each(60, 200, 400, 650, 930), each(30, 120, 250, 900))
  fire(electric, ModelKiln {}, Mishaps { outage: Stretch { from, to: from + minutes } })
    .expect_well_fired()
}

test "nor does it race after a short power cut at the end of a slow zone" {
  outage = Stretch { from: 650, to: 680 }
  fire_load(white_tiles, ModelKiln { spread: 30.0 }, Mishaps { outage }).expect_unharmed()
}

// A cool kiln loses so little heat that a power cut can look just like a need for one more step.
test "whenever the power is cut, the kiln overshoots by less than a step of the dial" {
  from = 30 + 47 * each(0..20)
  outage = Stretch { from, to: from + each(20, 60) }
  model = ModelKiln { spread: 30.0, wander: 3, rng: random.new(u64(from)) }
  expect fire_load(each(white_tiles, sculpture), model, Mishaps { outage }).worst_overshoot < 20.0
}

const quick_and_fine = Kiln { ..fine, lag_minutes: 5 }

// Fires README.md's tiles in an even kiln that has no power for these minutes.
fn fire_with_cut(kiln: Kiln, from: Int, minutes: Int) -> Record {
  outage = Stretch { from, to: from + minutes }
  fire_load(Setup { ..white_tiles, kiln }, even_model(kiln), Mishaps { outage })
}

test "a short power cut before a slow zone takes the climb less than a step over its limit" {
  (kiln, from, minutes) =
    each((quick_and_fine, 419, 10), (fine, 477, 10), (Kiln { ..electric, lag_minutes: 5 }, 450, 5))
  expect fire_with_cut(kiln, from, minutes).worst_overshoot < F64(kiln.rate_per_step)
}

// The minute of the last reading before the climb reached these degrees.
fn Record.last_minute_below(self, degrees: Int) -> Int {
  reached = @log.find_where(entry => entry.event is :reading(reading) and reading.high() >= degrees)
    else panic("the firing got there")
  last = latest_reading(@log[..reached]) else panic("the firing started cold")
  (last.at - minute(0)) / 1m
}

test "a cut that starts anywhere from 470 to 510 degrees overshoots by less than a step" {
  (kiln, minutes) = each((quick_and_fine, 10), (fine, 10), (Kiln { ..electric, lag_minutes: 5 }, 5))
  steady = fire_with_cut(kiln, 0, 0)
  for from in steady.last_minute_below(470)..steady.last_minute_below(540) {
    expect fire_with_cut(kiln, from, minutes).worst_overshoot < F64(kiln.rate_per_step)
  }
}

type UsualStep = Int where 10 <= it <= 20
type CutMinutes = Int where 1 <= it <= 120
type CutOffset = Int where 0 <= it <= 40

test "a cut of any length, at any time in the climb, overshoots by less than a step" (
  step: UsualStep,
  lag: LagUpTo30,
  minutes: CutMinutes,
  offset: CutOffset,
) {
  kiln = kiln_with(step, lag)
  for from in offset..1_000 by 41 {
    expect fire_with_cut(kiln, from, minutes).worst_overshoot < F64(step)
  }
}

// Cuts in a hold

test "a long power cut in a hold is still blamed on the power" {
  setup = with_holds([Hold { ..burning_out, minutes: 300 }])
  outage = Stretch { from: 900, to: 1_020 }
  expect fire_load(setup, model_of(setup.kiln, :gradual), Mishaps { outage }).has_blamed_power()
}

test "a power cut in a hold takes the kiln over a limit by less than a step of the dial" {
  from = each(130, 180, 230, 930, 980, 1_030)
  setup = with_holds([drying, Hold { ..burning_out, minutes: 120 }])
  outage = Stretch { from, to: from + each(15, 40, 120) }
  record = fire_load(setup, model_of(setup.kiln, :gradual), Mishaps { outage })
  record.expect_held()
  expect record.worst_overshoot < 20.0
}

// Starting in a hot kiln

test "a firing that starts in a hot kiln is turned up until it climbs" {
  record = fire_load(white_tiles, ModelKiln { ..even_model(electric), top: each(500.0, 800.0) })
  expect record.climbing_minute is some(minutes) and minutes <= 120
  expect not record.has_blamed_power()
  record.expect_unharmed()
  record.expect_mature_within(12)
}

type StartDegrees = Int where 20 <= it <= 1_040

test "however hot the kiln starts, it soon climbs, and its power isn't blamed" (
  start: StartDegrees,
  response: Response,
  loss: LossTenths,
) {
  model = model_of(electric, response)
  record =
    fire_load(white_tiles, ModelKiln { ..model, top: F64(start), heat_loss: F64(loss) / 10.0 })
  expect record.climbing_minute is some(minutes) and minutes <= 120
  expect not record.has_blamed_power()
  record.expect_unharmed()
}

test "a hot kiln that has no power is found out, and doesn't race when that's back" {
  outage = Stretch { from: 0, to: 180 }
  record =
    fire_load(white_tiles, ModelKiln { ..even_model(electric), top: 500.0 }, Mishaps { outage })
  expect record.blamed_minute is some(minutes) and minutes <= 120
  expect record.worst_overshoot < 20.0 and record.shut_off_reason == :mature
}

type HotStart = Int where 200 <= it <= 1_000
type PowerlessMinutes = Int where 1 <= it <= 600

test "however hot a kiln with no power starts, that's found out and it doesn't race later" (
  start: HotStart,
  response: Response,
  minutes: PowerlessMinutes,
) {
  model = ModelKiln { ..model_of(electric, response), top: F64(start) }
  record = fire_load(white_tiles, model, Mishaps { outage: Stretch { from: 0, to: minutes } })
  if minutes >= 180 {
    expect record.blamed_minute is some(blamed) and blamed <= 180
  }

  expect record.worst_overshoot < 20.0
  expect record.climbing_minute is some(climbing) and climbing <= minutes + 120
}

test "wandering readings don't make a hot kiln with no power seem to have some" {
  (start, minutes) = (300 + 50 * each(0..15), each(70, 125, 180))
  model = ModelKiln {
    ..even_model(electric),
    top: F64(start),
    wander: 3,
    rng: random.new(u64(start)),
  }

  outage = Stretch { from: 0, to: minutes }
  expect fire_load(white_tiles, model, Mishaps { outage }).worst_overshoot < 20.0
}

// Model firings with steady power, which have to keep to the limits and get to the peak.
import random
import ./dial/limits { mismatch }
import ./kiln { Kiln }
import ./practice { Mishaps, ModelKiln, Response, Stretch, even_model, fire, fire_load, model_of }
import ./samples {
  LagUpTo30, burning_out, drying, electric, setups, white_tiles, with_holds, with_lag,
  with_stoneware,
}
import ./setup { Setup }
import ./units { Level }
import ./ware { SlowZone }

test "following the advice fires the load well, within a day" {
  kilns = [
    Kiln { dial_steps: 20, rate_per_step: 20, lag_minutes: 3 },
    Kiln { dial_steps: 20, rate_per_step: 20, lag_minutes: 25 },
    Kiln { dial_steps: 7, rate_per_step: 55, lag_minutes: 10 },
    Kiln { dial_steps: 10, rate_per_step: 40, lag_minutes: 10 },
    Kiln { dial_steps: 100, rate_per_step: 4, lag_minutes: 10 },
  ]

  figures = each(kilns)
  Kiln { rate_per_step, lag_minutes, .. } = figures
  record =
    fire(figures, ModelKiln { rate_per_step: F64(rate_per_step), lag_minutes: F64(lag_minutes) })
  record.expect_well_fired()
  expect record.shut_off_minute is some(minutes) and minutes < 24 * 60
}

test "with steady power, the big kiln keeps every limit and is done within 17 hours" {
  record = fire_load(white_tiles, even_model(electric))
  record.expect_unharmed()
  record.expect_mature_within(17)
}

test "a wrong lag, or a step that does less than is thought, doesn't harm the load" {
  model = ModelKiln { rate_per_step: each(13.0, 20.0), lag_minutes: each(4.0, 25.0) }
  fire(electric, model).expect_unharmed()
}

// Nothing can foresee what that one step will do.
test "a step that does 15 degrees an hour more than is thought overshoots by no more than that" {
  record = fire(electric, ModelKiln { rate_per_step: 35.0, lag_minutes: each(4.0, 25.0) })
  expect record.worst_share_of_limit <= (60.0 + 15.0) / 60.0 and record.hottest < 1070.0
}

test "the firing recovers from an apprentice's absence" {
  from = each(100, 300)
  fire(electric, ModelKiln {}, Mishaps { absence: Stretch { from, to: from + 180 } })
    .expect_well_fired()
}

test "no load is harmed when the levels are far apart, whichever is hotter" {
  setup = with_lag(each(setups), each(3, 30))
  model = ModelKiln { ..model_of(setup.kiln, each(Response.all)), spread: each(50.0, -30.0) }
  record = fire_load(setup, model)
  record.expect_unharmed()
  record.expect_ended_as_told()
}

// Slow zones near the peak

test "a slow zone above the peak doesn't keep the kiln from getting there" {
  setup = with_stoneware(SlowZone { from: 1060, to: 1200, max_rate: 15 }, 30)
  expect mismatch(setup) is none
  fire_load(setup, even_model(setup.kiln)).expect_well_fired()
}

test "a reading that rounds up to the end of a slow zone doesn't end it" {
  setup = with_stoneware(SlowZone { from: 943, to: 993, max_rate: 22 }, 1)
  fire_load(setup, even_model(setup.kiln)).expect_unharmed()
}

type NearPeak = Int where 900 <= it <= 1_200
type ZoneRate = Int where 1 <= it <= 60

test "wherever its slow zone is, a load that's accepted gets fired" (
  from: NearPeak,
  max_rate: ZoneRate,
  lag: LagUpTo30,
) {
  setup = with_stoneware(SlowZone { from, to: from + 50, max_rate }, lag)
  if mismatch(setup) is not none {
    // A load is only refused for a zone that the dial can't obey, and that the soak could reach.
    expect max_rate < setup.kiln.rate_per_step and from < setup.glaze.peak + 15
    return
  }

  record = fire_load(setup, even_model(setup.kiln))
  record.expect_ended_as_told()
  if max_rate == setup.kiln.rate_per_step {
    // That leaves no room for a climb that's too slow to show in whole degrees.
    expect record.worst_overshoot < 1.0
  } else {
    record.expect_unharmed()
  }
}

// Imperfect readings

// The readings are up to 3 degrees off, which is 8% of the heat work of a minute at the peak.
test "wandering readings overshoot by less than a step of the dial, and don't spoil the ending" {
  setup = with_lag(each(setups), each(3, 10, 30))
  (response, spread, seed) =
    each((Response.gradual, 20.0, 1), (:two_stage, 50.0, 2), (:half_silent, -30.0, 3))
  model = ModelKiln {
    ..model_of(setup.kiln, response),
    spread,
    wander: 3,
    rng: random.new(u64(seed)),
  }

  record = fire_load(setup, model)
  expect record.worst_overshoot < F64(setup.kiln.rate_per_step)
  record.expect_ended_as_told(leeway_percent: 8)
}

test "wandering readings don't hold a sluggish kiln below its glaze's table" {
  setup = Setup { ..white_tiles, kiln: Kiln { dial_steps: 100, rate_per_step: 4, lag_minutes: 90 } }
  model = ModelKiln { ..model_of(setup.kiln, :gradual), wander: 3, rng: random.new(each(1, 2, 3)) }
  expect fire_load(setup, model).shut_off_minute is some(minutes) and minutes < 48 * 60
}

test "reading one level, and both only when that's asked for, still fires the load well" {
  set_time_limit(120s)
  setup = with_lag(with_holds([drying, burning_out]), each(3, 10, 20))
  model = ModelKiln { ..model_of(setup.kiln, each(Response.all)), spread: each(-10.0, 0.0, 10.0) }
  record = fire_load(setup, model, Mishaps { unread: each(Level.all) })
  expect record.log.count(entry => entry.estimated is not none) > 50
  record.expect_held()
  record.expect_unharmed()
  record.expect_ended_as_told()
  expect not record.has_blamed_power()
}

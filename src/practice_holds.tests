// Model firings of ware that has holds. practice_power.tests has the power cuts in a hold.
import ./kiln { Kiln, LagMinutes }
import ./practice { LossTenths, ModelKiln, Response, fire_load, model_of }
import ./samples { LagUpTo20, burning_out, drying, tile, white_tiles, with_holds, with_lag }
import ./setup { Setup }
import ./ware { Hold, Ware }

test "following the advice finishes both holds below their tops, and keeps every limit" {
  set_time_limit(120s)
  setup = with_lag(with_holds([drying, burning_out]), each(1, 3, 5, 10, 15, 20))
  model = ModelKiln {
    ..model_of(setup.kiln, each(Response.all)),
    spread: each(-10.0, 0.0, 10.0),
    heat_loss: each(0.5, 1.0),
  }

  record = fire_load(setup, model)
  record.expect_held()
  record.expect_unharmed()
  record.expect_ended_as_told()
  expect not record.has_blamed_power()
}

type Spread = Int where -10 <= it <= 10
type LoadRate = Int where 40 <= it <= 300
type LongHold = Int where 1 <= it <= 400

test "holds of any length are finished below their tops, however fast the load may climb" (
  max_rate: LoadRate,
  minutes: (LongHold, LongHold),
  lag: LagUpTo20,
  response: Response,
  spread: Spread,
  loss: LossTenths,
) {
  both = [Hold { ..drying, minutes: minutes.0 }, Hold { ..burning_out, minutes: minutes.1 }]
  piece = Ware { ..tile, max_rate, slow_zones: [], holds: both }
  setup = with_lag(Setup { ..white_tiles, load: [piece] }, lag)
  model = ModelKiln {
    ..model_of(setup.kiln, response),
    spread: F64(spread),
    heat_loss: F64(loss) / 10.0,
  }

  record = fire_load(setup, model)
  record.expect_held()
  record.expect_unharmed()
}

// A coarse dial has few settings between one that cools the kiln and one that's as fast as planned.
test "a coarse dial's swings in a hold aren't blamed on the power" {
  kiln = Kiln { dial_steps: 10, rate_per_step: 40, lag_minutes: each(2, 5, 10, 20) }
  setup = Setup { ..with_holds([drying, burning_out]), kiln }
  record = fire_load(setup, model_of(kiln, each(Response.all)))
  record.expect_held()
  record.expect_unharmed()
  expect not record.has_blamed_power()
}

// These are the cases that LIMITS.md says are finished.
test "a narrow hold, or one in a sluggish kiln, is still finished below its top" {
  narrow = [Hold { from: 80, to: 90, minutes: 60 }, Hold { from: 790, to: 805, minutes: 60 }]
  cases: List<(List<Hold>, LagMinutes)> = [
    (narrow, 3),
    (narrow, 10),
    (narrow, 20),
    ([drying, burning_out], 45),
  ]
  (held, lag) = each(cases)
  setup = with_lag(with_holds(held), lag)
  record = fire_load(setup, ModelKiln {
    ..model_of(setup.kiln, each(Response.all)),
    spread: each(0.0, 10.0),
  })

  record.expect_held()
  record.expect_unharmed()
}

// Model firings that show how the glaze ends up, and whether a kiln that stays on is noticed.
import ./glaze { Glaze, MaturingRow, percent }
import ./kiln { LagMinutes }
import ./practice { LossTenths, Mishaps, ModelKiln, Response, fire_load, model_of }
import ./samples { LagUpTo30, enamels, sculpture, setups, tiles_and_bowls, white_tiles, with_lag }
import ./setup { Setup }

test "a sluggish kiln isn't called mature until it will be" {
  setup = with_lag(each(white_tiles, tiles_and_bowls), each(30, 45))
  model = ModelKiln { ..model_of(setup.kiln, :gradual), spread: each(0.0, 10.0) }
  fire_load(setup, model).expect_ended_as_told()
}

test "both levels mature if the glaze has room for their difference" {
  (load, spread) = each((white_tiles, 0.0), (tiles_and_bowls, 0.0), (sculpture, 50.0))
  setup = with_lag(load, each(3, 20, 45))
  record = fire_load(setup, ModelKiln { ..model_of(setup.kiln, each(Response.all)), spread })
  expect record.shut_off_reason == :mature
  record.expect_ended_as_told()
}

test "a well-insulated kiln that's still climbing is read in time to shut it off" {
  setup = with_lag(enamels, 3)
  model = ModelKiln { ..model_of(setup.kiln, :gradual), heat_loss: 0.5 }
  expect percent(fire_load(setup, model).work.high()) < setup.glaze.overfired_percent
}

type SetupNumber = Int where 0 <= it < 4

test "however well the kiln holds its heat, the advice comes in time for the hotter level" (
  number: SetupNumber,
  lag: LagUpTo30,
  response: Response,
  loss: LossTenths,
) {
  setup = with_lag(setups[number], lag)
  model = ModelKiln { ..model_of(setup.kiln, response), heat_loss: F64(loss) / 10.0 }
  fire_load(setup, model).expect_ended_as_told()
}

const quick_glaze = Glaze {
  maturing: [
    MaturingRow { temperature: 1000, minutes: 60 },
    MaturingRow { temperature: 1040, minutes: 20 },
    MaturingRow { temperature: 1080, minutes: 8 },
  ],
  peak: 1040,
}

// These are LIMITS.md's figures. At the peak, the model loses 227 degrees an hour times
// `heat_loss`.
test "both levels of an even kiln may fall short when it's shut off as overfiring" {
  tight_glaze = Glaze { ..white_tiles.glaze, overfired_percent: 110 }
  cases: List<(Glaze, LagMinutes, Int)> = [
    (quick_glaze, 20, 80),
    (quick_glaze, 30, 60),
    (quick_glaze, 45, 10),
    (tight_glaze, 30, 75),
  ]
  (fired, lag, about) = each(cases)
  setup = with_lag(Setup { ..white_tiles, glaze: fired }, lag)
  record = fire_load(setup, ModelKiln { lag_minutes: F64(lag), spread: 0.0, heat_loss: 0.53 })
  expect record.shut_off_reason == :overfiring
  expect record.work.top == record.work.bottom
  expect (percent(record.work.top) - about).abs() < 5
}

// Kilns that stay on

test "a kiln that stays on is found out within half an hour of its lag" (
  number: SetupNumber,
  lag: LagUpTo30,
  response: Response,
) {
  setup = with_lag(setups[number], lag)
  record = fire_load(setup, model_of(setup.kiln, response), Mishaps { stuck_minutes: 120 })
  settled = (record.shut_off_minute else panic("the kiln was shut off")) + lag
  expect record.check_off_minute is some(checked) and checked <= settled + 30
}

test "a kiln that stays on is always found out, however far it sinks first" (
  number: SetupNumber,
  lag: LagUpTo30,
  response: Response,
  loss: LossTenths,
) {
  setup = with_lag(setups[number], lag)
  model = ModelKiln { ..model_of(setup.kiln, response), heat_loss: F64(loss) / 10.0 }
  expect fire_load(setup, model, Mishaps { stuck_minutes: 2_000 }).check_off_minute is not none
}

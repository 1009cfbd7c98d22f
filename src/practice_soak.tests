// Model firings of a glaze that peaks at or near the first row of its table.
import ./dial/limits { mismatch }
import ./glaze { Glaze, MaturingRow }
import ./kiln { Kiln }
import ./practice { ModelKiln, Response, even_model, fire_load, model_of }
import ./samples {
  LagUpTo20, SmallStep, electric, fine, kiln_with, tile, white_tiles, with_stoneware,
}
import ./setup { Setup }
import ./ware { SlowZone, Ware }

const low_white = Glaze { ..white_tiles.glaze, peak: 1000 }
const single_row = Glaze { maturing: [MaturingRow { temperature: 1040, minutes: 60 }], peak: 1040 }

test "a glaze that peaks at its table's first row soaks and ends like any other" {
  (fired, kiln, heat_loss) = each(
    (low_white, fine, 1.02),
    (low_white, fine, 1.07),
    (low_white, Kiln { ..electric, lag_minutes: 5 }, 0.8),
    (single_row, fine, 0.96),
  )
  setup = Setup { ..white_tiles, glaze: fired, kiln }
  expect mismatch(setup) is none
  record = fire_load(setup, ModelKiln { ..even_model(kiln), heat_loss })
  record.expect_mature_within(20)
  expect not record.reasons.has(:stalled) and record.hottest <= F64(fired.peak + 10)
}

type LossPercent = Int where 50 <= it <= 110
type AboveFirstRow = Int where 0 <= it <= 6
type DegreesToSpare = Int where 1 <= it <= 30

test "a glaze that peaks at or near its first row is either refused, or soaked until it's mature" (
  has_one_row: Bool,
  above: AboveFirstRow,
  to_spare: DegreesToSpare,
  step: SmallStep,
  lag: LagUpTo20,
  response: Response,
  loss: LossPercent,
) {
  fired = if has_one_row { single_row } else { Glaze { ..low_white, peak: 1000 + above } }
  piece = Ware { ..tile, max_temperature: fired.peak + to_spare }
  setup = Setup { load: [piece], glaze: fired, kiln: kiln_with(step, lag) }
  if mismatch(setup) is not none {
    expect piece.max_temperature <= fired.maturing[0].temperature + 15
    return
  }

  model = ModelKiln { ..model_of(setup.kiln, response), spread: 0.0, heat_loss: F64(loss) / 100.0 }
  record = fire_load(setup, model)
  record.expect_mature_within(24)
  expect not record.reasons.has(:stalled) and record.hottest < F64(piece.max_temperature)
}

test "that soak obeys a slow zone above the peak, or else the load is refused" {
  (from, max_rate, is_refused) = each((1011, 19, true), (1012, 19, false), (1002, 25, false))
  setup = Setup { ..with_stoneware(SlowZone { from, to: 1100, max_rate }, 10), glaze: low_white }
  if is_refused {
    expect mismatch(setup) == :dial_too_coarse
  } else {
    expect mismatch(setup) is none
    fire_load(setup, even_model(setup.kiln)).expect_well_fired()
  }
}

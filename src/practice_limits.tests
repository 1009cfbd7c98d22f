// Model firings that show the limits which README.md gives. If a change lifts one, change its test
// and README.md together.
import ./guidance { guide }
import ./logbook { latest_reading }
import ./practice { Mishaps, ModelKiln, Stretch, even_model, fire_for, fire_load }
import ./samples { electric, minute, read_at, tile, white_tiles, with_lag }
import ./setup { Setup }
import ./units { Rate }
import ./ware { SlowZone, Ware }

// A load with one slow zone, in the big kiln with a lag of 20.
fn fast_but_for(zone: SlowZone, max_rate: Rate) -> Setup {
  with_lag(Setup { ..white_tiles, load: [Ware { ..tile, max_rate, slow_zones: [zone] }] }, 20)
}

test "a fast load with a very slow zone can stick in a sluggish kiln, with the power blamed" {
  setup = fast_but_for(SlowZone { from: 900, to: 960, max_rate: 25 }, 300)
  record = fire_for(100 * 60, setup, ModelKiln { ..even_model(setup.kiln), heat_loss: 0.96 })
  expect record.shut_off_minute is none and record.has_blamed_power()
  expect record.hottest.round() == 729.0
  expect latest_reading(record.log) is some(last) and 648 <= last.reading.top <= 661
}

fn nearest_hours(time: Duration) -> Int { (time + 30m) / 1h }

test "a firing takes longer than its first plan" {
  slow_load = fast_but_for(SlowZone { from: 540, to: 600, max_rate: 30 }, 200)
  (setup, planned, taken) = each((white_tiles, 11, 16), (slow_load, 8, 21))
  plan = guide(setup, [read_at(0, 20, 20)], minute(0)).plan else panic("the firing has a plan")
  expect nearest_hours(plan.ends_at - minute(0)) == planned

  record = fire_load(setup, even_model(setup.kiln))
  expect record.shut_off_minute is some(minutes) and nearest_hours(1m * minutes) == taken
}

test "weak power is chased with no warning, and the kiln races when that's over" {
  sag = Mishaps { outage: Stretch { from: 700, to: 940 }, power_in_outage: 2.0 / 3.0 }
  record = fire_load(white_tiles, even_model(electric), sag)
  expect record.worst_overshoot.round() == 38.0 and not record.has_blamed_power()
}

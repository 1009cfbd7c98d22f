import random
import ./history { replay }
import ./kiln { Kiln }
import ./practice { Mishaps, ModelKiln, Stretch, fire, model_of }
import ./samples { dial_at, electric, read_at }
import ./units { Level }
import ./glaze

test "one firing finds the lag to within a third, whatever the first guess was" {
  (lag, element) = each((5.0, 1.0), (20.0, 1.0), (45.0, 1.0), (10.0, 8.0))
  model = ModelKiln { lag_minutes: lag, element_minutes: element }
  record = fire(Kiln { ..electric, lag_minutes: each(3, 20) }, model)

  // Each of the model's two stages passes its heat on within the same minute.
  true_lag = lag + element - 2.0
  expect measure(replay(record.log)) is some(found)
    and (F64(found) - true_lag).abs() <= max(true_lag / 3.0, 2.0)
}

test "so does a firing in which most readings have one level" {
  lag: LagMinutes = each(4, 19, 44)
  model = model_of(Kiln { ..electric, lag_minutes: lag }, :gradual)
  record = fire(electric, model, Mishaps { unread: each(Level.all) })
  expect measure(replay(record.log)) is some(found) and (found - lag).abs() <= max(lag / 3, 2)
}

// A step of the dial takes nine minutes to add the 3 degrees that a reading may be off by, so the
// readings can't show even a short lag much more closely than that.
test "wandering readings don't make a kiln seem much quicker than it is" {
  lag: LagMinutes = each(9, 19, 44)
  exact = model_of(Kiln { ..electric, lag_minutes: lag }, :gradual)
  var found = List<Int>()
  for seed in 0..30 {
    model = ModelKiln { ..exact, spread: 30.0, wander: 3, rng: random.new(u64(seed)) }
    if measure(replay(fire(electric, model).log)) is some(minutes) { found.push(minutes) }
  }

  expect not found.is_empty()
  expect found.filter(minutes => not (lag - max(lag / 3, 9) <= minutes <= lag * 2)) == []
}

test "a sluggish kiln overfires on a poor guess, and fires well once its lag is learned" {
  model = ModelKiln { lag_minutes: 30.0 }
  first = fire(Kiln { ..electric, lag_minutes: 3 }, model)
  expect glaze.percent(first.work.top) > 150

  learned = measure(replay(first.log)) else panic("the lag wasn't measured")
  fire(Kiln { ..electric, lag_minutes: learned }, model).expect_well_fired()
}

test "nothing is learned from a firing that its dial doesn't explain" {
  outage = Mishaps { outage: Stretch { from: 700, to: 760 } }
  expect measure(replay(fire(electric, ModelKiln {}, outage).log)) is none
  expect measure(replay([])) is none

  unmoved = [0, 20, 40, 60, 80].flat_map(at => [read_at(at, 20, 20), dial_at(at, 1 + at / 20)])
  expect measure(replay(unmoved)) is none
}

test "a kiln's lag is the median of its last five" {
  var measured = Measured {}
  expect measured.typical() is none
  steps: List<(LagMinutes, Int)> = [(80, 80), (10, 80), (12, 12), (70, 70), (11, 12), (9, 11)]
  for (lag, typical) in steps {
    measured.add(lag)
    expect measured.typical() is some(found) and found == typical
  }
}

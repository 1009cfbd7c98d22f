// The heat work that a level gains after the kiln is shut off. The kiln stays hot through its lag,
// and the glaze goes on maturing as it cools. Neither is known exactly, so there are two estimates.
import ./glaze { Glaze }
import ./history { History, Sample }
import ./kiln { slowest_cooling }
import ./setup { Setup }
import ./units { Levels }
import ./dial/power
import ./dial/trends

// The rate is carried a long way ahead, so it's measured over more seconds than the dial's is.
const steady_measure = 1800

// A kiln moves at `rate` for `silent_minutes`, until the shut-off starts to show. Then its rate
// nears `at_zero`, taking `gradual_minutes` on average.
data Coast { rate: Int, at_zero: Int, silent_minutes: Int, gradual_minutes: Int }

// What each level can count on: the heat starts to go at once, and the kiln loses as much as its
// whole dial could have made up for.
pub fn least_work(setup: Setup, history: History, latest: Sample) -> Levels<Int> {
  claim result.top >= 0 and result.bottom >= 0

  kiln = setup.kiln
  coast = Coast {
    rate: min(power.expected_trend(history, kiln, latest).rate, 0),
    at_zero: -max(kiln.full_rate(), slowest_cooling),
    silent_minutes: 0,
    gradual_minutes: kiln.lag_minutes,
  }

  coast.work_from(setup.glaze, latest)
}

// What each level has to have room for, if the shut-off comes `minutes` after the reading: nothing
// shows for half of the lag, and the kiln cools at only three quarters of what the dial suggests,
// since the master is asked to guess a step high.
pub fn most_work(setup: Setup, history: History, latest: Sample, minutes: Size) -> Levels<Int> {
  claim result.top >= 0 and result.bottom >= 0

  lag = setup.kiln.lag_minutes
  trend = trends.measure(history, setup.kiln, latest, steady_measure)
    else power.expected_trend(history, setup.kiln, latest)
  coast = Coast {
    rate: min(trend.rate, setup.kiln.full_rate()),  // Any more is a mistaken reading.
    at_zero: min(trend.at_zero * 3 / 4, -slowest_cooling),
    silent_minutes: minutes + lag / 2,
    gradual_minutes: lag - lag / 2,
  }

  coast.work_from(setup.glaze, latest)
}

fn Coast.work_from(self, glaze: Glaze, latest: Sample) -> Levels<Int> {
  Levels { top: @work(glaze, latest.reading.top), bottom: @work(glaze, latest.reading.bottom) }
}

fn Coast.work(self, glaze: Glaze, start: Int) -> Int {
  require @at_zero < 0

  var degrees = F64(start), rate = F64(@rate), minute = 0, work = 0
  while rate > 0.0 or degrees >= F64(glaze.maturing[0].temperature) {
    work += glaze.speed_at(degrees.round().to_int() else panic("a temperature is a number")) * 60
    if minute >= @silent_minutes { rate += (F64(@at_zero) - rate) / F64(@gradual_minutes) }
    degrees += rate / 60.0
    minute += 1
  }

  work
}

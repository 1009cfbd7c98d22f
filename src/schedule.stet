// Plans the rest of a firing. A plan starts from where the kiln is, and knows nothing of where it
// should have been by now, so a delay can only make the firing longer.
import ./glaze { Glaze, mature }
import ./units { Celsius, Levels, Rate }
import ./ware { Load, can_take, safe_rate }

// A steady climb of the hotter level.
pub data Leg { from: Celsius, to: Celsius, rate: Rate, minutes: Int }

pub data Schedule { legs: List<Leg>, soak_minutes: Int }

pub fn Schedule.minutes(self) -> Int { @legs.sum(leg => leg.minutes) + @soak_minutes }

// Whether the leg is slow enough for the hotter level, for one that's `spread` degrees cooler and
// for everything in between, and is given the time that its rate needs.
spec fn is_gentle(leg: Leg, load: Load, spread: Int) -> Bool {
  leg.from < leg.to
    and (leg.to - leg.from) * 60 <= leg.rate * leg.minutes
    and every temperature in (leg.from - spread)..leg.to { can_take(load, leg.rate, temperature) }
}

// The legs go from the start to the peak, and skip no degree.
spec fn is_unbroken(legs: [Leg], start: Int, peak: Int) -> Bool {
  if start >= peak { return legs.is_empty() }
  not legs.is_empty()
    and legs[0].from == start
    and legs[legs.size - 1].to == peak
    and every i in 1..legs.size { legs[i].from == legs[i - 1].to }
}

pub spec fn is_safe_climb(legs: [Leg], load: Load, top: Int, bottom: Int, peak: Int) -> Bool {
  is_unbroken(legs, max(top, bottom), peak)
    and every leg in legs { is_gentle(leg, load, (top - bottom).abs()) }
}

// No piece could go from the start to the peak in fewer minutes, even without its slow zones.
pub spec fn is_time_enough(minutes: Int, load: Load, start: Int, peak: Int) -> Bool {
  minutes >= 0 and every ware in load { (peak - start) * 60 <= ware.max_rate * minutes }
}

// `work` is the heat work so far at each level.
pub fn plan(load: Load, glaze: Glaze, now: Levels<Celsius>, work: Levels<Int>) -> Schedule {
  claim is_safe_climb(result.legs, load, now.top, now.bottom, glaze.peak)
  claim result.soak_minutes >= 0
  claim is_time_enough(result.legs.sum(leg => leg.minutes), load, now.high(), glaze.peak)

  spread = now.high() - now.low()
  legs = climb(load, now.high(), glaze.peak, spread)
  Schedule { soak_minutes: soak_minutes(glaze, legs, spread, work), legs }
}

fn climb(load: Load, start: Celsius, peak: Celsius, spread: Int) -> List<Leg> {
  require spread >= 0
  claim every leg in result { is_gentle(leg, load, spread) }
  claim is_unbroken(result, start, peak)
  claim is_time_enough(result.sum(leg => leg.minutes), load, start, peak)

  var legs = List<Leg>(), from = start
  while from < peak {
    invariant is_time_enough(legs.sum(leg => leg.minutes), load, start, from)

    to = end_of_leg(load, from, peak, spread)
    rate = safe_rate(load, from - spread, to)
    legs.push(Leg { from, to, rate, minutes: ((to - from) * 60).ceil_div(rate) })
    from = to
  }

  legs
}

// The next temperature at which the safe rate changes.
fn end_of_leg(load: Load, from: Celsius, peak: Celsius, spread: Int) -> Celsius {
  require from < peak
  claim from < result <= peak

  first_rate = safe_rate(load, from - spread, from + 1)
  var end = Int(from) + 1
  while end < peak and safe_rate(load, end - spread, end + 1) == first_rate { end += 1 }
  end
}

// The soak ends when the cooler level is mature, or sooner if the hotter would be overfired.
fn soak_minutes(glaze: Glaze, legs: [Leg], spread: Int, work: Levels<Int>) -> Int {
  var cooler = work.low(), hotter = work.high()
  for leg in legs {
    cooler += glaze.work(leg.from - spread, leg.to - spread, leg.minutes * 60)
    hotter += glaze.work(leg.from, leg.to, leg.minutes * 60)
  }

  until_overfired = glaze.minutes_for(glaze.overfired() - hotter, glaze.peak)
    else panic("a glaze's peak is within its table")
  until_mature = glaze.minutes_for(mature - cooler, glaze.peak - spread) else return until_overfired
  min(until_mature, until_overfired)
}

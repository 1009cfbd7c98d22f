// How fast the load, the peak and a hold let the kiln climb, and the loads that a dial can't fire.
import ../holds { Progress }
import ../kiln { Kiln }
import ../logbook { Reading }
import ../setup { Setup }
import ../units { Rate }
import ../ware { can_take, max_temperature, safe_rate }
import ./feedback { minutes_unchecked, one_more_step, reaction_minutes }
import ./trends { Trend }
import ./soak

// The temperature that the dial never aims to reach. It moves in steps, so the soak may settle half
// of a step above the peak, or higher if that's too near the first row of the glaze's table.
fn ceiling(setup: Setup) -> Int {
  half_step = setup.kiln.rate_per_step * reaction_minutes(setup.kiln) / 120
  max(setup.glaze.peak + half_step + 1, soak.ceiling(setup))
}

// Why a load can't be fired with this glaze in this kiln.
pub type Mismatch = peak_too_hot | no_room_to_soak | dial_too_coarse

pub fn mismatch(setup: Setup) -> Mismatch? {
  Setup { load, glaze, kiln } = setup
  if glaze.peak >= max_temperature(load) { return :peak_too_hot }
  if soak.has_no_room(setup) { return :no_room_to_soak }
  if kiln.rate_per_step > safe_rate(load, 0, max(ceiling(setup), 1)) { return :dial_too_coarse }

  none
}

// The highest setting that's safe with no reading. The kiln could be anywhere on its way to the
// peak, however cold, and may be losing no heat.
pub fn highest_unread(setup: Setup) -> Int {
  safe_rate(setup.load, Int.min_value(), ceiling(setup)) / setup.kiln.rate_per_step
}

// The safe rate for both levels, and for any slow zone that they could reach within these minutes.
pub fn planned_rate(setup: Setup, now: Reading, minutes: Size) -> Rate {
  // A reading is rounded, so the level may still be in the degree below it.
  claim every temperature in (now.low() - 1)..=now.high() {
    can_take(setup.load, result, temperature)
  }

  ahead = safe_rate(setup.load, now.low(), now.high() + 1) * minutes / 60
  furthest = min(now.high() + 1 + ahead, ceiling(setup))
  safe_rate(setup.load, now.low() - 1, max(furthest, now.high() + 1))
}

// The most that the kiln should climb now, and what keeps that below the planned rate.
pub data Pace { rate: Int, is_eased_for_peak: Bool, is_eased_for_hold: Bool }

pub fn pace(setup: Setup, now: Reading, trend: Trend, planned: Rate, hold: Progress?) -> Pace {
  for_peak = rate_for_peak(setup, now, trend, planned)
  rate = min(for_peak, hold.map(held => rate_for_hold(setup.kiln, held, now)) else for_peak)
  Pace { rate, is_eased_for_peak: for_peak < planned, is_eased_for_hold: rate < for_peak }
}

// The planned rate, easing off so as to level out at the peak.
fn rate_for_peak(setup: Setup, now: Reading, trend: Trend, planned: Rate) -> Int {
  claim result <= planned

  Setup { load, glaze, kiln } = setup
  minutes = reaction_minutes(kiln)

  // The dial moves in steps, so the soak takes the one that's nearest to the peak. If the glaze
  // wouldn't mature there, it takes the one above.
  slack = if glaze.speed_at(now.high()) > 0 { kiln.rate_per_step / 2 } else { kiln.rate_per_step }
  to_peak = (glaze.peak - now.high()) * 60 / minutes + slack
  to_spoiling = (max_temperature(load) - 1 - now.high()) * 60 / minutes
  leveling = min(max(to_peak, soak.rate_to_aim(setup, now, minutes)), to_spoiling)
  min(planned, max(leveling, soak.rate_to_lift(setup, now, trend.rate) else leveling))
}

// The most that the kiln should climb so as to level out with both levels in this hold.
pub fn rate_for_hold(kiln: Kiln, hold: Progress, now: Reading) -> Int {
  minutes = reaction_minutes(kiln)
  (below, above) = (now.low() - hold.from, hold.to - 1 - now.high())

  // This leaves as much room below the levels as above. The dial moves in steps, so it's given some
  // slack, but less than for the soak, since a cool kiln loses too little heat to stop quickly.
  to_middle = (above - below) * 30 / minutes + kiln.rate_per_step / 4
  if below >= 0 { return min(to_middle, above * 60 / minutes) }

  // No time counts yet, so a kiln that has leveled out has to be allowed one more step, if there's
  // room for that to go on until the next reading and through the lag.
  min(max(to_middle, one_more_step(kiln)), above * 60 / minutes_unchecked(kiln))
}

// Keeps the soak clear of the first row of the glaze's table. The glaze matures at that row and not
// at all just below it, so whole degrees can't show how much it gains in a kiln that hovers there.
import ../logbook { Reading }
import ../setup { Setup }
import ../ware { max_temperature }
import ./feedback { minutes_unchecked, one_more_step }

// In degrees above the first row: the soak is kept from sinking below `floor`, levels out at `aim`
// or higher, and may use all of `headroom`.
const floor = 3
const aim = 7
const headroom = 10

fn first_row(setup: Setup) -> Int { setup.glaze.maturing[0].temperature }

// The temperature that keeping clear of the first row never aims to reach. A coarse or sluggish
// kiln needs more than `headroom` for its step.
pub fn ceiling(setup: Setup) -> Int {
  one_step_gains = (one_more_step(setup.kiln) * minutes_unchecked(setup.kiln)).ceil_div(60)
  first_row(setup) + max(headroom + 1, floor + one_step_gains)
}

// Whether the soak has to be hotter than the glaze's peak, and a piece can't take that.
pub fn has_no_room(setup: Setup) -> Bool {
  setup.glaze.peak < first_row(setup) + aim and max_temperature(setup.load) < ceiling(setup)
}

// The rate at which a kiln levels out clear of the first row, if it reacts in these minutes.
pub fn rate_to_aim(setup: Setup, now: Reading, minutes: Int) -> Int {
  (first_row(setup) + aim - now.high()) * 60 / minutes
}

// The rate that's allowed so as to lift a kiln that's too near the first row, or is sinking to it.
pub fn rate_to_lift(setup: Setup, now: Reading, rate: Int) -> Int? {
  minutes = minutes_unchecked(setup.kiln)
  if now.high() + min(rate, 0) * minutes / 60 >= first_row(setup) + floor { return none }
  limit = min(ceiling(setup), max_temperature(setup.load))
  min(one_more_step(setup.kiln), (limit - 1 - now.high()) * 60 / minutes)
}

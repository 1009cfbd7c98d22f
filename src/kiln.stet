// How a kiln answers its dial.
import json { Json }
import ./units { Rate }

pub const max_dial_steps = 100
pub const max_lag_minutes = 90

// The degrees an hour that even a well-insulated kiln is taken to lose.
pub const slowest_cooling = 50

pub type DialSteps = Int where 1 <= it <= max_dial_steps
pub type LagMinutes = Int where 1 <= it <= max_lag_minutes

// The dial goes from 0 to `dial_steps`. Each step adds about `rate_per_step` to the climb, which
// shows in the readings `lag_minutes` after the turn.
pub data Kiln { dial_steps: DialSteps, rate_per_step: Rate, lag_minutes: LagMinutes }
pub Kiln is Json

// How fast the whole dial would heat a kiln that lost nothing.
pub fn Kiln.full_rate(self) -> Int { @dial_steps * @rate_per_step }

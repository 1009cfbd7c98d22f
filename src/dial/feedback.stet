// How soon the readings show what the dial did, and how closely.
import ../kiln { Kiln }

// The minutes between readings while the kiln heats.
pub const shortest_wait = 10
pub const longest_wait = 30

// Whole degrees over a shorter time say too little about the rate.
pub const shortest_measure = 600

// The most degrees an hour that rounding can add to a measured rate.
pub const most_rounding = 3600 / shortest_measure

// The minutes that it takes to see a need for a turn, and for the turn to have its full effect.
pub fn reaction_minutes(kiln: Kiln) -> Int { 2 * kiln.lag_minutes + 10 }

// How long a setting goes on for, until the next reading and then through the lag.
pub fn minutes_unchecked(kiln: Kiln) -> Int { kiln.lag_minutes + shortest_wait }

// The rate that the dial has to be allowed if a kiln that has leveled out is to get one more step.
pub fn one_more_step(kiln: Kiln) -> Int { kiln.rate_per_step + most_rounding }

// What was reported during a firing. Entries are in the order that they arrived, which is what
// "earlier" and "later" mean, since the clock can be set back.
import json { Json }
import ./kiln { max_dial_steps }
import ./units { Celsius, Levels }

pub type Reading = Levels<Celsius>
pub type Setting = Int where 0 <= it <= max_dial_steps

pub data Turn { setting: Setting }

// A reading that was reported by mistake. It stays in the log, and counts for nothing.
pub data Struck { reading: Reading, struck_by: Text }

pub type Event = reading(Reading) | struck(Struck) | dial(Turn) | shut_off
pub Event is Json { tag = :member("type") }

pub data Entry { at: Moment, by: Text, event: Event }

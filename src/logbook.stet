// What was reported during a firing. Entries are in the order that they arrived, which is what
// "earlier" and "later" mean, since the clock can be set back.
import json { Json }
import ./kiln { max_dial_steps }
import ./units { Celsius, Level, Levels }

// The levels that someone read, which may be just one.
pub data Report { top: Celsius?, bottom: Celsius? } where top is not none or bottom is not none

pub fn Report.has_both(self) -> Bool { @top is not none and @bottom is not none }

// Whether a level that was read is this hot.
pub fn Report.reaches(self, degrees: Int) -> Bool {
  (@top is some(top) and top >= degrees) or (@bottom is some(bottom) and bottom >= degrees)
}

// Both levels, of which one may be an estimate.
pub type Reading = Levels<Celsius>

pub type Setting = Int where 0 <= it <= max_dial_steps

pub data Turn { setting: Setting }

// A reading that was reported by mistake. It stays in the log, and counts for nothing.
pub data Struck { reading: Report, struck_by: Text }

pub type Note = Text where it.size <= 4_000

// An offer of the firing to its next keeper.
pub data Offer { to: Text, note: Note }

// A master's word that the firing's hold with this range is finished.
pub data Waiver { from: Celsius, to: Celsius }

pub type Event<R> =
  | reading(R)
  | struck(Struck)
  | dial(Turn)
  | shut_off
  | offered(Offer)
  | withdrawn
  | accepted
  | waived(Waiver)

pub Event<R: Json> is Json { tag = :member("type") }

// An entry as it was reported, which is all that's stored or shown as the log.
pub data Logged { at: Moment, by: Text, event: Event<Report> }

// An entry as the advice sees it. If it's a reading of one level, `estimated` is the other.
pub data Entry { at: Moment, by: Text, event: Event<Reading>, estimated: Level? = none }

// That's a reading every minute for over three days.
pub const max_log_size = 5_000

// The last place is kept for shutting off.
pub fn has_room_to_report(log_size: Int) -> Bool { log_size < max_log_size - 1 }

pub const fresh_for = 10m

// A reading from the future isn't fresh, since the clock has been set back and its age is unknown.
pub fn is_fresh(taken_at: Moment, now: Moment) -> Bool { 0s <= now - taken_at <= fresh_for }

pub data Observation { position: Size, at: Moment, reading: Reading, estimated: Level? }

pub spec fn is_last_reading(log: [Entry], position: Int) -> Bool {
  0 <= position < log.size
    and log[position].event is :reading(_)
    and every later in (position + 1)..log.size { log[later].event is not :reading(_) }
}

pub fn latest_reading(log: [Entry]) -> Observation? {
  position = try log.find_last_where(entry => entry.event is :reading(_))
  :reading(reading) = log[position].event else panic("that entry is a reading")
  Observation { position, at: log[position].at, reading, estimated: log[position].estimated }
}

// Where the last turn or shut-off left the dial. It starts at 0.
pub spec fn reported_setting(log: [Entry]) -> Int {
  last = log.last() else return 0
  match last.event {
    :dial(turn) => turn.setting
    :shut_off => 0
    else => reported_setting(log[..log.size - 1])
  }
}

// The position of the entry that shut the kiln off, unless it has been lit again. A dial at 0 is
// only a pause in the heating, and doesn't count as shutting off.
pub fn find_shut_off(log: [Entry]) -> Size? {
  position = try log.find_last_where(entry => entry.event is :shut_off or entry.event.is_heat())
  if log[position].event is :shut_off { position } else { none }
}

fn Event.is_heat(self) -> Bool { self is :dial(turn) and turn.setting > 0 }

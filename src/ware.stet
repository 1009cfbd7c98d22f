// What each kind of ware can take.
import json { Json }
import ./units { Celsius, Levels, Rate }

// A stretch where the ware has to be heated more gently, as when it's drying or its quartz inverts.
pub data SlowZone { from: Celsius, to: Celsius, max_rate: Rate }
  where from < to, "must start below where it ends"

// Zones may overlap and come in any order, since the lowest limit always wins.
pub type SlowZones = List<SlowZone> where it.size <= 20

// From a minute to a day.
pub type HoldMinutes = Int where 1 <= it <= 1_440

// The ware needs these minutes at or above `from`, before it's heated to `to`.
pub data Hold { from: Celsius, to: Celsius, minutes: HoldMinutes }
  where from + 10 <= to, "must end at least 10 degrees above where it starts"

pub type Holds = List<Hold> where it.size <= 5

pub data Ware {
  max_rate: Rate,
  slow_zones: SlowZones = [],
  max_temperature: Celsius,
  open_below: Celsius,
  holds: Holds = [],
} where open_below < max_temperature, "open_below must be less than max_temperature"

pub Ware is Json

// One entry for each kind of ware that's in the kiln.
pub type Load = List<Ware> where 1 <= it.size <= 20

// Whether every piece may climb at this rate through the degree that starts at `temperature`.
pub spec fn can_take(load: [Ware], rate: Int, temperature: Int) -> Bool {
  every ware in load {
    rate <= ware.max_rate and every zone in ware.slow_zones {
      if zone.from <= temperature < zone.to { rate <= zone.max_rate }
    }
  }
}

// The fastest that the whole load may climb, if its pieces may be anywhere from `low` up to `high`.
pub fn safe_rate(load: Load, low: Int, high: Int) -> Rate {
  claim every temperature in low..high { can_take(load, result, temperature) }

  var rate = load[0].max_rate
  for ware in load { rate = min(rate, ware.rate_limit(low, high)) }
  rate
}

fn Ware.rate_limit(self, low: Int, high: Int) -> Rate {
  claim result <= @max_rate
  claim every zone in @slow_zones {
    if zone.from < high and low < zone.to { result <= zone.max_rate }
  }

  var rate = @max_rate
  for zone in @slow_zones {
    if zone.from < high and low < zone.to { rate = min(rate, zone.max_rate) }
  }

  rate
}

// A level is at or above what some piece can take.
pub spec fn is_too_hot(reading: Levels<Celsius>, load: [Ware]) -> Bool {
  any piece in load {
    reading.top >= piece.max_temperature or reading.bottom >= piece.max_temperature
  }
}

// The temperature at which the first piece is spoiled.
pub fn max_temperature(load: Load) -> Celsius {
  claim every ware in load { result <= ware.max_temperature }
  claim any ware in load { result == ware.max_temperature }

  load.map(ware => ware.max_temperature).min() else panic("a load isn't empty")
}

pub fn opening_limit(load: Load) -> Celsius {
  claim every ware in load { result <= ware.open_below }
  claim any ware in load { result == ware.open_below }

  load.map(ware => ware.open_below).min() else panic("a load isn't empty")
}

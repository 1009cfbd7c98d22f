// What each kind of ware can take.
import json { Json }
import ./units { Celsius, Rate }

// A stretch where the ware has to be heated more gently, as when it's drying or its quartz inverts.
pub data SlowZone { from: Celsius, to: Celsius, max_rate: Rate }
  where from < to, "must start below where it ends"

// Zones may overlap and come in any order, since the lowest limit always wins.
pub type SlowZones = List<SlowZone> where it.size <= 20

pub data Ware {
  max_rate: Rate,
  slow_zones: SlowZones = [],
  max_temperature: Celsius,
  open_below: Celsius,
} where open_below < max_temperature, "open_below must be less than max_temperature"

pub Ware is Json

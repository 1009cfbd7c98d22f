// What several modules' tests share.
import ./glaze { Glaze, Hold }
import ./kiln { Kiln }
import ./logbook { Entry, Reading, Turn }
import ./setup { Setup }
import ./units { Celsius }
import ./ware { SlowZone, Ware }

pub const tile = Ware {
  max_rate: 120,
  slow_zones: [
    SlowZone { from: 0, to: 200, max_rate: 60 },
    SlowZone { from: 540, to: 600, max_rate: 70 },
  ],
  max_temperature: 1070,
  open_below: 100,
}

pub const bowl = Ware { max_rate: 100, max_temperature: 1100, open_below: 150 }

pub const majolica = Glaze {
  maturing: [
    Hold { temperature: 960, minutes: 600 },
    Hold { temperature: 1000, minutes: 180 },
    Hold { temperature: 1040, minutes: 60 },
    Hold { temperature: 1080, minutes: 20 },
  ],
  peak: 1040,
}

pub const electric = Kiln { dial_steps: 20, rate_per_step: 20, lag_minutes: 10 }

pub const tiles_and_bowls = Setup { load: [bowl, tile], glaze: majolica, kiln: electric }

pub fn minute(count: Int) -> Moment { Moment.epoch() + 1m * count }

pub fn read_at(at: Int, top: Celsius, bottom: Celsius) -> Entry {
  Entry { at: minute(at), by: "ann", event: :reading(Reading { top, bottom }) }
}

pub fn dial_at(at: Int, setting: logbook.Setting) -> Entry {
  Entry { at: minute(at), by: "ann", event: :dial(Turn { setting }) }
}

pub fn off_at(at: Int) -> Entry { Entry { at: minute(at), by: "ann", event: :shut_off } }

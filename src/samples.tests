// What several modules' tests share.
import ./glaze { Glaze, MaturingRow }
import ./kiln { Kiln, LagMinutes }
import ./logbook { Entry, Logged, Reading, Report, Turn, Waiver }
import ./setup { Setup }
import ./units { Celsius, Level }
import ./ware { Hold, Holds, SlowZone, Ware }

pub const tile = Ware {
  max_rate: 120,
  slow_zones: [
    SlowZone { from: 0, to: 200, max_rate: 60 },
    SlowZone { from: 540, to: 600, max_rate: 70 },
  ],
  max_temperature: 1070,
  open_below: 100,
}

pub const drying = Hold { from: 80, to: 100, minutes: 120 }

pub const burning_out = Hold { from: 780, to: 820, minutes: 30 }

// A tile that's still raw.
pub const green = Ware { ..tile, holds: [drying] }

pub const bowl = Ware { max_rate: 100, max_temperature: 1100, open_below: 150 }

pub const majolica = Glaze {
  maturing: [
    MaturingRow { temperature: 960, minutes: 600 },
    MaturingRow { temperature: 1000, minutes: 180 },
    MaturingRow { temperature: 1040, minutes: 60 },
    MaturingRow { temperature: 1080, minutes: 20 },
  ],
  peak: 1040,
}

pub const electric = Kiln { dial_steps: 20, rate_per_step: 20, lag_minutes: 10 }

pub const fine = Kiln { dial_steps: 40, rate_per_step: 10, lag_minutes: 10 }

pub type LagUpTo20 = Int where 1 <= it <= 20
pub type LagUpTo30 = Int where 1 <= it <= 30
pub type SmallStep = Int where 4 <= it <= 20

// A kiln that has about the power of `electric`.
pub fn kiln_with(rate_per_step: SmallStep, lag_minutes: LagMinutes) -> Kiln {
  Kiln { dial_steps: 400 / rate_per_step, rate_per_step, lag_minutes }
}

pub const tiles_and_bowls = Setup { load: [bowl, tile], glaze: majolica, kiln: electric }

// The tiles and the glaze of README.md.
pub const white_tiles = Setup {
  load: [tile],
  glaze: Glaze { ..majolica, maturing: copy majolica.maturing[1..] },
  kiln: electric,
}

// Thick pieces that are slow throughout, under a glaze that takes hours.
pub const sculpture = Setup {
  load: [
    Ware {
      max_rate: 80,
      slow_zones: [
        SlowZone { from: 500, to: 650, max_rate: 50 },
        SlowZone { from: 0, to: 250, max_rate: 40 },
      ],
      max_temperature: 1260,
      open_below: 60,
    },
  ],
  glaze: Glaze {
    maturing: [
      MaturingRow { temperature: 1080, minutes: 900 },
      MaturingRow { temperature: 1200, minutes: 150 },
      MaturingRow { temperature: 1260, minutes: 90 },
    ],
    peak: 1200,
    overfired_percent: 300,
  },
  kiln: electric,
}

// Thin pieces that climb quickly, under a glaze that's done in minutes.
pub const enamels = Setup {
  load: [Ware { max_rate: 200, max_temperature: 860, open_below: 150 }],
  glaze: Glaze {
    maturing: [
      MaturingRow { temperature: 680, minutes: 300 },
      MaturingRow { temperature: 740, minutes: 60 },
      MaturingRow { temperature: 800, minutes: 20 },
    ],
    peak: 800,
    overfired_percent: 200,
  },
  kiln: electric,
}

pub const setups = [tiles_and_bowls, white_tiles, sculpture, enamels]

pub fn with_lag(setup: Setup, lag_minutes: LagMinutes) -> Setup {
  Setup { ..setup, kiln: Kiln { ..setup.kiln, lag_minutes } }
}

// The tiles and the glaze of README.md, with these holds.
pub fn with_holds(holds: Holds) -> Setup { Setup { ..white_tiles, load: [Ware { ..tile, holds }] } }

// The white tiles, and a piece that could go much hotter and has this slow zone.
pub fn with_stoneware(zone: SlowZone, lag: LagMinutes) -> Setup {
  stoneware = Ware { max_rate: 150, slow_zones: [zone], max_temperature: 1300, open_below: 150 }
  with_lag(Setup { ..white_tiles, load: [tile, stoneware] }, lag)
}

pub fn minute(count: Int) -> Moment { Moment.epoch() + 1m * count }

pub fn read_at(at: Int, top: Celsius, bottom: Celsius) -> Entry {
  Entry { at: minute(at), by: "ann", event: :reading(Reading { top, bottom }) }
}

pub fn estimated_at(at: Int, top: Celsius, bottom: Celsius, estimated: Level) -> Entry {
  Entry { ..read_at(at, top, bottom), estimated }
}

pub fn report_at(at: Int, top: Celsius?, bottom: Celsius?) -> Logged {
  Logged { at: minute(at), by: "ann", event: :reading(Report { top, bottom }) }
}

// What was reported for this entry.
pub fn as_logged(entry: Entry) -> Logged {
  event: logbook.Event<Report> = match entry.event {
    :reading(reading) => :reading(Report {
      top: if entry.estimated == :top { none } else { reading.top },
      bottom: if entry.estimated == :bottom { none } else { reading.bottom },
    })
    :struck(struck) => :struck(struck)
    :dial(turn) => :dial(turn)
    :shut_off => :shut_off
    :offered(offer) => :offered(offer)
    :withdrawn => :withdrawn
    :accepted => :accepted
    :waived(waiver) => :waived(waiver)
  }

  Logged { at: entry.at, by: entry.by, event }
}

pub fn dial_at(at: Int, setting: logbook.Setting) -> Entry {
  Entry { at: minute(at), by: "ann", event: :dial(Turn { setting }) }
}

pub fn off_at(at: Int) -> Entry { Entry { at: minute(at), by: "ann", event: :shut_off } }

pub fn waive_at(at: Int, from: Celsius, to: Celsius) -> Entry {
  Entry { at: minute(at), by: "mara", event: :waived(Waiver { from, to }) }
}

// Whole firings in a model kiln. It's unlike the program's own idea of one: its heat arrives
// gradually instead of after a fixed lag, it loses heat faster and faster, and its bottom trails
// its top.
import ./glaze { percent }
import ./guidance { guide }
import ./kiln { Kiln }
import ./logbook { Entry, Reading }
import ./samples { dial_at, majolica, minute, off_at, read_at, tiles_and_bowls }
import ./setup { Setup }
import ./units { Celsius, Levels }

const room = 20.0

pub data ModelKiln {
  rate_per_step: F64 = 20.0,
  lag_minutes: F64 = 10.0,
  element_minutes: F64 = 1.0,  // a second lag, before the first
  setting: Int = 0,
  has_power: Bool = true,
  element: F64 = 0.0,
  heat: F64 = 0.0,  // the degrees an hour that are reaching the ware
  top: F64 = room,
}

fn ModelKiln.bottom(self) -> F64 { room + (@top - room) * 0.99 }

pub fn ModelKiln.pass_minute(edit self) {
  supply = if @has_power { F64(@setting) * @rate_per_step } else { 0.0 }
  @element += (supply - @element) / @element_minutes
  @heat += (@element - @heat) / @lag_minutes
  rise = (@top - room) / 1000.0
  @top += (@heat - 150.0 * rise - 70.0 * rise.powi(3)) / 60.0
}

pub fn ModelKiln.read(self) -> Reading { Reading { top: whole(@top), bottom: whole(@bottom()) } }

fn whole(degrees: F64) -> Celsius {
  Celsius(degrees.round().to_int() else panic("the model's temperature is a number"))
}

// The minutes from..to of a firing.
pub data Stretch { from: Int = 0, to: Int = 0 }

pub data Mishaps { absence: Stretch = Stretch {}, outage: Stretch = Stretch {} }

// What happened to the ware, by the model's own temperatures.
pub data Record {
  log: List<Entry> = [],
  hottest: F64 = 0.0,
  worst_share_of_limit: F64 = 0.0,
  work: Levels<Int> = Levels { top: 0, bottom: 0 },
  shut_off_minute: Int? = none,
  opened_at_degrees: F64 = 0.0,
}

// The limits of the tiles and the bowls, written out again.
fn limit_at(temperature: F64) -> F64 {
  if temperature < 200.0 { 60.0 } else if 540.0 <= temperature < 600.0 { 70.0 } else { 100.0 }
}

// An apprentice fires the tiles and the bowls just as they're told, from a cold kiln to opening it.
// `figures` is what the service believes of the model.
pub fn fire(figures: Kiln, model: ModelKiln, mishaps: Mishaps = Mishaps {}) -> Record {
  setup = Setup { ..tiles_and_bowls, kiln: figures }
  var oven = copy model, record = Record {}, due = minute(0)
  for now in 0..5_000 {
    if minute(now) >= due and not (mishaps.absence.from <= now < mishaps.absence.to) {
      Reading { top, bottom } = oven.read()
      record.log.push(read_at(now, top, bottom))
      told = guide(setup, record.log, minute(now))
      match told.action {
        :open => return Record { ..record, opened_at_degrees: oven.top }
        :turn_up | :turn_down => record.log.push(dial_at(now, told.setting))
        :shut_off => {
          record.log.push(off_at(now))
          record.shut_off_minute = now
        }
        :hold | :look_again | :keep_shut => {}
      }

      (oven.setting, due) = (told.setting, told.next_reading_at)
    }

    oven.has_power = not (mishaps.outage.from <= now < mishaps.outage.to)
    record.pass_minute(edit oven)
  }

  panic("the firing never ended")
}

fn Record.pass_minute(edit self, edit oven: ModelKiln) {
  before = oven.top
  oven.pass_minute()
  share = (oven.top - before) * 60.0 / min(limit_at(oven.top), limit_at(oven.bottom()))
  @worst_share_of_limit = max(@worst_share_of_limit, share)
  @hottest = max(@hottest, oven.top)
  @work.top += majolica.speed_at(oven.read().top) * 60
  @work.bottom += majolica.speed_at(oven.read().bottom) * 60
}

pub fn Record.expect_unharmed(self) {
  expect @worst_share_of_limit <= 1.0
  expect @hottest < 1070.0
  expect @opened_at_degrees < 100.0
}

pub fn Record.expect_well_fired(self) {
  @expect_unharmed()
  expect percent(@work.bottom) >= 95 and percent(@work.top) < 150
}

// Whole firings in a model kiln. It's unlike the program's own idea of one: its heat arrives
// gradually instead of after a fixed lag, it loses heat faster and faster, its levels drift apart,
// and its readings may wander. The files named practice_… have the firings, by subject.
import random
import ./advice { Reason }
import ./estimates { fill_in, has_recent_base }
import ./glaze { Glaze, percent }
import ./guidance { guide }
import ./holds { Progress }
import ./kiln { Kiln }
import ./logbook { Entry, Reading }
import ./samples {
  as_logged, dial_at, majolica, minute, off_at, read_at, report_at, tiles_and_bowls,
}
import ./setup { Setup }
import ./units { Celsius, Level, Levels }
import ./ware { Ware }

const room_temperature = 20.0

pub data ModelKiln {
  rate_per_step: F64 = 20.0,
  lag_minutes: F64 = 10.0,
  element_minutes: F64 = 1.0,  // a second lag, before the first
  silent_minutes: Size = 0,    // a third, in which nothing shows at all
  spread: F64 = 10.0,          // how much cooler the bottom is, 1,000 degrees above the room
  heat_loss: F64 = 1.0,        // as a share of 220 degrees an hour, 1,000 degrees above the room
  wander: Size = 0,            // the most that a reading is off by
  rng: random.Rng = random.new(1),
  setting: Int = 0,
  power: F64 = 1.0,  // as a share of what the dial should give
  supplied: Deque<F64> = Deque(),
  element: F64 = 0.0,
  heat: F64 = 0.0,  // the degrees an hour that are reaching the ware
  top: F64 = room_temperature,
}

// How a turn of the dial gets through the lag.
pub type Response = gradual | two_stage | half_silent

// A model that the master's figures are right about. Each of its two gradual stages passes its heat
// on within the same minute, and so needs a minute more.
pub fn model_of(figures: Kiln, response: Response) -> ModelKiln {
  (lag, model) = (figures.lag_minutes, ModelKiln { rate_per_step: F64(figures.rate_per_step) })
  (half, rest) = (lag / 2, F64(lag - lag / 2 + 1))
  match response {
    :gradual => ModelKiln { ..model, lag_minutes: F64(lag + 1) }
    :two_stage => ModelKiln { ..model, element_minutes: F64(half + 1), lag_minutes: rest }
    :half_silent => ModelKiln { ..model, silent_minutes: half, lag_minutes: rest }
  }
}

// The same with a gradual response, and with both levels at one temperature.
pub fn even_model(figures: Kiln) -> ModelKiln {
  ModelKiln { ..model_of(figures, :gradual), spread: 0.0 }
}

// From half of the usual model's loss, to about the most that the dial can make up for.
pub type LossTenths = Int where 5 <= it <= 11

fn ModelKiln.bottom(self) -> F64 { @top - @spread * (@top - room_temperature) / 1000.0 }

pub fn ModelKiln.pass_minute(edit self) {
  @supplied.push_back(F64(@setting) * @rate_per_step * @power)
  var supply = 0.0
  if @supplied.size > @silent_minutes {
    supply = @supplied.pop_front() else panic("it isn't empty")
  }

  @element += (supply - @element) / @element_minutes
  @heat += (@element - @heat) / @lag_minutes
  rise = (@top - room_temperature) / 1000.0
  @top += (@heat - @heat_loss * (150.0 * rise + 70.0 * rise.powi(3))) / 60.0
}

pub fn ModelKiln.read(edit self) -> Reading {
  Reading { top: whole(@top + @error()), bottom: whole(@bottom() + @error()) }
}

fn ModelKiln.error(edit self) -> F64 { (2.0 * @rng.float() - 1.0) * F64(@wander) }

fn whole(degrees: F64) -> Celsius {
  Celsius(degrees.round().to_int() else panic("the model's temperature is a number"))
}

// The minutes from..to of a firing.
pub data Stretch { from: Int = 0, to: Int = 0 }

// In an outage, the kiln has the share `power_in_outage` of its power. After the shut-off, it stays
// at its last setting for `stuck_minutes`, or until it's checked. The level that's `unread` is
// reported only when the service insists on both.
pub data Mishaps {
  absence: Stretch = Stretch {},
  outage: Stretch = Stretch {},
  power_in_outage: F64 = 0.0,
  stuck_minutes: Int = 0,
  unread: Level? = none,
}

// What happened to the ware, by the model's own temperatures.
pub data Record {
  setup: Setup,
  log: List<Entry> = [],
  hottest: F64 = 0.0,
  worst_share_of_limit: F64 = 0.0,
  worst_overshoot: F64 = 0.0,  // in degrees an hour
  work: Levels<Int> = Levels { top: 0, bottom: 0 },
  climbing_minute: Int? = none,  // when the kiln first climbed
  blamed_minute: Int? = none,    // when the power was first blamed
  shut_off_minute: Int? = none,
  shut_off_reason: Reason? = none,
  check_off_minute: Int? = none,
  opened_at_degrees: F64 = 0.0,
  reasons: Set<Reason> = Set(),
  unfinished: List<Progress> = [],      // the holds, as last told
  room_in_holds: F64 = F64.infinity(),  // how near a level came to the top of one of those
}

// The load's lowest limit at this temperature, found without the program's help.
fn limit_at(load: [Ware], temperature: F64) -> F64 {
  var limit = F64.infinity()
  for piece in load {
    limit = min(limit, F64(piece.max_rate))
    for zone in piece.slow_zones {
      if F64(zone.from) <= temperature < F64(zone.to) { limit = min(limit, F64(zone.max_rate)) }
    }
  }

  limit
}

// Fires the tiles and the bowls. `figures` is what the service believes of the model.
pub fn fire(figures: Kiln, model: ModelKiln, mishaps: Mishaps = Mishaps {}) -> Record {
  fire_load(Setup { ..tiles_and_bowls, kiln: figures }, model, mishaps)
}

// An apprentice does just as they're told, from lighting the kiln to opening it.
pub fn fire_load(setup: Setup, model: ModelKiln, mishaps: Mishaps = Mishaps {}) -> Record {
  record = fire_for(10_000, setup, model, mishaps)
  if not record.reasons.has(:cool) { panic("the firing never ended") }
  record
}

// The same, but the apprentice gives up after these minutes.
pub fn fire_for(
  minutes: Int,
  setup: Setup,
  model: ModelKiln,
  mishaps: Mishaps = Mishaps {},
) -> Record {
  var oven = copy model, record = Record { setup }, due = minute(0), dial = model.setting
  for now in 0..minutes {
    if minute(now) >= due and not (mishaps.absence.from <= now < mishaps.absence.to) {
      record.add_reading(now, oven.read(), mishaps.unread)
      told = guide(setup, record.log, minute(now))
      record.reasons.add(told.reason)
      record.unfinished = told.holds.filter(hold => hold.minutes_left > 0)
      match told.action {
        :open => return Record { ..record, opened_at_degrees: max(oven.top, oven.bottom()) }
        :turn_up | :turn_down => {
          record.log.push(dial_at(now, told.setting))
          reply = guide(setup, record.log, minute(now))
          expect reply.action == :hold
          record.reasons.add(reply.reason)
        }
        :shut_off => {
          record.log.push(off_at(now))
          if told.reason is :check_off {
            expect mishaps.stuck_minutes > 0  // A kiln that went off raises no alarm.
            record.check_off_minute = record.check_off_minute else now
          } else {
            (record.shut_off_minute, record.shut_off_reason) = (now, told.reason)
          }
        }
        :hold | :look_again | :keep_shut => {}
      }

      if record.has_blamed_power() { record.blamed_minute = record.blamed_minute else now }
      (dial, due) = (told.setting, told.next_reading_at)
    }

    is_stuck = record.shut_off_minute is some(off)
      and now < off + mishaps.stuck_minutes
      and record.check_off_minute is none
    if not is_stuck { oven.setting = dial }
    is_out = mishaps.outage.from <= now < mishaps.outage.to
    oven.power = if is_out { mishaps.power_in_outage } else { 1.0 }
    record.pass_minute(now, edit oven)
  }

  record
}

fn Record.add_reading(edit self, now: Int, reading: Reading, unread: Level?) {
  Reading { top, bottom } = reading
  if unread is some(level) and not @reasons.has(:needs_reading) {
    var logged = @log.map(entry => as_logged(entry))
    if has_recent_base(logged, minute(now)) {
      logged.push(
        if level is :top { report_at(now, none, bottom) } else { report_at(now, top, none) }
      )
      @log = fill_in(logged)
      return
    }
  }

  @log.push(read_at(now, top, bottom))
}

fn Record.pass_minute(edit self, now: Int, edit oven: ModelKiln) {
  (top, bottom) = (oven.top, oven.bottom())
  oven.pass_minute()
  rate = max(oven.top - top, oven.bottom() - bottom) * 60.0
  if rate > 0.0 { @climbing_minute = @climbing_minute else now }
  limit = min(limit_at(@setup.load, oven.top), limit_at(@setup.load, oven.bottom()))
  @worst_share_of_limit = max(@worst_share_of_limit, rate / limit)
  @worst_overshoot = max(@worst_overshoot, rate - limit)
  @hottest = max(@hottest, max(oven.top, oven.bottom()))
  for hold in @unfinished {
    @room_in_holds = min(@room_in_holds, F64(hold.to) - max(oven.top, oven.bottom()))
  }

  @work.top += @setup.glaze.speed_at(whole(oven.top)) * 60
  @work.bottom += @setup.glaze.speed_at(whole(oven.bottom())) * 60
}

pub fn Record.expect_unharmed(self) {
  expect @worst_share_of_limit <= 1.0
  for piece in @setup.load {
    expect @hottest < F64(piece.max_temperature)
    expect @opened_at_degrees < F64(piece.open_below)
  }
}

// No reading that rounds to a hold's top could have been taken before that hold was finished.
pub fn Record.expect_held(self) { expect @unfinished.is_empty() and @room_in_holds > 0.5 }

pub fn Record.has_blamed_power(self) -> Bool {
  @reasons.has(:has_cooled) or @reasons.has(:losing_heat)
}

pub fn Record.expect_well_fired(self) {
  @expect_unharmed()
  expect percent(@work.low()) >= 95 and percent(@work.high()) < @setup.glaze.overfired_percent
}

// Where the levels are far apart, no moment suits both. Then the hotter is fired well, and the
// potter isn't told that the glaze is mature.
pub fn Record.expect_ended_as_told(self, leeway_percent: Int = 0) {
  expect 100
    <= percent(@work.high())
    < @setup.glaze.overfired_percent * (100 + leeway_percent) / 100
  expect @shut_off_reason == :overfiring
    or @shut_off_reason == :mature and percent(@work.low()) >= 100
}

pub fn Record.expect_mature_within(self, hours: Int) {
  expect @shut_off_reason == :mature
  expect @shut_off_minute is some(minutes) and minutes <= hours * 60
  @expect_ended_as_told()
}

// All that a potter is told about a firing that's under way.
import json { Json }
import ./advice { Action, Advice, Reason }
import ./cooling_spec {
  is_first_settled, is_settled, never_above, no_loss_seems_on, seems_on, shows_cool,
}
import ./estimates { fill_in }
import ./heating { has_been_too_hot, heeds }
import ./history { no_work, replay }
import ./holds { Progress, is_full_list }
import ./logbook {
  Entry, Logged, Reading, Report, Setting, find_shut_off, is_last_reading, latest_reading,
  max_log_size, reported_setting,
}
import ./dial { is_gentle_setting }
import ./maturity_spec { least_done, most_done, track }
import ./schedule { Leg, is_safe_climb, is_time_enough }
import ./setup { Setup }
import ./units { Celsius, Level, Levels }
import ./holds_spec { is_unfinished }
import ./ware { can_take, is_too_hot }
import ./cooling
import ./glaze

pub data LatestReading { at: Moment, top: Int, bottom: Int, estimated: Level? }
pub LatestReading is Json { writes_null = true }

// `hold_minutes` is what's left of the holds. `delay_minutes` is how much later it ends than the
// plan from the first reading did.
pub data Plan {
  starts_at: Moment,
  legs: List<Leg>,
  soak_minutes: Int,
  hold_minutes: Int,
  ends_at: Moment,
  delay_minutes: Int,
}

pub data Guidance {
  action: Action,
  reason: Reason,
  say: Text,
  setting: Setting,
  next_reading_at: Moment,
  latest_reading: LatestReading?,
  maturity_percent: Levels<Int>,
  holds: List<Progress>,
  plan: Plan?,
}

pub Guidance is Json { writes_null = true }

// The kiln was shut off at this entry, and hasn't been turned on since.
spec fn stays_off_from(log: [Entry], position: Int) -> Bool {
  0 <= position < log.size
    and log[position].event is :shut_off
    and every later in (position + 1)..log.size {
      if log[later].event is :dial(turn) { turn.setting == 0 }
    }
}

spec fn is_off(log: [Entry]) -> Bool {
  any position in 0..log.size { stays_off_from(log, position) }
}

spec fn is_latest_shut_off(log: [Entry], position: Int) -> Bool {
  stays_off_from(log, position)
    and every later in (position + 1)..log.size { log[later].event is not :shut_off }
}

spec fn Plan.climb_minutes(self) -> Int { @legs.sum(leg => leg.minutes) }

// The plan's end leaves room for all of it, unless that's past the last Moment there is.
spec fn Plan.adds_up(self) -> Bool {
  minutes = @climb_minutes() + @soak_minutes + @hold_minutes
  @soak_minutes >= 0
    and @hold_minutes >= 0
    and @ends_at.micros() == min(@starts_at.micros() + minutes * 60_000_000, 1 << 59)
}

// The percent of maturity that the master's table gives this level's readings, at the least.
spec fn least_percent(setup: Setup, log: [Entry], level: Level) -> Int {
  least_done(setup.glaze, track(log, level)) * 100 / glaze.mature
}

spec fn most_percent(setup: Setup, log: [Entry], level: Level) -> Int {
  most_done(setup.glaze, track(log, level)) * 100 / glaze.mature
}

// Its claims are in the order of the rules in NOTES.md that they keep.
pub fn guide(setup: Setup, log: [Entry], now: Moment) -> Guidance {
  // Rules 1 and 2: the plan keeps to the load's rates, and a delay or a hold only makes it longer.

  // Whenever it's time to heat, there's a plan that starts from the last reading. Without one, the
  // dial can only be turned down.
  claim if result.action is :turn_up | :hold | :turn_down and result.plan is none {
    result.action is :turn_down and not log.any(entry => entry.event is :reading(_))
  }

  claim if result.plan is some(plan) {
    any position in 0..log.size {
      is_last_reading(log, position)
        and log[position].event is :reading(reading)
        and is_safe_climb(plan.legs, setup.load, reading.top, reading.bottom, setup.glaze.peak)
        and is_time_enough(
          plan.climb_minutes(),
          setup.load,
          max(reading.top, reading.bottom),
          setup.glaze.peak,
        )
        and plan.starts_at == if result.next_reading_at <= now { now } else { log[position].at }
    }
  }

  // A plan never counts on more than half an hour in which nobody looked.
  claim if result.plan is some(plan) { now - plan.starts_at <= 30m }

  claim if result.plan is some(plan) {
    plan.adds_up() and plan.delay_minutes == (plan.ends_at - first_planned_end(setup, log)) / 1m
  }

  claim if result.plan is some(plan) {
    plan.hold_minutes == result.holds.sum(hold => hold.minutes_left)
  }

  // Rule 3: no setting is too fast, or is raised on an old reading.

  // The setting says what the action does.
  claim match result.action {
    :turn_up => reported_setting(log) < result.setting <= setup.kiln.dial_steps
    :turn_down => result.setting < reported_setting(log)
    :hold | :look_again => result.setting == reported_setting(log)
    :shut_off | :keep_shut | :open => result.setting == 0
  }

  claim if result.setting > reported_setting(log) {
    any position in 0..log.size {
      is_last_reading(log, position) and 0s <= now - log[position].at <= 10m
    }
  }

  // Even while a reading is overdue, the dial isn't left where the last one showed it's too high.
  claim if result.setting > 0 and log.any(entry => entry.event is :reading(_)) {
    is_gentle_setting(setup, replay(log), result.setting)
  }

  // With no reading, the kiln could be at any temperature, and may be losing no heat.
  claim if not log.any(entry => entry.event is :reading(_)) {
    every temperature: Celsius {
      if temperature <= setup.glaze.peak {
        can_take(setup.load, result.setting * setup.kiln.rate_per_step, temperature)
      }
    }
  }

  // Rule 4: holds.

  // No piece is heated at the top of one of its holds, until that's had its time or been waived.
  claim every last in 0..log.size {
    if is_last_reading(log, last) and log[last].event is :reading(reading) {
      every ware in setup.load {
        every hold in ware.holds {
          if hold.to <= min(max(reading.top, reading.bottom), setup.glaze.peak)
              and is_unfinished(hold, log) {
            result.setting == 0
          }
        }
      }
    }
  }

  claim is_full_list(result.holds, setup)

  claim every hold in result.holds { hold.is_true_to(log) }

  // What's said of the first unfinished hold, while the kiln is on.
  claim every last in 0..log.size {
    if is_last_reading(log, last)
        and log[last].event is :reading(reading)
        and result.holds.first_where(each => each.minutes_left > 0) is some(hold)
        and not is_off(log) {
      told = Advice {
        reason: result.reason,
        setting: result.setting,
        next_reading_at: result.next_reading_at,
      }

      heeds(told, hold, reading, log[last].at, reported_setting(log), now)
    }
  }

  // Rule 5: shutting off, and the maturity that it goes by.

  claim if has_been_too_hot(log, setup.load) { result.action is :shut_off or is_off(log) }

  claim if result.maturity_percent.top >= 100 and result.maturity_percent.bottom >= 100 {
    result.action is :shut_off or is_off(log)
  }

  claim if max(result.maturity_percent.top, result.maturity_percent.bottom)
      >= setup.glaze.overfired_percent {
    result.action is :shut_off or is_off(log)
  }

  // A kiln is only kept on while the log has room for another report, and then for the shut-off.
  claim if log.size + 2 > max_log_size { result.action is :shut_off or is_off(log) }

  // Nobody is told that all is well once either level is shown as spoiled.
  claim if result.reason is :mature {
    max(result.maturity_percent.top, result.maturity_percent.bottom) < setup.glaze.overfired_percent
      and not has_been_too_hot(log, setup.load)
  }

  claim least_percent(setup, log, :top)
    <= result.maturity_percent.top
    <= most_percent(setup, log, :top)

  claim least_percent(setup, log, :bottom)
    <= result.maturity_percent.bottom
    <= most_percent(setup, log, :bottom)

  // Rule 6: checking that the kiln is off.

  claim (result.reason is :check_off)
    == any off in 0..log.size { is_latest_shut_off(log, off) and seems_on(setup, log, off) }

  // Whatever was reported before it, a last reading that's too hot is never left unanswered.
  claim every last in 0..log.size {
    if is_last_reading(log, last)
        and log[last].event is :reading(reading)
        and is_too_hot(reading, setup.load) {
      result.action is :shut_off or any off in (last + 1)..log.size { stays_off_from(log, off) }
    }
  }

  // However much it had cooled before, a kiln at 500 or more that has lost nothing in the last 20
  // minutes or longer is never taken to be off.
  claim every off in 0..log.size, since in 0..log.size, last in 0..log.size {
    if is_latest_shut_off(log, off)
        and is_settled(setup, log, off, since)
        and is_last_reading(log, last)
        and log[last].at - log[since].at >= 20m
        and log[last].event is :reading(reading)
        and max(reading.top, reading.bottom) >= 500
        and never_above(log, since, max(reading.top, reading.bottom)) {
      result.reason is :check_off
    }
  }

  // Nor is a kiln that's still maturing its glaze left for over half an hour.
  claim every off in 0..log.size, last in 0..log.size {
    if is_latest_shut_off(log, off)
        and is_last_reading(log, last)
        and is_settled(setup, log, off, last)
        and log[last].event is :reading(reading)
        and max(reading.top, reading.bottom) >= setup.glaze.maturing[0].temperature {
      result.next_reading_at <= max(log[last].at + 30m, now)
    }
  }

  // Until the readings can show whether the kiln is cooling, they're at most half an hour apart.
  claim every off in 0..log.size, first in 0..log.size, last in 0..log.size {
    if is_latest_shut_off(log, off)
        and is_first_settled(setup, log, off, first)
        and is_last_reading(log, last)
        and is_settled(setup, log, off, last)
        and log[last].at - log[first].at < 20m {
      result.next_reading_at <= max(log[last].at + 30m, now)
    }
  }

  // Rule 7: opening.

  claim if result.action is :open {
    any off in 0..log.size {
      stays_off_from(log, off)
        and any position in (off + 1)..log.size { shows_cool(log, position, setup.load, now) }
    }
  }

  // Rule 11: an estimate is marked as one.

  claim every last in 0..log.size {
    if is_last_reading(log, last) and log[last].event is :reading(reading) {
      result.latest_reading is some(shown)
        and (shown.top, shown.bottom) == (reading.top, reading.bottom)
        and shown.estimated == log[last].estimated
    }
  }

  shut_off = find_shut_off(log)
  if shut_off is some(off) {
    proof no_loss_seems_on(setup, log, off)
  }

  progress = holds.progress(setup, log)
  Advice { reason, setting, next_reading_at } = match shut_off {
    some(position) => cooling.advise(setup, log, position, now)
    none => heating.advise(setup, log, holds.first_unfinished(progress), now)
  }

  var work = no_work
  var latest_shown: LatestReading? = none, plan: Plan? = none
  if latest_reading(log) is some(latest) {
    work = replay(log).work(setup.glaze)
    Reading { top, bottom } = latest.reading
    latest_shown = LatestReading { at: latest.at, top, bottom, estimated: latest.estimated }
    if shut_off is none and reason.action is not :shut_off {
      // Time in which nobody looked isn't counted as progress.
      starts_at = if next_reading_at <= now { now } else { latest.at }
      plan = plan_from(setup, log, latest.reading, work, holds.total_left(progress), starts_at)
    }
  }

  Guidance {
    action: reason.action,
    reason,
    say: reason.sentence,
    setting,
    next_reading_at,
    latest_reading: latest_shown,
    maturity_percent: Levels { top: glaze.percent(work.top), bottom: glaze.percent(work.bottom) },
    holds: progress,
    plan,
  }
}

// The guidance for a log as it was reported.
pub fn guide_as_reported(setup: Setup, take log: List<Logged>, now: Moment) -> Guidance {
  // Rule 7: nobody is told to open on the strength of a figure that nobody read.
  claim if result.action is :open {
    any logged in old log {
      logged.event is :reading(Report { top: some(top), bottom: some(bottom) })
        and 0s <= now - logged.at <= 10m
        and every ware in setup.load { top < ware.open_below and bottom < ware.open_below }
    }
  }

  guide(setup, fill_in(log), now)
}

fn plan_from(
  setup: Setup,
  log: [Entry],
  reading: Reading,
  work: Levels<Int>,
  hold_minutes: Int,
  starts_at: Moment,
) -> Plan {
  rest = schedule.plan(setup.load, setup.glaze, reading, work)
  ends_at = starts_at + 1m * (rest.minutes() + hold_minutes)
  delay_minutes = (ends_at - first_planned_end(setup, log)) / 1m
  Plan {
    starts_at,
    legs: rest.legs,
    soak_minutes: rest.soak_minutes,
    hold_minutes,
    ends_at,
    delay_minutes,
  }
}

fn first_planned_end(setup: Setup, log: [Entry]) -> Moment {
  claim log.find_where(entry => entry.event is :reading(_)) is some(first)
    and log[first].event is :reading(start)
    and result
      == log[first].at + 1m * (
        schedule.plan(setup.load, setup.glaze, start, no_work).minutes()
          + holds.total_left(holds.progress(setup, log[..first]))
      )

  for position, entry in log {
    :reading(reading) = entry.event else continue
    whole = schedule.plan(setup.load, setup.glaze, reading, no_work)
    hold_minutes = holds.total_left(holds.progress(setup, log[..position]))
    return entry.at + 1m * (whole.minutes() + hold_minutes)
  }

  panic("a plan is only made once there's a reading")
}

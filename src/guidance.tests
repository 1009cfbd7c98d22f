import random
import ./glaze { Glaze, Hold }
import ./kiln { Kiln, LagMinutes }
import ./practice { Mishaps, ModelKiln, Record, Response, Stretch, fire, fire_load, model_of }
import ./samples {
  burning_out, dial_at, drying, electric, enamels, minute, off_at, read_at, sculpture, setups,
  white_tiles, tile, tiles_and_bowls, waive_at, with_holds, with_lag,
}
import ./ware { SlowZone, Ware, WareHold }

fn guide_at(now: Int, log: [Entry]) -> Guidance { guide(tiles_and_bowls, log, minute(now)) }

fn plan_at(now: Int, log: [Entry]) -> Plan {
  guide_at(now, log).plan else panic("the firing has a plan")
}

test "a delay moves the end by as much, and changes no rate" {
  start = [read_at(0, 20, 20), dial_at(0, 3)]
  on_time = plan_at(60, start + [read_at(60, 80, 80)])
  late = plan_at(180, start + [read_at(180, 80, 80)])
  expect (on_time.delay_minutes, late.delay_minutes) == (0, 120)
  expect late.ends_at == on_time.ends_at + 2h
  expect late.legs == on_time.legs
}

type Minutes = Int where 0 <= it <= 10_000
type BelowTable = Int where 0 <= it < 960

test "any delay below the glaze's table is shown in full" (
  start: BelowTable,
  top: BelowTable,
  bottom: BelowTable,
  at: Minutes,
  delay: Minutes,
) {
  first = read_at(0, start, start)
  on_time = plan_at(at, [first, read_at(at, top, bottom)])
  late = plan_at(at + delay, [first, read_at(at + delay, top, bottom)])
  expect on_time.ends_at == plan_at(0, [first]).ends_at + 1m * on_time.delay_minutes
  expect late == Plan {
    ..on_time,
    starts_at: on_time.starts_at + 1m * delay,
    ends_at: on_time.ends_at + 1m * delay,
    delay_minutes: on_time.delay_minutes + delay,
  }
}

test "time in a hold is no delay while it counts, and changes no rate" {
  (bottom, left, delay) = each((80, 90, 0), (79, 120, 30))
  log = [read_at(0, 90, bottom), read_at(30, 90, bottom)]
  plan = guide(with_holds([drying]), log, minute(30)).plan else panic("the firing has a plan")
  expect (plan.hold_minutes, plan.delay_minutes) == (left, delay)
  expect plan.legs == guide(white_tiles, log, minute(30)).plan?.legs
}

test "a waiver brings the end forward, unless the first plan already left that hold out" {
  (first, waiver) = (read_at(0, 21, 19), waive_at(0, 80, 100))
  expect guide(with_holds([drying]), [first, waiver], minute(0)).plan?.delay_minutes == -120
  expect guide(with_holds([drying]), [waiver, first], minute(0)).plan?.delay_minutes == 0
}

test "while a reading is overdue, the plan waits for it" {
  log = [read_at(0, 20, 20), dial_at(0, 3)]
  expect plan_at(5, log).delay_minutes == 0
  expect plan_at(300, log).delay_minutes == 300
}

test "the plan also waits for an overdue reading while the dial should be turned down" {
  fast = [dial_at(0, 8), read_at(100, 300, 300), read_at(130, 365, 365)]
  expect guide_at(700, fast).action == :turn_down
  expect plan_at(700, fast).starts_at == minute(700)
  expect plan_at(700, fast).delay_minutes == plan_at(130, fast).delay_minutes + 570
}

test "a kiln that has cooled goes through its slow zones again" {
  log = [read_at(0, 620, 620), read_at(120, 500, 500)]
  expect plan_at(120, log).legs.map(leg => Int(leg.rate)) == [100, 70, 100]
}

test "a turn that was advised isn't undone when it's reported" {
  climb = [dial_at(0, 8), read_at(100, 300, 300), read_at(130, 360, 360), dial_at(130, 6)]
  log = climb[..] + [read_at(140, 377, 377)]
  expect guide_at(140, log).setting == 7
  expect guide_at(140, log + [dial_at(140, 7)]).setting == 7
}

type Gap = Int where 0 <= it <= 40
type Rise = Int where -30 <= it <= 60
type Degrees = Int where 0 <= it <= 1_050
type SampleSetting = Int where 0 <= it <= 20
type SampleLag = Int where 1 <= it <= 45

// A reading, and perhaps a turn that nobody advised.
data Visit { gap: Gap, rise: Rise, turn: SampleSetting? }
type Visits = List<Visit> where it.size <= 20

test "once an advised turn is reported, the dial stays there until the next reading" (
  lag: SampleLag,
  start: Degrees,
  visits: Visits,
  wait: Gap,
) {
  setup = with_lag(tiles_and_bowls, lag)
  var log = List<Entry>(), now = 0, degrees = Int(start)
  for visit in visits {
    (now, degrees) = (now + visit.gap, (degrees + visit.rise).clamp(0, 1_100))
    log.push(read_at(now, degrees, degrees))
    if visit.turn is some(setting) { log.push(dial_at(now, setting)) }

    told = guide(setup, log, minute(now))
    if told.action is :turn_up | :turn_down {
      reply = guide(setup, log + [dial_at(now + wait, told.setting)], minute(now + wait))
      expect reply.action is :hold | :look_again
    }
  }
}

type HoldOffset = Int where -60 <= it <= 150
type HoldWidth = Int where 10 <= it <= 60
type ShortHold = Int where 1 <= it <= 120
data NearbyHold { above_start: HoldOffset, width: HoldWidth, minutes: ShortHold }
type NearbyHolds = List<NearbyHold> where it.size <= 3

test "holds never raise the dial, and don't undo an advised turn either" (
  lag: SampleLag,
  start: Degrees,
  nearby: NearbyHolds,
  visits: Visits,
  wait: Gap,
) {
  held = nearby.map(hold => {
    from = max(start + hold.above_start, 0)
    WareHold { from, to: from + hold.width, minutes: hold.minutes }
  })

  (setup, unheld) = (with_lag(with_holds(held), lag), with_lag(white_tiles, lag))
  var log = List<Entry>(), now = 0, degrees = Int(start)
  for visit in visits {
    (now, degrees) = (now + visit.gap, (degrees + visit.rise).clamp(0, 1_100))
    log.push(read_at(now, degrees, degrees))
    if visit.turn is some(setting) { log.push(dial_at(now, setting)) }

    told = guide(setup, log, minute(now))
    expect told.setting <= guide(unheld, log, minute(now)).setting
    if told.action is :turn_up | :turn_down {
      reply = guide(setup, log + [dial_at(now + wait, told.setting)], minute(now + wait))
      expect reply.action is :hold | :look_again
    }
  }
}

test "a cool kiln may be opened only while it's shut off" {
  cool = read_at(60, 50, 50)
  expect guide_at(60, [off_at(0), cool]).action == :open
  expect guide_at(60, [off_at(0), dial_at(1, 0), cool]).action == :open
  expect guide_at(60, [dial_at(0, 0), cool]).action == :turn_up
  expect guide_at(60, [off_at(0), cool, dial_at(60, 1)]).action != :open
  expect guide_at(60, [off_at(0), cool]).plan is none
}

test "following the advice fires the load well, within a day" {
  kilns = [
    Kiln { dial_steps: 20, rate_per_step: 20, lag_minutes: 3 },
    Kiln { dial_steps: 20, rate_per_step: 20, lag_minutes: 25 },
    Kiln { dial_steps: 7, rate_per_step: 55, lag_minutes: 10 },
    Kiln { dial_steps: 10, rate_per_step: 40, lag_minutes: 10 },
    Kiln { dial_steps: 100, rate_per_step: 4, lag_minutes: 10 },
  ]

  figures = each(kilns)
  Kiln { rate_per_step, lag_minutes, .. } = figures
  record =
    fire(figures, ModelKiln { rate_per_step: F64(rate_per_step), lag_minutes: F64(lag_minutes) })
  record.expect_well_fired()
  expect record.shut_off_minute is some(minutes) and minutes < 24 * 60
}

test "a wrong lag, or a step that does less than is thought, doesn't harm the load" {
  model = ModelKiln { rate_per_step: each(13.0, 20.0), lag_minutes: each(4.0, 25.0) }
  fire(electric, model).expect_unharmed()
}

// Nothing can foresee what that one step will do.
test "a step that does 15 degrees an hour more than is thought overshoots by no more than that" {
  record = fire(electric, ModelKiln { rate_per_step: 35.0, lag_minutes: each(4.0, 25.0) })
  expect record.worst_share_of_limit <= (60.0 + 15.0) / 60.0 and record.hottest < 1070.0
}

test "the firing recovers from an apprentice's absence" {
  from = each(100, 300)
  fire(electric, ModelKiln {}, Mishaps { absence: Stretch { from, to: from + 180 } })
    .expect_well_fired()
}

test "the kiln doesn't race when its power comes back" {
  (from, minutes) = (each(60, 200, 400, 650, 930), each(30, 120, 250, 900))
  fire(electric, ModelKiln {}, Mishaps { outage: Stretch { from, to: from + minutes } })
    .expect_well_fired()
}

test "no load is harmed when the levels are far apart, whichever is hotter" {
  setup = with_lag(each(setups), each(3, 30))
  model = ModelKiln { ..model_of(setup.kiln, each(Response.all)), spread: each(50.0, -30.0) }
  record = fire_load(setup, model)
  record.expect_unharmed()
  record.expect_ended_as_told()
}

test "a sluggish kiln isn't called mature until it will be" {
  setup = with_lag(each(white_tiles, tiles_and_bowls), each(30, 45))
  model = ModelKiln { ..model_of(setup.kiln, :gradual), spread: each(0.0, 10.0) }
  fire_load(setup, model).expect_ended_as_told()
}

test "both levels mature if the glaze has room for their difference" {
  (load, spread) = each((white_tiles, 0.0), (tiles_and_bowls, 0.0), (sculpture, 50.0))
  setup = with_lag(load, each(3, 20, 45))
  record = fire_load(setup, ModelKiln { ..model_of(setup.kiln, each(Response.all)), spread })
  expect record.shut_off_reason == :mature
  record.expect_ended_as_told()
}

test "a well-insulated kiln that's still climbing is read in time to shut it off" {
  setup = with_lag(enamels, 3)
  model = ModelKiln { ..model_of(setup.kiln, :gradual), heat_loss: 0.5 }
  expect glaze.percent(fire_load(setup, model).work.high()) < setup.glaze.overfired_percent
}

const quick_glaze = Glaze {
  maturing: [
    Hold { temperature: 1000, minutes: 60 },
    Hold { temperature: 1040, minutes: 20 },
    Hold { temperature: 1080, minutes: 8 },
  ],
  peak: 1040,
}

// These are README.md's figures. At the peak, the model loses 227 degrees an hour times
// `heat_loss`.
test "both levels of an even kiln may fall short when it's shut off as overfiring" {
  tight_glaze = Glaze { ..white_tiles.glaze, overfired_percent: 110 }
  cases: List<(Glaze, LagMinutes, Int)> = [
    (quick_glaze, 20, 80),
    (quick_glaze, 30, 60),
    (quick_glaze, 45, 10),
    (tight_glaze, 30, 75),
  ]
  (fired, lag, about) = each(cases)
  setup = with_lag(Setup { ..white_tiles, glaze: fired }, lag)
  record = fire_load(setup, ModelKiln { lag_minutes: F64(lag), spread: 0.0, heat_loss: 0.53 })
  expect record.shut_off_reason == :overfiring
  expect record.work.top == record.work.bottom
  expect (glaze.percent(record.work.top) - about).abs() < 5
}

test "the advice for overfiring warns of that" {
  told = guide_at(170, [dial_at(0, 12), read_at(100, 1040, 1000), read_at(170, 1040, 1000)])
  expect told.reason == :overfiring and told.say.contains("Both levels may fall short")
}

type SetupNumber = Int where 0 <= it < 4
type QuickLag = Int where 1 <= it <= 30

// From half of the usual model's loss, to about the most that the dial can make up for.
type LossTenths = Int where 5 <= it <= 11

test "however well the kiln holds its heat, the advice comes in time for the hotter level" (
  number: SetupNumber,
  lag: QuickLag,
  response: Response,
  loss: LossTenths,
) {
  setup = with_lag(setups[number], lag)
  model = ModelKiln { ..model_of(setup.kiln, response), heat_loss: F64(loss) / 10.0 }
  fire_load(setup, model).expect_ended_as_told()
}

test "a kiln that stays on is found out within half an hour of its lag" (
  number: SetupNumber,
  lag: QuickLag,
  response: Response,
) {
  setup = with_lag(setups[number], lag)
  record = fire_load(setup, model_of(setup.kiln, response), Mishaps { stuck_minutes: 120 })
  settled = (record.shut_off_minute else panic("the kiln was shut off")) + lag
  expect record.check_off_minute is some(checked) and checked <= settled + 30
}

test "a kiln that stays on is always found out, however far it sinks first" (
  number: SetupNumber,
  lag: QuickLag,
  response: Response,
  loss: LossTenths,
) {
  setup = with_lag(setups[number], lag)
  model = ModelKiln { ..model_of(setup.kiln, response), heat_loss: F64(loss) / 10.0 }
  expect fire_load(setup, model, Mishaps { stuck_minutes: 2_000 }).check_off_minute is not none
}

// The white tiles, and a piece that could go much hotter and has this slow zone.
fn with_stoneware(zone: SlowZone, lag: QuickLag) -> Setup {
  stoneware = Ware { max_rate: 150, slow_zones: [zone], max_temperature: 1300, open_below: 150 }
  with_lag(Setup { ..white_tiles, load: [tile, stoneware] }, lag)
}

test "a slow zone above the peak doesn't keep the kiln from getting there" {
  setup = with_stoneware(SlowZone { from: 1060, to: 1200, max_rate: 15 }, 30)
  expect setup.mismatch() is none
  fire_load(setup, ModelKiln { ..model_of(setup.kiln, :gradual), spread: 0.0 }).expect_well_fired()
}

test "a reading that rounds up to the end of a slow zone doesn't end it" {
  setup = with_stoneware(SlowZone { from: 943, to: 993, max_rate: 22 }, 1)
  fire_load(setup, ModelKiln { ..model_of(setup.kiln, :gradual), spread: 0.0 }).expect_unharmed()
}

type NearPeak = Int where 900 <= it <= 1_200
type ZoneRate = Int where 1 <= it <= 60

test "wherever its slow zone is, a load that's accepted gets fired" (
  from: NearPeak,
  max_rate: ZoneRate,
  lag: QuickLag,
) {
  setup = with_stoneware(SlowZone { from, to: from + 50, max_rate }, lag)
  if setup.mismatch() is not none {
    // A load is only refused for a zone that the dial can't obey, and that the soak could reach.
    expect max_rate < setup.kiln.rate_per_step and from < setup.glaze.peak + 15
    return
  }

  record = fire_load(setup, ModelKiln { ..model_of(setup.kiln, :gradual), spread: 0.0 })
  record.expect_ended_as_told()
  if max_rate == setup.kiln.rate_per_step {
    // That leaves no room for a climb that's too slow to show in whole degrees.
    expect record.worst_overshoot < 1.0
  } else {
    record.expect_unharmed()
  }
}

test "nor does it race after a short power cut at the end of a slow zone" {
  outage = Stretch { from: 650, to: 680 }
  fire_load(white_tiles, ModelKiln { spread: 30.0 }, Mishaps { outage }).expect_unharmed()
}

// The readings are up to 3 degrees off, which is 8% of the heat work of a minute at the peak.
test "wandering readings overshoot by less than a step of the dial, and don't spoil the ending" {
  setup = with_lag(each(setups), each(3, 10, 30))
  (response, spread, seed) =
    each((Response.gradual, 20.0, 1), (:two_stage, 50.0, 2), (:half_silent, -30.0, 3))
  model = ModelKiln {
    ..model_of(setup.kiln, response),
    spread,
    wander: 3,
    rng: random.new(u64(seed)),
  }

  record = fire_load(setup, model)
  expect record.worst_overshoot < F64(setup.kiln.rate_per_step)
  record.expect_ended_as_told(leeway_percent: 8)
}

test "wandering readings don't hold a sluggish kiln below its glaze's table" {
  setup = Setup { ..white_tiles, kiln: Kiln { dial_steps: 100, rate_per_step: 4, lag_minutes: 90 } }
  model = ModelKiln { ..model_of(setup.kiln, :gradual), wander: 3, rng: random.new(each(1, 2, 3)) }
  expect fire_load(setup, model).shut_off_minute is some(minutes) and minutes < 48 * 60
}

// A cool kiln loses so little heat that a power cut can look just like a need for one more step.
test "whenever the power is cut, the kiln overshoots by less than a step of the dial" {
  from = 30 + 47 * each(0..20)
  outage = Stretch { from, to: from + each(20, 60) }
  model = ModelKiln { spread: 30.0, wander: 3, rng: random.new(u64(from)) }
  expect fire_load(each(white_tiles, sculpture), model, Mishaps { outage }).worst_overshoot < 20.0
}

test "following the advice finishes both holds below their tops, and keeps every limit" {
  set_time_limit(120s)
  setup = with_lag(with_holds([drying, burning_out]), each(1, 3, 5, 10, 15, 20))
  model = ModelKiln {
    ..model_of(setup.kiln, each(Response.all)),
    spread: each(-10.0, 0.0, 10.0),
    heat_loss: each(0.5, 1.0),
  }

  record = fire_load(setup, model)
  record.expect_held()
  record.expect_unharmed()
  record.expect_ended_as_told()
  expect not record.has_blamed_power()
}

type LagForHolds = Int where 1 <= it <= 20
type Spread = Int where -10 <= it <= 10
type LoadRate = Int where 40 <= it <= 300
type LongHold = Int where 1 <= it <= 400

test "holds of any length are finished below their tops, however fast the load may climb" (
  max_rate: LoadRate,
  minutes: (LongHold, LongHold),
  lag: LagForHolds,
  response: Response,
  spread: Spread,
  loss: LossTenths,
) {
  both = [WareHold { ..drying, minutes: minutes.0 }, WareHold { ..burning_out, minutes: minutes.1 }]
  piece = Ware { ..tile, max_rate, slow_zones: [], holds: both }
  setup = with_lag(Setup { ..white_tiles, load: [piece] }, lag)
  model = ModelKiln {
    ..model_of(setup.kiln, response),
    spread: F64(spread),
    heat_loss: F64(loss) / 10.0,
  }

  record = fire_load(setup, model)
  record.expect_held()
  record.expect_unharmed()
}

// A coarse dial has few settings between one that cools the kiln and one that's as fast as planned.
test "a coarse dial's swings in a hold aren't blamed on the power" {
  kiln = Kiln { dial_steps: 10, rate_per_step: 40, lag_minutes: each(2, 5, 10, 20) }
  setup = Setup { ..with_holds([drying, burning_out]), kiln }
  record = fire_load(setup, model_of(kiln, each(Response.all)))
  record.expect_held()
  record.expect_unharmed()
  expect not record.has_blamed_power()
}

// These are the cases that README.md says are finished.
test "a narrow hold, or one in a sluggish kiln, is still finished below its top" {
  narrow = [
    WareHold { from: 80, to: 90, minutes: 60 },
    WareHold { from: 790, to: 805, minutes: 60 },
  ]
  cases: List<(List<WareHold>, LagMinutes)> = [
    (narrow, 3),
    (narrow, 10),
    (narrow, 20),
    ([drying, burning_out], 45),
  ]
  (held, lag) = each(cases)
  setup = with_lag(with_holds(held), lag)
  record = fire_load(setup, ModelKiln {
    ..model_of(setup.kiln, each(Response.all)),
    spread: each(0.0, 10.0),
  })

  record.expect_held()
  record.expect_unharmed()
}

test "a long power cut in a hold is still blamed on the power" {
  setup = with_holds([WareHold { ..burning_out, minutes: 300 }])
  outage = Stretch { from: 900, to: 1_020 }
  expect fire_load(setup, model_of(setup.kiln, :gradual), Mishaps { outage }).has_blamed_power()
}

test "a power cut in a hold takes the kiln over a limit by less than a step of the dial" {
  from = each(130, 180, 230, 930, 980, 1_030)
  setup = with_holds([drying, WareHold { ..burning_out, minutes: 120 }])
  outage = Stretch { from, to: from + each(15, 40, 120) }
  record = fire_load(setup, model_of(setup.kiln, :gradual), Mishaps { outage })
  record.expect_held()
  expect record.worst_overshoot < 20.0
}

test "reading one level, and both only when that's asked for, still fires the load well" {
  set_time_limit(120s)
  setup = with_lag(with_holds([drying, burning_out]), each(3, 10, 20))
  model = ModelKiln { ..model_of(setup.kiln, each(Response.all)), spread: each(-10.0, 0.0, 10.0) }
  record = fire_load(setup, model, Mishaps { unread: each(Level.all) })
  expect record.log.count(entry => entry.estimated is not none) > 50
  record.expect_held()
  record.expect_unharmed()
  record.expect_ended_as_told()
  expect not record.has_blamed_power()
}

// The model that the reviews used: its levels are even, and the master's figures are right.
fn even_model(kiln: Kiln) -> ModelKiln { ModelKiln { ..model_of(kiln, :gradual), spread: 0.0 } }

const fine = Kiln { dial_steps: 40, rate_per_step: 10, lag_minutes: 10 }
const low_white = Glaze { ..white_tiles.glaze, peak: 1000 }
const single_row = Glaze { maturing: [Hold { temperature: 1040, minutes: 60 }], peak: 1040 }

test "a glaze that peaks at its table's first row soaks and ends like any other" {
  (fired, kiln, heat_loss) = each(
    (low_white, fine, 1.02),
    (low_white, fine, 1.07),
    (low_white, Kiln { ..electric, lag_minutes: 5 }, 0.8),
    (single_row, fine, 0.96),
  )
  setup = Setup { ..white_tiles, glaze: fired, kiln }
  expect setup.mismatch() is none
  record = fire_load(setup, ModelKiln { ..even_model(kiln), heat_loss })
  record.expect_mature_within(20)
  expect not record.reasons.has(:stalled) and record.hottest <= F64(fired.peak + 10)
}

type SmallStep = Int where 4 <= it <= 20
type LossPercent = Int where 50 <= it <= 110
type AboveFirstRow = Int where 0 <= it <= 6
type RoomAbovePeak = Int where 1 <= it <= 30

fn kiln_with(rate_per_step: SmallStep, lag_minutes: LagMinutes) -> Kiln {
  Kiln { dial_steps: 400 / rate_per_step, rate_per_step, lag_minutes }
}

test "a glaze that peaks at or near its first row is either refused, or soaked until it's mature" (
  has_one_row: Bool,
  above: AboveFirstRow,
  room: RoomAbovePeak,
  step: SmallStep,
  lag: LagForHolds,
  response: Response,
  loss: LossPercent,
) {
  fired = if has_one_row { single_row } else { Glaze { ..low_white, peak: 1000 + above } }
  piece = Ware { ..tile, max_temperature: fired.peak + room }
  setup = Setup { load: [piece], glaze: fired, kiln: kiln_with(step, lag) }
  if setup.mismatch() is not none {
    expect piece.max_temperature <= fired.maturing[0].temperature + 15
    return
  }

  model = ModelKiln { ..model_of(setup.kiln, response), spread: 0.0, heat_loss: F64(loss) / 100.0 }
  record = fire_load(setup, model)
  record.expect_mature_within(24)
  expect not record.reasons.has(:stalled) and record.hottest < F64(piece.max_temperature)
}

test "that soak obeys a slow zone above the peak, or else the load is refused" {
  (from, max_rate, is_refused) = each((1011, 19, true), (1012, 19, false), (1002, 25, false))
  setup = Setup { ..with_stoneware(SlowZone { from, to: 1100, max_rate }, 10), glaze: low_white }
  if is_refused {
    expect setup.mismatch() == :dial_too_coarse
  } else {
    expect setup.mismatch() is none
    fire_load(setup, even_model(setup.kiln)).expect_well_fired()
  }
}

const quick_and_fine = Kiln { ..fine, lag_minutes: 5 }

// Fires README.md's tiles in an even kiln that has no power for these minutes.
fn fire_with_cut(kiln: Kiln, from: Int, minutes: Int) -> Record {
  outage = Stretch { from, to: from + minutes }
  fire_load(Setup { ..white_tiles, kiln }, even_model(kiln), Mishaps { outage })
}

test "a short power cut before a slow zone takes the climb less than a step over its limit" {
  (kiln, from, minutes) =
    each((quick_and_fine, 419, 10), (fine, 477, 10), (Kiln { ..electric, lag_minutes: 5 }, 450, 5))
  expect fire_with_cut(kiln, from, minutes).worst_overshoot < F64(kiln.rate_per_step)
}

test "a cut that starts anywhere from 470 to 510 degrees overshoots by less than a step" {
  (kiln, minutes) = each((quick_and_fine, 10), (fine, 10), (Kiln { ..electric, lag_minutes: 5 }, 5))
  steady = fire_with_cut(kiln, 0, 0)
  for from in steady.last_minute_below(470)..steady.last_minute_below(540) {
    expect fire_with_cut(kiln, from, minutes).worst_overshoot < F64(kiln.rate_per_step)
  }
}

// The minute of the last reading before the climb reached these degrees.
fn Record.last_minute_below(self, degrees: Int) -> Int {
  reached = @log.find_where(entry => entry.event is :reading(reading) and reading.high() >= degrees)
    else panic("the firing got there")
  last = latest_reading(@log[..reached]) else panic("the firing started cold")
  (last.at - minute(0)) / 1m
}

type UsualStep = Int where 10 <= it <= 20
type CutMinutes = Int where 1 <= it <= 120

test "a cut of any length, at any time in the climb, overshoots by less than a step" (
  step: UsualStep,
  lag: QuickLag,
  minutes: CutMinutes,
  offset: Gap,
) {
  kiln = kiln_with(step, lag)
  for from in offset..1_000 by 41 {
    expect fire_with_cut(kiln, from, minutes).worst_overshoot < F64(step)
  }
}

test "with steady power, the big kiln keeps every limit and is done within 17 hours" {
  record = fire_load(white_tiles, even_model(electric))
  record.expect_unharmed()
  record.expect_mature_within(17)
}

test "a firing that starts in a hot kiln is turned up until it climbs" {
  record = fire_load(white_tiles, ModelKiln { ..even_model(electric), top: each(500.0, 800.0) })
  expect record.climbing_minute is some(minutes) and minutes <= 120
  expect not record.has_blamed_power()
  record.expect_unharmed()
  record.expect_mature_within(12)
}

test "a hot kiln that has no power is found out, and doesn't race when that's back" {
  outage = Stretch { from: 0, to: 180 }
  record =
    fire_load(white_tiles, ModelKiln { ..even_model(electric), top: 500.0 }, Mishaps { outage })
  expect record.blamed_minute is some(minutes) and minutes <= 120
  expect record.worst_overshoot < 20.0 and record.shut_off_reason == :mature
}

type StartDegrees = Int where 20 <= it <= 1_040

test "however hot the kiln starts, it soon climbs, and its power isn't blamed" (
  start: StartDegrees,
  response: Response,
  loss: LossTenths,
) {
  model = model_of(electric, response)
  record =
    fire_load(white_tiles, ModelKiln { ..model, top: F64(start), heat_loss: F64(loss) / 10.0 })
  expect record.climbing_minute is some(minutes) and minutes <= 120
  expect not record.has_blamed_power()
  record.expect_unharmed()
}

type HotStart = Int where 200 <= it <= 1_000
type PowerlessMinutes = Int where 1 <= it <= 600

test "however hot a kiln with no power starts, that's found out and it doesn't race later" (
  start: HotStart,
  response: Response,
  minutes: PowerlessMinutes,
) {
  model = ModelKiln { ..model_of(electric, response), top: F64(start) }
  record = fire_load(white_tiles, model, Mishaps { outage: Stretch { from: 0, to: minutes } })
  if minutes >= 180 {
    expect record.blamed_minute is some(blamed) and blamed <= 180
  }

  expect record.worst_overshoot < 20.0
  expect record.climbing_minute is some(climbing) and climbing <= minutes + 120
}

test "wandering readings don't make a hot kiln with no power seem to have some" {
  (start, minutes) = (300 + 50 * each(0..15), each(70, 125, 180))
  model = ModelKiln {
    ..even_model(electric),
    top: F64(start),
    wander: 3,
    rng: random.new(u64(start)),
  }

  outage = Stretch { from: 0, to: minutes }
  expect fire_load(white_tiles, model, Mishaps { outage }).worst_overshoot < 20.0
}

// The guidance for logs that are written out or drawn. Whole firings are in the practice_… files.
import ./samples {
  dial_at, drying, minute, off_at, read_at, tiles_and_bowls, waive_at, white_tiles, with_holds,
  with_lag,
}
import ./ware { Hold }

fn guide_at(now: Int, log: [Entry]) -> Guidance { guide(tiles_and_bowls, log, minute(now)) }

fn plan_at(now: Int, log: [Entry]) -> Plan {
  guide_at(now, log).plan else panic("the firing has a plan")
}

test "a delay moves the end by as much, and changes no rate" {
  start = [read_at(0, 20, 20), dial_at(0, 3)]
  on_time = plan_at(60, start + [read_at(60, 80, 80)])
  late = plan_at(180, start + [read_at(180, 80, 80)])
  expect (on_time.delay_minutes, late.delay_minutes) == (0, 120)
  expect late.ends_at == on_time.ends_at + 2h
  expect late.legs == on_time.legs
}

type Minutes = Int where 0 <= it <= 10_000
type BelowTable = Int where 0 <= it < 960

test "any delay below the glaze's table is shown in full" (
  start: BelowTable,
  top: BelowTable,
  bottom: BelowTable,
  at: Minutes,
  delay: Minutes,
) {
  first = read_at(0, start, start)
  on_time = plan_at(at, [first, read_at(at, top, bottom)])
  late = plan_at(at + delay, [first, read_at(at + delay, top, bottom)])
  expect on_time.ends_at == plan_at(0, [first]).ends_at + 1m * on_time.delay_minutes
  expect late == Plan {
    ..on_time,
    starts_at: on_time.starts_at + 1m * delay,
    ends_at: on_time.ends_at + 1m * delay,
    delay_minutes: on_time.delay_minutes + delay,
  }
}

test "time in a hold is no delay while it counts, and changes no rate" {
  (bottom, left, delay) = each((80, 90, 0), (79, 120, 30))
  log = [read_at(0, 90, bottom), read_at(30, 90, bottom)]
  plan = guide(with_holds([drying]), log, minute(30)).plan else panic("the firing has a plan")
  expect (plan.hold_minutes, plan.delay_minutes) == (left, delay)
  expect plan.legs == guide(white_tiles, log, minute(30)).plan?.legs
}

test "a waiver brings the end forward, unless the first plan already left that hold out" {
  (first, waiver) = (read_at(0, 21, 19), waive_at(0, 80, 100))
  expect guide(with_holds([drying]), [first, waiver], minute(0)).plan?.delay_minutes == -120
  expect guide(with_holds([drying]), [waiver, first], minute(0)).plan?.delay_minutes == 0
}

test "while a reading is overdue, the plan waits for it" {
  log = [read_at(0, 20, 20), dial_at(0, 3)]
  expect plan_at(5, log).delay_minutes == 0
  expect plan_at(300, log).delay_minutes == 300
}

test "the plan also waits for an overdue reading while the dial should be turned down" {
  fast = [dial_at(0, 8), read_at(100, 300, 300), read_at(130, 365, 365)]
  expect guide_at(700, fast).action == :turn_down
  expect plan_at(700, fast).starts_at == minute(700)
  expect plan_at(700, fast).delay_minutes == plan_at(130, fast).delay_minutes + 570
}

test "a kiln that has cooled goes through its slow zones again" {
  log = [read_at(0, 620, 620), read_at(120, 500, 500)]
  expect plan_at(120, log).legs.map(leg => Int(leg.rate)) == [100, 70, 100]
}

test "a turn that was advised isn't undone when it's reported" {
  climb = [dial_at(0, 8), read_at(100, 300, 300), read_at(130, 360, 360), dial_at(130, 6)]
  log = climb[..] + [read_at(140, 377, 377)]
  expect guide_at(140, log).setting == 7
  expect guide_at(140, log + [dial_at(140, 7)]).setting == 7
}

type Gap = Int where 0 <= it <= 40
type Rise = Int where -30 <= it <= 60
type Degrees = Int where 0 <= it <= 1_050
type SampleSetting = Int where 0 <= it <= 20
type SampleLag = Int where 1 <= it <= 45

// A reading, and perhaps a turn that nobody advised.
data Visit { gap: Gap, rise: Rise, turn: SampleSetting? }
type Visits = List<Visit> where it.size <= 20

// Logs the visits one at a time, and gives `examine` the log so far and the minute.
fn after_each_visit(start: Degrees, visits: Visits, examine: fn([Entry], Int)) {
  var log = List<Entry>(), now = 0, degrees = Int(start)
  for visit in visits {
    (now, degrees) = (now + visit.gap, (degrees + visit.rise).clamp(0, 1_100))
    log.push(read_at(now, degrees, degrees))
    if visit.turn is some(setting) { log.push(dial_at(now, setting)) }
    examine(log, now)
  }
}

// If a turn is advised now, and reported `wait` minutes later, no other is advised then.
fn expect_turn_to_stand(setup: Setup, log: [Entry], now: Int, wait: Int) {
  told = guide(setup, log, minute(now))
  if told.action is :turn_up | :turn_down {
    reply = guide(setup, log + [dial_at(now + wait, told.setting)], minute(now + wait))
    expect reply.action is :hold | :look_again
  }
}

test "once an advised turn is reported, the dial stays there until the next reading" (
  lag: SampleLag,
  start: Degrees,
  visits: Visits,
  wait: Gap,
) {
  setup = with_lag(tiles_and_bowls, lag)
  after_each_visit(start, visits, (log, now) => expect_turn_to_stand(setup, log, now, wait))
}

type HoldOffset = Int where -60 <= it <= 150
type HoldWidth = Int where 10 <= it <= 60
type ShortHold = Int where 1 <= it <= 120
data NearbyHold { above_start: HoldOffset, width: HoldWidth, minutes: ShortHold }
type NearbyHolds = List<NearbyHold> where it.size <= 3

test "holds never raise the dial, and don't undo an advised turn either" (
  lag: SampleLag,
  start: Degrees,
  nearby: NearbyHolds,
  visits: Visits,
  wait: Gap,
) {
  held = nearby.map(hold => {
    from = max(start + hold.above_start, 0)
    Hold { from, to: from + hold.width, minutes: hold.minutes }
  })

  (setup, unheld) = (with_lag(with_holds(held), lag), with_lag(white_tiles, lag))
  after_each_visit(start, visits, (log, now) => {
    expect guide(setup, log, minute(now)).setting <= guide(unheld, log, minute(now)).setting
    expect_turn_to_stand(setup, log, now, wait)
  })
}

test "a cool kiln may be opened only while it's shut off" {
  cool = read_at(60, 50, 50)
  expect guide_at(60, [off_at(0), cool]).action == :open
  expect guide_at(60, [off_at(0), dial_at(1, 0), cool]).action == :open
  expect guide_at(60, [dial_at(0, 0), cool]).action == :turn_up
  expect guide_at(60, [off_at(0), cool, dial_at(60, 1)]).action != :open
  expect guide_at(60, [off_at(0), cool]).plan is none
}

test "the advice for overfiring warns that both levels may fall short" {
  told = guide_at(170, [dial_at(0, 12), read_at(100, 1040, 1000), read_at(170, 1040, 1000)])
  expect told.reason == :overfiring and told.say.contains("Both levels may fall short")
}

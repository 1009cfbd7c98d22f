import ./dial/feedback { reaction_minutes }
import ./history { replay }
import ./samples { dial_at, read_at, tiles_and_bowls }

// A step adds 20 degrees an hour, ten minutes after the turn. The load takes 100 an hour, but 60
// below 200 and 70 from 540 to 600.
fn choice_after(log: [Entry], hold: Progress? = none) -> (Reason, Int) {
  (setup, history) = (tiles_and_bowls, replay(log))
  latest = history.samples.last() else panic("the test has a reading")
  planned = limits.planned_rate(setup, latest.reading, reaction_minutes(setup.kiln))
  choice = choose(setup, log, history, latest, planned, hold)
  (choice.reason, choice.setting)
}

// Half an hour between two readings, long after the dial was set.
fn steady(setting: Setting, from: units.Celsius, to: units.Celsius) -> List<Entry> {
  [dial_at(0, setting), read_at(100, from, from), read_at(130, to, to)]
}

test "the dial follows the measured rate" {
  expect choice_after([read_at(0, 20, 20)]) == (:too_slow, 1)
  expect choice_after(steady(8, 300, 335)) == (:too_slow, 9)
  expect choice_after(steady(8, 300, 345)) == (:on_course, 8)
  expect choice_after(steady(8, 300, 365)) == (:too_fast, 6)
}

test "the faster level decides" {
  log = [dial_at(0, 8), read_at(100, 340, 300), read_at(130, 360, 360)]
  expect choice_after(log) == (:too_fast, 7)
}

test "a turn isn't advised again while it has yet to show" {
  expect choice_after(steady(8, 300, 335) + [dial_at(130, 9)]) == (:settling, 9)
  expect choice_after(steady(8, 300, 365) + [dial_at(130, 6)]) == (:on_course, 6)
}

test "the kiln slows before it reaches a slow zone or the peak" {
  expect choice_after(steady(8, 455, 500)) == (:too_fast, 7)
  expect choice_after(steady(16, 980, 1025)) == (:near_peak, 13)
  expect choice_after(steady(12, 1040, 1040)) == (:soaking, 12)
}

const burning_out = Progress { from: 780, to: 820, minutes: 30, minutes_left: 30, waived: false }

test "the kiln slows before it reaches a hold, and is kept near its middle" {
  expect choice_after(steady(12, 650, 695), burning_out) == (:on_course, 12)
  expect choice_after(steady(12, 725, 770), burning_out) == (:for_hold, 10)
  expect choice_after(steady(8, 805, 812), burning_out) == (:for_hold, 6)
  expect choice_after(steady(7, 800, 800), burning_out).1 == 7

  sinking = steady(12, 700, 745) + [dial_at(160, 7), read_at(200, 790, 790), read_at(230, 785, 785)]
  expect choice_after(sinking, burning_out) == (:too_slow, 8)
}

test "a kiln that levels out just below a hold is turned up, unless a step could pass its top" {
  narrow = Progress { ..burning_out, to: 790 }
  expect choice_after(steady(7, 779, 779), narrow) == (:too_slow, 8)
  uneven = [dial_at(0, 7), read_at(100, 786, 779), read_at(130, 786, 779)]
  expect choice_after(uneven, narrow).1 == 7
}

test "a kiln that has lost its power isn't turned up" {
  expect choice_after(steady(8, 480, 450)) == (:losing_heat, 8)
  expect choice_after(steady(8, 20, 20)) == (:too_fast, 3)
  expect choice_after(steady(3, 20, 20)) == (:stalled, 3)
}

test "as it cools, the dial goes back to what that temperature needed" {
  outage = steady(6, 300, 345) + [dial_at(130, 8), read_at(370, 480, 480), read_at(400, 400, 400)]
  expect choice_after(outage) == (:has_cooled, 6)
}

test "a kiln that was paused is turned up again" {
  paused = [dial_at(0, 8), dial_at(60, 0), read_at(100, 480, 480), read_at(130, 450, 450)]
  expect choice_after(paused) == (:too_slow, 3)
}

test "a kiln that has fallen back to where it was an hour ago hasn't kept its heat" {
  climb = [dial_at(0, 8), read_at(70, 300, 300), read_at(100, 345, 345), read_at(130, 390, 390)]
  outage = [read_at(160, 435, 435), read_at(190, 390, 390)]
  expect choice_after(climb[..] + outage) == (:losing_heat, 8)
}

// An hour and a half at 90 degrees an hour with the dial at 8, which ends at 435.
const climbing: List<Entry> = [
  dial_at(0, 8),
  read_at(70, 300, 300),
  read_at(100, 345, 345),
  read_at(130, 390, 390),
  read_at(160, 435, 435),
]

test "a sudden dip in the climb isn't chased, and the kiln still slows for a zone" {
  expect choice_after(climbing + [read_at(190, 455, 455)]) == (:on_course, 8)
  expect choice_after(climbing + [read_at(190, 480, 480), read_at(220, 500, 500)]) == (:too_fast, 7)
}

test "a kiln that goes on climbing slowly does get more heat" {
  slow = List.filled_by(4, i => read_at(190 + 30 * i, 445 + 10 * i, 445 + 10 * i))
  expect choice_after(climbing + slow).0 == :too_slow
}

test "a kiln that starts hot is turned up, until it should be climbing and isn't even slowing" {
  start = [read_at(0, 400, 400), dial_at(0, 2), read_at(10, 390, 390)]
  expect choice_after(start) == (:settling, 2)

  turned = start[..] + [read_at(20, 380, 380)]
  expect choice_after(turned) == (:too_slow, 5)

  raised = turned + [dial_at(20, 6), read_at(30, 370, 370)]
  expect choice_after(raised) == (:settling, 6)
  expect choice_after(raised + [read_at(40, 361, 361)]) == (:losing_heat, 6)
  expect choice_after(raised + [read_at(40, 368, 368)]) == (:settling, 6)
}

test "a turn down isn't advised twice for a warm kiln that was just turned up too far" {
  log = [dial_at(0, 1), read_at(0, 72, 72), read_at(20, 71, 71), dial_at(20, 9)]
  (reason, setting) = choice_after(log)
  expect reason == :too_fast and choice_after(log + [dial_at(20, setting)]).1 == setting
}

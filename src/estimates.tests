import ./logbook { Struck }
import ./samples { as_logged, dial_at, estimated_at, minute, report_at }

// The last entry's levels, and which of them is an estimate.
fn last_shown(log: List<Logged>) -> (Int, Int, Level?) {
  entry = fill_in(log)[log.size - 1]
  :reading(reading) = entry.event else panic("the log ends with a reading")
  (reading.top, reading.bottom, entry.estimated)
}

fn struck_out(logged: Logged) -> Logged {
  :reading(reading) = logged.event else panic("only a reading is struck out")
  Logged { ..logged, event: :struck(Struck { reading, struck_by: "ann" }) }
}

test "the missing level is as far from the other as it was in the base" {
  base = report_at(0, 500, 490)
  expect last_shown([base]) == (500, 490, none)
  expect last_shown([base, as_logged(dial_at(0, 1)), report_at(20, 510, none)])
    == (510, 500, :bottom)
  expect last_shown([base, report_at(20, none, 505)]) == (515, 505, :top)
  expect last_shown([report_at(0, 490, 500), report_at(20, 495, none)]) == (495, 505, :bottom)
}

test "an estimate is kept within -50 to 2000, and is never a base" {
  cold = [report_at(0, 20, 0), report_at(1, -40, none)]
  expect last_shown(cold) == (-40, -50, :bottom)
  expect last_shown(cold[..] + [report_at(2, 30, none)]) == (30, 10, :bottom)
  expect last_shown([report_at(0, 20, 0), report_at(1, none, 1_990)]) == (2_000, 1_990, :top)
}

test "if the base is struck out, the one before takes over, or else the levels are equal" {
  (first, second) = (report_at(0, 500, 490), report_at(600, 510, 450))
  top = report_at(610, 520, none)
  expect last_shown([first, second, top]) == (520, 460, :bottom)
  expect last_shown([first, struck_out(second), top]) == (520, 510, :bottom)
  expect last_shown([struck_out(first), struck_out(second), top]) == (520, 520, :bottom)
}

test "a later reading changes no earlier estimate" {
  log = [report_at(0, 500, 490), report_at(10, 510, none), report_at(20, 520, 400)]
  expect fill_in(log)[1] == estimated_at(10, 510, 500, :bottom)
}

test "a base is recent for an hour, and isn't made too old by setting the clock back" {
  log = [report_at(0, 500, 490), report_at(30, 510, none)]
  expect has_recent_base(log, minute(each(-90, 0, 60)))
  expect not has_recent_base(log, minute(60) + 1ms)
  expect not has_recent_base(log[1..], minute(30))
}

test "all that was reported is kept, and can be told from the estimates" (log: List<Logged>) {
  expect fill_in(log).map(entry => as_logged(entry)) == log
}

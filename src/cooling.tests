import ./advice { Reason }
import ./samples { estimated_at, minute, off_at, read_at, tiles_and_bowls }

// The kiln is shut off at minute 0 and has a lag of 10. The tiles may be opened below 100.
fn advice_at(now: Int, later: [Entry]) -> Advice {
  advise(tiles_and_bowls, [off_at(0)] + later, 0, minute(now))
}

fn reason_at(now: Int, later: [Entry]) -> Reason { advice_at(now, later).reason }

test "both levels have to be below the lowest limit in the load" {
  expect reason_at(600, [read_at(600, 99, 99)]) == :cool
  expect reason_at(600, [read_at(600, 100, 99)]) == :still_hot
  expect reason_at(600, [read_at(600, 99, 100)]) == :still_hot
  expect reason_at(600, [read_at(599, 99, 99), read_at(600, 120, 99)]) == :still_hot
}

test "a cool reading is good for ten minutes, and not if it's from the future" {
  expect reason_at(610, [read_at(600, 90, 90)]) == :cool
  expect reason_at(611, [read_at(600, 90, 90)]) == :needs_reading
  expect reason_at(599, [read_at(600, 90, 90)]) == :needs_reading
}

test "a reading counts only once the kiln's lag has passed" {
  expect advice_at(5, [read_at(5, 90, 90)])
    == Advice { reason: :coasting, next_reading_at: minute(10) }
  expect reason_at(10, [read_at(5, 90, 90)]) == :needs_reading
  expect reason_at(10, []) == :needs_reading
  expect reason_at(10, [read_at(10, 90, 90)]) == :cool
}

test "a reading from before the shut-off doesn't count, whatever the clock said" {
  log = [read_at(20, 90, 90), off_at(0)]
  expect advise(tiles_and_bowls, log, 1, minute(20)).reason == :needs_reading
}

test "a sudden drop has to be confirmed" {
  slip = [read_at(30, 980, 975), read_at(60, 95, 94)]
  expect reason_at(60, slip) == :sudden_drop
  expect reason_at(61, slip + [read_at(61, 950, 940)]) == :still_hot
  expect reason_at(61, slip + [read_at(61, 95, 94)]) == :cool
}

test "an estimate never shows that the kiln may be opened" {
  (base, missing) = (read_at(570, 105, 102), each(Level.all))
  cool = estimated_at(600, 95, 92, missing)
  expect advice_at(600, [base, cool])
    == Advice { reason: :needs_reading, next_reading_at: minute(600) }
  expect reason_at(601, [base, cool, read_at(601, 95, 92)]) == :cool
  expect reason_at(600, [read_at(599, 95, 92), cool]) == :needs_reading
  expect reason_at(600, [read_at(599, 95, 92), estimated_at(600, 103, 100, missing)]) == :still_hot
}

test "nor does it confirm a sudden drop" {
  slip = [read_at(30, 980, 975), estimated_at(60, 95, 90, each(Level.all)), read_at(61, 95, 90)]
  expect reason_at(61, slip) == :sudden_drop
  expect reason_at(62, slip + [read_at(62, 95, 90)]) == :cool
}

test "a level's drop counts from when it was last reported" {
  (bottom, reason) = each((90, Reason.cool), (89, :sudden_drop))
  log = [read_at(30, 200, 190), estimated_at(60, 140, 130, :bottom), read_at(90, 95, bottom)]
  expect reason_at(90, log) == reason
}

test "the next reading is when the kiln could first be cool" {
  falling = [read_at(500, 179, 170), read_at(560, 139, 130)]
  expect advice_at(560, falling).next_reading_at == minute(620)
  expect reason_at(620, falling) == :needs_reading
  expect advice_at(30, [read_at(30, 1000, 990)]).next_reading_at == minute(60)
}

test "a reading at a piece's maximum needs checking, at either level and however early or old" {
  (top, bottom) = each((1070, 1060), (1060, 1070))
  expect advice_at(5, [read_at(5, top, bottom)])
    == Advice { reason: :check_off, next_reading_at: minute(5) }
  expect reason_at(each(-5, 900), [read_at(5, top, bottom)]) == :check_off
  expect reason_at(6, [read_at(5, top, bottom), read_at(6, 1069, 1060)]) == :coasting
}

test "the hotter level has to lose 5 degrees in the 20 minutes after the first settled reading" {
  start = [read_at(9, 1030, 1030), read_at(10, 1039, 1036)]
  expect reason_at(29, start + [read_at(29, 1045, 1045)]) == :still_hot
  expect reason_at(30, start + [read_at(30, 1035, 1030)]) == :check_off
  expect reason_at(30, start + [read_at(30, 1000, 1035)]) == :check_off
  expect reason_at(30, start + [read_at(30, 1034, 1034)]) == :still_hot
  expect reason_at(90, start + [read_at(30, 1000, 1000), read_at(90, 1035, 1000)]) == :check_off
}

test "an estimate can show that a kiln needs checking" {
  expect reason_at(5, [estimated_at(5, 1070, 1060, each(Level.all))]) == :check_off
  first = each([read_at(10, 1039, 1036), estimated_at(10, 1039, 1036, :top)])
  expect reason_at(30, [first, estimated_at(30, 1035, 1032, :top)]) == :check_off
  expect reason_at(30, [first, estimated_at(30, 1034, 1031, :top)]) == :still_hot
}

test "an estimate that was too high doesn't hide that the kiln isn't cooling" {
  start = [estimated_at(10, 1060, 1020, :top), read_at(40, 1040, 1030)]
  expect reason_at(59, start + [read_at(59, 1040, 1035)]) == :still_hot
  expect reason_at(60, start + [read_at(60, 1036, 1035)]) == :check_off
  expect reason_at(60, start + [read_at(60, 1035, 1035)]) == :still_hot
}

test "a kiln that's cool enough to open needn't cool any further" {
  expect reason_at(40, [read_at(10, 100, 90), read_at(40, 100, 90)]) == :check_off
  expect reason_at(40, [read_at(10, 99, 90), read_at(40, 99, 90)]) == :cool
}

test "settled readings are at most half an hour apart until they span 20 minutes" {
  first = read_at(10, 939, 936)
  expect advice_at(29, [first, read_at(29, 930, 930)]).next_reading_at == minute(59)
  expect advice_at(30, [first, read_at(30, 930, 930)]).next_reading_at == minute(270)
}

test "and while the hotter level is in the glaze's table, which starts at 960" {
  (top, bottom, due) = each((960, 950, 70), (950, 960, 70), (959, 959, 280))
  expect advice_at(40, [read_at(10, 1000, 1000), read_at(40, top, bottom)]).next_reading_at
    == minute(due)
}

test "a kiln at 500 or more has to go on losing 15 degrees an hour" {
  sinking = [read_at(10, 1039, 1036), read_at(40, 560, 555)]
  expect reason_at(280, sinking + [read_at(280, 490, 501)]) == :check_off
  expect reason_at(280, sinking + [read_at(280, 490, 500)]) == :still_hot
  expect reason_at(300, sinking + [read_at(300, 500, 490)]) == :check_off
  expect reason_at(300, sinking + [estimated_at(300, 500, 495, each(Level.all))]) == :check_off
}

test "that's since the last settled reading that's at least 20 minutes older" {
  sinking = [read_at(10, 1039, 1036), estimated_at(280, 604, 600, :top), read_at(290, 650, 650)]
  expect reason_at(299, sinking + [read_at(299, 600, 600)]) == :still_hot
  expect reason_at(300, sinking + [read_at(300, 600, 600)]) == :check_off
  expect reason_at(310, sinking + [read_at(310, 600, 600)]) == :still_hot
  expect reason_at(29, [read_at(9, 600, 600), read_at(29, 600, 600)]) == :still_hot
}

// This is a limit of the rule, which LIMITS.md gives.
test "a kiln that loses 5 degrees and then levels off below 500 isn't noticed" {
  sinking = [read_at(10, 1039, 1036), read_at(280, 499, 499), read_at(520, 499, 499)]
  expect reason_at(520, sinking) == :still_hot
}

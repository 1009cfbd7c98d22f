import ./logbook { Reading, Report, Struck }
import ./samples { dial_at, drying, green, minute, off_at, read_at, tile, waive_at, with_holds }
import ./ware { Ware }

fn left_after(log: [Entry]) -> Int { progress(with_holds([drying]), log)[0].minutes_left }

test "a hold may end at the peak, but not above it" {
  at_peak = Hold { from: 1020, to: 1040, minutes: 5 }
  expect of_firing(with_holds([Hold { ..at_peak, to: 1041 }, at_peak])) == [at_peak]
}

test "holds with the same range become the longest of them, whichever comes first" {
  longer = Ware { ..tile, holds: [Hold { ..drying, minutes: 121 }] }
  (first, second) = each((green, longer), (longer, green))
  expect of_firing(Setup { ..with_holds([]), load: [first, second, first] }) == longer.holds
}

test "time counts while both levels are at or above the hold, however far" {
  expect left_after([]) == 120
  expect left_after([read_at(0, 80, 80), read_at(20, 900, 900)]) == 100
  (top, bottom) = each((79, 90), (90, 79))
  expect left_after([read_at(0, 90, 90), read_at(10, top, bottom), read_at(20, 90, 90)]) == 120
}

test "other reports don't interrupt a hold" {
  expect left_after([read_at(0, 90, 90), dial_at(5, 1), off_at(6), read_at(20, 90, 90)]) == 100
}

test "what's left is rounded up, but parts of a minute add up" {
  at = [0s, 59s, 60s].map(time => Entry { ..read_at(0, 90, 90), at: minute(0) + time })
  expect left_after(at[..2]) == 120 and left_after(at) == 119
}

test "setting the clock back takes no time from a hold, and adds none" {
  expect left_after([100, 120, 40, 50].map(at => read_at(at, 90, 90))) == 90
}

test "a waiver finishes only the hold with just its range" {
  (from, to, left) = each((80, 100, 0), (70, 100, 120), (80, 110, 120))
  expect left_after([waive_at(0, from, to)]) == left
}

type Gap = Int where 0 <= it <= 45
type NearHold = Int where 70 <= it <= 110
data Visit { gap: Gap, top: NearHold, bottom: NearHold, is_struck: Bool }

test "a hold has the minutes that a slow count gives it" (visits: List<Visit>) {
  var log = List<Entry>(), kept = List<(Int, Int)>(), now = 0
  for Visit { gap, top, bottom, is_struck } in visits {
    now += gap
    if is_struck {
      struck = Struck { reading: Report { top, bottom }, struck_by: "ann" }
      log.push(Entry { at: minute(now), by: "ann", event: :struck(struck) })
    } else {
      log.push(read_at(now, top, bottom))
      kept.push((now, min(top, bottom)))
    }
  }

  var left = 120
  for i in 1..kept.size {
    for passed in 0..(kept[i].0 - kept[i - 1].0) {
      if passed < 30 and kept[i - 1].1 >= 80 and kept[i].1 >= 80 and left > 0 { left -= 1 }
    }
  }

  expect left_after(log) == left
}

import ./glaze { percent }
import ./logbook { Report, Struck }
import ./samples { dial_at, majolica, minute, off_at, read_at }

fn percent_done(log: [Entry]) -> (Int, Int) {
  work = replay(log).work(majolica)
  (percent(work.top), percent(work.bottom))
}

test "each level gathers its own heat work" {
  expect percent_done([read_at(0, 1040, 1000)]) == (0, 0)
  expect percent_done([read_at(0, 1040, 1000), read_at(45, 1040, 1000)]) == (75, 25)
}

test "a reading that's struck out adds no heat work" {
  struck = Struck { reading: Report { top: 1400, bottom: 1400 }, struck_by: "ann" }
  slip = Entry { at: minute(10), by: "ann", event: :struck(struck) }
  expect percent_done([read_at(0, 1040, 1040), slip, read_at(30, 1040, 1040)]) == (50, 50)
}

test "setting the clock back takes no heat work away" {
  log = [100, 130, 70, 85].map(at => read_at(at, 1040, 1040))
  expect percent_done(log) == (75, 75)
}

test "the dial adds up over time, from 0 and until it's shut off" {
  history = replay([read_at(0, 20, 20), dial_at(10, 2), dial_at(20, 5), off_at(30)])
  expect history.setting() == 0
  expect history.dial_seconds_in(-600, 600) == 0
  expect history.dial_seconds_in(900, 1500) == 300 * 2 + 300 * 5
  expect history.dial_seconds_in(0, 9000) == 600 * 2 + 600 * 5
}

// Falling 50 degrees an hour from 1040 is worth 70%, and an hour at 1040 is worth 100%.
test "a kiln that's next read cold kept its heat until the latest shut-off" {
  (peak, cold) = (read_at(0, 1040, 1040), read_at(4_000, 20, 20))
  expect percent_done([peak, off_at(0), cold]) == (70, 70)
  expect percent_done([off_at(-60), peak, cold]) == (70, 70)
  expect percent_done([peak, off_at(30), cold]) == (120, 120)
  expect percent_done([peak, off_at(0), off_at(30), cold]) == (120, 120)
  expect percent_done([peak, off_at(0), dial_at(3_990, 1), cold]) == (70, 70)
}

test "a level moves steadily if it's still in the table, or the kiln wasn't shut off" {
  (peak, cold) = (read_at(0, 1040, 1040), read_at(4_000, 20, 20))
  expect percent_done([peak, off_at(0), read_at(600, 960, 959)]) == (441, 70)
  expect percent_done([peak, dial_at(0, 0), cold]) == (230, 230)
  expect percent_done([off_at(-60), dial_at(-30, 1), peak, cold]) == (230, 230)
}

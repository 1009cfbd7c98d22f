import ./history { replay }
import ./logbook { Entry }
import ./samples { dial_at, majolica, off_at, read_at }

fn earlier() -> History {
  climb = [read_at(0, 20, 20), dial_at(0, 3), read_at(100, 120, 100), read_at(101, 1040, 1000)]
  replay(climb + [read_at(161, 1040, 1000), off_at(161)])
}

fn ahead(log: [Entry]) -> (Int, Int)? {
  degrees_ahead(replay(log), earlier()).map(levels => (levels.top, levels.bottom))
}

test "two firings are compared at the same time after lighting" {
  expect ahead([read_at(0, 20, 20), dial_at(30, 3), read_at(80, 75, 50)]) == (5, -10)
  expect ahead([dial_at(0, 3), read_at(161, 1000, 1000)]) == (-40, 0)
}

test "there's nothing to compare before lighting, or beyond the earlier log" {
  expect ahead([]) is none
  expect ahead([read_at(0, 20, 20)]) is none
  expect ahead([dial_at(0, 3), read_at(162, 1000, 1000)]) is none
}

test "a course has the heating time, the hottest reading and the maturity" {
  expect course(earlier(), majolica) == Course {
    heating_minutes: 161,
    hottest: 1040,
    maturity_percent: Levels { top: 100, bottom: 33 },
  }

  expect course(replay([dial_at(0, 3)]), majolica).heating_minutes is none
}

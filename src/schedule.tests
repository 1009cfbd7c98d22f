import ./history { no_work }
import ./samples { bowl, majolica, tile }

fn plan_from(load: Load, top: Celsius, bottom: Celsius) -> Schedule {
  plan(load, majolica, Levels { top, bottom }, no_work)
}

test "each stretch goes at the rate of the piece that's most delicate there" {
  expect plan_from([tile, bowl], 20, 20).legs == [
    Leg { from: 20, to: 200, rate: 60, minutes: 180 },
    Leg { from: 200, to: 540, rate: 100, minutes: 204 },
    Leg { from: 540, to: 600, rate: 70, minutes: 52 },
    Leg { from: 600, to: 1040, rate: 100, minutes: 264 },
  ]
}

test "a slow zone lasts until the cooler level is through it, whichever that is" {
  (top, bottom) = each((610, 580), (580, 610))
  expect plan_from([tile], top, bottom).legs[0] == Leg { from: 610, to: 630, rate: 70, minutes: 18 }
}

test "the soak is what's left of the cooler level's heat work" {
  at_peak = Levels<Celsius> { top: 1040, bottom: 1040 }
  work = Levels<Int> { top: mature * 3 / 4, bottom: mature / 2 }
  expect plan([tile], majolica, at_peak, work) == Schedule { legs: [], soak_minutes: 30 }

  // Twenty minutes from 960 to 1000 do 7.2% of the work, and twenty more to 1040 do 22.2%.
  expect plan_from([tile], 900, 900).soak_minutes == 43
}

test "the soak ends before the hotter level is overfired" {
  expect plan_from([tile], 1040, 900).soak_minutes == 90
}

// The lowest limit of any piece at any of these temperatures, found one degree at a time.
fn lowest_limit(load: Load, temperatures: [Int]) -> Int {
  limits = load.flat_map(ware => {
    zones = ware.slow_zones.filter(zone => temperatures.any(at => zone.from <= at < zone.to))
    zones.map(zone => Int(zone.max_rate)) + [ware.max_rate]
  })

  limits.min() else panic("a load isn't empty")
}

type Spread = Int where 0 <= it <= 40
type Start = Int where 0 <= it <= 1_100

test "the plan is no slower than it has to be" (load: Load, start: Start, spread: Spread) {
  for leg in plan_from(load, start, start - spread).legs {
    for at in [leg.from, (leg.from + leg.to) / 2, leg.to - 1] {
      expect leg.rate == lowest_limit(load, List.filled_by(spread + 1, i => at - i))
    }
  }
}

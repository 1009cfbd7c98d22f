// How time at each temperature matures a glaze.
import json { Json }
import ./units { Celsius, max_celsius }

// Heat work is counted in billionths of what matures the glaze.
pub const mature = 1_000_000_000

// From a minute to a week.
pub type HoldMinutes = Int where 1 <= it <= 10_080

// The glaze matures if it's held at this temperature for this long.
pub data Hold { temperature: Celsius, minutes: HoldMinutes }

pub type MaturingTable = List<Hold>
  where 1 <= it.size <= 40 and is_in_order(it),
    "needs 1 to 40 rows, each hotter and no slower than the one before"

pub type OverfiredPercent = Int where 100 < it <= 1_000

// A firing climbs to `peak` and soaks there. The glaze is spoiled by `overfired_percent` of the
// heat work that matures it.
pub data Glaze { maturing: MaturingTable, peak: Celsius, overfired_percent: OverfiredPercent = 150 }
  where maturing[0].temperature <= peak <= maturing[maturing.size - 1].temperature,
    "peak must be within the table's temperatures"

pub Glaze is Json

fn is_in_order(holds: [Hold]) -> Bool {
  every i in 1..holds.size {
    holds[i - 1].temperature < holds[i].temperature and holds[i - 1].minutes >= holds[i].minutes
  }
}

pub fn percent(work: Int) -> Int { work / (mature / 100) }

// The heat work that overfires the glaze.
pub fn Glaze.overfired(self) -> Int { @overfired_percent * (mature / 100) }

// Rounded up, so that the hold's minutes are enough.
fn Hold.speed(self) -> Int { mature.ceil_div(@minutes * 60) }

// The heat work that a second at this temperature adds. It's nothing below the table, follows a
// straight line between two rows, and stays at the last row's above it.
pub fn Glaze.speed_at(self, temperature: Int) -> Int {
  claim result >= 0

  row = @maturing.find_last_where(hold => hold.temperature <= temperature) else return 0
  @speed_from_row(row, temperature)
}

fn Glaze.speed_from_row(self, row: Size, temperature: Int) -> Int {
  below = @maturing[row]
  above = @maturing.get(row + 1) else return below.speed()
  gain = (above.speed() - below.speed()) * (temperature - below.temperature)
  below.speed() + gain / (above.temperature - below.temperature)
}

// The heat work of a steady climb or fall from one temperature to another.
pub fn Glaze.work(self, from: Int, to: Int, seconds: Int) -> Int {
  (low, high) = (min(from, to), max(from, to))
  if low == high { return @speed_at(low) * seconds }

  // The area under the speed, as a trapezoid for each row.
  var twice_area = 0
  for row, hold in @maturing {
    start = max(low, hold.temperature)
    end = min(high, @maturing.get(row + 1)?.temperature else max_celsius)
    if start < end {
      twice_area += (@speed_from_row(row, start) + @speed_from_row(row, end)) * (end - start)
    }
  }

  twice_area / (2 * (high - low)) * seconds
}

// How long it takes to add this much heat work, or none if the temperature is too low to add any.
pub fn Glaze.minutes_for(self, work: Int, temperature: Int) -> Int? {
  if work <= 0 { return 0 }
  speed = @speed_at(temperature)
  if speed == 0 { none } else { work.ceil_div(speed * 60) }
}

// How time at each temperature matures a glaze.
import json { Json }
import ./units { Celsius, max_celsius }

// Heat work is counted in billionths of what matures the glaze.
pub const mature = 1_000_000_000

// From a minute to a week.
pub type MaturingMinutes = Int where 1 <= it <= 10_080

// The glaze matures if it's held at this temperature for this long.
pub data MaturingRow { temperature: Celsius, minutes: MaturingMinutes }

pub type MaturingTable = List<MaturingRow>
  where 1 <= it.size <= 40 and is_in_order(it),
    "needs 1 to 40 rows, each hotter and no slower than the one before"

pub type OverfiredPercent = Int where 100 < it <= 1_000

// A firing climbs to `peak` and soaks there. The glaze is spoiled by `overfired_percent` of the
// heat work that matures it.
pub data Glaze { maturing: MaturingTable, peak: Celsius, overfired_percent: OverfiredPercent = 150 }
  where maturing[0].temperature <= peak <= maturing[maturing.size - 1].temperature,
    "peak must be within the table's temperatures"

pub Glaze is Json

fn is_in_order(rows: [MaturingRow]) -> Bool {
  every i in 1..rows.size {
    rows[i - 1].temperature < rows[i].temperature and rows[i - 1].minutes >= rows[i].minutes
  }
}

pub fn percent(work: Int) -> Int { work / (mature / 100) }

// The heat work that overfires the glaze.
pub fn Glaze.overfired(self) -> Int { @overfired_percent * (mature / 100) }

// Rounded up, so that the row's minutes are enough.
fn MaturingRow.speed(self) -> Int { mature.ceil_div(@minutes * 60) }

// What the master's table says of a second at this temperature, however its gaps are filled in.
// It's worth at least as much as in the row below, and at most as much as in the row above.
pub spec fn Glaze.least_speed(self, temperature: Int) -> Int {
  claim result >= 0

  row = @maturing.find_last_where(each => each.temperature <= temperature) else return 0
  mature.ceil_div(@maturing[row].minutes * 60)
}

pub spec fn Glaze.most_speed(self, temperature: Int) -> Int {
  claim result >= 0

  if temperature < @maturing[0].temperature { return 0 }
  row = @maturing.find_where(each => each.temperature >= temperature) else (@maturing.size - 1)
  mature.ceil_div(@maturing[row].minutes * 60)
}

proof fn rows_get_quicker(rows: MaturingTable) {
  claim every later in 0..rows.size {
    every earlier in 0..later {
      rows[earlier].temperature < rows[later].temperature
        and rows[earlier].speed() <= rows[later].speed()
    }
  }

  prove every later in 0..rows.size {
    every earlier in 0..later {
      rows[earlier].temperature < rows[later].temperature
        and rows[earlier].speed() <= rows[later].speed()
    }
  }
}

// The heat work that a second at this temperature adds. It's nothing below the table, follows a
// straight line between two rows, and stays at the last row's above it.
pub fn Glaze.speed_at(self, temperature: Int) -> Int {
  claim result >= 0
  claim @least_speed(temperature) <= result <= @most_speed(temperature)

  proof rows_get_quicker(@maturing)
  row = @maturing.find_last_where(each => each.temperature <= temperature) else return 0
  @speed_from_row(row, temperature)
}

fn Glaze.speed_from_row(self, row: Size, temperature: Int) -> Int {
  require row < @maturing.size
  claim if row == @maturing.size - 1 or temperature == @maturing[row].temperature {
    result == @maturing[row].speed()
  } else if @maturing[row].temperature <= temperature <= @maturing[row + 1].temperature {
    @maturing[row].speed() <= result <= @maturing[row + 1].speed()
  }

  below = @maturing[row]
  above = @maturing.get(row + 1) else return below.speed()
  gain = (above.speed() - below.speed()) * (temperature - below.temperature)
  below.speed() + gain / (above.temperature - below.temperature)
}

// The heat work of a steady climb or fall from one temperature to another.
pub fn Glaze.work(self, from: Int, to: Int, seconds: Int) -> Int {
  claim if seconds >= 0 {
    @least_speed(min(from, to)) * seconds <= result <= @most_speed(max(from, to)) * seconds
  }

  @mean_speed(min(from, to), max(from, to)) * seconds
}

fn Glaze.mean_speed(self, low: Int, high: Int) -> Int {
  require low <= high <= max_celsius
  claim @least_speed(low) <= result <= @most_speed(high)

  if low == high { return @speed_at(low) }
  spec least = @least_speed(low)
  spec most = @most_speed(high)
  proof rows_get_quicker(@maturing)

  // The area under the speed, as a trapezoid for each row.
  var twice_area = 0
  spec var covered = 0
  for position, row in @maturing {
    invariant covered == max(
      min(high, @maturing.get(position)?.temperature else max_celsius)
        - max(low, @maturing[0].temperature),
      0,
    )
    invariant 2 * least * covered <= twice_area <= 2 * most * covered

    start = max(low, row.temperature)
    end = min(high, @maturing.get(position + 1)?.temperature else max_celsius)
    if start < end {
      sides = @speed_from_row(position, start) + @speed_from_row(position, end)
      prove 2 * least <= sides <= 2 * most
      twice_area += sides * (end - start)
      spec covered += end - start
    }
  }

  prove covered <= high - low and (least == 0 or covered == high - low)
  twice_area / (2 * (high - low))
}

// How long it takes to add this much heat work, or none if the temperature is too low to add any.
pub fn Glaze.minutes_for(self, work: Int, temperature: Int) -> Int? {
  if work <= 0 { return 0 }
  speed = @speed_at(temperature)
  if speed == 0 { none } else { work.ceil_div(speed * 60) }
}

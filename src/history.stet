// A log laid out on a timeline, for the sums over temperatures and settings. Its seconds count from
// the log's first entry, and stand still where the clock was set back.
import ./glaze { Glaze }
import ./kiln { slowest_cooling }
import ./logbook { Entry, Reading, Setting, is_last_reading, reported_setting }
import ./maturity_spec { Point, is_fair_sum, micros_spanned, track }
import ./units { Level, Levels }

pub const no_work = Levels<Int> { top: 0, bottom: 0 }

// If the kiln was shut off at any time since the sample before, `shut_off` is the second of the
// latest shut-off, which may be earlier than that sample.
pub data Sample { second: Int, reading: Reading, shut_off: Int? }

// `dial_seconds` is the setting added up over every second before this change.
pub data DialChange { second: Int, setting: Setting, dial_seconds: Int }

pub type History {
  pub readonly samples: List<Sample> = [],
  pub readonly changes: List<DialChange> = [],
}
  claim every i in 1..@samples.size { @samples[i - 1].second <= @samples[i].second }

pub spec fn History.points(self, level: Level) -> [Point] {
  @samples.map(sample => Point {
    second: sample.second,
    degrees: level.pick(sample.reading.top, sample.reading.bottom),
  })
}

pub fn replay(log: [Entry]) -> History {
  claim result.setting() == reported_setting(log)
  claim result.ends_as(log)
  claim result.points(:top) == track(log, :top) and result.points(:bottom) == track(log, :bottom)

  var history = History {}, micros = 0, is_off = false
  var shut_off: Int? = none
  for position, entry in log {
    invariant micros == micros_spanned(log[..position])

    if position > 0 { micros += max((entry.at - log[position - 1].at).micros(), 0) }
    second = micros / 1_000_000
    match entry.event {
      :reading(reading) => {
        history.samples.push(Sample { second, reading, shut_off })
        if not is_off { shut_off = none }
      }
      :dial(turn) => {
        history.set_dial(second, turn.setting)
        if turn.setting > 0 { is_off = false }
      }
      :shut_off => {
        history.set_dial(second, 0)
        (is_off, shut_off) = (true, second)
      }
      :struck(_) | :offered(_) | :withdrawn | :accepted | :waived(_) => {}
    }
  }

  history
}

// The last sample is the log's last reading.
pub spec fn History.ends_as(self, log: [Entry]) -> Bool {
  every position in 0..log.size {
    if is_last_reading(log, position) and log[position].event is :reading(reading) {
      @samples.last() is some(sample) and sample.reading == reading
    }
  }
}

fn History.set_dial(edit self, second: Int, setting: Setting) {
  if setting == @setting() { return }
  @changes.push(DialChange { second, setting, dial_seconds: @dial_seconds(second) })
}

// The last sample that was taken at least this long before another.
pub fn History.sample_before(self, later: Sample, seconds: Int) -> Sample? {
  count = @samples.partition_point(sample => sample.second <= later.second - seconds)
  @samples[..count].last()
}

// The changes of the dial that could have had an effect on this sample.
pub fn History.changes_before(self, sample: Sample) -> [DialChange] {
  @changes[..@changes.partition_point(change => change.second < sample.second)]
}

// Whether the dial was turned down at any second in from..to.
pub fn History.was_turned_down_in(self, from: Int, to: Int) -> Bool {
  first = @changes.partition_point(change => change.second < from)
  end = @changes.partition_point(change => change.second < to)
  any i in max(first, 1)..end { @changes[i].setting < @changes[i - 1].setting }
}

// Where the dial is now. It starts at 0.
pub fn History.setting(self) -> Setting { @changes.last()?.setting else 0 }

// The dial's setting, added up over each second in from..to.
pub fn History.dial_seconds_in(self, from: Int, to: Int) -> Int {
  @dial_seconds(to) - @dial_seconds(from)
}

fn History.dial_seconds(self, until: Int) -> Int {
  count = @changes.partition_point(change => change.second <= until)
  last = @changes[..count].last() else return 0
  last.dial_seconds + last.setting * (until - last.second)
}

// The heat work at each level up to the latest reading.
pub fn History.work(self, glaze: Glaze) -> Levels<Int> {
  claim is_fair_sum(result.top, glaze, @points(:top))
  claim is_fair_sum(result.bottom, glaze, @points(:bottom))

  var work = no_work
  for i in 1..@samples.size {
    invariant is_fair_sum(work.top, glaze, @points(:top)[..min(i, @samples.size)])
    invariant is_fair_sum(work.bottom, glaze, @points(:bottom)[..min(i, @samples.size)])

    (before, after) = (@samples[i - 1], @samples[i])
    seconds = after.second - before.second
    until_off = after.shut_off.map(second => max(second - before.second, 0))
    work.top += work_between(glaze, before.reading.top, after.reading.top, seconds, until_off)
    work.bottom += work_between(
      glaze, before.reading.bottom, after.reading.bottom, seconds, until_off,
    )
  }

  work
}

// A level is taken to move steadily from one reading to the next. But if the kiln was shut off and
// the level has left the glaze's table, it may have done so long ago. Then it gains at most what
// it would by keeping its heat for the seconds `until_off`, and then cooling as slowly as any kiln.
fn work_between(glaze: Glaze, from: Int, to: Int, seconds: Int, until_off: Int?) -> Int {
  steady = glaze.work(from, to, seconds)
  coolest = glaze.maturing[0].temperature
  if until_off is some(kept) and to < coolest <= from {
    cooling = glaze.work(from, coolest, (from - coolest) * 3600 / slowest_cooling)
    return min(steady, glaze.work(from, from, kept) + cooling)
  }

  steady
}

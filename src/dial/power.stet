// Tells failing power from a need for more heat. One measure of the rate can't, so these hold it
// against the heat that the kiln was losing earlier.
import ../history { History, Sample }
import ../kiln { Kiln }
import ../logbook { Entry, Reading, Setting, latest_reading }
import ../setup { Setup }
import ../units { Rate }
import ../ware { safe_rate }
import ./feedback { longest_wait, most_rounding, shortest_measure }
import ./limits { rate_for_hold }
import ./trends { Trend, is_settling, measure, seconds_felt, shown_trend }
import ../holds

// The temperature at which a kiln loses no heat.
const room_temperature = 20

// The degrees an hour that a kiln may be losing.
data Loss { least: Int, most: Int }

// What a loss at one sample becomes at another. It goes with the kiln's rise above the room, or at
// most with the square of that.
fn carry(lost: Int, from: Sample, to: Sample) -> Loss {
  then = max(from.reading.high() - room_temperature, 1)
  now = max(to.reading.high() - room_temperature, 1)
  (in_step, squared) = (max(lost, 0) * now / then, max(lost, 0) * now * now / (then * then))
  Loss { least: min(in_step, squared), most: max(in_step, squared) }
}

// Dips in the power

// A dip in the power would make every setting seem slower than it will be once that's over. So
// after one, `at_zero` goes by the heat that the kiln was losing before. For as long as the kiln is
// cooling, `usual_setting` keeps the dial down instead.
pub fn expected_trend(history: History, kiln: Kiln, latest: Sample) -> Trend {
  // Allowing for a dip never makes a setting seem gentler than the readings show it to be.
  claim result.at_zero >= shown_trend(history, kiln, latest).at_zero

  shown = shown_trend(history, kiln, latest)
  if shown.rate < 0 { return shown }
  lost = loss_despite_dip(history, kiln, latest, shown) else return shown
  Trend { ..shown, at_zero: -lost }
}

// Earlier losses are measured over half an hour each, and end 20 minutes apart. Three of them reach
// back to before a cut for as long as that shows in the rate.
const earlier_measure = 1800
const earlier_by = 1200
const earlier_count = 3

// Rounding and the lag can make a kiln seem to lose this many more degrees an hour than it does.
const doubt = 20

// If the kiln seems to be losing far more heat than it lately did, its power has dipped. This is
// then the least that it's really losing.
fn loss_despite_dip(history: History, kiln: Kiln, latest: Sample, shown: Trend) -> Int? {
  // A kiln that was just turned down may be slowing sooner than its lag suggests.
  setting = history.changes_before(latest).last()?.setting else 0
  seeming = min(-shown.at_zero, kiln.rate_per_step * setting - shown.rate)

  losses = earlier_losses(history, kiln, latest)
  losses.filter(loss => seeming > loss.most + doubt).map(loss => loss.least).min()
}

// What the kiln should be losing now, by each of its last measures that can be trusted.
fn earlier_losses(history: History, kiln: Kiln, latest: Sample) -> List<Loss> {
  var earlier = latest, counted = 0, losses = List<Loss>()
  while counted < earlier_count {
    earlier = history.sample_before(earlier, earlier_by) else break
    then = measure(history, kiln, earlier, earlier_measure) else break

    // A kiln that was cooling may have been without power already, so look further back.
    if then.rate < 0 { continue }
    counted += 1

    // Heat that lingers after a turn down makes the loss seem too small.
    since = earlier.second - earlier_measure - 3 * kiln.lag_minutes * 60
    if not history.was_turned_down_in(since, earlier.second) {
      losses.push(carry(-then.at_zero, earlier, latest))
    }
  }

  losses
}

// Kilns that are cooling

// A kiln that can reach the peak never needs more than this, since it loses less heat when it's
// cooler. If it seems to, its power has failed, and it would race when that came back.
pub fn highest_needed(setup: Setup, now: Reading, planned: Rate) -> Int {
  Kiln { dial_steps, rate_per_step, .. } = setup.kiln
  most_lost = dial_steps * rate_per_step * max(now.high() - room_temperature, 0)
    / max(setup.glaze.peak - room_temperature, 1)
  min((planned + most_lost) / rate_per_step, dial_steps)
}

// The setting that would give the planned rate if the kiln worked as it did when it was a little
// cooler. Failing power looks like a need for more heat, and this keeps the dial from chasing it.
pub fn usual_setting(
  setup: Setup,
  history: History,
  latest: Sample,
  trend: Trend,
  planned: Rate,
) -> Int? {
  // A kiln that has kept its heat for an hour has power, and may simply need more than it did.
  if has_kept_its_heat(history, latest) { return none }

  rate = rate_on_return(setup, latest.reading, trend, planned)
  then = measure_when_cooler(history, setup.kiln, latest)
    else return hot_start_setting(history, setup.kiln, latest, rate)
  max(then.setting_for(setup.kiln, rate), 0)
}

// The rate that will be safe if the power comes back before the next reading can tell. By then, a
// kiln that's cooling may have sunk into a slow zone.
fn rate_on_return(setup: Setup, now: Reading, trend: Trend, planned: Rate) -> Rate {
  fall = max(-trend.rate, 0) * (longest_wait + setup.kiln.lag_minutes) / 60
  min(planned, safe_rate(setup.load, now.low() - fall, now.high()))
}

// Whether the kiln has stayed where it is for an hour. Every reading counts, since one that climbed
// and then lost its power is soon back where it was.
fn has_kept_its_heat(history: History, latest: Sample) -> Bool {
  hour_ago = history.sample_before(latest, 3600) else return false
  history.samples.all(sample => {
    sample.second < hour_ago.second or (sample.reading.high() - latest.reading.high()).abs() <= 5
  })
}

// How the kiln was moving when it was last a little cooler, if it has been.
fn measure_when_cooler(history: History, kiln: Kiln, latest: Sample) -> Trend? {
  degrees = latest.reading.high()
  measure(
    history,
    kiln,
    try history.samples.last_where(each => each.reading.high() <= degrees - 15),
  )
}

// Whether a hold has lately kept the dial below `usual`, the setting at which the kiln should
// climb, so that cooling is no sign of failing power. That hold may be finished by now.
pub fn has_cooled_for_hold(
  setup: Setup,
  log: [Entry],
  history: History,
  latest: Sample,
  planned: Rate,
  usual: Setting,
) -> Bool {
  seconds = seconds_felt(history, setup.kiln, latest)
  if history.dial_seconds_in(latest.second - seconds, latest.second) >= max(usual, 1) * seconds {
    return false
  }

  since = (latest_reading(log) else panic("the log has a reading")).at - 1s * seconds
  start = log.find_last_where(entry => entry.event is :reading(_) and entry.at <= since) else 0
  hold = holds.current(setup, log[..start]) else return false
  log[start..].any(entry => {
    entry.event is :reading(reading) and rate_for_hold(setup.kiln, hold, reading) < planned
  })
}

// Whether the kiln was cooling until just now, and has since risen or first answered its dial. It's
// then climbing faster than was measured.
pub fn is_picking_up(history: History, kiln: Kiln, latest: Sample) -> Bool {
  earlier = history.sample_before(latest, shortest_measure) else return false
  was_cooling = measure(history, kiln, earlier) is some(then) and then.rate < 0
  has_risen = latest.reading.high() > earlier.reading.high()
  was_cooling and (has_risen or has_first_answered(history, kiln, earlier, latest))
}

// Kilns that may have started hot

// With nothing to compare with, a kiln that's cooling may only have started hot. Until the dial
// slows that cooling, it gets no more than would be safe if its power had been off all along.
fn hot_start_setting(history: History, kiln: Kiln, latest: Sample, planned: Rate) -> Int? {
  // A turn up has to show first, even if it has been followed by a turn down since the reading.
  turns = history.changes_before(latest).size
  if any count in turns..=history.changes.size {
    is_settling(history.changes[..count], kiln, latest)
  } {
    return none
  }

  cooling = try unanswered_cooling(history, kiln, latest)
  step = kiln.rate_per_step

  // A kiln with power would climb at `enough`, so one that's been turned up that far needs no more
  // to show that it has none. Even a coarse dial has to be tried there.
  enough = (cooling + max(planned / 2, step)).ceil_div(step)
  most = max((cooling + planned) / step, enough)
  if turns > 1 and history.setting() >= enough { min(history.setting(), most) } else { most }
}

// Whether a kiln that may have started hot first answered its dial between these samples.
fn has_first_answered(history: History, kiln: Kiln, earlier: Sample, latest: Sample) -> Bool {
  may_have_started_hot = measure_when_cooler(history, kiln, latest) is none
  if not may_have_started_hot { return false }

  was_unanswered = unanswered_cooling(history, kiln, earlier) is not none
  was_unanswered and unanswered_cooling(history, kiln, latest) is none
}

// How fast the kiln is cooling, unless that's clearly slower than it once was, which only heat from
// its dial could explain.
fn unanswered_cooling(history: History, kiln: Kiln, latest: Sample) -> Int? {
  now = try measure(history, kiln, latest)
  cooling = -now.rate
  if cooling <= 0 { return none }

  // Readings that wander can seem to slow it a little, so a high dial has to do more than that.
  from_dial = now.rate - now.at_zero
  clearly = max(2 * most_rounding, from_dial / 4)
  has_slowed = history.samples.any(earlier => {
    earlier.second < latest.second
      and measure(history, kiln, earlier) is some(then)
      and cooling + clearly < carry(-then.rate, earlier, latest).least
  })

  if has_slowed { none } else { cooling }
}

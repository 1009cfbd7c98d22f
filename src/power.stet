// Tells failing power from a need for more heat. One measure of the rate can't, so these hold it
// against the heat that the kiln was losing earlier.
import ./history { History, Sample }
import ./kiln { Kiln }
import ./dial { Trend, measure, most_rounding, room_temperature }

// The degrees an hour that a kiln may be losing.
data Loss { least: Int, most: Int }

// What a loss at one sample becomes at another. It goes with the kiln's rise above the room, or at
// most with the square of that.
fn carry(lost: Int, from: Sample, to: Sample) -> Loss {
  then = max(from.reading.high() - room_temperature, 1)
  now = max(to.reading.high() - room_temperature, 1)
  (in_step, squared) = (max(lost, 0) * now / then, max(lost, 0) * now * now / (then * then))
  Loss { least: min(in_step, squared), most: max(in_step, squared) }
}

// Earlier losses are measured over half an hour each, and end 20 minutes apart. Three of them reach
// back to before a cut for as long as that shows in the rate.
const earlier_measure = 1800
const earlier_by = 1200
const earlier_count = 3

// Rounding and the lag can make a kiln seem to lose this many more degrees an hour than it does.
const doubt = 20

// If the kiln seems to be losing far more heat than it lately did, its power has dipped. This is
// then the least that it's really losing.
pub fn loss_despite_dip(history: History, kiln: Kiln, latest: Sample, shown: Trend) -> Int? {
  // A kiln that was just turned down may be slowing sooner than its lag suggests.
  setting = history.changes_before(latest).last()?.setting else 0
  seeming = min(-shown.at_zero, kiln.rate_per_step * setting - shown.rate)

  losses = earlier_losses(history, kiln, latest)
  losses.filter(loss => seeming > loss.most + doubt).map(loss => loss.least).min()
}

// What the kiln should be losing now, by each of its last measures that can be trusted.
fn earlier_losses(history: History, kiln: Kiln, latest: Sample) -> List<Loss> {
  var earlier = latest, counted = 0, losses = List<Loss>()
  while counted < earlier_count {
    earlier = history.sample_before(earlier, earlier_by) else break
    then = measure(history, kiln, earlier, earlier_measure) else break

    // A kiln that was cooling may have been without power already, so look further back.
    if then.rate < 0 { continue }
    counted += 1

    // Heat that lingers after a turn down makes the loss seem too small.
    since = earlier.second - earlier_measure - 3 * kiln.lag_minutes * 60
    if not history.was_turned_down_in(since, earlier.second) {
      losses.push(carry(-then.at_zero, earlier, latest))
    }
  }

  losses
}

// How the kiln was moving when it was last a little cooler, if it has been.
pub fn measure_when_cooler(history: History, kiln: Kiln, latest: Sample) -> Trend? {
  degrees = latest.reading.high()
  measure(
    history,
    kiln,
    try history.samples.last_where(each => each.reading.high() <= degrees - 15),
  )
}

// How fast the kiln is cooling, unless that's clearly slower than it once was, which only heat from
// its dial could explain.
pub fn unanswered_cooling(history: History, kiln: Kiln, latest: Sample) -> Int? {
  now = try measure(history, kiln, latest)
  cooling = -now.rate
  if cooling <= 0 { return none }

  // Readings that wander can seem to slow it a little, so a high dial has to do more than that.
  from_dial = now.rate - now.at_zero
  clearly = max(2 * most_rounding, from_dial / 4)
  has_slowed = history.samples.any(earlier => {
    earlier.second < latest.second
      and measure(history, kiln, earlier) is some(then)
      and cooling + clearly < carry(-then.rate, earlier, latest).least
  })

  if has_slowed { none } else { cooling }
}

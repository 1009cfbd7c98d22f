# Limits and measurements
This page says where the advice can go wrong, beyond the main limits that README.md gives. `tile`,
`green`, `white` and `big` are README.md's, and "the tiles" are a load of `tile`. Every figure comes
from a model kiln, and none from a real one.

## What was tried
Model kilns were fired with four loads, lags of 3 to 30 minutes (and 45 for three of the loads), and
levels up to 50 degrees apart.
- **With exact readings,** they kept to the limits, the hotter level matured without overfiring, and
  `mature` was true of both. Other glazes can leave both levels short, as shown below.
- **With readings up to 3 degrees off,** the hotter level may get up to 8% more than it should. Those
  readings can also take the climb over a limit, by less than one step of the dial. So can a power cut,
  as "Power cuts" says.
- **With a lag under 5,** about one model firing in 2,000 entered a slow zone up to 2 degrees an hour
  too fast, since readings are whole degrees. That happens with holds or without.
- **The endings** were also tried in kilns that lose heat half as fast, with lags of up to 30, and the
  climb with slow zones around the peak. None that went off was told `check_off`.
- **Reading one level,** and both only when that's asked for, was tried on the tiles with two holds,
  lags of 3 to 20 and levels up to 1% apart. They kept every limit and hold, and ended as told. Their
  gap changes slowly, and a real kiln's may not.
- **A learned lag** is usually within a third of the true one, or nine minutes if the readings wander.
  But a short firing in a sluggish kiln has given twice the true lag, and a brief power cut 1 minute
  for 5. With wandering readings, about half of the firings teach it nothing.

## How the glaze ends up
Only `mature` means that both levels should end mature. With `overfiring`, both may fall short. These
figures are from model kilns that lose about 230 degrees an hour at the peak, with `tile` and `white`:

| The bottom is cooler by | Lag in minutes | Reason | The bottom ends at |
|-|-|-|-|
| 0 degrees | 3 to 45 | `mature` | 105 to 135% |
| 10 | 3 to 10 | `mature` | 105 to 110% |
| 10 | 30 | `overfiring` | 85 to 105% |
| 10 | 45 | `overfiring` | 75 to 95% |
| 30 | 3 to 45 | `overfiring` | Under 60% |

`overfiring` allows for the slowest likely cooling, and a kiln usually gains less than that. So even
the hotter level can fall short if much of the glaze's heat comes after the shut-off, or there's little
room between mature and overfired. That's likeliest with a glaze that matures in about the kiln's lag
or less, a kiln that holds its heat well, or a low `overfired_percent`. In an even model kiln that
loses 120 degrees an hour at the peak, each of these is shut off as `overfiring`:

| Glaze | `overfired_percent` | Lag in minutes | Both levels end at about |
|-|-|-|-|
| 60 minutes at 1000, 20 at 1040 and 8 at 1080 | 150 | 20 | 80% |
| The same | 150 | 30 | 60% |
| The same | 150 | 45 | 10% |
| `white` | 110 | 30 | 75% |

So an uneven, sluggish or well-insulated kiln needs a slower glaze, or one with a higher
`overfired_percent`. A lag of up to 90 minutes is accepted, but don't rely on the advice above 45.
There it can underfire or overfire either level, or stall below the glaze's table, as it can above 30
for a glaze that matures in 20 minutes. A lag that's entered too short can overfire, and can take the
climb well over a limit, and one that's too long can underfire. A power cut just before the end can
also overfire, and so can a kiln that loses less than about 70 degrees an hour at the peak. The dial
stays where it's left, so a late reading can miss a slow zone or the end. A peak within a few degrees
of a piece's maximum can end as `too_hot`.

## A glaze that peaks at its first row
A glaze doesn't mature below its table, so whole degrees can't show what it gains in a kiln that hovers
at the first row. So if the peak is less than 7 degrees above that row, as it is for any glaze with one
row, the soak is kept between about 3 and 10 degrees above the row.

Such a load gets 409 `no_room_to_soak` unless every piece's `max_temperature` is above the first row by
at least 11 degrees, and by at least 3 + (`rate_per_step` + 6) × (`lag_minutes` + 10) / 60. That's 12 for
`big`. It gets `dial_too_coarse` if a slow zone that starts within those degrees is slower than one step.

Even model kilns with steps of up to 20 and lags of up to 20 ended `mature`, with 100 to 150%, in all but
one firing in 10,000. Those had little room below the maximum, and fell short. The limits are:
- **Coarse or sluggish kilns swing further.** `big` reached 10 degrees above the row, and 14 with a lag of
  30. Steps of 40 reached 17.
- **The levels have to be close.** A bottom that's 10 degrees cooler stays below the table, and gets
  nothing before the top is `overfiring`. With 3 degrees, the bottom ended as low as 88% and the top as
  high as 161%. A peak that's further into the table avoids that.
- **So do the readings.** If they're up to 3 degrees off, a glaze with one row ended anywhere from
  76 to 236%.

## Power cuts
A short cut looks just like a need for more heat, so the dial goes by one cautious rule. If a kiln that
isn't cooling seems to lose over 20 degrees an hour more than it could by its last hour and a half of
climbing, that's taken for a dip in the power. The dial is then set for the heat that it was losing
before. The power is only named if the kiln cools, so a short cut may pass without a word.

That can't settle every cut. A small dip hides in the rounding, and the rule has nothing to go by in a
firing's first hour, or soon after a turn down. These are the most degrees an hour by which model kilns
passed a limit, with one cut and exact readings. Kilns are given as steps / rate per step / lag:

| Kilns | Cuts | Worst | Over by a step or more |
|-|-|-|-|
| `big`, 20 / 20 / 5, 40 / 10 / 5 and 40 / 10 / 10, with the tiles | Up to 4 hours | 5, 9, 5 and 4 | Never |
| Steps of 10 to 20 and lags of 1 to 30, with the tiles | Up to 2 hours | 16 | None of 400,000 |
| Those with five loads, and other losses and kinds of lag | Up to 20 minutes | 14 | 2 of 400,000 |
| The same | Up to 4 hours | 23 | 34 of 400,000 |
| The same, with steps of 4 to 9 | Up to 4 hours | 17 | 72 of 100,000 |

## Starting in a hot kiln
A hot kiln cools at first, since the first turn supposes that it loses no heat. It's then turned up until
it climbs. Until the dial has slowed the cooling, it gets about as much as would be safe if the power had
been off all along. If that makes no difference, you're told `losing_heat` or `has_cooled`.

With exact readings and the tiles, a model of `big` climbed within two hours from any start, kept every
limit, and was never blamed. With no power, from 200 or more, it was blamed within 130 minutes, and passed
no limit by 8 degrees an hour when the power came back. The limits are:
- **It takes several lags.** With other loads, the climb took up to 140 minutes and the warning 155. With
  a lag of 30, they took four and five hours.
- **Other kilns fare a little worse.** Under one start in 100 got a false warning or two, and steps of 10
  passed a limit by up to 15 when the power came back. So did `big` by up to 30, with readings that are 3
  degrees off.
- **A kiln that's already being heated** when the firing starts can be wrongly blamed for some hours, if
  that setting isn't reported.

## Holds
In a model of `big`, part of the hold of `green` runs like this:

| Minute | Top, bottom | Advice | Setting | `minutes_left` |
|-|-|-|-|-|
| 80 | 67, 66 | `turn_down`, `for_hold` | 2 | 120 |
| 100 | 80, 80 | `turn_down`, `for_hold` | 1 | 120 |
| 120 | 87, 86 | `turn_down`, `for_hold` | 0 | 100 |
| 140 | 87, 86 | `hold`, `holding` | 0 | 80 |
| 160 | 84, 83 | `turn_up`, `too_slow` | 1 | 60 |
| 250 | 92, 92 | `turn_up`, `too_slow` | 2 | 0 |

Model kilns like `big`, with lags of up to 20 and levels up to 1% apart, finished holds at 80 to 100
and 780 to 820 at least 5 degrees below their tops. Outside that, there are limits:
- **Narrow ranges.** Leave about 7 degrees more than the gap between the levels. Holds at 80 to 90 and
  790 to 805 were finished, with under a degree to spare at worst. One at 790 to 800, with levels 8
  degrees apart, often never was. The reason may then stay `holding` while `minutes_left` stands still,
  and a master has to widen or waive the hold.
- **Coarse dials.** A step isn't advised if it's expected to pass `to` within the lag and ten minutes,
  so the kiln may have to cool first, and be called `stalled`. Steps of 40 or 55 degrees an hour
  finished the two wide holds. In the two narrow ones, steps of 55 sometimes passed the top by about 2
  degrees, and either size sometimes never finished.
- **Sluggish kilns.** A cool kiln loses too little heat to stop quickly, so the dial eases off early and
  the firing takes longer. The wide holds were finished with lags of 30 and 45, but 80 to 90 came within
  half a degree of its top with a lag of 30. A lag that's entered too short can overshoot.
- **Mishaps.** A late reading, or a power cut, can take the kiln past `to`. A power cut isn't named while
  the hotter level is in the hold, and may not be until about three lags after the dial is turned up.
- **Holds near the peak.** The glaze goes on maturing, and any reason to shut off comes first.

## A kiln that stays on
README.md gives the rule for `check_off`, which has these limits:
- It's slow. Read as advised, a kiln that stays on below the maximum is noticed a lag and half an hour
  after its shut-off at the soonest, which can be too late for the glaze. One that's sinking may not be
  noticed until that slows to 15 degrees an hour. Of 2,520 model kilns that stayed on, all were noticed,
  10 of them up to an hour later than that. Each repeated shut-off restarts the wait.
- Below the glaze's table, the next reading may be four hours away. Below 500, it misses a kiln that's
  still on, but has lost 5 degrees since the first settled reading.
- It can raise a false alarm, if a kiln that's off coasts up to the maximum, has a longer lag than is
  thought, or loses under 15 degrees an hour, as one that's nearly cool may. So can a wrong reading.
- An estimate can raise a false alarm too, or miss that the unread level is too hot or isn't cooling.

## Maturity between readings
A level is taken to move steadily from one reading to the next. But if the kiln was shut off at any
time between them, and the level is below the glaze's table at the later one, it counts for no more
than this: it kept its earlier reading until the latest shut-off, if that came later, and then fell 50
degrees an hour. That goes for old firings' comparisons too. It's an estimate, with these limits:
- Most kilns cool faster, and gain less than is shown. One that cools more slowly, climbed on after
  its last reading, wasn't really off or was relit in between can gain more.
- It doesn't apply to a level that's still in the table, or to a pause or a power cut. A long gap
  there can still add maturity on paper, and so can a shut-off that's reported or repeated late.

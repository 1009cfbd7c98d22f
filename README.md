# Kiln guide
An HTTP service that talks a potter through a manually controlled firing. The master enters what each
kind of ware can take, and how each glaze matures. An apprentice reports the top and bottom
temperatures, and is told what to do with the dial, when to look again, when to shut off and when to
open. The service learns each kiln's lag, passes firings between shifts, and compares each with
earlier successes.

## Running it
    stet build
    MASTER_NAME=mara MASTER_PASSWORD='a long password' tmp/main

It listens on `HOST` and `PORT` (127.0.0.1:8080), and keeps its data in the folder `DATA` (data).
Starting it with another `MASTER_NAME` adds another master.

## A first firing
Temperatures are whole degrees Celsius, and rates are degrees an hour.

    field() { python3 -c "import json, sys; print(json.load(sys.stdin)['$1'])"; }
    api() { curl -s -X "$1" "127.0.0.1:8080$2" -H "Authorization: Bearer $token" --json "${3-}"; echo; }
    token=$(curl -s 127.0.0.1:8080/login --json '{"name": "mara", "password": "a long password"}' | field token)

    api PUT /wares/tile '{"max_rate": 120, "max_temperature": 1070, "open_below": 100,
      "slow_zones": [{"from": 0, "to": 200, "max_rate": 60}, {"from": 540, "to": 600, "max_rate": 70}]}'
    api PUT /glazes/white '{"peak": 1040, "overfired_percent": 150, "maturing": [
      {"temperature": 1000, "minutes": 180}, {"temperature": 1040, "minutes": 60},
      {"temperature": 1080, "minutes": 20}]}'
    api PUT /kilns/big '{"dial_steps": 20, "rate_per_step": 20, "lag_minutes": 10}'

    id=$(api POST /firings '{"kiln": "big", "wares": ["tile"], "glaze": "white"}' | field id)
    api POST /firings/$id/readings '{"top": 21, "bottom": 19}'
    api POST /firings/$id/dial '{"setting": 1}'

Each row of `maturing` says how long the glaze takes if it's held at that temperature.
`rate_per_step` is how much one step of the dial adds to the climb. If you're unsure of it, guess
high, since a step that does more than you said can overshoot a limit until the next reading.
`lag_minutes` is only a first guess, though a learned lag is cut to 45 or to that guess, whichever is
greater.

Each report is answered with its `number` in the log, and with `guidance`:

| Field | Meaning |
|-|-|
| `action` | `turn_up`, `hold`, `turn_down`, `shut_off`, `look_again`, `keep_shut` or `open` |
| `reason`, `say` | Why, as a code and as a sentence |
| `setting` | Where the dial should be. Report each turn, since the service can't see it |
| `next_reading_at` | When to read again. Advice to open runs out then |
| `latest_reading`, `maturity_percent` | Where each level stands, and which one, if either, is `estimated` |
| `holds` | The firing's holds, and what's left of each |
| `plan` | The rest of the climb at the load's limits, the soak, the `hold_minutes` that are left, when those would end, and the delay so far |

## A reading of one level
If one pyrometer can't be read, report the other by itself. After the 21 and 19 above:

    api POST /firings/$id/readings '{"top": 25}'

    "latest_reading": {"at": "…", "top": 25, "bottom": 23, "estimated": "bottom"}

The missing level is estimated from the *base*, which is the last earlier reading that has both levels
and isn't struck out. It's as far above or below the reported level as it was there, within -50 to
2000. The dial, the plan, the holds, the maturity and shutting off go by that estimate, and so do the
comparison and the learned lag. The log shows only what was reported: `{"type": "reading", "top": 25}`.

- **The estimate misses any change in the gap between the levels.** The unread level may be climbing
  too fast, too hot, or outside a hold, and nothing shows that until it's read.
- With no base, or one that's over 60 minutes old, the report gets 409 `needs_both` and isn't logged.
- So does a report of one level when the last unstruck reading has only the other. With one pyrometer
  for both levels, send the two figures in one report.
- A level that's at or above a piece's maximum is logged in spite of both those rules.
- If the base is struck out later, the one before it takes over, however old. With none left, the
  levels are taken to be equal. Striking out a reading can also leave one level just after the other,
  and then the earlier gives way to an estimate.
- **Opening needs a reading of both levels.** If an estimate is cool enough, you're told `look_again`.

## Holds
Raw ware has to wait while it dries, and thick ware while it burns out. A ware may have five `holds`,
each at least 10 degrees wide and of 1 to 1,440 minutes:

    api PUT /wares/green '{"max_rate": 120, "max_temperature": 1070, "open_below": 100,
      "slow_zones": [{"from": 0, "to": 200, "max_rate": 60}, {"from": 540, "to": 600, "max_rate": 70}],
      "holds": [{"from": 80, "to": 100, "minutes": 120}]}'

A firing has the holds of all its wares, apart from any whose `to` is above the glaze's peak. Those
with the same range become the longest of them. The time between two readings counts if both have both
levels at or above `from`, even by an estimate, but at most 30 minutes of it. Guidance lists them by
`to` and then `from`:

    "holds": [{"from": 80, "to": 100, "minutes": 120, "minutes_left": 110, "waived": false}]

The advice goes by the first that's unfinished. In a model of the `big` kiln, part of it runs:

| Minute | Top, bottom | Advice | Setting | `minutes_left` |
|-|-|-|-|-|
| 80 | 67, 66 | `turn_down`, `for_hold` | 2 | 120 |
| 100 | 80, 80 | `turn_down`, `for_hold` | 1 | 120 |
| 120 | 87, 86 | `turn_down`, `for_hold` | 0 | 100 |
| 140 | 87, 86 | `hold`, `holding` | 0 | 80 |
| 160 | 84, 83 | `turn_up`, `too_slow` | 1 | 60 |
| 250 | 92, 92 | `turn_up`, `too_slow` | 2 | 0 |

The setting is 0 whenever a level is at or above `to`. If the hotter level has reached `from`, and the
cooler is too far behind to join it below `to`, the reason is `uneven`. A master can then finish the
hold for this firing alone:

    api POST /firings/$id/waivers '{"from": 80, "to": 100}'

Model kilns like `big`, with lags of up to 20 and levels up to 1% apart, finished holds at 80 to 100
and 780 to 820 at least 5 degrees below their tops. Outside that, there are limits:
- **Narrow ranges.** Leave about 7 degrees more than the gap between the levels. Holds at 80 to 90 and
  790 to 805 were finished, with under a degree to spare at worst. One at 790 to 800, with levels 8
  degrees apart, often never was. The reason may then stay `holding` while `minutes_left` stands still,
  and a master has to widen or waive the hold.
- **Coarse dials.** A step isn't advised if it's expected to pass `to` within the lag and ten minutes,
  so the kiln may have to cool first, and be called `stalled`. Steps of 40 or 55 degrees an hour
  finished the two wide holds. In the two narrow ones, steps of 55 sometimes passed the top by about 2
  degrees, and either size sometimes never finished.
- **Sluggish kilns.** A cool kiln loses too little heat to stop quickly, so the dial eases off early and
  the firing takes longer. The wide holds were finished with lags of 30 and 45, but 80 to 90 came within
  half a degree of its top with a lag of 30. A lag that's entered too short can overshoot.
- **Mishaps.** A late reading, or a power cut, can take the kiln past `to`. A power cut isn't named while
  the hotter level is in the hold, and may not be until about three lags after the dial is turned up.
- **Holds near the peak.** The glaze goes on maturing, and any reason to shut off comes first.

## What to expect of a firing
The advice to shut off comes with a reason. **Only `mature` means that both levels should end
mature.** `overfiring` is meant to keep the hotter level from overfiring, and **both levels may fall
short.** `overfired` and `too_hot` mean that the harm is done, and `log_full` that no more can be
reported. These figures are from model kilns that lose about 230 degrees an hour at the peak, with the
tiles and the glaze above:

| The bottom is cooler by | Lag in minutes | Reason | The bottom ends at |
|-|-|-|-|
| 0 degrees | 3 to 45 | `mature` | 105 to 135% |
| 10 | 3 to 10 | `mature` | 105 to 110% |
| 10 | 30 | `overfiring` | 85 to 105% |
| 10 | 45 | `overfiring` | 75 to 95% |
| 30 | 3 to 45 | `overfiring` | Under 60% |

`overfiring` allows for the slowest likely cooling, and a kiln usually gains less than that. So even
the hotter level can fall short if much of the glaze's heat comes after the shut-off, or there's little
room between mature and overfired. That's likeliest with a glaze that matures in about the kiln's lag
or less, a kiln that holds its heat well, or a low `overfired_percent`. In an even model kiln that
loses 120 degrees an hour at the peak, each of these is shut off as `overfiring`:

| Glaze | `overfired_percent` | Lag in minutes | Both levels end at about |
|-|-|-|-|
| 60 minutes at 1000, 20 at 1040 and 8 at 1080 | 150 | 20 | 80% |
| The same | 150 | 30 | 60% |
| The same | 150 | 45 | 10% |
| The white glaze above | 110 | 30 | 75% |

So an uneven, sluggish or well-insulated kiln needs a slower glaze, or one with a higher
`overfired_percent`. A lag of up to 90 minutes is accepted, but don't rely on the advice above 45.
There it can underfire or overfire either level, or stall below the glaze's table, as it can above 30
for a glaze that matures in 20 minutes. A lag that's entered too short can overfire, and can take the
climb well over a limit, and one that's too long can underfire. A power cut just before the end can
also overfire, and so can a kiln that loses less than about 70 degrees an hour at the peak. The dial
stays where it's left, so a late reading can miss a slow zone or the end.

### A glaze that peaks at its first row
A glaze doesn't mature below its table, so whole degrees can't show what it gains in a kiln that hovers
at the first row. So if the peak is less than 7 degrees above that row, as it is for any glaze with one
row, the soak is kept between about 3 and 10 degrees above the row.

Such a load gets 409 `no_room_to_soak` unless every piece's `max_temperature` is above the first row by
at least 11 degrees, and by at least 3 + (`rate_per_step` + 6) × (`lag_minutes` + 10) / 60. That's 12 for
`big`. It gets `dial_too_coarse` if a slow zone that starts within those degrees is slower than one step.

Even model kilns with steps of up to 20 and lags of up to 20 ended `mature`, with 100 to 150%, in all but
one firing in 10,000. Those had little room below the maximum, and fell short. The limits are:
- **Coarse or sluggish kilns swing further.** `big` reached 10 degrees above the row, and 14 with a lag of
  30. Steps of 40 reached 17.
- **The levels have to be close.** A bottom that's 10 degrees cooler stays below the table, and gets
  nothing before the top is `overfiring`. With 3 degrees, the bottom ended as low as 88% and the top as
  high as 161%. A peak that's further into the table avoids that.
- **So do the readings.** If they're up to 3 degrees off, a glaze with one row ended anywhere from
  76 to 236%.

### Power cuts
A short cut looks just like a need for more heat, so the dial goes by one cautious rule. If a kiln that
isn't cooling seems to lose over 20 degrees an hour more than it could by its last hour and a half of
climbing, that's taken for a dip in the power. The dial is then set for the heat that it was losing
before. The power is only named if the kiln cools, so a short cut may pass without a word.

That can't settle every cut. A small dip hides in the rounding, and the rule has nothing to go by in a
firing's first hour, or soon after a turn down. These are the most degrees an hour by which model kilns
passed a limit, with one cut and exact readings. Kilns are given as steps / rate per step / lag:

| Kilns | Cuts | Worst | Over by a step or more |
|-|-|-|-|
| `big`, 20 / 20 / 5, 40 / 10 / 5 and 40 / 10 / 10, with the tiles | Up to 4 hours | 5, 9, 5 and 4 | Never |
| Steps of 10 to 20 and lags of 1 to 30, with the tiles | Up to 2 hours | 16 | None of 400,000 |
| Those with five loads, and other losses and kinds of lag | Up to 20 minutes | 14 | 2 of 400,000 |
| The same | Up to 4 hours | 23 | 34 of 400,000 |
| The same, with steps of 4 to 9 | Up to 4 hours | 17 | 72 of 100,000 |

### Starting in a hot kiln
A hot kiln cools at first, since the first turn supposes that it loses no heat. It's then turned up until
it climbs. Until the dial has slowed the cooling, it gets about as much as would be safe if the power had
been off all along. If that makes no difference, you're told `losing_heat` or `has_cooled`.

With exact readings and the tiles, a model of `big` climbed within two hours from any start, kept every
limit, and was never blamed. With no power, from 200 or more, it was blamed within 130 minutes, and passed
no limit by 8 degrees an hour when the power came back. The limits are:
- **It takes several lags.** With other loads, the climb took up to 140 minutes and the warning 155. With
  a lag of 30, they took four and five hours.
- **Other kilns fare a little worse.** Under one start in 100 got a false warning or two, and steps of 10
  passed a limit by up to 15 when the power came back. So did `big` by up to 30, with readings that are 3
  degrees off.
- **A kiln that's already being heated** when the firing starts can be wrongly blamed for some hours, if
  that setting isn't reported.

### After the shut-off
A reading is *settled* if it came a full lag or more after the latest shut-off. You're told `shut_off`
again, with the reason `check_off`, if the latest reading came after that shut-off and:
- has a level at or above a piece's maximum,
- came at least 20 minutes after the first settled reading, and its hotter level is at or above the
  opening limit, and isn't at least 5 degrees below that reading's hotter level,
- does the same against the first settled reading that has both levels, or
- has a hotter level of 500 or more, which has lost less than 15 degrees an hour since the last settled
  reading that came at least 20 minutes before it.

While a settled reading's hotter level is at or above the glaze's first row, the next is due within 30
minutes.

Check that the kiln is really off, cut its power or fuel, and report the shut-off again, which starts
afresh. Struck readings don't count, and estimates do. The rule has its limits:
- It's slow. Read as advised, a kiln that stays on below the maximum is noticed a lag and half an hour
  after its shut-off at the soonest, which can be too late for the glaze. One that's sinking may not be
  noticed until that slows to 15 degrees an hour. Of 2,520 model kilns that stayed on, all were noticed,
  10 of them up to an hour later than that. Each repeated shut-off restarts the wait.
- Below the glaze's table, the next reading may be four hours away. Below 500, it misses a kiln that's
  still on, but has lost 5 degrees since the first settled reading.
- It can raise a false alarm, if a kiln that's off coasts up to the maximum, has a longer lag than is
  thought, or loses under 15 degrees an hour, as one that's nearly cool may. So can a wrong reading.
- An estimate can raise a false alarm too, or miss that the unread level is too hot or isn't cooling.

### Maturity between readings
A level is taken to move steadily from one reading to the next. But if the kiln was shut off at any
time between them, and the level is below the glaze's table at the later one, it counts for no more
than this: it kept its earlier reading until the latest shut-off, if that came later, and then fell 50
degrees an hour. That goes for old firings' comparisons too. It's an estimate, with these limits:
- Most kilns cool faster, and gain less than is shown. One that cools more slowly, climbed on after
  its last reading, wasn't really off or was relit in between can gain more.
- It doesn't apply to a level that's still in the table, or to a pause or a power cut. A long gap
  there can still add maturity on paper, and so can a shut-off that's reported or repeated late.

## Routes
| Route | Who | What |
|-|-|-|
| `POST /join`, `/login` | Anyone | Takes `name` and `password`, and gives a `token`, which `POST /logout` ends |
| `PUT`, `DELETE /apprentices/:name` | Master | Takes an account into the crew, or dismisses it |
| `PUT /wares/:name`, `/glazes/:name`, `/kilns/:name` | Master | As above |
| `GET /wares`, `/glazes`, `/kilns` | Crew | Lists them, with the lag that each kiln's next firing gets, and its `measured_lags` |
| `POST /firings` | Crew | Starts a firing, with the caller as its keeper |
| `GET /firings?from=&limit=` | Crew | Lists them, newest first. Pass a page's `next` as `from` |
| `GET /firings/:id` | Crew | Its keeper, any offer, its limits and its verdict |
| `GET …/guidance`, `…/log`, `…/comparison` | Crew | The advice now, all that was reported, and earlier successes |
| `POST …/readings`, `…/dial`, `…/shut-off` | Crew | Reports what was seen or done |
| `POST …/waivers` | Master | Finishes the hold with that `from` and `to`, and is logged and answered like a report |
| `DELETE …/readings/:number` | Its author, keeper, master | Strikes out a mistaken reading |
| `POST …/handover` | Keeper, master | Offers the firing `to` someone, with a `note` |
| `POST …/handover/accept` | Whom it's offered to | Makes them the keeper |
| `DELETE …/handover` | Any of those | Withdraws or declines the offer |
| `POST …/opened` | Keeper, master | Ends the firing, if opening is advised |
| `POST …/abandon` | Master | Ends a firing that's shut off, without that advice |
| `PUT …/verdict` | Master | An `outcome` of `success`, `underfired`, `overfired` or `cracked`, with a `note` |

Send an `idempotency-key` header to retry a write safely.

## What's proved, and what isn't
**Proved** of the guidance, for any limits, log and time that it's given. All of these rules share
three gaps:
- They speak of what was reported, and not of the kiln. It counts as on until a shut-off is reported,
  and a report that was refused or struck out counts for nothing.
- A level that the last reading left out counts as its estimate. So that level may really be too hot,
  too fast or past the top of a hold.
- It's only tested that a report is stored as it was sent, and that the guidance is given the whole log
  and the right time.

The rules are:
- **Estimates.** A missing level is estimated as "A reading of one level" says, and no reported figure
  is changed by that. `latest_reading` has both figures, and says which is the estimate. It's only
  tested that the log never shows an estimate, and that a report with no recent base is refused.
- **The plan.** Once there's a reading, advice to turn or hold the dial always comes with a plan. It
  runs from the last reading to the peak and skips no degree. No leg is faster than any piece allows,
  at either level or between them, supposing that they stay as far apart as they are. Each leg has the
  minutes that its rate needs, so no delay can make a plan steeper.
- **The plan's end.** A plan starts at the last reading, or now if another is due, and never over half
  an hour ago. It ends after all of its legs, its soak and what's left of its holds. Its delay is how
  much later that is than a plan from the first reading. The soak's length is only tested.
- **The setting.** It's 0 with advice to shut off, keep shut or open. Otherwise it's above, at or below
  the last one reported, as the action says. It's raised only on a reading that's at most ten minutes
  old, and never past the end of the dial.
- **The setting's rate.** Once there's a reading, any setting but 0 is expected to give a rate that
  every piece can take at that reading's temperatures. How well the program foresees that rate is only
  tested, as is slowing down ahead of a zone. With no reading, the setting times `rate_per_step` is a
  rate that every piece can take at any temperature up to the peak.
- **A hold's time.** Guidance lists just the load's holds that end by the peak, in order, each with the
  minutes that the readings and waivers leave it. The rules on rates apply during and after a hold, so
  no limit is raised to make up its time.
- **A hold's top.** If the last reading has a level at or above the top of an unfinished hold, the
  setting is 0, and a higher dial is told `for_hold` or to shut off. Easing off before then, staying in
  the range and not blaming the power are only tested.
- **In a hold.** Once the hotter level has reached the first unfinished hold, advice to leave the dial
  has the reason `holding` or `uneven`, as "Holds" says. While the kiln is on and both levels have
  reached it, the next reading is due by the time that the hold would end, or now if that's past.
- **Maturity.** Each level's percent lies between two sums from the master's table. For each time between
  readings, one takes the row at or below the cooler reading, and the other the row at or above the
  hotter. Those can be far apart. Where it falls between them is only tested, and so is the cooling
  after a shut-off.
- **Shutting off.** A kiln that's on is told to shut off if any reading has reached a piece's maximum,
  if both levels are shown as mature, if either is shown as overfired, or if the log has no room for
  another reading. The reason is never `mature` once a level has been too hot or is shown as overfired.
  **That `mature` leaves the glaze mature is only tested,** and so is shutting off early enough to allow
  for the heat that's still in the kiln.
- **Checking that it's off.** The reason is `check_off` exactly when the rule in "After the shut-off"
  says so, and that rule can miss a kiln that's on. A last reading that's too hot always gets `shut_off`,
  unless a shut-off was reported after it. So does one at 500 or more that's as hot as a settled one
  from at least 20 minutes before, and as every reading since. Settled readings are asked for at most 30
  minutes apart, until one has come 20 minutes after the first, and while the hotter level is at or above
  the glaze's first row.
- **Opening** is advised only if the kiln was shut off and not turned on again, and its last reading
  came after that, is at most ten minutes old, and has both levels below every piece's opening limit.
  Both were reported, and neither is an estimate. Waiting out the lag, and reading again after a sudden
  drop, are only tested.

**Proved** of every route, and checked again on every change:
- Only a master changes the limits, and a firing that's under way has the latest for its wares and
  its glaze.
- A firing keeps the wares, glaze and kiln that it started with, and that kiln's figures. Its limits
  don't change as it ends, or afterward.
- A firing starts with a lag of at most 45 minutes or the master's figure, whichever is greater. That
  it gets the master's dial figures and the right learned lag is only tested.
- A firing is recorded as opened only if its stored log advises that at the time. Only a master
  abandons one, and only once it's shut off. None is removed or ends twice.
- Only a master logs a waiver, and it's under their own name.
- A firing passes only to the one who was offered it, by their own request.
- A reading of one level is never logged when the last unstruck reading has only the other, unless it's
  at or above a piece's maximum. That such a hot one is always taken is only tested.
- An entry in the log is dated when it arrives, and is never changed or removed, apart from striking
  out a reading.

The proofs cover calls that return, and don't rule out a panic, which fails just its own request.

**Only checked on every change,** which is refused otherwise: a kiln has one firing at a time, and the
master's lists have a limited size.

**Only tested:**
- That routes accept good requests and refuse the other wrong callers, that a firing starts with the
  wares, glaze and kiln that were asked for, and that reports survive crashes.
- That reports are logged in order and under the right name, and that the rules on opening and
  abandoning read the whole log.
- All that "A glaze that peaks at its first row", "Power cuts" and "Starting in a hot kiln" say.
- That a firing gets anywhere. Nothing proves that the dial is ever turned up, that the kiln gets
  through a hold or its soak, or that opening is ever advised. Rarely, a fast load with a very slow zone
  sticks for good in a sluggish kiln, which is a bug that REVIEWS.md describes. A peak within a few
  degrees of a piece's maximum can end as `too_hot`.
- The other reading times, the comparison, and that an advised turn stands until the next reading.
- Learning the lag. It's usually within a third, or nine minutes if the readings wander, but a short
  firing in a sluggish kiln has given twice the true lag, and a brief power cut 1 minute for 5. With
  wandering readings, about half of the firings teach it nothing.
- What following the advice does to the ware. That was tried on model kilns and never on a real one,
  with four loads, lags of 3 to 30 minutes (and 45 for three of the loads), and levels up to 50 degrees
  apart. With exact readings, they kept to the limits, the hotter level matured without overfiring,
  and `mature` was true of both. Other glazes can leave both levels short, as shown above. With
  readings up to 3 degrees off, the hotter level may get up to 8% more than it should. Those readings
  can also take the climb over a limit, by less than one step of the dial, and so can a power cut, as
  "Power cuts" says. The endings were also tried in kilns that lose heat half as fast, with lags of up
  to 30, and the climb with slow zones around the peak. None that went off was told `check_off`.
- Reading one level, and both only when that's asked for. Model firings of the tiles with two holds,
  lags of 3 to 20 and levels up to 1% apart kept every limit and hold, and ended as told. Their gap
  changes slowly, and a real kiln's may not.
- With a lag under 5, about one model firing in 2,000 entered a slow zone up to 2 degrees an hour too
  fast, since readings are whole degrees. That happens with holds or without.

The service trusts the readings and the machine's clock. It's no substitute for a kiln's own cut-out.

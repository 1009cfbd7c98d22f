# Kiln guide
This HTTP service talks a potter through firing a kiln that's controlled by hand, so that the ware
isn't heated too quickly or finished too hot.

The master enters what each kind of ware can take, and how each glaze matures. An apprentice reports
the temperatures at the kiln's two *levels*, the top and the bottom. The service answers with what to do
with the dial, when to look again, when to shut off and when to open. It also learns how slowly each kiln
answers its dial, passes a firing between shifts, and compares it with earlier successes.

It trusts the readings and the machine's clock, and it has only been tried on model kilns. It's no
substitute for a kiln's own cut-out.

## How to run a firing
You can rehearse this without a kiln, in about ten minutes. You need `curl` and `python3`. Temperatures
are whole degrees Celsius, and rates are degrees an hour.

### 1. Start the service
    stet build
    MASTER_NAME=mara MASTER_PASSWORD='a long password' tmp/main

It listens on `HOST` and `PORT` (127.0.0.1:8080), and keeps its data in the folder `DATA` (data).
Starting it with another `MASTER_NAME` adds another master.

In a second terminal, define three helpers and log in:

    api() { curl -s -X "$1" "127.0.0.1:8080$2" -H "Authorization: Bearer $token" --json "${3-}"; echo; }
    field() { python3 -c "import json, sys; print(json.load(sys.stdin)['$1'])"; }
    advice() { python3 -c "import json, sys; g = json.load(sys.stdin)['guidance']; print(g['action'], g['setting'], g['say'])"; }
    token=$(curl -s 127.0.0.1:8080/login --json '{"name": "mara", "password": "a long password"}' | field token)

### 2. Enter a ware, a glaze and a kiln
Each of these is answered with what was stored.

    api PUT /wares/tile '{"max_rate": 120, "max_temperature": 1070, "open_below": 100,
      "slow_zones": [{"from": 0, "to": 200, "max_rate": 60}, {"from": 540, "to": 600, "max_rate": 70}]}'
    api PUT /glazes/white '{"peak": 1040, "overfired_percent": 150, "maturing": [
      {"temperature": 1000, "minutes": 180}, {"temperature": 1040, "minutes": 60},
      {"temperature": 1080, "minutes": 20}]}'
    api PUT /kilns/big '{"dial_steps": 20, "rate_per_step": 20, "lag_minutes": 10}'

- A *slow zone* is a range in which the ware has to be heated more gently than its `max_rate`.
- The kiln climbs to the glaze's `peak`, and *soaks* there. Each row of `maturing` says how long the
  glaze takes at that temperature, and `overfired_percent` of that heat spoils it.
- `rate_per_step` is how much one step of the dial adds to the climb. If you're unsure, guess high,
  since a step that does more than you said can overshoot a limit until the next reading.
- `lag_minutes` is how long a turn takes to show. It's only a first guess, though a learned lag is cut
  to 45 or to that guess, whichever is greater.

### 3. Heat the kiln
Start a firing, and report both levels. Each `#` line shows what comes back, which here is the action,
the dial's setting and the advice in words.

    id=$(api POST /firings '{"kiln": "big", "wares": ["tile"], "glaze": "white"}' | field id)
    api POST /firings/$id/readings '{"top": 21, "bottom": 19}' | advice
    # turn_up 1 Turn the dial up.

Report each turn too, since the service can't see the dial.

    api POST /firings/$id/dial '{"setting": 1}' | advice
    # hold 1 Leave the dial as it is. The last change has yet to show in full.

In a real firing, you go on like that for many hours, and read the kiln at each `next_reading_at`. The
whole answer to a report has its `number` in the log, and this `guidance`:

| Field | Meaning |
|-|-|
| `action` | `turn_up`, `hold`, `turn_down`, `shut_off`, `look_again`, `keep_shut` or `open` |
| `reason`, `say` | Why, as a code and as a sentence |
| `setting` | Where the dial should be |
| `next_reading_at` | When to read again. Advice to open runs out then |
| `latest_reading`, `maturity_percent` | Where each level stands, and which one, if either, is `estimated` |
| `holds` | The firing's holds, and what's left of each |
| `plan` | The rest of the climb at the load's limits, the soak, the `hold_minutes` that are left, when those would end, and the delay so far |

### 4. Shut it off
The heating ends when you're told `shut_off`. **Only the reason `mature` means that both levels should
end mature.** `overfiring` protects the hotter level, and **both levels may fall short.** `overfired` and
`too_hot` mean that the harm is done, and `log_full` means that no more can be reported.

Shut the kiln off, and report that. You may do so at any time, so this rehearsal does it now.

    api POST /firings/$id/shut-off | advice
    # keep_shut 0 Keep the kiln shut. It may still be getting hotter.

### 5. Open it
Wait out the kiln's lag, and go on reading when you're asked to. You're told `keep_shut` until both
levels are below every piece's `open_below`, which takes a real kiln many hours.

    sleep 600
    api POST /firings/$id/readings '{"top": 24, "bottom": 22}' | advice
    # open 0 Both levels are cool enough. You may open the kiln.

That advice lasts for ten minutes. Open the kiln and report it, which ends the firing and frees the
kiln. The master can then give a verdict, so that later firings are compared with the successes.

    api POST /firings/$id/opened
    api PUT /firings/$id/verdict '{"outcome": "success", "note": "Only a rehearsal."}'
    api GET /firings/$id | field status
    # opened

### If you can read only one level
Report it by itself, as in `{"top": 25}`. The other is estimated from the *base*, which is the last
earlier reading that has both levels and isn't struck out. The gap between the levels is taken to be
the same as it was there, within -50 to 2000. So after 21 and 19, a top of 25 gives a bottom of 23.

The log shows only what you reported, and opening needs a reading of both levels, so a cool estimate
gets `look_again`. Everything else goes by the estimate.
- The report gets 409 `needs_both`, and isn't logged, if there's no base or it's over 60 minutes old.
  It also gets that if the last unstruck reading has only the other level. So with one pyrometer, send
  the two figures in one report. A level that's at or above a piece's maximum is logged regardless.
- If the base is struck out later, the one before it takes over, however old. With none left, the levels
  are taken to be equal. Striking out a reading can also leave one level just after the other, and then
  the earlier gives way to an estimate.

### If the ware has to wait in a hold
Raw ware has to wait while it dries, and thick ware while it burns out. A ware may have five `holds`,
each at least 10 degrees wide and of 1 to 1,440 minutes:

    api PUT /wares/green '{"max_rate": 120, "max_temperature": 1070, "open_below": 100,
      "slow_zones": [{"from": 0, "to": 200, "max_rate": 60}, {"from": 540, "to": 600, "max_rate": 70}],
      "holds": [{"from": 80, "to": 100, "minutes": 120}]}'

A firing has the holds of all its wares, apart from any whose `to` is above the glaze's peak. Those with
the same range become the longest of them. The time between two readings counts, up to 30 minutes of
it, if both have both levels at or above `from`.

The dial aims to keep both levels in the first unfinished hold, in order of `to` and then `from`. It's
0 whenever a level is at or above `to`. Once the hotter level has reached `from`, the reason for leaving
the dial is `holding`, or `uneven` if the cooler is too far behind to join it below `to`. A master can
finish a hold for one firing, by sending its `from` and `to` as a waiver.

### If you're told to check that it's off
A reading is *settled* if it came a full lag or more after the latest shut-off. You're told `shut_off`
again, with the reason `check_off`, if the latest reading came after that shut-off and shows one of
these:
- **It's too hot.** A level is at or above a piece's maximum.
- **It hasn't begun to cool.** It came at least 20 minutes after the first settled reading, and its
  hotter level is still too hot to open, and has lost less than 5 degrees since then. The same goes for
  the first settled reading that has both levels.
- **It has stopped cooling.** Its hotter level is at 500 or more, and has lost less than 15 degrees an
  hour since the last settled reading that came at least 20 minutes before.

Struck readings don't count, and estimates do. Check that the kiln is really off, cut its power or fuel,
and report the shut-off again, which starts afresh.

### All of the routes
| Route | Who | What |
|-|-|-|
| `POST /join`, `/login` | Anyone | Takes `name` and `password`, and gives a `token`, which `POST /logout` ends |
| `PUT`, `DELETE /apprentices/:name` | Master | Takes an account into the crew, or dismisses it |
| `PUT /wares/:name`, `/glazes/:name`, `/kilns/:name` | Master | As above |
| `GET /wares`, `/glazes`, `/kilns` | Crew | Lists them, with the lag that each kiln's next firing gets, and its `measured_lags` |
| `POST /firings` | Crew | Starts a firing, with the caller as its keeper |
| `GET /firings?from=&limit=` | Crew | Lists them, newest first. Pass a page's `next` as `from` |
| `GET /firings/:id` | Crew | Its keeper, any offer, its limits and its verdict |
| `GET …/guidance`, `…/log`, `…/comparison` | Crew | The advice now, all that was reported, and earlier successes |
| `POST …/readings`, `…/dial`, `…/shut-off` | Crew | Reports what was seen or done |
| `POST …/waivers` | Master | Finishes the hold with that `from` and `to`, and is logged and answered like a report |
| `DELETE …/readings/:number` | Its author, keeper, master | Strikes out a mistaken reading |
| `POST …/handover` | Keeper, master | Offers the firing `to` someone, with a `note` |
| `POST …/handover/accept` | Whom it's offered to | Makes them the keeper |
| `DELETE …/handover` | Any of those | Withdraws or declines the offer |
| `POST …/opened` | Keeper, master | Ends the firing, if opening is advised |
| `POST …/abandon` | Master | Ends a firing that's shut off, without that advice |
| `PUT …/verdict` | Master | An `outcome` of `success`, `underfired`, `overfired` or `cracked`, with a `note` |

Send an `idempotency-key` header to retry a write safely.

## What is proved, and what is only tested
A proof covers every input, and a test covers only the cases that were tried. The numbers here are
those of the rules in NOTES.md, and the same numbers head the claims in the code. The proofs cover calls
that return, and don't rule out a panic, which fails just its own request.

### Proved of the advice
These are the claims of `guide` in src/guidance.stet, and hold for any limits, log and time. They speak
of what was reported, and not of the kiln. So a kiln counts as on until a shut-off is reported, a report
that was refused or struck out counts for nothing, and a level that wasn't read counts as its estimate.
- **The plan (rule 1).** Once there's a reading, advice to turn or hold the dial comes with a plan, which
  runs from the last reading to the peak and skips no degree. No leg is faster than any piece allows, at
  either level or between them, supposing that they stay as far apart as they are.
- **Delays (rule 2).** Each leg has the minutes that its rate needs, so no delay or hold makes a plan
  steeper. A plan starts at the last reading, or now if another is due, and never over half an hour ago.
  It ends after its legs, its soak and what's left of its holds. Its delay is how much later that is
  than a plan from the first reading. The soak's length is only tested.
- **The setting (rule 3).** It's 0 with advice to shut off, keep shut or open, and otherwise moves as the
  action says. It's raised only on a reading that's at most ten minutes old, and never past the end of
  the dial. Any setting but 0 is expected to give a rate that every piece can take at the last reading.
  With no reading, the setting times `rate_per_step` is safe at any temperature up to the peak. How well
  the rate is foreseen is only tested, as is slowing down ahead of a zone.
- **Holds (rule 4).** Guidance lists just the firing's holds, in order, with the minutes that the
  readings and waivers leave them. If the last reading has a level at or above the top of an unfinished
  one, the setting is 0, and a higher dial is told `for_hold` or to shut off. `holding` and `uneven` are
  given as described above. While the kiln is on and both levels have reached the first unfinished hold,
  the next reading is due by its end, or now if that's past. Easing off before a hold, staying in it and
  not blaming the power are only tested.
- **Shutting off (rule 5).** A kiln that's on is told to shut off if any reading has reached a piece's
  maximum, if both levels are shown as mature, if either is shown as overfired, or if the log has no room
  for another reading. The reason is never `mature` once a level has been too hot or is shown as
  overfired. **That `mature` leaves the glaze mature is only tested,** and so is shutting off early enough
  to allow for the heat that's still in the kiln.
- **Maturity (rule 5).** Each level's percent lies between two sums from the master's table. For each
  time between readings, one takes the row at or below the cooler reading, and the other the row at or
  above the hotter. Those can be far apart. Where it falls between them is only tested, and so is the
  cooling after a shut-off.
- **Checking that it's off (rule 6).** The reason is `check_off` exactly as described above, which can
  miss a kiln that's on. A last reading that's too hot always gets `shut_off`, unless a shut-off was
  reported after it. So does one at 500 or more that's as hot as a settled one from at least 20 minutes
  before, and as every reading since. Settled readings are asked for at most 30 minutes apart, until one
  has come 20 minutes after the first, and while the hotter level is at or above the glaze's first row.
- **Opening (rule 7).** It's advised only if the kiln was shut off and not turned on again, and its last
  reading came after that, is at most ten minutes old, and has both levels below every piece's limit.
  Neither is an estimate. Waiting out the lag, and reading again after a sudden drop, are only tested.
- **Estimates (rule 11).** A missing level is estimated as described above, by `fill_in` in
  src/estimates.stet, and no reported figure is changed by that. `latest_reading` says which is the
  estimate. It's only tested that the log never shows one, and that a report with no recent base is
  refused.

### Proved of the stored data
These are `State.rules` in src/state.stet. They're proved of every route, and checked again on every
change.
- **Endings (rule 7).** A firing is recorded as opened only if its stored log advises that at the time.
  Only a master abandons one, and only once it's shut off. None is removed or ends twice.
- **The master's limits (rule 8).** Only a master changes them, and a firing that's under way has the
  latest for its wares and its glaze.
- **A firing's load and kiln (rule 9).** It keeps the wares, glaze and kiln that it started with, and
  that kiln's figures. Its limits don't change as it ends, or afterward. It starts with a lag of at most
  45 minutes or the master's figure, whichever is greater. That it gets the master's dial figures and the
  right learned lag is only tested.
- **The keeper (rule 10).** A firing passes only to the one who was offered it, by their own request.
- **The log (rule 11).** An entry is dated when it arrives, and is never changed or removed, apart from
  striking out a reading.
- **Waivers (rule 12).** Only a master logs one, and it's under their own name.
- **One level (rule 13).** A reading of one level is never logged when the last unstruck reading has only
  the other, unless it's at or above a piece's maximum. That such a hot one is always taken is only
  tested.

Two more things aren't proved, but are checked on every change, which is refused otherwise. A kiln has
one firing at a time, and the master's lists have a limited size.

### Only tested
- Routes accept good requests and refuse the other wrong callers, and a firing starts with the wares,
  glaze and kiln that were asked for.
- Reports are stored as they were sent, in order and under the right name, and they survive crashes.
- The guidance is given the whole log and the right time, and the rules on opening and abandoning read
  the whole log.
- A firing gets somewhere. Nothing proves that the dial is ever turned up, that the kiln gets through a
  hold or its soak, or that opening is ever advised.
- An advised turn stands until the next reading. The other reading times, the comparison and learning
  the lag are only tested too.
- Following the advice fires the ware well. That was tried on model kilns, as were power cuts, hot
  starts and glazes that peak at their table's first row.

## Limits
These are the main ways in which the advice is known to go wrong. **Read [LIMITS.md](LIMITS.md) too**
before you trust it with a load. That has the rest, with measurements, on sluggish or uneven kilns,
quick glazes, narrow holds, power cuts, hot starts and kilns that stay on.
- **The plan's end is optimistic.** The dial stays under the planned rate. In a model of `big`, the tiles
  are planned at 11 hours and take 16. With a lag of 20, a ware that takes 200 degrees an hour, but 30
  from 540 to 600, is planned at 8 hours and takes 21.
- **A fast load with a very slow zone can stick for good in a sluggish kiln, with the power blamed.**
  That's rare, but this shows it. Give `tile` a `max_rate` of 300 and just the slow zone
  `{"from": 900, "to": 960, "max_rate": 25}`, and fire it with `white` in `big`, with a lag of 20. An even
  model with a `heat_loss` of 0.96 (src/practice_limits.tests) reaches 729 and falls back. After 100 hours
  it's still between 648 and 661, and has been told `losing_heat` again and again.
- **Weak power is chased.** The dial is turned up with no warning, and the kiln races when the power is
  back. With two thirds of its power from minute 700 to 940, `big` later passed a limit by 38 degrees an
  hour.
- **A false cool reading that's sent twice gets `open`,** even ten minutes after a shut-off at 1040. The
  second is taken to confirm the first, so beware of a double tap, or a pyrometer that's been pulled out.
- **An estimate misses any change in the gap between the levels.** The unread level may be climbing too
  fast, too hot, or outside a hold, and nothing shows that until it's read.
- **An estimate stands after a full reading has cast doubt on it.** The time that it counted toward a
  hold stays counted, and one that was too hot goes on giving `too_hot`, until its reading is struck out.
- **A hold that makes no progress fetches nobody.** If the levels are nearly as far apart as the hold is
  wide, the reason stays `holding` while `minutes_left` stands still. A master has to widen or waive it.

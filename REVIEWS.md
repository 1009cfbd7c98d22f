# Reviews

## 2027-01-09, after "Take a reading of just one level"
One bug, which is older than that ticket. Nothing was found that departs from the ticket's rules.
`tile`, `green`, `white` and `big` are README.md's, and readings are top/bottom.

**Tried.** On the built server: strangers, a dismissed apprentice, odd bodies and names, repeated
keys, 300 readings from 16 connections at once, a kill and restart, 500 firings under way, and a full
log. Cases that need time to pass ran as scenes of the real server, or against its guidance directly.
So did over 10,000 firings in a separately written model kiln, with other glazes, dials, holds and
rooms, read at both levels, at one, or at each in turn. Nothing was tried on a real kiln.

### Bug: a glaze that peaks at the first row of its table can be overfired, or never shut off
**Input.** `tile`, and `white` with `"peak": 1000`, which is accepted. The kiln is `{"dial_steps": 40,
"rate_per_step": 10, "lag_minutes": 10}`. Follow the advice from cold, on time and with exact readings,
in src/practice.tests' `ModelKiln { ..model_of(kiln, :gradual), spread: 0.0, heat_loss: 1.02 }`.

**Right answer.** A soak of about three hours, and a shut-off with both levels between 100 and 150%.
README.md says that `mature` means that both levels should end mature. This kiln is even, quick and
rightly described, so none of its warnings about overfiring or stalling applies. With `"peak": 1005`,
the same kiln is shut off as `mature` about two hours after it reaches the top.

**What it did,** through the server:

| Kiln | `heat_loss` | Advice | Shown | By the model |
|-|-|-|-|-|
| As above | 1.02 | `stalled` 34 times, and `mature` only after 25 hours at the top | 99% | 264% |
| As above | 1.07 | `stalled` 52 times, and still heating after 34 hours at the top | 26% | 201% |
| `big`, with a lag of 5 | 0.80 | `mature` after 7 hours at the top | 98% | 159% |

The readings stay within a few degrees of the peak. `stalled` says that the kiln "can't safely be
turned up", though it's 70 degrees below the tiles' maximum. Every glaze with a single row peaks at its
first: with just 60 minutes at 1040, and a `heat_loss` of 0.96, the first kiln's firing never ends.

In the separate model, over 91 heat losses, the first kiln overfired or never ended 34 times, and `big`
with a lag of 5 did 8 times. `big` with its lag of 10 never did, nor did any with a peak of 1005.

### For the owner to decide
Each of these follows a ticket, or is a gap that README.md or NOTES.md names, but could spoil a load.
1. **A level that was just reported is forgotten when the other is reported alone.** With `green`, read
   70/70 and turn the dial to 1. A top of 101 at minute 30 gets `for_hold` and 0. Report that, and a
   bottom of 76 at minute 31 is shown as 76/76, and gets `turn_up`, with the hold's 120 minutes all
   left. Likewise, after 1040/1030 and a shut-off, a top of 1075 gets `check_off`, and a bottom of 1035
   just after it gets `keep_shut`. That's the ticket's estimate, but it goes against the sense of rules
   10 and 12, and it's how one pyrometer would be used for both levels. Should a newer report of the
   missing level outrank the base?
2. **A kiln that stays on is often missed.** A model of `big` that stayed at its last setting never got
   `check_off` in 24 of 93 firings, and its glaze was overfired. After a shut-off at 1040/1040, 1039/1036
   at minute 10 and 1034/1031 at 40 and 280 get `keep_shut`, with 423% shown. This is already set aside
   as separate work, but it isn't rare.
3. **An estimate can put off `check_off` for four hours.** After 1040/1000 and a shut-off, a bottom of
   1020 at minute 10 is shown as 1060/1020. Then 1040/1030 at minute 40 gets `keep_shut`, with the next
   reading due at minute 280. That one gets `check_off`, at 500%. Should readings stay half an hour apart
   until two with both levels have been compared?
4. **A level that's too hot is dropped if the base is old.** After 1000/990, a top of 1030 at minute 50
   and a dial of 9, a top of 1075 at minute 61 gets 409. Its message says to shut off, but the guidance
   goes on showing a setting of 9, and the log has no trace of it.
5. **An estimate stands after a reading has cast doubt on it.** With `green`, 85/82 and tops of 88 at
   minutes 30 and 59 count 59 minutes of the hold, and they stay counted after 88/60 at minute 60. With
   `tile`, 900/980 and a top of 990 an hour later get `too_hot`, on a bottom of 1070 that nobody read.
   990/1000 a minute later still gets `too_hot`.
6. **A hold that makes no progress fetches nobody.** In a hold from 790 to 800, 797/789 gets `holding`
   after five hours, with no minute counted. This is also set aside as separate work.

## 2027-01-09, a second look
Three more bugs, all in the dial's advice. The bug and the six gaps above still stand, since no code
has changed.

**Tried.** On the built server: data from two older versions with a firing under way, data files cut
short, a second server on the same data, a stranger who takes a future master's name, an offer to someone
who's then dismissed, misspelled and repeated fields, and odd pages and entry numbers. Those were all
fine. Over 50,000 model firings ran against the guidance directly, with power cuts and sags, pauses and
relighting, warm kilns, late, frequent and mistyped readings, 3 to 100 steps on the dial, fast and slow
loads, peaks near the maximum, and lags learned from one firing for the next. Nothing was tried on a
real kiln.

Each input below then ran as a scene of the real server, with `white`, following the advice on time and
with exact readings. The model is src/practice.tests' `ModelKiln { ..model_of(kiln, :gradual), spread:
0.0 }`, so the master's figures are right. Kilns are given as steps / rate per step / lag. The counts
are from the direct runs.

### Bug: a short power cut before a slow zone takes the climb up to four steps over its limit
**Input.** `tile`, from cold, with no power for the minutes below. The kiln is then at about 480 to 500.

**Right answer.** The zone from 540 to 600 allows 70 degrees an hour. NOTES.md and README.md say that a
power cut can take the climb over a limit "by less than a step", and the owner's decision rests on that.

**What it did.** It never mentioned the power, and left the dial up or raised it until the kiln was in
the zone. In the first row, 524 at minute 450 got `turn_up`.

| Kiln | No power | Should be under | Climb in the zone |
|-|-|-|-|
| 40 / 10 / 5 | 419 to 429 | 80 | 110 |
| 40 / 10 / 10 | 477 to 487 | 80 | 91 |
| 20 / 20 / 5 | 450 to 455 | 90 | 92 |

Of 3,800 cuts of 5 to 20 minutes, spread over the firing, those kilns went over by a step or more 16, 15
and 7 times. `big` never did, and reached 88.

### Bug: a firing can stick for good, hundreds of degrees below a slow zone
**Input.** A ware of `{"max_rate": 300, "max_temperature": 1070, "open_below": 100, "slow_zones":
[{"from": 900, "to": 960, "max_rate": 25}]}`, in a 20 / 20 / 20 kiln with a `heat_loss` of 0.96, from cold.

**Right answer.** The kiln has the power and the load is accepted, so it should climb to the peak. The
first plan takes six and a half hours. README.md warns of such stalls only with holds, or a lag over 30.

**What it did.** It reached 729, fell back, and went round between 648 and 661 until the run was stopped
at 100 hours. It said `losing_heat`, "Check its power or fuel", 110 times, with the dial at 5 and nothing
wrong. It never said to fetch the master. A rate of 250 with 20 from 540 to 600, in a 30 / 20 / 20 kiln
with a `heat_loss` of 1.4, stuck between 328 and 340.

Of 24,000 firings with rates of 120 to 300 and one zone of 20 to 60, 16 never ended, all with rates of
250 or more and lags of 20 or 30. The power was wrongly blamed in 1,471.

### Bug: a firing that starts in a hot kiln is left to cool for 15 hours, and the power is blamed
**Input.** `tile` in `big`, with the model starting at 500 and the dial at 0. The ticket's own cases start
at 500 and at 1040.

**Right answer.** `turn_up` until the kiln climbs. One step gives 20 degrees an hour where the kiln loses
80, so it's bound to cool at that setting. The first plan takes under six hours.

**What it did.** 500/500 got `turn_up` to 1. From 488/488 at minute 10, the next 55 readings got `hold`
and `losing_heat`, "The kiln is cooling when it shouldn't", with a setting of 1. The dial was next raised
at minute 890, at 185 degrees, and the shut-off came after 27 hours. Every start that was tried from 500
to 1000 got at least 47 such warnings. Starts from 100 to 400 got one to four.

### For the owner to decide
7. **A firing can take three times its plan.** NOTES.md says that the dial stays "a little under the
   planned rate". A rate of 200 with 30 from 540 to 600, in a 20 / 20 / 20 kiln, is planned at under 8
   hours and takes 23. Nine of them go on climbing from 402 to 542, where 200 an hour is allowed, and the
   reason is mostly `on_course`. Should the plan show what the dial will really do, so that shifts can be
   arranged by it?
8. **Weak power is chased, and the kiln races when it's back.** `tile` in `big`, with two thirds of its
   power from minute 700 to 940, is turned up from 11 to 20 with no warning. It then climbs at 174 where
   120 is allowed. NOTES.md only guards against that if the kiln cools. Should a dial that's far above
   what it should need fetch the master?
9. **The same reading sent twice confirms any drop.** After 1040/1030 and a shut-off, 20/20 at minute 10
   gets `sudden_drop`. Sent again at once with no key, it gets `open`, and the opening is recorded. That's
   NOTES.md's rule, but a double tap or a pyrometer that's been pulled out meets it, in a kiln that's
   still at about 1000. Should a drop that no kiln could make need a wait, or a master?

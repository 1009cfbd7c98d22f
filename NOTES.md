# Notes

## Open questions about the spec
- **Should striking out a reading be able to bring back an estimate in place of a level that was read
  alone?** It can, since readings that are already logged are estimated as before. After a top alone,
  both levels and then a bottom alone, striking out the reading of both leaves the top estimated from an
  older base. Rule 17 is kept as each report arrives.

Decided, but left as separate work:
- **A hold that makes no progress should fetch the master.** Levels that are nearly as far apart as its
  range is wide aren't `uneven`, but may never both be in it. The reason then stays `holding`.

## What must always hold
1. The planned rate is never more than my most delicate piece can take, at the top or the bottom.
2. A delay makes the firing longer. I'm never told to hurry to make up for it.
3. I'm never told to open the kiln until it's off, and fresh readings from both levels are below the
   master's limit.
4. Once the kiln is too hot, the glaze is done or either level is overfired, I'm told to shut it off
   and nothing else.
5. Only a master changes the limits, and a firing that's under way obeys the latest ones.
6. A firing always has one keeper, who stays responsible until the next has accepted it.
7. What I've reported is never lost or rewritten.
8. I'm never given a setting that's expected to be too fast for any piece, even before the first
   reading, or a higher one on a reading that isn't fresh.
9. A firing is recorded as opened only while opening is advised.
10. If my readings show that a kiln I shut off is too hot, hasn't begun to cool, or has stopped cooling
    at 500 or more, I'm told to check that it's off. README.md says which readings show that.
11. A firing keeps the wares, glaze and kiln that it started with, and that kiln's figures.
12. I'm never told to keep heating a kiln that has reached the top of a hold, until both levels have
    had their time or a master has waived it. That time counts on an estimate too.
13. Only a master can waive a hold, and the log shows who did.
14. Time spent in a hold is never made up by climbing faster.
15. The log never shows an estimate as if I had reported it.
16. If all of a firing's readings have both levels, no estimate has a say in its advice.
17. A level that I've reported alone is never replaced by an estimate before I've reported both, unless
    the kiln is too hot.

## Other rules
The owner has decided these:
- If no moment suits both levels, the hotter wins, since an underfired piece can be fired again.
- A kiln is taken to lose at least 50 degrees an hour, whatever its readings suggest, so a heavier
  one overfires.
- One step of the dial may equal a load's slowest limit, though the climb can then pass that limit by
  a degree or two an hour.
- The dial keeps no step in hand, so bad readings and power cuts can take the climb over a limit, by
  less than a step. Where the readings can't settle that, README.md gives the worst that was measured.
- With two shut-offs between readings, the cooling counts from the latest, since the first may not
  have worked, and counting too little could overfire a relit kiln. So a shut-off that's needlessly
  repeated after a weekend, before any reading, adds maturity on paper.
- One server is one workshop, with any number of kilns.
- The master gives an opening limit for each kind of ware, and a load goes by its lowest.
- Opening needs both levels in one report. Where an estimate would allow it, the advice is `look_again`.
- A fresh reading is at most ten minutes old. A report counts as taken when it arrives.
- A kiln that climbs too quickly is told to turn down, though the spec doesn't list that, since
  holding wouldn't save the load.
- The `say` for `overfiring` warns that both levels may fall short.
- A waiver changes the first plan only if it came before the first reading. A later one brings the end
  forward, so the delay can be negative.
- A power cut during a hold isn't named until the hotter level has fallen below the hold. Until then
  the reason is `holding`.
- The dial doesn't allow for rounding as it slows for a zone. With a lag under 5, about one model firing
  in 2,000 enters a slow zone up to 2 degrees an hour too fast.

Readings of one level:
- A reading may leave out `top` or `bottom`, but not both. A null still gets 400.
- Its base is the last earlier reading that has both levels and isn't struck out. With none, or one
  that's over 60 minutes old, it gets 409 `needs_both` and isn't logged. A base that's dated later,
  since the clock was set back, isn't too old.
- It also gets that if the last reading that isn't struck out has only the other level.
- Neither refusal applies if the reported level is at or above a piece's maximum.
- The missing level is as far from the reported one as it was in the base, within -50 to 2000. If the
  base is struck out, the one before it takes over, however old. With none left, the levels are equal.
- All but the log and opening go by the estimate: the dial, the plan, the maturity, the holds, shutting
  off, `check_off`, the comparison and the learned lag.
- For rule 10, a reading is also held against the first settled one that has both levels, so an
  estimate that was too high can't hide a kiln that isn't cooling.

Holds:
- A ware has up to five, each of 1 to 1,440 minutes, with `to` at least 10 above `from`.
- A firing has those of all its wares, by the master's latest figures, except any whose `to` is above
  the glaze's peak. Those with the same range become one, with the most minutes.
- The time between two successive readings counts, up to 30 minutes of it, if both have both levels at
  or above `from`. A hold is finished when it has its minutes, or is waived for that firing.
- The plan's end, and the first plan's, include what's left of every hold.
- The dial aims to keep both levels within the first unfinished hold, in order of `to` and then
  `from`. It's 0 while the latest reading has a level at or above `to`. Shutting off comes first.
- Cooling that a hold asked for isn't blamed on the power, even just after that hold. The reason is
  `settling` in place of `losing_heat`, or `too_fast` in place of `has_cooled`.
- A hold that's finished or waived can be waived again. A waiver can't be withdrawn.

And the rest:
- A load is refused if its glaze peaks at or above a piece's maximum, or if one step of the dial is
  faster than its slowest limit on the way there. That includes the few degrees above the peak where
  the soak may settle. A slow zone that's hotter still counts only if the kiln gets there.
- The soak levels out at least 7 degrees above the glaze's first row, even if the peak is lower, and is
  turned up before it sinks to within 3. The plan still shows the peak.
- A load with no room for that soak is refused only at the start. If new limits take the room away,
  they're obeyed, and the firing may stall.
- New limits are refused if they'd leave a firing that's under way peaking too hot. A kiln's figures
  can't be changed while it's in use. Wares, glazes and kilns are never removed.
- A glaze doesn't mature below its table. Its speed follows a straight line between rows, and stays
  at the last row's above them.
- The glaze goes on maturing after the shut-off. So the kiln is shut off as `mature` once the quickest
  likely cooling would finish both levels, or as `overfiring` once the slowest would overfire one.
- With no reading, or only struck ones, the dial's steps times `rate_per_step` have to be within the
  load's slowest limit on the way to the peak, from however cold. Above that, the advice is
  `turn_down` and `too_fast`, with the highest setting that is, no plan, and a reading due now.
- Once an advised turn is reported, no other is advised until there's a new reading, new limits or a
  waiver.
- The dial stays a little under the planned rate, so a firing usually ends later than its plan.
- If the kiln cools when it shouldn't, the dial goes back to what that temperature needed on the way
  up, so that it doesn't race when the power returns. It allows for any slow zone that the kiln could
  sink into in half an hour and a lag.
- A kiln that has never been 15 degrees cooler has no way up to go by. It's turned up while it cools, and
  its power is blamed only once the dial should give half of the planned rate and hasn't slowed that.
- A climb that suddenly slows is taken for a dip in the power, as README.md says, and isn't chased. So a
  kiln that really does need more heat gets it an hour or two late.
- Readings are 10 to 30 minutes apart while heating, or less at the end of a hold or of the firing,
  and 15 minutes to 4 hours apart while cooling, after a first one at the kiln's lag. They're at most
  30 minutes apart until one has come 20 minutes after the first settled one, and while the hotter level
  is at or above the glaze's first row.
- For the 15 degrees an hour that a kiln at 500 or more has to lose, time counts in whole seconds.
- A dial at 0 is a pause, and only a shut-off starts the cooling. Turning the dial up afterward starts
  the heating again.
- A kiln that's told `check_off` still counts as shut off, so it has no plan and can be abandoned.
- A reading counts toward opening only if it comes a full lag after the shut-off, and has both
  levels. If a level has dropped by over 100 degrees since it was last reported, it has to be read once
  more.
- A repeated report gets 409 `already_done`, and not its first advice, which may be out of date.
- A kiln's lag is the median of the last five that were measured, but at most 45 minutes or the
  master's figure, whichever is greater. Each is still listed as measured. One is measured when a
  firing is opened, if its dial explains its readings and they rule out a much longer lag. Only the
  start of its cooling counts. Entering the kiln again forgets them.
- A firing is compared with the five latest successes before it that had the same kiln and glaze.
  Only a firing that was opened gets a verdict, which the master can change.
- The sizes are 500 each of wares, glazes and kilns, 20 kinds of ware in a load, 20 slow zones, 40
  rows in a glaze's table, 100 steps on a dial, a lag of 90 minutes and 4,000 bytes in a note. A log
  has 5,000 entries, and its last is kept for shutting off, which is advised once the others are
  used. No reading fits after that, so a master has to abandon the firing.

# Notes
There's no open question about the spec.

## What must always hold
README.md says what keeps each of these, and the code cites them by number. A reading is *fresh* for
ten minutes.

The advice:
1. The planned rate is never more than my most delicate piece can take, at the top or the bottom.
2. A delay or a hold makes the firing longer. I'm never told to climb faster to make up for it.
3. I'm never given a setting that's expected to be too fast for any piece, even before the first
   reading, or a higher one on a reading that isn't fresh.
4. I'm never told to keep heating a kiln that has reached the top of a hold, until both levels have
   had their time or a master has waived it. That time counts on an estimate too.
5. Once the kiln is too hot, the glaze is done or either level is overfired, I'm told to shut it off
   and nothing else.
6. If my readings show that a kiln I shut off is too hot, hasn't begun to cool, or has stopped cooling
   at 500 or more, I'm told to check that it's off. README.md says which readings show that.
7. I'm never told to open the kiln until it's off, and fresh readings from both levels are below the
   master's limit. A firing is recorded as opened only while I'm told that.

The limits and the firings:

8. Only a master changes the limits, and a firing that's under way obeys the latest ones.
9. A firing keeps the wares, glaze and kiln that it started with, and that kiln's figures.
10. A firing always has one keeper, who stays responsible until the next has accepted it.

The log:

11. What I've reported is never lost or rewritten, and no estimate is shown in the log as my report.
12. Only a master can waive a hold, and the log shows who did.
13. A level that I've reported alone is never replaced by an estimate before I've reported both, unless
    the kiln is too hot. This is kept as each report arrives, so striking out a reading may bring back
    an estimate.

## Other rules
The owner has decided these:
- If no moment suits both levels, the hotter wins, since an underfired piece can be fired again. The
  `say` for `overfiring` warns that both levels may fall short.
- A kiln is taken to lose at least 50 degrees an hour, whatever its readings suggest, so a heavier
  one overfires.
- One step of the dial may equal a load's slowest limit, though the climb can then pass that limit by
  a degree or two an hour.
- The dial keeps no step in hand against bad readings and power cuts, and doesn't allow for rounding
  as it slows for a zone.
- With two shut-offs between readings, the cooling counts from the latest, since the first may not
  have worked, and counting too little could overfire a relit kiln.
- One server is one workshop, with any number of kilns.
- A waiver changes the first plan only if it came before the first reading. A later one brings the end
  forward, so the delay can be negative.

Loads and limits:
- A load is refused if its glaze peaks at or above a piece's maximum, or if one step of the dial is
  faster than its slowest limit on the way there. That includes the few degrees above the peak where
  the soak may settle. A slow zone that's hotter still counts only if the kiln gets there.
- A load is refused if it has no room to soak clear of its glaze's first row, by the figures in LIMITS.md.
  If new limits take that room away later, they're obeyed, and the firing may stall.
- New limits are refused if they'd leave a firing that's under way peaking too hot. A kiln's figures
  can't be changed while it's in use. Wares, glazes and kilns are never removed.
- A glaze doesn't mature below its table. Its speed follows a straight line between rows, and stays
  at the last row's above them.
- The sizes are 500 each of wares, glazes and kilns, 20 kinds of ware in a load, 20 slow zones, 40
  rows in a glaze's table, 100 steps on a dial, a lag of 90 minutes and 4,000 bytes in a note.

Heating:
- With no reading, or only struck ones, a setting that's too high gets `turn_down` and `too_fast`, with
  the highest setting that's safe, no plan, and a reading due now.
- Once an advised turn is reported, no other is advised until there's a new reading, new limits or a
  waiver.
- Readings are 10 to 30 minutes apart, or less at the end of a hold or of the firing.
- If the kiln cools when it shouldn't, the dial goes back to what that temperature needed on the way
  up, so that it doesn't race when the power returns. It allows for any slow zone that the kiln could
  sink into in half an hour and a lag.
- A kiln that has never been 15 degrees cooler has no way up to go by. It's turned up while it cools, and
  its power is blamed only once the dial should give half of the planned rate and hasn't slowed that.
- A climb that suddenly slows is taken for a dip in the power, and isn't chased. So a kiln that really
  does need more heat gets it an hour or two late.
- Cooling that a hold asked for isn't blamed on the power, even just after that hold. The reason is
  `settling` in place of `losing_heat`, or `too_fast` in place of `has_cooled`.
- The soak levels out at least 7 degrees above the glaze's first row, even if the peak is lower, and is
  turned up before it sinks to within 3. The plan still shows the peak.
- The glaze goes on maturing after the shut-off. So the kiln is shut off as `mature` once the quickest
  likely cooling would finish both levels, or as `overfiring` once the slowest would overfire one.

Cooling:
- A dial at 0 is a pause, and only a shut-off starts the cooling. Turning the dial up afterward starts
  the heating again.
- The first reading is due at the kiln's lag, and the others are 15 minutes to 4 hours apart.
- For the 15 degrees an hour that a kiln at 500 or more has to lose, time counts in whole seconds.
- A level that's found below the glaze's table after a shut-off has matured no more than if it had cooled
  50 degrees an hour since then, as LIMITS.md says.
- A kiln that's told `check_off` still counts as shut off, so it has no plan and can be abandoned.
- A reading counts toward opening only if it comes a full lag after the shut-off. If a level has
  dropped by over 100 degrees since it was last reported, it has to be read once more.

Reports:
- A reading that has neither level, or a null for one, gets 400.
- A base that's dated later than a reading, since the clock was set back, isn't too old for it.
- A hold that's finished or waived can be waived again. A waiver can't be withdrawn.
- A repeated report gets 409 `already_done`, and not its first advice, which may be out of date.
- A log has 5,000 entries, and its last is kept for shutting off, which is advised once the others are
  used. No reading fits after that, so a master has to abandon the firing.

After a firing:
- A kiln's lag is the median of the last five that were measured. One that's too long to be used in
  full is still listed as measured. One is measured when a firing is opened, if its dial explains its
  readings and they rule out a much longer lag. Only the start of its cooling counts. Entering the kiln
  again forgets them.
- A firing is compared with the five latest successes before it that had the same kiln and glaze.
  Only a firing that was opened gets a verdict, which the master can change.

# Notes

## Open questions about the spec
- **How many workshops?** One server is one workshop, with any number of kilns.
- **Whose is the opening limit?** The master gives one for each kind of ware, and a load goes by its
  lowest.
- **How fresh is fresh?** At most ten minutes old. A report has both levels, and counts as taken
  when it arrives.
- **What if the kiln climbs too quickly?** The spec lists no "turn down", but holding wouldn't save
  the load, so the service advises that too.

## What must always hold
1. The planned rate is never more than my most delicate piece can take, at the top or the bottom.
2. A delay makes the firing longer. I'm never told to hurry to make up for it.
3. I'm never told to open the kiln until it's off, and fresh readings from both levels are below the
   master's limit.
4. Once the kiln is too hot, or the glaze is done, I'm told to shut it off and nothing else.
5. Only a master changes the limits, and a firing that's under way obeys the latest ones.
6. A firing always has one keeper, who stays responsible until the next has accepted it.
7. What I've reported is never lost or rewritten.

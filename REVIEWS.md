# Reviews

## 2027-01-09, after "Take a reading of just one level"
One bug, which is older than that ticket. Nothing was found that departs from the ticket's rules.
`tile`, `green`, `white` and `big` are README.md's, and readings are top/bottom.

**Tried.** On the built server: strangers, a dismissed apprentice, odd bodies and names, repeated
keys, 300 readings from 16 connections at once, a kill and restart, 500 firings under way, and a full
log. Cases that need time to pass ran as scenes of the real server, or against its guidance directly.
So did over 10,000 firings in a separately written model kiln, with other glazes, dials, holds and
rooms, read at both levels, at one, or at each in turn. Nothing was tried on a real kiln.

### Bug: a glaze that peaks at the first row of its table can be overfired, or never shut off
**Input.** `tile`, and `white` with `"peak": 1000`, which is accepted. The kiln is `{"dial_steps": 40,
"rate_per_step": 10, "lag_minutes": 10}`. Follow the advice from cold, on time and with exact readings,
in src/practice.tests' `ModelKiln { ..model_of(kiln, :gradual), spread: 0.0, heat_loss: 1.02 }`.

**Right answer.** A soak of about three hours, and a shut-off with both levels between 100 and 150%.
README.md says that `mature` means that both levels should end mature. This kiln is even, quick and
rightly described, so none of its warnings about overfiring or stalling applies. With `"peak": 1005`,
the same kiln is shut off as `mature` about two hours after it reaches the top.

**What it did,** through the server:

| Kiln | `heat_loss` | Advice | Shown | By the model |
|-|-|-|-|-|
| As above | 1.02 | `stalled` 34 times, and `mature` only after 25 hours at the top | 99% | 264% |
| As above | 1.07 | `stalled` 52 times, and still heating after 34 hours at the top | 26% | 201% |
| `big`, with a lag of 5 | 0.80 | `mature` after 7 hours at the top | 98% | 159% |

The readings stay within a few degrees of the peak. `stalled` says that the kiln "can't safely be
turned up", though it's 70 degrees below the tiles' maximum. Every glaze with a single row peaks at its
first: with just 60 minutes at 1040, and a `heat_loss` of 0.96, the first kiln's firing never ends.

In the separate model, over 91 heat losses, the first kiln overfired or never ended 34 times, and `big`
with a lag of 5 did 8 times. `big` with its lag of 10 never did, nor did any with a peak of 1005.

### For the owner to decide
Each of these follows a ticket, or is a gap that README.md or NOTES.md names, but could spoil a load.
1. **A level that was just reported is forgotten when the other is reported alone.** With `green`, read
   70/70 and turn the dial to 1. A top of 101 at minute 30 gets `for_hold` and 0. Report that, and a
   bottom of 76 at minute 31 is shown as 76/76, and gets `turn_up`, with the hold's 120 minutes all
   left. Likewise, after 1040/1030 and a shut-off, a top of 1075 gets `check_off`, and a bottom of 1035
   just after it gets `keep_shut`. That's the ticket's estimate, but it goes against the sense of rules
   10 and 12, and it's how one pyrometer would be used for both levels. Should a newer report of the
   missing level outrank the base?
2. **A kiln that stays on is often missed.** A model of `big` that stayed at its last setting never got
   `check_off` in 24 of 93 firings, and its glaze was overfired. After a shut-off at 1040/1040, 1039/1036
   at minute 10 and 1034/1031 at 40 and 280 get `keep_shut`, with 423% shown. This is already set aside
   as separate work, but it isn't rare.
3. **An estimate can put off `check_off` for four hours.** After 1040/1000 and a shut-off, a bottom of
   1020 at minute 10 is shown as 1060/1020. Then 1040/1030 at minute 40 gets `keep_shut`, with the next
   reading due at minute 280. That one gets `check_off`, at 500%. Should readings stay half an hour apart
   until two with both levels have been compared?
4. **A level that's too hot is dropped if the base is old.** After 1000/990, a top of 1030 at minute 50
   and a dial of 9, a top of 1075 at minute 61 gets 409. Its message says to shut off, but the guidance
   goes on showing a setting of 9, and the log has no trace of it.
5. **An estimate stands after a reading has cast doubt on it.** With `green`, 85/82 and tops of 88 at
   minutes 30 and 59 count 59 minutes of the hold, and they stay counted after 88/60 at minute 60. With
   `tile`, 900/980 and a top of 990 an hour later get `too_hot`, on a bottom of 1070 that nobody read.
   990/1000 a minute later still gets `too_hot`.
6. **A hold that makes no progress fetches nobody.** In a hold from 790 to 800, 797/789 gets `holding`
   after five hours, with no minute counted. This is also set aside as separate work.

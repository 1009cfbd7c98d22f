# Kiln guide
An HTTP service that talks a potter through a manually controlled firing. The master enters what each
kind of ware can take, and how each glaze matures. An apprentice reports the top and bottom
temperatures, and is told what to do with the dial, when to look again, when to shut off and when to
open. The service learns each kiln's lag, passes firings between shifts, and compares each with
earlier successes.

## Running it
    stet build
    MASTER_NAME=mara MASTER_PASSWORD='a long password' tmp/main

It listens on `HOST` and `PORT` (127.0.0.1:8080), and keeps its data in the folder `DATA` (data).
Starting it with another `MASTER_NAME` adds another master.

## A first firing
Temperatures are whole degrees Celsius, and rates are degrees an hour.

    field() { python3 -c "import json, sys; print(json.load(sys.stdin)['$1'])"; }
    api() { curl -s -X "$1" "127.0.0.1:8080$2" -H "Authorization: Bearer $token" --json "${3-}"; echo; }
    token=$(curl -s 127.0.0.1:8080/login --json '{"name": "mara", "password": "a long password"}' | field token)

    api PUT /wares/tile '{"max_rate": 120, "max_temperature": 1070, "open_below": 100,
      "slow_zones": [{"from": 0, "to": 200, "max_rate": 60}, {"from": 540, "to": 600, "max_rate": 70}]}'
    api PUT /glazes/white '{"peak": 1040, "overfired_percent": 150, "maturing": [
      {"temperature": 1000, "minutes": 180}, {"temperature": 1040, "minutes": 60},
      {"temperature": 1080, "minutes": 20}]}'
    api PUT /kilns/big '{"dial_steps": 20, "rate_per_step": 20, "lag_minutes": 10}'

    id=$(api POST /firings '{"kiln": "big", "wares": ["tile"], "glaze": "white"}' | field id)
    api POST /firings/$id/readings '{"top": 21, "bottom": 19}'
    api POST /firings/$id/dial '{"setting": 1}'

Each row of `maturing` says how long the glaze takes if it's held at that temperature.
`rate_per_step` is how much one step of the dial adds to the climb. If you're unsure of it, guess
high, since a step that does more than you said can overshoot a limit until the next reading.
`lag_minutes` is only a first guess.

Each report is answered with its `number` in the log, and with `guidance`:

| Field | Meaning |
|-|-|
| `action` | `turn_up`, `hold`, `turn_down`, `shut_off`, `look_again`, `keep_shut` or `open` |
| `reason`, `say` | Why, as a code and as a sentence |
| `setting` | Where the dial should be. Report each turn, since the service can't see it |
| `next_reading_at` | When to read again. Advice to open runs out then |
| `latest_reading`, `maturity_percent` | Where each level stands |
| `plan` | The rest of the climb at the load's limits, the soak, the earliest end, and the delay so far |

## Routes
| Route | Who | What |
|-|-|-|
| `POST /join`, `/login` | Anyone | Takes `name` and `password`, and gives a `token`, which `POST /logout` ends |
| `PUT`, `DELETE /apprentices/:name` | Master | Takes an account into the crew, or dismisses it |
| `PUT /wares/:name`, `/glazes/:name`, `/kilns/:name` | Master | As above |
| `GET /wares`, `/glazes`, `/kilns` | Crew | Lists them, with each kiln's learned lag |
| `POST /firings` | Crew | Starts a firing, with the caller as its keeper |
| `GET /firings?from=&limit=` | Crew | Lists them, newest first. Pass a page's `next` as `from` |
| `GET /firings/:id` | Crew | Its keeper, any offer, its limits and its verdict |
| `GET …/guidance`, `…/log`, `…/comparison` | Crew | The advice now, all that was reported, and earlier successes |
| `POST …/readings`, `…/dial`, `…/shut-off` | Crew | Reports what was seen or done |
| `DELETE …/readings/:number` | Its author, keeper, master | Strikes out a mistaken reading |
| `POST …/handover` | Keeper, master | Offers the firing `to` someone, with a `note` |
| `POST …/handover/accept` | Whom it's offered to | Makes them the keeper |
| `DELETE …/handover` | Any of those | Withdraws or declines the offer |
| `POST …/opened` | Keeper, master | Ends the firing, if opening is advised |
| `POST …/abandon` | Master | Ends a firing that's shut off, without that advice |
| `PUT …/verdict` | Master | An `outcome` of `success`, `underfired`, `overfired` or `cracked`, with a `note` |

Send an `idempotency-key` header to retry a write safely.

## What's proved, and what isn't
**Proved** of the guidance, for any limits, log and time that it's given:
- Advice to turn or hold the dial always comes with a plan. The plan runs from the last reading to
  the peak and skips no degree. No leg is faster than any piece allows, at either level or between
  them, supposing that they stay as far apart as they are. Each leg has the minutes that its rate
  needs, so no delay can make a plan steeper.
- Opening is advised only if the kiln was shut off and not turned on again, and its last reading came
  after that, is at most ten minutes old, and has both levels below every piece's opening limit.
- If any reading that isn't struck out has reached a piece's maximum temperature, or both levels are
  shown as mature, a kiln that hasn't been shut off is told to shut off.

**Checked on every change,** which is refused otherwise: only a master changes the limits; a firing
that's under way has the latest ones; a kiln has one firing at a time; a firing passes only to someone
who accepts it; and the log only grows, apart from striking out a reading.

**Only tested:**
- That the routes give the guidance the right log and time, and refuse the wrong callers, and that
  reports survive crashes.
- The sums for maturity, the plan's end and delay, the reading times, the lag and the comparison, and
  that opening is ever advised.
- That following the dial advice keeps a kiln within the limits and matures the glaze. That was tried
  on model kilns, with absences and power cuts, and never on a real one.

The service trusts the readings and the machine's clock. It's no substitute for a kiln's own cut-out.

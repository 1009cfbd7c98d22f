// What reports are told of holds, and waiving one.
import json
import tasks
import server/scenarios { kill, move_clock, start }
import ./main { with_server }
import ./ware { Hold, Ware }
import ./workshop {
  abandon_firing, advice_in, apprentice, drying_waiver, green, minutes_left, planned_time, report,
  start_firing, stock_workshop, turn, wait_after,
}
import ./samples

with scenarios

test "a hold makes the plan longer, and changes neither its legs nor its soak" {
  with_server(() => {
    mara = stock_workshop()
    firing = start_firing(mara)
    plain = report(mara, firing, 21, 19)
    expect plain.json_at("guidance.holds") == "[]"
    expect plain.int_at("guidance.plan.hold_minutes") == 0 and planned_time(plain) == 673m
    abandon_firing(mara, firing)

    held = report(mara, start_firing(mara, ["green"]), 21, 19)
    expect held.json_at("guidance.holds")
      == `[{"from":80,"to":100,"minutes":120,"minutes_left":120,"waived":false}]`
    expect held.int_at("guidance.plan.hold_minutes") == 120 and planned_time(held) == 793m
    expect held.int_at("guidance.plan.delay_minutes") == 0
    for part in ["guidance.plan.legs", "guidance.plan.soak_minutes"] {
      expect held.json_at(part) == plain.json_at(part)
    }
  })
}

const thick = json.encode(Ware {
  ..samples.tile,
  holds: [
    Hold { from: 780, to: 820, minutes: 30 },
    Hold { from: 1030, to: 1060, minutes: 20 },
    Hold { from: 80, to: 100, minutes: 180 },
    Hold { from: 70, to: 100, minutes: 60 },
  ],
})

test "a firing has the holds of all its wares, in order, and counts them at once" {
  with_server(() => {
    mara = stock_workshop()
    expect mara.put("/wares/thick", thick).status() == 200
    firing = start_firing(mara, ["green", "thick"])
    told = report(mara, firing, 21, 19)
    listed = List.filled_by(Size(told.int_at("guidance.holds.size")), i => {
      ["from", "to", "minutes"].map(field => told.int_at("guidance.holds.{i}.{field}"))
    })

    expect listed == [[70, 100, 60], [80, 100, 180], [780, 820, 30]]
    expect told.int_at("guidance.plan.hold_minutes") == 270
    expect mara.post("{firing}/waivers", `{"from":1030,"to":1060}`).status() == 404
    abandon_firing(mara, firing)

    another = start_firing(mara, ["green", "thick"])
    expect report(mara, another, 90, 75).status() == 201
    move_clock(30m)
    expect minutes_left(report(mara, another, 90, 75)) == [30, 180, 30]
  })
}

test "a hold counts up to half an hour between readings that are both warm enough" {
  with_server(() => {
    mara = stock_workshop()
    firing = start_firing(mara, ["green"])
    expect mara.get("{firing}/guidance").int_at("holds.0.minutes_left") == 120
    for (wait, top, bottom, left) in [
      (0m, 85, 79, 120),
      (20m, 88, 80, 120),
      (20m, 90, 84, 100),
      (60m, 91, 85, 70),
    ] {
      move_clock(wait)
      expect minutes_left(report(mara, firing, top, bottom)) == [left]
    }

    expect mara.delete("{firing}/readings/3").status() == 204
    expect mara.get("{firing}/guidance").int_at("holds.0.minutes_left") == 90
  })
}

test "a kiln that reaches the top of a hold is turned down to 0, unless it has to be shut off" {
  with_server(() => {
    mara = stock_workshop()
    firing = start_firing(mara, ["green"])
    expect report(mara, firing, 90, 85).status() == 201 and turn(mara, firing, 1).status() == 201
    move_clock(10m)
    expect advice_in(report(mara, firing, 1070, 1060)) == ("shut_off", "too_hot", 0)
    expect mara.delete("{firing}/readings/3").status() == 204

    told = report(mara, firing, 100, 90)
    expect advice_in(told) == ("turn_down", "for_hold", 0) and minutes_left(told) == [110]
    expect advice_in(turn(mara, firing, 0)) == ("hold", "holding", 0)
  })
}

test "a reading is due as the hold ends, and then the kiln is turned up with no delay" {
  with_server(() => {
    mara = stock_workshop()
    firing = start_firing(mara, ["green"])
    for wait in [30m, 30m, 30m, 25m] {
      expect report(mara, firing, 90, 85).status() == 201
      move_clock(wait)
    }

    nearly = report(mara, firing, 90, 85)
    expect minutes_left(nearly) == [5] and wait_after(mara, firing, nearly) == 5m

    move_clock(5m)
    done = report(mara, firing, 90, 85)
    expect done.text_at("guidance.action") == "turn_up" and minutes_left(done) == [0]
    expect done.int_at("guidance.plan.hold_minutes") == 0
    expect planned_time(done) == 731m - 120m and done.int_at("guidance.plan.delay_minutes") == 0
  })
}

// This is a limit, which README.md gives.
test "levels that are nearly as far apart as a hold is wide are told to wait, and get nowhere" {
  with_server(() => {
    mara = stock_workshop()
    narrow = Ware { ..samples.tile, holds: [Hold { from: 790, to: 800, minutes: 30 }] }
    expect mara.put("/wares/tile", json.encode(narrow)).status() == 200
    firing = start_firing(mara)
    for _ in 0..30 {
      expect report(mara, firing, 797, 789).status() == 201
      move_clock(10m)
    }

    last = report(mara, firing, 797, 789)
    expect advice_in(last) == ("hold", "holding", 0) and minutes_left(last) == [30]
  })
}

// Waivers

test "only a master waives a hold, for one firing, and the log says who" {
  with_server(() => {
    (mara, ann) = (stock_workshop(), apprentice("ann"))
    firing = start_firing(ann, ["green"])
    expect advice_in(report(ann, firing, 100, 78)) == ("hold", "uneven", 0)
    expect ann.post("{firing}/waivers", drying_waiver).status() == 403
    expect mara.post("{firing}/waivers", `{"from":80,"to":110}`).status() == 404

    told = mara.post("{firing}/waivers", drying_waiver)
    expect told.status() == 201 and told.text_at("guidance.action") == "turn_up"
    expect minutes_left(told) == [0] and told.json_at("guidance.holds.0.waived") == "true"

    kill()
    start([])
    log = ann.get("{firing}/log")
    expect log.int_at("entries.size") == 2 and log.text_at("entries.1.by") == "mara"
    expect log.json_at("entries.1.event") == `{"type":"waived","from":80,"to":100}`

    expect mara.put("/wares/green", green.replace(`"minutes":120`, `"minutes":200`)).status() == 200
    expect ann.get("{firing}/guidance").json_at("holds")
      == `[{"from":80,"to":100,"minutes":200,"minutes_left":0,"waived":true}]`

    abandon_firing(mara, firing)
    expect ann.get("{start_firing(ann, ["green"])}/guidance").json_at("holds")
      == `[{"from":80,"to":100,"minutes":200,"minutes_left":200,"waived":false}]`
  })
}

test "a waiver is handled like a report" {
  with_server(() => {
    mara = stock_workshop()
    firing = start_firing(mara, ["green"])
    keyed = mara.with_header("idempotency-key", "waiver")
    expect keyed.post("{firing}/waivers", drying_waiver).int_at("number") == 1
    expect keyed.post("{firing}/waivers", drying_waiver).text_at("error") == "already_done"
    expect mara.post("{firing}/waivers", `{"from":80}`).status() == 400
    expect mara.post("/firings/other/waivers", drying_waiver).status() == 404
    expect mara.delete("{firing}/readings/1").status() == 404

    abandon_firing(mara, firing)
    expect mara.post("{firing}/waivers", drying_waiver).text_at("error") == "over"
  })
}

test "a reading that comes with a waiver is answered by the order of the log" {
  with_server(() => {
    (mara, ann) = (stock_workshop(), apprentice("ann"))
    firing = start_firing(ann, ["green"])
    (waived, reported) = simulate(only: [], () => {
      tasks.all(
        () => mara.post("{firing}/waivers", drying_waiver),
        () => report(ann, firing, 100, 90),
      )
    })

    outcome =
      (waived.int_at("number"), reported.int_at("number"), reported.text_at("guidance.action"))
    expect outcome == (1, 2, "turn_up") or outcome == (2, 1, "hold")
  })
}

// These tests run the real server on a simulated network, disk and clock.
import json
import tasks
import server/access_test { Customer }
import server/request_search
import server/scenarios {
  Reply, TestClient, anonymous, as_user, checkpoint, kill, move_clock, start,
}
import ./samples
import ./units { Level }
import ./ware { Ware, WareHold }
import ./workshop {
  abandon_firing, advice_in, apprentice, ask_to_start, drying_waiver, electric, green, latest_shown,
  majolica, master, minutes_left, planned_time, report, report_one, shut_off, shut_off_at_peak,
  signed_in, start_firing, stock_workshop, success, tile, turn, wait_after, white,
}

with scenarios

pub fn with_server(scene: fn()) {
  scenarios.run(main, settings: ["MASTER_NAME=mara", "MASTER_PASSWORD=mara password"], scene)
}

test "the log says who reported what" {
  with_server(() => {
    (mara, ann) = (stock_workshop(), apprentice("ann"))
    firing = start_firing(ann)
    expect report(ann, firing, 21, 19).int_at("number") == 1
    expect turn(ann, firing, 2).status() == 201
    expect shut_off(mara, firing).status() == 201

    expect turn(ann, firing, 21).status() == 400
    expect report(ann, firing, 2001, 19).status() == 400
    expect ann.post("{firing}/readings", `{}`).status() == 400
    expect report(ann, "/firings/other", 21, 19).status() == 404

    log = ann.get("{firing}/log")
    expect log.int_at("entries.size") == 3
    expect log.json_at("entries.0.event") == `{"type":"reading","top":21,"bottom":19}`
    expect log.text_at("entries.2.by") == "mara"
  })
}

test "a wrong reading is struck out by its author or whoever is in charge, and stays in the log" {
  with_server(() => {
    (_, ann, bo) = (stock_workshop(), apprentice("ann"), apprentice("bo"))
    firing = start_firing(ann)
    for reporter in [ann, bo, bo] { expect report(reporter, firing, 210, 19).status() == 201 }

    expect bo.delete("{firing}/readings/1").status() == 403
    expect bo.delete("{firing}/readings/2").status() == 204
    expect ann.delete("{firing}/readings/3").status() == 204
    expect ann.delete("{firing}/readings/3").status() == 404
    expect ann.get("{firing}/log").text_at("entries.2.event.struck_by") == "ann"
  })
}

test "whatever fails, an acknowledged reading is kept and a retry doesn't log it twice" {
  with_server(() => {
    mara = stock_workshop()
    firing = start_firing(mara)
    clients = [0, 1, 2].map(i => mara.with_header("idempotency-key", "key-{i}"))
    replies = simulate(() => tasks.map_index(3, i => report(clients[i], firing, 100 + i, 90)))

    log = mara.get("{firing}/log")
    for i, reply in replies {
      if reply.end is :status(201) {
        expect log.int_at("entries.{reply.int_at("number") - 1}.event.top") == 100 + i
      }
    }

    for i in 0..3 {
      retry = report(clients[i], firing, 100 + i, 90)
      if log.contains("\"top\":{100 + i}") {
        expect retry.text_at("error") == "already_done"
      } else {
        expect retry.status() == 201
      }
    }

    expect mara.get("{firing}/log").int_at("entries.size") == 3
  })
}

test "each report is answered with advice, and a struck reading no longer counts" {
  with_server(() => {
    mara = stock_workshop()
    firing = start_firing(mara)
    expect mara.get("{firing}/guidance").text_at("action") == "look_again"

    first = report(mara, firing, 20, 20)
    expect first.text_at("guidance.action") == "turn_up" and first.int_at("guidance.setting") == 1
    expect first.int_at("guidance.plan.legs.0.rate") == 60
    expect turn(mara, firing, 1).text_at("guidance.action") == "hold"

    move_clock(11m)
    expect mara.get("{firing}/guidance").text_at("action") == "look_again"
    expect report(mara, firing, 1240, 24).text_at("guidance.action") == "shut_off"
    expect mara.delete("{firing}/readings/3").status() == 204
    expect report(mara, firing, 24, 24).text_at("guidance.action") == "hold"
  })
}

test "before the first reading, the dial is kept within the load's slowest limit" {
  with_server(() => {
    mara = stock_workshop()
    firing = start_firing(mara)
    for setting in [20, 4] {
      told = turn(mara, firing, setting)
      expect advice_in(told) == ("turn_down", "too_fast", 3)
      expect told.json_at("guidance.plan") == "null" and wait_after(mara, firing, told) == 0s
    }

    expect advice_in(turn(mara, firing, 3)) == ("look_again", "needs_reading", 3)
  })
}

test "advice to open isn't repeated once its reading is old" {
  with_server(() => {
    mara = stock_workshop()
    firing = start_firing(mara)
    expect shut_off(mara, firing).text_at("guidance.action") == "keep_shut"
    move_clock(1h)
    keyed = mara.with_header("idempotency-key", "last")
    expect report(keyed, firing, 90, 80).text_at("guidance.action") == "open"

    move_clock(11m)
    expect mara.get("{firing}/guidance").text_at("action") == "look_again"
    expect report(keyed, firing, 90, 80).text_at("error") == "already_done"
  })
}

test "a hold makes the plan longer, and changes neither its legs nor its soak" {
  with_server(() => {
    mara = stock_workshop()
    firing = start_firing(mara)
    plain = report(mara, firing, 21, 19)
    expect plain.json_at("guidance.holds") == "[]"
    expect plain.int_at("guidance.plan.hold_minutes") == 0 and planned_time(plain) == 673m
    abandon_firing(mara, firing)

    held = report(mara, start_firing(mara, ["green"]), 21, 19)
    expect held.json_at("guidance.holds")
      == `[{"from":80,"to":100,"minutes":120,"minutes_left":120,"waived":false}]`
    expect held.int_at("guidance.plan.hold_minutes") == 120 and planned_time(held) == 793m
    expect held.int_at("guidance.plan.delay_minutes") == 0
    for part in ["guidance.plan.legs", "guidance.plan.soak_minutes"] {
      expect held.json_at(part) == plain.json_at(part)
    }
  })
}

test "a hold counts up to half an hour between readings that are both warm enough" {
  with_server(() => {
    mara = stock_workshop()
    firing = start_firing(mara, ["green"])
    expect mara.get("{firing}/guidance").int_at("holds.0.minutes_left") == 120
    for (wait, top, bottom, left) in [
      (0m, 85, 79, 120),
      (20m, 88, 80, 120),
      (20m, 90, 84, 100),
      (60m, 91, 85, 70),
    ] {
      move_clock(wait)
      expect minutes_left(report(mara, firing, top, bottom)) == [left]
    }

    expect mara.delete("{firing}/readings/3").status() == 204
    expect mara.get("{firing}/guidance").int_at("holds.0.minutes_left") == 90
  })
}

test "a kiln that reaches the top of a hold is turned down to 0, unless it has to be shut off" {
  with_server(() => {
    mara = stock_workshop()
    firing = start_firing(mara, ["green"])
    expect report(mara, firing, 90, 85).status() == 201 and turn(mara, firing, 1).status() == 201
    move_clock(10m)
    expect advice_in(report(mara, firing, 1070, 1060)) == ("shut_off", "too_hot", 0)
    expect mara.delete("{firing}/readings/3").status() == 204

    told = report(mara, firing, 100, 90)
    expect advice_in(told) == ("turn_down", "for_hold", 0) and minutes_left(told) == [110]
    expect advice_in(turn(mara, firing, 0)) == ("hold", "holding", 0)
  })
}

test "a reading is due as the hold ends, and then the kiln is turned up with no delay" {
  with_server(() => {
    mara = stock_workshop()
    firing = start_firing(mara, ["green"])
    for wait in [30m, 30m, 30m, 25m] {
      expect report(mara, firing, 90, 85).status() == 201
      move_clock(wait)
    }

    nearly = report(mara, firing, 90, 85)
    expect minutes_left(nearly) == [5] and wait_after(mara, firing, nearly) == 5m

    move_clock(5m)
    done = report(mara, firing, 90, 85)
    expect done.text_at("guidance.action") == "turn_up" and minutes_left(done) == [0]
    expect done.int_at("guidance.plan.hold_minutes") == 0
    expect planned_time(done) == 731m - 120m and done.int_at("guidance.plan.delay_minutes") == 0
  })
}

test "only a master waives a hold, for one firing, and the log says who" {
  with_server(() => {
    (mara, ann) = (stock_workshop(), apprentice("ann"))
    firing = start_firing(ann, ["green"])
    expect advice_in(report(ann, firing, 100, 78)) == ("hold", "uneven", 0)
    expect ann.post("{firing}/waivers", drying_waiver).status() == 403
    expect mara.post("{firing}/waivers", `{"from":80,"to":110}`).status() == 404

    told = mara.post("{firing}/waivers", drying_waiver)
    expect told.status() == 201 and told.text_at("guidance.action") == "turn_up"
    expect minutes_left(told) == [0] and told.json_at("guidance.holds.0.waived") == "true"

    kill()
    start([])
    log = ann.get("{firing}/log")
    expect log.int_at("entries.size") == 2 and log.text_at("entries.1.by") == "mara"
    expect log.json_at("entries.1.event") == `{"type":"waived","from":80,"to":100}`

    expect mara.put("/wares/green", green.replace(`"minutes":120`, `"minutes":200`)).status() == 200
    expect ann.get("{firing}/guidance").json_at("holds")
      == `[{"from":80,"to":100,"minutes":200,"minutes_left":0,"waived":true}]`

    abandon_firing(mara, firing)
    expect ann.get("{start_firing(ann, ["green"])}/guidance").json_at("holds")
      == `[{"from":80,"to":100,"minutes":200,"minutes_left":200,"waived":false}]`
  })
}

test "a waiver is handled like a report" {
  with_server(() => {
    mara = stock_workshop()
    firing = start_firing(mara, ["green"])
    keyed = mara.with_header("idempotency-key", "waiver")
    expect keyed.post("{firing}/waivers", drying_waiver).int_at("number") == 1
    expect keyed.post("{firing}/waivers", drying_waiver).text_at("error") == "already_done"
    expect mara.post("{firing}/waivers", `{"from":80}`).status() == 400
    expect mara.post("/firings/other/waivers", drying_waiver).status() == 404
    expect mara.delete("{firing}/readings/1").status() == 404

    abandon_firing(mara, firing)
    expect mara.post("{firing}/waivers", drying_waiver).text_at("error") == "over"
  })
}

test "a reading that comes with a waiver is answered by the order of the log" {
  with_server(() => {
    (mara, ann) = (stock_workshop(), apprentice("ann"))
    firing = start_firing(ann, ["green"])
    (waived, reported) = simulate(only: [], () => {
      tasks.all(
        () => mara.post("{firing}/waivers", drying_waiver),
        () => report(ann, firing, 100, 90),
      )
    })

    outcome =
      (waived.int_at("number"), reported.int_at("number"), reported.text_at("guidance.action"))
    expect outcome == (1, 2, "turn_up") or outcome == (2, 1, "hold")
  })
}

const thick = json.encode(Ware {
  ..samples.tile,
  holds: [
    WareHold { from: 780, to: 820, minutes: 30 },
    WareHold { from: 1030, to: 1060, minutes: 20 },
    WareHold { from: 80, to: 100, minutes: 180 },
    WareHold { from: 70, to: 100, minutes: 60 },
  ],
})

test "a firing has the holds of all its wares, in order, and counts them at once" {
  with_server(() => {
    mara = stock_workshop()
    expect mara.put("/wares/thick", thick).status() == 200
    firing = start_firing(mara, ["green", "thick"])
    told = report(mara, firing, 21, 19)
    listed = List.filled_by(Size(told.int_at("guidance.holds.size")), i => {
      ["from", "to", "minutes"].map(field => told.int_at("guidance.holds.{i}.{field}"))
    })

    expect listed == [[70, 100, 60], [80, 100, 180], [780, 820, 30]]
    expect told.int_at("guidance.plan.hold_minutes") == 270
    expect mara.post("{firing}/waivers", `{"from":1030,"to":1060}`).status() == 404
    abandon_firing(mara, firing)

    another = start_firing(mara, ["green", "thick"])
    expect report(mara, another, 90, 75).status() == 201
    move_clock(30m)
    expect minutes_left(report(mara, another, 90, 75)) == [30, 180, 30]
  })
}

test "a kiln that hasn't cooled since its shut-off has to be checked" {
  with_server(() => {
    mara = stock_workshop()
    firing = shut_off_at_peak(mara)
    move_clock(10m)
    settled = report(mara, firing, 1039, 1036)
    expect advice_in(settled) == ("keep_shut", "still_hot", 0)
    expect wait_after(mara, firing, settled) == 30m

    move_clock(30m)
    expect advice_in(report(mara, firing, 1035, 1030)) == ("shut_off", "check_off", 0)
    expect mara.delete("{firing}/readings/4").status() == 204
    expect advice_in(report(mara, firing, 1031, 1028)) == ("keep_shut", "still_hot", 0)
  })
}

// A firing that was shut off at 1040, and has just been read at minute 10.
fn settled_at_peak(keeper: TestClient) -> Text {
  firing = shut_off_at_peak(keeper)
  move_clock(10m)
  expect report(keeper, firing, 1039, 1036).status() == 201
  firing
}

test "a kiln that has lost 5 degrees, but under 15 an hour, has to be checked" {
  (top, bottom) = each((1034, 1031), (1032, 1029))
  with_server(() => {
    mara = stock_workshop()
    firing = settled_at_peak(mara)
    move_clock(30m)
    expect advice_in(report(mara, firing, top, bottom)) == ("shut_off", "check_off", 0)
  })
}

test "a kiln that's still maturing its glaze is read every half hour, in case it levels off" {
  with_server(() => {
    mara = stock_workshop()
    firing = settled_at_peak(mara)
    move_clock(30m)
    sinking = report(mara, firing, 1031, 1028)
    expect advice_in(sinking) == ("keep_shut", "still_hot", 0)
    expect wait_after(mara, firing, sinking) == 30m

    move_clock(30m)
    expect advice_in(report(mara, firing, 1031, 1028)) == ("shut_off", "check_off", 0)
  })
}

test "a kiln that stops cooling hours later has to be checked, if it's at 500 or more" {
  (earlier, wait, later, reason) = each(
    (504, 20m, 500, "check_off"),
    (504, 19m, 500, "still_hot"),
    (505, 20m, 500, "still_hot"),
    (503, 20m, 499, "still_hot"),
  )
  with_server(() => {
    mara = stock_workshop()
    firing = settled_at_peak(mara)
    move_clock(30m)
    cooling = report(mara, firing, 950, 945)
    expect advice_in(cooling) == ("keep_shut", "still_hot", 0)
    expect wait_after(mara, firing, cooling) == 240m

    move_clock(240m)
    expect report(mara, firing, earlier, earlier - 5).status() == 201
    move_clock(wait)
    expect report(mara, firing, later, later - 5).text_at("guidance.reason") == reason
  })
}

test "a kiln that's too hot after its shut-off has to be checked, until that's reported again" {
  with_server(() => {
    mara = stock_workshop()
    firing = shut_off_at_peak(mara)
    move_clock(5m)
    expect advice_in(report(mara, firing, 1069, 1060)) == ("keep_shut", "coasting", 0)
    expect advice_in(report(mara, firing, 1070, 1060)) == ("shut_off", "check_off", 0)

    move_clock(1m)
    again = shut_off(mara, firing)
    expect advice_in(again) == ("keep_shut", "coasting", 0)
    expect wait_after(mara, firing, again) == 10m
  })
}

test "a kiln that's left after its shut-off has cooled by at least 50 degrees an hour" {
  cases: List<(Duration, Int, Text)> = [
    (62h, 20, `{"top":53,"bottom":53}`),
    (12h, 300, `{"top":43,"bottom":43}`),
  ]
  (absence, degrees, maturity) = each(cases)
  with_server(() => {
    mara = stock_workshop()
    firing = shut_off_at_peak(mara)
    move_clock(absence)
    expect report(mara, firing, degrees, degrees).json_at("guidance.maturity_percent") == maturity
    expect mara.get("{firing}/comparison").json_at("firing.maturity_percent") == maturity
  })
}

test "a reading of one level is advised on by its estimate, and logged as it was reported" {
  with_server(() => {
    mara = stock_workshop()
    firing = start_firing(mara, first_reading: (21, 19))
    expect turn(mara, firing, 1).json_at("guidance.latest_reading.estimated") == "null"

    move_clock(10m)
    told = report_one(mara, firing, "top", 25)
    expect told.status() == 201 and advice_in(told) == ("hold", "settling", 1)
    expect planned_time(told) == 679m - 10m
    expect told.text_at("guidance.latest_reading.estimated") == "bottom"

    for _ in 0..2 {
      expect latest_shown(mara, firing) == `25 23 "bottom"`
      expect mara.get("{firing}/log").json_at("entries.2.event") == `{"type":"reading","top":25}`
      kill()
      start([])
    }
  })
}

test "either level may be left out, and either may be the hotter" {
  with_server(() => {
    mara = stock_workshop()
    firing = start_firing(mara, first_reading: (500, 490))
    move_clock(20m)
    told = report_one(mara, firing, "top", 510)
    expect latest_shown(mara, firing) == `510 500 "bottom"`
    expect ["from", "to", "rate"].map(field => told.int_at("guidance.plan.legs.1.{field}"))
      == [540, 610, 70]

    move_clock(20m)
    expect report_one(mara, firing, "bottom", 505).text_at("error") == "needs_both"
    expect mara.delete("{firing}/readings/2").status() == 204
    expect report_one(mara, firing, "bottom", 505).status() == 201
    expect latest_shown(mara, firing) == `515 505 "top"`
    expect mara.get("{firing}/log").json_at("entries.2.event") == `{"type":"reading","bottom":505}`
    abandon_firing(mara, firing)

    another = start_firing(mara, first_reading: (490, 500))
    expect report_one(mara, another, "top", 495).status() == 201
    expect latest_shown(mara, another) == `495 505 "bottom"`
  })
}

test "a reading of one level needs a base that's at most an hour old" {
  with_server(() => {
    mara = stock_workshop()
    firing = start_firing(mara)
    for bad in [`{}`, `{"top":2001}`, `{"bottom":-51}`, `{"top":21,"bottom":null}`] {
      expect mara.post("{firing}/readings", bad).status() == 400
    }

    first = report_one(mara, firing, "top", 21)
    expect first.status() == 409 and first.text_at("error") == "needs_both"

    // Requests take a few milliseconds, so estimates.tests has the hour's very last one.
    expect report(mara, firing, 500, 490).status() == 201
    move_clock(60m - 100ms)
    expect report_one(mara, firing, "top", 540).status() == 201
    move_clock(1m)
    late = report_one(mara, firing, "top", 541)
    expect late.status() == 409 and late.text_at("error") == "needs_both"
    expect mara.get("{firing}/log").int_at("entries.size") == 2

    expect report(mara, firing, 541, 531).status() == 201
    expect mara.delete("{firing}/readings/3").status() == 204
    expect report_one(mara, firing, "bottom", 531).text_at("error") == "needs_both"
  })
}

test "a level is refused for want of a base, unless it's too hot" {
  level = each("top", "bottom")
  with_server(() => {
    mara = stock_workshop()
    firing = start_firing(mara)
    expect report_one(mara, firing, level, 1069).text_at("error") == "needs_both"
    expect advice_in(report_one(mara, firing, level, 1070)) == ("shut_off", "too_hot", 0)
  })
}

// A firing of the green tiles whose top has just been read alone, past its hold.
fn top_past_hold(keeper: TestClient) -> Text {
  firing = start_firing(keeper, ["green"], first_reading: (70, 70))
  expect turn(keeper, firing, 1).status() == 201
  move_clock(30m)
  expect advice_in(report_one(keeper, firing, "top", 101)) == ("turn_down", "for_hold", 0)
  move_clock(1m)
  firing
}

test "a level that was read alone isn't forgotten for the other" {
  with_server(() => {
    mara = stock_workshop()
    firing = top_past_hold(mara)
    refused = report_one(mara, firing, "bottom", 76)
    expect refused.status() == 409 and refused.text_at("error") == "needs_both"
    expect refused.text_at("message").contains("both levels in one report")
    expect mara.get("{firing}/log").int_at("entries.size") == 3
    told = mara.get("{firing}/guidance")
    expect told.text_at("reason") == "for_hold" and told.int_at("setting") == 0

    expect advice_in(report(mara, firing, 101, 76)) == ("turn_down", "for_hold", 0)
    expect report_one(mara, firing, "bottom", 77).status() == 201
    expect latest_shown(mara, firing) == `102 77 "top"`
  })
}

test "a level that was struck out doesn't keep the other from being read alone" {
  with_server(() => {
    mara = stock_workshop()
    firing = top_past_hold(mara)
    expect mara.delete("{firing}/readings/3").status() == 204
    expect report_one(mara, firing, "bottom", 76).status() == 201
    expect latest_shown(mara, firing) == `76 76 "top"`
  })
}

test "a level that's too hot is logged after the other alone, and with an old base or none" {
  with_server(() => {
    mara = stock_workshop()
    first = start_firing(mara, first_reading: (1040, 1030))
    expect shut_off(mara, first).status() == 201
    move_clock(15m)
    expect report_one(mara, first, "bottom", 1030).status() == 201
    move_clock(1m)
    expect advice_in(report_one(mara, first, "top", 1075)) == ("shut_off", "check_off", 0)
    abandon_firing(mara, first)

    second = start_firing(mara, first_reading: (1000, 990))
    move_clock(61m)
    expect report_one(mara, second, "top", 1069).text_at("error") == "needs_both"
    expect advice_in(report_one(mara, second, "top", 1070)) == ("shut_off", "too_hot", 0)
    expect latest_shown(mara, second) == `1070 1060 "bottom"`
    abandon_firing(mara, second)

    third = start_firing(mara)
    expect advice_in(report_one(mara, third, "top", 1070)) == ("shut_off", "too_hot", 0)
    expect latest_shown(mara, third) == `1070 1070 "bottom"`
  })
}

type Warmth = warm | warmer | too_hot
type Visit = both(Warmth, Warmth) | one(Level, Warmth) | wait
type Visits = List<Visit> where it.size <= 8

fn Warmth.degrees(self) -> Int { [500, 1069, 1070][Int(self)] }

test "whatever is reported, a level that was read alone stays shown until both are" (
  visits: Visits,
) {
  with_server(() => {
    mara = stock_workshop()
    firing = start_firing(mara, first_reading: (490, 480))
    var alone: (Level, Int)? = none
    var waits_since_both = 0
    for visit in visits {
      match visit {
        :both(top, bottom) => {
          expect report(mara, firing, top.degrees(), bottom.degrees()).status() == 201
          (alone, waits_since_both) = (none, 0)
        }
        :one(level, warmth) => {
          is_taken = warmth is :too_hot or (waits_since_both < 2 and (alone?.0 else level) == level)
          status = report_one(mara, firing, level.name, warmth.degrees()).status()
          expect status == if is_taken { 201 } else { 409 }
          if is_taken { alone = (level, warmth.degrees()) }
        }
        :wait => {
          move_clock(31m)
          waits_since_both += 1
        }
      }

      if alone is some((level, degrees)) {
        expect mara.get("{firing}/guidance").int_at("latest_reading.{level.name}") == degrees
      }
    }
  })
}

test "when two people each report a different level, only the first is taken" {
  with_server(() => {
    crew = [stock_workshop(), apprentice("ann")]
    firing = start_firing(crew[0], first_reading: (500, 490))
    statuses = simulate(only: [], () => {
      tasks.map_index(2, i => report_one(crew[i], firing, Level.all[i].name, 510).status())
    })

    expect statuses.sorted() == [201, 409]
  })
}

test "striking out a base changes the estimate, and never the log's figures" {
  with_server(() => {
    mara = stock_workshop()
    firing = start_firing(mara, first_reading: (500, 490))
    move_clock(10m)
    expect report(mara, firing, 510, 450).status() == 201
    move_clock(10m)
    expect report_one(mara, firing, "top", 520).status() == 201
    expect latest_shown(mara, firing) == `520 460 "bottom"`

    expect mara.delete("{firing}/readings/2").status() == 204
    expect latest_shown(mara, firing) == `520 510 "bottom"`
    expect mara.delete("{firing}/readings/1").status() == 204
    expect latest_shown(mara, firing) == `520 520 "bottom"`
    expect mara.delete("{firing}/readings/3").status() == 204
    expect mara.get("{firing}/guidance").json_at("latest_reading") == "null"
    expect mara.get("{firing}/log").json_at("entries.2.event")
      == `{"type":"struck","reading":{"top":520},"struck_by":"mara"}`
  })
}

test "a reading that comes as its base is struck out goes just one way" {
  with_server(() => {
    (mara, ann) = (stock_workshop(), apprentice("ann"))
    firing = start_firing(ann, first_reading: (500, 490))
    (struck, reported) = simulate(only: [], () => {
      tasks.all(() => mara.delete("{firing}/readings/1"), () => report_one(ann, firing, "top", 510))
    })

    expect struck.status() == 204
    if reported.status() == 201 {
      expect reported.int_at("guidance.latest_reading.bottom") == 500
      expect latest_shown(ann, firing) == `510 510 "bottom"`
    } else {
      expect reported.text_at("error") == "needs_both"
      expect ann.get("{firing}/log").int_at("entries.size") == 1
    }
  })
}

test "the maturity goes by the estimate" {
  with_server(() => {
    mara = stock_workshop()
    firing = start_firing(mara, first_reading: (1040, 1000))
    move_clock(30m)
    maturity = `{"top":50,"bottom":16}`
    expect report_one(mara, firing, "top", 1040).json_at("guidance.maturity_percent") == maturity
    expect mara.get("{firing}/comparison").json_at("firing.maturity_percent") == maturity
  })
}

test "a hold's time and its top go by the estimate" {
  with_server(() => {
    mara = stock_workshop()
    firing = start_firing(mara, ["green"])
    expect report(mara, firing, 90, 85).status() == 201 and turn(mara, firing, 1).status() == 201
    move_clock(20m)
    told = report_one(mara, firing, "bottom", 95)
    expect advice_in(told) == ("turn_down", "for_hold", 0) and minutes_left(told) == [100]
  })
}

test "one level is enough to show that the kiln is too hot" {
  (level, degrees) = each(("top", 1070), ("bottom", 1060))
  with_server(() => {
    mara = stock_workshop()
    firing = start_firing(mara, first_reading: (1040, 1030))
    move_clock(10m)
    expect advice_in(report_one(mara, firing, level, degrees)) == ("shut_off", "too_hot", 0)
  })
}

test "one level may be read while the kiln cools" {
  with_server(() => {
    mara = stock_workshop()
    firing = start_firing(mara, first_reading: (1040, 1030))
    expect shut_off(mara, firing).status() == 201
    move_clock(30m)
    told = report_one(mara, firing, "top", 1000)
    expect told.status() == 201 and advice_in(told) == ("keep_shut", "still_hot", 0)
    expect latest_shown(mara, firing) == `1000 990 "bottom"`
  })
}

test "an estimate is never below -50" {
  with_server(() => {
    mara = stock_workshop()
    firing = start_firing(mara, first_reading: (20, 0))
    expect report_one(mara, firing, "top", -40).status() == 201
    expect latest_shown(mara, firing) == `-40 -50 "bottom"`
  })
}

// Takes a firing through each route, and leaves another under way and on offer.
fn set_up_crew(name: Str) -> Customer {
  (mara, keeper) = (master(), apprentice(name))
  (outsider, dismissed) = (signed_in("/join", "{name}-outsider"), apprentice("{name}-dismissed"))
  expect mara.delete("/apprentices/{name}-dismissed").status() == 204
  expect mara.put("/wares/{name}", green).status() == 200
  expect mara.put("/glazes/{name}", majolica).status() == 200
  expect mara.put("/kilns/{name}", electric).status() == 200

  for ending in ["opened", "abandon", ""] {
    firing = start_firing(keeper, [name], glaze: name, kiln: name)
    for _ in 0..2 { expect report(keeper, firing, 20, 20).status() == 201 }
    expect report_one(keeper, firing, "top", 21).status() == 201
    expect keeper.delete("{firing}/readings/1").status() == 204
    expect turn(keeper, firing, 1).status() == 201
    expect mara.post("{firing}/waivers", drying_waiver).status() == 201
    expect keeper.post("{firing}/handover", `{"to":"mara"}`).status() == 204
    if ending == "" { break }

    expect keeper.delete("{firing}/handover").status() == 204
    expect keeper.post("{firing}/handover", `{"to":"mara"}`).status() == 204
    expect mara.post("{firing}/handover/accept", "").status() == 204
    expect shut_off(keeper, firing).status() == 201
    move_clock(11m)
    expect report(keeper, firing, 20, 20).status() == 201
    expect mara.post("{firing}/{ending}", "").status() == 204
    if ending == "opened" { expect mara.put("{firing}/verdict", success).status() == 204 }
  }

  workshop = "/* except /join /login /logout /healthz"
  Customer {
    people: [mara, keeper],
    refused: [
      (keeper, "PUT /*"),
      (keeper, "DELETE /apprentices/*"),
      (keeper, "POST /firings/:id/abandon"),
      (keeper, "POST /firings/:id/waivers"),
      (outsider, workshop),
      (dismissed, workshop),
    ],
  }
}

test "each route refuses those who may not use it" {
  set_time_limit(5m)
  access_test.run(with_server, set_up_crew, [:shared("/*")])
}

test "no sequence of requests breaks a rule or panics" (seed: request_search.Seed) {
  set_time_limit(5m)
  request_search.run(with_server, seed, set_up_crew)
}

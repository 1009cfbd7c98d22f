// Readings that leave out the top or the bottom.
import tasks
import server/scenarios { TestClient, kill, move_clock, start }
import ./main { with_server }
import ./units { Level }
import ./workshop {
  abandon_firing, advice_in, apprentice, latest_shown, minutes_left, planned_time, report,
  report_one, shut_off, start_firing, stock_workshop, turn,
}

with scenarios

// The estimate

test "a reading of one level is advised on by its estimate, and logged as it was reported" {
  with_server(() => {
    mara = stock_workshop()
    firing = start_firing(mara, first_reading: (21, 19))
    expect turn(mara, firing, 1).json_at("guidance.latest_reading.estimated") == "null"

    move_clock(10m)
    told = report_one(mara, firing, "top", 25)
    expect told.status() == 201 and advice_in(told) == ("hold", "settling", 1)
    expect planned_time(told) == 679m - 10m
    expect told.text_at("guidance.latest_reading.estimated") == "bottom"

    for _ in 0..2 {
      expect latest_shown(mara, firing) == `25 23 "bottom"`
      expect mara.get("{firing}/log").json_at("entries.2.event") == `{"type":"reading","top":25}`
      kill()
      start([])
    }
  })
}

test "either level may be left out, and either may be the hotter" {
  with_server(() => {
    mara = stock_workshop()
    firing = start_firing(mara, first_reading: (500, 490))
    move_clock(20m)
    told = report_one(mara, firing, "top", 510)
    expect latest_shown(mara, firing) == `510 500 "bottom"`
    expect ["from", "to", "rate"].map(field => told.int_at("guidance.plan.legs.1.{field}"))
      == [540, 610, 70]

    move_clock(20m)
    expect report_one(mara, firing, "bottom", 505).text_at("error") == "needs_both"
    expect mara.delete("{firing}/readings/2").status() == 204
    expect report_one(mara, firing, "bottom", 505).status() == 201
    expect latest_shown(mara, firing) == `515 505 "top"`
    expect mara.get("{firing}/log").json_at("entries.2.event") == `{"type":"reading","bottom":505}`
    abandon_firing(mara, firing)

    another = start_firing(mara, first_reading: (490, 500))
    expect report_one(mara, another, "top", 495).status() == 201
    expect latest_shown(mara, another) == `495 505 "bottom"`
  })
}

test "an estimate is never below -50" {
  with_server(() => {
    mara = stock_workshop()
    firing = start_firing(mara, first_reading: (20, 0))
    expect report_one(mara, firing, "top", -40).status() == 201
    expect latest_shown(mara, firing) == `-40 -50 "bottom"`
  })
}

test "striking out a base changes the estimate, and never the log's figures" {
  with_server(() => {
    mara = stock_workshop()
    firing = start_firing(mara, first_reading: (500, 490))
    move_clock(10m)
    expect report(mara, firing, 510, 450).status() == 201
    move_clock(10m)
    expect report_one(mara, firing, "top", 520).status() == 201
    expect latest_shown(mara, firing) == `520 460 "bottom"`

    expect mara.delete("{firing}/readings/2").status() == 204
    expect latest_shown(mara, firing) == `520 510 "bottom"`
    expect mara.delete("{firing}/readings/1").status() == 204
    expect latest_shown(mara, firing) == `520 520 "bottom"`
    expect mara.delete("{firing}/readings/3").status() == 204
    expect mara.get("{firing}/guidance").json_at("latest_reading") == "null"
    expect mara.get("{firing}/log").json_at("entries.2.event")
      == `{"type":"struck","reading":{"top":520},"struck_by":"mara"}`
  })
}

test "striking out a reading of both levels may bring back an estimate of one that was read" {
  with_server(() => {
    mara = stock_workshop()
    firing = start_firing(mara, first_reading: (500, 490))
    expect report_one(mara, firing, "top", 530).status() == 201
    expect report(mara, firing, 530, 495).status() == 201
    expect report_one(mara, firing, "bottom", 496).status() == 201
    expect latest_shown(mara, firing) == `531 496 "top"`

    expect mara.delete("{firing}/readings/3").status() == 204
    expect latest_shown(mara, firing) == `506 496 "top"`
  })
}

test "a reading that comes as its base is struck out goes just one way" {
  with_server(() => {
    (mara, ann) = (stock_workshop(), apprentice("ann"))
    firing = start_firing(ann, first_reading: (500, 490))
    (struck, reported) = simulate(only: [], () => {
      tasks.all(() => mara.delete("{firing}/readings/1"), () => report_one(ann, firing, "top", 510))
    })

    expect struck.status() == 204
    if reported.status() == 201 {
      expect reported.int_at("guidance.latest_reading.bottom") == 500
      expect latest_shown(ann, firing) == `510 510 "bottom"`
    } else {
      expect reported.text_at("error") == "needs_both"
      expect ann.get("{firing}/log").int_at("entries.size") == 1
    }
  })
}

// What goes by it

test "the maturity goes by the estimate" {
  with_server(() => {
    mara = stock_workshop()
    firing = start_firing(mara, first_reading: (1040, 1000))
    move_clock(30m)
    maturity = `{"top":50,"bottom":16}`
    expect report_one(mara, firing, "top", 1040).json_at("guidance.maturity_percent") == maturity
    expect mara.get("{firing}/comparison").json_at("firing.maturity_percent") == maturity
  })
}

test "a hold's time and its top go by the estimate" {
  with_server(() => {
    mara = stock_workshop()
    firing = start_firing(mara, ["green"])
    expect report(mara, firing, 90, 85).status() == 201 and turn(mara, firing, 1).status() == 201
    move_clock(20m)
    told = report_one(mara, firing, "bottom", 95)
    expect advice_in(told) == ("turn_down", "for_hold", 0) and minutes_left(told) == [100]
  })
}

// This is a limit, which README.md gives.
test "time that was counted on an estimate stands after a full reading has cast doubt on it" {
  with_server(() => {
    mara = stock_workshop()
    firing = start_firing(mara, ["green"], first_reading: (85, 82))
    for wait in [30m, 29m] {
      move_clock(wait)
      expect report_one(mara, firing, "top", 88).status() == 201
    }

    move_clock(1m)
    expect minutes_left(report(mara, firing, 88, 60)) == [120 - 59]
  })
}

test "one level is enough to show that the kiln is too hot" {
  (level, degrees) = each(("top", 1070), ("bottom", 1060))
  with_server(() => {
    mara = stock_workshop()
    firing = start_firing(mara, first_reading: (1040, 1030))
    move_clock(10m)
    expect advice_in(report_one(mara, firing, level, degrees)) == ("shut_off", "too_hot", 0)
  })
}

// This is a limit, which README.md gives.
test "an estimate that was too hot stands after a full reading, until it's struck out" {
  with_server(() => {
    mara = stock_workshop()
    firing = start_firing(mara, first_reading: (900, 980))
    expect advice_in(report_one(mara, firing, "top", 990)) == ("shut_off", "too_hot", 0)
    expect latest_shown(mara, firing) == `990 1070 "bottom"`
    expect advice_in(report(mara, firing, 990, 1000)) == ("shut_off", "too_hot", 0)

    expect mara.delete("{firing}/readings/2").status() == 204
    expect mara.get("{firing}/guidance").text_at("action") == "turn_up"
  })
}

test "one level may be read while the kiln cools" {
  with_server(() => {
    mara = stock_workshop()
    firing = start_firing(mara, first_reading: (1040, 1030))
    expect shut_off(mara, firing).status() == 201
    move_clock(30m)
    told = report_one(mara, firing, "top", 1000)
    expect told.status() == 201 and advice_in(told) == ("keep_shut", "still_hot", 0)
    expect latest_shown(mara, firing) == `1000 990 "bottom"`
  })
}

// When one level is refused

test "a reading of one level needs a base that's at most an hour old" {
  with_server(() => {
    mara = stock_workshop()
    firing = start_firing(mara)
    for bad in [`{}`, `{"top":2001}`, `{"bottom":-51}`, `{"top":21,"bottom":null}`] {
      expect mara.post("{firing}/readings", bad).status() == 400
    }

    first = report_one(mara, firing, "top", 21)
    expect first.status() == 409 and first.text_at("error") == "needs_both"

    // Requests take a few milliseconds, so estimates.tests has the hour's very last one.
    expect report(mara, firing, 500, 490).status() == 201
    move_clock(60m - 100ms)
    expect report_one(mara, firing, "top", 540).status() == 201
    move_clock(1m)
    late = report_one(mara, firing, "top", 541)
    expect late.status() == 409 and late.text_at("error") == "needs_both"
    expect mara.get("{firing}/log").int_at("entries.size") == 2

    expect report(mara, firing, 541, 531).status() == 201
    expect mara.delete("{firing}/readings/3").status() == 204
    expect report_one(mara, firing, "bottom", 531).text_at("error") == "needs_both"
  })
}

test "a level is refused for want of a base, unless it's too hot" {
  level = each("top", "bottom")
  with_server(() => {
    mara = stock_workshop()
    firing = start_firing(mara)
    expect report_one(mara, firing, level, 1069).text_at("error") == "needs_both"
    expect advice_in(report_one(mara, firing, level, 1070)) == ("shut_off", "too_hot", 0)
  })
}

// A firing of the green tiles whose top has just been read alone, past its hold.
fn top_past_hold(keeper: TestClient) -> Text {
  firing = start_firing(keeper, ["green"], first_reading: (70, 70))
  expect turn(keeper, firing, 1).status() == 201
  move_clock(30m)
  expect advice_in(report_one(keeper, firing, "top", 101)) == ("turn_down", "for_hold", 0)
  move_clock(1m)
  firing
}

test "a level that was read alone isn't forgotten for the other" {
  with_server(() => {
    mara = stock_workshop()
    firing = top_past_hold(mara)
    refused = report_one(mara, firing, "bottom", 76)
    expect refused.status() == 409 and refused.text_at("error") == "needs_both"
    expect refused.text_at("message").contains("both levels in one report")
    expect mara.get("{firing}/log").int_at("entries.size") == 3
    told = mara.get("{firing}/guidance")
    expect told.text_at("reason") == "for_hold" and told.int_at("setting") == 0

    expect advice_in(report(mara, firing, 101, 76)) == ("turn_down", "for_hold", 0)
    expect report_one(mara, firing, "bottom", 77).status() == 201
    expect latest_shown(mara, firing) == `102 77 "top"`
  })
}

test "a level that was struck out doesn't keep the other from being read alone" {
  with_server(() => {
    mara = stock_workshop()
    firing = top_past_hold(mara)
    expect mara.delete("{firing}/readings/3").status() == 204
    expect report_one(mara, firing, "bottom", 76).status() == 201
    expect latest_shown(mara, firing) == `76 76 "top"`
  })
}

test "a level that's too hot is logged after the other alone, and with an old base or none" {
  with_server(() => {
    mara = stock_workshop()
    first = start_firing(mara, first_reading: (1040, 1030))
    expect shut_off(mara, first).status() == 201
    move_clock(15m)
    expect report_one(mara, first, "bottom", 1030).status() == 201
    move_clock(1m)
    expect advice_in(report_one(mara, first, "top", 1075)) == ("shut_off", "check_off", 0)
    abandon_firing(mara, first)

    second = start_firing(mara, first_reading: (1000, 990))
    move_clock(61m)
    expect report_one(mara, second, "top", 1069).text_at("error") == "needs_both"
    expect advice_in(report_one(mara, second, "top", 1070)) == ("shut_off", "too_hot", 0)
    expect latest_shown(mara, second) == `1070 1060 "bottom"`
    abandon_firing(mara, second)

    third = start_firing(mara)
    expect advice_in(report_one(mara, third, "top", 1070)) == ("shut_off", "too_hot", 0)
    expect latest_shown(mara, third) == `1070 1070 "bottom"`
  })
}

type Warmth = warm | warmer | too_hot
type Visit = both(Warmth, Warmth) | one(Level, Warmth) | wait
type Visits = List<Visit> where it.size <= 8

fn Warmth.degrees(self) -> Int { [500, 1069, 1070][Int(self)] }

test "whatever is reported, a level that was read alone stays shown until both are" (
  visits: Visits,
) {
  with_server(() => {
    mara = stock_workshop()
    firing = start_firing(mara, first_reading: (490, 480))
    var alone: (Level, Int)? = none
    var waits_since_both = 0
    for visit in visits {
      match visit {
        :both(top, bottom) => {
          expect report(mara, firing, top.degrees(), bottom.degrees()).status() == 201
          (alone, waits_since_both) = (none, 0)
        }
        :one(level, warmth) => {
          is_taken = warmth is :too_hot or (waits_since_both < 2 and (alone?.0 else level) == level)
          status = report_one(mara, firing, level.name, warmth.degrees()).status()
          expect status == if is_taken { 201 } else { 409 }
          if is_taken { alone = (level, warmth.degrees()) }
        }
        :wait => {
          move_clock(31m)
          waits_since_both += 1
        }
      }

      if alone is some((level, degrees)) {
        expect mara.get("{firing}/guidance").int_at("latest_reading.{level.name}") == degrees
      }
    }
  })
}

test "when two people each report a different level, only the first is taken" {
  with_server(() => {
    crew = [stock_workshop(), apprentice("ann")]
    firing = start_firing(crew[0], first_reading: (500, 490))
    statuses = simulate(only: [], () => {
      tasks.map_index(2, i => report_one(crew[i], firing, Level.all[i].name, 510).status())
    })

    expect statuses.sorted() == [201, 409]
  })
}

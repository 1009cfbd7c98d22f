// Reporting readings, turns and shut-offs, striking out a reading, and reading the log and the
// guidance. The files named reports_… have these routes' tests on three larger subjects.
import tasks
import server/scenarios { move_clock }
import ./main { with_server }
import ./workshop {
  advice_in, apprentice, report, shut_off, start_firing, stock_workshop, turn, wait_after,
}

with scenarios

test "the log says who reported what" {
  with_server(() => {
    (mara, ann) = (stock_workshop(), apprentice("ann"))
    firing = start_firing(ann)
    expect report(ann, firing, 21, 19).int_at("number") == 1
    expect turn(ann, firing, 2).status() == 201
    expect shut_off(mara, firing).status() == 201

    expect turn(ann, firing, 21).status() == 400
    expect report(ann, firing, 2001, 19).status() == 400
    expect ann.post("{firing}/readings", `{}`).status() == 400
    expect report(ann, "/firings/other", 21, 19).status() == 404

    log = ann.get("{firing}/log")
    expect log.int_at("entries.size") == 3
    expect log.json_at("entries.0.event") == `{"type":"reading","top":21,"bottom":19}`
    expect log.text_at("entries.2.by") == "mara"
  })
}

test "a wrong reading is struck out by its author or whoever is in charge, and stays in the log" {
  with_server(() => {
    (_, ann, bo) = (stock_workshop(), apprentice("ann"), apprentice("bo"))
    firing = start_firing(ann)
    for reporter in [ann, bo, bo] { expect report(reporter, firing, 210, 19).status() == 201 }

    expect bo.delete("{firing}/readings/1").status() == 403
    expect bo.delete("{firing}/readings/2").status() == 204
    expect ann.delete("{firing}/readings/3").status() == 204
    expect ann.delete("{firing}/readings/3").status() == 404
    expect ann.get("{firing}/log").text_at("entries.2.event.struck_by") == "ann"
  })
}

test "whatever fails, an acknowledged reading is kept and a retry doesn't log it twice" {
  with_server(() => {
    mara = stock_workshop()
    firing = start_firing(mara)
    clients = [0, 1, 2].map(i => mara.with_header("idempotency-key", "key-{i}"))
    replies = simulate(() => tasks.map_index(3, i => report(clients[i], firing, 100 + i, 90)))

    log = mara.get("{firing}/log")
    for i, reply in replies {
      if reply.end is :status(201) {
        expect log.int_at("entries.{reply.int_at("number") - 1}.event.top") == 100 + i
      }
    }

    for i in 0..3 {
      retry = report(clients[i], firing, 100 + i, 90)
      if log.contains("\"top\":{100 + i}") {
        expect retry.text_at("error") == "already_done"
      } else {
        expect retry.status() == 201
      }
    }

    expect mara.get("{firing}/log").int_at("entries.size") == 3
  })
}

test "each report is answered with advice, and a struck reading no longer counts" {
  with_server(() => {
    mara = stock_workshop()
    firing = start_firing(mara)
    expect mara.get("{firing}/guidance").text_at("action") == "look_again"

    first = report(mara, firing, 20, 20)
    expect first.text_at("guidance.action") == "turn_up" and first.int_at("guidance.setting") == 1
    expect first.int_at("guidance.plan.legs.0.rate") == 60
    expect turn(mara, firing, 1).text_at("guidance.action") == "hold"

    move_clock(11m)
    expect mara.get("{firing}/guidance").text_at("action") == "look_again"
    expect report(mara, firing, 1240, 24).text_at("guidance.action") == "shut_off"
    expect mara.delete("{firing}/readings/3").status() == 204
    expect report(mara, firing, 24, 24).text_at("guidance.action") == "hold"
  })
}

test "before the first reading, the dial is kept within the load's slowest limit" {
  with_server(() => {
    mara = stock_workshop()
    firing = start_firing(mara)
    for setting in [20, 4] {
      told = turn(mara, firing, setting)
      expect advice_in(told) == ("turn_down", "too_fast", 3)
      expect told.json_at("guidance.plan") == "null" and wait_after(mara, firing, told) == 0s
    }

    expect advice_in(turn(mara, firing, 3)) == ("look_again", "needs_reading", 3)
  })
}

test "advice to open isn't repeated once its reading is old" {
  with_server(() => {
    mara = stock_workshop()
    firing = start_firing(mara)
    expect shut_off(mara, firing).text_at("guidance.action") == "keep_shut"
    move_clock(1h)
    keyed = mara.with_header("idempotency-key", "last")
    expect report(keyed, firing, 90, 80).text_at("guidance.action") == "open"

    move_clock(11m)
    expect mara.get("{firing}/guidance").text_at("action") == "look_again"
    expect report(keyed, firing, 90, 80).text_at("error") == "already_done"
  })
}

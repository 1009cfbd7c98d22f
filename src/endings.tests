// Opening and abandoning, and the lag that's learned as a firing is opened.
import json
import server/scenarios { TestClient, checkpoint, move_clock }
import ./main { with_server }
import ./practice { ModelKiln }
import ./workshop {
  abandon_firing, advice_in, apprentice, ask_to_start, electric, majolica, report, report_one,
  shut_off, start_firing, stock_workshop, turn,
}

with scenarios

test "the keeper can record the opening only while it's advised, and that frees the kiln" {
  with_server(() => {
    (_, ann, bo) = (stock_workshop(), apprentice("ann"), apprentice("bo"))
    firing = start_firing(ann)
    expect shut_off(ann, firing).status() == 201
    move_clock(1h)
    expect report(ann, firing, 100, 80).status() == 201
    expect ann.post("{firing}/opened", "").text_at("error") == "keep_shut"

    expect report(ann, firing, 99, 80).status() == 201
    expect bo.post("{firing}/opened", "").text_at("error") == "not_keeper"
    expect ann.post("{firing}/opened", "").status() == 204
    expect ann.get(firing).text_at("status") == "opened"
    expect report(ann, firing, 99, 80).text_at("error") == "over"
    expect ask_to_start(ann).status() == 201
  })
}

test "a kiln isn't opened until both levels are read" {
  with_server(() => {
    mara = stock_workshop()
    firing = start_firing(mara, first_reading: (110, 105))
    expect shut_off(mara, firing).status() == 201
    move_clock(30m)
    expect advice_in(report_one(mara, firing, "top", 95)) == ("look_again", "needs_reading", 0)
    expect mara.post("{firing}/opened", "").text_at("error") == "keep_shut"

    expect advice_in(report(mara, firing, 95, 92)) == ("open", "cool", 0)
    expect mara.post("{firing}/opened", "").status() == 204
    expect report_one(mara, firing, "top", 95).text_at("error") == "over"
  })
}

test "a master can abandon a firing once it's shut off" {
  with_server(() => {
    (mara, ann) = (stock_workshop(), apprentice("ann"))
    firing = start_firing(ann)
    expect mara.post("{firing}/abandon", "").text_at("error") == "still_on"
    expect shut_off(ann, firing).status() == 201
    expect ann.post("{firing}/abandon", "").status() == 403
    expect mara.post("{firing}/abandon", "").status() == 204
    expect ann.get("{firing}/guidance").text_at("error") == "over"
  })
}

// Fires the model through the server, doing as it says, and returns the firing's path.
fn fire_as_told(keeper: TestClient, model: ModelKiln) -> Text {
  firing = start_firing(keeper, glaze: "majolica")
  var oven = copy model
  loop {
    reading = oven.read()
    told = report(keeper, firing, reading.top, reading.bottom)
    oven.setting = told.int_at("guidance.setting")
    match told.text_at("guidance.action") {
      "turn_up" | "turn_down" => expect turn(keeper, firing, oven.setting).status() == 201
      "shut_off" => expect shut_off(keeper, firing).status() == 201
      "open" => break
      else => {}
    }

    due = json.decode<Moment>(told.json_at("guidance.next_reading_at"))
    while Moment.from_ms(checkpoint().at) < due {
      for _ in 0..5 { oven.pass_minute() }
      move_clock(5m)
    }
  }

  expect keeper.post("{firing}/opened", "").status() == 204
  firing
}

test "the next firing uses the lag that was learned, until the master enters the kiln again" {
  set_time_limit(120s)
  with_server(() => {
    mara = stock_workshop()
    expect mara.put("/glazes/majolica", majolica).status() == 200
    _ = fire_as_told(mara, ModelKiln { lag_minutes: 30.0 })
    learned = mara.get("/kilns").int_at("big.measured_lags.0")
    expect 20 <= learned <= 40

    next = start_firing(mara)
    expect mara.get(next).int_at("setup.kiln.lag_minutes") == learned
    abandon_firing(mara, next)
    expect mara.put("/kilns/big", electric).status() == 200
    expect mara.get("/kilns").int_at("big.lag_minutes") == 10
  })
}

// Turns a sluggish kiln's dial up and down for eight hours, from which a lag of 62 is measured.
fn fire_sluggishly(keeper: TestClient) {
  firing = start_firing(keeper)
  var oven = ModelKiln { lag_minutes: 63.0 }
  for half_hour in 0..16 {
    reading = oven.read()
    expect report(keeper, firing, reading.top, reading.bottom).status() == 201
    if half_hour % 4 == 0 {
      oven.setting = if oven.setting == 1 { 3 } else { 1 }
      expect turn(keeper, firing, oven.setting).status() == 201
    }

    for _ in 0..30 { oven.pass_minute() }
    move_clock(30m)
  }

  expect shut_off(keeper, firing).status() == 201
  move_clock(2h)
  for _ in 0..2 { expect report(keeper, firing, 20, 20).status() == 201 }
  expect keeper.post("{firing}/opened", "").status() == 204
}

test "a learned lag is used up to 45 minutes or the master's figure, and is listed as measured" {
  (entered, used) = each((10, 45), (50, 50), (70, 62))
  with_server(() => {
    mara = stock_workshop()
    expect mara.put("/kilns/big", electric.replace(":10", ":{entered}")).status() == 200
    fire_sluggishly(mara)

    listed = mara.get("/kilns")
    expect listed.json_at("big.measured_lags") == "[62]"
    expect listed.int_at("big.lag_minutes") == used
    expect mara.get(start_firing(mara)).int_at("setup.kiln.lag_minutes") == used
  })
}

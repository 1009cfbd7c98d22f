// Entering wares, glazes and kilns, and what that does to a firing that's under way.
import server/scenarios { anonymous, move_clock }
import ./main { with_server }
import ./workshop {
  abandon_firing, advice_in, apprentice, conflict_in, green, majolica, master, report, signed_in,
  start_firing, stock_workshop, tile, turn, white,
}

with scenarios

test "only the master enters a ware's limits" {
  with_server(() => {
    expect master().put("/wares/tile", tile).int_at("slow_zones.0.max_rate") == 60
    expect signed_in("/join", "eve").put("/wares/tile", tile).status() == 403
    expect apprentice("ann").put("/wares/tile", tile).status() == 403
    expect anonymous().put("/wares/tile", tile).status() == 401
  })
}

test "limits that make no sense are refused" {
  with_server(() => {
    mara = master()
    for (good, bad) in [(":120", ":0"), (":540", ":600"), (":100", ":1070"), (":1070", ":10700")] {
      expect mara.put("/wares/tile", tile.replace(good, bad)).status() == 400
    }
  })
}

test "a ware has up to five holds, each at least 10 degrees wide and from a minute to a day" {
  with_server(() => {
    mara = master()
    hold = `{"from":80,"to":100,"minutes":120}`
    for bad in [
      `{"from":80,"to":89,"minutes":120}`,
      `{"from":100,"to":80,"minutes":120}`,
      `{"from":80,"to":100,"minutes":0}`,
      `{"from":80,"to":100,"minutes":1441}`,
      `{"from":80,"to":100}`,
      "{hold},".repeat(5) + hold,
    ] {
      expect mara.put("/wares/green", green.replace(hold, bad)).status() == 400
    }

    longest = `{"from":80,"to":90,"minutes":1440}`
    expect mara.put("/wares/five", green.replace(hold, "{hold},".repeat(4) + hold)).status() == 200
    expect mara.put("/wares/green", green.replace(hold, longest)).status() == 200
    expect mara.put("/wares/tile", tile.replace(`,"holds":[]`, "")).status() == 200
    expect mara.get("/wares").json_at("green.holds") == "[{longest}]"
    expect mara.get("/wares").json_at("tile.holds") == "[]"
  })
}

test "a glaze's table has to be in order, and to cover its peak" {
  with_server(() => {
    mara = master()
    expect mara.put("/glazes/majolica", majolica).status() == 200
    expect mara.get("/glazes").int_at("majolica.maturing.size") == 4

    expect mara.put("/glazes/majolica", `{"maturing":[],"peak":1000}`).status() == 400
    for (good, bad) in [(":960", ":1000"), (":180", ":1800"), (`"peak":1040`, `"peak":1081`)] {
      expect mara.put("/glazes/majolica", majolica.replace(good, bad)).status() == 400
    }
  })
}

test "a firing obeys new limits at once, and keeps its own once it's over" {
  with_server(() => {
    mara = stock_workshop()
    firing = start_firing(mara)
    expect report(mara, firing, 20, 20).int_at("guidance.plan.legs.0.rate") == 60

    expect mara.put("/wares/tile", tile.replace(":120", ":15")).status() == 200
    expect mara.put("/glazes/white", white.replace(`"peak":1040`, `"peak":1020`)).status() == 200
    told = mara.get("{firing}/guidance")
    expect told.int_at("plan.legs.0.rate") == 15 and told.int_at("plan.legs.0.to") == 1020
    expect told.text_at("reason") == "stalled"
    expect mara.put("/wares/tile", tile.replace("1070", "1020")).text_at("error") == "peak_too_hot"

    abandon_firing(mara, firing)
    expect mara.put("/wares/tile", tile).status() == 200
    expect mara.get(firing).int_at("setup.load.0.max_rate") == 15
  })
}

test "a glaze's new peak is refused, and not kept, if it's too hot for a firing that's under way" {
  with_server(() => {
    mara = stock_workshop()
    firing = start_firing(mara)
    too_hot = mara.put("/glazes/white", white.replace(`"peak":1040`, `"peak":1070`))
    expect conflict_in(too_hot) == "peak_too_hot"
    expect mara.get("/glazes").int_at("white.peak") == 1040

    expect mara.put("/glazes/white", white.replace(`"peak":1040`, `"peak":1069`)).status() == 200
    expect mara.get(firing).int_at("setup.glaze.peak") == 1069
  })
}

test "a firing obeys a new hold at once, and its time so far counts" {
  with_server(() => {
    mara = stock_workshop()
    firing = start_firing(mara)
    expect report(mara, firing, 90, 85).status() == 201 and turn(mara, firing, 2).status() == 201
    move_clock(30m)
    expect advice_in(report(mara, firing, 110, 104)) == ("hold", "on_course", 2)

    expect mara.put("/wares/tile", green).status() == 200
    told = mara.get("{firing}/guidance")
    expect told.text_at("action") == "turn_down" and told.text_at("reason") == "for_hold"
    expect told.int_at("setting") == 0 and told.int_at("holds.0.minutes_left") == 90
  })
}

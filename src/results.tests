// Verdicts, and the comparison with earlier successes.
import server/scenarios { TestClient, move_clock }
import ./main { with_server }
import ./workshop {
  apprentice, electric, report, shut_off, shut_off_at_peak, start_firing, stock_workshop, success,
  turn,
}

with scenarios

// A firing that reaches `degrees` an hour after it's lit, and is opened an hour later.
fn short_firing(keeper: TestClient, degrees: Int, wares: List<Text> = ["tile"]) -> Text {
  firing = start_firing(keeper, wares, first_reading: (20, 20))
  expect turn(keeper, firing, 2).status() == 201
  move_clock(1h)
  expect report(keeper, firing, degrees, degrees).status() == 201
  expect shut_off(keeper, firing).status() == 201
  move_clock(1h)
  expect report(keeper, firing, 50, 50).status() == 201
  expect keeper.post("{firing}/opened", "").status() == 204
  firing
}

test "a firing is compared with the latest earlier successes of its kiln and glaze" {
  with_server(() => {
    (mara, ann) = (stock_workshop(), apprentice("ann"))
    past = [61, 62, 63, 64, 65, 66, 67].map(degrees => short_firing(ann, degrees))
    expect ann.put("{past[0]}/verdict", success).status() == 403
    for firing in past { expect mara.put("{firing}/verdict", success).status() == 204 }
    expect mara.put("{past[5]}/verdict", `{"outcome":"cracked"}`).status() == 204

    firing = start_firing(ann)
    expect mara.put("{firing}/verdict", success).text_at("error") == "not_opened"
    expect turn(ann, firing, 2).status() == 201
    move_clock(1h)
    expect report(ann, firing, 70, 60).status() == 201

    compared = ann.get("{firing}/comparison")
    expect compared.int_at("successes.size") == 5
    for i, hottest in [67, 65, 64, 63, 62] {
      expect compared.int_at("successes.{i}.hottest") == hottest
    }

    expect compared.json_at("successes.0.degrees_ahead") == `{"top":3,"bottom":-7}`
    expect compared.int_at("successes.0.heating_minutes") == 60
    expect ann.get("{past[1]}/comparison").int_at("successes.size") == 1

    expect mara.put("/kilns/small", electric).status() == 200
    elsewhere = start_firing(ann, kiln: "small")
    expect ann.get("{elsewhere}/comparison").int_at("successes.size") == 0
  })
}

test "a comparison gives a success's note, and says whether it had the same wares, in any order" {
  cases: List<(List<Text>, Text)> = [(["green", "tile"], "true"), (["tile"], "false")]
  (wares, has_same_wares) = each(cases)
  with_server(() => {
    mara = stock_workshop()
    earlier = short_firing(mara, 60, ["tile", "green"])
    expect mara.put("{earlier}/verdict", `{"outcome":"success","note":"Bright."}`).status() == 204

    compared = mara.get("{start_firing(mara, wares)}/comparison")
    expect "/firings/{compared.text_at("successes.0.id")}" == earlier
    expect compared.text_at("successes.0.note") == "Bright."
    expect compared.json_at("successes.0.has_same_wares") == has_same_wares
  })
}

test "an earlier success that was left over a weekend is compared in the same way" {
  with_server(() => {
    mara = stock_workshop()
    earlier = shut_off_at_peak(mara)
    move_clock(62h)
    for _ in 0..2 { expect report(mara, earlier, 20, 20).status() == 201 }
    expect mara.post("{earlier}/opened", "").status() == 204
    expect mara.put("{earlier}/verdict", success).status() == 204

    compared = mara.get("{start_firing(mara)}/comparison")
    expect compared.json_at("successes.0.maturity_percent") == `{"top":53,"bottom":53}`
  })
}

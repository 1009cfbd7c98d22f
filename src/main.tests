// The tests that span every route. Those of one route are next to its module, as in catalog.tests,
// and workshop.tests has their helpers. All run the real server on a simulated network, disk and
// clock.
import server/access_test { Customer }
import server/request_search
import server/scenarios { move_clock }
import ./workshop {
  apprentice, drying_waiver, electric, green, majolica, master, report, report_one, shut_off,
  signed_in, start_firing, success, turn,
}

with scenarios

pub fn with_server(scene: fn()) {
  scenarios.run(main, settings: ["MASTER_NAME=mara", "MASTER_PASSWORD=mara password"], scene)
}

// Takes a firing through each route, and leaves another under way and on offer.
fn set_up_crew(name: Str) -> Customer {
  (mara, keeper) = (master(), apprentice(name))
  (outsider, dismissed) = (signed_in("/join", "{name}-outsider"), apprentice("{name}-dismissed"))
  expect mara.delete("/apprentices/{name}-dismissed").status() == 204
  expect mara.put("/wares/{name}", green).status() == 200
  expect mara.put("/glazes/{name}", majolica).status() == 200
  expect mara.put("/kilns/{name}", electric).status() == 200

  for ending in ["opened", "abandon", ""] {
    firing = start_firing(keeper, [name], glaze: name, kiln: name)
    for _ in 0..2 { expect report(keeper, firing, 20, 20).status() == 201 }
    expect report_one(keeper, firing, "top", 21).status() == 201
    expect keeper.delete("{firing}/readings/1").status() == 204
    expect turn(keeper, firing, 1).status() == 201
    expect mara.post("{firing}/waivers", drying_waiver).status() == 201
    expect keeper.post("{firing}/handover", `{"to":"mara"}`).status() == 204
    if ending == "" { break }

    expect keeper.delete("{firing}/handover").status() == 204
    expect keeper.post("{firing}/handover", `{"to":"mara"}`).status() == 204
    expect mara.post("{firing}/handover/accept", "").status() == 204
    expect shut_off(keeper, firing).status() == 201
    move_clock(11m)
    expect report(keeper, firing, 20, 20).status() == 201
    expect mara.post("{firing}/{ending}", "").status() == 204
    if ending == "opened" { expect mara.put("{firing}/verdict", success).status() == 204 }
  }

  workshop = "/* except /join /login /logout /healthz"
  Customer {
    people: [mara, keeper],
    refused: [
      (keeper, "PUT /*"),
      (keeper, "DELETE /apprentices/*"),
      (keeper, "POST /firings/:id/abandon"),
      (keeper, "POST /firings/:id/waivers"),
      (outsider, workshop),
      (dismissed, workshop),
    ],
  }
}

test "each route refuses those who may not use it" {
  set_time_limit(5m)
  access_test.run(with_server, set_up_crew, [:shared("/*")])
}

test "no sequence of requests breaks a rule or panics" (seed: request_search.Seed) {
  set_time_limit(5m)
  request_search.run(with_server, seed, set_up_crew)
}

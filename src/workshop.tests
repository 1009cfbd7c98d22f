// What the tests of the routes share: the crew, the master's limits, the requests that most tests
// make, and ways to read the answers.
import json
import server/scenarios { Reply, TestClient, anonymous, as_user }
import ./samples

pub const tile = json.encode(samples.tile)
pub const green = json.encode(samples.green)
pub const white = json.encode(samples.white_tiles.glaze)
pub const majolica = json.encode(samples.majolica)
pub const electric = json.encode(samples.electric)

pub const drying_waiver = `{"from":80,"to":100}`
pub const success = `{"outcome":"success","note":"The blues came out bright."}`

pub fn signed_in(path: Str, name: Str) -> TestClient {
  as_user(name).with_login(anonymous().post(path, "name={name}&password={name}+password", :form))
}

pub fn master() -> TestClient { signed_in("/login", "mara") }

pub fn apprentice(name: Str) -> TestClient {
  client = signed_in("/join", name)
  expect master().put("/apprentices/{name}", "").status() == 204
  client
}

// Enters README.md's `tile`, `green`, `white` and `big`, and returns the master.
pub fn stock_workshop() -> TestClient {
  mara = master()
  expect mara.put("/wares/tile", tile).status() == 200
  expect mara.put("/wares/green", green).status() == 200
  expect mara.put("/glazes/white", white).status() == 200
  expect mara.put("/kilns/big", electric).status() == 200
  mara
}

pub fn ask_to_start(
  keeper: TestClient,
  wares: List<Text> = ["tile"],
  glaze: Str = "white",
  kiln: Str = "big",
) -> Reply {
  new = json.object().put("kiln", kiln).put("wares", wares).put("glaze", glaze).finish()
  keeper.post("/firings", new)
}

// Returns the firing's path. `first_reading` is the top and the bottom.
pub fn start_firing(
  keeper: TestClient,
  wares: List<Text> = ["tile"],
  glaze: Str = "white",
  kiln: Str = "big",
  first_reading: (Int, Int)? = none,
) -> Text {
  firing = "/firings/{ask_to_start(keeper, wares, glaze, kiln).text_at("id")}"
  if first_reading is some((top, bottom)) {
    expect report(keeper, firing, top, bottom).status() == 201
  }

  firing
}

// A firing that has just been read at 1040, and shut off.
pub fn shut_off_at_peak(keeper: TestClient) -> Text {
  firing = start_firing(keeper, first_reading: (1040, 1040))
  expect shut_off(keeper, firing).status() == 201
  firing
}

pub fn report(client: TestClient, firing: Str, top: Int, bottom: Int) -> Reply {
  client.post("{firing}/readings", json.object().put("top", top).put("bottom", bottom).finish())
}

pub fn report_one(client: TestClient, firing: Str, level: Str, degrees: Int) -> Reply {
  client.post("{firing}/readings", json.object().put(level, degrees).finish())
}

pub fn turn(client: TestClient, firing: Str, setting: Int) -> Reply {
  client.post("{firing}/dial", json.object().put("setting", setting).finish())
}

pub fn shut_off(client: TestClient, firing: Str) -> Reply { client.post("{firing}/shut-off", "") }

pub fn abandon_firing(mara: TestClient, firing: Str) {
  expect shut_off(mara, firing).status() == 201
  expect mara.post("{firing}/abandon", "").status() == 204
}

// The code of a request that got 409.
pub fn conflict_in(reply: Reply) -> Text {
  expect reply.status() == 409
  reply.text_at("error")
}

// The action, the reason and the setting that a report was answered with.
pub fn advice_in(reply: Reply) -> (Text, Text, Int) {
  (
    reply.text_at("guidance.action"),
    reply.text_at("guidance.reason"),
    reply.int_at("guidance.setting"),
  )
}

// What's left of each hold, in the answer to a report.
pub fn minutes_left(reply: Reply) -> List<Int> {
  count = Size(reply.int_at("guidance.holds.size"))
  List.filled_by(count, i => reply.int_at("guidance.holds.{i}.minutes_left"))
}

// How long after a report its plan ends.
pub fn planned_time(reply: Reply) -> Duration {
  json.decode<Moment>(reply.json_at("guidance.plan.ends_at"))
    - json.decode<Moment>(reply.json_at("guidance.latest_reading.at"))
}

// How long after a report the next reading is due.
pub fn wait_after(client: TestClient, firing: Str, reply: Reply) -> Duration {
  at = client.get("{firing}/log").json_at("entries.{reply.int_at("number") - 1}.at")
  json.decode<Moment>(reply.json_at("guidance.next_reading_at")) - json.decode<Moment>(at)
}

// The latest reading's top, its bottom and its `estimated`, as JSON.
pub fn latest_shown(client: TestClient, firing: Str) -> Text {
  told = client.get("{firing}/guidance")
  ["top", "bottom", "estimated"].map(field => told.json_at("latest_reading.{field}")).join(" ")
}

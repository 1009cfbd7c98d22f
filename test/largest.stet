// Runs the largest load, glaze table and log through the built server, and kills it on the way.
import exec
import json { Json }
import settings
import unix
import web

const log_size = 5_000

data Zone is Json { from: Int, to: Int, max_rate: Int }
data Hold is Json { from: Int, to: Int, minutes: Int }

data Ware is Json {
  max_rate: Int,
  slow_zones: List<Zone>,
  holds: List<Hold>,
  max_temperature: Int,
  open_below: Int,
}

data MaturingRow is Json { temperature: Int, minutes: Int }
data Glaze is Json { maturing: List<MaturingRow>, peak: Int }
data NewFiring is Json { kiln: Text, wares: List<Text>, glaze: Text }

fn start() -> exec.Child {
  program = settings.program("PROGRAM") else panic("PROGRAM isn't set")
  env = [
    exec.Variable { name: "MASTER_NAME", value: "mara" },
    exec.Variable { name: "MASTER_PASSWORD", value: "a long password" },
  ]
  options = exec.Start { output: :pipe, env, overrides: exec.any_environment() }
  :started(server) = exec.start(program, options) else panic("the server didn't start")
  if Exec.stream(server, :output)?.next() is none { panic("the server didn't start") }
  server
}

fn request(method: Str, body: Str) -> web.Request {
  web.Request { method, body: :bytes("application/json", body.bytes) }
}

fn send(api: web.Client, method: Str, path: Url, body: Str = "") -> json.Doc {
  response = api.request(path, request(method, body))
  json.parse(if response.body.is_empty() { "null".bytes } else { response.body })
}

// No two zones touch and the hottest come first, which gives the plan the most legs to find.
fn stock(api: web.Client) -> NewFiring {
  wares = List.filled_by(20, i => "ware-{i}")
  for i, name in wares {
    slow_zones = List.filled_by(20, j => {
      from = 1_700 - (i * 20 + j) * 4
      Zone { from, to: from + 2, max_rate: 50 + j }
    })

    // No two holds are the same, and every reading counts toward them all.
    holds = List.filled_by(5, j => Hold { from: 0, to: 1_800 - (i * 5 + j), minutes: 1_440 })
    ware = Ware { max_rate: 200, slow_zones, holds, max_temperature: 2_000, open_below: 100 }
    _ = send(api, "PUT", "/wares/{name}", json.encode(ware))
  }

  maturing = List.filled_by(40, i => MaturingRow { temperature: 100 + i * 45, minutes: 10_080 - i })
  _ = send(api, "PUT", "/glazes/slow", json.encode(Glaze { maturing, peak: 1_800 }))
  _ = send(api, "PUT", "/kilns/big", `{"dial_steps":100,"rate_per_step":5,"lag_minutes":90}`)
  NewFiring { kiln: "big", wares, glaze: "slow" }
}

fn check(holds: Bool, what: Literal) {
  if not holds { panic("expected that {what}") }
}

fn main() {
  url = settings.url("URL") else panic("URL isn't set")
  var api = web.Client { site: web.site(url) }, server = start()
  login = send(api, "POST", "/login", `{"name":"mara","password":"a long password"}`)
  api.auth = web.bearer_from_secret(login.at("token").text(), url)
  id = send(api, "POST", "/firings", json.encode(stock(api))).at("id").text()

  first = send(api, "POST", "/firings/{id}/readings", `{"top":20,"bottom":20}`)
  check(first.at("guidance").at("plan").at("legs").items().count() == 801, "each zone has a leg")
  check(first.at("guidance").at("holds").items().count() == 100, "each hold is listed")
  waived = send(api, "POST", "/firings/{id}/waivers", `{"from":0,"to":1800}`)
  check(
    waived.at("guidance").at("plan").at("hold_minutes").int() == 99 * 1_440,
    "a waiver ends its hold",
  )

  // Readings that swing across the whole table are the most work to add up, and every later
  // reply pays for them, so they come last. Two in three have only one level, which changes
  // after each that has both.
  for number in 3..log_size {
    degrees = if number > log_size - 500 and number % 2 == 1 { 20 } else { 1_999 }
    level = if number / 3 % 2 == 0 { "top" } else { "bottom" }
    reading = if number % 3 == 0 {
      json.object().put("top", degrees).put("bottom", degrees).finish()
    } else {
      json.object().put(level, degrees).finish()
    }

    _ = send(api, "POST", "/firings/{id}/readings", reading)
  }

  _ = exec.stop(server, :kill, 0s)
  server = start()
  refused = api.send("/firings/{id}/dial", request("POST", `{"setting":1}`))
  check(refused is :response(response) and response.status == 409, "the log is full")
  told = json.parse(api.get("/firings/{id}/guidance").body)
  check(told.at("reason").text() == "log_full", "a full log is a reason to shut off")
  check(told.at("latest_reading").at("estimated").text() == "bottom", "an estimate is marked")
  last = send(api, "POST", "/firings/{id}/shut-off")
  check(last.at("number").int() == log_size, "a full log still takes the shut-off")
  log = json.parse(api.get("/firings/{id}/log").body)
  check(log.at("entries").items().count() == log_size, "every entry outlasts the kill")
  compared = json.parse(api.get("/firings/{id}/comparison").body)
  check(compared.at("firing").at("hottest").int() == 1_999, "the comparison reads the log")

  // On Windows, :term is a kill.
  stopped = exec.stop(server, :term, 10s)
  check(stopped is :exited(0) or Process.system() is :windows, "the server stops cleanly")
}

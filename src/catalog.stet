// The routes for what the master enters.
import error
import format
import json { Json }
import server/http { Request, Response }
import server/verbs { Verbs }
import ./accounts { Crew, Master }
import ./dial/limits { mismatch }
import ./glaze { Glaze }
import ./kiln { Kiln, LagMinutes }
import ./lag { Measured }
import ./state { State, database }
import ./units { Name }
import ./ware { Ware }

pub fn add_routes(edit router: http.Router<Text>) {
  router.read("GET /wares", list_wares)

  // allow(mass-assignment): the master sets every one of a ware's limits.
  router.write("PUT /wares/:name", put_ware)

  router.read("GET /glazes", list_glazes)

  // allow(mass-assignment): the master sets all of a glaze.
  router.write("PUT /glazes/:name", put_glaze)

  router.read("GET /kilns", list_kilns)

  // allow(mass-assignment): the master sets all of a kiln's figures.
  router.write("PUT /kilns/:name", put_kiln)
}

fn list_wares(_: Crew, request: Request) -> Map<Text, Ware> {
  database.read(request, state => state.wares.all().to_map())
}

fn put_ware(master: Master, request: Request, name: Name, ware: Ware) -> Response {
  database.write(request, master, (state, tx) => {
    accounts.check_master(tx)
    state.wares.put(name, ware)
    update_firings(edit state)
    http.json_of(200, ware)
  })
}

fn list_glazes(_: Crew, request: Request) -> Map<Text, Glaze> {
  database.read(request, state => state.glazes.all().to_map())
}

fn put_glaze(master: Master, request: Request, name: Name, glaze: Glaze) -> Response {
  database.write(request, master, (state, tx) => {
    accounts.check_master(tx)
    state.glazes.put(name, glaze)
    update_firings(edit state)
    http.json_of(200, glaze)
  })
}

// Gives each firing that's under way the latest limits. A lower rate is always taken, even if the
// dial is too coarse for it, since the firing then only stalls.
fn update_firings(edit state: State) {
  ids = state.firings.all_by(it => it.busy_kiln).keys()
  for done, id in ids {
    invariant every other: Text { state.is_up_to_date(other) or ids[done..].has(other) }

    var firing = state.firing_under_way(id)
    firing.setup.load =
      firing.wares.map(name => state.wares.get(name) else panic("a ware is never removed"))
    firing.setup.glaze = state.glazes.get(firing.glaze) else panic("a glaze is never removed")
    if mismatch(firing.setup) == :peak_too_hot {
      fail error.conflict(
        "a firing that's under way would peak too hot for its load, so lower its glaze's peak first",
        code: "peak_too_hot",
      )
    }

    state.firings.put(id, firing)
  }
}

data KilnView is Json { figures: format.Flat<Kiln>, measured_lags: List<LagMinutes> }

fn list_kilns(_: Crew, request: Request) -> Map<Text, KilnView> {
  database.read(request, state => Map.of(state.kilns.all().keys(), name => {
    figures = state.kiln_as_learned(name) else panic("that kiln was just listed")
    measured = state.lags.get(name) else Measured {}
    (name, KilnView { figures: format.Flat(figures), measured_lags: measured.lags })
  }))
}

fn put_kiln(master: Master, request: Request, name: Name, kiln: Kiln) -> Response {
  database.write(request, master, (state, tx) => {
    accounts.check_master(tx)

    // A new dial would change the meaning of the settings that the firing has logged.
    if state.is_busy(name) {
      fail error.conflict("that kiln is in use", code: "kiln_busy")
    }

    state.kilns.put(name, kiln)
    state.lags.remove(name)  // The master may have rebuilt it, so its learning starts again.
    http.json_of(200, kiln)
  })
}

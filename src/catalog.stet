// The routes for what the master enters.
import error
import format
import json { Json }
import server/http { Request, Response }
import server/verbs { Verbs }
import ./accounts { Crew, Master }
import ./glaze { Glaze }
import ./kiln { Kiln, LagMinutes }
import ./lag { Measured }
import ./state { database }
import ./units { Name }
import ./ware { Ware }

pub fn add_routes(edit router: http.Router<Text>) {
  router.read("GET /wares", list_wares)

  // allow(mass-assignment): the master sets every one of a ware's limits.
  router.write("PUT /wares/:name", put_ware)

  router.read("GET /glazes", list_glazes)

  // allow(mass-assignment): the master sets all of a glaze.
  router.write("PUT /glazes/:name", put_glaze)

  router.read("GET /kilns", list_kilns)

  // allow(mass-assignment): the master sets all of a kiln's figures.
  router.write("PUT /kilns/:name", put_kiln)
}

fn list_wares(_: Crew, request: Request) -> Map<Text, Ware> {
  database.read(request, state => state.wares.all().to_map())
}

fn put_ware(master: Master, request: Request, name: Name, ware: Ware) -> Response {
  database.write(request, master, (state, _) => {
    state.wares.put(name, ware)
    http.json_of(200, ware)
  })
}

fn list_glazes(_: Crew, request: Request) -> Map<Text, Glaze> {
  database.read(request, state => state.glazes.all().to_map())
}

fn put_glaze(master: Master, request: Request, name: Name, glaze: Glaze) -> Response {
  database.write(request, master, (state, _) => {
    state.glazes.put(name, glaze)
    http.json_of(200, glaze)
  })
}

data KilnView is Json { figures: format.Flat<Kiln>, measured_lags: List<LagMinutes> }

fn list_kilns(_: Crew, request: Request) -> Map<Text, KilnView> {
  database.read(request, state => Map.of(state.kilns.all().keys(), name => {
    figures = state.kiln_as_learned(name) else panic("that kiln was just listed")
    measured = state.lags.get(name) else Measured {}
    (name, KilnView { figures: format.Flat(figures), measured_lags: measured.lags })
  }))
}

fn put_kiln(master: Master, request: Request, name: Name, kiln: Kiln) -> Response {
  database.write(request, master, (state, _) => {
    // A new dial would change the meaning of the settings that the firing has logged.
    if state.is_busy(name) {
      fail error.conflict("that kiln is in use", code: "kiln_busy")
    }

    state.kilns.put(name, kiln)
    state.lags.remove(name)  // The master may have rebuilt it, so its learning starts again.
    http.json_of(200, kiln)
  })
}

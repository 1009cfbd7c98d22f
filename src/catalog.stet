// The routes for what the master enters.
import error
import server/http { Request, Response }
import server/verbs { Verbs }
import ./accounts { Crew, Master }
import ./glaze { Glaze }
import ./kiln { Kiln }
import ./state { database }
import ./units { Name }
import ./ware { Ware }

pub fn add_routes(edit router: http.Router<Text>) {
  router.read("GET /wares", list_wares)

  // allow(mass-assignment): the master sets every one of a ware's limits.
  router.write("PUT /wares/:name", put_ware)

  router.read("GET /glazes", list_glazes)

  // allow(mass-assignment): the master sets all of a glaze.
  router.write("PUT /glazes/:name", put_glaze)

  router.read("GET /kilns", list_kilns)

  // allow(mass-assignment): the master sets all of a kiln's figures.
  router.write("PUT /kilns/:name", put_kiln)
}

fn list_wares(_: Crew, request: Request) -> Map<Text, Ware> {
  database.read(request, state => state.wares.all().to_map())
}

fn put_ware(master: Master, request: Request, name: Name, ware: Ware) -> Response {
  database.write(request, master, (state, _) => {
    state.wares.put(name, ware)
    http.json_of(200, ware)
  })
}

fn list_glazes(_: Crew, request: Request) -> Map<Text, Glaze> {
  database.read(request, state => state.glazes.all().to_map())
}

fn put_glaze(master: Master, request: Request, name: Name, glaze: Glaze) -> Response {
  database.write(request, master, (state, _) => {
    state.glazes.put(name, glaze)
    http.json_of(200, glaze)
  })
}

fn list_kilns(_: Crew, request: Request) -> Map<Text, Kiln> {
  database.read(request, state => state.kilns.all().to_map())
}

fn put_kiln(master: Master, request: Request, name: Name, kiln: Kiln) -> Response {
  database.write(request, master, (state, _) => {
    // A new dial would change the meaning of the settings that the firing has logged.
    if state.is_busy(name) {
      fail error.conflict("that kiln is in use", code: "kiln_busy")
    }

    state.kilns.put(name, kiln)
    http.json_of(200, kiln)
  })
}

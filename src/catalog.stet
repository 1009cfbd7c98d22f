// The routes for what the master enters.
import server/http { Request, Response }
import server/verbs { Verbs }
import ./accounts { Crew, Master }
import ./state { database }
import ./units { Name }
import ./ware { Ware }

pub fn add_routes(edit router: http.Router<Text>) {
  router.read("GET /wares", list_wares)

  // allow(mass-assignment): the master sets every one of a ware's limits.
  router.write("PUT /wares/:name", put_ware)
}

fn list_wares(_: Crew, request: Request) -> Map<Text, Ware> {
  database.read(request, state => state.wares.all().to_map())
}

fn put_ware(master: Master, request: Request, name: Name, ware: Ware) -> Response {
  database.write(request, master, (state, _) => {
    state.wares.put(name, ware)
    http.json_of(200, ware)
  })
}

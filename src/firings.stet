// The routes that start a firing and look it up.
import error
import format
import json { Json }
import server/http { Created, Reply, Request, Response }
import server/verbs { Verbs }
import ./accounts { Crew }
import ./dial/limits { Mismatch }
import ./logbook { Offer }
import ./setup { Setup }
import ./state { Firing, State, Status, Verdict, WareNames, database }
import ./units { Name }

pub fn add_routes(edit router: http.Router<Text>) {
  router.write("POST /firings", start)
  router.read("GET /firings", list)
  router.read("GET /firings/:id", show)
}

data Summary is Json {
  id: Text,
  kiln: Text,
  wares: List<Name>,
  glaze: Text,
  started_at: Moment,
  keeper: Text,
  offer: Offer?,
  status: Status,
  verdict: Verdict?,
}

fn summary(id: Str, firing: Firing) -> Summary {
  Firing { kiln, wares, glaze, started_at, keeper, offer, status, verdict, .. } = firing
  Summary { id, kiln, wares, glaze, started_at, keeper, offer, status, verdict }
}

data NewFiring is Json { kiln: Name, wares: WareNames, glaze: Name }

fn start(crew: Crew, request: Request, new: NewFiring) -> Response {
  database.write(request, crew.caller, (state, tx) => {
    setup = look_up(state, new)
    if limits.mismatch(setup) is some(mismatch) { fail refusal(mismatch) }
    if state.is_busy(new.kiln) {
      fail error.conflict("that kiln is in use", code: "kiln_busy")
    }

    NewFiring { kiln, wares, glaze } = new
    firing = Firing { kiln, wares, glaze, setup, started_at: tx.now, keeper: accounts.name_in(tx) }
    id = tx.new_id()
    state.firings.insert(id, firing)
    Created(summary(id, firing)).respond()
  })
}

fn look_up(state: State, new: NewFiring) -> Setup {
  Setup {
    load: new.wares.map(name => error.check_field("wares", state.wares.get(name), "isn't known")),
    glaze: error.check_field("glaze", state.glazes.get(new.glaze), "isn't known"),
    kiln: error.check_field("kiln", state.kiln_as_learned(new.kiln), "isn't known"),
  }
}

fn refusal(mismatch: Mismatch) -> error.Error {
  match mismatch {
    :peak_too_hot => error.conflict("the glaze's peak is too hot for the load", code: "{mismatch}")
    :no_room_to_soak => error.conflict(
      "the glaze has to soak a little above its first row, and that's too hot for the load",
      code: "{mismatch}",
    )
    :dial_too_coarse =>
      error.conflict("one step of the dial heats too quickly for the load", code: "{mismatch}")
  }
}

type PageSize = Int where 1 <= it <= 200
data Wanted is http.Query { from: Text = "", limit: PageSize = 50 }
data Page is Json { firings: List<Summary>, next: Text? }

// The newest come first.
fn list(_: Crew, request: Request, wanted: Wanted) -> Page {
  database.read(request, state => {
    rows = state.firings.all().reversed()
    page = rows.page<Summary>(wanted.from, wanted.limit, (id, firing) => summary(id, firing))
    Page { firings: page.items, next: page.next }
  })
}

data Details is Json { summary: format.Flat<Summary>, setup: Setup }

fn show(_: Crew, request: Request, id: Str) -> Details {
  database.read(request, state => {
    firing = error.found(state.firings.get(id))
    Details { summary: format.Flat(summary(id, firing)), setup: firing.setup }
  })
}
